// The order in which the pixels go.

// A pixel's position in the picture, counted row by row.
pub type Pixel = u32

// Protected shapes are numbered from 0, in the order that they were given.
pub type Zone = open | sealed | protected(u32)

// Every pixel of the picture once, from the first to go to the last.
pub type Ranking { pub readonly order: List<Pixel> }
  claim @order.all_distinct(pixel => pixel)
  claim every pixel in @order { pixel < @order.size }
  claim every pixel in 0..@order.size {
    any listed in @order { listed == pixel }
  }

// Whether a pixel of the first zone has to be gone before one of the second may go.
pub spec fn must_precede(first: Zone, second: Zone) -> Bool {
  second is :protected(later)
    and (if first is :protected(earlier) { earlier < later } else { true })
}

pub spec fn Ranking.spares(self, zones: [Zone]) -> Bool {
  @order.size == zones.size and every later in 0..@order.size {
    every earlier in 0..later {
      not must_precede(zones[@order[later]], zones[@order[earlier]])
    }
  }
}

// Whether every sealed pixel is among the first `deadline` to go.
pub spec fn Ranking.unseals_within(self, zones: [Zone], deadline: Int) -> Bool {
  @order.size == zones.size and every rank, pixel in @order {
    if zones[pixel] is :sealed { rank < deadline }
  }
}

// Whether the pixels of each zone are listed in the order that the front reached them.
pub spec fn is_in_arrival_order(pixels: [Pixel], arrivals: [u32], zones: [Zone]) -> Bool {
  arrivals.size == zones.size
    and pixels.all(pixel => pixel < zones.size)
    and every later in 0..pixels.size {
      every earlier in 0..later {
        zones[pixels[earlier]] != zones[pixels[later]]
          or arrivals[pixels[earlier]] <= arrivals[pixels[later]]
      }
    }
}

// Whether a sealed pixel is only ever listed ahead of open ones that the front reached after its
// entry.
pub spec fn waits_for_entries(
  pixels: [Pixel],
  arrivals: [u32],
  entries: [u32],
  zones: [Zone],
) -> Bool {
  arrivals.size == zones.size
    and entries.size == zones.size
    and pixels.all(pixel => pixel < zones.size)
    and every later in 0..pixels.size {
      every earlier in 0..later {
        if zones[pixels[earlier]] is :sealed and zones[pixels[later]] is :open {
          entries[pixels[earlier]] < arrivals[pixels[later]]
        }
      }
    }
}

pub data TooMuchSealed { pixels: Size }

// Ranks the pixels of each zone by when the front arrived. The lists have an item for each pixel.
// The sealed ones have to be among the first `deadline`. As far as that allows, each waits for the
// open pixels that arrive by its entry, which is when the front ate into its barrier.
pub fn Ranking.new(arrivals: [u32], entries: [u32], zones: [Zone], deadline: Size) -> Ranking {
  require arrivals.size == zones.size, entries.size == zones.size, zones.size < 1 << 32
  claim fails == (zones.count(zone => zone is :sealed) > deadline)
  claim if succeeds {
    result.spares(zones) and result.unseals_within(zones, deadline)
  }

  claim if succeeds { is_in_arrival_order(result.order, arrivals, zones) }
  claim if succeeds {
    waits_for_entries(result.order[..min(deadline, zones.size)], arrivals, entries, zones)
  }

  var groups = group(zones)
  if groups.sealed.size > deadline { fail TooMuchSealed { pixels: groups.sealed.size } }
  groups.sort(arrivals, zones)
  unprotected = merge(groups.open, groups.sealed, deadline, (sealed, open) => {
    entries[sealed] < arrivals[open]
  })

  order = unprotected + groups.protected
  proof lists_each_pixel_once(order, zones.size)
  Ranking { order }
}

spec fn all_pixels(count: Int) -> [Pixel] { range_list(0, count).map(pixel => Pixel.wrap(pixel)) }

proof fn lists_each_pixel_once(order: [Pixel], count: Size) {
  require count < 1 << 32, is_permutation(order, all_pixels(count))
  claim order.size == count and order.all_distinct(pixel => pixel)
  claim every pixel in order { pixel < count }
  claim every pixel in 0..count {
    any listed in order { listed == pixel }
  }
}

data Groups { open: List<Pixel> = [], sealed: List<Pixel> = [], protected: List<Pixel> = [] }

spec fn Groups.all(self) -> [Pixel] { @open + @sealed + @protected }

spec fn Groups.follow(self, zones: [Zone]) -> Bool {
  @open.all(pixel => pixel < zones.size and zones[pixel] is :open)
    and @sealed.all(pixel => pixel < zones.size and zones[pixel] is :sealed)
    and @protected.all(pixel => pixel < zones.size and zones[pixel] is :protected(_))
}

fn group(zones: [Zone]) -> Groups {
  require zones.size < 1 << 32
  claim is_permutation(result.all(), all_pixels(zones.size)) and result.follow(zones)
  claim result.sealed.size == zones.count(zone => zone is :sealed)

  var groups = Groups {}
  for pixel, zone in zones {
    invariant is_permutation(groups.all(), all_pixels(pixel)) and groups.follow(zones)

    prove all_pixels(pixel + 1) == all_pixels(pixel) + [Pixel(pixel)]
    match zone {
      :open => groups.open.push(Pixel(pixel))
      :sealed => groups.sealed.push(Pixel(pixel))
      :protected(_) => groups.protected.push(Pixel(pixel))
    }
  }

  groups
}

fn Groups.sort(edit self, arrivals: [u32], zones: [Zone]) {
  proved require @follow(zones), arrivals.size == zones.size
  claim is_permutation(@all(), (old self).all()) and @follow(zones)
  claim @sealed.size == old @sealed.size
  claim @protected.sorted((a, b) => must_precede(zones[a], zones[b]))
  claim is_in_arrival_order(@open, arrivals, zones)
  claim is_in_arrival_order(@sealed, arrivals, zones)
  claim is_in_arrival_order(@protected, arrivals, zones)

  @open.sort_by_int(pixel => Int(arrivals[pixel]))
  @sealed.sort_by_int(pixel => Int(arrivals[pixel]))
  @protected.sort_by_int(pixel => Int(arrivals[pixel]))
  @protected.sort_by_int(pixel => shape_number(zones[pixel]))  // The sort is stable.
}

fn shape_number(zone: Zone) -> Int {
  :protected(number) = zone else panic("only protected pixels are sorted by shape")
  Int(number)
}

// The sealed pixels go after the open ones, or as late as the deadline lets them. Some open pixels
// go beside them, so that a small pocket doesn't vanish in one frame, and so that a front that has
// to finish after the deadline doesn't stand still. But a sealed pixel only goes ahead of an open
// one that it may not pass if the deadline leaves no room for both.
fn merge(
  open: [Pixel],
  sealed: [Pixel],
  deadline: Size,
  may_pass: pure fn(Pixel, Pixel) -> Bool,
) -> List<Pixel> {
  require sealed.size <= deadline
  claim is_permutation(result, open + sealed)
  claim every rank, pixel in result { rank < deadline or open.has(pixel) }
  claim keeps_order(result, open, sealed)
  claim passes_by_leave(result[..min(deadline, result.size)], open, sealed, may_pass)

  early = min(deadline - sealed.size, open.size)
  for_pocket = early / 4 - sealed.size
  for_front = if early < open.size { early / 24 } else { 0 }
  alone = early - max(for_pocket, for_front)
  open[..alone] + interleave(open[alone..early], sealed, may_pass) + open[early..]
}

// Whether any two pixels of `mixed` come one from each list, or are in the order of their own.
spec fn keeps_order(mixed: [Pixel], a: [Pixel], b: [Pixel]) -> Bool {
  every later in 0..mixed.size {
    every earlier in 0..later {
      (a.has(mixed[earlier]) and b.has(mixed[later]))
        or (b.has(mixed[earlier]) and a.has(mixed[later]))
        or appears_before(a, mixed[earlier], mixed[later])
        or appears_before(b, mixed[earlier], mixed[later])
    }
  }
}

// Whether a pixel of `b` only comes before one of `a` if it may pass that one or an earlier one.
spec fn passes_by_leave(
  mixed: [Pixel],
  a: [Pixel],
  b: [Pixel],
  may_pass: pure fn(Pixel, Pixel) -> Bool,
) -> Bool {
  every later in 0..mixed.size {
    every earlier in 0..later {
      a.has(mixed[earlier]) or b.has(mixed[later]) or any k, passed in a {
        may_pass(mixed[earlier], passed) and a[k..].has(mixed[later])
      }
    }
  }
}

// Keeps each list's order, and spreads both evenly over the result, except that a pixel of `b`
// waits until it may pass the next of `a`.
fn interleave(a: [Pixel], b: [Pixel], may_pass: pure fn(Pixel, Pixel) -> Bool) -> List<Pixel> {
  claim is_permutation(result, a + b)
  claim keeps_order(result, a, b)
  claim passes_by_leave(result, a, b, may_pass)

  var mixed = List<Pixel>(), i = 0, j = 0
  while i < a.size or j < b.size {
    invariant 0 <= i <= a.size and 0 <= j <= b.size
    invariant every pixel: Pixel {
      mixed.count_of(pixel) == a[..i].count_of(pixel) + b[..j].count_of(pixel)
    }

    invariant every pixel in mixed { a[..i].has(pixel) or b[..j].has(pixel) }
    invariant passes_by_leave(mixed, a, b, may_pass)
    invariant i == a.size or every pixel in b[..j] {
      any k in 0..i + 1 { may_pass(pixel, a[k]) }
    }

    if j == b.size or (i < a.size and (i * b.size <= j * a.size or not may_pass(b[j], a[i]))) {
      mixed.push(a[i])
      i += 1
    } else {
      mixed.push(b[j])
      j += 1
    }
  }

  mixed
}
