// The order in which the pixels go.
import ./pacing
import ./survey { Survey }

// A pixel's position in the picture, counted row by row.
pub type Pixel = u32

// Protected shapes are numbered from 0, in the order that they were given.
pub type Zone = open | sealed | protected(u32)

// A zone's place in the order. The unprotected pixels go first, and then each shape's own.
pub fn Zone.tier(self) -> Size {
  if self is :protected(number) { Int(number) + 1 } else { 0 }
}

// Every pixel of the picture once, from the first to go to the last.
pub type Ranking { pub readonly order: List<Pixel> }
  claim @order.all_distinct(pixel => pixel)
  claim every pixel in @order { pixel < @order.size }
  claim every pixel in 0..@order.size {
    any listed in @order { listed == pixel }
  }

// Whether a pixel of the first zone has to be gone before one of the second may go.
pub spec fn must_precede(first: Zone, second: Zone) -> Bool {
  second is :protected(later)
    and (if first is :protected(earlier) { earlier < later } else { true })
}

pub spec fn Ranking.spares(self, zones: [Zone]) -> Bool {
  @order.size == zones.size and every later in 0..@order.size {
    every earlier in 0..later {
      not must_precede(zones[@order[later]], zones[@order[earlier]])
    }
  }
}

// Whether every sealed pixel is among the first `deadline` to go.
pub spec fn Ranking.unseals_within(self, zones: [Zone], deadline: Int) -> Bool {
  @order.size == zones.size and every rank, pixel in @order {
    if zones[pixel] is :sealed { rank < deadline }
  }
}

// Whether the pixels of each zone are listed in the order that the front reached them. The sealed
// ones need only be so within each area, and after any area that they lie behind.
pub spec fn is_in_arrival_order(pixels: [Pixel], survey: Survey, zones: [Zone]) -> Bool {
  survey.turns.size == zones.size
    and pixels.all(pixel => pixel < zones.size)
    and every later in 0..pixels.size {
      every earlier in 0..later {
        (first, second) = (pixels[earlier], pixels[later])
        zones[first] != zones[second]
          or if zones[first] is :sealed {
            survey.may_precede(first, second)
          } else {
            survey.turns[first] <= survey.turns[second]
          }
      }
    }
}

// Whether a sealed pixel is only ever listed ahead of open ones that the front reached after its
// entry.
pub spec fn waits_for_entries(pixels: [Pixel], survey: Survey, zones: [Zone]) -> Bool {
  survey.turns.size == zones.size
    and pixels.all(pixel => pixel < zones.size)
    and every later in 0..pixels.size {
      every earlier in 0..later {
        if zones[pixels[earlier]] is :sealed and zones[pixels[later]] is :open {
          survey.entries[pixels[earlier]] < survey.turns[pixels[later]]
        }
      }
    }
}

pub data TooMuchSealed { pixels: Size }

// Ranks the open pixels, and those of each protected shape, by when the front arrived. Each sealed
// area keeps that order too, but the areas go side by side, each at its own pace.
//
// The sealed pixels have to be among the first `deadline`. As far as that allows, each waits for
// the open pixels that arrive by its entry, which is when the front ate into its barrier.
pub fn Ranking.new(survey: Survey, zones: [Zone], deadline: Size) -> Ranking {
  require survey.turns.size == zones.size, zones.size < 1 << 32
  claim fails == (zones.count(zone => zone is :sealed) > deadline)
  claim if succeeds {
    result.spares(zones) and result.unseals_within(zones, deadline)
  }

  claim if succeeds { is_in_arrival_order(result.order, survey, zones) }
  claim if succeeds {
    waits_for_entries(result.order[..min(deadline, zones.size)], survey, zones)
  }

  var groups = group(zones)
  if groups.sealed.size > deadline { fail TooMuchSealed { pixels: groups.sealed.size } }
  groups.sort(survey, zones)
  unprotected = merge(groups.open, groups.sealed, deadline, survey)
  order = unprotected + groups.protected
  proof lists_each_pixel_once(order, zones.size)
  Ranking { order }
}

spec fn all_pixels(count: Int) -> [Pixel] { range_list(0, count).map(pixel => Pixel.wrap(pixel)) }

proof fn lists_each_pixel_once(order: [Pixel], count: Size) {
  require count < 1 << 32, is_permutation(order, all_pixels(count))
  claim order.size == count and order.all_distinct(pixel => pixel)
  claim every pixel in order { pixel < count }
  claim every pixel in 0..count {
    any listed in order { listed == pixel }
  }
}

data Groups { open: List<Pixel> = [], sealed: List<Pixel> = [], protected: List<Pixel> = [] }

spec fn Groups.all(self) -> [Pixel] { @open + @sealed + @protected }

spec fn Groups.follow(self, zones: [Zone]) -> Bool {
  @open.all(pixel => pixel < zones.size and zones[pixel] is :open)
    and @sealed.all(pixel => pixel < zones.size and zones[pixel] is :sealed)
    and @protected.all(pixel => pixel < zones.size and zones[pixel] is :protected(_))
}

fn group(zones: [Zone]) -> Groups {
  require zones.size < 1 << 32
  claim is_permutation(result.all(), all_pixels(zones.size)) and result.follow(zones)
  claim result.sealed.size == zones.count(zone => zone is :sealed)

  var groups = Groups {}
  for pixel, zone in zones {
    invariant is_permutation(groups.all(), all_pixels(pixel)) and groups.follow(zones)

    prove all_pixels(pixel + 1) == all_pixels(pixel) + [Pixel(pixel)]
    match zone {
      :open => groups.open.push(Pixel(pixel))
      :sealed => groups.sealed.push(Pixel(pixel))
      :protected(_) => groups.protected.push(Pixel(pixel))
    }
  }

  groups
}

fn Groups.sort(edit self, survey: Survey, zones: [Zone]) {
  proved require @follow(zones), survey.turns.size == zones.size
  claim is_permutation(@all(), (old self).all()) and @follow(zones)
  claim @sealed.size == old @sealed.size
  claim @protected.sorted((a, b) => must_precede(zones[a], zones[b]))
  claim pacing.is_by_arrival(@open, survey) and pacing.is_by_arrival(@sealed, survey)
  claim @protected.sorted((a, b) => zones[a] == zones[b] and survey.turns[a] < survey.turns[b])

  @open.sort_by_int(pixel => Int(survey.turns[pixel]))
  @sealed.sort_by_int(pixel => Int(survey.turns[pixel]))
  @protected.sort_by_int(pixel => Int(survey.turns[pixel]))
  @protected.sort_by_int(pixel => zones[pixel].tier())  // The sort is stable.
}

// The sealed pixels go after the open ones, or as late as the deadline lets them. Some open pixels
// go beside them. But a sealed pixel only goes ahead of an open one that arrives by its entry if
// the deadline leaves no room for both.
fn merge(open: [Pixel], sealed: [Pixel], deadline: Size, survey: Survey) -> List<Pixel> {
  require sealed.size <= deadline
  proved require pacing.is_by_arrival(open, survey), pacing.is_by_arrival(sealed, survey)
  claim is_permutation(result, open + sealed)
  claim every rank, pixel in result { rank < deadline or open.has(pixel) }
  claim pacing.keeps_order(result, open, sealed, survey)
  claim pacing.waits(result[..min(deadline, result.size)], open, sealed, survey)

  early = min(deadline - sealed.size, open.size)
  alone = early - overlap(early, sealed.size, is_rushed: early < open.size)
  mixed = pacing.interleave(open[alone..early], sealed, survey)
  open[..alone] + mixed + open[early..]
}

// How many of the `early` open pixels, which go by the deadline, go beside the sealed ones. The two
// fractions were chosen for how the dissolve looks, and no count depends on them.
fn overlap(early: Size, sealed: Size, is_rushed: Bool) -> Size {
  // By themselves, a few sealed pixels would vanish in one frame. So open ones make up their time
  // to a quarter of the open picture's, which is several frames of a usual dissolve.
  for_fading = early / 4 - sealed

  // A front that has to finish after the deadline should creep on while the sealed pixels go. It
  // keeps only a little for that, or an area would open before the front came near its barrier.
  for_creeping = if is_rushed { early / 24 } else { 0 }
  max(for_fading, for_creeping)
}
