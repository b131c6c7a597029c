// Spreads each sealed area over the time in which sealed areas go. That time is counted in slots,
// and each slot takes one pixel, which is either sealed or from the end of the open picture.
part proofs/pacing

import ./areas { Areas }
import ./ranking { Pixel }
import ./survey { Survey }

// Mixes two lists that are each in the order of their arrivals. An area keeps that order, waits for
// its entries and for any areas in front of it, and otherwise keeps its own pace. The open pixels
// fill the slots that are left.
pub fn interleave(open: [Pixel], sealed: [Pixel], survey: Survey) -> List<Pixel> {
  proved require is_by_arrival(open, survey), is_by_arrival(sealed, survey)
  claim is_permutation(result, open + sealed)
  claim keeps_order(result, open, sealed, survey)
  claim waits(result, open, sealed, survey)

  slots = open.size + sealed.size
  areas = survey.areas
  var queues = Queues(sealed, survey)
  var agenda = Agenda(paces_for(queues, areas, slots))
  for area, queue in queues.left {
    invariant agenda.has_only_unblocked(queues)

    if queues.can_go(area) { agenda.book(area, queue.size, 0) }
  }

  var mixed = List<Pixel>(), done = 0
  while mixed.size < slots {
    invariant 0 <= done <= open.size and mixed.size + queues.total() == done + sealed.size
    invariant queues.fit(areas) and queues.are_by_arrival(survey)
    invariant queues.count_what_is_in_front(areas) and agenda.has_only_unblocked(queues)

    // No pixel is lost or taken twice.
    invariant every pixel: Pixel {
      mixed.count_of(pixel) + queues.count_of(pixel, areas)
        == open[..done].count_of(pixel) + sealed.count_of(pixel)
    }

    invariant every queue in queues.left { queue.all(pixel => sealed.has(pixel)) }

    // Whatever has been taken may go before all that's left, so the order holds so far.
    invariant every pixel in mixed {
      open[..done].has(pixel)
        or (sealed.has(pixel)
          and queues.may_follow(pixel, survey)
          and pixel < survey.turns.size
          and (done == open.size or survey.entries[pixel] < survey.turns[open[done]]))
    }

    invariant keeps_order(mixed, open, sealed, survey)
    invariant waits(mixed, open, sealed, survey)

    front = if done < open.size { Int(survey.turns[open[done]]) } else { Int.max_value() }
    agenda.let_in(front, mixed.size)
    if done < open.size and not agenda.has_due(mixed.size) {
      mixed.push(open[done])
      done += 1
      continue
    }

    area = agenda.next()
    pixel = queues.left[area].last() else panic("only an area with pixels is booked")
    if survey.entries[pixel] >= front {
      agenda.hold(area, survey.entries[pixel])
      continue
    }

    proof next_may_go(queues, area, survey)
    mixed.push(pixel)
    queues.advance(area, areas)
    if queues.can_go(area) {
      agenda.book(area, queues.left[area].size, mixed.size)
    } else if areas.behind[area] is some(inner) and queues.can_go(inner) {
      agenda.book(inner, queues.left[inner].size, mixed.size)
    }
  }

  mixed
}

// The lists have an item for each area: its pixels that are `left`, with the next one last, and how
// many are left `in_front` of it, which it has to wait for.
type Queues { left: List<List<Pixel>>, in_front: List<Size> }
  claim @in_front.size == @left.size

fn Queues.new(sealed: [Pixel], survey: Survey) -> Queues {
  proved require is_by_arrival(sealed, survey)
  claim result.fit(survey.areas) and result.total() == sealed.size
  claim every pixel: Pixel {
    result.count_of(pixel, survey.areas) == sealed.count_of(pixel)
  }

  claim every queue in result.left { queue.all(pixel => sealed.has(pixel)) }
  claim result.are_by_arrival(survey) and result.count_what_is_in_front(survey.areas)

  areas = survey.areas
  var queues = Queues {
    left: List.filled(areas.behind.size, List<Pixel>()),
    in_front: List.filled(areas.behind.size, Size(0)),
  }

  for at, pixel in reverse sealed {
    // The claims hold of the pixels from `at` on.
    invariant queues.fit(areas) and queues.total() == sealed.size - at
    invariant every other: Pixel {
      queues.count_of(other, areas) == sealed[at..].count_of(other)
    }

    invariant every queue in queues.left { queue.all(other => sealed[at..].has(other)) }
    invariant queues.are_by_arrival(survey) and queues.count_what_is_in_front(areas)

    queues.add(pixel, areas)
  }

  queues
}

fn Queues.add(edit self, pixel: Pixel, areas: Areas) {
  proved require @count_what_is_in_front(areas)
  claim @count_what_is_in_front(areas)

  area = areas.numbers[pixel]
  @left[area].push(pixel)
  if areas.behind[area] is some(inner) { @in_front[inner] += 1 }
}

fn Queues.advance(edit self, area: Int, areas: Areas) {
  require not @left[area].is_empty()
  proved require @count_what_is_in_front(areas)
  claim @count_what_is_in_front(areas)

  _ = @left[area].pop()
  if areas.behind[area] is some(inner) { @in_front[inner] -= 1 }
}

fn Queues.can_go(self, area: Int) -> Bool { @in_front[area] == 0 and not @left[area].is_empty() }

// An area's pixels are due at even steps, over `span` slots from `first`.
data Pace { pixels: Size, first: Size, span: Size }

// The slot in which the next pixel is due, when this many are left.
fn Pace.slot(self, left: Size) -> Int {
  @first + Int(u64(@pixels - left) * u64(@span) / u64(@pixels)) + 1
}

// Each area is spread over all the slots, except that one in front of another has to make way.
fn paces_for(queues: Queues, areas: Areas, slots: Size) -> List<Pace> {
  var paces = queues.left.map(queue => Pace { pixels: queue.size, first: 0, span: slots })
  put_inner_areas_last(edit paces, queues.in_front, slots)
  make_way(edit paces, areas)
  stagger(edit paces)
  paces
}

// An inner area shares the slots by size with the pixels that are `in_front` of it. It gets only
// the last quarter, so that those still fade, unless that's too few for it and the smaller ones.
fn put_inner_areas_last(edit paces: [Pace], in_front: [Size], slots: Size) {
  inner_areas = List.filled_by(paces.size, area => area).filter(area => in_front[area] > 0)
  var needed = 0
  for inner in inner_areas.sorted_by(area => paces[area].pixels) {
    edit pace = paces[inner]
    needed += pace.pixels
    share = Int(i128(slots) * pace.pixels / (pace.pixels + in_front[inner]))
    pace.span = min(share, max(slots / 4, needed))
    pace.first = slots - pace.span
  }
}

// An area ends where the one behind it begins.
fn make_way(edit paces: [Pace], areas: Areas) {
  for area, behind in areas.behind {
    if behind is some(inner) { paces[area].span = paces[inner].first }
  }
}

// Each area begins a different part of a step late, or a crowd of tiny ones would all go at once.
fn stagger(edit paces: [Pace]) {
  with_pixels = List.filled_by(paces.size, area => area).filter(area => paces[area].pixels > 0)
  for place, area in with_pixels {
    edit pace = paces[area]
    pace.first += Int(i128(pace.span) * place / (with_pixels.size * i128(pace.pixels)))
  }
}

data Wait { until: Int, area: Int }

fn is_sooner(a: Wait, b: Wait) -> Bool {
  a.until < b.until or (a.until == b.until and a.area < b.area)
}

// An area that's `booked` waits for a slot, and one that's `held` waits for a turn of the front.
type Agenda { paces: List<Pace>, booked: Heap<Wait>, held: Heap<Wait> }

fn Agenda.new(take paces: List<Pace>) -> Agenda { Agenda { paces, booked: Heap(), held: Heap() } }

// An area that's late joins the back of the line, so that it doesn't stop the others to catch up.
fn Agenda.book(edit self, area: Int, left: Size, now: Size) {
  @booked.push(Wait { until: max(@paces[area].slot(left), now), area }, is_sooner)
}

fn Agenda.hold(edit self, area: Int, entry: u32) {
  @held.push(Wait { until: entry, area }, is_sooner)
}

// Books the areas whose entries come before this turn of the front.
fn Agenda.let_in(edit self, front: Int, now: Size) {
  while @held.peek() is some(wait) and wait.until < front {
    @booked.push(Wait { until: now, area: wait.area }, is_sooner)
    @held.pop(is_sooner)
  }
}

fn Agenda.has_due(self, now: Size) -> Bool { @booked.peek() is some(wait) and wait.until <= now }

fn Agenda.next(edit self) -> Int {
  (@booked.pop(is_sooner) else panic("some area has nothing to wait for")).area
}
