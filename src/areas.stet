// Tells the sealed areas apart, and says what each has to wait for.
import ./front { Arrivals }
import ./ranking { Pixel }
import ./shapes { Canvas }

// `numbers` says which area each sealed pixel is in. A barrier that stands in an area goes with it.
//
// Where sealed areas adjoin, all that's behind a second barrier counts as one area. `behind` has an
// item for each area, which is that one's number if it's in front of it.
pub data Areas { numbers: List<u32>, behind: List<u32?> }

// Whether one sealed pixel's area lies behind another's.
pub fn Areas.is_behind(self, pixel: Int, other: Int) -> Bool {
  @behind[@numbers[other]] == @numbers[pixel]
}

const unnumbered = u32.max_value()

pub fn Areas.new(arrivals: Arrivals, canvas: Canvas, is_barrier: [Bool]) -> Areas {
  require arrivals.turns.size == canvas.area(), is_barrier.size == canvas.area()
  claim result.numbers.size == canvas.area()

  in_turn = arrivals.sealed_in_turn()
  with_outer_areas(inner_areas(in_turn, arrivals, canvas), in_turn, arrivals, canvas, is_barrier)
}

// Each number is spread over all the sealed pixels that adjoin its inner area, and not just its
// own, which shows what's in front of it.
data InnerAreas { numbers: List<u32>, count: Size }

// Numbers the areas that are behind a second barrier, in the order that the front gets in.
fn inner_areas(in_turn: [Pixel], arrivals: Arrivals, canvas: Canvas) -> InnerAreas {
  var numbers = List.filled(canvas.area(), unnumbered), count = 0
  for pixel in in_turn {
    if arrivals.is_inner(pixel) and numbers[pixel] == unnumbered {
      flood(edit numbers, canvas, pixel, u32(count), other => arrivals.is_sealed(other))
      count += 1
    }
  }

  InnerAreas { numbers, count }
}

// Numbers the areas that are behind just one barrier, after the inner ones.
fn with_outer_areas(
  inner: InnerAreas,
  in_turn: [Pixel],
  arrivals: Arrivals,
  canvas: Canvas,
  is_barrier: [Bool],
) -> Areas {
  var numbers = List.filled(canvas.area(), unnumbered)
  var behind: List<u32?> = List.filled(inner.count, none)
  for pixel in in_turn {
    if arrivals.is_inner(pixel) {
      numbers[pixel] = inner.numbers[pixel]
    } else if is_barrier[pixel] {
      from = front.neighbors(canvas, pixel).min_by(other => arrivals.turns[other])
      numbers[pixel] = numbers[from else panic("there are four")]
    } else if numbers[pixel] == unnumbered {
      flood(edit numbers, canvas, pixel, u32(behind.size), other => not is_barrier[other])
      behind.push(if inner.numbers[pixel] == unnumbered { none } else { inner.numbers[pixel] })
    }
  }

  Areas { numbers, behind }
}

// Gives a number to a pixel, and to all that can be reached from it over pixels that join in.
fn flood(edit numbers: [u32], canvas: Canvas, seed: Pixel, number: u32, joins: fn(Int) -> Bool) {
  var to_visit = Deque<Pixel>()
  numbers[seed] = number
  to_visit.push_back(seed)
  while to_visit.pop_front() is some(pixel) {
    for other in front.neighbors(canvas, pixel) {
      if numbers[other] == unnumbered and joins(other) {
        numbers[other] = number
        to_visit.push_back(Pixel(other))
      }
    }
  }
}

// Whether a pixel counts as a way in to a sealed neighbor. One of another area doesn't, unless that
// area is in front, since it may go later.
fn Areas.lets_in(self, arrivals: Arrivals, from: Int, pixel: Int) -> Bool {
  arrivals.turns[from] < arrivals.turns[pixel]
    and (not arrivals.is_sealed(from)
      or @numbers[from] == @numbers[pixel]
      or @is_behind(pixel, from))
}

// Says for each sealed pixel in which turn the front ate the barrier pixel that let it in. For any
// other pixel, that's its own turn.
pub fn Areas.entries(self, arrivals: Arrivals, canvas: Canvas) -> List<u32> {
  require arrivals.turns.size == canvas.area()
  claim @are_entered_by(result, arrivals, canvas)

  // The earliest way in counts, from whichever side it comes.
  claim every pixel in 0..arrivals.turns.size {
    not arrivals.is_sealed(pixel) or @has_earliest_entry(result, arrivals, canvas, pixel)
  }

  in_turn = arrivals.sealed_in_turn()
  var entries = arrivals.turns
  for done, pixel in in_turn {
    invariant every earlier in in_turn[..done] {
      @has_earliest_entry(entries, arrivals, canvas, earlier)
    }

    for from in front.neighbors(canvas, pixel) {
      if @lets_in(arrivals, from, pixel) { entries[pixel] = min(entries[pixel], entries[from]) }
    }
  }

  entries
}

// Whether each entry is the pixel's own turn, or else the pixel is sealed, and is let in by a
// neighbor that's either sealed too or was reached by that entry.
pub spec fn Areas.are_entered_by(self, entries: [u32], arrivals: Arrivals, canvas: Canvas) -> Bool {
  entries.size == arrivals.turns.size and every pixel, turn in arrivals.turns {
    entries[pixel] == turn
      or (arrivals.is_sealed(pixel) and any from, earlier in arrivals.turns {
        canvas.are_neighbors(from, pixel)
          and @lets_in(arrivals, from, pixel)
          and (arrivals.is_sealed(from) or earlier <= entries[pixel])
      })
  }
}

// Whether the pixel's entry is no later than that of any neighbor that lets it in.
spec fn Areas.has_earliest_entry(
  self,
  entries: [u32],
  arrivals: Arrivals,
  canvas: Canvas,
  pixel: Int,
) -> Bool {
  entries.size == arrivals.turns.size
    and 0 <= pixel < entries.size
    and every from, entry in entries {
      if canvas.are_neighbors(from, pixel) and @lets_in(arrivals, from, pixel) {
        entries[pixel] <= entry
      }
    }
}
