// What the front found on its way, which the order of the pixels is made from.
import ./areas { Areas }
import ./front { Arrivals }
import ./shapes { Canvas }

// Both lists have a turn of the front for each pixel: the one in which it reached the pixel, and
// the one in which it ate the barrier pixel that let it in there.
pub data Survey { turns: List<u32>, entries: List<u32>, areas: Areas }
  where entries.size == turns.size

pub fn Survey.new(take arrivals: Arrivals, canvas: Canvas, is_barrier: [Bool]) -> Survey {
  require arrivals.turns.size == canvas.area(), is_barrier.size == canvas.area()
  claim result.turns == arrivals.turns
  claim result.areas.are_entered_by(result.entries, arrivals, canvas)

  sealed_areas = Areas(arrivals, canvas, is_barrier)
  entries = sealed_areas.entries(arrivals, canvas)
  Survey { turns: arrivals.turns, entries, areas: sealed_areas }
}

// Whether one sealed pixel may go before another.
pub spec fn Survey.may_precede(self, first: Int, second: Int) -> Bool {
  0 <= first < min(@areas.numbers.size, @turns.size)
    and 0 <= second < min(@areas.numbers.size, @turns.size)
    and (@areas.numbers[first] != @areas.numbers[second] or @turns[first] <= @turns[second])
    and @areas.numbers[second] < @areas.behind.size
    and not @areas.is_behind(first, second)
}
