// The order in which the pixels go.

// A pixel's position in the picture, counted row by row.
pub type Pixel = u32

// Protected shapes are numbered from 0, in the order that they were given.
pub type Zone = open | protected(u32)

// A pixel goes only after all the pixels of lower tiers.
table tier(zone: Zone) -> Int {
  :open             => 0
  :protected(shape) => Int(shape) + 1
}

// Every pixel of the picture once, from the first to go to the last.
pub type Ranking { pub readonly order: List<Pixel> }
  claim @order.all_distinct(pixel => pixel)
  claim every pixel in @order { pixel < @order.size }
  claim every pixel in 0..@order.size {
    any listed in @order { listed == pixel }
  }

// Whether a pixel of the first zone has to be gone before one of the second may go.
pub spec fn must_precede(first: Zone, second: Zone) -> Bool {
  second is :protected(later)
    and (if first is :protected(earlier) { earlier < later } else { true })
}

pub spec fn Ranking.spares(self, zones: [Zone]) -> Bool {
  @order.size == zones.size and every later in 0..@order.size {
    every earlier in 0..later {
      not must_precede(zones[@order[later]], zones[@order[earlier]])
    }
  }
}

// Ranks the pixels of each zone by when the front arrived. Both lists have an item for each pixel.
pub fn Ranking.new(arrivals: [u32], zones: [Zone]) -> Ranking {
  require arrivals.size == zones.size, zones.size < 1 << 32
  claim result.spares(zones)

  var order = List.filled_by(zones.size, pixel => Pixel(pixel))
  order.sort_by_int(pixel => Int(arrivals[pixel]))
  order.sort_by_int(pixel => tier(zones[pixel]))  // The sort is stable.
  Ranking { order }
}
