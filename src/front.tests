import ./shapes { Side }

// In a map, S is a start, # a barrier and ~ slow ground.
pub fn read_map(rows: [Str]) -> (Terrain, List<Pixel>) {
  cells = rows.join("").into_bytes()
  terrain = Terrain {
    canvas: Canvas { width: Side(rows[0].size), height: Side(rows.size) },
    resistance: cells.map(cell => if cell == '~' { F32(10) } else { F32(1) }),
    is_barrier: cells.map(cell => cell == '#'),
  }

  starts = List.filled_by(cells.size, pixel => Pixel(pixel)).filter(pixel => cells[pixel] == 'S')
  (terrain, starts)
}

fn spread_over(rows: [Str]) -> Arrivals {
  (terrain, starts) = read_map(rows)
  spread(terrain, starts)
}

test "the front is slower where the resistance is higher" {
  expect spread_over([".~S..."]).turns == [5, 4, 0, 1, 2, 3]
}

test "two fronts spread at once" { expect spread_over(["S...S"]).turns == [0, 2, 4, 3, 1] }

test "the front goes around a barrier" {
  arrivals = spread_over(["S#.", ".#.", "..."])
  expect arrivals.unsealed == 9
  expect arrivals.turns[2] == 8
}

test "a thin diagonal barrier seals off a corner" {
  arrivals = spread_over(["S.#", ".#.", "#.."])
  expect arrivals.unsealed == 6
  expect [5, 7, 8].all(pixel => arrivals.is_sealed(pixel))
}

test "one barrier behind another gives way later" {
  expect spread_over([".#.#S#...."]).turns[0] == 9
}

test "the front is round where the resistance is even" {
  terrain = Terrain {
    canvas: Canvas { width: 101, height: 101 },
    resistance: List.filled(101 * 101, F32(1)),
    is_barrier: List.filled(101 * 101, false),
  }

  turns = spread(terrain, [0]).turns

  // The pixel at 80, 60 is 100 from the start.
  expect turns[97] < turns[60 * 101 + 80]
  expect turns[60 * 101 + 76] < turns[100]
}

// A slow flood fill, which never steps from a barrier to open ground.
fn reachable(width: Int, is_barrier: [Bool], start: Int) -> List<Bool> {
  var reached = List.filled_by(is_barrier.size, pixel => pixel == start)
  for _ in 0..is_barrier.size {
    for from in 0..is_barrier.size {
      for to in 0..is_barrier.size {
        distance = (from % width - to % width).abs() + (from / width - to / width).abs()
        if reached[from] and distance == 1 and (is_barrier[to] or not is_barrier[from]) {
          reached[to] = true
        }
      }
    }
  }

  reached
}

test "each pixel gets one turn, and is sealed only if a flood can't reach it" (
  cells: [(Bool, u8); 24],
  start: u8,
) {
  width = each(1, 4, 6)
  is_barrier = cells.map(cell => cell.0)
  terrain = Terrain {
    canvas: Canvas { width, height: 24 / width },
    resistance: cells.map(cell => F32(cell.1) + 0.01),
    is_barrier,
  }

  arrivals = spread(terrain, [start % 24])
  expect arrivals.turns.sorted() == List.filled_by(24, turn => u32(turn))
  expect List.filled_by(24, pixel => not arrivals.is_sealed(pixel))
    == reachable(width, is_barrier, start % 24)
}

test "the front doesn't hurry along the far side of a wall" {
  turns = spread_over(["S....", "####.", ".....", ".....", "....."]).turns

  // Past the gap, the bottom right corner is two steps away, and the wall's far end is four.
  expect turns[24] < turns[10]
}

// About a quarter of the ground is barrier, which leaves walls with ways around them.
type Quarter = Int where 0 <= it <= 3
data Ground { quarter: Quarter, resistance: u8 }

fn terrain_of(ground: [Ground; 30], width: Side) -> Terrain {
  Terrain {
    canvas: Canvas { width, height: 30 / width },
    resistance: ground.map(cell => F32(cell.resistance) + 0.01),
    is_barrier: ground.map(cell => cell.quarter == 3),
  }
}

test "how fast a barrier is eaten makes no difference beside it, while it holds" (
  ground: [Ground; 30],
  start: u8,
) {
  terrain = terrain_of(ground, each(3, 5, 6))
  orders = [F32(0.01), F32(1000)].map(drag => {
    resistance = List.filled_by(30, pixel => {
      if terrain.is_barrier[pixel] { drag } else { terrain.resistance[pixel] }
    })

    arrivals = spread(Terrain { ..terrain, resistance }, [start % 30])
    List
      .filled_by(30, pixel => pixel)
      .filter(pixel => not terrain.is_barrier[pixel] and not arrivals.is_sealed(pixel))
      .sorted_by(pixel => arrivals.turns[pixel])
  })

  expect orders[0] == orders[1]
}

// A slow model of the front, with no queue. A pixel that it hasn't reached has an infinite time.
type Model { terrain: Terrain, starts: List<Pixel>, times: List<F64>, holds: List<Bool> }

// When the front would get to a pixel from those that it has reached, found by bisection.
fn Model.due(self, pixel: Int) -> F64 {
  width = @terrain.canvas.width
  var across = F64.infinity(), down = F64.infinity()
  for from, time in @times {
    if @holds[from] and not @terrain.is_barrier[pixel] { continue }
    offset = ((from % width - pixel % width).abs(), (from / width - pixel / width).abs())
    if offset == (1, 0) { across = min(across, time) }
    if offset == (0, 1) { down = min(down, time) }
  }

  resistance = F64(@terrain.resistance[pixel])
  var early = min(across, down), late = early + resistance
  if late.is_finite() {
    for _ in 0..50 {
      time = (early + late) / 2.0
      slope = max(time - across, 0.0).powi(2) + max(time - down, 0.0).powi(2)
      if slope < resistance * resistance { early = time } else { late = time }
    }
  }

  if @starts.has(Pixel(pixel)) { min(late, resistance) } else { late }
}

fn Model.soonest(self) -> F64 {
  var soonest = F64.infinity()
  for pixel, time in @times {
    if not time.is_finite() { soonest = min(soonest, @due(pixel)) }
  }

  soonest
}

test "each turn goes to the pixel that a slow model has due next" (
  ground: [Ground; 30],
  places: [u8; 2],
) {
  terrain = terrain_of(ground, each(1, 5, 6))
  starts = places.map(place => Pixel(place % 30))
  arrivals = spread(terrain, starts)
  times = List.filled(30, F64.infinity())
  var model = Model { terrain, starts, times, holds: terrain.is_barrier }, is_sealed = false
  for turn in 0..30 {
    if not model.soonest().is_finite() {
      is_sealed = true
      for pixel, edit holds in model.holds { holds = holds and not model.times[pixel].is_finite() }
    }

    // The two round differently, so pixels that tie may go in either order.
    pixel = arrivals.turns.find(u32(turn)) else panic("each turn is taken")
    expect model.due(pixel) - model.soonest() < 1e-9
    expect arrivals.is_sealed(pixel) == is_sealed
    model.times[pixel] = model.due(pixel)
  }
}
