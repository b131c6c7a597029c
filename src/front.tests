import ./shapes { Side }

// In a map, S is a start, # a barrier and ~ slow ground.
fn spread_over(rows: [Str]) -> Arrivals {
  cells = rows.join("").into_bytes()
  terrain = Terrain {
    canvas: Canvas { width: Side(rows[0].size), height: Side(rows.size) },
    resistance: cells.map(cell => if cell == '~' { F32(10) } else { F32(1) }),
    is_barrier: cells.map(cell => cell == '#'),
  }

  starts = List.filled_by(cells.size, pixel => Pixel(pixel)).filter(pixel => cells[pixel] == 'S')
  spread(terrain, starts)
}

test "the front is slower where the resistance is higher" {
  expect spread_over([".~S..."]).turns == [5, 4, 0, 1, 2, 3]
}

test "two fronts spread at once" { expect spread_over(["S...S"]).turns == [0, 2, 4, 3, 1] }

test "the front goes around a barrier" {
  arrivals = spread_over(["S#.", ".#.", "..."])
  expect arrivals.unsealed == 9
  expect arrivals.turns[2] == 8
}

test "a thin diagonal barrier seals off a corner" {
  arrivals = spread_over(["S.#", ".#.", "#.."])
  expect arrivals.unsealed == 6
  expect [5, 7, 8].all(pixel => arrivals.is_sealed(pixel))
}

test "one barrier behind another gives way later" {
  expect spread_over([".#.#S#...."]).turns[0] == 9
}

test "the front is round where the resistance is even" {
  terrain = Terrain {
    canvas: Canvas { width: 101, height: 101 },
    resistance: List.filled(101 * 101, F32(1)),
    is_barrier: List.filled(101 * 101, false),
  }

  turns = spread(terrain, [0]).turns

  // The pixel at 80, 60 is 100 from the start.
  expect turns[97] < turns[60 * 101 + 80]
  expect turns[60 * 101 + 76] < turns[100]
}

// A slow flood fill, which never steps from a barrier to open ground.
fn reachable(width: Int, is_barrier: [Bool], start: Int) -> List<Bool> {
  var reached = List.filled_by(is_barrier.size, pixel => pixel == start)
  for _ in 0..is_barrier.size {
    for from in 0..is_barrier.size {
      for to in 0..is_barrier.size {
        distance = (from % width - to % width).abs() + (from / width - to / width).abs()
        if reached[from] and distance == 1 and (is_barrier[to] or not is_barrier[from]) {
          reached[to] = true
        }
      }
    }
  }

  reached
}

test "each pixel gets one turn, and is sealed only if a flood can't reach it" (
  cells: [(Bool, u8); 24],
  start: u8,
) {
  width = each(1, 4, 6)
  is_barrier = cells.map(cell => cell.0)
  terrain = Terrain {
    canvas: Canvas { width, height: 24 / width },
    resistance: cells.map(cell => F32(cell.1) + 0.01),
    is_barrier,
  }

  arrivals = spread(terrain, [start % 24])
  expect arrivals.turns.sorted() == List.filled_by(24, turn => u32(turn))
  expect List.filled_by(24, pixel => not arrivals.is_sealed(pixel))
    == reachable(width, is_barrier, start % 24)
}
