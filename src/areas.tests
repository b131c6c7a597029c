import ./front { Terrain }
import ./shapes { Side }

// In a map, S is a start and # a barrier.
fn survey(rows: [Str]) -> (Arrivals, Areas, List<u32>) {
  cells = rows.join("").into_bytes()
  canvas = Canvas { width: Side(rows[0].size), height: Side(rows.size) }
  is_barrier = cells.map(cell => cell == '#')
  starts = List.filled_by(cells.size, pixel => Pixel(pixel)).filter(pixel => cells[pixel] == 'S')
  resistance = List.filled(cells.size, F32(1))
  arrivals = front.spread(Terrain { canvas, resistance, is_barrier }, starts)
  areas = Areas(arrivals, canvas, is_barrier)
  (arrivals, areas, areas.entries(arrivals, canvas))
}

// Shows each sealed pixel's area, and a dot for any other pixel.
fn numbered(rows: [Str]) -> List<Text> {
  (arrivals, areas, _) = survey(rows)
  List
    .filled_by(areas.numbers.size, at => if arrivals.is_sealed(at) {
      "{areas.numbers[at]}"
    } else {
      "."
    })
    .chunks(rows[0].size)
    .map(row => row.join(""))
}

test "areas are numbered in the order that the front gets in" {
  expect numbered(["..#..S#.."]) == ["11.....00"]
}

test "a barrier that stands in an area goes with it" {
  expect numbered(["S#.#.", ".#..."]) == ["..000", "..000"]
}

test "areas that share a barrier are still two" {
  expect numbered(["S#.#", ".#.#", ".##.", ".#.."]) == ["..00", "..00", "...1", "..11"]
}

test "all that's behind a second barrier is one area, which lies behind just those it adjoins" {
  row = "..#S#.#.#.."
  expect numbered([row]) == ["11...220000"]
  expect survey([row]).1.behind == [none, none, 0]
}

test "a sealed pixel's entry is the turn of the barrier pixel that let the front in" {
  (arrivals, _, entries) = survey(["..#S..#.."])
  expect arrivals.turns == [6, 5, 1, 0, 2, 3, 4, 7, 8]
  expect entries == [1, 1, 1, 0, 2, 3, 4, 4, 4]
}
