import ./front { read_map }
import ./survey { Survey }

fn survey_map(rows: [Str]) -> (Arrivals, Survey) {
  (terrain, starts) = read_map(rows)
  arrivals = front.spread(terrain, starts)
  (arrivals, Survey(arrivals, terrain.canvas, terrain.is_barrier))
}

// Shows each sealed pixel's area, and a dot for any other pixel.
fn numbered(rows: [Str]) -> List<Text> {
  (arrivals, found) = survey_map(rows)
  areas = found.areas
  List
    .filled_by(areas.numbers.size, at => if arrivals.is_sealed(at) {
      "{areas.numbers[at]}"
    } else {
      "."
    })
    .chunks(rows[0].size)
    .map(row => row.join(""))
}

test "areas are numbered in the order that the front gets in" {
  expect numbered(["..#..S#.."]) == ["11.....00"]
}

test "a barrier that stands in an area goes with it" {
  expect numbered(["S#.#.", ".#..."]) == ["..000", "..000"]
}

test "areas that share a barrier are still two" {
  expect numbered(["S#.#", ".#.#", ".##.", ".#.."]) == ["..00", "..00", "...1", "..11"]
}

test "all that's behind a second barrier is one area, which lies behind just those it adjoins" {
  row = "..#S#.#.#.."
  expect numbered([row]) == ["11...220000"]
  expect survey_map([row]).1.areas.behind == [none, none, 0]
}

test "a sealed pixel's entry is the turn of the barrier pixel that let the front in" {
  (arrivals, found) = survey_map(["..#S..#.."])
  expect arrivals.turns == [6, 5, 1, 0, 2, 3, 4, 7, 8]
  expect found.entries == [1, 1, 1, 0, 2, 3, 4, 4, 4]
}
