test "pixels go in order of arrival" {
  expect Ranking([2, 0, 1], [:open, :open, :open], 0).order == [1, 2, 0]
}

test "protected shapes go last and in order, however early the front reached them" {
  zones: List<Zone> = [:protected(1), :protected(0), :protected(0), :open, :open]
  expect Ranking([0, 2, 1, 4, 3], zones, 0).order == [4, 3, 2, 1, 0]
}

// Twelve open pixels and then two sealed ones, which the front reached from left to right.
fn with_pocket(deadline: Size) -> Ranking {
  zones = List.filled(12, Zone.open) + List.filled(2, Zone.sealed)
  Ranking(List.filled_by(14, pixel => u32(pixel)), zones, deadline)
}

test "a large sealed area waits for the open one if there's time" {
  zones = List.filled(12, Zone.open) + List.filled(3, Zone.sealed)
  in_order = List.filled_by(15, pixel => u32(pixel))
  expect Ranking(in_order, zones, 15).order == in_order
}

test "a small one is spread over the end of the open one" {
  zones = List.filled(40, Zone.open) + List.filled(2, Zone.sealed)
  expect Ranking(List.filled_by(42, pixel => u32(pixel)), zones, 42).order[32..]
    == [32, 40, 33, 34, 35, 36, 41, 37, 38, 39]
}

test "one that's short of time goes beside the open one, and meets its deadline" {
  expect with_pocket(12).order == [0, 1, 2, 3, 4, 5, 6, 7, 8, 12, 9, 13, 10, 11]
  expect with_pocket(2).order[..3] == [12, 13, 0]
  expect with_pocket(1) fails TooMuchSealed { pixels: 2 }
}
