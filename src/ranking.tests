import ./areas { Areas }

// Any sealed pixels are in one area.
fn survey_of(turns: [u32], entries: [u32]) -> Survey {
  Survey {
    turns,
    entries,
    areas: Areas { numbers: List.filled(turns.size, u32(0)), behind: [none] },
  }
}

test "pixels go in order of arrival" {
  expect Ranking(survey_of([2, 0, 1], [2, 0, 1]), [:open, :open, :open], 0).order == [1, 2, 0]
}

test "protected shapes go last and in order, however early the front reached them" {
  zones: List<Zone> = [:protected(1), :protected(0), :protected(0), :open, :open]
  expect Ranking(survey_of([0, 2, 1, 4, 3], [0, 2, 1, 4, 3]), zones, 0).order == [4, 3, 2, 1, 0]
}

// The front reached the pixels from left to right, and the sealed ones are on the right. It got
// in to them by the pixel at `entry`.
fn ranked(open: Size, sealed: Size, deadline: Size, entry: u32 = 0) -> List<Pixel> {
  zones = List.filled(open, Zone.open) + List.filled(sealed, Zone.sealed)
  turns = List.filled_by(zones.size, pixel => u32(pixel))
  entries = turns[..open] + List.filled(sealed, entry)
  Ranking(survey_of(turns, entries), zones, deadline).order
}

test "a large sealed area waits for the open one if there's time" {
  expect ranked(12, 3, 15).is_sorted()
}

test "a small one is spread over the end of the open one" {
  expect ranked(40, 2, 42)[32..] == [32, 40, 33, 34, 35, 36, 41, 37, 38, 39]
}

test "it waits for the front to get in, unless the deadline comes first" {
  expect ranked(40, 2, 42, entry: 35)[32..] == [32, 33, 34, 35, 40, 36, 41, 37, 38, 39]
  expect ranked(40, 2, 36, entry: 35)[32..] == [32, 33, 40, 41, 34, 35, 36, 37, 38, 39]
}

test "one that's short of time goes as late as it can, while the open front creeps on" {
  expect ranked(50, 12, 60)[45..]
    == [45, 46, 50, 51, 52, 53, 54, 55, 47, 56, 57, 58, 59, 60, 61, 48, 49]
  expect ranked(12, 2, 2)[..3] == [12, 13, 0]
  expect ranked(12, 2, 1) fails TooMuchSealed { pixels: 2 }
}
