// Areas of these sizes follow `open` open pixels, and the front arrives at all of them in order. It
// gets in to each area by the open pixel that `entries` gives. This shows whose pixel takes each
// slot, with a dot for the open picture.
fn slots_for(open: Size, sizes: [Size], behind: [u32?], entries: [u32]) -> Text {
  var numbers = List.filled(open, u32(0))
  for area, size in sizes { numbers.grow_by(size, u32(area)) }
  pixels = List.filled_by(numbers.size, pixel => Pixel(pixel))
  areas = Areas { numbers, behind }
  survey = Survey { turns: pixels, entries: numbers.map(area => entries[area]), areas }
  interleave(pixels[..open], pixels[open..], survey)
    .map(pixel => if pixel < open { "." } else { "{numbers[pixel]}" })
    .join("")
}

test "a small area is spread as widely as a large one" {
  expect slots_for(0, [12, 3], [none, none], [0, 0]) == "000100001000010"
}

test "an area that waits for the front doesn't hold up another, even while it catches up" {
  expect slots_for(12, [6, 12], [none, none], [0, 10]) == ".0....0....0..11011110111101.1"
}

test "a crowd of tiny areas is spread out too" {
  expect slots_for(12, [1, 1, 1, 1], [none, none, none, none], [0, 0, 0, 0]) == ".0...1...2...3.."
}

test "an area makes way for one behind it in the last quarter, or sooner if it has to" {
  expect slots_for(22, [5, 5], [none, 0], [0, 0]) == "...1...1....1....1....1..00.00.0"
  expect slots_for(4, [12, 4], [none, 0], [0, 0]) == "..1.1.11000000000000"
}

test "one that's beside them keeps its pace" {
  expect slots_for(0, [20, 2, 4], [none, 0, none], [0, 0, 0]) == "11200000200000002000000200"
}

test "an area whose pixels are all protected keeps nothing waiting" {
  expect slots_for(8, [4, 0], [none, 0], [0, 0]) == slots_for(8, [4], [none], [0])
}
