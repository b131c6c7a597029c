fn report_on(text: Str) -> Text {
  described = scene.parse(text)
  describe(described, Plan(described))
}

test "a wall with an even pace is rushed, and the suggestion cures it" {
  wall = "size 480 270\nframes 24\nstart point 30 135\nbarrier line 4 240 0 240 269\n"
  expect report_on(wall).lines().last()
    == "sealed areas are rushed, leaving 5400px of the open picture for the final frame: try 'at 23 unprotected'"
  expect not report_on(wall + "at 23 unprotected").contains("rushed")
}

test "a shape's line has its name, if it has one" {
  shapes = "protect eye: point 1 0\nprotect rectangle 1 0 2 1\nprotect her-hand: point 3 0"
  expect report_on("size 4 1\nframes 4\nstart point 0 0\n{shapes}").lines()[5..] == [
    "protected shape eye on line 4: wholly inside later shapes",
    "protected shape on line 5: frames 2 to 3",
    "protected shape her-hand on line 6: frame 4",
  ]
}

type Column = Int where 1 <= it <= 11
type Count = Int where 0 <= it <= 12

// The strip starts at its left end, so what's to the right of the wall is sealed off.
test "the warning counts what the masks leave unprotected for the final frame" (
  wall: Column,
  protected: [Column; 2],
  gone: Count,
) {
  protections = protected.map(x => "protect point {x} 0\n").join("")
  strip = "size 12 1\nframes 3\nstart point 0 0\nbarrier point {wall} 0\n{protections}"
  unprotected = List.filled_by(12, x => x).filter(x => protected.all(column => column != x))
  sealed = unprotected.count(x => x > wall)
  expect not report_on(strip + "at 2 unprotected").contains("rushed")

  described = scene.parse(strip + "at 2 {gone}px")
  planned = Plan(described) catch mistake {
    expect sealed > gone and mistake.message.contains("try 'at 2 unprotected'")
    return
  }

  mask = planned.dissolve.mask(2)
  left = unprotected.count(x => not mask[x])
  lines = describe(described, planned).lines().map(line => "{line}")
  if sealed > 0 and left > 0 {
    expect lines[4].starts_with("sealed areas: ")
    expect lines[5]
      == "sealed areas are rushed, leaving {left}px of the open picture for the final frame: try 'at 2 unprotected'"
  } else {
    expect not lines.any(line => line.contains("rushed"))
  }
}
