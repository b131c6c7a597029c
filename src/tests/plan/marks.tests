// Starts, barriers and mattes, and mistakes in them.
import /src/matte { Matte }
import /src/plan { Plan }
import /src/ranking { Zone }
import /src/scene { Mistake, Scene }
import ./helpers { Patch, outcome_of, shown, strip }

test "the picture goes from the start outward" { expect shown(strip(""), 3) == "...#######" }

test "a start may be inside a protected shape" {
  expect shown(strip("protect rectangle 0 0 2 1"), 1) == "##.#######"
}

test "every barrier holds, and every start is used" {
  corner = "size 3 3\nframes 2\nstart point 0 0\nbarrier line 1 1 1 2 1\nbarrier point 1 2"
  expect Plan(scene.parse(corner)).zones == List.filled(8, Zone.open) + [:sealed]
  between = strip("barrier point 2 0\nbarrier point 7 0\nstart point 9 0")
  expect between.zones.count(zone => zone is :sealed) == 4
}

test "the part of a start that's under a barrier starts nothing" {
  expect strip("barrier rectangle 5 0 4 1\nstart rectangle 6 0 4 1").dissolve.master()
    == strip("barrier rectangle 5 0 4 1\nstart point 9 0").dissolve.master()
}

test "a matte does just what the same drawn shape does" (patches: [Patch; 4]) {
  roles = ["start", "barrier", "protect face:", "protect"]
  var drawn = "size 9 8\nframes 4\nat 3 50% of face\n"
  var painted = copy drawn
  var mattes = Map<Text, Matte>()
  for i, patch in patches {
    drawn.add("{roles[i]} {patch.text()}\n")
    painted.add("{roles[i]} matte {i}.pgm\n")
    mattes["{i}.pgm"] = patch.matte(i + 1)
  }

  expect outcome_of(Scene { ..scene.parse(painted), mattes }) == outcome_of(scene.parse(drawn))
}

test "a mistake names its line" {
  expect strip("at 9 10%\nat 2 50%") fails Mistake {
    line: 4,
    message: "that's less than at an earlier frame, and pixels never return",
  }

  expect strip("protect point 10 0") fails Mistake {
    line: 4,
    message: "that shape is off the picture",
  }

  expect strip("barrier point 0 0") fails Mistake {
    line: 3,
    message: "that start is under a barrier",
  }
}

test "the first protect line that's off the picture is named, whichever shape it's in" {
  (second, third) = each(("a", "a"), ("a", "b"), ("b", "b"), ("b", "c"))
  expect strip(
    "protect a: point 1 0\nprotect {second}: point 10 0\nprotect {third}: point 11 0"
  ) fails Mistake { line: 5, .. }
}
