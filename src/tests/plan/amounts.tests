// The schedule that a scene's amounts make, and timing by a shape's name.
import /src/plan { Plan }
import /src/scene { Mistake }
import /src/schedule
import ./helpers { Patch, Small, WholePercent, shown, strip }

test "amounts may be in any order, and in any unit" {
  plan = strip("at 8 unprotected\nat 2 25%\nat 1 0px\nat 3 4px\nprotect point 5 0")
  expect plan.dissolve.schedule.gone == [0, 0, 3, 4, 5, 6, 7, 8, 9, 9, 10]
  expect shown(plan, 8) == ".....#...."
}

const face = "protect face: rectangle 3 0 6 1\nprotect eyes: point 5 0\n"

test "a shape is timed by its name, among the other amounts" {
  plan =
    strip("at 8 0% of eyes\n{face}at 2 unprotected\nat 3 50% of face\nat 4 8px\nat 5 100% of face")
  expect plan.dissolve.schedule.gone == [0, 2, 4, 7, 8, 9, 9, 9, 9, 9, 10]
  expect shown(plan, each(5, 8)) == ".....#...."
  expect strip("{face}at 3 49.9999% of face").dissolve.schedule.gone[3] == 6
  expect strip("{face}at 10 100% of eyes").dissolve.schedule.gone[10] == 10
}

test "an amount with a name keeps the rules for amounts" {
  (lines, fault) = each(
    ("at 2 0% of eyes\nat 3 50% of face", schedule.Fault.goes_back),
    ("at 2 50%\nat 3 0% of face", schedule.Fault.goes_back),
    ("at 2 unprotected\nat 2 0% of face", schedule.Fault.repeated),
    ("\nat 10 100% of face", schedule.Fault.unfinished),
    ("\nat 11 100% of eyes", schedule.Fault.after_the_end),
  )

  expect strip(face + lines) fails Mistake { line: 7, message: fault.message }
}

test "a shape with no pixels of its own can't be timed" {
  expect strip("protect nose: point 4 0\n{face}at 3 {each(0, 50, 100)}% of nose") fails Mistake {
    line: 7,
    message: "that shape is wholly inside later shapes, so it has no pixels of its own to time",
  }
}

type Third = Int where 0 <= it <= 2

test "a frame that's timed by a name has lost what goes before, its share, and nothing later" (
  wall: Small,
  patches: [Patch; 3],
  timed: Third,
  percent: WholePercent,
) {
  protections = List.filled_by(3, i => "protect patch-{i}: {patches[i].text()}").join("\n")
  described = scene.parse("""
    size 9 8
    frames 3
    at 2 {percent}% of patch-{timed}
    start point 8 3
    barrier line 1 {wall} 0 {wall} 7
    {protections}
    """)

  tiers = List.filled_by(72, pixel => patches.find_last_where(patch => patch.covers(pixel)) else -1)
  own = tiers.count(tier => tier == timed)
  if own == 0 {
    expect Plan(described) fails Mistake { line: 3, .. }
    return
  }

  var lost = 0
  for pixel, is_gone in Plan(described).dissolve.mask(2) {
    if tiers[pixel] == timed {
      lost += Int(is_gone)
    } else {
      expect is_gone == (tiers[pixel] < timed)
    }
  }

  expect F64(lost) == (F64(own * percent) / 100.0).round()
}
