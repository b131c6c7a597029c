// Turns a scene's amounts into a schedule, by counting what goes before each protected shape.
part proofs/amounts

import ./meaning
import ./ranking { Zone }
import ./scene { Amount, Mistake, Percent, Scene }
import ./schedule { Keyframe, PixelCount, Schedule }

// `before` says how many pixels go before each protected shape, and ends with the whole picture.
pub data Tally { before: List<PixelCount> } where before.size > 0

pub fn Tally.new(zones: [Zone], shapes: Size) -> Tally {
  claim result.before.size == shapes + 1
  claim every number, count in result.before { count == zones.count(zone => zone.tier() <= number) }

  var counts = List.filled(shapes + 1, 0)
  for done, zone in zones {
    invariant every tier, count in counts {
      count == zones[..done].count(other => other.tier() == tier)
    }

    counts[zone.tier()] += 1
  }

  var before = List<PixelCount>(), total = 0
  for tier, count in counts {
    invariant before.size == tier and total == zones.count(zone => zone.tier() <= tier - 1)

    total += count
    before.push(total)
  }

  Tally { before }
}

pub fn Tally.unprotected(self) -> PixelCount { @before[0] }
fn Tally.own(self, number: Size) -> PixelCount { @before[number + 1] - @before[number] }

// A percentage is rounded to the nearest pixel, and a half is rounded up.
fn part_of(whole: PixelCount, percent: Percent) -> PixelCount {
  claim result == meaning.percent_of(whole, percent)

  (whole * percent.units + 500_000) / 1_000_000
}

fn pixel_count(amount: Amount, scene: Scene, tally: Tally) -> PixelCount {
  proved require tallies(tally, scene)
  claim result == meaning.pixels_in(scene, amount)

  match amount {
    :percent(percent) => part_of(scene.canvas.area(), percent)
    :pixels(count) => count
    :unprotected => tally.unprotected()
    :share(percent, number) => tally.before[number] + part_of(tally.own(number), percent)
  }
}

pub fn schedule_for(scene: Scene, tally: Tally) -> Schedule {
  proved require tallies(tally, scene)
  claim if succeeds {
    result.frames() == scene.frames and result.pixels() == scene.canvas.area()
  }

  claim if succeeds {
    every goal in scene.goals {
      goal.frame <= scene.frames
        and result.gone[goal.frame] == meaning.pixels_in(scene, goal.amount)
    }
  }

  claim if meaning.has_usable_amounts(scene) { succeeds }

  for goal in scene.goals {
    if goal.amount is :share(_, number) and tally.own(number) == 0 {
      fail Mistake {
        line: goal.line,
        message: "that shape is wholly inside later shapes, so it has no pixels of its own to time",
      }
    }
  }

  goals = scene.goals.sorted_by(goal => goal.frame)

  // With `map` in place of this loop, the prover can't compare two scenes' schedules.
  var keys = List<Keyframe>()
  for goal in goals {
    keys.push(Keyframe { frame: goal.frame, gone: pixel_count(goal.amount, scene, tally) })
  }

  Schedule(scene.frames, scene.canvas.area(), keys) catch bad {
    fail Mistake { line: goals[bad.index].line, message: bad.fault.message }
  }
}

// Whether the tally has the counts that the scene's protected shapes call for.
spec fn tallies(tally: Tally, scene: Scene) -> Bool {
  tally.before.size == scene.protected.size + 1
    and tally.before[0] == meaning.unprotected_count(scene)
    and every number in 0..scene.protected.size {
      tally.before[number] == meaning.count_before(scene, number)
        and tally.before[number + 1] - tally.before[number] == meaning.own_count(scene, number)
    }
}
