// Turns a scene into a dissolve.
part proofs/plan

import ./areas { Areas }
import ./front { Arrivals }
import ./maps
import ./masks { Dissolve }
import ./meaning
import ./ranking { Pixel, Ranking, Zone }
import ./scene { Amount, Goal, Mark, Mistake, Percent, Scene }
import ./schedule { Frame, Keyframe, PixelCount, Schedule }
import ./survey { Survey }
import ./terrain

// `zones` has an item for each pixel.
pub data Plan { dissolve: Dissolve, zones: List<Zone> }

// It can't use the clock or the system's random numbers, so the scene alone decides the plan.
pub fn Plan.new(scene: Scene) -> Plan uses nothing {
  claim if succeeds {
    meaning.protects_as_told(result.zones, scene) and meaning.seals_as_told(result.zones, scene)
  }

  claim if succeeds {
    meaning.goes_by_steps(result.dissolve.ranking.order, result.zones, scene)
  }

  claim if succeeds {
    meaning.waits_for_the_front(
      result.dissolve.ranking.order,
      result.zones,
      scene,
      result.dissolve.schedule.gone[scene.frames - 1],
    )
  }

  claim if succeeds {
    last arrivals_for returned found
      and last Areas.new returned told
      and last Survey.new returned surveyed
      and surveyed.turns == found.turns
      and surveyed.areas == told
      and ranking.is_in_arrival_order(result.dissolve.ranking.order, surveyed, result.zones)
  }

  claim if succeeds { result.dissolve.ranking.spares(result.zones) }
  claim if succeeds {
    result.dissolve.ranking.unseals_within(
      result.zones,
      result.dissolve.schedule.gone[scene.frames - 1],
    )
  }

  claim if succeeds { result.dissolve.schedule.frames() == scene.frames }
  claim if succeeds {
    every goal in scene.goals {
      goal.frame <= scene.frames
        and result.dissolve.schedule.gone[goal.frame] == meaning.pixels_in(scene, goal.amount)
    }
  }

  // A scene is only refused for a mistake, or because its sealed areas don't fit its schedule.
  claim if fails and meaning.has_usable_marks(scene) and meaning.has_usable_amounts(scene) {
    last schedule_for returned timing
      and meaning.sealed_count(scene) > timing.gone[timing.frames() - 1]
  }

  // Most of a scene's mistakes are found before the slow work starts.
  var zones = maps.protected_zones(scene)
  tally = Tally(zones, scene.protected.size)
  proof tallies_the_scene(tally, zones, scene)
  timing = schedule_for(scene, tally)
  is_barrier = maps.barrier_map(scene)
  arrivals = arrivals_for(scene, zones, is_barrier)
  mark_sealed(edit zones, arrivals)
  proof finds_what_is_sealed(arrivals, scene)

  prove zones.count(zone => zone is :sealed) == meaning.sealed_count(scene)
  deadline = timing.gone[scene.frames - 1]
  spec reached = arrivals
  survey = Survey(arrivals, scene.canvas, is_barrier)
  ranked = Ranking(survey, zones, deadline) catch sealed {
    fail no_time_for(sealed.pixels, deadline, scene.frames)
  }

  proof ranks_by_steps(ranked, zones, reached, survey, scene)
  proof ranks_after_entries(ranked, zones, reached, survey, scene, deadline)
  Plan { dissolve: Dissolve { ranking: ranked, schedule: timing }, zones }
}

fn arrivals_for(scene: Scene, zones: [Zone], is_barrier: [Bool]) -> Arrivals {
  proved require meaning.maps_barriers(is_barrier, scene)
  claim if succeeds { follows_barriers(result, scene) }
  claim if succeeds { last front.spread returned spread and result == spread }
  claim succeeds or not meaning.has_usable_marks(scene)

  starts = maps.starts_of(scene, is_barrier)
  front.spread(terrain.terrain_for(scene, starts, zones, is_barrier), starts.pixels)
}

fn mark_sealed(edit zones: [Zone], arrivals: Arrivals) {
  require zones.size == arrivals.turns.size
  claim every pixel, zone in old zones {
    zones[pixel] == if zone is :open and arrivals.is_sealed(pixel) { :sealed } else { zone }
  }

  for pixel, edit zone in zones {
    if zone is :open and arrivals.is_sealed(pixel) { zone = :sealed }
  }
}

// Suggests the amount that leaves the sealed areas time to go after the open picture.
pub fn advice_for_sealed(frames: Frame) -> Text {
  require frames > 1

  "try 'at {frames - 1} unprotected'"
}

fn no_time_for(sealed: Int, deadline: Int, frames: Frame) -> Mistake {
  problem = "barriers seal off {sealed}px, but only {deadline}px go before the final frame"
  advice = if frames > 1 { " ({advice_for_sealed(frames)})" } else { "" }
  Mistake {
    line: none,
    message: "{problem}: schedule more by then{advice}, or add a start behind them",
  }
}

// `before` says how many pixels go before each protected shape, and ends with the whole picture.
data Tally { before: List<PixelCount> } where before.size > 0

fn Tally.new(zones: [Zone], shapes: Size) -> Tally {
  claim result.before.size == shapes + 1
  claim every number, count in result.before {
    count == zones.count(zone => tier_of(zone) <= number)
  }

  var counts = List.filled(shapes + 1, 0)
  for done, zone in zones {
    invariant every tier, count in counts {
      count == zones[..done].count(other => tier_of(other) == tier)
    }

    counts[tier_of(zone)] += 1
  }

  var before = List<PixelCount>(), total = 0
  for tier, count in counts {
    invariant before.size == tier and total == zones.count(zone => tier_of(zone) <= tier - 1)

    total += count
    before.push(total)
  }

  Tally { before }
}

// The unprotected pixels go first, and then each protected shape's own.
fn tier_of(zone: Zone) -> Size {
  if zone is :protected(number) { Int(number) + 1 } else { 0 }
}

fn Tally.own(self, number: Size) -> PixelCount { @before[number + 1] - @before[number] }

// A percentage is rounded to the nearest pixel, and a half is rounded up.
fn part_of(whole: PixelCount, percent: Percent) -> PixelCount {
  claim 2 * (1_000_000 * result - whole * percent.units).abs() <= 1_000_000
  claim result == meaning.percent_of(whole, percent)

  (whole * percent.units + 500_000) / 1_000_000
}

fn pixel_count(amount: Amount, scene: Scene, tally: Tally) -> PixelCount {
  proved require tallies(tally, scene)
  claim result == meaning.pixels_in(scene, amount)

  match amount {
    :percent(percent) => part_of(scene.canvas.area(), percent)
    :pixels(count) => count
    :unprotected => tally.before[0]
    :share(percent, number) => tally.before[number] + part_of(tally.own(number), percent)
  }
}

fn schedule_for(scene: Scene, tally: Tally) -> Schedule {
  proved require tallies(tally, scene)
  claim if succeeds {
    result.frames() == scene.frames and result.pixels() == scene.canvas.area()
  }

  claim if succeeds {
    every goal in scene.goals {
      goal.frame <= scene.frames
        and result.gone[goal.frame] == meaning.pixels_in(scene, goal.amount)
    }
  }

  claim if meaning.has_usable_amounts(scene) { succeeds }

  for goal in scene.goals {
    if goal.amount is :share(_, number) and tally.own(number) == 0 {
      fail Mistake {
        line: goal.line,
        message: "that shape is wholly inside later shapes, so it has no pixels of its own to time",
      }
    }
  }

  goals = scene.goals.sorted_by(goal => goal.frame)

  // With `map` in place of this loop, the prover can't compare two scenes' schedules.
  var keys = List<Keyframe>()
  for goal in goals {
    keys.push(Keyframe { frame: goal.frame, gone: pixel_count(goal.amount, scene, tally) })
  }

  Schedule(scene.frames, scene.canvas.area(), keys) catch bad {
    fail Mistake { line: goals[bad.index].line, message: bad.fault.message }
  }
}
