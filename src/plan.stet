// Turns a scene into a dissolve.
part proofs/plan

import ./advice
import ./amounts { Tally }
import ./areas { Areas }
import ./front { Arrivals }
import ./maps
import ./masks { Dissolve }
import ./meaning
import ./ranking { Ranking, Zone }
import ./scene { Scene }
import ./schedule { PixelCount }
import ./survey { Survey }
import ./terrain { terrain_for }

// `zones` has an item for each pixel, and `unprotected` counts those that are open or sealed.
pub data Plan { dissolve: Dissolve, zones: List<Zone>, unprotected: PixelCount }

// It can't use the clock or the system's random numbers, so the scene alone decides the plan.
pub fn Plan.new(scene: Scene) -> Plan uses nothing {
  claim if succeeds {
    meaning.protects_as_told(result.zones, scene) and meaning.seals_as_told(result.zones, scene)
  }

  claim if succeeds {
    meaning.goes_by_steps(result.dissolve.ranking.order, result.zones, scene)
  }

  claim if succeeds {
    meaning.waits_for_the_front(
      result.dissolve.ranking.order,
      result.zones,
      scene,
      result.dissolve.schedule.gone[scene.frames - 1],
    )
  }

  claim if succeeds {
    last arrivals_for returned found
      and last Areas.new returned told
      and last Survey.new returned surveyed
      and surveyed.turns == found.turns
      and surveyed.areas == told
      and ranking.is_in_arrival_order(result.dissolve.ranking.order, surveyed, result.zones)
  }

  claim if succeeds { result.dissolve.ranking.spares(result.zones) }
  claim if succeeds {
    result.dissolve.ranking.unseals_within(
      result.zones,
      result.dissolve.schedule.gone[scene.frames - 1],
    )
  }

  claim if succeeds { result.unprotected == meaning.unprotected_count(scene) }
  claim if succeeds { result.dissolve.schedule.frames() == scene.frames }
  claim if succeeds {
    every goal in scene.goals {
      goal.frame <= scene.frames
        and result.dissolve.schedule.gone[goal.frame] == meaning.pixels_in(scene, goal.amount)
    }
  }

  // A scene is only refused for a mistake, or because its sealed areas don't fit its schedule.
  claim if fails and meaning.has_usable_marks(scene) and meaning.has_usable_amounts(scene) {
    last amounts.schedule_for returned timing
      and meaning.sealed_count(scene) > timing.gone[timing.frames() - 1]
  }

  // Most of a scene's mistakes are found before the slow work starts.
  var zones = maps.protected_zones(scene)
  tally = Tally(zones, scene.protected.size)
  proof amounts.tallies_the_scene(tally, zones, scene)
  timing = amounts.schedule_for(scene, tally)
  is_barrier = maps.barrier_map(scene)
  arrivals = arrivals_for(scene, zones, is_barrier)
  mark_sealed(edit zones, arrivals)
  proof finds_what_is_sealed(arrivals, scene)

  prove zones.count(zone => zone is :sealed) == meaning.sealed_count(scene)
  deadline = timing.gone[scene.frames - 1]
  spec reached = arrivals
  survey = Survey(arrivals, scene.canvas, is_barrier)
  ranked = Ranking(survey, zones, deadline) catch sealed {
    fail advice.no_time_for(sealed.pixels, deadline, scene.frames)
  }

  proof ranks_by_steps(ranked, zones, reached, survey, scene)
  proof ranks_after_entries(ranked, zones, reached, survey, scene, deadline)
  Plan {
    dissolve: Dissolve { ranking: ranked, schedule: timing },
    zones,
    unprotected: tally.unprotected(),
  }
}

fn arrivals_for(scene: Scene, zones: [Zone], is_barrier: [Bool]) -> Arrivals {
  proved require meaning.maps_barriers(is_barrier, scene)
  claim if succeeds { follows_barriers(result, scene) }
  claim if succeeds { last front.spread returned spread and result == spread }
  claim succeeds or not meaning.has_usable_marks(scene)

  starts = maps.starts_of(scene, is_barrier)
  front.spread(terrain_for(scene, starts, zones, is_barrier), starts.pixels)
}

fn mark_sealed(edit zones: [Zone], arrivals: Arrivals) {
  require zones.size == arrivals.turns.size
  claim every pixel, zone in old zones {
    zones[pixel] == if zone is :open and arrivals.is_sealed(pixel) { :sealed } else { zone }
  }

  for pixel, edit zone in zones {
    if zone is :open and arrivals.is_sealed(pixel) { zone = :sealed }
  }
}
