// Ties the lists that a plan is made from to the scene's own marks.
part of plan

// Whether the tally has the counts that the scene's protected shapes call for.
spec fn tallies(tally: Tally, scene: Scene) -> Bool {
  tally.before.size == scene.protected.size + 1
    and tally.before[0] == meaning.unprotected_count(scene)
    and every number in 0..scene.protected.size {
      tally.before[number] == meaning.count_before(scene, number)
        and tally.before[number + 1] - tally.before[number] == meaning.own_count(scene, number)
    }
}

proof fn tiers_add_up(zones: [Zone], tier: Int) {
  claim zones.count(zone => tier_of(zone) <= tier)
    == zones.count(zone => tier_of(zone) <= tier - 1) + zones.count(zone => tier_of(zone) == tier)

  if zones.size > 0 { tiers_add_up(zones[..zones.size - 1], tier) }
}

proof fn tallies_the_scene(tally: Tally, zones: [Zone], scene: Scene) {
  require meaning.protects_as_told(zones, scene), tally.before.size == scene.protected.size + 1
  require every number, count in tally.before {
    count == zones.count(zone => tier_of(zone) <= number)
  }

  claim tallies(tally, scene)

  prove zones.count(zone => tier_of(zone) <= 0) == meaning.unprotected_count(scene)
  prove every number in 0..scene.protected.size {
    tally.before[number] == meaning.count_before(scene, number)
      and tally.before[number + 1] - tally.before[number] == meaning.own_count(scene, number)
  } by {
    counts_one_shape(zones, scene, number)
    tiers_add_up(zones, number + 1)
  }
}

proof fn counts_one_shape(zones: [Zone], scene: Scene, number: Size) {
  require meaning.protects_as_told(zones, scene)
  claim zones.count(zone => tier_of(zone) <= number) == meaning.count_before(scene, number)
  claim zones.count(zone => tier_of(zone) == number + 1) == meaning.own_count(scene, number)

  // Each pair of counts is equal because the two tests agree on every pixel.
  prove every pixel, zone in zones {
    (tier_of(zone) <= number) == meaning.goes_before(scene, pixel, number)
  }

  prove every pixel, zone in zones {
    (tier_of(zone) == number + 1) == meaning.is_protected_by(scene, pixel, number)
  }
}

// What `front.spread` claims, in the scene's terms.
spec fn follows_barriers(arrivals: Arrivals, scene: Scene) -> Bool {
  arrivals.turns.size == scene.canvas.area() and every pixel, turn in arrivals.turns {
    if arrivals.is_sealed(pixel) {
      not meaning.is_start(scene, pixel) and every from, _ in arrivals.turns {
        arrivals.is_sealed(from) or not meaning.is_step(scene, from, pixel)
      }
    } else {
      meaning.is_start(scene, pixel) or any from, earlier in arrivals.turns {
        earlier < turn and meaning.is_step(scene, from, pixel)
      }
    }
  }
}

proof fn finds_what_is_sealed(arrivals: Arrivals, scene: Scene) {
  require follows_barriers(arrivals, scene)
  claim every pixel, _ in arrivals.turns {
    arrivals.is_sealed(pixel) == meaning.is_sealed_off(scene, pixel)
  }

  prove every steps: Size {
    every pixel, _ in arrivals.turns {
      not arrivals.is_sealed(pixel) or not meaning.is_within_steps(scene, pixel, steps)
    }
  } by {
    keeps_up_with_steps(arrivals, scene, steps)
  }

  keeps_up_with_steps(arrivals, scene, arrivals.unsealed)
}

// No way leads to a sealed pixel, and the way to any other has at most a step for each turn.
proof fn keeps_up_with_steps(arrivals: Arrivals, scene: Scene, steps: Size) {
  require follows_barriers(arrivals, scene)
  claim every pixel, turn in arrivals.turns {
    if arrivals.is_sealed(pixel) {
      not meaning.is_within_steps(scene, pixel, steps)
    } else {
      turn > steps or meaning.is_within_steps(scene, pixel, steps)
    }
  }

  if steps > 0 { keeps_up_with_steps(arrivals, scene, steps - 1) }
}

proof fn ranks_by_steps(
  ranked: Ranking,
  zones: [Zone],
  arrivals: Arrivals,
  survey: Survey,
  scene: Scene,
) {
  require follows_barriers(arrivals, scene), ranked.order.size == zones.size
  require survey.turns == arrivals.turns, ranking.is_in_arrival_order(ranked.order, survey, zones)
  require every pixel, zone in zones {
    zone is :protected(_) or (zone is :sealed) == arrivals.is_sealed(pixel)
  }

  claim meaning.goes_by_steps(ranked.order, zones, scene)
}

proof fn ranks_after_entries(
  ranked: Ranking,
  zones: [Zone],
  arrivals: Arrivals,
  survey: Survey,
  scene: Scene,
  deadline: Size,
) {
  require survey.areas.are_entered_by(survey.entries, arrivals, scene.canvas)
  require ranked.order.size == zones.size
  require survey.turns == arrivals.turns, ranking.is_in_arrival_order(ranked.order, survey, zones)
  require ranking.waits_for_entries(ranked.order[..min(deadline, zones.size)], survey, zones)
  require every pixel, zone in zones {
    zone is :protected(_) or (zone is :sealed) == arrivals.is_sealed(pixel)
  }

  claim meaning.waits_for_the_front(ranked.order, zones, scene, deadline)
}
