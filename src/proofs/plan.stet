// Ties the lists that a plan is made from to the scene's own marks.
part of plan

// What `front.spread` claims, in the scene's terms.
spec fn follows_barriers(arrivals: Arrivals, scene: Scene) -> Bool {
  arrivals.turns.size == scene.canvas.area() and every pixel, turn in arrivals.turns {
    if arrivals.is_sealed(pixel) {
      not meaning.is_start(scene, pixel) and every from, _ in arrivals.turns {
        arrivals.is_sealed(from) or not meaning.is_step(scene, from, pixel)
      }
    } else {
      meaning.is_start(scene, pixel) or any from, earlier in arrivals.turns {
        earlier < turn and meaning.is_step(scene, from, pixel)
      }
    }
  }
}

proof fn finds_what_is_sealed(arrivals: Arrivals, scene: Scene) {
  require follows_barriers(arrivals, scene)
  claim every pixel, _ in arrivals.turns {
    arrivals.is_sealed(pixel) == meaning.is_sealed_off(scene, pixel)
  }

  prove every steps: Size {
    every pixel, _ in arrivals.turns {
      not arrivals.is_sealed(pixel) or not meaning.is_within_steps(scene, pixel, steps)
    }
  } by {
    keeps_up_with_steps(arrivals, scene, steps)
  }

  keeps_up_with_steps(arrivals, scene, arrivals.unsealed)
}

// No way leads to a sealed pixel, and the way to any other has at most a step for each turn.
proof fn keeps_up_with_steps(arrivals: Arrivals, scene: Scene, steps: Size) {
  require follows_barriers(arrivals, scene)
  claim every pixel, turn in arrivals.turns {
    if arrivals.is_sealed(pixel) {
      not meaning.is_within_steps(scene, pixel, steps)
    } else {
      turn > steps or meaning.is_within_steps(scene, pixel, steps)
    }
  }

  if steps > 0 { keeps_up_with_steps(arrivals, scene, steps - 1) }
}

proof fn ranks_by_steps(
  ranked: Ranking,
  zones: [Zone],
  arrivals: Arrivals,
  survey: Survey,
  scene: Scene,
) {
  require follows_barriers(arrivals, scene), ranked.order.size == zones.size
  require survey.turns == arrivals.turns, ranking.is_in_arrival_order(ranked.order, survey, zones)
  require every pixel, zone in zones {
    zone is :protected(_) or (zone is :sealed) == arrivals.is_sealed(pixel)
  }

  claim meaning.goes_by_steps(ranked.order, zones, scene)
}

proof fn ranks_after_entries(
  ranked: Ranking,
  zones: [Zone],
  arrivals: Arrivals,
  survey: Survey,
  scene: Scene,
  deadline: Size,
) {
  require survey.areas.are_entered_by(survey.entries, arrivals, scene.canvas)
  require ranked.order.size == zones.size
  require survey.turns == arrivals.turns, ranking.is_in_arrival_order(ranked.order, survey, zones)
  require ranking.waits_for_entries(ranked.order[..min(deadline, zones.size)], survey, zones)
  require every pixel, zone in zones {
    zone is :protected(_) or (zone is :sealed) == arrivals.is_sealed(pixel)
  }

  claim meaning.waits_for_the_front(ranked.order, zones, scene, deadline)
}
