// Turns a scene into a dissolve.
import ./front { Terrain }
import ./kindling
import ./masks { Dissolve }
import ./meaning
import ./ranking { Pixel, Ranking, Zone }
import ./scene { Amount, Goal, Mark, Mistake, Scene }
import ./schedule { Keyframe, PixelCount, Schedule }

// A barrier's own pixels crumble after the front has come up against it. A protected shape is slow
// enough that the front surrounds it first, so that it goes from its rim inward.
const barrier_drag = F32(4)
const protected_drag = F32(12)

// `zones` has an item for each pixel.
pub data Plan { dissolve: Dissolve, zones: List<Zone> }

// Whether the zones protect just what the scene does, each pixel with the last shape that covers
// it.
pub spec fn protects_as_told(zones: [Zone], scene: Scene) -> Bool {
  zones.size == scene.canvas.area() and every pixel, zone in zones {
    match zone {
      :protected(number) => meaning.is_protected_by(scene, pixel, number)
      :open | :sealed => not meaning.is_protected(scene, pixel)
    }
  }
}

pub fn Plan.new(scene: Scene) -> Plan {
  claim if succeeds { protects_as_told(result.zones, scene) }
  claim if succeeds { result.dissolve.ranking.spares(result.zones) }
  claim if succeeds {
    result.dissolve.ranking.unseals_within(
      result.zones,
      result.dissolve.schedule.gone[scene.frames - 1],
    )
  }

  claim if succeeds { result.dissolve.schedule.frames() == scene.frames }
  claim if succeeds {
    every goal in scene.goals {
      meaning.is_amount(scene, goal.amount, result.dissolve.schedule.gone[goal.frame])
    }
  }

  // Most of a scene's mistakes are found before the slow work starts.
  var zones = protected_zones(scene)
  prove zones.count(zone => zone is :open) == meaning.unprotected_count(scene)
  timing = schedule_for(scene, zones.count(zone => zone is :open))
  is_barrier = barrier_map(scene)
  starts = start_pixels(scene, is_barrier)

  arrivals = front.spread(terrain_for(scene, starts, zones, is_barrier), starts)
  for pixel, edit zone in zones {
    if zone is :open and arrivals.is_sealed(pixel) { zone = :sealed }
  }

  deadline = timing.gone[scene.frames - 1]
  ranked = Ranking(arrivals.turns, zones, deadline) catch sealed {
    fail no_time_for(sealed.pixels, deadline)
  }

  Plan { dissolve: Dissolve { ranking: ranked, schedule: timing }, zones }
}

fn no_time_for(sealed: Int, deadline: Int) -> Mistake {
  problem = "barriers seal off {sealed}px, but only {deadline}px go before the final frame"
  Mistake { line: none, message: "{problem}: schedule more by then, or add a start behind them" }
}

fn pixels_of(mark: Mark, scene: Scene) -> List<Pixel> {
  claim if succeeds {
    every pixel: Pixel { result.has(pixel) == meaning.covers(scene, mark, pixel) }
  }

  pixels = mark.shape.pixels(scene.canvas)
  if pixels.is_empty() {
    fail Mistake { line: mark.line, message: "that shape is off the picture" }
  }

  pixels
}

// Whether the zones are what the first `count` protected shapes make them.
spec fn protects_first(zones: [Zone], scene: Scene, count: Int) -> Bool {
  zones.size == scene.canvas.area()
    and count <= scene.protected.size
    and every pixel, zone in zones {
      last = if zone is :protected(number) { Int(number) } else { -1 }
      zone is not :sealed
        and last < count
        and (last < 0 or meaning.covers(scene, scene.protected[last], pixel))
        and every later in last + 1..count {
          not meaning.covers(scene, scene.protected[later], pixel)
        }
    }
}

// Where shapes overlap, the later one has the pixel.
fn protected_zones(scene: Scene) -> List<Zone> {
  claim if succeeds { protects_as_told(result, scene) and not result.has(:sealed) }

  var zones = List.filled(scene.canvas.area(), Zone.open)
  for number, mark in scene.protected {
    invariant protects_first(zones, scene, number)

    pixels = pixels_of(mark, scene)
    spec earlier = zones
    for done, pixel in pixels {
      invariant every other, zone in zones {
        if pixels[..done].has(Pixel(other)) {
          zone is :protected(n) and n == number
        } else {
          zone == earlier[other]
        }
      }

      zones[pixel] = :protected(u32(number))
    }
  }

  zones
}

fn barrier_map(scene: Scene) -> List<Bool> {
  var is_barrier = List.filled(scene.canvas.area(), false)
  for mark in scene.barriers {
    for pixel in pixels_of(mark, scene) { is_barrier[pixel] = true }
  }

  is_barrier
}

fn start_pixels(scene: Scene, is_barrier: [Bool]) -> List<Pixel> {
  scene.starts.flat_map(mark => {
    free = pixels_of(mark, scene).filter(pixel => not is_barrier[pixel])
    if free.is_empty() {
      fail Mistake { line: mark.line, message: "that start is under a barrier" }
    }

    free
  })
}

fn terrain_for(
  scene: Scene,
  starts: [Pixel],
  zones: [Zone],
  take is_barrier: List<Bool>,
) -> Terrain {
  var resistance = scene.grain.resistance(scene.canvas)
  kindling.kindle(edit resistance, scene.canvas, starts, scene.grain.size)
  for pixel, zone in zones {
    if is_barrier[pixel] { resistance[pixel] *= barrier_drag }
    if zone is :protected(_) { resistance[pixel] *= protected_drag }
  }

  Terrain { canvas: scene.canvas, resistance, is_barrier }
}

// A percentage is rounded to the nearest pixel, and a half is rounded up.
fn pixel_count(amount: Amount, area: PixelCount, unprotected: PixelCount) -> PixelCount {
  claim if amount is :percent(percent) {
    2 * (1_000_000 * result - area * percent.units).abs() <= 1_000_000
  }

  claim if amount is :pixels(count) { result == count }
  claim if amount is :unprotected { result == unprotected }

  match amount {
    :percent(percent) => (area * percent.units + 500_000) / 1_000_000
    :pixels(count) => count
    :unprotected => unprotected
  }
}

fn schedule_for(scene: Scene, unprotected: PixelCount) -> Schedule {
  claim if succeeds {
    result.frames() == scene.frames and result.pixels() == scene.canvas.area()
  }

  claim if succeeds {
    every goal in scene.goals {
      result.gone[goal.frame] == pixel_count(goal.amount, scene.canvas.area(), unprotected)
    }
  }

  area = scene.canvas.area()
  goals = scene.goals.sorted_by(goal => goal.frame)
  keys = goals.map(goal => Keyframe {
    frame: goal.frame,
    gone: pixel_count(goal.amount, area, unprotected),
  })

  Schedule(scene.frames, area, keys) catch bad {
    fail Mistake { line: goals[bad.index].line, message: bad.fault.message }
  }
}
