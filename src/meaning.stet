// What a scene asks of each pixel and of a plan, in terms that only claims use. Keep it apart from
// the code that it judges, so that one slip can't change both.
import ./ranking { Pixel, Zone }
import ./scene { Amount, Mark, Percent, ProtectedShape, Scene }

pub spec fn covers(scene: Scene, mark: Mark, pixel: Int) -> Bool {
  (x, y) = (pixel % scene.canvas.width, pixel / scene.canvas.width)
  0 <= pixel < scene.canvas.area() and match mark.figure {
    :drawn(shape) => shape.covers(x, y)
    :matte(file) => scene.mattes.get(file) is some(matte) and matte.covers(scene.canvas, x, y)
  }
}

pub spec fn is_in_shape(scene: Scene, shape: ProtectedShape, pixel: Int) -> Bool {
  any mark in shape.parts { covers(scene, mark, pixel) }
}

// Whether the scenes' protected shapes cover the same pixels, one for one.
pub spec fn protects_alike(scene: Scene, other: Scene) -> Bool {
  other.canvas == scene.canvas
    and other.protected.size == scene.protected.size
    and every number, shape in scene.protected {
      every pixel in 0..scene.canvas.area() {
        is_in_shape(scene, shape, pixel) == is_in_shape(other, other.protected[number], pixel)
      }
    }
}

// Whether this is the last of the protected shapes that cover the pixel.
pub spec fn is_protected_by(scene: Scene, pixel: Int, number: Int) -> Bool {
  0 <= number < scene.protected.size
    and is_in_shape(scene, scene.protected[number], pixel)
    and every later in number + 1..scene.protected.size {
      not is_in_shape(scene, scene.protected[later], pixel)
    }
}

pub spec fn is_protected(scene: Scene, pixel: Int) -> Bool {
  any shape in scene.protected { is_in_shape(scene, shape, pixel) }
}

pub spec fn unprotected_count(scene: Scene) -> Int {
  range_list(0, scene.canvas.area()).count(pixel => not is_protected(scene, pixel))
}

// Whether the pixel is in neither this protected shape nor a later one.
pub spec fn goes_before(scene: Scene, pixel: Int, number: Size) -> Bool {
  every later in number..scene.protected.size {
    not is_in_shape(scene, scene.protected[later], pixel)
  }
}

pub spec fn count_before(scene: Scene, number: Size) -> Int {
  range_list(0, scene.canvas.area()).count(pixel => goes_before(scene, pixel, number))
}

// How many of a protected shape's pixels no later one shares.
pub spec fn own_count(scene: Scene, number: Size) -> Int {
  range_list(0, scene.canvas.area()).count(pixel => is_protected_by(scene, pixel, number))
}

// A percentage goes to the nearest pixel, and a half goes up.
pub spec fn percent_of(whole: Int, percent: Percent) -> Int {
  claim if whole >= 0 {
    -500_000 < 1_000_000 * result - whole * percent.units <= 500_000
  }

  millionths = whole * percent.units
  millionths / 1_000_000 + if millionths % 1_000_000 >= 500_000 { 1 } else { 0 }
}

// How many pixels an amount stands for.
pub spec fn pixels_in(scene: Scene, amount: Amount) -> Int {
  match amount {
    :percent(percent) => percent_of(scene.canvas.area(), percent)
    :pixels(count) => count
    :unprotected => unprotected_count(scene)
    :share(percent, number) =>
      count_before(scene, number) + percent_of(own_count(scene, number), percent)
  }
}

pub spec fn is_barrier(scene: Scene, pixel: Int) -> Bool {
  any mark in scene.barriers { covers(scene, mark, pixel) }
}

pub spec fn is_start(scene: Scene, pixel: Int) -> Bool {
  not is_barrier(scene, pixel) and any mark in scene.starts { covers(scene, mark, pixel) }
}

// The front moves across or down. It may go into a barrier and along one, but not out of one.
pub spec fn is_step(scene: Scene, from: Int, to: Int) -> Bool {
  scene.canvas.are_neighbors(from, to) and (is_barrier(scene, to) or not is_barrier(scene, from))
}

// Whether at most this many steps lead from a start to the pixel.
pub spec fn is_within_steps(scene: Scene, pixel: Int, steps: Int) -> Bool {
  decreases max(steps, 0)

  is_start(scene, pixel)
    or (steps > 0 and any from in 0..scene.canvas.area() {
      is_step(scene, from, pixel) and is_within_steps(scene, from, steps - 1)
    })
}

pub spec fn is_sealed_off(scene: Scene, pixel: Int) -> Bool {
  every steps: Size { not is_within_steps(scene, pixel, steps) }
}

pub spec fn sealed_count(scene: Scene) -> Int {
  range_list(0, scene.canvas.area())
    .count(pixel => is_sealed_off(scene, pixel) and not is_protected(scene, pixel))
}

// Whether every shape and each of its parts is on the picture, and no start is wholly under
// barriers.
pub spec fn has_usable_marks(scene: Scene) -> Bool {
  scene.barriers.all(mark => is_on_picture(scene, mark))
    and scene.protected.all(shape => shape.parts.all(mark => is_on_picture(scene, mark)))
    and every mark in scene.starts {
      any pixel in 0..scene.canvas.area() {
        covers(scene, mark, pixel) and not is_barrier(scene, pixel)
      }
    }
}

pub spec fn is_on_picture(scene: Scene, mark: Mark) -> Bool {
  any pixel in 0..scene.canvas.area() { covers(scene, mark, pixel) }
}

// Whether each amount fits the dissolve, each shape that's timed has pixels of its own, and no two
// amounts share a frame or would bring pixels back.
pub spec fn has_usable_amounts(scene: Scene) -> Bool {
  scene.goals.all_distinct(goal => goal.frame) and every goal in scene.goals {
    gone = pixels_in(scene, goal.amount)
    goal.frame <= scene.frames
      and gone <= scene.canvas.area()
      and (if goal.amount is :share(_, number) { own_count(scene, number) > 0 } else { true })
      and (goal.frame < scene.frames or gone == scene.canvas.area())
      and every later in scene.goals {
        later.frame <= goal.frame or gone <= pixels_in(scene, later.amount)
      }
  }
}

// Whether the zones protect just what the scene does, each pixel with the last shape that covers
// it.
pub spec fn protects_as_told(zones: [Zone], scene: Scene) -> Bool {
  zones.size == scene.canvas.area() and every pixel, zone in zones {
    match zone {
      :protected(number) => is_protected_by(scene, pixel, number)
      :open | :sealed => not is_protected(scene, pixel)
    }
  }
}

// Whether the zones seal just the unprotected pixels that no way leads to.
pub spec fn seals_as_told(zones: [Zone], scene: Scene) -> Bool {
  every pixel, zone in zones {
    zone is :protected(_) or (zone is :sealed) == is_sealed_off(scene, pixel)
  }
}

// Whether each open pixel is a start, or is a step from one that goes sooner or is protected.
pub spec fn goes_by_steps(order: [Pixel], zones: [Zone], scene: Scene) -> Bool {
  order.size == zones.size and every rank, pixel in order {
    zones.get(pixel) != :open or is_start(scene, pixel) or any from, zone in zones {
      is_step(scene, from, pixel) and (zone is :protected(_) or order[..rank].has(Pixel.wrap(from)))
    }
  }
}

// Whether each sealed pixel is next to one that goes sooner or is protected, unless no open pixel
// goes between it and the deadline, so that it can't wait any longer.
pub spec fn waits_for_the_front(
  order: [Pixel],
  zones: [Zone],
  scene: Scene,
  deadline: Int,
) -> Bool {
  order.size == zones.size and every rank, pixel in order {
    zones.get(pixel) != :sealed
      or every later in rank..min(deadline, order.size) { zones.get(order[later]) != :open }
      or any from, zone in zones {
        scene.canvas.are_neighbors(from, pixel)
          and (zone is :protected(_) or order[..rank].has(Pixel.wrap(from)))
      }
  }
}

pub spec fn maps_barriers(map: [Bool], scene: Scene) -> Bool {
  map.size == scene.canvas.area()
    and every pixel, is_marked in map { is_marked == is_barrier(scene, pixel) }
}
