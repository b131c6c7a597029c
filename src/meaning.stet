// What a scene asks of each pixel, in terms that only claims use. None of it shares code with the
// plan that it judges.
import ./scene { Amount, Mark, Scene }

pub spec fn covers(scene: Scene, mark: Mark, pixel: Int) -> Bool {
  0 <= pixel < scene.canvas.area()
    and mark.shape.covers(pixel % scene.canvas.width, pixel / scene.canvas.width)
}

// Whether this is the last of the protected shapes that cover the pixel.
pub spec fn is_protected_by(scene: Scene, pixel: Int, number: Int) -> Bool {
  0 <= number < scene.protected.size
    and covers(scene, scene.protected[number], pixel)
    and every later in number + 1..scene.protected.size {
      not covers(scene, scene.protected[later], pixel)
    }
}

pub spec fn is_protected(scene: Scene, pixel: Int) -> Bool {
  any mark in scene.protected { covers(scene, mark, pixel) }
}

pub spec fn unprotected_count(scene: Scene) -> Int {
  range_list(0, scene.canvas.area()).count(pixel => not is_protected(scene, pixel))
}

// How many pixels an amount stands for. A percentage goes to the nearest pixel, and a half goes up.
pub spec fn is_amount(scene: Scene, amount: Amount, count: Int) -> Bool {
  match amount {
    :percent(percent) =>
      -500_000 < 1_000_000 * count - scene.canvas.area() * percent.units <= 500_000
    :pixels(wanted) => count == wanted
    :unprotected => count == unprotected_count(scene)
  }
}
