// Turns a scene's marks into maps of the picture: what's protected, what's a barrier, and where the
// front starts.
import ./front { Starts }
import ./meaning
import ./ranking { Pixel, Zone }
import ./region { Region }
import ./scene { Mark, Mistake, Scene }

fn pixels_of(mark: Mark, scene: Scene) -> List<Pixel> {
  claim if succeeds {
    every pixel: Pixel { result.has(pixel) == meaning.covers(scene, mark, pixel) }
  }

  claim succeeds == meaning.is_on_picture(scene, mark)

  (pixels, if_empty) = match mark.figure {
    :drawn(shape) => (shape.pixels(scene.canvas), "that shape is off the picture")
    :matte(file) => {
      matte = scene.mattes.get(file) else panic("a scene's mattes are read before it's planned")
      (matte.pixels(scene.canvas), "that matte has nothing painted")
    }
  }

  if pixels.is_empty() { fail Mistake { line: mark.line, message: if_empty } }

  pixels
}

// Where shapes overlap, the later one has the pixel.
pub fn protected_zones(scene: Scene) -> List<Zone> {
  claim if succeeds {
    meaning.protects_as_told(result, scene) and not result.has(:sealed)
  }

  claim succeeds or not meaning.has_usable_marks(scene)

  var zones = List.filled(scene.canvas.area(), Zone.open)
  for number, shape in scene.protected { protect(edit zones, shape.parts, u32(number), scene) }

  zones
}

// Gives every pixel of these parts to the shape that has this number.
fn protect(edit zones: [Zone], parts: [Mark], number: u32, scene: Scene) {
  require zones.size == scene.canvas.area()
  claim succeeds == parts.all(mark => meaning.is_on_picture(scene, mark))
  claim if succeeds {
    every pixel, zone in old zones {
      is_covered = parts.any(mark => meaning.covers(scene, mark, pixel))
      zones[pixel] == if is_covered { :protected(number) } else { zone }
    }
  }

  for mark in parts {
    pixels = pixels_of(mark, scene)
    spec earlier = zones
    for done, pixel in pixels {
      invariant every other, zone in zones {
        if pixels[..done].has(Pixel(other)) {
          zone is :protected(n) and n == number
        } else {
          zone == earlier[other]
        }
      }

      zones[pixel] = :protected(number)
    }
  }
}

pub fn barrier_map(scene: Scene) -> List<Bool> {
  claim if succeeds { meaning.maps_barriers(result, scene) }
  claim succeeds or not meaning.has_usable_marks(scene)

  var is_barrier = List.filled(scene.canvas.area(), false)
  for number, mark in scene.barriers {
    invariant every pixel, is_marked in is_barrier {
      is_marked == scene.barriers[..number].any(earlier => meaning.covers(scene, earlier, pixel))
    }

    pixels = pixels_of(mark, scene)
    spec earlier = is_barrier
    for done, pixel in pixels {
      invariant every other, is_marked in is_barrier {
        is_marked == (earlier[other] or pixels[..done].has(Pixel(other)))
      }

      is_barrier[pixel] = true
    }
  }

  is_barrier
}

pub fn starts_of(scene: Scene, is_barrier: [Bool]) -> Starts {
  proved require meaning.maps_barriers(is_barrier, scene)
  claim if succeeds { result.pixels.all_distinct(pixel => pixel) }
  claim if succeeds {
    every pixel: Pixel { result.pixels.has(pixel) == meaning.is_start(scene, pixel) }
  }

  claim succeeds or not meaning.has_usable_marks(scene)

  var starts = Region(scene.canvas.area()), largest = 0
  for number, mark in scene.starts {
    invariant every pixel: Pixel {
      starts.pixels.has(pixel)
        == (not meaning.is_barrier(scene, pixel)
          and scene.starts[..number].any(earlier => meaning.covers(scene, earlier, pixel)))
    }

    free = pixels_of(mark, scene).filter(pixel => not is_barrier[pixel])
    if free.is_empty() {
      fail Mistake { line: mark.line, message: "that start is under a barrier" }
    }

    starts.add(free)
    largest = max(largest, free.size)
  }

  Starts { pixels: starts.pixels, largest }
}

pub proof fn zones_ignore_parts(scene: Scene, other: Scene) {
  require meaning.protects_alike(scene, other)
  claim if protected_zones(scene) returns zones and protected_zones(other) returns again {
    zones == again
  }
}
