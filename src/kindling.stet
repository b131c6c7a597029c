// Lowers the resistance around the starts. Without that, one that happens to be on slow ground
// stays a speck while the others take the picture.
import ./ranking { Pixel }
import ./shapes { Canvas, Length }

const reach_in_grains = F32(0.35)

pub fn kindle(edit resistance: [F32], canvas: Canvas, starts: [Pixel], grain_size: Length) {
  require resistance.size == canvas.area()

  reach = reach_in_grains * F32(grain_size)
  for pixel, distance in distances(canvas, starts) {
    if distance + 1.0 < reach { resistance[pixel] *= ((distance + 1.0) / reach).powi(3) }
  }
}

// How far each pixel is from the nearest start, by straight and diagonal steps. One sweep from the
// top left and one from the bottom right cover every direction.
fn distances(canvas: Canvas, starts: [Pixel]) -> List<F32> {
  var found = List.filled(canvas.area(), F32.infinity())
  for start in starts { found[start] = 0.0 }
  for _ in 0..2 {
    sweep(edit found, canvas)
    found.reverse()  // This turns the picture half around.
  }

  found
}

fn sweep(edit found: [F32], canvas: Canvas) {
  diagonal = F32(2).sqrt()
  for pixel in 0..found.size {
    (x, above) = (pixel % canvas.width, pixel - canvas.width)
    var nearest = found[pixel]
    if x > 0 { nearest = min(nearest, found[pixel - 1] + 1.0) }
    if above >= 0 {
      nearest = min(nearest, found[above] + 1.0)
      if x > 0 { nearest = min(nearest, found[above - 1] + diagonal) }
      if x + 1 < canvas.width { nearest = min(nearest, found[above + 1] + diagonal) }
    }

    found[pixel] = nearest
  }
}

test "distances are measured in every direction" {
  found = distances(Canvas { width: 4, height: 3 }, [5]).map(distance => distance.to_fixed(1))
  expect found.join(" ") == "1.4 1.0 1.4 2.4 1.0 0.0 1.0 2.0 1.4 1.0 1.4 2.4"
}

test "the resistance rises from a start, and is untouched further away" {
  var resistance = List.filled(20, F32(1))
  kindle(edit resistance, Canvas { width: 20, height: 1 }, [0], 20)
  expect resistance.is_sorted() and 0.0 < resistance[0] < 0.01
  expect resistance[7..].all(time => time == 1.0)
}
