// The resistance that gives each kind of dissolve its look.
import parallel
import ./front { Starts }
import ./frost
import ./noise { Noise }
import ./shapes { Canvas, Length }

pub type Material = frost | smoke | paper

// `size` is roughly the width of the largest features, in pixels.
pub data Grain { material: Material, size: Length, seed: u64 }

// The time that the front takes to cross each pixel, which is always above 0. Only frost's depends
// on the starts.
pub fn Grain.resistance(self, canvas: Canvas, starts: Starts) -> List<F32> {
  claim result.size == canvas.area()

  noise = Noise { seed: @seed }
  match @material {
    :frost => {
      var glass = sample(canvas, @size, (x, y) => noise.fractal(12.0 * x, 12.0 * y, 2, 0.7).exp())
      frost.scratch(edit glass, canvas, @size, @seed, starts)
      glass
    }
    :smoke => sample(canvas, @size, (x, y) => smoke(noise, x, y))
    :paper => sample(canvas, @size, (x, y) => paper(noise, x, y))
  }
}

// The field's coordinates are in grains, and not in pixels.
fn sample(canvas: Canvas, size: Length, field: pure fn(F64, F64) -> F64) -> List<F32> {
  parallel.filled_by(canvas.area(), pixel => {
    F32(field(F64(pixel % canvas.width) / F64(size), F64(pixel / canvas.width) / F64(size)))
  })
}

// Bands of fast and slow air, which eddies of several sizes have wound into curls.
fn smoke(noise: Noise, x: F64, y: F64) -> F64 {
  var u = x, v = y
  for number, width in [1.1, 1.4, 1.8, 2.3, 3.1, 4.3] {
    (u, v) = stir(noise.layer(u64(number + 1)), u / width, v / width)
    (u, v) = (u * width, v * width)
  }

  bands = noise.layer(0).fractal(1.5 * u, 1.5 * v, 2, 0.5)
  0.02 + 14.0 * bands * bands
}

// Each unit square has an eddy, which turns a point further the nearer it is to the middle.
fn stir(noise: Noise, x: F64, y: F64) -> (F64, F64) {
  (middle_x, middle_y) = (x.floor() + 0.5, y.floor() + 0.5)
  (dx, dy) = (x - middle_x, y - middle_y)
  nearness = max(1.0 - 4.0 * (dx * dx + dy * dy), 0.0)
  angle = 13.0 * noise.at(middle_x, middle_y) * nearness * nearness
  (cos, sin) = (angle.cos(), angle.sin())
  (middle_x + dx * cos - dy * sin, middle_y + dx * sin + dy * cos)
}

// Broad patches that burn at different speeds, with a crumbly edge from the fibers.
fn paper(noise: Noise, x: F64, y: F64) -> F64 {
  patches = noise.layer(0).fractal(x, y, 3, 0.6)
  fibers = noise.layer(1).fractal(8.0 * x, 8.0 * y, 3, 0.85)
  (1.8 * patches + 2.4 * fibers).exp()
}
