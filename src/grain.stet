// The resistance that gives each kind of dissolve its look.
import parallel
import ./noise { Noise }
import ./shapes { Canvas, Length }

pub type Material = paper

// `size` is roughly the width of the largest features, in pixels.
pub data Grain { material: Material, size: Length, seed: u64 }

// The time that the front takes to cross each pixel, which is about 1 on average and never 0.
pub fn Grain.resistance(self, canvas: Canvas) -> List<F32> {
  claim result.size == canvas.area()

  noise = Noise { seed: @seed }
  size = F64(@size)
  parallel.filled_by(canvas.area(), pixel => {
    (x, y) = (F64(pixel % canvas.width) / size, F64(pixel / canvas.width) / size)
    F32(match @material {
      :paper => paper(noise, x, y)
    })
  })
}

// Broad patches that burn at different speeds, with a crumbly edge from the fibers.
fn paper(noise: Noise, x: F64, y: F64) -> F64 {
  patches = noise.layer(0).fractal(x, y, 3, 0.6)
  fibers = noise.layer(1).fractal(8.0 * x, 8.0 * y, 3, 0.85)
  (1.8 * patches + 2.4 * fibers).exp()
}
