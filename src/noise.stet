// Smooth random fields that a seed repeats.
import splitmix

pub data Noise { seed: u64 }

// Another field, which has nothing in common with this one.
pub fn Noise.layer(self, number: u64) -> Noise {
  Noise { seed: splitmix.mix(splitmix.mix(@seed) +% number +% splitmix.increment) }
}

// Gradient noise from -1 to 1, whose bumps are about 1 apart.
pub fn Noise.at(self, x: F64, y: F64) -> F64 {
  (left, top) = (x.floor(), y.floor())
  (dx, dy) = (x - left, y - top)
  column = left.to_int() else panic("the point is near the picture")
  row = top.to_int() else panic("the point is near the picture")
  upper = mix(@slope(column, row, dx, dy), @slope(column + 1, row, dx - 1.0, dy), ease(dx))
  lower = mix(
    @slope(column, row + 1, dx, dy - 1.0),
    @slope(column + 1, row + 1, dx - 1.0, dy - 1.0),
    ease(dx),
  )
  mix(upper, lower, ease(dy))
}

// Adds up octaves of noise. Each is twice as fine as the last, and `roughness` times as strong.
pub fn Noise.fractal(self, x: F64, y: F64, octaves: u64, roughness: F64) -> F64 {
  var sum = 0.0, strength = 1.0, u = x, v = y
  for octave in 0..octaves {
    // Turning and shifting each octave hides the lattice.
    (u, v) = (0.8 * u - 0.6 * v + 0.37, 0.6 * u + 0.8 * v + 0.71)
    sum += strength * Noise { seed: @seed +% octave }.at(u, v)
    (u, v) = (2.0 * u, 2.0 * v)
    strength *= roughness
  }

  sum
}

// The height, at an offset from a lattice point, of a random slope through that point.
fn Noise.slope(self, column: Int, row: Int, dx: F64, dy: F64) -> F64 {
  place = u64.wrap(column) +% (u64.wrap(row) <<% 32)
  bits = splitmix.mix((@seed *% splitmix.increment) +% place)
  (F64(bits & 0xffff) / 32_768.0 - 1.0) * dx + (F64(bits >> 48) / 32_768.0 - 1.0) * dy
}

fn ease(t: F64) -> F64 { t * t * t * (t * (6.0 * t - 15.0) + 10.0) }
fn mix(a: F64, b: F64, t: F64) -> F64 { a + (b - a) * t }

test "noise is bounded, and has no jumps" (seed: u64, column: i16, row: i16) {
  noise = Noise { seed }
  (x, y) = (F64(column) / 8.0, F64(row) / 8.0)
  expect noise.at(x, y).abs() <= 1.0
  expect (noise.at(x, y) - noise.at(x - 0.001, y - 0.001)).abs() < 0.01
}
