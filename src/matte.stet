// A painted shape, which is stretched to fill the picture. The geometry is exact.
import ./ranking { Pixel }
import ./shapes { Canvas }

// `is_painted` has an item for each of the matte's own pixels, row by row.
pub data Matte { width: Size, height: Size, is_painted: List<Bool> }
  where width > 0, height > 0, is_painted.size == width * height

// Whether a painted pixel overlaps the picture's pixel at x, y.
pub spec fn Matte.covers(self, canvas: Canvas, x: Int, y: Int) -> Bool {
  any row in 0..@height {
    overlaps(y, canvas.height, row, @height) and any column in 0..@width {
      overlaps(x, canvas.width, column, @width) and @is_painted[row * @width + column]
    }
  }
}

// One length is cut into `parts` equal parts, and again into `others`. This says whether a part of
// each have more than an end in common: each begins before the other ends.
spec fn overlaps(part: Int, parts: Int, other: Int, others: Int) -> Bool {
  part * others < (other + 1) * parts and other * parts < (part + 1) * others
}

// Lists the pixels of the picture that the matte covers.
pub fn Matte.pixels(self, canvas: Canvas) -> List<Pixel> {
  claim result.all_distinct(pixel => pixel)
  claim every pixel: Pixel {
    result.has(pixel)
      == (pixel < canvas.area() and @covers(canvas, pixel % canvas.width, pixel / canvas.width))
  }

  var pixels = List<Pixel>()
  for pixel in 0..canvas.area() {
    invariant every listed in pixels { listed < pixel }

    if @has_paint_over(canvas, pixel % canvas.width, pixel / canvas.width) {
      pixels.push(Pixel(pixel))
    }
  }

  pixels
}

fn Matte.has_paint_over(self, canvas: Canvas, x: Int, y: Int) -> Bool {
  require 0 <= x < canvas.width, 0 <= y < canvas.height
  claim result == @covers(canvas, x, y)

  (left, right) = overlapping(x, canvas.width, @width)
  (top, bottom) = overlapping(y, canvas.height, @height)
  for row in top..bottom {
    for column in left..right {
      if @is_painted[row * @width + column] { return true }
    }
  }

  false
}

// The first of the others that overlaps this part, and the first after those that do.
fn overlapping(part: Int, parts: Int, others: Size) -> (Int, Int) {
  require 0 <= part < parts
  claim 0 <= result.0 and result.1 <= others
  claim every other: Int {
    (result.0 <= other < result.1) == overlaps(part, parts, other, others)
  }

  (part * others / parts, ((part + 1) * others).ceil_div(parts))
}
