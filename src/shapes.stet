// The shapes that an editor draws, and the pixels that they cover. The geometry is exact.
import ./ranking { Pixel }

// These limits keep a pixel's position within 32 bits, and the geometry within 128.
pub const max_side = 65_535
pub const max_coordinate = 1_000_000

pub type Side = Int where 1 <= it <= max_side
pub type Coordinate = Int where -max_coordinate <= it <= max_coordinate
pub type Length = Int where 1 <= it <= max_coordinate

pub data Canvas { width: Side, height: Side }

pub fn Canvas.area(self) -> Int { @width * @height }

// The middle of a pixel. The top left one is at 0, 0.
pub data Point { x: Coordinate, y: Coordinate }

pub type Shape =
  | rectangle(corner: Point, width: Length, height: Length)
  | ellipse(center: Point, across: Length, down: Length)  // The lengths are its radii.
  | ring(center: Point, radius: Length, width: Length)
  | line(points: List<Point>, width: Length)
  | polygon(corners: List<Point>)

// Lists the shape's pixels that are on the canvas. Some may be listed twice.
pub fn Shape.pixels(self, canvas: Canvas) -> List<Pixel> {
  match self {
    :rectangle(corner, width, height) => {
      bounds = Bounds {
        left: corner.x,
        top: corner.y,
        right: corner.x + width - 1,
        bottom: corner.y + height - 1,
      }

      canvas.pixels_where(bounds, _ => true)
    }
    :ellipse(center, across, down) => canvas.pixels_where(
      Bounds.around(center, center, max(across, down)),
      point => is_in_ellipse(point, center, across, down),
    )
    :ring(center, radius, width) => canvas.pixels_where(
      Bounds.around(center, center, radius + width),
      point => is_on_ring(point, center, radius, width),
    )
    :line(points, width) => stroke(canvas, points, width)
    // With its outline, even a sliver has no gaps for the front to slip through.
    :polygon(corners) => {
      closed = corners + corners.first_items(1)
      fill(canvas, closed) + stroke(canvas, closed, 1)
    }
  }
}

// All four edges are included.
data Bounds { left: Int, top: Int, right: Int, bottom: Int }

fn Bounds.around(a: Point, b: Point, margin: Int) -> Bounds {
  Bounds {
    left: min(a.x, b.x) - margin,
    top: min(a.y, b.y) - margin,
    right: max(a.x, b.x) + margin,
    bottom: max(a.y, b.y) + margin,
  }
}

fn Canvas.pixels_where(self, bounds: Bounds, is_covered: fn(Point) -> Bool) -> List<Pixel> {
  var pixels = List<Pixel>()
  for y in max(bounds.top, 0)..min(bounds.bottom + 1, @height) {
    for x in max(bounds.left, 0)..min(bounds.right + 1, @width) {
      if is_covered(Point { x, y }) { pixels.push(Pixel(y * @width + x)) }
    }
  }

  pixels
}

fn square(n: Int) -> i128 { i128(n) * i128(n) }

fn is_in_ellipse(point: Point, center: Point, across: Length, down: Length) -> Bool {
  square((point.x - center.x) * down) + square((point.y - center.y) * across)
    <= square(across * down)
}

// Whether the point is within half the width of the circle's rim.
fn is_on_ring(point: Point, center: Point, radius: Length, width: Length) -> Bool {
  distance_squared = square(point.x - center.x) + square(point.y - center.y)
  square(max(2 * radius - width, 0)) <= 4 * distance_squared <= square(2 * radius + width)
}

// Whether the point is within half the width of the segment from a to b.
fn is_on_segment(point: Point, a: Point, b: Point, width: Length) -> Bool {
  (dx, dy) = (b.x - a.x, b.y - a.y)
  (x, y) = (point.x - a.x, point.y - a.y)
  along = x * dx + y * dy
  if along <= 0 { return 4 * (square(x) + square(y)) <= square(width) }
  if along >= dx * dx + dy * dy {
    return 4 * (square(x - dx) + square(y - dy)) <= square(width)
  }

  4 * square(x * dy - y * dx) <= square(width) * (square(dx) + square(dy))
}

fn stroke(canvas: Canvas, points: [Point], width: Length) -> List<Pixel> {
  var pixels = List<Pixel>()
  for i in 1..points.size {
    (a, b) = (points[i - 1], points[i])
    bounds = Bounds.around(a, b, width)
    pixels.append(canvas.pixels_where(bounds, point => is_on_segment(point, a, b, width)))
  }

  pixels
}

// Fills a closed path by the even-odd rule, a row at a time.
fn fill(canvas: Canvas, path: [Point]) -> List<Pixel> {
  var pixels = List<Pixel>()
  for y in 0..canvas.height {
    var crossings = List<Int>()
    for i in 1..path.size {
      (a, b) = (path[i - 1], path[i])
      if (a.y <= y) != (b.y <= y) {
        crossings.push(a.x + ((b.x - a.x) * (y - a.y)).floor_div(b.y - a.y))
      }
    }

    crossings.sort()
    for i in 0..crossings.size by 2 {
      span = Bounds { left: crossings[i] + 1, top: y, right: crossings[i + 1], bottom: y }
      pixels.append(canvas.pixels_where(span, _ => true))
    }
  }

  pixels
}
