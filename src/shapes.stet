// The shapes that an editor draws, and the pixels that they cover. The geometry is exact.
part proofs/shapes

import ./ranking { Pixel }
import ./region { Region }

// These limits keep a pixel's position within 32 bits, and the geometry within 128.
pub const max_side = 65_535
pub const max_coordinate = 1_000_000

pub type Side = Int where 1 <= it <= max_side
pub type Coordinate = Int where -max_coordinate <= it <= max_coordinate
pub type Length = Int where 1 <= it <= max_coordinate

pub data Canvas { width: Side, height: Side }

pub fn Canvas.area(self) -> Int { @width * @height }

// Whether two of the canvas's pixels are side by side, or one is just above the other.
pub spec fn Canvas.are_neighbors(self, a: Int, b: Int) -> Bool {
  0 <= a < @area()
    and 0 <= b < @area()
    and (a % @width - b % @width).abs() + (a / @width - b / @width).abs() == 1
}

// The middle of a pixel. The top left one is at 0, 0.
pub data Point { x: Coordinate, y: Coordinate }

pub type Shape =
  | rectangle(corner: Point, width: Length, height: Length)
  | ellipse(center: Point, across: Length, down: Length)  // The lengths are its radii.
  | ring(center: Point, radius: Length, width: Length)
  | line(points: List<Point>, width: Length)
  | polygon(corners: List<Point>)

// Whether the shape covers the pixel at x, y. This says it of one pixel, with no bounds or spans.
pub spec fn Shape.covers(self, x: Int, y: Int) -> Bool {
  match self {
    :rectangle(corner, width, height) =>
      corner.x <= x < corner.x + width and corner.y <= y < corner.y + height
    :ellipse(center, across, down) => is_within_radii(x - center.x, y - center.y, across, down)
    :ring(center, radius, width) => is_near_rim(x - center.x, y - center.y, radius, width)
    :line(points, width) => is_near_path(x, y, points, width)
    :polygon(corners) => {
      closed = corners + corners[..min(corners.size, 1)]
      crossings_left_of(x, y, closed) % 2 == 1 or is_near_path(x, y, closed, 1)
    }
  }
}

spec fn squared(n: Int) -> Int { n * n }

spec fn is_within_radii(x: Int, y: Int, across: Int, down: Int) -> Bool {
  squared(x * down) + squared(y * across) <= squared(across * down)
}

spec fn is_near_rim(x: Int, y: Int, radius: Int, width: Int) -> Bool {
  squared(max(2 * radius - width, 0))
    <= 4 * (squared(x) + squared(y))
    <= squared(2 * radius + width)
}

spec fn is_near_path(x: Int, y: Int, path: [Point], width: Int) -> Bool {
  any i in 1..path.size { is_near_segment(x, y, path[i - 1], path[i], width) }
}

spec fn is_near_segment(x: Int, y: Int, a: Point, b: Point, width: Int) -> Bool {
  is_near_stroke(x - a.x, y - a.y, b.x - a.x, b.y - a.y, width)
}

// Whether x, y is within half the width of the nearest point on the way from 0, 0 to dx, dy.
spec fn is_near_stroke(x: Int, y: Int, dx: Int, dy: Int, width: Int) -> Bool {
  along = x * dx + y * dy
  if along <= 0 {
    4 * (squared(x) + squared(y)) <= squared(width)
  } else if along >= dx * dx + dy * dy {
    4 * (squared(x - dx) + squared(y - dy)) <= squared(width)
  } else {
    4 * squared(x * dy - y * dx) <= squared(width) * (squared(dx) + squared(dy))
  }
}

spec fn crossings_left_of(x: Int, y: Int, path: [Point]) -> Int {
  range_list(1, path.size).count(i => crosses_left_of(x, y, path[i - 1], path[i]))
}

// Whether the edge from a to b crosses row y to the left of x. Its bottom end doesn't count.
spec fn crosses_left_of(x: Int, y: Int, a: Point, b: Point) -> Bool {
  side = (b.x - a.x) * (y - a.y) - (x - a.x) * (b.y - a.y)
  (a.y <= y < b.y and side < 0) or (b.y <= y < a.y and side > 0)
}

// Lists the shape's pixels that are on the canvas.
pub fn Shape.pixels(self, canvas: Canvas) -> List<Pixel> {
  claim result.all_distinct(pixel => pixel)
  claim every pixel: Pixel {
    result.has(pixel)
      == (pixel < canvas.area() and @covers(pixel % canvas.width, pixel / canvas.width))
  }

  match self {
    :rectangle(corner, width, height) => {
      bounds = Bounds {
        left: corner.x,
        top: corner.y,
        right: corner.x + width - 1,
        bottom: corner.y + height - 1,
      }

      canvas.pixels_where(bounds, _ => true)
    }
    :ellipse(center, across, down) => canvas.pixels_where(
      Bounds.around(center, center, max(across, down)),
      point => is_in_ellipse(point, center, across, down),
    )
    :ring(center, radius, width) => canvas.pixels_where(
      Bounds.around(center, center, radius + width),
      point => is_on_ring(point, center, radius, width),
    )
    :line(points, width) => stroke(canvas, points, width)
    // With its outline, even a sliver has no gaps for the front to slip through.
    :polygon(corners) => {
      closed = corners + corners.first_items(1)
      var covered = Region(canvas.area())
      covered.add(fill(canvas, closed))
      covered.add(stroke(canvas, closed, 1))
      covered.pixels
    }
  }
}

// All four edges are included.
data Bounds { left: Int, top: Int, right: Int, bottom: Int }

spec fn Bounds.has(self, x: Int, y: Int) -> Bool { @left <= x <= @right and @top <= y <= @bottom }

fn Bounds.around(a: Point, b: Point, margin: Int) -> Bounds {
  Bounds {
    left: min(a.x, b.x) - margin,
    top: min(a.y, b.y) - margin,
    right: max(a.x, b.x) + margin,
    bottom: max(a.y, b.y) + margin,
  }
}

fn Canvas.pixels_where(self, bounds: Bounds, is_covered: fn(Point) -> Bool) -> List<Pixel> {
  claim result.all_distinct(pixel => pixel)
  claim every pixel: Pixel {
    result.has(pixel)
      == (pixel < @area()
        and bounds.has(pixel % @width, pixel / @width)
        and is_covered(Point { x: pixel % @width, y: pixel / @width }))
  }

  var pixels = List<Pixel>()
  for y in max(bounds.top, 0)..min(bounds.bottom + 1, @height) {
    for x in max(bounds.left, 0)..min(bounds.right + 1, @width) {
      invariant every pixel: Pixel {
        pixels.has(pixel)
          == (pixel < @area()
            and (pixel / @width < y or (pixel / @width == y and pixel % @width < x))
            and bounds.has(pixel % @width, pixel / @width)
            and is_covered(Point { x: pixel % @width, y: pixel / @width }))
      }

      if is_covered(Point { x, y }) { pixels.push(Pixel(y * @width + x)) }
    }
  }

  pixels
}

fn square(n: Int) -> i128 { i128(n) * i128(n) }

fn is_in_ellipse(point: Point, center: Point, across: Length, down: Length) -> Bool {
  claim result == is_within_radii(point.x - center.x, point.y - center.y, across, down)

  square((point.x - center.x) * down) + square((point.y - center.y) * across)
    <= square(across * down)
}

// Whether the point is within half the width of the circle's rim.
fn is_on_ring(point: Point, center: Point, radius: Length, width: Length) -> Bool {
  claim result == is_near_rim(point.x - center.x, point.y - center.y, radius, width)

  distance_squared = square(point.x - center.x) + square(point.y - center.y)
  square(max(2 * radius - width, 0)) <= 4 * distance_squared <= square(2 * radius + width)
}

// Whether the point is within half the width of the segment from a to b.
fn is_on_segment(point: Point, a: Point, b: Point, width: Length) -> Bool {
  claim result == is_near_segment(point.x, point.y, a, b, width)

  (dx, dy) = (b.x - a.x, b.y - a.y)
  (x, y) = (point.x - a.x, point.y - a.y)
  along = x * dx + y * dy
  if along <= 0 { return 4 * (square(x) + square(y)) <= square(width) }
  if along >= dx * dx + dy * dy {
    return 4 * (square(x - dx) + square(y - dy)) <= square(width)
  }

  4 * square(x * dy - y * dx) <= square(width) * (square(dx) + square(dy))
}

fn stroke(canvas: Canvas, points: [Point], width: Length) -> List<Pixel> {
  claim result.all_distinct(pixel => pixel)
  claim every pixel: Pixel {
    result.has(pixel)
      == (pixel < canvas.area()
        and is_near_path(pixel % canvas.width, pixel / canvas.width, points, width))
  }

  var covered = Region(canvas.area())
  for i in 1..points.size {
    (a, b) = (points[i - 1], points[i])
    bounds = Bounds.around(a, b, width)
    covered.add(canvas.pixels_where(bounds, point => is_on_segment(point, a, b, width)))
  }

  covered.pixels
}

// Fills a closed path by the even-odd rule, a row at a time.
fn fill(canvas: Canvas, path: [Point]) -> List<Pixel> {
  claim every pixel: Pixel {
    result.has(pixel)
      == (pixel < canvas.area()
        and crossings_left_of(pixel % canvas.width, pixel / canvas.width, path) % 2 == 1)
  }

  var pixels = List<Pixel>()
  for y in 0..canvas.height {
    invariant every pixel: Pixel {
      pixels.has(pixel)
        == (pixel < canvas.area()
          and pixel / canvas.width < y
          and crossings_left_of(pixel % canvas.width, pixel / canvas.width, path) % 2 == 1)
    }

    pixels.append(between_pairs(canvas, y, crossings_in_row(path, y)))
  }

  pixels
}

// For each edge that crosses the row, the last column that isn't to its right, from left to right.
fn crossings_in_row(path: [Point], y: Coordinate) -> List<Int> {
  claim result.is_sorted()
  claim every x: Int {
    result.count(crossing => crossing < x) == crossings_left_of(x, y, path)
  }

  var crossings = List<Int>()
  for i in 1..path.size {
    invariant every x: Int {
      crossings.count(crossing => crossing < x)
        == range_list(1, i).count(k => crosses_left_of(x, y, path[k - 1], path[k]))
    }

    (a, b) = (path[i - 1], path[i])
    if (a.y <= y) != (b.y <= y) { crossings.push(crossing_of(a, b, y)) }
  }

  crossings.sort()
  crossings
}

fn crossing_of(a: Point, b: Point, y: Coordinate) -> Int {
  require (a.y <= y) != (b.y <= y)
  claim every x: Int { (result < x) == crosses_left_of(x, y, a, b) }

  a.x + ((b.x - a.x) * (y - a.y)).floor_div(b.y - a.y)
}

// The row's pixels from the first crossing to the second, from the third to the fourth, and so on.
fn between_pairs(canvas: Canvas, y: Int, crossings: [Int]) -> List<Pixel> {
  require crossings.size % 2 == 0
  proved require crossings.is_sorted()
  claim every pixel: Pixel {
    result.has(pixel)
      == (pixel < canvas.area()
        and pixel / canvas.width == y
        and crossings.count(crossing => crossing < pixel % canvas.width) % 2 == 1)
  }

  var pixels = List<Pixel>()
  for pair in 0..crossings.size / 2 {
    invariant every pixel: Pixel {
      passed = crossings.count(crossing => crossing < pixel % canvas.width)
      pixels.has(pixel)
        == (pixel < canvas.area()
          and pixel / canvas.width == y
          and passed % 2 == 1
          and passed < 2 * pair)
    }

    span = Bounds {
      left: crossings[2 * pair] + 1,
      top: y,
      right: crossings[2 * pair + 1],
      bottom: y,
    }

    prove every pixel: Pixel {
      (crossings.count(crossing => crossing < pixel % canvas.width) == 2 * pair + 1)
        == (span.left <= pixel % canvas.width <= span.right)
    } by {
      lower_ones_come_first(crossings, pixel % canvas.width)
    }

    pixels.append(canvas.pixels_where(span, _ => true))
  }

  pixels
}
