import math { tau }

fn at(x: Coordinate, y: Coordinate) -> Point { Point { x, y } }

fn drawn(shape: Shape) -> Text {
  var dots = List.filled(35, ".")
  for pixel in shape.pixels(Canvas { width: 7, height: 5 }) { dots[pixel] = "#" }
  List.filled_by(5, y => dots[7 * y..7 * y + 7].join("")).join(" ")
}

test "a rectangle is cut off at the canvas's edges" {
  expect drawn(:rectangle(at(1, 1), 3, 2)) == "....... .###... .###... ....... ......."
  expect drawn(:rectangle(at(5, -1), 9, 3)) == ".....## .....## ....... ....... ......."
  expect drawn(:rectangle(at(7, 0), 2, 2)) == "....... ....... ....... ....... ......."
}

test "an ellipse includes its rim" {
  expect drawn(:ellipse(at(3, 2), 3, 2)) == "...#... .#####. ####### .#####. ...#..."
}

test "a ring is hollow, unless it's too thick for that" {
  expect drawn(:ring(at(3, 2), 2, 1)) == "..###.. .#...#. .#...#. .#...#. ..###.."
  expect drawn(:ring(at(3, 2), 1, 3)) == "..###.. .#####. .#####. .#####. ..###.."
}

test "a line joins its points" {
  expect drawn(:line([at(0, 0), at(4, 4), at(6, 4)], 1))
    == "#...... .#..... ..#.... ...#... ....###"
  expect drawn(:line([at(2, 2), at(4, 2)], 3)) == "....... .#####. .#####. .#####. ......."
}

test "a polygon may be concave, or have no area" {
  expect drawn(:polygon([at(0, 0), at(3, 3), at(6, 0), at(6, 4), at(0, 4)]))
    == "#.....# ##...## ###.### ####### #######"
  expect drawn(:polygon([at(1, 1), at(3, 1), at(5, 1)]))
    == "....... .#####. ....... ....... ......."
}

test "the order of a polygon's corners doesn't matter" (corners: List<Point>) {
  expect drawn(:polygon(corners)) == drawn(:polygon(corners.reversed()))
}

test "the largest shapes don't overflow" {
  far = max_coordinate
  expect drawn(:ellipse(at(-far, -far), far, far)).count("#") == 0
  expect drawn(:ellipse(at(0, 0), far, far)).count("#") == 35
  expect drawn(:line([at(-far, -far), at(far, far)], far)).count("#") == 35
  expect drawn(:polygon([at(-far, -far), at(far, -far), at(0, far)])).count("#") == 35
}

test "a wide line of many points takes no more room than the picture" {
  brush_stroke = Shape.line(List.filled_by(50, i => at(i % 7, 2)), 20)
  expect brush_stroke.pixels(Canvas { width: 7, height: 5 }).size == 35
}

// The claims share their formulas with the code, so these tests work them out another way.

const canvas = Canvas { width: 12, height: 10 }

type Near = Int where -4 <= it <= 15
type Short = Int where 1 <= it <= 9
data Spot { x: Near, y: Near }

fn Spot.point(self) -> Point { at(@x, @y) }

fn expect_to_cover(shape: Shape, is_covered: fn(F64, F64) -> Bool) {
  pixels = shape.pixels(canvas)
  for pixel in 0..canvas.area() {
    expect pixels.has(Pixel(pixel)) == is_covered(F64(pixel % 12), F64(pixel / 12))
  }
}

// A pixel that's exactly on an edge is covered, however the floats round.
fn is_within(distance: F64, limit: F64) -> Bool { distance <= limit + 1e-9 }

fn distance_to_path(x: F64, y: F64, path: [Point]) -> F64 {
  var nearest = F64.infinity()
  for i in 1..path.size {
    (u, v) = (x - F64(path[i - 1].x), y - F64(path[i - 1].y))
    (dx, dy) = (F64(path[i].x - path[i - 1].x), F64(path[i].y - path[i - 1].y))
    part = ((u * dx + v * dy) / max(dx * dx + dy * dy, 1.0)).clamp(0.0, 1.0)
    nearest = min(nearest, (u - part * dx).hypot(v - part * dy))
  }

  nearest
}

// Whether a closed path winds around the point an odd number of times.
fn winds_oddly(x: F64, y: F64, path: [Point]) -> Bool {
  angles = path.map(point => (F64(point.y) - y).atan2(F64(point.x) - x) / tau)
  var turns = 0.0
  for i in 1..angles.size { turns += (angles[i] - angles[i - 1]).round() }
  turns.to_int() is some(whole) and whole % 2 != 0
}

test "ellipses and rings agree with plain geometry" (center: Spot, first: Short, second: Short) {
  (cx, cy, a, b) = (F64(center.x), F64(center.y), F64(first), F64(second))
  expect_to_cover(
    :ellipse(center.point(), first, second),
    (x, y) => is_within(((x - cx) / a).hypot((y - cy) / b), 1.0),
  )
  expect_to_cover(
    :ring(center.point(), first, second),
    (x, y) => is_within(((x - cx).hypot(y - cy) - a).abs(), b / 2.0),
  )
}

test "lines and polygons agree with plain geometry" (spots: [Spot; 7], width: Short) {
  points = spots[..each(3, 7)].map(spot => spot.point())
  expect_to_cover(
    :line(points, width),
    (x, y) => is_within(distance_to_path(x, y, points), F64(width) / 2.0),
  )

  closed = points + points.first_items(1)
  expect_to_cover(
    :polygon(points),
    (x, y) => is_within(distance_to_path(x, y, closed), 0.5) or winds_oddly(x, y, closed),
  )
}

// The front steps across or down, so of two such neighbors on opposite sides, one has to be
// covered.
fn expect_no_gap(shape: Shape, is_inside: fn(Int, Int) -> Bool) {
  pixels = shape.pixels(canvas)
  for y in 0..9 {
    for x in 0..11 {
      for (u, v) in [(x + 1, y), (x, y + 1)] {
        expect is_inside(x, y) == is_inside(u, v)
          or pixels.has(Pixel(12 * y + x))
          or pixels.has(Pixel(12 * v + u))
      }
    }
  }
}

test "the thinnest ring or line has no gap for the front" (a: Spot, b: Spot, radius: Short) {
  expect_no_gap(
    :ring(a.point(), radius, 1),
    (x, y) => (x - a.x).pow(2) + (y - a.y).pow(2) < radius * radius,
  )

  // This line reaches past the canvas at both ends.
  (dx, dy) = (b.x - a.x, b.y - a.y)
  ends = [at(a.x - 40 * dx, a.y - 40 * dy), at(a.x + 40 * dx, a.y + 40 * dy)]
  expect_no_gap(:line(ends, 1), (x, y) => (x - a.x) * dy < (y - a.y) * dx)
}
