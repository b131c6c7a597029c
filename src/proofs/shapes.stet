// Why no pixel of a shape is outside the bounds that are searched for it, and why a polygon's
// sorted crossings pair up.
part of shapes

proof fn roots_keep_order(a: Int, b: Int) {
  require 0 <= b, squared(a) <= squared(b)
  claim -b <= a <= b
}

proof fn ellipse_is_bounded(x: Int, y: Int, across: Int, down: Int) {
  about is_within_radii(x, y, across, down)
  claim if across > 0 and down > 0 and is_within_radii(x, y, across, down) {
    -across <= x <= across and -down <= y <= down
  }

  if across > 0 and down > 0 and is_within_radii(x, y, across, down) {
    prove squared(x * down) >= 0 and squared(y * across) >= 0

    // Neither square can be more than their sum, which bounds x and y in turn.
    roots_keep_order(x * down, across * down)
    roots_keep_order(y * across, across * down)
  }
}

proof fn disk_is_bounded(x: Int, y: Int, diameter: Int) {
  require 0 <= diameter, 4 * (squared(x) + squared(y)) <= squared(diameter)
  claim -diameter <= 2 * x <= diameter and -diameter <= 2 * y <= diameter
}

proof fn ring_is_bounded(x: Int, y: Int, radius: Int, width: Int) {
  about is_near_rim(x, y, radius, width)
  claim if radius > 0 and width > 0 and is_near_rim(x, y, radius, width) {
    x.abs() <= radius + width and y.abs() <= radius + width
  }

  if radius > 0 and width > 0 and is_near_rim(x, y, radius, width) {
    disk_is_bounded(x, y, 2 * radius + width)
  }
}

// A point beside a segment is part of the way along it, and then a little way off to one side.
proof fn side_is_bounded(
  x: Int,
  dx: Int,
  dy: Int,
  along: Int,
  aside: Int,
  length: Int,
  width: Int,
) {
  require length == squared(dx) + squared(dy), 0 < along < length, 0 < width
  require x * length == along * dx + aside * dy, 4 * squared(aside) <= squared(width) * length
  claim min(dx, 0) - width <= x <= max(dx, 0) + width

  product_grows(squared(aside), squared(dy), squared(width) * length, length)
  roots_keep_order(aside * dy, width * length)
}

proof fn stroke_is_bounded(x: Int, y: Int, dx: Int, dy: Int, width: Int) {
  about is_near_stroke(x, y, dx, dy, width)
  claim if width > 0 and is_near_stroke(x, y, dx, dy, width) {
    min(dx, 0) - width <= x <= max(dx, 0) + width and min(dy, 0) - width <= y <= max(dy, 0) + width
  }

  if width > 0 and is_near_stroke(x, y, dx, dy, width) {
    (along, aside, length) = (x * dx + y * dy, x * dy - y * dx, squared(dx) + squared(dy))
    if along <= 0 {
      disk_is_bounded(x, y, width)
    } else if along >= length {
      disk_is_bounded(x - dx, y - dy, width)
    } else {
      side_is_bounded(x, dx, dy, along, aside, length, width)
      side_is_bounded(y, dy, dx, along, -aside, length, width)
    }
  }
}

proof fn lower_ones_come_first(numbers: [Int], limit: Int) {
  require numbers.is_sorted()
  claim every i, number in numbers {
    (number < limit) == (i < numbers.count(other => other < limit))
  }

  if numbers.size > 0 { lower_ones_come_first(numbers[..numbers.size - 1], limit) }
}
