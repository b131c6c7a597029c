fn at(x: Coordinate, y: Coordinate) -> Point { Point { x, y } }

fn drawn(shape: Shape) -> Text {
  var dots = List.filled(35, ".")
  for pixel in shape.pixels(Canvas { width: 7, height: 5 }) { dots[pixel] = "#" }
  List.filled_by(5, y => dots[7 * y..7 * y + 7].join("")).join(" ")
}

test "a rectangle is cut off at the canvas's edges" {
  expect drawn(:rectangle(at(1, 1), 3, 2)) == "....... .###... .###... ....... ......."
  expect drawn(:rectangle(at(5, -1), 9, 3)) == ".....## .....## ....... ....... ......."
  expect drawn(:rectangle(at(7, 0), 2, 2)) == "....... ....... ....... ....... ......."
}

test "an ellipse includes its rim" {
  expect drawn(:ellipse(at(3, 2), 3, 2)) == "...#... .#####. ####### .#####. ...#..."
}

test "a ring is hollow, unless it's too thick for that" {
  expect drawn(:ring(at(3, 2), 2, 1)) == "..###.. .#...#. .#...#. .#...#. ..###.."
  expect drawn(:ring(at(3, 2), 1, 3)) == "..###.. .#####. .#####. .#####. ..###.."
}

test "a line joins its points" {
  expect drawn(:line([at(0, 0), at(4, 4), at(6, 4)], 1))
    == "#...... .#..... ..#.... ...#... ....###"
  expect drawn(:line([at(2, 2), at(4, 2)], 3)) == "....... .#####. .#####. .#####. ......."
}

test "a polygon may be concave, or have no area" {
  expect drawn(:polygon([at(0, 0), at(3, 3), at(6, 0), at(6, 4), at(0, 4)]))
    == "#.....# ##...## ###.### ####### #######"
  expect drawn(:polygon([at(1, 1), at(3, 1), at(5, 1)]))
    == "....... .#####. ....... ....... ......."
}

test "the order of a polygon's corners doesn't matter" (corners: List<Point>) {
  expect drawn(:polygon(corners)) == drawn(:polygon(corners.reversed()))
}

test "the largest shapes don't overflow" {
  far = max_coordinate
  expect drawn(:ellipse(at(-far, -far), far, far)).count("#") == 0
  expect drawn(:ellipse(at(0, 0), far, far)).count("#") == 35
  expect drawn(:line([at(-far, -far), at(far, far)], far)).count("#") == 35
  expect drawn(:polygon([at(-far, -far), at(far, -far), at(0, far)])).count("#") == 35
}
