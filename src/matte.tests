import ./shapes { Side }

// Stretches a matte, whose rows are words with a # for each painted pixel.
fn stretched(rows: Str, width: Side, height: Side) -> Text {
  matte = Matte {
    width: rows.cut(' ').0.size,
    height: rows.words().count(),
    is_painted: rows.replace(" ", "").bytes.map(dot => dot == '#'),
  }

  var dots = List.filled(width * height, ".")
  for pixel in matte.pixels(Canvas { width, height }) { dots[pixel] = "#" }
  List.filled_by(height, y => dots[width * y..width * (y + 1)].join("")).join(" ")
}

test "a matte of the picture's size covers just its paint" {
  expect stretched(".#. ..#", 3, 2) == ".#. ..#"
  expect stretched("... ...", 3, 2) == "... ..."
}

test "paint that only touches an edge or a corner doesn't count" {
  expect stretched("... .#. ...", 6, 3) == "...... ..##.. ......"
  expect stretched(".... .#.. .... ....", 2, 2) == "#. .."
}

test "the least overlap counts" {
  expect stretched("... ..#", 8, 2) == "........ .....###"
  expect stretched("... .#. ...", 2, 2) == "## ##"
  expect stretched("#" + ".".repeat(999), 1001, 1) == "##" + ".".repeat(999)
}

test "a matte may be wider than any picture" {
  expect stretched(".".repeat(99_999) + "#", 65_535, 1) == ".".repeat(65_534) + "#"
}

type Small = Int where 1 <= it <= 9

// Both grids are cut into cells that fit them both, and each cell is in one pixel of each.
test "a matte agrees with one that's enlarged to a common size, and then reduced" (
  sides: [Small; 4],
  dabs: [u8; 3],
) {
  (canvas, width, height) = (Canvas { width: sides[0], height: sides[1] }, sides[2], sides[3])
  var is_painted = List.filled(width * height, false)
  for dab in dabs { is_painted[Int(dab) % (width * height)] = true }

  var expected = Set<Pixel>()
  for down in 0..height * canvas.height {
    for across in 0..width * canvas.width {
      if is_painted[down / canvas.height * width + across / canvas.width] {
        _ = expected.add(Pixel(down / height * canvas.width + across / width))
      }
    }
  }

  expect Matte { width, height, is_painted }.pixels(canvas) == expected.keys().sorted()
}
