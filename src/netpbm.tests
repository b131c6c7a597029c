import system { FakeDisk }

fn paint_in(file: [u8]) -> Text {
  decode(file).is_painted.map(is_painted => if is_painted { "#" } else { "." }).join("")
}

test "a pixel is painted if it's more than half the maximum" {
  expect paint_in("P2 4 1 255 0 127 128 255") == "..##"
  expect paint_in("P2 3 1 2 0 1 2") == "..#"
  expect paint_in("P2 2 1 1 0 1") == ".#"
  expect paint_in("P2 2 1 65535 32767 32768") == ".#"
}

test "a color counts by its exact mean" {
  expect paint_in("P3 4 1 2  2 0 0  2 1 0  2 1 1  0 2 2") == "..##"
  expect paint_in("P3 2 1 255  127 127 128  127 128 128") == ".#"
}

test "a value takes two bytes from a maximum of 256, with the high one first" {
  expect paint_in(concat(["P5 2 1 255\n", [255, 0]])) == "#."
  expect paint_in(concat(["P5 3 1 256\n", [1, 0, 0, 128, 0, 129]])) == "#.#"
}

test "a header may have comments and any blanks" {
  top = each(
    "P5\n# by hand\n2 1\n# 7 7\n#\n126\n",
    "P5#a\r2#b\n1 #c\r\n126#d\n",
    "P5\r\n\t002\u{b}1\u{c}0126 ",
  )

  expect decode("{top}~!") == Matte { width: 2, height: 1, is_painted: [true, false] }
}

test "a binary value may look like a blank or a comment" {
  expect paint_in("P5 3 1 64\n{each(" ", "\n", "\r")}#\t") == ".#."
  expect paint_in("P5 2 1 64\n#\n") == "#."
}

test "comments among plain values are skipped, and so is what follows the last pixel" {
  expect paint_in("P2 2 1 1\n0 # 0\n1# done") == ".#"
  expect paint_in("P5 2 1 126\n!~\nP5 2 1 126\n~!") == ".#"
}

test "a line feed after the header is a pixel, unless it follows a return and bytes are left" {
  expect paint_in("P5\r2 1\r126\r\n~") == ".#"
  expect paint_in("P5\r2 1\r126{each("\n\n", " \n", "\r\r")}~ and more") == ".#"
  expect decode("P5\r2 1\r126\r\n~ and more") fails Flaw.windows_ends
  expect decode("P6\r\n72057594037927936 72057594037927936\r\n65535\r\n~") fails Flaw.cut_off
}

test "a file that isn't such a picture is refused" {
  file = each("", " P2 1 1 1 1", "p2 1 1 1 1", "P21 1 1 1", "P1 1 1 1", "P4 1 1 ~", "P7 1 1 1 1")
  expect decode(file) fails Flaw.not_a_picture
}

test "a size or a value has to be a whole number, and a size can't be 0" {
  rest = each("0 1 1 1", "1 0 1 1", "-1 1 1 1", "+1 1 1 1", "1 1 1 -0", "1 1 1 1x", "1 1 1 0.5")
  expect decode("P2 {rest}") fails Flaw.not_a_picture
  expect decode("P2 1 1 1 18446744073709551617") fails Flaw.not_a_picture
  expect decode("P2 1 1 {each(0, 65_536)} 0") fails Flaw.bad_maximum
}

test "a value above the maximum is refused, even if the mean isn't" {
  file = each("P2 2 1 9 9 10", "P3 1 1 9 0 0 10", "P5 1 1 125 ~", "P6 1 1 32381 !!!!~~")
  expect decode(file) fails Flaw.above_maximum
}

test "a header that promises a vast picture takes no memory for it" {
  expect decode("{each(Format.all).magic} 60000000000 60000000000 126\n1 1") fails Flaw.cut_off
}

type Small = Int where 1 <= it <= 3
type Maximum = Int where 1 <= it <= 65_535

test "any picture is read back as it was painted or is refused, whatever its line ends" (
  format: Format,
  width: Small,
  height: Small,
  highest: Maximum,
  drawn: [u16; 27],
  has_comment: Bool,
) {
  maximum = each(highest, highest % 256 + 1)
  values = drawn[..width * height * format.channels].map(value => Int(value) % (maximum + 1))
  end = each("\n", "\r", "\r\n")
  comment = if has_comment { "# hers" } else { "" }
  var file = "{format.magic}{end}{width} {height}{end}{maximum}{comment}{end}".into_bytes()
  var last_byte_needed = 0
  for value in values {
    last_byte_needed = file.size
    if format.is_binary {
      file.extend(u16(value).be_bytes().last_items(if maximum > 255 { 2 } else { 1 }))
      last_byte_needed = file.size - 1
    } else {
      file.extend("{value} ")
    }
  }

  if format.is_binary and end == "\r\n" {
    expect decode(file) fails Flaw.windows_ends
    return
  }

  means = values.chunks(format.channels).map(pixel => F64(pixel.sum()) / F64(pixel.size))
  expect decode(file)
    == Matte { width, height, is_painted: means.map(mean => mean > F64(maximum) / 2.0) }
  for size in magic_size..=last_byte_needed { expect decode(file[..size]) fails Flaw.cut_off }
}

test "no file makes the reader panic" (format: Format, rest: List<u8>) {
  opening = each("", " ", " 2 ", " 2 2 ", " 2 2 200", " 2 1 60000 ")
  _ = decode(concat([format.magic, opening, rest])) catch _ { return }
}

test "a file that's refused is named" with Fs, Disk, FileInfo, FileControl = FakeDisk.new() {
  (contents, flaw) =
    each(("", Flaw.not_a_picture), ("GIF89a", Flaw.not_a_picture), ("P2 2 1 1 1", Flaw.cut_off))

  Fs.files["face.pgm"] = copy contents.bytes
  expect read_matte("face.pgm") fails BadMatte { path: "face.pgm", flaw }
}
