// Reads a matte from a PGM or PPM picture.
import io
import ./matte { Matte }

table Format   | magic: Str | channels: Int | is_binary: Bool {
  plain_gray   | "P2"       | 1             | false
  plain_color  | "P3"       | 3             | false
  binary_gray  | "P5"       | 1             | true
  binary_color | "P6"       | 3             | true
}

const magic_size = 2

fn format_named(magic: [u8]) -> Format? {
  Format.all.first_where(format => format.magic.bytes == magic)
}

pub table Flaw  | message: Str {
  not_a_picture | "isn't a PGM or PPM picture"
  bad_maximum   | "has a maximum that isn't from 1 to 65535"
  cut_off       | "is cut off"
  above_maximum | "has a value above its maximum"
  windows_ends  | "looks damaged by Windows line ends: save it again with a line feed alone after its maximum"
}

pub data BadMatte { path: Text, flaw: Flaw }

pub fn read_matte(path: Path) -> Matte {
  claim never uses files except [files.read]

  // A film that's named by mistake is refused before it fills the memory.
  var input = io.reader(path)
  _ = input.fill(magic_size)
  if format_named(input.buffered().first_items(magic_size)) is none {
    fail BadMatte { path: path.display(), flaw: :not_a_picture }
  }

  file = input.read_all()
  decode(file) catch flaw { fail BadMatte { path: path.display(), flaw } }
}

fn decode(file: [u8]) -> Matte {
  var cursor = Cursor { file }
  format = format_named(cursor.word()) else fail Flaw.not_a_picture
  (width, height, maximum) = (cursor.number(), cursor.number(), cursor.number())
  if width == 0 or height == 0 { fail Flaw.not_a_picture }
  if not (1 <= maximum <= 65_535) { fail Flaw.bad_maximum }

  // Just one blank ends the header, since a binary value may look like one.
  cursor.skip_comment()
  ending = cursor.byte()

  // That would make the line feed of a Windows line end a pixel, and put the rest out of step.
  if format.is_binary and ending == '\r' and file.get(cursor.at) == '\n' {
    needed = i128(width) * height * format.channels * bytes_per_value(maximum)
    if file.size - cursor.at > needed { fail Flaw.windows_ends }
  }

  // The list grows as the pixels are read, since the header may promise more than there are.
  var is_painted = List<Bool>()
  for _ in 0..height {
    for _ in 0..width {
      var total = 0
      for _ in 0..format.channels { total += cursor.value(format, maximum) }
      is_painted.push(2 * total > format.channels * maximum)
    }
  }

  Matte { width, height, is_painted }
}

fn bytes_per_value(maximum: Int) -> Int {
  if maximum < 256 { 1 } else { 2 }
}

const blank = ascii_set(" \t\n\u{b}\u{c}\r")

type Cursor { file: [u8], at: Size = 0 }

fn Cursor.byte(edit self) -> u8 {
  byte = @file.get(@at) else fail Flaw.cut_off
  @at += 1
  byte
}

// Stops before the end of the comment's line.
fn Cursor.skip_comment(edit self) {
  if @file.get(@at) is not some('#') { return }
  while @file.get(@at) is some(byte) and byte is not '\n' | '\r' { @at += 1 }
}

// Reads up to the next blank or comment.
fn Cursor.word(edit self) -> [u8] {
  start = @at
  while @file.get(@at) is some(byte) and not blank.has(byte) and byte != '#' { @at += 1 }
  @file[start..@at]
}

fn Cursor.number(edit self) -> Size {
  @skip_comment()
  while @file.get(@at) is some(byte) and blank.has(byte) {
    @at += 1
    @skip_comment()
  }

  if @at == @file.size { fail Flaw.cut_off }
  number = @word().parse_digits(10) else fail Flaw.not_a_picture
  Size.of(number) else fail Flaw.not_a_picture
}

// A pixel's gray, red, green or blue. If that takes two bytes, the high one comes first.
fn Cursor.value(edit self, format: Format, maximum: Int) -> Int {
  value = if not format.is_binary {
    @number()
  } else if bytes_per_value(maximum) == 1 {
    Int(@byte())
  } else {
    256 * Int(@byte()) + @byte()
  }

  if value > maximum { fail Flaw.above_maximum }
  value
}
