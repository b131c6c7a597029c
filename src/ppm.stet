// Masks as binary PPM pictures.
import io
import ./shapes { Canvas, Side }

pub table Kind | white: Int | pixel_size: Int {
  frame        | 255        | 3
  master       | 65_535     | 6
}

fn header(canvas: Canvas, kind: Kind) -> List<u8> {
  "P6\n{canvas.width} {canvas.height}\n{kind.white}\n".into_bytes()
}

// Whether a file has the form that this program saves, at any size.
pub spec fn is_mask(file: [u8], kind: Kind) -> Bool {
  any canvas: Canvas { is_mask_of(file, kind, canvas) }
}

spec fn is_mask_of(file: [u8], kind: Kind, canvas: Canvas) -> Bool {
  start = header(canvas, kind).size
  file.size == start + kind.pixel_size * canvas.area()
    and file[..start] == header(canvas, kind)
    and are_mask_samples(file[start..], kind)
}

// Whether each pixel is pure black or white in a frame, or gray in the master.
spec fn are_mask_samples(samples: [u8], kind: Kind) -> Bool {
  match kind {
    :frame => samples.size % 3 == 0 and every at in 0..samples.size {
      samples[at] is 0 | 255 and samples[at] == samples[at - at % 3]
    }
    :master => samples.size % 6 == 0
      and every at in 0..samples.size { samples[at] == samples[at - at % 6 + at % 2] }
  }
}

const longest_header = "P6\n65535 65535\n65535\n".size
const pixels_per_read = 16_384

// Whether the file is a mask. It's read in pieces, since an earlier mask may be far larger than
// this run's.
pub fn holds_mask(file: io.File, kind: Kind) -> Bool {
  claim never uses files except [files.read]
  claim every contents: List<u8> {
    if succeeds and result and io.holds(file.name, contents) { is_mask(contents, kind) }
  }

  size = file.size()
  top = file.read_exact(0, min(size, longest_header)) else return false
  canvas = canvas_in(top) else return false
  expected = header(canvas, kind)
  if not top.starts_with(expected) or size != expected.size + kind.pixel_size * canvas.area() {
    return false
  }

  var at = expected.size
  while at < size {
    invariant expected.size <= at <= size and (size - at) % kind.pixel_size == 0
    invariant every contents: List<u8> {
      if io.holds(file.name, contents) {
        contents.size == size
          and contents[..expected.size] == expected
          and are_mask_samples(contents[expected.size..at], kind)
      }
    }

    samples =
      file.read_exact(at, min(size - at, kind.pixel_size * pixels_per_read)) else return false
    if not has_mask_samples(samples, kind) { return false }
    at += samples.size
  }

  true
}

// The size that a header gives. The rest of it isn't checked.
fn canvas_in(top: [u8]) -> Canvas? {
  [_, width, height, ..] = top.words().list() else return none
  Canvas { width: try Side.of(try width.to_int()), height: try Side.of(try height.to_int()) }
}

fn has_mask_samples(samples: [u8], kind: Kind) -> Bool {
  require samples.size % kind.pixel_size == 0
  claim result == are_mask_samples(samples, kind)

  for pixel in 0..samples.size / kind.pixel_size {
    is_right = match kind {
      :frame => samples[3 * pixel..3 * pixel + 3] is [0, 0, 0] | [255, 255, 255]
      :master => samples[6 * pixel..6 * pixel + 4] == samples[6 * pixel + 2..6 * pixel + 6]
    }

    if not is_right { return false }
  }

  true
}

// A pixel that's gone is black, and the others are white.
pub fn black_and_white(canvas: Canvas, mask: [Bool]) -> List<u8> {
  require mask.size == canvas.area()

  header(canvas, :frame) + mask_samples(mask)
}

pub fn grayscale(canvas: Canvas, grays: [u16]) -> List<u8> {
  require grays.size == canvas.area()

  header(canvas, :master) + gray_samples(grays)
}

fn mask_samples(mask: [Bool]) -> List<u8> {
  claim result.size == 3 * mask.size
  claim every at, sample in result {
    sample == if mask[at / 3] { 0 } else { 255 }
  }

  List.filled_by(3 * mask.size, at => if mask[at / 3] { u8(0) } else { u8(255) })
}

// Each of red, green and blue takes two bytes, with the high one first.
fn gray_samples(grays: [u16]) -> List<u8> {
  claim result.size == 6 * grays.size
  claim every at in 0..3 * grays.size { 256 * result[2 * at] + result[2 * at + 1] == grays[at / 3] }

  List.filled_by(
    6 * grays.size,
    at => u8(if at % 2 == 0 { grays[at / 6] / 256 } else { grays[at / 6] % 256 }),
  )
}

test "a mask and a master are written as PPM" {
  canvas = Canvas { width: 2, height: 1 }
  expect black_and_white(canvas, [true, false])
    == concat(["P6\n2 1\n255\n", [0, 0, 0, 255, 255, 255]])
  expect grayscale(canvas, [0x0102, 0xff00])
    == concat(["P6\n2 1\n65535\n", [1, 2, 1, 2, 1, 2, 255, 0, 255, 0, 255, 0]])
}
