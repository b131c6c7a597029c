// Masks as binary PPM pictures.
import ./shapes { Canvas }

fn header(canvas: Canvas, white: Int) -> List<u8> {
  "P6\n{canvas.width} {canvas.height}\n{white}\n".into_bytes()
}

// A pixel that's gone is black, and the others are white.
pub fn black_and_white(canvas: Canvas, mask: [Bool]) -> List<u8> {
  require mask.size == canvas.area()

  header(canvas, 255) + mask_samples(mask)
}

pub fn grayscale(canvas: Canvas, grays: [u16]) -> List<u8> {
  require grays.size == canvas.area()

  header(canvas, 65_535) + gray_samples(grays)
}

fn mask_samples(mask: [Bool]) -> List<u8> {
  claim result.size == 3 * mask.size
  claim every at, sample in result {
    sample == if mask[at / 3] { 0 } else { 255 }
  }

  List.filled_by(3 * mask.size, at => if mask[at / 3] { u8(0) } else { u8(255) })
}

// Each of red, green and blue takes two bytes, with the high one first.
fn gray_samples(grays: [u16]) -> List<u8> {
  claim result.size == 6 * grays.size
  claim every at in 0..3 * grays.size { 256 * result[2 * at] + result[2 * at + 1] == grays[at / 3] }

  List.filled_by(
    6 * grays.size,
    at => u8(if at % 2 == 0 { grays[at / 6] / 256 } else { grays[at / 6] % 256 }),
  )
}

test "a mask and a master are written as PPM" {
  canvas = Canvas { width: 2, height: 1 }
  expect black_and_white(canvas, [true, false])
    == concat(["P6\n2 1\n255\n", [0, 0, 0, 255, 255, 255]])
  expect grayscale(canvas, [0x0102, 0xff00])
    == concat(["P6\n2 1\n65535\n", [1, 2, 1, 2, 1, 2, 255, 0, 255, 0, 255, 0]])
}
