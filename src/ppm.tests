import system { FakeDisk }

with Fs, Disk, FileInfo, FileControl = FakeDisk.new()

fn passes_for(kind: Kind, contents: [u8]) -> Bool {
  Fs.files["picture"] = copy contents
  holds_mask(io.open("picture"), kind)
}

fn saved(kind: Kind, canvas: Canvas, seed: u16) -> List<u8> {
  grays = List.filled_by(canvas.area(), pixel => seed *% u16.wrap(pixel + 1))
  match kind {
    :frame => black_and_white(canvas, grays.map(gray => gray % 3 == 0))
    :master => grayscale(canvas, grays)
  }
}

type Small = Int where 1 <= it <= 12

test "what's saved is a mask of its own kind only" (
  kind: Kind,
  width: Small,
  height: Small,
  seed: u16,
) {
  mask = saved(kind, Canvas { width, height }, seed)
  for asked in Kind.all { expect passes_for(asked, mask) == (asked == kind) }
}

test "the widest and the tallest masks count" {
  kind = each(Kind.all)
  canvas = each(Canvas { width: 65_535, height: 1 }, Canvas { width: 1, height: 65_535 })
  expect passes_for(kind, saved(kind, canvas, 7))
}

test "a mask with any byte changed, missing or added isn't one" (
  kind: Kind,
  seed: u16,
  change: u8,
) {
  mask = saved(kind, Canvas { width: 2, height: 2 }, seed)
  expect not passes_for(kind, mask + [change])
  for at in 0..mask.size {
    var changed = copy mask
    changed[at] +%= change
    expect passes_for(kind, changed) == (change == 0)
    expect not passes_for(kind, mask[..at])
  }
}

test "one colored pixel is found, in whichever piece it's read" {
  kind = each(Kind.all)
  pixel = each(0, pixels_per_read - 1, pixels_per_read, 2 * pixels_per_read)
  canvas = Canvas { width: 2 * pixels_per_read + 1, height: 1 }
  var picture = saved(kind, canvas, 7)
  picture[header(canvas, kind).size + kind.pixel_size * pixel + 2] ^= 255
  expect not passes_for(kind, picture)
}

test "a header has to be spelled as this program spells it" {
  expect passes_for(:frame, concat(["P6\n1 1\n255\n", [0; 3]]))
  top = each(
    "P6 1 1 255\n",
    "P6\n1  1\n255\n",
    "P6\n01 1\n255\n",
    "P6\n+1 1\n255\n",
    "P6\n# mine\n1 1\n255\n",
    "P6\r\n1 1\r\n255\r\n",
    "P6\n1 1\n1\n",
    "P6\n-1 -1\n255\n",
  )

  expect not passes_for(:frame, concat([top, [0; 3]]))
}

test "a size that no scene can have isn't a mask's" {
  expect not passes_for(:frame, "P6\n0 0\n255\n")
  expect not passes_for(:frame, concat(["P6\n65536 1\n255\n", List.filled(3 * 65_536, u8(0))]))
}
