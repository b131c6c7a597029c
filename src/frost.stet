// Scratches ferns into a resistance. The front races along their stems and barbs, and then slowly
// fills the gaps between them, as frost does on a window.
import math { tau }
import random
import ./front { Starts }
import ./shapes { Canvas, Length }

// Lengths are in grains. A branch's `offshoots` are as long as what's left of it, times `spread`.
table Part | resistance: F32 | spacing: F64 | spread: F64 | offshoots: Part? {
  stem     | 0.007           | 0.11         | 0.3         | :branch
  branch   | 0.02            | 0.065        | 0.3         | :barb
  barb     | 0.06            | 1.0          | 0.0         | none
}

const ferns_per_grain = 70
const fork_angle = tau / 6.0  // Ice is hexagonal.

// A fern stops where it meets an earlier one, so the first grow large and the rest fill the gaps.
pub fn scratch(edit resistance: [F32], canvas: Canvas, size: Length, seed: u64, starts: Starts) {
  require resistance.size == canvas.area()

  var pane = Pane {
    canvas,
    size: F64(size),
    rng: random.new(seed),
    is_frozen: List.filled(canvas.area(), false),
  }

  is_delayed = delayed_pixels(canvas, starts)
  for number in 0..ferns_per_grain * canvas.area() / (size * size) {
    for crystal in pane.next_fern() {
      pixel = crystal.pixel
      delay = if is_delayed[pixel] { delay_in_start(number, crystal.from_root) } else { 0.0 }
      resistance[pixel] = min(resistance[pixel], crystal.part.resistance + delay)
      pane.is_frozen[pixel] = true
    }
  }
}

// A start's pixels go in the order of their resistance. So all the stems in a large one would tie,
// and go row by row, unless they were delayed. The delay is for all of a scene's starts or none.
//
// A scene of points alone is left out. A point has no room for a fern to grow in, so a delay would
// only hold some points back, and change the masks of scenes that editors have already made.
fn delayed_pixels(canvas: Canvas, starts: Starts) -> List<Bool> {
  var is_delayed = List.filled(canvas.area(), false)
  if starts.largest > 1 {
    for pixel in starts.pixels { is_delayed[pixel] = true }
  }

  is_delayed
}

// This has a start's ferns sprout one after another, and grow from their roots. A fern grows by a
// pixel while five more sprout, which leaves enough strokes to be all over, and few as short as
// dots. The delay levels off, so that even a late barb is ahead of most of the bare glass.
fn delay_in_start(fern: Int, from_root: F64) -> F32 {
  moment = F64(fern) + 5.0 * from_root
  F32(0.25 * moment / (moment + 3_000.0))
}

type Pane { canvas: Canvas, size: F64, rng: random.Rng, is_frozen: List<Bool> }
type Fern = List<Crystal>

// One pixel of a fern. `from_root` is how far the fern had grown to get there, in pixels.
data Crystal { pixel: Int, part: Part, from_root: F64 }
data Tip { x: F64, y: F64, heading: F64, from_root: F64 = 0.0 }

fn Pane.next_fern(edit self) -> Fern {
  root = Tip {
    x: @rng.float() * F64(@canvas.width),
    y: @rng.float() * F64(@canvas.height),
    heading: @rng.float() * tau,
  }

  var fern: Fern = []
  @grow(edit fern, :stem, root, @size * (1.0 + @rng.float()))
  fern
}

// Grows a part a pixel at a time, along a gentle curve.
fn Pane.grow(edit self, edit fern: Fern, part: Part, root: Tip, length: F64) {
  bend = (@rng.float() - 0.5) * 0.9 / @size
  var tip = root, grown = 0.0, next_fork = part.spacing * @size
  while grown < length {
    // The front only moves across or down, so each step is made of one move each way.
    tip.x += tip.heading.cos()
    fern.push(@crystal_at(tip, part) else return)
    tip.y += tip.heading.sin()
    fern.push(@crystal_at(tip, part) else return)
    tip.heading += bend
    tip.from_root += 1.0
    grown += 1.0

    if grown >= next_fork and part.offshoots is some(offshoot) {
      next_fork = grown + part.spacing * @size * (0.7 + 0.6 * @rng.float())
      for turn in [-fork_angle, fork_angle] {
        reach = (length - grown) * part.spread * (0.4 + 0.8 * @rng.float())
        @grow(edit fern, offshoot, Tip { ..tip, heading: tip.heading + turn }, reach)
      }
    }
  }
}

// What forms under a tip, unless that's off the picture or another fern has the pixel.
fn Pane.crystal_at(self, tip: Tip, part: Part) -> Crystal? {
  x = try tip.x.floor().to_int(0, @canvas.width - 1)
  y = try tip.y.floor().to_int(0, @canvas.height - 1)
  pixel = y * @canvas.width + x
  if @is_frozen[pixel] { none } else { Crystal { pixel, part, from_root: tip.from_root } }
}

test "ferns cover part of the picture, and only make it faster" {
  var resistance = List.filled(200 * 200, F32(1))
  scratch(edit resistance, Canvas { width: 200, height: 200 }, 100, 1, Starts {
    pixels: [],
    largest: 0,
  })

  expect resistance.all(time => 0.0 < time <= 1.0)
  expect 2_000 < resistance.count(time => time < 1.0) < 20_000
}
