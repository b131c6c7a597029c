// How many pixels are gone in each frame.

// Each frame needs a gray level of its own in the 16-bit master.
pub const max_frames = 65_536

pub type Frame = Int where 1 <= it <= max_frames
pub type PixelCount = Int where 0 <= it < 1 << 32

// Asks for `gone` pixels in all to be gone in a frame.
pub data Keyframe { frame: Frame, gone: PixelCount }

pub table Fault | message: Str {
  after_the_end | "that's after the final frame"
  too_many      | "that's more than the whole picture"
  unfinished    | "everything has to be gone in the final frame"
  repeated      | "that frame already has an amount"
  goes_back     | "that's less than at an earlier frame, and pixels never return"
}

// `index` is the position of the keyframe that's at fault.
pub data BadKeyframe { index: Size, fault: Fault }

// `gone[0]` stands for the whole picture before the first frame.
pub type Schedule { pub readonly gone: List<PixelCount> }
  claim 2 <= @gone.size <= max_frames + 1 and @gone[0] == 0
  claim every later in 0..@gone.size {
    every earlier in 0..later { @gone[earlier] <= @gone[later] }
  }

pub fn Schedule.frames(self) -> Frame { @gone.size - 1 }
pub fn Schedule.pixels(self) -> PixelCount { @gone[@gone.size - 1] }

spec fn can_be_met(frames: Int, pixels: Int, keys: [Keyframe]) -> Bool {
  every i, key in keys {
    key.frame <= frames
      and key.gone <= pixels
      and (key.frame < frames or key.gone == pixels)
      and (i == 0 or (keys[i - 1].frame < key.frame and keys[i - 1].gone <= key.gone))
  }
}

// The keyframes have to be in order of frame. The pace is even from each to the next.
pub fn Schedule.new(frames: Frame, pixels: PixelCount, keys: [Keyframe]) -> Schedule {
  claim succeeds == can_be_met(frames, pixels, keys)
  claim if succeeds { result.frames() == frames and result.pixels() == pixels }
  claim if succeeds {
    every key in keys { result.gone[key.frame] == key.gone }
  }

  var gone: List<PixelCount> = [0]
  for index, key in keys {
    invariant gone.size - 1 == if index == 0 { 0 } else { keys[index - 1].frame }
    invariant every met in keys[..index] { met.frame < gone.size and gone[met.frame] == met.gone }

    if key.frame > frames { fail BadKeyframe { index, fault: :after_the_end } }
    if key.gone > pixels { fail BadKeyframe { index, fault: :too_many } }
    if key.frame == frames and key.gone < pixels { fail BadKeyframe { index, fault: :unfinished } }
    if key.frame < gone.size { fail BadKeyframe { index, fault: :repeated } }
    if key.gone < gone[gone.size - 1] { fail BadKeyframe { index, fault: :goes_back } }
    ramp_to(edit gone, key)
  }

  if gone.size <= frames { ramp_to(edit gone, Keyframe { frame: frames, gone: pixels }) }
  Schedule { gone }
}

spec fn is_rising(gone: [PixelCount]) -> Bool {
  every later in 0..gone.size {
    every earlier in 0..later { gone[earlier] <= gone[later] }
  }
}

// Adds the frames up to the keyframe's, rounding each down to a whole pixel.
fn ramp_to(edit gone: List<PixelCount>, key: Keyframe) {
  require 1 <= gone.size <= key.frame, gone[gone.size - 1] <= key.gone
  proved require is_rising(gone)
  claim gone.size == key.frame + 1 and gone[key.frame] == key.gone and is_rising(gone)
  claim every i, before in old gone { gone[i] == before }

  first = gone.size - 1
  from = gone[first]
  steps = key.frame - first
  for step in 0..steps { gone.push(from + (key.gone - from) * (step + 1) / steps) }
}
