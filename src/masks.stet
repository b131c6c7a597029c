// Fits a ranking to a schedule, to make the mask of each frame and the gray master.
import ./ranking { Ranking, Zone, must_precede }
import ./schedule { Frame, PixelCount, Schedule }

const gray_levels = 65_536

pub data Dissolve { ranking: Ranking, schedule: Schedule }
  where ranking.order.size == schedule.pixels()

// Says for each pixel whether it's gone in this frame.
pub fn Dissolve.mask(self, frame: Frame) -> List<Bool> {
  require frame <= @schedule.frames()
  claim result.size == @schedule.pixels()
  claim result.count(is_gone => is_gone) == @schedule.gone[frame]
  claim every rank, pixel in @ranking.order { result[pixel] == (rank < @schedule.gone[frame]) }

  var mask = List.filled(@ranking.order.size, false)
  for done in 0..@schedule.gone[frame] {
    invariant every rank, pixel in @ranking.order { mask[pixel] == (rank < done) }

    mask[@ranking.order[done]] = true
  }

  mask
}

pub proof fn no_pixel_returns(dissolve: Dissolve, earlier: Frame, later: Frame, pixel: Size) {
  require earlier <= later <= dissolve.schedule.frames(), pixel < dissolve.schedule.pixels()
  claim if dissolve.mask(earlier)[pixel] { dissolve.mask(later)[pixel] }
}

// No frame has lost a protected pixel while it still shows one that has to go first.
pub proof fn protected_shapes_wait(
  dissolve: Dissolve,
  zones: [Zone],
  frame: Frame,
  first: Size,
  second: Size,
) {
  require dissolve.ranking.spares(zones), frame <= dissolve.schedule.frames()
  require first < zones.size, second < zones.size, must_precede(zones[first], zones[second])
  claim if dissolve.mask(frame)[second] { dissolve.mask(frame)[first] }
}

pub proof fn sealed_areas_go_in_time(dissolve: Dissolve, zones: [Zone], frame: Frame, pixel: Size) {
  require frame <= dissolve.schedule.frames(), pixel < zones.size, zones[pixel] is :sealed
  require dissolve.ranking.unseals_within(zones, dissolve.schedule.gone[frame])
  claim dissolve.mask(frame)[pixel]
}

// The grays below this one are gone in the frame. Each frame gets an equal share of the grays.
fn cutoff(frame: Int, frames: Frame) -> Int {
  require 0 <= frame <= frames
  claim 0 <= result <= gray_levels
  claim (result - 1) * frames < frame * gray_levels <= result * frames

  (frame * gray_levels).ceil_div(frames)
}

// Spreads a frame's pixels over its share of the grays, so that the master also plays smoothly at
// other speeds.
fn gray(frame: Frame, frames: Frame, position: Int, count: PixelCount) -> u16 {
  require frame <= frames, 0 <= position < count
  claim (frame - 1) * gray_levels <= result * frames < frame * gray_levels

  darkest = cutoff(frame - 1, frames)
  u16(darkest + (cutoff(frame, frames) - darkest) * position / count)
}

// Whether a wipe that's `frame / frames` of the way from black to white has passed this gray.
spec fn is_wiped(level: Int, frame: Int, frames: Int) -> Bool {
  level * frames < frame * gray_levels
}

// Gives each pixel a gray, which is darker the sooner it goes.
pub fn Dissolve.master(self) -> List<u16> {
  claim result.size == @schedule.pixels()
  claim every rank, pixel in @ranking.order {
    every frame, gone in @schedule.gone {
      is_wiped(result[pixel], frame, @schedule.frames()) == (rank < gone)
    }
  }

  frames = @schedule.frames()
  var master = List.filled(@ranking.order.size, u16(0))
  var current: Frame = 1
  for next, target in @ranking.order {
    // Each pixel that has its gray is wiped in just the frames whose count includes its rank.
    invariant every rank in 0..next {
      every frame, gone in @schedule.gone {
        is_wiped(master[@ranking.order[rank]], frame, frames) == (rank < gone)
      }
    }

    while @schedule.gone[current] <= next { current += 1 }
    first = @schedule.gone[current - 1]
    master[target] = gray(current, frames, next - first, @schedule.gone[current] - first)
  }

  master
}

pub proof fn master_matches_frames(dissolve: Dissolve, frame: Frame, pixel: Size) {
  require frame <= dissolve.schedule.frames(), pixel < dissolve.schedule.pixels()
  claim dissolve.mask(frame)[pixel]
    == is_wiped(dissolve.master()[pixel], frame, dissolve.schedule.frames())
}
