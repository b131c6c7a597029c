// Fits a ranking to a schedule, to make the mask of each frame and the gray master.
import ./ranking { Ranking }
import ./schedule { Frame, Schedule }

pub data Dissolve { ranking: Ranking, schedule: Schedule }
  where ranking.order.size == schedule.pixels()

// Says for each pixel whether it's gone in this frame.
pub fn Dissolve.mask(self, frame: Frame) -> List<Bool> {
  require frame <= @schedule.frames()
  claim result.size == @schedule.pixels()
  claim result.count(is_gone => is_gone) == @schedule.gone[frame]
  claim every rank, pixel in @ranking.order { result[pixel] == (rank < @schedule.gone[frame]) }

  var mask = List.filled(@ranking.order.size, false)
  for done in 0..@schedule.gone[frame] {
    invariant mask.size == @ranking.order.size and mask.count(is_gone => is_gone) == done
    invariant every rank, pixel in @ranking.order { mask[pixel] == (rank < done) }

    mask[@ranking.order[done]] = true
  }

  mask
}

pub proof fn no_pixel_returns(dissolve: Dissolve, earlier: Frame, later: Frame, pixel: Size) {
  require earlier <= later <= dissolve.schedule.frames(), pixel < dissolve.schedule.pixels()
  claim if dissolve.mask(earlier)[pixel] { dissolve.mask(later)[pixel] }
}

pub proof fn nothing_is_left(dissolve: Dissolve) {
  claim every is_gone in dissolve.mask(dissolve.schedule.frames()) { is_gone }
}
