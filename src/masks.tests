import ./areas { Areas }
import ./schedule { Keyframe }
import ./survey { Survey }

const no_areas = Areas { numbers: [], behind: [] }

// The pixels go from right to left.
fn wipe(pixels: Size, frames: Frame, keys: [Keyframe]) -> Dissolve {
  turns = List.filled_by(pixels, pixel => u32(pixels - pixel))
  survey = Survey { turns, entries: turns, areas: no_areas }
  Dissolve {
    ranking: Ranking(survey, List.filled(pixels, ranking.Zone.open), 0),
    schedule: Schedule(frames, pixels, keys),
  }
}

test "each frame takes the next pixels in the ranking" {
  dissolve = wipe(4, 3, [Keyframe { frame: 1, gone: 0 }, Keyframe { frame: 2, gone: 3 }])
  expect dissolve.mask(1) == [false, false, false, false]
  expect dissolve.mask(2) == [false, true, true, true]
  expect dissolve.mask(3) == [true, true, true, true]
}

test "the master's grays follow the schedule, and are even within a frame" {
  expect wipe(4, 2, []).master() == [49_152, 32_768, 16_384, 0]
  expect wipe(3, 2, [Keyframe { frame: 1, gone: 1 }]).master() == [49_152, 32_768, 0]
  expect wipe(2, 2, [Keyframe { frame: 1, gone: 0 }]).master() == [49_152, 32_768]
}

test "the longest schedule has one gray for each frame" {
  expect wipe(2, 65_536, []).master() == [65_535, 32_767]
}
