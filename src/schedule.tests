fn at(frame: Frame, gone: PixelCount) -> Keyframe { Keyframe { frame, gone } }

test "the pace is even between keyframes" {
  expect Schedule(4, 10, []).gone == [0, 2, 5, 7, 10]
  expect Schedule(6, 100, [at(2, 10), at(4, 10)]).gone == [0, 5, 10, 10, 10, 55, 100]
  expect Schedule(3, 9, [at(1, 0), at(2, 9), at(3, 9)]).gone == [0, 0, 9, 9]
}

test "there may be one frame, or more frames than pixels" {
  expect Schedule(1, 7, []).gone == [0, 7]
  expect Schedule(5, 2, []).gone == [0, 0, 0, 1, 1, 2]
}

test "the longest schedule fits the largest picture" {
  expect Schedule(65_536, 65_535 * 65_535, []).gone[32_768] == 2_147_418_112
}

test "a keyframe that can't be met is named" {
  expect Schedule(4, 10, [at(5, 10)]) fails BadKeyframe { index: 0, fault: :after_the_end }
  expect Schedule(4, 10, [at(2, 11)]) fails BadKeyframe { index: 0, fault: :too_many }
  expect Schedule(4, 10, [at(4, 9)]) fails BadKeyframe { index: 0, fault: :unfinished }
  expect Schedule(4, 10, [at(2, 3), at(2, 3)]) fails BadKeyframe { index: 1, fault: :repeated }
  expect Schedule(4, 10, [at(1, 5), at(2, 4)]) fails BadKeyframe { index: 1, fault: :goes_back }
}
