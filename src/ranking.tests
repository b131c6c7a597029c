test "pixels go in order of arrival" {
  expect Ranking([2, 0, 1], [:open, :open, :open]).order == [1, 2, 0]
}

test "protected shapes go last and in order, however early the front reached them" {
  zones: List<Zone> = [:protected(1), :protected(0), :protected(0), :open, :open]
  expect Ranking([0, 2, 1, 4, 3], zones).order == [4, 3, 2, 1, 0]
}
