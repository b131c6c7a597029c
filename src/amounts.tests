test "a percentage is rounded to the nearest pixel" {
  expect part_of(10, 24.9999) == 2
  expect part_of(10, 25) == 3
  expect part_of(65_535 * 65_535, 100) == 65_535 * 65_535
}
