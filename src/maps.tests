test "starts that overlap take no more room than the picture" {
  described = scene.parse("size 10 1\nframes 1\n" + "start rectangle 0 0 10 1\n".repeat(50))
  expect starts_of(described, barrier_map(described)).pixels.size == 10
}
