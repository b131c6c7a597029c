test "plain ground has the grain's resistance, except that it's quicker near a start" {
  described = scene.parse("size 60 1\nframes 1\nstart point 0 0\ngrain smoke 20\nseed 3")
  starts = Starts { pixels: [0], are_points: true }
  terrain = terrain_for(described, starts, List.filled(60, Zone.open), List.filled(60, false))
  plain = described.grain.resistance(described.canvas)
  expect terrain.resistance[7..] == plain[7..]
  expect terrain.resistance[0] < plain[0] / 100.0
}

test "points keep the grain's own resistance, however many there are" {
  points = List.filled_by(64, pixel => "start point {pixel % 8} {pixel / 8}\n").join("")
  described = scene.parse("size 8 8\nframes 1\ngrain frost 2\n{points}")
  is_barrier = maps.barrier_map(described)
  starts = maps.starts_of(described, is_barrier)
  expect terrain_for(described, starts, maps.protected_zones(described), is_barrier).resistance
    == described.grain.resistance(described.canvas)
}
