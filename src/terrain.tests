import ./grain { no_starts }
import ./maps

test "plain ground has the grain's resistance, except that it's quicker near a start" {
  described = scene.parse("size 60 1\nframes 1\nstart point 0 0\ngrain smoke 20\nseed 3")
  starts = Starts { pixels: [0], largest: 1 }
  terrain = terrain_for(described, starts, List.filled(60, Zone.open), List.filled(60, false))
  plain = described.grain.resistance(described.canvas, no_starts)
  expect terrain.resistance[7..] == plain[7..]
  expect terrain.resistance[0] < plain[0] / 100.0
}

// Whether the starts change the resistance of any of these pixels. The picture is 8 by 8, and its
// frost is too fine to be quicker near a start.
fn is_any_delayed(starts: Str, pixels: [Int]) -> Bool {
  described = scene.parse("size 8 8\nframes 1\ngrain frost 2\n{starts}")
  is_barrier = maps.barrier_map(described)
  zones = maps.protected_zones(described)
  terrain = terrain_for(described, maps.starts_of(described, is_barrier), zones, is_barrier)
  plain = described.grain.resistance(described.canvas, no_starts)
  pixels.any(pixel => terrain.resistance[pixel] != plain[pixel])
}

const all_pixels = List.filled_by(64, pixel => pixel)

fn points_at(pixels: [Int]) -> Text {
  pixels.map(pixel => "start point {pixel % 8} {pixel / 8}\n").join("")
}

test "points keep the grain's own resistance, however many there are" {
  expect not is_any_delayed(points_at(all_pixels), all_pixels)
}

test "once any start is large, frost is delayed at the points too, and nowhere else" {
  starts = "start rectangle 0 0 2 1\n" + points_at(all_pixels[8..32])
  expect is_any_delayed(starts, all_pixels[8..32])
  expect not is_any_delayed(starts, all_pixels[2..8] + all_pixels[32..])
}
