// When sealed areas go, and how fast.
import /src/grain
import /src/maps
import /src/plan { Plan }
import /src/ranking { Zone }
import /src/report
import /src/scene { Mistake, Scene }
import ./helpers { Patch, shown, strip }

test "a sealed area is gone a frame before the end" {
  expect shown(strip("barrier point 6 0"), 9) == "......#..."
}

test "a barrier holds to the last when a protected shape fills the final frame" {
  plan = strip("barrier point 6 0\nprotect point 1 0")
  expect shown(plan, 6) == ".#.....###"
  expect shown(plan, 9) == ".#........"
}

test "a protected shape in a sealed area still goes last" {
  expect shown(strip("barrier point 6 0\nprotect point 8 0"), 9) == "........#."
}

test "a schedule with no time for a sealed area is refused" {
  expect strip("barrier point 6 0\nat 9 2px") fails Mistake { line: none, .. }
  expect shown(strip("barrier point 6 0\nat 9 3px"), 9) == "#######..."
  expect shown(strip("barrier point 6 0\nat 9 2px\nstart point 9 0"), 9) == ".########."
}

test "a sealed area is eaten from its barrier inward" {
  plan = Plan(scene.parse("size 10 1\nframes 10\nstart point 9 0\nbarrier point 5 0\nat 9 100%"))
  expect plan.dissolve.ranking.order == [9, 8, 7, 6, 5, 4, 3, 2, 1, 0]
}

test "a small sealed area stays whole until the front gets to it" {
  far_area = "size 40 1\nframes 3\nstart point 0 0\nbarrier point 37 0\nat 1 36px\nat 2 100%"
  expect shown(Plan(scene.parse(far_area)), 1) == ".".repeat(36) + "####"
}

test "one that the front has got to overlaps the end of the open picture" {
  near_area = "size 40 1\nframes 3\nstart point 3 0\nbarrier point 2 0\nat 1 33px\nat 2 100%"
  expect shown(Plan(scene.parse(near_area)), 1) == "#" + ".".repeat(33) + "######"
}

test "it does so from whichever side it's entered" {
  layout = each(
    "size 1 40\nstart point 0 3\nbarrier point 0 2",
    "size 1 40\nstart point 0 36\nbarrier point 0 37",
    "size 40 1\nstart point 3 0\nbarrier point 2 0",
    "size 40 1\nstart point 36 0\nbarrier point 37 0",
  )

  described = scene.parse("{layout}\nframes 3\nat 1 33px\nat 2 100%")
  expect report.describe(described, Plan(described)) == """
    frame    removed       gone
        1         33         33
        2          7         40
        3          0         40
    sealed areas: frames 1 to 2

    """
}

test "a ring's inside fades over all the sealed frames, beside a larger sealed area" {
  described = scene.parse("""
    size 320 180
    frames 24
    grain {each(grain.Material.all).name}
    start point 0 90
    barrier ring 53 40 13 1
    barrier line 1 240 0 240 179
    at 23 unprotected
    """)
  planned = Plan(described)
  expect report.describe(described, planned).lines()[23..] == [
    "   23       2505      57600",
    "   24          0      57600",
    "sealed areas: frames 18 to 23",
  ]

  inside = planned.dissolve.ranking.order.filter(
    pixel => planned.zones[pixel] is :sealed and pixel % 320 < 240
  )
  gone = List.filled_by(7, i => {
    mask = planned.dissolve.mask(17 + i)
    inside.count(pixel => mask[pixel])
  })

  expect gone[0] == 0 and gone[6] == inside.size
  for i in 1..7 { expect 0 < gone[i] - gone[i - 1] <= inside.size / 3 }
}

type Across = Int where 8 <= it <= 63
type Down = Int where 0 <= it <= 31
type Radius = Int where 2 <= it <= 7

// A thin ring's pixels only meet at their corners, so two that cross share parts of their rims.
data Hoop { x: Across, y: Down, radius: Radius, is_double: Bool }
type Hoops = List<Hoop> where 1 <= it.size <= 5

fn ring(x: Int, y: Int, radius: Int) -> Text { "barrier ring {x} {y} {radius} 1" }

// For a picture that's 64 by 32.
fn Hoop.text(self) -> Text {
  outer = ring(@x, @y, @radius)
  if @is_double { "{outer}\n{ring(@x, @y, @radius / 2)}" } else { outer }
}

// Just one ring, for a picture that's 24 by 8.
fn Hoop.small_text(self) -> Text { ring(9 + @x % 15, @y % 8, 1 + @radius % 4) }

// Marks a pixel of a picture that's 24 wide, and the protected ones that the front can get under
// from there.
fn pass_over(edit is_passed: [Bool], zones: [Zone], pixel: Int) {
  is_passed[pixel] = true
  for other, zone in zones {
    if zone is :protected(_) and not is_passed[other] and are_adjacent(pixel, other) {
      pass_over(edit is_passed, zones, other)
    }
  }
}

fn are_adjacent(a: Int, b: Int) -> Bool { (a % 24 - b % 24).abs() + (a / 24 - b / 24).abs() == 1 }

test "no hole opens away from the front, unless a sealed area has run out of time" (
  material: grain.Material,
  seed: u32,
  hoops: [Hoop; 2],
  patch: Patch,
) {
  deadline = each(150, 180, 192)
  plan = Plan(scene.parse("""
    size 24 8
    frames 2
    grain {material.name} 6
    seed {seed}
    start point 0 0
    {hoops.map(hoop => hoop.small_text()).join("\n")}
    protect rectangle {9 + 2 * patch.x} {patch.y} {patch.width + 1} {patch.height + 1}
    at 1 {deadline}px
    """))

  order = plan.dissolve.ranking.order
  var is_passed = List.filled(order.size, false)
  for rank, pixel in order {
    is_at_front = pixel == 0 or order.any(other => is_passed[other] and are_adjacent(pixel, other))
    is_out_of_time = plan.zones[pixel] is :sealed
      and order[rank..deadline].all(later => plan.zones[later] is :sealed)
    expect is_at_front or is_out_of_time
    pass_over(edit is_passed, plan.zones, pixel)
  }
}

// A slow model of a sealed area. Its depth is how many separate barriers it's behind. `rim` has the
// pixels around its floor, and `walls` all the pixels of the barriers that those are in.
data Room { depth: Int, floor: List<Int>, rim: List<Int>, walls: List<Int> }

// The pixels that are joined to these by pixels of the same kind, and the pixels around those.
fn joined_to(seeds: [Int], width: Int, is_barrier: [Bool]) -> (List<Int>, List<Int>) {
  var joined = Set.of(seeds), around = Set<Int>(), to_visit = copy seeds
  while to_visit.pop() is some(pixel) {
    for other in [pixel - width, pixel - 1, pixel + 1, pixel + width] {
      is_in_line = other % width == pixel % width or other / width == pixel / width
      if not (0 <= other < is_barrier.size and is_in_line) { continue }
      if is_barrier[other] != is_barrier[pixel] {
        _ = around.add(other)
      } else if joined.add(other) {
        to_visit.push(other)
      }
    }
  }

  (joined.keys(), around.keys())
}

// The sealed areas of a scene that starts from one point.
fn rooms_of(described: Scene) -> List<Room> {
  (width, is_barrier) = (described.canvas.width, maps.barrier_map(described))
  var rooms = List<Room>(), seen = Set<Int>(), depth = 0
  var doors = maps.starts_of(described, is_barrier).pixels.map(pixel => Int(pixel))
  while not doors.is_empty() {
    for door in replace(edit doors, []) {
      if seen.has(door) { continue }
      (floor, rim) = joined_to([door], width, is_barrier)
      (walls, beyond) = joined_to(rim, width, is_barrier)
      seen.extend(floor)
      doors.append(beyond)
      if depth > 0 { rooms.push(Room { depth, floor, rim, walls }) }
    }

    depth += 1
  }

  rooms
}

test "each sealed area fades while sealed areas go, and after any that it lies behind" (
  material: grain.Material,
  seed: u32,
  hoops: Hoops,
  wall: Across,
) {
  described = scene.parse("""
    size 64 32
    frames 2
    grain {material.name}
    seed {seed}
    start point 0 16
    {hoops.map(hoop => hoop.text()).join("\n")}
    barrier line 1 {wall} 0 {wall} {each(0, 31)}
    at 1 unprotected
    """)
  planned = Plan(described)
  var ranks = List.filled(64 * 32, 0)
  for rank, pixel in planned.dissolve.ranking.order { ranks[pixel] = rank }
  is_sealed = planned.dissolve.ranking.order.map(pixel => planned.zones[pixel] is :sealed)
  first = is_sealed.find(true) else return
  span = (is_sealed.find_last_where(is_so => is_so) else first) + 1 - first

  rooms = rooms_of(described)
  for room in rooms {
    own = room.floor.map(pixel => ranks[pixel]).sorted()
    walls = Set.of(room.walls)
    for other in rooms {
      if other.depth < room.depth and other.walls.any(pixel => walls.has(pixel)) {
        expect other.floor.all(pixel => ranks[pixel] < own[0])
      }
    }

    // An area may go quickly if it lies behind another or waits for the front, or if it's rushed,
    // which this schedule rules out. One of under 12 pixels is too small to judge by thirds.
    may_wait = room.rim.any(pixel => planned.zones[pixel] is :open and ranks[pixel] > first)
    if room.depth > 1 or may_wait or own.size < 12 { continue }

    // The pixels of a barrier that stands in the area may take some of its turns.
    standing = room.walls.count(pixel => planned.zones[pixel] is :sealed)
    thirds = List.filled_by(3, third => own.count(rank => (rank - first) * 3 / span == third))
    inner = rooms.filter(other => other.depth > 1).sum(other => other.floor.size)
    if inner == 0 {
      expect thirds.all(lost => own.size / 4 - 1 - standing <= lost <= (own.size + standing) / 2)
    } else if inner < span / 8 {
      // It may have to make way, and be gone for the last quarter.
      expect thirds.all(lost => lost <= (own.size + standing) * 2 / 3)
    }
  }
}
