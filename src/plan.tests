import ./grain
import ./maps
import ./matte { Matte }
import ./ranking { Pixel }
import ./report
import ./scene { Mistake }

// Shows a frame of a scene that's one row high, with a dot for each pixel that's gone.
fn shown(plan: Plan, frame: schedule.Frame) -> Text {
  plan.dissolve.mask(frame).map(is_gone => if is_gone { "." } else { "#" }).join("")
}

fn strip(lines: Str) -> Plan {
  Plan(scene.parse("size 10 1\nframes 10\nstart point 0 0\n{lines}"))
}

test "the picture goes from the start outward" { expect shown(strip(""), 3) == "...#######" }

test "amounts may be in any order, and in any unit" {
  plan = strip("at 8 unprotected\nat 2 25%\nat 1 0px\nat 3 4px\nprotect point 5 0")
  expect plan.dissolve.schedule.gone == [0, 0, 3, 4, 5, 6, 7, 8, 9, 9, 10]
  expect shown(plan, 8) == ".....#...."
}

test "shapes that overlap are each whole until their turn" {
  plan = strip("protect rectangle 3 0 3 1\nprotect rectangle 1 0 3 1")
  expect shown(plan, 5) == ".#####...."
  expect shown(plan, 7) == ".###......"
}

const face = "protect face: rectangle 3 0 6 1\nprotect eyes: point 5 0\n"

test "a shape is timed by its name, among the other amounts" {
  plan =
    strip("at 8 0% of eyes\n{face}at 2 unprotected\nat 3 50% of face\nat 4 8px\nat 5 100% of face")
  expect plan.dissolve.schedule.gone == [0, 2, 4, 7, 8, 9, 9, 9, 9, 9, 10]
  expect shown(plan, each(5, 8)) == ".....#...."
  expect strip("{face}at 3 49.9999% of face").dissolve.schedule.gone[3] == 6
  expect strip("{face}at 10 100% of eyes").dissolve.schedule.gone[10] == 10
}

test "an amount with a name keeps the rules for amounts" {
  (lines, fault) = each(
    ("at 2 0% of eyes\nat 3 50% of face", schedule.Fault.goes_back),
    ("at 2 50%\nat 3 0% of face", schedule.Fault.goes_back),
    ("at 2 unprotected\nat 2 0% of face", schedule.Fault.repeated),
    ("\nat 10 100% of face", schedule.Fault.unfinished),
    ("\nat 11 100% of eyes", schedule.Fault.after_the_end),
  )

  expect strip(face + lines) fails Mistake { line: 7, message: fault.message }
}

test "a shape with no pixels of its own can't be timed" {
  expect strip("protect nose: point 4 0\n{face}at 3 {each(0, 50, 100)}% of nose") fails Mistake {
    line: 7,
    message: "that shape is wholly inside later shapes, so it has no pixels of its own to time",
  }
}

test "the front decides which part of a shape goes first" {
  plan = strip("protect eyes: rectangle 6 0 2 1\nprotect eyes: rectangle 2 0 2 1")
  expect shown(plan, 7) == "...#..##.."
  expect shown(plan, 9) == ".......#.."
}

test "a start may be inside a protected shape" {
  expect shown(strip("protect rectangle 0 0 2 1"), 1) == "##.#######"
}

test "a mistake names its line" {
  expect strip("at 9 10%\nat 2 50%") fails Mistake {
    line: 4,
    message: "that's less than at an earlier frame, and pixels never return",
  }

  expect strip("protect point 10 0") fails Mistake {
    line: 4,
    message: "that shape is off the picture",
  }

  expect strip("barrier point 0 0") fails Mistake {
    line: 3,
    message: "that start is under a barrier",
  }
}

test "the first protect line that's off the picture is named, whichever shape it's in" {
  (second, third) = each(("a", "a"), ("a", "b"), ("b", "b"), ("b", "c"))
  expect strip(
    "protect a: point 1 0\nprotect {second}: point 10 0\nprotect {third}: point 11 0"
  ) fails Mistake { line: 5, .. }
}

test "a sealed area is gone a frame before the end" {
  expect shown(strip("barrier point 6 0"), 9) == "......#..."
}

test "a barrier holds to the last when a protected shape fills the final frame" {
  plan = strip("barrier point 6 0\nprotect point 1 0")
  expect shown(plan, 6) == ".#.....###"
  expect shown(plan, 9) == ".#........"
}

test "a protected shape in a sealed area still goes last" {
  expect shown(strip("barrier point 6 0\nprotect point 8 0"), 9) == "........#."
}

test "a schedule with no time for a sealed area is refused" {
  expect strip("barrier point 6 0\nat 9 2px") fails Mistake { line: none, .. }
  expect shown(strip("barrier point 6 0\nat 9 3px"), 9) == "#######..."
  expect shown(strip("barrier point 6 0\nat 9 2px\nstart point 9 0"), 9) == ".########."
}

test "every barrier holds, and every start is used" {
  corner = "size 3 3\nframes 2\nstart point 0 0\nbarrier line 1 1 1 2 1\nbarrier point 1 2"
  expect Plan(scene.parse(corner)).zones == List.filled(8, Zone.open) + [:sealed]
  between = strip("barrier point 2 0\nbarrier point 7 0\nstart point 9 0")
  expect between.zones.count(zone => zone is :sealed) == 4
}

test "the part of a start that's under a barrier starts nothing" {
  expect strip("barrier rectangle 5 0 4 1\nstart rectangle 6 0 4 1").dissolve.master()
    == strip("barrier rectangle 5 0 4 1\nstart point 9 0").dissolve.master()
}

test "a sealed area is eaten from its barrier inward" {
  plan = Plan(scene.parse("size 10 1\nframes 10\nstart point 9 0\nbarrier point 5 0\nat 9 100%"))
  expect plan.dissolve.ranking.order == [9, 8, 7, 6, 5, 4, 3, 2, 1, 0]
}

test "a small sealed area stays whole until the front gets to it" {
  far_pocket = "size 40 1\nframes 3\nstart point 0 0\nbarrier point 37 0\nat 1 36px\nat 2 100%"
  expect shown(Plan(scene.parse(far_pocket)), 1) == ".".repeat(36) + "####"
}

test "one that the front has got to overlaps the end of the open picture" {
  near_pocket = "size 40 1\nframes 3\nstart point 3 0\nbarrier point 2 0\nat 1 33px\nat 2 100%"
  expect shown(Plan(scene.parse(near_pocket)), 1) == "#" + ".".repeat(33) + "######"
}

test "it does so from whichever side it's entered" {
  layout = each(
    "size 1 40\nstart point 0 3\nbarrier point 0 2",
    "size 1 40\nstart point 0 36\nbarrier point 0 37",
    "size 40 1\nstart point 3 0\nbarrier point 2 0",
    "size 40 1\nstart point 36 0\nbarrier point 37 0",
  )

  described = scene.parse("{layout}\nframes 3\nat 1 33px\nat 2 100%")
  expect report.describe(described, Plan(described)) == """
    frame    removed       gone
        1         33         33
        2          7         40
        3          0         40
    sealed areas: frames 1 to 2

    """
}

// The order in which the pixels of a 41 by 41 picture go.
fn order_in_square(lines: Str) -> List<Pixel> {
  Plan(scene.parse("size 41 41\nframes 10\n{lines}")).dissolve.ranking.order
}

test "the grain, its size and the seed each shape the masks" {
  material = each(grain.Material.all)
  looks = ["{material.name} 8", "{material.name} 9", "{material.name} 8\nseed 1"]
    + grain.Material.all.filter(other => other != material).map(other => "{other.name} 8")
  orders = looks.map(look => order_in_square("start point 20 20\ngrain {look}"))
  expect Set.of(orders).size == looks.size
}

// A grain that's far larger than the picture is the same on both sides of the start.
test "a barrier is eaten more slowly than open ground" {
  even = "size 21 1\nframes 21\nstart point 10 0\ngrain frost 1000000\n"
  expect shown(Plan(scene.parse(even)), 17) == "##.................##"
  expect shown(Plan(scene.parse(even + "barrier rectangle 0 0 10 1")), 17)
    == "####................."
}

test "the front surrounds a protected shape, which goes from its rim inward" {
  seed = each(0..4)
  order = order_in_square("start point 0 20\ngrain paper 4\nseed {seed}\nprotect circle 20 20 10")
  (middle, far_rim) = (Pixel(20 * 41 + 20), Pixel(20 * 41 + 30))
  expect order.filter(pixel => pixel == middle or pixel == far_rim) == [far_rim, middle]
}

type Small = Int where 0 <= it <= 7
data Patch { x: Small, y: Small, width: Small, height: Small }

fn Patch.text(self) -> Text { "rectangle {@x} {@y} {@width + 1} {@height + 1}" }

fn Patch.covers(self, pixel: Int) -> Bool {
  @x <= pixel % 9 <= @x + @width and @y <= pixel / 9 <= @y + @height
}

// The picture is 9 by 8. It starts in the last column, which no patch's corner is in, and a wall
// down one of the other columns seals off what's to its left.
test "any scene keeps the rules, from its text to its masks" (
  material: grain.Material,
  seed: u32,
  wall: Small,
  patches: [Patch; 3],
  halfway: u8,
) {
  gone_halfway = Int(halfway) % 72
  protections = patches.map(patch => "protect {patch.text()}").join("\n")
  dissolve = Plan(scene.parse("""
    size 9 8
    frames 7
    grain {material.name} 4
    seed {seed}
    start point 8 3
    barrier line 1 {wall} 0 {wall} 7
    {protections}
    at 3 {gone_halfway}px
    at 6 71px
    """)).dissolve

  // The last patch over each pixel, or -1.
  tiers = List.filled_by(72, pixel => patches.find_last_where(patch => patch.covers(pixel)) else -1)
  expect dissolve.mask(3).count(is_gone => is_gone) == gone_halfway
  for frame in 1..=7 {
    mask = dissolve.mask(frame)
    var last_begun = -1
    for pixel, is_gone in mask {
      if is_gone { last_begun = max(last_begun, tiers[pixel]) }
    }

    for pixel, tier in tiers {
      is_sealed = tier == -1 and pixel % 9 < wall
      if tier < last_begun or (is_sealed and frame >= 6) { expect mask[pixel] }
    }
  }
}

// A matte of the patch for the picture that's 9 by 8, at `scale` times that size.
fn Patch.matte(self, scale: Int) -> Matte {
  width = 9 * scale
  is_painted =
    List.filled_by(width * 8 * scale, at => @covers(at / width / scale * 9 + at % width / scale))
  Matte { width, height: 8 * scale, is_painted }
}

// `masks` describes the masks, or else what's wrong with the scene, and then there's no report.
data Outcome { masks: Text, report: Text? }

fn outcome_of(described: Scene) -> Outcome {
  planned = Plan(described) catch mistake {
    return Outcome { masks: "{mistake.line else 0}: {mistake.message}", report: none }
  }

  dissolve = planned.dissolve
  Outcome {
    masks: "{dissolve.ranking.order} {dissolve.schedule.gone} {dissolve.master()}",
    report: report.describe(described, planned),
  }
}

test "a matte does just what the same drawn shape does" (patches: [Patch; 4]) {
  roles = ["start", "barrier", "protect face:", "protect"]
  var drawn = "size 9 8\nframes 4\nat 3 50% of face\n"
  var painted = copy drawn
  var mattes = Map<Text, Matte>()
  for i, patch in patches {
    drawn.add("{roles[i]} {patch.text()}\n")
    painted.add("{roles[i]} matte {i}.pgm\n")
    mattes["{i}.pgm"] = patch.matte(i + 1)
  }

  expect outcome_of(Scene { ..scene.parse(painted), mattes }) == outcome_of(scene.parse(drawn))
}

// A matte of all the patches together, for the picture that's 9 by 8.
fn matte_of_all(patches: [Patch]) -> Matte {
  is_painted = List.filled_by(72, pixel => patches.any(patch => patch.covers(pixel)))
  Matte { width: 9, height: 8, is_painted }
}

data Part { patch: Patch, is_painted: Bool }
type Parts = List<Part> where 1 <= it.size <= 5

test "a shape in parts makes the same masks as one matte of just those pixels" (
  material: grain.Material,
  seed: u32,
  wall: Small,
  parts: Parts,
  others: [Patch; 2],
  percent: WholePercent,
) {
  opening = """
    size 9 8
    frames 4
    grain {material.name} 4
    seed {seed}
    start point 8 3
    barrier line 1 {wall} 0 {wall} 7
    at 3 {percent}% of eyes
    protect {others[0].text()}
    """
  var lines = List<Text>(), mattes = Map<Text, Matte>()
  for i, piece in parts {
    lines.push(
      "protect eyes: {if piece.is_painted { "matte {i}.pgm" } else { piece.patch.text() }}"
    )
    mattes["{i}.pgm"] = piece.patch.matte(i + 1)
  }

  later = "protect {others[1].text()}"
  in_parts = scene.parse("{opening}\n{lines.join("\n")}\n{later}")
  var whole = scene.parse("{opening}\nprotect eyes: matte whole.pgm\n{later}")
  whole.mattes["whole.pgm"] = matte_of_all(parts.map(piece => piece.patch))
  expect outcome_of(Scene { ..in_parts, mattes }).masks == outcome_of(whole).masks
}

type Third = Int where 0 <= it <= 2
type WholePercent = Int where 0 <= it <= 100

test "a frame that's timed by a name has lost what goes before, its share, and nothing later" (
  wall: Small,
  patches: [Patch; 3],
  timed: Third,
  percent: WholePercent,
) {
  protections = List.filled_by(3, i => "protect patch-{i}: {patches[i].text()}").join("\n")
  described = scene.parse("""
    size 9 8
    frames 3
    at 2 {percent}% of patch-{timed}
    start point 8 3
    barrier line 1 {wall} 0 {wall} 7
    {protections}
    """)

  tiers = List.filled_by(72, pixel => patches.find_last_where(patch => patch.covers(pixel)) else -1)
  own = tiers.count(tier => tier == timed)
  if own == 0 {
    expect Plan(described) fails Mistake { line: 3, .. }
    return
  }

  var lost = 0
  for pixel, is_gone in Plan(described).dissolve.mask(2) {
    if tiers[pixel] == timed {
      lost += Int(is_gone)
    } else {
      expect is_gone == (tiers[pixel] < timed)
    }
  }

  expect F64(lost) == (F64(own * percent) / 100.0).round()
}

// Marks a pixel of a picture that's 24 wide, and the protected ones that the front can get under
// from there.
fn pass_over(edit is_passed: [Bool], zones: [Zone], pixel: Int) {
  is_passed[pixel] = true
  for other, zone in zones {
    if zone is :protected(_) and not is_passed[other] and are_adjacent(pixel, other) {
      pass_over(edit is_passed, zones, other)
    }
  }
}

fn are_adjacent(a: Int, b: Int) -> Bool { (a % 24 - b % 24).abs() + (a / 24 - b / 24).abs() == 1 }

test "no hole opens away from the front, unless a sealed area has run out of time" (
  material: grain.Material,
  seed: u32,
  hoops: [Hoop; 2],
  patch: Patch,
) {
  deadline = each(150, 180, 192)
  plan = Plan(scene.parse("""
    size 24 8
    frames 2
    grain {material.name} 6
    seed {seed}
    start point 0 0
    {hoops.map(hoop => hoop.small_text()).join("\n")}
    protect rectangle {9 + 2 * patch.x} {patch.y} {patch.width + 1} {patch.height + 1}
    at 1 {deadline}px
    """))

  order = plan.dissolve.ranking.order
  var is_passed = List.filled(order.size, false)
  for rank, pixel in order {
    is_at_front = pixel == 0 or order.any(other => is_passed[other] and are_adjacent(pixel, other))
    is_out_of_time = plan.zones[pixel] is :sealed
      and order[rank..deadline].all(later => plan.zones[later] is :sealed)
    expect is_at_front or is_out_of_time
    pass_over(edit is_passed, plan.zones, pixel)
  }
}

test "frost from a start that covers the picture is in every part of frame 1" {
  whole = "size 320 180\nframes 2\ngrain frost\nstart rectangle 0 0 320 180\nat 1 2%"
  gone = Plan(scene.parse(whole)).dissolve.ranking.order[..1152]
  thirds_and_halves = gone.map(pixel => (pixel / 320 / 60, pixel % 320 / 160))
  expect Set.of(thirds_and_halves).size == 6
}

// Each of these is the same on both sides of the middle of a picture that's 241 by 161.
table LargeStart | text: Str {
  whole          | "start rectangle 0 0 241 161"
  disc           | "start circle 120 80 80"
  band           | "start ring 120 80 65 30"
  diamond        | "start polygon 120 0 240 80 120 160 0 80"
  pair           | "start rectangle 0 0 241 50\nstart rectangle 0 111 241 50"
  protected      | "start rectangle 0 0 241 161\nprotect rectangle 0 0 241 161"
}

type FineGrain = Int where 12 <= it <= 20

test "in any grain, a large start goes all over from the first, in strokes or patches" (
  material: grain.Material,
  size: FineGrain,
  seed: u32,
  start: LargeStart,
) {
  order = Plan(
    scene.parse("size 241 161\nframes 1\ngrain {material.name} {size}\nseed {seed}\n{start.text}")
  ).dissolve.ranking.order

  // A short stretch is only a few dozen strokes, so chance may tip it to a side, as far as 3 to 1.
  for (size_of_stretch, least) in [(1_000, 100), (6_000, 1_500)] {
    for stretch in order[..6_000].chunks(size_of_stretch) {
      expect least < stretch.count(pixel => pixel / 241 < 80) < stretch.size - least
      expect least < stretch.count(pixel => pixel % 241 < 120) < stretch.size - least
    }
  }

  // Fine paper and smoke are crumbly anyway.
  if material is :frost {
    gone = Set.of(order[..500].map(pixel => Int(pixel)))
    expect gone.count(pixel => [-241, -1, 1, 241].any(step => gone.has(pixel + step))) > 450
  }
}

test "a ring's inside fades over all the sealed frames, beside a larger sealed area" {
  described = scene.parse("""
    size 320 180
    frames 24
    grain {each(grain.Material.all).name}
    start point 0 90
    barrier ring 53 40 13 1
    barrier line 1 240 0 240 179
    at 23 unprotected
    """)
  planned = Plan(described)
  expect report.describe(described, planned).lines()[23..] == [
    "   23       2505      57600",
    "   24          0      57600",
    "sealed areas: frames 18 to 23",
  ]

  inside = planned.dissolve.ranking.order.filter(
    pixel => planned.zones[pixel] is :sealed and pixel % 320 < 240
  )
  gone = List.filled_by(7, i => {
    mask = planned.dissolve.mask(17 + i)
    inside.count(pixel => mask[pixel])
  })

  expect gone[0] == 0 and gone[6] == inside.size
  for i in 1..7 { expect 0 < gone[i] - gone[i - 1] <= inside.size / 3 }
}

// A slow model of a sealed area. Its depth is how many separate barriers it's behind. `rim` has the
// pixels around its floor, and `walls` all the pixels of the barriers that those are in.
data Room { depth: Int, floor: List<Int>, rim: List<Int>, walls: List<Int> }

// The pixels that are joined to these by pixels of the same kind, and the pixels around those.
fn joined_to(seeds: [Int], width: Int, is_barrier: [Bool]) -> (List<Int>, List<Int>) {
  var joined = Set.of(seeds), around = Set<Int>(), to_visit = copy seeds
  while to_visit.pop() is some(pixel) {
    for other in [pixel - width, pixel - 1, pixel + 1, pixel + width] {
      is_in_line = other % width == pixel % width or other / width == pixel / width
      if not (0 <= other < is_barrier.size and is_in_line) { continue }
      if is_barrier[other] != is_barrier[pixel] {
        _ = around.add(other)
      } else if joined.add(other) {
        to_visit.push(other)
      }
    }
  }

  (joined.keys(), around.keys())
}

// The sealed areas of a scene that starts from one point.
fn rooms_of(described: Scene) -> List<Room> {
  (width, is_barrier) = (described.canvas.width, maps.barrier_map(described))
  var rooms = List<Room>(), seen = Set<Int>(), depth = 0
  var doors = maps.starts_of(described, is_barrier).pixels.map(pixel => Int(pixel))
  while not doors.is_empty() {
    for door in replace(edit doors, []) {
      if seen.has(door) { continue }
      (floor, rim) = joined_to([door], width, is_barrier)
      (walls, beyond) = joined_to(rim, width, is_barrier)
      seen.extend(floor)
      doors.append(beyond)
      if depth > 0 { rooms.push(Room { depth, floor, rim, walls }) }
    }

    depth += 1
  }

  rooms
}

type Across = Int where 8 <= it <= 63
type Down = Int where 0 <= it <= 31
type Radius = Int where 2 <= it <= 7

// A thin ring's pixels only meet at their corners, so two that cross share parts of their rims.
data Hoop { x: Across, y: Down, radius: Radius, is_double: Bool }
type Hoops = List<Hoop> where 1 <= it.size <= 5

fn ring(x: Int, y: Int, radius: Int) -> Text { "barrier ring {x} {y} {radius} 1" }

// For a picture that's 64 by 32.
fn Hoop.text(self) -> Text {
  outer = ring(@x, @y, @radius)
  if @is_double { "{outer}\n{ring(@x, @y, @radius / 2)}" } else { outer }
}

// Just one ring, for a picture that's 24 by 8.
fn Hoop.small_text(self) -> Text { ring(9 + @x % 15, @y % 8, 1 + @radius % 4) }

test "each sealed area fades while sealed areas go, and after any that it lies behind" (
  material: grain.Material,
  seed: u32,
  hoops: Hoops,
  wall: Across,
) {
  described = scene.parse("""
    size 64 32
    frames 2
    grain {material.name}
    seed {seed}
    start point 0 16
    {hoops.map(hoop => hoop.text()).join("\n")}
    barrier line 1 {wall} 0 {wall} {each(0, 31)}
    at 1 unprotected
    """)
  planned = Plan(described)
  var ranks = List.filled(64 * 32, 0)
  for rank, pixel in planned.dissolve.ranking.order { ranks[pixel] = rank }
  is_sealed = planned.dissolve.ranking.order.map(pixel => planned.zones[pixel] is :sealed)
  first = is_sealed.find(true) else return
  span = (is_sealed.find_last_where(is_so => is_so) else first) + 1 - first

  rooms = rooms_of(described)
  for room in rooms {
    own = room.floor.map(pixel => ranks[pixel]).sorted()
    walls = Set.of(room.walls)
    for other in rooms {
      if other.depth < room.depth and other.walls.any(pixel => walls.has(pixel)) {
        expect other.floor.all(pixel => ranks[pixel] < own[0])
      }
    }

    // An area may go quickly if it lies behind another or waits for the front, or if it's rushed,
    // which this schedule rules out. One of under 12 pixels is too small to judge by thirds.
    may_wait = room.rim.any(pixel => planned.zones[pixel] is :open and ranks[pixel] > first)
    if room.depth > 1 or may_wait or own.size < 12 { continue }

    // The pixels of a barrier that stands in the area may take some of its turns.
    standing = room.walls.count(pixel => planned.zones[pixel] is :sealed)
    thirds = List.filled_by(3, third => own.count(rank => (rank - first) * 3 / span == third))
    inner = rooms.filter(other => other.depth > 1).sum(other => other.floor.size)
    if inner == 0 {
      expect thirds.all(lost => own.size / 4 - 1 - standing <= lost <= (own.size + standing) / 2)
    } else if inner < span / 8 {
      // It may have to make way, and be gone for the last quarter.
      expect thirds.all(lost => lost <= (own.size + standing) * 2 / 3)
    }
  }
}
