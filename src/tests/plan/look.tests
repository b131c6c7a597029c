// How the grain, the barriers and the shapes steer the front, and how a large start begins.
import /src/grain
import /src/plan { Plan }
import /src/ranking { Pixel }
import /src/scene
import ./helpers { shown }

// The order in which the pixels of a 41 by 41 picture go.
fn order_in_square(lines: Str) -> List<Pixel> {
  Plan(scene.parse("size 41 41\nframes 10\n{lines}")).dissolve.ranking.order
}

test "the grain, its size and the seed each shape the masks" {
  material = each(grain.Material.all)
  looks = ["{material.name} 8", "{material.name} 9", "{material.name} 8\nseed 1"]
    + grain.Material.all.filter(other => other != material).map(other => "{other.name} 8")
  orders = looks.map(look => order_in_square("start point 20 20\ngrain {look}"))
  expect Set.of(orders).size == looks.size
}

// A grain that's far larger than the picture is the same on both sides of the start.
test "a barrier is eaten more slowly than open ground" {
  even = "size 21 1\nframes 21\nstart point 10 0\ngrain frost 1000000\n"
  expect shown(Plan(scene.parse(even)), 17) == "##.................##"
  expect shown(Plan(scene.parse(even + "barrier rectangle 0 0 10 1")), 17)
    == "####................."
}

test "the front surrounds a protected shape, which goes from its rim inward" {
  seed = each(0..4)
  order = order_in_square("start point 0 20\ngrain paper 4\nseed {seed}\nprotect circle 20 20 10")
  (middle, far_rim) = (Pixel(20 * 41 + 20), Pixel(20 * 41 + 30))
  expect order.filter(pixel => pixel == middle or pixel == far_rim) == [far_rim, middle]
}

test "frost from a start that covers the picture is in every part of frame 1" {
  whole = "size 320 180\nframes 2\ngrain frost\nstart rectangle 0 0 320 180\nat 1 2%"
  gone = Plan(scene.parse(whole)).dissolve.ranking.order[..1152]
  thirds_and_halves = gone.map(pixel => (pixel / 320 / 60, pixel % 320 / 160))
  expect Set.of(thirds_and_halves).size == 6
}

// Each of these is the same on both sides of the middle of a picture that's 241 by 161.
table LargeStart | text: Str {
  whole          | "start rectangle 0 0 241 161"
  disc           | "start circle 120 80 80"
  band           | "start ring 120 80 65 30"
  diamond        | "start polygon 120 0 240 80 120 160 0 80"
  pair           | "start rectangle 0 0 241 50\nstart rectangle 0 111 241 50"
  protected      | "start rectangle 0 0 241 161\nprotect rectangle 0 0 241 161"
}

type FineGrain = Int where 12 <= it <= 20

test "in any grain, a large start goes all over from the first, in strokes or patches" (
  material: grain.Material,
  size: FineGrain,
  seed: u32,
  start: LargeStart,
) {
  order = Plan(
    scene.parse("size 241 161\nframes 1\ngrain {material.name} {size}\nseed {seed}\n{start.text}")
  ).dissolve.ranking.order

  // A short stretch is only a few dozen strokes, so chance may tip it to a side, as far as 3 to 1.
  for (size_of_stretch, least) in [(1_000, 100), (6_000, 1_500)] {
    for stretch in order[..6_000].chunks(size_of_stretch) {
      expect least < stretch.count(pixel => pixel / 241 < 80) < stretch.size - least
      expect least < stretch.count(pixel => pixel % 241 < 120) < stretch.size - least
    }
  }

  // Fine paper and smoke are crumbly anyway.
  if material is :frost {
    gone = Set.of(order[..500].map(pixel => Int(pixel)))
    expect gone.count(pixel => [-241, -1, 1, 241].any(step => gone.has(pixel + step))) > 450
  }
}
