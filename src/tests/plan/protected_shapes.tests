// The order of the protected shapes, and shapes in parts.
import /src/grain
import /src/matte { Matte }
import /src/plan { Plan }
import /src/scene { Scene }
import ./helpers { Patch, Small, WholePercent, outcome_of, shown, strip }

test "shapes that overlap are each whole until their turn" {
  plan = strip("protect rectangle 3 0 3 1\nprotect rectangle 1 0 3 1")
  expect shown(plan, 5) == ".#####...."
  expect shown(plan, 7) == ".###......"
}

// The picture is 9 by 8. It starts in the last column, which no patch's corner is in, and a wall
// down one of the other columns seals off what's to its left.
test "any scene keeps the rules, from its text to its masks" (
  material: grain.Material,
  seed: u32,
  wall: Small,
  patches: [Patch; 3],
  halfway: u8,
) {
  gone_halfway = Int(halfway) % 72
  protections = patches.map(patch => "protect {patch.text()}").join("\n")
  dissolve = Plan(scene.parse("""
    size 9 8
    frames 7
    grain {material.name} 4
    seed {seed}
    start point 8 3
    barrier line 1 {wall} 0 {wall} 7
    {protections}
    at 3 {gone_halfway}px
    at 6 71px
    """)).dissolve

  // The last patch over each pixel, or -1.
  tiers = List.filled_by(72, pixel => patches.find_last_where(patch => patch.covers(pixel)) else -1)
  expect dissolve.mask(3).count(is_gone => is_gone) == gone_halfway
  for frame in 1..=7 {
    mask = dissolve.mask(frame)
    var last_begun = -1
    for pixel, is_gone in mask {
      if is_gone { last_begun = max(last_begun, tiers[pixel]) }
    }

    for pixel, tier in tiers {
      is_sealed = tier == -1 and pixel % 9 < wall
      if tier < last_begun or (is_sealed and frame >= 6) { expect mask[pixel] }
    }
  }
}

test "the front decides which part of a shape goes first" {
  plan = strip("protect eyes: rectangle 6 0 2 1\nprotect eyes: rectangle 2 0 2 1")
  expect shown(plan, 7) == "...#..##.."
  expect shown(plan, 9) == ".......#.."
}

// A matte of all the patches together, for the picture that's 9 by 8.
fn matte_of_all(patches: [Patch]) -> Matte {
  is_painted = List.filled_by(72, pixel => patches.any(patch => patch.covers(pixel)))
  Matte { width: 9, height: 8, is_painted }
}

data Part { patch: Patch, is_painted: Bool }
type Parts = List<Part> where 1 <= it.size <= 5

test "a shape in parts makes the same masks as one matte of just those pixels" (
  material: grain.Material,
  seed: u32,
  wall: Small,
  parts: Parts,
  others: [Patch; 2],
  percent: WholePercent,
) {
  opening = """
    size 9 8
    frames 4
    grain {material.name} 4
    seed {seed}
    start point 8 3
    barrier line 1 {wall} 0 {wall} 7
    at 3 {percent}% of eyes
    protect {others[0].text()}
    """
  var lines = List<Text>(), mattes = Map<Text, Matte>()
  for i, piece in parts {
    lines.push(
      "protect eyes: {if piece.is_painted { "matte {i}.pgm" } else { piece.patch.text() }}"
    )
    mattes["{i}.pgm"] = piece.patch.matte(i + 1)
  }

  later = "protect {others[1].text()}"
  in_parts = scene.parse("{opening}\n{lines.join("\n")}\n{later}")
  var whole = scene.parse("{opening}\nprotect eyes: matte whole.pgm\n{later}")
  whole.mattes["whole.pgm"] = matte_of_all(parts.map(piece => piece.patch))
  expect outcome_of(Scene { ..in_parts, mattes }).masks == outcome_of(whole).masks
}
