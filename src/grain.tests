const canvas = Canvas { width: 24, height: 16 }
pub const no_starts = Starts { pixels: [], largest: 0 }

test "every grain can be crossed, and takes time to cross" (grain: Grain) {
  expect grain.resistance(canvas, no_starts).all(time => 0.0 < time < 1_000_000.0)
}

test "a seed repeats its grain, and another seed changes it" {
  grain = Grain { material: each(Material.all), size: 8, seed: 1 }
  expect grain.resistance(canvas, no_starts) == grain.resistance(canvas, no_starts)
  expect grain.resistance(canvas, no_starts)
    != Grain { ..grain, seed: 2 }.resistance(canvas, no_starts)
}

test "frost has ferns, which the seed moves" {
  // Only a fern's stem or branch is this quick.
  ferns = [1, 2].map(seed => {
    Grain { material: :frost, size: 16, seed: u64(seed) }.resistance(canvas, no_starts)
      .map(time => time < 0.03)
  })

  expect ferns[0].has(true) and ferns[0] != ferns[1]
}
