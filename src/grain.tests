const canvas = Canvas { width: 24, height: 16 }

test "every grain can be crossed, and takes time to cross" (grain: Grain) {
  expect grain.resistance(canvas).all(time => 0.0 < time < 1_000_000.0)
}

test "a seed repeats its grain, and another seed changes it" {
  grain = Grain { material: each(Material.all), size: 8, seed: 1 }
  expect grain.resistance(canvas) == grain.resistance(canvas)
  expect grain.resistance(canvas) != Grain { ..grain, seed: 2 }.resistance(canvas)
}

test "frost has ferns, which the seed moves" {
  // Only a fern's stem or branch is this quick.
  ferns = [1, 2].map(seed => {
    Grain { material: :frost, size: 16, seed: u64(seed) }.resistance(canvas)
      .map(time => time < 0.03)
  })

  expect ferns[0].has(true) and ferns[0] != ferns[1]
}
