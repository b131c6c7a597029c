// Why a tally of the zones has the counts that the scene calls for.
part of amounts

proof fn tiers_add_up(zones: [Zone], tier: Int) {
  claim zones.count(zone => zone.tier() <= tier)
    == zones.count(zone => zone.tier() <= tier - 1) + zones.count(zone => zone.tier() == tier)

  if zones.size > 0 { tiers_add_up(zones[..zones.size - 1], tier) }
}

pub proof fn tallies_the_scene(tally: Tally, zones: [Zone], scene: Scene) {
  require meaning.protects_as_told(zones, scene), tally.before.size == scene.protected.size + 1
  require every number, count in tally.before {
    count == zones.count(zone => zone.tier() <= number)
  }

  claim tallies(tally, scene)

  prove zones.count(zone => zone.tier() <= 0) == meaning.unprotected_count(scene)
  prove every number in 0..scene.protected.size {
    tally.before[number] == meaning.count_before(scene, number)
      and tally.before[number + 1] - tally.before[number] == meaning.own_count(scene, number)
  } by {
    counts_one_shape(zones, scene, number)
    tiers_add_up(zones, number + 1)
  }
}

proof fn counts_one_shape(zones: [Zone], scene: Scene, number: Size) {
  require meaning.protects_as_told(zones, scene)
  claim zones.count(zone => zone.tier() <= number) == meaning.count_before(scene, number)
  claim zones.count(zone => zone.tier() == number + 1) == meaning.own_count(scene, number)

  // Each pair of counts is equal because the two tests agree on every pixel.
  prove every pixel, zone in zones {
    (zone.tier() <= number) == meaning.goes_before(scene, pixel, number)
  }

  prove every pixel, zone in zones {
    (zone.tier() == number + 1) == meaning.is_protected_by(scene, pixel, number)
  }
}
