// Why a frame that has lost the right number of pixels, in the right order, stops within the shape
// that it's timed by.
part of rules

// Whether no pixel is gone while one that must precede it is left.
spec fn goes_in_order(mask: [Bool], zones: [Zone]) -> Bool {
  mask.size == zones.size and every first, zone in zones {
    every second, other in zones {
      not must_precede(zone, other) or not mask[second] or mask[first]
    }
  }
}

proof fn stops_within_shape(
  mask: [Bool],
  zones: [Zone],
  scene: Scene,
  percent: Percent,
  number: Size,
) {
  require meaning.protects_as_told(zones, scene), mask.size == zones.size
  require mask.count(is_gone => is_gone)
    == meaning.count_before(scene, number)
      + meaning.percent_of(meaning.own_count(scene, number), percent)
  require goes_in_order(mask, zones)
  claim has_lost_share(mask, scene, percent, number)

  prove every pixel, zone in zones {
    meaning.goes_before(scene, pixel, number) == (shape_in(zone) < number)
      and meaning.is_protected_by(scene, pixel, number) == (shape_in(zone) == number)
  }

  prove zones.count(zone => shape_in(zone) < number) == meaning.count_before(scene, number)
  prove zones.count(zone => shape_in(zone) == number) == meaning.own_count(scene, number)

  share_is_at_most_whole(meaning.own_count(scene, number), percent)
  prove every pixel, zone in zones {
    shape_in(zone) == number or mask[pixel] == (shape_in(zone) < number)
  } by {
    counts_around_shape(mask, zones, number, pixel)
  }

  counts_around_shape(mask, zones, number, 0)
}

proof fn no_share_spares_all(mask: [Bool], scene: Scene, pixel: Size) {
  require has_lost_share(mask, scene, 0, 0), pixel < mask.size
  claim mask[pixel] != meaning.is_protected(scene, pixel)

  // None of the first shape is counted as lost, and this pixel is among those that were counted.
  prove range_list(0, mask.size)[pixel] == pixel
}

spec fn shape_in(zone: Zone) -> Int {
  if zone is :protected(number) { Int(number) } else { -1 }
}

proof fn share_is_at_most_whole(whole: Int, percent: Percent) {
  require whole >= 0
  claim 0 <= meaning.percent_of(whole, percent) <= whole
}

// What's gone beyond the count of what goes before a shape, in three cases: nothing else is gone,
// all of the shape is gone too, or only the shape is partly gone.
proof fn counts_around_shape(mask: [Bool], zones: [Zone], number: Size, at: Size) {
  require mask.size == zones.size

  spec excess = mask.count(is_gone => is_gone) - zones.count(zone => shape_in(zone) < number)
  claim if every i, zone in zones { not mask[i] or shape_in(zone) < number } {
    -excess >= Int(at < mask.size and not mask[at] and shape_in(zones[at]) < number)
  }

  claim if every i, zone in zones { mask[i] or shape_in(zone) > number } {
    excess
      >= zones.count(zone => shape_in(zone) == number)
        + Int(at < mask.size and mask[at] and shape_in(zones[at]) > number)
  }

  claim if every i, zone in zones {
    shape_in(zone) == number or mask[i] == (shape_in(zone) < number)
  } {
    excess == range_list(0, mask.size).count(i => mask[i] and shape_in(zones[i]) == number)
  }

  if mask.size > 0 {
    counts_around_shape(mask[..mask.size - 1], zones[..mask.size - 1], number, at)
  }
}
