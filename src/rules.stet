// The rules that the editor relies on, stated from her scene to the frames' masks.
part proofs/rules

import ./maps
import ./masks
import ./meaning
import ./plan { Plan }
import ./ranking { Zone, must_precede }
import ./scene { Goal, Mark, Percent, Scene, is_in_line_order }
import ./schedule { Frame }

pub proof fn frames_meet_their_amounts(scene: Scene, goal: Goal) {
  require scene.goals.has(goal)
  claim if Plan(scene) returns planned {
    planned.dissolve.mask(goal.frame).count(is_gone => is_gone)
      == meaning.pixels_in(scene, goal.amount)
  }
}

pub proof fn the_final_frame_is_empty(scene: Scene, pixel: Size) {
  require pixel < scene.canvas.area()
  claim if Plan(scene) returns planned { planned.dissolve.mask(scene.frames)[pixel] }
}

// Once a protected shape has lost a pixel, all that's left is in that shape or a later one.
pub proof fn protected_shapes_go_last(
  scene: Scene,
  frame: Frame,
  number: Size,
  lost: Size,
  left: Size,
) {
  require frame <= scene.frames, number < scene.protected.size, left < scene.canvas.area()
  require meaning.is_in_shape(scene, scene.protected[number], lost)
  claim if Plan(scene) returns planned {
    mask = planned.dissolve.mask(frame)
    if mask[lost] and not mask[left] {
      any shape in scene.protected[number..] { meaning.is_in_shape(scene, shape, left) }
    }
  }

  if Plan(scene) returns planned and must_precede(planned.zones[left], planned.zones[lost]) {
    masks.protected_shapes_wait(planned.dissolve, planned.zones, frame, left, lost)
  }
}

// Once a `protect` line has lost a pixel, all that's left is in that line's shape or a later line.
pub proof fn protected_lines_go_in_order(
  scene: Scene,
  frame: Frame,
  number: Size,
  given: Mark,
  lost: Size,
  left: Size,
) {
  require is_in_line_order(scene.protected)
  require frame <= scene.frames, number < scene.protected.size, left < scene.canvas.area()
  require scene.protected[number].parts.has(given), meaning.covers(scene, given, lost)
  claim if Plan(scene) returns planned {
    mask = planned.dissolve.mask(frame)
    if mask[lost] and not mask[left] {
      meaning.is_in_shape(scene, scene.protected[number], left) or any shape in scene.protected {
        shape.parts.any(mark => mark.line > given.line and meaning.covers(scene, mark, left))
      }
    }
  }

  protected_shapes_go_last(scene, frame, number, lost, left)
}

// It makes no difference to the masks how a shape's pixels are given: in parts, or as one matte.
pub proof fn parts_make_the_same_masks(scene: Scene, other: Scene) {
  require identical(other, Scene { ..scene, protected: other.protected })
  require meaning.protects_alike(scene, other)
  claim if Plan(scene) returns planned and Plan(other) returns again {
    planned.dissolve == again.dissolve
  }

  maps.zones_ignore_parts(scene, other)
}

// A frame whose amount is `unprotected` shows the protected shapes whole, and nothing else.
pub proof fn only_protected_shapes_linger(scene: Scene, goal: Goal, pixel: Size) {
  require scene.goals.has(goal), goal.amount is :unprotected, pixel < scene.canvas.area()
  claim if Plan(scene) returns planned {
    planned.dissolve.mask(goal.frame)[pixel] != meaning.is_protected(scene, pixel)
  }

  if Plan(scene) returns planned and planned.dissolve.mask(goal.frame) returns mask {
    zones = planned.zones

    // That's the same as 0% of the first shape.
    prove goes_in_order(mask, zones)
    stops_within_shape(mask, zones, scene, 0, 0)
    no_share_spares_all(mask, scene, pixel)
  }
}

// A frame that's timed by a shape has lost all that goes before that shape, exactly its share of
// the shape's own pixels, and nothing of any later shape.
pub proof fn timed_frames_lose_their_share(scene: Scene, goal: Goal) {
  require scene.goals.has(goal)
  claim if goal.amount is :share(percent, number) and Plan(scene) returns planned {
    has_lost_share(planned.dissolve.mask(goal.frame), scene, percent, number)
  }

  if goal.amount is :share(percent, number)
      and Plan(scene) returns planned
      and planned.dissolve.mask(goal.frame) returns mask {
    zones = planned.zones

    // The zones go in order, so the frame's count decides where it stops.
    prove goes_in_order(mask, zones)
    stops_within_shape(mask, zones, scene, percent, number)
  }
}

spec fn has_lost_share(mask: [Bool], scene: Scene, percent: Percent, number: Size) -> Bool {
  lost = range_list(0, mask.size)
    .count(pixel => mask[pixel] and meaning.is_protected_by(scene, pixel, number))
  mask.size == scene.canvas.area()
    and lost == meaning.percent_of(meaning.own_count(scene, number), percent)
    and every pixel, is_gone in mask {
      meaning.is_protected_by(scene, pixel, number)
        or is_gone == meaning.goes_before(scene, pixel, number)
    }
}

pub proof fn sealed_areas_go_before_the_final_frame(scene: Scene, pixel: Size) {
  require pixel < scene.canvas.area()
  require meaning.is_sealed_off(scene, pixel), not meaning.is_protected(scene, pixel)
  claim if Plan(scene) returns planned {
    scene.frames > 1 and planned.dissolve.mask(scene.frames - 1)[pixel]
  }

  if Plan(scene) returns planned {
    prove planned.zones[pixel] is :sealed
    prove scene.frames > 1
    masks.sealed_areas_go_in_time(planned.dissolve, planned.zones, scene.frames - 1, pixel)
  }
}
