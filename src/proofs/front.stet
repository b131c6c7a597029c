// Terms for the claims that follow the front from one step to the next.
part of front

spec fn Front.is_queued(self, pixel: Int) -> Bool {
  any candidate in @candidates.items() { candidate.pixel == pixel }
}

spec fn Front.has_reached(self, pixel: Int) -> Bool {
  0 <= pixel < @turns.size and @turns[pixel] != not_reached
}

spec fn Front.will_reach(self, pixel: Int) -> Bool { @has_reached(pixel) or @is_queued(pixel) }

// Whether the front will reach just what it would have before, and this pixel.
spec fn Front.gained(self, before: Front, pixel: Int) -> Bool {
  0 <= pixel < @turns.size and every other in 0..@turns.size {
    @will_reach(other) == (before.will_reach(other) or other == pixel)
  }
}

// Whether the front is at a pixel, and nothing keeps it from stepping to the other.
spec fn Front.leads(self, terrain: Terrain, from: Int, to: Int) -> Bool {
  @has_reached(from)
    and terrain.canvas.are_neighbors(from, to)
    and (terrain.allows(from, to) or @turns[from] < @broken_before)
}

// Whether the turns that had been taken are the same, and any new ones are later.
spec fn Front.grew_from(self, before: Front) -> Bool {
  @turns.size == before.turns.size and @reached >= before.reached and every pixel, turn in @turns {
    if before.has_reached(pixel) { turn == before.turns[pixel] } else { turn >= before.reached }
  }
}

// Whether each pixel that's new to the front is a step from one that it reached earlier.
spec fn Front.came_by_steps(self, before: Front, terrain: Terrain) -> Bool {
  every pixel, turn in @turns {
    not @will_reach(pixel)
      or before.will_reach(pixel)
      or any from, earlier in @turns { earlier < turn and @leads(terrain, from, pixel) }
  }
}

// Whether no queued pixel was dropped, and no step from a newly reached one was left out.
spec fn Front.missed_no_step(self, before: Front, terrain: Terrain) -> Bool {
  every to in 0..@turns.size {
    @will_reach(to)
      or (not before.is_queued(to) and every from in 0..@turns.size {
        before.has_reached(from) or not @leads(terrain, from, to)
      })
  }
}

// Neighbors as the code finds them, from their positions alone.
spec fn is_one_step(canvas: Canvas, from: Int, to: Int) -> Bool {
  (to == from - 1 and from % canvas.width > 0)
    or (to == from + 1 and from % canvas.width + 1 < canvas.width)
    or (to - from).abs() == canvas.width
}
