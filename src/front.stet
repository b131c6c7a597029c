// Spreads a front through a resistance by the fast marching method. Unlike a shortest path over the
// grid, that keeps a front round where the resistance is even.
part proofs/front

import ./ranking { Pixel }
import ./shapes { Canvas }

// The lists have an item for each pixel. A resistance is the time that it takes to cross the pixel.
//
// The front eats into a barrier, but doesn't come out of it while it has anywhere else to go.
pub data Terrain { canvas: Canvas, resistance: List<F32>, is_barrier: List<Bool> }
  where resistance.size == canvas.area(), is_barrier.size == canvas.area()

// Where the front begins. `largest` is the most pixels that any one `start` line gives it.
pub data Starts { pixels: List<Pixel>, largest: Size }

// `turns` says for each pixel how many others the front reached before it. The first `unsealed`
// were reached while every barrier still held, and the first `outer` by crossing one at most.
pub data Arrivals { turns: List<u32>, unsealed: Size, outer: Size }

pub fn Arrivals.is_sealed(self, pixel: Int) -> Bool { @turns[pixel] >= @unsealed }

pub fn Arrivals.is_inner(self, pixel: Int) -> Bool { @turns[pixel] >= @outer }

pub fn Arrivals.sealed_in_turn(self) -> List<Pixel> {
  var sealed = List.filled_by(@turns.size, pixel => Pixel(pixel)).filter(pixel => @is_sealed(pixel))
  sealed.sort_by_int(pixel => Int(@turns[pixel]))
  sealed
}

// The pixel itself stands in for any that would be off the picture.
pub fn neighbors(canvas: Canvas, pixel: Int) -> [Int; 4] {
  require 0 <= pixel < canvas.area()
  claim every other in result { other == pixel or canvas.are_neighbors(other, pixel) }
  claim every other in 0..canvas.area() {
    if canvas.are_neighbors(other, pixel) { result.has(other) }
  }

  (x, width) = (pixel % canvas.width, canvas.width)
  [
    if x > 0 { pixel - 1 } else { pixel },
    if x + 1 < width { pixel + 1 } else { pixel },
    if pixel >= width { pixel - width } else { pixel },
    if pixel + width < canvas.area() { pixel + width } else { pixel },
  ]
}

// Whether the front may go straight from one pixel to another while the barriers hold.
pub spec fn Terrain.allows(self, from: Int, to: Int) -> Bool {
  @canvas.are_neighbors(from, to) and (@is_barrier[to] or not @is_barrier[from])
}

pub fn spread(terrain: Terrain, starts: [Pixel]) -> Arrivals {
  require starts.size > 0
  claim result.turns.size == terrain.canvas.area()

  // Until the barriers give way, the front only gets to a pixel by a step that they allow.
  claim every pixel, turn in result.turns {
    result.is_sealed(pixel)
      or starts.has(Pixel(pixel))
      or any from, earlier in result.turns { earlier < turn and terrain.allows(from, pixel) }
  }

  // They don't give way until it has been everywhere that such steps lead.
  claim every start in starts { start < result.turns.size and not result.is_sealed(start) }
  claim every from in 0..result.turns.size {
    every to in 0..result.turns.size {
      if terrain.allows(from, to) and not result.is_sealed(from) { not result.is_sealed(to) }
    }
  }

  area = terrain.canvas.area()
  var front = Front {
    times: List.filled(area, F64.infinity()),
    turns: List.filled(area, not_reached),
  }

  // A start that covers an area goes in the order of its grain, and not row by row.
  for done, start in starts {
    invariant every pixel in 0..area { front.will_reach(pixel) == starts[..done].has(Pixel(pixel)) }
    invariant every earlier in starts[..done] { earlier < area }

    front.expect_at(start, F64(terrain.resistance[start]))
  }

  front.advance(terrain)
  unsealed = front.reached
  var outer = unsealed
  spec before_breaking = front.turns
  while not front.held_back.is_empty() {
    invariant every pixel, turn in before_breaking {
      if turn == not_reached { front.turns[pixel] >= unsealed } else { front.turns[pixel] == turn }
    }

    front.break_through(terrain)
    front.advance(terrain)
    if outer == unsealed { outer = front.reached }
  }

  if front.turns.size != area or front.reached != area { panic("every pixel joins a start") }
  Arrivals { turns: front.turns, unsealed, outer }
}

const not_reached = u32.max_value()

data Candidate { time: F64, pixel: Pixel }

fn is_sooner(a: Candidate, b: Candidate) -> Bool {
  a.time < b.time or (a.time == b.time and a.pixel < b.pixel)
}

type Front {
  times: List<F64>,  // A pixel's time is only an estimate until it's reached.
  turns: List<u32>,
  reached: Size = 0,
  candidates: Heap<Candidate> = Heap(),
  held_back: List<Pixel> = [],  // Pixels that a barrier kept the front from.
  broken_before: Size = 0,      // Barriers that were reached before this turn no longer hold.
}
  claim @times.size == @turns.size < not_reached
  claim @reached == @turns.count(turn => turn != not_reached)
  claim every turn in @turns { turn == not_reached or turn < @reached }
  claim every candidate in @candidates.items() { candidate.pixel < @turns.size }
  // A pixel that has a time is never forgotten.
  claim every pixel, time in @times {
    time == F64.infinity()
      or @turns[pixel] != not_reached
      or any candidate in @candidates.items() { candidate.pixel == pixel }
  }

// Goes on until there's nowhere to go but through a barrier.
fn Front.advance(edit self, terrain: Terrain) {
  proved require @turns.size == terrain.canvas.area()
  claim @candidates.is_empty() and @grew_from(old self)
  claim @came_by_steps(old self, terrain)
  claim @missed_no_step(old self, terrain)

  while @candidates.pop(is_sooner) is some(candidate) {
    invariant @came_by_steps(old self, terrain)
    invariant @missed_no_step(old self, terrain)

    pixel = Int(candidate.pixel)
    if @turns[pixel] != not_reached { continue }
    @turns[pixel] = u32(@reached)
    @reached += 1
    @approach_neighbors(terrain, pixel)
  }
}

fn Front.approach_neighbors(edit self, terrain: Terrain, pixel: Int) {
  proved require @turns.size == terrain.canvas.area(), @has_reached(pixel)
  claim every to in 0..@turns.size {
    @will_reach(to) == ((old self).will_reach(to) or @leads(terrain, pixel, to))
  }

  prove every to in 0..@turns.size {
    terrain.canvas.are_neighbors(pixel, to) == is_one_step(terrain.canvas, pixel, to)
  }

  width = terrain.canvas.width
  x = pixel % width
  if x > 0 { @approach(terrain, pixel, pixel - 1) }
  if x + 1 < width { @approach(terrain, pixel, pixel + 1) }
  if pixel >= width { @approach(terrain, pixel, pixel - width) }
  if pixel + width < @turns.size { @approach(terrain, pixel, pixel + width) }
}

fn Front.approach(edit self, terrain: Terrain, from: Int, to: Int) {
  claim every other in 0..@turns.size {
    @will_reach(other)
      == ((old self).will_reach(other) or (other == to and @can_pass(terrain, from, to)))
  }

  if @turns[to] != not_reached { return }
  if @can_pass(terrain, from, to) { @estimate(terrain, to) } else { @held_back.push(Pixel(to)) }
}

// Lets the front out of every barrier that it has eaten so far.
fn Front.break_through(edit self, terrain: Terrain) {
  @broken_before = @reached
  for pixel in replace(edit @held_back, []) {
    if @turns[pixel] == not_reached { @estimate(terrain, pixel) }
  }
}

fn Front.can_pass(self, terrain: Terrain, from: Int, to: Int) -> Bool {
  @turns[from] != not_reached
    and (not terrain.is_barrier[from] or terrain.is_barrier[to] or @turns[from] < @broken_before)
}

// Works out when the front gets to a pixel from those of its neighbors that it has reached.
fn Front.estimate(edit self, terrain: Terrain, pixel: Int) {
  claim @gained(old self, pixel)

  width = terrain.canvas.width
  x = pixel % width
  var across = F64.infinity(), down = F64.infinity()
  if x > 0 { across = @time_from(terrain, pixel - 1, pixel) }
  if x + 1 < width { across = min(across, @time_from(terrain, pixel + 1, pixel)) }
  if pixel >= width { down = @time_from(terrain, pixel - width, pixel) }
  if pixel + width < @turns.size { down = min(down, @time_from(terrain, pixel + width, pixel)) }
  @expect_at(pixel, crossing_time(across, down, F64(terrain.resistance[pixel])))
}

fn Front.time_from(self, terrain: Terrain, from: Int, to: Int) -> F64 {
  if @can_pass(terrain, from, to) { @times[from] } else { F64.infinity() }
}

// Solves (t - across)² + (t - down)² = resistance², unless one neighbor is too late to matter.
fn crossing_time(across: F64, down: F64, resistance: F64) -> F64 {
  gap = (across - down).abs()
  if gap >= resistance { return min(across, down) + resistance }
  (across + down + (2.0 * resistance * resistance - gap * gap).sqrt()) / 2.0
}

fn Front.expect_at(edit self, pixel: Int, time: F64) {
  require time < F64.infinity()  // Otherwise the pixel would be left out, as if it were sealed off.
  claim @gained(old self, pixel)

  if time < @times[pixel] {
    @times[pixel] = time
    @candidates.push(Candidate { time, pixel: Pixel(pixel) }, is_sooner)
  }
}
