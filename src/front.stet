// Spreads a front through a resistance by the fast marching method. Unlike a shortest path over the
// grid, that keeps a front round where the resistance is even.
import ./ranking { Pixel }
import ./shapes { Canvas }

// The lists have an item for each pixel. A resistance is the time that it takes to cross the pixel.
//
// The front eats into a barrier, but doesn't come out of it while it has anywhere else to go.
pub data Terrain { canvas: Canvas, resistance: List<F32>, is_barrier: List<Bool> }
  where resistance.size == canvas.area(), is_barrier.size == canvas.area()

// `turns` says for each pixel how many others the front reached before it. The first `unsealed`
// were reached while every barrier still held.
pub data Arrivals { turns: List<u32>, unsealed: Size }

pub fn Arrivals.is_sealed(self, pixel: Int) -> Bool { @turns[pixel] >= @unsealed }

pub fn spread(terrain: Terrain, starts: [Pixel]) -> Arrivals {
  require starts.size > 0
  claim result.turns.size == terrain.canvas.area()

  area = terrain.canvas.area()
  var front = Front {
    times: List.filled(area, F64.infinity()),
    turns: List.filled(area, not_reached),
  }

  // A start that covers an area goes in the order of its grain, and not row by row.
  for start in starts { front.expect_at(start, F64(terrain.resistance[start])) }
  front.advance(terrain)
  unsealed = front.reached
  while not front.held_back.is_empty() {
    front.break_through(terrain)
    front.advance(terrain)
  }

  if front.turns.size != area or front.reached != area { panic("every pixel joins a start") }
  Arrivals { turns: front.turns, unsealed }
}

const not_reached = u32.max_value()

data Candidate { time: F64, pixel: Pixel }

fn is_sooner(a: Candidate, b: Candidate) -> Bool {
  a.time < b.time or (a.time == b.time and a.pixel < b.pixel)
}

type Front {
  times: List<F64>,  // A pixel's time is only an estimate until it's reached.
  turns: List<u32>,
  reached: Size = 0,
  candidates: Heap<Candidate> = Heap(),
  held_back: List<Pixel> = [],  // Pixels that a barrier kept the front from.
  broken_before: Size = 0,      // Barriers that were reached before this turn no longer hold.
}

// Goes on until there's nowhere to go but through a barrier.
fn Front.advance(edit self, terrain: Terrain) {
  width = terrain.canvas.width
  while @candidates.pop(is_sooner) is some(candidate) {
    pixel = Int(candidate.pixel)
    if @turns[pixel] != not_reached { continue }
    @turns[pixel] = u32(@reached)
    @reached += 1

    x = pixel % width
    if x > 0 { @approach(terrain, pixel, pixel - 1) }
    if x + 1 < width { @approach(terrain, pixel, pixel + 1) }
    if pixel >= width { @approach(terrain, pixel, pixel - width) }
    if pixel + width < @turns.size { @approach(terrain, pixel, pixel + width) }
  }
}

fn Front.approach(edit self, terrain: Terrain, from: Int, to: Int) {
  if @turns[to] != not_reached { return }
  if @can_pass(terrain, from, to) { @estimate(terrain, to) } else { @held_back.push(Pixel(to)) }
}

// Lets the front out of every barrier that it has eaten so far.
fn Front.break_through(edit self, terrain: Terrain) {
  @broken_before = @reached
  for pixel in replace(edit @held_back, []) {
    if @turns[pixel] == not_reached { @estimate(terrain, pixel) }
  }
}

fn Front.can_pass(self, terrain: Terrain, from: Int, to: Int) -> Bool {
  @turns[from] != not_reached
    and (not terrain.is_barrier[from] or terrain.is_barrier[to] or @turns[from] < @broken_before)
}

// Works out when the front gets to a pixel from those of its neighbors that it has reached.
fn Front.estimate(edit self, terrain: Terrain, pixel: Int) {
  width = terrain.canvas.width
  x = pixel % width
  var across = F64.infinity(), down = F64.infinity()
  if x > 0 { across = @time_from(terrain, pixel - 1, pixel) }
  if x + 1 < width { across = min(across, @time_from(terrain, pixel + 1, pixel)) }
  if pixel >= width { down = @time_from(terrain, pixel - width, pixel) }
  if pixel + width < @turns.size { down = min(down, @time_from(terrain, pixel + width, pixel)) }
  @expect_at(pixel, crossing_time(across, down, F64(terrain.resistance[pixel])))
}

fn Front.time_from(self, terrain: Terrain, from: Int, to: Int) -> F64 {
  if @can_pass(terrain, from, to) { @times[from] } else { F64.infinity() }
}

// Solves (t - across)² + (t - down)² = resistance², unless one neighbor is too late to matter.
fn crossing_time(across: F64, down: F64, resistance: F64) -> F64 {
  gap = (across - down).abs()
  if gap >= resistance { return min(across, down) + resistance }
  (across + down + (2.0 * resistance * resistance - gap * gap).sqrt()) / 2.0
}

fn Front.expect_at(edit self, pixel: Int, time: F64) {
  if time < @times[pixel] {
    @times[pixel] = time
    @candidates.push(Candidate { time, pixel: Pixel(pixel) }, is_sooner)
  }
}
