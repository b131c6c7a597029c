// Reads a scene file, which has one instruction on each line. README.md describes them.
import ./grain { Grain, Material }
import ./matte { Matte }
import ./schedule { Frame, max_frames }
import ./shapes { Canvas, Coordinate, Length, Point, Shape, Side, max_coordinate, max_side }

pub data Scene {
  canvas: Canvas,
  frames: Frame,
  grain: Grain,
  starts: List<Mark>,
  barriers: List<Mark>,
  protected: List<ProtectedShape>,  // In the order of their lines.
  goals: List<Goal>,
  mattes: Map<Text, Matte> = Map(),  // The picture for each of `matte_files`, once it's been read.
}

// It covers every pixel that any of its parts does. They're in the order of their lines.
pub data ProtectedShape { name: Text?, parts: List<Mark> }

// Each of these keeps its line's number, for messages.
pub data Mark { line: Int, figure: Figure }
pub data Goal { line: Int, frame: Frame, amount: Amount }

pub type Figure = drawn(Shape) | matte(file: Text)

pub type FourPlaces = Decimal(4)
pub type Percent = FourPlaces where 0 <= it <= 100

pub type Amount =
  | percent(Percent)
  | pixels(schedule.PixelCount)
  | unprotected
  | share(Percent, number: Size)  // All that goes before that protected shape, and this much of it.

// Something that's wrong with a scene. It has no line if it's about the scene as a whole.
pub data Mistake { line: Int?, message: Text }

// Lists each file that the scene names once, in the order of its lines.
pub fn Scene.matte_files(self) -> List<Text> {
  var files = Set<Text>()
  marks = @starts + @barriers + @protected.flat_map(shape => shape.parts)
  for mark in marks.sorted_by(mark => mark.line) {
    if mark.figure is :matte(file) { _ = files.add(file) }
  }

  files.keys()
}

// Whether all of each shape's lines come before any of the next shapes'.
pub spec fn is_in_line_order(shapes: [ProtectedShape]) -> Bool {
  every number, later in shapes {
    every earlier in shapes[..number] {
      earlier.parts.all(first => later.parts.all(second => first.line < second.line))
    }
  }
}

pub fn parse(text: Str) -> Scene {
  claim if succeeds { is_in_line_order(result.protected) }

  var draft = Draft {}
  for index, line in text.trim_prefix("\u{feff}").lines() {
    invariant is_in_line_order(draft.protected.shapes)
    invariant every shape in draft.protected.shapes { shape.parts.all(mark => mark.line <= index) }

    uncommented = line.cut('#').0
    var words = Words { line: index + 1, text: uncommented, list: uncommented.words().list() }
    instruction = words.next() else continue
    draft.read(instruction, edit words)
    if words.next() is not none { fail words.expected("the end of the line") }
  }

  draft.finish()
}

// What the lines so far have said.
type Draft {
  canvas: Canvas? = none,
  frames: Frame? = none,
  material: Material? = none,
  grain_size: Length? = none,
  seed: u64? = none,
  starts: List<Mark> = [],
  barriers: List<Mark> = [],
  protected: Roster = Roster {},
  goals: List<WrittenGoal> = [],
}

// Reads what follows an instruction on its line.
fn Draft.read(edit self, instruction: Str, edit words: Words) {
  match instruction {
    "size" if @canvas is none => @canvas = words.canvas()
    "frames" if @frames is none => @frames = words.frame("a number of frames")
    "grain" if @material is none => {
      @material = words.material()
      if not words.is_done() { @grain_size = words.length("the grain's size") }
    }
    "seed" if @seed is none => @seed = u64(words.number("a seed", 0, Int.max_value()))
    "size" | "frames" | "grain" | "seed" => fail words.mistake("{instruction} is given twice")
    "start" => @starts.push(words.mark())
    "barrier" => @barriers.push(words.mark())
    "protect" => {
      name = words.label()
      if name is some(given) and @protected.has_moved_on_from(given) {
        fail words.returns_to(given)
      }

      @protected.add(name, words.mark())
    }
    "at" => @goals.push(words.goal())
    else => fail words.expected("size, frames, grain, seed, start, barrier, protect or at")
  }
}

fn Draft.finish(take self) -> Scene {
  goals = @goals.map(goal => goal.resolve(@protected))
  canvas = @canvas else fail missing("size")
  if @starts.is_empty() { fail missing("start") }
  Scene {
    canvas,
    frames: @frames else fail missing("frames"),
    grain: Grain {
      material: @material else :paper,
      size: @grain_size else max(canvas.width, canvas.height).ceil_div(grains_across),
      seed: @seed else 0,
    },
    starts: @starts,
    barriers: @barriers,
    protected: @protected.shapes,
    goals,
  }
}

// The protected shapes so far. `numbers` says where each named one is among them.
type Roster { shapes: List<ProtectedShape> = [], numbers: Map<Text, Size> = Map() }

fn Roster.ends_with(self, name: Str) -> Bool { @numbers.get(name) == @shapes.size - 1 }

// Whether another shape has come after the one with this name.
fn Roster.has_moved_on_from(self, name: Str) -> Bool { @numbers.has(name) and not @ends_with(name) }

// Adds a part to the last shape if that has this name, and otherwise begins a new shape.
fn Roster.add(edit self, take name: Text?, take mark: Mark) {
  if name is some(given) and @ends_with(given) {
    @shapes[@shapes.size - 1].parts.push(mark)
    return
  }

  if name is some(given) { @numbers[given] = @shapes.size }
  @shapes.push(ProtectedShape { name, parts: [mark] })
}

// An `at` line. A name is only looked up at the end, since its shape may be on a later line.
data WrittenGoal { line: Int, frame: Frame, amount: WrittenAmount }
type WrittenAmount = plain(Amount) | share(Percent, name: Text)

fn WrittenGoal.resolve(self, protected: Roster) -> Goal {
  amount: Amount = match @amount {
    :plain(plain) => plain
    :share(percent, name) => {
      number = protected.numbers.get(name)
        else fail Mistake { line: @line, message: "no protected shape is named '{name}'" }
      :share(percent, number)
    }
  }

  Goal { line: @line, frame: @frame, amount }
}

// By default, this many grains fit along the picture's longer side.
const grains_across = 8

fn missing(instruction: Str) -> Mistake {
  Mistake { line: none, message: "the scene needs a '{instruction}' line" }
}

// The words of one line, of which `taken` have been asked for.
type Words { line: Int, text: Str, list: List<Str>, taken: Size = 0 }

fn Words.next(edit self) -> Text? {
  @taken += 1
  @list.get(@taken - 1)
}

// Takes the next word only if it's this one.
fn Words.skip(edit self, word: Str) -> Bool {
  is_next = @list.get(@taken) == word
  if is_next { @taken += 1 }
  is_next
}

// Takes the rest of the line, with the spaces between its words as they are.
fn Words.rest(edit self, what: Str) -> Text {
  var rest = @text
  for word in @list[..@taken] { rest = rest.trim_start()[word.size..] }
  if @next() is none { fail @expected(what) }
  @taken = @list.size
  rest.trim()
}

fn Words.is_done(self) -> Bool { @taken >= @list.size }
fn Words.mistake(self, message: Str) -> Mistake { Mistake { line: @line, message } }

fn Words.returns_to(self, name: Str) -> Mistake {
  @mistake("another shape comes between the parts of '{name}': put the lines of '{name}' together")
}

// Complains about the word that was taken last.
fn Words.expected(self, what: Str) -> Mistake {
  word = @list.get(@taken - 1) else return @mistake("expected {what}, but the line ended")
  @mistake("expected {what}, but found '{word}'")
}

fn Words.number(edit self, what: Str, low: Int, high: Int) -> Int {
  claim if succeeds { low <= result <= high }

  if @next()?.to_int() is some(number) and low <= number <= high { return number }
  fail @expected("{what} (a whole number from {low} to {high})")
}

fn Words.frame(edit self, what: Str) -> Frame { @number(what, 1, max_frames) }
fn Words.length(edit self, what: Str) -> Length { @number(what, 1, max_coordinate) }

fn Words.coordinate(edit self, what: Str) -> Coordinate {
  @number(what, -max_coordinate, max_coordinate)
}

fn Words.canvas(edit self) -> Canvas {
  Canvas {
    width: Side(@number("a width", 1, max_side)),
    height: Side(@number("a height", 1, max_side)),
  }
}

fn Words.point(edit self) -> Point { Point { x: @coordinate("an x"), y: @coordinate("a y") } }

// Reads points to the end of the line.
fn Words.points(edit self, at_least: Int) -> List<Point> {
  var points = List<Point>()
  while points.size < at_least or not @is_done() { points.push(@point()) }
  points
}

fn Words.material(edit self) -> Material {
  if @next() is some(name) and Material.from_name(name) is some(material) { return material }
  fail @expected("a grain ({Material.all.map(material => material.name).join(", ")})")
}

// Reads a name and its colon, if the next word ends in one.
fn Words.label(edit self) -> Text? {
  name: Text = try @list.get(@taken)?.strip_suffix(":")
  @taken += 1
  if not is_name(name) {
    fail @expected("a name (a letter from a to z, then any such letters, digits and hyphens)")
  }

  name
}

fn is_name(word: Str) -> Bool {
  word.get(0) is some('a'..='z') and word.bytes.all(byte => byte is 'a'..='z' | '0'..='9' | '-')
}

fn Words.mark(edit self) -> Mark { Mark { line: @line, figure: @figure() } }

fn Words.figure(edit self) -> Figure {
  if @skip("matte") { :matte(@rest("a picture's file")) } else { :drawn(@shape()) }
}

fn Words.shape(edit self) -> Shape {
  match @next() {
    some("point") => :rectangle(@point(), 1, 1)
    some("rectangle") => :rectangle(@point(), @length("a width"), @length("a height"))
    some("circle") => {
      (center, radius) = (@point(), @length("a radius"))
      :ellipse(center, radius, radius)
    }
    some("ellipse") => :ellipse(@point(), @length("a radius across"), @length("a radius down"))
    some("ring") => :ring(@point(), @length("a radius"), @length("a width"))
    some("line") => {
      width = @length("a width")
      :line(@points(2), width)
    }
    some("polygon") => :polygon(@points(3))
    else => fail @expected("point, rectangle, circle, ellipse, ring, line, polygon or matte")
  }
}

fn Words.goal(edit self) -> WrittenGoal {
  WrittenGoal { line: @line, frame: @frame("a frame"), amount: @amount() }
}

fn Words.amount(edit self) -> WrittenAmount {
  amount = @plain_amount()
  if not @skip("of") { return :plain(amount) }
  :percent(percent) = amount else fail @mistake("only a percentage may come before 'of'")
  :share(percent, @next() else fail @expected("a protected shape's name"))
}

fn Words.plain_amount(edit self) -> Amount {
  if @next() is some(word) and parse_amount(word) is some(amount) { return amount }
  fail @expected("0% to 100% with up to 4 decimals, a count such as 5000px, or unprotected")
}

fn parse_amount(word: Str) -> Amount? {
  if word == "unprotected" { return :unprotected }
  if word.strip_suffix("%") is some(number) {
    return :percent(try Percent.of(try FourPlaces.read(number)))
  }

  count = try (try word.strip_suffix("px")).to_int()
  :pixels(try schedule.PixelCount.of(count))
}
