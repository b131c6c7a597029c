// Reads a scene file, which has one instruction on each line. README.md describes them.
import ./grain { Grain, Material }
import ./matte { Matte }
import ./schedule { Frame, max_frames }
import ./shapes { Canvas, Coordinate, Length, Point, Shape, Side, max_coordinate, max_side }

pub data Scene {
  canvas: Canvas,
  frames: Frame,
  grain: Grain,
  starts: List<Mark>,
  barriers: List<Mark>,
  protected: List<ProtectedShape>,  // In the order of their lines.
  goals: List<Goal>,
  mattes: Map<Text, Matte> = Map(),  // The picture for each of `matte_files`, once it's been read.
}

// It covers every pixel that any of its parts does. They're in the order of their lines.
pub data ProtectedShape { name: Text?, parts: List<Mark> }

// Each of these keeps its line's number, for messages.
pub data Mark { line: Int, figure: Figure }
pub data Goal { line: Int, frame: Frame, amount: Amount }

pub type Figure = drawn(Shape) | matte(file: Text)

pub type FourPlaces = Decimal(4)
pub type Percent = FourPlaces where 0 <= it <= 100

pub type Amount =
  | percent(Percent)
  | pixels(schedule.PixelCount)
  | unprotected
  | share(Percent, number: Size)  // All that goes before that protected shape, and this much of it.

// Something that's wrong with a scene. It has no line if it's about the scene as a whole.
pub data Mistake { line: Int?, message: Text }

// Lists each file that the scene names once, in the order of its lines.
pub fn Scene.matte_files(self) -> List<Text> {
  var files = Set<Text>()
  marks = @starts + @barriers + @protected.flat_map(shape => shape.parts)
  for mark in marks.sorted_by(mark => mark.line) {
    if mark.figure is :matte(file) { _ = files.add(file) }
  }

  files.keys()
}

// Whether all of each shape's lines come before any of the next shapes'.
pub spec fn is_in_line_order(shapes: [ProtectedShape]) -> Bool {
  every number, later in shapes {
    every earlier in shapes[..number] {
      earlier.parts.all(first => later.parts.all(second => first.line < second.line))
    }
  }
}

pub fn parse(text: Str) -> Scene {
  claim if succeeds { is_in_line_order(result.protected) }

  var canvas: Canvas? = none, frames: Frame? = none, seed: u64? = none
  var material: Material? = none, grain_size: Length? = none
  var starts = List<Mark>(), barriers = List<Mark>(), goals = List<Goal>()
  var protected = List<ProtectedShape>()
  var numbers = Map<Text, Size>()  // Where each named shape is in `protected`.
  var shares = List<NamedShare>()
  for index, line in text.trim_prefix("\u{feff}").lines() {
    invariant is_in_line_order(protected)
    invariant every shape in protected { shape.parts.all(mark => mark.line <= index) }

    uncommented = line.cut('#').0
    var words = Words { line: index + 1, text: uncommented, list: uncommented.words().list() }
    instruction = words.next() else continue
    match instruction {
      "size" if canvas is none => canvas = Canvas {
        width: Side(words.number("a width", 1, max_side)),
        height: Side(words.number("a height", 1, max_side)),
      }
      "frames" if frames is none => frames = words.frame("a number of frames")
      "grain" if material is none => {
        material = words.material()
        if not words.is_done() { grain_size = words.length("the grain's size") }
      }
      "seed" if seed is none => seed = u64(words.number("a seed", 0, Int.max_value()))
      "size" | "frames" | "grain" | "seed" => fail words.mistake("{instruction} is given twice")
      "start" => starts.push(words.mark())
      "barrier" => barriers.push(words.mark())
      "protect" => {
        name = words.label()
        next = protected.size
        number = if name is some(given) { numbers.get_or_insert(given, next) } else { next }
        if number == next { protected.push(ProtectedShape { name, parts: [] }) }
        if name is some(given) and number < protected.size - 1 { fail words.returns_to(given) }
        protected[number].parts.push(words.mark())
      }
      "at" => {
        goal = Goal { line: words.line, frame: words.frame("a frame"), amount: words.amount() }
        if words.skip("of") {
          :percent(percent) =
            goal.amount else fail words.mistake("only a percentage may come before 'of'")
          name = words.next() else fail words.expected("a protected shape's name")
          shares.push(NamedShare { index: goals.size, percent, name })
        }

        goals.push(goal)
      }
      else => fail words.expected("size, frames, grain, seed, start, barrier, protect or at")
    }

    if words.next() is not none { fail words.expected("the end of the line") }
  }

  for share in shares {
    edit goal = goals[share.index]
    number = numbers.get(share.name)
      else fail Mistake { line: goal.line, message: "no protected shape is named '{share.name}'" }
    goal.amount = :share(share.percent, number)
  }

  size = canvas else fail missing("size")
  if starts.is_empty() { fail missing("start") }
  Scene {
    canvas: size,
    frames: frames else fail missing("frames"),
    grain: Grain {
      material: material else :paper,
      size: grain_size else max(size.width, size.height).ceil_div(grains_across),
      seed: seed else 0,
    },
    starts,
    barriers,
    protected,
    goals,
  }
}

// The amount of the goal at `index`. Its name is looked up last, since its shape may come after it.
data NamedShare { index: Size, percent: Percent, name: Text }

// By default, this many grains fit along the picture's longer side.
const grains_across = 8

fn missing(instruction: Str) -> Mistake {
  Mistake { line: none, message: "the scene needs a '{instruction}' line" }
}

// The words of one line, of which `taken` have been asked for.
type Words { line: Int, text: Str, list: List<Str>, taken: Size = 0 }

fn Words.next(edit self) -> Text? {
  @taken += 1
  @list.get(@taken - 1)
}

// Takes the next word only if it's this one.
fn Words.skip(edit self, word: Str) -> Bool {
  is_next = @list.get(@taken) == word
  if is_next { @taken += 1 }
  is_next
}

// Takes the rest of the line, with the spaces between its words as they are.
fn Words.rest(edit self, what: Str) -> Text {
  var rest = @text
  for word in @list[..@taken] { rest = rest.trim_start()[word.size..] }
  if @next() is none { fail @expected(what) }
  @taken = @list.size
  rest.trim()
}

fn Words.is_done(self) -> Bool { @taken >= @list.size }
fn Words.mistake(self, message: Str) -> Mistake { Mistake { line: @line, message } }

fn Words.returns_to(self, name: Str) -> Mistake {
  @mistake("another shape comes between the parts of '{name}': put the lines of '{name}' together")
}

// Complains about the word that was taken last.
fn Words.expected(self, what: Str) -> Mistake {
  word = @list.get(@taken - 1) else return @mistake("expected {what}, but the line ended")
  @mistake("expected {what}, but found '{word}'")
}

fn Words.number(edit self, what: Str, low: Int, high: Int) -> Int {
  claim if succeeds { low <= result <= high }

  if @next()?.to_int() is some(number) and low <= number <= high { return number }
  fail @expected("{what} (a whole number from {low} to {high})")
}

fn Words.frame(edit self, what: Str) -> Frame { @number(what, 1, max_frames) }
fn Words.length(edit self, what: Str) -> Length { @number(what, 1, max_coordinate) }

fn Words.coordinate(edit self, what: Str) -> Coordinate {
  @number(what, -max_coordinate, max_coordinate)
}

fn Words.point(edit self) -> Point { Point { x: @coordinate("an x"), y: @coordinate("a y") } }

// Reads points to the end of the line.
fn Words.points(edit self, at_least: Int) -> List<Point> {
  var points = List<Point>()
  while points.size < at_least or not @is_done() { points.push(@point()) }
  points
}

fn Words.material(edit self) -> Material {
  if @next() is some(name) and Material.from_name(name) is some(material) { return material }
  fail @expected("a grain ({Material.all.map(material => material.name).join(", ")})")
}

// Reads a name and its colon, if the next word ends in one.
fn Words.label(edit self) -> Text? {
  name: Text = try @list.get(@taken)?.strip_suffix(":")
  @taken += 1
  if not is_name(name) {
    fail @expected("a name (a letter from a to z, then any such letters, digits and hyphens)")
  }

  name
}

fn is_name(word: Str) -> Bool {
  word.get(0) is some('a'..='z') and word.bytes.all(byte => byte is 'a'..='z' | '0'..='9' | '-')
}

fn Words.mark(edit self) -> Mark { Mark { line: @line, figure: @figure() } }

fn Words.figure(edit self) -> Figure {
  if @skip("matte") { :matte(@rest("a picture's file")) } else { :drawn(@shape()) }
}

fn Words.shape(edit self) -> Shape {
  match @next() {
    some("point") => :rectangle(@point(), 1, 1)
    some("rectangle") => :rectangle(@point(), @length("a width"), @length("a height"))
    some("circle") => {
      (center, radius) = (@point(), @length("a radius"))
      :ellipse(center, radius, radius)
    }
    some("ellipse") => :ellipse(@point(), @length("a radius across"), @length("a radius down"))
    some("ring") => :ring(@point(), @length("a radius"), @length("a width"))
    some("line") => {
      width = @length("a width")
      :line(@points(2), width)
    }
    some("polygon") => :polygon(@points(3))
    else => fail @expected("point, rectangle, circle, ellipse, ring, line, polygon or matte")
  }
}

fn Words.amount(edit self) -> Amount {
  if @next() is some(word) and parse_amount(word) is some(amount) { return amount }
  fail @expected("0% to 100% with up to 4 decimals, a count such as 5000px, or unprotected")
}

fn parse_amount(word: Str) -> Amount? {
  if word == "unprotected" { return :unprotected }
  if word.strip_suffix("%") is some(number) {
    return :percent(try Percent.of(try FourPlaces.read(number)))
  }

  count = try (try word.strip_suffix("px")).to_int()
  :pixels(try schedule.PixelCount.of(count))
}
