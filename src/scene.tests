const minimal = "size 80 40\nframes 10\nstart point 1 2\n"

fn at(x: Coordinate, y: Coordinate) -> Point { Point { x, y } }

// The message for a scene whose fourth line is this one.
fn complaint(line: Str) -> Text {
  _ = parse(minimal + line) catch mistake {
    expect mistake.line == 4
    return mistake.message
  }

  "accepted"
}

test "a scene needs only a size, frames and a start" {
  expect parse(minimal) == Scene {
    canvas: Canvas { width: 80, height: 40 },
    frames: 10,
    grain: Grain { material: :paper, size: 10, seed: 0 },
    starts: [Mark { line: 3, figure: :drawn(:rectangle(at(1, 2), 1, 1)) }],
    barriers: [],
    protected: [],
    goals: [],
  }

  expect parse("") fails Mistake { line: none, message: "the scene needs a 'size' line" }
  expect parse("size 1 1\nframes 1") fails Mistake { message: "the scene needs a 'start' line", .. }
  expect parse("size 1 1\nstart point 0 0") fails Mistake {
    message: "the scene needs a 'frames' line",
    ..,
  }
}

test "a grain's default size is an eighth of the longer side, rounded up" {
  size = each("81 40", "40 81")
  expect parse("size {size}\nframes 1\nstart point 0 0\ngrain smoke").grain.size == 11
}

test "comments, blank lines and Windows files are read" {
  scene = parse("\u{feff}# A dream\r\n\r\n\tgrain paper 7  # fine\r\nseed 9\r\n{minimal}")
  expect scene.grain == Grain { material: :paper, size: 7, seed: 9 }
}

fn shapes_in(marks: [Mark]) -> List<Shape> {
  marks.map(mark => {
    :drawn(shape) = mark.figure else panic("that's a matte")
    shape
  })
}

test "each shape is read" {
  scene = parse(
    minimal + """
      barrier line 3 0 1 -2 3 4 5
      barrier ring 1 2 3 4
      protect circle 1 2 3
      protect ellipse 1 2 3 4
      protect rectangle 1 2 3 4
      protect polygon 1 2 3 4 5 6
      """
  )
  expect shapes_in(scene.barriers)
    == [:line([at(0, 1), at(-2, 3), at(4, 5)], 3), :ring(at(1, 2), 3, 4)]
  expect shapes_in(scene.protected.flat_map(shape => shape.parts)) == [
    :ellipse(at(1, 2), 3, 3),
    :ellipse(at(1, 2), 3, 4),
    :rectangle(at(1, 2), 3, 4),
    :polygon([at(1, 2), at(3, 4), at(5, 6)]),
  ]
}

test "a matte's file is the rest of the line, up to any comment" {
  opening = each("start matte", " barrier\tmatte", "protect matte", "protect  matte:  matte")
  file = each("face.pgm", "her  face\t2.pgm", "matte", "a: of", "../é/x")
  ending = each("", " \t", "\r\n", "# hers", "  # matte b.pgm")
  expect parse("{minimal}{opening}  {file}{ending}").matte_files() == [file]
  expect complaint(opening + ending) == "expected a picture's file, but the line ended"
}

test "each matte's file is listed once, in the order of the lines" {
  expect parse(minimal + "protect matte c\nbarrier matte b\nstart matte c\nstart matte a")
      .matte_files()
    == ["c", "b", "a"]
  expect parse(minimal + "protect x: matte c\nbarrier matte b\nprotect x: matte a").matte_files()
    == ["c", "b", "a"]
}

test "a protected shape may have a name" {
  name = each("a", "left-eye2", "z--", "circle", "unprotected", "of")
  expect parse(minimal + "protect {name}: point 1 2\nprotect point 1 2").protected
      .map(shape => shape.name)
    == [name, none]
}

test "a badly formed name is refused" {
  name = each("", "Face", "faCe", "2nd", "-a", "a_b", "é", "aé", "a:", "a.b", "`", "a\{")
  expect complaint("protect {name}: point 1 2")
    == "expected a name (a letter from a to z, then any such letters, digits and hyphens), but found '{name}:'"
}

test "a name is one word, and only goes before a protected shape" {
  opening = each("start a:", "barrier a:", "protect her face:", "protect a :", "protect a: b:")
  expect complaint("{opening} point 1 2").starts_with("expected point, rectangle")
}

test "lines that share a name are one shape, and no others are joined" {
  scene = parse(
    minimal + """
      protect point 0 0
      protect a: point 1 2
      protect a: matte a.pgm
      protect b: point 1 2
      protect point 0 0
      protect c: point 3 4
      at 2 5% of a
      at 3 5% of c
      """
  )
  expect scene.protected.map(shape => shape.name) == [none, "a", "b", none, "c"]
  expect scene.protected.map(shape => shape.parts.map(mark => mark.line))
    == [[4], [5, 6], [7], [8], [9]]
  expect scene.goals.map(goal => goal.amount) == [:share(5, 1), :share(5, 4)]
}

table Line | text: Str {
  eyes     | "protect eyes: point 1 2"
  hand     | "protect hand: matte hand.pgm"
  unnamed  | "protect point 1 2"
  other    | "barrier point 3 4"
  blank    | ""
}

test "protect lines keep their order, or the first that returns to a shape is refused" (
  lines: List<Line>,
) {
  text = minimal + lines.map(line => line.text).join("\n")
  protects =
    List.filled_by(lines.size, at => at).filter(at => lines[at] is :eyes | :hand | :unnamed)
  for done, at in protects {
    earlier = protects[..done].map(other => lines[other])
    if lines[at] is not :unnamed and earlier.has(lines[at]) and earlier.last() != lines[at] {
      expect parse(text) fails Mistake { line: at + 4, .. }
      return
    }
  }

  expect parse(text).protected.flat_map(shape => shape.parts.map(mark => mark.line - 4)) == protects
}

test "each kind of amount is read" {
  goals = parse(minimal + "at 2 12.5%\nat 3 700px\nat 4 unprotected").goals
  expect goals.map(goal => goal.frame) == [2, 3, 4]
  expect goals.map(goal => goal.amount) == [:percent(12.5), :pixels(700), :unprotected]
}

test "an amount may name a shape that's before it or after it" {
  goals = parse(
    minimal + """
      at 4 0% of eyes
      protect point 0 0
      protect face: point 1 2
      at 2 5%
      at 3 12.5% of face  # her cheek
      protect eyes: point 3 4
      """
  ).goals
  expect goals.map(goal => goal.amount) == [:share(0, 2), :percent(5), :share(12.5, 1)]
}

test "timing needs a percentage and one known name" {
  expect complaint("at 2 {each("5px", "unprotected")} of face\nprotect face: point 1 2")
    == "only a percentage may come before 'of'"
  expect complaint("at 2 101% of face\nprotect face: point 1 2").ends_with("but found '101%'")
  expect complaint("at 2 5% of") == "expected a protected shape's name, but the line ended"
  expect complaint("at 2 5% of her face") == "expected the end of the line, but found 'face'"
  expect complaint("at 2 5% of Face\nprotect face: point 1 2")
    == "no protected shape is named 'Face'"
}

test "an amount needs a unit, and is never rounded to fit" {
  word = each("5", "101%", "-1%", "1.00001%", "%", "-1px", "1.5px", "99999999999999999999px")
  expect complaint("at 2 {word}").ends_with("or unprotected, but found '{word}'")
}

test "a mistake says what was expected" {
  expect complaint("frames 3") == "frames is given twice"
  expect complaint("at 0 5%") == "expected a frame (a whole number from 1 to 65536), but found '0'"
  expect complaint("start point 1 2 3") == "expected the end of the line, but found '3'"
  expect complaint("protect polygon 1 2 3 4 5")
    == "expected a y (a whole number from -1000000 to 1000000), but the line ended"
  expect complaint("protect face").starts_with("expected point, rectangle")
  expect complaint("grain wood").starts_with("expected a grain")
  expect complaint("melt").starts_with("expected size, frames")
}

test "no line makes the reader panic" (words: List<Text>) {
  opening =
    each("", "at 1", "at 1 5% of", "grain", "start line", "protect ring", "start matte", "protect")
  _ = parse("{minimal}{opening} {words.join(" ")}") catch _ { return }
}
