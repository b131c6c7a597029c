// Tells the editor what her schedule came to, so that she can adjust it.
import ./advice
import ./plan { Plan }
import ./ranking { Zone }
import ./scene { Mark, Scene }

pub fn describe(scene: Scene, plan: Plan) -> Text {
  gone = plan.dissolve.schedule.gone
  var text = "frame    removed       gone\n"
  for frame in 1..gone.size {
    text.add(
      "{padded(frame, 5)} {padded(gone[frame] - gone[frame - 1], 10)} {padded(gone[frame], 10)}\n"
    )
  }

  spans = spans_of_zones(plan)
  if spans.get(:sealed) is some(span) {
    text.add("sealed areas: {span.text()}\n")
    left = plan.unprotected - gone[scene.frames - 1]
    if left > 0 { text.add("{advice.rushed(left, scene.frames)}\n") }
  }

  for number, shape in scene.protected {
    fate = spans.get(:protected(u32(number)))?.text() else "wholly inside later shapes"
    name = if shape.name is some(given) { " {given}" } else { "" }
    text.add("protected shape{name} on {lines_of(shape.parts)}: {fate}\n")
  }

  text
}

fn lines_of(marks: [Mark]) -> Text {
  numbers = marks.map(mark => "{mark.line}").join(", ")
  if marks.size == 1 { "line {numbers}" } else { "lines {numbers}" }
}

fn padded(number: Int, width: Size) -> Text { "{number}".pad_start(width) }

// The frames in which a zone loses its first pixel and its last.
data Span { first: Int, last: Int }

fn Span.text(self) -> Text {
  if @first == @last { "frame {@first}" } else { "frames {@first} to {@last}" }
}

fn spans_of_zones(plan: Plan) -> Map<Zone, Span> {
  gone = plan.dissolve.schedule.gone
  var spans = Map<Zone, Span>()
  for frame in 1..gone.size {
    for pixel in plan.dissolve.ranking.order[gone[frame - 1]..gone[frame]] {
      zone = plan.zones[pixel]
      if zone is :open { continue }
      spans.get_or_insert(zone, Span { first: frame, last: frame }).last = frame
    }
  }

  spans
}

test "the report gives each frame, and when the spared areas go" {
  strip = scene.parse("""
    size 10 1
    frames 4
    start point 0 0
    barrier point 7 0
    protect point 2 0
    protect rectangle 1 0 4 1
    """)
  expect describe(strip, Plan(strip)) == """
    frame    removed       gone
        1          2          2
        2          3          5
        3          2          7
        4          3         10
    sealed areas: frames 2 to 3
    protected shape on line 5: wholly inside later shapes
    protected shape on line 6: frames 3 to 4

    """
}
