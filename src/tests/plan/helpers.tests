// What the tests of whole plans share.
import /src/matte { Matte }
import /src/plan { Plan }
import /src/report
import /src/scene { Scene }
import /src/schedule

// Shows a frame of a scene that's one row high, with a dot for each pixel that's gone.
pub fn shown(plan: Plan, frame: schedule.Frame) -> Text {
  plan.dissolve.mask(frame).map(is_gone => if is_gone { "." } else { "#" }).join("")
}

pub fn strip(lines: Str) -> Plan {
  Plan(scene.parse("size 10 1\nframes 10\nstart point 0 0\n{lines}"))
}

pub type WholePercent = Int where 0 <= it <= 100
pub type Small = Int where 0 <= it <= 7

// A rectangle on a picture that's 9 by 8, which may reach past its edges.
pub data Patch { x: Small, y: Small, width: Small, height: Small }

pub fn Patch.text(self) -> Text { "rectangle {@x} {@y} {@width + 1} {@height + 1}" }

pub fn Patch.covers(self, pixel: Int) -> Bool {
  @x <= pixel % 9 <= @x + @width and @y <= pixel / 9 <= @y + @height
}

// A matte of the patch for the picture that's 9 by 8, at `scale` times that size.
pub fn Patch.matte(self, scale: Int) -> Matte {
  width = 9 * scale
  is_painted =
    List.filled_by(width * 8 * scale, at => @covers(at / width / scale * 9 + at % width / scale))
  Matte { width, height: 8 * scale, is_painted }
}

// `masks` describes the masks, or else what's wrong with the scene, and then there's no report.
pub data Outcome { masks: Text, report: Text? }

pub fn outcome_of(described: Scene) -> Outcome {
  planned = Plan(described) catch mistake {
    return Outcome { masks: "{mistake.line else 0}: {mistake.message}", report: none }
  }

  dissolve = planned.dissolve
  Outcome {
    masks: "{dissolve.ranking.order} {dissolve.schedule.gone} {dissolve.master()}",
    report: report.describe(described, planned),
  }
}
