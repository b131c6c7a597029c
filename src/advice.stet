// What to tell the editor when her schedule is short of time for the sealed areas.
import ./scene { Mistake }
import ./schedule { Frame }

// The warning for a schedule that leaves this many open pixels for the final frame.
pub fn rushed(left: Int, frames: Frame) -> Text {
  problem = "sealed areas are rushed, leaving {left}px of the open picture for the final frame"
  "{problem}: {cure(frames)}"
}

// The refusal of one that can't fit the sealed pixels in at all.
pub fn no_time_for(sealed: Int, deadline: Int, frames: Frame) -> Mistake {
  problem = "barriers seal off {sealed}px, but only {deadline}px go before the final frame"
  suggestion = if frames > 1 { " ({cure(frames)})" } else { "" }
  Mistake {
    line: none,
    message: "{problem}: schedule more by then{suggestion}, or add a start behind them",
  }
}

// Suggests the amount that leaves the sealed areas time to go after the open picture.
fn cure(frames: Frame) -> Text {
  require frames > 1

  "try 'at {frames - 1} unprotected'"
}
