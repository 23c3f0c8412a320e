// Searches a run for the steps that touch one value. A search works on a copy and goes in slices,
// so dropping it gives the move up. It keeps no list of steps, however far it looks.
import ./timeline { Budget, Timeline }
import ./travel { Location }

// Follows the value that's at `start` at step `from`. By the timeline's step it's at `location`.
pub type Lookahead {
  pub readonly start: Location,
  pub readonly from: Size,
  pub readonly location: Location,
  pub readonly timeline: Timeline,
}

pub fn Lookahead.new(timeline: Timeline, start: Location) -> Lookahead {
  Lookahead { start, from: timeline.now.steps, location: start, timeline }
}

// Goes on until the value is about to be touched or the machine halts. At `from` itself, it passes
// a step that copies or moves the value. Returns false if it needs another slice.
pub fn Lookahead.advance(edit self, budget: Budget) -> Bool {
  for _ in 0..budget {
    fate = travel.fate(@timeline.program.value, @timeline.now, @location)
    if fate is some(touch) and (touch is :ended or @timeline.now.steps > @from) { return true }
    if not @timeline.step_forward() { return true }
    if fate is some(:moved(to)) { @location = to }
  }

  false
}
