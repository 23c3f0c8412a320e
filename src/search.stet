// Searches a run for the steps that touch one value. A search works on a copy and goes in slices,
// so dropping it gives the move up. It keeps no list of steps, however far it looks.
import ./machine { Machine }
import ./timeline { Budget, Timeline }
import ./travel { Location, Source }

// Follows the value that's at `start` at step `from`. By the timeline's step it's at `location`.
pub type Lookahead {
  pub readonly start: Location,
  pub readonly from: Size,
  pub readonly location: Location,
  pub readonly timeline: Timeline,
}

pub fn Lookahead.new(timeline: Timeline, start: Location) -> Lookahead {
  Lookahead { start, from: timeline.now.steps, location: start, timeline }
}

// Goes on until the value is about to be touched or the machine halts. At `from` itself, it passes
// a step that copies or moves the value. Returns false if it needs another slice.
pub fn Lookahead.advance(edit self, budget: Budget) -> Bool {
  for _ in 0..budget {
    fate = travel.fate(@timeline.program.value, @timeline.now, @location)
    if fate is some(touch) and (touch is :ended or @timeline.now.steps > @from) { return true }
    if not @timeline.step_forward() { return true }
    if fate is some(:moved(to)) { @location = to }
  }

  false
}

// A step that puts a value somewhere. `step` is how many steps had been taken before it.
pub data Placement { step: Size, source: Source }

// Looks for the step that put the value at `location`, which is the latest to put one there. Steps
// can only be searched forward, so it takes one stretch between checkpoints at a time, the latest
// first.
pub type Lookback {
  pub readonly location: Location,
  // It stays at the moment that the search began from.
  pub readonly timeline: Timeline,
  pub readonly found: Placement? = none,
  // The machine is on its way through the stretch from `start` to `end`.
  machine: Machine,
  start: Size,
  end: Size,
}

pub fn Lookback.new(timeline: Timeline, location: Location) -> Lookback {
  now = timeline.now
  Lookback { location, timeline, machine: now, start: now.steps, end: now.steps }
}

// Then `found` is the answer, and none means that the value has been there since the start.
pub fn Lookback.is_over(self) -> Bool {
  @machine.steps == @end and (@found is not none or @start == 0)
}

pub fn Lookback.advance(edit self, budget: Budget) {
  for _ in 0..budget {
    if @is_over() { return }
    if @machine.steps == @end {
      @machine = @timeline.checkpoint_before(@start)
      (@start, @end) = (@machine.steps, @start)
    }

    if travel.source(@timeline.program.value, @machine, @location) is some(source) {
      @found = Placement { step: @machine.steps, source }
    }

    @machine.step(@timeline.program.value) catch _ {
      panic("a step that ran before has to run again")
    }
  }
}
