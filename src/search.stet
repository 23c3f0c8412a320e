// Searches a run for the steps that touch one value. A search works on a copy and goes in slices,
// so dropping it gives the move up. It keeps no list of steps, however far it looks.
import ./machine { Machine, Value, out_of_time }
import ./meaning { can_step }
import ./program { Program }
import ./timeline { Budget, Timeline, counts_its_steps, passes_every_step, state_after }
import ./travel { Fate, Location, Source, value_at }

part proofs/search

// What this step of the run does to the value at `location`. One that can't be taken does nothing.
pub spec fn fate_at(program: Program, step: Int, location: Location) -> Fate? {
  require program.is_valid()

  state = try state_after(program, step)
  if can_step(program, state) { travel.fate(program, state, location) } else { none }
}

// The value that's at `start` at step `from` is at `location` at the later step `to`. The first
// step may copy or move it, and no other touches it.
pub spec fn reaches(
  program: Program,
  start: Location,
  from: Int,
  location: Location,
  to: Int,
) -> Bool {
  require program.is_valid()

  from < to
    and (state_after(program, from) is some(first) and can_step(program, first))
    and match fate_at(program, from, start) {
      none | some(:copied(_)) => location == start
      some(:moved(next)) => location == next
      some(:ended) => false
    }
    and every step in (from + 1)..to { fate_at(program, step, location) is none }
}

// Follows the value that's at `start` at step `from`. By the timeline's step it's at `location`.
pub type Lookahead {
  pub readonly start: Location,
  pub readonly from: Size,
  pub readonly location: Location,
  pub readonly timeline: Timeline,
}
  claim (@timeline.now.steps == @from and @location == @start)
    or reaches(@timeline.program.value, @start, @from, @location, @timeline.now.steps)
  claim state_after(@timeline.program.value, @from) is some(first)
    and value_at(first, @start) is some(value)
    and value_at(@timeline.now, @location) == value

pub fn Lookahead.new(timeline: Timeline, start: Location) -> Lookahead {
  proved require value_at(timeline.now, start) is not none

  Lookahead { start, from: timeline.now.steps, location: start, timeline }
}

pub fn Lookahead.began_at(self, location: Location, step: Size) -> Bool {
  @start == location and @from == step
}

// Goes on until the value is about to be touched or the machine halts. At `from` itself, it passes
// a step that copies or moves the value. Returns false if it needs another slice.
pub fn Lookahead.advance(edit self, budget: Budget) -> Bool {
  spec program = old @timeline.program.value
  claim terminates
  claim never panics except [out_of_time]
  claim Machine.step.calls.size <= budget
  claim identical(@timeline.program, old @timeline.program)
    and @start == old @start
    and @from == old @from
  claim if result {
    not can_step(program, @timeline.now) or match fate_at(program, @timeline.now.steps, @location) {
      some(:ended) => true
      some(_) => @timeline.now.steps > @from
      none => false
    }
  } else {
    @timeline.now.steps == old @timeline.now.steps + budget
  }

  for taken in 0..budget {
    invariant @timeline.now.steps == old @timeline.now.steps + taken
    invariant Machine.step.calls.size <= taken
    invariant (@timeline.now.steps == @from and @location == @start)
      or reaches(program, @start, @from, @location, @timeline.now.steps)
    invariant state_after(program, @from) is some(first)
      and value_at(first, @start) is some(value)
      and value_at(@timeline.now, @location) == value

    proof travel.fate_is_true(program, @timeline.now, @location)
    fate = travel.fate(@timeline.program.value, @timeline.now, @location)
    if fate is some(touch) and (touch is :ended or @timeline.now.steps > @from) { return true }
    if not @timeline.step_forward() { return true }
    if fate is some(:moved(to)) { @location = to }
  }

  false
}

// A step that puts a value somewhere. `step` is how many steps had been taken before it.
pub data Placement { step: Size, source: Source }

// The latest step before `end` that puts a value at `location`.
pub spec fn last_placement(program: Program, location: Location, end: Size) -> Placement? {
  require program.is_valid()
  decreases end

  if end == 0 { return none }
  if state_after(program, end - 1) is some(state)
      and travel.source(program, state, location) is some(source) {
    return Placement { step: end - 1, source }
  }

  last_placement(program, location, end - 1)
}

// Looks for the step that put the value at `location`, which is the latest to put one there. Steps
// can only be searched forward, so it takes one stretch between checkpoints at a time, the latest
// first.
pub type Lookback {
  pub readonly location: Location,
  // It stays at the moment that the search began from.
  pub readonly timeline: Timeline,
  pub readonly found: Placement? = none,
  // The machine is on its way through the stretch from `start` to `end`.
  machine: Machine,
  start: Size,
  end: Size,
}
  claim @start <= @machine.steps <= @end <= @timeline.now.steps
  claim state_after(@timeline.program.value, @machine.steps) == @machine
  // No step after this stretch puts a value there, and `found` is the latest in it so far.
  claim last_placement(@timeline.program.value, @location, @timeline.now.steps)
    == last_placement(@timeline.program.value, @location, @end)
  claim last_placement(@timeline.program.value, @location, @machine.steps)
    == (@found else last_placement(@timeline.program.value, @location, @start))

pub fn Lookback.new(timeline: Timeline, location: Location) -> Lookback {
  now = timeline.now
  Lookback { location, timeline, machine: now, start: now.steps, end: now.steps }
}

pub fn Lookback.began_at(self, location: Location, step: Size) -> Bool {
  @location == location and @timeline.now.steps == step
}

// Then `found` is the answer, and none means that the value has been there since the start.
pub fn Lookback.is_over(self) -> Bool {
  @machine.steps == @end and (@found is not none or @start == 0)
}

// It has at most this many steps left to look at.
pub spec fn Lookback.steps_left(self) -> Int {
  claim 0 <= result <= @timeline.now.steps

  @start + @end - @machine.steps
}

pub fn Lookback.advance(edit self, budget: Budget) {
  claim terminates
  claim never panics except [out_of_time]
  claim Machine.step.calls.size <= budget
  claim identical(@timeline, old @timeline) and @location == old @location
  claim if @is_over() {
    @found == last_placement(@timeline.program.value, @location, @timeline.now.steps)
      and @steps_left() <= (old self).steps_left()
  } else {
    @steps_left() == (old self).steps_left() - budget
  }

  spec program = @timeline.program.value
  for taken in 0..budget {
    invariant identical(@timeline, old @timeline) and @location == old @location
    invariant Machine.step.calls.size <= taken
    invariant @start + @end - @machine.steps == (old self).steps_left() - taken

    if @is_over() { return }
    if @machine.steps == @end {
      @machine = @timeline.checkpoint_before(@start)
      (@start, @end) = (@machine.steps, @start)
    }

    if travel.source(@timeline.program.value, @machine, @location) is some(source) {
      @found = Placement { step: @machine.steps, source }
    }

    proof passes_every_step(program, @machine.steps + 1, @timeline.now.steps)
    @machine.step(@timeline.program.value) catch _ {
      panic("a step that ran before has to run again")
    }
  }
}
