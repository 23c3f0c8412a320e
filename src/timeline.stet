// Moves a machine through time. To go back, it restores a checkpoint and replays the steps after
// that. Checkpoints thin out with age, so a run of n steps keeps only about log n of them.
import ./condition { max_parts }
import ./machine { Machine, Value, is_made_between, out_of_time }
import ./meaning { can_step }
import ./program { Program }
import ./stops { Stops }

part proofs/timeline

// The steps between two recent checkpoints. Stepping back seldom replays more.
pub type Spacing = Int where 1 <= it <= 1 << 20

// A checkpoint is dropped once it's this many times older than the gap that it would leave.
const checkpoint_life = 16

// The state that a machine is in after it has gone straight forward for this many steps. It's none
// if the machine halts before that.
pub spec fn state_after(program: Program, steps: Int) -> Machine? {
  require program.is_valid()
  claim if result is some(state) { state.fits(program) }

  if steps <= 0 {
    first_state(program)
  } else {
    next_state(program, try state_after(program, steps - 1))
  }
}

// These two are only for the claims. To a proof, an optional result is none if the call panics.
pub fn first_state(program: Program) -> Machine? {
  proved require program.is_valid()

  Machine.new(program)
}

pub fn next_state(program: Program, machine: Machine) -> Machine? {
  proved require machine.fits(program)

  var next = copy machine
  next.step(program) catch _ { return none }
  next
}

pub type Timeline {
  pub readonly program: Frozen<Program>,
  pub readonly now: Machine,
  pub readonly spacing: Spacing,
  // Earlier states, the oldest first. They only save time, and any of them can be dropped.
  checkpoints: List<Frozen<Machine>> = [],
}
  claim @now.fits(@program.value)
  // However the user came to this step, the whole machine is as it was the first time.
  claim state_after(@program.value, @now.steps) == @now
  claim every checkpoint in @checkpoints {
    state_after(@program.value, checkpoint.steps) == checkpoint.value
  }
  // However long the run, it keeps only this many copies of the machine.
  claim @checkpoints.size <= 456
  claim are_thinned(@checkpoints, @spacing, @now.steps)

pub fn Timeline.new(take program: Program, spacing: Spacing = 4096) -> Timeline {
  proved require program.is_valid()

  now = Machine.new(program)
  Timeline { program: Frozen.of(program), now, spacing }
}

// Returns false, and changes nothing, if the program has finished or would fault.
pub fn Timeline.step_forward(edit self) -> Bool {
  claim never panics except [out_of_time]
  claim identical(@program, old @program)
  claim if result { @now.steps == old @now.steps + 1 } else { @now == old @now }
  claim result == (state_after(@program.value, old @now.steps + 1) is not none)
  claim result == can_step(@program.value, old @now)
  claim Machine.step.calls.size <= 1

  @now.step(@program.value) catch _ { return false }
  if @now.steps % @spacing == 0 {
    @checkpoints.retain(
      old_state => is_worth_keeping(old_state.steps / @spacing, @now.steps / @spacing)
    )
    @checkpoints.push(Frozen.of(@now))
    proof few_are_kept(@checkpoints, @spacing, @now.steps)
  }

  true
}

// Both are counted in spacings. Like the marks on a ruler, a rounder number is seen from further
// away.
fn is_worth_keeping(mark: Size, now: Size) -> Bool {
  claim if mark > 0 and mark == now { result } by bits

  (now - mark) / checkpoint_life < (mark & -mark)
}

// A move is made in slices of at most this many steps, so that the screen stays alive.
pub type Budget = Int where 1 <= it <= 200_000

// A slice of a run also ends once it has worked out this many parts of conditions.
fn max_work(budget: Budget) -> Size { 5 * budget }

// The claims' own figure for `max_work`, kept apart so that changing one breaks a proof. A slice
// finishes the condition that takes it there, so it may go over by as much as `max_parts`.
pub spec fn claimed_work(budget: Int) -> Int { 5 * budget }

// Going to a step may have any number of steps to replay. That's done on a copy of the timeline,
// which waits here between slices, so dropping it gives the move up.
pub type Replay {
  timeline: Timeline?,
  // How many steps a run backward searches at once. It only affects speed.
  span: Budget = 200_000,
}

pub fn Replay.new() -> Replay { Replay { timeline: none } }

pub spec fn Replay.is_of(self, program: Frozen<Program>) -> Bool {
  @timeline is not some(partway) or identical(partway.program, program)
}

// It's at most this far from arriving.
pub spec fn Replay.steps_to(self, step: Int) -> Int {
  if @timeline is some(partway) and partway.now.steps <= step {
    step - partway.now.steps
  } else {
    step + 1
  }
}

// A run backward from `end` hasn't moved, but it has got nearer to searching, or will search less.
pub spec fn Replay.has_progressed(
  self,
  before: Replay,
  end: Int,
  budget: Int,
  earliest: Int,
) -> Bool {
  start = max(end - min(@span, budget), earliest)
  @span < before.span or (@span == before.span and 0 < @steps_to(start) < before.steps_to(start))
}

// Returns false, and stays where it is, if the replay needs another slice.
pub fn Timeline.go_to(edit self, step: Size, edit replay: Replay, budget: Budget) -> Bool {
  proved require step <= @now.steps or state_after(@program.value, step) is not none
  proved require replay.is_of(@program)
  claim terminates
  claim never panics except [out_of_time]
  claim Machine.step.calls.size <= budget
  claim identical(@program, old @program) and replay.is_of(@program)
  claim if result {
    @now.steps == step
  } else {
    identical(self, old self) and 0 < replay.steps_to(step) < (old replay).steps_to(step)
  }

  var partway = replay.timeline.take() else self
  if partway.now.steps > step { partway.rewind(step) }
  reach = min(step, partway.now.steps + budget)
  proof passes_every_step(@program.value, reach, max(step, @now.steps))
  partway.replay_to(reach)
  if reach < step {
    replay.timeline = partway
    return false
  }

  self = partway
  true
}

// Restores the latest checkpoint that isn't after `step`.
pub fn Timeline.rewind(edit self, step: Size) {
  claim never panics
  claim Machine.step never called
  claim identical(@program, old @program) and @now.steps <= step

  @checkpoints.retain(checkpoint => checkpoint.steps <= step)
  @now = if @checkpoints.last() is some(latest) {
    latest.value
  } else {
    Machine.new(@program.value)
  }
}

// The latest state before `step` that's at hand with no replay.
pub fn Timeline.checkpoint_before(self, step: Size) -> Machine {
  proved require step > 0
  claim never panics
  claim result.steps < step and state_after(@program.value, result.steps) == result

  if @checkpoints.last_where(checkpoint => checkpoint.steps < step) is some(latest) {
    latest.value
  } else {
    Machine.new(@program.value)
  }
}

fn Timeline.replay_to(edit self, step: Size) {
  proved require 0 <= step - @now.steps <= 200_000 and state_after(@program.value, step) is not none
  claim terminates
  claim never panics except [out_of_time]
  claim Machine.step.calls.size <= step - old @now.steps
  claim identical(@program, old @program) and @now.steps == step

  while @now.steps < step {
    invariant Machine.step.calls.size <= @now.steps - old @now.steps

    proof passes_every_step(@program.value, @now.steps + 1, step)
    if not @step_forward() { panic("a step that ran before has to run again") }
  }
}

// `unfinished` asks for another slice, and `at_edge` means that the run has reached the start, the
// end, a fault or the far side of the call that it's running over.
pub type Outcome = stopped | at_edge | unfinished

// Both directions are claimed to stop at exactly these steps.
pub spec fn is_stop(program: Program, stops: Stops, step: Int) -> Bool {
  require program.is_valid()

  state_after(program, step) is some(state)
    and (stops.is_watching(program, state) or stops.is_breaking(state))
}

// There's no frame at this depth at this step.
pub spec fn is_closed(program: Program, depth: Int, step: Int) -> Bool {
  require program.is_valid()

  state_after(program, step) is some(state) and state.frames.size <= depth
}

// Goes to the next moment that's a stop, if that's within one slice. It goes no further than the
// return of the frame at `depth`. The first frame, at 0, is never closed.
pub fn Timeline.run_forward(edit self, stops: Stops, budget: Budget, depth: Size = 0) -> Outcome {
  proved require stops.fits(@program.value)
  claim terminates
  claim never panics except [out_of_time, "deep recursion"]
  claim Machine.step.calls.size <= budget
  claim if succeeds {
    condition.evaluate.calls.size <= claimed_work(budget) + max_parts
  }

  claim identical(@program, old @program) and 0 <= @now.steps - old @now.steps <= budget
  claim every step in (old @now.steps + 1)..@now.steps { not is_stop(@program.value, stops, step) }
  claim (result is :stopped)
    == (@now.steps > old @now.steps and is_stop(@program.value, stops, @now.steps))
  claim every step in (old @now.steps + 1)..@now.steps {
    not is_closed(@program.value, depth, step)
  }

  claim if @now.steps > old @now.steps and @now.frames.size <= depth {
    result is not :unfinished
  } else if result is :at_edge {
    state_after(@program.value, @now.steps + 1) is none and not can_step(@program.value, @now)
  }

  // Only the conditions that it really meets make a slice shorter.
  claim if result is :unfinished {
    @now.steps == old @now.steps + budget
      or (@now.steps > old @now.steps and condition.evaluate.calls.size >= claimed_work(budget))
  }

  var work: Size = 0
  for taken in 0..budget {
    // Each turn takes one step.
    invariant identical(@program, old @program) and @now.steps == old @now.steps + taken
    invariant Machine.step.calls.size <= taken
    invariant condition.evaluate.calls.size == work < max_work(budget)

    // None of the moments so far was a stop, or came after the return.
    invariant every step in (old @now.steps + 1)..=@now.steps {
      not is_stop(@program.value, stops, step) and not is_closed(@program.value, depth, step)
    }

    if not @step_forward() { return :at_edge }
    if stops.reason(@program.value, @now, edit work) is not none { return :stopped }
    if @now.frames.size <= depth { return :at_edge }
    if work >= max_work(budget) { break }
  }

  :unfinished
}

// Goes to the last earlier moment that's a stop, if that's within one slice. The steps before now
// can only be searched forward, so a search that's cut short can't tell which stop is the last.
// Then the run stays where it is, and the next slice tries fewer steps. It goes no further back
// than step `earliest`.
pub fn Timeline.run_backward(
  edit self,
  stops: Stops,
  edit replay: Replay,
  budget: Budget,
  earliest: Size = 0,
) -> Outcome {
  proved require stops.fits(@program.value) and replay.is_of(@program)
  claim terminates
  claim never panics except [out_of_time, "deep recursion"]
  claim Machine.step.calls.size <= 3 * budget
  claim if succeeds {
    condition.evaluate.calls.size <= claimed_work(budget) + max_parts
  }

  claim replay.is_of(@program)
  claim identical(@program, old @program) and 0 <= old @now.steps - @now.steps <= budget
  claim every step in (@now.steps + 1)..(old @now.steps) {
    not is_stop(@program.value, stops, step)
  }

  claim (result is :stopped)
    == (@now.steps < old @now.steps and is_stop(@program.value, stops, @now.steps))
  claim @now.steps >= min(old @now.steps, earliest)
  claim if result is not :stopped { (result is :at_edge) == (@now.steps <= earliest) }
  spec span = min(old replay.span, budget)
  claim if result is :unfinished and @now.steps != old @now.steps - span {
    @now.steps == old @now.steps and replay.has_progressed(old replay, @now.steps, budget, earliest)
  }

  // Only the conditions that it really meets make the next slice shorter.
  claim replay.span >= span or condition.evaluate.calls.size >= claimed_work(budget)

  end = @now.steps
  if end <= earliest { return :at_edge }
  start = max(end - min(replay.span, budget), earliest)
  if not @go_to(start, edit replay, budget) { return :unfinished }
  search = @search_before(end, stops, budget)
  if search.reach < end {
    replay.span = min(search.reach - start, end - search.reach)
    @replay_to(end)
    return :unfinished
  }

  if search.work < max_work(budget) / 2 { replay.span = min(2 * replay.span, budget) }
  if search.last_stop is some(stop) {
    @replay_to(stop)
    return :stopped
  }

  if start == earliest { :at_edge } else { :unfinished }
}

// What was found in the moments before step `reach`.
type Search { last_stop: Size?, reach: Size, work: Size }

// Looks at each moment from now until just before `end`, or until it has done a slice's work.
fn Timeline.search_before(self, end: Size, stops: Stops, budget: Budget) -> Search {
  proved require stops.fits(@program.value)
  proved require @now.steps <= end and state_after(@program.value, end) is not none
  claim terminates
  claim never panics except [out_of_time, "deep recursion"]
  claim Machine.step.calls.size <= end - @now.steps
  claim if succeeds {
    condition.evaluate.calls.size <= claimed_work(budget) + max_parts
  }

  claim result.reach == end
    or (@now.steps < result.reach < end and condition.evaluate.calls.size >= claimed_work(budget))
  claim @is_last_stop(result.last_stop, result.reach, stops)

  var ahead = copy @now, latest: Size? = none, work: Size = 0
  while ahead.steps < end and work < max_work(budget) {
    invariant @now.steps <= ahead.steps <= end and state_after(@program.value, ahead.steps) == ahead
    invariant @is_last_stop(latest, ahead.steps, stops)
    invariant Machine.step.calls.size <= ahead.steps - @now.steps
    invariant condition.evaluate.calls.size == work <= max_work(budget) + max_parts
    invariant ahead.steps > @now.steps or work == 0

    if stops.reason(@program.value, ahead, edit work) is not none { latest = ahead.steps }
    proof passes_every_step(@program.value, ahead.steps + 1, end)
    ahead.step(@program.value) catch _ { panic("a step that ran before has to run again") }
  }

  Search { last_stop: latest, reach: ahead.steps, work }
}

spec fn Timeline.is_last_stop(self, found: Size?, end: Int, stops: Stops) -> Bool {
  (found is not some(stop) or (@now.steps <= stop < end and is_stop(@program.value, stops, stop)))
    and every step in (if found is some(last) { last + 1 } else { @now.steps })..end {
      not is_stop(@program.value, stops, step)
    }
}
