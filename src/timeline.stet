// Moves a machine through time. To go back, it restores a checkpoint and replays the steps after
// that. Checkpoints thin out with age, so a run of n steps keeps only about log n of them.
import ./machine { Machine, Value, is_made_between, out_of_time }
import ./meaning { can_step }
import ./program { Program }
import ./stops { Stops }

part proofs/timeline

// The steps between two recent checkpoints. Stepping back replays fewer than this.
pub type Spacing = Int where 1 <= it <= 1 << 20

// A checkpoint is dropped once it's this many times older than the gap that it would leave.
const checkpoint_life = 16

// The state that a machine is in after it has gone straight forward for this many steps. It's none
// if the machine halts before that.
pub spec fn state_after(program: Program, steps: Int) -> Machine? {
  require program.is_valid()
  claim if result is some(state) { state.fits(program) }

  if steps <= 0 {
    first_state(program)
  } else {
    next_state(program, try state_after(program, steps - 1))
  }
}

// These two are only for the claims. To a proof, an optional result is none if the call panics.
pub fn first_state(program: Program) -> Machine? {
  proved require program.is_valid()

  Machine.new(program)
}

pub fn next_state(program: Program, machine: Machine) -> Machine? {
  proved require machine.fits(program)

  var next = copy machine
  next.step(program) catch _ { return none }
  next
}

pub type Timeline {
  pub readonly program: Frozen<Program>,
  pub readonly now: Machine,
  pub readonly spacing: Spacing,
  // Earlier states, the oldest first. They only save time, and any of them can be dropped.
  checkpoints: List<Frozen<Machine>> = [],
}
  claim @now.fits(@program.value)
  // However the user came to this step, the whole machine is as it was the first time.
  claim state_after(@program.value, @now.steps) == @now
  claim every checkpoint in @checkpoints {
    state_after(@program.value, checkpoint.steps) == checkpoint.value
  }
  // However long the run, it keeps only this many copies of the machine.
  claim @checkpoints.size <= 456
  claim are_thinned(@checkpoints, @spacing, @now.steps)

pub fn Timeline.new(take program: Program, spacing: Spacing = 4096) -> Timeline {
  proved require program.is_valid()

  now = Machine.new(program)
  Timeline { program: Frozen.of(program), now, spacing }
}

// Returns false, and changes nothing, if the program has finished or would fault.
pub fn Timeline.step_forward(edit self) -> Bool {
  claim never panics except [out_of_time]
  claim identical(@program, old @program)
  claim if result { @now.steps == old @now.steps + 1 } else { @now == old @now }
  claim result == (state_after(@program.value, old @now.steps + 1) is not none)
  claim result == can_step(@program.value, old @now)

  @now.step(@program.value) catch _ { return false }
  if @now.steps % @spacing == 0 {
    @checkpoints.retain(
      old_state => is_worth_keeping(old_state.steps / @spacing, @now.steps / @spacing)
    )
    @checkpoints.push(Frozen.of(@now))
    proof few_are_kept(@checkpoints, @spacing, @now.steps)
  }

  true
}

// Both are counted in spacings. Like the marks on a ruler, a rounder number is seen from further
// away.
fn is_worth_keeping(mark: Size, now: Size) -> Bool {
  claim if mark > 0 and mark == now { result } by bits

  (now - mark) / checkpoint_life < (mark & -mark)
}

// A move is made in slices of at most this many steps, so that the screen stays alive.
pub type Budget = Int where 1 <= it <= 200_000

pub fn Timeline.go_back_to(edit self, step: Size) {
  require step <= @now.steps
  claim terminates
  claim never panics except [out_of_time]
  claim identical(@program, old @program) and @now.steps == step

  @checkpoints.retain(checkpoint => checkpoint.steps <= step)
  @now = if @checkpoints.last() is some(latest) {
    latest.value
  } else {
    Machine.new(@program.value)
  }

  while @now.steps < step {
    invariant identical(@program, old @program) and @now.steps <= step

    proof passes_every_step(@program.value, @now.steps + 1, old @now.steps)
    @replay_step()
  }
}

// Returns false at the start.
pub fn Timeline.step_back(edit self) -> Bool {
  claim never panics except [out_of_time]
  claim identical(@program, old @program) and @now.steps == max(old @now.steps - 1, 0)

  if @now.steps == 0 { return false }
  @go_back_to(@now.steps - 1)
  true
}

// A run is done in slices, so that the screen stays alive. `unfinished` asks for another slice, and
// `at_edge` means that the run has reached the start, the end or a fault.
pub type Outcome = stopped | at_edge | unfinished

// Both directions are claimed to stop at exactly these steps.
pub spec fn is_stop(program: Program, stops: Stops, step: Int) -> Bool {
  require program.is_valid()

  state_after(program, step) is some(state)
    and (stops.is_watching(program, state) or stops.is_breaking(state))
}

// Goes to the next moment that's a stop, if that's within `budget` steps.
pub fn Timeline.run_forward(edit self, stops: Stops, budget: Size) -> Outcome {
  proved require stops.fits(@program.value)
  claim terminates
  claim never panics except [out_of_time, "deep recursion"]
  claim identical(@program, old @program) and 0 <= @now.steps - old @now.steps <= budget
  claim every step in (old @now.steps + 1)..@now.steps { not is_stop(@program.value, stops, step) }
  claim (result is :stopped)
    == (@now.steps > old @now.steps and is_stop(@program.value, stops, @now.steps))
  claim if result is :at_edge {
    state_after(@program.value, @now.steps + 1) is none and not can_step(@program.value, @now)
  }

  claim if result is :unfinished { @now.steps == old @now.steps + budget }

  for taken in 0..budget {
    invariant identical(@program, old @program) and @now.steps == old @now.steps + taken
    invariant every step in (old @now.steps + 1)..=@now.steps {
      not is_stop(@program.value, stops, step)
    }

    if not @step_forward() { return :at_edge }
    if stops.reason(@program.value, @now) is not none { return :stopped }
  }

  :unfinished
}

// Goes to the last earlier moment that's a stop, if that's within `budget` steps.
pub fn Timeline.run_backward(edit self, stops: Stops, budget: Size) -> Outcome {
  proved require stops.fits(@program.value)
  claim terminates
  claim never panics except [out_of_time, "deep recursion"]
  claim identical(@program, old @program) and 0 <= old @now.steps - @now.steps <= budget
  claim every step in (@now.steps + 1)..(old @now.steps) {
    not is_stop(@program.value, stops, step)
  }

  claim (result is :stopped)
    == (@now.steps < old @now.steps and is_stop(@program.value, stops, @now.steps))
  claim if result is :at_edge { @now.steps == 0 }
  claim if result is :unfinished { @now.steps == old @now.steps - budget }

  end = @now.steps
  start = max(end - budget, 0)
  @go_back_to(start)
  var latest: Size? = none
  while @now.steps < end {
    invariant identical(@program, old @program) and start <= @now.steps <= end
    invariant if latest is some(found) {
      start <= found < @now.steps and is_stop(@program.value, stops, found)
    }

    invariant every step in (if latest is some(found) { found + 1 } else { start })..@now.steps {
      not is_stop(@program.value, stops, step)
    }

    if stops.reason(@program.value, @now) is not none { latest = @now.steps }
    proof passes_every_step(@program.value, @now.steps + 1, end)
    @replay_step()
  }

  @go_back_to(latest else start)
  if latest is not none { :stopped } else if start == 0 { :at_edge } else { :unfinished }
}

fn Timeline.replay_step(edit self) {
  proved require state_after(@program.value, @now.steps + 1) is not none
  claim never panics except [out_of_time]

  if not @step_forward() { panic("a step that ran before has to run again") }
}
