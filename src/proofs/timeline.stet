// Rules about a whole run, which follow from the claims on single steps.
part of timeline

// The rule as a user would try it: from one stop, run on to the next, and then run back.
pub fn returns_to_its_stop(take timeline: Timeline, stops: Stops, budget: Budget) -> Bool {
  proved require stops.fits(timeline.program.value)
  claim result

  before = copy timeline.now
  var work: Size = 0
  if stops.reason(timeline.program.value, before, edit work) is none { return true }
  if timeline.run_forward(stops, budget) is not :stopped { return true }
  spec after = timeline
  var replay = Replay()
  loop {
    invariant identical(timeline.program, after.program) and replay.is_of(timeline.program)
    invariant before.steps < timeline.now.steps <= after.now.steps

    outcome = timeline.run_backward(stops, edit replay, budget)
    if outcome is not :unfinished { return outcome is :stopped and timeline.now == before }
  }
}

// Going back to a value's origin arrives at the instruction that makes it.
pub proof fn origin_is_true(program: Program, steps: Size, state: Machine, value: Value) {
  require program.is_valid() and state_after(program, steps) == state and state.holds(value)
  decreases steps

  claim match value.origin {
    :declared(cell) => program.cells.get(cell)?.initial == value.number
    :made(execution) => execution.step < steps
      and state_after(program, execution.step) is some(before)
      and state_after(program, execution.step + 1) is some(after)
      and is_made_between(program, before, after, value)
  }

  if steps > 0 and state_after(program, steps - 1) is some(earlier) {
    counts_its_steps(program, steps - 1)
    if earlier.holds(value) { origin_is_true(program, steps - 1, earlier, value) }
  }
}

// Going back to a frame's call arrives at the `call` that opened it. That's this very frame, and
// not an earlier one from the same line, since the frame has been open ever since.
pub proof fn call_is_true(program: Program, steps: Size, state: Machine, depth: Size) {
  require program.is_valid() and state_after(program, steps) == state
  require 0 < depth < state.frames.size
  decreases steps

  claim state.frames[depth].call is some(call)
    and call.step < steps
    and state_after(program, call.step) is some(before)
    and before.address == call.address
    and before.frames.size == depth
    and program.code[call.address].op == :call(state.frames[depth].function)
    and stays_open(program, depth, call.step, steps)

  if steps > 0 and state_after(program, steps - 1) is some(earlier) {
    counts_its_steps(program, steps - 1)
    if depth < earlier.frames.size { call_is_true(program, steps - 1, earlier, depth) }
  }
}

// There's a frame at this depth at every step after `from`, as far as `to`.
pub spec fn stays_open(program: Program, depth: Int, from: Int, to: Int) -> Bool {
  require program.is_valid()

  every step in (from + 1)..=to {
    state_after(program, step) is some(state) and state.frames.size > depth
  }
}

// Step `from` is a `call`, and the frame that it opens stays open until just before step `to`. The
// arrow is then on the next instruction, in the caller's frame.
pub spec fn is_whole_call(program: Program, from: Int, to: Int) -> Bool {
  require program.is_valid()

  from < to
    and state_after(program, from) is some(before)
    and state_after(program, to) is some(after)
    and program.code[before.address].op is :call(_)
    and stays_open(program, before.frames.size, from, to - 1)
    and after.frames.size == before.frames.size
    and after.address == before.address + 1
}

// The machine names a call exactly when its latest step was a return, and that's this very call.
pub proof fn return_is_true(program: Program, steps: Size, state: Machine) {
  require program.is_valid() and state_after(program, steps) == state

  claim (state.returned_from is not none) == follows_return(program, steps)
  claim if state.returned_from is some(call) { is_whole_call(program, call.step, steps) }

  if steps > 0 and state_after(program, steps - 1) is some(earlier) and earlier.frames.size > 1 {
    call_is_true(program, steps - 1, earlier, earlier.frames.size - 1)
  }
}

pub spec fn follows_return(program: Program, step: Int) -> Bool {
  require program.is_valid()

  step > 0
    and state_after(program, step - 1) is some(earlier)
    and program.code[earlier.address].op is :ret
}

// The first moment after a call that has no frame at its depth is the return of that very call.
pub proof fn first_close_is_return(program: Program, from: Size, before: Machine, to: Size) {
  require program.is_valid() and state_after(program, from) == before
  require program.code[before.address].op is :call(_)
  require from < to and is_closed(program, before.frames.size, to)
  require stays_open(program, before.frames.size, from, to - 1)

  claim is_whole_call(program, from, to)

  passes_every_step(program, from + 1, to)
  prove to > from + 1
  if state_after(program, to) is some(after) and state_after(program, to - 1) is some(earlier) {
    prove earlier.frames.size > before.frames.size
    return_is_true(program, to, after)
  }
}

// Going back to where a line was printed arrives at the step that added that line to the output.
pub proof fn line_is_true(program: Program, steps: Size, state: Machine, index: Size) {
  require program.is_valid() and state_after(program, steps) == state
  require index < state.output.size
  decreases steps

  spec line = state.output[index]
  claim line.printed.step < steps
    and state_after(program, line.printed.step) is some(before)
    and before.address == line.printed.address
    and before.output.size == index
    and (program.code[before.address].op is :say(_)) == (line.value is none)

  if steps > 0 and state_after(program, steps - 1) is some(earlier) {
    counts_its_steps(program, steps - 1)
    if index < earlier.output.size { line_is_true(program, steps - 1, earlier, index) }
  }
}

pub proof fn passes_every_step(program: Program, earlier: Int, later: Int) {
  require program.is_valid() and earlier <= later and state_after(program, later) is not none
  claim state_after(program, earlier) is not none
}

pub proof fn counts_its_steps(program: Program, steps: Size) {
  require program.is_valid()
  claim if state_after(program, steps) is some(state) { state.steps == steps }
}

// A watch stops just before each step that changes its cell's number, and at no other moment.
pub proof fn a_watch_sees_every_change(program: Program, stops: Stops, step: Size) {
  require program.is_valid()

  claim if state_after(program, step) is some(before)
      and state_after(program, step + 1) is some(after) {
    stops.is_watching(program, before) == any cell in 0..before.cells.size {
      stops.watched_cells.has(cell) and before.cells[cell].number != after.cells[cell].number
    }
  }
}

// Each checkpoint is at a mark of its own, in order, and is still worth keeping.
spec fn are_thinned(checkpoints: [Frozen<Machine>], spacing: Spacing, now: Size) -> Bool {
  (every checkpoint in checkpoints {
    spacing <= checkpoint.steps <= now
      and checkpoint.steps % spacing == 0
      and is_worth_keeping(checkpoint.steps / spacing, now / spacing)
  })
    and every later in 0..checkpoints.size {
      every earlier in 0..later { checkpoints[earlier].steps < checkpoints[later].steps }
    }
}

// A mark ends in from 0 to 56 zero bits, and at most eight marks are kept for each such count. So
// each has its own one of 57 * 8 berths.
spec fn berth(mark: u64) -> Int {
  claim if 0 < mark <= 1 << 56 { 0 <= result < 456 }

  if mark == 0 { return 0 }
  zeros = mark.trailing_zeros()
  8 * Int(zeros) + Int(((mark >> zeros) >> 1) & 7)
}

proof fn berths_differ(earlier: Size, later: Size, now: Size) {
  require 0 < earlier < later <= now and is_worth_keeping(earlier, now)
  claim berth(u64(earlier)) != berth(u64(later)) by bits
}

proof fn few_are_kept(checkpoints: [Frozen<Machine>], spacing: Spacing, now: Size) {
  require are_thinned(checkpoints, spacing, now)
  claim checkpoints.size <= 456

  berths = checkpoints.map(checkpoint => berth(u64(checkpoint.steps / spacing)))
  prove every later in 0..berths.size {
    every earlier in 0..later { berths[earlier] != berths[later] }
  } by {
    berths_differ(
      checkpoints[earlier].steps / spacing,
      checkpoints[later].steps / spacing,
      now / spacing,
    )
  }

  pigeonhole_in_range(berths, number => number, 0, 456)
}
