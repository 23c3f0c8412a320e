// Rules about a whole run, which follow from the claims on single steps.
part of timeline

// The rule as a user would try it: from one stop, run on to the next, and then run back.
pub fn returns_to_its_stop(take timeline: Timeline, stops: Stops, budget: Size) -> Bool {
  claim result

  before = copy timeline.now
  if stops.reason(timeline.program.value, before) is none { return true }
  if timeline.run_forward(stops, budget) is not :stopped { return true }
  timeline.run_backward(stops, budget) is :stopped and timeline.now == before
}

// Going back to a value's origin arrives at the instruction that makes it.
pub proof fn origin_is_true(program: Program, steps: Size, state: Machine, value: Value) {
  require program.is_valid() and state_after(program, steps) == state and state.holds(value)
  decreases steps

  claim match value.origin {
    :declared(cell) => program.cells.get(cell)?.initial == value.number
    :made(execution) => execution.step < steps
      and state_after(program, execution.step) is some(before)
      and state_after(program, execution.step + 1) is some(after)
      and is_made_between(program, before, after, value)
  }

  if steps > 0 and state_after(program, steps - 1) is some(earlier) {
    counts_its_steps(program, steps - 1)
    if earlier.holds(value) { origin_is_true(program, steps - 1, earlier, value) }
  }
}

proof fn counts_its_steps(program: Program, steps: Size) {
  require program.is_valid()
  claim if state_after(program, steps) is some(state) { state.steps == steps }
}

// A watch stops just before each step that changes its cell's number, and at no other moment.
pub proof fn a_watch_sees_every_change(program: Program, stops: Stops, step: Size) {
  require program.is_valid()

  claim if state_after(program, step) is some(before)
      and state_after(program, step + 1) is some(after) {
    stops.is_watching(program, before) == any cell in 0..before.cells.size {
      stops.watched_cells.has(cell) and before.cells[cell].number != after.cells[cell].number
    }
  }
}
