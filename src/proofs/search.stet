// What the latest step to put a value somewhere has to do with the value that's there now.
part of search

// No step from `from` until `to` moves or ends the value at `location`, or puts another there.
pub spec fn stays_put(program: Program, location: Location, from: Int, to: Int) -> Bool {
  require program.is_valid()

  every step in from..to {
    state_after(program, step) is some(state)
      and travel.source(program, state, location) is none
      and travel.fate(program, state, location) is none | some(:copied(_))
  }
}

// That step made or carried this very value, which has stayed put ever since. If there's no such
// step, the value was declared there.
pub proof fn placement_is_true(
  program: Program,
  steps: Size,
  state: Machine,
  location: Location,
  value: Value,
) {
  require program.is_valid() and state_after(program, steps) == state
  require value_at(state, location) == value
  decreases steps

  claim match last_placement(program, location, steps) {
    none => value.origin is :declared(_) and stays_put(program, location, 0, steps)
    some(placement) => placement.step < steps
      and stays_put(program, location, placement.step + 1, steps)
      and match placement.source {
        :made => value.origin is :made(execution) and execution.step == placement.step
        :carried(from) => state_after(program, placement.step) is some(before)
          and value_at(before, from) == value
          and fate_at(program, placement.step, from) is some(:copied(to) | :moved(to))
          and to == location
      }
  }

  if steps > 0 and state_after(program, steps - 1) is some(earlier) {
    counts_its_steps(program, steps - 1)
    travel.source_is_true(program, earlier, location)
    if travel.source(program, earlier, location) is none {
      placement_is_true(program, steps - 1, earlier, location, value)
    }
  }
}
