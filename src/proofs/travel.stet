// The rules of travel agree with what a step really does to the machine.
part of travel

// Unless a step ends a value, the value is afterward wherever its fate says.
pub proof fn fate_is_true(program: Program, before: Machine, location: Location) {
  require before.fits(program)

  claim if next_state(program, before) is some(after)
      and value_at(before, location) is some(value) {
    match fate(program, before, location) {
      none => value_at(after, location) == value
      some(:copied(to)) => value_at(after, location) == value and value_at(after, to) == value
      some(:moved(to)) => value_at(after, to) == value
      some(:ended) => true
    }
  }
}

// No value comes from nowhere. A step makes it, carries it there or leaves it there.
pub proof fn source_is_true(program: Program, before: Machine, location: Location) {
  require before.fits(program)

  claim if next_state(program, before) is some(after) and value_at(after, location) is some(value) {
    match source(program, before, location) {
      none => value_at(before, location) == value
        and fate(program, before, location) is none | some(:copied(_))
      some(:made) => value.origin is :made(execution) and execution.step == before.steps
      some(:carried(from)) => value_at(before, from) == value
        and fate(program, before, from) is some(:copied(to) | :moved(to))
        and to == location
    }
  }
}
