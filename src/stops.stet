// Where a run stops. That's decided from the machine's state alone, with no regard to how it was
// reached, which is why a run stops at the same moments in both directions.
import ./condition { Condition, Trouble, max_parts }
import ./machine { Change, Machine }
import ./program { Program }

pub data Breakpoint { condition: Condition? = none }

// A condition that has no answer stops the run, since passing it might hide the moment that the
// user is looking for. A watch stops before the `store` that changes its cell.
pub type Reason = breakpoint | unanswered(Trouble) | watch(Change)

pub data Stops {
  // The keys are addresses.
  breakpoints: Map<Size, Breakpoint> = Map(),
  watched_cells: Set<Size> = Set(),
}

// Each condition is on an instruction of a function that can see all that it names.
pub spec fn Stops.fits(self, program: Program) -> Bool {
  every address, breakpoint in @breakpoints {
    if breakpoint.condition is some(test) {
      address < program.code.size and test.fits(program, program.code[address].function)
    }
  }
}

// A watched cell is about to change.
pub spec fn Stops.is_watching(self, program: Program, machine: Machine) -> Bool {
  require machine.fits(program)

  machine.next_change(program) is some(change) and @watched_cells.has(change.cell)
}

// The next instruction has a breakpoint, with no condition or with one that isn't false.
pub spec fn Stops.is_breaking(self, machine: Machine) -> Bool {
  breakpoint = @breakpoints.get(machine.address) else return false
  test = breakpoint.condition else return true
  test.answer(machine) != false
}

// Adds the parts of a condition that it works out to `work`.
pub fn Stops.reason(self, program: Program, machine: Machine, edit work: Size) -> Reason? {
  proved require @fits(program) and machine.fits(program) and work <= 1 << 32
  claim never panics except ["deep recursion"]
  claim condition.evaluate.calls.size == work - old work <= max_parts
  claim (result is not none) == (@is_watching(program, machine) or @is_breaking(machine))

  // The reason that it gives is true.
  claim match result {
    some(:watch(next)) => machine.next_change(program) == next and @watched_cells.has(next.cell)
    some(:breakpoint) => @breakpoints.get(machine.address) is some(set)
      and (set.condition?.answer(machine) else (set.condition is none))
    some(:unanswered(_)) =>
      @breakpoints.get(machine.address)?.condition is some(asked) and asked.answer(machine) is none
    none => true
  }

  if machine.next_change(program) is some(change) and @watched_cells.has(change.cell) {
    return :watch(change)
  }

  breakpoint = try @breakpoints.get(machine.address)
  test = breakpoint.condition else return :breakpoint
  is_met = test.holds(machine, edit work) catch trouble { return :unanswered(trouble) }
  if is_met { :breakpoint } else { none }
}

pub fn Stops.toggle_breakpoint(edit self, address: Size) {
  claim @breakpoints.has(address) != (old @breakpoints).has(address)
  claim @breakpoints.get(address)?.condition is none
  claim every other: Size {
    other == address or @breakpoints.get(other) == (old @breakpoints).get(other)
  }

  if @breakpoints.swap_remove(address) is none { @breakpoints[address] = Breakpoint {} }
}

pub fn Stops.toggle_watch(edit self, cell: Size) {
  claim every other: Size {
    @watched_cells.has(other) == ((old @watched_cells).has(other) != (other == cell))
  }

  if @watched_cells.has(cell) {
    _ = @watched_cells.swap_remove(cell)
  } else {
    @watched_cells.add(cell)
  }
}
