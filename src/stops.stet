// Where a run stops. That's decided from the machine's state alone, with no regard to how it was
// reached, which is why a run stops at the same moments in both directions.
import ./condition { Condition, Trouble }
import ./machine { Change, Machine }
import ./program { Program }

pub data Breakpoint { condition: Condition? = none }

// A condition that has no answer stops the run, since passing it might hide the moment that the
// user is looking for. A watch stops before the `store` that changes its cell.
pub type Reason = breakpoint | unanswered(Trouble) | watch(Change)

pub data Stops {
  // The keys are addresses.
  breakpoints: Map<Size, Breakpoint> = Map(),
  watched_cells: Set<Size> = Set(),
}

pub fn Stops.reason(self, program: Program, machine: Machine) -> Reason? {
  proved require machine.fits(program)
  spec is_watched = machine.next_change(program) is some(next) and @watched_cells.has(next.cell)
  claim if is_watched { result is not none }
  claim if @breakpoints.get(machine.address) is some(set) and set.condition is none {
    result is not none
  }

  claim if result is not none { is_watched or @breakpoints.has(machine.address) }

  if machine.next_change(program) is some(change) and @watched_cells.has(change.cell) {
    return :watch(change)
  }

  breakpoint = try @breakpoints.get(machine.address)
  test = breakpoint.condition else return :breakpoint
  is_met = test.holds(machine) catch trouble { return :unanswered(trouble) }
  if is_met { :breakpoint } else { none }
}

pub fn Stops.toggle_breakpoint(edit self, address: Size) {
  if @breakpoints.swap_remove(address) is none { @breakpoints[address] = Breakpoint {} }
}

pub fn Stops.toggle_watch(edit self, cell: Size) {
  if @watched_cells.has(cell) {
    _ = @watched_cells.swap_remove(cell)
  } else {
    @watched_cells.add(cell)
  }
}
