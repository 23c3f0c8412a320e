// Where a run stops. That's decided from the machine's state alone, with no regard to how it was
// reached, which is why a run stops at the same moments in both directions.
import ./machine { Machine }
import ./program { Program }

pub type Reason = breakpoint

pub data Stops {
  // These are addresses.
  breakpoints: Set<Size> = Set(),
}

pub fn Stops.reason(self, _program: Program, machine: Machine) -> Reason? {
  if @breakpoints.has(machine.address) { :breakpoint } else { none }
}

pub fn Stops.toggle_breakpoint(edit self, address: Size) {
  if @breakpoints.has(address) {
    _ = @breakpoints.swap_remove(address)
  } else {
    @breakpoints.add(address)
  }
}
