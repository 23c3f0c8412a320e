// Where values are, and how one step takes them from place to place. A value is known by its
// location, since its number and even its origin are shared with its copies.
import ./machine { Machine, Value }
import ./meaning { can_step, copies, ends, makes, moves }
import ./program { Place, Program }
import ./timeline { next_state }

part proofs/travel

// Positions and depths count from the bottom, so they stay the same as the stack and frames grow.
pub type Location = stack(position: Int) | local(depth: Int, slot: Int) | cell(Int) | line(Int)

// What a step does to a value that it touches.
pub type Fate = copied(to: Location) | moved(to: Location) | ended

// Where a step gets a value that it puts somewhere.
pub type Source = made | carried(from: Location)

pub fn value_at(machine: Machine, location: Location) -> Value? {
  match location {
    :stack(position) => machine.stack.get(position)
    :local(depth, slot) => try (try machine.frames.get(depth)).locals.get(slot)
    :cell(cell) => machine.cells.get(cell)
    :line(index) => machine.output.get(index)?.value
  }
}

// What the next step does to the value at `location`, or none if it leaves it alone. The answer
// means nothing if that step can't be taken.
pub fn fate(program: Program, machine: Machine, location: Location) -> Fate? {
  proved require machine.fits(program)
  claim never panics
  claim if can_step(program, machine) {
    (result is some(:ended)) == ends(program, machine, location) and every to: Location {
      (result == :copied(to)) == copies(program, machine, location, to)
        and (result == :moved(to)) == moves(program, machine, location, to)
    }
  }

  top = machine.stack.size - 1
  (is_top, is_second) = (location == :stack(top), location == :stack(top - 1))
  match program.code[machine.address].op {
    :pop | :jump_if_zero(_) | :jump_unless_zero(_) if is_top => :ended
    :compute(_) if is_top or is_second => :ended
    :dup if is_top => :copied(:stack(top + 1))
    :over if is_second => :copied(:stack(top + 1))
    :swap if is_top => :moved(:stack(top - 1))
    :swap if is_second => :moved(:stack(top))
    :load(:element(_)) if is_top => :ended
    :load(place) if locate(place, top, machine) == location =>
      :copied(:stack(if place is :element(_) { top } else { top + 1 }))
    :store(:element(_)) if is_second => :ended
    :store(place) if is_top => :moved(try locate(place, top - 1, machine))
    :store(place) if locate(place, top - 1, machine) == location => :ended
    :call(function) => {
      floor = machine.stack.size - program.functions[function].parameter_count
      :stack(position) = location else return none
      if floor <= position <= top {
        :moved(:local(machine.frames.size, position - floor))
      } else {
        none
      }
    }
    :ret if location is :local(depth, _) and depth == machine.frames.size - 1 => :ended
    :print(_) if is_top => :moved(:line(machine.output.size))
    else => none
  }
}

// Where the next step gets the value that it puts at `location`, or none if it puts none there. The
// answer means nothing if that step can't be taken.
pub fn source(program: Program, machine: Machine, location: Location) -> Source? {
  proved require machine.fits(program)
  claim never panics
  claim if can_step(program, machine) {
    (result is some(:made)) == makes(program, machine, location) and every from: Location {
      (result == :carried(from))
        == (copies(program, machine, from, location) or moves(program, machine, from, location))
    }
  }

  top = machine.stack.size - 1
  match program.code[machine.address].op {
    :push(_) if location == :stack(top + 1) => :made
    :compute(_) if location == :stack(top - 1) => :made
    :dup if location == :stack(top + 1) => :carried(:stack(top))
    :over if location == :stack(top + 1) => :carried(:stack(top - 1))
    :swap if location == :stack(top) => :carried(:stack(top - 1))
    :swap if location == :stack(top - 1) => :carried(:stack(top))
    :load(place) if location == :stack(if place is :element(_) { top } else { top + 1 }) =>
      :carried(try locate(place, top, machine))
    :store(place) if locate(place, top - 1, machine) == location => :carried(:stack(top))
    :call(function) => {
      count = program.functions[function].parameter_count
      :local(depth, slot) = location else return none
      if depth == machine.frames.size and 0 <= slot < count {
        :carried(:stack(machine.stack.size - count + slot))
      } else {
        none
      }
    }
    :print(_) if location == :line(machine.output.size) => :carried(:stack(top))
    else => none
  }
}

// An element's index is at `index_position` on the stack. It's none if that's missing or bad.
inline fn locate(place: Place, index_position: Int, machine: Machine) -> Location? {
  match place {
    :local(slot) => :local(machine.frames.size - 1, slot)
    :cell(cell) => :cell(cell)
    :element(array) => {
      index = try machine.stack.get(index_position)?.number
      if 0 <= index < array.size { :cell(array.first_cell + index) } else { none }
    }
  }
}
