// What each instruction means, written from the table in README.md for `Machine.step`'s claims. It
// shares no code with the machine, and is never built. A Value includes its origin, so two that are
// equal here are the very same value, and not just the same number.
import ./arithmetic { exact }
import ./machine { Execution, Frame, Halt, Line, Machine, Value }
import ./program { Op, Place, Program }
import ./travel { Location }

// How many values an instruction takes from the stack. `dup` and `over` put theirs back.
spec fn operand_count(program: Program, op: Op) -> Size {
  match op {
    :push(_) | :load(:local(_) | :cell(_)) | :jump(_) | :ret | :halt | :say(_) => 0
    :pop | :dup | :load(:element(_)) | :store(:local(_) | :cell(_)) | :print(_) => 1
    :jump_if_zero(_) | :jump_unless_zero(_) => 1
    :swap | :over | :compute(_) | :store(:element(_)) => 2
    :call(function) => program.functions.get(function)?.parameter_count else 0
  }
}

// The instruction that runs next, and what it's given. The last operand was on top of the stack.
pub spec data Turn { op: Op, here: Execution, frame: Frame, operands: [Value] }

pub spec fn turn(program: Program, machine: Machine) -> Turn {
  require machine.fits(program)

  op = program.code[machine.address].op
  frame = machine.frames[machine.frames.size - 1]
  Turn {
    op,
    here: Execution { step: machine.steps, address: machine.address },
    frame,
    operands: machine.stack[max(machine.stack.size - operand_count(program, op), frame.floor)..],
  }
}

// Why the next instruction can't run, or none if it can.
pub spec fn obstacle(program: Program, machine: Machine) -> Halt? {
  require machine.fits(program)

  Turn { op, frame, operands, .. } = turn(program, machine)
  if operands.size < operand_count(program, op) {
    return :fault(:too_few_values(operand_count(program, op), operands.size))
  }

  match op {
    :halt => :finished
    :ret if machine.frames.size == 1 => :finished
    :compute(:div | :mod) if operands[1].number == 0 => :fault(:arithmetic(:division_by_zero))
    :compute(operator)
      if not fits_64_bits(exact(operator, operands[0].number, operands[1].number)) =>
        :fault(:arithmetic(:overflow))
    :load(:local(slot)) if frame.locals[slot] is none => :fault(:no_value_yet(slot))
    :load(:element(array)) | :store(:element(array))
      if not (0 <= operands[0].number < array.size) => :fault(:bad_index(array, operands[0].number))
    :push(_) | :dup | :over | :load(:local(_) | :cell(_)) if machine.stack.size == 1024 =>
      :fault(:stack_full)
    :call(_) if machine.frames.size == 256 => :fault(:too_many_calls)
    :print(_) | :say(_) if machine.output.size == 10_000 => :fault(:out_of_paper)
    else => none
  }
}

spec fn fits_64_bits(number: Int) -> Bool { -(1 << 63) <= number < 1 << 63 }

pub spec fn can_step(program: Program, machine: Machine) -> Bool {
  machine.fits(program) and obstacle(program, machine) is none
}

// The operands are replaced by the instruction's results, and the rest of the stack is left alone.
pub spec fn is_next_stack(program: Program, before: Machine, stack: [Value]) -> Bool {
  require can_step(program, before)

  Turn { op, here, frame, operands } = turn(program, before)
  rest = before.stack[..before.stack.size - operands.size]
  match op {
    :push(number) => stack == rest + [Value { number, origin: :made(here) }]
    :dup => stack == rest + [operands[0], operands[0]]
    :swap => stack == rest + [operands[1], operands[0]]
    :over => stack == rest + [operands[0], operands[1], operands[0]]
    :compute(operator) => {
      number = exact(operator, operands[0].number, operands[1].number)
      stack == rest + [Value { number, origin: :made(here) }]
    }
    :load(:local(slot)) => frame.locals[slot] is some(value) and stack == rest + [value]
    :load(:cell(cell)) => stack == rest + [before.cells[cell]]
    :load(:element(array)) => stack == rest + [before.cells[array.first_cell + operands[0].number]]
    else => stack == rest
  }
}

pub spec fn next_cells(program: Program, before: Machine) -> [Value] {
  require can_step(program, before)

  Turn { op, operands, .. } = turn(program, before)
  match op {
    :store(:cell(cell)) => before.cells.with_item_at(cell, operands[0])
    :store(:element(array)) =>
      before.cells.with_item_at(array.first_cell + operands[0].number, operands[1])
    else => before.cells
  }
}

pub spec fn are_next_frames(program: Program, before: Machine, frames: [Frame]) -> Bool {
  require can_step(program, before)

  Turn { op, here, frame, operands } = turn(program, before)
  callers = before.frames[..before.frames.size - 1]
  match op {
    :store(:local(slot)) =>
      frames == callers + [Frame { ..frame, locals: frame.locals.with_item_at(slot, operands[0]) }]
    :call(function) => frames.last() is some(callee)
      and frames == before.frames + [callee]
      and callee.function == function
      and callee.call == here
      and callee.floor == before.stack.size - operands.size
      and every slot, local in callee.locals { local == operands.get(slot) }
    :ret => frames == callers
    else => frames == before.frames
  }
}

pub spec fn next_output(program: Program, before: Machine) -> [Line] {
  require can_step(program, before)

  Turn { op, here, operands, .. } = turn(program, before)
  match op {
    :print(_) => before.output + [Line { printed: here, value: operands[0] }]
    :say(_) => before.output + [Line { printed: here, value: none }]
    else => before.output
  }
}

pub spec fn next_address(program: Program, before: Machine) -> Int {
  require can_step(program, before)

  Turn { op, frame, operands, .. } = turn(program, before)
  match op {
    :jump(target) => target
    :jump_if_zero(target) if operands[0].number == 0 => target
    :jump_unless_zero(target) if operands[0].number != 0 => target
    :call(function) => program.functions[function].entry
    :ret if frame.call is some(call) => call.address + 1
    else => before.address + 1
  }
}

pub spec fn returns_from(program: Program, before: Machine) -> Execution? {
  require can_step(program, before)

  Turn { op, frame, .. } = turn(program, before)
  if op is :ret { frame.call } else { none }
}

// The rest is how values travel, from "Following a value" in README.md, for the claims in
// travel.stet. This is the position of the first operand, which is also where a result goes.
spec fn first_operand(program: Program, machine: Machine) -> Int {
  require can_step(program, machine)

  machine.stack.size - turn(program, machine).operands.size
}

spec fn is_on_stack(location: Location, position: Int) -> Bool {
  location is :stack(actual) and actual == position
}

// The next instruction is a `load` or a `store` of this location.
spec fn names(program: Program, machine: Machine, location: Location) -> Bool {
  require can_step(program, machine)

  Turn { op, operands, .. } = turn(program, machine)
  (:load(place) | :store(place)) = op else return false
  match (place, location) {
    (:local(named), :local(depth, slot)) => depth == machine.frames.size - 1 and slot == named
    (:cell(named), :cell(cell)) => cell == named
    (:element(array), :cell(cell)) => cell == array.first_cell + operands[0].number
    else => false
  }
}

pub spec fn makes(program: Program, machine: Machine, location: Location) -> Bool {
  require can_step(program, machine)

  turn(program, machine).op is :push(_) | :compute(_)
    and is_on_stack(location, first_operand(program, machine))
}

pub spec fn copies(program: Program, machine: Machine, from: Location, to: Location) -> Bool {
  require can_step(program, machine)

  first = first_operand(program, machine)
  match turn(program, machine).op {
    :load(_) => names(program, machine, from) and is_on_stack(to, first)
    :dup | :over => is_on_stack(from, first) and is_on_stack(to, machine.stack.size)
    else => false
  }
}

pub spec fn moves(program: Program, machine: Machine, from: Location, to: Location) -> Bool {
  require can_step(program, machine)

  :stack(position) = from else return false
  Turn { op, operands, .. } = turn(program, machine)
  first = first_operand(program, machine)
  operand = position - first
  0 <= operand < operands.size and match op {
    :store(_) => operand == operands.size - 1 and names(program, machine, to)
    :print(_) => to is :line(index) and index == machine.output.size
    :call(_) => to is :local(depth, slot) and depth == machine.frames.size and slot == operand
    :swap => is_on_stack(to, first + 1 - operand)
    else => false
  }
}

pub spec fn ends(program: Program, machine: Machine, location: Location) -> Bool {
  require can_step(program, machine)

  first = first_operand(program, machine)
  match turn(program, machine).op {
    :compute(_) | :pop | :jump_if_zero(_) | :jump_unless_zero(_) =>
      location is :stack(position) and first <= position < machine.stack.size
    :load(:element(_)) => is_on_stack(location, first)
    :store(:element(_)) => is_on_stack(location, first) or names(program, machine, location)
    :store(_) => names(program, machine, location)
    :ret => location is :local(depth, _) and depth == machine.frames.size - 1
    else => false
  }
}
