// Says in words what the machine is about to do, and where its values came from.
import ./machine { Fault, Machine, max_frames, max_output, max_stack, out_of_time }
import ./meaning { can_step }
import ./panes { Row }
import ./program { Op, Operator, Place, Program }
import ./stops { Reason }
import ./travel { Location }

pub fn fault(reason: Fault, program: Program, machine: Machine) -> Text {
  function = program.functions[machine.frame().function]
  match reason {
    :too_few_values(needed, found) =>
      "it needs {needed.with_noun("value")}, and {function.name} has {found} on the stack"
    :no_value_yet(slot) => "nothing has been stored in {function.locals[slot]} yet"
    :bad_index(array, index) =>
      "there's no {array.name}[{index}], as the indexes are 0 to {array.size - 1}"
    :arithmetic(:division_by_zero) => "it would divide by zero"
    :arithmetic(:overflow) => {
      :compute(operator) = program.code[machine.address].op else panic("only arithmetic overflows")
      "{calculation(operator, machine)} doesn't fit in 64 bits"
    }
    :stack_full => "the stack is full, with {max_stack.with_commas()} values"
    :too_many_calls => "there are already {max_frames} frames"
    :out_of_paper => "the output is full, with {max_output.with_commas()} lines"
  }
}

pub fn stop(reason: Reason, program: Program) -> Text {
  match reason {
    :breakpoint => "Breakpoint."
    :unanswered(trouble) => "The condition has no answer: {trouble.message}."
    :watch(change) =>
      "Watch: {program.cells[change.cell].full_name()} goes from {change.from} to {change.to}."
  }
}

// Describes the next step, which has to be one that can be taken.
pub fn next_step(program: Program, machine: Machine) -> Text {
  match program.code[machine.address].op {
    :push(number) => "push {number}"
    :pop => "throw {operand(machine, 0)} away"
    :dup => "copy {operand(machine, 0)}"
    :over => "copy {operand(machine, 1)}"
    :swap => "swap {operand(machine, 1)} and {operand(machine, 0)}"
    :compute(operator) => "work out {calculation(operator, machine)}"
    :load(place) => "load {place_name(place, 0, program, machine)}"
    :store(place) => "store {operand(machine, 0)} in {place_name(place, 1, program, machine)}"
    :jump(target) => "jump to line {program.line_number(target)}"
    :jump_if_zero(target) => branch(operand(machine, 0) == 0, target, program, machine)
    :jump_unless_zero(target) => branch(operand(machine, 0) != 0, target, program, machine)
    :call(function) => "call {program.functions[function].name}"
    :ret => "return from {program.functions[machine.frame().function].name}"
    :halt => "halt"
    :print(_) => "print {operand(machine, 0)}"
    :say(_) => "print a line of text"
  }
}

fn operand(machine: Machine, depth: Size) -> Int {
  machine.stack[machine.stack.size - 1 - depth].number
}

fn calculation(operator: Operator, machine: Machine) -> Text {
  "{operand(machine, 1)} {operator.symbol} {operand(machine, 0)}"
}

fn place_name(place: Place, index_depth: Size, program: Program, machine: Machine) -> Text {
  match place {
    :local(slot) => program.functions[machine.frame().function].locals[slot]
    :cell(cell) => program.cells[cell].full_name()
    :element(array) => "{array.name}[{operand(machine, index_depth)}]"
  }
}

fn branch(is_taken: Bool, target: Size, program: Program, machine: Machine) -> Text {
  outcome = if is_taken { "jump to line {program.line_number(target)}" } else { "don't jump" }
  "{outcome}, as the top is {operand(machine, 0)}"
}

pub fn subject(row: Row) -> Text {
  if row.number is some(number) { "{number}" } else { "“{row.full_name()}”" }
}

pub fn origin(row: Row, program: Program) -> Text? {
  match try row.origin {
    :made(execution) => "{subject(row)} was made on line {program.line_number(execution.address)}, at step {execution.step.with_commas()}."
    :declared(cell) => "{subject(row)} was declared on line {program.cells[cell].line + 1}."
  }
}

// Says what's about to happen to the row's value, which is now at `location`. Either the next step
// touches it, or there's no next step.
pub fn fate(row: Row, location: Location, stays: Bool, program: Program, machine: Machine) -> Text {
  proved require machine.fits(program) and travel.value_at(machine, location) is not none
  proved require not can_step(program, machine)
    or travel.fate(program, machine, location) is not none
  claim never panics except [out_of_time]
  claim Machine.step.calls.size <= 1

  if machine.halt(program) is some(halt) {
    verb = if halt is :finished { "finishes" } else { "faults" }
    return "Nothing more touches {subject(row)} before the program {verb}."
  }

  touch = travel.fate(program, machine, location) else panic("the next step touches it")
  (verb, to) = match touch {
    :copied(to) => ("copied", to)
    :moved(to) => ("moved", to)
    :ended => {
      event = "{subject(row)} is about to be {ending(program.code[machine.address].op, location)}"
      return if stays { "The value ends here: {event}." } else { "{event}, which ends it." }
    }
  }

  "{subject(row)} is about to be {verb} from {location_name(location, program, machine)} to {location_name(to, program, machine)}."
}

fn ending(op: Op, location: Location) -> Str {
  if op is :pop | :ret {
    "thrown away"
  } else if location is :stack(_) {
    "used up"
  } else {
    "overwritten"
  }
}

// The location may be one that the next step is about to add.
fn location_name(location: Location, program: Program, machine: Machine) -> Text {
  match location {
    :stack(position) => {
      depth = machine.stack.size - 1 - position
      if depth <= 0 { "the top" } else { "stack[{depth}]" }
    }
    :local(depth, slot) => {
      op = program.code[machine.address].op
      function = if op is :call(callee) { callee } else { machine.frames[depth].function }
      program.functions[function].locals[slot]
    }
    :cell(cell) => program.cells[cell].full_name()
    :line(_) => "the output"
  }
}
