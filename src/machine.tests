import ./assembler { assemble }
import ./samples { factorial }
import /test/programs { average, one_per_line }

// Runs a program until it halts, and checks that the halt changed nothing.
fn run(source: Str) -> (Machine, Halt) {
  built = assemble(source)
  var machine = Machine.new(built)
  loop {
    before = copy machine
    machine.step(built) catch halt {
      expect machine == before and machine.halt(built) == halt
      return (machine, halt)
    }
  }
}

// Commas separate the lines.
fn run_main(lines: Str) -> (Machine, Halt) {
  run(one_per_line("cell c = 7, array a[2] = 5 6, func main, local x, {lines}, end"))
}

fn stack_after(lines: Str) -> List<Int> {
  (machine, halt) = run_main(lines)
  expect halt == :finished
  machine.stack.map(value => value.number)
}

fn fault_of(lines: Str) -> Fault? {
  if run_main(lines).1 is :fault(fault) { fault } else { none }
}

test "the stack's instructions" {
  expect stack_after("push 1, push 2, pop") == [1]
  expect stack_after("push 1, dup") == [1, 1]
  expect stack_after("push 1, push 2, swap") == [2, 1]
  expect stack_after("push 1, push 2, over") == [1, 2, 1]
  expect stack_after("push 9, push 7, push 2, sub") == [9, 5]
}

test "locals, cells and arrays hold what's stored" {
  expect stack_after("load c, push 1, store c, push 2, store x, load c, load x") == [7, 1, 2]
  expect stack_after("push 1, push 9, store a[], push 0, load a[], push 1, load a[]") == [5, 9]
}

test "jumps" {
  expect stack_after("jump on, push 1, on: push 2, halt, push 3") == [2]
  expect stack_after("push 0, jz on, push 1, on: push -1, jz out, push 2, out:") == [2]
  expect stack_after("push 0, jnz on, push 1, on: push -1, jnz out, push 2, out:") == [1]
}

test "a call takes its arguments in order, and leaves what it pushed" {
  expect stack_after("push 9, push 1, push 2, call f, push 3, end, func f p q, load q, load p")
    == [9, 2, 1, 3]
}

test "each fault leaves the machine as it was" {
  expect fault_of("push 1, {each("add", "swap", "over", "store a[]")}") == :too_few_values(2, 1)
  expect fault_of(each("pop", "dup", "print", "store x", "store c", "z: jz z"))
    == :too_few_values(1, 0)
  expect fault_of("push 1, push 0, div") == :arithmetic(:division_by_zero)
  expect fault_of("push 9223372036854775807, dup, mul") == :arithmetic(:overflow)
  expect fault_of("load x") == :no_value_yet(0)
  expect fault_of("push 2, load a[]") is some(:bad_index(_, 2))
  expect fault_of("push -1, push 0, store a[]") is some(:bad_index(_, -1))
  expect fault_of("call f, end, func f p") == :too_few_values(1, 0)
}

test "a function can't touch its caller's values" {
  expect fault_of("push 1, call f, end, func f, pop") == :too_few_values(1, 0)
}

test "a runaway program fills the machine exactly, and faults" {
  (pusher, stack_halt) = run_main("again: push 1, jump again")
  expect stack_halt == :fault(:stack_full) and pusher.stack.size == 1024
  (caller, call_halt) = run_main("call main")
  expect call_halt == :fault(:too_many_calls) and caller.frames.size == 256
  (printer, paper_halt) = run_main("again: push 1, print, jump again")
  expect paper_halt == :fault(:out_of_paper)
    and printer.output.size == 10_000
    and printer.stack.size == 1
}

test "a value keeps its origin wherever it's carried" {
  (machine, _) = run_main(
    "push 1, push 2, add, store x, load x, call f, load c, end, func f p, load p, dup, print"
  )
  sum = Value { number: 3, origin: :made(Execution { step: 2, address: 2 }) }
  expect machine.stack == [sum, Value { number: 7, origin: :declared(0) }]
  expect machine.output[0].value == sum and machine.frame().locals[0] == sum
}

test "the examples do what their comments say" {
  expect run(average).0.stack.map(value => value.number) == [62]
  (machine, halt) = run(factorial)
  expect halt == :fault(:arithmetic(:overflow)) and machine.output.size == 21
  expect machine.output[20].value?.number == 2_432_902_008_176_640_000
}

test "every value was first on top of the stack just after the step that it names" (
  pieces: List<samples.Piece>,
) {
  built = samples.generated(pieces)
  states = samples.film(built, 200)
  for state in states {
    values = state.stack
      + state.cells
      + state.output.filter_map(line => line.value)
      + state.frames.flat_map(frame => frame.locals.filter_map(local => local))
    for value in values {
      match value.origin {
        :declared(cell) => expect built.cells[cell].initial == value.number
        :made(execution) => {
          expect execution.step < state.steps
            and states[execution.step].address == execution.address
          expect built.code[execution.address].op is :push(_) | :compute(_)
          expect states[execution.step + 1].stack.last() == value
        }
      }
    }
  }
}

test "just after a return, and only then, the machine knows which call it was" (
  pieces: List<samples.Piece>,
) {
  states = samples.film(samples.generated(pieces), 200)
  for step, state in states {
    depth = state.frames.size
    has_returned = step > 0 and states[step - 1].frames.size > depth
    expect (state.returned_from is not none) == has_returned
    if state.returned_from is some(call) {
      expect states[..step].find_last_where(earlier => earlier.frames.size == depth) == call.step
    }
  }
}
