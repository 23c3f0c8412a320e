// The stack machine. It has no input, so its state depends only on the program and on how many
// steps it has taken. Going back in time relies on that.
import ./arithmetic
import ./meaning
import ./program { Array, Op, Place, Program }

pub const max_stack = 1024
pub const max_frames = 256
pub const max_output = 10_000

// One execution of an instruction. `step` is how many steps had been taken before it.
pub data Execution { step: Size, address: Size }

pub type Origin = made(Execution) | declared(cell: Size)

// A value keeps its origin wherever it's copied.
pub data Value { number: Int, origin: Origin }

pub data Frame {
  function: Size,
  // It's none for the frame that the program starts in.
  call: Execution?,
  // How many values on the stack belong to the callers, and so can't be touched.
  floor: Size,
  locals: List<Value?>,
}

// A line of output. Its text is in the instruction that printed it.
pub data Line { printed: Execution, value: Value? }

pub type Fault =
  | too_few_values(needed: Size, found: Int)
  | no_value_yet(slot: Size)
  | bad_index(Array, index: Int)
  | arithmetic(arithmetic.Problem)
  | stack_full
  | too_many_calls
  | out_of_paper

// Why the machine can't take another step.
pub type Halt = finished | fault(Fault)

pub type Machine {
  pub readonly steps: Size = 0,
  // The instruction that runs next.
  pub readonly address: Size,
  pub readonly stack: List<Value> = [],
  pub readonly frames: List<Frame>,
  pub readonly cells: List<Value>,
  pub readonly output: List<Line> = [],
  // The call that the latest step returned from, if it was a return.
  pub readonly returned_from: Execution? = none,
}
  // However long a program runs, the machine stays this small.
  claim @stack.size <= 1024 and 1 <= @frames.size <= 256 and @output.size <= 10_000
  claim @cells.size <= 256 and every frame in @frames { frame.locals.size <= 256 }

// The program is valid, and everything in the machine that refers to it is in range.
pub spec fn Machine.fits(self, program: Program) -> Bool {
  program.is_valid()
    and @cells.size == program.cells.size
    and program.is_inside(@frames[@frames.size - 1].function, @address)
    and (every depth, frame in @frames {
      frame.function < program.functions.size
        and frame.locals.size == program.functions[frame.function].locals.size
        and frame.floor <= (@frames.get(depth + 1)?.floor else @stack.size)
        and match frame.call {
          some(call) =>
            depth > 0 and program.is_inside(@frames[depth - 1].function, call.address + 1)
          none => depth == 0
        }
    })
    and every line in @output {
      line.printed.address < program.code.size
        and program.code[line.printed.address].op is :print(_) | :say(_)
    }
}

pub fn Machine.new(program: Program) -> Machine {
  proved require program.is_valid()
  claim never panics
  claim result.fits(program)
  claim result.steps == 0 and result.address == program.functions[program.main].entry
  claim result.stack.is_empty() and result.output.is_empty() and result.frames.size == 1
  claim result.returned_from is none
  claim every local in result.frames[0].locals { local is none }
  claim every at, cell in result.cells {
    cell.number == program.cells[at].initial and cell.origin == :declared(at)
  }

  main = program.functions[program.main]
  locals = List<Value?>.filled(main.locals.size, none)
  Machine {
    address: main.entry,
    frames: [Frame { function: program.main, call: none, floor: 0, locals }],
    cells: List.filled_by(program.cells.size, cell => {
      Value { number: program.cells[cell].initial, origin: :declared(cell) }
    }),
  }
}

// The frame of the function that's running.
pub fn Machine.frame(self) -> read Frame { @frames[@frames.size - 1] }

// Whether a value is anywhere that the user can select it. A frame's call and a line from `say`
// aren't values, and have `call_is_true` and `line_is_true` in proofs/timeline.stet.
pub spec fn Machine.holds(self, value: Value) -> Bool {
  @stack.has(value)
    or @cells.has(value)
    or (any frame in @frames {
      any local in frame.locals { local == value }
    })
    or any line in @output { line.value == value }
}

// Whether the step from `before` to `after` made this value, which says so in its origin.
pub spec fn is_made_between(
  program: Program,
  before: Machine,
  after: Machine,
  value: Value,
) -> Bool {
  value.origin is :made(execution)
    and execution.step == before.steps
    and execution.address == before.address
    and program.code.get(before.address)?.op is some(:push(_) | :compute(_))
    and after.stack.last() == value
}

// Runs one instruction, or fails with a Halt.
pub fn Machine.step(edit self, program: Program) {
  proved require @fits(program)
  claim never panics except [out_of_time]
  claim @fits(program)

  // A fault halts before the instruction changes anything.
  claim if fails { self == old self }
  claim if succeeds { @steps == old @steps + 1 }

  // It halts exactly when it should, and for the right reason.
  claim fails == (meaning.obstacle(program, old self) is not none)
  claim if fails why { meaning.obstacle(program, old self) == why }

  // Otherwise it does just what the instruction means, with just the operands that it names.
  claim if succeeds { meaning.is_next_stack(program, old self, @stack) }
  claim if succeeds { @cells == meaning.next_cells(program, old self) }
  claim if succeeds { meaning.are_next_frames(program, old self, @frames) }
  claim if succeeds { @output == meaning.next_output(program, old self) }
  claim if succeeds { @address == meaning.next_address(program, old self) }
  claim if succeeds { @returned_from == meaning.returns_from(program, old self) }

  // A function never disturbs the values that its callers left on the stack.
  claim (old @stack)[..(old @frames)[old @frames.size - 1].floor].is_prefix_of(@stack)

  // A watch is told of every change in memory, and of nothing else.
  claim @cells.size == old @cells.size
  claim match (old self).next_change(program) {
    some(change) => succeeds
      and (old @cells)[change.cell].number != @cells[change.cell].number
      and every cell in 0..@cells.size { cell == change.cell or @cells[cell] == (old @cells)[cell] }
    none => every cell in 0..@cells.size { @cells[cell].number == (old @cells)[cell].number }
  }

  // Every value is carried with its origin intact, apart from one that this step makes.
  claim every value: Value {
    if @holds(value) {
      (old self).holds(value) or (succeeds and is_made_between(program, old self, self, value))
    }
  }

  here = Execution { step: @steps, address: @address }
  var next = @address + 1, returned_from: Execution? = none
  match program.code[@address].op {
    :push(number) => @push(Value { number, origin: :made(here) })
    :pop => _ = @pop()
    :dup => @push(@peek(0))
    :over => @push(@peek(1))
    :swap => {
      @need(2)
      @stack.swap(@stack.size - 1, @stack.size - 2)
    }
    :compute(operator) => {
      (a, b) = (@peek(1).number, @peek(0).number)
      number = arithmetic.compute(operator, a, b) catch problem {
        fail Halt.fault(:arithmetic(problem))
      }

      @replace_top(2, Value { number, origin: :made(here) })
    }
    :load(place) => @load(place)
    :store(place) => @store(place)
    :jump(target) => next = target
    :jump_if_zero(target) => if @pop().number == 0 { next = target }
    :jump_unless_zero(target) => if @pop().number != 0 { next = target }
    :call(function) => {
      @enter(program, function, here)
      next = program.functions[function].entry
    }
    :ret => {
      // The first frame stays, so that its locals can be examined at the end.
      call = @frame().call else fail Halt.finished
      _ = @frames.pop()
      next = call.address + 1
      returned_from = call
    }
    :halt => fail Halt.finished
    :print(_) => {
      @print(Line { printed: here, value: @peek(0) })
      _ = @pop()
    }
    :say(_) => @print(Line { printed: here, value: none })
  }

  @address = next
  @returned_from = returned_from
  @steps = Size.of(@steps + 1) else out_of_time()
}

// It would take decades to get here.
pub fn out_of_time() -> never { panic("a run can't have more than 2^56 steps") }

// Returns why the next step can't be taken, or none if it can.
pub fn Machine.halt(self, program: Program) -> Halt? {
  proved require @fits(program)
  claim never panics except [out_of_time]
  claim result == meaning.obstacle(program, self)

  var trial = copy self
  trial.step(program) catch halt { return halt }
  none
}

pub data Change { cell: Size, from: Int, to: Int }

// Returns how the next step will change a number in memory, if it will.
pub fn Machine.next_change(self, program: Program) -> Change? {
  proved require @fits(program)
  claim never panics

  :store(place) = program.code[@address].op else return none
  {
    cell = match place {
      :local(_) => return none
      :cell(cell) => cell
      :element(array) => element(array, @peek(1).number)
    }

    change = Change { cell, from: @cells[cell].number, to: @peek(0).number }
    if change.from == change.to { none } else { change }
  } catch _ {
    none
  }  // A store that faults changes nothing.
}

inline fn Machine.need(self, count: Size) {
  found = @stack.size - @frame().floor
  if found < count { fail Halt.fault(:too_few_values(count, found)) }
}

// Returns the value that has `depth` others above it.
inline fn Machine.peek(self, depth: Size) -> Value {
  @need(depth + 1)
  @stack[@stack.size - 1 - depth]
}

fn Machine.pop(edit self) -> Value {
  top = @peek(0)
  @stack.truncate(@stack.size - 1)
  top
}

fn Machine.push(edit self, value: Value) {
  if @stack.size >= max_stack { fail Halt.fault(:stack_full) }
  @stack.push(value)
}

inline fn Machine.replace_top(edit self, count: Size, value: Value) {
  proved require count >= 1

  @stack.truncate(@stack.size - count)
  @stack.push(value)
}

inline fn element(array: Array, index: Int) -> Size {
  if not (0 <= index < array.size) { fail Halt.fault(:bad_index(array, index)) }
  array.first_cell + index
}

inline fn Machine.load(edit self, place: Place) {
  match place {
    :local(slot) => @push(@frame().locals[slot] else fail Halt.fault(:no_value_yet(slot)))
    :cell(cell) => @push(@cells[cell])
    :element(array) => @replace_top(1, @cells[element(array, @peek(0).number)])
  }
}

inline fn Machine.store(edit self, place: Place) {
  match place {
    :local(slot) => {
      value = @pop()
      @frames[@frames.size - 1].locals[slot] = value
    }
    :cell(cell) => {
      value = @pop()
      @cells[cell] = value
    }
    :element(array) => {
      cell = element(array, @peek(1).number)
      @cells[cell] = @peek(0)
      @stack.truncate(@stack.size - 2)
    }
  }
}

// Moves the arguments from the stack to a new frame.
inline fn Machine.enter(edit self, program: Program, function: Size, call: Execution) {
  proved require program.is_valid()

  callee = program.functions[function]
  @need(callee.parameter_count)
  if @frames.size >= max_frames { fail Halt.fault(:too_many_calls) }

  floor = @stack.size - callee.parameter_count
  locals = List<Value?>.filled_by(callee.locals.size, slot => {
    if slot < callee.parameter_count { @stack[floor + slot] } else { none }
  })

  @stack.truncate(floor)
  @frames.push(Frame { function, call, floor, locals })
}

fn Machine.print(edit self, line: Line) {
  if @output.size >= max_output { fail Halt.fault(:out_of_paper) }
  @output.push(line)
}
