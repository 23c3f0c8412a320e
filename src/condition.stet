// A breakpoint's condition, such as `i == 3 and scores[i] > top`. It's true if it isn't 0.
import scan
import ./arithmetic { exact, truth }
import ./assembler { name_bytes }
import ./machine { Machine }
import ./program { Array, Operator, Program }

// This bounds how deeply parsing and evaluating recurse, and how long evaluating takes.
const max_bytes = 1000

// The claims' limit on a condition's terms and operators. It's twice `max_bytes`, since the parser
// makes at most two for each byte. It's written out so that raising `max_bytes` breaks a proof,
// rather than loosening the claims unseen.
pub const max_parts = 2000

// The debugger's own words. A `$` before one says that it isn't the program's name.
pub type Word = top | stack | height | depth | step

type Expression =
  | number(Int)
  | local(slot: Size, name: Text)
  | cell(Size)
  | element(Array, index: Expression)
  // The name is `stack` or `$stack`, whichever means the machine's stack in this function. It's for
  // the message when there's no such index, since evaluating doesn't have the program to look in.
  | stack(name: Text, index: Expression)
  | height
  | depth
  | step
  | compute(Operator, Expression, Expression)
  | both(Expression, Expression)
  | either(Expression, Expression)

// It can only be checked in the function that it was parsed for.
pub type Condition {
  pub readonly text: Text,
  // It's shared, since every event on the screen copies all the breakpoints.
  expression: Frozen<Expression>,
}
  claim parts(@expression.value) <= max_parts

// How many terms and operators it has. Each that's worked out counts as one unit of work.
spec fn parts(expression: Expression) -> Int {
  claim result >= 1

  1 + match expression {
    :element(_, index) | :stack(_, index) => parts(index)
    :compute(_, left, right) | :both(left, right) | :either(left, right) =>
      parts(left) + parts(right)
    :number(_) | :local(_, _) | :cell(_) | :height | :depth | :step => 0
  }
}

// Why a condition can't be read, or can't be worked out at some moment.
pub data Trouble { message: Text }

type Parser { input: scan.Scanner, program: read Program, function: Size }

// Every cell and local that the condition names is one that this function can see.
pub spec fn Condition.fits(self, program: Program, function: Int) -> Bool {
  0 <= function < program.functions.size
    and @is_in_range(program.cells.size, program.functions[function].locals.size)
}

pub spec fn Condition.is_in_range(self, cell_count: Int, local_count: Int) -> Bool {
  is_in_range(@expression.value, cell_count, local_count)
}

spec fn is_in_range(expression: Expression, cell_count: Int, local_count: Int) -> Bool {
  match expression {
    :local(slot, _) => slot < local_count
    :cell(cell) => cell < cell_count
    :element(array, index) =>
      array.first_cell + array.size <= cell_count and is_in_range(index, cell_count, local_count)
    :stack(_, index) => is_in_range(index, cell_count, local_count)
    :compute(_, left, right) | :both(left, right) | :either(left, right) =>
      is_in_range(left, cell_count, local_count) and is_in_range(right, cell_count, local_count)
    :number(_) | :height | :depth | :step => true
  }
}

// The parser has only moved along its input. What it read there is in range, and has at most two
// parts for each byte.
spec fn Parser.has_read(self, before: Parser, expression: Expression) -> Bool {
  @has_read_rest(before, expression, 0)
}

// The same, where the expression began `earlier` bytes before.
spec fn Parser.has_read_rest(self, before: Parser, expression: Expression, earlier: Int) -> Bool {
  identical(@program, before.program)
    and @function == before.function
    and parts(expression) <= 2 * (earlier + before.input.remaining() - @input.remaining())
    and if @program.has_valid_memory() and @program.functions.get(@function) is some(function) {
      is_in_range(expression, @program.cells.size, function.locals.size)
    } else {
      true
    }
}

// A symbol comes before any that it starts with.
const comparisons: List<Operator> = [:eq, :ne, :le, :ge, :lt, :gt]
const sums: List<Operator> = [:add, :sub]
const products: List<Operator> = [:mul, :div, :mod]

pub fn parse(text: Str, program: Program, function: Size) -> Condition {
  proved require program.is_valid() and function < program.functions.size
  claim if succeeds { result.fits(program, function) }

  if text.size > max_bytes {
    fail Trouble { message: "that's longer than {max_bytes} bytes" }
  }

  var parser = Parser { input: scan.new(text), program, function }
  expression = parser.disjunction()
  if parser.input.skip_to_token() is some(next) {
    fail parser.expected(if next == '=' { "`==`" } else { "`and`, `or` or the end" })
  }

  Condition { text: text.trim(), expression: Frozen.of(expression) }
}

fn Parser.expected(self, what: Str) -> Trouble {
  rest = @input.rest.trim()
  Trouble { message: "expected {what} at {if rest.is_empty() { "the end" } else { "`{rest}`" }}" }
}

fn Parser.operator(edit self, choices: [Operator]) -> Operator? {
  for choice in choices {
    if @input.eat_token(choice.symbol) { return choice }
  }

  none
}

fn Parser.disjunction(edit self) -> Expression {
  claim if succeeds { @has_read(old self, result) }

  var left = @conjunction()
  while @input.eat_keyword("or", name_bytes) { left = :either(left, @conjunction()) }
  left
}

fn Parser.conjunction(edit self) -> Expression {
  claim if succeeds { @has_read(old self, result) }

  var left = @comparison()
  while @input.eat_keyword("and", name_bytes) { left = :both(left, @comparison()) }
  left
}

fn Parser.comparison(edit self) -> Expression {
  claim if succeeds { @has_read(old self, result) }

  if has_negation(@program, @function) and @input.eat_keyword("not", name_bytes) {
    return :compute(:eq, @comparison(), :number(0))
  }

  left = @sum()
  if @operator(comparisons) is some(operator) { :compute(operator, left, @sum()) } else { left }
}

fn Parser.sum(edit self) -> Expression {
  claim if succeeds { @has_read(old self, result) }

  var left = @product()
  while @operator(sums) is some(operator) { left = :compute(operator, left, @product()) }
  left
}

fn Parser.product(edit self) -> Expression {
  claim if succeeds { @has_read(old self, result) }

  var left = @term()
  while @operator(products) is some(operator) { left = :compute(operator, left, @term()) }
  left
}

fn Parser.term(edit self) -> Expression {
  claim if succeeds { @has_read(old self, result) }

  if @input.eat_token("-") {
    // The smallest number has no positive twin, so a number is read with its sign.
    if @input.peek_byte() is some('0'..='9') { return number("-{@input.eat_word(name_bytes)}") }
    return :compute(:sub, :number(0), @term())
  }

  if @input.eat_token("(") { return @closed_by(")") }
  if @input.eat_token("$") {
    return @own_word(@input.eat_while(name_bytes)) else fail misused_dollar()
  }

  word = @input.eat_word(name_bytes)
  if word.is_empty() { fail @expected("a number or a name") }
  if word[0].is_digit() { number(word) } else { @named(word) }
}

fn misused_dollar() -> Trouble {
  words = Word.all.map(word => "${word.name}")
  last = words.size - 1
  Trouble { message: "`$` can only begin {words[..last].join(", ")} or {words[last]}" }
}

fn number(word: Str) -> Expression {
  :number(word.to_int() else fail Trouble { message: "`{word}` isn't a 64-bit number" })
}

fn Parser.closed_by(edit self, bracket: Str) -> Expression {
  claim if succeeds { @has_read(old self, result) }

  inner = @disjunction()
  if not @input.eat_token(bracket) { fail @expected("`{bracket}`") }
  inner
}

fn Parser.index(edit self) -> Expression {
  claim if succeeds { @has_read(old self, result) }

  if not @input.eat_token("[") { fail @expected("an index in [ ]") }
  @closed_by("]")
}

// The program's own names come before the debugger's.
fn Parser.named(edit self, name: Str) -> Expression {
  proved require not name.is_empty()
  claim if succeeds { @has_read_rest(old self, result, name.size) }

  match @program.place(@function, name) {
    some(:local(slot)) => :local(slot, name)
    some(:cell(cell)) => :cell(cell)
    some(:element(array)) => :element(array, @index())
    none => @own_word(name)
      else fail Trouble { message: "there's no `{name}` in {@program.functions[@function].name}" }
  }
}

// Returns none if it isn't one of the debugger's words.
fn Parser.own_word(edit self, word: Str) -> Expression? {
  claim if succeeds and result is some(own) { @has_read_rest(old self, own, word.size) }

  match try Word.from_name(word) {
    :top => :stack(Word.stack.spelling(@program, @function), :number(0))
    :stack => :stack(Word.stack.spelling(@program, @function), @index())
    :height => :height
    :depth => :depth
    :step => :step
  }
}

// The shortest way to write the word in this function.
pub fn Word.spelling(self, program: Program, function: Size) -> Text {
  if program.place(function, @name) is none { "{@name}" } else { "${@name}" }
}

// Whether `not` is an operator in this function. It stands where a name could, as `and` and `or`
// never do, so it has to give way to one.
pub fn has_negation(program: Program, function: Size) -> Bool {
  program.place(function, "not") is none
}

// Whether the condition is true at this moment, or none if it has no answer.
pub spec fn Condition.answer(self, machine: Machine) -> Bool? {
  (try worth(@expression.value, machine)) != 0
}

// What an expression means, in exact arithmetic.
spec fn worth(expression: Expression, machine: Machine) -> Int? {
  match expression {
    :number(constant) => constant
    :local(slot, _) => (try (try machine.frames.last()).locals.get(slot))?.number
    :cell(cell) => machine.cells.get(cell)?.number
    :element(array, index) => {
      at = try worth(index, machine)
      if 0 <= at < array.size { machine.cells.get(array.first_cell + at)?.number } else { none }
    }
    :stack(_, index) => machine.stack.reversed().get(try worth(index, machine))?.number
    :height => machine.stack.size
    :depth => machine.frames.size
    :step => machine.steps
    :compute(operator, left, right) => {
      (a, b) = (try worth(left, machine), try worth(right, machine))
      if operator is :div | :mod and b == 0 { return none }
      if -(1 << 63) <= exact(operator, a, b) < 1 << 63 { exact(operator, a, b) } else { none }
    }
    :both(left, right) => if (try worth(left, machine)) == 0 {
      0
    } else {
      min((try worth(right, machine)).abs(), 1)
    }
    :either(left, right) => if (try worth(left, machine)) != 0 {
      1
    } else {
      min((try worth(right, machine)).abs(), 1)
    }
  }
}

// Adds the parts that it works out to `work`.
pub fn Condition.holds(self, machine: Machine, edit work: Size) -> Bool {
  proved require work <= 1 << 32
  proved require @is_in_range(machine.cells.size, machine.frame().locals.size)
  claim never panics except ["deep recursion"]
  claim evaluate.calls.size == work - old work <= max_parts
  claim if succeeds { @answer(machine) == result } else { @answer(machine) is none }

  evaluate(@expression.value, machine, edit work) != 0
}

fn evaluate(expression: Expression, machine: Machine, edit work: Size) -> Int {
  proved require work + parts(expression) <= 1 << 33
  proved require is_in_range(expression, machine.cells.size, machine.frame().locals.size)
  claim never panics except ["deep recursion"]
  claim 1 + evaluate.calls.size == work - old work <= parts(expression)
  claim if succeeds {
    worth(expression, machine) == result
  } else {
    worth(expression, machine) is none
  }

  work += 1
  match expression {
    :number(constant) => constant
    :local(slot, name) => machine.frame().locals[slot]?.number
      else fail Trouble { message: "{name} is unset" }
    :cell(cell) => machine.cells[cell].number
    :element(array, index) => {
      at = evaluate(index, machine, edit work)
      if not (0 <= at < array.size) { fail Trouble { message: "there's no {array.name}[{at}]" } }
      machine.cells[array.first_cell + at].number
    }
    :stack(name, index) => {
      at = evaluate(index, machine, edit work)
      if not (0 <= at < machine.stack.size) { fail Trouble { message: "there's no {name}[{at}]" } }
      machine.stack[machine.stack.size - 1 - at].number
    }
    :height => machine.stack.size
    :depth => machine.frames.size
    :step => machine.steps
    :compute(operator, left, right) => {
      (a, b) = (evaluate(left, machine, edit work), evaluate(right, machine, edit work))
      arithmetic.compute(operator, a, b) catch problem {
        fail Trouble {
          message: if problem is :overflow { "it overflows" } else { "it divides by zero" },
        }
      }
    }
    :both(left, right) =>
      truth(evaluate(left, machine, edit work) != 0 and evaluate(right, machine, edit work) != 0)
    :either(left, right) =>
      truth(evaluate(left, machine, edit work) != 0 or evaluate(right, machine, edit work) != 0)
  }
}
