// Turns source text into a Program. The first pass collects the names, and the second translates
// the instructions, so a name can be used above its declaration.
import ./program {
  Array, Cell, Function, Instruction, Op, Operator, Place, Program, max_cells, max_locals,
}

// `line` is counted from 0.
pub data Mistake { line: Size, message: Text }

// One line of source, without its comment. `quoted` is the text between its quotation marks.
type Statement { line: Size, label: Text?, words: List<Text>, quoted: Text? }

type Assembler {
  program: Program,
  // Each instruction's statement and function, in the order of their addresses.
  instructions: List<(Statement, Size)> = [],
  function_names: Map<Text, Size> = Map(),
  labels: Map<(Size, Text), Size> = Map(),
  // The function that's waiting for its `end`, and the line that began it.
  open: (Size, Size)? = none,
}

// An address is in a function, or is that of the next instruction that the function will be given.
spec fn Assembler.leads_into(self, function: Int, address: Int) -> Bool {
  if 0 <= address < @instructions.size { return @instructions[address].1 == function }
  address == @instructions.size and @open is some((open, _)) and open == function
}

// What the first pass keeps true. Once no function is open, this makes the program valid.
spec fn Assembler.is_consistent(self) -> Bool {
  functions = @program.functions
  @program.has_valid_memory()
    and (if @open is some((open, _)) { open < functions.size } else { true })
    and (every _, function in @function_names { function < functions.size })
    and (every key, address in @labels { @leads_into(key.0, address) })
    and (every index, function in functions {
      @leads_into(index, function.entry) and function.parameter_count <= function.locals.size <= 256
    })
    and every address, instruction in @instructions {
      instruction.0.line < @program.source.size
        and instruction.1 < functions.size
        and instruction.0.words.size > 0
        and (instruction.0.words[0] == "end" or @leads_into(instruction.1, address + 1))
    }
}

pub const name_bytes = ascii_set_where(c => c is 'a'..='z' | 'A'..='Z' | '0'..='9' | '_')

pub fn assemble(source: Str) -> Program {
  claim never panics
  claim if succeeds { result.is_valid() }

  lines: List<Text> = source.trim_prefix("\u{feff}").lines().map(line => "{line}")
  var assembler = Assembler {
    program: Program { source: lines, code: [], functions: [], main: 0, cells: [], globals: Map() },
  }

  for line, text in lines {
    invariant assembler.is_consistent() and assembler.program.source == lines

    assembler.collect(split(line, text))
  }

  if assembler.open is some((_, line)) {
    fail Mistake { line, message: "this function has no `end`" }
  }

  assembler.program.main = assembler.function_names.get("main")
    else fail Mistake { line: 0, message: "there's no `func main` to start from" }
  code = assembler.instructions.map(((statement, function)) => {
    Instruction { op: assembler.translate(statement, function), line: statement.line, function }
  })

  Program { ..assembler.program, code }
}

fn split(line: Size, text: Str) -> Statement {
  claim if succeeds { result.line == line }

  (before_quote, after_quote) = text.cut('"')
  (code, comment) = before_quote.cut(';')
  var words: List<Text> = code.words().map(word => "{word}")
  var label: Text? = none, quoted: Text? = none
  if words.first() is some(first) and first.strip_suffix(":") is some(name) {
    label = "{name}"
    _ = words.remove(0)
  }

  if comment is none and after_quote is some(rest) {
    (inside, some(after)) = rest.cut('"')
      else fail Mistake { line, message: "this text has no closing quote" }
    if words.is_empty() or not after.cut(';').0.is_blank() {
      fail Mistake { line, message: "quoted text has to come last, after `print` or `say`" }
    }

    quoted = "{inside}"
  }

  Statement { line, label, words, quoted }
}

fn Statement.mistake(self, message: Str) -> Mistake { Mistake { line: @line, message } }

fn Statement.number(self, word: Str) -> Int {
  word.to_int() else fail @mistake("`{word}` isn't a whole number that fits in 64 bits")
}

fn Statement.check_name(self, name: Str) {
  if name.is_empty() or name[0].is_digit() or name.skip(0, name_bytes) < name.size {
    fail @mistake("`{name}` isn't a name: use letters, digits and _, and no digit first")
  }
}

fn Assembler.collect(edit self, take statement: Statement) {
  proved require @is_consistent() and statement.line < @program.source.size
  claim if succeeds { @is_consistent() and @program.source == old @program.source }

  if statement.label is some(label) { @add_label(statement, label) }
  [word, ..] = statement.words else return
  if statement.quoted is not none and word != "print" and word != "say" {
    fail statement.mistake("only `print` and `say` take quoted text")
  }

  if word == "func" { return @begin_function(statement) }
  if word == "cell" or word == "array" { return @declare(statement) }
  (function, _) = @open else fail statement.mistake("`{word}` has to be inside a `func`")
  if word == "local" {
    if statement.words.size == 1 { fail statement.mistake("`local` needs a name") }
    return @add_locals(statement, function, statement.words[1..])
  }

  if word == "end" { @open = none }
  @instructions.push((statement, function))
}

fn Assembler.add_label(edit self, statement: Statement, label: Str) {
  proved require @is_consistent()
  claim if succeeds { @is_consistent() and @program.source == old @program.source }

  statement.check_name(label)
  (function, _) = @open else fail statement.mistake("a label has to be inside a `func`")
  key = (function, "{label}")
  if @labels.has(key) {
    fail statement.mistake("the label `{label}` is already in use")
  }

  @labels[key] = @instructions.size
}

fn Assembler.begin_function(edit self, statement: Statement) {
  proved require @is_consistent()
  claim if succeeds { @is_consistent() and @program.source == old @program.source }

  if @open is not none { fail statement.mistake("the function above has no `end`") }
  [_, name, ..] = statement.words else fail statement.mistake("`func` needs a name")
  statement.check_name(name)
  if @function_names.has(name) {
    fail statement.mistake("there's already a function `{name}`")
  }

  parameters = statement.words[2..]
  if name == "main" and not parameters.is_empty() {
    fail statement.mistake("`main` can't have parameters")
  }

  function = @program.functions.size
  @program.functions.push(Function {
    name,
    entry: @instructions.size,
    locals: [],
    parameter_count: parameters.size,
  })

  @function_names[name] = function
  @open = (function, statement.line)
  @add_locals(statement, function, parameters)
}

fn Assembler.add_locals(edit self, statement: Statement, function: Size, names: [Text]) {
  proved require function < @program.functions.size
    and @program.functions[function].locals.size <= 256
  claim if succeeds { @has_added_locals(old self, function, names.size) }

  for name in names {
    statement.check_name(name)
    if @program.place(function, name) is not none {
      fail statement.mistake("the name `{name}` is already in use")
    }

    if @program.functions[function].locals.size >= max_locals {
      fail statement.mistake("a function can have only {max_locals} parameters and locals")
    }

    @program.functions[function].locals.push(name)
  }
}

spec fn Assembler.has_added_locals(self, before: Assembler, function: Int, count: Int) -> Bool {
  (now, was) = (@program.functions, before.program.functions)
  identical(self, Assembler { ..before, program: Program { ..before.program, functions: now } })
    and now.size == was.size
    and every index in 0..now.size {
      now[index].entry == was[index].entry
        and now[index].parameter_count == was[index].parameter_count
        and now[index].locals.size
          == was[index].locals.size + if index == function { count } else { 0 }
        and (index != function or now[index].locals.size <= 256)
    }
}

// Reads `cell total = 5` or `array scores[3] = 1 2 3`. Cells that are given no number start at 0.
fn Assembler.declare(edit self, statement: Statement) {
  proved require @is_consistent() and statement.line < @program.source.size
  claim if succeeds { @is_consistent() and @program.source == old @program.source }

  if @open is not none {
    fail statement.mistake("memory has to be declared outside any `func`")
  }

  is_array = statement.words[0] == "array"
  form = if is_array { "array NAME[SIZE] = NUMBERS" } else { "cell NAME = NUMBER" }
  malformed = statement.mistake("write `{form}`, or leave out the `=` and what follows it")
  (left, right) = statement.words[1..].join(" ").cut('=')
  (name, bracketed) = left.trim().cut('[')
  if is_array != (bracketed is not none) { fail malformed }
  size = if bracketed is some(rest) {
    statement.number(rest.strip_suffix("]") else fail malformed)
  } else {
    1
  }

  numbers = (right else "").words().map(word => statement.number(word))
  if right is not none and numbers.is_empty() { fail malformed }

  statement.check_name(name)
  if @program.globals.has(name)
      or @program.functions.any(f => f.locals.any(local => local == name)) {
    fail statement.mistake("the name `{name}` is already in use")
  }

  first_cell = @program.cells.size
  if size < 1 { fail statement.mistake("an array needs at least one cell") }
  if size > max_cells - first_cell {
    fail statement.mistake("the machine has only {max_cells} cells")
  }

  if numbers.size > size { fail statement.mistake("there are more numbers than cells") }

  @program.globals[name] = if is_array {
    :element(Array { name, first_cell, size })
  } else {
    :cell(first_cell)
  }

  for index in 0..size {
    @program.cells.push(Cell {
      name,
      index: if is_array { index } else { none },
      initial: numbers.get(index) else 0,
      line: statement.line,
    })
  }
}

fn Assembler.translate(self, statement: Statement, function: Size) -> Op {
  proved require @is_consistent() and @open is none
  claim if succeeds {
    match result {
      :load(place) | :store(place) => @program.has_place(function, place)
      :jump(target) | :jump_if_zero(target) | :jump_unless_zero(target) =>
        @leads_into(function, target)
      :call(callee) => callee < @program.functions.size
      else => true
    }
  }

  claim if succeeds and statement.words[0] == "end" { result is :ret }

  word = statement.words[0]
  match word {
    "push" => :push(statement.number(statement.operand("a number")))
    "load" => :load(@place(statement, function))
    "store" => :store(@place(statement, function))
    "jump" => :jump(@target(statement, function))
    "jz" => :jump_if_zero(@target(statement, function))
    "jnz" => :jump_unless_zero(@target(statement, function))
    "call" => {
      name = statement.operand("a function's name")
      :call(@function_names.get(name) else fail statement.mistake("there's no function `{name}`"))
    }
    "print" | "say" if statement.words.size > 1 => fail statement.mistake("put the text in quotes")
    "print" => :print(statement.quoted else "")
    "say" => :say(statement.quoted else fail statement.mistake("`say` needs quoted text"))
    else => {
      op = op_without_operand(word) else fail statement.mistake("there's no instruction `{word}`")
      if statement.words.size > 1 { fail statement.mistake("`{word}` takes nothing after it") }
      op
    }
  }
}

fn op_without_operand(word: Str) -> Op? {
  match word {
    "pop" => :pop
    "dup" => :dup
    "swap" => :swap
    "over" => :over
    "ret" | "end" => :ret
    "halt" => :halt
    else => :compute(try Operator.from_name(word))
  }
}

fn Statement.operand(self, what: Str) -> Str {
  [_, operand] = @words else fail @mistake("`{@words[0]}` needs {what}, and nothing else")
  operand
}

fn Assembler.target(self, statement: Statement, function: Size) -> Size {
  label = statement.operand("a label")
  @labels.get((function, "{label}"))
    else fail statement.mistake("there's no label `{label}` in this function")
}

fn Assembler.place(self, statement: Statement, function: Size) -> Place {
  operand = statement.operand("a name")
  (name, index) = operand.cut('[')
  place = @program.place(function, name) else fail statement.mistake("`{name}` isn't declared")
  if place is :element(_) {
    if index != "]" {
      fail statement.mistake("write `{name}[]`, and push the index first")
    }
  } else if index is not none {
    fail statement.mistake("`{name}` isn't an array")
  }

  place
}
