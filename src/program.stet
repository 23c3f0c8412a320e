// A program for the machine, with all of its names resolved. Lines are counted from 0 here, and an
// address is a position in `Program.code`.

pub const max_cells = 256

// Every frame has room for all of its function's locals, and every checkpoint copies every frame.
pub const max_locals = 256

pub table Operator | symbol: Str {
  add              | "+"
  sub              | "-"
  mul              | "*"
  div              | "/"
  mod              | "%"
  eq               | "=="
  ne               | "!="
  lt               | "<"
  le               | "<="
  gt               | ">"
  ge               | ">="
}

pub data Array { name: Text, first_cell: Size, size: Size }

// Where `load` and `store` find a value. An element's index comes from the stack.
pub type Place = local(Size) | cell(Size) | element(Array)

pub type Op =
  | push(Int)
  | pop
  | dup
  | swap
  | over
  | compute(Operator)
  | load(Place)
  | store(Place)
  | jump(address: Size)
  | jump_if_zero(address: Size)
  | jump_unless_zero(address: Size)
  | call(function: Size)
  | ret
  | halt
  | print(caption: Text)
  | say(Text)

pub data Instruction { op: Op, line: Size, function: Size }

pub data Function {
  name: Text,
  entry: Size,
  // The parameters come first.
  locals: List<Text>,
  parameter_count: Size,
}

// One cell of memory. An array's cells have names such as `scores[2]`.
pub data Cell { name: Text, initial: Int, line: Size }

pub data Program {
  source: List<Text>,
  code: List<Instruction>,
  functions: List<Function>,
  main: Size,
  cells: List<Cell>,
  globals: Map<Text, Place>,
}

// Returns what a name means inside a function.
pub fn Program.place(self, function: Size, name: Str) -> Place? {
  if @functions[function].locals.find_where(local => local == name) is some(slot) {
    return :local(slot)
  }

  @globals.get(name)
}

// The line of an instruction as the user counts it, from 1.
pub fn Program.line_number(self, address: Size) -> Int { @code[address].line + 1 }

// Returns the address of the first instruction that's on this line or below it.
pub fn Program.address_from(self, line: Size) -> Size? {
  Size.of(try @code.find_where(instruction => instruction.line >= line))
}
