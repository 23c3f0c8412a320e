// A program for the machine, with all of its names resolved. Lines are counted from 0 here, and an
// address is a position in `Program.code`.

pub const max_cells = 256

// Every frame has room for all of its function's locals, and every checkpoint copies every frame.
pub const max_locals = 256

pub table Operator | symbol: Str {
  add              | "+"
  sub              | "-"
  mul              | "*"
  div              | "/"
  mod              | "%"
  eq               | "=="
  ne               | "!="
  lt               | "<"
  le               | "<="
  gt               | ">"
  ge               | ">="
}

pub data Array { name: Text, first_cell: Size, size: Size }

// Where `load` and `store` find a value. An element's index comes from the stack.
pub type Place = local(Size) | cell(Size) | element(Array)

pub type Op =
  | push(Int)
  | pop
  | dup
  | swap
  | over
  | compute(Operator)
  | load(Place)
  | store(Place)
  | jump(address: Size)
  | jump_if_zero(address: Size)
  | jump_unless_zero(address: Size)
  | call(function: Size)
  | ret
  | halt
  | print(caption: Text)
  | say(Text)

pub data Instruction { op: Op, line: Size, function: Size }

pub data Function {
  name: Text,
  entry: Size,
  // The parameters come first.
  locals: List<Text>,
  parameter_count: Size,
}

// One cell of memory. An array's cells all have its name, and each has its own index.
pub data Cell { name: Text, index: Size?, initial: Int, line: Size }

// Such as `total` or `scores[2]`.
pub fn Cell.full_name(self) -> Text {
  if @index is some(index) { "{@name}[{index}]" } else { @name }
}

pub data Program {
  source: List<Text>,
  code: List<Instruction>,
  functions: List<Function>,
  main: Size,
  cells: List<Cell>,
  globals: Map<Text, Place>,
}

// Every address and name in the program is in range, and a function can only be left by a call, a
// return or a halt. The assembler is proved to make no other kind of program.
pub spec fn Program.is_valid(self) -> Bool {
  @has_valid_memory()
    and @main < @functions.size
    and (every index, function in @functions {
      @is_inside(index, function.entry) and function.parameter_count <= function.locals.size <= 256
    })
    and every address, instruction in @code {
      instruction.line < @source.size
        and instruction.function < @functions.size
        and @has_operand(instruction.function, instruction.op)
        and (instruction.op is :ret or @is_inside(instruction.function, address + 1))
    }
}

pub spec fn Program.has_valid_memory(self) -> Bool {
  @cells.size <= 256
    and (every cell in @cells { cell.line < @source.size })
    and every _, place in @globals { @is_in_memory(place) }
}

pub spec fn Program.is_inside(self, function: Int, address: Int) -> Bool {
  0 <= address < @code.size and @code[address].function == function
}

pub spec fn Program.has_operand(self, function: Int, op: Op) -> Bool {
  match op {
    :load(place) | :store(place) => @has_place(function, place)
    :jump(target) | :jump_if_zero(target) | :jump_unless_zero(target) =>
      @is_inside(function, target)
    :call(callee) => callee < @functions.size
    else => true
  }
}

pub spec fn Program.has_place(self, function: Int, place: Place) -> Bool {
  :local(slot) = place else return @is_in_memory(place)
  0 <= function < @functions.size and slot < @functions[function].locals.size
}

pub spec fn Program.is_in_memory(self, place: Place) -> Bool {
  match place {
    :local(_) => false
    :cell(cell) => cell < @cells.size
    :element(array) => array.first_cell + array.size <= @cells.size
  }
}

// Returns what a name means inside a function.
pub fn Program.place(self, function: Size, name: Str) -> Place? {
  claim if @has_valid_memory() and result is some(place) { @has_place(function, place) }

  if @functions[function].locals.find_where(local => local == name) is some(slot) {
    return :local(slot)
  }

  @globals.get(name)
}

// The line of an instruction as the user counts it, from 1.
pub fn Program.line_number(self, address: Size) -> Int { @code[address].line + 1 }

// Returns the address of the first instruction that's on this line or below it.
pub fn Program.address_from(self, line: Size) -> Size? {
  Size.of(try @code.find_where(instruction => instruction.line >= line))
}
