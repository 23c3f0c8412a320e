// Programs for the tests, and a plain recording of a run to compare the debugger with. The programs
// that the scripts run too are in test/programs.stet.
import ./assembler { assemble }
import ./machine { Machine }
import ./program { Operator, Program }
import /test/programs { one_per_line }

pub const factorial: Str = embed "../examples/factorial.stack"
pub const endless = "cell n\nfunc main\nagain: load n\n push 1\n add\n store n\n jump again\nend"

// It should exchange two cells and end with 5. It ends with 3, at step 14.
pub const bad_exchange = """
  array a[2] = 5 3
  func main, push 0, push 1, call exchange, push 1, load a[], end
  func exchange i j
    load i, load j, load a[], store a[]
    load j, load i, load a[], store a[]
  end
  """

// It faults at step 13.
pub const sevens = """
  cell c = 7
  func main, push 7, push 7, swap, over, store c, call less, print, load c, push 0, div, end
  func less x y, load x, load y, sub, end
  """

// Prints 0, 1 and 2, and finishes at step 25.
pub const prints_on_return = """
  func main, push 2, call down, end
  func down n, load n, jz done, load n, push 1, sub, call down, done:, load n, print, end
  """

// Has most kinds of instruction, and an array that's named `stack`. It finishes at step 16.
pub const assorted = """
  array stack[2] = 5 6
  func main, push 1, push 9, over, swap, store stack[], dup, jz out, jnz on
  out: jump out
  on: push 4, push 8, call f, say "hi", end
  func f x, push 3, pop, jump done, done: end
  """

pub type Small = Int where 0 <= it <= 2

// Most pieces push what they need, so that a generated program runs for a while before it faults.
pub type Piece =
  | count(cell: Small)
  | set(cell: Small, Small)
  | copy_cell(from: Small, to: Small)
  | push(Small)
  | compute(Operator, cell: Small)
  | shuffle
  | keep_local(cell: Small)
  | print(cell: Small)
  | call(cell: Small)
  | skip_if_zero(cell: Small)
  | pop

fn piece_text(at: Int, piece: Piece) -> Text {
  match piece {
    :count(cell) => "push {cell}, push {cell}, load a[], load c, add, store a[]"
    :set(cell, number) => "push {cell}, push {number}, store a[]"
    :copy_cell(from, to) => "push {to}, push {from}, load a[], store a[]"
    :push(number) => "push {number}"
    :compute(operator, cell) => "load x, push {cell}, load a[], {operator.name}, store c"
    :shuffle => "load c, load x, over, swap, store c, store x"
    :keep_local(cell) => "push {cell}, load a[], store x"
    :print(cell) => "push {cell}, load a[], print, say \"done\""
    :call(cell) => "push {cell}, call down, store x"
    :skip_if_zero(cell) => "push {cell}, load a[], jz on{at}, push 0, store c, on{at}:"
    :pop => "pop"
  }
}

// The pieces repeat for ever, unless one faults. Cells 0 to 2 are `a`, and cell 3 is `c`.
pub fn generated(pieces: [Piece]) -> Program {
  var text = "array a[3] = 1 2 3, cell c = 1, func main, local x, push 5, store x, again:"
  for at, piece in pieces.first_items(12) { text.add(", {piece_text(at, piece)}") }
  text.add(", jump again, end, func down x, load x, dup, jz out, push 1, sub, call down, out: end")
  assemble(one_per_line(text)) catch e { panic("{e.message}") }
}

// Returns every state of the machine from the start, until it halts or has taken `steps`.
pub fn film(program: Program, steps: Int) -> List<Machine> {
  var machine = Machine.new(program), states = List<Machine>()
  loop {
    states.push(machine)
    if states.size > steps { return states }
    machine.step(program) catch _ { return states }
  }
}

// Where n (1) or N (-1) goes on a recording with no stops: one step that way, and then on for as
// long as there are more frames than at first.
pub fn step_over(states: [Machine], from: Int, direction: Int) -> Int {
  var step = from
  while 0 <= step + direction < states.size {
    step += direction
    if states[step].frames.size <= states[from].frames.size { break }
  }

  step
}
