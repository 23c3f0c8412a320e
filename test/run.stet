// Takes the built program through short sessions, from the smallest machine to the fullest.
import ./driver { Debugger }
import ./input { down }
import ./programs { average, one_per_line }

// Fills the memory, the output, the stack and the frames, and then counts to 3,000,000.
const fullest = """
  array spare[255]
  cell n
  func main
  fill: push 7, print, load n, push 1, add, dup, store n, push 10000, lt, jnz fill
    push 254, call dive
  end
  func dive left
    push 1, push 2, push 3, push 4, load left, jz spin
    load left, push 1, sub, call dive
  spin: push 5, push 6
  again: load n, push 1, add, dup, store n, push 3000000, lt, jnz again
    push 7, push 8, push 9
  end
  """

// By the end there's no checkpoint before the 42 was made, so going there takes several slices.
const long_ago = """
  cell answer, cell n, func main
  first: load n, push 1, add, dup, store n, push 100000, lt, jnz first
    push 42, store answer
  second: load n, push 1, add, dup, store n, push 3000000, lt, jnz second
  end
  """

// Each exchange is some keys, and what they should bring to the screen.
fn debug(source: Str, exchanges: [(Str, Str)]) {
  var debugger = Debugger.open(source)
  for (keys, text) in exchanges { debugger.press(keys, text) }
  _ = debugger.quit()
}

fn main() {
  debug(average, [("r", "has finished"), ("\t\r", "work out 311 / 5")])
  debug("func main\nagain: jump again\nend", [
    ("r", "Running forward"),
    (" ", "Paused"),
    ("R", "step 0 of"),
  ])

  debug(one_per_line(long_ago), [
    ("r", "has finished"),
    ("w\r", "step 800,000 of"),
    ("u", "has finished"),
  ])

  // A text and a name of a megabyte each are cut to fit their panes.
  (text, name) = ("word ".repeat(200_000), "n".repeat(1_000_000))
  debug("array {name}[2] = 1 42\nfunc main\npush 777\nprint \"{text}\"\nend", [
    ("e", "word word word… 777"),
    ("w{down}", "nnn…[1]"),
  ])

  // With the most locals too, each checkpoint is slow to copy, so that one counts less far.
  spare = List.filled_by(255, slot => "v{slot}").join(" ")
  with_locals =
    fullest.replace("dive left", "dive left, local {spare}").replace("3000000", "200000")
  for source in [fullest, with_locals[..]] {
    debug(one_per_line(source), [
      ("r", "the stack is full"),
      ("\t\t\t\t\r", "step 99,990 of"),
      ("u", "the stack is full"),
      ("F", "7 is about to be moved from the top to the output."),
      ("f", "Nothing more touches 7 before the program faults."),
      ("R", "This is the start"),
    ])
  }
}
