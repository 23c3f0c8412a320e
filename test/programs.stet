// Programs for the machine that both the scripts here and the tests in src/ run.

// Most programs in the tests have commas between their lines, so that each takes little room. This
// turns one into source that the assembler accepts. Every comma ends a line, even in quotes.
pub fn one_per_line(lines: Str) -> Text { lines.replace(",", "\n") }

pub const average: Str = embed "../examples/average.stack"

// Prints 0 to 8,999, and finishes at step 6,090,001 with 1000000 on its stack.
pub const prints_and_counts = """
  cell n, func main
  again: load n, print, load n, push 1, add, dup, store n, push 9000, lt, jnz again
    push 0
  count: push 1, add, dup, push 1000000, lt, jnz count
  end
  """

// A function named `wait`. A call of it takes 4 steps for each turn and 4 more, and leaves nothing.
pub fn wait_function(turns: Int) -> Text {
  "func wait, push {turns}, again:, push 1, sub, dup, jnz again, pop, end"
}

// Pushes a 7 after the first of five waits, and has one cell, `c`, which nothing touches.
pub fn seven_among_waits(turns: Int) -> Text {
  calls = "call wait, push 7, call wait, call wait, call wait, call wait"
  "cell c = 5, func main, {calls}, end, {wait_function(turns)}"
}
