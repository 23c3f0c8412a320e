// Follows a value across 30,000,000 steps in the built program, and pauses an `f` that never ends.
import ./driver { Debugger }
import ./input { right }
import ./programs { one_per_line }

const counts_and_spins = """
  cell c
  func main, push 7, store c, push 0
  count: push 1, add, dup, push 5000000, lt, jnz count
    load c
  spin: jump spin, end
  """

fn main() {
  var debugger = Debugger.open(one_per_line(counts_and_spins))
  debugger.press("{right}{right}w", "step 2 of")
  debugger.press("f", "7 is about to be copied from c to the top.")
  debugger.wait_for("step 30,000,003 of")
  debugger.press("F", "7 is about to be moved from the top to c.")
  debugger.wait_for("step 1 of")
  debugger.press("u", "step 30,000,003 of")

  debugger.press("f", "Following the value forward. Any key pauses.")
  debugger.pause_after(2s, "f")
  debugger.wait_for("step 30,000,003 of 30,000,003 seen")

  // Only in the memory pane does `w` watch a cell at once.
  debugger.press("w", "Watching c.")
  debugger.press("u", "step 2 of")

  // Even one byte for each step that was searched would be more than this.
  debugger.quit_within(megabytes: 28)
}
