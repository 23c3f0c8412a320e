// Checks that jumps take no more memory as they add up, and that `u` still returns from each.
import tasks
import ./driver { Debugger }

// Prints 0 to 8,999, and finishes at step 6,090,001 with 1000000 on its stack.
const prints_and_counts = """
  cell n, func main
  again: load n, print, load n, push 1, add, dup, store n, push 9000, lt, jnz again
    push 0
  count: push 1, add, dup, push 1000000, lt, jnz count
  end
  """

// Jumps from the end this many times, and then returns from every jump.
fn peak_memory(jumps: Int) -> Int {
  var debugger = Debugger.open(prints_and_counts.replace(",", "\n"))
  debugger.press("\t", "step 0 of")
  for _ in 0..jumps {
    debugger.press("e", "has finished")
    debugger.press("\r", "step 6,089,996 of")
    debugger.press("s", "step 0 of")
  }

  for _ in 0..jumps {
    debugger.press("u", "1000000 was made on line")
    for text in ["step 6,090,001 of", "│8999 "] { debugger.wait_for(text) }
    debugger.press("s", "step 0 of")
  }

  debugger.press("u", "There's no jump to return from.")
  debugger.wait_for("step 0 of")
  debugger.quit() else panic("its memory wasn't measured")
}

fn main() {
  peaks = tasks.map([10, 40], jumps => peak_memory(jumps))
  (few, many) = (peaks[0], peaks[1])
  if many > few + few / 10 {
    panic("10 jumps took {few >> 20} MB, and 40 took {many >> 20} MB")
  }
}
