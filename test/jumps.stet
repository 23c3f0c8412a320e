// Checks that jumps take no more memory as they add up, and that `u` still returns from each.
import tasks
import ./driver { Debugger }
import ./programs { one_per_line, prints_and_counts }

// Jumps from the end this many times, and then returns from every jump.
fn peak_memory(jumps: Int) -> Int {
  var debugger = Debugger.open(one_per_line(prints_and_counts))
  debugger.press("\t", "step 0 of")
  for _ in 0..jumps {
    debugger.press("e", "has finished")
    debugger.press("\r", "step 6,089,996 of")
    debugger.press("s", "step 0 of")
  }

  for _ in 0..jumps {
    debugger.press("u", "1000000 was made on line")
    for text in ["step 6,090,001 of", "│8999 "] { debugger.wait_for(text) }
    debugger.press("s", "step 0 of")
  }

  debugger.press("u", "There's no jump to return from.")
  debugger.wait_for("step 0 of")
  debugger.quit() else panic("its memory wasn't measured")
}

fn main() {
  peaks = tasks.map([10, 40], jumps => peak_memory(jumps))
  (few, many) = (peaks[0], peaks[1])
  if many > few + few / 10 {
    panic("10 jumps took {few >> 20} MB, and 40 took {many >> 20} MB")
  }
}
