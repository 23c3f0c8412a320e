// Runs over a call of 30,000,000 steps in the built program, and pauses one that would take days.
import ./driver { Debugger }
import ./programs { one_per_line }

fn open_counting_to(limit: Int) -> Debugger {
  lines = """
    func main, push 0, call count, call leave, say "never", end
    func count n, load n
    again: push 1, add, dup, push {limit}, lt, jnz again
    end
    func leave, push 9, halt, end
    """
  Debugger.open(one_per_line(lines))
}

fn check_arrivals() {
  var debugger = open_counting_to(5_000_000)
  for step in ["1", "30,000,004", "30,000,006"] { debugger.press("n", "step {step} of") }
  for text in ["The program has finished.", "│leave ← line 4", "│main", "nothing yet"] {
    debugger.wait_for(text)
  }

  for step in ["30,000,005", "30,000,004", "1"] { debugger.press("N", "step {step} of") }

  // Even one byte for each step of the call would be more than this.
  debugger.quit_within(megabytes: 28)
}

fn check_pause() {
  var debugger = open_counting_to(5_000_000_000_000)
  debugger.press("nn", "Running forward. Any key pauses.")
  debugger.pause_after(1s, "n")
  debugger.wait_for("│count ← line 3")

  next = (debugger.step() + 1).with_commas()
  debugger.press("n", "step {next} of {next} seen")
  _ = debugger.quit()
}

fn main() {
  check_arrivals()
  check_pause()
}
