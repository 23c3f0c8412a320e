// Checks that a key pauses a run within a quarter of a second, whatever conditions are set.
import ./driver { Debugger }
import ./input { down }

const spin = "func main\nspin:\n  jump spin\nend"

// Sets a breakpoint on the line that the cursor is on, and pastes its condition.
fn break_if(edit debugger: Debugger, condition: Str) {
  debugger.press("c", "Stop at line")
  debugger.press("\x1b[200~{condition}\x1b[201~\r", "stops if")
}

fn run_and_pause(edit debugger: Debugger, key: Str) {
  debugger.press(key, "Any key pauses.")
  debugger.pause_after(1s, key)
}

fn check_pauses() {
  var debugger = Debugger.open(spin)
  break_if(edit debugger, "1+".repeat(496) + "1<0")
  for key in ["r", "e", "R"] { run_and_pause(edit debugger, key) }
  _ = debugger.quit()
}

// Each of these conditions has about as many parts as one can.
fn check_pauses_with_many() {
  count = 600
  var debugger =
    Debugger.open("func main\nspin:\n{"push 1\npop\n".repeat(count / 2)}jump spin\nend")
  for done in 0..count {
    break_if(edit debugger, "-".repeat(994) + "step<0")
    debugger.press(down, "Line {done + 4}:")
  }

  for key in ["e", "r", "R"] { run_and_pause(edit debugger, key) }
  _ = debugger.quit()
}

// Each of these runs takes many slices.
fn check_stops() {
  var debugger = Debugger.open(spin)
  break_if(edit debugger, "1+".repeat(479) + "1==step%100000")
  for (key, step) in [
    ("r", "480"),
    ("r", "100,480"),
    ("r", "200,480"),
    ("R", "100,480"),
    ("R", "480"),
  ] {
    debugger.press(key, "step {step} of")
    debugger.wait_for("Breakpoint.")
  }

  debugger.press("R", "This is the start")
  _ = debugger.quit()
}

fn main() {
  check_pauses()
  check_pauses_with_many()
  check_stops()
}
