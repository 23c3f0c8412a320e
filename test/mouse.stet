// Gives up a long Enter with a click in the built program, and then lets the same Enter arrive.
import ./driver { Debugger }
import ./programs { one_per_line, seven_among_waits }

// Columns and rows count from 1.
fn click(column: Int, row: Int) -> Text { "\x1b[<0;{column};{row}M\x1b[<0;{column};{row}m" }

fn main() {
  var debugger = Debugger.open(one_per_line(seven_among_waits(16_000_000)))
  debugger.press("e", "has finished")

  // Each click is sent with its Enter, so that it comes while the jump is under way.
  debugger.press("\t\r{click(45, 13)}", "5 was declared on line 1.")
  debugger.watch_for(3s)
  debugger.press("u", "There's no jump to return from.")
  debugger.wait_for("step 320,000,021 of")

  debugger.press(click(45, 3), "7 was made on line")
  debugger.press("\r{click(45, 3)}", "step 64,000,004 of")
  debugger.press("u", "step 320,000,021 of")
  _ = debugger.quit()
}
