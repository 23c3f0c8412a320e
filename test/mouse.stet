// Gives up a long Enter with a click in the built program, and then lets the same Enter arrive.
import ./driver { Debugger }
import ./input { click }
import ./programs { one_per_line, seven_among_waits }

fn main() {
  var debugger = Debugger.open(one_per_line(seven_among_waits(16_000_000)))
  debugger.press("e", "has finished")

  // Each click is sent with its Enter, so that it comes while the jump is under way.
  debugger.press("\t\r{click(:memory, 0)}", "5 was declared on line 1.")
  debugger.watch_for(3s)
  debugger.press("u", "There's no jump to return from.")
  debugger.wait_for("step 320,000,021 of")

  debugger.press(click(:stack, 0), "7 was made on line")
  debugger.press("\r{click(:stack, 0)}", "step 64,000,004 of")
  debugger.press("u", "step 320,000,021 of")
  _ = debugger.quit()
}
