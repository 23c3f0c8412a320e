// Enter, which goes to what made a value, and u, which returns from there.
import ./harness { long_after, open, open_lines, pane_text, shows }
import /src/panes { Pane }
import /src/samples { factorial }
import /test/input { down, right, up }
import /test/programs { average, prints_and_counts }

test "a wrong answer is traced back through its operands, and u retraces the way" {
  var screen = open(average)
  _ = screen.press(right.repeat(80))
  expect shows(screen.focus(:stack), "62 was made on line 12, at step 67.")
  at_division = screen.press("\r")
  expect shows(at_division, "12▶ div") and shows(at_division, "Next: work out 311 / 5.")
  at_sum = screen.press(down + "\r")
  expect shows(at_sum, "26▶ add") and shows(at_sum, "Next: work out 247 + 64.")
  at_start = screen.press("\r")
  expect shows(at_start, "Line 4 declares 64.")
    and shows(at_start, "step 0 of")
    and screen.app.cursor == 3

  expect shows(screen.press("u"), "26▶ add")
  expect shows(screen.press("u"), "311 was made on line 26")
  expect shows(screen.press("u"), "The program has finished.")
  expect shows(screen.press("u"), "There's no jump to return from.")
}

test "a frame, a local, a cell and a line of output each lead to what made them" {
  (pane, keys, expected) = each(
    (Pane.frames, "", "14▶ call factorial"),
    (Pane.frames, down, "11▶ add"),
    (Pane.memory, "", "11▶ add"),
    (Pane.output, "", "30▶ mul"),
    (Pane.output, up, "7▶ say"),
  )
  var screen = open(factorial)
  _ = screen.press(right.repeat(30))
  _ = screen.focus(pane)
  expect shows(screen.press(keys + "\r"), expected)
}

test "Enter stays put where nothing was made" {
  var screen = open(average)
  expect shows(screen.press("\r"), "Select a value first")
  _ = screen.focus(:stack)
  expect shows(screen.press("\r"), "step 0 of")
  _ = screen.press(right.repeat(2))
  screen.select(:frames, 2)
  expect shows(screen.press("\r"), "No instruction made that.")
  expect screen.app.now().steps == 2
}

test "a jump far back can be paused, and then it hasn't happened" {
  var screen = long_after()
  expect shows(screen.press("\r"), "Any key pauses.")
  text = screen.press(" ")
  expect shows(text, "Paused.") and shows(text, "step 5,000,000 of")
  expect shows(screen.press("u"), "There's no jump to return from.")
}

test "a jump far back arrives if it's left to, and u returns from it" {
  var screen = long_after()
  _ = screen.press("\r")
  text = screen.wait()
  expect shows(text, "step 400,000 of") and shows(text, "This instruction makes 42.")
  expect screen.session.focused_name() == "stack"
  expect shows(screen.finish("u"), "step 5,000,000 of")
}

test "u passes every stop, and leaves them set" {
  set_time_limit(120s)
  var screen = open_lines(prints_and_counts)
  _ = screen.finish("bwwe")
  _ = screen.focus(:stack)
  expect shows(screen.finish("\r"), "step 6,089,996 of")
  expect shows(screen.finish("su"), "step 6,090,001 of")
  expect screen.app.now().output.size == 9000
    and screen.app.now().output[8999].value?.number == 8999
  for_watch = screen.finish("R")
  expect shows(for_watch, "step 89,996 of") and shows(for_watch, "Watch:")
  for_breakpoint = screen.finish("R")
  expect shows(for_breakpoint, "step 89,990 of") and shows(for_breakpoint, "Breakpoint.")
}

test "u returns to a moment that's far behind" {
  set_time_limit(120s)
  var screen = open_lines(prints_and_counts)
  _ = screen.press(right.repeat(5))
  _ = screen.focus(:stack)
  expect shows(screen.press("\r"), "step 4 of")
  expect shows(screen.finish("e"), "The program has finished.")
  text = screen.finish("u")
  expect shows(text, "step 5 of") and shows(text, "1 was made on line")
  expect pane_text(text, :output) == "0"
}

test "a long u can be paused by any key, and then it hasn't happened" {
  var screen = open("func main\n push 7\n push 0\ncount: push 1\n add\n jump count\nend", 100)
  _ = screen.press("r")
  for _ in 1..5 { _ = screen.wait() }
  _ = screen.press(" ")
  screen.select(:stack, 2)
  expect shows(screen.press("\r"), "step 0 of 500")
  _ = screen.focus(:output)
  screen.check_paused_jump("u", "Returning from the jump", "step 0 of", slices: 3)
  text = screen.finish("u")
  expect shows(text, "step 500 of") and shows(text, "7 was made on line 2")
  expect shows(screen.press("u"), "There's no jump to return from.")
}
