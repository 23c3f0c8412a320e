import ./samples { factorial }
import ./view_tests/harness { Screen, beside_code, long_after, open, open_lines, pane_text, shows }
import /test/input { down, end, escape, every_pane, left, right, up }
import /test/programs { average, prints_and_counts }

test "the code, stack, frames, memory and output are shown together" {
  var screen = open(factorial)
  text = screen.press(right.repeat(30))
  expect shows(text, "step 30 of 30 seen")
    and shows(text, "25▶ load n")
    and shows(text, "Next: load n.")
  expect shows(text, "│empty ││factorial ← line 14 │") and shows(text, "│ n 2 │")
  expect shows(text, "│last 2 ││Factorials │")
}

test "stepping back shows the same screens in reverse" {
  var screen = open(average)
  _ = screen.press(right.repeat(80))
  _ = screen.press(left.repeat(screen.app.furthest))
  var seen = List<Text>()
  while screen.app.now().steps < screen.app.furthest {
    seen.push(beside_code(screen.press("")))
    _ = screen.press(right)
  }

  expect seen.size > 60
  for earlier in reverse seen { expect beside_code(screen.press(left)) == earlier }
  expect shows(screen.press(left), "This is the start of the program.")
}

test "a fault is explained, and its operands are still on the stack" {
  var screen = open("func main\n push 7\n push 0\n div\nend")
  text = screen.press(right.repeat(5))
  expect shows(text, "Fault on line 4: it would divide by zero.") and shows(text, "4▶ div")
  expect shows(text, "top 0") and shows(text, "[1] 7") and shows(text, "step 2 of 2")
}

test "the cursor moves through the code, and a step brings it back" {
  var screen = open(average)
  expect shows(screen.press(down.repeat(50)), "jnz again") and screen.app.cursor == 37
  expect shows(screen.press(up + right), "9▶ call add_up") and screen.app.cursor == 8
}

test "Tab goes round the code and the four panes, whether or not they're empty" {
  var screen = open(each(average, "func main\nend"))
  _ = screen.press(each("", "e"))
  for name in ["stack", "frames", "memory", "output", "code", "stack"] {
    _ = screen.press("\t")
    expect screen.session.focused_name() == name
  }
}

test "a wrong answer is traced back through its operands, and u retraces the way" {
  var screen = open(average)
  _ = screen.press(right.repeat(80))
  expect shows(screen.focus(:stack), "62 was made on line 12, at step 67.")
  at_division = screen.press("\r")
  expect shows(at_division, "12▶ div") and shows(at_division, "Next: work out 311 / 5.")
  at_sum = screen.press(down + "\r")
  expect shows(at_sum, "26▶ add") and shows(at_sum, "Next: work out 247 + 64.")
  at_start = screen.press("\r")
  expect shows(at_start, "Line 4 declares 64.")
    and shows(at_start, "step 0 of")
    and screen.app.cursor == 3

  expect shows(screen.press("u"), "26▶ add")
  expect shows(screen.press("u"), "311 was made on line 26")
  expect shows(screen.press("u"), "The program has finished.")
  expect shows(screen.press("u"), "There's no jump to return from.")
}

test "a frame, a local, a cell and a line of output each lead to what made them" {
  (pane, keys, expected) = each(
    (Pane.frames, "", "14▶ call factorial"),
    (Pane.frames, down, "11▶ add"),
    (Pane.memory, "", "11▶ add"),
    (Pane.output, "", "30▶ mul"),
    (Pane.output, up, "7▶ say"),
  )
  var screen = open(factorial)
  _ = screen.press(right.repeat(30))
  _ = screen.focus(pane)
  expect shows(screen.press(keys + "\r"), expected)
}

test "Enter stays put where nothing was made" {
  var screen = open(average)
  expect shows(screen.press("\r"), "Select a value first")
  _ = screen.focus(:stack)
  expect shows(screen.press("\r"), "step 0 of")
  _ = screen.press(right.repeat(2))
  screen.select(:frames, 2)
  expect shows(screen.press("\r"), "No instruction made that.")
  expect screen.app.now().steps == 2
}

test "a breakpoint shows the same screen from either side" {
  var screen = open(average)
  expect shows(screen.press(down.repeat(14) + "b"), "●23 load total")
  _ = screen.press("r")
  second = screen.press("r")
  expect shows(second, "Breakpoint. Next: load total.") and shows(second, "step 19 of")
  expect shows(screen.press("e"), "The program has finished.")
  expect shows(screen.press("RRR"), "step 19 of")
  expect shows(screen.press("bR"), "This is the start of the program.")
}

test "a program that never ends can be paused, and run back to its start" {
  var screen = open(samples.endless)
  expect shows(screen.press("r"), "Running forward")
  screen.session.advance(1ms)
  expect shows(screen.press(""), "step 400,000 of")
  expect shows(screen.press("b"), "Paused.") and screen.app.stops.breakpoints.is_empty()
  expect shows(screen.press("R"), "Running backward")
  screen.session.advance(1ms)
  expect shows(screen.press(""), "step 0 of 400,000") and screen.app.move is none
}

test "a jump far back can be paused, and then it hasn't happened" {
  var screen = long_after()
  expect shows(screen.press("\r"), "Any key pauses.")
  text = screen.press(" ")
  expect shows(text, "Paused.") and shows(text, "step 5,000,000 of")
  expect shows(screen.press("u"), "There's no jump to return from.")
}

test "a jump far back arrives if it's left to, and u returns from it" {
  var screen = long_after()
  _ = screen.press("\r")
  text = screen.wait()
  expect shows(text, "step 400,000 of") and shows(text, "This instruction makes 42.")
  expect screen.session.focused_name() == "stack"
  expect shows(screen.finish("u"), "step 5,000,000 of")
}

test "u passes every stop, and leaves them set" {
  set_time_limit(120s)
  var screen = open_lines(prints_and_counts)
  _ = screen.finish("bwwe")
  _ = screen.focus(:stack)
  expect shows(screen.finish("\r"), "step 6,089,996 of")
  expect shows(screen.finish("su"), "step 6,090,001 of")
  expect screen.app.now().output.size == 9000
    and screen.app.now().output[8999].value?.number == 8999
  for_watch = screen.finish("R")
  expect shows(for_watch, "step 89,996 of") and shows(for_watch, "Watch:")
  for_breakpoint = screen.finish("R")
  expect shows(for_breakpoint, "step 89,990 of") and shows(for_breakpoint, "Breakpoint.")
}

test "u returns to a moment that's far behind" {
  set_time_limit(120s)
  var screen = open_lines(prints_and_counts)
  _ = screen.press(right.repeat(5))
  _ = screen.focus(:stack)
  expect shows(screen.press("\r"), "step 4 of")
  expect shows(screen.finish("e"), "The program has finished.")
  text = screen.finish("u")
  expect shows(text, "step 5 of") and shows(text, "1 was made on line")
  expect pane_text(text, :output) == "0"
}

test "a long u can be paused by any key, and then it hasn't happened" {
  var screen = open("func main\n push 7\n push 0\ncount: push 1\n add\n jump count\nend", 100)
  _ = screen.press("r")
  for _ in 1..5 { _ = screen.wait() }
  _ = screen.press(" ")
  screen.select(:stack, 2)
  expect shows(screen.press("\r"), "step 0 of 500")
  _ = screen.focus(:output)
  screen.check_paused_jump("u", "Returning from the jump", "step 0 of", slices: 3)
  text = screen.finish("u")
  expect shows(text, "step 500 of") and shows(text, "7 was made on line 2")
  expect shows(screen.press("u"), "There's no jump to return from.")
}

test "a step or a run back that's paused while it replays stays where it was" {
  var screen = open(average, budget: 10)
  _ = screen.press(right.repeat(50))
  expect shows(screen.press(each(left, "R")), "Any key pauses.")
  _ = screen.wait()
  expect shows(screen.press(" "), "step 50 of") and shows(screen.wait(), "Paused.")
}

test "w goes to Memory from any other pane, and there it sets and clears a watch" {
  var screen = open(average)
  _ = screen.press(each("", "e"))
  _ = screen.focus(each(every_pane.filter(pane => pane != :memory)))
  for watches in [0, 1, 0] {
    _ = screen.press("w")
    expect screen.focused_pane() == :memory and screen.app.stops.watched_cells.size == watches
  }
}

test "running back to a watched cell finds the store that changed it" {
  var screen = open(average)
  expect shows(screen.press("ew"), "Select a cell")
  expect shows(screen.press(down.repeat(5) + "w"), "● total 311")
  text = screen.press("R")
  expect shows(text, "Watch: total goes from 247 to 311.") and shows(text, "27▶ store total")
  expect shows(screen.press("Rr"), "Watch: total goes from 247 to 311.")
  expect shows(screen.press("wR"), "step 0 of")
}

test "a watch passes a store of the same number, and one that faults" {
  var screen = open("cell c = 1\nfunc main\n push 1\n store c\n store c\nend")
  expect shows(screen.press("wwr"), "Fault on line 5")
  expect shows(screen.press("R"), "step 0 of")
}

test "there may be no cell to watch" {
  var screen = open("func main\nend")
  expect shows(screen.press("ww"), "This program has no cells to watch.")
}

test "the help fits, and closes" {
  var screen = open("func main\nend")
  expect shows(screen.press(""), "Enter origin f/F follow ? help q quit")
  text = screen.press("?")
  expect shows(text, "F follow the value back") and shows(text, "f follow the value forward")
  expect shows(text, "n run forward over a call") and shows(text, "N run backward over a call")
  expect shows(text, "q quit") and shows(text, "Esc closes this.")
  expect shows(text, "Enter go to what made the value") and not text.contains("…")
  expect not shows(screen.press(escape), "Esc closes") and not screen.session.has_quit()
}

test "a line that's too long for the code pane is shown whole below it" {
  var screen = open("func main\n push 1 ; this comment is much wider than the pane is\nend")
  expect shows(screen.press(""), "Line 2: push 1 ; this comment is much wider than the pane is")
}

test "no keys on any size of screen cause a panic" (
  pieces: List<samples.Piece>,
  choices: List<u8>,
  columns: u8,
  rows: u8,
) {
  keys = [
    right.repeat(9),
    right,
    left,
    up,
    down,
    "\t",
    "\r",
    "f",
    "F",
    "u",
    "n",
    "N",
    "R",
    "s",
    "b",
    "w",
    "c",
    "x",
    "?",
    escape,
    end,
  ]
  size = (Int(columns) % 100, Int(rows) % 30)
  var screen = Screen {
    app: App.new("any", samples.generated(pieces)),
    session: ui.Session.new(size),
  }

  for choice in choices.first_items(30) { _ = screen.press(keys[Int(choice) % keys.size]) }
}

test "each fault is put in the program's own terms" {
  (lines, expected) = each(
    ("push 1, add", "it needs 2 values, and main has 1 on the stack."),
    ("local x, load x", "nothing has been stored in x yet."),
    ("push 2, load a[]", "there's no a[2], as the indexes are 0 to 1."),
    ("push 9223372036854775807, push 2, mul", "9223372036854775807 * 2 doesn't fit in 64 bits."),
    ("call main", "there are already 256 frames."),
    ("l: push 1, jump l", "the stack is full, with 1,024 values."),
    ("l: say \"hi\", jump l", "the output is full, with 10,000 lines."),
  )
  var screen = open_lines("array a[2], func main, {lines}, end")
  expect shows(screen.press("r"), expected)
}
