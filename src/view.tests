// The screen as a whole: its panes, the lines below them, the code's cursor and the help. The other
// subjects each have a file in view_tests/, beside the helpers that they all share.
import ./samples { factorial }
import ./view_tests/harness {
  Screen, beside_code, open, open_lines, pane_text, shows, status_line_of,
}
import /test/input {
  code, down, end, escape, home, left, page_down, page_up, right, up, wheel_down, wheel_up,
}
import /test/programs { average }

test "the code, stack, frames, memory and output are shown together" {
  var screen = open(factorial)
  text = screen.press(right.repeat(30))
  expect shows(text, "step 30 of 30 seen")
    and shows(text, "25▶ load n")
    and shows(text, "Next: load n.")
  expect shows(text, "│empty ││factorial ← line 14 │") and shows(text, "│ n 2 │")
  expect shows(text, "│last 2 ││Factorials │")
}

// The screen with blanks for all that isn't dim, apart from the panes' borders and titles.
fn Screen.dim_text(edit self) -> Text {
  var text = ""
  for runs in @render().runs() {
    is_border = runs.any(run => run.text.contains("╭") or run.text.contains("╰"))
    for run in runs {
      for char in run.text.chars {
        text.push_char(if run.style.dim or is_border or char == '│' { char } else { ' ' })
      }
    }

    text.add("\n")
  }

  text
}

test "the rows of a function that's waiting for a call are dim, and no others" {
  var screen = open_lines(samples.assorted)
  (step, stack, dim_stack, frames, dim_frames) =
    each((12, "top3[1]4", "[1]4", "f←line14x8main", "main"), (15, "top4", "", "main", ""))
  text = screen.press(right.repeat(step))
  expect pane_text(text, :stack) == stack and pane_text(text, :frames) == frames
  dim = screen.dim_text()
  expect pane_text(dim, :stack) == dim_stack and pane_text(dim, :frames) == dim_frames
}

test "the status line says what the next step will do" {
  (step, next) = each(
    (2, "copy 1."),
    (3, "swap 9 and 1."),
    (4, "store 9 in stack[1]."),
    (5, "copy 1."),
    (6, "don't jump, as the top is 1."),
    (7, "jump to line 12, as the top is 1."),
    (12, "throw 3 away."),
    (13, "jump to line 21."),
    (14, "return from f."),
    (15, "print a line of text."),
  )
  var screen = open_lines(samples.assorted)
  expect status_line_of(screen.press(right.repeat(step))) == "Next: {next}"
  expect shows(screen.arrive("e", [16]), "The program has finished.")
}

test "stepping back shows the same screens in reverse" {
  var screen = open(average)
  _ = screen.press(right.repeat(80))
  _ = screen.press(left.repeat(screen.app.furthest))
  var seen = List<Text>()
  while screen.app.now().steps < screen.app.furthest {
    seen.push(beside_code(screen.press("")))
    _ = screen.press(right)
  }

  expect seen.size > 60
  for earlier in reverse seen { expect beside_code(screen.press(left)) == earlier }
  expect shows(screen.press(left), "This is the start of the program.")
}

test "a fault is explained, and its operands are still on the stack" {
  var screen = open("func main\n push 7\n push 0\n div\nend")
  text = screen.press(right.repeat(5))
  expect shows(text, "Fault on line 4: it would divide by zero.") and shows(text, "4▶ div")
  expect shows(text, "top 0") and shows(text, "[1] 7") and shows(text, "step 2 of 2")
}

test "each fault is put in the program's own terms" {
  (lines, expected) = each(
    ("push 1, add", "it needs 2 values, and main has 1 on the stack."),
    ("local x, load x", "nothing has been stored in x yet."),
    ("push 2, load a[]", "there's no a[2], as the indexes are 0 to 1."),
    ("push 9223372036854775807, push 2, mul", "9223372036854775807 * 2 doesn't fit in 64 bits."),
    ("call main", "there are already 256 frames."),
    ("l: push 1, jump l", "the stack is full, with 1,024 values."),
    ("l: say \"hi\", jump l", "the output is full, with 10,000 lines."),
  )
  var screen = open_lines("array a[2], func main, {lines}, end")
  expect shows(screen.press("r"), expected)
}

test "the cursor moves through the code, and a step brings it back" {
  var screen = open(average)
  expect shows(screen.press(down.repeat(50)), "jnz again") and screen.app.cursor == 37
  expect shows(screen.press(up + right), "9▶ call add_up") and screen.app.cursor == 8
}

test "the cursor moves by a page, by the wheel and to either end, and the step stays" {
  var screen = open(average)
  moves: List<(Text, Int)> = [
    ("", 8),
    (page_down, 26),
    (page_down, 38),
    (page_up, 20),
    (home, 1),
    (wheel_down(code, 1), 4),
    (wheel_down(code, 1), 7),
    (wheel_up(code, 1), 4),
    (end, 38),
  ]
  for (keys, line) in moves {
    text = screen.press(keys)
    expect shows(text, "Line {line}:") and shows(text, "step 0 of 0")
  }
}

test "Tab goes round the code and the four panes, whether or not they're empty" {
  var screen = open(each(average, "func main\nend"))
  _ = screen.press(each("", "e"))
  for name in ["stack", "frames", "memory", "output", "code", "stack"] {
    _ = screen.press("\t")
    expect screen.session.focused_name() == name
  }
}

test "the help fits, and closes" {
  var screen = open("func main\nend")
  expect shows(screen.press(""), "Enter origin f/F follow ? help q quit")
  text = screen.press("?")
  expect shows(text, "F follow the value back") and shows(text, "f follow the value forward")
  expect shows(text, "n run forward over a call") and shows(text, "N run backward over a call")
  expect shows(text, "q quit") and shows(text, "Esc closes this.")
  expect shows(text, "Enter go to what made the value") and not text.contains("…")
  expect not shows(screen.press(escape), "Esc closes") and not screen.session.has_quit()
}

test "other keys do nothing under the help, and q or ? closes it without quitting" {
  var screen = open(average)
  before = screen.press("")
  with_help = screen.press("?")
  expect shows(with_help, "Esc closes this.")
  for key in ["r", right, "b"] { expect screen.press(key) == with_help }
  expect screen.press(each("q", "?")) == before and not screen.session.has_quit()
  _ = screen.press("q")
  expect screen.session.has_quit()
}

test "a line that's too long for the code pane is shown whole below it" {
  var screen = open("func main\n push 1 ; this comment is much wider than the pane is\nend")
  expect shows(screen.press(""), "Line 2: push 1 ; this comment is much wider than the pane is")
}

test "no keys on any size of screen cause a panic" (
  pieces: List<samples.Piece>,
  choices: List<u8>,
  columns: u8,
  rows: u8,
) {
  keys = [
    right.repeat(9),
    right,
    left,
    up,
    down,
    "\t",
    "\r",
    "f",
    "F",
    "u",
    "n",
    "N",
    "R",
    "s",
    "b",
    "w",
    "c",
    "x",
    "?",
    escape,
    end,
  ]
  size = (Int(columns) % 100, Int(rows) % 30)
  var screen = Screen {
    app: App.new("any", samples.generated(pieces)),
    session: ui.Session.new(size),
  }

  for choice in choices.first_items(30) { _ = screen.press(keys[Int(choice) % keys.size]) }
}
