// A Session runs the view with no terminal.
import ./assembler { assemble }
import ./samples { average, factorial }

const up = "\x1b[A"
const down = "\x1b[B"
const right = "\x1b[C"
const left = "\x1b[D"

type Screen { app: App, session: ui.Session }

fn open(source: Str) -> Screen {
  Screen { app: App.new("test.stack", assemble(source)), session: ui.Session.new((80, 24)) }
}

// Returns the text on the screen after these keys are typed.
fn Screen.press(edit self, keys: Str) -> Text {
  @session.send_keys(keys)
  @session.render((edit provider) => with ui.View = edit provider { show(edit @app) }).text()
}

// Spaces are squeezed, so that a test needn't know how wide a pane is.
fn shows(screen: Str, text: Str) -> Bool { screen.words().list().join(" ").contains(text) }

test "the code, stack, frames, memory and output are shown together" {
  var screen = open(factorial)
  text = screen.press(right.repeat(30))
  expect shows(text, "step 30 of 30 seen")
    and shows(text, "25▶ load n")
    and shows(text, "Next: load n.")
  expect shows(text, "│empty ││factorial ← line 14 │") and shows(text, "│ n 2 │")
  expect shows(text, "│last 2 ││Factorials │")
}

test "stepping back shows the same screens in reverse" {
  var screen = open(average)
  _ = screen.press(right.repeat(80))
  _ = screen.press(left.repeat(screen.app.furthest))
  var seen = List<Text>()
  while screen.app.now().steps < screen.app.furthest {
    seen.push(beside_code(screen.press("")))
    _ = screen.press(right)
  }

  expect seen.size > 60
  for earlier in reverse seen { expect beside_code(screen.press(left)) == earlier }
  expect shows(screen.press(left), "This is the start of the program.")
}

// How far the code is scrolled depends on the way that the arrow came.
fn beside_code(screen: Str) -> Text {
  screen.lines()
    .map(line => "{line.cut_text("││").1 else if line.starts_with("│") { "" } else { line }}")
    .join("\n")
}

test "a fault is explained, and its operands are still on the stack" {
  var screen = open("func main\n push 7\n push 0\n div\nend")
  text = screen.press(right.repeat(5))
  expect shows(text, "Fault on line 4: it would divide by zero.") and shows(text, "4▶ div")
  expect shows(text, "top 0") and shows(text, "[1] 7") and shows(text, "step 2 of 2")
}

test "the cursor moves through the code, and a step brings it back" {
  var screen = open(average)
  expect shows(screen.press(down.repeat(50)), "jnz again") and screen.app.cursor == 37
  expect shows(screen.press(up + right), "9▶ call add_up") and screen.app.cursor == 8
}
