// The helpers that the view's tests share. They run the view with no terminal, type into it and
// read what it draws.
import extra/term_ui as ui
import extra/tui
import /src/app { App }
import /src/assembler { assemble }
import /src/panes { Pane }
import /src/timeline { Budget }
import /src/view
import /test/input { down, every_pane, home }
import /test/programs { one_per_line }

pub data Screen { app: App, session: ui.Session }

pub fn open(source: Str, budget: Budget = 200_000) -> Screen {
  Screen { app: App.new("test.stack", assemble(source), budget), session: ui.Session.new((80, 24)) }
}

// The program has commas between its lines.
pub fn open_lines(lines: Str, budget: Budget = 200_000) -> Screen {
  open(one_per_line(lines), budget)
}

// Returns the text on the screen after these keys are typed.
pub fn Screen.press(edit self, keys: Str) -> Text {
  @session.send_keys(keys)
  @render().text()
}

pub fn Screen.render(edit self) -> tui.Frame {
  @session.render((edit provider) => with ui.View = edit provider { view.show(edit @app) })
}

// Lets one more slice of a long move run.
pub fn Screen.wait(edit self) -> Text {
  @session.advance(1ms)
  @press("")
}

// Types the keys, and lets the move that they start finish.
pub fn Screen.finish(edit self, keys: Str) -> Text {
  var text = @press(keys)
  while @app.move is not none { text = @wait() }
  text
}

// Presses Tab until this pane, or the code, has the focus, and returns the screen.
pub fn Screen.focus(edit self, pane: Pane?) -> Text {
  var text = @press("")
  for _ in every_pane {
    if @focused_pane() == pane { return text }
    text = @press("\t")
  }

  panic("Tab never comes to that pane")
}

// It's none if the code has the focus.
pub fn Screen.focused_pane(self) -> Pane? { Pane.from_name(try @session.focused_name()) }

pub fn Screen.select(edit self, pane: Pane, row: Size) {
  _ = @focus(pane)
  _ = @press(home + down.repeat(row))
}

pub fn Screen.step_to(edit self, step: Size) {
  @app.go_to_start()
  for _ in 0..step { @app.step_forward() }
}

// Presses the key once for each step that it should arrive at, and returns the last screen.
pub fn Screen.arrive(edit self, key: Str, steps: [Int]) -> Text {
  for step in steps { expect shows(@finish(key), "step {step.with_commas()} of") }
  @press("")
}

// Presses the key once for each position that it should come to, and returns the last screen.
pub fn Screen.visit(edit self, key: Str, positions: [Str]) -> Text {
  for position in positions {
    _ = @finish(key)
    expect @position() == position
  }

  @press("")
}

// Starts a long jump with `key`, and pauses it in each way, either at once or after this many more
// slices. Until then the screen says that it's `doing` that and shows `step`, and afterward it's as
// it was before.
pub fn Screen.check_paused_jump(edit self, key: Str, doing: Str, step: Str, slices: Int) {
  before = @press("x")  // That only clears the reply to the last key.
  expect shows(@press(key), "{doing}. Any key pauses.")
  for _ in 0..each(0, slices) { expect shows(@wait(), step) }
  expect shows(@press(each(" ", key, "q", "\x03")), "Paused.")
  _ = @wait()
  expect @press("x") == before and not @session.has_quit()
}

// The step and the name of the row that has the focus, as in "13 a[1]".
pub fn Screen.position(self) -> Text {
  pane = @focused_pane() else return "{@app.now().steps}"
  "{@app.now().steps} {(@app.selected_row(pane)?.full_name() else "").trim()}"
}

pub fn Screen.selection(self) -> (Text?, Size, [Size; 4]) {
  (@session.focused_name(), @app.cursor, @app.selected)
}

// What can be seen of the selected row in the pane that has the focus, without blanks at the ends.
pub fn Screen.selected_lines(edit self) -> List<Text> {
  ui.highlighted_text(@render()).lines().map(line => "{line.trim()}")
}

// Spaces are squeezed, so that a test needn't know how wide a pane is.
pub fn shows(screen: Str, text: Str) -> Bool { screen.words().list().join(" ").contains(text) }

// It's the third from the bottom, above the reply to the last key and the list of keys.
pub fn status_line_of(screen: Str) -> Text { screen.lines().last_items(3)[0].trim() }

// How far the code is scrolled depends on the way that the arrow came.
pub fn beside_code(screen: Str) -> Text {
  screen.lines()
    .map(line => "{line.cut_text("││").1 else if line.starts_with("│") { "" } else { line }}")
    .join("\n")
}

// The lines inside a pane, without its border, a scroll bar or blanks at the ends.
pub fn pane_lines(screen: Str, pane: Pane) -> List<Text> {
  lines = screen.lines()
  top = lines.find_where(line => line.contains("╭ {pane.title}")) else panic("it's drawn")
  var inside = List<Text>()
  for line in lines[top + 1..] {
    if line.contains("╰") { break }
    panes_across = line.replace("┃", "│").split_text("││").map(part => "{part}")
    inside.push(panes_across[1 + Int(pane) % 2].replace("│", "").trim())
  }

  inside
}

// Puts the lines together, and mends each break that's marked on both sides.
pub fn unbroken(lines: [Text]) -> Text { lines.join("\n").replace("…\n…", "") }

// The same with no blanks, so that it doesn't matter where a row wraps.
pub fn squeezed(lines: [Text]) -> Text { unbroken(lines).words().list().join("") }

pub fn pane_text(screen: Str, pane: Pane) -> Text { squeezed(pane_lines(screen, pane)) }

// Runs for 5,000,000 steps, and selects a cell whose number was made at step 400,000. By then
// there's no checkpoint before that step.
pub fn long_after() -> Screen {
  lines = """
    cell answer, cell n, func main
    count: load n, push 1, add, dup, store n, push 50000, lt, jnz count
    push 42, store answer
    spin: jump spin, end
    """
  var screen = open_lines(lines)
  screen.select(:memory, 0)
  _ = screen.press("r")
  for _ in 1..25 { _ = screen.wait() }
  expect shows(screen.press(" "), "step 5,000,000 of")
  screen
}
