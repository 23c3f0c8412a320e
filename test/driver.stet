// Types into the built program, PROGRAM, on a terminal of its own, and checks what it draws.
import exec
import io
import settings
import tasks
import extra/tui

// `screen` is a terminal emulator.
pub type Debugger { child: exec.Child, screen: tui.Pane }

pub fn Debugger.open(source: Str) -> Debugger {
  io.save("program.stack", source)
  program = settings.program("PROGRAM") else panic("PROGRAM isn't set")
  options = exec.Start {
    input: :terminal,
    output: :terminal,
    rows: 24,
    columns: 80,
    input_permit: exec.any_input(),
  }

  :started(child) = exec.start("{program} program.stack", options) else panic("it didn't start")
  var debugger = Debugger { child, screen: tui.Pane.new(80, 24, 0) }
  debugger.wait_for("step 0 of 0")
  debugger
}

fn Debugger.shown(self) -> Text { @screen.frame(0).text() }

// The step that the top line shows.
pub fn Debugger.step(self) -> Int {
  shown = @shown()
  after = shown.cut_text("step ").1 else panic("it shows no step, but {shown}")
  after.cut(' ').0.replace(",", "").to_int() else panic("its step isn't a number: {shown}")
}

// Plays the program's output on the screen, until a whole frame shows `text`. A read can end
// partway through a frame, and then the lower rows are still those of the frame before.
pub fn Debugger.wait_for(edit self, text: Str) {
  terminal = Exec.stream(@child, :input) else panic("it has no terminal")
  while @screen.is_updating() or not @shown().contains(text) {
    output = tasks.limit_waits(30s, () => terminal.next()) catch _ { none }
    _ = @screen.push(output else panic("it didn't show {text}, but {@shown()}"))
  }
}

// Plays the output of a move that's under way for this long, since a full terminal would hold it
// up.
pub fn Debugger.watch_for(edit self, time: Duration) {
  terminal = Exec.stream(@child, :input) else panic("it has no terminal")
  end = Clock.monotonic() + time
  while Clock.monotonic() < end {
    output = tasks.limit_waits(10ms, () => terminal.next()) catch _ { none }
    if output is some(bytes) { _ = @screen.push(bytes) }
  }
}

// Types the keys, and waits for them to bring `text` to the screen.
pub fn Debugger.press(edit self, keys: Str, text: Str) {
  terminal = Exec.stream(@child, :input) else panic("it has no terminal")
  terminal.add(keys.bytes)
  @wait_for(text)
}

// Lets the move that `key` has started go on for this long, and then checks that a key pauses it
// within a quarter of a second.
pub fn Debugger.pause_after(edit self, time: Duration, key: Str) {
  @watch_for(time)
  pressed = Clock.monotonic()
  @press(" ", "Paused.")
  delay = Clock.monotonic() - pressed
  if delay > 250ms { panic("{key} took {delay} to pause") }
}

// Returns the most bytes of memory that it took, if that's more than this script has.
pub fn Debugger.quit(take self) -> Int? {
  terminal = Exec.stream(@child, :input) else panic("it has no terminal")

  // Read to the end, since it can't end while the terminal's buffer is full.
  terminal.add("q".bytes)
  while tasks.limit_waits(10s, () => terminal.next()) is not none {}
  _ = Exec.wait_without_reaping(@child)
  :ok(_, _, peak) = Exec.resource_usage(@child) else panic("it hasn't ended")
  if not exec.wait_for_end(@child) is :exited(0) { panic("it didn't end cleanly") }
  peak
}

// Quits, and checks that it never took more than this much memory.
pub fn Debugger.quit_within(take self, megabytes: Int) {
  if @quit() is some(peak) and peak > megabytes << 20 { panic("it took {peak >> 20} MB") }
}
