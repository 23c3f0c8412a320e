// The state of a debugging session, and what the user can do to it. This module knows nothing
// about the screen.
import ./machine { Machine }
import ./panes { Pane, Row }
import ./program { Program }
import ./timeline { Timeline }

pub type App {
  pub readonly title: Text,
  pub readonly timeline: Timeline,
  // The furthest step that has been reached.
  pub readonly furthest: Size = 0,
  // The line that's selected in the code, and the first that's in view.
  pub readonly cursor: Size = 0,
  pub first_line: Size = 0,
  // The row that's selected in each Pane.
  pub selected: [Size; 4] = [0; 4],
  // The reply to the last key, if it couldn't do what was asked.
  pub notice: Text = "",
}

pub fn App.new(title: Str, take program: Program) -> App {
  var app = App { title, timeline: Timeline.new(program) }
  app.follow()
  app
}

pub fn App.program(self) -> read Program { @timeline.program.value }
pub fn App.now(self) -> read Machine { @timeline.now }

// The line of the instruction that runs next.
pub fn App.current_line(self) -> Size { @program().code[@now().address].line }

pub fn App.row(self, pane: Pane, index: Size) -> Row { panes.row(pane, index, @program(), @now()) }

pub fn App.move_cursor(edit self, lines: Int) {
  @cursor = (@cursor + lines).clamp(0, @program().source.size - 1)
}

pub fn App.step_forward(edit self) {
  _ = @timeline.step_forward()
  @follow()
}

pub fn App.step_back(edit self) {
  if not @timeline.step_back() { @notice = "This is the start of the program." }
  @follow()
}

// Brings the newest of everything into view, after a move in time.
fn App.follow(edit self) {
  @furthest = max(@furthest, @now().steps)
  @cursor = @current_line()
  @selected[Int(Pane.stack)] = 0
  @selected[Int(Pane.frames)] = 0
  @selected[Int(Pane.output)] = max(@now().output.size - 1, 0)
}
