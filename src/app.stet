// The state of a debugging session, and what the user can do to it. This module knows nothing
// about the screen.
import ./program { Program }

pub type App {
  pub readonly title: Text,
  pub readonly program: Program,
  // The line that's selected in the code, counted from 0.
  pub cursor: Size = 0,
}

pub fn App.new(title: Str, take program: Program) -> App { App { title, program } }
