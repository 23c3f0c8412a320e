// The state of a debugging session, and what the user can do to it. This module knows nothing
// about the screen.

pub type App {
  pub readonly title: Text,
  pub readonly source: List<Text>,
  // The line that's selected in the code, counted from 0.
  pub cursor: Size = 0,
}

pub fn App.new(title: Str, source: Str) -> App {
  App { title, source: source.lines().map(line => "{line}") }
}
