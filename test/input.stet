// What a terminal sends for the keys and the mouse, for the scripts here and the tests in src/.
import /src/panes { Pane }

pub const up = "\x1b[A"
pub const down = "\x1b[B"
pub const right = "\x1b[C"
pub const left = "\x1b[D"
pub const home = "\x1b[H"
pub const end = "\x1b[F"
pub const page_up = "\x1b[5~"
pub const page_down = "\x1b[6~"
pub const escape = "\x1b"

// The code isn't a Pane, since it holds no values. This stands for it where a pane is optional.
pub const code: Pane? = none

// In the order that Tab goes through them.
pub const every_pane: List<Pane?> = [code, :stack, :frames, :memory, :output]

// Clicks on a line of a pane, on a screen of 80 by 24. Its first line in view is 0.
pub fn click(pane: Pane?, line: Size) -> Text {
  "\x1b[<0;{point(pane, line)}M\x1b[<0;{point(pane, line)}m"
}

pub fn wheel_up(pane: Pane?, line: Size) -> Text { "\x1b[<64;{point(pane, line)}M" }
pub fn wheel_down(pane: Pane?, line: Size) -> Text { "\x1b[<65;{point(pane, line)}M" }

// The terminal counts its columns and rows from 1.
fn point(pane: Pane?, line: Size) -> Text {
  (column, first_row) = match pane {
    none => (10, 3)
    some(:stack) => (45, 3)
    some(:frames) => (65, 3)
    some(:memory) => (45, 13)
    some(:output) => (65, 13)
  }

  "{column};{first_row + line}"
}
