// The pane that shows the source. Unlike a list, it keeps some lines in view around its cursor, so
// that an instruction is seen with those that lead up to it.
import extra/term_ui as ui
import extra/tui { Event, Frame, Style }
import ./app { App }

const context_lines = 4

pub fn show(edit app: App) {
  ui.panel("Code", width: :fill, height: :fill, () => {
    ui.control("code", width: :fill, height: :fill, has_focus => ui.with_size((_, rows) => {
      app.first_line = scrolled(app.first_line, app.cursor, rows, app.program().source.size)
      ui.on_event(event => {
        app.move_cursor(cursor_move(event, app, rows) else return false)
        true
      })

      ui.canvas((edit frame) => draw(edit frame, app, has_focus))
    }))
  })
}

// Returns the first line to show, moving as little as possible.
fn scrolled(first: Size, cursor: Size, rows: Size, line_count: Size) -> Size {
  margin = min(context_lines, max(rows - 1, 0) / 2)
  around_cursor = min(max(first, cursor + margin + 1 - rows), cursor - margin)
  max(min(around_cursor, line_count - rows), 0)
}

fn cursor_move(event: Event, app: App, rows: Size) -> Int? {
  match event {
    :key(:up, :plain) => -1
    :key(:down, :plain) => 1
    :key(:page_up, :plain) => -rows
    :key(:page_down, :plain) => rows
    :key(:home, :plain) => -app.cursor
    :key(:end, :plain) => app.program().source.size
    :mouse(mouse) => match mouse.act {
      :scroll_up => -3
      :scroll_down => 3
      :press(:left) => app.first_line + mouse.row - app.cursor
      else => none
    }
    else => none
  }
}

fn draw(edit frame: Frame, app: App, has_focus: Bool) {
  source = app.program().source
  digits = "{source.size}".size
  is_faulted = app.now().halt(app.program()) is some(:fault(_))
  for row in 0..min(frame.rows, source.size - app.first_line) {
    line = app.first_line + row
    is_selected = line == app.cursor
    frame.put(1, row, "{line + 1}".pad_start(digits), Style {
      dim: not is_selected,
      reverse: is_selected and has_focus,
      underline: is_selected and not has_focus,
    })

    text = source[line].replace("\t", "    ")
    var style = line_style(source[line])
    if line == app.current_line() {
      style = Style { color: if is_faulted { :red } else { :yellow }, bold: true }
      frame.put(digits + 1, row, "▶", style)
    }

    if app.breakpoint_on(line) is some(breakpoint) {
      frame.put(0, row, if breakpoint.condition is none { "●" } else { "◆" }, Style { color: :red })
    }

    frame.put(digits + 3, row, tui.truncate(text, max(frame.columns - digits - 3, 0)), style)
  }
}

fn line_style(text: Str) -> Style {
  first = text.words().first() else ""
  if first.starts_with(";") { return Style { dim: true } }
  if first.ends_with(":") { return Style { color: :cyan } }
  if first is "func" | "end" | "local" | "cell" | "array" {
    Style { color: :magenta }
  } else {
    Style {}
  }
}

test "the cursor is always in view, and no room is wasted" (
  first: u8,
  cursor: u8,
  below: u8,
  rows: u8,
) {
  line_count = Int(cursor) + 1 + below
  top = scrolled(first, cursor, Int(rows) + 1, line_count)
  expect top <= cursor <= top + rows
  expect top == 0 or top + rows < line_count
}
