// Breaks a pane's row into lines. Its name wraps as any text does, and is cut if the row would be
// taller than its pane. A number or an index is never cut, or broken without a mark.
import extra/tui { Run, display_width }
import ./panes { Pane, Row, Suffix }

// The `mark` is drawn before the text, in a style of its own. Only a row's first line has one.
pub data Line { mark: Text = "", text: Text }

fn Line.width(self) -> Int { display_width(@mark) + display_width(@text) }

// A number is at the right, below the name unless they share one line. In the output, it follows
// the text, as it was printed.
pub fn lines(pane: Pane, row: Row, mark: Str, columns: Size, height: Size) -> List<Line> {
  number = if row.number is some(shown) { "{shown}" } else { "" }
  if pane is not :output {
    var line = Line { mark, text: row.full_name() }
    room = columns - line.width()
    if number.size < room {
      line.text.add(number.pad_start(room))
      return [line]
    }
  }

  is_inline = pane is :output and 0 < number.size <= columns
  label = Label { mark, name: row.name, suffix: if is_inline { :note(number) } else { row.suffix } }
  below = pieces(if is_inline { "" } else { number }, columns)
  var laid = label.lines(columns, height - below.size)
  for edit line in laid { line.text = without_blank_end(line.text) }
  for piece in below { laid.push(Line { text: piece.pad_start(columns) }) }
  if laid.is_empty() { [Line { text: "" }] } else { laid }
}

// All of a row that's above or before its number. In the output, the number may be its suffix.
type Label { mark: Str, name: Str, suffix: Suffix }

// It's taller than `height` only if that has no room for the suffix and one line of the name.
fn Label.lines(self, columns: Size, height: Int) -> List<Line> {
  width = max(columns - display_width(@mark), 1)
  name_lines = first_lines(@name, width, height)
  whole = @around(name_lines, columns)
  if whole.size <= height or @name.is_empty() { return whole }

  // The suffix shares the name's last line if that leaves room for the `…`.
  suffix_width = @suffix.gap().size + display_width(@suffix.text())
  (suffix_height, last_width) = if suffix_width < width {
    (0, width - suffix_width)
  } else {
    (@around([], columns).size, width)
  }

  var kept = copy name_lines.first_items(max(height - suffix_height - 1, 0))
  kept.push(tui.truncate(@name[kept.sum(line => line.size)..], last_width))
  @around(kept, columns)
}

// Puts the mark before these lines of the name, and the suffix after them. Each of its words goes
// at the end of the last line if it fits there, and otherwise begins another.
fn Label.around(self, name_lines: [Text], columns: Size) -> List<Line> {
  indent = " ".repeat(display_width(@mark))
  var laid = List<Line>()
  for at, text in name_lines {
    laid.push(if at == 0 { Line { mark: @mark, text } } else { Line { text: "{indent}{text}" } })
  }

  var gap = @suffix.gap()
  for word in @suffix.text().words() {
    joined = laid.last()
      .map(last => Line { ..last, text: "{tui.without_line_break(last.text)}{gap}{word}" })
    if joined is some(longer) and longer.width() <= columns {
      laid[laid.size - 1] = longer
    } else if indent.size + display_width(word) <= columns {
      laid.push(Line { text: "{indent}{word}" })
    } else {
      has_digit = word.bytes.any(byte => byte.is_digit())
      parts = if has_digit { pieces(word, columns) } else { wrapped(word, columns) }
      for text in parts { laid.push(Line { text }) }
    }

    gap = " "
  }

  laid
}

// When only the start of a text is wrapped, its last two lines may not be those of the whole text.
// The last is unfinished, and where the one before it breaks can depend on what comes next.
const unsettled_lines = 2

// Wraps all of the text, or enough to overfill `height`, so that a huge one is quick to draw.
fn first_lines(text: Str, columns: Size, height: Int) -> List<Text> {
  var bytes = 256
  loop {
    found = wrapped(text.first_bytes(bytes), columns)
    if bytes >= text.size or found.size > height + unsettled_lines { return found }
    bytes *= 2
  }
}

fn wrapped(text: Str, columns: Size) -> List<Text> {
  tui.wrap([Run { text }], max(columns, 1)).map(runs => runs.map(run => run.text).join(""))
}

// Wrapping lets blanks pass the edge, and a line that did so would be drawn as if it were cut.
fn without_blank_end(line: Str) -> Text {
  var runs = [Run { text: line }]
  tui.trim_row_end(edit runs)
  runs[0].text
}

// Each break is marked on both sides, since the rest of the number may be scrolled out of sight.
fn pieces(number: Str, columns: Size) -> List<Text> {
  digits = if number.size <= columns { max(columns, 1) } else { max(columns - 2, 1) }
  var parts = List<Text>()
  for start in 0..number.size by digits {
    end = min(start + digits, number.size)
    (before, after) = (if start > 0 { "…" } else { "" }, if end < number.size { "…" } else { "" })
    parts.push("{before}{number[start..end]}{after}")
  }

  parts
}
