// Breaks a pane's row into lines. Its name wraps as any text does, but a number or an index is
// never broken without a mark.
import extra/tui { Run, display_width }
import ./panes { Pane, Row }

pub const watch_mark = "● "

// A number is at the right, below the name unless they share one line. In the output, it follows
// the text, as it was printed.
pub fn lines(pane: Pane, row: Row, is_watched: Bool, columns: Size) -> List<Text> {
  number = if row.number is some(shown) { "{shown}" } else { "" }
  (mark, indent) = if is_watched { (watch_mark, "  ") } else { ("", "") }
  label = "{mark}{row.label()}"
  if pane is not :output and display_width(label) + 1 + number.size <= columns {
    return [label + number.pad_start(columns - display_width(label))]
  }

  is_inline = pane is :output and number.size <= columns
  tail = if is_inline { " {number}" } else { "{row.suffix}" }
  var laid = List<Text>()
  for line in wrapped(row.name, columns - indent.size) {
    laid.push("{if laid.is_empty() { mark } else { indent }}{line}")
  }

  add_words(edit laid, tail, indent, columns)
  if not is_inline {
    laid.append(pieces(number, columns).map(piece => piece.pad_start(columns)))
  }

  if laid.is_empty() { [""] } else { laid.map(line => without_blank_end(line)) }
}

fn wrapped(text: Str, columns: Int) -> List<Text> {
  tui.wrap([Run { text }], max(columns, 1)).map(runs => runs.map(run => run.text).join(""))
}

// Wrapping lets blanks pass the edge, and a line that did so would be drawn as if it were cut.
fn without_blank_end(line: Str) -> Text {
  var runs = [Run { text: line }]
  tui.trim_row_end(edit runs)
  runs[0].text
}

// Each word goes at the end of the last line if it fits there, and otherwise begins another.
fn add_words(edit laid: List<Text>, words: Str, indent: Str, columns: Size) {
  var gap = if words.starts_with(" ") { " " } else { "" }
  for word in words.words() {
    joined = "{tui.without_line_break(laid.last() else "")}{gap}{word}"
    if not laid.is_empty() and fits(joined, columns) {
      laid[laid.size - 1] = joined
    } else if fits("{indent}{word}", columns) {
      laid.push("{indent}{word}")
    } else if word.bytes.any(byte => byte.is_digit()) {
      laid.append(pieces(word, columns))
    } else {
      laid.append(wrapped(word, columns))
    }

    gap = " "
  }
}

fn fits(line: Str, columns: Size) -> Bool { display_width(line) <= columns }

// Each break is marked on both sides, since the rest of the number may be scrolled out of sight.
fn pieces(number: Str, columns: Size) -> List<Text> {
  digits = if number.size <= columns { max(columns, 1) } else { max(columns - 2, 1) }
  var parts = List<Text>()
  for start in 0..number.size by digits {
    end = min(start + digits, number.size)
    (before, after) = (if start > 0 { "…" } else { "" }, if end < number.size { "…" } else { "" })
    parts.push("{before}{number[start..end]}{after}")
  }

  parts
}
