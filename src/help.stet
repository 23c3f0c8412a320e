// The list of keys and instructions.
import extra/term_ui as ui
import extra/tui { Style }

// With single spaces, these just fill 80 columns.
const main_keys = [
  ("←→", "step"),
  ("r/R", "run"),
  ("b/c", "break"),
  ("w", "watch"),
  ("Tab", "pane"),
  ("Enter", "origin"),
  ("f/F", "follow"),
  ("?", "help"),
  ("q", "quit"),
]

const keys = [
  ("→  ←", "step forward, back"),
  ("n", "run forward over a call"),
  ("N", "run backward over a call"),
  ("r  R", "run forward, backward"),
  ("s  e", "go to the start, the end"),
  ("Tab ↑↓", "select a pane, a row"),
  ("Enter", "go to what made the value"),
  ("F", "follow the value back"),
  ("f", "follow the value forward"),
  ("u", "return from the last jump"),
  ("b", "set or clear a breakpoint"),
  ("c", "give it a condition"),
  ("w", "watch the cell, or stop"),
  ("q", "quit"),
]

const instructions = [
  ("Stack", "push N  pop  dup  swap  over"),
  ("Numbers", "add  sub  mul  div  mod"),
  ("Compare", "eq  ne  lt  le  gt  ge"),
  ("Memory", "load X  store X"),
  ("Arrays", "load X[]  store X[]"),
  ("Jumps", "jump L  jz L  jnz L"),
  ("Calls", "call F  ret  end  halt"),
  ("Output", "print  say \"text\""),
]

pub fn key_line() {
  var runs = List<tui.Run>()
  for (name, meaning) in main_keys {
    runs.push(tui.Run {
      text: if runs.is_empty() { "{name}" } else { " {name}" },
      style: Style { bold: true },
    })

    runs.push(tui.Run { text: " {meaning}", style: Style { dim: true } })
  }

  ui.styled_text(runs, wraps: false)
}

// Returns true when it's dismissed.
pub fn show() -> Bool {
  var is_dismissed = false
  ui.dialog("help", "Help", width: :fixed(76), gap: 1, () => {
    ui.row(gap: 3, () => {
      entries(keys)
      entries(instructions)
    })

    ui.text(
      "The arrow marks the instruction that runs next, so a breakpoint, a watch or a fault shows the machine just before it acts."
    )
    ui.label("Esc closes this.", style: Style { dim: true })
    if ui.is_pressed(:escape) or ui.is_pressed(:char('?')) or ui.is_pressed(:char('q')) {
      is_dismissed = true
    }
  })

  is_dismissed
}

fn entries(rows: [(Str, Str)]) {
  ui.column(
    () => for (name, meaning) in rows {
      ui.row(() => {
        ui.label(name, style: Style { color: :cyan, bold: true }, width: :fixed(8))
        ui.label(meaning)
      })
    }
  )
}
