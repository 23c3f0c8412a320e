// The list of keys and instructions.
import extra/term_ui as ui
import extra/tui { Style }

pub const key_line =
  "←→ step  r/R run  b break  c if  w watch  Tab pane  Enter origin  ? help  q quit"

const keys = [
  ("→  ←", "step forward, back"),
  ("r  R", "run forward, backward"),
  ("s  e", "go to the start, the end"),
  ("Tab ↑↓", "select a pane, a row"),
  ("Enter", "go to what made the value"),
  ("u", "return from there"),
  ("b", "set or clear a breakpoint"),
  ("c", "give it a condition"),
  ("w", "watch the cell, or stop"),
  ("q", "quit"),
]

const instructions = [
  ("Stack", "push N  pop  dup  swap  over"),
  ("Numbers", "add  sub  mul  div  mod"),
  ("Compare", "eq  ne  lt  le  gt  ge"),
  ("Memory", "load X  store X"),
  ("Arrays", "load X[]  store X[]"),
  ("Jumps", "jump L  jz L  jnz L"),
  ("Calls", "call F  ret  end  halt"),
  ("Output", "print  say \"text\""),
]

// Returns true when it's dismissed.
pub fn show() -> Bool {
  var is_dismissed = false
  ui.dialog("help", "Help", width: :fixed(76), gap: 1, () => {
    ui.row(gap: 3, () => {
      entries(keys)
      entries(instructions)
    })

    ui.text(
      "The arrow marks the instruction that runs next, so a breakpoint, a watch or a fault shows the machine just before it acts."
    )
    ui.label("Esc closes this.", style: Style { dim: true })
    if ui.is_pressed(:escape) or ui.is_pressed(:char('?')) or ui.is_pressed(:char('q')) {
      is_dismissed = true
    }
  })

  is_dismissed
}

fn entries(rows: [(Str, Str)]) {
  ui.column(
    () => for (name, meaning) in rows {
      ui.row(() => {
        ui.label(name, style: Style { color: :cyan, bold: true }, width: :fixed(8))
        ui.label(meaning)
      })
    }
  )
}
