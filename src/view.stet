// What the screen shows, and what each key does.
import extra/term_ui as ui
import extra/tui { Color, Style }
import ./app { App }
import ./code_view
import ./condition { Word }
import ./help
import ./panes { Pane, Row }
import ./program { Program }
import ./row_layout
import ./wording

const muted = Style { dim: true }
const watch_mark = "● "

// This runs again after every key or timer, so change the state only inside a handler.
pub fn show(edit app: App) {
  ui.intercept_keys(_ => {
    app.notice.clear()
    was_moving = app.move is not none
    if was_moving { app.pause() }
    was_moving
  })

  // A click can move the focus without selecting another row.
  if ui.is_clicked() { app.notice.clear() }
  if app.move is some(move) and ui.every("slice", 1ms) {
    match move {
      :run(_) => app.continue_run()
      :step_back => app.step_back()
      :jump_to_origin(pane) => focus_on(app.jump_to_origin(pane))
      :follow_back(pane) => focus_on(app.follow_back(pane))
      :follow_forward(pane) => focus_on(app.follow_forward(pane))
      :return_from_jump => focus_on(app.return_from_jump())
    }
  }

  header(app)
  ui.row(height: :fill, () => {
    code_view.show(edit app)
    ui.column(width: :fill, () => {
      for pair in [[Pane.stack, Pane.frames], [Pane.memory, Pane.output]] {
        ui.row(height: :fill, () => for pane in pair { value_pane(edit app, pane) })
      }
    })
  })

  status_line(app)
  detail_line(app)
  help.key_line()
  shortcuts(edit app)
  condition_dialog(edit app)
  if app.shows_help and help.show() { app.shows_help = false }
}

fn shortcuts(edit app: App) {
  if ui.is_pressed(:right) { app.step_forward() }
  if ui.is_pressed(:left) { app.step_back() }
  if ui.is_pressed(:char('n')) { app.step_over() }
  if ui.is_pressed(:char('N')) { app.step_back_over() }
  if ui.is_pressed(:char('r')) { app.start_run(:forward) }
  if ui.is_pressed(:char('R')) { app.start_run(:backward) }
  if ui.is_pressed(:char('s')) { app.go_to_start() }
  if ui.is_pressed(:char('e')) { app.start_run(:to_end) }
  if ui.is_pressed(:char('b')) { app.toggle_breakpoint() }
  if ui.is_pressed(:char('c')) { app.begin_condition() }
  if ui.is_pressed(:char('u')) { focus_on(app.return_from_jump()) }
  if ui.is_pressed(:enter) or ui.is_pressed(:char('F')) or ui.is_pressed(:char('f')) {
    app.notice = "Select a value first: Tab moves to the next pane."
  }

  if ui.is_pressed(:char('w')) {
    ui.focus(Pane.memory.name)
    app.notice = "Select a cell, and press w again to watch it."
  }

  if ui.is_pressed(:char('?')) { app.shows_help = true }
  if ui.is_pressed(:char('q')) { ui.quit() }
}

// Each jump returns the pane to focus, or none unless it has just arrived.
fn focus_on(arrival: Pane?) {
  if arrival is some(pane) { ui.focus(pane.name) }
}

fn header(app: App) {
  ui.row(gap: 2, () => {
    ui.label(app.title, style: Style { bold: true }, width: :fill)
    time_bar(app.now().steps, app.furthest)
    ui.label("step {app.now().steps.with_commas()} of {app.furthest.with_commas()} seen")
  })
}

fn time_bar(step: Size, furthest: Size) {
  ui.canvas(height: :fixed(1), (edit frame) => {
    last = max(frame.columns - 1, 0)
    past = if furthest == 0 {
      0
    } else {
      last.mul_div(step, furthest, :half_even) else panic("step <= furthest")
    }

    frame.put(0, 0, "─".repeat(frame.columns), muted)
    frame.put(0, 0, "{"━".repeat(past)}◆", Style { color: :cyan })
  })
}

fn value_pane(edit app: App, pane: Pane) {
  ui.panel(
    pane.title,
    width: :weighted(if pane is :frames | :output { 11 } else { 9 }),
    height: :fill,
    () => {
      ui.with_size((columns, rows) => value_list(edit app, pane, columns, rows))

      if ui.is_pressed(:enter) { focus_on(app.jump_to_origin(pane)) }
      if ui.is_pressed(:char('F')) { focus_on(app.follow_back(pane)) }
      if ui.is_pressed(:char('f')) { focus_on(app.follow_forward(pane)) }
      if pane is :memory and ui.is_pressed(:char('w')) { app.toggle_watch() }
    },
  )
}

fn value_list(edit app: App, pane: Pane, columns: Size, rows: Size) {
  count = panes.row_count(pane, app.now())
  if count == 0 { ui.label(pane.when_empty, style: muted) }
  room = max(columns - 1, 0)  // The list keeps one for its scroll bar.
  selected = ui.list(pane.name, count, app.selected[Int(pane)], index => {
    is_watched = pane is :memory and app.stops.watched_cells.has(index)
    draw_row(pane, app.row(pane, index), is_watched, room, rows)
  })

  // Giving this pane the focus selects another value too, even if its row stays the same.
  is_chosen_instead =
    count > 0 and ui.has_focus(pane.name) and app.move?.source() is some(from) and from != pane
  if selected != app.selected[Int(pane)] or is_chosen_instead { app.select(pane, selected) }
}

fn draw_row(pane: Pane, row: Row, is_watched: Bool, columns: Size, rows: Size) {
  mark = if is_watched { watch_mark } else { "" }
  ui.column(style: Style { dim: row.is_suspended }, () => {
    for line in row_layout.lines(pane, row, mark, columns, rows) {
      if line.mark.is_empty() {
        ui.label(line.text)
      } else {
        red_mark = tui.Run { text: line.mark, style: Style { color: :red } }
        ui.styled_text([red_mark, tui.Run { text: line.text }], wraps: false)
      }
    }
  })
}

// While it isn't moving, this depends only on the moment, and not on how the user came to it.
fn status_line(app: App) {
  if app.move is some(move) {
    doing = match move {
      :run(:backward | :back_to_call(_)) => "Running backward"
      :run(_) => "Running forward"
      :step_back | :jump_to_origin(_) => "Going back"
      :follow_back(_) => "Following the value back"
      :follow_forward(_) => "Following the value forward"
      :return_from_jump => "Returning from the jump"
    }

    return ui.spinner(title: "{doing}. Any key pauses.")
  }

  program = app.program()
  now = app.now()
  runs: List<tui.Run> = match now.halt(program) {
    some(:finished) => [emphasis("The program has finished.", :green)]
    some(:fault(reason)) => [
      emphasis(
        "Fault on line {app.current_line() + 1}: {wording.fault(reason, program, now)}.",
        :red,
      ),
    ]
    none => {
      next = emphasis("Next: {wording.next_step(program, now)}.", :usual)
      var work: Size = 0
      if app.stops.reason(program, now, edit work) is some(reason) {
        [emphasis("{wording.stop(reason, program)} ", :magenta), next]
      } else {
        [next]
      }
    }
  }

  ui.styled_text(runs, wraps: false)
}

fn emphasis(text: Str, color: Color) -> tui.Run {
  tui.Run { text, style: Style { color, bold: true } }
}

fn detail_line(app: App) {
  if not app.notice.is_empty() { return ui.label(app.notice, style: Style { color: :yellow }) }
  for pane in Pane.all {
    if ui.has_focus(pane.name)
        and app.selected_row(pane) is some(row)
        and wording.origin(row, app.program()) is some(text) {
      return ui.label("{text} Enter goes there.", style: Style { color: :cyan })
    }
  }

  test = app.breakpoint_on(app.cursor)?.condition else {
    // The code pane may be too narrow for all of the line.
    return ui.label(
      "Line {app.cursor + 1}: {app.program().source[app.cursor].trim()}",
      style: muted,
    )
  }

  ui.label("Line {app.cursor + 1} stops if {test.text}", style: Style { color: :cyan })
}

fn condition_dialog(edit app: App) {
  address = app.draft?.address else return
  ui.dialog(
    "condition",
    "Stop at line {app.program().line_number(address)} if",
    width: :fixed(60),
    () => {
      edit draft = app.draft else return
      is_entered = ui.text_input("text", edit draft.text, placeholder: "always")
      if ui.has_changed("typed", draft.text) { draft.problem.clear() }
      ui.text(draft.problem, style: Style { color: :red })
      ui.text(condition_help(app.program(), address), style: muted)
      if is_entered { app.accept_condition() }
      if ui.is_pressed(:escape) { app.draft = none }
    },
  )
}

// It offers only what means the debugger's own word or operator at this instruction.
fn condition_help(program: Program, address: Size) -> Text {
  function = program.code[address].function
  values = Word.all.map(word => {
    "{word.spelling(program, function)}{if word is :stack { "[1]" } else { "" }}"
  })

  logic = if condition.has_negation(program, function) { "and or not" } else { "and or" }
  """
    For example: i == 3 and scores[i] > {Word.top.spelling(program, function)}
    Values     locals, cells, {values[..3].join(", ")},
               {values[3..].join(", ")}
    Operators  + - * / % == != < <= > >= {logic} ( )
    Enter sets the breakpoint, and Esc cancels.
    """
}
