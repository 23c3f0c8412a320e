// What the screen shows, and what each key does.
import extra/term_ui as ui
import ./app { App }

// This runs again after every key or timer, so change the state only inside a handler.
pub fn show(edit app: App) {
  ui.panel(app.title, () => {
    app.cursor = ui.list(
      "code",
      app.program.source.size,
      app.cursor,
      line => ui.label(app.program.source[line]),
    )
  })

  if ui.is_pressed(:char('q'), help: "quit") { ui.quit() }
  ui.key_help()
}
