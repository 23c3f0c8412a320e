// Rules about several keys or slices in a row, which follow from the claims on each.
part of app

// A whole run, as the view drives it. However many slices it takes, it ends at the nearest stop.
pub fn run_in_full(edit app: App, run: Run) {
  claim app.run is none and app.has_run(run, old app.timeline.now.steps)
  claim identical(app.stops, old app.stops) and identical(app.trail, old app.trail)

  app.start_run(run)
  while app.run is not none {
    // Each slice starts where the last one ended, which was no stop, so together they pass none.
    invariant app.has_run(run, old app.timeline.now.steps)

    app.continue_run()
  }
}

// Enter, then a run, and then u come back to the same moment, with the same thing selected.
pub fn jump_and_return(edit app: App, pane: Pane, run: Run) {
  claim app.timeline.now == old app.timeline.now and identical(app.trail, old app.trail)
  claim app.selected_subject(pane) == (old app).selected_subject(pane)

  if not app.jump_to_origin(pane) { return }
  run_in_full(edit app, run)
  _ = app.return_from_origin()
}
