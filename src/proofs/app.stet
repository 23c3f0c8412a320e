// Rules about several keys or slices in a row, which follow from the claims on each.
part of app

// A whole run, as the view drives it. However many slices it takes, it ends at the nearest stop.
pub fn run_in_full(edit app: App, run: Run) {
  claim app.run is none and app.has_run(run, old app.timeline.now.steps)
  claim identical(app.stops, old app.stops)

  app.start_run(run)
  while app.run is not none {
    invariant app.has_run(run, old app.timeline.now.steps) and identical(app.stops, old app.stops)

    app.continue_run()
  }
}
