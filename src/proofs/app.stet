// Rules about several keys or slices in a row, which follow from the claims on each.
part of app

// A whole run, as the view drives it. However many slices it takes, it ends at the nearest stop.
pub fn run_in_full(edit app: App, run: Run) {
  claim app.move is none and app.has_run(run, old app.timeline.now.steps)
  claim identical(app.stops, old app.stops) and identical(app.trail, old app.trail)

  app.start_run(run)
  while app.move is not none {
    // Each slice starts where the last one ended, which was no stop, so together they pass none.
    invariant app.has_run(run, old app.timeline.now.steps)

    app.continue_run()
  }
}

// However many slices it takes, ← ends, and arrives at the step before.
pub fn step_back_in_full(edit app: App) {
  spec goal = max(old app.timeline.now.steps - 1, 0)
  claim terminates
  claim app.move is none and app.timeline.now.steps == goal

  loop {
    invariant identical(app.timeline, old app.timeline)
    decreases app.replay.steps_to(goal)

    app.step_back()
    if app.move is none { return }
  }
}

// However many slices it takes, Enter ends, and arrives at the origin of what was selected at
// first.
pub fn jump_in_full(edit app: App, pane: Pane) -> Bool {
  spec subject = (old app).selected_subject(pane)
  proved require app.move is none
  claim terminates
  claim app.move is none and result == (subject is not :nothing)
  claim if result {
    app.is_at_origin(subject, old app.timeline.now) and app.has_marked(old app, pane)
  } else {
    identical(app.timeline, old app.timeline) and identical(app.trail, old app.trail)
  }

  loop {
    invariant identical(app.timeline, old app.timeline) and identical(app.trail, old app.trail)
    invariant app.selected == old app.selected and (app.move is none or subject is not :nothing)
    decreases app.replay.steps_to(origin_step(subject, old app.timeline.now))

    if app.jump_to_origin(pane) { return true }
    if app.move is none { return false }
  }
}

// Enter, then a run, and then u come back to the same moment, with the same thing selected.
pub fn jump_and_return(edit app: App, pane: Pane, run: Run) {
  proved require app.move is none
  claim app.timeline.now == old app.timeline.now and identical(app.trail, old app.trail)
  claim app.selected_subject(pane) == (old app).selected_subject(pane)

  if not jump_in_full(edit app, pane) { return }
  run_in_full(edit app, run)
  _ = app.return_from_origin()
}
