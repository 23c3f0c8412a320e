// Rules about several keys or slices in a row, which follow from the claims on each.
part of app

// A whole run, as the view drives it. However many slices it takes, it ends at the nearest stop.
pub fn run_in_full(edit app: App, run: Run) {
  claim app.move is none and app.has_run(run, old app.timeline.now.steps)
  claim identical(app.stops, old app.stops) and identical(app.trail, old app.trail)
  claim identical(app.timeline.program, old app.timeline.program)

  app.start_run(run)
  while app.move is not none {
    // Each slice starts where the last one ended, which was no stop, so together they pass none.
    invariant app.has_run(run, old app.timeline.now.steps)

    app.continue_run()
  }
}

// However many slices it takes, ← ends, and arrives at the step before.
pub fn step_back_in_full(edit app: App) {
  spec goal = max(old app.timeline.now.steps - 1, 0)
  claim terminates
  claim app.move is none and app.timeline.now.steps == goal

  loop {
    invariant identical(app.timeline, old app.timeline)
    decreases app.replay.steps_to(goal)

    app.step_back()
    if app.move is none { return }
  }
}

// n on a `call`, as the view drives it, until it ends or has had this many more slices.
pub fn run_over_call(edit app: App, slices: Size) {
  spec program = old app.timeline.program.value
  spec before = old app.timeline.now
  spec from = before.steps
  spec depth = before.frames.size
  proved require app.program().code[app.now().address].op is :call(_)

  // It's never beyond the return of this very call, nor past a stop.
  claim app.now().steps >= from and stays_open(program, depth, from, app.now().steps - 1)
  claim every step in (from + 1)..app.now().steps { not is_stop(program, old app.stops, step) }

  // It ends only at that return, at a stop or at the program's last moment.
  claim if app.move is none {
    is_whole_call(program, from, app.now().steps)
      or (app.now().steps > from and is_stop(program, old app.stops, app.now().steps))
      or not can_step(program, app.now())
  }

  app.step_over()
  for _ in 0..slices {
    invariant app.has_run(:to_return(depth), from)

    app.continue_run()
  }

  spec to = app.timeline.now.steps
  prove every step in (from + 1)..to { state_after(program, step) is not none } by {
    timeline.passes_every_step(program, step, to)
  }

  proof {
    if from < to and is_closed(program, depth, to) {
      timeline.first_close_is_return(program, from, before, to)
    }
  }
}

// N after a return, in the same way.
pub fn run_back_over_call(edit app: App, slices: Size) {
  spec program = old app.timeline.program.value
  spec before = old app.timeline.now
  spec start = before.returned_from?.step else 0
  proved require follows_return(app.timeline.program.value, app.timeline.now.steps)

  // It's never beyond the start of this very call, nor past a stop.
  claim is_whole_call(program, start, before.steps) and start <= app.now().steps <= before.steps
  claim every step in (app.now().steps + 1)..before.steps {
    not is_stop(program, old app.stops, step)
  }

  // It ends only at that start, or at a stop.
  claim if app.move is none {
    app.now().steps == start
      or (app.now().steps < before.steps and is_stop(program, old app.stops, app.now().steps))
  }

  proof timeline.return_is_true(program, before.steps, before)
  app.step_back_over()
  for _ in 0..slices {
    // Each slice is still headed for the same call, so together they make one run.
    invariant app.has_run(:back_to_call(start), before.steps)

    app.continue_run()
  }
}

// However many slices it takes, Enter ends, and arrives at the origin of what was selected at
// first.
pub fn jump_in_full(edit app: App, pane: Pane) -> Pane? {
  spec subject = (old app).selected_subject(pane)
  proved require app.move is none
  claim terminates
  claim app.move is none and (result is none) == (subject is :nothing)
  claim identical(app.timeline.program, old app.timeline.program)
  claim if result is not none {
    app.is_at_origin(subject, old app.timeline.now) and app.has_marked(old app, pane)
  } else {
    identical(app.timeline, old app.timeline) and identical(app.trail, old app.trail)
  }

  loop {
    invariant identical(app.timeline, old app.timeline) and identical(app.trail, old app.trail)
    invariant app.selected == old app.selected and (app.move is none or subject is not :nothing)
    decreases app.replay.steps_to(origin_step(subject, old app.timeline.now))

    found = app.jump_to_origin(pane)
    if app.move is none { return found }
  }
}

// However many slices it takes, u ends, and arrives where the latest jump was made from.
pub fn return_in_full(edit app: App) -> Pane? {
  proved require app.move is none
  claim terminates
  claim app.move is none
  claim identical(app.timeline.program, old app.timeline.program)
  claim if (old app.trail).last() is some(mark) {
    result == mark.pane and app.is_at(mark) and identical(app.trail + [mark], old app.trail)
  } else {
    result is none and identical(app.timeline, old app.timeline) and app.trail.is_empty()
  }

  loop {
    invariant identical(app.timeline, old app.timeline) and identical(app.trail, old app.trail)
    invariant app.move is none or not app.trail.is_empty()
    decreases app.replay.steps_to(app.trail.last()?.step else 0)

    pane = app.return_from_jump()
    if app.move is none { return pane }
  }
}

// Whenever u is paused, it hasn't happened, and the next one returns from the same jump.
pub fn return_until_paused(edit app: App, slices: Size) -> Pane? {
  claim if result is none {
    app.move is none
      and identical(app.timeline, old app.timeline)
      and identical(app.trail, old app.trail)
      and app.selected == old app.selected
      and app.cursor == old app.cursor
  }

  for _ in 0..slices {
    invariant identical(app.timeline, old app.timeline) and identical(app.trail, old app.trail)
    invariant app.selected == old app.selected and app.cursor == old app.cursor

    if app.return_from_jump() is some(pane) { return pane }
  }

  app.pause()
  none
}

// Enter, then a run, and then u come back to the same moment, with the same thing selected.
pub fn jump_and_return(edit app: App, pane: Pane, run: Run) {
  proved require app.move is none
  claim app.timeline.now == old app.timeline.now and identical(app.trail, old app.trail)
  claim app.selected_subject(pane) == (old app).selected_subject(pane)

  if jump_in_full(edit app, pane) is none { return }
  run_in_full(edit app, run)
  _ = return_in_full(edit app)
}

// However many slices it takes, F ends, and arrives at the step that carried the value there.
pub fn follow_back_in_full(edit app: App, pane: Pane) -> Pane? {
  spec subject = (old app).selected_subject(pane)
  proved require app.move is none
  claim terminates
  claim app.move is none and (result is none) == (subject is :nothing)
  claim identical(app.timeline.program, old app.timeline.program)
  claim if result is some(found) {
    app.has_followed_back(old app, pane, found) and app.has_marked(old app, pane)
  } else {
    app.has_stayed(old app) and identical(app.trail, old app.trail)
  }

  loop {
    invariant app.has_stayed(old app) and identical(app.trail, old app.trail)
    invariant app.move is none or subject is not :nothing
    decreases app.steps_to_follow_back(pane)

    found = app.follow_back(pane)
    if app.move is none { return found }
  }
}

// Pressed again and again, F keeps to one value, and in the end arrives where Enter would have.
pub fn follow_back_to_origin(edit app: App, first_pane: Pane) {
  spec subject = (old app).selected_subject(first_pane)
  proved require app.move is none and app.selected_subject(first_pane) is :value(_, _)
  claim terminates
  claim app.is_at_origin(subject, old app.timeline.now)

  var pane = first_pane
  loop {
    invariant app.move is none and identical(app.timeline.program, old app.timeline.program)
    invariant app.timeline.now.steps <= old app.timeline.now.steps
    invariant subject is :value(first, _)
      and app.selected_subject(pane) is :value(same, _)
      and same == first
    decreases app.timeline.now.steps

    location = app.selected_row(pane)?.location else panic("a value is selected")
    spec (code, now) = (app.timeline.program.value, app.timeline.now)
    proof {
      if subject is :value(value, _) {
        search.placement_is_true(code, now.steps, now, location, value)
      }
    }

    is_last_press = not was_carried(app.timeline, location)
    pane = follow_back_in_full(edit app, pane) else panic("a value is selected")
    if is_last_press { return }
  }
}

fn was_carried(timeline: Timeline, location: Location) -> Bool {
  claim terminates
  claim result
    == (last_placement(timeline.program.value, location, timeline.now.steps)?.source
      is some(:carried(_)))

  var behind = Lookback(timeline, location)
  loop {
    decreases behind.steps_left()

    behind.advance(slice_steps)
    if behind.is_over() { return behind.found?.source is some(:carried(_)) }
  }
}

// However many slices it has taken, f has either arrived or, once it's paused, changed nothing.
pub fn follow_forward_until_paused(edit app: App, pane: Pane, slices: Size) -> Pane? {
  claim app.move is none
  claim if result is some(found) {
    app.has_followed_forward(old app, pane, found) and app.has_marked(old app, pane)
  } else {
    app.has_stayed(old app) and identical(app.trail, old app.trail)
  }

  for _ in 0..slices {
    invariant app.has_stayed(old app) and identical(app.trail, old app.trail)

    if app.follow_forward(pane) is some(found) { return found }
  }

  app.pause()
  none
}
