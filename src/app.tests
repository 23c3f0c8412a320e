import ./assembler { assemble }

// Sets a breakpoint on the line that the cursor is on, as `c` does.
fn App.break_if(edit self, text: Str) {
  @begin_condition()
  if edit @draft is some(draft) { draft.text = text }
  @accept_condition()
  expect @draft is none
}

test "a stop at the seam between two slices is met once, from either side" {
  seam = slice_steps + each(-1, 0, 1)
  far_end = 2 * slice_steps
  var app = App.new("spin", assemble("func main\nagain: jump again\nend"))
  app.break_if("step == {seam} or step == {far_end}")
  for (run, step) in [
    (Run.forward, seam),
    (Run.forward, far_end),
    (Run.backward, seam),
    (:backward, 0),
  ] {
    run_in_full(edit app, run)
    expect app.now().steps == step
  }
}

test "a run that's paused and started again passes no stop" {
  var app = App.new("spin", assemble("func main\nagain: jump again\nend"))
  app.break_if("step == {slice_steps + 1}")
  app.start_run(:forward)
  app.pause()
  app.continue_run()
  expect app.now().steps == slice_steps
  run_in_full(edit app, :forward)
  expect app.now().steps == slice_steps + 1
}

test "no breakpoint is set below the last instruction" {
  var app = App.new("short", assemble("func main\nend\n; the end"))
  app.move_cursor(1)
  if each(true, false) { app.toggle_breakpoint() } else { app.begin_condition() }
  expect app.notice == "There's no instruction on this line or below it."
  expect app.stops.breakpoints.is_empty() and app.draft is none
}
