import ./assembler { assemble }

// Sets a breakpoint on the line that the cursor is on, as `c` does.
fn App.break_if(edit self, text: Str) {
  @begin_condition()
  if edit @draft is some(draft) { draft.text = text }
  @accept_condition()
  expect @draft is none
}

test "a stop at the seam between two slices is met once, from either side" {
  seam = slice_steps + each(-1, 0, 1)
  far_end = 2 * slice_steps
  var app = App.new("spin", assemble("func main\nagain: jump again\nend"))
  app.break_if("step == {seam} or step == {far_end}")
  for (run, step) in [
    (Run.forward, seam),
    (Run.forward, far_end),
    (Run.backward, seam),
    (:backward, 0),
  ] {
    run_in_full(edit app, run)
    expect app.now().steps == step
  }
}

test "a run that's paused and started again passes no stop" {
  var app = App.new("spin", assemble("func main\nagain: jump again\nend"))
  app.break_if("step == {slice_steps + 1}")
  app.start_run(:forward)
  app.pause()
  app.continue_run()
  expect app.now().steps == slice_steps
  run_in_full(edit app, :forward)
  expect app.now().steps == slice_steps + 1
}

// Continues the run that's under way until a slice moves, and returns by how many steps.
fn App.slice_size(edit self) -> Int {
  from = @now().steps
  while @move is not none and @now().steps == from { @continue_run() }
  (@now().steps - from).abs()
}

test "a long condition that isn't worked out doesn't slow a run" {
  long = "1+".repeat(480) + "1<0"
  (lines_down, text) = each((1, "{long}"), (0, "0 and {long}"))
  var app = App.new("spin", assemble("func main\nagain: jump again\nend"), 1000)
  app.move_cursor(lines_down)
  app.break_if(text)
  app.start_run(:forward)
  for _ in 0..3 { expect app.slice_size() == 1000 }
  app.start_run(:backward)
  expect app.slice_size() == 1000
}

test "a run backward speeds up again once it's past a long condition" {
  var app = App.new("spin", assemble("func main\nagain: jump again\nend"), 1000)
  app.start_run(:to_end)
  for _ in 1..10 { app.continue_run() }
  app.break_if("step > 9900 and " + "1+".repeat(480) + "1<0")
  app.start_run(:backward)
  while app.now().steps > 9950 { expect app.slice_size() < 10 }
  while app.now().steps > 5000 { app.continue_run() }
  expect app.slice_size() >= 500
}

test "no breakpoint is set below the last instruction" {
  var app = App.new("short", assemble("func main\nend\n; the end"))
  app.move_cursor(1)
  if each(true, false) { app.toggle_breakpoint() } else { app.begin_condition() }
  expect app.notice == "There's no instruction on this line or below it."
  expect app.stops.breakpoints.is_empty() and app.draft is none
}
