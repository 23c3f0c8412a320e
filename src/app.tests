import ./assembler { assemble }
import ./samples { Piece }
import ./tagged { Spot, Tagged }
import /test/programs { one_per_line }

// Sets a breakpoint on the line that the cursor is on, as `c` does.
fn App.break_if(edit self, text: Str) {
  @begin_condition()
  if edit @draft is some(draft) { draft.text = text }
  @accept_condition()
  expect @draft is none
}

test "a stop at the seam between two slices is met once, from either side" {
  seam = slice_steps + each(-1, 0, 1)
  far_end = 2 * slice_steps
  var app = App.new("spin", assemble("func main\nagain: jump again\nend"))
  app.break_if("step == {seam} or step == {far_end}")
  for (run, step) in [
    (Run.forward, seam),
    (Run.forward, far_end),
    (Run.backward, seam),
    (:backward, 0),
  ] {
    run_in_full(edit app, run)
    expect app.now().steps == step
  }
}

test "a run that's paused and started again passes no stop" {
  var app = App.new("spin", assemble("func main\nagain: jump again\nend"))
  app.break_if("step == {slice_steps + 1}")
  app.start_run(:forward)
  app.pause()
  app.continue_run()
  expect app.now().steps == slice_steps
  run_in_full(edit app, :forward)
  expect app.now().steps == slice_steps + 1
}

// Continues the run that's under way until a slice moves, and returns by how many steps.
fn App.slice_size(edit self) -> Int {
  from = @now().steps
  while @move is not none and @now().steps == from { @continue_run() }
  (@now().steps - from).abs()
}

test "a long condition that isn't worked out doesn't slow a run" {
  long = "1+".repeat(480) + "1<0"
  (lines_down, text) = each((1, "{long}"), (0, "0 and {long}"))
  var app = App.new("spin", assemble("func main\nagain: jump again\nend"), 1000)
  app.move_cursor(lines_down)
  app.break_if(text)
  app.start_run(:forward)
  for _ in 0..3 { expect app.slice_size() == 1000 }
  app.start_run(:backward)
  expect app.slice_size() == 1000
}

test "a run backward speeds up again once it's past a long condition" {
  var app = App.new("spin", assemble("func main\nagain: jump again\nend"), 1000)
  app.start_run(:to_end)
  for _ in 1..10 { app.continue_run() }
  app.break_if("step > 9900 and " + "1+".repeat(480) + "1<0")
  app.start_run(:backward)
  while app.now().steps > 9950 { expect app.slice_size() < 10 }
  while app.now().steps > 5000 { app.continue_run() }
  expect app.slice_size() >= 500
}

test "no breakpoint is set below the last instruction" {
  var app = App.new("short", assemble("func main\nend\n; the end"))
  app.move_cursor(1)
  if each(true, false) { app.toggle_breakpoint() } else { app.begin_condition() }
  expect app.notice == "There's no instruction on this line or below it."
  expect app.stops.breakpoints.is_empty() and app.draft is none
}

// Its checkpoints are so close, and its slices so short, that even a brief run has many of both.
fn sliced_app(program: Program, spacing: samples.Small, budget: u8) -> App {
  App {
    title: "any",
    timeline: Timeline.new(program, 5 * spacing + 1),
    budget: Int(budget) % 20 + 1,
  }
}

// Follows the value at `spot` one way, and returns where that ends. It's none if the move stays, or
// is still under way after enough slices for `steps` steps.
fn App.follow_from(edit self, spot: Spot, is_back: Bool, steps: Int) -> Spot? {
  @pause()
  @go_to_start()
  for _ in 0..spot.step { @step_forward() }
  @select(spot.pane, spot.row)
  for _ in 0..=2 * steps / @budget {
    found = if is_back { @follow_back(spot.pane) } else { @follow_forward(spot.pane) }
    if found is some(pane) {
      return Spot { step: @now().steps, pane, row: @selected[Int(pane)] }
    }

    if @move is none { break }
  }

  expect @now().steps == spot.step
  none
}

test "F and f go where a tag on the value leads, from every row" (
  pieces: List<Piece>,
  moment: u8,
  spacing: samples.Small,
  budget: u8,
) {
  set_time_limit(120s)
  built = samples.generated(pieces)
  states = samples.film(built, 120)
  tagged = Tagged(built, states)
  step = min(Int(moment) % 100, states.size - 1)
  var app = sliced_app(built, spacing, budget)

  for pane in Pane.all {
    for row in 0..panes.row_count(pane, states[step]) {
      spot = Spot { step, pane, row }
      back = app.follow_from(spot, true, 120)
      if tagged.last_carry(spot) is some(carry) {
        expect back == carry
      } else {
        origin = panes.row(pane, row, built, states[step]).origin
        expect back?.step == origin.map(it => if it is :made(by) { Int(by.step) } else { 0 })
      }

      // Beyond the recording, the model only knows that nothing earlier touches the value.
      (forward, touch) = (app.follow_from(spot, false, 120), tagged.next_touch(spot))
      if touch?.step == 120 {
        expect app.move is not none or (forward?.step else 0) >= 120
      } else {
        expect forward == touch and app.move is none
      }
    }
  }
}

test "n and N go where they would on a recording, from every step, however they're sliced" (
  pieces: List<Piece>,
  spacing: samples.Small,
  budget: u8,
) {
  set_time_limit(120s)
  built = samples.generated(pieces)

  // No generated call takes as many as 40 steps, so each of these ends within the recording.
  states = samples.film(built, 120)
  var app = sliced_app(built, spacing, budget)

  for step in 0..min(states.size, 80) {
    for direction in [1, -1] {
      var moved = copy app
      if direction > 0 { moved.step_over() } else { moved.step_back_over() }
      while moved.move is some(move) {
        if move is :step_back { moved.step_back() } else { moved.continue_run() }
      }

      expect moved.now() == states[samples.step_over(states, step, direction)]
    }

    app.step_forward()
  }
}

test "n and N keep to their own call at every depth of the deepest recursion" {
  source = one_per_line(samples.prints_on_return.replace("push 2", "push 254"))
  var app = App.new("deep", assemble(source))
  app.step_forward()
  for depth in 1..=255 {
    at_call = copy app.now()
    app.step_over()
    expect app.now().frames.size == depth and app.now().output.size == 256 - depth
    expect app.now().address == at_call.address + 1
    app.step_back_over()
    expect app.now() == at_call
    for _ in 0..6 { app.step_forward() }
  }
}
