// A slow model of the whole debugger, and the tests that press the same keys in it and in the view.
import ./harness { Screen, open, open_lines, shows }
import /src/machine { Machine, Value }
import /src/panes { Pane }
import /src/samples
import /src/tagged { Spot, Tagged }
import /test/input { code, down, home, left, right }
import /test/programs { average }

const countdown = """
  cell calls
  cell last = 9
  func main
    say "counting"
    push 7
    push 4
    call down
  end
  func down n
    local spare
    load calls
    push 1
    add
    store calls
    load n
    dup
    store last
    print
    push 12
    load n
    div
    load n
    push 1
    sub
    call down
  end
  """

type Action =
  | step_on(samples.Small)
  | step_back
  | step_over
  | step_back_over
  | run_on
  | run_back
  | go_to_start
  | go_to_end
  | toggle_breakpoint(lines_down: u8)
  | toggle_watch(rows_down: samples.Small)
  | enter(Pane, rows_down: samples.Small)
  | follow_back(Pane, rows_down: samples.Small)
  | follow_forward(Pane, rows_down: samples.Small)
  | come_back

type Actions = List<Action> where it.size <= 12

// The debugger as README.md describes it, on a recording of the whole run.
type Model {
  states: List<Machine>,
  step: Int = 0,
  breakpoints: Set<Size> = Set(),
  watched: Set<Size> = Set(),
  trail: List<Int> = [],
}

fn Model.is_stop(self, step: Int) -> Bool {
  now = @states[step]
  next = @states.get(step + 1) else now
  @breakpoints.has(now.address)
    or @watched.any(cell => now.cells[cell].number != next.cells[cell].number)
}

// Returns the step that each row of a pane leads to, from the top.
fn Model.origins(self, pane: Pane) -> List<Int?> {
  now = @states[@step]
  var steps = List<Int?>()
  match pane {
    :stack => for value in reverse now.stack { steps.push(made_at(value)) }
    :memory => for value in now.cells { steps.push(made_at(value)) }
    :output => for line in now.output { steps.push(made_at(line.value) else line.printed.step) }
    :frames => for frame in reverse now.frames {
      steps.push(frame.call.map(call => Int(call.step)))
      for local in frame.locals { steps.push(made_at(local)) }
    }
  }

  steps
}

fn made_at(value: Value?) -> Int? {
  if (try value).origin is :made(execution) { execution.step } else { 0 }
}

fn toggle(edit set: Set<Size>, item: Size) {
  if set.has(item) { _ = set.swap_remove(item) } else { set.add(item) }
}

// Does the same thing on the screen and in the model.
fn act(edit screen: Screen, edit model: Model, action: Action) {
  last = model.states.size - 1
  stops = List.filled_by(last + 1, step => Int(step)).filter(step => model.is_stop(step))
  var arrival: Spot? = none
  (keys, step) = match action {
    :step_on(tens) => (right.repeat(10 * tens + 1), min(model.step + 10 * tens + 1, last))
    :step_back => ("{left}", max(model.step - 1, 0))
    :step_over => {
      goal = samples.step_over(model.states, model.step, 1)
      ("n", stops.first_where(stop => model.step < stop < goal) else goal)
    }
    :step_back_over => {
      goal = samples.step_over(model.states, model.step, -1)
      ("N", stops.last_where(stop => goal < stop < model.step) else goal)
    }
    :run_on => ("r", stops.first_where(stop => stop > model.step) else last)
    :run_back => ("R", stops.last_where(stop => stop < model.step) else 0)
    :go_to_start => ("s", 0)
    :go_to_end => ("e", last)
    :come_back => ("u", model.trail.pop() else model.step)
    :toggle_breakpoint(lines_down) => {
      _ = screen.focus(code)
      line = Int(lines_down) % screen.app.program().source.size
      _ = screen.press(home + down.repeat(line))
      toggle(edit model.breakpoints, screen.app.program().code.count(each => each.line < line))
      ("b", model.step)
    }
    :toggle_watch(rows_down) => {
      _ = screen.focus(:memory)
      _ = screen.press(home + down.repeat(rows_down))
      toggle(edit model.watched, min(rows_down, screen.app.now().cells.size - 1))
      ("w", model.step)
    }
    :enter(pane, rows_down) => {
      _ = screen.focus(pane)
      _ = screen.press(home + down.repeat(rows_down))
      origin = model.origins(pane).first_items(rows_down + 1).last() else none
      if origin is not none { model.trail.push(model.step) }
      ("\r", origin else model.step)
    }
    :follow_back(pane, rows_down) | :follow_forward(pane, rows_down) => {
      screen.select(pane, rows_down)
      origins = model.origins(pane).first_items(rows_down + 1)
      spot = Spot { step: model.step, pane, row: max(origins.size - 1, 0) }
      tagged = Tagged(screen.app.program(), model.states)
      is_back = action is :follow_back(_, _)
      arrival = if is_back { tagged.last_carry(spot) } else { tagged.next_touch(spot) }
      goal = arrival?.step else if is_back { origins.last() else none } else { none }
      if goal is not none { model.trail.push(model.step) }
      (if is_back { "F" } else { "f" }, goal else model.step)
    }
  }

  model.step = step
  expect shows(screen.finish(keys), "step {step} of")
  expect screen.app.now() == model.states[step]
  if arrival is some(spot) {
    expect screen.session.focused_name() == spot.pane.name
    expect screen.app.selected[Int(spot.pane)] == spot.row
  }

  expect Set.of(screen.app.stops.breakpoints.keys()) == model.breakpoints
  expect screen.app.stops.watched_cells == model.watched
}

// The proofs stop at the App's methods. This checks that each key calls the right one.
test "any keys go where they would on a recording of the run" (
  is_recursive: Bool,
  is_sliced: Bool,
  actions: Actions,
) {
  set_time_limit(120s)
  var screen =
    open(if is_recursive { countdown } else { average }, if is_sliced { 16 } else { 200_000 })
  var model = Model { states: samples.film(screen.app.program(), 999) }
  act(edit screen, edit model, :step_on(2))
  for action in actions { act(edit screen, edit model, action) }
}

// Generated keys seldom set a stop and then move past it.
test "every two moves go where they should, with a breakpoint, a watch and a jump behind them" {
  set_time_limit(120s)
  moves: List<Action> = [
    :step_on(1),
    :step_back,
    :run_on,
    :run_back,
    :go_to_start,
    :go_to_end,
    :enter(:frames, 0),
    :follow_back(:memory, 1),
    :follow_forward(:memory, 0),
    :come_back,
  ]
  before: List<Action> = [:toggle_breakpoint(17), :toggle_watch(0), :go_to_end, :enter(:output, 2)]
  var screen = open(countdown)
  var model = Model { states: samples.film(screen.app.program(), 999) }
  for action in before + [each(moves), each(moves)] { act(edit screen, edit model, action) }
}

test "from every step, n and N go where they should, wherever a breakpoint is" {
  set_time_limit(120s)
  var screen = open_lines(samples.prints_on_return, 4)
  var model = Model { states: samples.film(screen.app.program(), 999) }
  act(edit screen, edit model, :toggle_breakpoint(u8(each(0..15))))
  for step in 0..model.states.size {
    for action in [Action.step_over, Action.step_back_over] {
      screen.step_to(step)
      model.step = step
      act(edit screen, edit model, action)
    }
  }
}
