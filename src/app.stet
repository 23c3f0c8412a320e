// The state of a debugging session, and what the user can do to it. That includes what the screen
// has to remember between keys, such as the selected rows, how far the code is scrolled and the
// reply to the last key. This module draws nothing and reads no keys, and the view keeps the focus.
import ./condition { max_parts }
import ./machine { Machine, is_made_between, out_of_time }
import ./meaning { can_step }
import ./panes { Pane, Row, Subject }
import ./program { Program }
import ./search { Lookahead, Lookback, Placement, fate_at, last_placement, reaches }
import ./stops { Breakpoint, Stops }
import ./timeline {
  Budget, Replay, Timeline, claimed_work, follows_return, is_closed, is_stop, is_whole_call,
  state_after, stays_open,
}
import ./travel { Location }
import ./wording

part proofs/app

// A slice of a move takes at most this many steps, which is a few milliseconds.
const slice_steps = 200_000

// Only `to_end` passes stops. `to_return` also ends once the frame at `depth` has returned, and
// `back_to_call` once it's back at `step`.
pub type Run = forward | backward | to_end | to_return(depth: Size) | back_to_call(step: Size)

// How far back a run may go, or none if it goes forward.
spec fn earliest_step(run: Run) -> Int? {
  match run {
    :backward => 0
    :back_to_call(step) => step
    :forward | :to_end | :to_return(_) => none
  }
}

// These can take more than one slice. Apart from a run, each has changed nothing until it arrives.
pub type Move =
  | run(Run)
  | step_back
  | jump_to_origin(Pane)
  | follow_back(Pane)
  | follow_forward(Pane)
  | return_from_jump

// The pane whose selected row the move is tracing. Selecting any other row gives the move up.
pub fn Move.source(self) -> Pane? {
  match self {
    :jump_to_origin(pane) | :follow_back(pane) | :follow_forward(pane) => pane
    :run(_) | :step_back | :return_from_jump => none
  }
}

// A condition that's being typed, for the breakpoint at `address`.
pub data Draft { address: Size, text: Text, problem: Text = "" }

// Where the user was before a jump. The step is enough to make the machine again.
type Bookmark { step: Size, pane: Pane, row: Size }

// There can be any number of jumps, so what's kept for each has to be plain: it can't own or share
// any memory, such as a copy of the machine.
type Trail<Mark: Plain> = List<Mark>

pub type App {
  pub readonly title: Text,
  pub readonly timeline: Timeline,
  pub readonly stops: Stops = Stops {},
  // The move that's under way, whose method has to be called again.
  pub readonly move: Move? = none,
  replay: Replay = Replay(),
  // What the search for a value's last or next move has done so far.
  lookback: Lookback? = none,
  lookahead: Lookahead? = none,
  budget: Budget,
  // The furthest step that has been reached.
  pub readonly furthest: Size = 0,
  // The line that's selected in the code, and the first that's in view.
  pub readonly cursor: Size = 0,
  pub first_line: Size = 0,
  // The row that's selected in each Pane.
  pub readonly selected: [Size; 4] = [0; 4],
  // The reply to the last key, until something else is selected.
  pub notice: Text = "",
  pub draft: Draft? = none,
  pub shows_help: Bool = false,
  trail: Trail<Bookmark> = [],
}
  claim @stops.fits(@timeline.program.value) and @replay.is_of(@timeline.program)
  claim @lookback is not some(behind) or identical(behind.timeline.program, @timeline.program)
  claim @lookahead is not some(ahead) or identical(ahead.timeline.program, @timeline.program)
  claim every bookmark in @trail {
    state_after(@timeline.program.value, bookmark.step) is not none
  }
  claim every method { identical(@timeline.program, old @timeline.program) }
  // Whatever else the user does after a jump, the way back is kept.
  claim every method except [
    jump_to_origin,
    go_to_origin,
    follow_back,
    jump_to_carry,
    follow_forward,
    return_from_jump,
  ] { identical(@trail, old @trail) }
  // No move in time loses a breakpoint or a watch, or brings an old one back.
  claim every method except [toggle_breakpoint, toggle_watch, accept_condition] {
    identical(@stops, old @stops)
  }
  // However long the program has run, nothing keeps the keys waiting for more than a few slices.
  claim every method { Machine.step.calls.size <= 3 * @budget }
  // Nor does any number of conditions. Each call works out one term or operator of a condition.
  claim every method {
    condition.evaluate.calls.size <= claimed_work(@budget) + max_parts
  }

pub fn App.new(title: Str, take program: Program, budget: Budget = slice_steps) -> App {
  proved require program.is_valid()

  var app = App { title, timeline: Timeline.new(program), budget }
  app.show_newest()
  app
}

pub fn App.program(self) -> read Program { @timeline.program.value }
pub fn App.now(self) -> read Machine { @timeline.now }

// The line of the instruction that runs next.
pub fn App.current_line(self) -> Size { @program().code[@now().address].line }

pub fn App.row(self, pane: Pane, index: Size) -> Row { panes.row(pane, index, @program(), @now()) }

pub fn App.move_cursor(edit self, lines: Int) {
  @cursor = (@cursor + lines).clamp(0, @program().source.size - 1)
  @notice.clear()
}

pub fn App.select(edit self, pane: Pane, row: Size) {
  // A jump that's under way never goes on toward some other value.
  claim @move is not some(:jump_to_origin(_) | :follow_back(_) | :follow_forward(_))

  if @move?.source() is not none { @pause() }
  @selected[Int(pane)] = row
  @notice.clear()
}

pub fn App.step_forward(edit self) {
  claim never panics except [out_of_time]
  claim @now().steps
    == (old self).now().steps + if can_step(@program(), (old self).now()) { 1 } else { 0 }

  _ = @timeline.step_forward()
  @show_newest()
}

pub fn App.step_back(edit self) {
  claim never panics except [out_of_time]
  spec goal = max((old self).now().steps - 1, 0)
  claim if @move is none { @now().steps == goal } else { @is_nearer(old self, :step_back, goal) }

  if @now().steps == 0 { @notice = "This is the start of the program." }
  _ = @go_to(max(@now().steps - 1, 0), :step_back)
}

// The machine and the selection are as they were.
pub spec fn App.has_stayed(self, before: App) -> Bool {
  identical(@timeline, before.timeline)
    and @selected == before.selected
    and @cursor == before.cursor
}

// The move is still under way. Nothing has changed but its replay, which has got nearer to `step`.
pub spec fn App.is_nearer(self, before: App, move: Move, step: Int) -> Bool {
  @move == move
    and @has_stayed(before)
    and 0 < @replay.steps_to(step) < before.replay.steps_to(step)
}

// Returns false if that needs another slice, and then leaves `move` under way.
fn App.go_to(edit self, step: Size, move: Move) -> Bool {
  proved require step <= @now().steps or state_after(@timeline.program.value, step) is not none

  has_arrived = @timeline.go_to(step, edit @replay, @budget)
  @move = if has_arrived { none } else { move }
  if has_arrived { @show_newest() }
  has_arrived
}

pub fn App.go_to_start(edit self) {
  claim never panics
  claim @now().steps == 0

  @timeline.rewind(0)
  @show_newest()
}

spec fn App.stops_at(self, run: Run, step: Int) -> Bool {
  (run is not :to_end and is_stop(@timeline.program.value, @stops, step))
    or (run is :to_return(depth) and is_closed(@timeline.program.value, depth, step))
}

// A run that began at step `from` has come this far, and has passed no stop. It's over if it has
// reached a stop or can go no further, and otherwise it's still going.
pub spec fn App.has_run(self, run: Run, from: Int) -> Bool {
  to = @timeline.now.steps
  (is_in_range, is_at_edge) = match earliest_step(run) {
    some(earliest) => (min(from, earliest) <= to <= from, to <= earliest)
    none => (to >= from, not can_step(@program(), @now()))
  }

  is_in_range
    and (every step in (min(from, to) + 1)..max(from, to) { not @stops_at(run, step) })
    and if @move is none {
      (to != from and @stops_at(run, to)) or is_at_edge
    } else {
      @move == :run(run) and (to == from or not @stops_at(run, to))
    }
}

pub fn App.start_run(edit self, run: Run) {
  claim never panics except [out_of_time, "deep recursion"]
  claim @has_run(run, old @timeline.now.steps)

  @move = :run(run)
  @continue_run()
}

pub fn App.continue_run(edit self) {
  claim terminates
  claim never panics except [out_of_time, "deep recursion"]
  claim if old @move is some(:run(going)) {
    @has_run(going, old @timeline.now.steps)
  } else {
    identical(self, old self)
  }

  claim (@timeline.now.steps - old @timeline.now.steps).abs() <= 200_000

  // Each slice gets somewhere.
  claim if @move is some(:run(still)) and @timeline.now.steps == old @timeline.now.steps {
    earliest_step(still) is some(earliest)
      and @replay.has_progressed(old @replay, @timeline.now.steps, @budget, earliest)
  }

  some(:run(run)) = @move else return
  outcome = match run {
    :forward => @timeline.run_forward(@stops, @budget)
    :backward => @timeline.run_backward(@stops, edit @replay, @budget)
    :to_end => @timeline.run_forward(Stops {}, @budget)
    :to_return(depth) => @timeline.run_forward(@stops, @budget, depth)
    :back_to_call(step) => @timeline.run_backward(@stops, edit @replay, @budget, step)
  }

  if outcome is not :unfinished { @move = none }
  if outcome is :at_edge and run is :backward { @notice = "This is the start of the program." }
  @show_newest()
}

// Runs over the call at the arrow, or else takes one step.
pub fn App.step_over(edit self) {
  spec before = old @timeline.now
  claim never panics except [out_of_time, "deep recursion"]
  claim if @program().code[before.address].op is :call(_) {
    @has_run(:to_return(before.frames.size), before.steps)
  } else {
    @move == old @move
      and @now().steps == before.steps + if can_step(@program(), before) { 1 } else { 0 }
  }

  if @program().code[@now().address].op is :call(_) {
    @start_run(:to_return(@now().frames.size))
  } else {
    @step_forward()
  }
}

// Runs back over the call that has just returned, or else goes back one step.
pub fn App.step_back_over(edit self) {
  spec before = old @timeline.now
  spec previous = max(before.steps - 1, 0)
  claim never panics except [out_of_time, "deep recursion"]
  claim if before.returned_from is some(call) {
    @has_run(:back_to_call(call.step), before.steps)
  } else if @move is none {
    @now().steps == previous
  } else {
    @is_nearer(old self, :step_back, previous)
  }

  if @now().returned_from is some(call) {
    @start_run(:back_to_call(call.step))
  } else {
    @step_back()
  }
}

pub fn App.pause(edit self) {
  claim @move is none and identical(@timeline, old @timeline)

  @move = none
  @replay = Replay()
  @lookback = none
  @lookahead = none
  @notice = "Paused."
}

pub fn App.breakpoint_on(self, line: Size) -> read Breakpoint? {
  for address, breakpoint in @stops.breakpoints {
    if @program().code[address].line == line { return breakpoint }
  }

  none
}

pub fn App.toggle_breakpoint(edit self) {
  @stops.toggle_breakpoint(@select_instruction() else return)
}

pub fn App.toggle_watch(edit self) {
  if @now().cells.is_empty() {
    @notice = "This program has no cells to watch."
    return
  }

  cell = @selected[Int(Pane.memory)]
  @stops.toggle_watch(cell)
  verb = if @stops.watched_cells.has(cell) { "Watching" } else { "No longer watching" }
  @notice = "{verb} {@program().cells[cell].full_name()}."
}

pub fn App.begin_condition(edit self) {
  address = @select_instruction() else return
  @draft = Draft { address, text: @stops.breakpoints.get(address)?.condition?.text else "" }
}

// Sets the breakpoint, or leaves the draft open to be corrected. A blank one always stops.
pub fn App.accept_condition(edit self) {
  edit draft = @draft else return
  var breakpoint = Breakpoint {}
  if not draft.text.is_blank() {
    function = @timeline.program.code[draft.address].function
    breakpoint.condition = condition.parse(
      draft.text, @timeline.program.value, function,
    ) catch trouble {
      draft.problem = trouble.message
      return
    }
  }

  @stops.breakpoints[draft.address] = breakpoint
  @draft = none
}

// Moves the cursor down to an instruction if it isn't on one, and returns its address.
fn App.select_instruction(edit self) -> Size? {
  address = @program().address_from(@cursor) else {
    @notice = "There's no instruction on this line or below it."
    return none
  }

  @cursor = @program().code[address].line
  address
}

// It's none if the pane is empty.
pub fn App.selected_row(self, pane: Pane) -> Row? {
  index = @selected[Int(pane)]
  if index < panes.row_count(pane, @now()) { @row(pane, index) } else { none }
}

pub spec fn App.selected_subject(self, pane: Pane) -> Subject {
  panes.subject(pane, @selected[Int(pane)], @timeline.now)
}

// The next instruction is the one that makes `subject`, which was selected in the machine `later`.
// Or the subject was declared, and this is the start, with its declaration selected.
pub spec fn App.is_at_origin(self, subject: Subject, later: Machine) -> Bool {
  (program, now) = (@timeline.program.value, @timeline.now)
  if subject is :value(value, _) and value.origin is :declared(index) {
    return now.steps == 0
      and program.cells.get(index) is some(cell)
      and cell.initial == value.number
      and @cursor == cell.line
  }

  next = program.code[now.address]
  now.steps < later.steps and @cursor == next.line and match subject {
    :value(value, _) => state_after(program, now.steps + 1) is some(after)
      and is_made_between(program, now, after, value)
    :frame(depth) => next.op is :call(_)
      and now.frames.size == depth
      and stays_open(program, depth, now.steps, later.steps)
    :said(line) => next.op is :say(_) and now.output.size == line
    :nothing => false
  }
}

// The trail has one more bookmark, which is of `before` and its selection in this pane.
pub spec fn App.has_marked(self, before: App, pane: Pane) -> Bool {
  @trail.last() is some(mark)
    and identical(@trail, before.trail + [mark])
    and mark.step == before.timeline.now.steps
    and mark.pane == pane
    and mark.row == before.selected[Int(pane)]
}

// The step that a jump is headed for.
pub spec fn origin_step(subject: Subject, machine: Machine) -> Int {
  match subject {
    :value(value, _) => if value.origin is :made(execution) { execution.step } else { 0 }
    :frame(depth) => machine.frames.get(depth)?.call?.step else 0
    :said(line) => machine.output.get(line)?.printed.step else 0
    :nothing => 0
  }
}

// One slice of a jump to the origin of what `before` had selected in `pane` has run. It has arrived
// and gives the stack as `found`, or there was nowhere to go, or `move` is still under way.
pub spec fn App.has_neared_origin(self, before: App, pane: Pane, move: Move, found: Pane?) -> Bool {
  (subject, later) = (before.selected_subject(pane), before.timeline.now)
  if found is not none {
    @move is none and @is_at_origin(subject, later) and found == :stack
  } else if subject is :nothing {
    identical(@timeline, before.timeline) and @move == before.move
  } else {
    @is_nearer(before, move, origin_step(subject, later))
  }
}

// Goes back to just before the selected value was made, when its operands are still on the stack.
// One of those is likely to be traced next, so it returns the stack as the pane to focus. Returns
// none if there's nowhere to go, or it needs another slice.
pub fn App.jump_to_origin(edit self, pane: Pane) -> Pane? {
  claim never panics except [out_of_time]
  claim @has_neared_origin(old self, pane, :jump_to_origin(pane), result)
  claim if result is none { identical(@trail, old @trail) } else { @has_marked(old self, pane) }

  @go_to_origin(pane, :jump_to_origin(pane))
}

// Enter does this, and so does F where no step carried the value. If it needs another slice, it
// leaves `move` under way, so that the next slice and the status line belong to the key that was
// pressed.
fn App.go_to_origin(edit self, pane: Pane, move: Move) -> Pane? {
  claim never panics except [out_of_time]
  claim @has_neared_origin(old self, pane, move, result)
  claim if result is none { identical(@trail, old @trail) } else { @has_marked(old self, pane) }

  spec subject = @selected_subject(pane)
  spec (code, now) = (@timeline.program.value, @timeline.now)
  proof {
    match subject {
      :value(value, _) => timeline.origin_is_true(code, now.steps, now, value)
      :frame(depth) => timeline.call_is_true(code, now.steps, now, depth)
      :said(line) => timeline.line_is_true(code, now.steps, now, line)
      :nothing => {}
    }
  }

  row = @selected_row(pane) else return none
  origin = row.origin else {
    @notice = "No instruction made that."
    return none
  }

  bookmark = @bookmark(pane)
  step = if origin is :made(execution) { execution.step } else { 0 }
  if not @go_to(step, move) { return none }
  @trail.push(bookmark)
  match origin {
    :made(_) => @notice = "This instruction makes {wording.subject(row)}. Press u to return."
    :declared(cell) => {
      @cursor = @program().cells[cell].line
      @notice = "Line {@cursor + 1} declares {wording.subject(row)}. Press u to return."
    }
  }

  :stack
}

// The next step carries the value that `before` had selected in `pane` to where it was then, and is
// the last to put anything there. That value is now selected in `found`. Or no step carried it
// there, and this is its origin.
pub spec fn App.has_followed_back(self, before: App, pane: Pane, found: Pane) -> Bool {
  (subject, later) = (before.selected_subject(pane), before.timeline.now)
  if subject is :value(value, location)
      and last_placement(@timeline.program.value, location, later.steps) is some(placement)
      and placement.source is :carried(from) {
    @timeline.now.steps == placement.step and @selected_subject(found) == :value(value, from)
  } else {
    @is_at_origin(subject, later) and found == :stack
  }
}

// Following this pane's selection back has at most this many steps left to search and to replay.
pub spec fn App.steps_to_follow_back(self, pane: Pane) -> Int {
  claim result >= 0

  (subject, now) = (@selected_subject(pane), @timeline.now)
  :value(_, location) = subject else return @replay.steps_to(origin_step(subject, now))
  goal = last_placement(@timeline.program.value, location, now.steps)?.step else 0
  @replay.steps_to(goal)
    + if @lookback is some(behind) and behind.began_at(location, now.steps) {
      behind.steps_left()
    } else {
      now.steps + 1
    }
}

// Goes back to just before the step that carried the selected value to where it is, and selects it
// where that step takes it from. If no step did, it does what `jump_to_origin` does. Returns the
// pane to focus, or none if there's nowhere to go or it needs another slice.
pub fn App.follow_back(edit self, pane: Pane) -> Pane? {
  spec subject = (old self).selected_subject(pane)
  claim never panics except [out_of_time]
  claim if result is some(found) {
    @move is none and @has_followed_back(old self, pane, found) and @has_marked(old self, pane)
  } else {
    @has_stayed(old self) and identical(@trail, old @trail)
  }

  claim if subject is :nothing {
    result is none and @move == old @move
  } else if result is none {
    @move == :follow_back(pane)
      and @steps_to_follow_back(pane) < (old self).steps_to_follow_back(pane)
  }

  row = @selected_row(pane) else return none
  location = row.location else return @go_to_origin(pane, :follow_back(pane))

  spec (code, now) = (@timeline.program.value, @timeline.now)
  proof {
    if subject is :value(value, _) {
      search.placement_is_true(code, now.steps, now, location, value)
    }
  }

  var behind = @lookback.take() else Lookback(@timeline, location)
  if not behind.began_at(location, @now().steps) { behind = Lookback(@timeline, location) }
  behind.advance(@budget)
  found = if not behind.is_over() {
    @move = :follow_back(pane)
    none
  } else if behind.found is some(Placement { step, source: :carried(from) }) {
    @jump_to_carry(pane, row, step, from)
  } else {
    @go_to_origin(pane, :follow_back(pane))
  }

  // Even a search that's over is kept until the jump arrives, or the next slice would repeat it.
  if found is none { @lookback = behind }
  found
}

// Goes back to `step`, which carries the row's value away from `from`, and selects it there.
// Returns its pane, or none if that needs another slice.
fn App.jump_to_carry(edit self, pane: Pane, row: Row, step: Size, from: Location) -> Pane? {
  proved require step <= @now().steps and fate_at(@timeline.program.value, step, from) is not none
  proved require state_after(@timeline.program.value, step) is some(state)
    and travel.value_at(state, from) is not none
  claim never panics except [out_of_time]
  claim Machine.step.calls.size <= @budget + 1
  claim if result is some(found) {
    @move is none
      and @timeline.now.steps == step
      and @has_marked(old self, pane)
      and @selected_subject(found) is :value(_, location)
      and location == from
  } else {
    @is_nearer(old self, :follow_back(pane), step) and identical(@trail, old @trail)
  }

  bookmark = @bookmark(pane)
  if not @go_to(step, :follow_back(pane)) { return none }
  @trail.push(bookmark)
  @notice = wording.fate(row, from, false, @program(), @now())
  @select_value(from)
}

// The value at `start` is about to end, or the machine has halted.
pub spec fn App.is_last_moment(self, start: Location) -> Bool {
  not can_step(@timeline.program.value, @timeline.now)
    or fate_at(@timeline.program.value, @timeline.now.steps, start) is some(:ended)
}

// The value that `before` had selected in `pane` is now selected in `found`. The next step is the
// first since then to touch it, or there's no next step.
pub spec fn App.has_followed_forward(self, before: App, pane: Pane, found: Pane) -> Bool {
  (program, now) = (@timeline.program.value, @timeline.now)
  before.selected_subject(pane) is :value(value, start)
    and @selected_subject(found) is :value(same, location)
    and same == value
    and reaches(program, start, before.timeline.now.steps, location, now.steps)
    and (fate_at(program, now.steps, location) is not none or not can_step(program, now))
}

// Following the value at `start` forward has got as far as this step.
pub spec fn App.step_reached(self, start: Location) -> Int {
  if @lookahead is some(ahead) and ahead.began_at(start, @timeline.now.steps) {
    ahead.timeline.now.steps
  } else {
    @timeline.now.steps
  }
}

// Goes on to just before the next step that touches the selected value, and returns the pane where
// that's now selected. Returns none if it stays, or needs another slice.
pub fn App.follow_forward(edit self, pane: Pane) -> Pane? {
  claim never panics except [out_of_time]
  claim if result is some(found) {
    @move is none and @has_followed_forward(old self, pane, found) and @has_marked(old self, pane)
  } else {
    @has_stayed(old self) and identical(@trail, old @trail)
  }

  // It stays only if it has to, and otherwise each slice gets further.
  claim if (old self).selected_subject(pane) is :value(_, start) {
    if (old self).is_last_moment(start) {
      result is none and @move is none
    } else if result is none {
      @move == :follow_forward(pane) and @step_reached(start) > (old self).step_reached(start)
    }
  } else {
    result is none and @move == old @move
  }

  row = @selected_row(pane) else return none
  start = row.location else {
    @notice = "There's no value to follow."
    return none
  }

  var ahead = @lookahead.take() else Lookahead(@timeline, start)
  if not ahead.began_at(start, @now().steps) { ahead = Lookahead(@timeline, start) }
  if not ahead.advance(@budget) {
    @move = :follow_forward(pane)
    @lookahead = ahead
    return none
  }

  @move = none
  (location, stays) = (ahead.location, ahead.timeline.now.steps == ahead.from)
  @notice = wording.fate(row, location, stays, @program(), ahead.timeline.now)
  if stays { return none }
  @trail.push(@bookmark(pane))
  @timeline = ahead.timeline
  @show_newest()
  @select_value(location)
}

fn App.bookmark(self, pane: Pane) -> Bookmark {
  Bookmark { step: @now().steps, pane, row: @selected[Int(pane)] }
}

// Returns the pane that it's in.
fn App.select_value(edit self, location: Location) -> Pane {
  proved require travel.value_at(@timeline.now, location) is not none

  (pane, row) = panes.row_of(location, @now())
  @selected[Int(pane)] = row
  pane
}

// This is the bookmark's moment, with its row selected.
spec fn App.is_at(self, mark: Bookmark) -> Bool {
  @timeline.now.steps == mark.step and @selected[Int(mark.pane)] == mark.row
}

// Undoes the latest jump, and returns the pane that it was made from. Returns none if
// there's no such jump, or it needs another slice.
pub fn App.return_from_jump(edit self) -> Pane? {
  claim never panics except [out_of_time]
  claim if (old @trail).last() is some(mark) {
    if result is some(pane) {
      @move is none
        and pane == mark.pane
        and @is_at(mark)
        and identical(@trail + [mark], old @trail)
    } else {
      @is_nearer(old self, :return_from_jump, mark.step) and identical(@trail, old @trail)
    }
  } else {
    result is none
      and identical(@timeline, old @timeline)
      and @trail.is_empty()
      and @move == old @move
  }

  bookmark = @trail.last() else {
    @notice = "There's no jump to return from."
    return none
  }

  if not @go_to(bookmark.step, :return_from_jump) { return none }
  _ = @trail.pop()
  @selected[Int(bookmark.pane)] = bookmark.row
  bookmark.pane
}

// Brings the newest of everything into view, after a move in time.
fn App.show_newest(edit self) {
  @furthest = max(@furthest, @now().steps)
  @cursor = @current_line()
  @selected[Int(Pane.stack)] = 0
  @selected[Int(Pane.frames)] = 0
  @selected[Int(Pane.output)] = max(@now().output.size - 1, 0)
}
