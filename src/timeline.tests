import ./assembler { assemble }
import ./condition
import ./samples { Piece, Small, film, generated }
import ./stops { Breakpoint }

// Goes there in as many slices as that takes.
fn Timeline.arrive_at(edit self, step: Size, budget: Budget) {
  before = copy @now
  var replay = Replay()
  while not @go_to(step, edit replay, budget) { expect @now == before }
}

type Move = forward(u8) | back(Small) | back_to(u8) | go_to(u8)

test "any moves leave the machine as it first was at that step" (
  pieces: List<Piece>,
  moves: List<Move>,
  spacing: Small,
  budget: Small,
) {
  built = generated(pieces)
  states = film(built, 300)
  var timeline = Timeline.new(built, spacing + 1), step = 0
  for move in moves.first_items(10) {
    match move {
      :forward(count) => for _ in 0..min(Int(count), 300 - step) {
        expect timeline.step_forward() == (step + 1 < states.size)
        step = min(step + 1, states.size - 1)
      }
      :back(count) => for _ in 0..count {
        step = max(step - 1, 0)
        timeline.arrive_at(step, budget + 1)
      }
      :back_to(target) => {
        step = min(step, Int(target))
        timeline.arrive_at(step, budget + 1)
      }
      :go_to(target) => {
        step = min(states.size - 1, Int(target))
        timeline.arrive_at(step, budget + 1)
      }
    }

    expect timeline.now == states[step]
  }
}

test "a recursion that prints and faults is undone step by step" {
  built = assemble(samples.factorial)
  states = film(built, 10_000)
  var timeline = Timeline.new(built, each(1, 7, 256))
  while timeline.step_forward() {}
  for state in reverse states {
    expect timeline.now == state
    timeline.arrive_at(max(state.steps - 1, 0), 100)
  }
}

test "a long run keeps few checkpoints, and they're closest together near the present" {
  var timeline = Timeline.new(assemble(samples.endless), 1)
  for _ in 0..100_000 { _ = timeline.step_forward() }
  expect timeline.checkpoints.size <= 8 * 17
  var earlier = 0
  for checkpoint in timeline.checkpoints {
    expect checkpoint.steps - earlier <= 1 + (100_000 - earlier) / 8
    earlier = checkpoint.steps
  }
}

// Returns the step of each stop on the way to the edge, or to `last_step` if that comes first.
fn stops_forward(
  edit timeline: Timeline,
  stops: Stops,
  budget: Budget,
  last_step: Size,
) -> List<Int> {
  var found = List<Int>()
  while timeline.now.steps < last_step {
    outcome = timeline.run_forward(stops, min(budget, last_step - timeline.now.steps))
    if outcome is :at_edge { break }
    if outcome is :stopped { found.push(timeline.now.steps) }
  }

  found
}

fn stops_backward(edit timeline: Timeline, stops: Stops, budget: Budget) -> List<Int> {
  var found = List<Int>(), replay = Replay()
  loop {
    outcome = timeline.run_backward(stops, edit replay, budget)
    if outcome is :at_edge { return found }
    if outcome is :stopped { found.push(timeline.now.steps) }
  }
}

// A run never stops where it starts, so each direction leaves out one end.
fn check_both_directions(
  built: Program,
  stops: Stops,
  budget: Budget,
  expected: fn([Machine], Int) -> Bool,
) {
  states = film(built, 151)
  last = min(states.size - 1, 150)
  moments = List.filled_by(last + 1, step => Int(step)).filter(step => expected(states, step))
  var timeline = Timeline.new(built, 3)
  expect stops_forward(edit timeline, stops, budget, 150) == moments.filter(step => step > 0)
  expect timeline.now == states[last]
  expect stops_backward(edit timeline, stops, budget)
    == moments.filter(step => step < last).reversed()
  expect timeline.now == states[0]
}

test "breakpoints stop at the same moments both ways, however a run is sliced" (
  pieces: List<Piece>,
  picks: List<u8>,
  budget: u8,
) {
  built = generated(pieces)
  var stops = Stops {}
  for pick in picks { stops.toggle_breakpoint(Int(pick) % built.code.size) }
  check_both_directions(built, stops, Int(budget) + 1, (states, step) => {
    picks.count(pick => Int(pick) % built.code.size == states[step].address) % 2 == 1
  })
}

test "a condition stops at the same moments both ways" (
  pieces: List<Piece>,
  pick: u8,
  wanted: Small,
  budget: u8,
) {
  built = generated(pieces)
  address = Int(pick) % built.code.size
  test = condition.parse("top + a[0] % 2 == {wanted}", built, built.code[address].function)
  stops = Stops { breakpoints: Map.of_pairs([(address, Breakpoint { condition: test })]) }
  check_both_directions(built, stops, Int(budget) + 1, (states, step) => {
    state = states[step]
    top = state.stack.last() else return state.address == address
    state.address == address and top.number + state.cells[0].number % 2 == wanted
  })
}

test "long conditions on any instructions stop at the same moments both ways" (
  pieces: List<Piece>,
  lengths: List<u8>,
  period: u8,
  budget: u8,
) {
  built = generated(pieces)
  var stops = Stops {}
  for address, length in lengths.first_items(built.code.size) {
    text = "0+".repeat(length) + "step % {Int(period) + 1} == 0"
    test = condition.parse(text, built, built.code[address].function)
    stops.breakpoints[address] = Breakpoint { condition: test }
  }

  check_both_directions(built, stops, Int(budget) + 1, (states, step) => {
    states[step].address < lengths.size and step % (Int(period) + 1) == 0
  })
}

test "a watch stops just before each change, both ways" (
  pieces: List<Piece>,
  cells: List<Small>,
  budget: u8,
) {
  watched: List<Size> = cells.map(cell => Size(cell + 1))
  check_both_directions(
    generated(pieces),
    Stops { watched_cells: Set.of(watched) },
    Int(budget) + 1,
    (states, step) => {
      next = states.get(step + 1) else return false
      watched.any(cell => next.cells[cell].number != states[step].cells[cell].number)
    },
  )
}
