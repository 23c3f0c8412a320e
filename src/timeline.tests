import ./assembler { assemble }
import ./samples { Piece, Small, film, generated }

type Move = forward(u8) | back(Small) | back_to(u8)

test "any moves leave the machine as it first was at that step" (
  pieces: List<Piece>,
  moves: List<Move>,
  spacing: Small,
) {
  built = generated(pieces)
  states = film(built, 300)
  var timeline = Timeline.new(built, spacing + 1), step = 0
  for move in moves.first_items(10) {
    match move {
      :forward(count) => for _ in 0..min(Int(count), 300 - step) {
        expect timeline.step_forward() == (step + 1 < states.size)
        step = min(step + 1, states.size - 1)
      }
      :back(count) => for _ in 0..count {
        expect timeline.step_back() == (step > 0)
        step = max(step - 1, 0)
      }
      :back_to(target) => {
        step = min(step, Int(target))
        timeline.go_back_to(step)
      }
    }

    expect timeline.now == states[step]
  }
}

test "a recursion that prints and faults is undone step by step" {
  built = assemble(samples.factorial)
  states = film(built, 10_000)
  var timeline = Timeline.new(built, each(1, 7, 256))
  while timeline.step_forward() {}
  for state in reverse states {
    expect timeline.now == state
    _ = timeline.step_back()
  }
}

test "a long run keeps few checkpoints, and they're closest together near the present" {
  var timeline = Timeline.new(assemble(samples.endless), 1)
  for _ in 0..100_000 { _ = timeline.step_forward() }
  expect timeline.checkpoints.size <= 8 * 17
  var earlier = 0
  for checkpoint in timeline.checkpoints {
    expect checkpoint.steps - earlier <= 1 + (100_000 - earlier) / 8
    earlier = checkpoint.steps
  }
}
