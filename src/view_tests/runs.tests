// Runs in both directions, and the breakpoints and watches that stop them.
import ./harness { open, open_lines, shows, status_line_of }
import /src/samples
import /test/input { down, every_pane, home, left, right }
import /test/programs { average }

test "a program that never ends can be paused, and run back to its start" {
  var screen = open(samples.endless)
  expect shows(screen.press("r"), "Running forward")
  screen.session.advance(1ms)
  expect shows(screen.press(""), "step 400,000 of")
  expect shows(screen.press("b"), "Paused.") and screen.app.stops.breakpoints.is_empty()
  expect shows(screen.press("R"), "Running backward")
  screen.session.advance(1ms)
  expect shows(screen.press(""), "step 0 of 400,000") and screen.app.move is none
}

test "a step or a run back that's paused while it replays stays where it was" {
  var screen = open(average, budget: 10)
  _ = screen.press(right.repeat(50))
  expect shows(screen.press(each(left, "R")), "Any key pauses.")
  _ = screen.wait()
  expect shows(screen.press(" "), "step 50 of") and shows(screen.wait(), "Paused.")
}

test "a breakpoint shows the same screen from either side" {
  var screen = open(average)
  expect shows(screen.press(down.repeat(14) + "b"), "●23 load total")
  _ = screen.press("r")
  second = screen.press("r")
  expect shows(second, "Breakpoint. Next: load total.") and shows(second, "step 19 of")
  expect shows(screen.press("e"), "The program has finished.")
  expect shows(screen.press("RRR"), "step 19 of")
  expect shows(screen.press("bR"), "This is the start of the program.")
}

test "w goes to Memory from any other pane, and there it sets and clears a watch" {
  var screen = open(average)
  _ = screen.press(each("", "e"))
  _ = screen.focus(each(every_pane.filter(pane => pane != :memory)))
  for watches in [0, 1, 0] {
    _ = screen.press("w")
    expect screen.focused_pane() == :memory and screen.app.stops.watched_cells.size == watches
  }
}

test "running back to a watched cell finds the store that changed it" {
  var screen = open(average)
  expect shows(screen.press("ew"), "Select a cell")
  expect shows(screen.press(down.repeat(5) + "w"), "● total 311")
  text = screen.press("R")
  expect shows(text, "Watch: total goes from 247 to 311.") and shows(text, "27▶ store total")
  expect shows(screen.press("Rr"), "Watch: total goes from 247 to 311.")
  expect shows(screen.press("wR"), "step 0 of")
}

test "a watch is given as the reason before a breakpoint, until it's cleared" {
  var screen = open_lines(samples.assorted)
  expect shows(screen.press(home + down.repeat(6) + "b"), "● 7 store stack[]")
  screen.select(:memory, 1)
  expect shows(screen.press("w"), "Watching stack[1].")
  expect status_line_of(screen.arrive("r", [4]))
    == "Watch: stack[1] goes from 6 to 9. Next: store 9 in stack[1]."
  text = screen.press("w")
  expect shows(text, "No longer watching stack[1].")
  expect status_line_of(text) == "Breakpoint. Next: store 9 in stack[1]."
}

test "a watch passes a store of the same number, and one that faults" {
  var screen = open("cell c = 1\nfunc main\n push 1\n store c\n store c\nend")
  expect shows(screen.press("wwr"), "Fault on line 5")
  expect shows(screen.press("R"), "step 0 of")
}

test "there may be no cell to watch" {
  var screen = open("func main\nend")
  expect shows(screen.press("ww"), "This program has no cells to watch.")
}
