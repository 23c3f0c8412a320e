// n and N, which run over a call.
import ./harness { open, open_lines, pane_text, shows }
import /src/samples { factorial }
import /test/input { down, every_pane, right }
import /test/programs { average }

test "n and N run over a call, and step anywhere else" {
  var screen = open(average, each(1, 64, 200_000))
  text = screen.arrive("n", [1, 65])
  expect shows(text, "10▶ load total") and shows(text, "total 311")
  _ = screen.arrive("n", [66])
  at_call = screen.arrive("N", [65, 1])
  expect shows(at_call, "9▶ call add_up") and shows(at_call, "total 0")
  expect pane_text(at_call, :stack) == "top5"
  expect shows(screen.arrive("N", [0, 0]), "This is the start of the program.")
  expect shows(screen.press("u"), "There's no jump to return from.")
}

test "n and N keep to this very call in a recursion" {
  var screen = open_lines(samples.prints_on_return, each(1, 200_000))
  screen.step_to(7)
  expect pane_text(screen.arrive("n", [22]), :output) == "01" and screen.app.now().frames.size == 2
  _ = screen.arrive("N", [7])
  expect screen.app.now().output.is_empty()
  screen.step_to(each(13, 18))
  _ = screen.arrive("n", [19])
  _ = screen.arrive("N", [13])
}

test "N takes one step unless the latest was a return, whatever line is above the arrow" {
  var screen = open_lines(samples.prints_on_return, each(1, 200_000))
  step = each(14, 16)
  screen.step_to(step)
  _ = screen.arrive("N", [step - 1])
}

test "n and N go by the arrow, whichever frame is selected" {
  var screen = open_lines(samples.prints_on_return)
  screen.step_to(13)
  screen.select(:frames, 4)
  expect screen.position() == "13 main"
  _ = screen.arrive("n", [19])
  expect screen.session.focused_name() == "frames"
  expect shows(screen.arrive("en", [25]), "The program has finished.")
  _ = screen.arrive("N", [1])
}

test "n and N leave the focus in any pane, even one that they empty" {
  var screen = open(average, each(10, 200_000))
  _ = screen.press(right)
  _ = screen.focus(each(every_pane))
  focused = screen.session.focused_name()
  for (key, step) in [("n", 65), ("N", 1)] {
    _ = screen.arrive(down + key, [step])
    expect screen.session.focused_name() == focused
  }
}

test "n ends at a fault inside the call, and N goes back from there" {
  var screen = open(factorial, each(100, 200_000))
  screen.step_to(1944)
  expect pane_text(screen.arrive("n", [2129]), :stack) == "top2432902008176640000"
  screen.step_to(2136)
  expect shows(screen.arrive("n", [2328, 2328]), "Fault on line 30")
  expect screen.app.now().frames.size == 2
  expect pane_text(screen.arrive("N", [2143]), :stack) == "top20[1]21"
}

test "a short n or N is over before the next key, and a call can be the first step" {
  var screen = open_lines("func main, call f, call f, end, func f, end")
  expect shows(screen.press("nn"), "step 4 of")
  text = screen.press("NN")
  expect shows(text, "step 0 of") and not shows(text, "This is the start")
  expect shows(screen.press("N"), "This is the start of the program.")
}

test "n stays at a call that faults" {
  (lines, step, reason) = each(
    ("func main, call f, end, func f x, end", 0, "it needs 1 value"),
    ("func main, call main, end", 255, "there are already 256 frames"),
  )
  var screen = open_lines(lines)
  expect shows(screen.arrive("n", [step, step]), reason)
}

test "n passes no breakpoint or watch, and forgets its call there" {
  var screen = open(average, each(1, 200_000))
  (keys, step, reason) = each(
    (down.repeat(15) + "b", 4, "Breakpoint."),
    (down.repeat(15) + "ci == 2 and not 0\r", 34, "Breakpoint."),
    ("w" + down.repeat(5) + "w", 8, "Watch: total goes from 0 to 72."),
  )
  _ = screen.press(keys)
  expect shows(screen.arrive("n", [1, step]), reason)
  _ = screen.arrive("n", [step + 1])
}

test "N stops at the same moments as n, and moves on from a stop" {
  var screen =
    open_lines("cell c, func main, call f, end, func f, push 1, store c, end", each(1, 200_000))
  _ = screen.press("b" + down + "b" + each(down.repeat(3) + "b", "ww"))
  _ = screen.arrive("n", [2, 3, 4])
  _ = screen.arrive("N", [2, 1, 0])
}

test "a long n is paused by any key where it has got to, and the next starts afresh" {
  var screen = open(average, 10)
  expect shows(screen.press("nn"), "Running forward. Any key pauses.")
  _ = screen.wait()
  expect shows(screen.press(each(" ", "n", "q", "\x03")), "Paused.")
  expect shows(screen.wait(), "step 21 of") and not screen.session.has_quit()
  _ = screen.arrive("n", [22])
}

test "a long N is paused by any key where it has got to, and the next starts afresh" {
  var screen = open(average, 10)
  screen.step_to(65)
  expect shows(screen.press("N"), "Running backward. Any key pauses.")
  (step, next) = each((65, 1), (45, 44))
  while screen.app.now().steps > step { _ = screen.wait() }
  expect shows(screen.press(each(" ", "N", "q", "\x03")), "Paused.")
  expect shows(screen.wait(), "step {step} of") and not screen.session.has_quit()
  _ = screen.arrive("N", [next])
}
