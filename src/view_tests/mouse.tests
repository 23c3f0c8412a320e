// What the mouse selects, and when that gives up a long jump.
import ./harness { Screen, beside_code, long_after, open, open_lines, shows }
import /src/panes { Pane }
import /test/input { click, code, every_pane, right, wheel_down }
import /test/programs { average, seven_among_waits, wait_function }

test "a click selects a line of code" {
  var screen = open(average)
  _ = screen.press("")
  expect shows(screen.press(click(code, 9) + "b"), "●10 load total")
}

test "a value that's clicked is described, in place of the reply to the last key" {
  var screen = open(average)
  _ = screen.press("r")
  _ = screen.focus(:stack)
  expect shows(screen.press("\r"), "This instruction makes 62.")
  expect shows(screen.press(click(:stack, 1)), "311 was made on line 26")
}

test "whatever the mouse selects, the screen is as if keys had selected it" {
  var screen = open(average)
  (focused, keys) = each((some(Pane.stack), "\r"), (code, "\r"), (code, "ww"), (code, "u"))
  _ = screen.press("r")
  _ = screen.focus(focused)
  _ = screen.press(keys)
  before = screen.selection()
  pane = each(every_pane)
  line = if pane == code { each(0, 1, 6, 10, 11) } else { each(0, 1, 6) }
  text = screen.press(each(click(pane, line), wheel_down(pane, line)))

  // `x` does nothing of its own.
  expect screen.selection() == before or screen.press("x") == text
}

test "a jump far back is given up if the mouse selects another value" {
  var screen = long_after()
  expect shows(screen.press("\r" + click(:memory, 1)), "50000 was made on line")
  expect shows(screen.wait(), "step 5,000,000 of") and screen.app.move is none
}

// Either key takes several slices to follow the 7 in `c`, which has the focus.
fn far_from_both_moves() -> Screen {
  count = "push 0, count: push 1, add, dup, push 99, lt, jnz count"
  var screen = open_lines("cell c, cell d, func main, push 7, store c, {count}, load c, end", 100)
  _ = screen.press(right.repeat(300))
  screen.select(:memory, 0)
  screen
}

test "a long F or f is given up if the mouse selects another value, in any pane" {
  var screen = far_from_both_moves()
  expect shows(screen.press(each("F", "f")), "Any key pauses.")

  // The top of the stack is already that pane's selected row, so only the focus moves.
  (mouse, position) =
    each((click(:memory, 1), "300 d"), (click(:stack, 0), "300 top"), (click(:stack, 1), "300 [1]"))
  expect shows(screen.finish(mouse), "Enter goes there.")
  expect screen.position() == position
  expect shows(screen.press("u"), "There's no jump to return from.")
}

test "a long F or f goes on after a click that selects no other value" {
  var screen = far_from_both_moves()
  (key, position) = each(("F", "1 top"), ("f", "597 c"))
  expect shows(screen.press(key), "Any key pauses.")
  _ = screen.visit(each(click(:memory, 0), click(code, 1), click(:output, 0)), [position])
  _ = screen.visit("u", ["300 c"])
}

test "a long Enter is given up by a click on another pane's value, but not on its own" {
  var screen = open_lines(seven_among_waits(160), 100)
  _ = screen.arrive("e", [3221])
  _ = screen.focus(:stack)
  expect shows(screen.press("\r"), "Going back")
  expect shows(screen.visit(click(:memory, 0), ["3221 c"]), "5 was declared on line 1.")
  expect shows(screen.visit("u", ["3221 c"]), "There's no jump to return from.")

  expect shows(screen.press(click(:stack, 0) + "\r"), "Going back")
  expect shows(screen.arrive(click(:stack, 0), [644]), "This instruction makes 7.")
  _ = screen.visit("u", ["3221 top"])
}

// From the first row of this pane that has a value, Enter, F and f each take several slices.
fn amid_waits(pane: Pane, has_output: Bool = true) -> Screen {
  output = if has_output { "print" } else { "pop" }
  fill = "push 1, store x, push 2, store c, push 3, {output}, push 4, push 5"
  main = "func main, local x, call wait, {fill}, call wait, call wait, end"
  var screen = open_lines("cell c, cell d, {main}, {wait_function(20)}", 40)
  screen.step_to(176)
  screen.select(pane, if pane is :frames { 1 } else { 0 })
  screen
}

test "wherever the mouse acts, a long Enter, F or f arrives unless another row was selected" {
  set_time_limit(120s)
  (key, pane) = (each("\r", "F", "f"), each(Pane.all))
  has_output = pane is :frames | :output
  var screen = amid_waits(pane, has_output)
  rows = screen.app.selected
  expect shows(screen.press(key), "Any key pauses.")

  target = each(every_pane)
  line = if target == code { 1 } else { each(0, 1) }
  _ = screen.press(each(click(target, line), wheel_down(target, line)))

  focused = screen.focused_pane() else pane
  is_elsewhere = focused != pane and screen.app.selected_row(focused) is not none
  if is_elsewhere or screen.app.selected != rows {
    _ = screen.visit("", [screen.position()])
    expect shows(screen.arrive("u", [176]), "There's no jump to return from.")
  } else {
    var twin = amid_waits(pane, has_output)
    expect beside_code(screen.finish("")) == beside_code(twin.finish(key))
    expect screen.app.now().steps != 176
    _ = screen.arrive("u", [176])
  }
}

test "a click keeps its value selected, whichever slice of a jump is due with it" {
  var screen = amid_waits(:stack)
  _ = screen.press(each("\r", "F", "f"))
  for _ in 0..each(0..7) { _ = screen.wait() }
  screen.session.send_keys(click(:memory, 0))
  screen.session.advance(1ms)
  _ = screen.finish("")
  expect screen.position().ends_with(" c")
}
