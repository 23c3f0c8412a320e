// The dialog for a breakpoint's condition, and what the names in one mean.
import ./harness { Screen, open, open_lines, shows }
import /test/input { down, escape, home }
import /test/programs { average }

// Opens the dialog for this line, counted from 1, and returns the screen. The code has the focus.
fn Screen.open_dialog(edit self, line: Size) -> Text { @press(home + down.repeat(line - 1) + "c") }

fn Screen.break_if(edit self, line: Size, condition: Str) {
  _ = @open_dialog(line)
  expect shows(@press("\x15{condition}\r"), "Line {line} stops if")
}

test "a conditional breakpoint stops only when it's true" {
  var screen = open(average)
  text = screen.press(down.repeat(15) + "ci == 2\r")
  expect shows(text, "◆23 load total") and shows(text, "Line 23 stops if i == 2")
  expect shows(screen.press("r"), "step 34 of")
  expect shows(screen.press("r"), "The program has finished.")
  expect shows(screen.press("R"), "step 34 of")
  expect shows(screen.press("c\x15\r"), "●23▶ load total")
}

test "a condition that's refused stays to be corrected, and Esc sets nothing" {
  var screen = open(average)
  expect shows(screen.press("cq > 1\r"), "there's no `q` in main") and not screen.session.has_quit()
  expect not shows(screen.press("\x7f"), "there's no")
  expect not shows(screen.press(escape), "Stop at line") and screen.app.stops.breakpoints.is_empty()
}

test "Esc keeps the condition that was there, and b clears it with its breakpoint" {
  var screen = open(average)
  screen.break_if(23, "i == 2")
  expect shows(screen.press("c"), "│ i == 2 │")
  expect shows(screen.press(" or 1"), "│ i == 2 or 1 │")
  text = screen.press(escape)
  expect shows(text, "◆23 load total") and shows(text, "Line 23 stops if i == 2")
  expect not shows(text, "or 1")
  expect shows(screen.press("b"), "│ 23 load total")
  plain = screen.press("b")
  expect shows(plain, "●23 load total") and not shows(plain, "stops if")
  expect shows(screen.arrive("r", [4]), "Breakpoint.")
}

test "a condition with no answer stops the run, and says why" {
  var screen = open(average)
  expect shows(
    screen.press(down.repeat(12) + "ci > 9\rr"),
    "The condition has no answer: i is unset.",
  )
}

const own_stack = "array stack[4], cell top, func main, push 7, push 5, add, end"
const own_step = "func main, push 9, call walk, push 1, end, func walk step, load step, pop, end"

test "the dialog lists a word with its $ only where that line's function has the name" {
  (lines, line, top, stack, step) = each(
    (own_stack, 6, "$top", "$stack", "step"),
    (own_step, 8, "top", "stack", "$step"),
    (own_step, 4, "top", "stack", "step"),
  )
  var screen = open_lines(lines)
  text = screen.open_dialog(line)
  expect shows(text, "cells, {top}, {stack}[1], height, ") and shows(text, " depth, {step} ")
  expect shows(text, "scores[i] > {top} ")
}

test "a condition reads both the machine's stack and the program's own" {
  var screen = open_lines(own_stack)
  screen.break_if(6, "$top == 5 and $stack[1] == 7 and top == 0 and stack[1] == 0")
  expect shows(screen.arrive("r", [2]), "Breakpoint.")
  expect shows(screen.arrive("eR", [2]), "Breakpoint.")
  screen.break_if(6, "top == 5")
  expect shows(screen.arrive("sr", [3]), "The program has finished.")

  // The program does have a `stack[2]`.
  screen.break_if(6, "$stack[2] == 0")
  expect shows(screen.arrive("sr", [2]), "The condition has no answer: there's no $stack[2].")
}

test "a word with $ is the debugger's own, whether or not a local has its name" {
  (line, condition, step) = each(
    (8, "step == 9 and $step == 3 and $height == 1 and $depth == 2", 3),
    (4, "step == 5", 5),
    (4, "$step == 5", 5),
  )
  var screen = open_lines(own_step)
  screen.break_if(line, condition)
  expect shows(screen.arrive("r", [step]), "Breakpoint.")
}

test "any other use of $ is refused" {
  var screen = open_lines("cell total, {own_stack}")
  condition = each("$total == 1", "$ top == 5", "$5 == 5", "$", "$$top", "top$", "$not 1", "$(top)")
  expect shows(screen.press("c{condition}\r"), "Stop at line")
  expect screen.app.stops.breakpoints.is_empty()
}

const own_not = "cell not = 5, func main, push 1, pop, end"

test "a cell named `not` is read as that cell" {
  (condition, step) = each(("not - 1 == 0", 2), ("not - 1 == 4", 1), ("not == 5", 1))
  var screen = open_lines(own_not)
  screen.break_if(4, condition)
  expect shows(screen.arrive("r", [step]), if step == 1 { "Breakpoint." } else { "has finished" })
}

test "where `not` is a name, it's neither offered nor taken as an operator" {
  var screen = open_lines(own_not)
  expect shows(screen.open_dialog(4), "and or ( )")
  expect shows(screen.press("not top\r"), "expected `and`, `or` or the end at `top`")
  expect screen.app.stops.breakpoints.is_empty()
}

test "a function, a label or another function's local named `not` changes nothing" {
  var screen = open_lines(
    each(
      own_step.replace("walk", "not"),
      own_step.replace("pop", "not: pop"),
      "{own_step}, func other not, end",
    )
  )
  expect shows(screen.open_dialog(8), "and or not ( )")
  _ = screen.press("not top == 0\r")
  expect shows(screen.arrive("r", [3]), "Breakpoint.")
}

// What a program uses a word for. A condition in `inner` can see only the first three.
type Purpose = cell | array | local | local_of_main | function | label | nothing

// Line 3 is a `pop` in `inner`. By then, whatever `words[at]` names there holds 100 + at.
fn declaring(words: [Str], purposes: [Purpose]) -> Text {
  var outside = "", in_main = "", in_inner = ""
  for at, word in words {
    match purposes[at] {
      :cell => outside.add(", cell {word} = {100 + at}")
      :array => outside.add(", array {word}[2] = 0 {100 + at}")
      :local => in_inner.add(", local {word}, push {100 + at}, store {word}")
      :local_of_main => in_main.add(", local {word}")
      :function => outside.add(", func {word}, end")
      :label => in_inner.add(", {word}:")
      :nothing => {}
    }
  }

  inner = "func inner, jump begin, stop: pop, ret, begin:{in_inner}, push 50, jump stop, end"
  "{inner}, func main{in_main}, push 60, push 70, call inner, end{outside}"
}

test "whatever I declare, my names mean mine, and the dialog's words mean the debugger's" (
  purposes: [Purpose; 5],
) {
  set_time_limit(120s)
  words = ["top", "stack", "height", "depth", "step"]
  var screen = open_lines(declaring(words, purposes))
  step = 6 + 2 * purposes.count(purpose => purpose is :local)
  numbers = [50, 70, 3, 2, step]
  dialog = screen.open_dialog(3).cut_text("cells,").1 else panic("it lists the values")
  _ = screen.press(escape)

  var terms = List<Text>()
  for at, word in words {
    is_mine = purposes[at] is :cell | :array | :local
    if is_mine {
      terms.push("{word}{if purposes[at] is :array { "[1]" } else { "" }} == {100 + at}")
    }

    listed = dialog.words().first_where(each => each.contains(word)) else panic("it lists {word}")
    terms.push("{listed.trim_suffix(",")} == {numbers[at]}")
    terms.push("${word}{if word == "stack" { "[1]" } else { "" }} == {numbers[at]}")
    expect listed.starts_with("$") == is_mine
  }

  screen.break_if(3, terms.join(" and "))
  expect shows(screen.arrive("r", [step]), "Breakpoint.")
}
