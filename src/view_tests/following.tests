// F and f, which follow a value back and forward.
import ./harness { open, open_lines, shows, status_line_of }
import /src/panes { Pane }
import /src/samples
import /test/input { code, down, right }
import /test/programs { wait_function }

test "f stops before a value is overwritten, and staying there isn't a jump" {
  var screen = open_lines(samples.bad_exchange, each(1, 200_000))
  screen.select(:memory, 0)
  expect shows(screen.visit("f", ["6 a[0]"]), "5 is about to be overwritten, which ends it.")
  expect shows(screen.visit("f", ["6 a[0]"]), "The value ends here: 5 is about to be overwritten.")
  expect shows(screen.visit("u", ["0 a[0]", "0 a[0]"]), "There's no jump to return from.")
}

test "f follows an argument past every stop, and leaves them set" {
  var screen = open_lines(samples.bad_exchange, each(1, 200_000))
  expect shows(screen.press(down.repeat(8) + "bww"), "●11 load j")
  _ = screen.press(right)
  screen.select(:stack, 0)
  expect shows(screen.visit("f", ["2 [1]"]), "0 is about to be moved from stack[1] to i.")
  expect shows(screen.visit("f", ["3 i", "8 i"]), "0 is about to be copied from i to the top.")
  expect shows(screen.visit("f", ["11 i", "11 i"]), "The value ends here")
  expect shows(screen.visit("R", ["6 exchange ← line 5"]), "Watch: a[0] goes from 5 to 3.")
  expect shows(screen.visit("R", ["4 exchange ← line 5"]), "Breakpoint.")
}

test "f keeps to one seven among many" {
  var screen = open_lines(samples.sevens, each(1, 200_000))
  _ = screen.press(right)
  _ = screen.focus(:stack)
  expect shows(screen.visit("f", ["2 [1]"]), "7 is about to be moved from stack[1] to the top.")
  expect shows(screen.visit("f", ["5 top", "7 y", "9 y"]), "7 is about to be thrown away")
}

test "f arrives at the last moment if nothing touches the value, and stays there" {
  var screen = open_lines(samples.sevens, each(1, 200_000))
  _ = screen.press(right.repeat(12))
  _ = screen.focus(:stack)
  for _ in 0..2 {
    expect shows(screen.visit("f", ["13 [1]"]), "Nothing more touches 7 before the program faults.")
  }

  expect shows(screen.visit("u", ["12 top", "12 top"]), "There's no jump to return from.")
}

test "f follows a value into the output, and the first frame's locals never end" {
  (line, position) = each(("print", "3 "), ("store x", "3 x"))
  var screen = open_lines("func main, local x, push 4, {line}, push 4, end")
  _ = screen.press(right)
  _ = screen.focus(:stack)
  expect shows(screen.visit("f", [position]), "Nothing more touches 4 before the program finishes.")
  expect screen.session.focused_name() == if line == "print" { "output" } else { "frames" }
}

test "f keeps to the local of one call" {
  var screen = open_lines(samples.prints_on_return, each(1, 200_000))
  _ = screen.press(right.repeat(14))
  screen.select(:frames, 5)
  expect shows(screen.visit("f", ["22 n"]), "2 is about to be copied from n to the top.")
  _ = screen.visit("u", ["14 n"])
  expect screen.app.selected_row(:frames)?.number == 2
}

test "f has nothing to follow on a frame, a line from say or an unset local" {
  var screen = open_lines("func main, say \"hi\", call f, end, func f, local x, push 1, end")
  _ = screen.press(right.repeat(2))
  (pane, row) = each((Pane.frames, 0), (Pane.frames, 1), (Pane.frames, 2), (Pane.output, 0))
  screen.select(pane, row)
  expect shows(screen.visit("f", [screen.position()]), "There's no value to follow.")
  expect shows(screen.press("u"), "There's no jump to return from.")
}

test "with the code or an empty pane selected, following does what Enter does" {
  var screen = open("func main\n push 1\nend")
  _ = screen.focus(each(code, some(Pane.stack), some(Pane.memory), some(Pane.output)))
  expect screen.press("\r") == screen.press(each("f", "F"))
  expect shows(screen.press("u"), "There's no jump to return from.")
}

test "a long f can be paused by any key, and then it hasn't happened" {
  var screen = open_lines("cell c, func main, push 7, store c, spin: jump spin, end", 100)
  _ = screen.press(right)
  _ = screen.focus(:stack)
  screen.check_paused_jump("f", "Following the value forward", "step 1 of 1 seen", slices: 3)
  expect shows(screen.press("u"), "There's no jump to return from.")
}

test "F finds the store that Enter goes past, and u retraces the way" {
  var screen = open_lines(samples.bad_exchange, each(1, 200_000))
  _ = screen.press("")
  _ = screen.finish("e")
  screen.select(:stack, 0)
  expect shows(screen.visit("F", ["13 a[1]"]), "3 is about to be copied from a[1] to the top.")
  expect shows(screen.visit("F", ["10 top"]), "3 is about to be moved from the top to a[1].")
  _ = screen.visit("F", ["9 a[0]", "6 top", "5 a[1]"])
  expect shows(screen.visit("F", ["0 "]), "Line 1 declares 3.") and screen.app.cursor == 0
  _ = screen.visit("u", ["5 a[1]", "6 top", "9 a[0]", "10 top", "13 a[1]", "14 top"])
  expect shows(screen.press("u"), "There's no jump to return from.")
}

test "F tells one seven from another" {
  var screen = open_lines(samples.sevens, each(1, 200_000))
  _ = screen.finish("e")
  screen.select(:stack, 1)
  _ = screen.visit("F", ["11 c", "4 top", "3 [1]", "2 top"])
  expect shows(screen.visit("F", ["1 top"]), "4▶ push 7")
  _ = screen.press("s" + right.repeat(6))
  screen.select(:frames, 2)
  expect shows(screen.visit("F", ["5 top"]), "7 is about to be moved from the top to y.")
  expect shows(screen.visit("F", ["2 [1]", "0 "]), "3▶ push 7")
}

test "F and f write stack[1] for the machine's stack, though the program has its own" {
  var screen = open_lines(samples.assorted, each(1, 200_000))
  screen.step_to(3)
  screen.select(:stack, 0)
  expect shows(screen.visit("f", ["4 [1]"]), "1 is about to be used up, which ends it.")
  expect shows(screen.visit("f", ["4 [1]"]), "The value ends here: 1 is about to be used up.")
  expect shows(screen.visit("F", ["3 top"]), "1 is about to be moved from the top to stack[1].")
  expect shows(screen.visit("F", ["2 [1]"]), "1 is about to be copied from stack[1] to the top.")
}

test "a long F says that it's following a frame's heading back, and arrives where Enter does" {
  last = "func last, call wait, call wait, call wait, call wait, halt, end"
  var screen = open_lines("func main, call wait, call last, end, {last}, {wait_function(160)}", 100)
  _ = screen.arrive("e", [3221])
  screen.select(:frames, 0)
  for (key, doing) in [("F", "Following the value back"), ("\r", "Going back")] {
    var text = screen.press(key)
    expect screen.app.move is not none
    while screen.app.move is not none {
      expect status_line_of(text).ends_with(" {doing}. Any key pauses.")
      text = screen.wait()
    }

    expect shows(text, "step 644 of")
    expect shows(text, "This instruction makes “last ← line 3”. Press u to return.")
    _ = screen.visit("u", ["3221 last ← line 3"])
  }
}

test "F keeps to the local of one call" {
  var screen = open_lines(samples.prints_on_return, each(1, 200_000))
  _ = screen.finish("e")
  screen.select(:output, 1)
  expect shows(screen.visit("F", ["20 top"]), "1 is about to be moved from the top to the output.")
  _ = screen.visit("F", ["19 n"])
  expect screen.app.selected_row(:frames)?.number == 1
  expect shows(screen.visit("F", ["7 top", "6 top"]), "Next: work out 2 - 1.")
  _ = screen.press("s" + right.repeat(14))
  screen.select(:frames, 5)
  _ = screen.visit("F", ["1 top"])
}

test "F does just what Enter does on a row that no step carried there" {
  lines = "cell c = 1, func main, say \"hi\", call f, end, func f, local x, push 1, dup, end"
  var screen = open_lines(lines, each(1, 200_000))
  _ = screen.press(right.repeat(4))
  rows: List<(Pane, Size)> = [
    (:stack, 1),
    (:frames, 0),
    (:frames, 1),
    (:frames, 2),
    (:memory, 0),
    (:output, 0),
  ]
  (pane, row) = each(rows)
  screen.select(pane, row)
  var twin = open_lines(lines)
  _ = twin.press(right.repeat(4))
  twin.select(pane, row)
  expect screen.finish("F") == twin.finish("\r") and screen.selection() == twin.selection()
  expect screen.finish("u") == twin.finish("u") and screen.selection() == twin.selection()
}

test "F passes every stop, and u undoes jumps of all three kinds, latest first" {
  var screen = open_lines(samples.bad_exchange)
  _ = screen.press(down.repeat(8) + "bww" + right.repeat(11))
  screen.select(:frames, 2)
  _ = screen.visit("F", ["2 top"])
  _ = screen.visit("f", ["4 j"])
  _ = screen.visit("\r", ["1 top"])
  _ = screen.visit("u", ["4 j", "2 top", "11 j"])
  expect shows(screen.press("R"), "Watch:") and shows(screen.press("R"), "Breakpoint.")
}

test "a value that's followed is scrolled into view" {
  var screen =
    open_lines("array a[200], func main, push 150, push 7, store a[], push 150, load a[], end")
  (keys, follow) = each(("e", "F"), (right + right, "f"))
  _ = screen.press(keys)
  _ = screen.focus(:stack)
  _ = screen.press(follow)
  expect screen.position() == "4 a[150]" and shows(screen.press(""), "│a[150] 7")
}

test "a long F can be paused as it searches or as it goes back, and then it hasn't happened" {
  count = "push 0, count: push 1, add, dup, push 50, lt, jnz count"
  var screen = open_lines(
    "cell c, func main, {count}, {each("store c", "pop")}, {count.replace("count", "more")}, end",
    100,
  )
  _ = screen.finish("e")
  screen.select(:memory, 0)
  screen.check_paused_jump("F", "Following the value back", "step 603 of", slices: 5)
  expect shows(screen.press("u"), "There's no jump to return from.")
}

test "F searches the latest steps first, so it's quick to find a recent move" {
  var screen = open_lines("cell c = 7, func main, again: load c, store c, jump again, end")
  _ = screen.press("r")
  for _ in 0..4 { _ = screen.wait() }
  _ = screen.press(" ")
  screen.select(:memory, 0)
  _ = screen.press("F")
  expect screen.app.move is none and screen.position() == "999997 top"
}
