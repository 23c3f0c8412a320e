// How a pane's rows are wrapped, broken and cut.
import ./harness { Screen, open, open_lines, pane_lines, pane_text, shows, squeezed, unbroken }
import /src/panes { Pane }
import /src/samples { factorial }
import /test/input { click, down, left, page_down, right, up }

test "a long line of output wraps, so that its number is seen" {
  var screen = open(
    "func main\n say \"\"\n push 40\n push 2\n add\n print \"a caption that is wider than its pane\"\nend"
  )
  expect shows(screen.press("e"), "│42 │")
  _ = screen.focus(:output)
  expect shows(screen.press("\r"), "5▶ add")
}

test "a row that's too wide for its pane still has its name and its number" {
  var screen = open("array temperatures[2] = 1000 1001\nfunc main\nend")
  expect shows(screen.press(""), "│temperatures[1] │") and shows(screen.press(""), " 1001 │")
}

test "a part of a number never looks like all of it" {
  var screen = open(factorial)
  text = screen.press("r")
  expect shows(text, " 2432902008176… │") and shows(text, " …640000 │")
  screen.session.resize((60, 24))
  expect shows(screen.press(""), "│ 243290200817…") and shows(screen.press(""), " …6640000┃")
}

test "a name of up to 30 letters is shown whole in any pane, and so is any number" (
  letters: u8,
  number: Int,
  digits_less: u8,
  extra_columns: u8,
  has_scroll_bar: Bool,
) {
  name = "n".repeat(1 + Int(letters) % 30)
  shown = number / 10.pow(Int(digits_less) % 19)
  size = if has_scroll_bar { 99 } else { 1 }
  var screen = open("""
    array a{name}[{size}] = {shown}
    func main
      push {shown}
      call {name}
    end
    func {name} {name}
      load {name}
      dup
      print "{name}"
      halt
    end
    """)
  screen.session.resize((70 + Int(extra_columns) % 50, 24))
  text = screen.press("eww")
  expect pane_text(text, :stack) == "top{shown}"
  expect pane_text(text, :frames) == "{name}←line4{name}{shown}main"
  expect pane_text(text, :memory).starts_with("●a{name}[0]{shown}")
  expect pane_text(text, :output) == "{name}{shown}"
}

const temperatures =
  "array temperatures[200], func main, push 120, push 31, store temperatures[], end"

test "an index that doesn't fit after its name goes whole on the next line" {
  var screen = open_lines(temperatures)
  _ = screen.press("e")
  screen.select(:memory, 9)
  expect screen.selected_lines() == ["temperatures[9]", "0"]
  _ = screen.press(down.repeat(111))
  expect screen.selected_lines() == ["temperatures", "[120]", "31"]
}

test "an index is broken only if it's wider than its pane, and then the break is marked" {
  var screen = open_lines(temperatures)
  _ = screen.press("e")
  screen.select(:memory, 120)
  _ = screen.press(each("", "w"))
  screen.session.resize((36, 40))
  expect screen.selected_lines().last_items(2) == ["[120]", "31"]
  screen.session.resize((32, 40))
  expect screen.selected_lines().last_items(4) == ["[1…", "…20…", "…]", "31"]
}

const four_words = "word word word word"

test "a line of output that's taller than its pane is cut, and its number isn't" {
  text = "word ".repeat(32) + "is"
  var screen = open("func main\n push 777\n print \"{text}\"\nend")
  _ = screen.press("e")
  before = screen.focus(:output)
  expect screen.selected_lines() == List.filled(7, "{four_words}") + ["word word word… 777"]
  screen.session.resize((200, 50))
  expect screen.selected_lines().join(" ") == "{text} 777"
  screen.session.resize((80, 24))
  expect screen.press("") == before
}

test "a text that just fills its pane isn't cut, and one more word is" {
  (more, last) = each(("", four_words), (" ", four_words), (" is", "word word word wor…"))
  var screen = open("func main\n say \"{"word ".repeat(31)}word{more}\"\nend")
  _ = screen.press("e")
  _ = screen.focus(:output)
  expect screen.selected_lines() == List.filled(7, "{four_words}") + ["{last}"]
}

test "a name that's taller than its pane is cut, and its index and its number aren't" {
  name = "n".repeat(140)
  var screen = open("array {name}[2] = 1 -9223372036854775807\nfunc main\nend")
  screen.select(:memory, 1)
  expect screen.selected_lines()
    == List.filled(5, "n".repeat(15)) + ["nnnnnnnnnnn…[1]", "-922337203685…", "…4775807"]

  screen = open_lines("func main, push 777, call f, end, func f {name}, halt, end")
  _ = screen.press("e")
  screen.select(:frames, 1)
  expect screen.selected_lines().last_items(2) == ["{"n".repeat(18)}…", "777"]
}

// The line breaker keeps some of these with whatever follows them, such as a number.
table Scrap | text: Str {
  word      | "word"
  space     | " "
  bracket   | "("
  minus     | "-"
  wide      | "漢"
}

// Each pane gets a row with the number, in a machine of this shape.
data Shape { letters: u8, caption: List<Scrap>, number: Int, index: u8, is_watched: Bool }

// A row has a name or a text, and then some words that have to be read whole.
data Expected { pane: Pane, row: Size, name: Text, words: List<Text> }

// Returns the screen at the program's end, and what some of its rows should have.
fn Shape.open(self, name: Str, caption: Str) -> (Screen, List<Expected>) {
  (number, index) = ("{@number}", Int(@index))
  var screen = open("""
    array a{name}[{index + 1}] = {"0 ".repeat(index)}{number}
    func main
      push {number}{"\n dup".repeat(index + 2)}
      print "{caption}"
      call {name}
    end
    func {name} {name}
      local u{name}
      halt
    end
    """)
  _ = screen.press("e")
  screen.app.select(:memory, index)
  if @is_watched { screen.app.toggle_watch() }
  position = if index == 0 { "top" } else { "[{index}]" }
  (
    screen,
    [
      Expected { pane: :stack, row: index, name: "", words: [position, number] },
      Expected { pane: :frames, row: 0, name, words: ["←", "line", "{index + 7}"] },
      Expected { pane: :frames, row: 1, name, words: [number] },
      Expected { pane: :frames, row: 2, name: "u{name}", words: ["(unset)"] },
      Expected { pane: :memory, row: index, name: "a{name}", words: ["[{index}]", number] },
      Expected { pane: :output, row: 0, name: caption, words: [number] },
    ],
  )
}

fn Screen.lines_of(edit self, expected: Expected, size: (Int, Int)) -> List<Text> {
  @session.resize(size)
  @app.select(expected.pane, expected.row)
  _ = @focus(expected.pane)
  @selected_lines()
}

// Each word is on one line, or has every break in it marked on both sides.
fn has_whole(lines: [Text], words: [Text]) -> Bool {
  text = unbroken(lines)
  words.all(word => text.contains(word))
}

// Below 28 columns, a pane has no room for a digit between two marks.
test "no pane breaks a number or an index without a mark" (shape: Shape, extra_columns: u8) {
  set_time_limit(120s)
  caption = shape.caption.first_items(12).map(scrap => scrap.text).join("")
  var (screen, rows) = shape.open("n".repeat(1 + Int(shape.letters) % 40), caption)
  for expected in rows {
    lines = screen.lines_of(expected, (28 + Int(extra_columns) % 80, 140))
    expect has_whole(lines, expected.words.filter(word => word.bytes.any(byte => byte.is_digit())))
  }
}

test "a printed number isn't broken without a mark, however the text before it ends" {
  ending = each(Scrap.all).text
  number = -(10.pow(each(0..19)))
  var screen = open("func main\n push {number}\n print \"the answer {ending}\"\nend")
  _ = screen.press("e")
  _ = screen.focus(:output)
  expect has_whole(screen.selected_lines(), ["{number}"])
}

// Compares each row with how it looks on a screen that's as wide, and tall enough for any of them.
fn check_fit(shape: Shape, name: Str, caption: Str, size: (Int, Int)) {
  var (screen, rows) = shape.open(name, caption)
  for expected in rows {
    whole = screen.lines_of(expected, (size.0, 100))
    shown = screen.lines_of(expected, size)
    height = pane_lines(screen.press(""), expected.pane).size
    (text, words) = (squeezed([expected.name]), expected.words.join(""))
    expect squeezed(whole).trim_prefix("●") == text + words
    if whole.size <= height {
      expect shown == whole
    } else {
      start = squeezed(shown).trim_prefix("●").strip_suffix("…{words}")
      expect start is some(kept) and not kept.is_empty() and text.starts_with(kept)
      expect shown.size == height
    }
  }
}

test "from 80 by 24 up, a row is whole if it fits, and otherwise only its name or text is cut" (
  shape: Shape,
  extra_columns: u8,
  extra_rows: u8,
) {
  set_time_limit(120s)
  name = "n".repeat(1 + Int(shape.letters))
  caption = shape.caption.first_items(12).map(scrap => scrap.text).join("") + "word"
  size = (80 + Int(extra_columns) % 24, 24 + Int(extra_rows) % 8)
  check_fit(shape, name, caption.repeat(1 + Int(shape.letters) / 24), size)
}

// Drawn lengths are seldom those at which a row stops fitting.
test "a row that only just fits is whole, and one that only just doesn't keeps its number" {
  set_time_limit(120s)
  name =
    "n".repeat(each(73, 74, 86, 87, 101, 102, 112, 113, 131, 132, 142, 143, 148, 149, 152, 153))
  (number, is_watched) = each((777, false), (-(10.pow(16)), true), (Int.min_value(), false))
  check_fit(Shape { letters: 0, caption: [], number, index: 1, is_watched }, name, name, (80, 24))
}

type Nudge = up | down | page_down | tab | step | back | watch | click(u8) | resize(u8, u8)
type Nudges = List<Nudge> where it.size <= 25

test "however I move among tall rows, the selected one shows its whole number" (nudges: Nudges) {
  set_time_limit(120s)
  (long, big) = ("n".repeat(200), "-9223372036854775807")
  var screen = open_lines("""
    cell c = 1, array {long}[2] = 2 {big}, cell {"m".repeat(80)} = 3
    func main, again: push 4, print "{long}", push {big}, dup, dup, print "{"word ".repeat(25)}"
    store c, push 5, call f, jump again, end
    func f p{long} q, load q, store c, end
    """)
  _ = screen.press(right.repeat(21))
  _ = screen.focus(:memory)
  for nudge in nudges {
    _ = screen.press(match nudge {
      :up => up
      :down => down
      :page_down => page_down
      :tab => "\t"
      :step => right
      :back => left
      :watch => "w"
      // The later lines are past the end of these panes, and in the two below them.
      :click(spot) => click(if spot % 2 == 0 { :stack } else { :frames }, Int(spot) / 2 % 18)
      :resize(columns, rows) => {
        screen.session.resize((80 + Int(columns) % 30, 24 + Int(rows) % 10))
        ""
      }
    })

    pane = screen.focused_pane() else continue
    number = screen.app.selected_row(pane)?.number else continue
    expect squeezed(screen.selected_lines()).ends_with("{number}")
  }
}
