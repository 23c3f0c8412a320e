import ./assembler { assemble }
import ./samples { film }

const source = "cell c = 7, array a[2] = 5 6, func main, push 30, push 4, call f, end, func f p, local q, push 20, halt, end"

// Works a condition out at the `halt`, or says what's wrong with it.
fn answer(text: Str) -> Text {
  built = assemble(source.replace(",", "\n")) catch _ { panic("the source is valid") }
  "{evaluate(parse(text, built, 1).expression, film(built, 4)[4])}" catch trouble {
    trouble.message
  }
}

test "a condition sees locals, memory, the stack and the time" {
  expect ["p", "c", "a[p - 3]", "top", "stack[1]", "height", "depth", "step"]
      .map(text => answer(text))
      .join(" ")
    == "4 7 6 20 30 2 2 4"
}

test "operators bind as they usually do" {
  expect answer("1 + 2 * 3") == "7" and answer("(1+2)*3") == "9" and answer("10-3-2") == "5"
  expect answer("-c % 4") == "-3" and answer("20 / 2 / 5") == "2"
  expect answer("1 or 0 and 0") == "1" and answer("not c == 8 and p") == "1"
  expect ["==", "!=", "<", "<=", ">", ">="]
      .map(symbol => answer("p {symbol} 4") + answer("p{symbol}5"))
      .join(" ")
    == "10 01 01 11 00 10"
  expect answer("-9223372036854775808") == "-9223372036854775808"
}

test "`and` and `or` look no further than they need to" {
  expect answer("p < 2 and a[p]") == "0" and answer("p or q") == "1"
}

test "a condition with no answer says why" {
  expect answer("q") == "q is unset"
  expect answer("a[2]") == "there's no a[2]" and answer("a[-1]") == "there's no a[-1]"
  expect answer("stack[2]") == "there's no stack[2]"
  expect answer("1 / 0") == "it divides by zero"
  expect answer("9223372036854775807 + 1") == "it overflows"
}

test "a condition that can't be read says where" {
  expect answer("c = 7") == "expected `==` at `= 7`"
  expect answer("1 < c < 9") == "expected `and`, `or` or the end at `< 9`"
  expect answer("(c") == "expected `)` at the end"
  expect answer("a > 1") == "expected an index in [ ] at `> 1`"
  expect answer("c +") == "expected a number or a name at the end"
  expect answer("notc") == "there's no `notc` in f"
}

test "the deepest conditions don't overflow the stack" {
  expect answer("(".repeat(499) + "c" + ")".repeat(499)) == "7"
  expect answer("-".repeat(999) + "c") == "-7"
  expect answer("(".repeat(1000)) == "expected a number or a name at the end"
  expect answer("(".repeat(1001)) == "that's longer than 1000 bytes"
}

test "any text gets an answer or a message, without a panic" (text: Text) { _ = answer(text) }
