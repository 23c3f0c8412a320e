import ./assembler { assemble }
import ./samples { film }
import /test/programs { one_per_line }

const source = "cell c = 7, array a[2] = 5 6, func main, push 30, push 4, call f, end, func f p, local q, push 20, halt, end"

// Works a condition out at the `halt`, or says what's wrong with it.
fn answer(text: Str) -> Text {
  built = assemble(one_per_line(source)) catch _ { panic("the source is valid") }
  var work: Size = 0
  "{evaluate(parse(text, built, 1).expression.value, film(built, 4)[4], edit work)}" catch trouble {
    trouble.message
  }
}

test "a condition sees locals, memory, the stack and the time" {
  expect ["p", "c", "a[p - 3]", "top", "stack[1]", "height", "depth", "step"]
      .map(text => answer(text))
      .join(" ")
    == "4 7 6 20 30 2 2 4"
}

test "operators bind as they usually do" {
  expect answer("1 + 2 * 3") == "7" and answer("(1+2)*3") == "9" and answer("10-3-2") == "5"
  expect answer("-c % 4") == "-3" and answer("20 / 2 / 5") == "2"
  expect answer("1 or 0 and 0") == "1" and answer("not c == 8 and p") == "1"
  expect ["==", "!=", "<", "<=", ">", ">="]
      .map(symbol => answer("p {symbol} 4") + answer("p{symbol}5"))
      .join(" ")
    == "10 01 01 11 00 10"
  expect answer("-9223372036854775808") == "-9223372036854775808"
}

test "`and` and `or` look no further than they need to" {
  expect answer("p < 2 and a[p]") == "0" and answer("p or q") == "1"
}

test "a condition with no answer says why" {
  expect answer("q") == "q is unset"
  expect answer("a[2]") == "there's no a[2]" and answer("a[-1]") == "there's no a[-1]"
  expect answer("stack[2]") == "there's no stack[2]"
  expect answer("1 / 0") == "it divides by zero"
  expect answer("9223372036854775807 + 1") == "it overflows"
}

test "a condition that can't be read says where" {
  expect answer("c = 7") == "expected `==` at `= 7`"
  expect answer("1 < c < 9") == "expected `and`, `or` or the end at `< 9`"
  expect answer("(c") == "expected `)` at the end"
  expect answer("a > 1") == "expected an index in [ ] at `> 1`"
  expect answer("c +") == "expected a number or a name at the end"
  expect answer("notc") == "there's no `notc` in f"
  expect answer("$c") == "`$` can only begin $top, $stack, $height, $depth or $step"
}

test "the deepest conditions don't overflow the stack" {
  expect answer("(".repeat(499) + "c" + ")".repeat(499)) == "7"
  expect answer("-".repeat(999) + "c") == "-7"
  expect answer("(".repeat(1000)) == "expected a number or a name at the end"
  expect answer("(".repeat(1001)) == "that's longer than 1000 bytes"
}

test "any text gets an answer or a message, without a panic" (text: Text) { _ = answer(text) }

// Leaves are pushed, and the other cases join what's on top, so any list of these makes a tree.
type Part =
  | number(Int)
  | name(u8)
  | element
  | stack
  | negate
  | deny
  | compute(Operator)
  | both
  | either

// From the loosest to the tightest.
type Binding = either | both | comparison | sum | product | term

data Written { expression: Expression, text: Text, binding: Binding = :term }

// Adds parentheses only where they're needed.
fn Written.within(self, loosest: Int) -> Text {
  if Int(@binding) < loosest { "({@text})" } else { @text }
}

// One of the debugger's words, which needs its `$` only if the program has declared it.
fn own(word: Str, declared: [Str]) -> Text {
  if declared.has(word) { "${word}" } else { "{word}" }
}

// `declared` has the names of the parameter, the local, the cell and the array.
fn grow(edit trees: List<Written>, part: Part, declared: [Str; 4]) {
  [p, q, c, a] = declared
  stack = own("stack", declared)
  names = [
    Written { expression: :local(0, p), text: p },
    Written { expression: :local(1, q), text: q },
    Written { expression: :cell(0), text: c },
    Written { expression: :stack(stack, :number(0)), text: own("top", declared) },
    Written { expression: :height, text: own("height", declared) },
    Written { expression: :depth, text: own("depth", declared) },
    Written { expression: :step, text: own("step", declared) },
  ]
  if part is :number(n) {
    return trees.push(Written { expression: :number(n), text: "{n}" })
  }

  if part is :name(pick) { return trees.push(names[Int(pick) % names.size]) }
  right = trees.pop() else names[0]
  trees.push(match part {
    :element => Written {
      expression: :element(Array { name: a, first_cell: 1, size: 2 }, right.expression),
      text: "{a}[{right.text}]",
    }
    :stack => Written { expression: :stack(stack, right.expression), text: "{stack}[{right.text}]" }
    :negate => Written {
      expression: :compute(:sub, :number(0), right.expression),
      text: "- {right.within(Int(Binding.term))}",
    }
    :deny if declared.has("not") =>
      joined(right, :compute(:eq), Written { expression: :number(0), text: "0" })
    :deny => Written {
      expression: :compute(:eq, right.expression, :number(0)),
      text: "not {right.within(Int(Binding.comparison))}",
      binding: :comparison,
    }
    else => joined(trees.pop() else names[2], part, right)
  })
}

// Operators group to the left, but comparisons don't chain.
fn joined(left: Written, part: Part, right: Written) -> Written {
  (a, b) = (left.expression, right.expression)
  (expression, symbol, binding) = match part {
    :compute(operator) =>
      (Expression.compute(operator, a, b), operator.symbol, binding_of(operator))
    :both => (Expression.both(a, b), "and", Binding.both)
    else => (Expression.either(a, b), "or", Binding.either)
  }

  tighter = Int(binding) + 1
  first = left.within(if binding is :comparison { tighter } else { Int(binding) })
  Written { expression, text: "{first} {symbol} {right.within(tighter)}", binding }
}

table binding_of(operator: Operator) -> Binding {
  :add or :sub         => :sum
  :mul or :div or :mod => :product
  else                 => :comparison
}

fn check_reads_back(parts: [Part], declared: [Str; 4]) {
  [p, q, c, a] = declared
  built = assemble("cell {c}\narray {a}[2]\nfunc main\nend\nfunc f {p}\nlocal {q}\nend")
  var trees = List<Written>()
  for part in parts.first_items(30) { grow(edit trees, part, declared) }
  for tree in trees {
    expect parse(tree.text, built, 1).expression.value == tree.expression
  }
}

// Working a condition out is proved. This checks that it's the condition that was typed.
test "any condition reads back as it was written" (parts: List<Part>) {
  check_reads_back(parts, ["p", "q", "c", "a"])
}

test "a condition reads back as it was written when the program's names are words like `top`" (
  parts: List<Part>,
  picks: [u8; 4],
) {
  var words: List<Str> = ["not", "and", "or", "top", "stack", "height", "depth", "step"]
  var declared: [Str; 4] = [""; 4]
  for at, pick in picks { declared[at] = words.remove(Int(pick) % words.size) }
  check_reads_back(parts, declared)
}
