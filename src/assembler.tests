fn ops(source: Str) -> List<Op> { assemble(source).code.map(instruction => instruction.op) }

fn complaint(source: Str) -> Text {
  _ = assemble(source) catch e { return "{e.line + 1}: {e.message}" }
  "accepted"
}

fn complaint_in_main(line: Str) -> Text { complaint("cell c\narray a[2]\nfunc main\n{line}\nend") }

test "labels and functions can be used above their lines" {
  source =
    "func main\n jump on\n pop\non: call f\nend\nfunc f x\n local y\non:\n jz on\n load y\nend"
  expect ops(source) == [:jump(2), :pop, :call(1), :ret, :jump_if_zero(4), :load(:local(1)), :ret]
  expect assemble(source).code.map(instruction => instruction.line) == [1, 2, 3, 4, 8, 9, 10]
  expect assemble(source).functions[1]
    == Function { name: "f", entry: 4, locals: ["x", "y"], parameter_count: 1 }
}

test "memory is laid out in the order that it's declared" {
  built = assemble("cell a=-7\narray b[3] = 1 2\nfunc main\n store c\n load b[]\nend\ncell c")
  expect built.cells.map(cell => "{cell.full_name()}={cell.initial}").join(" ")
    == "a=-7 b[0]=1 b[1]=2 b[2]=0 c=0"
  expect built.code[0].op == :store(:cell(4))
  expect built.code[1].op == :load(:element(Array { name: "b", first_cell: 1, size: 3 }))
}

test "a semicolon starts a comment, except inside quotes" {
  expect ops("func main ; \"\r\n say \"a; b\" ; \"c\"\r\n\tprint;x\r\nend")
    == [:say("a; b"), :print(""), :ret]
}

test "a byte-order mark is ignored" { expect ops("\u{feff}func main\nend") == [:ret] }

test "memory can be filled, but not overfilled" {
  expect complaint("array a[255]\ncell c\nfunc main\nend") == "accepted"
  expect complaint("array a[256]\ncell c") == "2: the machine has only 256 cells"
  expect complaint("cell c\narray a[9223372036854775807]") == "2: the machine has only 256 cells"
}

// With no limit, a recursion with 5,000 locals took 3 GB for its checkpoints.
test "a function's parameters and locals have one limit between them" {
  names = List.filled_by(255, slot => "v{slot}").join(" ")
  refusal = "a function can have only 256 parameters and locals"
  expect complaint("func f {names}\nlocal a\nend\nfunc main\nlocal {names} a\nend") == "accepted"
  expect complaint("func f {names}\nlocal a\nlocal b") == "3: {refusal}"
  expect complaint("func f {names} a b") == "1: {refusal}"
}

test "a mistake in an instruction is explained" {
  expect complaint_in_main("plus") == "4: there's no instruction `plus`"
  expect complaint_in_main("add 1") == "4: `add` takes nothing after it"
  expect complaint_in_main("push") == "4: `push` needs a number, and nothing else"
  expect complaint_in_main("push 9223372036854775808").contains("fits in 64 bits")
  expect complaint_in_main("load x") == "4: `x` isn't declared"
  expect complaint_in_main("load c[]") == "4: `c` isn't an array"
  expect complaint_in_main(each("load a", "store a[1]"))
    == "4: write `a[]`, and push the index first"
  expect complaint_in_main("call f") == "4: there's no function `f`"
  expect complaint_in_main("say hello") == "4: put the text in quotes"
  expect complaint_in_main("say \"hello") == "4: this text has no closing quote"
  expect complaint_in_main("print \"a\" 1").contains("has to come last")
  expect complaint_in_main("pop \"a\"") == "4: only `print` and `say` take quoted text"
}

test "a jump can't leave its function" {
  expect complaint("func f\nout:\nend\nfunc main\njump out\nend")
    == "5: there's no label `out` in this function"
}

test "a mistake in a declaration is explained" {
  expect complaint("") == "1: there's no `func main` to start from"
  expect complaint("\nfunc main") == "2: this function has no `end`"
  expect complaint("func f\nfunc main") == "2: the function above has no `end`"
  expect complaint("push 1") == "1: `push` has to be inside a `func`"
  expect complaint("func main x\nend") == "1: `main` can't have parameters"
  expect complaint("array a[0]") == "1: an array needs at least one cell"
  expect complaint("cell c = 1 2") == "1: there are more numbers than cells"
  expect complaint("cell 2c").contains("isn't a name")
  expect complaint(each("cell c[2]", "cell c =", "array a", "array a[2")).contains("write `")
}

test "a name means one thing" {
  expect complaint_in_main("local c") == "4: the name `c` is already in use"
  expect complaint("func f c\nend\ncell c") == "3: the name `c` is already in use"
  expect complaint_in_main("x:\nx:") == "5: the label `x` is already in use"
  expect complaint("func f\nend\nfunc f") == "3: there's already a function `f`"
}

test "any line is assembled or refused, without a panic" (line: Text) {
  _ = complaint_in_main(line)
  _ = complaint("array {line}")
}

type Few = Int where 0 <= it <= 2

type Line =
  | plain(Few)
  | compute(Operator)
  | push(Int)
  | local(is_store: Bool, slot: Few)
  | cell(is_store: Bool, Few)
  | element(is_store: Bool, Few)
  | jump(kind: Few, label: Few)
  | call(Few)

// Functions share the names of their labels and locals, in different orders and at different
// places.
fn written(line: Line, function: Int, labels: [Size]) -> (Text, Op) {
  arrays = [
    Array { name: "a0", first_cell: 1, size: 1 },
    Array { name: "a1", first_cell: 3, size: 2 },
    Array { name: "a2", first_cell: 6, size: 3 },
  ]
  match line {
    :plain(pick) => ("{["dup", "swap", "ret"][pick]}", [Op.dup, Op.swap, Op.ret][pick])
    :compute(operator) => ("{operator.name}", :compute(operator))
    :push(number) => ("push {number}", :push(number))
    :local(is_store, slot) => access(is_store, "v{(slot + function) % 3}", :local(slot))
    :cell(is_store, pick) => access(is_store, "c{pick}", :cell([0, 2, 5][pick]))
    :element(is_store, pick) => access(is_store, "a{pick}[]", :element(arrays[pick]))
    :jump(0, label) => ("jump l{label}", :jump(labels[label]))
    :jump(1, label) => ("jz l{label}", :jump_if_zero(labels[label]))
    :jump(_, label) => ("jnz l{label}", :jump_unless_zero(labels[label]))
    :call(callee) => ("call {function_names[callee]}", :call(callee))
  }
}

const function_names = ["f", "main", "g"]

fn access(is_store: Bool, name: Str, place: Place) -> (Text, Op) {
  if is_store { ("store {name}", :store(place)) } else { ("load {name}", :load(place)) }
}

// The proofs show that names are in range. This checks that each is the one that was written.
test "any instructions are assembled as they were written" (
  bodies: [List<Line>; 3],
  label_picks: [u8; 3],
) {
  var source = List<Text>(), expected = List<Instruction>(), entries = List<Size>()
  for function, body in bodies {
    entry = expected.size
    entries.push(entry)
    labels: List<Size> = label_picks.map(pick => Size(entry + Int(pick) % (body.size + 1)))
    source.push("cell c{function}")
    source.push("array a{function}[{function + 1}]")
    source.push("func {function_names[function]}")
    source.push("local v{function} v{(function + 1) % 3} v{(function + 2) % 3}")
    for (text, op) in body.map(line => written(line, function, labels)) + [("end", Op.ret)] {
      for label, address in labels {
        if address == expected.size { source.push("l{label}:") }
      }

      expected.push(Instruction { op, line: source.size, function })
      source.push(text)
    }
  }

  built = assemble(source.join("\n"))
  expect built.code == expected and built.main == 1
  expect built.functions.map(function => function.entry) == entries
}
