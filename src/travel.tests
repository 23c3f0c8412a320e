import ./assembler { assemble }
import ./samples { Piece, film, generated }
import /test/programs { one_per_line }

// Every location that holds a value.
fn locations(machine: Machine) -> List<Location> {
  var all = List<Location>()
  for position in 0..machine.stack.size { all.push(:stack(position)) }
  for depth, frame in machine.frames {
    for slot in 0..frame.locals.size { all.push(:local(depth, slot)) }
  }

  for cell in 0..machine.cells.size { all.push(:cell(cell)) }
  for index in 0..machine.output.size { all.push(:line(index)) }
  all.filter(location => value_at(machine, location) is not none)
}

test "each instruction touches just the values that it should, though they're all equal" {
  (second, top, above) = (Location.stack(1), Location.stack(2), Location.stack(3))
  (x, element) = (Location.local(1, 0), Location.cell(1))
  cases: List<(Text, List<(Location, Fate)>)> = [
    ("push 1", []),
    ("jump on", []),
    ("say \"1\"", []),
    ("pop", [(top, :ended)]),
    ("jz on", [(top, :ended)]),
    ("jnz on", [(top, :ended)]),
    ("eq", [(second, :ended), (top, :ended)]),
    ("dup", [(top, :copied(above))]),
    ("over", [(second, :copied(above))]),
    ("swap", [(second, :moved(top)), (top, :moved(second))]),
    ("load x", [(x, :copied(above))]),
    ("load c", [(:cell(2), :copied(above))]),
    ("load a[]", [(top, :ended), (element, :copied(top))]),
    ("store x", [(top, :moved(x)), (x, :ended)]),
    ("store c", [(top, :moved(:cell(2))), (:cell(2), :ended)]),
    ("store a[]", [(second, :ended), (top, :moved(element)), (element, :ended)]),
    ("call two", [(second, :moved(:local(2, 0))), (top, :moved(:local(2, 1)))]),
    ("ret", [(x, :ended)]),
    ("print", [(top, :moved(:line(0)))]),
  ]

  (line, expected) = each(cases)
  text = """
    array a[2] = 1 1, cell c = 1
    func main, local x, push 1, store x, push 1, call one, end
    func one x, load x, dup, dup, {line}, on: end
    func two x y, end
    """
  built = assemble(one_per_line(text))
  machine = film(built, 7)[7]
  expect locations(machine).filter_map(at => fate(built, machine, at).map(what => (at, what)))
    == expected
}

test "every value after a step was left there, carried there or made there" (pieces: List<Piece>) {
  built = generated(pieces)
  states = film(built, 100)
  for step in 1..states.size {
    (before, after) = (states[step - 1], states[step])
    for at in locations(after) {
      value = value_at(after, at) else panic("it holds one")
      match source(built, before, at) {
        none => expect value_at(before, at) == value
          and fate(built, before, at) is none | some(:copied(_))
        some(:made) => expect value.origin is :made(execution) and execution.step == before.steps
        some(:carried(from)) => {
          expect value_at(before, from) == value
          expect fate(built, before, from) is some(:copied(to) | :moved(to)) and to == at
        }
      }
    }
  }
}
