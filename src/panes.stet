// The rows that show a machine's state. They're made one at a time, since few are on the screen.
import ./machine { Frame, Machine, Origin, Value }
import ./program { Program }

pub table Pane | title: Str | when_empty: Str {
  stack        | "Stack"    | "empty"
  frames       | "Frames"   | ""
  memory       | "Memory"   | "no cells"
  output       | "Output"   | "nothing yet"
}

pub data Row {
  label: Text,
  number: Int? = none,
  // What made the row's value, or its frame or text.
  origin: Origin? = none,
  // It belongs to a function that's waiting for a call to return.
  is_suspended: Bool = false,
}

pub fn row_count(pane: Pane, machine: Machine) -> Int {
  match pane {
    :stack => machine.stack.size
    :frames => machine.frames.sum(frame => 1 + frame.locals.size)
    :memory => machine.cells.size
    :output => machine.output.size
  }
}

// The stack and the frames have their newest at the top.
pub fn row(pane: Pane, index: Size, program: Program, machine: Machine) -> Row {
  match pane {
    :stack => {
      position = machine.stack.size - 1 - index
      label = if index == 0 { "top" } else { "[{index}]" }
      Row {
        ..value_row(label, machine.stack[position]),
        is_suspended: position < machine.frame().floor,
      }
    }
    :frames => frames_row(index, program, machine)
    :memory => value_row(program.cells[index].name, machine.cells[index])
    :output => {
      line = machine.output[index]
      (:print(text) | :say(text)) =
        program.code[line.printed.address].op else panic("only print and say write lines")
      if line.value is some(value) {
        value_row(text, value)
      } else {
        Row { label: text, origin: :made(line.printed) }
      }
    }
  }
}

fn value_row(label: Str, value: Value) -> Row {
  Row { label, number: value.number, origin: value.origin }
}

fn frames_row(index: Size, program: Program, machine: Machine) -> Row {
  var rest: Int = index
  for depth, frame in reverse machine.frames {
    if rest <= frame.locals.size {
      return Row {
        ..frame_row(rest, program, frame),
        is_suspended: depth < machine.frames.size - 1,
      }
    }

    rest -= 1 + frame.locals.size
  }

  panic("the index is less than row_count")
}

// A frame has a heading, and then a row for each local.
fn frame_row(index: Int, program: Program, frame: Frame) -> Row {
  function = program.functions[frame.function]
  if index == 0 {
    call = frame.call else return Row { label: function.name }
    return Row {
      label: "{function.name} ← line {program.line_number(call.address)}",
      origin: :made(call),
    }
  }

  label = "  {function.locals[index - 1]}"
  if frame.locals[index - 1] is some(value) {
    value_row(label, value)
  } else {
    Row { label: "{label} (unset)" }
  }
}
