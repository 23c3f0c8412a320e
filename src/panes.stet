// The rows that show a machine's state. They're made one at a time, since few are on the screen.
import ./machine { Frame, Machine, Origin, Value }
import ./program { Program }
import ./travel { Location, value_at }

pub table Pane | title: Str | when_empty: Str {
  stack        | "Stack"    | "empty"
  frames       | "Frames"   | ""
  memory       | "Memory"   | "no cells"
  output       | "Output"   | "nothing yet"
}

// What follows a row's name, and has to be read whole however much of the name is cut. A note is
// some words, such as `(unset)`.
pub type Suffix = absent | index(Size) | note(Text)

// An index touches the name, and a note stands apart from it.
pub fn Suffix.gap(self) -> Str {
  if self is :note(_) { " " } else { "" }
}

pub fn Suffix.text(self) -> Text {
  match self {
    :absent => ""
    :index(index) => "[{index}]"
    :note(words) => words
  }
}

pub data Row {
  // The row's name, or its text.
  name: Text,
  suffix: Suffix = :absent,
  number: Int? = none,
  // Where the row's value is, if it has one.
  location: Location? = none,
  // What made the row's value, or its frame or text.
  origin: Origin? = none,
  // It belongs to a function that's waiting for a call to return.
  is_suspended: Bool = false,
}

pub fn Row.full_name(self) -> Text { "{@name}{@suffix.gap()}{@suffix.text()}" }

// What a row stands for. The first frame's heading and an unset local stand for nothing.
pub spec type Subject = value(Value, Location) | frame(depth: Int) | said(line: Int) | nothing

pub spec fn subject(pane: Pane, index: Int, machine: Machine) -> Subject {
  claim match result {
    :value(value, location) => machine.holds(value) and value_at(machine, location) == value
    :frame(depth) => 0 < depth < machine.frames.size
    :said(line) => 0 <= line < machine.output.size and machine.output[line].value is none
    :nothing => true
  }

  match pane {
    :stack => {
      value = machine.stack.reversed().get(index) else return :nothing
      :value(value, :stack(machine.stack.size - 1 - index))
    }
    :frames => subject_in_frames(machine.frames, machine.frames.size, index)
    :memory => if machine.cells.get(index) is some(value) {
      :value(value, :cell(index))
    } else {
      :nothing
    }
    :output => {
      line = machine.output.get(index) else return :nothing
      if line.value is some(value) { :value(value, :line(index)) } else { :said(index) }
    }
  }
}

// Only the first `count` frames are listed, from the newest to the oldest.
spec fn subject_in_frames(frames: [Frame], count: Int, index: Int) -> Subject {
  decreases count
  claim match result {
    :value(value, location) => location is :local(depth, slot)
      and 0 <= depth < frames.size
      and 0 <= slot < frames[depth].locals.size
      and frames[depth].locals[slot] == value
    :frame(depth) => 0 < depth < frames.size
    :said(_) => false
    :nothing => true
  }

  claim if count <= frames.size
      and count >= 0
      and index >= frames[..count].sum(frame => 1 + frame.locals.size) {
    result is :nothing
  }

  frame = frames.get(count - 1) else return :nothing
  if index == 0 {
    return if count == 1 { :nothing } else { :frame(count - 1) }
  }

  if index > frame.locals.size {
    return subject_in_frames(frames, count - 1, index - 1 - frame.locals.size)
  }

  if frame.locals.get(index - 1) is some(some(value)) {
    :value(value, :local(count - 1, index - 1))
  } else {
    :nothing
  }
}

// The row has its subject's own number, location and origin.
pub spec fn Row.stands_for(self, shown: Subject, machine: Machine) -> Bool {
  (@location is none) == (@number is none) and match shown {
    :value(value, location) =>
      @number == value.number and @location == location and @origin == value.origin
    :frame(depth) =>
      @number is none and machine.frames.get(depth)?.call is some(call) and @origin == :made(call)
    :said(index) =>
      @number is none and machine.output.get(index) is some(line) and @origin == :made(line.printed)
    :nothing => @number is none and @origin is none
  }
}

pub fn row_count(pane: Pane, machine: Machine) -> Int {
  claim never panics

  // Nothing is left out of a pane.
  claim every index: Size { index < result or subject(pane, index, machine) is :nothing }

  match pane {
    :stack => machine.stack.size
    :frames => machine.frames.sum(frame => 1 + frame.locals.size)
    :memory => machine.cells.size
    :output => machine.output.size
  }
}

// The stack and the frames have their newest at the top.
pub fn row(pane: Pane, index: Size, program: Program, machine: Machine) -> Row {
  proved require machine.fits(program)
  require index < row_count(pane, machine)
  claim never panics
  claim result.stands_for(subject(pane, index, machine), machine)

  match pane {
    :stack => {
      position = machine.stack.size - 1 - index
      name = if index == 0 { "top" } else { "" }
      Row {
        ..row_with_value(name, machine.stack[position], :stack(position)),
        suffix: if index == 0 { :absent } else { :index(index) },
        is_suspended: position < machine.frame().floor,
      }
    }
    :frames => row_in_frames(index, program, machine)
    :memory => {
      cell = program.cells[index]
      Row {
        ..row_with_value(cell.name, machine.cells[index], :cell(index)),
        suffix: if cell.index is some(in_array) { :index(in_array) } else { :absent },
      }
    }
    :output => {
      line = machine.output[index]
      (:print(text) | :say(text)) =
        program.code[line.printed.address].op else panic("only print and say write lines")
      if line.value is some(value) {
        row_with_value(text, value, :line(index))
      } else {
        Row { name: text, origin: :made(line.printed) }
      }
    }
  }
}

// The pane and the row that show the value at `location`.
pub fn row_of(location: Location, machine: Machine) -> (Pane, Size) {
  proved require value_at(machine, location) is not none
  claim never panics
  claim subject(result.0, result.1, machine) is :value(_, shown) and shown == location

  match location {
    :stack(position) => (:stack, machine.stack.size - 1 - position)
    :local(depth, slot) => {
      index = machine.frames[depth + 1..].sum(newer => 1 + newer.locals.size) + 1 + slot
      proof finds_local(machine.frames, machine.frames.size, depth, slot, index)
      (:frames, index)
    }
    :cell(cell) => (:memory, cell)
    :line(index) => (:output, index)
  }
}

// A local's row comes after those of all the newer frames.
proof fn finds_local(frames: [Frame], count: Int, depth: Int, slot: Int, index: Size) {
  require 0 <= depth < count <= frames.size and 0 <= slot < frames[depth].locals.size
  require frames[depth].locals[slot] is not none
  require index == frames[depth + 1..count].sum(newer => 1 + newer.locals.size) + 1 + slot
  decreases count

  claim subject_in_frames(frames, count, index) is :value(_, shown) and shown == :local(depth, slot)

  if count > depth + 1 {
    finds_local(frames, count - 1, depth, slot, index - 1 - frames[count - 1].locals.size)
  }
}

fn row_with_value(name: Str, value: Value, location: Location) -> Row {
  Row { name, number: value.number, location, origin: value.origin }
}

fn row_in_frames(index: Size, program: Program, machine: Machine) -> Row {
  proved require machine.fits(program) and index < row_count(:frames, machine)
  claim never panics
  claim result.stands_for(subject(:frames, index, machine), machine)

  var rest: Int = index
  for depth, frame in reverse machine.frames {
    invariant 0 <= rest < machine.frames[..depth].sum(older => 1 + older.locals.size)
    invariant subject_in_frames(machine.frames, depth, rest) == subject(:frames, index, machine)

    if rest <= frame.locals.size {
      return Row {
        ..heading_or_local(rest, program, frame, depth),
        is_suspended: depth < machine.frames.size - 1,
      }
    }

    rest -= 1 + frame.locals.size
  }

  panic("the index is less than row_count")
}

// A frame has a heading, and then a row for each local.
inline fn heading_or_local(index: Int, program: Program, frame: Frame, depth: Size) -> Row {
  function = program.functions[frame.function]
  if index == 0 {
    call = frame.call else return Row { name: function.name }
    return Row {
      name: function.name,
      suffix: :note("← line {program.line_number(call.address)}"),
      origin: :made(call),
    }
  }

  name = "  {function.locals[index - 1]}"
  if frame.locals[index - 1] is some(value) {
    row_with_value(name, value, :local(depth, index - 1))
  } else {
    Row { name, suffix: :note("(unset)") }
  }
}
