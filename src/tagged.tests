// A slow model of F and f. It ties a tag to each value in a recorded run, and logs what happens to
// each tag. A move keeps the tag, and a copy gets a new one.
import ./machine { Machine }
import ./panes { Pane }
import ./program { Place, Program }

type Tag = Int

// Where the tags are at one moment.
type Tags { stack: List<Tag>, frames: List<List<Tag?>>, cells: List<Tag>, output: List<Tag?> }

type Event = copy_to(Tag) | move | end

pub type Tagged { moments: List<Tags>, log: List<(Int, Tag, Event)> }

// A step, and the row that's selected there.
pub data Spot { step: Int, pane: Pane, row: Size }

pub fn Tagged.new(program: Program, states: [Machine]) -> Tagged {
  var tags = Tags {
    stack: [],
    frames: [List<Tag?>.filled(states[0].frames[0].locals.size, none)],
    cells: List.filled_by(program.cells.size, cell => -1 - cell),
    output: [],
  }

  var tagged = Tagged { moments: [tags], log: [] }
  for state in states[..states.size - 1] {
    for (tag, event) in tags.step(program, state) { tagged.log.push((state.steps, tag, event)) }
    tagged.moments.push(tags)
  }

  tagged
}

fn Tags.pop(edit self) -> Tag { @stack.pop() else panic("the step ran") }

// A step makes or copies at most one value, so its number serves as the new tag.
fn Tags.step(edit self, program: Program, state: Machine) -> List<(Tag, Event)> {
  var events = List<(Tag, Event)>()
  (new, depth, size) = (Tag(state.steps), @frames.size - 1, @stack.size)
  op = program.code[state.address].op
  match op {
    :push(_) => @stack.push(new)
    :pop | :jump_if_zero(_) | :jump_unless_zero(_) => events.push((@pop(), :end))
    :compute(_) => {
      for _ in 0..2 { events.push((@pop(), :end)) }
      @stack.push(new)
    }
    :dup | :over => {
      events.push((@stack[size - if op is :dup { 1 } else { 2 }], :copy_to(new)))
      @stack.push(new)
    }
    :swap => {
      for tag in [@pop(), @pop()] {
        events.push((tag, :move))
        @stack.push(tag)
      }
    }
    :load(place) => {
      if place is :element(_) { events.push((@pop(), :end)) }
      original = if place is :local(slot) {
        @frames[depth][slot]
      } else {
        @cells[cell_of(place, state, 1)]
      }

      events.push((original else panic("it's set"), :copy_to(new)))
      @stack.push(new)
    }
    :store(place) => {
      tag = @pop()
      events.push((tag, :move))
      if place is :element(_) { events.push((@pop(), :end)) }
      lost = if place is :local(slot) {
        replace(edit @frames[depth][slot], tag)
      } else {
        some(replace(edit @cells[cell_of(place, state, 2)], tag))
      }

      if lost is some(overwritten) { events.push((overwritten, :end)) }
    }
    :call(function) => {
      var locals = List<Tag?>.filled(program.functions[function].locals.size, none)
      for slot in reverse 0..program.functions[function].parameter_count {
        tag = @pop()
        events.push((tag, :move))
        locals[slot] = tag
      }

      @frames.push(locals)
    }
    :ret => for local in @frames.pop() else [] {
      if local is some(tag) { events.push((tag, :end)) }
    }
    :print(_) => {
      tag = @pop()
      events.push((tag, :move))
      @output.push(tag)
    }
    :say(_) => @output.push(none)
    :jump(_) | :halt => {}
  }

  events
}

fn cell_of(place: Place, state: Machine, operands: Int) -> Int {
  match place {
    :element(array) => array.first_cell + state.stack[state.stack.size - operands].number
    :cell(cell) => cell
    :local(_) => panic("a local isn't a cell")
  }
}

// The tag on each row of a pane, from the top.
fn Tags.rows(self, pane: Pane) -> List<Tag?> {
  var rows = List<Tag?>()
  match pane {
    :stack => for tag in reverse @stack { rows.push(tag) }
    :frames => for locals in reverse @frames {
      rows.push(none)
      rows.extend(locals)
    }
    :memory => for tag in @cells { rows.push(tag) }
    :output => rows.extend(@output)
  }

  rows
}

fn Tagged.tag_at(self, spot: Spot) -> Tag? { try @moments[spot.step].rows(spot.pane).get(spot.row) }

fn Tagged.spot_of(self, tag: Tag, step: Int) -> Spot {
  for pane in Pane.all {
    if @moments[step].rows(pane).find(tag) is some(row) { return Spot { step, pane, row } }
  }

  panic("the value has ended")
}

// Where F goes, or none if it does what Enter does.
pub fn Tagged.last_carry(self, spot: Spot) -> Spot? {
  wanted = try @tag_at(spot)
  for (step, tag, event) in reverse @log {
    if step < spot.step and (event == :copy_to(wanted) or (event is :move and tag == wanted)) {
      return @spot_of(tag, step)
    }
  }

  none
}

// Where f goes, or none if it stays. It goes no further than the recording does.
pub fn Tagged.next_touch(self, spot: Spot) -> Spot? {
  wanted = try @tag_at(spot)
  last = @moments.size - 1
  if spot.step == last or @log.has((spot.step, wanted, :end)) { return none }
  next = @log.first_where(((step, tag, _)) => step > spot.step and tag == wanted)
  @spot_of(wanted, next?.0 else last)
}
