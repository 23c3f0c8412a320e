# Reviews

## 2027-01-06, at a8bf155
Two small bugs. Neither loses anything or changes what the machine computes.

### What I tried
All of it was on the built program, in a real terminal.

- 5,795 random keys and clicks on 60 generated programs, against a model written from README.md.
  They covered every move, plain breakpoints and watches, with nested calls but no loops. The step,
  the arrow, the stack and the selected number always agreed.
- 22 conditions: precedence, signs, overflow, 1,000 bytes of nesting, and names like the keywords.
- Source that's empty, cut short, nested, doubled, not UTF-8 or replaced while open, or that has
  CR LF, a byte-order mark, escape codes or wide characters. Also 100,000 functions, a line of 1 MB,
  and a full stack, frames and output. Each ran, faulted or was refused as it should.
- Keys sent in one burst, keys under the help, the wheel, and screens from 1 by 1 to 300 by 80.
- A nearly full machine, over 134,000,000 steps. `e`, `r`, `R`, `f`, `F` and `u` each paused within
  0.2 s, and it took under 400 MB.

### Bug 1: a long Enter goes on after the mouse selects a value in another pane

    cell c = 5
    func main
        call wait
        push 7
        call wait
        call wait
        call wait
        call wait
    end
    func wait
        push 16000000
    again:
        push 1
        sub
        dup
        jnz again
        pop
    end

- **Input.** Press `e`, and wait for step 320,000,021. Press `Tab` and Enter, on the 7. In the half
  second that it says "Going back", click on `c` in Memory.
- **Right answer.** It stays at step 320,000,021, with `c` selected. NOTES.md says "Selecting another
  value by mouse gives up an `Enter` too."
- **What it did.** It selected `c`, and said "5 was declared on line 1. Enter goes there." Then it
  jumped to step 64,000,004 anyway, and said "This instruction makes 7." The same click does give up
  an `F`. With a second cell declared, a click on that one does give up the Enter.

### Bug 2: a condition misreads a cell named `not`, with no warning

    cell not = 5
    func main
        push 1
        pop
    end

- **Input.** Give the `pop` the condition `not - 1 == 0`, and press `r`.
- **Right answer.** README.md says that a condition can use cells, and 5 - 1 isn't 0, so the program
  finishes at step 2, as it does if the cell is named `nut`. Refusing the name or the condition
  would do too.
- **What it did.** It accepted both, and stopped at step 1 with "Breakpoint." Few would choose that
  name.

### For the owner to decide
1. **Should `n` and `N` stop inside the call?** This is the open question in NOTES.md. On the average
   example, watch `total` and press `n` three times. It arrives at steps 1, 8 and 9, where without
   the watch it arrives at 1, 65 and 66. The call is forgotten at the stop, and no key runs just the
   rest of it.
2. **Should a row that's taller than its pane scroll?** At 80 by 24, run `push 777` and a `print`
   whose text is `word` 32 times and then `is`. Output shows the first eight lines, with no 777 and
   no `…`, and `↓`, End, Page Down and the wheel show no more. Selecting the row gives its number
   below the panes, but the end of so long a `say` can't be read on that screen.

## 2027-01-07, at f92caac
One small bug, in how a row is drawn. I found no wrong move, wrong value, lost work or crash. The
code hasn't changed since the review above, so its two bugs and two questions are still open.

### What I tried
All of it was on the built program, in a real terminal, and where the review above didn't look.

- 27,301 random keys, clicks and resizes on 96 generated programs with loops, recursion, arrays and
  faults, of up to 38,967 steps, against a model of my own. They covered every move, watches and
  random conditions, some with no answer. The step, the reason for each stop, the visible rows of
  all four panes and the selected value's origin always agreed, and the selection stayed in view.
- The condition's dialog: editing an earlier condition, a refused edit and then Esc, a paste of
  several lines, too long a condition, and clicks, Tab and a resize while it's open.
- A run of 1,200,000,004 steps. `e` took 32 s, 300 presses of `←` then took 0.1 s, and `R` took 75 s
  to reach a watch at step 1. A rare condition stopped at the same five steps in both directions.
- Bursts of `←`, `→` and `R` with the frames, cells and output full or nearly so. In a loop of calls
  there, the slowest pause took 0.33 s, which is about what README.md says.
- A resize, a paste, Ctrl-Z, SIGSTOP and a closed terminal during a run, and clicks and a resize
  during a long `F`. A source file that's a link, a pipe, a folder or the debugger itself.
- Output that's blank, indented or negative, and numbers of 19 digits.

### Bug: an array's index is broken across two lines with no mark

    array temperatures[200]
    func main
        push 120
        push 31
        store temperatures[]
    end

- **Input.** At 80 by 24, press `e`, `w`, and `↓` 120 times.
- **Right answer.** The index 120 stays on one line, or its break is marked. NOTES.md says "A row
  that's too wide for its pane wraps, and each break in a number is marked with `…`."
- **What it did.** Memory showed this, so cells 120 to 129 all begin like cell 12, and the 31 comes
  straight after `0]`. The values themselves are right.

      temperatures[11
      9]
                    0
      temperatures[12
      0]
                   31

### For the owner to decide
**Should a condition be able to reach the debugger's names when the program uses them too?** NOTES.md
says that the program's come first, but README.md doesn't, and the dialog still lists `top`,
`stack[1]` and `step` with no warning. A learner who builds a stack of her own is likely to declare
`array stack[4]` and `cell top`. With those, and a `main` of `push 5` and `pop`, the condition
`top == 5 or stack[0] == 5` on the `pop` doesn't stop, though the Stack pane has a row `top` with 5
at that step. No condition can then read the values on the machine's stack.
