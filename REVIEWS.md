# Reviews

## 2027-01-06, at a8bf155
Two small bugs. Neither loses anything or changes what the machine computes.

### What I tried
All of it was on the built program, in a real terminal.

- 5,795 random keys and clicks on 60 generated programs, against a model written from README.md.
  They covered every move, plain breakpoints and watches, with nested calls but no loops. The step,
  the arrow, the stack and the selected number always agreed.
- 22 conditions: precedence, signs, overflow, 1,000 bytes of nesting, and names like the keywords.
- Source that's empty, cut short, nested, doubled, not UTF-8 or replaced while open, or that has
  CR LF, a byte-order mark, escape codes or wide characters. Also 100,000 functions, a line of 1 MB,
  and a full stack, frames and output. Each ran, faulted or was refused as it should.
- Keys sent in one burst, keys under the help, the wheel, and screens from 1 by 1 to 300 by 80.
- A nearly full machine, over 134,000,000 steps. `e`, `r`, `R`, `f`, `F` and `u` each paused within
  0.2 s, and it took under 400 MB.

### Bug 1: a long Enter goes on after the mouse selects a value in another pane

    cell c = 5
    func main
        call wait
        push 7
        call wait
        call wait
        call wait
        call wait
    end
    func wait
        push 16000000
    again:
        push 1
        sub
        dup
        jnz again
        pop
    end

- **Input.** Press `e`, and wait for step 320,000,021. Press `Tab` and Enter, on the 7. In the half
  second that it says "Going back", click on `c` in Memory.
- **Right answer.** It stays at step 320,000,021, with `c` selected. NOTES.md says "Selecting another
  value by mouse gives up an `Enter` too."
- **What it did.** It selected `c`, and said "5 was declared on line 1. Enter goes there." Then it
  jumped to step 64,000,004 anyway, and said "This instruction makes 7." The same click does give up
  an `F`. With a second cell declared, a click on that one does give up the Enter.

### Bug 2: a condition misreads a cell named `not`, with no warning

    cell not = 5
    func main
        push 1
        pop
    end

- **Input.** Give the `pop` the condition `not - 1 == 0`, and press `r`.
- **Right answer.** README.md says that a condition can use cells, and 5 - 1 isn't 0, so the program
  finishes at step 2, as it does if the cell is named `nut`. Refusing the name or the condition
  would do too.
- **What it did.** It accepted both, and stopped at step 1 with "Breakpoint." Few would choose that
  name.

### For the owner to decide
1. **Should `n` and `N` stop inside the call?** This is the open question in NOTES.md. On the average
   example, watch `total` and press `n` three times. It arrives at steps 1, 8 and 9, where without
   the watch it arrives at 1, 65 and 66. The call is forgotten at the stop, and no key runs just the
   rest of it.
2. **Should a row that's taller than its pane scroll?** At 80 by 24, run `push 777` and a `print`
   whose text is `word` 32 times and then `is`. Output shows the first eight lines, with no 777 and
   no `…`, and `↓`, End, Page Down and the wheel show no more. Selecting the row gives its number
   below the panes, but the end of so long a `say` can't be read on that screen.
