# Notes

## Rules that must always hold
1. When I go back to a step, every cell, stack value, frame and line of output is exactly what it
   was the first time.
2. A breakpoint or a watch stops at the same moments whichever way I run, and a run never passes one.
3. A fault halts before the offending instruction changes anything.
4. Selecting a value takes me to the very instruction, on the very step, that made it.
5. The machine never gives a wrong number: arithmetic is exact, or it faults.
6. No program can hang the debugger or use up my computer's memory, however many jumps I make,
   whatever values I follow and whatever conditions I set.
7. `u` brings me back to exactly where I pressed Enter, `F` or `f` or, if I pause it, changes
   nothing.
8. `F` and `f` keep to this very value, and never take an equal number for it. Pressed again and
   again, `F` visits every step that carried it here, and no other, and then arrives where Enter
   would have. `f` never passes a step that touches it.
9. `n` never goes beyond the return of this very call, nor `N` beyond its start. Neither takes
   another call of the same function for it, however deep the recursion.
10. A name in a condition means what I declared, if I declared it, and a word with `$` always means
    the debugger's own.
11. Once I've selected another value, no Enter, `F` or `f` that I pressed before moves me.
12. No pane breaks a number or an index without a mark. From 80 by 24 up, the selected row shows its
    whole number.

## Other rules
These are the rules that neither SPEC.md nor README.md gives.

### Programs
- A program with a mistake isn't opened. One mistake is printed with its line, and the exit code
  is 1. It's a mistake for a function to have too many locals, for a local to have a cell's name, or
  for a jump to name another function's label.
- The number of steps has no limit.

### Running and pausing
- A run never stops at the moment that it starts from, so `r`, `R`, `n` or `N` at a stop moves on.
- An `N` that arrives at step 0 doesn't say that it's the start. As with `←`, the next one does.
- A key pauses a run within about a quarter of a second, whatever conditions are set. The key that
  pauses a move does nothing else, even if it's `q` or Ctrl-C.
- Going back replays from a checkpoint, and old checkpoints are sparse. So after a very long run, a
  move far back can take about an eighth of the time that those steps took to run. A `←` that's
  paused hasn't happened.

### Breakpoints and conditions
- `b` or `c` on a line with no instruction acts on the next instruction below it.
- A blank condition always stops.
- When a condition has no answer, as when it reads an unset local, the stop says why. If it reads
  past the machine's stack, and the program has taken `stack`, the reason says `$stack`.
- The dialog doesn't list `not` where the program has taken it. A name `and` or `or` means the
  program's own wherever a value belongs, and the word is still an operator between two values.

### Jumps
- A value is made by `push` or by arithmetic. Copying it or moving it doesn't make it.
- An instruction that faults touches no value, and nor does the one that finishes the program. So
  `f` on a local of the first frame doesn't say that it ends there, but that nothing else touches
  it. Nothing touches a line of output either.
- `F` and `f` write `stack[1]` for the machine's stack in any program, even one that has its own
  `stack`. The `$` belongs to conditions.
- A long Enter, `F` or `f` is given up when the mouse selects another row, in any of the four panes.
  A click on the code, on an empty pane or on the value itself lets it go on.
- `u` gives the focus back to the pane that the jump was made from. A long `u` says that it's under
  way, and the mouse doesn't pause it.

### The screen
- An index that doesn't fit after its name goes whole on the next line. A number or an index that's
  wider than the pane has each break marked with `…`, and so does the line number in a frame's
  heading. Digits in a name or a quoted text are just text.
- A row in Frames that's cut to fit its pane keeps its `← line 5` or its `(unset)`.
- The two lines below the panes don't wrap, and end in `…` if they don't fit.
