# Notes

## Open questions
- Should `F` and `f` write `$stack[1]` where the program has its own `stack`? They say "7 is about
  to be moved from stack[1] to the top" of the machine's stack in any program, since `$` was only
  asked for in conditions.

## Rules that must always hold
1. When I go back to a step, every cell, stack value, frame and line of output is exactly what it
   was the first time.
2. A breakpoint or a watch stops at the same moments whichever way I run, and a run never passes one.
3. A fault halts before the offending instruction changes anything.
4. Selecting a value takes me to the very instruction, on the very step, that made it.
5. The machine never gives a wrong number: arithmetic is exact, or it faults.
6. No program can hang the debugger or use up my computer's memory, however many jumps I make and
   whatever conditions I set.
7. `u` brings me back to exactly where I pressed Enter, `F` or `f` or, if I pause it, changes
   nothing.
8. Pressed again and again, `F` visits every step that carried this very value here, and no other,
   and then arrives where Enter would have.
9. `f` never passes a step that touches the value. Neither key takes an equal number for it.
10. Following a value can't hang the debugger or use up my memory.
11. `n` never goes beyond the return of this very call, nor `N` beyond its start. Neither takes
    another call of the same function for it, however deep the recursion.
12. A name in a condition means what I declared, if I declared it, and a word with `$` always means
    the debugger's own.
13. Once I've selected another value, no Enter, `F` or `f` that I pressed before moves me.
14. No pane breaks a number or an index without a mark. From 80 by 24 up, the selected row shows its
    whole number.

## Other rules
- The machine has 256 cells, a stack of 1,024 values, 256 call frames and paper for 10,000 lines of
  output, so a runaway recursion or printing loop ends in a fault that can be examined. A function
  with more than 256 locals is refused. The number of steps has no limit.
- Copying a value doesn't make it. A value is made by `push` or by arithmetic, and `load`, `store`,
  `dup`, `swap`, `over`, `call` and `print` only carry it.
- An instruction that faults touches no value, and nor does the one that finishes the program. So
  `f` on a local of the first frame doesn't say that it ends there, but that nothing else touches
  it.
- Nothing touches a line of output, so `f` on a printed number goes to the program's last moment, or
  goes on until it's paused.
- A long Enter, `F` or `f` is given up when the mouse selects another row, in any of the four panes.
  A click on the code, on an empty pane or on the value itself lets it go on.
- A watch stops before the change, with the arrow on the `store`, so that it's the same moment in
  both directions.
- A run never stops at the moment that it starts from, so `r`, `R`, `n` or `N` at a stop moves on.
- `n` and `N` stop at a breakpoint or a watch inside the call, and then forget the call, as they do
  when they're paused.
- An `N` that arrives at step 0 doesn't say that it's the start. As with `←`, the next one does.
- A condition that has no answer, such as one that reads an unset local, stops the run and says why.
  If it reads past the machine's stack, and the program has taken `stack`, the reason says `$stack`.
- The dialog doesn't list `not` where the program has taken it. A name `and` or `or` means the
  program's own wherever a value belongs, and the word is still an operator between two values.
- A condition has at most 1,000 bytes, which bounds its nesting, and a blank one always stops.
- Storing the number that a cell already holds isn't a change. Locals can't be watched.
- `b` or `c` on a line with no instruction acts on the next instruction below it.
- `Enter` on a value that was declared, and never made, goes to step 0 and selects the declaration.
- Going back replays from a checkpoint, and old checkpoints are sparse. So after a very long run, a
  move far back can take about an eighth of the time that those steps took to run. Any key pauses
  it, and a paused `←` or `Enter` hasn't happened.
- `u` remembers every jump, and returns to the moment, pane and row of the latest one that it hasn't
  undone, whether that's ahead or behind. It passes every breakpoint and watch, and leaves them set.
  A long `u` says that it's under way. The mouse doesn't pause it.
- A key pauses a run within about a quarter of a second, whatever conditions are set.
- The key that pauses a move does nothing else, even if it's `q` or Ctrl-C.
- A row that's too wide for its pane wraps. An index that doesn't fit after its name goes whole on
  the next line. A number or an index that's wider than the pane has each break marked with `…`, and
  so does the line number in a frame's heading. Digits in a name or a quoted text are just text.
- A row in Frames that's cut to fit its pane keeps its `← line 5` or its `(unset)`.
- The two lines below the panes don't wrap, and end in `…` if they don't fit.
- A program with a mistake isn't opened. One mistake is printed with its line, and the
  exit code is 1. A local can't have a cell's name, and a label belongs to its function.
