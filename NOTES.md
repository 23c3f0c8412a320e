# Notes

## Open questions
- **How large is the machine?** SPEC.md says only "small". It has 256 cells, a stack of 1,024
  values, 256 call frames and paper for 10,000 lines of output, so a runaway recursion or printing
  loop ends in a fault that can be examined. The number of steps has no limit.
- **Does copying a value make it?** Taken as no. A value is made by `push` or by arithmetic, and
  `load`, `store`, `dup`, `swap`, `over`, `call` and `print` only carry it. To find who stored a
  value in a cell, watch the cell and run backward.
- **Does a watch stop before or after the change?** Before, with the arrow on the `store`, so that
  it's the same moment in both directions.

## Rules that must always hold
1. When I go back to a step, every cell, stack value, frame and line of output is exactly what it
   was the first time.
2. A breakpoint or a watch stops at the same moments whichever way I run, and a run never passes one.
3. A fault halts before the offending instruction changes anything.
4. Selecting a value takes me to the very instruction, on the very step, that made it.
5. The machine never gives a wrong number: arithmetic is exact, or it faults.
6. A program that never ends can't hang the debugger or use up my computer's memory.
