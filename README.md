# backstep

A full-screen debugger for a small stack machine, which runs backward as easily as forward. It shows
the code, stack, call frames, memory and output together. It runs either way to a conditional
breakpoint or a change in a watched cell, and takes you from any value to the instruction that made
it.

    stet build
    tmp/main examples/average.stack

That program should end with 82, and ends with 62. To find out why:

1. Press `r` to run it, and `Tab` to select the 62 on the stack.
2. Press `Enter`. You're now at the `div` that made it, which is about to work out 311 / 5.
3. Press `↓` and `Enter` to follow the 311. The last score to be added was 64, with `i` at 3, so the
   loop ended one score early.

examples/factorial.stack recurses until it faults.

## Keys
The arrow `▶` marks the instruction that runs next. A breakpoint, a watch or a fault shows the
machine just before that instruction acts.

| Key | What it does |
|-|-|
| `→` `←` | Step forward, or back |
| `r` `R` | Run forward, or backward, to a breakpoint or a watch. Any key pauses a long run |
| `s` `e` | Go to the start, or to the end, passing every stop |
| `Tab` `↑` `↓` | Select a pane and a row. The mouse works too |
| `Enter` | Go to the instruction that made the selected value, frame or line of output |
| `u` | Return from there |
| `b` `c` | Set or clear a breakpoint on the selected line of code, or give it a condition |
| `w` | Watch the selected cell of memory, or stop watching it |
| `?` `q` | Help, quit |

A condition looks like `i == 3 and scores[i] > top`. It can use numbers, the function's locals,
cells, `top`, `stack[1]` (the value below the top), `height` (of the stack), `depth` (the number of
frames) and `step`, with `+ - * / %`, `== != < <= > >=`, `and`, `or`, `not` and parentheses.

## The machine
A program has one instruction on each line, and starts at `func main`.

    cell total                ; one cell, which starts at 0
    array sides[2] = 3 4      ; cells that take an index

    func main
        push 1
        load sides[]          ; replaces the index 1 with 4
        call square
        dup
        store total
        print "squared:"
    end

    func square n             ; a call moves its arguments from the stack to locals
        local answer          ; a local that starts unset
        load n
        dup
        mul
        store answer
        load answer           ; what a function leaves on the stack is its result
    end

| Instruction | Stack before → after | |
|-|-|-|
| `push N`, `pop` | → N, and a → | |
| `dup`, `swap`, `over` | a → a a, a b → b a, and a b → a b a | |
| `add` `sub` `mul` `div` `mod` | a b → c | On signed 64-bit numbers. `div` rounds toward 0 |
| `eq` `ne` `lt` `le` `gt` `ge` | a b → 1 or 0 | |
| `load X`, `store X` | → a, and a → | X is a local or a cell |
| `load X[]`, `store X[]` | index → a, and index a → | X is an array, whose first index is 0 |
| `jump L` | | To the label `L:` in the same function |
| `jz L`, `jnz L` | a → | Jumps if a is zero, or if it isn't |
| `call F` | arguments → | The last argument is on top |
| `ret`, `end` | | Returns. Returning from the first frame finishes the program, as `halt` does anywhere |
| `print`, `print "text"` | a → | Prints a line with the number |
| `say "text"` | | Prints a line of text |

These are faults: dividing by zero, an answer that doesn't fit, an index outside its array, loading
an unset local, and taking a value that the running function didn't put on the stack. So is going
past 1,024 values on the stack, 256 frames or 10,000 lines of output. Memory has up to 256 cells,
and a function up to 256 locals, counting its parameters.

## What's proved
For every program, provided that the debugger itself doesn't panic:
- However you come to a step, the whole machine is exactly as it was on going straight there.
- A run goes to the nearest stop in its direction and passes none, and both directions have the same
  stops. Those include each arrival at a plain breakpoint, and each step that changes a watched
  cell's number. Working out a condition is only tested.
- A fault changes nothing.
- Every value on the stack, in a local, in memory or in the output knows the step and instruction
  that made it, or else a cell that was declared with its number. Finding the selected value and
  jumping there is only tested.
- Each arithmetic operation or comparison gives the exact answer, and faults only if that doesn't
  exist or doesn't fit. Giving it the right operands is only tested.

These are only tested: the assembler, what each instruction does, the screen and its keys, joining
and pausing the slices of a long run, the machine's limits, and that a long run needs little memory.
That a replayed step runs again, and that the assembled program's addresses and names are in range,
are checked at run time.
