# backstep

A full-screen debugger for a small stack machine, which runs backward as easily as forward. It shows
the code, stack, call frames, memory and output together. It runs either way to a conditional
breakpoint or a change in a watched cell, and takes you from any value to the instruction that made
it. It also follows a value from move to move, both ways.

    stet build
    tmp/main examples/average.stack

That program should end with 82, and ends with 62. To find out why:

1. Press `r` to run it, and `Tab` to select the 62 on the stack.
2. Press `Enter`. You're now at the `div` that made it, which is about to work out 311 / 5.
3. Press `↓` and `Enter` to follow the 311. The last score to be added was 64, with `i` at 3, so the
   loop ended one score early.

examples/factorial.stack recurses until it faults.

## Keys
The arrow `▶` marks the instruction that runs next. A breakpoint, a watch or a fault shows the
machine just before that instruction acts.

| Key | What it does |
|-|-|
| `→` `←` | Step forward, or back |
| `n` `N` | Run over the call at the arrow, or back over the one that has just returned. Otherwise step |
| `r` `R` | Run forward, or backward, to a breakpoint or a watch. Any key pauses a long move |
| `s` `e` | Go to the start, or to the end, passing every stop |
| `Tab` `↑` `↓` | Select a pane and a row. The mouse works too |
| `Enter` | Go to the instruction that made the selected value, frame or line of output |
| `F` `f` | Follow the selected value back to the step that carried it here, or on to the next that touches it |
| `u` | Return from the latest `Enter`, `F` or `f`. All four pass every stop |
| `b` `c` | Set or clear a breakpoint on the selected line of code, or give it a condition |
| `w` | Watch the selected cell of memory, or stop watching it |
| `?` `q` | Help, quit |

A condition looks like `i == 3 and scores[i] > top`. It can use numbers, the function's locals,
cells, `top`, `stack[1]` (the value below the top), `height` (of the stack), `depth` (the number of
frames) and `step`, with `+ - * / %`, `== != < <= > >=`, `and`, `or`, `not` and parentheses.

## Running over a call
With the arrow on a `call`, `n` runs until that very call has returned, or the program finishes or
faults. If the latest step was a return, `N` runs back to the `call` that opened it, with its
arguments on the stack. Anywhere else they do what `→` and `←` do. They go by the arrow, whatever is
selected, and leave the focus where it is.

Both are runs, like `r` and `R`. They stop at a breakpoint or a watch inside the call, any key
pauses them where they've got to, and `u` doesn't undo them. The next press starts afresh.

## Following a value
A value is at a position on the stack, in a local of one call, in a cell or on a line of output.

- `load`, `dup` and `over` **copy** it, and the original stays where it is.
- `store`, `print`, `call` and `swap` **move** the values that they take.
- Arithmetic, comparisons, `pop`, `jz` and `jnz` **end** the values that they take. An index ends
  when it's used, a value ends when `store` overwrites it, and a call's locals end when it returns.

`F` goes to just before the step that copied or moved the selected value to where it is, and selects
it where that step takes it from. So pressing it again and again finds the `store` that put a right
number in the wrong place. On a value that was made or declared where it is, or on a row with no
value, it does what `Enter` does.

`f` goes to just before the next step that copies, moves or ends the value, or else to the program's
last moment. If the instruction at the arrow moves the value, `f` follows it on. If that copies it,
`f` keeps to the original, and if that ends it, `f` stays.

Any key pauses a long `F` or `f`, and then it hasn't happened. Selecting another value by mouse
gives it up.

## Time and memory
Every jump with Enter, `F` or `f` is remembered until `u` undoes it, and costs a few dozen bytes,
however long the run and however full the machine. `u` runs the program to that moment again, so it
can take as long as running there from the start with no stops. If you pause it, it hasn't happened.

`F` and `f` search about as fast as the program runs. Measured by hand, each crossed 30,000,000
steps in 0.6 s. `F` searches the latest steps first, so it's quick when the value moved recently.

`n` and `N` are as fast as `r` and `R`. Measured by hand, they crossed a call of 60,000,000 steps in
1.7 s and 2.9 s, where `r` and `R` took 1.6 s and 2.8 s.

A condition may have 1,000 bytes. It slows a run each time that it's worked out, by some 30
microseconds for the longest, but it doesn't hold up the keys. `R` can take a few times as long as
`r` where a long condition is met in bursts. Measured by hand, a key pauses a run in about 30 ms
with the longest conditions. The slowest pause, with or without them, was about 0.3 s, on the
fullest machine in a loop of calls that each open 256 locals.

Measured by hand, a small program takes 3 MB, and one with 9,000 lines of output takes 51 MB after
ten jumps or forty. The fullest machine took about 360 MB after a minute's run, 470 MB once it
had also made a long `u`, and 590 MB after a long `f`, `F` and `u` in turn.

## The machine
A program has one instruction on each line, and starts at `func main`.

    cell total                ; one cell, which starts at 0
    array sides[2] = 3 4      ; cells that take an index

    func main
        push 1
        load sides[]          ; replaces the index 1 with 4
        call square
        dup
        store total
        print "squared:"
    end

    func square n             ; a call moves its arguments from the stack to locals
        local answer          ; a local that starts unset
        load n
        dup
        mul
        store answer
        load answer           ; what a function leaves on the stack is its result
    end

| Instruction | Stack before → after | |
|-|-|-|
| `push N`, `pop` | → N, and a → | |
| `dup`, `swap`, `over` | a → a a, a b → b a, and a b → a b a | |
| `add` `sub` `mul` `div` `mod` | a b → c | On signed 64-bit numbers. `div` rounds toward 0 |
| `eq` `ne` `lt` `le` `gt` `ge` | a b → 1 or 0 | |
| `load X`, `store X` | → a, and a → | X is a local or a cell |
| `load X[]`, `store X[]` | index → a, and index a → | X is an array, whose first index is 0 |
| `jump L` | | To the label `L:` in the same function |
| `jz L`, `jnz L` | a → | Jumps if a is zero, or if it isn't |
| `call F` | arguments → | The last argument is on top |
| `ret`, `end` | | Returns. Returning from the first frame finishes the program, as `halt` does anywhere |
| `print`, `print "text"` | a → | Prints a line with the number |
| `say "text"` | | Prints a line of text |

These are faults: dividing by zero, an answer that doesn't fit, an index outside its array, loading
an unset local, and taking a value that the running function didn't put on the stack. So is going
past 1,024 values on the stack, 256 frames or 10,000 lines of output. Memory has up to 256 cells,
and a function up to 256 locals, counting its parameters.

## What's proved
These hold for every program that the assembler accepts. Each says where its proof stops.

- **Going back.** However you come to a step, the whole machine is exactly as it was on going
  straight there.
- **Stops.** However long an `r` or `R` runs, it passes no stop. Unless you pause it, it ends only at
  a stop, the start, the end or a fault. Both directions have the same stops, which are exactly
  these: each arrival at a breakpoint whose condition is absent, true or has no answer, and each
  step that's about to change a watched cell's number. No move in time changes them. A condition is
  worked out exactly. Reading its text, and putting a breakpoint or a watch on the line or cell that
  you selected, are only tested.
- **`n` and `N`.** On a `call`, `n` never goes beyond the return of that very call. Unless you pause
  it, it ends only there, with the arrow on the next instruction in the same frame, or at a stop,
  the end or a fault. After a return, `N` never goes beyond the `call` that opened it, and ends only
  there or at a stop. Neither passes a stop or changes the jumps. Anywhere else, they go to the same
  step as `→` and `←`. That a long one does arrive, and that the focus stays, are only tested.
- **Instructions.** Each does just what the table above says, to just those operands, and arithmetic
  is exact. It faults only in the cases listed, always does so then, and gives the right reason.
  A fault changes nothing. src/meaning.stet is the table as the proofs read it. That a line of
  source becomes the instruction that it spells is only tested.
- **Enter and `u`.** Enter arrives just before the very step that made the selected value, opened
  the selected frame or printed the selected `say`. For a number that was declared, it goes to
  step 0 and selects the declaration. Whatever you do next, `u` returns to the moment and the row of
  the latest jump that it hasn't yet undone. Paused, it leaves the machine, the selection and the
  jumps as they were. Each row has the number of the value that it leads to, but its label, and
  giving its pane the focus, are only tested.
- **`F` and `f`.** A step copies, moves and ends just the values that "Following a value" says, and
  they're then where it says. `F` arrives just before the latest step that put a value in the
  selected place. That step carried this very value, which has stayed there since, and it's selected
  where the step takes it from. If no step carried it there, `F` arrives where Enter does, and
  pressed again and again it always ends there. `f` arrives, with the same value selected, just
  before the first later step that touches it, or else at the last moment. It stays only if there's
  no value, the value is about to end or the machine has halted. Each arrival is a jump that `u`
  undoes, and until it arrives, neither key has changed the machine, the selection or the jumps.
  Their replies, the focus, and noticing what the mouse selects are only tested.
- **Limits.** The machine never has more than 1,024 stack values, 256 frames of 256 locals, 256 cells
  or 10,000 lines of output. A run of any length keeps at most 456 checkpoints, which are copies of
  the machine. Moves that are under way work on at most three more sets and one more machine. The
  number of jumps has no limit, and what's kept for each has a fixed size, with no part of the
  machine in it.
- **Waiting.** A long move goes in slices, and can be paused between them. However long the program
  has run, a slice runs at most 600,000 instructions, counting those that it replays to go back.
  Whatever conditions are set, it works out at most 1,002,000 of their terms and operators. Left
  alone, `←`, Enter, `F` and `u` always arrive. Each slice of `f` gets further, but in a program
  that never ends, `f` may go on until it's paused.
- **Panics.** The assembler can't panic on any text, and every address and name that it gives out is
  in range. Stepping, running, `n`, `N`, Enter, `F`, `f` and `u` can't panic either, with two
  exceptions. A step count past 2^56, which is decades of running, is checked at run time. That a
  condition is too short to overflow the debugger's own stack is only tested. The proofs suppose
  that memory doesn't run out.

The proofs end at the methods in src/app.stet. These are only tested: which key calls which method,
that a long move is continued until a key pauses it, all that's drawn or put into words, that the
assembler accepts every correct program, and reading the file. Indexes in that code, and in the code
that reads a condition, are checked at run time. Bytes and seconds aren't proved.
