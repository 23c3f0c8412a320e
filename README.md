# backstep

backstep is a full-screen debugger for a small invented stack machine, and it runs backward as
easily as forward. It's for a learner whose program ends with the wrong number, and who wants to
know where that number came from.

It shows the code, stack, call frames, memory and output together. It runs either way to a
conditional breakpoint or a change in a watched cell, and takes you from any value to the
instruction that made it. It also follows a value from move to move, both ways.

What each instruction does, where a run stops and where each move arrives are proved. Reading a
program or a condition, handling the keys and drawing the screen are only tested. The last two
sections say just where that line falls.

## Finding a bug
Build the debugger, and open one of the examples in a terminal:

    stet build
    tmp/main examples/average.stack

That program should end with 82, and ends with 62. To find out why:

1. Press `r` to run it, and `Tab` to select the 62 on the stack.
2. Press `Enter`. You're now at the `div` that made it, which is about to work out 311 / 5.
3. Press `↓` and `Enter` to follow the 311. The last score to be added was 64, with `i` at 3, so the
   loop ended one score early.
4. Press `q` to quit.

The other example, examples/factorial.stack, recurses until it faults.

## The machine
The machine has a stack of numbers, a frame of locals for each call, some cells of memory and an
output. A program for it is a text file with one instruction on each line, and starts at
`func main`. This one prints `squared: 16`.

    cell total                ; one cell, which starts at 0
    array sides[2] = 3 4      ; cells that take an index

    func main
        push 1
        load sides[]          ; replaces the index 1 with 4
        call square
        dup
        store total
        print "squared:"
    end

    func square n             ; a call moves its arguments from the stack to locals
        local answer          ; a local that starts unset
        load n
        dup
        mul
        store answer
        load answer           ; what a function leaves on the stack is its result
    end

| Instruction | Stack before → after | Notes |
|-|-|-|
| `push N`, `pop` | → N, and a → | |
| `dup`, `swap`, `over` | a → a a, a b → b a, and a b → a b a | |
| `add` `sub` `mul` `div` `mod` | a b → c | On signed 64-bit numbers. `div` rounds toward 0 |
| `eq` `ne` `lt` `le` `gt` `ge` | a b → 1 or 0 | |
| `load X`, `store X` | → a, and a → | X is a local or a cell |
| `load X[]`, `store X[]` | index → a, and index a → | X is an array, whose first index is 0 |
| `jump L` | | To the label `L:` in the same function |
| `jz L`, `jnz L` | a → | Jumps if a is zero, or if it isn't |
| `call F` | arguments → | The last argument is on top |
| `ret`, `end` | | Returns. Returning from the first frame finishes the program, as `halt` does anywhere |
| `print`, `print "text"` | a → | Prints a line with the number |
| `say "text"` | | Prints a line of text |

A fault halts the program before the instruction changes anything. These are faults: dividing by
zero, an answer that doesn't fit, an index outside its array, loading an unset local, and taking a
value that the running function didn't put on the stack. So is going past 1,024 values on the stack,
256 frames or 10,000 lines of output. Memory has up to 256 cells, and a function up to 256 locals,
counting its parameters.

## Keys
The arrow `▶` marks the instruction that runs next. A breakpoint, a watch or a fault shows the
machine just before that instruction acts.

| Key | What it does |
|-|-|
| `→` `←` | Step forward, or back |
| `n` `N` | Run over the call at the arrow, or back over the one that has just returned. Otherwise step |
| `r` `R` | Run forward, or backward, to a breakpoint or a watch. Any key pauses a long move |
| `s` `e` | Go to the start, or to the end, passing every stop |
| `Tab` `↑` `↓` | Select a pane and a row. The mouse works too |
| `Enter` | Go to the instruction that made the selected value, frame or line of output |
| `F` `f` | Follow the selected value back to the step that carried it here, or on to the next that touches it |
| `u` | Return from the latest `Enter`, `F` or `f`. All four pass every stop |
| `b` `c` | Set or clear a breakpoint on the selected line of code, or give it a condition |
| `w` | Watch the selected cell of memory, or stop watching it |
| `?` `q` | Help, quit |

## Conditions
A breakpoint with a condition stops a run only when that is true, or has no answer. A condition may
have up to 1,000 bytes.

A condition looks like `i == 3 and scores[i] > top`. It can use numbers, the function's locals,
cells, `top`, `stack[1]` (the value below the top), `height` (of the stack), `depth` (the number of
frames) and `step`, with `+ - * / %`, `== != < <= > >=`, `and`, `or`, `not` and parentheses.

The program's names come first: if a cell, an array or a local of that line's function is named
`top`, then `top` means that. `$top`, `$stack[1]`, `$height`, `$depth` and `$step` always mean the
debugger's own, in any program, and the dialog lists a word with its `$` where the program has taken
it. Any other use of `$` is refused. Where a cell, an array or a local of that function is named
`not`, the word always means that, and is no longer an operator: write `x == 0` for `not x`. The
names of functions and labels change nothing.

## Running over a call
With the arrow on a `call`, `n` runs until that very call has returned, or the program finishes or
faults. If the latest step was a return, `N` runs back to the `call` that opened it, with its
arguments on the stack. Anywhere else they do what `→` and `←` do. They go by the arrow, whatever is
selected, and leave the focus where it is.

Both are runs, like `r` and `R`. They stop at a breakpoint or a watch inside the call, any key
pauses them where they've got to, and `u` doesn't undo them. The next press starts afresh.

## Following a value
A value is at a position on the stack, in a local of one call, in a cell or on a line of output.

- `load`, `dup` and `over` **copy** it, and the original stays where it is.
- `store`, `print`, `call` and `swap` **move** the values that they take.
- Arithmetic, comparisons, `pop`, `jz` and `jnz` **end** the values that they take. An index ends
  when it's used, a value ends when `store` overwrites it, and a call's locals end when it returns.

`F` goes to just before the step that copied or moved the selected value to where it is, and selects
it where that step takes it from. So pressing it again and again finds the `store` that put a right
number in the wrong place. On a value that was made or declared where it is, or on a row with no
value, it does what `Enter` does.

`f` goes to just before the next step that copies, moves or ends the value, or else to the program's
last moment. If the instruction at the arrow moves the value, `f` follows it on. If that copies it,
`f` keeps to the original, and if that ends it, `f` stays.

Any key pauses a long Enter, `F` or `f`, and then it hasn't happened. Selecting another value by
mouse gives it up in the same way.

## Long rows
A row that's too wide for its pane wraps. One that's then taller than its pane doesn't scroll, and
is shortened to fit: its text or name is cut and ends in `…`, and its index and its number are shown
whole. That holds in Frames, Memory and Output, on any screen of at least 80 by 24. A row that fits
is never cut, so a larger screen shows more of it.

## Time and memory
`n` and `N` are as fast as `r` and `R`, and `F` and `f` search about as fast as the program runs.
`F` searches the latest steps first, so it's quick when the value moved recently.

A condition slows a run each time that it's worked out, but it doesn't hold up the keys. `R` can
take a few times as long as `r` where a long condition is met in bursts.

Every jump with Enter, `F` or `f` is remembered until `u` undoes it, and costs a few dozen bytes,
however long the run and however full the machine. `u` runs the program to that moment again, so it
can take as long as running there from the start with no stops. If you pause it, it hasn't happened.

As a rough guide, a run takes tens of millions of steps a second, and the slowest pause that was
measured took 0.3 s. A small program needs 3 MB of memory, and the fullest machine took
about 600 MB after some long moves.

## What's proved
These hold for every program that the assembler accepts. The next section says where they stop.

- **Going back.** However you come to a step, the whole machine is exactly as it was on going
  straight there.
- **Instructions.** Each does just what the table above says, to just those operands, and arithmetic
  is exact. It faults only in the cases listed, always does so then, and gives the right reason.
  A fault changes nothing. src/meaning.stet is the table as the proofs read it.
- **Stops.** A stop is an arrival at a breakpoint whose condition is absent, true or has no answer,
  or a step that's about to change a watched cell's number. Conditions are worked out exactly. Both
  directions have the same stops, and no move in time changes them. However long an `r` or `R` runs,
  it passes none. Unless you pause it, it ends only at a stop, the start, the end or a fault.
- **`n` and `N`.** On a `call`, `n` never goes beyond the return of that very call. After a return,
  `N` never goes back beyond the `call` that opened it. Unless you pause them, they end only there,
  or at a stop, the end or a fault. Neither passes a stop or changes what `u` will undo. Anywhere
  else, they go to the same step as `→` and `←`.
- **Enter.** It arrives just before the very step that made the selected value, opened the selected
  frame or printed the selected `say`. For a number that was declared, it goes to step 0 and selects
  the declaration. A row's number is that of the value that Enter traces from it.
- **`F`.** It arrives just before the latest step that copied or moved this very value to where it
  is, and selects it where that step takes it from. If no step did, it arrives where Enter does, and
  pressed again and again it always ends there. A step copies, moves and ends just the values that
  "Following a value" says.
- **`f`.** It arrives, with the same value selected, just before the first later step that touches
  it, or else at the last moment. It stays only if there's no value, the value is about to end, or
  the program has finished or faulted.
- **`u`.** Whatever you do after an Enter, `F` or `f`, `u` returns to the moment and the row of the
  latest one that it hasn't yet undone. Until it arrives, none of these four keys has changed the
  machine, the selection or what `u` will undo.
- **Limits.** The machine never has more than 1,024 stack values, 256 frames of 256 locals, 256 cells
  or 10,000 lines of output. A run of any length keeps at most 456 checkpoints, which are copies of
  the machine. A move that's under way may hold further sets of them. Each has that limit, but how
  many sets there are isn't proved. What's kept for each jump has a fixed size.
- **Waiting.** A long move is done in slices. However long the program has run, a slice runs at most
  600,000 instructions, counting those that it replays to go back. Whatever conditions are set, it
  works out at most 1,002,000 of their terms and operators. Left alone, `←`, Enter, `F` and `u`
  always arrive. Each slice of `f` gets further, but in a program that never ends, `f` may go on
  until it's paused. That a long `r`, `R`, `e`, `n` or `N` does arrive is only tested.
- **Crashes.** The assembler can't crash on any text, and every address and name that it gives out
  is in range. Stepping, running, `n`, `N`, Enter, `F`, `f` and `u` can't crash either, with two
  exceptions. A step count past 2^56, which is decades of running, is checked at run time. That a
  condition is too short to overflow the debugger's own stack is only tested. The proofs suppose
  that memory doesn't run out.

## What's only tested
The proofs end at the methods in src/app.stet, and leave out what follows. To check both the proofs
and the tests, run `stet prove --thorough` and then `stet test --thorough --scripts`.

- **Reading a program or a condition.** Tests check that the file is read and that correct programs
  are accepted. They check that each instruction, declaration and condition means what its text
  says, including whose name a word in a condition is, and that line numbers are right.
- **Keys and the mouse.** Tests check which key does what, and that a long move goes on until a key
  pauses it. They check which pane has the focus, and that the debugger notices what the mouse
  selects, which gives up a long jump. They also check that a breakpoint or a watch goes on the line
  or cell that you selected.
- **The screen.** All that's drawn or put into words is only tested, including the name beside each
  number, and where a row is broken or cut.
- **Other crashes.** Drawing, reading a condition, and setting a breakpoint or a watch aren't proved
  to be free of crashes. Their indexes are checked at run time.
- **Bytes and seconds.** The proofs count values and steps, not memory or time.
