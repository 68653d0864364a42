# Notes

## Open questions
1. Should a swap start with a variable that has just been stored? With `-r 2`, after `given v[2], i = 0; j = 1`, `swap v[i], v[j]` costs the load-store machine 84 bytes and `swap v[j], v[i]` costs 76, since j's load is left out only if it comes first. Two variables cost the same to load, so for now they stay in the order that they're written, as in `swap a, b`.
2. Should a swap give up its savings when the code wouldn't fit? Loading an index twice can lengthen the code. So with `-r 4`, `s = s + 1` and 2,800 of `swap v[0], v[1]` are refused, though they'd fit if s had no register. For now the rules for swaps hold at any size.

## Rules that must always hold
1. All four machines give the answers that my calculation has, every item included, even when the arithmetic wraps.
2. A value is never overwritten while my calculation still needs it, however few registers a machine has.
3. Every figure comes from executing the encoded bytes, and those bytes mean what the listing says.
4. The trace marks each place where a machine needed a temporary value, and no other.
5. A calculation that's mistaken or too large gets a message, and never a crash or a wrong figure.
6. Assigning an item changes that item and nothing else, and no machine ever reaches outside a list.
7. A swap exchanges the two places that it names when it starts, and changes nothing else.

## Other rules
- Values are 32 bits and addresses are 16. So each machine has room for 65,536 bytes of code and 32,768 variables, and a calculation that doesn't fit is refused. Each item of a list takes one variable's room.
- Fewer than two registers are refused, and two are enough for any calculation.
- Dividing by zero, or an index outside its list, is refused when it's reached, with the line, and no results are printed. If one statement has several such faults, any one is reported. The machines aren't charged for these checks.
- The load-store machine guesses ten passes for every loop when it chooses its registers, whatever the count.
- Loads are plain. The compilers leave out only those that README.md names, though others could be avoided.
- There's no limit on a run's length, and nothing is printed until it ends.
- A variable can't be read above the line that first gives it a value. If that line is in a loop that's skipped, the variable is 0.
- `given` takes only numbers and lists of them, only for new names, and can't be inside a loop. A list's size is a number too. Its numbers may have line breaks and comments after a comma between them, and nowhere else.
- These are refused with their line and column, even in a skipped loop: an empty list, a list that doesn't fit, a list's name without an index, an index on anything but a list, and assigning a loop's `as` variable inside that loop, even by an inner `as`.
- In `v[e] = f`, both e and f are worked out before anything changes. An index wraps like any other value.
- In a swap, each index is worked out once, before anything changes. So `swap i, v[i]` and `swap v[i], i` do the same, and both use the old i.
- A statement that starts with `swap` is an assignment if `=` or `[` comes next, and otherwise a swap. A swap stays on one line.
- A swap is refused with its line and column, even in a skipped loop, unless it has just two places with a comma between them. A place is an item, or a variable that already has a value and isn't the `as` variable of a loop that the swap is in. It can't be in parentheses.
- A swap reads each of its places once and assigns it once, even if they're the same place. To swap two variables, the stack and load-store machines store no temporary.
- The value that a swap holds while its place is overwritten is a temporary, and so is an index that it computes. The trace marks them. If the value was in a register already, so that its load is left out, the `+` goes on its store. Only the trace of a calculation with a swap has "or moved" at the end of its legend.
- A swap's places needn't be assigned in the order that they're written. A variable goes before an item, unless it's that item's index, and the load-store machine starts with the item whose index takes more to compute, or else whose index it won't load twice.
- `repeat n as i` works out n, then sets i to 0, even if the loop is skipped, and adds 1 after each pass. The loop still has its counter, and the listing and the trace show the addition under a heading of its own.
- Items stay in memory. Each one that a statement reads or assigns is charged 4 bytes, every time, and so is an index that's read from memory or stored there. Lengthening a list doesn't lengthen the code.
- A computed index that has to wait is a temporary. Reading an item counts as computing it, so in `a[i] * b[i]` the trace marks `a[i]` where it waits in a register or on the stack.
- The table shows a list's first 10 items, and then a line such as `... 1990 more`, with no commas. `--answers` shows them all.
- A name is ASCII letters, digits and `_`, doesn't start with a digit, and isn't `given` or `repeat`, though it may be `as` or `swap`. An expression stays on one line, and a loop's `{` goes on the line of its `repeat`.
- A line, and any comment on it, ends at LF, CR, CR LF or one of Unicode's other line breaks: VT, FF, NEL, U+2028 and U+2029.
- A number that doesn't fit in 32 bits is refused, and isn't wrapped. A remainder has the sign of the number that's divided.
- Parentheses, indexes and minus signs may be nested 4,095 deep. Loops may be nested until their code doesn't fit, which is before 3,000 deep. Each depth of loop takes one variable's room for its counter.
- If any machine's code doesn't fit, nothing is reported for the others either.
- A trace starts once all four machines have finished and been checked, and repeats its column titles every 200 statements.
- A swap keeps from the load-store machine's variables only the registers that it takes to store no temporary, even if it must then load an index twice. It still uses any that no variable wants.
- Where the load-store machine has to load one of a swap's two indexes twice, it's the one whose load costs less traffic, unless that would store a temporary. A number from -128 to 127 costs 3 bytes, any other number 6 and a variable 8. In a tie, it's the one that's written second.
- The load-store machine always keeps two registers for partial results, so with `--registers 2` all of its variables stay in memory.
