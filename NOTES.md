# Notes

## Rules that must always hold
1. All four machines give the answers that my calculation has, every item included, even when the arithmetic wraps.
2. A value is never overwritten while my calculation still needs it, however few registers a machine has.
3. Every figure comes from executing the encoded bytes, and those bytes mean what the listing says.
4. The trace marks each place where a machine needed a temporary value, and no other.
5. A calculation that's mistaken or too large gets a message, and never a crash or a wrong figure.
6. Assigning an item changes that item and nothing else, and no machine ever reaches outside a list.
7. A swap exchanges the two places that it names when it starts, and changes nothing else.

## Other rules
### How a calculation is written
- A name is ASCII letters, digits and `_`, doesn't start with a digit, and isn't `given` or `repeat`, though it may be `as`. A statement that starts with `swap` is an assignment if `=` or `[` comes next, and otherwise a swap.
- A line, and any comment on it, ends at LF, CR, CR LF or one of Unicode's other line breaks: VT, FF, NEL, U+2028 and U+2029.
- An expression or a swap stays on one line, and a loop's `{` goes on the line of its `repeat`. A list's numbers may have line breaks and comments after a comma between them, and nowhere else.
- `given` takes only numbers and lists of them, only for new names, and can't be inside a loop. A list's size is a number too.
- These are refused with their line and column, even in a skipped loop:
  - a number that doesn't fit in 32 bits
  - a variable that's read or swapped when no earlier statement gives it a value
  - an empty list, a list that doesn't fit, a list's name without an index, and an index on anything but a list
  - assigning or swapping a loop's `as` variable inside that loop, even by an inner `as`
  - a swap that hasn't just two places with a comma between them, or has a place in parentheses

### What it means
- A variable that has only been given a value in a skipped loop is 0.
- A remainder has the sign of the number that's divided, and an index wraps like any other value.
- In `v[e] = f`, both e and f are worked out before anything changes.
- `repeat n as i` works out n and then sets i to 0, even if the loop is skipped.
- A division by zero, or an index outside its list, is reported with its line, and no results are printed. If one statement has several such faults, any one is reported. The machines aren't charged for looking for them.

### Sizes
- Each machine has room for 32,768 variables. Each item of a list takes one variable's room, and so does the counter for each depth of loop. If a calculation doesn't fit one machine, nothing is reported for the others either.
- Parentheses, indexes and minus signs may be nested 4,095 deep. Loops may be nested until their code doesn't fit, which is before 3,000 deep.
- There's no limit on a run's length. Nothing is printed, not even a trace, until all four machines have finished.

### The machines' code
- A loop with an `as` variable still has its own counter.
- A swap reads each of its places once and assigns it once, even if they're the same place.
- A swap's places needn't be assigned in the order that they're written. A variable goes before an item, unless it's that item's index. Of two items, the load-store machine starts with the one whose index takes more to compute, or else whose index it won't load twice.
- In choosing the index to load twice, a number from -128 to 127 costs 3 bytes, any other number 6 and a variable 8. In a tie, it's the one that's written second.

### What's printed
- After a list's first 10 items, the table has a line such as `... 1990 more`, with no commas.
- The listing and the trace show the addition to a loop's `as` variable under a heading of its own.
- A trace repeats its column titles every 200 statements.
- If the value that a swap holds was in a register already, so that its load is left out, the trace's `+` goes on its store. Only the trace of a calculation with a swap has "or moved" at the end of its legend.
