# Notes

## Open questions
SPEC.md is a short brief, so these were decided here. The owner may want them otherwise.
- **How large is a machine?** Values are 32 bits and addresses are 16, as in the usual textbook exercise. So each machine has room for 65,536 bytes of code and 32,768 variables, and a calculation that doesn't fit is refused.
- **How few registers is "however few"?** Two. An addition on the stack or load-store machine needs both of its operands in the processor, so fewer is refused.
- **What does dividing by zero do?** The calculation is refused, with the line, and no figures are printed.
- **Should the load-store machine use a loop's real count to choose its registers?** It guesses ten passes for every loop, so a short nested loop can take the registers from a long one. With `-r 4`, `given s = 0, t = 0; repeat 100000 { s = s + 1 }` costs it 1.0 million bytes of traffic, and 4.2 million if `repeat 2 { repeat 2 { t = t + 1 } }` follows. Using constant counts would mend that case, but then `repeat 100` and `repeat n` could get different registers.
- **How clever should the compilers be about loads?** Some loads could be left out and aren't. After `a = b * b`, `d = c + a` reads a back from memory, and a `given` that has a register is loaded even if it's overwritten before it's read. Leaving them out would lower two machines' figures, and make their code harder to follow.
- **Should a very long calculation be refused?** There's no limit, and nothing is printed until it ends, even with `--trace`. A hundred million passes of one addition take about 6 seconds, and nested loops can ask for years.

## Rules that must always hold
1. All four machines give the answers that my calculation has, even when the arithmetic wraps.
2. A value is never overwritten while my calculation still needs it, however few registers a machine has.
3. Every figure comes from executing the encoded bytes, and those bytes mean what the listing says.
4. The trace marks each place where a machine needed a temporary value, and no other.
5. A calculation that's mistaken or too large gets a message, and never a crash or a wrong figure.

## Other rules
- A variable can't be read above the line that first gives it a value. If that line is in a loop that's skipped, the variable is 0.
- `given` takes only numbers, only for new names, and can't be inside a loop.
- A name is ASCII letters, digits and `_`, doesn't start with a digit, and isn't `given` or `repeat`. An expression stays on one line, and a loop's `{` goes on the line of its `repeat`.
- A line, and any comment on it, ends at LF, CR, CR LF or one of Unicode's other line breaks: VT, FF, NEL, U+2028 and U+2029.
- A number that doesn't fit in 32 bits is refused, and isn't wrapped. A remainder has the sign of the number that's divided.
- Parentheses and minus signs may be nested 4,095 deep. Loops may be nested until their code doesn't fit, which is before 3,000 deep. Each depth of loop takes one variable's room for its counter.
- If any machine's code doesn't fit, nothing is reported for the others either.
- A trace starts once all four machines have finished and been checked, and repeats its column titles every 200 statements.
- The load-store machine always keeps two registers for partial results, so with `--registers 2` all of its variables stay in memory.
