# Reviews

## 2027-01-09, of 77fe73e (with swaps)
**No bug was found.**

### What was tried
- About 18,000 made-up and damaged calculations, against a parser and evaluator written for this review. They had swaps, lists, loops, names such as `swap`, `as` and `r0`, and three kinds of line break. The answers, the refusals and the line of each fault in a run all agreed, and every swap had a mark on each machine.
- test/replay.py with four new seeds, on 6,000 calculations with lists and swaps. Traces of swaps were also read by hand, with 2, 3 and 8 registers.
- The edges of wrapping, numbers and indexes, mistaken swaps, code inside comments, a byte-order mark, UTF-16 and bytes that aren't UTF-8.
- The longest and deepest expressions, indexes, loops and swaps, 32,767 lists, and a million statements. Each was answered or refused within a second. A trace of 600 MB took 5 s.
- Links, pipes, a folder, closed input, a full disk, bad options, and the command's answers as its input.
- README.md's first table and trace, and its bytes for `v[i] = w[i]` and `swap a, b`.

### For the owner to decide
None of these gives a wrong answer, or a figure that the bytes didn't cost.
1. **One swap of two items can take the registers from a busy loop.** With `-r 4`, `given v[2], s = 0; repeat 1000 { s = s + 1 }; swap v[0], v[1]` costs the load-store machine 42,053 bytes of traffic. With `t = v[0]; v[0] = v[1]; v[1] = t` in place of the swap, it costs 10,083. A student could conclude that swapping is dear, when it's the loop that has lost its registers. With `-r 5` the figures are 26,045 and 10,075, and with the default of 8 the gap is gone. Should a swap that's run once keep four registers from the whole run? With `-r 3` it stores no temporary either.
2. **A swap can store a temporary that the machine could do without.** With `-r 2`, `given v = [1, 0], i = 1; swap i, v[i]` takes the load-store machine seven instructions, and the trace shows a `*`. Four would do, with nothing stored: `load r0, i`, `load r1, v[r0]`, `store v[r0], r0`, `store i, r1`. README.md describes this store, but a student may take it for a limit of the machine.

The guess of ten passes for every loop, and the lack of a limit on a run's length, still behave as NOTES.md says. They were put to the owner before, and are settled.
