# Reviews

## 2027-01-09, of 77fe73e (with swaps)
**No bug was found.**

### What was tried
- About 18,000 made-up and damaged calculations, against a parser and evaluator written for this review. They had swaps, lists, loops, names such as `swap`, `as` and `r0`, and three kinds of line break. The answers, the refusals and the line of each fault in a run all agreed, and every swap had a mark on each machine.
- test/replay.py with four new seeds, on 6,000 calculations with lists and swaps. Traces of swaps were also read by hand, with 2, 3 and 8 registers.
- The edges of wrapping, numbers and indexes, mistaken swaps, code inside comments, a byte-order mark, UTF-16 and bytes that aren't UTF-8.
- The longest and deepest expressions, indexes, loops and swaps, 32,767 lists, and a million statements. Each was answered or refused within a second. A trace of 600 MB took 5 s.
- Links, pipes, a folder, closed input, a full disk, bad options, and the command's answers as its input.
- README.md's first table and trace, and its bytes for `v[i] = w[i]` and `swap a, b`.

### For the owner to decide
None of these gives a wrong answer, or a figure that the bytes didn't cost.
1. **One swap of two items can take the registers from a busy loop.** With `-r 4`, `given v[2], s = 0; repeat 1000 { s = s + 1 }; swap v[0], v[1]` costs the load-store machine 42,053 bytes of traffic. With `t = v[0]; v[0] = v[1]; v[1] = t` in place of the swap, it costs 10,083. A student could conclude that swapping is dear, when it's the loop that has lost its registers. With `-r 5` the figures are 26,045 and 10,075, and with the default of 8 the gap is gone. Should a swap that's run once keep four registers from the whole run? With `-r 3` it stores no temporary either.
2. **A swap can store a temporary that the machine could do without.** With `-r 2`, `given v = [1, 0], i = 1; swap i, v[i]` takes the load-store machine seven instructions, and the trace shows a `*`. Four would do, with nothing stored: `load r0, i`, `load r1, v[r0]`, `store v[r0], r0`, `store i, r1`. README.md describes this store, but a student may take it for a limit of the machine.

The guess of ten passes for every loop, and the lack of a limit on a run's length, still behave as NOTES.md says. They were put to the owner before, and are settled.

## 2027-01-09, of 39439ec (a second review of the same code)
**No bug was found.** This review looked where the one above didn't.

### What was tried
- That an older calculation prints exactly what it did. Builds from before swaps (6a4bb4a) and before lists (6ef44dd) were each given 4,000 calculations with `--code --trace`. Every byte matched today's.
- 20,000 short calculations that keep reusing a few names, such as `a = a`, a swap straight after a store, `swap i, z[z[i]]` and empty loops. Every figure, answer, item and mark matched test/replay.py's emulators, so none of them was overcharged. Writing a swap's places the other way round never changed the temporaries stored.
- 4,000 more, each with seven numbers of registers. More registers never stored more temporaries, and the trace's columns lined up. The accumulator and load-store machines never loaded a variable straight after its store, except where a jump lands.
- Twelve classroom programs, such as a matrix product, a transpose and a histogram, with 2 to 16 registers.
- The longest loop, `repeat 2147483647 as i {}`. Its figures pass 2^32 without wrapping, and i ends as 2147483647. It ran 49 billion instructions in 144 s.
- Habits from other languages (`1_000`, `0x10`, `+=`, `//`, `given v[3] = [1, 2, 3]`), indexes that would land in the next list, and columns after tabs, accents and mixed line breaks.
- A terminal as input, slow and non-blocking pipes, Ctrl-C, closed output, a 128 KB stack, odd file names, and 20 ways of writing the options.
- Lines of up to 50 MB, and three million comments. Each was answered or refused within a second.

### For the owner to decide
Each is about the load-store machine's traffic. None gives a wrong answer, or a figure that the bytes didn't cost.
1. **A swap can cost more than the `t` that it replaces, even when it's the loop's whole work.** Take `given m[100], n = 10; repeat n as i { repeat i as j { swap m[i*n+j], m[j*n+i] } }`. With `-r 4` it costs 6,880 bytes, against 6,388 when it's written with `t`. The swap is dearer with 4 to 7 registers, and cheaper with 2, 3, or 8 and more. This belongs with the first question above.
2. **The order of a swap's places can change the figures.** With `-r 3`, after `given v = [5, 6], i = 0`, `swap v[1], v[i]` costs 52 bytes and `swap v[i], v[1]` costs 47. Should they cost the same?
3. **One more register can cost a little more.** `given a = 1; a = a` costs 17 bytes with `-r 2`, and 19 with any more. In 1,500 made-up calculations whose loops ran ten times, the largest rise was 12%.

The owner has since settled these questions, and the first review's. README.md gives the rules for a swap's registers and indexes, and the limits that stay.
