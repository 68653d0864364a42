# Four Ways to Add
This command is for students who have heard that instruction sets involve tradeoffs, and would like to see one measured. You give it a small calculation. It compiles that for four invented processors, executes the bytes, and prints what each design cost.

The four machines differ in where they keep the values that they're working on. Each link leads to that machine's instructions and their encoding.

| Machine | Working values are in | `a = b + c` | Bytes |
|-|-|-|-|
| [accumulator](src/accumulator/machine.stet) | one register | `load b`, `add c`, `store a` | 9 |
| [stack](src/stack/machine.stet) | a stack of registers | `push b`, `push c`, `add`, `pop a` | 10 |
| [memory-memory](src/memory/machine.stet) | memory | `add a, b, c` | 7 |
| [load-store](src/load_store/machine.stet) | numbered registers | `load r0, b`, `load r1, c`, `add r0, r0, r1`, `store a, r0` | 15 |

## A first run
Build the command, and give it a calculation. If you name no file, it reads standard input.

    stet build -o tmp/four-ways
    tmp/four-ways examples/squares.txt

That file holds this calculation:

```
# The sum of the first n squares. A loop is where registers pay for themselves.
given n = 100
i = 0
sum = 0
repeat n {
  i = i + 1
  sum = sum + i * i
}
```

The command prints a column for each machine:

```
                    accumulator   stack  memory-memory  load-store
code bytes                   48      61             50          39
instructions run          1,008   1,609            505         507
bytes fetched             2,820   3,823          3,119       1,623
bytes read                1,604   2,408          2,808           4
bytes written             1,212   1,212          1,612           8
total traffic             5,636   7,443          7,539       1,635
temporaries stored            0       0            100           0

n =                         100     100            100         100
i =                         100     100            100         100
sum =                    338350  338350         338350      338350
```

*Code bytes* is the size of the program. Bytes *fetched* are instructions, and bytes *read* and *written* are data. *Total traffic* adds up those three. A *temporary* is a partial result that has to wait somewhere, and the table counts how often one was stored in memory. The last rows are the answers.

Here is what to look for:
- **All four machines get the same answers,** but the busiest moves over four times as many bytes as the quietest.
- **Fewer instructions needn't mean less work.** The memory-memory machine runs the fewest, yet has the most traffic. Its instructions are long, and each goes to memory for its operands. It also stores `i * i` as a temporary on all 100 passes.
- **Short instructions aren't enough either.** The stack machine has the shortest on average, but runs three times as many as the memory-memory machine, and ends up with nearly the same traffic.
- **Registers pay for themselves in a loop.** The load-store machine keeps `i`, `sum` and the loop's counter in registers, so it reads just 4 bytes and writes 8. Add `-r 2` to leave it no register to spare, and its traffic rises from 1,635 to 6,643.
- **No design always wins.** On [examples/product.txt](examples/product.txt), which has no loop, the stack machine has the least traffic.

## Seeing where the temporaries are
A trace shows every instruction that's run, with the value that it wrote. This one is of `x = (a + b) * (c - d)`, where a, b, c and d are 1, 2, 7 and 3.

    tmp/four-ways --trace examples/product.txt

Between the legend and the final `halt`, it prints:

```
  accumulator       | stack        | memory-memory         | load-store
line 3: x = (a + b) * (c - d)
  load c        7   | push a   1   | add %t1, a, b     3 * | load r0, a       1
  sub d         4   | push b   2   | sub %t2, c, d     4 * | load r1, b       2
  store %t1     4 * | add      3 + | mul x, %t1, %t2  12   | add r0, r0, r1   3 +
  load a        1   | push c   7   |                       | load r1, c       7
  add b         3   | push d   3   |                       | load r2, d       3
  mul %t1      12   | sub      4   |                       | sub r1, r1, r2   4
  store x      12   | mul     12   |                       | mul r0, r0, r1  12
                    | pop x   12   |                       | store x, r0     12
```

One side of the product has to wait while the other is computed. A `*` marks a temporary that's stored in memory, and a `+` marks one that waits in a register or on the stack. Add `-r 2`, and the stack and load-store machines have to store theirs too.

`%t1` is a temporary in memory, `%n1` is a loop's counter, and `#5` is a constant. An instruction that reads or writes a list's items is followed by which ones, as in `load v[i] (v[2])`. Reading an item counts as computing it, so an item or a computed index that has to wait is marked too. So is the value that a swap holds while it moves the other one.

## Options
| Option | What it does |
|-|-|
| `-t`, `--trace` | Shows every instruction that's run, side by side, with the value that it wrote |
| `-c`, `--code` | Lists each machine's code bytes |
| `-a`, `--answers` | Replaces the table with a line for each name, such as `s = 32` or `v = [3, -1, 4]` |
| `-r N`, `--registers N` | Gives the load-store machine N registers, and the stack N places: 2 to 16, and 8 by default |

The exit code is 1 if the calculation is refused, and 2 for a bad option, a file that can't be read or output that can't be written.

## Writing a calculation
```
given n = 13          # in memory before the machines start, so it costs nothing
product = 1
repeat n {            # the count is worked out once, and one below 1 skips the loop
  product = product * n
  n = n - 1
}
```
A statement ends at a line break or a `;`. Expressions have `+ - * / %`, a leading `-` and parentheses. Values are signed 32-bit integers that wrap, and division rounds toward zero.

```
given v = [3, -1, 4], w[100]   # w has 100 zeros. A line may break after a comma between numbers
repeat 3 as i {                # i starts at 0 and goes up after each pass, so it ends as 3
  w[v[i] + 1] = v[i] * 2       # items are counted from 0, and an index is any expression
}
```
An index outside its list is refused when it's reached, as dividing by zero is. Nothing inside a loop may assign its `as` variable. The table shows a list's first 10 items, and `--answers` shows them all. [examples/dot.txt](examples/dot.txt) is a dot product.

```
given v = [1, 2, 3, 4, 5], n = 5
repeat n / 2 as i {
  swap v[i], v[n - 1 - i]      # reverses v
}
```
`swap` exchanges two places, each an item or a variable that already has a value. Both indexes are worked out before anything changes, so `swap i, v[i]` uses the old i. A place may be swapped with itself, and `swap` can still be a name.

## What's proved, and what's tested
In short, it's proved that the machines compute the right answers, and that the figures are counts of what they did. Reading your text and printing the results are only tested.

### Proved
Stet's prover checks these for every calculation that's accepted, on all four machines, with any number of registers from 2 to 16. A test could only try some.
- **Every machine gets the right answers.** Its code runs to a halt and leaves the calculation's answers in memory, every item included. So no value is overwritten while it's still needed, the stack never overflows, and no machine uses a register that it doesn't have.
- **Arithmetic is exact,** apart from wrapping to 32 bits.
- **No machine reaches outside a list,** and assigning an item changes that item and nothing else.
- **A swap gives each of its places the other's old value,** and changes nothing else.
- **The figures count what was executed.** Code bytes is the code's size. Instructions run, bytes fetched, read and written, and temporaries stored are totals over the instructions that ran. An instruction is charged for every word of memory that it changes or depends on.
- **The bytes mean what the compiler intended.** Each instruction's bytes decode to that same instruction.
- **A trace watches the same run that the table counts.** A machine does the same one instruction at a time as it does in a full run, and the value that's recorded for an instruction is the only one that it changed.

The proofs start once your text has been read, and stop before anything is printed. They don't say that the right calculations are refused, that the command can't crash, or that the code is short. They also take on trust the project's definitions of what a calculation means, and of what each instruction does and costs.

### Checked on every run
- Each machine's answers are compared with those from working out the calculation directly. If they differed, the command would stop with a panic, and print no listing, trace or figures. A test corrupts each machine's code to see that happen.
- Each item that a machine reaches is checked to be in its list, at no charge to the machine. The proofs rely on neither this check nor the one above.
- The proofs do assume two things about how a calculation was laid out in memory, so the command checks those. Each list's items have to be side by side, and in a swap of `v[i]`, the variable i mustn't also be one of a list's items.

### Only tested
- **Reading a calculation, and refusing a faulty one.** Made-up calculations, with up to about 24 variables and lists, are checked against a separate model that doesn't use the parser. That covers precedence, leading minus signs, the layout of lists, skipped loops, dividing by zero and indexes outside a list. They're also read with each kind of line break. The messages for other mistakes, such as assigning or swapping a loop's variable, are checked on examples.
- **Everything that's printed,** which is the listing, the trace with its marks, the table with its total traffic, and the lines of `--answers`. Besides examples, a script executes the listed bytes on emulators of its own, which were written from each machine's description, and compares every figure, answer and cell of the trace. That also tests that the encodings are as described, that no instruction is overcharged, and that each item that a statement names is reached and charged every time.
- **That no more temporaries are stored than have to be,** on the stack and load-store machines. Made-up assignments are checked against a model that tries every order of work. A swap may store more than it has to. Its temporaries are checked on examples, which show that these two machines store none to swap two variables.
- **How the load-store machine does a swap.** For every pair of kinds of place, the registers that it keeps from variables are checked against a model that tries every order of work, and the swap has to cost the same written either way round. Other tests check that it's the cheaper index that is loaded twice.
- **The compilers' other choices,** on examples that were worked by hand. These cover which variables get registers, which loads and stores are left out, and that a longer list doesn't make longer code.
- **The largest inputs,** which have to be accepted or refused without a crash.

### Checking it yourself
`stet prove --thorough` checks the proofs, and `stet test --thorough --scripts` runs the tests, including the emulators in [test/replay.py](test/replay.py). The main claims are `gives_the_answers` and `stays_inside_lists` in [machines.stet](src/machines.stet), and `changes_one_item` and `exchanges_two_places` in [meaning.stet](src/meaning.stet). The definitions that they trust are in meaning.stet, [execution.stet](src/execution.stet), and each machine's decoder and `spec` functions.

## The fine points
### How the code is made
On all four machines, an opcode takes 1 byte, an address 2, a constant 1 or 4, and a value in memory 4. A register's number takes half a byte. A list is named by its address, and the memory-memory machine has a 1-byte prefix that says which operands are items. The figures include a final 1-byte `halt`.

The compilers are plain, so that the code can be followed. They order operands to store as few temporaries as they can, but don't fold constants, regroup operators or share repeated subexpressions. The accumulator and load-store machines skip a load that would come straight after the store of the same variable, and read it from memory any other time. The load-store machine keeps variables in the registers that no expression or swap needs. It picks those that look busiest, guessing that every loop runs ten times, whatever its count. Two registers are always set aside for partial results, so with `-r 2` every variable stays in memory.

### Reaching an item
| Machine | An index is in | `v[i] = w[i]` | Bytes |
|-|-|-|-|
| accumulator | memory or the instruction, or for a load, the accumulator | `load w[i]`, `store v[i]` | 10 |
| stack | the top of the stack | `push i`, `push w[]`, `push i`, `pop v[]` | 12 |
| memory-memory | memory or the instruction | `move v[i], w[i]` | 10 |
| load-store | a register | `load r0, i`, `load r0, w[r0]`, `load r1, i`, `store v[r1], r0` | 16 |

After `given v[2], w[2], i = 1`, and with `-r 2`, the bytes are:

```
accumulator     15 02 00 04 00 | 25 00 00 04 00
stack           11 04 00 | 14 02 00 | 11 04 00 | 24 00 00
memory-memory   a5 11 00 00 04 00 02 00 04 00
load-store      11 00 04 00 | 14 00 02 00 | 11 10 04 00 | 24 01 00 00
```

With a register to spare for i, the load-store machine loads it once, and then needs only `load r0, w[r7]` and `store v[r7], r0`, which take 8 bytes. Items always stay in memory, and cost 4 bytes each time that they're read or assigned. So does an index that's read from memory, or stored there.

### Swapping two values
| Machine | The first value waits in | `swap a, b` | Bytes |
|-|-|-|-|
| accumulator | memory | `load a`, `store %t1`, `load b`, `store a`, `load %t1`, `store b` | 18 |
| stack | the stack | `push a`, `push b`, `pop a`, `pop b` | 12 |
| memory-memory | memory | `move %t1, a`, `move a, b`, `move b, %t1` | 15 |
| load-store | a register | `load r0, a`, `load r1, b`, `store a, r1`, `store b, r0` | 16 |

If a and b have registers of their own, the load-store machine needs just three moves, which take 6 bytes.

A swap uses each index twice, to read the item and to assign it. One that has to be computed is computed once, and waits in memory, unless the load-store machine has a register for it. The stack machine has no instruction that could copy it. With `-r 2`, the stack and load-store machines also store the first value if they're swapping two items, or an item and its own index.

A swap keeps from the load-store machine's variables only as many registers as it takes to store no temporary, or the two that are always set aside. `swap x, v[0]` takes two, and `swap v[0], v[1]` takes three, though each must then load an index twice. A swap still uses any register that no variable wants. If one of two indexes has to be loaded twice, it's the one whose load costs less traffic, whichever was written first. Storing no temporary comes before that.

### Limits of the load-store machine's figures
- Registers are shared out once, for the whole run. So a deep expression, or a swap with two computed indexes, can take them from a busy loop, and such a swap can cost more than three assignments would.
- Choosing variables for registers is a guess. So one more register can cost a little more, and between equally busy variables the order of writing can decide.
- With `-r 2`, `swap i, v[i]` still stores a temporary, since i is loaded once as an index and once as a value.
- Only a swap's first load can come straight after a store, and be left out. So after `b = 1`, `swap b, a` can cost less than `swap a, b`, and `swap v[b], v[a]` less than `swap v[a], v[b]`.
- The rules for swaps hold at any size, so loading an index twice can make the code too long for a machine's 65,536 bytes, and then the calculation is refused.
