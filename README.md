# Four Ways to Add
Compiles one small calculation for four invented processors, executes the bytes, and shows what each design cost.

    stet build -o tmp/four-ways
    tmp/four-ways examples/squares.txt

```
                    accumulator   stack  memory-memory  load-store
code bytes                   48      61             50          39
instructions run          1,008   1,609            505         507
bytes fetched             2,820   3,823          3,119       1,623
bytes read                1,604   2,408          2,808           4
bytes written             1,212   1,212          1,612           8
total traffic             5,636   7,443          7,539       1,635
temporaries stored            0       0            100           0

n =                         100     100            100         100
i =                         100     100            100         100
sum =                    338350  338350         338350      338350
```

*Fetched* bytes are instructions, and bytes *read* and *written* are data. With no file, the calculation comes from standard input.

| Option | What it does |
|-|-|
| `-t`, `--trace` | Shows every instruction that's run, side by side, with the value that it wrote |
| `-c`, `--code` | Lists each machine's code bytes |
| `-a`, `--answers` | Replaces the table with a line for each name, such as `s = 32` or `v = [3, -1, 4]` |
| `-r N`, `--registers N` | Gives the load-store machine N registers, and the stack N places: 2 to 16, and 8 by default |

In a trace, `*` marks a temporary value that's stored in memory, and `+` one that waits in a register or on the stack while another is computed. Add `-r 2` to this, and watch each `+` turn into a `*`.

    tmp/four-ways --trace examples/product.txt

```
  accumulator       | stack        | memory-memory         | load-store
line 3: x = (a + b) * (c - d)
  load c        7   | push a   1   | add %t1, a, b     3 * | load r0, a       1
  sub d         4   | push b   2   | sub %t2, c, d     4 * | load r1, b       2
  store %t1     4 * | add      3 + | mul x, %t1, %t2  12   | add r0, r0, r1   3 +
  load a        1   | push c   7   |                       | load r1, c       7
  add b         3   | push d   3   |                       | load r2, d       3
  mul %t1      12   | sub      4   |                       | sub r1, r1, r2   4
  store x      12   | mul     12   |                       | mul r0, r0, r1  12
                    | pop x   12   |                       | store x, r0     12
```

`%t1` is a temporary in memory, `%n1` is a loop's counter, and `#5` is a constant. An instruction that reads or writes items is followed by which ones, as in `load v[i] (v[2])`. Reading an item counts as computing it, so an item or an index that has to wait is marked too. So is the value that a swap holds while it moves the other one.

The exit code is 1 if the calculation is refused, and 2 for a bad option, a file that can't be read or output that can't be written.

## Writing a calculation
```
given n = 13          # in memory before the machines start, so it costs nothing
product = 1
repeat n {            # the count is worked out once, and one below 1 skips the loop
  product = product * n
  n = n - 1
}
```
A statement ends at a line break or a `;`. Expressions have `+ - * / %`, a leading `-` and parentheses. Values are signed 32-bit integers that wrap, and division rounds toward zero.

```
given v = [3, -1, 4], w[100]   # w has 100 zeros. A line may break after a comma between numbers
repeat 3 as i {                # i starts at 0 and goes up after each pass, so it ends as 3
  w[v[i] + 1] = v[i] * 2       # items are counted from 0, and an index is any expression
}
```
An index outside its list is refused when it's reached, as dividing by zero is. Nothing inside a loop may assign its `as` variable. The table shows a list's first 10 items, and `--answers` shows them all. [examples/dot.txt](examples/dot.txt) is a dot product.

```
given v = [1, 2, 3, 4, 5], n = 5
repeat n / 2 as i {
  swap v[i], v[n - 1 - i]      # reverses v
}
```
`swap` exchanges two places, each an item or a variable that already has a value. Both indexes are worked out before anything changes, so `swap i, v[i]` uses the old i. A place may be swapped with itself, and `swap` can still be a name.

## The machines
| Machine | Working values are in | `a = b + c` | Bytes |
|-|-|-|-|
| [accumulator](src/accumulator/machine.stet) | one register | `load b`, `add c`, `store a` | 9 |
| [stack](src/stack/machine.stet) | a stack of registers | `push b`, `push c`, `add`, `pop a` | 10 |
| [memory-memory](src/memory/machine.stet) | memory | `add a, b, c` | 7 |
| [load-store](src/load_store/machine.stet) | numbered registers | `load r0, b`, `load r1, c`, `add r0, r0, r1`, `store a, r0` | 15 |

Each link has that machine's encoding. On all four, an opcode takes 1 byte, an address 2, a constant 1 or 4, and a value in memory 4. A register's number takes half a byte. A list is named by its address, and the memory-memory machine has a 1-byte prefix that says which operands are items. The figures include a final 1-byte `halt`.

The compilers are plain, so that the code can be followed. They order operands to store as few temporaries as they can, but don't fold constants, regroup operators or share repeated subexpressions. The accumulator and load-store machines skip a load that would come straight after the store of the same variable, and read it from memory any other time. The load-store machine keeps variables in the registers that no expression or swap needs. It picks those that look busiest, guessing that every loop runs ten times, whatever its count.

### Reaching an item
| Machine | An index is in | `v[i] = w[i]` | Bytes |
|-|-|-|-|
| accumulator | memory or the instruction, or for a load, the accumulator | `load w[i]`, `store v[i]` | 10 |
| stack | the top of the stack | `push i`, `push w[]`, `push i`, `pop v[]` | 12 |
| memory-memory | memory or the instruction | `move v[i], w[i]` | 10 |
| load-store | a register | `load r0, i`, `load r0, w[r0]`, `load r1, i`, `store v[r1], r0` | 16 |

After `given v[2], w[2], i = 1`, and with `-r 2`, the bytes are:

```
accumulator     15 02 00 04 00 | 25 00 00 04 00
stack           11 04 00 | 14 02 00 | 11 04 00 | 24 00 00
memory-memory   a5 11 00 00 04 00 02 00 04 00
load-store      11 00 04 00 | 14 00 02 00 | 11 10 04 00 | 24 01 00 00
```

With a register to spare for i, the load-store machine loads it once, and then needs only `load r0, w[r7]` and `store v[r7], r0`, which take 8 bytes. Items always stay in memory, and cost 4 bytes each time that they're read or assigned. So does an index that's read from memory, or stored there.

### Swapping two values
| Machine | The first value waits in | `swap a, b` | Bytes |
|-|-|-|-|
| accumulator | memory | `load a`, `store %t1`, `load b`, `store a`, `load %t1`, `store b` | 18 |
| stack | the stack | `push a`, `push b`, `pop a`, `pop b` | 12 |
| memory-memory | memory | `move %t1, a`, `move a, b`, `move b, %t1` | 15 |
| load-store | a register | `load r0, a`, `load r1, b`, `store a, r1`, `store b, r0` | 16 |

If a and b have registers of their own, the load-store machine needs just three moves, which take 6 bytes.

A swap uses each index twice, to read the item and to assign it. One that has to be computed is computed once, and waits in memory, unless the load-store machine has a register for it. The stack machine has no instruction that could copy it. With `-r 2`, the stack and load-store machines also store the first value if they're swapping two items, or an item and its own index.

A swap keeps from the load-store machine's variables only as many registers as it takes to store no temporary, and two are always kept, so with `-r 2` every variable stays in memory. `swap x, v[0]` takes two, and `swap v[0], v[1]` takes three, though each must then load an index twice. A swap still uses any register that no variable wants. If one of two indexes has to be loaded twice, it's the one whose load costs less traffic, whichever was written first. Storing no temporary comes before that.

### Limits of the load-store machine's figures
- Registers are shared out once, for the whole run. So a deep expression, or a swap with two computed indexes, can take them from a busy loop, and such a swap can cost more than three assignments would.
- Choosing variables for registers is a guess. So one more register can cost a little more, and between equally busy variables the order of writing can decide.
- With `-r 2`, `swap i, v[i]` still stores a temporary, since i is loaded once as an index and once as a value.
- Only a swap's first load can come straight after a store, and be left out. So after `b = 1`, `swap b, a` can cost less than `swap a, b`, and `swap v[b], v[a]` less than `swap v[a], v[b]`.
- The rules for swaps hold at any size, so loading an index twice can make the code too long for a machine's 65,536 bytes, and then the calculation is refused.

## What's proved, and what's tested
**Proved,** for every calculation that's accepted, on all four machines, with 2 to 16 registers:
- **The answers.** Each machine's code runs to a halt, and leaves the calculation's answers in memory, every item included. So no value is overwritten while it's needed, the stack never overflows, and no machine uses a register that it doesn't have (`gives_the_answers`, in [machines.stet](src/machines.stet)).
- **Lists.** Assigning an item changes that item and nothing else (`changes_one_item`, in [meaning.stet](src/meaning.stet)). Every index that a machine uses is at least 0, and below its list's size (`stays_inside_lists`, in machines.stet).
- **Swaps.** A swap gives each of its places the other's old value, and changes nothing else (`exchanges_two_places`, in meaning.stet).
- **Arithmetic.** Each operator gives the exact result, wrapped to 32 bits.
- **The figures.** Instructions run, bytes fetched, read and written, and temporaries stored are totals over the instructions that were executed, and code bytes is the code's size. An instruction is charged for each word of memory that it changes or depends on. That it's charged for no others is only tested.
- **The bytes.** Every instruction's bytes decode to that instruction.
- **The trace's steps.** A machine does the same one instruction at a time as it does in a full run, and the value that's recorded for an instruction is the only one that it changed. Making a trace out of those records is only tested.

**Where the proofs stop.** They begin once the calculation's text has been read, and end before anything is printed. They don't say that the right calculations are refused, that the command can't crash, or that the code is short. They take on trust what a calculation means ([meaning.stet](src/meaning.stet)), and what each instruction does and costs ([execution.stet](src/execution.stet), and each machine's decoder and `spec` functions).

**Checked on every run:** each machine's final answers are compared with a direct evaluation of the calculation, though the proofs don't rely on that. If they differed, the command would stop with a panic, and print no listing, trace or figures. A test corrupts each machine's code to see that happen. The command also checks, at no charge to the machines, that each item that they reach is in its list. And it checks two things that the proofs assume of a calculation that has been read: each list's items are side by side in memory, and in a swap of `v[i]`, the variable i isn't also one of a list's items.

**Only tested:**
- Reading a calculation, laying out its lists, and refusing one that divides by zero, has an index outside a list or assigns or swaps a loop's variable. Made-up calculations are checked against a model that doesn't use the parser. They have up to about 24 variables and lists, some first assigned in a skipped loop, and they rely on precedence and leading minus signs. They're also read with each kind of line break.
- That the encodings are the ones that each machine's file describes, and all that's printed: the listing, the table with its total traffic, the lines of `--answers`, and the trace. test/replay.py executes the listed bytes on emulators of its own. It compares every figure and answer, and every cell of the trace with its items, its value and its mark. It also checks that each item that a statement names is reached, and charged, every time.
- That the stack and load-store machines store no more temporaries than they have to. Made-up expressions and assignments to items are checked against a model that tries every order of work. A swap may store more than it has to. Its temporaries are checked on examples, which show that these machines store none to swap two variables.
- How many registers a swap keeps from variables, and which index it loads twice. Every pair of kinds of place is checked against a model that tries every order of work, and has to cost the same written either way round.
- Which variables get registers, which loads and stores are left out, and that a longer list doesn't make longer code, on examples worked by hand.
- The messages for mistakes, and that the largest inputs are accepted or refused without a crash.
