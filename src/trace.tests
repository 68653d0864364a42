import ./calculation { Expression }
import ./cpu { RegisterCount }
import ./helpers { plan_of, run_on }
import ./machines { Machine }
import ./model { any_calculation, each_mix_of_features }
import ./parser

fn traced(job: Plan, registers: RegisterCount) -> Text {
  programs = Machine.all.map(machine => machine.compile(job, registers))
  var text = List<u8>()
  write_trace(job, programs, piece => text.extend(piece))
  text.utf8_lossy()
}

// Returns one machine's cells, without their padding.
fn column(text: Str, machine: Machine) -> List<Text> {
  rows =
    text.lines().filter(line => line.starts_with("  ") and not line.starts_with("  accumulator "))
  rows
    .map(row => (row.split('|').get(Int(machine)) else panic("no column")).words().list().join(" "))
    .filter(cell => not cell.is_empty())
}

test "a trace marks where each machine keeps a partial result" {
  job = plan_of("given a = 1, b = 2, c = 7, d = 3\nx = (a + b) * (c - d)")
  expect traced(job, 8).lines()[3..] == [
    "  accumulator       | stack        | memory-memory         | load-store",
    "line 2: x = (a + b) * (c - d)",
    "  load c        7   | push a   1   | add %t1, a, b     3 * | load r0, a       1",
    "  sub d         4   | push b   2   | sub %t2, c, d     4 * | load r1, b       2",
    "  store %t1     4 * | add      3 + | mul x, %t1, %t2  12   | add r0, r0, r1   3 +",
    "  load a        1   | push c   7   |                       | load r1, c       7",
    "  add b         3   | push d   3   |                       | load r2, d       3",
    "  mul %t1      12   | sub      4   |                       | sub r1, r1, r2   4",
    "  store x      12   | mul     12   |                       | mul r0, r0, r1  12",
    "                    | pop x   12   |                       | store x, r0     12",
    "finish",
    "  halt              | halt         | halt                  | halt",
    "",
  ]
}

test "a trace shows which items an instruction reaches" {
  text = traced(plan_of("given v[3], w = [5, 2], i = 1\nv[w[i]] = w[0] - w[i]"), 8)
  expect column(text, :accumulator) == [
    "load w[i] (w[1]) 2",
    "store %t1 2 *",
    "load w[#0] (w[0]) 5",
    "sub w[i] (w[1]) 3",
    "store v[%t1] (v[2]) 3",
    "halt",
  ]
  expect column(text, :stack) == [
    "push #0 0",
    "push w[] (w[0]) 5 +",
    "push i 1",
    "push w[] (w[1]) 2",
    "sub 3 +",
    "push i 1",
    "push w[] (w[1]) 2",
    "pop v[] (v[2]) 3",
    "halt",
  ]
  expect column(text, :memory)
    == ["move %t1, w[i] (w[1]) 2 *", "sub v[%t1], w[#0], w[i] (v[2], w[0], w[1]) 3", "halt"]
  expect column(text, :load_store) == [
    "load r7, i 1",
    "load r0, #0 0",
    "load r0, w[r0] (w[0]) 5 +",
    "load r1, w[r7] (w[1]) 2",
    "sub r0, r0, r1 3 +",
    "load r1, w[r7] (w[1]) 2",
    "store v[r1], r0 (v[2]) 3",
    "halt",
  ]
}

test "an index that's used at once, or needn't be computed, isn't a temporary" {
  job = plan_of("given v[3], w[3], i = 1; v[i] = w[i]; v[0] = w[i] + 1; x = v[i]")
  expect marks(traced(job, each(2, 8)), each(Machine.all)) == (0, 0)

  text = traced(plan_of("given v[3], i = 1; x = v[i + 1]"), 2)
  expect Machine.all.map(machine => marks(text, machine)) == [(0, 0), (0, 0), (1, 0), (0, 0)]
}

test "a trace follows loops, across pages" {
  text = traced(plan_of("repeat 0 \{ a = 1 \}\nrepeat 250 \{\}"), 8)
  expect text.count("line 1: a = 1") == 0 and text.count("line 2: repeat 250 (count down)") == 250
  expect text.count("accumulator") == 2
  expect column(text, each(Machine.all)).count(cell => cell.ends_with("taken")) == 250
}

test "a loop's variable is counted under its own headings, and isn't a temporary" {
  text = traced(plan_of("given n = 2\nrepeat n + 1 as i \{\}"), each(2, 8))
  expect text.count("line 2: repeat n + 1 as i (start at 0)") == 1
  expect text.count("line 2: repeat n + 1 as i (count up)") == 3
  expect marks(text, each(Machine.all)) == (0, 0)
}

test "a swap has one heading, and each machine marks the value that it holds" {
  expect traced(plan_of("given a = 1, b = 2\nswap a,  b # why"), 8).lines() == [
    "* a temporary value is stored in memory",
    "+ a temporary value waits in a register, or on the stack, while another is computed or moved",
    "",
    "  accumulator      | stack       | memory-memory      | load-store",
    "line 2: swap a, b",
    "  load a       1   | push a  1 + | move %t1, a    1 * | load r0, a   1 +",
    "  store %t1    1 * | push b  2   | move a, b      2   | load r1, b   2",
    "  load b       2   | pop a   2   | move b, %t1    1   | store a, r1  2",
    "  store a      2   | pop b   1   |                    | store b, r0  1",
    "  load %t1     1   |             |                    |",
    "  store b      1   |             |                    |",
    "finish",
    "  halt             | halt        | halt               | halt",
    "",
  ]
}

test "a swap's value is marked if its variable has a register, or its load is left out" {
  looped = traced(plan_of("given a = 1, b = 2; repeat 1 \{ swap a, b \}"), 8)
  expect column(looped, :load_store)[3..6] == ["move r0, r6 1 +", "move r6, r7 2", "move r7, r0 1"]

  stored = traced(plan_of("given a = 1, b = 2; a = 5; swap a, b"), 2)
  expect column(stored, :load_store)[1..5]
    == ["store a, r0 5", "load r1, b 2", "store a, r1 2", "store b, r0 5 +"]
}

test "a swap's index is marked only if it's computed" {
  text = traced(plan_of("given v = [5, 6, 7], i = 0, j = 1; swap v[i], v[j + 1]"), 8)
  expect column(text, :load_store) == [
    "load r0, j 1",
    "add r0, r0, #1 2 +",
    "load r1, i 0",
    "load r2, v[r0] (v[2]) 7 +",
    "load r3, v[r1] (v[0]) 5",
    "store v[r0], r3 (v[2]) 5",
    "store v[r1], r2 (v[0]) 7",
    "halt",
  ]
  expect Machine.all.map(machine => marks(text, machine)) == [(2, 0), (1, 1), (2, 0), (0, 2)]
}

test "only a calculation with a swap has moves in its legend" {
  expect traced(plan_of("swap = 1"), 8).lines()[1].ends_with("another is computed")
}

test "a trace has every instruction and temporary that the figures count" (
  seed: u32,
  registers: RegisterCount,
) {
  source = any_calculation(seed, each_mix_of_features()).text
  text = traced(plan_of(source), registers)
  for machine in Machine.all {
    counts = run_on(machine, source, registers).counts
    shown = column(text, machine)
    expect shown.size == counts.instructions
    expect shown.count(cell => cell.ends_with("*")) == counts.temporaries_stored
  }
}

// Counts the operators whose sides pass a test, which is told whether each has to be computed.
fn count_operators(expression: Expression, is_counted: fn(Bool, Bool, Bool) -> Bool) -> Int {
  :binary(operator, left, right) = expression else return 0
  here =
    is_counted(left is :binary(_, _, _), right is :binary(_, _, _), operator is :add | :multiply)
  Int(here) + count_operators(left, is_counted) + count_operators(right, is_counted)
}

test "the marks are as many as the shape of an expression calls for" (
  seed: u32,
  registers: RegisterCount,
) {
  source = parser.parse(any_calculation(seed).text)
  for statement in source.statements {
    :assign(_, value) = statement.action else continue
    job = Plan(calculation.Calculation { ..source, statements: [statement] })
    forks = count_operators(value, (left, right, _) => left and right)
    text = traced(job, registers)
    expect marks(text, :accumulator)
      == (count_operators(value, (left, right, can_swap) => right and (left or not can_swap)), 0)
    expect marks(text, :memory) == (max(count_operators(value, (_, _, _) => true) - 1, 0), 0)
    (stored, waiting) = marks(text, :load_store)
    expect stored + waiting == forks
    expect marks(traced(job, 16), :stack) == (0, forks)
  }
}

fn marks(text: Str, machine: Machine) -> (Int, Int) {
  shown = column(text, machine)
  (shown.count(cell => cell.ends_with("*")), shown.count(cell => cell.ends_with("+")))
}
