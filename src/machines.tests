import ./helpers { plan_of, run_on }

// Code bytes, instructions run, bytes fetched, read and written, and temporaries stored.
fn figures(machine: Machine, source: Str, registers: RegisterCount = 8) -> [Int; 6] {
  run = run_on(machine, source, registers)
  counts = run.counts
  [
    run.code_bytes,
    counts.instructions,
    counts.bytes_fetched,
    counts.bytes_read,
    counts.bytes_written,
    counts.temporaries_stored,
  ]
}

const product = "given a = 1, b = 2, c = 7, d = 3; x = (a + b) * (c - d)"
const countdown = "given s = 0; repeat 10 \{ s = s + 1000 \}"

test "the accumulator machine's figures, worked by hand" {
  // load c, sub d, store t, load a, add b, mul t, store x, halt
  expect figures(:accumulator, product) == [22, 8, 22, 20, 8, 1]

  // Setting the counter takes 5 bytes, and each pass takes 7 instructions in 22 bytes.
  expect figures(:accumulator, countdown) == [28, 73, 226, 80, 84, 0]
}

test "the stack machine's figures, worked by hand" {
  // push a, push b, add, push c, push d, sub, mul, pop x, halt
  expect figures(:stack, product, registers: 3) == [19, 9, 19, 16, 4, 0]

  // With two registers, c - d is popped and pushed again.
  expect figures(:stack, product, registers: 2) == [25, 11, 25, 20, 8, 1]
  expect figures(:stack, countdown) == [33, 103, 276, 120, 84, 0]
}

test "once a value is in memory, the stack machine uses the room that this has freed" {
  // push c, push d, push e, sub, sub, pop t, push a, push b, push t, sub, sub, pop x, halt
  chain = "given a = 1, b = 2, c = 3, d = 4, e = 5; x = a - (b - (c - (d - e)))"
  expect figures(:stack, chain, registers: 3) == [29, 13, 29, 24, 8, 1]
}

test "the memory-to-memory machine's figures, worked by hand" {
  // add t1 a b, sub t2 c d, mul x t1 t2, halt
  expect figures(:memory, product) == [22, 4, 22, 24, 12, 2]
  expect figures(:memory, countdown) == [25, 32, 205, 120, 84, 0]
}

test "the load-store machine's figures, worked by hand" {
  // Four loads, three operations, a store and a halt.
  expect figures(:load_store, product, registers: 3) == [30, 9, 30, 16, 4, 0]

  // With two registers, a + b is stored and loaded again.
  expect figures(:load_store, product, registers: 2) == [38, 11, 38, 20, 8, 1]
  expect figures(:load_store, countdown, registers: 2) == [37, 73, 298, 80, 84, 0]
}

test "the load-store machine keeps busy variables in the registers that are left over" {
  // The counter gets the first, and s is then loaded and stored just once.
  expect figures(:load_store, countdown, registers: 3) == [25, 52, 214, 40, 40, 0]
  expect figures(:load_store, countdown, registers: 4) == [25, 34, 142, 4, 4, 0]

  // A partial result isn't pushed out to memory to make room for a variable.
  expect figures(:load_store, "{product}; y = x; z = x", registers: 3)[5] == 0
}

test "of two equally busy variables, the one that an assignment reads first gets the register" {
  // There's one register to spare. An item's index is read before its new value.
  (work, expected) = each(("a = b; a = b", "b"), ("v[a] = b; v[a] = b", "a"))
  job = plan_of("given v[1], a = 0, b = 0; {work}")
  expect allocate(job, 3).residents.map(resident => job.names[resident.variable]) == [expected]
}

test "the load-store machine loads only what's given, and stores only answers that change" {
  // All three variables and the counter have registers. Only a is loaded, and only x and y stored.
  source = "given a = 3; repeat a \{ x = a * a; y = x + x \}; y = y + 1"
  expect figures(:load_store, source)[3..] == [4, 8, 0]
}

test "the figures for a product of two items, worked by hand" {
  source = "given a = [2, 3], b = [5, 7], i = 1; x = a[i] * b[i]"

  // load a[i], mul b[i], store x, halt
  expect figures(:accumulator, source) == [14, 4, 14, 16, 4, 0]

  // push i, push a[], push i, push b[], mul, pop x, halt
  expect figures(:stack, source, registers: 2) == [17, 7, 17, 16, 4, 0]

  // mul x a[i] b[i], halt
  expect figures(:memory, source) == [13, 2, 13, 16, 4, 0]

  // Each item takes two loads, unless i has a register of its own.
  expect figures(:load_store, source, registers: 2) == [24, 7, 24, 16, 4, 0]
  expect figures(:load_store, source) == [20, 6, 20, 12, 4, 0]
}

test "the figures for copying an item, worked by hand" {
  source = "given v[2], w = [5, 7], i = 1; v[i] = w[i]"
  expect figures(:accumulator, source) == [11, 3, 11, 12, 4, 0]
  expect figures(:stack, source, registers: 2) == [13, 5, 13, 12, 4, 0]
  expect figures(:memory, source) == [11, 2, 11, 12, 4, 0]
  expect figures(:load_store, source, registers: 2) == [17, 5, 17, 12, 4, 0]
  expect figures(:load_store, source) == [13, 4, 13, 8, 4, 0]
}

test "a computed index that waits in memory is a temporary" {
  source = "given v[3], i = 1; v[i + i] = i - v[i]"
  expect figures(each(Machine.all), source, registers: 2)[5] == 1
  expect figures(each(Machine.stack, Machine.load_store), source, registers: 3)[5] == 0
}

test "an item is charged every time, even straight after it's stored" {
  source = "given v[1]; repeat 1 \{ v[0] = 5; v[0] = v[0] * v[0] \}"
  machine = each(Machine.all)
  (busy, idle) = (figures(machine, source), figures(machine, "repeat 1 \{\}"))
  expect busy[3] - idle[3] == 8 and busy[4] - idle[4] == 8
}

test "lengthening a list doesn't lengthen the code" {
  machine = each(Machine.all)
  work = "w[3], s = 1; repeat 2 as i \{ w[i + 1] = v[i] + w[0]; v[1] = s \}"
  expect figures(machine, "given v[2], {work}") == figures(machine, "given v[32000], {work}")
}

test "items are read on every machine, however their indexes nest" {
  source =
    "given v = [2, 0, 1], i = 1; x = v[v[i]] - v[v[i - 1] - v[i + 1]] - (v[0] - v[i * 2] * 9)"
  expect run_on(each(Machine.all), source, registers: each(2..=5)).answers == [2, 0, 1, 1, 9]
}

test "a variable isn't overwritten while its own assignment still reads it" {
  source = "given a = 5, b = 3; a = (a - b) * (b - a) - a; b = a - (b - a * b); a = a"
  expect run_on(each(Machine.all), source, registers: each(2..=6)).answers == [-9, -39]
}

test "loops that are skipped, nested, empty or change their own count" {
  machine = each(Machine.all)
  expect run_on(machine, "given n = -2147483648; repeat n \{ n = 1 \}").answers == [-2_147_483_648]
  expect run_on(machine, "repeat 0 \{ a = 1 \}; repeat 1 - 1 \{ b = 1 \}; repeat 3 \{\}").answers
    == [0, 0]
  expect run_on(machine, "n = 3; repeat n \{ n = n + 1 \}; m = n").answers == [6, 6]

  nested = "given i = 0, s = 0; repeat 4 \{ repeat i \{ s = s + i \}; i = i + 1 \}"
  expect run_on(machine, nested).answers == [4, 14]
}

test "loops with a variable, which is 0 if the loop is skipped" {
  source = """
    given n = 4, k = 7, s = 0
    repeat n as n \{ repeat n as j \{ s = s * 10 + j + 1 \} \}
    repeat -5 as k \{\}
    repeat 2 as i \{\}
    """
  expect run_on(each(Machine.all), source, registers: each(2, 3, 16)).answers
    == [4, 0, 112_123, 3, 2]
}

test "arithmetic wraps on every machine" {
  source = "given top = 2147483647; a = top + 1; b = a / -1; c = top * top; d = a % -1; e = -a - 1"
  expect run_on(each(Machine.all), source).answers
    == [2_147_483_647, -2_147_483_648, -2_147_483_648, 1, 0, 2_147_483_647]
}

test "the figures for swapping two variables, worked by hand" {
  source = "given a = 1, b = 2; swap a, b"
  registers = each(2, 8)

  // load a, store t, load b, store a, load t, store b, halt
  expect figures(:accumulator, source) == [19, 7, 19, 12, 12, 1]

  // push a, push b, pop a, pop b, halt
  expect figures(:stack, source, registers) == [13, 5, 13, 8, 8, 0]

  // move t a, move a b, move b t, halt
  expect figures(:memory, source) == [16, 4, 16, 12, 12, 1]

  // Two loads, two stores and a halt.
  expect figures(:load_store, source, registers) == [17, 5, 17, 8, 8, 0]
}

test "two variables are swapped with no temporary in memory, whichever have registers" {
  source = "given a = 1, b = 2, c = 3; repeat 4 \{ swap a, b; swap c, a; swap b, b \}"
  run = run_on(each(Machine.stack, Machine.load_store), source, registers: each(2..=16))
  expect run.answers == [3, 1, 2]
  expect run.counts.temporaries_stored == 0
}

test "a swap leaves out a load that would come straight after its store" {
  source = "given a = 1, b = 2; a = 5; swap a, b"
  expect figures(:accumulator, source)[3] == 8
  expect figures(:load_store, source, registers: 2)[3] == 4
}

test "the figures for swapping two items, worked by hand" {
  source = "given v = [5, 6, 7], i = 0, j = 2; swap v[i], v[j]"

  // load v[i], store t, load v[j], store v[i], load t, store v[j], halt
  expect figures(:accumulator, source) == [27, 7, 27, 28, 12, 1]

  // push i, push v[], push j, push v[], push i, pop v[], push j, pop v[], halt
  expect figures(:stack, source, registers: 3) == [25, 9, 25, 24, 8, 0]
  expect figures(:stack, source, registers: 2) == [31, 11, 31, 28, 12, 1]

  // move t v[i], move v[i] v[j], move v[j] t, halt
  expect figures(:memory, source) == [27, 4, 27, 28, 12, 1]

  // Four loads and two stores. With three registers j is loaded twice, and with two v[i] is stored.
  expect figures(:load_store, source, registers: 4) == [25, 7, 25, 16, 8, 0]
  expect figures(:load_store, source, registers: 3) == [29, 8, 29, 20, 8, 0]
  expect figures(:load_store, source, registers: 2) == [37, 10, 37, 24, 12, 1]
}

test "a swap loads a small number twice, and not a variable or a large number" {
  // With three registers, the 1 is loaded twice and i once.
  by_variable = "given v = [5, 6], i = 0; swap {each("v[1], v[i]", "v[i], v[1]")}"
  expect figures(:load_store, by_variable, 3) == [27, 8, 27, 12, 8, 0]

  // With two, the 0 is loaded twice and the 200 once, and v[200] is stored.
  by_number = "given v[201]; swap {each("v[0], v[200]", "v[200], v[0]")}"
  expect figures(:load_store, by_number, 2) == [37, 10, 37, 12, 12, 1]
}

const busy_loop = "given v = [1, 2], x = 7, s = 0; repeat 1000 \{ s = s + 1 \}"

test "a swap leaves a busy loop the registers that it can do without" {
  // This swap takes two registers, so s and the counter have the other two.
  expect figures(:load_store, "{busy_loop}; swap x, v[0]", 4) == [47, 3010, 10_037, 12, 12, 0]

  // This one takes three, and a fourth only if no variable wants it.
  items = "{busy_loop}; swap v[0], v[1]"
  expect figures(:load_store, items, 4) == [50, 5009, 18_032, 4008, 4008, 0]
  expect figures(:load_store, items, 5) == [50, 3011, 10_040, 12, 12, 0]
  expect figures(:load_store, items, 8) == [47, 3010, 10_037, 12, 12, 0]
}

test "a swap with two computed indexes keeps four registers, even from its own loops" {
  transpose = """
    given m = [1, 2, 3, 4], n = 2
    repeat n as i \{ repeat i as j \{ swap m[i * n + j], m[j * n + i] \} \}
    """
  expect figures(:load_store, transpose, 4) == [151, 54, 200, 80, 56, 0]
}

test "swaps of several kinds share four registers with a loop's variables" {
  source = """
    given v = [2, 0, 1], k = 1, x = 0, s = 0
    repeat 4 as i \{
      s = s * 10 + v[0]
      swap v[0], v[k]
      swap k, v[k]
      swap v[2], x
    \}
    """
  expect run_on(each(Machine.all), source, registers: 4).answers == [0, 1, 1, 0, 2, 2000, 4]
}

// The temporaries that each machine stores for a swap, which are the same whichever place is first.
fn stored_by_swap(first: Str, second: Str, registers: RegisterCount) -> List<Int> {
  places = each("{first}, {second}", "{second}, {first}")
  source = "given v[3], x = 5, i = 0, j = 1; swap {places}"
  Machine.all.map(machine => figures(machine, source, registers)[5])
}

test "a swap stores its first value and its computed indexes, unless they can wait in registers" {
  expect stored_by_swap("x", "v[i]", 2) == [1, 0, 1, 0]
  expect stored_by_swap("i", "v[i]", 2) == [1, 1, 1, 1]
  expect stored_by_swap("i", "v[i]", 3) == [1, 0, 1, 0]
  expect stored_by_swap("x", "v[i + 1]", 2) == [2, 1, 2, 1]
  expect stored_by_swap("x", "v[i + 1]", 3) == [2, 1, 2, 0]
  expect stored_by_swap("v[i]", "v[j + 1]", 2) == [2, 2, 2, 1]
  expect stored_by_swap("v[i]", "v[j + 1]", 3) == [2, 1, 2, 0]
  expect stored_by_swap("v[i + 1]", "v[j + 1]", 2) == [3, 3, 3, 2]
  expect stored_by_swap("v[i + 1]", "v[j + 1]", 3) == [3, 2, 3, 1]
  expect stored_by_swap("v[i + 1]", "v[j + 1]", 4) == [3, 2, 3, 0]

  // An index that takes every register has to be computed before the other.
  expect stored_by_swap("v[i + 1]", "v[(i * j - j * i) - (i * j - j * i)]", 4)[3] == 0
}

test "both of a swap's indexes are worked out before anything changes" {
  (a, b, expected) = each<(Str, Str, List<Word>)>(
    ("i", "v[i]", [1, 1, 0, 2]),
    ("i", "v[i - 1]", [1, 2, 0, 1]),
    ("i", "v[i + 1]", [1, 2, 1, 0]),
    ("v[0]", "v[v[0]]", [2, 1, 0, 1]),
    ("v[v[i]]", "v[v[2]]", [0, 2, 1, 1]),
    ("v[i]", "v[2 - i]", [1, 2, 0, 1]),
  )

  // In a loop, i gets a register if there's one to spare.
  swap = each("swap {a}, {b}", "swap {b}, {a}", "repeat 1 \{ swap {a}, {b} \}")
  source = "given v = [1, 2, 0], i = 1; {swap}"
  for registers in 2..=5 {
    for machine in Machine.all {
      expect run_on(machine, source, registers).answers == expected
    }
  }
}

test "a calculation that doesn't fit is refused" {
  machine = each(Machine.all)
  expect machine.compile(plan_of("a = 1000\n".repeat(11_000)), 8) fails TooMuchCode { .. }
}
