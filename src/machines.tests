import ./helpers { Cost, figures, plan_of, run_on }

const product = "given a = 1, b = 2, c = 7, d = 3; x = (a + b) * (c - d)"
const countdown = "given s = 0; repeat 10 \{ s = s + 1000 \}"

test "the accumulator machine's figures, worked by hand" {
  // load c, sub d, store t, load a, add b, mul t, store x, halt
  expect figures(:accumulator, product)
    == Cost { code: 22, instructions: 8, fetched: 22, read: 20, written: 8, temporaries: 1 }

  // Setting the counter takes 5 bytes, and each pass takes 7 instructions in 22 bytes.
  expect figures(:accumulator, countdown)
    == Cost { code: 28, instructions: 73, fetched: 226, read: 80, written: 84 }
}

test "the stack machine's figures, worked by hand" {
  // push a, push b, add, push c, push d, sub, mul, pop x, halt
  expect figures(:stack, product, registers: 3)
    == Cost { code: 19, instructions: 9, fetched: 19, read: 16, written: 4 }

  // With two registers, c - d is popped and pushed again.
  expect figures(:stack, product, registers: 2)
    == Cost { code: 25, instructions: 11, fetched: 25, read: 20, written: 8, temporaries: 1 }
  expect figures(:stack, countdown)
    == Cost { code: 33, instructions: 103, fetched: 276, read: 120, written: 84 }
}

test "once a value is in memory, the stack machine uses the room that this has freed" {
  // push c, push d, push e, sub, sub, pop t, push a, push b, push t, sub, sub, pop x, halt
  chain = "given a = 1, b = 2, c = 3, d = 4, e = 5; x = a - (b - (c - (d - e)))"
  expect figures(:stack, chain, registers: 3)
    == Cost { code: 29, instructions: 13, fetched: 29, read: 24, written: 8, temporaries: 1 }
}

test "the memory-to-memory machine's figures, worked by hand" {
  // add t1 a b, sub t2 c d, mul x t1 t2, halt
  expect figures(:memory, product)
    == Cost { code: 22, instructions: 4, fetched: 22, read: 24, written: 12, temporaries: 2 }
  expect figures(:memory, countdown)
    == Cost { code: 25, instructions: 32, fetched: 205, read: 120, written: 84 }
}

test "the load-store machine's figures, worked by hand" {
  // Four loads, three operations, a store and a halt.
  expect figures(:load_store, product, registers: 3)
    == Cost { code: 30, instructions: 9, fetched: 30, read: 16, written: 4 }

  // With two registers, a + b is stored and loaded again.
  expect figures(:load_store, product, registers: 2)
    == Cost { code: 38, instructions: 11, fetched: 38, read: 20, written: 8, temporaries: 1 }
  expect figures(:load_store, countdown, registers: 2)
    == Cost { code: 37, instructions: 73, fetched: 298, read: 80, written: 84 }
}

test "the load-store machine keeps busy variables in the registers that are left over" {
  // The counter gets the first, and s is then loaded and stored just once.
  expect figures(:load_store, countdown, registers: 3)
    == Cost { code: 25, instructions: 52, fetched: 214, read: 40, written: 40 }
  expect figures(:load_store, countdown, registers: 4)
    == Cost { code: 25, instructions: 34, fetched: 142, read: 4, written: 4 }

  // A partial result isn't pushed out to memory to make room for a variable.
  expect figures(:load_store, "{product}; y = x; z = x", registers: 3).temporaries == 0
}

test "of two equally busy variables, the one that an assignment reads first gets the register" {
  // There's one register to spare. An item's index is read before its new value.
  (work, expected) = each(("a = b; a = b", "b"), ("v[a] = b; v[a] = b", "a"))
  job = plan_of("given v[1], a = 0, b = 0; {work}")
  expect allocate(job, 3).residents.map(resident => job.names[resident.variable]) == [expected]
}

test "the load-store machine loads only what's given, and stores only answers that change" {
  // All three variables and the counter have registers. Only a is loaded, and only x and y stored.
  source = "given a = 3; repeat a \{ x = a * a; y = x + x \}; y = y + 1"
  expect figures(:load_store, source) is Cost { read: 4, written: 8, temporaries: 0, .. }
}

test "the figures for a product of two items, worked by hand" {
  source = "given a = [2, 3], b = [5, 7], i = 1; x = a[i] * b[i]"

  // load a[i], mul b[i], store x, halt
  expect figures(:accumulator, source)
    == Cost { code: 14, instructions: 4, fetched: 14, read: 16, written: 4 }

  // push i, push a[], push i, push b[], mul, pop x, halt
  expect figures(:stack, source, registers: 2)
    == Cost { code: 17, instructions: 7, fetched: 17, read: 16, written: 4 }

  // mul x a[i] b[i], halt
  expect figures(:memory, source)
    == Cost { code: 13, instructions: 2, fetched: 13, read: 16, written: 4 }

  // Each item takes two loads, unless i has a register of its own.
  expect figures(:load_store, source, registers: 2)
    == Cost { code: 24, instructions: 7, fetched: 24, read: 16, written: 4 }
  expect figures(:load_store, source)
    == Cost { code: 20, instructions: 6, fetched: 20, read: 12, written: 4 }
}

test "the figures for copying an item, worked by hand" {
  source = "given v[2], w = [5, 7], i = 1; v[i] = w[i]"
  expect figures(:accumulator, source)
    == Cost { code: 11, instructions: 3, fetched: 11, read: 12, written: 4 }
  expect figures(:stack, source, registers: 2)
    == Cost { code: 13, instructions: 5, fetched: 13, read: 12, written: 4 }
  expect figures(:memory, source)
    == Cost { code: 11, instructions: 2, fetched: 11, read: 12, written: 4 }
  expect figures(:load_store, source, registers: 2)
    == Cost { code: 17, instructions: 5, fetched: 17, read: 12, written: 4 }
  expect figures(:load_store, source)
    == Cost { code: 13, instructions: 4, fetched: 13, read: 8, written: 4 }
}

test "a computed index that waits in memory is a temporary" {
  source = "given v[3], i = 1; v[i + i] = i - v[i]"
  expect figures(each(Machine.all), source, registers: 2).temporaries == 1
  expect figures(each(Machine.stack, Machine.load_store), source, registers: 3).temporaries == 0
}

test "an item is charged every time, even straight after it's stored" {
  source = "given v[1]; repeat 1 \{ v[0] = 5; v[0] = v[0] * v[0] \}"
  machine = each(Machine.all)
  (busy, idle) = (figures(machine, source), figures(machine, "repeat 1 \{\}"))
  expect busy.read - idle.read == 8 and busy.written - idle.written == 8
}

test "lengthening a list doesn't lengthen the code" {
  machine = each(Machine.all)
  work = "w[3], s = 1; repeat 2 as i \{ w[i + 1] = v[i] + w[0]; v[1] = s \}"
  expect figures(machine, "given v[2], {work}") == figures(machine, "given v[32000], {work}")
}

test "items are read on every machine, however their indexes nest" {
  source =
    "given v = [2, 0, 1], i = 1; x = v[v[i]] - v[v[i - 1] - v[i + 1]] - (v[0] - v[i * 2] * 9)"
  expect run_on(each(Machine.all), source, registers: each(2..=5)).answers == [2, 0, 1, 1, 9]
}

test "a variable isn't overwritten while its own assignment still reads it" {
  source = "given a = 5, b = 3; a = (a - b) * (b - a) - a; b = a - (b - a * b); a = a"
  expect run_on(each(Machine.all), source, registers: each(2..=6)).answers == [-9, -39]
}

test "loops that are skipped, nested, empty or change their own count" {
  machine = each(Machine.all)
  expect run_on(machine, "given n = -2147483648; repeat n \{ n = 1 \}").answers == [-2_147_483_648]
  expect run_on(machine, "repeat 0 \{ a = 1 \}; repeat 1 - 1 \{ b = 1 \}; repeat 3 \{\}").answers
    == [0, 0]
  expect run_on(machine, "n = 3; repeat n \{ n = n + 1 \}; m = n").answers == [6, 6]

  nested = "given i = 0, s = 0; repeat 4 \{ repeat i \{ s = s + i \}; i = i + 1 \}"
  expect run_on(machine, nested).answers == [4, 14]
}

test "loops with a variable, which is 0 if the loop is skipped" {
  source = """
    given n = 4, k = 7, s = 0
    repeat n as n \{ repeat n as j \{ s = s * 10 + j + 1 \} \}
    repeat -5 as k \{\}
    repeat 2 as i \{\}
    """
  expect run_on(each(Machine.all), source, registers: each(2, 3, 16)).answers
    == [4, 0, 112_123, 3, 2]
}

test "arithmetic wraps on every machine" {
  source = "given top = 2147483647; a = top + 1; b = a / -1; c = top * top; d = a % -1; e = -a - 1"
  expect run_on(each(Machine.all), source).answers
    == [2_147_483_647, -2_147_483_648, -2_147_483_648, 1, 0, 2_147_483_647]
}

test "swaps of several kinds share four registers with a loop's variables" {
  source = """
    given v = [2, 0, 1], k = 1, x = 0, s = 0
    repeat 4 as i \{
      s = s * 10 + v[0]
      swap v[0], v[k]
      swap k, v[k]
      swap v[2], x
    \}
    """
  expect run_on(each(Machine.all), source, registers: 4).answers == [0, 1, 1, 0, 2, 2000, 4]
}

test "both of a swap's indexes are worked out before anything changes" {
  (a, b, expected) = each<(Str, Str, List<Word>)>(
    ("i", "v[i]", [1, 1, 0, 2]),
    ("i", "v[i - 1]", [1, 2, 0, 1]),
    ("i", "v[i + 1]", [1, 2, 1, 0]),
    ("v[0]", "v[v[0]]", [2, 1, 0, 1]),
    ("v[v[i]]", "v[v[2]]", [0, 2, 1, 1]),
    ("v[i]", "v[2 - i]", [1, 2, 0, 1]),
  )

  // In a loop, i gets a register if there's one to spare.
  swap = each("swap {a}, {b}", "swap {b}, {a}", "repeat 1 \{ swap {a}, {b} \}")
  source = "given v = [1, 2, 0], i = 1; {swap}"
  for registers in 2..=5 {
    for machine in Machine.all {
      expect run_on(machine, source, registers).answers == expected
    }
  }
}

test "a calculation that doesn't fit is refused" {
  machine = each(Machine.all)
  expect machine.compile(plan_of("a = 1000\n".repeat(11_000)), 8) fails TooMuchCode { .. }
}
