import ./helpers { Cost, figures, plan_of, run_on }

const product = "given a = 1, b = 2, c = 7, d = 3; x = (a + b) * (c - d)"
const countdown = "given s = 0; repeat 10 \{ s = s + 1000 \}"

test "the accumulator machine's figures, worked by hand" {
  // load c, sub d, store t, load a, add b, mul t, store x, halt
  expect figures(:accumulator, product)
    == Cost { code: 22, instructions: 8, fetched: 22, read: 20, written: 8, temporaries: 1 }

  // Setting the counter takes 5 bytes, and each pass takes 7 instructions in 22 bytes.
  expect figures(:accumulator, countdown)
    == Cost { code: 28, instructions: 73, fetched: 226, read: 80, written: 84 }
}

test "the stack machine's figures, worked by hand" {
  // push a, push b, add, push c, push d, sub, mul, pop x, halt
  expect figures(:stack, product, registers: 3)
    == Cost { code: 19, instructions: 9, fetched: 19, read: 16, written: 4 }

  // With two registers, c - d is popped and pushed again.
  expect figures(:stack, product, registers: 2)
    == Cost { code: 25, instructions: 11, fetched: 25, read: 20, written: 8, temporaries: 1 }
  expect figures(:stack, countdown)
    == Cost { code: 33, instructions: 103, fetched: 276, read: 120, written: 84 }
}

test "once a value is in memory, the stack machine uses the room that this has freed" {
  // push c, push d, push e, sub, sub, pop t, push a, push b, push t, sub, sub, pop x, halt
  chain = "given a = 1, b = 2, c = 3, d = 4, e = 5; x = a - (b - (c - (d - e)))"
  expect figures(:stack, chain, registers: 3)
    == Cost { code: 29, instructions: 13, fetched: 29, read: 24, written: 8, temporaries: 1 }
}

test "the memory-to-memory machine's figures, worked by hand" {
  // add t1 a b, sub t2 c d, mul x t1 t2, halt
  expect figures(:memory, product)
    == Cost { code: 22, instructions: 4, fetched: 22, read: 24, written: 12, temporaries: 2 }
  expect figures(:memory, countdown)
    == Cost { code: 25, instructions: 32, fetched: 205, read: 120, written: 84 }
}

test "the load-store machine's figures, worked by hand" {
  // Four loads, three operations, a store and a halt.
  expect figures(:load_store, product, registers: 3)
    == Cost { code: 30, instructions: 9, fetched: 30, read: 16, written: 4 }

  // With two registers, a + b is stored and loaded again.
  expect figures(:load_store, product, registers: 2)
    == Cost { code: 38, instructions: 11, fetched: 38, read: 20, written: 8, temporaries: 1 }
  expect figures(:load_store, countdown, registers: 2)
    == Cost { code: 37, instructions: 73, fetched: 298, read: 80, written: 84 }
}

test "the load-store machine keeps busy variables in the registers that are left over" {
  // The counter gets the first, and s is then loaded and stored just once.
  expect figures(:load_store, countdown, registers: 3)
    == Cost { code: 25, instructions: 52, fetched: 214, read: 40, written: 40 }
  expect figures(:load_store, countdown, registers: 4)
    == Cost { code: 25, instructions: 34, fetched: 142, read: 4, written: 4 }

  // A partial result isn't pushed out to memory to make room for a variable.
  expect figures(:load_store, "{product}; y = x; z = x", registers: 3).temporaries == 0
}

test "of two equally busy variables, the one that an assignment reads first gets the register" {
  // There's one register to spare. An item's index is read before its new value.
  (work, expected) = each(("a = b; a = b", "b"), ("v[a] = b; v[a] = b", "a"))
  job = plan_of("given v[1], a = 0, b = 0; {work}")
  expect allocate(job, 3).residents.map(resident => job.names[resident.variable]) == [expected]
}

test "the load-store machine loads only what's given, and stores only answers that change" {
  // All three variables and the counter have registers. Only a is loaded, and only x and y stored.
  source = "given a = 3; repeat a \{ x = a * a; y = x + x \}; y = y + 1"
  expect figures(:load_store, source) is Cost { read: 4, written: 8, temporaries: 0, .. }
}

test "the figures for a product of two items, worked by hand" {
  source = "given a = [2, 3], b = [5, 7], i = 1; x = a[i] * b[i]"

  // load a[i], mul b[i], store x, halt
  expect figures(:accumulator, source)
    == Cost { code: 14, instructions: 4, fetched: 14, read: 16, written: 4 }

  // push i, push a[], push i, push b[], mul, pop x, halt
  expect figures(:stack, source, registers: 2)
    == Cost { code: 17, instructions: 7, fetched: 17, read: 16, written: 4 }

  // mul x a[i] b[i], halt
  expect figures(:memory, source)
    == Cost { code: 13, instructions: 2, fetched: 13, read: 16, written: 4 }

  // Each item takes two loads, unless i has a register of its own.
  expect figures(:load_store, source, registers: 2)
    == Cost { code: 24, instructions: 7, fetched: 24, read: 16, written: 4 }
  expect figures(:load_store, source)
    == Cost { code: 20, instructions: 6, fetched: 20, read: 12, written: 4 }
}

test "the figures for copying an item, worked by hand" {
  source = "given v[2], w = [5, 7], i = 1; v[i] = w[i]"
  expect figures(:accumulator, source)
    == Cost { code: 11, instructions: 3, fetched: 11, read: 12, written: 4 }
  expect figures(:stack, source, registers: 2)
    == Cost { code: 13, instructions: 5, fetched: 13, read: 12, written: 4 }
  expect figures(:memory, source)
    == Cost { code: 11, instructions: 2, fetched: 11, read: 12, written: 4 }
  expect figures(:load_store, source, registers: 2)
    == Cost { code: 17, instructions: 5, fetched: 17, read: 12, written: 4 }
  expect figures(:load_store, source)
    == Cost { code: 13, instructions: 4, fetched: 13, read: 8, written: 4 }
}

test "a computed index that waits in memory is a temporary" {
  source = "given v[3], i = 1; v[i + i] = i - v[i]"
  expect figures(each(Machine.all), source, registers: 2).temporaries == 1
  expect figures(each(Machine.stack, Machine.load_store), source, registers: 3).temporaries == 0
}

test "an item is charged every time, even straight after it's stored" {
  source = "given v[1]; repeat 1 \{ v[0] = 5; v[0] = v[0] * v[0] \}"
  machine = each(Machine.all)
  (busy, idle) = (figures(machine, source), figures(machine, "repeat 1 \{\}"))
  expect busy.read - idle.read == 8 and busy.written - idle.written == 8
}

test "lengthening a list doesn't lengthen the code" {
  machine = each(Machine.all)
  work = "w[3], s = 1; repeat 2 as i \{ w[i + 1] = v[i] + w[0]; v[1] = s \}"
  expect figures(machine, "given v[2], {work}") == figures(machine, "given v[32000], {work}")
}

test "items are read on every machine, however their indexes nest" {
  source =
    "given v = [2, 0, 1], i = 1; x = v[v[i]] - v[v[i - 1] - v[i + 1]] - (v[0] - v[i * 2] * 9)"
  expect run_on(each(Machine.all), source, registers: each(2..=5)).answers == [2, 0, 1, 1, 9]
}

test "a variable isn't overwritten while its own assignment still reads it" {
  source = "given a = 5, b = 3; a = (a - b) * (b - a) - a; b = a - (b - a * b); a = a"
  expect run_on(each(Machine.all), source, registers: each(2..=6)).answers == [-9, -39]
}

test "loops that are skipped, nested, empty or change their own count" {
  machine = each(Machine.all)
  expect run_on(machine, "given n = -2147483648; repeat n \{ n = 1 \}").answers == [-2_147_483_648]
  expect run_on(machine, "repeat 0 \{ a = 1 \}; repeat 1 - 1 \{ b = 1 \}; repeat 3 \{\}").answers
    == [0, 0]
  expect run_on(machine, "n = 3; repeat n \{ n = n + 1 \}; m = n").answers == [6, 6]

  nested = "given i = 0, s = 0; repeat 4 \{ repeat i \{ s = s + i \}; i = i + 1 \}"
  expect run_on(machine, nested).answers == [4, 14]
}

test "loops with a variable, which is 0 if the loop is skipped" {
  source = """
    given n = 4, k = 7, s = 0
    repeat n as n \{ repeat n as j \{ s = s * 10 + j + 1 \} \}
    repeat -5 as k \{\}
    repeat 2 as i \{\}
    """
  expect run_on(each(Machine.all), source, registers: each(2, 3, 16)).answers
    == [4, 0, 112_123, 3, 2]
}

test "arithmetic wraps on every machine" {
  source = "given top = 2147483647; a = top + 1; b = a / -1; c = top * top; d = a % -1; e = -a - 1"
  expect run_on(each(Machine.all), source).answers
    == [2_147_483_647, -2_147_483_648, -2_147_483_648, 1, 0, 2_147_483_647]
}

test "the figures for swapping two variables, worked by hand" {
  source = "given a = 1, b = 2; swap a, b"
  registers = each(2, 8)

  // load a, store t, load b, store a, load t, store b, halt
  expect figures(:accumulator, source)
    == Cost { code: 19, instructions: 7, fetched: 19, read: 12, written: 12, temporaries: 1 }

  // push a, push b, pop a, pop b, halt
  expect figures(:stack, source, registers)
    == Cost { code: 13, instructions: 5, fetched: 13, read: 8, written: 8 }

  // move t a, move a b, move b t, halt
  expect figures(:memory, source)
    == Cost { code: 16, instructions: 4, fetched: 16, read: 12, written: 12, temporaries: 1 }

  // Two loads, two stores and a halt.
  expect figures(:load_store, source, registers)
    == Cost { code: 17, instructions: 5, fetched: 17, read: 8, written: 8 }
}

test "two variables are swapped with no temporary in memory, whichever have registers" {
  source = "given a = 1, b = 2, c = 3; repeat 4 \{ swap a, b; swap c, a; swap b, b \}"
  run = run_on(each(Machine.stack, Machine.load_store), source, registers: each(2..=16))
  expect run.answers == [3, 1, 2]
  expect run.counts.temporaries_stored == 0
}

test "a swap leaves out a load that would come straight after its store" {
  source = "given a = 1, b = 2; a = 5; swap a, b"
  expect figures(:accumulator, source).read == 8
  expect figures(:load_store, source, registers: 2).read == 4
}

test "the figures for swapping two items, worked by hand" {
  source = "given v = [5, 6, 7], i = 0, j = 2; swap v[i], v[j]"

  // load v[i], store t, load v[j], store v[i], load t, store v[j], halt
  expect figures(:accumulator, source)
    == Cost { code: 27, instructions: 7, fetched: 27, read: 28, written: 12, temporaries: 1 }

  // push i, push v[], push j, push v[], push i, pop v[], push j, pop v[], halt
  expect figures(:stack, source, registers: 3)
    == Cost { code: 25, instructions: 9, fetched: 25, read: 24, written: 8 }
  expect figures(:stack, source, registers: 2)
    == Cost { code: 31, instructions: 11, fetched: 31, read: 28, written: 12, temporaries: 1 }

  // move t v[i], move v[i] v[j], move v[j] t, halt
  expect figures(:memory, source)
    == Cost { code: 27, instructions: 4, fetched: 27, read: 28, written: 12, temporaries: 1 }

  // Four loads and two stores. With three registers j is loaded twice, and with two v[i] is stored.
  expect figures(:load_store, source, registers: 4)
    == Cost { code: 25, instructions: 7, fetched: 25, read: 16, written: 8 }
  expect figures(:load_store, source, registers: 3)
    == Cost { code: 29, instructions: 8, fetched: 29, read: 20, written: 8 }
  expect figures(:load_store, source, registers: 2)
    == Cost { code: 37, instructions: 10, fetched: 37, read: 24, written: 12, temporaries: 1 }
}

test "a swap loads a small number twice, and not a variable or a large number" {
  // With three registers, the 1 is loaded twice and i once.
  by_variable = "given v = [5, 6], i = 0; swap {each("v[1], v[i]", "v[i], v[1]")}"
  expect figures(:load_store, by_variable, 3)
    == Cost { code: 27, instructions: 8, fetched: 27, read: 12, written: 8 }

  // With two, the 0 is loaded twice and the 200 once, and v[200] is stored.
  by_number = "given v[201]; swap {each("v[0], v[200]", "v[200], v[0]")}"
  expect figures(:load_store, by_number, 2)
    == Cost { code: 37, instructions: 10, fetched: 37, read: 12, written: 12, temporaries: 1 }
}

const busy_loop = "given v = [1, 2], x = 7, s = 0; repeat 1000 \{ s = s + 1 \}"

test "a swap leaves a busy loop the registers that it can do without" {
  // This swap takes two registers, so s and the counter have the other two.
  expect figures(:load_store, "{busy_loop}; swap x, v[0]", 4)
    == Cost { code: 47, instructions: 3010, fetched: 10_037, read: 12, written: 12 }

  // This one takes three, and a fourth only if no variable wants it.
  items = "{busy_loop}; swap v[0], v[1]"
  expect figures(:load_store, items, 4)
    == Cost { code: 50, instructions: 5009, fetched: 18_032, read: 4008, written: 4008 }
  expect figures(:load_store, items, 5)
    == Cost { code: 50, instructions: 3011, fetched: 10_040, read: 12, written: 12 }
  expect figures(:load_store, items, 8)
    == Cost { code: 47, instructions: 3010, fetched: 10_037, read: 12, written: 12 }
}

test "a swap with two computed indexes keeps four registers, even from its own loops" {
  transpose = """
    given m = [1, 2, 3, 4], n = 2
    repeat n as i \{ repeat i as j \{ swap m[i * n + j], m[j * n + i] \} \}
    """
  expect figures(:load_store, transpose, 4)
    == Cost { code: 151, instructions: 54, fetched: 200, read: 80, written: 56 }
}

test "swaps of several kinds share four registers with a loop's variables" {
  source = """
    given v = [2, 0, 1], k = 1, x = 0, s = 0
    repeat 4 as i \{
      s = s * 10 + v[0]
      swap v[0], v[k]
      swap k, v[k]
      swap v[2], x
    \}
    """
  expect run_on(each(Machine.all), source, registers: 4).answers == [0, 1, 1, 0, 2, 2000, 4]
}

data Stored { accumulator: Int, stack: Int, memory: Int, load_store: Int }

// The temporaries that each machine stores for a swap, which are the same whichever place is first.
fn stored_by_swap(first: Str, second: Str, registers: RegisterCount) -> Stored {
  places = each("{first}, {second}", "{second}, {first}")
  source = "given v[3], x = 5, i = 0, j = 1; swap {places}"
  Stored {
    accumulator: figures(:accumulator, source, registers).temporaries,
    stack: figures(:stack, source, registers).temporaries,
    memory: figures(:memory, source, registers).temporaries,
    load_store: figures(:load_store, source, registers).temporaries,
  }
}

test "a swap stores its first value and its computed indexes, unless they can wait in registers" {
  expect stored_by_swap("x", "v[i]", 2)
    == Stored { accumulator: 1, stack: 0, memory: 1, load_store: 0 }
  expect stored_by_swap("i", "v[i]", 2)
    == Stored { accumulator: 1, stack: 1, memory: 1, load_store: 1 }
  expect stored_by_swap("i", "v[i]", 3)
    == Stored { accumulator: 1, stack: 0, memory: 1, load_store: 0 }
  expect stored_by_swap("x", "v[i + 1]", 2)
    == Stored { accumulator: 2, stack: 1, memory: 2, load_store: 1 }
  expect stored_by_swap("x", "v[i + 1]", 3)
    == Stored { accumulator: 2, stack: 1, memory: 2, load_store: 0 }
  expect stored_by_swap("v[i]", "v[j + 1]", 2)
    == Stored { accumulator: 2, stack: 2, memory: 2, load_store: 1 }
  expect stored_by_swap("v[i]", "v[j + 1]", 3)
    == Stored { accumulator: 2, stack: 1, memory: 2, load_store: 0 }
  expect stored_by_swap("v[i + 1]", "v[j + 1]", 2)
    == Stored { accumulator: 3, stack: 3, memory: 3, load_store: 2 }
  expect stored_by_swap("v[i + 1]", "v[j + 1]", 3)
    == Stored { accumulator: 3, stack: 2, memory: 3, load_store: 1 }
  expect stored_by_swap("v[i + 1]", "v[j + 1]", 4)
    == Stored { accumulator: 3, stack: 2, memory: 3, load_store: 0 }

  // An index that takes every register has to be computed before the other.
  deep = "v[(i * j - j * i) - (i * j - j * i)]"
  expect stored_by_swap("v[i + 1]", deep, 4).load_store == 0
}

test "both of a swap's indexes are worked out before anything changes" {
  (a, b, expected) = each<(Str, Str, List<Word>)>(
    ("i", "v[i]", [1, 1, 0, 2]),
    ("i", "v[i - 1]", [1, 2, 0, 1]),
    ("i", "v[i + 1]", [1, 2, 1, 0]),
    ("v[0]", "v[v[0]]", [2, 1, 0, 1]),
    ("v[v[i]]", "v[v[2]]", [0, 2, 1, 1]),
    ("v[i]", "v[2 - i]", [1, 2, 0, 1]),
  )

  // In a loop, i gets a register if there's one to spare.
  swap = each("swap {a}, {b}", "swap {b}, {a}", "repeat 1 \{ swap {a}, {b} \}")
  source = "given v = [1, 2, 0], i = 1; {swap}"
  for registers in 2..=5 {
    for machine in Machine.all {
      expect run_on(machine, source, registers).answers == expected
    }
  }
}

test "a calculation that doesn't fit is refused" {
  machine = each(Machine.all)
  expect machine.compile(plan_of("a = 1000\n".repeat(11_000)), 8) fails TooMuchCode { .. }
}
