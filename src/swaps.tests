// Checks what a swap costs: first on examples that were worked by hand, and then on the load-store
// machine for every pair of kinds of place.
import ./cpu { RegisterCount }
import ./helpers { Cost, figures, plan_of, run_on }
import ./load_store/allocation { allocate }
import ./machines { Machine }

test "the figures for swapping two variables, worked by hand" {
  source = "given a = 1, b = 2; swap a, b"
  registers = each(2, 8)

  // load a, store t, load b, store a, load t, store b, halt
  expect figures(:accumulator, source)
    == Cost { code: 19, instructions: 7, fetched: 19, read: 12, written: 12, temporaries: 1 }

  // push a, push b, pop a, pop b, halt
  expect figures(:stack, source, registers)
    == Cost { code: 13, instructions: 5, fetched: 13, read: 8, written: 8 }

  // move t a, move a b, move b t, halt
  expect figures(:memory, source)
    == Cost { code: 16, instructions: 4, fetched: 16, read: 12, written: 12, temporaries: 1 }

  // Two loads, two stores and a halt.
  expect figures(:load_store, source, registers)
    == Cost { code: 17, instructions: 5, fetched: 17, read: 8, written: 8 }
}

test "two variables are swapped with no temporary in memory, whichever have registers" {
  source = "given a = 1, b = 2, c = 3; repeat 4 \{ swap a, b; swap c, a; swap b, b \}"
  run = run_on(each(Machine.stack, Machine.load_store), source, registers: each(2..=16))
  expect run.answers == [3, 1, 2]
  expect run.counts.temporaries_stored == 0
}

test "a swap leaves out a load that would come straight after its store" {
  source = "given a = 1, b = 2; a = 5; swap a, b"
  expect figures(:accumulator, source).read == 8
  expect figures(:load_store, source, registers: 2).read == 4
}

test "the figures for swapping two items, worked by hand" {
  source = "given v = [5, 6, 7], i = 0, j = 2; swap v[i], v[j]"

  // load v[i], store t, load v[j], store v[i], load t, store v[j], halt
  expect figures(:accumulator, source)
    == Cost { code: 27, instructions: 7, fetched: 27, read: 28, written: 12, temporaries: 1 }

  // push i, push v[], push j, push v[], push i, pop v[], push j, pop v[], halt
  expect figures(:stack, source, registers: 3)
    == Cost { code: 25, instructions: 9, fetched: 25, read: 24, written: 8 }
  expect figures(:stack, source, registers: 2)
    == Cost { code: 31, instructions: 11, fetched: 31, read: 28, written: 12, temporaries: 1 }

  // move t v[i], move v[i] v[j], move v[j] t, halt
  expect figures(:memory, source)
    == Cost { code: 27, instructions: 4, fetched: 27, read: 28, written: 12, temporaries: 1 }

  // Four loads and two stores. With three registers j is loaded twice, and with two v[i] is stored.
  expect figures(:load_store, source, registers: 4)
    == Cost { code: 25, instructions: 7, fetched: 25, read: 16, written: 8 }
  expect figures(:load_store, source, registers: 3)
    == Cost { code: 29, instructions: 8, fetched: 29, read: 20, written: 8 }
  expect figures(:load_store, source, registers: 2)
    == Cost { code: 37, instructions: 10, fetched: 37, read: 24, written: 12, temporaries: 1 }
}

test "a swap loads a small number twice, and not a variable or a large number" {
  // With three registers, the 1 is loaded twice and i once.
  by_variable = "given v = [5, 6], i = 0; swap {each("v[1], v[i]", "v[i], v[1]")}"
  expect figures(:load_store, by_variable, 3)
    == Cost { code: 27, instructions: 8, fetched: 27, read: 12, written: 8 }

  // With two, the 0 is loaded twice and the 200 once, and v[200] is stored.
  by_number = "given v[201]; swap {each("v[0], v[200]", "v[200], v[0]")}"
  expect figures(:load_store, by_number, 2)
    == Cost { code: 37, instructions: 10, fetched: 37, read: 12, written: 12, temporaries: 1 }
}

const busy_loop = "given v = [1, 2], x = 7, s = 0; repeat 1000 \{ s = s + 1 \}"

test "a swap leaves a busy loop the registers that it can do without" {
  // This swap takes two registers, so s and the counter have the other two.
  expect figures(:load_store, "{busy_loop}; swap x, v[0]", 4)
    == Cost { code: 47, instructions: 3010, fetched: 10_037, read: 12, written: 12 }

  // This one takes three, and a fourth only if no variable wants it.
  items = "{busy_loop}; swap v[0], v[1]"
  expect figures(:load_store, items, 4)
    == Cost { code: 50, instructions: 5009, fetched: 18_032, read: 4008, written: 4008 }
  expect figures(:load_store, items, 5)
    == Cost { code: 50, instructions: 3011, fetched: 10_040, read: 12, written: 12 }
  expect figures(:load_store, items, 8)
    == Cost { code: 47, instructions: 3010, fetched: 10_037, read: 12, written: 12 }
}

test "a swap with two computed indexes keeps four registers, even from its own loops" {
  transpose = """
    given m = [1, 2, 3, 4], n = 2
    repeat n as i \{ repeat i as j \{ swap m[i * n + j], m[j * n + i] \} \}
    """
  expect figures(:load_store, transpose, 4)
    == Cost { code: 151, instructions: 54, fetched: 200, read: 80, written: 56 }
}

data Stored { accumulator: Int, stack: Int, memory: Int, load_store: Int }

// The temporaries that each machine stores for a swap, which are the same whichever place is first.
fn stored_by_swap(first: Str, second: Str, registers: RegisterCount) -> Stored {
  places = each("{first}, {second}", "{second}, {first}")
  source = "given v[3], x = 5, i = 0, j = 1; swap {places}"
  Stored {
    accumulator: figures(:accumulator, source, registers).temporaries,
    stack: figures(:stack, source, registers).temporaries,
    memory: figures(:memory, source, registers).temporaries,
    load_store: figures(:load_store, source, registers).temporaries,
  }
}

test "a swap stores its first value and its computed indexes, unless they can wait in registers" {
  expect stored_by_swap("x", "v[i]", 2)
    == Stored { accumulator: 1, stack: 0, memory: 1, load_store: 0 }
  expect stored_by_swap("i", "v[i]", 2)
    == Stored { accumulator: 1, stack: 1, memory: 1, load_store: 1 }
  expect stored_by_swap("i", "v[i]", 3)
    == Stored { accumulator: 1, stack: 0, memory: 1, load_store: 0 }
  expect stored_by_swap("x", "v[i + 1]", 2)
    == Stored { accumulator: 2, stack: 1, memory: 2, load_store: 1 }
  expect stored_by_swap("x", "v[i + 1]", 3)
    == Stored { accumulator: 2, stack: 1, memory: 2, load_store: 0 }
  expect stored_by_swap("v[i]", "v[j + 1]", 2)
    == Stored { accumulator: 2, stack: 2, memory: 2, load_store: 1 }
  expect stored_by_swap("v[i]", "v[j + 1]", 3)
    == Stored { accumulator: 2, stack: 1, memory: 2, load_store: 0 }
  expect stored_by_swap("v[i + 1]", "v[j + 1]", 2)
    == Stored { accumulator: 3, stack: 3, memory: 3, load_store: 2 }
  expect stored_by_swap("v[i + 1]", "v[j + 1]", 3)
    == Stored { accumulator: 3, stack: 2, memory: 3, load_store: 1 }
  expect stored_by_swap("v[i + 1]", "v[j + 1]", 4)
    == Stored { accumulator: 3, stack: 2, memory: 3, load_store: 0 }

  // An index that takes every register has to be computed before the other.
  deep = "v[(i * j - j * i) - (i * j - j * i)]"
  expect stored_by_swap("v[i + 1]", deep, 4).load_store == 0
}

// A simple index is a number or a variable. Any other is computed, in this many registers.
type Place = variable(Text) | simple(index: Text) | computed(index: Text, registers: Int)

fn places() -> List<Place> {
  var all: List<Place> = [:computed("v[0]", 1), :computed("j + 1", 1)], deep = "0 - 0"
  for name in ["x", "y", "i"] { all.push(:variable(name)) }
  for index in ["0", "200", "i", "j"] { all.push(:simple(index)) }
  for registers in 2..=5 {
    deep = "({deep}) - ({deep})"
    all.push(:computed(deep, registers))
  }

  all
}

fn Place.written(self) -> Text {
  match self {
    :variable(name) => name
    :simple(index) | :computed(index, _) => "v[{index}]"
  }
}

// Returns a swap that follows some work on the busy variables, of which the first is the busiest.
// They're three uses apart, since the swap may add two.
fn swap_after(busy: [Text], a: Place, b: Place) -> Text {
  work = List.filled_by(busy.size, rank => "{busy[rank]} = 0; ".repeat(60 - 3 * rank)).join("")
  "given v[201], x = 0, y = 0, i = 0, j = 0; {work}swap {a.written()}, {b.written()}"
}

// A part of a swap takes some free registers while it runs, and leaves more or fewer in use.
data Move { takes: Int, change: Int }

// One way to handle a place. Both places have to be read before either is assigned.
data Way { reading: List<Move>, assigning: List<Move> }

fn value_size(place: Place, residents: [Text]) -> Int {
  Int(not (place is :variable(name) and residents.has(name)))
}

fn ways(place: Place, other: Place, residents: [Text]) -> List<Way> {
  (own, others) = (value_size(place, residents), value_size(other, residents))
  read = Move { takes: own, change: own }
  index_need = match place {
    :computed(_, registers) => registers
    :simple(index) if not residents.has(index) => 1
    else => return [Way { reading: [read], assigning: [Move { takes: 0, change: -others }] }]
  }

  find = Move { takes: index_need, change: 1 }
  assign = Move { takes: 0, change: -others - 1 }
  kept = Way { reading: [find, read], assigning: [assign] }

  // A simple index can give its register to the item and be loaded again, unless it's swapped too.
  if place is :simple(index) and other != :variable(index) {
    return [kept, Way { reading: [find], assigning: [find, assign] }]
  }

  [kept]
}

// The fewest registers for two lists of moves, however they're interleaved.
fn fewest_for(a: [Move], b: [Move], in_use: Int) -> Int {
  var peaks = List<Int>()
  if a.first() is some(next) {
    peaks.push(max(in_use + next.takes, fewest_for(a[1..], b, in_use + next.change)))
  }

  if b.first() is some(next) {
    peaks.push(max(in_use + next.takes, fewest_for(a, b[1..], in_use + next.change)))
  }

  peaks.min() else in_use
}

// The fewest registers, besides the residents', with which a swap stores no temporary.
fn fewest_registers(a: Place, b: Place, residents: [Text]) -> Int {
  var peaks = List<Int>()
  for one in ways(a, b, residents) {
    for other in ways(b, a, residents) {
      held = (one.reading + other.reading).sum(move => move.change)
      reading = fewest_for(one.reading, other.reading, 0)
      peaks.push(max(reading, fewest_for(one.assigning, other.assigning, held)))
    }
  }

  peaks.min() else panic("every place has a way")
}

test "a swap keeps from variables just the registers that it takes to store no temporary" {
  // Enough other variables are busy that no register is left over.
  busiest = each("", "i", "x", "j i", "x i y j").words().map(name => copy name)
  busy = busiest + List.filled_by(14, number => "busy{number}")
  (a, b) = (each(places()), each(places()))
  text = swap_after(busy, a, b)
  job = plan_of(text)
  for registers in [2, 3, 4, 5, 6, 7, 16] {
    var most: Int? = none
    for count in 0..=registers - 2 {
      if count + fewest_registers(a, b, busy[..count]) <= registers { most = count }
    }

    residents = allocate(job, registers).residents.map(resident => job.names[resident.variable])
    expect residents == busy[..(most else 0)]
    expect (run_on(:load_store, text, registers).counts.temporaries_stored == 0)
      == (most is not none)
  }
}

test "a swap costs the same whichever place is written first" {
  busy = each("", "i", "x", "j i", "x i y j").words().map(name => copy name) + ["busy"]
  (a, b) = (each(places()), each(places()))
  for registers in 2..=8 {
    expect run_on(:load_store, swap_after(busy, a, b), registers).counts
      == run_on(:load_store, swap_after(busy, b, a), registers).counts
  }
}

// Indexes, and the traffic of loading each: the instruction's bytes, and any word that it reads.
const load_costs: List<(Text, Int)> = [("0", 3), ("127", 3), ("128", 6), ("i", 8), ("j", 8)]

test "a swap that's short of registers pays for one more load of its cheaper index" {
  ((a, a_cost), (b, b_cost)) = (each(load_costs), each(load_costs))
  if a == b { return }  // A variable that's used twice would get a register.

  text = swap_after([], :simple(a), :simple(b))
  with_four = run_on(:load_store, text, 4).counts.traffic()
  expect run_on(:load_store, text, 3).counts.traffic() == with_four + min(a_cost, b_cost)

  // With two, a value is also stored and loaded again, which takes 8 bytes each way.
  expect run_on(:load_store, text, 2).counts.traffic() == with_four + min(a_cost, b_cost) + 16
}
