// Checks what a swap costs the load-store machine, for every pair of kinds of place.
import ./helpers { plan_of, run_on }
import ./load_store/allocation { allocate }

// A simple index is a number or a variable. Any other is computed, in this many registers.
type Place = variable(Text) | simple(index: Text) | computed(index: Text, registers: Int)

fn places() -> List<Place> {
  var all: List<Place> = [:computed("v[0]", 1), :computed("j + 1", 1)], deep = "0 - 0"
  for name in ["x", "y", "i"] { all.push(:variable(name)) }
  for index in ["0", "200", "i", "j"] { all.push(:simple(index)) }
  for registers in 2..=5 {
    deep = "({deep}) - ({deep})"
    all.push(:computed(deep, registers))
  }

  all
}

fn Place.written(self) -> Text {
  match self {
    :variable(name) => name
    :simple(index) | :computed(index, _) => "v[{index}]"
  }
}

// Returns a swap that follows some work on the busy variables, of which the first is the busiest.
// They're three uses apart, since the swap may add two.
fn swap_after(busy: [Text], a: Place, b: Place) -> Text {
  work = List.filled_by(busy.size, rank => "{busy[rank]} = 0; ".repeat(60 - 3 * rank)).join("")
  "given v[201], x = 0, y = 0, i = 0, j = 0; {work}swap {a.written()}, {b.written()}"
}

// A part of a swap takes some free registers while it runs, and leaves more or fewer in use.
data Move { takes: Int, change: Int }

// One way to handle a place. Both places have to be read before either is assigned.
data Way { reading: List<Move>, assigning: List<Move> }

fn value_size(place: Place, residents: [Text]) -> Int {
  Int(not (place is :variable(name) and residents.has(name)))
}

fn ways(place: Place, other: Place, residents: [Text]) -> List<Way> {
  (own, others) = (value_size(place, residents), value_size(other, residents))
  read = Move { takes: own, change: own }
  index_need = match place {
    :computed(_, registers) => registers
    :simple(index) if not residents.has(index) => 1
    else => return [Way { reading: [read], assigning: [Move { takes: 0, change: -others }] }]
  }

  find = Move { takes: index_need, change: 1 }
  assign = Move { takes: 0, change: -others - 1 }
  kept = Way { reading: [find, read], assigning: [assign] }

  // A simple index can give its register to the item and be loaded again, unless it's swapped too.
  if place is :simple(index) and other != :variable(index) {
    return [kept, Way { reading: [find], assigning: [find, assign] }]
  }

  [kept]
}

// The fewest registers for two lists of moves, however they're interleaved.
fn fewest_for(a: [Move], b: [Move], in_use: Int) -> Int {
  var peaks = List<Int>()
  if a.first() is some(next) {
    peaks.push(max(in_use + next.takes, fewest_for(a[1..], b, in_use + next.change)))
  }

  if b.first() is some(next) {
    peaks.push(max(in_use + next.takes, fewest_for(a, b[1..], in_use + next.change)))
  }

  peaks.min() else in_use
}

// The fewest registers, besides the residents', with which a swap stores no temporary.
fn fewest_registers(a: Place, b: Place, residents: [Text]) -> Int {
  var peaks = List<Int>()
  for one in ways(a, b, residents) {
    for other in ways(b, a, residents) {
      held = (one.reading + other.reading).sum(move => move.change)
      reading = fewest_for(one.reading, other.reading, 0)
      peaks.push(max(reading, fewest_for(one.assigning, other.assigning, held)))
    }
  }

  peaks.min() else panic("every place has a way")
}

test "a swap keeps from variables just the registers that it takes to store no temporary" {
  // Enough other variables are busy that no register is left over.
  busiest = each("", "i", "x", "j i", "x i y j").words().map(name => copy name)
  busy = busiest + List.filled_by(14, number => "busy{number}")
  (a, b) = (each(places()), each(places()))
  text = swap_after(busy, a, b)
  job = plan_of(text)
  for registers in [2, 3, 4, 5, 6, 7, 16] {
    var most: Int? = none
    for count in 0..=registers - 2 {
      if count + fewest_registers(a, b, busy[..count]) <= registers { most = count }
    }

    residents = allocate(job, registers).residents.map(resident => job.names[resident.variable])
    expect residents == busy[..(most else 0)]
    expect (run_on(:load_store, text, registers).counts.temporaries_stored == 0)
      == (most is not none)
  }
}

test "a swap costs the same whichever place is written first" {
  busy = each("", "i", "x", "j i", "x i y j").words().map(name => copy name) + ["busy"]
  (a, b) = (each(places()), each(places()))
  for registers in 2..=8 {
    expect run_on(:load_store, swap_after(busy, a, b), registers).counts
      == run_on(:load_store, swap_after(busy, b, a), registers).counts
  }
}

// Indexes, and the traffic of loading each: the instruction's bytes, and any word that it reads.
const load_costs: List<(Text, Int)> = [("0", 3), ("127", 3), ("128", 6), ("i", 8), ("j", 8)]

test "a swap that's short of registers pays for one more load of its cheaper index" {
  ((a, a_cost), (b, b_cost)) = (each(load_costs), each(load_costs))
  if a == b { return }  // A variable that's used twice would get a register.

  text = swap_after([], :simple(a), :simple(b))
  with_four = run_on(:load_store, text, 4).counts.traffic()
  expect run_on(:load_store, text, 3).counts.traffic() == with_four + min(a_cost, b_cost)

  // With two, a value is also stored and loaded again, which takes 8 bytes each way.
  expect run_on(:load_store, text, 2).counts.traffic() == with_four + min(a_cost, b_cost) + 16
}
