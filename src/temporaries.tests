// Checks that a machine stores no more temporary values than it has to, by trying every order in
// which an expression could be computed, and every choice of what to store.
import random
import ./calculation { Expression }
import ./cpu { RegisterCount }
import ./helpers { run_on }
import ./machines { Machine }
import ./parser

// Makes up an expression in which each of these variables is used once, so none gets a register of
// its own. Many lean to the right, since it takes a long chain to fill a large stack.
fn any_expression(
  first: Int,
  count: Int,
  lean: Int,
  has_items: Bool,
  edit rng: random.Rng,
) -> Text {
  if has_items and rng.below(5) == 0 {
    return "w[{any_expression(first, count, lean, has_items, edit rng)}]"
  }

  if count == 1 { return "v{first}" }
  on_left = if rng.below(lean) == 0 { 1 + rng.below(count - 1) } else { 1 }
  left = any_expression(first, on_left, lean, has_items, edit rng)
  right = any_expression(first + on_left, count - on_left, lean, has_items, edit rng)
  "({left} {Char("+*----".bytes[rng.below(6)])} {right})"
}

// The fewest stores with which an expression's value can be had, for each number of free registers.
fn fewest_stores(expression: Expression, machine: Machine, registers: Int) -> List<Int?> {
  // An item takes its index's place.
  if expression is :item(_, index) { return fewest_stores(index, machine, registers) }

  var fewest = List<Int?>()
  :binary(operator, left, right) = expression else {
    for free in 0..=registers {
      fewest.push(if free == 0 { none } else { 0 })
    }

    return fewest
  }

  // Only the load-store machine names its operands, so only it can compute any right side first.
  (a, b) = (fewest_stores(left, machine, registers), fewest_stores(right, machine, registers))
  can_swap = machine is :load_store or operator is :add | :multiply
  in_registers = List.filled_by(registers + 1, free => {
    lesser(in_order(a, b, free), if can_swap { in_order(b, a, free) } else { none })
  })

  // Or it's computed beforehand with every register, and stored. Then one is enough to load it.
  stored = in_registers[registers].map(stores => stores + 1)
  for free, stores in in_registers {
    fewest.push(if free == 0 { none } else { lesser(stores, stored) })
  }

  fewest
}

fn in_order(first: [Int?], second: [Int?], free: Int) -> Int? {
  (try first[free]) + (try second[free - 1])
}

fn lesser(a: Int?, b: Int?) -> Int? {
  if a is some(x) and b is some(y) { min(x, y) } else { a else b }
}

// Returns an expression that takes as many registers as a calculation's one assignment does.
fn expression_for(source: Str) -> Expression {
  match parser.parse(source).statements[0].action {
    :assign(:variable(_), value) => value

    // The store needs the value and the index, in order, as a subtraction would.
    :assign(:item(_, index), value) => :binary(:subtract, value, index)
    else => panic("no assignment")
  }
}

fn any_lean(edit rng: random.Rng) -> Int { [1, 3, 20][rng.below(3)] }

fn any_variable_assignment(edit rng: random.Rng) -> Text {
  count = 1 + rng.below(80)
  lean = any_lean(edit rng)
  givens = List.filled_by(count, index => "v{index} = {index + 2}").join(", ")
  "given {givens}; x = {any_expression(0, count, lean, false, edit rng)}"
}

fn any_item_assignment(edit rng: random.Rng) -> Text {
  (in_index, in_value) = (1 + rng.below(20), 1 + rng.below(20))
  lean = any_lean(edit rng)

  // With nothing but zeros, every index is inside the list.
  givens = List.filled_by(in_index + in_value, index => "v{index} = 0").join(", ")
  index = any_expression(0, in_index, lean, true, edit rng)
  value = any_expression(in_index, in_value, lean, true, edit rng)
  "given w[1], {givens}; w[{index}] = {value}"
}

// Compares the machines with the model on made-up assignments, with 2 to `most_registers` in turn.
fn check_fewest_stores(any_assignment: fn(edit random.Rng) -> Text, most_registers: RegisterCount) {
  machine = each(Machine.stack, Machine.load_store)
  var rng = random.new(1), spilled = 0
  for trial in 0..300 {
    registers = RegisterCount(2 + trial % (most_registers - 1))
    source = any_assignment(edit rng)
    stored = run_on(machine, source, registers).counts.temporaries_stored
    expect fewest_stores(expression_for(source), machine, registers)[registers] == stored
    spilled += Int(stored > 0)
  }

  expect spilled >= 15
}

test "a machine with registers stores as few temporaries as any order of work would" {
  check_fewest_stores(any_variable_assignment, most_registers: 16)
}

test "the same goes for items, and for an item's index and its new value" {
  check_fewest_stores(any_item_assignment, most_registers: 5)
}
