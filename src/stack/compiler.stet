// Compiles for the stack machine. An expression is written in postfix order, unless that would
// overflow the stack. Then as few parts of it as will do are computed first, and wait in memory.
import ../calculation { Expression, Place, Variable }
import ../cpu { Operand, RegisterCount, Target, Temporary, first_temporary }
import ../meaning { State, after_all, is_defined, is_place, place_of, value_of }
import ../plan { Work }
import ../translation { Translator, runs_on }
import ../word { Operator, Word }
import ./machine { Instruction }

pub data Compiler { registers: RegisterCount }

pub Compiler is Translator {
  Instruction = Instruction

  fn compile(self, work: Work, edit code: List<Instruction>) {
    match work {
      :start => {}
      :assign(:variable(variable), value) => {
        (rest, _) = make_fit(value, @registers, first_temporary, edit code)
        compute(rest, @registers, edit code)
        code.push(:pop(variable))
      }
      :assign(:item(list, index), value) => {
        (lower, upper, _) =
          make_both_fit(value, index, false, @registers, first_temporary, edit code)
        compute(lower, @registers, edit code)
        compute(upper, @registers - 1, edit code)
        code.push(:pop_item(list))
      }
      :swap(first, second) => {
        (a, next) = target_for(first, @registers, first_temporary, edit code)
        (b, spare) = target_for(second, @registers, next, edit code)

        // Assigning an item takes a third place on the stack, for its index.
        is_cramped = a is :item(_, _) and @registers < 3
        push_from(a, edit code)
        if is_cramped { code.push(:pop(spare)) }
        push_from(b, edit code)
        pop_into(a, edit code)
        if is_cramped { code.push(:push(:memory(spare))) }
        pop_into(b, edit code)
      }
      :branch(condition, counter, _) => {
        code.push(:push(:memory(counter)))
        code.push(:jump(condition, 0))
      }
      :finish => code.push(:halt)
    }
  }

  spec fn can_start(self, state: State) -> Bool {
    state.depth == 0 and state.registers.size == @registers
  }

  spec fn represents(self, state: State, values: [Word]) -> Bool {
    @can_start(state) and state.variables == values
  }
}

// Returns where a place is, and the next spare temporary. A swap uses an index twice, and no
// instruction copies a value on the stack, so one that has to be computed waits in `spare`.
fn target_for(
  place: Place,
  room: RegisterCount,
  spare: Temporary,
  edit code: List<Instruction>,
) -> (Target, Temporary) {
  claim result == match place {
    :variable(variable) => (:address(variable), spare)
    :item(list, index) if index.operand() is some(operand) => (:item(list, operand), spare)
    :item(list, _) => (:item(list, :memory(spare)), spare + 1)
  }

  claim runs_on(old code, code)
  claim every start: State {
    if after_all(old code, start) is some(before)
        and has_room(before, room)
        and is_place(place, before.lists, before.variables) {
      after_all(code, start) is some(end)
        and end.address_of(result.0) == place_of(place, before.variables)
        and end.depth == before.depth
        and end.registers.size == before.registers.size
        and end.variables == before.variables
        and end.keeps_temporaries(before, spare)
    }
  }

  match place {
    :variable(variable) => (:address(variable), spare)
    :item(list, index) if index.operand() is some(operand) => (:item(list, operand), spare)
    :item(list, index) => {
      (rest, _) = make_fit(index, room, spare, edit code)
      compute(rest, room, edit code)
      code.push(:pop(spare))
      (:item(list, :memory(spare)), spare + 1)
    }
  }
}

fn push_from(target: Target, edit code: List<Instruction>) {
  claim runs_on(old code, code)
  claim every start: State {
    if after_all(old code, start) is some(before)
        and has_room(before, 1)
        and before.address_of(target) is some(address) {
      after_all(code, start) is some(end)
        and has_pushed(before, end, before.fetch(:memory(address)))
    }
  }

  match target {
    :address(address) => code.push(:push(:memory(address)))
    :item(list, index) => {
      code.push(:push(index))
      code.push(:push_item(list))
    }
  }
}

fn pop_into(target: Target, edit code: List<Instruction>) {
  claim runs_on(old code, code)
  claim every start: State {
    if after_all(old code, start) is some(before)
        and has_room(before, Int(target is :item(_, _)))
        and before.registers.get(before.depth - 1) is some(value)
        and before.address_of(target) is some(address) {
      after_all(code, start) is some(end)
        and end.depth == before.depth - 1
        and end.keeps_registers(before, end.depth)
        and end.variables == before.stored(address, value).variables
        and end.temporaries == before.stored(address, value).temporaries
    }
  }

  match target {
    :address(address) => code.push(:pop(address))
    :item(list, index) => {
      code.push(:push(index))
      code.push(:pop_item(list))
    }
  }
}

// An expression that can name temporaries, as well as variables.
type Tree = leaf(Operand) | item(list: Variable, index: Tree) | binary(Operator, Tree, Tree)

// Stores parts of an expression in temporaries, from `spare` on, until the rest fits in `room`
// places on the stack. Returns that rest, and the next spare temporary. It works up from the
// leaves, since a stored part takes just one place, and so leaves room for the operators above it.
fn make_fit(
  expression: Expression,
  room: RegisterCount,
  spare: Temporary,
  edit code: List<Instruction>,
) -> (Tree, Temporary) {
  claim places(result.0) <= room
  claim result.1 >= spare and result.1 > highest_address(result.0)
  claim runs_on(old code, code)
  claim every start: State {
    if after_all(old code, start) is some(before)
        and has_room(before, room)
        and is_defined(expression, before.lists, before.variables) {
      after_all(code, start) is some(end)
        and end.depth == before.depth
        and end.registers.size == before.registers.size
        and end.variables == before.variables
        and end.keeps_temporaries(before, spare)
        and tree_value(result.0, end) == value_of(expression, before.variables)
    }
  }

  match expression {
    :constant(value) => (:leaf(:constant(value)), spare)
    :variable(variable) => (:leaf(:memory(variable)), spare)
    :item(list, index) => {
      (rest, next) = make_fit(index, room, spare, edit code)
      (:item(list, rest), next)
    }
    :binary(operator, left, right) => {
      (lower, upper, next) =
        make_both_fit(left, right, operator.is_commutative, room, spare, edit code)
      (:binary(operator, lower, upper), next)
    }
  }
}

// The same for two expressions, whose values have to be on the stack together. The right one goes
// on top, unless they can be swapped.
fn make_both_fit(
  left: Expression,
  right: Expression,
  can_swap: Bool,
  room: RegisterCount,
  spare: Temporary,
  edit code: List<Instruction>,
) -> (Tree, Tree, Temporary) {
  claim places(result.0) <= room and places(result.1) <= room
  claim places(result.1) < room or (can_swap and places(result.0) < room)
  claim result.2 >= spare and result.2 > max(highest_address(result.0), highest_address(result.1))
  claim runs_on(old code, code)
  claim every start: State {
    if after_all(old code, start) is some(before)
        and has_room(before, room)
        and is_defined(left, before.lists, before.variables)
        and is_defined(right, before.lists, before.variables) {
      after_all(code, start) is some(end)
        and end.depth == before.depth
        and end.registers.size == before.registers.size
        and end.variables == before.variables
        and end.keeps_temporaries(before, spare)
        and tree_value(result.0, end) == value_of(left, before.variables)
        and tree_value(result.1, end) == value_of(right, before.variables)
    }
  }

  (lower, after_left) = make_fit(left, room, spare, edit code)
  (upper, next) = make_fit(right, room, after_left, edit code)
  proof keeps_its_value(lower, after_left)
  if depth(upper) < room or (can_swap and depth(lower) < room) { return (lower, upper, next) }

  compute(upper, room, edit code)
  code.push(:pop(next))
  (lower, :leaf(:memory(next)), next + 1)
}

// Pushes the tree's value, using no more than `room` places on the stack.
fn compute(tree: Tree, room: Int, edit code: List<Instruction>) {
  proved require places(tree) <= room
  claim runs_on(old code, code)
  claim every start: State {
    if after_all(old code, start) is some(before)
        and has_room(before, room)
        and tree_value(tree, before) is some(value) {
      after_all(code, start) is some(end) and has_pushed(before, end, value)
    }
  }

  match tree {
    :leaf(operand) => code.push(:push(operand))
    :item(list, index) => {
      compute(index, room, edit code)
      code.push(:push_item(list))
    }
    :binary(operator, left, right) => {
      // The deeper side goes first if it can, since nothing is waiting on the stack yet.
      if operator.is_commutative and right is not :leaf(_) and depth(right) > depth(left) {
        compute(right, room, edit code)
        compute(left, room - 1, edit code)
      } else {
        compute(left, room, edit code)
        compute(right, room - 1, edit code)
      }

      code.push(:compute(operator))
    }
  }
}

// How many places on the stack a tree takes.
fn depth(tree: Tree) -> Int {
  claim result == places(tree)

  if tree is :item(_, index) { return depth(index) }
  :binary(operator, left, right) = tree else return 1
  (a, b) = (depth(left), depth(right))
  if operator.is_commutative and b > a { b } else { max(a, b + 1) }
}

spec fn places(tree: Tree) -> Int {
  claim result >= 1

  if tree is :item(_, index) { return places(index) }
  :binary(operator, left, right) = tree else return 1
  (a, b) = (places(left), places(right))
  if operator.is_commutative { min(max(a, b + 1), max(b, a + 1)) } else { max(a, b + 1) }
}

// It's none if an index is outside its list.
spec fn tree_value(tree: Tree, state: State) -> Word? {
  match tree {
    :leaf(operand) => state.fetch(operand)
    :item(list, index) => state.item(list, try tree_value(index, state))
    :binary(operator, left, right) =>
      operator.apply(try tree_value(left, state), try tree_value(right, state))
  }
}

spec fn highest_address(tree: Tree) -> Int {
  match tree {
    :leaf(:constant(_)) => 0
    :leaf(:memory(address)) => address
    :item(_, index) => highest_address(index)
    :binary(_, left, right) => max(highest_address(left), highest_address(right))
  }
}

// A tree's value doesn't depend on the stack, or on temporaries above those that it reads.
proof fn keeps_its_value(tree: Tree, spare: Int) {
  require highest_address(tree) < spare
  claim every before: State, end: State {
    if end.variables == before.variables
        and end.lists == before.lists
        and end.keeps_temporaries(before, spare) {
      tree_value(tree, end) == tree_value(tree, before)
    }
  }

  if tree is :item(_, index) { keeps_its_value(index, spare) }
  if tree is :binary(_, left, right) {
    keeps_its_value(left, spare)
    keeps_its_value(right, spare)
  }
}

spec fn has_room(state: State, room: Int) -> Bool {
  0 <= state.depth <= state.registers.size - room
}

// Whether a value has been pushed, and nothing that's still needed has been overwritten.
spec fn has_pushed(before: State, end: State, value: Word) -> Bool {
  end.depth == before.depth + 1
    and end.registers.get(before.depth) == value
    and end.keeps_registers(before, before.depth)
    and end.variables == before.variables
    and end.temporaries == before.temporaries
}
