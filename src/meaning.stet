// The terms that the claims about machines and compilers are written in. None of this is ever run.
import ./calculation { Expression, Place, Statement, Variable, max_variables }
import ./cpu { Address, InstructionSet, Operand, Source, Target, first_temporary }
import ./lists { Lists }
import ./plan { Work }
import ./word { Operator, Word }

// All the values that a machine holds. It has just the registers that are listed here.
pub spec data State {
  variables: List<Word>,
  temporaries: List<Word>,
  registers: List<Word>,
  depth: Int,
  lists: Lists,
} where variables.size == max_variables and temporaries.size == max_variables

pub spec fn State.fetch(self, operand: Operand) -> Word {
  match operand {
    :constant(value) => value
    :memory(address) if address < first_temporary => @variables[address]
    :memory(address) => @temporaries[address - first_temporary]
  }
}

pub spec fn State.stored(self, address: Address, value: Word) -> State {
  if address < first_temporary {
    State { ..self, variables: @variables.with_item_at(address, value) }
  } else {
    State { ..self, temporaries: @temporaries.with_item_at(address - first_temporary, value) }
  }
}

// An instruction that would reach outside a list can't be executed, so then these return none.
pub spec fn State.item(self, list: Address, index: Word) -> Word? {
  @variables[try @lists.item(list, index)]
}

pub spec fn State.with_item(self, list: Address, index: Word, value: Word) -> State? {
  @stored(try @lists.item(list, index), value)
}

pub spec fn State.read(self, source: Source) -> Word? {
  match source {
    :operand(operand) => @fetch(operand)
    :item(list, index) => @item(list, @fetch(index))
  }
}

pub spec fn State.address_of(self, target: Target) -> Address? {
  match target {
    :address(address) => address
    :item(list, index) => Address(try @lists.item(list, @fetch(index)))
  }
}

// Returns none if the machine has no such register.
pub spec fn State.with_register(self, register: Int, value: Word) -> State? {
  if not (0 <= register < @registers.size) { return none }
  State { ..self, registers: @registers.with_item_at(register, value) }
}

// Whether the temporaries below `spare` are as they were in an earlier state.
pub spec fn State.keeps_temporaries(self, earlier: State, spare: Int) -> Bool {
  every index in 0..max_variables {
    if first_temporary + index < spare { @temporaries[index] == earlier.temporaries[index] }
  }
}

// Whether the registers below `spare` are as they were in an earlier state.
pub spec fn State.keeps_registers(self, earlier: State, spare: Int) -> Bool {
  @registers.size == earlier.registers.size and every index in 0..@registers.size {
    if index < spare { @registers[index] == earlier.registers[index] }
  }
}

// The values that instructions leave when they're executed in order, or none if one can't be.
pub spec fn after_all<I: InstructionSet>(code: [I], start: State) -> State? {
  claim if result is some(end) { end.lists == start.lists }

  last = code.last() else return start
  last.after(try after_all(code[..code.size - 1], start))
}

// The values that the first `count` variables start with.
pub spec fn first_values(given: Map<Variable, Word>, count: Int) -> [Word] {
  opaque

  require 0 <= count <= max_variables
  claim result.size == count
  claim every variable in 0..count { result[variable] == (given.get(u16(variable)) else 0) }

  range_list(0, count).map(variable => given.get(u16(variable)) else 0)
}

// The value of an expression, given the value of each variable.
pub spec fn value_of(expression: Expression, values: [Word]) -> Word {
  match expression {
    :constant(value) => value
    :variable(variable) => values.get(variable) else 0
    :item(list, index) => values.get(list + value_of(index, values)) else 0
    :binary(operator, left, right) =>
      operator.apply(value_of(left, values), value_of(right, values))
  }
}

// Whether an expression reads only variables that exist, and items that are inside their lists.
pub spec fn is_defined(expression: Expression, lists: Lists, values: [Word]) -> Bool {
  match expression {
    :constant(_) => true
    :variable(variable) => variable < values.size
    :item(list, index) => is_defined(index, lists, values)
      and lists.item(list, value_of(index, values)) is some(variable)
      and variable < values.size
    :binary(_, left, right) => is_defined(left, lists, values) and is_defined(right, lists, values)
  }
}

// The variable or item that a place stands for, given the value of each variable.
pub spec fn place_of(place: Place, values: [Word]) -> Int {
  match place {
    :variable(variable) => variable
    :item(list, index) => list + value_of(index, values)
  }
}

// Whether a place is a variable that exists, or an item that's inside its list.
pub spec fn is_place(place: Place, lists: Lists, values: [Word]) -> Bool {
  match place {
    :variable(variable) => variable < values.size
    :item(list, index) => is_defined(:item(list, index), lists, values)
  }
}

// Whether a place exists, and doesn't pass an item off as the variable that's its index.
pub spec fn is_swappable(place: Place, lists: Lists, values: [Word]) -> Bool {
  is_place(place, lists, values)
    and if place is :item(_, :variable(index)) { lists.owner(index) is none }
}

// The variables' values once some statements are done. It's none if one that's reached names a
// variable that doesn't exist, or an item outside its list.
pub spec fn after_block(statements: [Statement], lists: Lists, values: [Word]) -> [Word]? {
  claim if result is some(end) { end.size == values.size }

  if statements.is_empty() { return values }
  before = try after_block(statements[..statements.size - 1], lists, values)
  after_statement(statements[statements.size - 1], lists, before)
}

pub spec fn after_statement(statement: Statement, lists: Lists, values: [Word]) -> [Word]? {
  claim if result is some(end) { end.size == values.size }

  match statement.action {
    :assign(place, value) => {
      if not is_place(place, lists, values) or not is_defined(value, lists, values) { return none }
      values.with_item_at(place_of(place, values), value_of(value, values))
    }
    :swap(first, second) => {
      if not (is_swappable(first, lists, values) and is_swappable(second, lists, values)) {
        return none
      }

      exchanged(values, place_of(first, values), place_of(second, values))
    }
    :repeat(count, loop_variable, body) => {
      if not is_defined(count, lists, values) { return none }
      first = try before_passes(loop_variable, values)
      after_passes(body, loop_variable, value_of(count, values), lists, first)
    }
  }
}

pub spec fn exchanged(values: [Word], first: Int, second: Int) -> [Word] {
  (some(a), some(b)) = (values.get(first), values.get(second)) else return values
  values.with_item_at(first, b).with_item_at(second, a)
}

// Assigning an item changes that item, which is inside its list, and nothing else.
pub proof fn changes_one_item(statement: Statement, lists: Lists, values: [Word]) {
  claim if statement.action is :assign(:item(list, index), value)
      and after_statement(statement, lists, values) is some(end) {
    lists.item(list, value_of(index, values)) is some(item)
      and lists.owner(item) == list
      and every variable, word in end {
        word == if variable == item { value_of(value, values) } else { values[variable] }
      }
  }
}

// A swap gives each of its places the other's old value, and changes nothing else. Both places are
// found before anything changes, and one that's an item is inside its list.
pub proof fn exchanges_two_places(statement: Statement, lists: Lists, values: [Word]) {
  claim if statement.action is :swap(first, second)
      and after_statement(statement, lists, values) is some(end) {
    (a, b) = (place_of(first, values), place_of(second, values))
    end[a] == values[b]
      and end[b] == values[a]
      and (every variable, word in end {
        variable == a or variable == b or word == values[variable]
      })
      and (if first is :item(list, _) { lists.owners[a] == list })
      and (if second is :item(list, _) { lists.owners[b] == list })
  }
}

pub spec fn after_passes(
  body: [Statement],
  loop_variable: Variable?,
  count: Int,
  lists: Lists,
  values: [Word],
) -> [Word]? {
  claim if result is some(end) { end.size == values.size }

  if count <= 0 { return values }
  before = try after_passes(body, loop_variable, count - 1, lists, values)
  between_passes(loop_variable, try after_block(body, lists, before))
}

// A loop's variable starts at 0, and goes up by 1 after each pass.
pub spec fn before_passes(loop_variable: Variable?, values: [Word]) -> [Word]? {
  variable = loop_variable else return values
  if variable < values.size { values.with_item_at(variable, 0) } else { none }
}

pub spec fn between_passes(loop_variable: Variable?, values: [Word]) -> [Word]? {
  variable = loop_variable else return values
  values.with_item_at(variable, Operator.add.apply(try values.get(variable), 1))
}

// Whether a step reaches only items that are inside their lists, and a swap's places are in order.
// A variable that's assigned needn't be among the values yet, since it may be a loop's counter.
pub spec fn can_do(work: Work, lists: Lists, values: [Word]) -> Bool {
  match work {
    :assign(place, value) =>
      is_defined(value, lists, values) and (place is :variable(_) or is_place(place, lists, values))
    :swap(first, second) => is_swappable(first, lists, values)
      and is_swappable(second, lists, values)
      and not first.is_index_of(second)
    :start | :branch(_, _, _) | :finish => true
  }
}

// The variables' values once a step is done.
pub spec fn values_after(work: Work, values: [Word]) -> [Word] {
  match work {
    :assign(place, value) => {
      variable = place_of(place, values)
      if not (0 <= variable < values.size) { return values }
      values.with_item_at(variable, value_of(value, values))
    }
    :swap(first, second) => exchanged(values, place_of(first, values), place_of(second, values))
    :start | :branch(_, _, _) | :finish => values
  }
}
