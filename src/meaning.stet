// The terms that the claims about machines and compilers are written in. None of this is ever run.
import ./calculation { Expression, Variable, max_variables }
import ./cpu { Address, InstructionSet, Operand, first_temporary }
import ./plan { Work }
import ./word { Word }

// All the values that a machine holds. It has just the registers that are listed here.
pub spec data State {
  variables: List<Word>,
  temporaries: List<Word>,
  registers: List<Word>,
  depth: Int,
} where variables.size == max_variables and temporaries.size == max_variables

pub spec fn State.fetch(self, operand: Operand) -> Word {
  match operand {
    :constant(value) => value
    :memory(address) if address < first_temporary => @variables[address]
    :memory(address) => @temporaries[address - first_temporary]
  }
}

pub spec fn State.stored(self, address: Address, value: Word) -> State {
  if address < first_temporary {
    State { ..self, variables: @variables.with_item_at(address, value) }
  } else {
    State { ..self, temporaries: @temporaries.with_item_at(address - first_temporary, value) }
  }
}

// Returns none if the machine has no such register.
pub spec fn State.with_register(self, register: Int, value: Word) -> State? {
  if not (0 <= register < @registers.size) { return none }
  State { ..self, registers: @registers.with_item_at(register, value) }
}

// Whether the temporaries below `spare` are as they were in an earlier state.
pub spec fn State.keeps_temporaries(self, earlier: State, spare: Int) -> Bool {
  every index in 0..max_variables {
    if first_temporary + index < spare { @temporaries[index] == earlier.temporaries[index] }
  }
}

// Whether the registers below `spare` are as they were in an earlier state.
pub spec fn State.keeps_registers(self, earlier: State, spare: Int) -> Bool {
  @registers.size == earlier.registers.size and every index in 0..@registers.size {
    if index < spare { @registers[index] == earlier.registers[index] }
  }
}

// The values that instructions leave when they're executed in order, or none if one can't be.
pub spec fn after_all<I: InstructionSet>(code: [I], start: State) -> State? {
  last = code.last() else return start
  last.after(try after_all(code[..code.size - 1], start))
}

// The values that the first `count` variables start with.
pub spec fn first_values(given: Map<Variable, Word>, count: Int) -> [Word] {
  opaque

  require 0 <= count <= max_variables
  claim result.size == count
  claim every variable in 0..count { result[variable] == (given.get(u16(variable)) else 0) }

  range_list(0, count).map(variable => given.get(u16(variable)) else 0)
}

// The value of an expression, given the value of each variable.
pub spec fn value_of(expression: Expression, values: [Word]) -> Word {
  match expression {
    :constant(value) => value
    :variable(variable) => values.get(variable) else 0
    :binary(operator, left, right) =>
      operator.apply(value_of(left, values), value_of(right, values))
  }
}

// The variables' values once a step is done.
pub spec fn values_after(work: Work, values: [Word]) -> [Word] {
  if work is :assign(variable, expression) and variable < values.size {
    values.with_item_at(variable, value_of(expression, values))
  } else {
    values
  }
}
