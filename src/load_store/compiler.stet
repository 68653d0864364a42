// Compiles for the load-store machine, by Sethi and Ullman's method: the side of an operator that
// needs more registers goes first, and waits in memory only if the other side needs them all too.
part swap

import ../calculation { Expression, Place, Variable, max_variables }
import ../cpu { Operand, Register, RegisterCount, Temporary, first_temporary, max_registers }
import ../lists { Lists }
import ../meaning {
  State, after_all, exchanged, is_defined, is_place, is_swappable, place_of, value_of,
}
import ../plan { Work }
import ../translation { Translator, runs_on }
import ../word { Word, word_bytes }
import ./machine { Instruction }

// What code may overwrite: the registers from `register` on, and temporaries from `temporary` on.
data Spare { register: Int, temporary: Temporary }

const all_spare = Spare { register: 0, temporary: first_temporary }

// A variable that lives in a register. One that isn't loaded starts at 0, as its register does.
pub data Resident {
  variable: Variable,
  is_loaded: Bool,   // at the start
  is_changed: Bool,  // by any step
}

// The first registers are for partial results, and the residents have those that follow, in order.
pub data Compiler { scratch_count: RegisterCount, residents: List<Resident>, answer_count: Size }
  where scratch_count + residents.size <= max_registers

pub Compiler is Translator {
  Instruction = Instruction

  fn compile(self, work: Work, edit code: List<Instruction>) {
    match work {
      :start => @load_residents(edit code)
      :assign(:variable(variable), value) => {
        if @home(:variable(variable)) is some(home) {
          @compute(value, home, all_spare, edit code)
        } else {
          source = @fetch(value, all_spare, edit code)
          code.push(:store(variable, source))
        }
      }
      :assign(:item(list, index), value) => {
        if @need(index) > @need(value) {
          (position, source) = @fetch_both(index, value, all_spare, edit code)
          code.push(:store_item(list, position, source))
        } else {
          (source, position) = @fetch_both(value, index, all_spare, edit code)
          code.push(:store_item(list, position, source))
        }
      }
      :swap(first, second) => @swap(first, second, edit code)
      :branch(condition, counter, _) => {
        tested = @fetch(:variable(counter), all_spare, edit code)
        code.push(:jump(condition, tested, 0))
      }
      :finish => {
        @store_residents(edit code)
        code.push(:halt)
      }
    }
  }

  spec fn can_start(self, state: State) -> Bool {
    @has_distinct_residents()
      and @leaves_items(state.lists)
      and state.registers.size == @scratch_count + @residents.size
      and every position, resident in @residents {
        resident.is_loaded
          or state.registers[@scratch_count + position] == state.variables[resident.variable]
      }
  }

  // A resident that never changes is still right in memory, which is why it needn't be stored.
  spec fn represents(self, state: State, values: [Word]) -> Bool {
    @has_distinct_residents() and @holds(state, values) and every resident in @residents {
      resident.is_changed or state.variables[resident.variable] == values[resident.variable]
    }
  }

  spec fn expects(self, work: Work) -> Bool {
    every resident in @residents { resident.is_changed or not work.assigns(resident.variable) }
  }

  spec fn reports(self, variable: Variable) -> Bool { variable < @answer_count }
}

fn Compiler.load_residents(self, edit code: List<Instruction>) {
  claim runs_on(old code, code)
  claim every start: State {
    if after_all(old code, start) is some(before) and @can_start(before) {
      after_all(code, start) is some(end) and @has_loaded(before, end, @residents.size)
    }
  }

  for position, resident in @residents {
    if resident.is_loaded {
      code.push(:load(u8(@scratch_count + position), :memory(resident.variable)))
    }
  }
}

fn Compiler.store_residents(self, edit code: List<Instruction>) {
  claim runs_on(old code, code)
  claim every start: State, values: List<Word> {
    if after_all(old code, start) is some(before) and @represents(before, values) {
      after_all(code, start) is some(end) and @has_stored(end, values, @residents.size)
    }
  }

  for position, resident in @residents {
    invariant runs_on(old code, code)
    invariant every start: State, values: List<Word> {
      if after_all(old code, start) is some(before) and @represents(before, values) {
        after_all(code, start) is some(now) and @has_stored(now, values, position)
      }
    }

    if resident.is_changed and resident.variable < @answer_count {
      code.push(:store(resident.variable, u8(@scratch_count + position)))
    }
  }
}

// Whether a step can be compiled with no value waiting in memory.
pub fn Compiler.fits_in_registers(self, work: Work) -> Bool {
  match work {
    :assign(:variable(_), value) => @need(value) <= @scratch_count
    :assign(:item(_, index), value) => @need_for_both(index, value) <= @scratch_count
    :swap(first, second) => @choose_swap(first, second).method is not :store_temporary
    :start | :branch(_, _, _) | :finish => true
  }
}

// Returns the register that the expression lives in, if it's a resident variable.
fn Compiler.home(self, expression: Expression) -> Register? {
  :variable(variable) = expression else return none
  position = try @residents.find_where(resident => resident.variable == variable)
  u8(@scratch_count + position)
}

// Returns a register that has the expression's value.
fn Compiler.fetch(
  self,
  expression: Expression,
  spare: Spare,
  edit code: List<Instruction>,
) -> Register {
  proved require @has_room(expression, spare)
  claim result == (@home(expression) else spare.register)
  claim runs_on(old code, code)
  claim every start: State, values: List<Word> {
    if after_all(old code, start) is some(before)
        and @holds(before, values)
        and is_defined(expression, before.lists, values) {
      after_all(code, start) is some(end)
        and end.registers.get(result) == value_of(expression, values)
        and @holds(end, values)
        and end.keeps_registers(before, spare.register)
        and end.variables == before.variables
        and end.keeps_temporaries(before, spare.temporary)
    }
  }

  if @home(expression) is some(home) { return home }
  target = u8(spare.register)
  @compute(expression, target, spare, edit code)
  target
}

// Leaves the expression's value in `target`. Only the last instruction writes there, so it may be
// the home of a variable that the expression reads.
fn Compiler.compute(
  self,
  expression: Expression,
  target: Register,
  spare: Spare,
  edit code: List<Instruction>,
) {
  proved require @has_room(expression, spare)
  proved require target < @scratch_count + @residents.size
  claim runs_on(old code, code)
  claim every start: State, values: List<Word> {
    if after_all(old code, start) is some(before)
        and @holds(before, values)
        and is_defined(expression, before.lists, values) {
      after_all(code, start) is some(end)
        and end.registers.size == before.registers.size
        and end.registers.get(target) == value_of(expression, values)
        and end.variables == before.variables
        and end.keeps_temporaries(before, spare.temporary)
        and every variable in 0..max_variables {
          if @home(:variable(u16(variable))) != target {
            @lookup(end, u16(variable)) == values[variable]
          }
        }
        and every register in 0..spare.register {
          if register != target {
            end.registers.get(register) == before.registers.get(register)
          }
        }
    }
  }

  match expression {
    :constant(value) => code.push(:load(target, :constant(value)))
    :variable(_) if @home(expression) is some(home) => code.push(:move(target, home))
    :variable(variable) => load(target, variable, edit code)
    :item(list, index) => {
      source = @fetch(index, spare, edit code)
      code.push(:load_item(target, list, source))
    }
    :binary(operator, left, right) => {
      if right is :constant(value) {
        source = @fetch(left, spare, edit code)
        code.push(:compute_constant(operator, target, source, value))
      } else if operator.is_commutative and left is :constant(value) {
        source = @fetch(right, spare, edit code)
        code.push(:compute_constant(operator, target, source, value))
      } else if right.operand() is none and @need(right) > @need(left) {
        (b, a) = @fetch_both(right, left, spare, edit code)
        code.push(:compute(operator, target, a, b))
      } else {
        (a, b) = @fetch_both(left, right, spare, edit code)
        code.push(:compute(operator, target, a, b))
      }
    }
  }
}

// Computes two expressions in order, and returns registers that have their values.
fn Compiler.fetch_both(
  self,
  first: Expression,
  second: Expression,
  spare: Spare,
  edit code: List<Instruction>,
) -> (Register, Register) {
  proved require @has_room(first, spare) and @has_room(second, spare)
  proved require spare.register + 2 <= @scratch_count or @needed(first) == 0 or @needed(second) == 0
  claim runs_on(old code, code)
  claim every start: State, values: List<Word> {
    if after_all(old code, start) is some(before)
        and @holds(before, values)
        and is_defined(first, before.lists, values)
        and is_defined(second, before.lists, values) {
      after_all(code, start) is some(end)
        and end.registers.get(result.0) == value_of(first, values)
        and end.registers.get(result.1) == value_of(second, values)
        and @holds(end, values)
        and end.keeps_registers(before, spare.register)
        and end.variables == before.variables
        and end.keeps_temporaries(before, spare.temporary)
    }
  }

  a = @fetch(first, spare, edit code)
  if @home(first) is not none { return (a, @fetch(second, spare, edit code)) }

  next = spare.register + 1
  if next + @need(second) <= @scratch_count {
    return (a, @fetch(second, Spare { ..spare, register: next }, edit code))
  }

  code.push(:store(spare.temporary, a))
  b = @fetch(second, Spare { ..spare, temporary: spare.temporary + 1 }, edit code)
  code.push(:load(u8(next), :memory(spare.temporary)))
  (u8(next), b)
}

// What was just stored is still in its register, so it isn't read from memory again.
fn load(target: Register, address: cpu.Address, edit code: List<Instruction>) {
  if code.last() is some(:store(stored, source)) and stored == address {
    if source != target { code.push(:move(target, source)) }
  } else {
    code.push(:load(target, :memory(address)))
  }
}

// How many scratch registers `fetch` takes if no value waits in memory.
fn Compiler.need(self, expression: Expression) -> Int {
  claim result == @needed(expression)

  if @home(expression) is not none { return 0 }
  if expression is :item(_, index) { return max(@need(index), 1) }
  :binary(operator, left, right) = expression else return 1
  if right is :constant(_) { return max(@need(left), 1) }
  if operator.is_commutative and left is :constant(_) { return max(@need(right), 1) }
  @need_for_both(left, right)
}

fn Compiler.need_for_both(self, left: Expression, right: Expression) -> Int {
  claim result == max(max(@needed(left), @needed(right)), min(@needed(left), @needed(right)) + 1)

  (a, b) = (@need(left), @need(right))
  if a == b { a + 1 } else { max(a, b) }
}

spec fn Compiler.needed(self, expression: Expression) -> Int {
  claim result >= 0 and (result == 0) == (@home(expression) is not none)

  if @home(expression) is not none { return 0 }
  if expression is :item(_, index) { return max(@needed(index), 1) }
  :binary(operator, left, right) = expression else return 1
  if right is :constant(_) { return max(@needed(left), 1) }
  if operator.is_commutative and left is :constant(_) { return max(@needed(right), 1) }
  max(max(@needed(left), @needed(right)), min(@needed(left), @needed(right)) + 1)
}

// Two scratch registers are enough for any expression, since values can wait in memory.
spec fn Compiler.has_room(self, expression: Expression, spare: Spare) -> Bool {
  spare.register >= 0 and spare.register + min(@needed(expression), 2) <= @scratch_count
}

spec fn Compiler.lookup(self, state: State, variable: Variable) -> Word? {
  if @home(:variable(variable)) is some(home) {
    state.registers.get(home)
  } else {
    state.variables[variable]
  }
}

// Whether the machine has just this compiler's registers, and each variable has its value in
// `values`.
spec fn Compiler.holds(self, state: State, values: [Word]) -> Bool {
  state.registers.size == @scratch_count + @residents.size
    and @leaves_items(state.lists)
    and values.size == max_variables
    and every variable in 0..max_variables { @lookup(state, u16(variable)) == values[variable] }
}

pub spec fn Compiler.has_distinct_residents(self) -> Bool {
  every i in 0..@residents.size, j in 0..i { @residents[i].variable != @residents[j].variable }
}

// Whether every item stays in memory, where an indexed load will find it.
pub spec fn Compiler.leaves_items(self, lists: Lists) -> Bool {
  every resident in @residents { lists.owner(resident.variable) is none }
}

// Whether the first `count` residents have their values in their registers.
spec fn Compiler.has_loaded(self, before: State, now: State, count: Int) -> Bool {
  now.variables == before.variables and @can_start(now) and every position, resident in @residents {
    position >= count
      or now.registers[@scratch_count + position] == now.variables[resident.variable]
  }
}

// Whether the answers among the first `count` residents have their values in memory.
spec fn Compiler.has_stored(self, state: State, values: [Word], count: Int) -> Bool {
  @represents(state, values) and every position, resident in @residents {
    if position < count and resident.variable < @answer_count {
      state.variables[resident.variable] == values[resident.variable]
    }
  }
}
