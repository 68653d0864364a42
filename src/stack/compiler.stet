// Compiles for the stack machine. An expression is written in postfix order, unless that would
// overflow the stack. Then an operator's right side goes first, and waits in memory.
import ../calculation { Expression }
import ../cpu { RegisterCount, Temporary, first_temporary }
import ../meaning { State, after_all, value_of }
import ../plan { Work }
import ../translation { Translator, runs_on }
import ../word { Word }
import ./machine { Instruction }

pub data Compiler { registers: RegisterCount }

pub Compiler is Translator {
  Instruction = Instruction

  fn compile(self, work: Work, edit code: List<Instruction>) {
    match work {
      :start => {}
      :assign(variable, value) => {
        compute(value, @registers, first_temporary, edit code)
        code.push(:pop(variable))
      }
      :branch(condition, counter, _) => {
        code.push(:push(:memory(counter)))
        code.push(:jump(condition, 0))
      }
      :finish => code.push(:halt)
    }
  }

  spec fn can_start(self, state: State) -> Bool {
    state.depth == 0 and state.registers.size == @registers
  }

  spec fn represents(self, state: State, values: [Word]) -> Bool {
    @can_start(state) and state.variables == values
  }
}

// Pushes the expression's value, using no more than `room` places on the stack. Temporaries below
// `spare` are in use.
fn compute(expression: Expression, room: Int, spare: Temporary, edit code: List<Instruction>) {
  proved require room >= if expression is :binary(_, _, _) { 2 } else { 1 }
  claim runs_on(old code, code)
  claim every start: State {
    if after_all(old code, start) is some(before) and has_room(before, room) {
      after_all(code, start) is some(end)
        and has_pushed(before, end, 1, spare)
        and end.registers.get(before.depth) == value_of(expression, before.variables)
    }
  }

  match expression {
    :constant(value) => code.push(:push(:constant(value)))
    :variable(variable) => code.push(:push(:memory(variable)))
    :binary(operator, left, right) => {
      // The deeper side goes first if it can, since nothing is waiting on the stack yet.
      if operator.is_commutative and right is :binary(_, _, _) and depth(right) > depth(left) {
        push_both(right, left, room, spare, edit code)
      } else {
        push_both(left, right, room, spare, edit code)
      }

      code.push(:compute(operator))
    }
  }
}

fn push_both(
  lower: Expression,
  upper: Expression,
  room: Int,
  spare: Temporary,
  edit code: List<Instruction>,
) {
  proved require room >= 2
  claim runs_on(old code, code)
  claim every start: State {
    if after_all(old code, start) is some(before) and has_room(before, room) {
      after_all(code, start) is some(end)
        and has_pushed(before, end, 2, spare)
        and end.registers.get(before.depth) == value_of(lower, before.variables)
        and end.registers.get(before.depth + 1) == value_of(upper, before.variables)
    }
  }

  if depth(upper) < room {
    compute(lower, room, spare, edit code)
    compute(upper, room - 1, spare, edit code)
  } else {
    compute(upper, room, spare, edit code)
    code.push(:pop(spare))
    compute(lower, room, spare + 1, edit code)
    code.push(:push(:memory(spare)))
  }
}

// How many places on the stack an expression takes if no value waits in memory.
fn depth(expression: Expression) -> Int {
  claim result >= if expression is :binary(_, _, _) { 2 } else { 1 }

  :binary(operator, left, right) = expression else return 1
  (a, b) = (depth(left), depth(right))
  if operator.is_commutative and b > a { b } else { max(a, b + 1) }
}

spec fn has_room(state: State, room: Int) -> Bool {
  0 <= state.depth <= state.registers.size - room
}

// Whether some values have been pushed, and nothing that's still needed has been overwritten.
spec fn has_pushed(before: State, end: State, count: Int, spare: Temporary) -> Bool {
  end.depth == before.depth + count
    and end.variables == before.variables
    and end.keeps_registers(before, before.depth)
    and end.keeps_temporaries(before, spare)
}
