// Compiles for the memory-to-memory machine. Every partial result goes to a temporary, and only an
// assignment's last instruction writes its variable, which the others may still need to read.
import ../calculation { Expression }
import ../cpu { Address, Operand, Temporary, first_temporary }
import ../meaning { State, after_all, value_of }
import ../plan { Work }
import ../translation { Translator, runs_on }
import ../word { Word }
import ./machine { Instruction }

pub data Compiler {}

pub Compiler is Translator {
  Instruction = Instruction

  fn compile(self, work: Work, edit code: List<Instruction>) {
    match work {
      :start => {}
      :assign(variable, value) => compute(value, variable, first_temporary, edit code)
      :branch(condition, counter, _) => code.push(:jump(condition, counter, 0))
      :finish => code.push(:halt)
    }
  }

  spec fn can_start(self, _state: State) -> Bool { true }

  spec fn represents(self, state: State, values: [Word]) -> Bool { state.variables == values }
}

// Stores the expression's value at `target`. Temporaries below `spare` are in use.
fn compute(
  expression: Expression,
  target: Address,
  spare: Temporary,
  edit code: List<Instruction>,
) {
  proved require target < first_temporary or target >= spare
  claim runs_on(old code, code)
  claim every start: State {
    if after_all(old code, start) is some(before) {
      value = value_of(expression, before.variables)
      after_all(code, start) is some(end)
        and end.fetch(:memory(target)) == value
        and end.variables == before.stored(target, value).variables
        and end.keeps_temporaries(before, spare)
    }
  }

  match expression {
    :constant(value) => code.push(:move(:address(target), :operand(:constant(value))))
    :variable(variable) => code.push(:move(:address(target), :operand(:memory(variable))))
    :binary(operator, left, right) => {
      first = operand_for(left, spare, edit code)
      second =
        operand_for(right, if left is :binary(_, _, _) { spare + 1 } else { spare }, edit code)
      code.push(:compute(operator, :address(target), :operand(first), :operand(second)))
    }
  }
}

// Returns an operand that has the expression's value, computing that into `spare` if it has to.
fn operand_for(expression: Expression, spare: Temporary, edit code: List<Instruction>) -> Operand {
  claim result == (expression.operand() else :memory(spare))
  claim runs_on(old code, code)
  claim every start: State {
    if after_all(old code, start) is some(before) {
      after_all(code, start) is some(end)
        and end.fetch(result) == value_of(expression, before.variables)
        and end.variables == before.variables
        and end.keeps_temporaries(before, spare)
    }
  }

  if expression.operand() is some(operand) { return operand }
  compute(expression, spare, spare, edit code)
  :memory(spare)
}
