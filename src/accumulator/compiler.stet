// Compiles for the accumulator machine. When both sides of an operator have to be computed, the
// right side goes first, and waits in memory.
import ../calculation { Expression }
import ../cpu { Operand, Temporary, first_temporary }
import ../meaning { State, after_all, value_of }
import ../plan { Work }
import ../translation { Translator, runs_on }
import ../word { Word }
import ./machine { Instruction }

pub data Compiler {}

pub Compiler is Translator {
  Instruction = Instruction

  fn compile(self, work: Work, edit code: List<Instruction>) {
    match work {
      :start => {}
      :assign(variable, value) => {
        compute(value, first_temporary, edit code)
        code.push(:store(:address(variable)))
      }
      :branch(condition, counter, _) => {
        load(:memory(counter), edit code)
        code.push(:jump(condition, 0))
      }
      :finish => code.push(:halt)
    }
  }

  spec fn can_start(self, state: State) -> Bool { state.registers.size > 0 }

  spec fn represents(self, state: State, values: [Word]) -> Bool {
    @can_start(state) and state.variables == values
  }
}

// Leaves the expression's value in the accumulator. Temporaries below `spare` are in use.
fn compute(expression: Expression, spare: Temporary, edit code: List<Instruction>) {
  claim runs_on(old code, code)
  claim every start: State {
    if after_all(old code, start) is some(before) and before.registers.size > 0 {
      after_all(code, start) is some(end)
        and end.registers.first() == value_of(expression, before.variables)
        and end.variables == before.variables
        and end.keeps_temporaries(before, spare)
    }
  }

  match expression {
    :constant(value) => load(:constant(value), edit code)
    :variable(variable) => load(:memory(variable), edit code)
    :binary(operator, left, right) => {
      if right.operand() is some(operand) {
        compute(left, spare, edit code)
        code.push(:compute(operator, :operand(operand)))
      } else if operator.is_commutative and left.operand() is some(operand) {
        compute(right, spare, edit code)
        code.push(:compute(operator, :operand(operand)))
      } else {
        compute(right, spare, edit code)
        code.push(:store(:address(spare)))
        compute(left, spare + 1, edit code)
        code.push(:compute(operator, :operand(:memory(spare))))
      }
    }
  }
}

// What was just stored is still in the accumulator, so it isn't loaded again.
fn load(operand: Operand, edit code: List<Instruction>) {
  if code.last() is some(:store(:address(address))) and operand == :memory(address) { return }
  code.push(:load(:operand(operand)))
}
