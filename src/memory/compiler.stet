// Compiles for the memory-to-memory machine. Every partial result goes to a temporary, and only an
// assignment's last instruction writes its variable, which the others may still need to read.
import ../calculation { Expression }
import ../cpu { Address, Operand, Temporary, first_temporary }
import ../plan { Work }
import ./machine { Instruction }

pub fn compile(work: Work, edit code: List<Instruction>) {
  match work {
    :start => {}
    :assign(variable, value) => compute(value, variable, first_temporary, edit code)
    :branch(condition, counter, _) => code.push(:jump(condition, counter, 0))
    :finish => code.push(:halt)
  }
}

// Stores the expression's value at `target`. Temporaries below `spare` are in use.
fn compute(
  expression: Expression,
  target: Address,
  spare: Temporary,
  edit code: List<Instruction>,
) {
  match expression {
    :constant(value) => code.push(:move(target, :constant(value)))
    :variable(variable) => code.push(:move(target, :memory(variable)))
    :binary(operator, left, right) => {
      first = operand_for(left, spare, edit code)
      second =
        operand_for(right, if left is :binary(_, _, _) { spare + 1 } else { spare }, edit code)
      code.push(:compute(operator, target, first, second))
    }
  }
}

// Returns an operand that has the expression's value, computing that into `spare` if it has to.
fn operand_for(expression: Expression, spare: Temporary, edit code: List<Instruction>) -> Operand {
  if expression.operand() is some(operand) { return operand }
  compute(expression, spare, spare, edit code)
  :memory(spare)
}
