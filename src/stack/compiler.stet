// Compiles for the stack machine. An expression is written in postfix order, unless that would
// overflow the stack. Then an operator's right side goes first, and waits in memory.
import ../calculation { Expression }
import ../cpu { RegisterCount, Temporary, first_temporary }
import ../plan { Work }
import ./machine { Instruction }

pub fn compile(work: Work, registers: RegisterCount, edit code: List<Instruction>) {
  match work {
    :start => {}
    :assign(variable, value) => {
      compute(value, registers, first_temporary, edit code)
      code.push(:pop(variable))
    }
    :branch(condition, counter, _) => {
      code.push(:push(:memory(counter)))
      code.push(:jump(condition, 0))
    }
    :finish => code.push(:halt)
  }
}

// Pushes the expression's value, using no more than `room` places on the stack. Temporaries below
// `spare` are in use.
fn compute(expression: Expression, room: Int, spare: Temporary, edit code: List<Instruction>) {
  match expression {
    :constant(value) => code.push(:push(:constant(value)))
    :variable(variable) => code.push(:push(:memory(variable)))
    :binary(operator, left, right) => {
      // The deeper side goes first if it can, since nothing is waiting on the stack yet.
      if operator.is_commutative and right is :binary(_, _, _) and depth(right) > depth(left) {
        push_both(right, left, room, spare, edit code)
      } else {
        push_both(left, right, room, spare, edit code)
      }

      code.push(:compute(operator))
    }
  }
}

fn push_both(
  lower: Expression,
  upper: Expression,
  room: Int,
  spare: Temporary,
  edit code: List<Instruction>,
) {
  if depth(upper) < room {
    compute(lower, room, spare, edit code)
    compute(upper, room - 1, spare, edit code)
  } else {
    compute(upper, room, spare, edit code)
    code.push(:pop(spare))
    compute(lower, room, spare + 1, edit code)
    code.push(:push(:memory(spare)))
  }
}

// How many places on the stack an expression takes if no value waits in memory.
fn depth(expression: Expression) -> Int {
  :binary(operator, left, right) = expression else return 1
  (a, b) = (depth(left), depth(right))
  if operator.is_commutative and b > a { b } else { max(a, b + 1) }
}
