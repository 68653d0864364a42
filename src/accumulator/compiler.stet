// Compiles for the accumulator machine. When both sides of an operator have to be computed, the
// right side goes first, and waits in memory. So does the index of an item that's assigned.
import ../calculation { Expression }
import ../cpu { Source, Temporary, first_temporary }
import ../meaning { State, after_all, is_defined, value_of }
import ../plan { Work }
import ../translation { Translator, runs_on }
import ../word { Word }
import ./machine { Instruction }

pub data Compiler {}

pub Compiler is Translator {
  Instruction = Instruction

  fn compile(self, work: Work, edit code: List<Instruction>) {
    match work {
      :start => {}
      :assign(variable, value) => {
        compute(value, first_temporary, edit code)
        code.push(:store(:address(variable)))
      }
      :assign_item(list, index, value) => {
        if index.operand() is some(operand) {
          compute(value, first_temporary, edit code)
          code.push(:store(:item(list, operand)))
        } else {
          compute(index, first_temporary, edit code)
          code.push(:store(:address(first_temporary)))
          compute(value, first_temporary + 1, edit code)
          code.push(:store(:item(list, :memory(first_temporary))))
        }
      }
      :swap(first, second) => {
        load(:operand(:memory(first)), edit code)
        code.push(:store(:address(first_temporary)))
        code.push(:load(:operand(:memory(second))))
        code.push(:store(:address(first)))
        code.push(:load(:operand(:memory(first_temporary))))
        code.push(:store(:address(second)))
      }
      :branch(condition, counter, _) => {
        load(:operand(:memory(counter)), edit code)
        code.push(:jump(condition, 0))
      }
      :finish => code.push(:halt)
    }
  }

  spec fn can_start(self, state: State) -> Bool { state.registers.size > 0 }

  spec fn represents(self, state: State, values: [Word]) -> Bool {
    @can_start(state) and state.variables == values
  }
}

// Leaves the expression's value in the accumulator. Temporaries below `spare` are in use.
fn compute(expression: Expression, spare: Temporary, edit code: List<Instruction>) {
  claim runs_on(old code, code)
  claim every start: State {
    if after_all(old code, start) is some(before)
        and before.registers.size > 0
        and is_defined(expression, before.lists, before.variables) {
      after_all(code, start) is some(end)
        and end.registers.first() == value_of(expression, before.variables)
        and end.variables == before.variables
        and end.keeps_temporaries(before, spare)
    }
  }

  match expression {
    :constant(value) => load(:operand(:constant(value)), edit code)
    :variable(variable) => load(:operand(:memory(variable)), edit code)
    :item(_, _) if expression.source() is some(source) => load(source, edit code)
    :item(list, index) => {
      compute(index, spare, edit code)
      code.push(:look_up(list))
    }
    :binary(operator, left, right) => {
      if right.source() is some(source) {
        compute(left, spare, edit code)
        code.push(:compute(operator, source))
      } else if operator.is_commutative and left.source() is some(source) {
        compute(right, spare, edit code)
        code.push(:compute(operator, source))
      } else {
        compute(right, spare, edit code)
        code.push(:store(:address(spare)))
        compute(left, spare + 1, edit code)
        code.push(:compute(operator, :operand(:memory(spare))))
      }
    }
  }
}

// A variable that was just stored is still in the accumulator, so it isn't loaded again.
fn load(source: Source, edit code: List<Instruction>) {
  if code.last() is some(:store(:address(address))) and source == :operand(:memory(address)) {
    return
  }

  code.push(:load(source))
}
