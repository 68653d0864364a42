// Compiles for the memory-to-memory machine. Every partial result goes to a temporary, and only an
// assignment's last instruction writes its variable, which the others may still need to read.
import ../calculation { Expression, Place }
import ../cpu { Operand, Source, Target, Temporary, first_temporary }
import ../meaning { State, after_all, is_defined, value_of }
import ../plan { Work }
import ../translation { Translator, runs_on }
import ../word { Word }
import ./machine { Instruction }

pub data Compiler {}

pub Compiler is Translator {
  Instruction = Instruction

  fn compile(self, work: Work, edit code: List<Instruction>) {
    match work {
      :start => {}
      :assign(place, value) => {
        (target, spare) = target_for(place, first_temporary, edit code)
        compute(value, target, spare, edit code)
      }
      :swap(first, second) => {
        (a, next) = target_for(first, first_temporary, edit code)
        (b, spare) = target_for(second, next, edit code)
        code.push(:move(:address(spare), a.source()))
        code.push(:move(a, b.source()))
        code.push(:move(b, :operand(:memory(spare))))
      }
      :branch(condition, counter, _) => code.push(:jump(condition, counter, 0))
      :finish => code.push(:halt)
    }
  }

  spec fn can_start(self, _state: State) -> Bool { true }

  spec fn represents(self, state: State, values: [Word]) -> Bool { state.variables == values }
}

// Returns how an instruction can name a place, and the next spare temporary. An index that has to
// be computed waits in `spare`.
fn target_for(place: Place, spare: Temporary, edit code: List<Instruction>) -> (Target, Temporary) {
  match place {
    :variable(variable) => (:address(variable), spare)
    :item(list, index) => {
      operand = operand_for(index, spare, edit code)
      (:item(list, operand), if index.operand() is none { spare + 1 } else { spare })
    }
  }
}

// Stores the expression's value at `target`. Temporaries below `spare` are in use.
fn compute(expression: Expression, target: Target, spare: Temporary, edit code: List<Instruction>) {
  proved require match target {
    :address(address) => address < first_temporary or address >= spare
    :item(_, index) => index is not :memory(address) or address < spare
  }

  claim runs_on(old code, code)
  claim every start: State {
    if after_all(old code, start) is some(before)
        and is_defined(expression, before.lists, before.variables)
        and before.address_of(target) is some(address) {
      value = value_of(expression, before.variables)
      after_all(code, start) is some(end)
        and end.fetch(:memory(address)) == value
        and end.variables == before.stored(address, value).variables
        and end.keeps_temporaries(before, spare)
    }
  }

  if expression is :binary(operator, left, right) {
    first = source_for(left, spare, edit code)
    second = source_for(right, if left.source() is none { spare + 1 } else { spare }, edit code)
    code.push(:compute(operator, target, first, second))
  } else {
    source = source_for(expression, spare, edit code)
    code.push(:move(target, source))
  }
}

// Returns where the expression's value can be read. An item is read where it is, so then it's only
// the index that may have to be computed into `spare`.
fn source_for(expression: Expression, spare: Temporary, edit code: List<Instruction>) -> Source {
  claim if expression is :item(list, index) {
    result == :item(list, index.operand() else :memory(spare))
  } else {
    result == :operand(expression.operand() else :memory(spare))
  }

  claim runs_on(old code, code)
  claim every start: State {
    if after_all(old code, start) is some(before)
        and is_defined(expression, before.lists, before.variables) {
      after_all(code, start) is some(end)
        and end.read(result) == value_of(expression, before.variables)
        and end.variables == before.variables
        and end.keeps_temporaries(before, spare)
    }
  }

  if expression is :item(list, index) { return :item(list, operand_for(index, spare, edit code)) }
  :operand(operand_for(expression, spare, edit code))
}

// Returns an operand that has the expression's value, computing that into `spare` if it has to.
fn operand_for(expression: Expression, spare: Temporary, edit code: List<Instruction>) -> Operand {
  claim result == (expression.operand() else :memory(spare))
  claim runs_on(old code, code)
  claim every start: State {
    if after_all(old code, start) is some(before)
        and is_defined(expression, before.lists, before.variables) {
      after_all(code, start) is some(end)
        and end.fetch(result) == value_of(expression, before.variables)
        and end.variables == before.variables
        and end.keeps_temporaries(before, spare)
    }
  }

  if expression.operand() is some(operand) { return operand }
  compute(expression, :address(spare), spare, edit code)
  :memory(spare)
}
