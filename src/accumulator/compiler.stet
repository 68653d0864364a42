// Compiles for the accumulator machine. When both sides of an operator have to be computed, the
// right side goes first, and waits in memory. So does the index of an item that's assigned.
import ../calculation { Expression, Place }
import ../cpu { Source, Target, Temporary, first_temporary }
import ../meaning { State, after_all, exchanged, is_defined, value_of }
import ../plan { Work }
import ../translation { Translator, runs_on }
import ../word { Word }
import ./machine { Instruction }

pub data Compiler {}

pub Compiler is Translator {
  Instruction = Instruction

  fn compile(self, work: Work, edit code: List<Instruction>) {
    match work {
      :start => {}
      :assign(place, value) => {
        (target, spare) = target_for(place, first_temporary, edit code)
        compute(value, spare, edit code)
        code.push(:store(target))
      }
      :swap(first, second) => {
        (a, next) = target_for(first, first_temporary, edit code)
        (b, spare) = target_for(second, next, edit code)
        exchange(a, b, spare, edit code)
      }
      :branch(condition, counter, _) => {
        load(:operand(:memory(counter)), edit code)
        code.push(:jump(condition, 0))
      }
      :finish => code.push(:halt)
    }
  }

  spec fn can_start(self, state: State) -> Bool { state.registers.size > 0 }

  spec fn represents(self, state: State, values: [Word]) -> Bool {
    @can_start(state) and state.variables == values
  }
}

// Returns how an instruction can name a place, and the next spare temporary. An index that has to
// be computed waits in `spare`.
fn target_for(place: Place, spare: Temporary, edit code: List<Instruction>) -> (Target, Temporary) {
  match place {
    :variable(variable) => (:address(variable), spare)
    :item(list, index) if index.operand() is some(operand) => (:item(list, operand), spare)
    :item(list, index) => {
      compute(index, spare, edit code)
      code.push(:store(:address(spare)))
      (:item(list, :memory(spare)), spare + 1)
    }
  }
}

// The first value waits in `spare` while the second is copied over it.
fn exchange(a: Target, b: Target, spare: Temporary, edit code: List<Instruction>) {
  claim runs_on(old code, code)
  claim every start: State {
    if after_all(old code, start) is some(before)
        and before.registers.size > 0
        and before.address_of(a) is some(first)
        and before.address_of(b) is some(second)
        and max(first, second) < first_temporary
        and (a is not :item(_, :memory(index)) or index != spare)
        and (b is not :item(_, :memory(index)) or (index != spare and index != first)) {
      after_all(code, start) is some(end)
        and end.registers.size > 0
        and end.variables == exchanged(before.variables, first, second)
    }
  }

  load(a.source(), edit code)
  code.push(:store(:address(spare)))
  code.push(:load(b.source()))
  code.push(:store(a))
  code.push(:load(:operand(:memory(spare))))
  code.push(:store(b))
}

// Leaves the expression's value in the accumulator. Temporaries below `spare` are in use.
fn compute(expression: Expression, spare: Temporary, edit code: List<Instruction>) {
  claim runs_on(old code, code)
  claim every start: State {
    if after_all(old code, start) is some(before)
        and before.registers.size > 0
        and is_defined(expression, before.lists, before.variables) {
      after_all(code, start) is some(end)
        and end.registers.first() == value_of(expression, before.variables)
        and end.variables == before.variables
        and end.keeps_temporaries(before, spare)
    }
  }

  match expression {
    :constant(value) => load(:operand(:constant(value)), edit code)
    :variable(variable) => load(:operand(:memory(variable)), edit code)
    :item(_, _) if expression.source() is some(source) => load(source, edit code)
    :item(list, index) => {
      compute(index, spare, edit code)
      code.push(:look_up(list))
    }
    :binary(operator, left, right) => {
      if right.source() is some(source) {
        compute(left, spare, edit code)
        code.push(:compute(operator, source))
      } else if operator.is_commutative and left.source() is some(source) {
        compute(right, spare, edit code)
        code.push(:compute(operator, source))
      } else {
        compute(right, spare, edit code)
        code.push(:store(:address(spare)))
        compute(left, spare + 1, edit code)
        code.push(:compute(operator, :operand(:memory(spare))))
      }
    }
  }
}

// A variable that was just stored is still in the accumulator, so it isn't loaded again.
fn load(source: Source, edit code: List<Instruction>) {
  if code.last() is some(:store(:address(address))) and source == :operand(:memory(address)) {
    return
  }

  code.push(:load(source))
}
