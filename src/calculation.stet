// A calculation as the student wrote it, and the answers that it has. The answers are worked out
// here with no machine at all, so that the machines can be checked against them.
import ./cpu { Operand, Source }
import ./lists { Lists }
import ./meaning { after_block, after_passes, first_values, is_defined, value_of }
import ./word { Operator, Word }

pub const max_variables = 0x8000

// A variable's number, which is also its address on every machine.
pub type Variable = u16 where it < max_variables

pub type Expression =
  | constant(Word)
  | variable(Variable)
  | item(list: Variable, index: Expression)
  | binary(Operator, Expression, Expression)

// Returns how an instruction can name this expression, or none if it has to be computed.
pub fn Expression.operand(self) -> Operand? {
  match self {
    :constant(value) => :constant(value)
    :variable(variable) => :memory(variable)
    :item(_, _) | :binary(_, _, _) => none
  }
}

// The same, for an instruction that can also name an item whose index needn't be computed.
pub fn Expression.source(self) -> Source? {
  if self is :item(list, index) { return :item(list, try index.operand()) }
  :operand(try @operand())
}

// What a statement assigns or swaps.
pub type Place = variable(Variable) | item(list: Variable, index: Expression)

// Whether this is a variable, and the other place's index is just that variable.
pub fn Place.is_index_of(self, other: Place) -> Bool {
  self is :variable(variable) and other is :item(_, :variable(index)) and index == variable
}

pub type Action =
  | assign(Place, Expression)
  | swap(Place, Place)
  | repeat(Expression, loop_variable: Variable?, List<Statement>)

// A loop's text is just its heading, such as "repeat n".
pub data Statement { line: Int, text: Text, action: Action }

pub data Calculation {
  names: List<Text>,  // of each variable. A list's is at its first item, and the rest are blank.
  lists: Lists,
  given: Map<Variable, Word>,  // These are in memory at the start. Other variables start at 0.
  statements: List<Statement>,
} where names.size <= max_variables

pub data DivisionByZero { line: Int }
pub data OutsideList { line: Int, index: Word, name: Text, size: Size }

// What the calculation means: the value that each variable should end with.
pub spec fn Calculation.outcome(self) -> [Word]? {
  after_block(@statements, @lists, first_values(@given, @names.size))
}

// Returns the value that each variable ends with.
pub fn Calculation.answers(self) -> List<Word> {
  claim if succeeds { @outcome() == result }

  var values = List.filled(@names.size, i32(0))
  for variable, value in @given {
    invariant every at in 0..values.size {
      values[at] == if _rest.has(u16(at)) { 0 } else { @given.get(u16(at)) else 0 }
    }

    values[variable] = value
  }

  @perform(@statements, edit values)
  values
}

fn Calculation.perform(self, statements: [Statement], edit values: [Word]) {
  claim if succeeds { after_block(statements, @lists, old values) == values }

  for statement in statements {
    match statement.action {
      :assign(place, expression) => {
        variable = @locate(place, values, statement.line)
        values[variable] = @evaluate(expression, values, statement.line)
      }
      :swap(first, second) => {
        a = @locate_for_swap(first, values, statement.line)
        b = @locate_for_swap(second, values, statement.line)
        values.swap(a, b)
      }
      :repeat(count, loop_variable, body) => {
        passes = @evaluate(count, values, statement.line)
        if loop_variable is some(variable) { values[variable] = 0 }
        spec first = values
        for pass in 0..Int(passes) {
          invariant after_passes(body, loop_variable, pass, @lists, first) == values

          @perform(body, edit values)
          if loop_variable is some(variable) { values[variable] += 1 }
        }
      }
    }
  }
}

fn Calculation.evaluate(self, expression: Expression, values: [Word], line: Int) -> Word {
  claim if succeeds { result == value_of(expression, values) }
  claim if succeeds { is_defined(expression, @lists, values) }

  match expression {
    :constant(value) => value
    :variable(variable) => values[variable]
    :item(list, index) => values[@item_at(list, @evaluate(index, values, line), line)]
    :binary(operator, left, right) => {
      left_value = @evaluate(left, values, line)
      right_value = @evaluate(right, values, line)
      if right_value == 0 and operator is :divide | :remainder { fail DivisionByZero { line } }
      operator.apply(left_value, right_value)
    }
  }
}

// Returns the variable or item that a place stands for.
fn Calculation.locate(self, place: Place, values: [Word], line: Int) -> Variable {
  match place {
    :variable(variable) => variable
    :item(list, index) => @item_at(list, @evaluate(index, values, line), line)
  }
}

fn Calculation.locate_for_swap(self, place: Place, values: [Word], line: Int) -> Variable {
  // The parser never names an item as a variable, so assigning an item can't change such an index.
  require place is not :item(_, :variable(index)) or @lists.owner(index) is none

  @locate(place, values, line)
}

fn Calculation.item_at(self, list: Variable, index: Word, line: Int) -> Variable {
  @lists.item(list, index)
    else fail OutsideList { line, index, name: @names[list], size: @lists.size_of(list) }
}
