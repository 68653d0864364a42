// A calculation as the student wrote it, and the answers that it has. The answers are worked out
// here with no machine at all, so that the machines can be checked against them.
import ./cpu { Operand }
import ./lists { Lists }
import ./meaning { after_block, after_passes, first_values, reads_below, value_of }
import ./word { Operator, Word }

pub const max_variables = 0x8000

// A variable's number, which is also its address on every machine.
pub type Variable = u16 where it < max_variables

pub type Expression = constant(Word) | variable(Variable) | binary(Operator, Expression, Expression)

// Returns how an instruction can name this expression, or none if it has to be computed.
pub fn Expression.operand(self) -> Operand? {
  match self {
    :constant(value) => :constant(value)
    :variable(variable) => :memory(variable)
    :binary(_, _, _) => none
  }
}

pub type Action =
  | assign(Variable, Expression)
  | repeat(Expression, loop_variable: Variable?, List<Statement>)

// A loop's text is just its heading, such as "repeat n".
pub data Statement { line: Int, text: Text, action: Action }

pub data Calculation {
  names: List<Text>,  // of each variable. An item has its list's name.
  lists: Lists,
  given: Map<Variable, Word>,  // These are in memory at the start. Other variables start at 0.
  statements: List<Statement>,
} where names.size <= max_variables

pub data DivisionByZero { line: Int }

// What the calculation means: the value that each variable should end with.
pub spec fn Calculation.outcome(self) -> [Word]? {
  after_block(@statements, first_values(@given, @names.size))
}

// Returns the value that each variable ends with.
pub fn Calculation.answers(self) -> List<Word> {
  claim if succeeds { @outcome() == result }

  var values = List.filled(@names.size, i32(0))
  for variable, value in @given {
    invariant every at in 0..values.size {
      values[at] == if _rest.has(u16(at)) { 0 } else { @given.get(u16(at)) else 0 }
    }

    values[variable] = value
  }

  perform(@statements, edit values)
  values
}

fn perform(statements: [Statement], edit values: [Word]) {
  claim if succeeds { after_block(statements, old values) == values }

  for statement in statements {
    match statement.action {
      :assign(variable, expression) => {
        values[variable] = evaluate(expression, values, statement.line)
      }
      :repeat(count, loop_variable, body) => {
        passes = evaluate(count, values, statement.line)
        if loop_variable is some(variable) { values[variable] = 0 }
        spec first = values
        for pass in 0..Int(passes) {
          invariant after_passes(body, loop_variable, pass, first) == values

          perform(body, edit values)
          if loop_variable is some(variable) { values[variable] += 1 }
        }
      }
    }
  }
}

fn evaluate(expression: Expression, values: [Word], line: Int) -> Word {
  claim if succeeds { result == value_of(expression, values) }
  claim if succeeds { reads_below(expression, values.size) }

  match expression {
    :constant(value) => value
    :variable(variable) => values[variable]
    :binary(operator, left, right) => {
      left_value = evaluate(left, values, line)
      right_value = evaluate(right, values, line)
      if right_value == 0 and operator is :divide | :remainder { fail DivisionByZero { line } }
      operator.apply(left_value, right_value)
    }
  }
}
