// Flattens a calculation into the steps that every compiler translates, so that all four machines
// are given the same job. A loop becomes a counter, and a branch at each end.
import ./calculation { Calculation, Expression, Statement, Variable, max_variables }
import ./cpu { Condition }
import ./word { Word }

pub type Work =
  | start
  | assign(Variable, Expression)
  | branch(Condition, Variable, target: Size)  // The target is a step's position.
  | finish

pub data Step { work: Work, loop_depth: Size = 0 }

pub data Plan {
  names: List<Text>,   // the calculation's variables, and then a counter for each depth of loop
  answer_count: Size,  // how many of those are the calculation's own
  given: Map<Variable, Word>,
  steps: List<Step>,
}

pub data NoRoomForCounter { line: Int }

pub fn Plan.new(source: Calculation) -> Plan {
  var plan = Plan {
    names: source.names,
    answer_count: source.names.size,
    given: source.given,
    steps: [],
  }

  plan.steps.push(Step { work: :start })
  plan.add_block(source.statements, 0)
  plan.steps.push(Step { work: :finish })
  plan
}

fn Plan.add_block(edit self, statements: [Statement], loop_depth: Size) {
  for statement in statements {
    match statement.action {
      :assign(variable, value) => @steps.push(Step { work: :assign(variable, value), loop_depth })
      :repeat(count, body) => {
        counter = @counter(loop_depth) else fail NoRoomForCounter { line: statement.line }
        @steps.push(Step { work: :assign(counter, count), loop_depth })

        // The test on the way in is left out if the loop is sure to run.
        may_be_skipped = count is not :constant(1..=2_147_483_647)
        if may_be_skipped {
          @steps.push(Step { work: :branch(:not_positive, counter, 0), loop_depth })
        }

        top = @steps.size
        inside = loop_depth + 1
        @add_block(body, inside)
        one_less = Expression.binary(:subtract, :variable(counter), :constant(1))
        @steps.push(Step { work: :assign(counter, one_less), loop_depth: inside })
        @steps.push(Step { work: :branch(:positive, counter, top), loop_depth: inside })
        if may_be_skipped {
          @steps[top - 1].work = :branch(:not_positive, counter, @steps.size)
        }
      }
    }
  }
}

// Loops at the same depth never run at once, so they share a counter.
fn Plan.counter(edit self, loop_depth: Size) -> Variable? {
  position = @answer_count + loop_depth
  if position >= max_variables { return none }
  if position == @names.size { @names.push("%n{loop_depth + 1}") }
  u16(position)
}
