// Flattens a calculation into the steps that every compiler translates, so that all four machines
// are given the same job. A loop becomes a counter, and a branch at each end.
part proofs/plan

import ./calculation { Calculation, Expression, Place, Statement, Variable, max_variables }
import ./cpu { Condition }
import ./execution { Steps, is_met }
import ./lists { Lists }
import ./meaning {
  after_block, after_passes, after_statement, before_passes, between_passes, can_do, first_values,
  is_defined, place_of, value_of, values_after,
}
import ./word { Word }

pub type Work =
  | start
  | assign(Place, Expression)
  | swap(first: Place, second: Place)          // `swap_in_order` says which is first.
  | branch(Condition, Variable, target: Size)  // The target is a step's position.
  | finish

// Whether a step gives a value to a variable that it names.
pub spec fn Work.assigns(self, variable: Variable) -> Bool {
  match self {
    :assign(place, _) => place == :variable(variable)
    :swap(first, second) => first == :variable(variable) or second == :variable(variable)
    :start | :branch(_, _, _) | :finish => false
  }
}

// A step with no heading belongs under the heading of the one before it.
pub data Step { work: Work, loop_depth: Size, heading: Text? }

pub data Plan {
  names: List<Text>,   // the calculation's variables, and then a counter for each depth of loop
  answer_count: Size,  // how many of those are the calculation's own
  lists: Lists,
  given: Map<Variable, Word>,
  steps: List<Step>,
}

pub data NoRoomForCounter { line: Int }

// Whether following the steps from the start leads to the finish, with these answers.
pub spec fn Plan.gives(self, answers: [Word]) -> Bool {
  answers.size == @answer_count
    and @steps.first()?.work == :start
    and leads_to(@steps, @lists, 1, first_values(@given, max_variables), answers)
}

// The same, from any step and any values.
pub spec fn leads_to(
  steps: [Step],
  lists: Lists,
  position: Int,
  values: [Word],
  answers: [Word],
) -> Bool {
  opaque

  any limit: Steps {
    finishes_within(steps, lists, position, values, answers, limit.count)
  }
}

pub spec fn finishes_within(
  steps: [Step],
  lists: Lists,
  position: Int,
  values: [Word],
  answers: [Word],
  limit: Int,
) -> Bool {
  decreases limit

  if limit <= 0 or not (0 <= position < steps.size) { return false }
  work = steps[position].work
  if work is :start or not can_do(work, lists, values) { return false }
  if work is :finish { return answers.is_prefix_of(values) }
  next = position_after(work, position, values)
  finishes_within(steps, lists, next, values_after(work, values), answers, limit - 1)
}

pub spec fn position_after(work: Work, position: Int, values: [Word]) -> Int {
  :branch(condition, counter, target) = work else return position + 1
  if is_met(condition, values.get(counter) else 0) { target } else { position + 1 }
}

pub fn Plan.new(source: Calculation) -> Plan {
  claim if succeeds and source.outcome() is some(answers) { result.gives(answers) }
  claim if succeeds { result.lists == source.lists }

  var plan = Plan {
    names: source.names,
    answer_count: source.names.size,
    lists: source.lists,
    given: source.given,
    steps: [],
  }

  plan.add(:start, 0, "start")
  plan.add_block(source.statements, 0)
  spec unfinished = plan.steps
  plan.add(:finish, 0, "finish")
  proof {
    block_stays(unfinished, plan.steps, source.statements, plan.answer_count, 1)
    if source.outcome() is some(answers) { gives_the_outcome(plan, source, answers) }
  }

  plan
}

fn Plan.add_block(edit self, statements: [Statement], loop_depth: Size) {
  spec free = (old @answer_count) + loop_depth
  claim if succeeds { @extends(old self) }
  claim if succeeds {
    block_end(@steps, statements, free, (old @steps).size) == @steps.size
  }

  for position, statement in statements {
    invariant block_end(@steps, statements[..position], free, (old @steps).size) == @steps.size

    spec before = @steps
    @add_statement(statement, loop_depth)
    proof block_stays(before, @steps, statements[..position], free, (old @steps).size)
  }
}

fn Plan.add_statement(edit self, statement: Statement, loop_depth: Size) {
  spec free = (old @answer_count) + loop_depth
  claim if succeeds { @extends(old self) }
  claim if succeeds {
    statement_end(@steps, statement, free, (old @steps).size) == @steps.size
  }

  heading = "line {statement.line}: {statement.text}"
  match statement.action {
    :assign(place, value) => @add(:assign(place, value), loop_depth, heading)
    :swap(first, second) => @add(swap_in_order(first, second), loop_depth, heading)
    :repeat(count, loop_variable, body) => {
      counter = @counter(loop_depth) else fail NoRoomForCounter { line: statement.line }
      @add(:assign(:variable(counter), count), loop_depth, heading)
      if loop_variable is some(variable) {
        @add(:assign(:variable(variable), :constant(0)), loop_depth, "{heading} (start at 0)")
      }

      // The test on the way in is left out if the loop is sure to run.
      may_be_skipped = count is not :constant(1..=2_147_483_647)
      if may_be_skipped { @add(:branch(:not_positive, counter, 0), loop_depth, none) }

      top = @steps.size
      @add_block(body, loop_depth + 1)
      spec with_body = @steps
      if loop_variable is some(variable) {
        one_more = Expression.binary(:add, :variable(variable), :constant(1))
        @add(:assign(:variable(variable), one_more), loop_depth + 1, "{heading} (count up)")
      }

      one_less = Expression.binary(:subtract, :variable(counter), :constant(1))
      @add(:assign(:variable(counter), one_less), loop_depth + 1, "{heading} (count down)")
      @add(:branch(:positive, counter, top), loop_depth + 1, none)
      if may_be_skipped {
        @steps[top - 1].work = :branch(:not_positive, counter, @steps.size)
      }

      proof block_stays(with_body, @steps, body, free + 1, top)
    }
  }
}

// Puts a swap's places in an order in which it's safe to assign them. A variable goes before an
// item, which takes the least room on a stack. But if it's that item's index, it has to go last.
// Two items are safe in either order, so a compiler may turn them round.
fn swap_in_order(a: Place, b: Place) -> Work {
  is_reversed = match (a, b) {
    (:variable(_), :item(_, _)) => a.is_index_of(b)
    (:item(_, _), :variable(_)) => not b.is_index_of(a)
    else => false
  }

  if is_reversed { :swap(b, a) } else { :swap(a, b) }
}

spec fn Plan.extends(self, earlier: Plan) -> Bool {
  earlier.steps.is_prefix_of(@steps)
    and @answer_count == earlier.answer_count
    and @lists == earlier.lists
    and identical(@given, earlier.given)
}

fn Plan.add(edit self, take work: Work, loop_depth: Size, take heading: Text?) {
  @steps.push(Step { work, loop_depth, heading })
}

// Loops at the same depth never run at once, so they share a counter.
fn Plan.counter(edit self, loop_depth: Size) -> Variable? {
  position = @answer_count + loop_depth
  if position >= max_variables { return none }
  if position == @names.size { @names.push("%n{loop_depth + 1}") }
  u16(position)
}
