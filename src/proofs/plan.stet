// Why following a plan's steps gives the calculation's answers. The proof works back from the
// finish. At each step, the values that matter are the calculation's variables, followed by the
// counters of the loops that the step is in. These are called the live values.
part of plan

// If the steps from `at` on spell out some statements, this is the position after them. `counter`
// is the first variable that's free to count a loop.
spec fn block_end(steps: [Step], statements: [Statement], counter: Int, at: Int) -> Int? {
  claim if result is some(end) { at <= end }

  if statements.is_empty() { return at }
  middle = try block_end(steps, statements[..statements.size - 1], counter, at)
  statement_end(steps, statements[statements.size - 1], counter, middle)
}

spec fn statement_end(steps: [Step], statement: Statement, counter: Int, at: Int) -> Int? {
  claim if result is some(end) { at < end }

  match statement.action {
    :assign(place, value) => {
      if work_at(steps, at) != :assign(place, value) { return none }
      at + 1
    }
    :swap(first, second) => {
      if work_at(steps, at) != swap_in_order(first, second) { return none }
      at + 1
    }
    :repeat(count, loop_variable, body) => {
      top = loop_top(count, loop_variable, at)
      bottom = try block_end(steps, body, counter + 1, top)
      end = loop_end(loop_variable, bottom)
      if not starts_loop(steps, count, loop_variable, counter, at, end) { return none }
      if not ends_pass(steps, loop_variable, counter, top, bottom) { return none }
      end
    }
  }
}

spec fn work_at(steps: [Step], at: Int) -> Work? { steps.get(at)?.work }

spec fn is_sure_to_run(count: Expression) -> Bool { count is :constant(passes) and passes >= 1 }

spec fn loop_top(count: Expression, loop_variable: Variable?, at: Int) -> Int {
  at + 1 + Int(loop_variable is not none) + Int(not is_sure_to_run(count))
}

spec fn loop_end(loop_variable: Variable?, bottom: Int) -> Int {
  bottom + Int(loop_variable is not none) + 2
}

// Whether the steps that come before a loop's body are in place, from `at` on.
spec fn starts_loop(
  steps: [Step],
  count: Expression,
  loop_variable: Variable?,
  counter: Int,
  at: Int,
  end: Int,
) -> Bool {
  if not (0 <= counter < max_variables) { return false }
  top = loop_top(count, loop_variable, at)
  work_at(steps, at) == :assign(:variable(u16(counter)), count)
    and (if loop_variable is some(variable) {
      work_at(steps, at + 1) == :assign(:variable(variable), :constant(0))
    })
    and (is_sure_to_run(count) or is_branch(steps, top - 1, :not_positive, counter, end))
}

// Whether the steps that come after a loop's body are in place, from `bottom` on.
spec fn ends_pass(
  steps: [Step],
  loop_variable: Variable?,
  counter: Int,
  top: Int,
  bottom: Int,
) -> Bool {
  if not (0 <= counter < max_variables) { return false }
  end = loop_end(loop_variable, bottom)
  (if loop_variable is some(variable) {
    work_at(steps, bottom)
      == :assign(:variable(variable), :binary(:add, :variable(variable), :constant(1)))
  })
    and work_at(steps, end - 2)
      == :assign(:variable(u16(counter)), :binary(:subtract, :variable(u16(counter)), :constant(1)))
    and is_branch(steps, end - 1, :positive, counter, top)
}

spec fn is_branch(steps: [Step], at: Int, condition: Condition, counter: Int, target: Int) -> Bool {
  work_at(steps, at) is some(:branch(its_condition, its_counter, its_target))
    and its_condition == condition
    and its_counter == counter
    and its_target == target
}

spec fn agree_between(a: [Step], b: [Step], from: Int, to: Int) -> Bool {
  every at in from..to { work_at(a, at) == work_at(b, at) }
}

// A block is still there if only the steps around it change.
proof fn block_stays(a: [Step], b: [Step], statements: [Statement], counter: Int, at: Int) {
  require block_end(a, statements, counter, at) is some(end) and agree_between(a, b, at, end)
  claim block_end(b, statements, counter, at) == block_end(a, statements, counter, at)

  if statements.is_empty() { return }
  rest = statements[..statements.size - 1]
  block_stays(a, b, rest, counter, at)
  if block_end(a, rest, counter, at) is some(middle)
      and statements[statements.size - 1].action is :repeat(count, loop_variable, body) {
    block_stays(a, b, body, counter + 1, loop_top(count, loop_variable, middle))
  }
}

// Whether the steps from `at` on lead to the answers, whatever the other variables hold.
spec fn leads_from(steps: [Step], lists: Lists, at: Int, live: [Word], answers: [Word]) -> Bool {
  opaque

  every values: List<Word> {
    if values.size == max_variables and live.is_prefix_of(values) {
      leads_to(steps, lists, at, values, answers)
    }
  }
}

proof fn gives_the_outcome(plan: Plan, source: Calculation, answers: [Word]) {
  require source.outcome() == answers, plan.answer_count == source.names.size
  require plan.lists == source.lists,
    identical(plan.given, source.given),
    work_at(plan.steps, 0) == :start
  require block_end(plan.steps, source.statements, plan.answer_count, 1) == plan.steps.size - 1
  require work_at(plan.steps, plan.steps.size - 1) == :finish
  claim plan.gives(answers)

  first = first_values(source.given, source.names.size)
  last = plan.steps.size - 1
  unfold leads_from(plan.steps, plan.lists, last, answers, answers)
  prove every values: List<Word> {
    if answers.is_prefix_of(values) { leads_to(plan.steps, plan.lists, last, values, answers) }
  } by {
    leads_within(plan.steps, plan.lists, last, values, answers, Steps { count: 1 })
  }

  block_leads(plan.steps, plan.lists, source.statements, 1, first, [], answers)
  unfold leads_from(plan.steps, plan.lists, 1, first, answers)
  prove first.is_prefix_of(first_values(source.given, max_variables))
}

proof fn block_leads(
  steps: [Step],
  lists: Lists,
  statements: [Statement],
  at: Int,
  values: [Word],
  counters: [Word],
  answers: [Word],
) {
  require block_end(steps, statements, values.size + counters.size, at) is some(end)
    and after_block(statements, lists, values) is some(later)
    and leads_from(steps, lists, end, later + counters, answers)
  claim leads_from(steps, lists, at, values + counters, answers)

  if statements.is_empty() { return }
  rest = statements[..statements.size - 1]
  if block_end(steps, rest, values.size + counters.size, at) is some(middle)
      and after_block(rest, lists, values) is some(before) {
    statement_leads(
      steps,
      lists,
      statements[statements.size - 1],
      middle,
      before,
      counters,
      answers,
    )
    block_leads(steps, lists, rest, at, values, counters, answers)
  }
}

proof fn statement_leads(
  steps: [Step],
  lists: Lists,
  statement: Statement,
  at: Int,
  values: [Word],
  counters: [Word],
  answers: [Word],
) {
  require statement_end(steps, statement, values.size + counters.size, at) is some(end)
    and after_statement(statement, lists, values) is some(later)
    and leads_from(steps, lists, end, later + counters, answers)
  claim leads_from(steps, lists, at, values + counters, answers)

  live = values + counters
  if statement.action is :assign(_, _) | :swap(_, _)
      and after_statement(statement, lists, values) is some(later) {
    // An assignment or a swap is a single step.
    prove values_after(steps[at].work, values) == later
    does_the_same(steps[at].work, lists, values, live)
    change_leads(steps, lists, at, live, later + counters, answers)
  }

  if statement.action is :repeat(count, loop_variable, body)
      and before_passes(loop_variable, values) is some(first) {
    passes = value_of(count, values)
    top = loop_top(count, loop_variable, at)
    if passes >= 1 {
      passes_lead(steps, lists, body, loop_variable, top, passes, 0, first, counters, answers)
    }

    // The test on the way in goes to the first pass, or past the loop.
    if not is_sure_to_run(count) {
      branch_leads(steps, lists, top - 1, first + counters + [passes], answers)
    }

    if loop_variable is not none {
      change_leads(steps, lists, at + 1, live + [passes], first + counters + [passes], answers)
    }

    reads_the_same(count, lists, values, live)
    change_leads(steps, lists, at, live, live + [passes], answers)
  }
}

// A loop's first `done` passes lead to the answers, if its other `left` passes do.
proof fn passes_lead(
  steps: [Step],
  lists: Lists,
  body: [Statement],
  loop_variable: Variable?,
  top: Int,
  done: Int,
  left: Int,
  values: [Word],
  counters: [Word],
  answers: [Word],
) {
  spec counter = values.size + counters.size

  require done >= 1, left >= 0, done + left <= 2_147_483_647
  require block_end(steps, body, counter + 1, top) is some(bottom)
    and ends_pass(steps, loop_variable, counter, top, bottom)
    and after_passes(body, loop_variable, done, lists, values) is some(later)
    and leads_from(
      steps,
      lists,
      if left > 0 { top } else { loop_end(loop_variable, bottom) },
      later + counters + [i32(left)],
      answers,
    )

  claim leads_from(steps, lists, top, values + counters + [i32(done + left)], answers)

  if block_end(steps, body, counter + 1, top) is some(bottom)
      and after_passes(body, loop_variable, done - 1, lists, values) is some(before)
      and after_block(body, lists, before) is some(passed)
      and between_passes(loop_variable, passed) is some(later) {
    counting = counters + [i32(left + 1)]
    end = loop_end(loop_variable, bottom)

    // A pass ends with the branch at the bottom.
    branch_leads(steps, lists, end - 1, later + counters + [i32(left)], answers)

    // Before that branch comes the count down, before that any count up, and before that the body.
    change_leads(steps, lists, end - 2, later + counting, later + counters + [i32(left)], answers)
    if loop_variable is not none {
      change_leads(steps, lists, bottom, passed + counting, later + counting, answers)
    }

    block_leads(steps, lists, body, top, before, counting, answers)
    if done > 1 {
      passes_lead(
        steps,
        lists,
        body,
        loop_variable,
        top,
        done - 1,
        left + 1,
        values,
        counters,
        answers,
      )
    }
  }
}

// `later` is the live values after an assignment or a swap. Setting a loop's counter adds it to
// them.
proof fn change_leads(
  steps: [Step],
  lists: Lists,
  at: Int,
  live: [Word],
  later: [Word],
  answers: [Word],
) {
  require work_at(steps, at) is some(:assign(_, _) | :swap(_, _))
    and can_do(steps[at].work, lists, live)
  require if steps[at].work is :assign(:variable(counter), count) and counter == live.size {
    later == live + [value_of(count, live)]
  } else {
    later == values_after(steps[at].work, live)
  }

  require leads_from(steps, lists, at + 1, later, answers)
  claim leads_from(steps, lists, at, live, answers)

  prove every values: List<Word> {
    if values.size == max_variables and live.is_prefix_of(values) {
      leads_to(steps, lists, at, values, answers)
    }
  } by {
    does_the_same(steps[at].work, lists, live, values)
    step_leads(steps, lists, at, values, answers)
  }
}

proof fn branch_leads(steps: [Step], lists: Lists, at: Int, live: [Word], answers: [Word]) {
  require work_at(steps, at) is some(:branch(_, counter, _)) and counter < live.size
  require leads_from(steps, lists, position_after(steps[at].work, at, live), live, answers)
  claim leads_from(steps, lists, at, live, answers)

  prove every values: List<Word> {
    if values.size == max_variables and live.is_prefix_of(values) {
      leads_to(steps, lists, at, values, answers)
    }
  } by {
    step_leads(steps, lists, at, values, answers)
  }
}

proof fn step_leads(steps: [Step], lists: Lists, at: Int, values: [Word], answers: [Word]) {
  require work_at(steps, at) is some(work) and work is not (:start | :finish)

  spec next = position_after(steps[at].work, at, values)
  spec later = values_after(steps[at].work, values)

  require can_do(steps[at].work, lists, values), leads_to(steps, lists, next, later, answers)

  claim leads_to(steps, lists, at, values, answers)

  unfold leads_to(steps, lists, next, later, answers)
  prove every limit: Steps {
    if finishes_within(steps, lists, next, later, answers, limit.count) {
      leads_to(steps, lists, at, values, answers)
    }
  } by {
    leads_within(steps, lists, at, values, answers, Steps { count: limit.count + 1 })
  }
}

proof fn leads_within(
  steps: [Step],
  lists: Lists,
  at: Int,
  values: [Word],
  answers: [Word],
  limit: Steps,
) {
  require finishes_within(steps, lists, at, values, answers, limit.count)
  claim leads_to(steps, lists, at, values, answers)
}

proof fn does_the_same(work: Work, lists: Lists, values: [Word], more: [Word]) {
  require can_do(work, lists, values), values.is_prefix_of(more)
  claim can_do(work, lists, more)
  claim if work is :assign(place, value) {
    place_of(place, more) == place_of(place, values)
      and value_of(value, more) == value_of(value, values)
  }

  claim if work is :swap(first, second) {
    place_of(first, more) == place_of(first, values)
      and place_of(second, more) == place_of(second, values)
  }

  if work is :assign(_, value) { reads_the_same(value, lists, values, more) }
  if work is :assign(:item(_, index), _) { reads_the_same(index, lists, values, more) }
  if work is :swap(:item(_, index), _) { reads_the_same(index, lists, values, more) }
  if work is :swap(_, :item(_, index)) { reads_the_same(index, lists, values, more) }
}

proof fn reads_the_same(expression: Expression, lists: Lists, values: [Word], more: [Word]) {
  require is_defined(expression, lists, values), values.is_prefix_of(more)
  claim is_defined(expression, lists, more)
  claim value_of(expression, more) == value_of(expression, values)
}
