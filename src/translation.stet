// What each machine's compiler does for one step of a plan, and what it has to prove of that.
import ./calculation { Variable, max_variables }
import ./cpu { InstructionSet, RegisterCount }
import ./execution { switched_on }
import ./meaning { State, after_all, can_do, values_after }
import ./plan { Plan, Work }
import ./word { Word }

pub trait Translator {
  type Instruction: InstructionSet + Plain

  // Adds a step's instructions to a list of those that are sure to run just before them.
  compile(self, work: Work, edit code: List<Self.Instruction>)
    claim has_shape(work, old code, code)
    claim every start: State, values: List<Word> {
      does_step(self, work, old code, code, start, values)
    }

  // Whether the machine is as this compiler expects to find it, before the first instruction.
  spec can_start(self, state: State) -> Bool

  // Whether the machine is between two steps, and each variable has its value in `values`.
  spec represents(self, state: State, values: [Word]) -> Bool

  // Whether this compiler has made provision for a step.
  spec expects(self, _work: Work) -> Bool { true }

  // Whether a variable's last value is left in memory.
  spec reports(self, _variable: Variable) -> Bool { true }
}

// Whether a compiler has been set up for this job, on a machine with this many registers.
pub spec fn suits<T: Translator>(compiler: T, job: Plan, registers: RegisterCount) -> Bool {
  compiler.can_start(switched_on(registers, job.given, job.lists).state)
    and (every step in job.steps { compiler.expects(step.work) })
    and every variable in 0..min(job.answer_count, max_variables) {
      compiler.reports(u16(variable))
    }
}

// Whether `code` is `earlier` followed by instructions that neither jump nor halt.
pub spec fn runs_on<I: InstructionSet>(earlier: [I], code: [I]) -> Bool {
  earlier.is_prefix_of(code)
    and every index in earlier.size..code.size { code[index].flow() is :onward }
}

// Only a step's last instruction may jump or halt, and it does so just if the step does.
pub spec fn has_shape<I: InstructionSet>(work: Work, earlier: [I], code: [I]) -> Bool {
  if work is not (:branch(_, _, _) | :finish) { return runs_on(earlier, code) }
  last = code.last() else return false
  runs_on(earlier, code[..code.size - 1]) and match (work, last.flow()) {
    (:branch(wanted, _, _), :jump(condition, _)) => condition == wanted
    (:finish, :halt) => true
    else => false
  }
}

// Whether the instructions that follow `earlier` in `code` do a step, if the machine was in the
// state `start` before `earlier`, and the variables have these values after it.
pub spec fn does_step<T: Translator>(
  compiler: T,
  work: Work,
  earlier: [T.Instruction],
  code: [T.Instruction],
  start: State,
  values: [Word],
) -> Bool {
  before = after_all(earlier, start) else return true
  if not compiler.expects(work) or not is_ready(compiler, work, before, values) { return true }
  if not can_do(work, before.lists, values) { return true }
  end = after_all(code, start) else return false
  match work {
    :start | :assign(_, _) | :swap(_, _) => compiler.represents(end, values_after(work, values))
    :branch(_, counter, _) =>
      compiler.represents(end, values) and last_tested(code, start) == values.get(counter)
    :finish => every variable in 0..max_variables {
      if compiler.reports(u16(variable)) { values.get(variable) == end.variables[variable] }
    }
  }
}

pub spec fn is_ready<T: Translator>(compiler: T, work: Work, state: State, values: [Word]) -> Bool {
  if work is :start {
    compiler.can_start(state) and state.variables == values
  } else {
    compiler.represents(state, values)
  }
}

// The value that the jump at the end of some code tests.
pub spec fn last_tested<I: InstructionSet>(code: [I], start: State) -> Word? {
  (try code.last()).tested(try after_all(code[..code.size - 1], start))
}
