// Chooses which variables live in the load-store machine's registers for the whole run. The busiest
// ones get the registers that no expression or swap needs for its partial results.
import ../calculation { Expression, Place, Variable }
import ../cpu { RegisterCount }
import ../plan { Plan }
import ../translation { suits }
import ./compiler { Compiler, Resident }

pub fn allocate(job: Plan, registers: RegisterCount) -> Compiler {
  claim result.scratch_count + result.residents.size == registers
  claim suits(result, job, registers)

  candidates = busy_variables(job)
  for count in reverse 1..=min(candidates.size, registers - 2) {
    compiler = Compiler {
      scratch_count: registers - count,
      residents: candidates[..count],
      answer_count: job.answer_count,
    }

    if job.steps.all(step => compiler.fits_in_registers(step.work)) { return compiler }
  }

  Compiler { scratch_count: registers, residents: [], answer_count: job.answer_count }
}

// Returns the variables that are worth a register, busiest first. One that's used just once isn't,
// and items stay in memory.
fn busy_variables(job: Plan) -> List<Resident> {
  claim every i in 0..result.size, j in 0..i { result[i].variable != result[j].variable }
  claim every resident in result { job.lists.owner(resident.variable) is none }
  claim every resident in result { resident.is_loaded == job.given.has(resident.variable) }
  claim every resident in result, step in job.steps {
    if step.work.assigns(resident.variable) { resident.is_changed }
  }

  var counts = Map<Variable, F64>(), assigned = Set<Variable>()
  for position, step in job.steps {
    invariant every done in job.steps[..position], variable: Variable {
      if done.work.assigns(variable) { assigned.has(variable) }
    }

    weight = F64(10).powi(step.loop_depth)  // This guesses that a loop runs ten times.
    match step.work {
      :start | :finish => {}
      // The order matters, since of two equally busy variables the first to be counted wins.
      :assign(place, value) => if place is :variable(_) {
        count_uses(value, weight, edit counts)
        count_place(place, weight, edit counts, edit assigned)
      } else {
        count_place(place, weight, edit counts, edit assigned)
        count_uses(value, weight, edit counts)
      }
      :swap(first, second) => {
        count_place(first, weight, edit counts, edit assigned)
        count_place(second, weight, edit counts, edit assigned)
      }
      :branch(_, counter, _) => counts.get_or_insert(counter, 0.0) += weight
    }
  }

  busy = counts.entry_list()
    .filter(entry => entry.value > 1.0 and job.lists.owner(entry.key) is none)
    .sorted_by(entry => -entry.value)
  busy.map(entry => Resident {
    variable: entry.key,
    is_loaded: job.given.has(entry.key),
    is_changed: assigned.has(entry.key),
  })
}

// Counts a place that's assigned or swapped. A swapped variable is read too, but counts as one use,
// since a register saves nothing on a single swap.
fn count_place(
  place: Place,
  weight: F64,
  edit counts: Map<Variable, F64>,
  edit assigned: Set<Variable>,
) {
  match place {
    :variable(variable) => {
      counts.get_or_insert(variable, 0.0) += weight
      _ = assigned.add(variable)
    }
    :item(_, index) => count_uses(index, weight, edit counts)
  }
}

fn count_uses(expression: Expression, weight: F64, edit counts: Map<Variable, F64>) {
  match expression {
    :constant(_) => {}
    :variable(variable) => counts.get_or_insert(variable, 0.0) += weight
    :item(_, index) => count_uses(index, weight, edit counts)
    :binary(_, left, right) => {
      count_uses(left, weight, edit counts)
      count_uses(right, weight, edit counts)
    }
  }
}
