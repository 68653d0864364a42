// Turns a plan into bytes, using one machine's compiler for each step.
import ./plan { Plan }
import ./translation { Translator }

pub const max_code_bytes = 0x10000

pub data Binary {
  code: List<u8>,
  starts: List<Size>,  // where each step's code starts, and then where the last one's ends
}

// Returns none if the code doesn't fit.
//
// A branch ends with a jump, whose last two bytes are its target, and those are filled in here.
pub fn assemble<T: Translator>(job: Plan, compiler: T) -> Binary? {
  var is_target = List.filled(job.steps.size, false)
  for step in job.steps {
    if step.work is :branch(_, _, target) { is_target[target] = true }
  }

  var code = List<u8>(), starts: List<Size> = [0], block = List<T.Instruction>()
  for position, step in job.steps {
    if is_target[position] { block.clear() }
    first = block.size
    compiler.compile(step.work, edit block)
    for instruction in block[first..] { code.append(instruction.encode()) }
    if code.size > max_code_bytes { return none }
    starts.push(code.size)
  }

  for position, step in job.steps {
    if step.work is :branch(_, _, target) {
      code.store_le16(starts[position + 1] - 2, u16(starts[target]))
    }
  }

  Binary { code, starts }
}
