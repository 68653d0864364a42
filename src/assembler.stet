// Turns a plan into bytes, using one machine's compiler for each step.
part proofs/assembler

import ./calculation { max_variables }
import ./cpu { CodeAddress, InstructionSet, RegisterCount }
import ./execution { Snapshot, Steps, executed, halts_with, stepped, switched_on }
import ./meaning { State, after_all, can_do, first_values, values_after }
import ./plan { Plan, Step, Work, finishes_within, leads_to, position_after }
import ./translation { Translator, does_step, has_shape, is_ready, runs_on, suits }
import ./word { Word }

pub const max_code_bytes = 0x10000

pub data Binary {
  code: List<u8>,
  starts: List<Size>,  // where each step's code starts, and then where the last one's ends
}

// Returns none if the code doesn't fit.
pub fn assemble<T: Translator>(job: Plan, compiler: T) -> Binary? {
  // Executing the bytes gives whatever answers following the plan does.
  claim if result is some(binary) {
    every registers: RegisterCount, answers: List<Word> {
      if suits(compiler, job, registers) and job.gives(answers) {
        halts_with<T.Instruction>(
          binary.code,
          switched_on(registers, job.given, job.lists),
          answers,
        )
      }
    }
  }

  is_target = targets(job.steps)
  var code = List<u8>(), starts: List<Size> = [0], block = List<T.Instruction>()
  spec var pieces: [Piece<T.Instruction>] = []
  for position, step in job.steps {
    invariant pieces.size == position and starts.size == position + 1
    invariant starts[0] == 0 and starts[position] == code.size
    invariant every j in 0..=position, i in 0..=j { starts[i] <= starts[j] }
    invariant block == (pieces.last()?.code else [])

    // Each piece does its step, provided that the instructions that it knew of have just run.
    invariant every at, piece in pieces { is_right(compiler, job.steps[at].work, piece) }
    invariant every at, piece in pieces {
      piece.earlier.is_empty()
        or (at > 0 and not is_target[at] and piece.earlier == pieces[at - 1].code)
    }

    invariant every at, piece in pieces { code[starts[at]..starts[at + 1]] == bytes_of(piece) }

    // A jump may come here, so nothing is known of the instructions that ran before.
    if is_target[position] { block.clear() }
    spec earlier = block
    first = block.size
    compiler.compile(step.work, edit block)
    append_encoded(block, first, edit code)
    if code.size > max_code_bytes { return none }
    starts.push(code.size)
    spec piece = Piece { earlier, code: block }
    spec pieces = pieces + [piece]
  }

  // Each branch has the two bytes that `link` fills in.
  prove every at, step in job.steps {
    if step.work is :branch(_, _, _) { starts[at] + 2 <= starts[at + 1] }
  } by {
    jump_has_room(compiler, step.work, pieces[at])
  }

  spec unlinked = code
  link(job.steps, starts, edit code)
  spec layout = Layout { steps: job.steps, pieces, starts, unlinked, code }
  prove is_sound(compiler, layout)  // This is all that the last step needs to know of the code.
  prove every registers: RegisterCount, answers: List<Word> {
    if suits(compiler, job, registers) and job.gives(answers) {
      halts_with<T.Instruction>(code, switched_on(registers, job.given, job.lists), answers)
    }
  } by {
    follows_the_plan(compiler, job, layout, registers, answers)
  }

  Binary { code, starts }
}

// Returns whether a branch goes to each step.
fn targets(steps: [Step]) -> List<Bool> {
  claim result.size == steps.size
  claim every step in steps {
    if step.work is :branch(_, _, target) { result.get(target) == true }
  }

  var is_target = List.filled(steps.size, false)
  for step in steps {
    if step.work is :branch(_, _, target) { is_target[target] = true }
  }

  is_target
}

fn append_encoded<I: InstructionSet>(block: [I], first: Size, edit code: List<u8>) {
  require first <= block.size
  claim code == old code + bytes_from(block, first)

  for index in first..block.size { code.append(block[index].encode()) }
}

// A branch ends with a jump, whose last two bytes are its target. This fills those in.
fn link(steps: [Step], starts: [Size], edit code: [u8]) {
  proved require starts.size == steps.size + 1 and starts[steps.size] == code.size
  proved require every j in 0..starts.size, i in 0..=j { starts[i] <= starts[j] }
  proved require every at, step in steps {
    if step.work is :branch(_, _, _) { starts[at] + 2 <= starts[at + 1] }
  }

  claim every at, step in steps { is_linked(step.work, at, starts, old code, code) }

  for position, step in steps {
    invariant every address in starts[position]..code.size { code[address] == (old code)[address] }

    if step.work is :branch(_, _, target) {
      code.store_le16(starts[position + 1] - 2, u16(starts[target]))
    }
  }
}
