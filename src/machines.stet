// The machines side by side: compiling for any of them, and running the result.
import ./accumulator/compiler as accumulator_compiler
import ./accumulator/machine as accumulator
import ./assembler { Binary, assemble }
import ./calculation { Calculation }
import ./cpu { Counts, Cpu, InstructionSet, RegisterCount }
import ./execution {
  Figures, Snapshot, cost, executed, figures_of, halts_with, halts_without_straying, never_strays,
  switched_on,
}
import ./load_store/allocation { allocate }
import ./load_store/machine as load_store
import ./memory/compiler as memory_compiler
import ./memory/machine as memory
import ./plan { Plan }
import ./stack/compiler as stack_compiler
import ./stack/machine as stack
import ./word { Word }

pub table Machine | title: Str {
  accumulator     | "accumulator"
  stack           | "stack"
  memory          | "memory-memory"
  load_store      | "load-store"
}

pub data Program { machine: Machine, registers: RegisterCount, binary: Binary }

pub data Run { machine: Machine, code_bytes: Size, counts: Counts, answers: List<Word> }

pub data TooMuchCode { machine: Machine }

// Every machine gives the calculation's own answers, however many registers it has. This is about
// `execute`, so it owes nothing to the check in `run`.
pub proof fn gives_the_answers(source: Calculation, machine: Machine, registers: RegisterCount) {
  claim if Plan(source) returns job
      and machine.compile(job, registers) returns program
      and source.answers() returns answers {
    program.halts_with(job, answers)
      and if program.execute(job) returns run { run.answers == answers }
  }
}

// No machine ever reaches outside a list. This owes nothing to the check in `Cpu`.
pub proof fn stays_inside_lists(source: Calculation, machine: Machine, registers: RegisterCount) {
  claim if Plan(source) returns job
      and machine.compile(job, registers) returns program
      and source.answers() returns _ {
    job.lists == source.lists and program.never_strays(job)
  }

  prove every job: Plan, program: Program, answers: List<Word> {
    if program.halts_with(job, answers) { program.never_strays(job) }
  } by {
    start = switched_on(program.registers, job.given, job.lists)
    halts_without_straying<accumulator.Instruction>(program.binary.code, start, answers)
    halts_without_straying<stack.Instruction>(program.binary.code, start, answers)
    halts_without_straying<memory.Instruction>(program.binary.code, start, answers)
    halts_without_straying<load_store.Instruction>(program.binary.code, start, answers)
  }
}

pub fn Machine.compile(self, job: Plan, registers: RegisterCount) -> Program {
  claim if succeeds { result.machine == self and result.registers == registers }
  claim if succeeds {
    every answers: List<Word> {
      if job.gives(answers) { result.halts_with(job, answers) }
    }
  }

  binary = match self {
    :accumulator => assemble(job, accumulator_compiler.Compiler {})
    :stack => assemble(job, stack_compiler.Compiler { registers })
    :memory => assemble(job, memory_compiler.Compiler {})
    :load_store => assemble(job, allocate(job, registers))
  }

  Program { machine: self, registers, binary: binary else fail TooMuchCode { machine: self } }
}

// Executes the next instruction.
pub fn Program.step(self, edit processor: Cpu) {
  match @machine {
    :accumulator => processor.step<accumulator.Instruction>(@binary.code)
    :stack => processor.step<stack.Instruction>(@binary.code)
    :memory => processor.step<memory.Instruction>(@binary.code)
    :load_store => processor.step<load_store.Instruction>(@binary.code)
  }
}

// Returns the instruction at an address in assembly language, and its size.
pub fn Program.disassemble(self, address: Size, names: [Text]) -> (Text, Size) {
  bytes = @binary.code[address..]
  match @machine {
    :accumulator => disassemble_as<accumulator.Instruction>(bytes, names)
    :stack => disassemble_as<stack.Instruction>(bytes, names)
    :memory => disassemble_as<memory.Instruction>(bytes, names)
    :load_store => disassemble_as<load_store.Instruction>(bytes, names)
  }
}

fn disassemble_as<I: InstructionSet>(bytes: [u8], names: [Text]) -> (Text, Size) {
  (instruction, size) = I.decode(bytes) else panic("illegal instruction")
  (instruction.assembly(names), size)
}

// Runs the code until it halts. A machine that ends with other answers than the expected ones has
// been given wrong code, so its figures are never reported.
pub fn Program.run(self, job: Plan, expected: [Word]) -> Run {
  claim result == @execute(job) and result.answers == expected

  run = @execute(job)
  if run.answers != expected {
    Log.line("the {@machine.title} machine's answers are wrong")  // A panic prints no values.
    panic("a compiler made wrong code")
  }

  run
}

fn Program.execute(self, job: Plan) -> Run {
  claim result.machine == @machine and result.answers.size == job.answer_count
  claim every answers: List<Word> {
    if @halts_with(job, answers) and answers.size == job.answer_count { result.answers == answers }
  }

  // The figures and the answers are those of executing these bytes, from the first to a halt.
  claim @cost(job, result.counts.instructions) == figures_of(result.counts)
    and result.code_bytes == @binary.code.size
  claim @executed(job, result.counts.instructions) is some(end)
    and end.is_halted
    and result.answers.is_prefix_of(end.state.variables)

  var processor = Cpu.new(@registers, job.given, job.lists)
  match @machine {
    :accumulator => processor.run<accumulator.Instruction>(@binary.code)
    :stack => processor.run<stack.Instruction>(@binary.code)
    :memory => processor.run<memory.Instruction>(@binary.code)
    :load_store => processor.run<load_store.Instruction>(@binary.code)
  }

  answers = processor.answers(job.answer_count)
  Run { machine: @machine, code_bytes: @binary.code.size, counts: processor.counts, answers }
}

spec fn Program.halts_with(self, job: Plan, answers: [Word]) -> Bool {
  start = switched_on(@registers, job.given, job.lists)
  match @machine {
    :accumulator => halts_with<accumulator.Instruction>(@binary.code, start, answers)
    :stack => halts_with<stack.Instruction>(@binary.code, start, answers)
    :memory => halts_with<memory.Instruction>(@binary.code, start, answers)
    :load_store => halts_with<load_store.Instruction>(@binary.code, start, answers)
  }
}

spec fn Program.never_strays(self, job: Plan) -> Bool {
  start = switched_on(@registers, job.given, job.lists)
  match @machine {
    :accumulator => never_strays<accumulator.Instruction>(@binary.code, start)
    :stack => never_strays<stack.Instruction>(@binary.code, start)
    :memory => never_strays<memory.Instruction>(@binary.code, start)
    :load_store => never_strays<load_store.Instruction>(@binary.code, start)
  }
}

spec fn Program.executed(self, job: Plan, count: Int) -> Snapshot? {
  start = switched_on(@registers, job.given, job.lists)
  match @machine {
    :accumulator => executed<accumulator.Instruction>(@binary.code, start, count)
    :stack => executed<stack.Instruction>(@binary.code, start, count)
    :memory => executed<memory.Instruction>(@binary.code, start, count)
    :load_store => executed<load_store.Instruction>(@binary.code, start, count)
  }
}

spec fn Program.cost(self, job: Plan, count: Int) -> Figures? {
  start = switched_on(@registers, job.given, job.lists)
  match @machine {
    :accumulator => cost<accumulator.Instruction>(@binary.code, start, count)
    :stack => cost<stack.Instruction>(@binary.code, start, count)
    :memory => cost<memory.Instruction>(@binary.code, start, count)
    :load_store => cost<load_store.Instruction>(@binary.code, start, count)
  }
}
