import ./calculation { Variable }
import ./cpu { Cpu, InstructionSet, RegisterCount }
import ./lists { Lists }
import ./machines { Machine, Run }
import ./parser
import ./plan { Plan }
import ./word { Word }

pub fn plan_of(source: Str) -> Plan { Plan(parser.parse(source)) }

// Runs a calculation on one machine, which has to agree with the direct evaluation.
pub fn run_on(machine: Machine, source: Str, registers: RegisterCount = 8) -> Run {
  parsed = parser.parse(source)
  job = Plan(parsed)
  machine.compile(job, registers).run(job, parsed.answers())
}

// A run's figures. All but `instructions` and `temporaries` are in bytes. A test that leaves out
// `temporaries` expects none to be stored.
pub data Cost {
  code: Int,
  instructions: Int,
  fetched: Int,
  read: Int,
  written: Int,
  temporaries: Int = 0,
}

pub fn figures(machine: Machine, source: Str, registers: RegisterCount = 8) -> Cost {
  Run { code_bytes, counts, .. } = run_on(machine, source, registers)
  Cost {
    code: code_bytes,
    instructions: counts.instructions,
    fetched: counts.bytes_fetched,
    read: counts.bytes_read,
    written: counts.bytes_written,
    temporaries: counts.temporaries_stored,
  }
}

// Runs bytes on a machine whose memory starts with these words.
pub fn run_bytes<I: InstructionSet + Plain>(
  code: [u8],
  words: [Word],
  registers: RegisterCount,
  lists: Lists = Lists {},
) -> Cpu {
  var given = Map<Variable, Word>()
  for address, value in words { given[u16(address)] = value }
  var processor = Cpu.new(registers, given, lists)
  processor.run<I>(code)
  processor
}

// Runs bytes on a machine whose memory starts with i = 1, v = [10, 20, 30] and w = [40].
pub fn run_with_lists<I: InstructionSet + Plain>(code: [u8]) -> Cpu {
  run_bytes<I>(code, [1, 10, 20, 30, 40], 2, Lists { owners: [none, 1, 1, 1, 4] })
}

// An instruction reads back whatever follows it, and doesn't when it's cut short.
pub fn check_round_trip<I: InstructionSet + Equal>(instruction: I, rest: [u8]) {
  bytes = instruction.encode()
  expect I.decode(bytes + rest) == (instruction, bytes.size)
  for size in 0..bytes.size { expect I.decode(bytes[..size]) is none }
}
