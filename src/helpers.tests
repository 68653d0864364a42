import ./calculation { Variable }
import ./cpu { Cpu, InstructionSet }
import ./lists { Lists }
import ./word { Word }

// Runs bytes on a machine whose memory starts with these words.
pub fn run_bytes<I: InstructionSet + Plain>(
  code: [u8],
  words: [Word],
  registers: cpu.RegisterCount,
  lists: Lists = Lists {},
) -> Cpu {
  var given = Map<Variable, Word>()
  for address, value in words { given[u16(address)] = value }
  var processor = Cpu.new(registers, given, lists)
  processor.run<I>(code)
  processor
}

// Runs bytes on a machine whose memory starts with i = 1, v = [10, 20, 30] and w = [40].
pub fn run_with_lists<I: InstructionSet + Plain>(code: [u8]) -> Cpu {
  run_bytes<I>(code, [1, 10, 20, 30, 40], 2, Lists { owners: [none, 1, 1, 1, 4] })
}

// An instruction reads back whatever follows it, and doesn't when it's cut short.
pub fn check_round_trip<I: InstructionSet + Equal>(instruction: I, rest: [u8]) {
  bytes = instruction.encode()
  expect I.decode(bytes + rest) == (instruction, bytes.size)
  for size in 0..bytes.size { expect I.decode(bytes[..size]) is none }
}
