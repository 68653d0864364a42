import sim
import tasks
import ../helpers { check_round_trip, run_bytes, run_with_lists }

test "bytes that were assembled by hand" {
  code: List<u8> = [
    0x13, 0xe8, 3, 0, 0,  //  0 push 1000
    0x11, 0, 0,           //  5 push [0]
    0x60,                 //  8 sub
    0x12, 0xfe,           //  9 push -2
    0x40, 15, 0,          // 11 jle 15
    0xff,                 // 14
    0x20, 1, 0,           // 15 pop [1]
    0x00,                 // 18 halt
  ]
  after = run_bytes<Instruction>(code, [7], 2)
  expect after.answers(2) == [7, 993] and after.depth == 0
  expect after.counts
    == cpu.Counts { instructions: 7, bytes_fetched: 18, bytes_read: 4, bytes_written: 4 }
}

test "items, in bytes that were assembled by hand" {
  code: List<u8> = [
    0x11, 0, 0,  //  0 push i
    0x14, 1, 0,  //  3 push v[]
    0x12, 2,     //  6 push 2
    0x24, 1, 0,  //  8 pop v[]
    0x00,        // 11 halt
  ]
  after = run_with_lists<Instruction>(code)
  expect after.answers(5) == [1, 10, 20, 20, 40] and after.depth == 0
  expect after.counts
    == cpu.Counts { instructions: 5, bytes_fetched: 12, bytes_read: 8, bytes_written: 4 }
}

test "a machine is stopped before it reaches outside a list, even into the next one" {
  // push 7, push an index, and then push v[] or pop v[]
  code: List<u8> = [0x12, 7, 0x12, each(u8(0xff), 3, 4), each(u8(0x14), 0x24), 1, 0, 0x00]
  sim.allow_panics(1)
  expect tasks.isolated(() => run_with_lists<Instruction>(code).pc) fails _
}

test "an instruction reads back" (instruction: Instruction, rest: List<u8>) {
  check_round_trip(instruction, rest)
}

test "other opcodes are illegal" {
  expect Instruction.decode([each(0x01, 0x10, 0x15, 0x21, 0x51, 0xa0), 0, 0, 0, 0]) is none
}
