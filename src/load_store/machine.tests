import ../helpers { check_round_trip, run_bytes, run_with_lists }

test "bytes that were assembled by hand" {
  code: List<u8> = [
    0x11, 0xf0, 0, 0,           //  0 load r15, [0]
    0x13, 0x10, 0xe8, 3, 0, 0,  //  4 load r1, 1000
    0x60, 0x21, 0xf0,           // 10 sub r2, r1, r15
    0x72, 0x32, 0xfe,           // 13 mul r3, r2, -2
    0x40, 0x30, 21, 0,          // 16 jle r3, 21
    0xff,                       // 20
    0x10, 0x03,                 // 21 move r0, r3
    0x20, 0x00, 1, 0,           // 23 store [1], r0
    0x00,                       // 27 halt
  ]
  after = run_bytes<Instruction>(code, [7], 16)
  expect after.answers(2) == [7, -1986]
  expect after.counts
    == cpu.Counts { instructions: 8, bytes_fetched: 27, bytes_read: 4, bytes_written: 4 }
}

test "items, in bytes that were assembled by hand" {
  code: List<u8> = [
    0x11, 0x10, 0, 0,  //  0 load r1, i
    0x14, 0x01, 1, 0,  //  4 load r0, v[r1]
    0x12, 0x10, 0,     //  8 load r1, 0
    0x24, 0x01, 4, 0,  // 11 store w[r1], r0
    0x00,              // 15 halt
  ]
  after = run_with_lists<Instruction>(code)
  expect after.answers(5) == [1, 10, 20, 30, 20]
  expect after.counts
    == cpu.Counts { instructions: 5, bytes_fetched: 16, bytes_read: 8, bytes_written: 4 }
}

test "an instruction reads back" (instruction: Instruction, rest: List<u8>) {
  check_round_trip(instruction, rest)
}

test "arithmetic can't name memory, and padding has to be zero" {
  expect Instruction.decode([each(0x51, 0x54), 0, 0, 0]) is none
  expect Instruction.decode([0x50, 0, 1]) is none
  expect Instruction.decode([each(0x11, 0x20, 0x30), 1, 0, 0]) is none
}
