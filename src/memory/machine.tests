import ../helpers { check_round_trip, run_bytes }

test "bytes that were assembled by hand" {
  code: List<u8> = [
    0x6d, 0, 0x80, 0xe8, 3, 0, 0, 0, 0,  //  0 sub a temporary, 1000, [0]
    0x30, 0, 0x80, 15, 0,                //  9 jgt the temporary, 15
    0xff,                                // 14
    0x86, 1, 0, 0, 0x80, 0xfe,           // 15 div [1], the temporary, -2
    0x11, 0, 0, 1, 0,                    // 21 move [0], [1]
    0x00,                                // 26 halt
  ]
  after = run_bytes<Instruction>(code, [7], 2)
  expect after.answers(2) == [-496, -496]
  expect after.counts == cpu.Counts {
    instructions: 5,
    bytes_fetched: 26,
    bytes_read: 16,
    bytes_written: 12,
    temporaries_stored: 1,
  }
}

test "an instruction reads back" (instruction: Instruction, rest: List<u8>) {
  check_round_trip(instruction, rest)
}

test "other opcodes are illegal" {
  expect Instruction.decode([each(0x01, 0x10, 0x15, 0x20, 0x51, 0x54, 0xa0), 0, 0, 0, 0, 0, 0])
    is none
}
