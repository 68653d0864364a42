import ../helpers { check_round_trip, run_bytes, run_with_lists }

test "bytes that were assembled by hand" {
  code: List<u8> = [
    0x6d, 0, 0x80, 0xe8, 3, 0, 0, 0, 0,  //  0 sub a temporary, 1000, [0]
    0x30, 0, 0x80, 15, 0,                //  9 jgt the temporary, 15
    0xff,                                // 14
    0x86, 1, 0, 0, 0x80, 0xfe,           // 15 div [1], the temporary, -2
    0x11, 0, 0, 1, 0,                    // 21 move [0], [1]
    0x00,                                // 26 halt
  ]
  after = run_bytes<Instruction>(code, [7], 2)
  expect after.answers(2) == [-496, -496]
  expect after.counts == cpu.Counts {
    instructions: 5,
    bytes_fetched: 26,
    bytes_read: 16,
    bytes_written: 12,
    temporaries_stored: 1,
  }
}

test "items, in bytes that were assembled by hand" {
  code: List<u8> = [
    0xa7, 0x66, 1, 0, 0, 0, 1, 0, 0, 0, 4, 0, 0,  //  0 sub v[i], v[i], w[0]
    0xa8, 0x11, 1, 0, 2, 0, 0,                    // 13 move v[2], i
    0xa2, 0x5a, 0, 0, 1, 0, 0, 5,                 // 20 add i, v[0], 5
    0x00,                                         // 28 halt
  ]
  after = run_with_lists<Instruction>(code)
  expect after.answers(5) == [15, 10, -20, 1, 40]
  expect after.counts
    == cpu.Counts { instructions: 4, bytes_fetched: 29, bytes_read: 24, bytes_written: 12 }
}

test "a prefix can only name places that its instruction has" {
  expect Instruction.decode([0xa1, each(0x00, 0x30, 0xa1), 0, 0, 0, 0, 0, 0, 0, 0]) is none
  expect Instruction.decode([each(0xa0, 0xa2), 0x11, 0, 0, 0, 0, 0, 0, 0, 0]) is none
}

test "an instruction reads back" (instruction: Instruction, rest: List<u8>) {
  check_round_trip(instruction, rest)
}

test "other opcodes are illegal" {
  expect Instruction.decode([each(0x01, 0x10, 0x15, 0x20, 0x51, 0x54, 0xa0), 0, 0, 0, 0, 0, 0])
    is none
}
