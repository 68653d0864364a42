import ../helpers { check_round_trip, run_bytes, run_with_lists }

test "bytes that were assembled by hand" {
  code: List<u8> = [
    0x11, 0, 0,           //  0 load [0]
    0x73, 0xe8, 3, 0, 0,  //  3 mul 1000
    0x20, 0, 0x80,        //  8 store a temporary
    0x12, 0xfe,           // 11 load -2
    0x51, 0, 0x80,        // 13 add the temporary
    0x40, 0, 0,           // 16 jle 0, not taken
    0x30, 23, 0,          // 19 jgt 23
    0xff,                 // 22
    0x20, 1, 0,           // 23 store [1]
    0x00,                 // 26 halt
  ]
  after = run_bytes<Instruction>(code, [7], 2)
  expect after.answers(2) == [7, 6998]
  expect after.counts == cpu.Counts {
    instructions: 9,
    bytes_fetched: 26,
    bytes_read: 8,
    bytes_written: 8,
    temporaries_stored: 1,
  }
}

test "items, in bytes that were assembled by hand" {
  code: List<u8> = [
    0x16, 4, 0, 0,     //  0 load w[0]
    0x85, 1, 0, 0, 0,  //  4 div v[i]
    0x14, 1, 0,        //  9 load v[]
    0x25, 1, 0, 0, 0,  // 12 store v[i]
    0x00,              // 17 halt
  ]
  after = run_with_lists<Instruction>(code)
  expect after.answers(5) == [1, 10, 30, 30, 40]
  expect after.counts
    == cpu.Counts { instructions: 5, bytes_fetched: 18, bytes_read: 20, bytes_written: 4 }
}

test "an instruction reads back" (instruction: Instruction, rest: List<u8>) {
  check_round_trip(instruction, rest)
}

test "other opcodes are illegal" {
  expect Instruction.decode([each(0x01, 0x10, 0x19, 0x24, 0x54, 0x21, 0x32, 0xa0), 0, 0, 0, 0])
    is none
}
