// Why an instruction's bytes decode to that instruction. Its places can be written in too many ways
// to try every combination, so each is read back by itself.
part of machine

proof fn has_its_parts(instruction: Instruction, bytes: [u8]) {
  require bytes.starts_with(instruction.encode())

  spec prefix = instruction.prefix()
  spec at = prefix.bytes().size

  claim read_prefix(bytes) == (prefix, at)
  claim if instruction is :move(target, source) {
    middle = at + 1 + source_bytes(target.source()).size
    read_opcode(bytes[at..]) == Opcode { operation: :load, second: source_mode(source) }
      and has_target(bytes, at + 1, target, middle)
      and has_source(bytes, middle, source, instruction.encode().size)
  }

  claim if instruction is :compute(operator, target, left, right) {
    left_at = at + 1 + source_bytes(target.source()).size
    right_at = left_at + source_bytes(left).size
    read_opcode(bytes[at..]) == Opcode {
      operation: :compute(operator),
      first: source_mode(left),
      second: source_mode(right),
    }
      and has_target(bytes, at + 1, target, left_at)
      and has_source(bytes, left_at, left, right_at)
      and has_source(bytes, right_at, right, instruction.encode().size)
  }

  if instruction is :move(target, source) {
    target_reads_back(bytes, at + 1, target)
    source_reads_back(bytes, at + 1 + source_bytes(target.source()).size, source)
  }

  if instruction is :compute(_, target, left, right) {
    left_at = at + 1 + source_bytes(target.source()).size
    target_reads_back(bytes, at + 1, target)
    source_reads_back(bytes, left_at, left)
    source_reads_back(bytes, left_at + source_bytes(left).size, right)
  }
}

spec fn has_target(bytes: [u8], at: Size, target: Target, end: Int) -> Bool {
  read_target(bytes, at, index_mode(target)) is some((read, next))
    and read == target
    and next == end
}

spec fn has_source(bytes: [u8], at: Size, source: Source, end: Int) -> Bool {
  read_source(bytes, at, source is :item(_, _), source_mode(source)) is some((read, next))
    and read == source
    and next == end
}

proof fn target_reads_back(bytes: [u8], at: Size, target: Target) {
  require appears_at(bytes, source_bytes(target.source()), at)
  claim has_target(bytes, at, target, at + source_bytes(target.source()).size)
}

proof fn source_reads_back(bytes: [u8], at: Size, source: Source) {
  require appears_at(bytes, source_bytes(source), at)
  claim has_source(bytes, at, source, at + source_bytes(source).size)
}
