// The memory-to-memory machine has no registers. Each instruction names its operands and the
// address of its result.
//
//   halt                00
//   move a, x           1m a x          memory[a] = x
//   jgt, jle a, t       30, 40 a t      jump if memory[a] is positive, or isn't
//   add … rem a, x, y   5m … 9m a x y   memory[a] = x op y
//
// Any a, x or y of a move or of arithmetic may be an item, as in `move v[i], w[#2]`. That's written
// as its list and then its index, which is a constant or a word of memory, and the mode of an x or
// y is then its index's. A prefix byte comes before the opcode, and says which are items. It's a0,
// plus 4 times the mode of the result's index, plus 1 if the last operand is an item, plus 2 if the
// one before it is.
part round_trip

import ../cpu { Address, CodeAddress, Condition, Cpu, InstructionSet, Source, Target, address_name }
import ../encoding {
  Mode, Opcode, address_bytes, mode_of, read_opcode, read_operand, read_source, source_bytes,
  source_mode,
}
import ../execution { Access, Flow }
import ../meaning { State }
import ../word { Operator, Word }

pub type Instruction =
  | halt
  | move(Target, Source)
  | jump(Condition, Address, CodeAddress)
  | compute(Operator, Target, Source, Source)

// Which of an instruction's places are items. If none is, it has no prefix.
data Prefix { target: Mode = :unused, first: Bool = false, second: Bool = false }

pub Instruction is InstructionSet {
  fn encode(self) -> List<u8> {
    match self {
      :halt => [Opcode { operation: :halt }.byte()]
      :move(target, source) => {
        opcode = Opcode { operation: :load, second: source_mode(source) }
        @prefix().bytes() + [opcode.byte()] + source_bytes(target.source()) + source_bytes(source)
      }
      :jump(condition, tested, target) => {
        opcode = Opcode { operation: :jump(condition) }
        [opcode.byte()] + address_bytes(tested) + address_bytes(target)
      }
      :compute(operator, target, left, right) => {
        opcode = Opcode {
          operation: :compute(operator),
          first: source_mode(left),
          second: source_mode(right),
        }

        places = source_bytes(target.source()) + source_bytes(left) + source_bytes(right)
        @prefix().bytes() + [opcode.byte()] + places
      }
    }
  }

  fn decode(bytes: [u8]) -> (Instruction, Size)? {
    claim every instruction: Instruction {
      if bytes.starts_with(instruction.encode()) {
        result == (instruction, instruction.encode().size)
      }
    } by {
      has_its_parts(instruction, bytes)
    }

    (prefix, at) = try read_prefix(bytes)
    Opcode { operation, first, second } = try read_opcode(bytes[at..])
    match (operation, first, second) {
      (:halt, :unused, :unused) if at == 0 => (:halt, 1)
      (:load, :unused, _) if not prefix.first => {
        (target, middle) = try read_target(bytes, at + 1, prefix.target)
        (source, end) = try read_source(bytes, middle, prefix.second, second)
        (:move(target, source), end)
      }
      (:jump(condition), :unused, :unused) if at == 0 =>
        (:jump(condition, try bytes.le16(1), try bytes.le16(3)), 5)
      (:compute(operator), _, _) => {
        (target, left_at) = try read_target(bytes, at + 1, prefix.target)
        (left, right_at) = try read_source(bytes, left_at, prefix.first, first)
        (right, end) = try read_source(bytes, right_at, prefix.second, second)
        (:compute(operator, target, left, right), end)
      }
      else => none
    }
  }

  inline fn execute(self, edit cpu: Cpu) {
    match self {
      :halt => cpu.halt()
      :move(target, source) => cpu.write(target, cpu.read(source))
      :jump(condition, tested, target) => cpu.jump_if(condition, cpu.fetch(:memory(tested)), target)
      :compute(operator, target, left, right) =>
        cpu.write(target, operator.apply(cpu.read(left), cpu.read(right)))
    }
  }

  fn assembly(self, names: [Text]) -> Text {
    match self {
      :halt => "halt"
      :move(target, source) => "move {target.source().assembly(names)}, {source.assembly(names)}"
      :jump(condition, tested, target) =>
        "{condition.mnemonic} {address_name(tested, names)}, {target}"
      :compute(operator, target, left, right) => {
        operands = "{left.assembly(names)}, {right.assembly(names)}"
        "{operator.mnemonic} {target.source().assembly(names)}, {operands}"
      }
    }
  }

  spec fn after(self, state: State) -> State? {
    match self {
      :halt | :jump(_, _, _) => state
      :move(target, source) => state.stored(try state.address_of(target), try state.read(source))
      :compute(operator, target, left, right) => {
        value = operator.apply(try state.read(left), try state.read(right))
        state.stored(try state.address_of(target), value)
      }
    }
  }

  spec fn flow(self) -> Flow {
    match self {
      :halt => :halt
      :jump(condition, _, target) => :jump(condition, target)
      :move(_, _) | :compute(_, _, _, _) => :onward
    }
  }

  spec fn tested(self, state: State) -> Word? {
    if self is :jump(_, address, _) { state.fetch(:memory(address)) } else { none }
  }

  spec fn access(self, _state: State) -> Access {
    match self {
      :halt => Access {}
      :move(target, source) => Access { first: source, stored: target }
      :jump(_, tested, _) => Access { first: :operand(:memory(tested)) }
      :compute(_, target, left, right) => Access { first: left, second: right, stored: target }
    }
  }
}

fn Instruction.prefix(self) -> Prefix {
  match self {
    :halt | :jump(_, _, _) => Prefix {}
    :move(target, source) => Prefix { target: index_mode(target), second: source is :item(_, _) }
    :compute(_, target, left, right) => Prefix {
      target: index_mode(target),
      first: left is :item(_, _),
      second: right is :item(_, _),
    }
  }
}

fn index_mode(target: Target) -> Mode {
  if target is :item(_, index) { mode_of(index) } else { :unused }
}

fn Prefix.bytes(self) -> List<u8> {
  if self == Prefix {} { return [] }
  [Opcode { operation: :prefix, first: @target }.byte() + u8(2 * Int(@first) + Int(@second))]
}

// Returns the prefix that an instruction starts with, and its size.
fn read_prefix(bytes: [u8]) -> (Prefix, Size)? {
  opcode = try read_opcode(bytes)
  if opcode.operation is not :prefix { return (Prefix {}, 0) }
  prefix = Prefix { target: opcode.first, first: bytes[0] % 4 >= 2, second: bytes[0] % 2 == 1 }
  if prefix == Prefix {} { none } else { (prefix, 1) }
}

// Returns the target at this position, and the position after it. `mode` is that of its index.
fn read_target(bytes: [u8], at: Size, mode: Mode) -> (Target, Size)? {
  address = try bytes.le16(at)
  if mode is :unused { return (:address(address), at + 2) }
  (:item(address, try read_operand(bytes, at + 2, mode)), at + 2 + mode.size)
}
