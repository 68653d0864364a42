// The memory-to-memory machine has no registers. Each instruction names its operands and the
// address of its result.
//
//   halt                00
//   move a, x           1m a x          memory[a] = x
//   jgt, jle a, t       30, 40 a t      jump if memory[a] is positive, or isn't
//   add … rem a, x, y   5m … 9m a x y   memory[a] = x op y
import ../cpu { Address, CodeAddress, Condition, Cpu, InstructionSet, Operand, address_name }
import ../encoding { Opcode, address_bytes, mode_of, operand_bytes, read_opcode, read_operand }
import ../execution { Access, Flow }
import ../meaning { State }
import ../word { Operator, Word }

pub type Instruction =
  | halt
  | move(Address, Operand)
  | jump(Condition, Address, CodeAddress)
  | compute(Operator, Address, Operand, Operand)

pub Instruction is InstructionSet {
  fn encode(self) -> List<u8> {
    match self {
      :halt => [Opcode { operation: :halt }.byte()]
      :move(target, source) => {
        opcode = Opcode { operation: :load, second: mode_of(source) }
        [opcode.byte()] + address_bytes(target) + operand_bytes(source)
      }
      :jump(condition, tested, target) => {
        opcode = Opcode { operation: :jump(condition) }
        [opcode.byte()] + address_bytes(tested) + address_bytes(target)
      }
      :compute(operator, target, left, right) => {
        opcode = Opcode {
          operation: :compute(operator),
          first: mode_of(left),
          second: mode_of(right),
        }

        [opcode.byte()] + address_bytes(target) + operand_bytes(left) + operand_bytes(right)
      }
    }
  }

  fn decode(bytes: [u8]) -> (Instruction, Size)? {
    Opcode { operation, first, second } = try read_opcode(bytes)
    match (operation, first, second) {
      (:halt, :unused, :unused) => (:halt, 1)
      (:load, :unused, _) =>
        (:move(try bytes.le16(1), try read_operand(bytes, 3, second)), 3 + second.size)
      (:jump(condition), :unused, :unused) =>
        (:jump(condition, try bytes.le16(1), try bytes.le16(3)), 5)
      (:compute(operator), _, _) => {
        left = try read_operand(bytes, 3, first)
        right = try read_operand(bytes, 3 + first.size, second)
        (:compute(operator, try bytes.le16(1), left, right), 3 + first.size + second.size)
      }
      else => none
    }
  }

  inline fn execute(self, edit cpu: Cpu) {
    match self {
      :halt => cpu.halt()
      :move(target, source) => cpu.store(target, cpu.fetch(source))
      :jump(condition, tested, target) => cpu.jump_if(condition, cpu.fetch(:memory(tested)), target)
      :compute(operator, target, left, right) =>
        cpu.store(target, operator.apply(cpu.fetch(left), cpu.fetch(right)))
    }
  }

  fn assembly(self, names: [Text]) -> Text {
    match self {
      :halt => "halt"
      :move(target, source) => "move {address_name(target, names)}, {source.assembly(names)}"
      :jump(condition, tested, target) =>
        "{condition.mnemonic} {address_name(tested, names)}, {target}"
      :compute(operator, target, left, right) => {
        operands = "{left.assembly(names)}, {right.assembly(names)}"
        "{operator.mnemonic} {address_name(target, names)}, {operands}"
      }
    }
  }

  spec fn after(self, state: State) -> State? {
    match self {
      :halt | :jump(_, _, _) => state
      :move(target, source) => state.stored(target, state.fetch(source))
      :compute(operator, target, left, right) =>
        state.stored(target, operator.apply(state.fetch(left), state.fetch(right)))
    }
  }

  spec fn flow(self) -> Flow {
    match self {
      :halt => :halt
      :jump(condition, _, target) => :jump(condition, target)
      :move(_, _) | :compute(_, _, _, _) => :onward
    }
  }

  spec fn tested(self, state: State) -> Word? {
    if self is :jump(_, address, _) { state.fetch(:memory(address)) } else { none }
  }

  spec fn access(self, _state: State) -> Access {
    match self {
      :halt => Access {}
      :move(target, source) => Access { first: :operand(source), stored: :address(target) }
      :jump(_, tested, _) => Access { first: :operand(:memory(tested)) }
      :compute(_, target, left, right) => Access {
        first: :operand(left),
        second: :operand(right),
        stored: :address(target),
      }
    }
  }
}
