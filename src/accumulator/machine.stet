// The accumulator machine keeps one working value. Each instruction names at most one operand, and
// the accumulator is the other operand and the result.
//
//   halt          00
//   load x        1m x        accumulator = x
//   store a       20 a        memory[a] = accumulator
//   jgt, jle t    30, 40 t    jump if the accumulator is positive, or isn't
//   add … rem x   5m … 9m x   accumulator = accumulator op x
import ../cpu {
  Address, CodeAddress, Condition, Cpu, InstructionSet, Operand, Register, address_name,
}
import ../encoding { Opcode, address_bytes, mode_of, operand_bytes, read_opcode, read_operand }
import ../execution { Access, Flow }
import ../meaning { State }
import ../word { Operator, Word }

const accumulator: Register = 0

pub type Instruction =
  | halt
  | load(Operand)
  | store(Address)
  | jump(Condition, CodeAddress)
  | compute(Operator, Operand)

pub Instruction is InstructionSet {
  fn encode(self) -> List<u8> {
    match self {
      :halt => [Opcode { operation: :halt }.byte()]
      :load(source) => with_operand(:load, source)
      :store(address) => [Opcode { operation: :store }.byte()] + address_bytes(address)
      :jump(condition, target) =>
        [Opcode { operation: :jump(condition) }.byte()] + address_bytes(target)
      :compute(operator, source) => with_operand(:compute(operator), source)
    }
  }

  fn decode(bytes: [u8]) -> (Instruction, Size)? {
    Opcode { operation, first: :unused, second: mode } = try read_opcode(bytes) else return none
    match (operation, mode) {
      (:halt, :unused) => (:halt, 1)
      (:load, _) => (:load(try read_operand(bytes, 1, mode)), 1 + mode.size)
      (:store, :unused) => (:store(try bytes.le16(1)), 3)
      (:jump(condition), :unused) => (:jump(condition, try bytes.le16(1)), 3)
      (:compute(operator), _) =>
        (:compute(operator, try read_operand(bytes, 1, mode)), 1 + mode.size)
      else => none
    }
  }

  inline fn execute(self, edit cpu: Cpu) {
    match self {
      :halt => cpu.halt()
      :load(source) => cpu.set_register(accumulator, cpu.fetch(source))
      :store(address) => cpu.store(address, cpu.register(accumulator))
      :jump(condition, target) => cpu.jump_if(condition, cpu.register(accumulator), target)
      :compute(operator, source) => {
        result = operator.apply(cpu.register(accumulator), cpu.fetch(source))
        cpu.set_register(accumulator, result)
      }
    }
  }

  fn assembly(self, names: [Text]) -> Text {
    match self {
      :halt => "halt"
      :load(source) => "load {source.assembly(names)}"
      :store(address) => "store {address_name(address, names)}"
      :jump(condition, target) => "{condition.mnemonic} {target}"
      :compute(operator, source) => "{operator.mnemonic} {source.assembly(names)}"
    }
  }

  spec fn after(self, state: State) -> State? {
    held = try state.registers.first()
    match self {
      :halt | :jump(_, _) => state
      :load(source) => state.with_register(0, state.fetch(source))
      :store(address) => state.stored(address, held)
      :compute(operator, source) =>
        state.with_register(0, operator.apply(held, state.fetch(source)))
    }
  }

  spec fn flow(self) -> Flow {
    match self {
      :halt => :halt
      :jump(condition, target) => :jump(condition, target)
      :load(_) | :store(_) | :compute(_, _) => :onward
    }
  }

  spec fn tested(self, state: State) -> Word? { state.registers.first() }

  spec fn access(self, _state: State) -> Access {
    match self {
      :halt | :jump(_, _) => Access {}
      :load(source) | :compute(_, source) => Access { first: :operand(source) }
      :store(address) => Access { stored: :address(address) }
    }
  }
}

fn with_operand(operation: encoding.Operation, operand: Operand) -> List<u8> {
  [Opcode { operation, second: mode_of(operand) }.byte()] + operand_bytes(operand)
}
