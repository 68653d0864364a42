// The load-store machine computes only in registers, and reaches memory only by loads and stores.
// A register's number takes four bits, and instructions are padded to whole bytes with zeros.
//
//   halt                00
//   load r, x           1m r0 x         r = x
//   load r, v[s]        14 rs v         r = memory[v + s]
//   move r, s           10 rs           r = s
//   store a, r          20 r0 a         memory[a] = r
//   store v[s], r       24 rs v         memory[v + s] = r
//   jgt, jle r, t       30, 40 r0 t     jump if r is positive, or isn't
//   add … rem r, s, u   50 … 90 rs u0   r = s op u
//   add … rem r, s, c   5m … 9m rs c    r = s op a constant
import ../cpu {
  Address, CodeAddress, Condition, Cpu, InstructionSet, Operand, Register, address_name,
}
import ../encoding { Opcode, address_bytes, mode_of, operand_bytes, read_opcode, read_operand }
import ../execution { Access, Flow }
import ../meaning { State }
import ../word { Operator, Word }

pub type Instruction =
  | halt
  | load(Register, Operand)
  | load_item(Register, list: Address, index: Register)
  | move(Register, Register)
  | store(Address, Register)
  | store_item(list: Address, index: Register, Register)
  | jump(Condition, Register, CodeAddress)
  | compute(Operator, Register, Register, Register)
  | compute_constant(Operator, Register, Register, Word)

pub Instruction is InstructionSet {
  fn encode(self) -> List<u8> {
    match self {
      :halt => [Opcode { operation: :halt }.byte()]
      :load(target, source) => {
        opcode = Opcode { operation: :load, second: mode_of(source) }
        [opcode.byte(), pair(target, 0)] + operand_bytes(source)
      }
      :load_item(target, list, index) => {
        opcode = Opcode { operation: :load, first: :address }
        [opcode.byte(), pair(target, index)] + address_bytes(list)
      }
      :move(target, source) => [Opcode { operation: :load }.byte(), pair(target, source)]
      :store(address, source) =>
        [Opcode { operation: :store }.byte(), pair(source, 0)] + address_bytes(address)
      :store_item(list, index, source) => {
        opcode = Opcode { operation: :store, first: :address }
        [opcode.byte(), pair(source, index)] + address_bytes(list)
      }
      :jump(condition, tested, target) =>
        [Opcode { operation: :jump(condition) }.byte(), pair(tested, 0)] + address_bytes(target)
      :compute(operator, target, left, right) => [
        Opcode { operation: :compute(operator) }.byte(),
        pair(target, left),
        pair(right, 0),
      ]
      :compute_constant(operator, target, left, right) => {
        opcode = Opcode { operation: :compute(operator), second: mode_of(:constant(right)) }
        [opcode.byte(), pair(target, left)] + operand_bytes(:constant(right))
      }
    }
  }

  fn decode(bytes: [u8]) -> (Instruction, Size)? {
    Opcode { operation, first, second: mode } = try read_opcode(bytes)
    if (operation, first, mode) is (:halt, :unused, :unused) { return (:halt, 1) }

    (high, low) = try read_pair(bytes, 1)
    if first is not :unused {
      return match (operation, first, mode) {
        (:load, :address, :unused) => (:load_item(high, try bytes.le16(2), low), 4)
        (:store, :address, :unused) => (:store_item(try bytes.le16(2), low, high), 4)
        else => none
      }
    }

    match (operation, mode, low) {
      (:load, :unused, _) => (:move(high, low), 2)
      (:load, _, 0) => (:load(high, try read_operand(bytes, 2, mode)), 2 + mode.size)
      (:store, :unused, 0) => (:store(try bytes.le16(2), high), 4)
      (:jump(condition), :unused, 0) => (:jump(condition, high, try bytes.le16(2)), 4)
      (:compute(operator), :unused, _) => {
        (right, 0) = try read_pair(bytes, 2) else return none
        (:compute(operator, high, low, right), 3)
      }
      (:compute(operator), _, _) => {
        :constant(right) = try read_operand(bytes, 2, mode) else return none
        (:compute_constant(operator, high, low, right), 2 + mode.size)
      }
      else => none
    }
  }

  inline fn execute(self, edit cpu: Cpu) {
    match self {
      :halt => cpu.halt()
      :load(target, source) => cpu.set_register(target, cpu.fetch(source))
      :load_item(target, list, index) =>
        cpu.set_register(target, cpu.fetch_item(list, cpu.register(index)))
      :move(target, source) => cpu.set_register(target, cpu.register(source))
      :store(address, source) => cpu.store(address, cpu.register(source))
      :store_item(list, index, source) =>
        cpu.store_item(list, cpu.register(index), cpu.register(source))
      :jump(condition, tested, target) => cpu.jump_if(condition, cpu.register(tested), target)
      :compute(operator, target, left, right) =>
        cpu.set_register(target, operator.apply(cpu.register(left), cpu.register(right)))
      :compute_constant(operator, target, left, right) =>
        cpu.set_register(target, operator.apply(cpu.register(left), right))
    }
  }

  fn assembly(self, names: [Text]) -> Text {
    match self {
      :halt => "halt"
      :load(target, source) => "load r{target}, {source.assembly(names)}"
      :load_item(target, list, index) => "load r{target}, {names[list]}[r{index}]"
      :move(target, source) => "move r{target}, r{source}"
      :store(address, source) => "store {address_name(address, names)}, r{source}"
      :store_item(list, index, source) => "store {names[list]}[r{index}], r{source}"
      :jump(condition, tested, target) => "{condition.mnemonic} r{tested}, {target}"
      :compute(operator, target, left, right) => "{operator.mnemonic} r{target}, r{left}, r{right}"
      :compute_constant(operator, target, left, right) =>
        "{operator.mnemonic} r{target}, r{left}, #{right}"
    }
  }

  spec fn after(self, state: State) -> State? {
    registers = state.registers
    match self {
      :halt => state
      :load(target, source) => state.with_register(target, state.fetch(source))
      :load_item(target, list, index) =>
        state.with_register(target, try state.item(list, try registers.get(index)))
      :move(target, source) => state.with_register(target, try registers.get(source))
      :store(address, source) => state.stored(address, try registers.get(source))
      :store_item(list, index, source) =>
        state.with_item(list, try registers.get(index), try registers.get(source))
      :jump(_, tested, _) => if tested < registers.size { state } else { none }
      :compute(operator, target, left, right) => state.with_register(
        target,
        operator.apply(try registers.get(left), try registers.get(right)),
      )
      :compute_constant(operator, target, left, right) =>
        state.with_register(target, operator.apply(try registers.get(left), right))
    }
  }

  spec fn flow(self) -> Flow {
    match self {
      :halt => :halt
      :jump(condition, _, target) => :jump(condition, target)
      else => :onward
    }
  }

  spec fn tested(self, state: State) -> Word? {
    if self is :jump(_, register, _) { state.registers.get(register) } else { none }
  }

  spec fn access(self, state: State) -> Access {
    match self {
      :load(_, source) => Access { first: :operand(source) }
      :load_item(_, list, index) => Access {
        first: :item(list, :constant(state.registers.get(index) else 0)),
      }
      :store(address, _) => Access { stored: :address(address) }
      :store_item(list, index, _) => Access {
        stored: :item(list, :constant(state.registers.get(index) else 0)),
      }
      else => Access {}
    }
  }
}

fn pair(high: Register, low: Register) -> u8 { high * 16 + low }

fn read_pair(bytes: [u8], at: Int) -> (Register, Register)? {
  byte = try bytes.get(at)
  (byte / 16, byte % 16)
}
