// The stack machine keeps its working values on a stack of registers. Arithmetic names no operands,
// and costs no memory traffic.
//
//   halt          00
//   push x        1m x        push x
//   push v[]      14 v        pop an index, and push memory[v + index]
//   pop a         20 a        pop a value into memory[a]
//   pop v[]       24 v        pop an index, and then pop a value into memory[v + index]
//   jgt, jle t    30, 40 t    pop a value, and jump if it's positive, or isn't
//   add … rem     50 … 90     pop y, pop x, and push x op y
import ../cpu { Address, CodeAddress, Condition, Cpu, InstructionSet, Operand, address_name }
import ../encoding { Opcode, address_bytes, mode_of, operand_bytes, read_opcode, read_operand }
import ../execution { Access, Flow }
import ../meaning { State }
import ../word { Operator, Word }

pub type Instruction =
  | halt
  | push(Operand)
  | push_item(list: Address)
  | pop(Address)
  | pop_item(list: Address)
  | jump(Condition, CodeAddress)
  | compute(Operator)

pub Instruction is InstructionSet {
  fn encode(self) -> List<u8> {
    match self {
      :halt => [Opcode { operation: :halt }.byte()]
      :push(source) =>
        [Opcode { operation: :load, second: mode_of(source) }.byte()] + operand_bytes(source)
      :push_item(list) =>
        [Opcode { operation: :load, first: :address }.byte()] + address_bytes(list)
      :pop(address) => [Opcode { operation: :store }.byte()] + address_bytes(address)
      :pop_item(list) =>
        [Opcode { operation: :store, first: :address }.byte()] + address_bytes(list)
      :jump(condition, target) =>
        [Opcode { operation: :jump(condition) }.byte()] + address_bytes(target)
      :compute(operator) => [Opcode { operation: :compute(operator) }.byte()]
    }
  }

  fn decode(bytes: [u8]) -> (Instruction, Size)? {
    Opcode { operation, first, second } = try read_opcode(bytes)
    match (operation, first, second) {
      (:halt, :unused, :unused) => (:halt, 1)
      (:load, :address, :unused) => (:push_item(try bytes.le16(1)), 3)
      (:load, :unused, _) => (:push(try read_operand(bytes, 1, second)), 1 + second.size)
      (:store, :unused, :unused) => (:pop(try bytes.le16(1)), 3)
      (:store, :address, :unused) => (:pop_item(try bytes.le16(1)), 3)
      (:jump(condition), :unused, :unused) => (:jump(condition, try bytes.le16(1)), 3)
      (:compute(operator), :unused, :unused) => (:compute(operator), 1)
      else => none
    }
  }

  inline fn execute(self, edit cpu: Cpu) {
    match self {
      :halt => cpu.halt()
      :push(source) => cpu.push(cpu.fetch(source))
      :push_item(list) => {
        index = cpu.pop()
        cpu.push(cpu.fetch_item(list, index))
      }
      :pop(address) => cpu.store(address, cpu.pop())
      :pop_item(list) => {
        index = cpu.pop()
        cpu.store_item(list, index, cpu.pop())
      }
      :jump(condition, target) => cpu.jump_if(condition, cpu.pop(), target)
      :compute(operator) => {
        right = cpu.pop()
        left = cpu.pop()
        cpu.push(operator.apply(left, right))
      }
    }
  }

  fn assembly(self, names: [Text]) -> Text {
    match self {
      :halt => "halt"
      :push(source) => "push {source.assembly(names)}"
      :push_item(list) => "push {names[list]}[]"
      :pop(address) => "pop {address_name(address, names)}"
      :pop_item(list) => "pop {names[list]}[]"
      :jump(condition, target) => "{condition.mnemonic} {target}"
      :compute(operator) => operator.mnemonic
    }
  }

  spec fn after(self, state: State) -> State? {
    match self {
      :halt => state
      :push(source) => pushed(state, state.fetch(source))
      :push_item(list) =>
        pushed(dropped(state, 1), try state.item(list, try state.registers.get(state.depth - 1)))
      :pop(address) => dropped(state, 1).stored(address, try state.registers.get(state.depth - 1))
      :pop_item(list) => {
        value = try state.registers.get(state.depth - 2)
        index = try state.registers.get(state.depth - 1)
        dropped(state, 2).with_item(list, index, value)
      }
      :jump(_, _) => if state.depth > 0 { dropped(state, 1) } else { none }
      :compute(operator) => {
        left = try state.registers.get(state.depth - 2)
        right = try state.registers.get(state.depth - 1)
        pushed(dropped(state, 2), operator.apply(left, right))
      }
    }
  }

  spec fn flow(self) -> Flow {
    match self {
      :halt => :halt
      :jump(condition, target) => :jump(condition, target)
      :push(_) | :push_item(_) | :pop(_) | :pop_item(_) | :compute(_) => :onward
    }
  }

  spec fn tested(self, state: State) -> Word? { state.registers.get(state.depth - 1) }

  spec fn access(self, state: State) -> Access {
    top = Operand.constant(state.registers.get(state.depth - 1) else 0)
    match self {
      :halt | :jump(_, _) | :compute(_) => Access {}
      :push(source) => Access { first: :operand(source) }
      :push_item(list) => Access { first: :item(list, top) }
      :pop(address) => Access { stored: :address(address) }
      :pop_item(list) => Access { stored: :item(list, top) }
    }
  }
}

spec fn pushed(state: State, value: Word) -> State? {
  State { ..try state.with_register(state.depth, value), depth: state.depth + 1 }
}

spec fn dropped(state: State, count: Int) -> State { State { ..state, depth: state.depth - count } }
