// The accumulator machine keeps one working value. Each instruction names at most one operand, and
// the accumulator is the other operand and the result.
//
//   halt             00
//   load x           1m x          accumulator = x
//   store a          20 a          memory[a] = accumulator
//   jgt, jle t       30, 40 t      jump if the accumulator is positive, or isn't
//   add … rem x      5m … 9m x     accumulator = accumulator op x
//
// The operand may be an item. There's no index register, so its index is a constant or a word of
// memory, or for a load, the accumulator itself. Here n is 4 + m.
//
//   load v[x]        1n v x        accumulator = memory[v + x]
//   load v[]         14 v          accumulator = memory[v + accumulator]
//   store v[x]       2n v x        memory[v + x] = accumulator
//   add … rem v[x]   5n … 9n v x   accumulator = accumulator op memory[v + x]
import ../cpu { Address, CodeAddress, Condition, Cpu, InstructionSet, Register, Source, Target }
import ../encoding {
  Opcode, address_bytes, read_opcode, read_operand, read_source, source_bytes, source_mode,
}
import ../execution { Access, Flow }
import ../meaning { State }
import ../word { Operator, Word }

const accumulator: Register = 0

pub type Instruction =
  | halt
  | load(Source)
  | look_up(list: Address)
  | store(Target)
  | jump(Condition, CodeAddress)
  | compute(Operator, Source)

pub Instruction is InstructionSet {
  fn encode(self) -> List<u8> {
    match self {
      :halt => [Opcode { operation: :halt }.byte()]
      :load(source) => with_operand(:load, source)
      :look_up(list) => [Opcode { operation: :load, first: :address }.byte()] + address_bytes(list)
      :store(:address(address)) => [Opcode { operation: :store }.byte()] + address_bytes(address)
      :store(:item(list, index)) => with_operand(:store, :item(list, index))
      :jump(condition, target) =>
        [Opcode { operation: :jump(condition) }.byte()] + address_bytes(target)
      :compute(operator, source) => with_operand(:compute(operator), source)
    }
  }

  fn decode(bytes: [u8]) -> (Instruction, Size)? {
    Opcode { operation, first, second: mode } = try read_opcode(bytes)
    match (operation, first, mode) {
      (:halt, :unused, :unused) => (:halt, 1)
      (:load, :address, :unused) => (:look_up(try bytes.le16(1)), 3)
      (:load, :unused | :address, _) => {
        (source, size) = try read_source(bytes, 1, first is :address, mode)
        (:load(source), size)
      }
      (:store, :unused, :unused) => (:store(:address(try bytes.le16(1))), 3)
      (:store, :address, _) =>
        (:store(:item(try bytes.le16(1), try read_operand(bytes, 3, mode))), 3 + mode.size)
      (:jump(condition), :unused, :unused) => (:jump(condition, try bytes.le16(1)), 3)
      (:compute(operator), :unused | :address, _) => {
        (source, size) = try read_source(bytes, 1, first is :address, mode)
        (:compute(operator, source), size)
      }
      else => none
    }
  }

  inline fn execute(self, edit cpu: Cpu) {
    match self {
      :halt => cpu.halt()
      :load(source) => cpu.set_register(accumulator, cpu.read(source))
      :look_up(list) =>
        cpu.set_register(accumulator, cpu.fetch_item(list, cpu.register(accumulator)))
      :store(target) => cpu.write(target, cpu.register(accumulator))
      :jump(condition, target) => cpu.jump_if(condition, cpu.register(accumulator), target)
      :compute(operator, source) => {
        result = operator.apply(cpu.register(accumulator), cpu.read(source))
        cpu.set_register(accumulator, result)
      }
    }
  }

  fn assembly(self, names: [Text]) -> Text {
    match self {
      :halt => "halt"
      :load(source) => "load {source.assembly(names)}"
      :look_up(list) => "load {names[list]}[]"
      :store(target) => "store {target.source().assembly(names)}"
      :jump(condition, target) => "{condition.mnemonic} {target}"
      :compute(operator, source) => "{operator.mnemonic} {source.assembly(names)}"
    }
  }

  spec fn after(self, state: State) -> State? {
    held = try state.registers.first()
    match self {
      :halt | :jump(_, _) => state
      :load(source) => state.with_register(0, try state.read(source))
      :look_up(list) => state.with_register(0, try state.item(list, held))
      :store(target) => state.stored(try state.address_of(target), held)
      :compute(operator, source) =>
        state.with_register(0, operator.apply(held, try state.read(source)))
    }
  }

  spec fn flow(self) -> Flow {
    match self {
      :halt => :halt
      :jump(condition, target) => :jump(condition, target)
      :load(_) | :look_up(_) | :store(_) | :compute(_, _) => :onward
    }
  }

  spec fn tested(self, state: State) -> Word? { state.registers.first() }

  spec fn access(self, state: State) -> Access {
    match self {
      :halt | :jump(_, _) => Access {}
      :load(source) | :compute(_, source) => Access { first: source }
      :look_up(list) => Access { first: :item(list, :constant(state.registers.first() else 0)) }
      :store(target) => Access { stored: target }
    }
  }
}

fn with_operand(operation: encoding.Operation, source: Source) -> List<u8> {
  first: encoding.Mode = if source is :item(_, _) { :address } else { :unused }
  [Opcode { operation, first, second: source_mode(source) }.byte()] + source_bytes(source)
}
