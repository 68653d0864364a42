// The hardware that the four machines have in common: a memory of words, some registers, and the
// meters that count every byte. Code has a memory of its own, which is addressed in bytes.
import ./calculation { Variable, max_variables }
import ./word { Word, word_bytes }

pub const memory_words = 0x10000
pub const max_registers = 16

// The lower half of memory holds variables, and the upper half holds temporary values.
pub type Address = u16
pub type Temporary = u16 where it >= max_variables
pub const first_temporary: Temporary = max_variables

pub type CodeAddress = u16
pub type Register = u8 where it < max_registers

// An operation has two operands, so a machine that computes in registers needs at least two.
pub type RegisterCount = Int where 2 <= it <= max_registers

pub type Operand = memory(Address) | constant(Word)

pub fn Operand.assembly(self, names: [Text]) -> Text {
  match self {
    :memory(address) => address_name(address, names)
    :constant(value) => "#{value}"
  }
}

pub fn address_name(address: Address, names: [Text]) -> Text {
  if address < first_temporary { names[address] } else { "%t{address - first_temporary + 1}" }
}

pub table Condition | mnemonic: Str {
  positive          | "jgt"
  not_positive      | "jle"
}

pub data Counts {
  instructions: Int = 0,
  bytes_fetched: Int = 0,
  bytes_read: Int = 0,
  bytes_written: Int = 0,
  temporaries_stored: Int = 0,
}

pub fn Counts.traffic(self) -> Int { @bytes_fetched + @bytes_read + @bytes_written }

pub type Write = nothing | memory(Address, Word) | register(Register, Word)

// What one instruction did, for the trace.
pub data Activity { registers_read: u16 = 0, write: Write = :nothing }

pub fn Activity.has_read(self, register: Register) -> Bool {
  (@registers_read >> register) & 1 == 1
}

// Instructions reach memory by `fetch` and `store`, which count the bytes.
pub type Cpu {
  pub readonly memory: List<Word>,
  pub readonly registers: [Word; max_registers] = [0; max_registers],
  pub readonly register_count: RegisterCount,
  pub readonly depth: Size = 0,  // how many of the registers are in use as a stack
  pub readonly pc: Size = 0,
  pub readonly is_halted: Bool = false,
  pub readonly counts: Counts = Counts {},
  pub readonly activity: Activity = Activity {},  // of the latest `step`
} where memory.size == memory_words

// What each machine's instructions can do.
pub trait InstructionSet {
  encode(self) -> List<u8>

  // Returns the instruction that the bytes start with, and its size.
  decode(bytes: [u8]) -> (Self, Size)?

  execute(self, edit cpu: Cpu)

  // Returns the instruction in assembly language, given the variables' names.
  assembly(self, names: [Text]) -> Text
}

pub fn Cpu.new(register_count: RegisterCount, given: Map<Variable, Word>) -> Cpu {
  var memory = List.filled(memory_words, i32(0))
  for variable, value in given { memory[variable] = value }
  Cpu { memory, register_count }
}

// Fetches, decodes and executes one instruction. All code comes from this program's own compilers,
// so a bad instruction is a bug.
pub fn Cpu.step<I: InstructionSet>(edit self, code: [u8]) {
  (instruction, size) = I.decode(code[@pc..]) else panic("illegal instruction at {@pc}")
  @activity = Activity {}
  @perform(instruction, size)
}

// Steps until the machine halts. Code never changes, so the bytes at each address are decoded once.
pub fn Cpu.run<I: InstructionSet + Plain>(edit self, code: [u8]) {
  decoded = List.filled_by(code.size, address => I.decode(code[address..]))
  while not @is_halted {
    (instruction, size) = decoded[@pc] else panic("illegal instruction at {@pc}")
    @perform(instruction, size)
  }
}

inline fn Cpu.perform<I: InstructionSet>(edit self, instruction: I, size: Size) {
  @pc += size
  @counts.instructions += 1
  @counts.bytes_fetched += size
  instruction.execute(edit self)
}

pub fn Cpu.fetch(edit self, operand: Operand) -> Word {
  match operand {
    :constant(value) => value
    :memory(address) => {
      @counts.bytes_read += word_bytes
      @memory[address]
    }
  }
}

pub fn Cpu.store(edit self, address: Address, value: Word) {
  @counts.bytes_written += word_bytes
  if address >= first_temporary { @counts.temporaries_stored += 1 }
  @activity.write = :memory(address, value)
  @memory[address] = value
}

pub fn Cpu.register(edit self, register: Register) -> Word {
  require register < @register_count

  @activity.registers_read |= u16(1) << register
  @registers[register]
}

pub fn Cpu.set_register(edit self, register: Register, value: Word) {
  require register < @register_count

  @activity.write = :register(register, value)
  @registers[register] = value
}

pub fn Cpu.push(edit self, value: Word) {
  require @depth < @register_count

  @set_register(u8(@depth), value)
  @depth += 1
}

pub fn Cpu.pop(edit self) -> Word {
  require @depth > 0

  @depth -= 1
  @register(u8(@depth))
}

pub fn Cpu.jump_if(edit self, condition: Condition, value: Word, target: CodeAddress) {
  if (value > 0) == (condition is :positive) { @pc = target }
}

pub fn Cpu.halt(edit self) { @is_halted = true }
