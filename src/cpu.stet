// The hardware that the four machines have in common: a memory of words, some registers, and the
// meters that count every byte. Code has a memory of its own, which is addressed in bytes.
import ./calculation { Variable, max_variables }
import ./execution {
  Access, Flow, Snapshot, cost, executed, figures_of, halts_once, halts_with, performed,
  reads_are_counted, stays_in_lists, stepped, switched_on, writes_are_counted,
}
import ./lists { Lists }
import ./meaning { State }
import ./word { Word, word_bytes }

pub const memory_words = 0x10000
pub const max_registers = 16

// The lower half of memory holds variables, and the upper half holds temporary values.
pub type Address = u16
pub type Temporary = u16 where it >= max_variables
pub const first_temporary: Temporary = max_variables

pub type CodeAddress = u16
pub type Register = u8 where it < max_registers

// An operation has two operands, so a machine that computes in registers needs at least two.
pub type RegisterCount = Int where 2 <= it <= max_registers

pub type Operand = memory(Address) | constant(Word)

pub fn Operand.assembly(self, names: [Text]) -> Text {
  match self {
    :memory(address) => address_name(address, names)
    :constant(value) => "#{value}"
  }
}

// What an instruction reads, and where it writes.
pub type Source = operand(Operand) | item(list: Address, index: Operand)
pub type Target = address(Address) | item(list: Address, index: Operand)

pub fn Source.assembly(self, names: [Text]) -> Text {
  match self {
    :operand(operand) => operand.assembly(names)
    :item(list, index) => "{names[list]}[{index.assembly(names)}]"
  }
}

// Returns how an instruction would read this place.
pub fn Target.source(self) -> Source {
  match self {
    :address(address) => :operand(:memory(address))
    :item(list, index) => :item(list, index)
  }
}

pub fn address_name(address: Address, names: [Text]) -> Text {
  if address < first_temporary { names[address] } else { "%t{address - first_temporary + 1}" }
}

pub table Condition | mnemonic: Str {
  positive          | "jgt"
  not_positive      | "jle"
}

pub data Counts {
  instructions: Int = 0,
  bytes_fetched: Int = 0,
  bytes_read: Int = 0,
  bytes_written: Int = 0,
  temporaries_stored: Int = 0,
}

pub fn Counts.traffic(self) -> Int { @bytes_fetched + @bytes_read + @bytes_written }

pub type Write = nothing | memory(Address, Word) | register(Register, Word)

// What one instruction did, for the trace.
pub data Activity {
  registers_read: u16 = 0,
  items_read: [Variable?; 2] = [none, none],  // The latest is last.
  write: Write = :nothing,
}

spec fn with_write(state: State, write: Write, depth: Int) -> State? {
  moved = State { ..state, depth }
  match write {
    :nothing => moved
    :memory(address, value) => moved.stored(address, value)
    :register(register, value) => moved.with_register(register, value)
  }
}

pub fn Activity.has_read(self, register: Register) -> Bool {
  (@registers_read >> register) & 1 == 1
}

pub fn Activity.has_read_an_item(self) -> Bool { @items_read.any(item => item is not none) }

// Memory is private, so instructions can only reach it by `fetch` and `store`, which count the
// bytes. `lists` is no part of the hardware: it's there to stop a machine that would stray.
pub type Cpu {
  memory: List<Word>,
  lists: Lists,
  registers: [Word; max_registers] = [0; max_registers],
  pub readonly register_count: RegisterCount,
  pub readonly depth: Size = 0,  // how many of the registers are in use as a stack
  pub readonly pc: Size = 0,
  pub readonly is_halted: Bool = false,
  pub readonly counts: Counts = Counts {},
  pub readonly activity: Activity = Activity {},  // of the latest `step`
} where memory.size == memory_words

pub spec fn Cpu.snapshot(self) -> Snapshot {
  state = State {
    variables: @memory[..first_temporary],
    temporaries: @memory[first_temporary..],
    registers: @registers[..@register_count],
    depth: @depth,
    lists: @lists,
  }

  Snapshot { state, pc: @pc, is_halted: @is_halted }
}

// What each machine's instructions can do.
pub trait InstructionSet {
  encode(self) -> List<u8>

  // Returns the instruction that the bytes start with, and its size.
  decode(bytes: [u8]) -> (Self, Size)?

  // The program counter has already moved past the instruction.
  execute(self, edit cpu: Cpu)
    claim @after((old cpu).snapshot().state) == cpu.snapshot().state
    claim every a: State, b: State {
      stays_in_lists(self, a) and writes_are_counted(self, a) and reads_are_counted(self, a, b)
    }

  // Returns the instruction in assembly language, given the variables' names.
  assembly(self, names: [Text]) -> Text

  // The values that the instruction leaves in the machine, or none if it can't be executed.
  spec after(self, state: State) -> State?

  spec flow(self) -> Flow

  // The value that a jump tests.
  spec tested(self, state: State) -> Word?

  spec access(self, state: State) -> Access
}

pub fn Cpu.new(register_count: RegisterCount, given: Map<Variable, Word>, lists: Lists) -> Cpu {
  claim result.snapshot() == switched_on(register_count, given, lists)
    and result.counts == Counts {}

  var memory = List.filled(memory_words, i32(0))
  for variable, value in given {
    invariant every address in 0..memory_words {
      is_set = address < max_variables and not _rest.has(u16(address))
      memory[address] == if is_set { given.get(u16(address)) else 0 } else { 0 }
    }

    memory[variable] = value
  }

  Cpu { memory, lists, register_count }
}

// Fetches, decodes and executes one instruction. All code comes from this program's own compilers,
// so a bad instruction is a bug.
pub fn Cpu.step<I: InstructionSet>(edit self, code: [u8]) {
  claim if not old @is_halted { stepped<I>(code, (old self).snapshot()) == @snapshot() }

  // The write that the trace shows is the one change to the machine's values.
  claim with_write((old self).snapshot().state, @activity.write, @depth) == @snapshot().state

  (instruction, size) = I.decode(code[@pc..]) else panic("illegal instruction")
  @activity = Activity {}
  @perform(instruction, size)
}

// Steps until the machine halts. Code never changes, so the bytes at each address are decoded once.
pub fn Cpu.run<I: InstructionSet + Plain>(edit self, code: [u8]) {
  // The machine ends as that many steps through the bytes would leave it, and the counts are just
  // what those steps cost.
  spec start = (old self).snapshot()
  proved require @counts == Counts {}
  claim @is_halted and executed<I>(code, start, @counts.instructions) == @snapshot()
  claim cost<I>(code, start, @counts.instructions) == figures_of(@counts)
  claim every answers: List<Word> {
    if halts_with<I>(code, start, answers) { @snapshot().shows(answers) }
  } by {
    halts_once<I>(code, start, @counts.instructions, answers)
  }

  decoded = List.filled_by(code.size, address => I.decode(code[address..]))
  while not @is_halted {
    invariant @counts.instructions >= 0
    invariant executed<I>(code, start, @counts.instructions) == @snapshot()
    invariant cost<I>(code, start, @counts.instructions) == figures_of(@counts)

    (instruction, size) = decoded[@pc] else panic("illegal instruction")
    @perform(instruction, size)
  }
}

inline fn Cpu.perform<I: InstructionSet>(edit self, instruction: I, size: Size) {
  claim if not old @is_halted {
    performed(instruction, size, (old self).snapshot()) == @snapshot()
  }

  spec access = instruction.access((old self).snapshot().state)
  claim figures_of(@counts) == figures_of(old @counts).plus(access, size)

  @pc += size
  @counts.instructions += 1
  @counts.bytes_fetched += size
  instruction.execute(edit self)
}

// Returns the first words of memory, once the run is over.
pub fn Cpu.answers(self, count: Size) -> List<Word> {
  require @is_halted, count <= max_variables

  copy @memory[..count]
}

pub fn Cpu.fetch(edit self, operand: Operand) -> Word {
  match operand {
    :constant(value) => value
    :memory(address) => {
      @counts.bytes_read += word_bytes
      @memory[address]
    }
  }
}

pub fn Cpu.store(edit self, address: Address, value: Word) {
  @counts.bytes_written += word_bytes
  if address >= first_temporary { @counts.temporaries_stored += 1 }
  @activity.write = :memory(address, value)
  @memory[address] = value
}

pub inline fn Cpu.read(edit self, source: Source) -> Word {
  match source {
    :operand(operand) => @fetch(operand)
    :item(list, index) => @fetch_item(list, @fetch(index))
  }
}

pub inline fn Cpu.write(edit self, target: Target, value: Word) {
  match target {
    :address(address) => @store(address, value)
    :item(list, index) => @store_item(list, @fetch(index), value)
  }
}

pub fn Cpu.fetch_item(edit self, list: Address, index: Word) -> Word {
  item = @item_address(list, index)
  @activity.items_read = [@activity.items_read[1], item]
  @fetch(:memory(item))
}

pub fn Cpu.store_item(edit self, list: Address, index: Word, value: Word) {
  @store(@item_address(list, index), value)
}

// A calculation with such an index is refused before any machine runs it, so that would be a bug.
fn Cpu.item_address(self, list: Address, index: Word) -> Variable {
  @lists.item(list, index) else panic("a machine reached outside a list")
}

pub fn Cpu.register(edit self, register: Register) -> Word {
  require register < @register_count

  @activity.registers_read |= u16(1) << register
  @registers[register]
}

pub fn Cpu.set_register(edit self, register: Register, value: Word) {
  require register < @register_count

  @activity.write = :register(register, value)
  @registers[register] = value
}

pub fn Cpu.push(edit self, value: Word) {
  require @depth < @register_count

  @set_register(u8(@depth), value)
  @depth += 1
}

pub fn Cpu.pop(edit self) -> Word {
  require @depth > 0

  @depth -= 1
  @register(u8(@depth))
}

pub fn Cpu.jump_if(edit self, condition: Condition, value: Word, target: CodeAddress) {
  if (value > 0) == (condition is :positive) { @pc = target }
}

pub fn Cpu.halt(edit self) { @is_halted = true }
