// What it means to execute bytes, and what that costs. These are terms for claims, and never run.
import ./calculation { Variable, max_variables }
import ./cpu { Address, CodeAddress, Condition, Counts, InstructionSet, Operand, Source, Target }
import ./lists { Lists }
import ./meaning { State, first_values }
import ./word { Word }

// Where a machine goes after an instruction.
pub spec type Flow = onward | halt | jump(Condition, CodeAddress)

pub spec fn is_met(condition: Condition, value: Word) -> Bool {
  match condition {
    :positive => value >= 1
    :not_positive => value <= 0
  }
}

// A machine between two instructions.
pub spec data Snapshot { state: State, pc: Int, is_halted: Bool = false }

// A machine that has just been switched on, with the given values in its memory.
pub spec fn switched_on(
  register_count: Size,
  given: Map<Variable, Word>,
  lists: Lists,
) -> Snapshot {
  state = State {
    variables: first_values(given, max_variables),
    temporaries: zeros(max_variables),
    registers: zeros(register_count),
    depth: 0,
    lists,
  }

  Snapshot { state, pc: 0 }
}

spec fn zeros(count: Size) -> [Word] {
  opaque

  claim result.size == count and every word in result { word == 0 }

  range_list(0, count).map(_ => i32(0))
}

// Returns the machine after an instruction of `size` bytes, or none if it can't be executed.
pub spec fn performed<I: InstructionSet>(instruction: I, size: Int, now: Snapshot) -> Snapshot? {
  state = try instruction.after(now.state)
  match instruction.flow() {
    :onward => Snapshot { state, pc: now.pc + size }
    :halt => Snapshot { state, pc: now.pc + size, is_halted: true }
    :jump(condition, target) => {
      is_taken = is_met(condition, try instruction.tested(now.state))
      Snapshot { state, pc: if is_taken { target } else { now.pc + size } }
    }
  }
}

pub spec fn next_instruction<I: InstructionSet>(code: [u8], now: Snapshot) -> (I, Size)? {
  if now.is_halted or not (0 <= now.pc < code.size) { return none }
  I.decode(code[now.pc..])
}

pub spec fn stepped<I: InstructionSet>(code: [u8], now: Snapshot) -> Snapshot? {
  (instruction, size) = try next_instruction<I>(code, now)
  performed(instruction, size, now)
}

// Returns the machine after `count` instructions, or none if it doesn't get that far.
pub spec fn executed<I: InstructionSet>(code: [u8], start: Snapshot, count: Int) -> Snapshot? {
  claim if result is some(end) { end.state.lists == start.state.lists }

  if count <= 0 { return start }
  stepped<I>(code, try executed<I>(code, start, count - 1))
}

// A number of steps. Unlike an Int in an `any`, it has no limit.
pub spec data Steps { count: Int }

// Whether the machine goes on to halt, with these answers at the start of its memory.
pub spec fn halts_with<I: InstructionSet>(code: [u8], now: Snapshot, answers: [Word]) -> Bool {
  opaque

  any steps: Steps {
    executed<I>(code, now, steps.count) is some(end) and end.shows(answers)
  }
}

pub spec fn Snapshot.shows(self, answers: [Word]) -> Bool {
  @is_halted and answers.is_prefix_of(@state.variables)
}

// The same as `Counts`, with no limit on the numbers.
pub spec data Figures {
  instructions: Int = 0,
  bytes_fetched: Int = 0,
  bytes_read: Int = 0,
  bytes_written: Int = 0,
  temporaries_stored: Int = 0,
}

pub spec fn figures_of(counts: Counts) -> Figures {
  Figures {
    instructions: counts.instructions,
    bytes_fetched: counts.bytes_fetched,
    bytes_read: counts.bytes_read,
    bytes_written: counts.bytes_written,
    temporaries_stored: counts.temporaries_stored,
  }
}

// Adds what one instruction costs: its own bytes, and four for each word that it reads or writes.
pub spec fn Figures.plus(self, access: Access, size: Int) -> Figures {
  Access { first, second, stored } = access
  words = words_read(first) + words_read(second) + Int(access.stored_index() is :memory(_))
  Figures {
    instructions: @instructions + 1,
    bytes_fetched: @bytes_fetched + size,
    bytes_read: @bytes_read + 4 * words,
    bytes_written: @bytes_written + 4 * Int(stored is not none),
    temporaries_stored: @temporaries_stored
      + Int(stored is some(:address(address)) and address >= max_variables),
  }
}

spec fn words_read(source: Source) -> Int {
  match source {
    :operand(operand) => Int(operand is :memory(_))
    :item(_, index) => 1 + Int(index is :memory(_))
  }
}

// Adds up what the first `count` instructions cost.
pub spec fn cost<I: InstructionSet>(code: [u8], start: Snapshot, count: Int) -> Figures? {
  if count <= 0 { return Figures {} }
  now = try executed<I>(code, start, count - 1)
  (instruction, size) = try next_instruction<I>(code, now)
  (try cost<I>(code, start, count - 1)).plus(instruction.access(now.state), size)
}

// What an instruction reads and writes. An index that's in a register is given as a constant.
pub spec data Access {
  first: Source = :operand(:constant(0)),
  second: Source = :operand(:constant(0)),
  stored: Target? = none,
}

spec fn Access.stored_index(self) -> Operand {
  if @stored is some(:item(_, index)) { index } else { :constant(0) }
}

spec fn Access.stored_address(self, state: State) -> Address? { state.address_of(try @stored) }

// Whether each item that's read or written is inside its list.
spec fn Access.is_inside(self, state: State) -> Bool {
  state.read(@first) is not none
    and state.read(@second) is not none
    and (@stored is none or @stored_address(state) is not none)
}

// Whether an instruction can only be executed if each item that it names is inside its list.
pub spec fn stays_in_lists<I: InstructionSet>(instruction: I, state: State) -> Bool {
  if instruction.after(state) is not none { instruction.access(state).is_inside(state) }
}

// Whether a machine never so much as comes to an instruction that would reach outside a list.
pub spec fn never_strays<I: InstructionSet>(code: [u8], start: Snapshot) -> Bool {
  opaque

  every steps: Steps { is_safe_at<I>(code, start, steps.count) }
}

spec fn is_safe_at<I: InstructionSet>(code: [u8], start: Snapshot, count: Int) -> Bool {
  now = executed<I>(code, start, count) else return true
  (instruction, _) = next_instruction<I>(code, now) else return true
  now.state.lists == start.state.lists and instruction.access(now.state).is_inside(now.state)
}

// Whether an instruction changes no word of memory but the one that it's charged for.
pub spec fn writes_are_counted<I: InstructionSet>(instruction: I, state: State) -> Bool {
  end = instruction.after(state) else return true
  every address: Address {
    if instruction.access(state).stored_address(state) != address {
      end.fetch(:memory(address)) == state.fetch(:memory(address))
    }
  }
}

// Whether an instruction does the same in two machines that differ only in words of memory that it
// isn't charged for reading.
pub spec fn reads_are_counted<I: InstructionSet>(instruction: I, a: State, b: State) -> Bool {
  access = instruction.access(a)
  if a.registers != b.registers or a.depth != b.depth or a.lists != b.lists { return true }
  if not agree_on(access.first, a, b) or not agree_on(access.second, a, b) { return true }
  if a.fetch(access.stored_index()) != b.fetch(access.stored_index()) { return true }
  end = instruction.after(a) else return true
  other = instruction.after(b) else return false
  other.registers == end.registers
    and other.depth == end.depth
    and instruction.tested(a) == instruction.tested(b)
    and if access.stored_address(a) is some(address) {
      other.fetch(:memory(address)) == end.fetch(:memory(address))
    }
}

spec fn agree_on(source: Source, a: State, b: State) -> Bool {
  a.read(source) == b.read(source)
    and if source is :item(_, index) { a.fetch(index) == b.fetch(index) }
}

// A machine halts only once, so it has only one set of answers.
pub proof fn halts_once<I: InstructionSet>(
  code: [u8],
  start: Snapshot,
  count: Int,
  answers: [Word],
) {
  require executed<I>(code, start, count) is some(end) and end.is_halted
  claim if halts_with<I>(code, start, answers) {
    executed<I>(code, start, count) is some(end) and end.shows(answers)
  }

  prove every steps: Steps {
    if executed<I>(code, start, steps.count) is some(other) and other.is_halted {
      executed<I>(code, start, count) == other
    }
  } by {
    stays_halted<I>(code, start, max(min(count, steps.count), 0), max(count, steps.count))
  }
}

proof fn stays_halted<I: InstructionSet>(code: [u8], start: Snapshot, count: Int, later: Int) {
  require count >= 0, executed<I>(code, start, count) is some(end) and end.is_halted
  claim if later > count { executed<I>(code, start, later) is none }

  if later > count { stays_halted<I>(code, start, count, later - 1) }
}

// A machine that strayed would be stuck there, so one that goes on to halt never does.
pub proof fn halts_without_straying<I: InstructionSet>(
  code: [u8],
  start: Snapshot,
  answers: [Word],
) {
  claim if halts_with<I>(code, start, answers) { never_strays<I>(code, start) }

  prove every last: Steps, steps: Steps {
    if executed<I>(code, start, last.count) is some(end) and end.is_halted {
      is_safe_at<I>(code, start, steps.count)
    }
  } by {
    stays_halted<I>(code, start, max(last.count, 0), steps.count)
    got_that_far<I>(code, start, max(steps.count, 0) + 1, last.count)
  }
}

proof fn got_that_far<I: InstructionSet>(code: [u8], start: Snapshot, count: Int, later: Int) {
  decreases later
  require executed<I>(code, start, later) is not none
  claim if count <= later { executed<I>(code, start, count) is not none }

  if later > max(count, 0) { got_that_far<I>(code, start, count, later - 1) }
}
