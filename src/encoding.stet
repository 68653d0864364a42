// The parts of an instruction that all four machines write the same way, so that their sizes differ
// only by what they have to name. Numbers are little-endian.
//
// An instruction starts with an opcode byte. Its high four bits are the operation, and the rest are
// two modes of two bits each, which say how the operands that follow are written. A list is written
// as the address of its first item, and its size isn't written at all.
import ./cpu { Condition, Operand, Source }
import ./word { Operator }

pub type Operation = halt | load | store | jump(Condition) | compute(Operator) | prefix

// A mode's number is its position here.
pub table Mode | size: Size {
  unused       | 0
  address      | 2
  byte         | 1  // a constant from -128 to 127
  word         | 4  // any other constant
}

pub data Opcode { operation: Operation, first: Mode = :unused, second: Mode = :unused }

table operation_number(operation: Operation) -> u8 {
  :halt                => 0
  :load                => 1
  :store               => 2
  :jump(:positive)     => 3
  :jump(:not_positive) => 4
  :compute(:add)       => 5
  :compute(:subtract)  => 6
  :compute(:multiply)  => 7
  :compute(:divide)    => 8
  :compute(:remainder) => 9
  :prefix              => 10
}

table numbered_operation(number: u8) -> Operation? {
  0    => :halt
  1    => :load
  2    => :store
  3    => :jump(:positive)
  4    => :jump(:not_positive)
  5    => :compute(:add)
  6    => :compute(:subtract)
  7    => :compute(:multiply)
  8    => :compute(:divide)
  9    => :compute(:remainder)
  10   => :prefix
  else => none
}

pub fn Opcode.byte(self) -> u8 {
  operation_number(@operation) * 16 + u8(Int(@first) * 4 + Int(@second))
}

pub inline fn read_opcode(bytes: [u8]) -> Opcode? {
  byte = try bytes.first()
  operation = try numbered_operation(byte / 16)
  Opcode { operation, first: Mode.all[byte / 4 % 4], second: Mode.all[byte % 4] }
}

pub fn mode_of(operand: Operand) -> Mode {
  match operand {
    :memory(_) => :address
    :constant(-128..=127) => :byte
    :constant(_) => :word
  }
}

pub fn operand_bytes(operand: Operand) -> List<u8> {
  var bytes = List<u8>()
  match operand {
    :memory(address) => bytes.put_le16(address)
    :constant(value) if mode_of(operand) is :byte => bytes.push(u8.wrap(value))
    :constant(value) => bytes.put_le32(u32.wrap(value))
  }

  bytes
}

pub inline fn read_operand(bytes: [u8], at: Int, mode: Mode) -> Operand? {
  match mode {
    :unused => none
    :address => :memory(try bytes.le16(at))
    :byte => :constant(i8.wrap(try bytes.get(at)))
    :word => :constant(i32.wrap(try bytes.le32(at)))
  }
}

// An item is written as its list and then its index, and its mode is that of the index.
pub fn source_mode(source: Source) -> Mode {
  match source {
    :operand(operand) | :item(_, operand) => mode_of(operand)
  }
}

pub fn source_bytes(source: Source) -> List<u8> {
  match source {
    :operand(operand) => operand_bytes(operand)
    :item(list, index) => address_bytes(list) + operand_bytes(index)
  }
}

// Returns the source at this position, and the position after it.
pub inline fn read_source(bytes: [u8], at: Size, is_item: Bool, mode: Mode) -> (Source, Size)? {
  if not is_item {
    return (:operand(try read_operand(bytes, at, mode)), at + mode.size)
  }

  (:item(try bytes.le16(at), try read_operand(bytes, at + 2, mode)), at + 2 + mode.size)
}

pub fn address_bytes(address: u16) -> List<u8> { copy address.le_bytes()[..] }
