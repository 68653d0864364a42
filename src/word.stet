// The numbers that all four machines work with, and their arithmetic.

pub type Word = i32

pub const word_bytes = 4

pub table Operator | symbol: Str | mnemonic: Str | is_commutative: Bool {
  add              | "+"         | "add"         | true
  subtract         | "-"         | "sub"         | false
  multiply         | "*"         | "mul"         | true
  divide           | "/"         | "div"         | false
  remainder        | "%"         | "rem"         | false
}

// A compiler may swap the sides of these operators.
pub proof fn commutes(operator: Operator, left: Word, right: Word) {
  claim if operator.is_commutative { operator.apply(left, right) == operator.apply(right, left) }
}

// Results wrap to 32 bits, and division rounds toward zero. As on RISC-V, the hardware has an
// answer for a zero divisor, though a calculation that has one is refused before any machine runs
// it.
pub fn Operator.apply(self, left: Word, right: Word) -> Word {
  // The result differs from the exact one by a multiple of 2^32.
  claim if exact_result(self, left, right) is some(exact) { (exact - result) % (1 << 32) == 0 }

  match self {
    :add => left +% right
    :subtract => left -% right
    :multiply => left *% right
    :divide => if right == 0 { -1 } else { i32.wrap(Int(left) / Int(right)) }
    :remainder => if right == 0 { left } else { i32(Int(left) % Int(right)) }
  }
}

spec fn exact_result(operator: Operator, left: Int, right: Int) -> Int? {
  match operator {
    :add => left + right
    :subtract => left - right
    :multiply => left * right
    :divide => if right == 0 { none } else { left / right }
    :remainder => if right == 0 { none } else { left % right }
  }
}

test "arithmetic wraps, and division rounds toward zero" {
  expect Operator.add.apply(2_147_483_647, 1) == -2_147_483_648
  expect Operator.subtract.apply(-2_147_483_648, 1) == 2_147_483_647
  expect Operator.multiply.apply(65_536, 65_537) == 65_536
  expect Operator.divide.apply(-2_147_483_648, -1) == -2_147_483_648
  expect Operator.remainder.apply(-2_147_483_648, -1) == 0
  expect Operator.divide.apply(-7, 2) == -3 and Operator.remainder.apply(-7, 2) == -1
  expect Operator.divide.apply(7, 0) == -1 and Operator.remainder.apply(7, 0) == 7
}
