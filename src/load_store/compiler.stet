// Compiles for the load-store machine, by Sethi and Ullman's method: the side of an operator that
// needs more registers goes first, and waits in memory only if the other side needs them all too.
import ../calculation { Expression }
import ../cpu { Register, RegisterCount, Temporary, first_temporary }
import ../plan { Work }
import ./machine { Instruction }

// What code may overwrite: the registers from `register` on, and temporaries from `temporary` on.
data Spare { register: Int, temporary: Temporary }

const all_spare = Spare { register: 0, temporary: first_temporary }

pub data Compiler { scratch_count: RegisterCount }

pub fn Compiler.compile(self, work: Work, edit code: List<Instruction>) {
  match work {
    :start => {}
    :assign(variable, value) => {
      source = @fetch(value, all_spare, edit code)
      code.push(:store(variable, source))
    }
    :branch(condition, counter, _) => {
      tested = @fetch(:variable(counter), all_spare, edit code)
      code.push(:jump(condition, tested, 0))
    }
    :finish => code.push(:halt)
  }
}

// Returns a register that has the expression's value.
fn Compiler.fetch(
  self,
  expression: Expression,
  spare: Spare,
  edit code: List<Instruction>,
) -> Register {
  target = u8(spare.register)
  @compute(expression, target, spare, edit code)
  target
}

// Leaves the expression's value in `target`.
fn Compiler.compute(
  self,
  expression: Expression,
  target: Register,
  spare: Spare,
  edit code: List<Instruction>,
) {
  match expression {
    :constant(value) => code.push(:load(target, :constant(value)))
    :variable(variable) => load(target, variable, edit code)
    :binary(operator, left, right) => {
      if right is :constant(value) {
        source = @fetch(left, spare, edit code)
        code.push(:compute_constant(operator, target, source, value))
      } else if operator.is_commutative and left is :constant(value) {
        source = @fetch(right, spare, edit code)
        code.push(:compute_constant(operator, target, source, value))
      } else if right is :binary(_, _, _) and @need(right) > @need(left) {
        (b, a) = @fetch_both(right, left, spare, edit code)
        code.push(:compute(operator, target, a, b))
      } else {
        (a, b) = @fetch_both(left, right, spare, edit code)
        code.push(:compute(operator, target, a, b))
      }
    }
  }
}

// Computes two expressions in order, and returns registers that have their values.
fn Compiler.fetch_both(
  self,
  first: Expression,
  second: Expression,
  spare: Spare,
  edit code: List<Instruction>,
) -> (Register, Register) {
  a = @fetch(first, spare, edit code)
  next = spare.register + 1
  if next + @need(second) <= @scratch_count {
    return (a, @fetch(second, Spare { ..spare, register: next }, edit code))
  }

  code.push(:store(spare.temporary, a))
  b = @fetch(second, Spare { ..spare, temporary: spare.temporary + 1 }, edit code)
  code.push(:load(u8(next), :memory(spare.temporary)))
  (u8(next), b)
}

// What was just stored is still in its register, so it isn't read from memory again.
fn load(target: Register, address: cpu.Address, edit code: List<Instruction>) {
  if code.last() is some(:store(stored, source)) and stored == address {
    if source != target { code.push(:move(target, source)) }
  } else {
    code.push(:load(target, :memory(address)))
  }
}

// How many registers `fetch` takes if no value waits in memory.
fn Compiler.need(self, expression: Expression) -> Int {
  :binary(operator, left, right) = expression else return 1
  if right is :constant(_) { return @need(left) }
  if operator.is_commutative and left is :constant(_) { return @need(right) }
  (a, b) = (@need(left), @need(right))
  if a == b { a + 1 } else { max(a, b) }
}
