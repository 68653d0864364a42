// Compiles a swap for the load-store machine. The first place's value is held in a register while
// the second's is copied over it.
part of compiler

// Where a place's value is.
type Location = register(Register) | memory(Variable)

fn Compiler.swap(self, first: Variable, second: Variable, edit code: List<Instruction>) {
  (a, b) = (@locate(first), @locate(second))
  read(a, 0, edit code)
  transfer(b, a, 1, edit code)
  write(b, 0, edit code)
}

fn Compiler.locate(self, variable: Variable) -> Location {
  if @home(:variable(variable)) is some(home) { :register(home) } else { :memory(variable) }
}

fn read(location: Location, target: Register, edit code: List<Instruction>) {
  match location {
    :register(home) => code.push(:move(target, home))
    :memory(variable) => load(target, variable, edit code)
  }
}

fn write(location: Location, source: Register, edit code: List<Instruction>) {
  match location {
    :register(home) => code.push(:move(home, source))
    :memory(variable) => code.push(:store(variable, source))
  }
}

// Copies a value, which goes through the register `spare` if both ends are in memory.
fn transfer(from: Location, to: Location, spare: Register, edit code: List<Instruction>) {
  if to is :register(home) {
    read(from, home, edit code)
  } else if from is :register(home) {
    write(to, home, edit code)
  } else {
    read(from, spare, edit code)
    write(to, spare, edit code)
  }
}
