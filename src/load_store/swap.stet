// Compiles a swap for the load-store machine. The first place's value is held in a register while
// the second's is copied over it. Two items take four registers, for their indexes and values. With
// fewer, the second index is loaded each time that it's used, and with just two, the first value
// waits in memory.
part of compiler

// Where a place's value is.
type Location =
  | register(Register)
  | memory(Variable)
  | item(list: Variable, index: Register)
  | far_item(list: Variable, index: Operand)

fn Compiler.swap(self, first: Place, second: Place, edit code: List<Instruction>) {
  if @can_hold(first, second) {
    (a, next) = @locate(first, all_spare, edit code)
    (b, spare) = @locate(second, next, edit code)
    @exchange(a, b, spare, edit code)
  } else {
    (b, next) = @locate_from_memory(second, edit code)
    (a, spare) = @locate(first, next, edit code)
    @exchange(a, b, spare, edit code)
  }
}

// Two items can go in either order, so the index that takes more to compute goes first.
fn Compiler.is_better_first(self, place: Place, other: Place) -> Bool {
  (:item(_, index), :item(_, other_index)) = (place, other) else return false
  index.operand() is none
    and (other_index.operand() is not none or @need(index) > @need(other_index))
}

// Whether there are registers for both of a swap's indexes and both of its values.
fn Compiler.can_hold(self, first: Place, second: Place) -> Bool {
  (a, b) = (@index_need(first), @index_need(second))
  values = if @is_resident(first) or @is_resident(second) { 1 } else { 2 }
  max(a, min(a, 1) + max(b, min(b, 1) + values)) <= @scratch_count
}

fn Compiler.index_need(self, place: Place) -> Int {
  if place is :item(_, index) { @need(index) } else { 0 }
}

fn Compiler.is_resident(self, place: Place) -> Bool {
  place is :variable(variable) and @home(:variable(variable)) is not none
}

// Returns where a place is, with any index in a register, and what's still spare.
fn Compiler.locate(
  self,
  place: Place,
  spare: Spare,
  edit code: List<Instruction>,
) -> (Location, Spare) {
  match place {
    :variable(variable) if @home(:variable(variable)) is some(home) => (:register(home), spare)
    :variable(variable) => (:memory(variable), spare)
    :item(list, index) if @home(index) is some(home) => (:item(list, home), spare)
    :item(list, index) => (
      :item(list, @fetch(index, spare, edit code)),
      Spare { ..spare, register: spare.register + 1 },
    )
  }
}

// The same, but it leaves every scratch register spare. A computed index waits in memory.
fn Compiler.locate_from_memory(
  self,
  place: Place,
  edit code: List<Instruction>,
) -> (Location, Spare) {
  if place is :item(list, index) and @home(index) is none {
    if index.operand() is some(operand) { return (:far_item(list, operand), all_spare) }
    source = @fetch(index, all_spare, edit code)
    code.push(:store(first_temporary, source))
    spare = Spare { ..all_spare, temporary: first_temporary + 1 }
    return (:far_item(list, :memory(first_temporary)), spare)
  }

  @locate(place, all_spare, edit code)
}

fn Compiler.exchange(self, a: Location, b: Location, spare: Spare, edit code: List<Instruction>) {
  held = u8(spare.register)
  read(a, held, edit code)
  if a is :register(home) {
    read(b, home, edit code)
  } else if b is :register(home) {
    write(a, home, edit code)
  } else if held + 1 < @scratch_count {
    read(b, held + 1, edit code)
    write(a, held + 1, edit code)
  } else {
    code.push(:store(spare.temporary, held))
    read(b, held, edit code)
    write(a, held, edit code)
    code.push(:load(held, :memory(spare.temporary)))
  }

  write(b, held, edit code)
}

fn read(location: Location, target: Register, edit code: List<Instruction>) {
  match location {
    :register(home) => code.push(:move(target, home))
    :memory(variable) => load(target, variable, edit code)
    :item(list, index) => code.push(:load_item(target, list, index))
    :far_item(list, index) => {
      code.push(:load(target, index))
      code.push(:load_item(target, list, target))
    }
  }
}

// A far item is assigned last, when every register but `source` is free to take its index.
fn write(location: Location, source: Register, edit code: List<Instruction>) {
  match location {
    :register(home) => code.push(:move(home, source))
    :memory(variable) => code.push(:store(variable, source))
    :item(list, index) => code.push(:store_item(list, index, source))
    :far_item(list, index) => {
      free: Register = if source == 0 { 1 } else { 0 }
      code.push(:load(free, index))
      code.push(:store_item(list, free, source))
    }
  }
}
