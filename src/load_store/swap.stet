// Compiles a swap for the load-store machine. The first place's value is held in a register while
// the second's is copied over it. Two items take four registers, for their indexes and values. With
// fewer, the second index is loaded each time that it's used. With just two, the first value waits
// in memory, unless its index lives in a register.
part of compiler

// Where a place's value is.
type Location =
  | register(Register)
  | memory(Variable)
  | item(list: Variable, index: Register)
  | far_item(list: Variable, index: Operand)

fn Compiler.swap(self, first: Place, second: Place, edit code: List<Instruction>) {
  claim runs_on(old code, code)
  claim every start: State, values: List<Word> {
    if after_all(old code, start) is some(before)
        and @holds(before, values)
        and is_place(first, before.lists, values)
        and is_place(second, before.lists, values)
        and not first.is_index_of(second) {
      after_all(code, start) is some(end)
        and @holds(end, exchanged(values, place_of(first, values), place_of(second, values)))
        and @leaves_residents(before, end)
    }
  }

  if @can_hold(first, second) {
    (a, next) = @locate(first, all_spare, edit code)
    (b, spare) = @locate(second, next, edit code)
    @exchange(a, b, spare, edit code)
  } else {
    (b, next) = @locate_from_memory(second, edit code)
    (a, spare) = @locate(first, next, edit code)
    @exchange(a, b, spare, edit code)
  }
}

// Two items can go in either order. The index that takes more to compute goes first. If neither is
// computed and one has to be loaded twice, it's the cheaper, and never one that has a register.
fn Compiler.is_better_first(self, place: Place, other: Place) -> Bool {
  (:item(_, index), :item(_, other_index)) = (place, other) else return false
  match (index.operand(), other_index.operand()) {
    (none, none) => @need(index) > @need(other_index)
    (none, some(_)) => true
    (some(_), none) => false
    _ if @can_hold(place, other) or @home(other_index) is not none => false
    (some(a), some(b)) => @home(index) is not none or load_traffic(a) > load_traffic(b)
  }
}

// The bytes that a load fetches and reads.
fn load_traffic(operand: Operand) -> Int {
  Instruction.load(0, operand).encode().size + if operand is :memory(_) { word_bytes } else { 0 }
}

// Whether there are registers for both of a swap's indexes and both of its values.
fn Compiler.can_hold(self, first: Place, second: Place) -> Bool {
  @swap_need(first, second, @index_need(second)) <= @scratch_count
}

// Whether a swap stores no temporary. Unless it's computed, the second index needs no register of
// its own, since it can be loaded twice.
fn Compiler.can_swap_in_registers(self, first: Place, second: Place) -> Bool {
  can_reload = second is :item(_, index) and index.operand() is not none
  @swap_need(first, second, if can_reload { 0 } else { @index_need(second) }) <= @scratch_count
}

// How many scratch registers a swap takes, given how many its second index does.
fn Compiler.swap_need(self, first: Place, second: Place, second_need: Int) -> Int {
  first_need = @index_need(first)
  values = if @is_resident(first) or @is_resident(second) { 1 } else { 2 }
  max(first_need, min(first_need, 1) + max(second_need, min(second_need, 1) + values))
}

fn Compiler.index_need(self, place: Place) -> Int {
  if place is :item(_, index) { @need(index) } else { 0 }
}

fn Compiler.is_resident(self, place: Place) -> Bool {
  place is :variable(variable) and @home(:variable(variable)) is not none
}

// Returns where a place is, with any index in a register, and what's still spare.
fn Compiler.locate(
  self,
  place: Place,
  spare: Spare,
  edit code: List<Instruction>,
) -> (Location, Spare) {
  proved require spare.register >= 0 and if place is :item(_, index) { @has_room(index, spare) }
  claim result.0 is not :far_item(_, _) and @is_clear_of(result.0, result.1)
  spec taken = Int(place is :item(_, index) and @home(index) is none)
  claim result.1 == Spare { ..spare, register: spare.register + taken }
  claim if result.0 is :item(_, register) and register >= @scratch_count {
    place is :item(_, index) and @home(index) == register
  }

  claim (result.0 is :item(_, _)) == (place is :item(_, _))
  claim runs_on(old code, code)
  claim every start: State, values: List<Word> {
    if after_all(old code, start) is some(before)
        and @holds(before, values)
        and is_place(place, before.lists, values) {
      after_all(code, start) is some(end)
        and @variable_at(result.0, end) == place_of(place, values)
        and @holds(end, values)
        and end.keeps_registers(before, spare.register)
        and end.variables == before.variables
        and end.keeps_temporaries(before, spare.temporary)
    }
  }

  match place {
    :variable(variable) if @home(:variable(variable)) is some(home) => (:register(home), spare)
    :variable(variable) => (:memory(variable), spare)
    :item(list, index) if @home(index) is some(home) => (:item(list, home), spare)
    :item(list, index) => (
      :item(list, @fetch(index, spare, edit code)),
      Spare { ..spare, register: spare.register + 1 },
    )
  }
}

// The same, but it leaves every scratch register spare. A computed index waits in memory.
fn Compiler.locate_from_memory(
  self,
  place: Place,
  edit code: List<Instruction>,
) -> (Location, Spare) {
  if place is :item(list, index) and @home(index) is none {
    if index.operand() is some(operand) { return (:far_item(list, operand), all_spare) }
    source = @fetch(index, all_spare, edit code)
    code.push(:store(first_temporary, source))
    spare = Spare { ..all_spare, temporary: first_temporary + 1 }
    return (:far_item(list, :memory(first_temporary)), spare)
  }

  @locate(place, all_spare, edit code)
}

fn Compiler.exchange(self, a: Location, b: Location, spare: Spare, edit code: List<Instruction>) {
  proved require 0 <= spare.register < @scratch_count and a is not :far_item(_, _)
  proved require @is_clear_of(a, spare) and @is_clear_of(b, spare)
  claim runs_on(old code, code)
  claim every start: State, values: List<Word> {
    if after_all(old code, start) is some(before)
        and @holds(before, values)
        and @variable_at(a, before) is some(first)
        and @variable_at(b, before) is some(second)
        and not @is_indexed_by(b, first) {
      after_all(code, start) is some(end)
        and @holds(end, exchanged(values, first, second))
        and @leaves_residents(before, end)
    }
  }

  held = u8(spare.register)
  read(a, held, edit code)
  @overwrite(a, b, spare, edit code)
  @write(b, held, edit code)
}

// Copies b's value over a's, and keeps the value that's held in the first spare register.
fn Compiler.overwrite(self, a: Location, b: Location, spare: Spare, edit code: List<Instruction>) {
  proved require 0 <= spare.register < @scratch_count and a is not :far_item(_, _)
  proved require @is_clear_of(a, spare) and @is_clear_of(b, spare)
  claim runs_on(old code, code)
  claim every start: State, values: List<Word> {
    if after_all(old code, start) is some(before)
        and @holds(before, values)
        and @variable_at(a, before) is some(first)
        and @variable_at(b, before) is some(second)
        and not @is_indexed_by(b, first) {
      after_all(code, start) is some(end)
        and @holds(end, values.with_item_at(first, values[second]))
        and @leaves_residents(before, end)
        and end.registers[spare.register] == before.registers[spare.register]
        and @variable_at(b, end) == second
    }
  }

  held = u8(spare.register)
  if a is :register(home) {
    read(b, home, edit code)
  } else if b is :register(home) {
    @write(a, home, edit code)
  } else if held + 1 < @scratch_count {
    read(b, held + 1, edit code)
    @write(a, held + 1, edit code)
  } else {
    code.push(:store(spare.temporary, held))
    read(b, held, edit code)
    @write(a, held, edit code)
    code.push(:load(held, :memory(spare.temporary)))
  }
}

fn read(location: Location, target: Register, edit code: List<Instruction>) {
  claim runs_on(old code, code)
  claim every start: State {
    if after_all(old code, start) is some(before)
        and word_at(location, before) is some(value)
        and target < before.registers.size {
      after_all(code, start) == before.with_register(target, value)
    }
  }

  match location {
    :register(home) => code.push(:move(target, home))
    :memory(variable) => load(target, variable, edit code)
    :item(list, index) => code.push(:load_item(target, list, index))
    :far_item(list, index) => {
      code.push(:load(target, index))
      code.push(:load_item(target, list, target))
    }
  }
}

// A far item is assigned last, when every register but `source` is free to take its index.
fn Compiler.write(self, location: Location, source: Register, edit code: List<Instruction>) {
  claim runs_on(old code, code)
  claim every start: State, values: List<Word> {
    if after_all(old code, start) is some(before)
        and @holds(before, values)
        and @variable_at(location, before) is some(variable)
        and before.registers.get(source) is some(value) {
      after_all(code, start) is some(end)
        and @holds(end, values.with_item_at(variable, value))
        and @leaves_residents(before, end)
        and if location is :memory(_) | :item(_, _) { end == before.stored(variable, value) }
    }
  }

  match location {
    :register(home) => code.push(:move(home, source))
    :memory(variable) => code.push(:store(variable, source))
    :item(list, index) => code.push(:store_item(list, index, source))
    :far_item(list, index) => {
      free: Register = if source == 0 { 1 } else { 0 }
      code.push(:load(free, index))
      code.push(:store_item(list, free, source))
    }
  }
}

spec fn word_at(location: Location, state: State) -> Word? {
  match location {
    :register(home) => state.registers.get(home)
    :memory(variable) => state.variables[variable]
    :item(list, index) => state.item(list, try state.registers.get(index))
    :far_item(list, index) => state.item(list, state.fetch(index))
  }
}

// The variable or item that's kept at a location, if there is one.
spec fn Compiler.variable_at(self, location: Location, state: State) -> Variable? {
  match location {
    :register(home) => {
      variable = (try @residents.get(home - @scratch_count)).variable
      if @home(:variable(variable)) == home { variable } else { none }
    }
    :memory(variable) => if @home(:variable(variable)) is none { variable } else { none }
    :item(list, index) => state.lists.item(list, try state.registers.get(index))
    :far_item(list, index) => state.lists.item(list, state.fetch(index))
  }
}

// Whether a location's index is safe from code that overwrites only what's spare.
spec fn Compiler.is_clear_of(self, location: Location, spare: Spare) -> Bool {
  match location {
    :item(_, index) => index < spare.register or index >= @scratch_count
    :far_item(_, :memory(address)) => address < spare.temporary
    else => true
  }
}

spec fn Compiler.is_indexed_by(self, location: Location, variable: Variable) -> Bool {
  match location {
    :item(_, index) => @home(:variable(variable)) == index
    :far_item(_, index) => index == :memory(variable)
    :register(_) | :memory(_) => false
  }
}

// Whether the residents' words of memory are as they were.
spec fn Compiler.leaves_residents(self, before: State, end: State) -> Bool {
  every resident in @residents {
    end.variables[resident.variable] == before.variables[resident.variable]
  }
}
