// Compiles a swap for the load-store machine. The first place's value is held in a register while
// the second's is copied over it. `choose_swap` decides which place is first and how the registers
// are used, both for the code and for sharing out registers among the variables.
part of compiler

// How a swap is done. `first` is assigned before `second`.
data Swap { first: read Place, second: read Place, method: Method }

// The ways to do a swap, from the one that takes the most registers to the one that takes least.
type Method =
  | hold_indexes     // Each index stays in a register until its item has been assigned.
  | reload_index     // The second index is a number or a variable, and is loaded for each use.
  | store_temporary  // The first value, a computed index or a part of one has to wait in memory.

// One of a swap's places, and how many scratch registers it takes to compute or load its index.
// That's 0 if it has no index, or its index lives in a register.
data Side { place: read Place, index_need: Int }

fn Compiler.choose_swap(self, a: Place, b: Place) -> Swap {
  (one, other) = (@side(a), @side(b))
  (first, second) = if @is_better_first(other, one) { (other, one) } else { (one, other) }
  Swap { first: first.place, second: second.place, method: @method_for(first, second) }
}

fn Compiler.side(self, place: Place) -> Side {
  Side { place, index_need: if place is :item(_, index) { @need(index) } else { 0 } }
}

// Two items can go in either order. The index that takes more to compute goes first. If neither is
// computed and one has to be loaded twice, it's the cheaper, and never one that has a register.
fn Compiler.is_better_first(self, side: Side, other: Side) -> Bool {
  (:item(_, index), :item(_, other_index)) = (side.place, other.place) else return false
  match (index.operand(), other_index.operand()) {
    (none, none) => side.index_need > other.index_need
    (none, some(_)) => true
    (some(_), none) => false
    _ if other.index_need == 0 or @method_for(side, other) is :hold_indexes => false
    (some(a), some(b)) => side.index_need == 0 or load_traffic(a) > load_traffic(b)
  }
}

// The bytes that a load fetches and reads.
fn load_traffic(operand: Operand) -> Int {
  Instruction.load(0, operand).encode().size + if operand is :memory(_) { word_bytes } else { 0 }
}

// Returns the best method that there are scratch registers for.
fn Compiler.method_for(self, first: Side, second: Side) -> Method {
  // The value that's copied needs no scratch register if it comes from a variable's, or goes there.
  values = if @is_resident(first.place) or @is_resident(second.place) { 1 } else { 2 }
  if peak_registers(first.index_need, second.index_need, values) <= @scratch_count {
    return :hold_indexes
  }

  // An index that's loaded for each use borrows a register that's free then, so it needs none.
  can_reload = second.place is :item(_, index) and index.operand() is not none
  if can_reload and peak_registers(first.index_need, 0, values) <= @scratch_count {
    return :reload_index
  }

  :store_temporary
}

// The most scratch registers that a swap has in use at once, given how many it takes to compute
// each index and to hold the values. Once it's computed, an index that took any keeps just one.
fn peak_registers(first_need: Int, second_need: Int, values: Int) -> Int {
  (first_kept, second_kept) = (min(first_need, 1), min(second_need, 1))
  while_indexing = max(first_need, first_kept + second_need)
  while_exchanging = first_kept + second_kept + values
  max(while_indexing, while_exchanging)
}

fn Compiler.is_resident(self, place: Place) -> Bool {
  place is :variable(variable) and @home(:variable(variable)) is not none
}

// Where a place's value is. An `item` has its index in a register. A `reloaded_item` doesn't, so
// its index is loaded once to read the item, and again to assign it.
type Location =
  | register(Register)
  | memory(Variable)
  | item(list: Variable, index: Register)
  | reloaded_item(list: Variable, index: Operand)

fn Compiler.swap(self, first: Place, second: Place, edit code: List<Instruction>) {
  claim runs_on(old code, code)
  claim every start: State, values: List<Word> {
    if after_all(old code, start) is some(before)
        and @holds(before, values)
        and is_swappable(first, before.lists, values)
        and is_swappable(second, before.lists, values)
        and not first.is_index_of(second) {
      after_all(code, start) is some(end)
        and @holds(end, exchanged(values, place_of(first, values), place_of(second, values)))
        and @leaves_residents(before, end)
    }
  }

  chosen = @choose_swap(first, second)
  match chosen.method {
    :hold_indexes => {
      (a, next) = @locate(chosen.first, all_spare, edit code)
      (b, spare) = @locate(chosen.second, next, edit code)
      @exchange(a, b, spare, edit code)
    }
    :reload_index | :store_temporary => {
      (b, next) = @locate_for_reloading(chosen.second, edit code)
      (a, spare) = @locate(chosen.first, next, edit code)
      @exchange(a, b, spare, edit code)
    }
  }
}

// Returns where a place is, with any index in a register, and what's still spare.
fn Compiler.locate(
  self,
  place: Place,
  spare: Spare,
  edit code: List<Instruction>,
) -> (Location, Spare) {
  proved require spare.register >= 0 and if place is :item(_, index) { @has_room(index, spare) }
  claim result.0 is not :reloaded_item(_, _) and @is_clear_of(result.0, result.1)
  spec taken = Int(place is :item(_, index) and @home(index) is none)
  claim result.1 == Spare { ..spare, register: spare.register + taken }
  claim if result.0 is :item(_, register) and register >= @scratch_count {
    place is :item(_, index) and @home(index) == register
  }

  claim (result.0 is :item(_, _)) == (place is :item(_, _))
  claim runs_on(old code, code)
  claim every start: State, values: List<Word> {
    if after_all(old code, start) is some(before)
        and @holds(before, values)
        and is_place(place, before.lists, values) {
      after_all(code, start) is some(end)
        and @variable_at(result.0, end) == place_of(place, values)
        and @holds(end, values)
        and end.keeps_registers(before, spare.register)
        and end.variables == before.variables
        and end.keeps_temporaries(before, spare.temporary)
    }
  }

  match place {
    :variable(variable) if @home(:variable(variable)) is some(home) => (:register(home), spare)
    :variable(variable) => (:memory(variable), spare)
    :item(list, index) if @home(index) is some(home) => (:item(list, home), spare)
    :item(list, index) => (
      :item(list, @fetch(index, spare, edit code)),
      Spare { ..spare, register: spare.register + 1 },
    )
  }
}

// The same, but it leaves every scratch register spare. A computed index waits in memory.
fn Compiler.locate_for_reloading(
  self,
  place: Place,
  edit code: List<Instruction>,
) -> (Location, Spare) {
  if place is :item(list, index) and @home(index) is none {
    if index.operand() is some(operand) { return (:reloaded_item(list, operand), all_spare) }
    source = @fetch(index, all_spare, edit code)
    code.push(:store(first_temporary, source))
    spare = Spare { ..all_spare, temporary: first_temporary + 1 }
    return (:reloaded_item(list, :memory(first_temporary)), spare)
  }

  @locate(place, all_spare, edit code)
}

fn Compiler.exchange(self, a: Location, b: Location, spare: Spare, edit code: List<Instruction>) {
  proved require 0 <= spare.register < @scratch_count and a is not :reloaded_item(_, _)
  proved require @is_clear_of(a, spare) and @is_clear_of(b, spare)
  claim runs_on(old code, code)
  claim every start: State, values: List<Word> {
    if after_all(old code, start) is some(before)
        and @holds(before, values)
        and @variable_at(a, before) is some(first)
        and @variable_at(b, before) is some(second)
        and not @is_indexed_by(b, first) {
      after_all(code, start) is some(end)
        and @holds(end, exchanged(values, first, second))
        and @leaves_residents(before, end)
    }
  }

  held = u8(spare.register)
  read(a, held, edit code)
  @overwrite(a, b, spare, edit code)
  @write(b, held, edit code)
}

// Copies b's value over a's, and keeps the value that's held in the first spare register.
fn Compiler.overwrite(self, a: Location, b: Location, spare: Spare, edit code: List<Instruction>) {
  proved require 0 <= spare.register < @scratch_count and a is not :reloaded_item(_, _)
  proved require @is_clear_of(a, spare) and @is_clear_of(b, spare)
  claim runs_on(old code, code)
  claim every start: State, values: List<Word> {
    if after_all(old code, start) is some(before)
        and @holds(before, values)
        and @variable_at(a, before) is some(first)
        and @variable_at(b, before) is some(second)
        and not @is_indexed_by(b, first) {
      after_all(code, start) is some(end)
        and @holds(end, values.with_item_at(first, values[second]))
        and @leaves_residents(before, end)
        and end.registers[spare.register] == before.registers[spare.register]
        and @variable_at(b, end) == second
    }
  }

  held = u8(spare.register)
  if a is :register(home) {
    read(b, home, edit code)
  } else if b is :register(home) {
    @write(a, home, edit code)
  } else if held + 1 < @scratch_count {
    read(b, held + 1, edit code)
    @write(a, held + 1, edit code)
  } else {
    code.push(:store(spare.temporary, held))
    read(b, held, edit code)
    @write(a, held, edit code)
    code.push(:load(held, :memory(spare.temporary)))
  }
}

fn read(location: Location, target: Register, edit code: List<Instruction>) {
  claim runs_on(old code, code)
  claim every start: State {
    if after_all(old code, start) is some(before)
        and word_at(location, before) is some(value)
        and target < before.registers.size {
      after_all(code, start) == before.with_register(target, value)
    }
  }

  match location {
    :register(home) => code.push(:move(target, home))
    :memory(variable) => load(target, variable, edit code)
    :item(list, index) => code.push(:load_item(target, list, index))
    :reloaded_item(list, index) => {
      code.push(:load(target, index))
      code.push(:load_item(target, list, target))
    }
  }
}

// A reloaded item is assigned last, when every register but `source` is free to take its index.
fn Compiler.write(self, location: Location, source: Register, edit code: List<Instruction>) {
  claim runs_on(old code, code)
  claim every start: State, values: List<Word> {
    if after_all(old code, start) is some(before)
        and @holds(before, values)
        and @variable_at(location, before) is some(variable)
        and before.registers.get(source) is some(value) {
      after_all(code, start) is some(end)
        and @holds(end, values.with_item_at(variable, value))
        and @leaves_residents(before, end)
        and if location is :memory(_) | :item(_, _) { end == before.stored(variable, value) }
    }
  }

  match location {
    :register(home) => code.push(:move(home, source))
    :memory(variable) => code.push(:store(variable, source))
    :item(list, index) => code.push(:store_item(list, index, source))
    :reloaded_item(list, index) => {
      free: Register = if source == 0 { 1 } else { 0 }
      code.push(:load(free, index))
      code.push(:store_item(list, free, source))
    }
  }
}

spec fn word_at(location: Location, state: State) -> Word? {
  match location {
    :register(home) => state.registers.get(home)
    :memory(variable) => state.variables[variable]
    :item(list, index) => state.item(list, try state.registers.get(index))
    :reloaded_item(list, index) => state.item(list, state.fetch(index))
  }
}

// The variable or item that's kept at a location, if there is one.
spec fn Compiler.variable_at(self, location: Location, state: State) -> Variable? {
  match location {
    :register(home) => {
      variable = (try @residents.get(home - @scratch_count)).variable
      if @home(:variable(variable)) == home { variable } else { none }
    }
    :memory(variable) => if @home(:variable(variable)) is none { variable } else { none }
    :item(list, index) => state.lists.item(list, try state.registers.get(index))
    :reloaded_item(list, index) => state.lists.item(list, state.fetch(index))
  }
}

// Whether a location's index is safe from code that overwrites only what's spare.
spec fn Compiler.is_clear_of(self, location: Location, spare: Spare) -> Bool {
  match location {
    :item(_, index) => index < spare.register or index >= @scratch_count
    :reloaded_item(_, :memory(address)) => address < spare.temporary
    else => true
  }
}

spec fn Compiler.is_indexed_by(self, location: Location, variable: Variable) -> Bool {
  match location {
    :item(_, index) => @home(:variable(variable)) == index
    :reloaded_item(_, index) => index == :memory(variable)
    :register(_) | :memory(_) => false
  }
}

// Whether the residents' words of memory are as they were.
spec fn Compiler.leaves_residents(self, before: State, end: State) -> Bool {
  every resident in @residents {
    end.variables[resident.variable] == before.variables[resident.variable]
  }
}
