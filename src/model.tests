// Makes up calculations, and checks every machine against a model that shares no code with them,
// not even the parser. The model computes exactly, and then wraps.
import random
import ./calculation { DivisionByZero, OutsideList }
import ./cpu { RegisterCount }
import ./helpers { plan_of, run_on }
import ./load_store/allocation { allocate }
import ./machines { Machine }
import ./parser

const numbers = [1, -1, 2, 3, 7, 127, 128, -128, -129, 65_537, 2_147_483_647, -2_147_483_648]

// Names are numbered in the order that they first get a value, which is the order of the answers.
type Term = number(Int) | name(Size) | item(Size, Term) | negative(Term) | operation(u8, Term, Term)

type Action =
  | set(Size, Term)
  | set_item(Size, Term, Term)
  | exchange(Term, Term)  // Each is a name or an item.
  | times(Term, Size?, List<Line>)

data Line { number: Int, action: Action }
data Fault { line: Int }

// What a made-up calculation may have, besides assignments to variables and plain loops.
pub data Features { lists: Bool = false, loop_variables: Bool = false, swaps: Bool = false }

// Has the test that calls it run with every combination.
pub fn each_mix_of_features() -> Features {
  Features { lists: each(false, true), loop_variables: each(false, true), swaps: each(false, true) }
}

// Makes up a calculation, and writes its text as it goes.
type Maker {
  rng: random.Rng,
  most_names: Int,
  features: Features,
  text: Text = "",
  first_values: List<List<Int>> = [],  // of each name so far. A plain variable has one.
  variables: List<Size> = [],
  lists: List<Size> = [],
  loop_variables: List<Size> = [],  // of the open loops, so each is from 0 to 3
}

fn Maker.one_of(edit self, names: [Size]) -> Size { names[@rng.below(names.size)] }

fn Maker.one_in(edit self, count: Int) -> Bool { @rng.below(count) == 0 }

fn Maker.term(edit self, height: Int) -> Term {
  if @one_in(10) { return :negative(@term(height)) }
  if not @lists.is_empty() and @one_in(if height == 0 { 3 } else { 10 }) {
    list = @one_of(@lists)
    return :item(list, @index(list, height))
  }

  if height == 0 or @one_in(7) {
    if @variables.is_empty() or @one_in(4) { return :number(numbers[@rng.below(numbers.size)]) }
    return :name(@one_of(@variables))
  }

  symbol = "+++---***/%".bytes[@rng.below(11)]
  left = @term(height - 1)
  right = @term(height - 1)

  // Most divisors are made odd, so that few calculations divide by zero.
  if symbol is '/' | '%' and right is not :number(_) and not @one_in(12) {
    return :operation(symbol, left, :operation('+', :operation('*', right, :number(2)), :number(1)))
  }

  :operation(symbol, left, right)
}

// Nearly every index is inside its list.
fn Maker.index(edit self, list: Size, height: Int) -> Term {
  size = @first_values[list].size
  if @one_in(60) {
    return if @one_in(2) { @term(0) } else { :number([-1, size][@rng.below(2)]) }
  }

  if size >= 4 and not @loop_variables.is_empty() and @one_in(2) {
    return :name(@one_of(@loop_variables))
  }

  if height == 0 or @one_in(3) { return :number(@rng.below(size)) }
  inside(@term(height - 1), size)
}

// Makes a term into one that's from 0 to below `size`.
fn inside(term: Term, size: Int) -> Term {
  rest = Term.operation('%', term, :number(size))
  :operation('%', :operation('+', rest, :number(size)), :number(size))
}

// Writes parentheses where they're needed, and now and then where they aren't.
fn Maker.write(edit self, term: Term, least_precedence: Int) {
  has_parentheses = precedence(term) < least_precedence or @one_in(12)
  if has_parentheses { @text.add("(") }
  match term {
    :number(n) => @text.add("{n}")
    :name(_) | :item(_, _) => @write_place(term)
    :negative(inner) => {
      @text.add("-")
      @write(inner, 3)
    }
    :operation(symbol, left, right) => {
      @write(left, precedence(term))
      gap = if @one_in(4) { "" } else { " " }
      @text.add("{gap}{Char(symbol)}{gap}")
      @write(right, precedence(term) + 1)
    }
  }

  if has_parentheses { @text.add(")") }
}

fn Maker.write_place(edit self, place: Term) {
  if place is :name(index) { @text.add("v{index}") }
  if place is :item(list, index) {
    @text.add("v{list}[")
    @write(index, 1)
    @text.add("]")
  }
}

table precedence(term: Term) -> Int {
  :operation('+' | '-', _, _) => 1
  :operation(_, _, _)         => 2
  else                        => 3
}

fn Maker.end_statement(edit self) {
  @text.add(["\n", "\n", "; ", " # - 1\n", "\r\n\n"][@rng.below(5)])
}

fn Maker.add_givens(edit self, count: Int) {
  for _ in 0..min(count, @most_names - @first_values.size) {
    @text.add("given v{@first_values.size}")
    if @features.lists and (@lists.is_empty() or @one_in(4)) {
      @add_list()
    } else {
      value = @rng.below(1 << 32) - (1 << 31)
      @text.add(" = {value}")
      @variables.push(@first_values.size)
      @first_values.push([value])
    }

    @end_statement()
  }
}

fn Maker.add_list(edit self) {
  var items = List.filled([1, 2, 4, 5, 12][@rng.below(5)], 0)
  if @one_in(4) {
    @text.add("[{items.size}]")
  } else {
    for edit item in items { item = numbers[@rng.below(numbers.size)] }
    @text.add(" = [{items.map(item => "{item}").join(if @one_in(4) { ",\n" } else { ", " })}]")
  }

  @lists.push(@first_values.size)
  @first_values.push(items)
}

// Picks a variable that may be assigned here, or adds one.
fn Maker.target(edit self) -> Size {
  free = @variables.filter(name => not @loop_variables.has(name))
  known = @first_values.size
  if not (free.is_empty() or (known < @most_names and @one_in(3))) { return @one_of(free) }
  @variables.push(known)
  @first_values.push([0])
  known
}

fn Maker.lines(edit self, loop_depth: Int) -> List<Line> {
  var lines = List<Line>()
  for _ in 0..=@rng.below(4 + @most_names / 6) {
    if loop_depth == 0 and @one_in(4) { @add_givens(1) }
    number = @text.count("\n") + 1
    action = if loop_depth < 3 and @one_in(4) {
      @any_loop(loop_depth)
    } else if @features.swaps and @one_in(2) and @any_swap() is some(action) {
      action
    } else {
      @assignment()
    }

    lines.push(Line { number, action })
    @end_statement()
  }

  lines
}

fn Maker.any_loop(edit self, loop_depth: Int) -> Action {
  count = if @one_in(2) {
    Term.number(@rng.below(5) - 1)
  } else {
    :operation('%', @term(2), :number(5))
  }

  @text.add("repeat ")
  @write(count, 1)
  variable: Size? = if @features.loop_variables and not @one_in(3) { @target() } else { none }
  if variable is some(name) {
    @text.add(" as v{name}")
    @loop_variables.push(name)
  }

  @text.add(" \{\n")
  body = if @one_in(10) { List<Line>() } else { @lines(loop_depth + 1) }
  @text.add("\}")
  if variable is not none { _ = @loop_variables.pop() }
  :times(count, variable, body)
}

fn Maker.assignment(edit self) -> Action {
  height = @rng.below(6)
  value = @term(height)
  if not @lists.is_empty() and @one_in(2) {
    list = @one_of(@lists)
    index_height = @rng.below(4)
    index = @index(list, index_height)
    @text.add("v{list}[")
    @write(index, 1)
    @text.add("] = ")
    @write(value, 1)
    return :set_item(list, index, value)
  }

  name = @target()
  @text.add("v{name} = ")
  @write(value, 1)
  :set(name, value)
}

// Returns none if there's nothing to swap yet.
fn Maker.any_swap(edit self) -> Action? {
  var a = try @place(), b = try @place()

  // Often one place decides where the other is.
  if not @lists.is_empty() and @one_in(3) {
    list = @one_of(@lists)
    b = :item(list, inside(a, @first_values[list].size))
  }

  if @one_in(2) { swap(edit a, edit b) }
  @text.add("swap ")
  @write_place(a)
  @text.add(if @one_in(4) { "," } else { ", " })
  @write_place(b)
  :exchange(a, b)
}

fn Maker.place(edit self) -> Term? {
  free = @variables.filter(name => not @loop_variables.has(name))
  if not free.is_empty() and (@lists.is_empty() or @one_in(2)) { return :name(@one_of(free)) }
  if @lists.is_empty() { return none }
  (list, height) = (@one_of(@lists), @rng.below(4))
  :item(list, @index(list, height))
}

fn wrapped(n: Int) -> Int { (n + (1 << 31)).floor_mod(1 << 32) - (1 << 31) }

// Returns none if the term divides by zero, or has an index outside its list.
fn term_value(term: Term, values: [List<Int>]) -> Int? {
  match term {
    :number(n) => n
    :name(index) => values[index][0]
    :item(list, index) => try values[list].get(try term_value(index, values))
    :negative(inner) => wrapped(0 - try term_value(inner, values))
    :operation(symbol, left, right) => {
      (x, y) = (try term_value(left, values), try term_value(right, values))
      if y == 0 and symbol is '/' | '%' { return none }
      wrapped(match symbol {
        '+' => x + y
        '-' => x - y
        '*' => x * y
        '/' => x / y
        else => x - x / y * y
      })
    }
  }
}

// Returns a place's name, and its position among that name's values.
fn position_of(place: Term, values: [List<Int>]) -> (Size, Int)? {
  match place {
    :name(name) => (name, 0)
    :item(list, index) => (list, try term_value(index, values))
    else => panic("not a place")
  }
}

fn follow(lines: [Line], edit values: List<List<Int>>, edit assigned: Set<Size>) {
  for line in lines {
    fault = Fault { line: line.number }
    match line.action {
      :set(name, term) => {
        values[name][0] = term_value(term, values) else fail fault
        _ = assigned.add(name)
      }
      :set_item(list, index, term) => {
        position = term_value(index, values) else fail fault
        value = term_value(term, values) else fail fault
        if not (0 <= position < values[list].size) { fail fault }
        values[list][position] = value
      }
      :exchange(a, b) => {
        (some(x), some(y)) = (term_value(a, values), term_value(b, values)) else fail fault
        (a_name, a_position) = position_of(a, values) else fail fault
        (b_name, b_position) = position_of(b, values) else fail fault
        values[a_name][a_position] = y
        values[b_name][b_position] = x
      }
      :times(count, variable, body) => {
        passes = term_value(count, values) else fail fault
        for pass in 0..passes {
          if variable is some(name) { values[name][0] = pass }
          follow(body, edit values, edit assigned)
        }

        if variable is some(name) {
          values[name][0] = max(passes, 0)
          _ = assigned.add(name)
        }
      }
    }
  }
}

pub data Sample {
  text: Text,
  expected: List<i32>,
  fault_line: Int?,
  has_unset_name: Bool,  // It's only assigned in loops that are skipped.
}

fn any_sample(edit rng: random.Rng, features: Features = Features {}) -> Sample {
  most_names = [2, 5, 5, 10, 24][rng.below(5)]
  var maker = Maker { rng: random.new(rng.below(1 << 32)), most_names, features }
  maker.add_givens(rng.below(most_names + 1))
  lines = maker.lines(0)
  var values = copy maker.first_values, assigned = Set<Size>(), fault_line: Int? = none
  follow(lines, edit values, edit assigned) catch e { fault_line = e.line }
  has_unset_name =
    maker.variables.any(name => maker.first_values[name][0] == 0 and not assigned.has(name))
  expected = values.flat_map(items => items.map(value => i32(value)))
  Sample { text: maker.text, expected, fault_line, has_unset_name }
}

// Returns a calculation that doesn't divide by zero, or reach outside a list.
pub fn any_calculation(seed: Int, features: Features = Features {}) -> Sample {
  var rng = random.new(seed)
  loop {
    sample = any_sample(edit rng, features)
    if sample.fault_line is none { return sample }
  }
}

fn check_calculation(seed: Int, registers: RegisterCount, features: Features = Features {}) {
  Sample { text, expected, .. } = any_calculation(seed, features)
  for machine in Machine.all {
    run = run_on(machine, text, registers) catch _ { panic("refused:\n{text}") }
    expect run.answers == expected
  }
}

test "every machine agrees with the model" (seed: u32, registers: RegisterCount) {
  check_calculation(seed, registers, each_mix_of_features())
}

test "every machine agrees with the model when registers are scarce" {
  features = each_mix_of_features()
  for seed in 0..200 { check_calculation(seed, 2 + seed % 4, features) }
}

test "every machine agrees with the model when variables fill the registers, or are never set" {
  registers = each(8, 16)
  var filled = 0, unset = 0
  for seed in 0..200 {
    check_calculation(seed, registers)
    sample = any_calculation(seed)
    compiler = allocate(plan_of(sample.text), registers)
    filled += Int(compiler.scratch_count <= 4)
    unset += Int(sample.has_unset_name)
  }

  // If a change to the maker loses these cases, the other tests that use it lose them too.
  expect filled >= 10 and unset >= 10
}

test "a division by zero is refused with the model's line" {
  var rng = random.new(1), refused = 0
  for _ in 0..1000 {
    sample = any_sample(edit rng)
    line = sample.fault_line else continue
    _ = parser.parse(sample.text).answers() catch DivisionByZero(e) {
      expect e.line == line
      refused += 1
      continue
    }

    panic("not refused:\n{sample.text}")
  }

  expect refused >= 10
}

test "an index outside its list is refused with the model's line" {
  features = Features { lists: true, loop_variables: true, swaps: each(false, true) }
  var rng = random.new(1), outside = 0
  for _ in 0..1000 {
    sample = any_sample(edit rng, features)
    var line: Int? = none
    _ = parser.parse(sample.text).answers() catch failure {
      outside += Int(failure is OutsideList(_))
      line = match failure {
        OutsideList(e) => e.line
        DivisionByZero(e) => e.line
        else => panic("not read:\n{sample.text}")
      }
    }

    expect line == sample.fault_line
  }

  expect outside >= 50
}
