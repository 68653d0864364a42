// Makes up calculations, and checks every machine against a model that shares no code with them,
// not even the parser. The model computes exactly, and then wraps.
import random
import ./calculation { DivisionByZero }
import ./cpu { RegisterCount }
import ./load_store/allocation { allocate }
import ./machines { Machine }
import ./parser
import ./plan { Plan }

const numbers = [1, -1, 2, 3, 7, 127, 128, -128, -129, 65_537, 2_147_483_647, -2_147_483_648]

// Names are numbered in the order that they first get a value, which is the order of the answers.
type Term = number(Int) | name(Size) | negative(Term) | operation(u8, Term, Term)
type Action = set(Size, Term) | times(Term, List<Line>)
data Line { number: Int, action: Action }

// Makes up a calculation, and writes its text as it goes.
type Maker {
  rng: random.Rng,
  most_names: Int,
  text: Text = "",
  first_values: List<Int> = [],  // of each name so far
}

fn Maker.one_in(edit self, count: Int) -> Bool { @rng.below(count) == 0 }

fn Maker.term(edit self, height: Int) -> Term {
  if @one_in(10) { return :negative(@term(height)) }
  if height == 0 or @one_in(7) {
    if @first_values.is_empty() or @one_in(4) { return :number(numbers[@rng.below(numbers.size)]) }
    return :name(@rng.below(@first_values.size))
  }

  symbol = "+++---***/%".bytes[@rng.below(11)]
  left = @term(height - 1)
  right = @term(height - 1)

  // Most divisors are made odd, so that few calculations divide by zero.
  if symbol is '/' | '%' and right is not :number(_) and not @one_in(12) {
    return :operation(symbol, left, :operation('+', :operation('*', right, :number(2)), :number(1)))
  }

  :operation(symbol, left, right)
}

// Writes parentheses where they're needed, and now and then where they aren't.
fn Maker.write(edit self, term: Term, least_precedence: Int) {
  has_parentheses = precedence(term) < least_precedence or @one_in(12)
  if has_parentheses { @text.add("(") }
  match term {
    :number(n) => @text.add("{n}")
    :name(index) => @text.add("v{index}")
    :negative(inner) => {
      @text.add("-")
      @write(inner, 3)
    }
    :operation(symbol, left, right) => {
      @write(left, precedence(term))
      gap = if @one_in(4) { "" } else { " " }
      @text.add("{gap}{Char(symbol)}{gap}")
      @write(right, precedence(term) + 1)
    }
  }

  if has_parentheses { @text.add(")") }
}

table precedence(term: Term) -> Int {
  :operation('+' | '-', _, _) => 1
  :operation(_, _, _)         => 2
  else                        => 3
}

fn Maker.end_statement(edit self) {
  @text.add(["\n", "\n", "; ", " # - 1\n", "\r\n\n"][@rng.below(5)])
}

fn Maker.add_givens(edit self, count: Int) {
  for _ in 0..min(count, @most_names - @first_values.size) {
    value = @rng.below(1 << 32) - (1 << 31)
    @text.add("given v{@first_values.size} = {value}")
    @first_values.push(value)
    @end_statement()
  }
}

fn Maker.lines(edit self, loop_depth: Int) -> List<Line> {
  var lines = List<Line>()
  for _ in 0..=@rng.below(4 + @most_names / 6) {
    if loop_depth == 0 and @one_in(4) { @add_givens(1) }
    number = @text.count("\n") + 1
    action = if loop_depth < 3 and @one_in(4) { @any_loop(loop_depth) } else { @assignment() }
    lines.push(Line { number, action })
    @end_statement()
  }

  lines
}

fn Maker.any_loop(edit self, loop_depth: Int) -> Action {
  count = if @one_in(2) {
    Term.number(@rng.below(5) - 1)
  } else {
    :operation('%', @term(2), :number(5))
  }

  @text.add("repeat ")
  @write(count, 1)
  @text.add(" \{\n")
  body = if @one_in(10) { List<Line>() } else { @lines(loop_depth + 1) }
  @text.add("\}")
  :times(count, body)
}

fn Maker.assignment(edit self) -> Action {
  height = @rng.below(6)
  value = @term(height)
  known = @first_values.size
  index = if known == 0 or (known < @most_names and @one_in(3)) { known } else { @rng.below(known) }
  if index == known { @first_values.push(0) }
  @text.add("v{index} = ")
  @write(value, 1)
  :set(index, value)
}

fn wrapped(n: Int) -> Int { (n + (1 << 31)).floor_mod(1 << 32) - (1 << 31) }

// Returns none if the term divides by zero.
fn term_value(term: Term, values: [Int]) -> Int? {
  match term {
    :number(n) => n
    :name(index) => values[index]
    :negative(inner) => wrapped(0 - try term_value(inner, values))
    :operation(symbol, left, right) => {
      (x, y) = (try term_value(left, values), try term_value(right, values))
      if y == 0 and symbol is '/' | '%' { return none }
      wrapped(match symbol {
        '+' => x + y
        '-' => x - y
        '*' => x * y
        '/' => x / y
        else => x - x / y * y
      })
    }
  }
}

fn follow(lines: [Line], edit values: List<Int>, edit assigned: Set<Size>) {
  for line in lines {
    match line.action {
      :set(index, term) => {
        values[index] = term_value(term, values) else fail DivisionByZero { line: line.number }
        _ = assigned.add(index)
      }
      :times(count, body) => {
        passes = term_value(count, values) else fail DivisionByZero { line: line.number }
        for _ in 0..passes { follow(body, edit values, edit assigned) }
      }
    }
  }
}

pub data Sample {
  text: Text,
  expected: List<i32>,
  zero_divisor_line: Int?,
  has_unset_name: Bool,  // It's only assigned in loops that are skipped.
}

fn any_sample(edit rng: random.Rng) -> Sample {
  most_names = [2, 5, 5, 10, 24][rng.below(5)]
  var maker = Maker { rng: random.new(rng.below(1 << 32)), most_names }
  maker.add_givens(rng.below(most_names + 1))
  lines = maker.lines(0)
  var values = copy maker.first_values, assigned = Set<Size>(), zero_divisor_line: Int? = none
  follow(lines, edit values, edit assigned) catch e { zero_divisor_line = e.line }
  var has_unset_name = false
  for index, value in maker.first_values {
    if value == 0 and not assigned.has(index) { has_unset_name = true }
  }

  expected = values.map(value => i32(value))
  Sample { text: maker.text, expected, zero_divisor_line, has_unset_name }
}

// Returns a calculation that doesn't divide by zero.
pub fn any_calculation(seed: Int) -> Sample {
  var rng = random.new(seed)
  loop {
    sample = any_sample(edit rng)
    if sample.zero_divisor_line is none { return sample }
  }
}

fn check_calculation(seed: Int, registers: RegisterCount) {
  Sample { text, expected, .. } = any_calculation(seed)
  source = parser.parse(text)
  expect source.answers() == expected
  job = Plan(source)
  for machine in Machine.all {
    program = machine.compile(job, registers) catch _ { panic("too large:\n{text}") }
    expect program.run(job, expected).answers == expected
  }
}

test "every machine agrees with the model" (seed: u32, registers: RegisterCount) {
  check_calculation(seed, registers)
}

test "every machine agrees with the model when registers are scarce" {
  for seed in 0..200 { check_calculation(seed, 2 + seed % 4) }
}

test "every machine agrees with the model when variables fill the registers, or are never set" {
  registers = each(8, 16)
  var filled = 0, unset = 0
  for seed in 0..200 {
    check_calculation(seed, registers)
    sample = any_calculation(seed)
    compiler = allocate(Plan(parser.parse(sample.text)), registers)
    filled += Int(compiler.scratch_count <= 4)
    unset += Int(sample.has_unset_name)
  }

  // If a change to the maker loses these cases, the other tests that use it lose them too.
  expect filled >= 10 and unset >= 10
}

test "a division by zero is refused with the model's line" {
  var rng = random.new(1), refused = 0
  for _ in 0..1000 {
    sample = any_sample(edit rng)
    line = sample.zero_divisor_line else continue
    _ = parser.parse(sample.text).answers() catch DivisionByZero(e) {
      expect e.line == line
      refused += 1
      continue
    }

    panic("not refused:\n{sample.text}")
  }

  expect refused >= 10
}
