// Makes up calculations, and checks every machine against a model that shares no code with them.
// The model computes exactly, and then wraps.
import random
import ./cpu { RegisterCount }
import ./machines { Machine }
import ./parser
import ./plan { Plan }

const names = ["a", "b", "c", "d", "e"]
const numbers = [1, -1, 2, 3, 7, 127, 128, -128, -129, 65_537, 2_147_483_647, -2_147_483_648]

type Term = number(Int) | name(Size) | operation(u8, Term, Term)
type Line = set(Size, Term) | times(Term, List<Line>)

fn any_term(edit rng: random.Rng, height: Int) -> Term {
  if height == 0 or rng.below(7) == 0 {
    return if rng.below(4) == 0 {
      :number(numbers[rng.below(numbers.size)])
    } else {
      :name(rng.below(names.size))
    }
  }

  symbol = "+++---***/%".bytes[rng.below(11)]
  left = any_term(edit rng, height - 1)
  :operation(symbol, left, any_term(edit rng, height - 1))
}

fn any_lines(edit rng: random.Rng, loop_depth: Int) -> List<Line> {
  var lines = List<Line>()
  for _ in 0..=rng.below(4) {
    if loop_depth < 3 and rng.below(4) == 0 {
      count = if rng.below(2) == 0 {
        Term.number(rng.below(4))
      } else {
        :operation('%', any_term(edit rng, 2), :number(5))
      }

      lines.push(:times(count, any_lines(edit rng, loop_depth + 1)))
    } else {
      height = rng.below(6)
      lines.push(:set(rng.below(names.size), any_term(edit rng, height)))
    }
  }

  lines
}

// A divisor is made odd, so that it's never zero.
fn term_text(term: Term) -> Text {
  match term {
    :number(n) => "{n}"
    :name(index) => names[index]
    :operation(symbol, left, right) if symbol is '/' | '%' and right is not :number(_) =>
      "({term_text(left)} {Char(symbol)} ({term_text(right)} * 2 + 1))"
    :operation(symbol, left, right) => "({term_text(left)} {Char(symbol)} {term_text(right)})"
  }
}

fn lines_text(lines: [Line]) -> Text {
  lines
    .map(line => match line {
      :set(index, term) => "{names[index]} = {term_text(term)}\n"
      :times(count, body) => "repeat {term_text(count)} \{\n{lines_text(body)}\}\n"
    })
    .join("")
}

fn wrapped(n: Int) -> Int { (n + (1 << 31)).floor_mod(1 << 32) - (1 << 31) }

fn term_value(term: Term, values: [Int]) -> Int {
  match term {
    :number(n) => n
    :name(index) => values[index]
    :operation(symbol, left, right) => {
      (x, y) = (term_value(left, values), term_value(right, values))
      divisor = if right is :number(_) { y } else { wrapped(y * 2 + 1) }
      wrapped(match symbol {
        '+' => x + y
        '-' => x - y
        '*' => x * y
        '/' => x / divisor
        else => x - x / divisor * divisor
      })
    }
  }
}

fn follow(lines: [Line], edit values: List<Int>) {
  for line in lines {
    match line {
      :set(index, term) => values[index] = term_value(term, values)
      :times(count, body) => for _ in 0..term_value(count, values) { follow(body, edit values) }
    }
  }
}

pub data Sample { text: Text, expected: List<i32> }

pub fn any_calculation(seed: Int) -> Sample {
  var rng = random.new(seed)
  var values = List.filled_by(names.size, _ => rng.below(1 << 32) - (1 << 31))
  var text = ""
  for index, name in names { text.add("given {name} = {values[index]}\n") }
  lines = any_lines(edit rng, 0)
  text.add(lines_text(lines))
  follow(lines, edit values)
  Sample { text, expected: values.map(value => i32(value)) }
}

fn check_calculation(seed: Int, registers: RegisterCount) {
  Sample { text, expected } = any_calculation(seed)
  source = parser.parse(text)
  expect source.answers() == expected
  job = Plan(source)
  for machine in Machine.all {
    program = machine.compile(job, registers) catch _ { panic("too large:\n{text}") }
    expect program.run(job, expected).answers == expected
  }
}

test "every machine agrees with the model" (seed: u32, registers: RegisterCount) {
  check_calculation(seed, registers)
}

test "every machine agrees with the model when registers are scarce" {
  for seed in 0..200 { check_calculation(seed, 2 + seed % 4) }
}
