import ./calculation { OutsideList }
import ./model { any_calculation, each_mix_of_features }

fn answers(source: Str) -> List<Word> { parse(source).answers() }

fn complaint(source: Str) -> Text {
  _ = parse(source) catch e { return "{e.line}:{e.column} {e.message}" }
  "accepted"
}

fn outside(source: Str) -> OutsideList? {
  _ = answers(source) catch OutsideList(e) { return e }
  none
}

test "operators have their usual precedence, and group to the left" {
  expect answers("a = 2 + 3 * 4; b = (2 + 3) * 4; c = 10 - 3 - 2") == [14, 20, 5]
  expect answers("a = 100 / 10 / 5; b = 2 * 7 % 4; c = -a * -b; d = 1 - -1; e = --3")
    == [2, 2, 4, 2, 3]
}

test "givens, comments, blank lines and Windows files" {
  expect answers("\u{feff}given a = -2147483648, b = 7 # in\r\n\r\nc = a - b\r\n")
    == [-2_147_483_648, 7, 2_147_483_641]

  expect answers("# nothing") == []
  expect parse("\n  x =\t1  + 2 # three").statements.map(s => "{s.line} {s.text}")
    == ["2 x = 1 + 2"]
}

test "a comment ends at a carriage return" { expect answers("a = 1 # one\rb = 2\r") == [1, 2] }

// These are the characters that Unicode says have to break a line (UAX #14), and CR LF.
test "a calculation and its line numbers are the same however its lines end" (seed: u32) {
  lines = any_calculation(seed, each_mix_of_features()).text.lines()
  expected = parse(lines.join("\n"))
  for line_break in ["\r\n", "\r", "\u{b}", "\u{c}", "\u{85}", "\u{2028}", "\u{2029}"] {
    expect parse(lines.join(" # a comment{line_break}")) == expected
    expect parse(lines.join(line_break)) == expected
  }
}

test "a loop's count is worked out once, and one below 1 skips the loop" {
  expect answers("n = 3; repeat n \{ n = n + 1 \}") == [6]
  expect answers("repeat 0 \{ a = 1 \}; repeat -5 \{ b = 1 \}") == [0, 0]
  expect answers("s = 0\nrepeat 3 \{\n  repeat 4 \{ s = s + 1 \}\n\}") == [12]
}

test "a loop's variable counts its passes from 0, once the count has been worked out" {
  expect answers("s = 0; repeat 4 as i \{ s = s * 10 + i + 1 \}") == [1234, 4]
  expect answers("given n = 3, k = 7; repeat n as n \{\}; repeat -5 as k \{\}") == [3, 0]
  expect answers("repeat 2 as i \{\}; i = i + 5; repeat i as i \{\}") == [7]
  expect answers("as = 2; repeat as as as \{ ask = as \}") == [2, 1]
}

test "only its loop may change a loop's variable" {
  message = "i can't be assigned inside the loop that it counts"
  expect complaint("repeat 0 as i \{ i = 1 \}") == "1:17 {message}"
  expect complaint("repeat 0 as i \{\nrepeat 1 as j \{\}; i = 1 \}") == "2:19 {message}"
  expect complaint("repeat 0 as i \{ repeat 2 \{\nrepeat 2 as i \{\} \} \}") == "2:13 {message}"
  expect complaint("repeat i as i \{\}") == "1:8 i has no value yet"
  expect complaint("repeat 2 as \{\}") == "1:13 expected a name"
  expect complaint("repeat 2 as given \{\}") == "1:13 given can't be a name"
  expect complaint("repeat 2\nas i \{\}") == "1:9 expected \{"
  expect complaint("repeat 2 ask \{\}") == "1:10 expected \{"
}

test "lists mix with other givens, and their lines may break after a comma" {
  source = parse("given a = 1, v = [3,  # one\n\n  -1,\n4], w[2], b = 5")
  expect source.answers() == [1, 3, -1, 4, 0, 0, 5]
  expect source.names == ["a", "v", "", "", "w", "", "b"]
  expect source.lists.owners == [none, 1, 1, 1, 4, 4, none]
}

test "a list that's empty, too long or badly written is refused" {
  expect complaint("given v{each(" = []", "[0]", "[-1]")}") == "1:7 a list needs at least one item"
  no_room = "w doesn't fit, since a machine has room for only 32768 variables and items"
  expect complaint("given v[32767]\ngiven w{each("[2]", " = [1, 2]", "[2147483647]")}")
    == "2:7 {no_room}"
  expect complaint("given v[32767], w[1]") == "accepted"
  expect complaint("given v[32768]; a = 1") == "1:17 a machine has room for only 32768 variables"
  expect complaint("given v = [1,]") == "1:14 expected a number"
  expect complaint("given v = [\n1]") == "1:12 expected a number"
  expect complaint("given v = [1\n]") == "1:13 expected ]"
  expect complaint("given v = [1],\nw[1]") == "1:15 expected a name"
  expect complaint("given n = 2, v[n]") == "1:16 expected a number"
  expect complaint("given v[1], v[2]") == "1:13 v already has a value"
}

test "a list's name needs an index, even in a skipped loop" {
  message = "v is a list, so it needs an index"
  expect complaint("given v[1]\nrepeat 0 \{ a = 1 + v \}") == "2:20 {message}"
  expect complaint("given v[1]\nrepeat 0 \{ v = 1 \}") == "2:12 {message}"
  expect complaint("given v[1]\nrepeat 0 as v \{\}") == "2:13 {message}"
}

test "an index is any expression, and wraps" {
  expect answers(
    "given v = [5, 6, 7], w = [1, 0]; a = v[w[0] + 1]; b = -v [65536 * 65536 + 1]"
  )[5..] == [7, -6]
}

test "only a list has an index, even in a skipped loop" {
  expect complaint("given a = 1\nrepeat 0 \{ b = a[0] \}") == "2:16 a isn't a list"
  expect complaint("given a = 1\nrepeat 0 \{ a[0] = 1 \}") == "2:12 a isn't a list"
  expect complaint("b = a[0]") == "1:5 a isn't a list"
  expect complaint("given v[1]; b = {each("v[0]", "1234", "(12)")}[0]")
    == "1:21 only a list can have an index"
  expect complaint("given v[1]; b = v[]") == "1:19 expected a number, a name or ("
  expect complaint("given v[1]; b = v[0") == "1:20 expected ]"
}

test "reaching outside a list fails only if it's reached" {
  index = each(i32(-1), 3, 4, 65_536, 2_147_483_647, -2_147_483_648)
  lists = "given u[1], v[3], w[2]\n"
  statement = each(
    "a = v[{index}]",
    "v[{index}] = 1",
    "repeat v[{index}] \{\}",
    "swap v[{index}], u[0]",
    "swap u[0], v[{index}]",
    "swap v[{index}], v[{index}]",
  )
  expect outside("{lists}{statement}") == OutsideList { line: 2, index, name: "v", size: 3 }
  expect answers("{lists}repeat 0 \{ {statement} \}").all(value => value == 0)
}

test "a swap exchanges two variables, and swap is still a name" {
  expect answers("given a = 1, b = 2, c = 3; swap a, b; swap b,c; swap a, a") == [2, 3, 1]
  expect answers("swap = 1; swapped = 2; swap swap, swapped; swap = swap * 5") == [10, 1]
  expect answers("given swap[2]; swap[0] = 1; swap [1] = swap[0] + 1") == [1, 2]
  expect answers("given swap = [1, 2]; swap swap[0], swap[1]") == [2, 1]
  expect answers("given a = 5; repeat 2 as swap \{\}; swap a, swap") == [2, 5]
}

test "a swap needs two places and a comma, on one line, even in a skipped loop" {
  start = "given a = 1, b = 2, v[2]; repeat 0 as i \{ repeat 1 \{\n"
  expect complaint("{start}swap{each("", " # a, b", "\na, b")}").ends_with(" expected a name")
  expect complaint("{start}swap {each("1", "-a", "(a)", "")}, b") == "2:6 expected a name"
  expect complaint("{start}swap a,{each("", "1", "(b)", "\nb")}") == "2:8 expected a name"
  expect complaint("{start}swap a {each("", "b", "+ 1, b", "= b", "\n, b")}") == "2:8 expected ,"
  expect complaint("{start}swap a, b{each(", a", "+ 1", "= 1")}")
    == "2:10 expected the end of the statement"
  expect complaint("{start}swap a, c") == "2:9 c has no value yet"
  expect complaint("{start}swap c, c") == "2:6 c has no value yet"
  expect complaint("{start}swap v, a") == "2:6 v is a list, so it needs an index"
  expect complaint("{start}swap a, v") == "2:9 v is a list, so it needs an index"
  expect complaint("{start}swap b, a[0]") == "2:9 a isn't a list"
  expect complaint("{start}swap v[c], a") == "2:8 c has no value yet"
  expect complaint("{start}swap v[0][0], a") == "2:10 only a list can have an index"
  expect complaint("{start}swap v[i], v[i + 1] \} \}") == "accepted"
  expect complaint("{start}swap i, a") == "2:6 i can't be assigned inside the loop that it counts"
  expect complaint("{start}swap a, i") == "2:9 i can't be assigned inside the loop that it counts"
}

test "dividing by zero fails only if it's reached" {
  expect answers("a = 0\nb = 1 / a") fails calculation.DivisionByZero { line: 2 }
  expect answers("repeat 1 % 0 \{\}") fails calculation.DivisionByZero { line: 1 }
  expect answers("given v[1]; swap v[0], v[0 / 0]") fails calculation.DivisionByZero { line: 1 }
  expect answers("repeat 0 \{ a = 1 / 0 \}") == [0]
}

test "a mistake is reported where it is" {
  expect complaint("x = x + 1") == "1:5 x has no value yet"
  expect complaint("x = 1\ny = (x") == "2:7 expected )"
  expect complaint("x = 1 +\n2") == "1:8 expected a number, a name or ("
  expect complaint("x = 1 y = 2") == "1:7 expected the end of the statement"
  expect complaint("x 1") == "1:3 expected ="
  expect complaint("3 = x") == "1:1 expected an assignment, a repeat or a given"
  expect complaint("repeat 2\nx = 1") == "1:9 expected \{"
  expect complaint("repeat 2 \{\nx = 1") == "1:1 this loop has no closing \}"
  expect complaint("x = 1\n\}") == "2:1 this \} closes no loop"
  expect complaint("repeat 2 \{ given a = 1 \}") == "1:12 a given can't be inside a loop"
  expect complaint("a = 1; given a = 2") == "1:14 a already has a value"
  expect complaint("given repeat = 2") == "1:7 repeat can't be a name"
  expect complaint("given a = b") == "1:11 expected a number"
  number = each("2147483648", "-2147483649", "99999999999999999999")
  expect complaint("x = {number}").ends_with("a number has to be from -2147483648 to 2147483647")
}

test "damaged text is read or refused" (position: u8, new_byte: u8?) {
  text = each(
    "given a = -1, b = 2\nrepeat b \{ c = (a + 3) * -b # c\n\}; d = c % 7",
    "given v = [1,\n-2], w[2]\nrepeat 2 as i \{ w[v[0] - i] = v[i] \}",
    "given v[2], a = 1\nswap a, v[a - 1]; swap v[0], a",
  )
  var source = copy text.bytes
  index = Int(position) % source.size
  if new_byte is some(byte) { source[index] = byte } else { source.truncate(index) }
  _ = complaint(source.utf8_lossy())
}
