// These tests run the real main on a simulated machine.
import runtime
import sim
import tasks
import server/scenarios { CommandResult, run_command }

fn with_tool(scene: fn()) {
  scenarios.run(main, autostart: false, files: [("sum", "given b = 2, c = 3\na = b + c\n")], scene)
}

fn refusal(exit_code: u8, message: Str) -> CommandResult {
  CommandResult { exit_code, stderr: "four-ways: {message}\n" }
}

test "a calculation comes from a file or standard input" with scenarios {
  with_tool(() => {
    expected = run_command("sum")
    expect expected.exit_code == 0 and expected.stdout.lines().last()?.ends_with(" 5") == true
    expect run_command(each("", "-"), input: "given b = 2, c = 3; a = b + c") == expected
  })
}

test "each kind of mistake has a message and an exit code" with scenarios {
  with_tool(() => {
    expect run_command("", input: "a = b") == refusal(1, "line 1, column 5: b has no value yet")
    expect run_command("", input: "\na = 1 / 0") == refusal(1, "line 2: division by zero")
    expect run_command("x") == refusal(2, "\"x\": no such file or folder")
    expect run_command("sum --registers {each(1, 17)}").exit_code == 2
  })
}

test "the report for a = b + c" with scenarios {
  with_tool(() => {
    expect run_command("sum").stdout.lines() == [
      "                    accumulator  stack  memory-memory  load-store",
      "code bytes                   10     11              8          16",
      "instructions run              4      5              2           5",
      "bytes fetched                10     11              8          16",
      "bytes read                    8      8              8           8",
      "bytes written                 4      4              4           4",
      "total traffic                22     23             20          28",
      "temporaries stored            0      0              0           0",
      "",
      "b =                           2      2              2           2",
      "c =                           3      3              3           3",
      "a =                           5      5              5           5",
    ]

    // The listing and the trace come first, and change no figure.
    expect run_command("sum --code --trace").stdout.ends_with(run_command("sum").stdout)
  })
}

test "--answers replaces the table, after any listing and trace" with scenarios {
  with_tool(() => {
    answers = "b = 2\nc = 3\na = 5\n"
    expect run_command("sum {each("-a", "--answers")}") == CommandResult { stdout: answers }
    details = run_command("sum -c -t").stdout.strip_suffix(run_command("sum").stdout)
    expect run_command("sum -c -t -a").stdout.strip_suffix(answers) == details
    expect details?.contains("halt") == true
    expect run_command("-a", input: "repeat 2 \{\}") == CommandResult {}
  })
}

test "lists cost nothing, and the table shows their first ten items" with scenarios {
  with_tool(() => {
    expect run_command("", input: "given v = [3, -1], w[100], n = 5\n").stdout.lines() == [
      "                    accumulator  stack  memory-memory  load-store",
      "code bytes                    1      1              1           1",
      "instructions run              1      1              1           1",
      "bytes fetched                 1      1              1           1",
      "bytes read                    0      0              0           0",
      "bytes written                 0      0              0           0",
      "total traffic                 1      1              1           1",
      "temporaries stored            0      0              0           0",
      "",
      "v[0] =                        3      3              3           3",
      "v[1] =                       -1     -1             -1          -1",
      "w[0] =                        0      0              0           0",
      "w[1] =                        0      0              0           0",
      "w[2] =                        0      0              0           0",
      "w[3] =                        0      0              0           0",
      "w[4] =                        0      0              0           0",
      "w[5] =                        0      0              0           0",
      "w[6] =                        0      0              0           0",
      "w[7] =                        0      0              0           0",
      "w[8] =                        0      0              0           0",
      "w[9] =                        0      0              0           0",
      "... 90 more",
      "n =                           5      5              5           5",
    ]

    expect run_command("", input: "given w[10]").stdout.lines().last()?.starts_with("w[9]") == true
    expect run_command("", input: "given w[11]").stdout.lines().last() == "... 1 more"
  })
}

test "--answers shows every item" with scenarios {
  with_tool(() => {
    expect run_command("-a", input: "given u = [7], v = [3, -1], w[11], n = 5").stdout
      == "u = [7]\nv = [3, -1]\nw = [0, 0, 0, 0, 0, 0, 0, 0, 0, 0, 0]\nn = 5\n"
  })
}

fn answers_for(arguments: Str, input: Str) -> List<Text> {
  outcome = run_command(arguments, input: input)
  expect outcome.exit_code == 0 and outcome.stderr == ""
  outcome.stdout.lines().map(line => copy line)
}

test "a dot product, and a matrix product with two registers" with scenarios {
  with_tool(() => {
    dot = """
      given a = [1, 2, 3], b = [4, -5, 6], s = 0
      repeat 3 as i \{ s = s + a[i] * b[i] \}
      """
    expect answers_for("-a", dot) == ["a = [1, 2, 3]", "b = [4, -5, 6]", "s = 12", "i = 3"]

    matrices = """
      given a = [1, 2, 3,  # two rows
                 4, 5, 6]
      given b = [7, 8,
                 9, 10,
                 11, 12], c[4]
      repeat 2 as i \{
        repeat 2 as j \{
          repeat 3 as k \{ c[i * 2 + j] = c[i * 2 + j] + a[i * 3 + k] * b[k * 2 + j] \}
        \}
      \}
      """
    expect answers_for("--answers -r 2", matrices) == [
      "a = [1, 2, 3, 4, 5, 6]",
      "b = [7, 8, 9, 10, 11, 12]",
      "c = [58, 64, 139, 154]",
      "i = 2",
      "j = 2",
      "k = 3",
    ]
  })
}

test "an index and a value are both worked out before an item changes" with scenarios {
  with_tool(() => {
    source = """
      given v = [0, 2, 2147483647, 5], i = 1
      v[v[0]] = v[1] + 1
      v[v[0]] = v[v[1]] + v[0]
      x = v[65536 * 65536 + 1]
      v[i] = 9
      y = v[1] - x
      repeat 0 \{ v[4] = v[-1] \}
      """
    expect answers_for("-a -r 2", source)
      == ["v = [3, 9, 2147483647, -2147483646]", "i = 1", "x = 2", "y = 7"]
  })
}

test "a loop's variable may be an old one, its own count, or named as" with scenarios {
  with_tool(() => {
    source = """
      given n = 4, k = 7, f[12]
      repeat n as n \{
        repeat n as j \{ f[j] = f[j] + 1 \}
      \}
      repeat -5 as k \{ \}
      repeat f[1] as as \{ f[11] = f[11] * 10 + as + 1 \}
      """
    expect answers_for("-a -r 3", source)
      == ["n = 4", "k = 0", "f = [3, 2, 1, 0, 0, 0, 0, 0, 0, 0, 0, 12]", "j = 3", "as = 2"]
  })
}

test "mistakes with lists are refused, and nothing is printed" with scenarios {
  with_tool(() => {
    options = each("", "-a", "-c -t")
    shift = "given v = [1, 2, 3], after = 9\nrepeat 3 as i \{\n  v[i + 1] = v[i]\n\}\n"
    expect run_command(options, input: shift) == refusal(1, "line 3: index 3 is outside v (0 to 2)")

    inner = "given v[4]\nrepeat 0 as i \{\n  repeat 2 as i \{ v[i] = 1 \}\n\}\n"
    expect run_command(options, input: inner)
      == refusal(1, "line 3, column 15: i can't be assigned inside the loop that it counts")

    room = "a machine has room for only 32768 variables and items"
    expect run_command(options, input: "given v[32767], a = 1\ngiven w[1]\n")
      == refusal(1, "line 2, column 7: w doesn't fit, since {room}")
  })
}

test "two variables are swapped, and no name is added to the answers" with scenarios {
  with_tool(() => {
    expect answers_for("-a", "given a = 3, b = -2147483648\nswap a, b\n")
      == ["a = -2147483648", "b = 3"]
    expect answers_for("-a -r 3", "a = 0; b = 1\nrepeat 10 \{ a = a + b; swap a, b \}\n")
      == ["a = 55", "b = 89"]
    expect answers_for("-a", "given x = 4\nswap = 1\nswap swap, x\nswap = swap + 10\n")
      == ["x = 1", "swap = 14"]
  })
}

test "items are swapped with items, with variables and with themselves" with scenarios {
  with_tool(() => {
    reversal = """
      given v = [1, 2, 3, 4, 5], n = 5
      repeat n / 2 as i \{
        swap v[i], v[n - 1 - i]
      \}
      """
    expect answers_for("-a", reversal) == ["v = [5, 4, 3, 2, 1]", "n = 5", "i = 2"]

    mixture = """
      given x = 9, v = [1, 2], w = [7, 8], k = 1
      swap x, w[0]
      swap v[k], w[k]
      swap v[0], x
      swap x, x
      swap v[1], v[k]
      """
    expect answers_for("-a", mixture) == ["x = 1", "v = [7, 8]", "w = [9, 2]", "k = 1"]
  })
}

test "mistakes in a swap are refused, and nothing is printed" with scenarios {
  with_tool(() => {
    options = each("", "-a", "-c -t")
    expect run_command(options, input: "given x = 1\nrepeat 0 as i \{\n  swap x, i\n\}\n")
      == refusal(1, "line 3, column 11: i can't be assigned inside the loop that it counts")
    expect run_command(options, input: "given a = 1\nswap a, b\n")
      == refusal(1, "line 2, column 9: b has no value yet")

    shift = "given v = [1, 2, 3]\nrepeat 3 as i \{\n  swap v[i], v[i + 1]\n\}\n"
    expect run_command(options, input: shift) == refusal(1, "line 3: index 3 is outside v (0 to 2)")
  })
}

test "an empty calculation just halts" with scenarios {
  with_tool(() => {
    expect run_command("--trace").stdout.contains("code bytes                    1      1")
  })
}

// Compares the machines on a = b + c, after turning one machine's addition into a subtraction.
fn main_with_wrong_code(faulty: Machine, answers: Bool) -> u8 {
  tasks.isolated(() => {
    job = Plan(parser.parse("given b = 2, c = 3; a = b + c"))
    var programs = Machine.all.map(machine => machine.compile(job, 8))
    edit code = programs[Int(faulty)].binary.code
    code[code.find_where(byte => byte / 16 == 5) else panic("no addition")] += 16
    compare(job, programs, [2, 3, 5], Options { file: none, code: true, trace: true, answers })
  }) catch _ {
    return complain(101, runtime.last_stop()?.message else "no panic")
  }

  0
}

test "nothing is printed if one machine ends with wrong answers" with scenarios {
  (faulty, answers) = (each(Machine.all), each(false, true))
  sim.allow_panics(1)
  scenarios.run(() => main_with_wrong_code(faulty, answers), autostart: false, () => {
    expect run_command("") == CommandResult {
      exit_code: 101,
      stderr: "the {faulty.title} machine's answers are wrong\nfour-ways: a compiler made wrong code\n",
    }
  })
}
