// These tests run the real main on a simulated machine.
import runtime
import sim
import tasks
import server/scenarios { CommandResult, run_command }

fn with_tool(scene: fn()) {
  scenarios.run(main, autostart: false, files: [("sum", "given b = 2, c = 3\na = b + c\n")], scene)
}

fn refusal(exit_code: u8, message: Str) -> CommandResult {
  CommandResult { exit_code, stderr: "four-ways: {message}\n" }
}

test "a calculation comes from a file or standard input" with scenarios {
  with_tool(() => {
    expected = run_command("sum")
    expect expected.exit_code == 0 and expected.stdout.lines().last()?.ends_with(" 5") == true
    expect run_command(each("", "-"), input: "given b = 2, c = 3; a = b + c") == expected
  })
}

test "each kind of mistake has a message and an exit code" with scenarios {
  with_tool(() => {
    expect run_command("", input: "a = b") == refusal(1, "line 1, column 5: b has no value yet")
    expect run_command("", input: "\na = 1 / 0") == refusal(1, "line 2: division by zero")
    expect run_command("x") == refusal(2, "\"x\": no such file or folder")
    expect run_command("sum --registers {each(1, 17)}").exit_code == 2
  })
}

test "the report for a = b + c" with scenarios {
  with_tool(() => {
    expect run_command("sum").stdout.lines() == [
      "                    accumulator  stack  memory-memory  load-store",
      "code bytes                   10     11              8          16",
      "instructions run              4      5              2           5",
      "bytes fetched                10     11              8          16",
      "bytes read                    8      8              8           8",
      "bytes written                 4      4              4           4",
      "total traffic                22     23             20          28",
      "temporaries stored            0      0              0           0",
      "",
      "b =                           2      2              2           2",
      "c =                           3      3              3           3",
      "a =                           5      5              5           5",
    ]

    // The listing and the trace come first, and change no figure.
    expect run_command("sum --code --trace").stdout.ends_with(run_command("sum").stdout)
  })
}

test "--answers replaces the table, after any listing and trace" with scenarios {
  with_tool(() => {
    answers = "b = 2\nc = 3\na = 5\n"
    expect run_command("sum {each("-a", "--answers")}") == CommandResult { stdout: answers }
    details = run_command("sum -c -t").stdout.strip_suffix(run_command("sum").stdout)
    expect run_command("sum -c -t -a").stdout.strip_suffix(answers) == details
    expect details?.contains("halt") == true
    expect run_command("-a", input: "repeat 2 \{\}") == CommandResult {}
  })
}

test "lists cost nothing, and the table shows their first ten items" with scenarios {
  with_tool(() => {
    expect run_command("", input: "given v = [3, -1], w[100], n = 5\n").stdout.lines() == [
      "                    accumulator  stack  memory-memory  load-store",
      "code bytes                    1      1              1           1",
      "instructions run              1      1              1           1",
      "bytes fetched                 1      1              1           1",
      "bytes read                    0      0              0           0",
      "bytes written                 0      0              0           0",
      "total traffic                 1      1              1           1",
      "temporaries stored            0      0              0           0",
      "",
      "v[0] =                        3      3              3           3",
      "v[1] =                       -1     -1             -1          -1",
      "w[0] =                        0      0              0           0",
      "w[1] =                        0      0              0           0",
      "w[2] =                        0      0              0           0",
      "w[3] =                        0      0              0           0",
      "w[4] =                        0      0              0           0",
      "w[5] =                        0      0              0           0",
      "w[6] =                        0      0              0           0",
      "w[7] =                        0      0              0           0",
      "w[8] =                        0      0              0           0",
      "w[9] =                        0      0              0           0",
      "... 90 more",
      "n =                           5      5              5           5",
    ]

    expect run_command("", input: "given w[10]").stdout.lines().last()?.starts_with("w[9]") == true
    expect run_command("", input: "given w[11]").stdout.lines().last() == "... 1 more"
  })
}

test "--answers shows every item" with scenarios {
  with_tool(() => {
    expect run_command("-a", input: "given u = [7], v = [3, -1], w[11], n = 5").stdout
      == "u = [7]\nv = [3, -1]\nw = [0, 0, 0, 0, 0, 0, 0, 0, 0, 0, 0]\nn = 5\n"
  })
}

test "an empty calculation just halts" with scenarios {
  with_tool(() => {
    expect run_command("--trace").stdout.contains("code bytes                    1      1")
  })
}

// Compares the machines on a = b + c, after turning one machine's addition into a subtraction.
fn main_with_wrong_code(faulty: Machine, answers: Bool) -> u8 {
  tasks.isolated(() => {
    job = Plan(parser.parse("given b = 2, c = 3; a = b + c"))
    var programs = Machine.all.map(machine => machine.compile(job, 8))
    edit code = programs[Int(faulty)].binary.code
    code[code.find_where(byte => byte / 16 == 5) else panic("no addition")] += 16
    compare(job, programs, [2, 3, 5], Options { file: none, code: true, trace: true, answers })
  }) catch _ {
    return complain(101, runtime.last_stop()?.message else "no panic")
  }

  0
}

test "nothing is printed if one machine ends with wrong answers" with scenarios {
  (faulty, answers) = (each(Machine.all), each(false, true))
  sim.allow_panics(1)
  scenarios.run(() => main_with_wrong_code(faulty, answers), autostart: false, () => {
    expect run_command("") == CommandResult {
      exit_code: 101,
      stderr: "the {faulty.title} machine's answers are wrong\nfour-ways: a compiler made wrong code\n",
    }
  })
}
