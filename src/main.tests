// These tests run the real main on a simulated machine.
import runtime
import sim
import tasks
import server/scenarios { CommandResult, run_command }
import ./helpers { plan_of }

fn with_tool(scene: fn()) {
  scenarios.run(main, autostart: false, files: [("sum", "given b = 2, c = 3\na = b + c\n")], scene)
}

fn refusal(exit_code: u8, message: Str) -> CommandResult {
  CommandResult { exit_code, stderr: "four-ways: {message}\n" }
}

test "a calculation comes from a file or standard input" with scenarios {
  with_tool(() => {
    expected = run_command("sum")
    expect expected.exit_code == 0 and expected.stdout.lines().last()?.ends_with(" 5") == true
    expect run_command(each("", "-"), input: "given b = 2, c = 3; a = b + c") == expected
  })
}

test "each kind of mistake has a message and an exit code" with scenarios {
  with_tool(() => {
    expect run_command("", input: "a = b") == refusal(1, "line 1, column 5: b has no value yet")
    expect run_command("", input: "\na = 1 / 0") == refusal(1, "line 2: division by zero")
    expect run_command("x") == refusal(2, "\"x\": no such file or folder")
    expect run_command("sum --registers {each(1, 17)}").exit_code == 2
  })
}

test "the report for a = b + c" with scenarios {
  with_tool(() => {
    expect run_command("sum").stdout.lines() == [
      "                    accumulator  stack  memory-memory  load-store",
      "code bytes                   10     11              8          16",
      "instructions run              4      5              2           5",
      "bytes fetched                10     11              8          16",
      "bytes read                    8      8              8           8",
      "bytes written                 4      4              4           4",
      "total traffic                22     23             20          28",
      "temporaries stored            0      0              0           0",
      "",
      "b =                           2      2              2           2",
      "c =                           3      3              3           3",
      "a =                           5      5              5           5",
    ]

    // The listing and the trace come first, and change no figure.
    expect run_command("sum --code --trace").stdout.ends_with(run_command("sum").stdout)
  })
}

test "--answers replaces the table, after any listing and trace" with scenarios {
  with_tool(() => {
    answers = "b = 2\nc = 3\na = 5\n"
    expect run_command("sum {each("-a", "--answers")}") == CommandResult { stdout: answers }
    details = run_command("sum -c -t").stdout.strip_suffix(run_command("sum").stdout)
    expect run_command("sum -c -t -a").stdout.strip_suffix(answers) == details
    expect details?.contains("halt") == true
    expect run_command("-a", input: "repeat 2 \{\}") == CommandResult {}
  })
}

test "lists cost nothing, and the table shows their first ten items" with scenarios {
  with_tool(() => {
    expect run_command("", input: "given v = [3, -1], w[100], n = 5\n").stdout.lines() == [
      "                    accumulator  stack  memory-memory  load-store",
      "code bytes                    1      1              1           1",
      "instructions run              1      1              1           1",
      "bytes fetched                 1      1              1           1",
      "bytes read                    0      0              0           0",
      "bytes written                 0      0              0           0",
      "total traffic                 1      1              1           1",
      "temporaries stored            0      0              0           0",
      "",
      "v[0] =                        3      3              3           3",
      "v[1] =                       -1     -1             -1          -1",
      "w[0] =                        0      0              0           0",
      "w[1] =                        0      0              0           0",
      "w[2] =                        0      0              0           0",
      "w[3] =                        0      0              0           0",
      "w[4] =                        0      0              0           0",
      "w[5] =                        0      0              0           0",
      "w[6] =                        0      0              0           0",
      "w[7] =                        0      0              0           0",
      "w[8] =                        0      0              0           0",
      "w[9] =                        0      0              0           0",
      "... 90 more",
      "n =                           5      5              5           5",
    ]

    expect run_command("", input: "given w[10]").stdout.lines().last()?.starts_with("w[9]") == true
    expect run_command("", input: "given w[11]").stdout.lines().last() == "... 1 more"
  })
}

test "--answers shows every item" with scenarios {
  with_tool(() => {
    expect run_command("-a", input: "given u = [7], v = [3, -1], w[11], n = 5").stdout
      == "u = [7]\nv = [3, -1]\nw = [0, 0, 0, 0, 0, 0, 0, 0, 0, 0, 0]\nn = 5\n"
  })
}

fn answers_for(arguments: Str, input: Str) -> List<Text> {
  outcome = run_command(arguments, input: input)
  expect outcome.exit_code == 0 and outcome.stderr == ""
  outcome.stdout.lines().map(line => copy line)
}

test "a dot product, and a matrix product with two registers" with scenarios {
  with_tool(() => {
    dot = """
      given a = [1, 2, 3], b = [4, -5, 6], s = 0
      repeat 3 as i \{ s = s + a[i] * b[i] \}
      """
    expect answers_for("-a", dot) == ["a = [1, 2, 3]", "b = [4, -5, 6]", "s = 12", "i = 3"]

    matrices = """
      given a = [1, 2, 3,  # two rows
                 4, 5, 6]
      given b = [7, 8,
                 9, 10,
                 11, 12], c[4]
      repeat 2 as i \{
        repeat 2 as j \{
          repeat 3 as k \{ c[i * 2 + j] = c[i * 2 + j] + a[i * 3 + k] * b[k * 2 + j] \}
        \}
      \}
      """
    expect answers_for("--answers -r 2", matrices) == [
      "a = [1, 2, 3, 4, 5, 6]",
      "b = [7, 8, 9, 10, 11, 12]",
      "c = [58, 64, 139, 154]",
      "i = 2",
      "j = 2",
      "k = 3",
    ]
  })
}

test "an index and a value are both worked out before an item changes" with scenarios {
  with_tool(() => {
    source = """
      given v = [0, 2, 2147483647, 5], i = 1
      v[v[0]] = v[1] + 1
      v[v[0]] = v[v[1]] + v[0]
      x = v[65536 * 65536 + 1]
      v[i] = 9
      y = v[1] - x
      repeat 0 \{ v[4] = v[-1] \}
      """
    expect answers_for("-a -r 2", source)
      == ["v = [3, 9, 2147483647, -2147483646]", "i = 1", "x = 2", "y = 7"]
  })
}

test "a loop's variable may be an old one, its own count, or named as" with scenarios {
  with_tool(() => {
    source = """
      given n = 4, k = 7, f[12]
      repeat n as n \{
        repeat n as j \{ f[j] = f[j] + 1 \}
      \}
      repeat -5 as k \{ \}
      repeat f[1] as as \{ f[11] = f[11] * 10 + as + 1 \}
      """
    expect answers_for("-a -r 3", source)
      == ["n = 4", "k = 0", "f = [3, 2, 1, 0, 0, 0, 0, 0, 0, 0, 0, 12]", "j = 3", "as = 2"]
  })
}

test "mistakes with lists are refused, and nothing is printed" with scenarios {
  with_tool(() => {
    options = each("", "-a", "-c -t")
    shift = "given v = [1, 2, 3], after = 9\nrepeat 3 as i \{\n  v[i + 1] = v[i]\n\}\n"
    expect run_command(options, input: shift) == refusal(1, "line 3: index 3 is outside v (0 to 2)")

    inner = "given v[4]\nrepeat 0 as i \{\n  repeat 2 as i \{ v[i] = 1 \}\n\}\n"
    expect run_command(options, input: inner)
      == refusal(1, "line 3, column 15: i can't be assigned inside the loop that it counts")

    room = "a machine has room for only 32768 variables and items"
    expect run_command(options, input: "given v[32767], a = 1\ngiven w[1]\n")
      == refusal(1, "line 2, column 7: w doesn't fit, since {room}")
  })
}

test "two variables are swapped, and no name is added to the answers" with scenarios {
  with_tool(() => {
    expect answers_for("-a", "given a = 3, b = -2147483648\nswap a, b\n")
      == ["a = -2147483648", "b = 3"]
    expect answers_for("-a -r 3", "a = 0; b = 1\nrepeat 10 \{ a = a + b; swap a, b \}\n")
      == ["a = 55", "b = 89"]
    expect answers_for("-a", "given x = 4\nswap = 1\nswap swap, x\nswap = swap + 10\n")
      == ["x = 1", "swap = 14"]
  })
}

test "items are swapped with items, with variables and with themselves" with scenarios {
  with_tool(() => {
    reversal = """
      given v = [1, 2, 3, 4, 5], n = 5
      repeat n / 2 as i \{
        swap v[i], v[n - 1 - i]
      \}
      """
    expect answers_for("-a", reversal) == ["v = [5, 4, 3, 2, 1]", "n = 5", "i = 2"]

    mixture = """
      given x = 9, v = [1, 2], w = [7, 8], k = 1
      swap x, w[0]
      swap v[k], w[k]
      swap v[0], x
      swap x, x
      swap v[1], v[k]
      """
    expect answers_for("-a", mixture) == ["x = 1", "v = [7, 8]", "w = [9, 2]", "k = 1"]
  })
}

test "mistakes in a swap are refused, and nothing is printed" with scenarios {
  with_tool(() => {
    options = each("", "-a", "-c -t")
    expect run_command(options, input: "given x = 1\nrepeat 0 as i \{\n  swap x, i\n\}\n")
      == refusal(1, "line 3, column 11: i can't be assigned inside the loop that it counts")
    expect run_command(options, input: "given a = 1\nswap a, b\n")
      == refusal(1, "line 2, column 9: b has no value yet")

    shift = "given v = [1, 2, 3]\nrepeat 3 as i \{\n  swap v[i], v[i + 1]\n\}\n"
    expect run_command(options, input: shift) == refusal(1, "line 3: index 3 is outside v (0 to 2)")
  })
}

test "an empty calculation just halts" with scenarios {
  with_tool(() => {
    expect run_command("--trace").stdout.contains("code bytes                    1      1")
  })
}

// Expects a calculation to be accepted, and exactly these lines to be printed.
fn expect_printed(arguments: Str, input: Str, lines: Str) {
  expect run_command(arguments, input: input) == CommandResult { stdout: "{lines}\n" }
}

test "the listing of a swap that loads its cheaper index twice" with scenarios {
  with_tool(() => {
    source = "given v = [5, 6], i = 0\nswap v[1], v[i]\n"
    expected = """
      accumulator
       0  16 00 00 01     load v[#1]   ; line 2: swap v[1], v[i]
       4  20 00 80        store %t1
       7  15 00 00 02 00  load v[i]
      12  26 00 00 01     store v[#1]
      16  11 00 80        load %t1
      19  25 00 00 02 00  store v[i]
      24  00              halt         ; finish

      stack
       0  12 01     push #1   ; line 2: swap v[1], v[i]
       2  14 00 00  push v[]
       5  11 02 00  push i
       8  14 00 00  push v[]
      11  12 01     push #1
      13  24 00 00  pop v[]
      16  11 02 00  push i
      19  24 00 00  pop v[]
      22  00        halt      ; finish

      memory-memory
       0  a1 12 00 80 00 00 01        move %t1, v[#1]   ; line 2: swap v[1], v[i]
       7  a9 11 00 00 01 00 00 02 00  move v[#1], v[i]
      16  a4 11 00 00 02 00 00 80     move v[i], %t1
      24  00                          halt              ; finish

      load-store
       0  11 00 02 00  load r0, i       ; line 2: swap v[1], v[i]
       4  14 10 00 00  load r1, v[r0]
       8  12 20 01     load r2, #1
      11  14 22 00 00  load r2, v[r2]
      15  24 20 00 00  store v[r0], r2
      19  12 00 01     load r0, #1
      22  24 10 00 00  store v[r0], r1
      26  00           halt             ; finish

      v = [6, 5]
      i = 0
      """
    expect_printed("-c -a -r 3", source, expected)
  })
}

test "the trace of a product with two registers, where every machine stores a temporary"
    with scenarios {
  with_tool(() => {
    source = "given a = 1, b = 2, c = 7, d = 3\nx = (a + b) * (c - d)\n"
    expected = """
      * a temporary value is stored in memory
      + a temporary value waits in a register, or on the stack, while another is computed

        accumulator       | stack          | memory-memory         | load-store
      line 2: x = (a + b) * (c - d)
        load c        7   | push c     7   | add %t1, a, b     3 * | load r0, a       1
        sub d         4   | push d     3   | sub %t2, c, d     4 * | load r1, b       2
        store %t1     4 * | sub        4   | mul x, %t1, %t2  12   | add r0, r0, r1   3
        load a        1   | pop %t1    4 * |                       | store %t1, r0    3 *
        add b         3   | push a     1   |                       | load r0, c       7
        mul %t1      12   | push b     2   |                       | load r1, d       3
        store x      12   | add        3   |                       | sub r0, r0, r1   4
                          | push %t1   4   |                       | load r1, %t1     3
                          | mul       12   |                       | mul r0, r1, r0  12
                          | pop x     12   |                       | store x, r0     12
      finish
        halt              | halt           | halt                  | halt

                          accumulator  stack  memory-memory  load-store
      code bytes                   22     25             22          38
      instructions run              8     11              4          11
      bytes fetched                22     25             22          38
      bytes read                   20     20             24          20
      bytes written                 8      8             12           8
      total traffic                50     53             58          66
      temporaries stored            1      1              2           1

      a =                           1      1              1           1
      b =                           2      2              2           2
      c =                           7      7              7           7
      d =                           3      3              3           3
      x =                          12     12             12          12
      """
    expect_printed("-t -r 2", source, expected)
  })
}

test "the trace of a swap with a computed index, which has both marks" with scenarios {
  with_tool(() => {
    source = "given v = [5, 6, 7], i = 0, j = 1\nswap v[i], v[j + 1]\n"
    expected = """
      * a temporary value is stored in memory
      + a temporary value waits in a register, or on the stack, while another is computed or moved

        accumulator              | stack                | memory-memory                       | load-store
      line 2: swap v[i], v[j + 1]
        load j               1   | push j           1   | add %t1, j, #1                  2 * | load r0, j              1
        add #1               2   | push #1          1   | move %t2, v[i] (v[0])           5 * | add r0, r0, #1          2 +
        store %t1            2 * | add              2   | move v[i], v[%t1] (v[0], v[2])  7   | load r1, i              0
        load v[i] (v[0])     5   | pop %t1          2 * | move v[%t1], %t2 (v[2])         5   | load r2, v[r0] (v[2])   7 +
        store %t2            5 * | push i           0   |                                     | load r3, v[r1] (v[0])   5
        load v[%t1] (v[2])   7   | push v[] (v[0])  5 + |                                     | store v[r0], r3 (v[2])  5
        store v[i] (v[0])    7   | push %t1         2   |                                     | store v[r1], r2 (v[0])  7
        load %t2             5   | push v[] (v[2])  7   |                                     |
        store v[%t1] (v[2])  5   | push i           0   |                                     |
                                 | pop v[] (v[0])   7   |                                     |
                                 | push %t1         2   |                                     |
                                 | pop v[] (v[2])   5   |                                     |
      finish
        halt                     | halt                 | halt                                | halt

      v = [7, 6, 5]
      i = 0
      j = 1
      """
    expect_printed("-t -a", source, expected)
  })
}

test "the trace of a swap straight after a store" with scenarios {
  with_tool(() => {
    source = "given a = 1, b = 2\na = 5\nswap a, b\n"
    expected = """
      * a temporary value is stored in memory
      + a temporary value waits in a register, or on the stack, while another is computed or moved

        accumulator      | stack        | memory-memory      | load-store
      line 2: a = 5
        load #5      5   | push #5  5   | move a, #5     5   | load r0, #5  5
        store a      5   | pop a    5   |                    | store a, r0  5
      line 3: swap a, b
        store %t1    5 * | push a   5 + | move %t1, a    5 * | load r1, b   2
        load b       2   | push b   2   | move a, b      2   | store a, r1  2
        store a      2   | pop a    2   | move b, %t1    5   | store b, r0  5 +
        load %t1     5   | pop b    5   |                    |
        store b      5   |              |                    |
      finish
        halt             | halt         | halt               | halt

      a = 2
      b = 5
      """
    expect_printed("-t -a -r 2", source, expected)
  })
}

test "the trace of a loop over items" with scenarios {
  with_tool(() => {
    source = "given v = [3, 4], w[2]\nrepeat 2 as i \{ w[1 - i] = v[i] * v[0] \}\n"
    expected = """
      * a temporary value is stored in memory
      + a temporary value waits in a register, or on the stack, while another is computed

        accumulator                  | stack                    | memory-memory                                       | load-store
      line 2: repeat 2 as i
        load #2                  2   | push #2              2   | move %n1, #2                                    2   | load r3, #2                 2
        store %n1                2   | pop %n1              2   |                                                     |
      line 2: repeat 2 as i (start at 0)
        load #0                  0   | push #0              0   | move i, #0                                      0   | load r2, #0                 0
        store i                  0   | pop i                0   |                                                     |
      line 2: w[1 - i] = v[i] * v[0]
        load #1                  1   | push i               0   | sub %t1, #1, i                                  1 * | load r0, v[r2] (v[0])       3 +
        sub i                    1   | push v[] (v[0])      3 + | mul w[%t1], v[i], v[#0] (w[1], v[0], v[0])      9   | load r1, #0                 0
        store %t1                1 * | push #0              0   |                                                     | load r1, v[r1] (v[0])       3
        load v[i] (v[0])         3   | push v[] (v[0])      3   |                                                     | mul r0, r0, r1              9 +
        mul v[#0] (v[0])         9   | mul                  9 + |                                                     | load r1, #1                 1
        store w[%t1] (w[1])      9   | push #1              1   |                                                     | sub r1, r1, r2              1
                                     | push i               0   |                                                     | store w[r1], r0 (w[1])      9
                                     | sub                  1   |                                                     |
                                     | pop w[] (w[1])       9   |                                                     |
      line 2: repeat 2 as i (count up)
        load i                   0   | push i               0   | add i, i, #1                                    1   | add r2, r2, #1              1
        add #1                   1   | push #1              1   |                                                     |
        store i                  1   | add                  1   |                                                     |
                                     | pop i                1   |                                                     |
      line 2: repeat 2 as i (count down)
        load %n1                 2   | push %n1             2   | sub %n1, %n1, #1                                1   | sub r3, r3, #1              1
        sub #1                   1   | push #1              1   | jgt %n1, 8                                  taken   | jgt r3, 6               taken
        store %n1                1   | sub                  1   |                                                     |
        jgt 10               taken   | pop %n1              1   |                                                     |
                                     | push %n1             1   |                                                     |
                                     | jgt 10           taken   |                                                     |
      line 2: w[1 - i] = v[i] * v[0]
        load #1                  1   | push i               1   | sub %t1, #1, i                                  0 * | load r0, v[r2] (v[1])       4 +
        sub i                    0   | push v[] (v[1])      4 + | mul w[%t1], v[i], v[#0] (w[0], v[1], v[0])     12   | load r1, #0                 0
        store %t1                0 * | push #0              0   |                                                     | load r1, v[r1] (v[0])       3
        load v[i] (v[1])         4   | push v[] (v[0])      3   |                                                     | mul r0, r0, r1             12 +
        mul v[#0] (v[0])        12   | mul                 12 + |                                                     | load r1, #1                 1
        store w[%t1] (w[0])     12   | push #1              1   |                                                     | sub r1, r1, r2              0
                                     | push i               1   |                                                     | store w[r1], r0 (w[0])     12
                                     | sub                  0   |                                                     |
                                     | pop w[] (w[0])      12   |                                                     |
      line 2: repeat 2 as i (count up)
        load i                   1   | push i               1   | add i, i, #1                                    2   | add r2, r2, #1              2
        add #1                   2   | push #1              1   |                                                     |
        store i                  2   | add                  2   |                                                     |
                                     | pop i                2   |                                                     |
      line 2: repeat 2 as i (count down)
        load %n1                 1   | push %n1             1   | sub %n1, %n1, #1                                0   | sub r3, r3, #1              0
        sub #1                   0   | push #1              1   | jgt %n1, 8                                          | jgt r3, 6
        store %n1                0   | sub                  0   |                                                     |
        jgt 10                       | pop %n1              0   |                                                     |
                                     | push %n1             0   |                                                     |
                                     | jgt 10                   |                                                     |
      finish
        halt                         | halt                     | halt                                                | store i, r2                 2
                                     |                          |                                                     | halt

      v = [3, 4]
      w = [12, 9]
      i = 2
      """
    expect_printed("-t -a -r 4", source, expected)
  })
}

test "the report for a swap whose first index has just been stored" with scenarios {
  with_tool(() => {
    source = "given v = [8, 9], i = 0\nj = 1\nswap v[j], v[i]\n"
    expected = """
                          accumulator  stack  memory-memory  load-store
      code bytes                   32     36             31          40
      instructions run              9     13              5          11
      bytes fetched                32     36             31          40
      bytes read                   28     28             28          20
      bytes written                16     16             16          16
      total traffic                76     80             75          76
      temporaries stored            1      1              1           1

      v[0] =                        9      9              9           9
      v[1] =                        8      8              8           8
      i =                           0      0              0           0
      j =                           1      1              1           1
      """
    expect_printed("-r 2", source, expected)
  })
}

test "a division by zero has its line, even among mixed line breaks" with scenarios {
  with_tool(() => {
    source = "n = 2 # passes\rrepeat 3 \{\r\n  x = 6 / n\r  n = n - 1\n\}\n"
    expect run_command("-c -t", input: source) == refusal(1, "line 3: division by zero")
  })
}

test "too many registers are refused, with the range" with scenarios {
  with_tool(() => {
    expect run_command("-r 17", input: "a = 1\n")
      == refusal(2, "--registers must be 2 to 16 (see --help)")
  })
}

// Compares the machines on a = b + c, after turning one machine's addition into a subtraction.
fn main_with_wrong_code(faulty: Machine, answers: Bool) -> u8 {
  tasks.isolated(() => {
    job = plan_of("given b = 2, c = 3; a = b + c")
    var programs = Machine.all.map(machine => machine.compile(job, 8))
    edit code = programs[Int(faulty)].binary.code
    code[code.find_where(byte => byte / 16 == 5) else panic("no addition")] += 16
    compare(job, programs, [2, 3, 5], Options { file: none, code: true, trace: true, answers })
  }) catch _ {
    return complain(101, runtime.last_stop()?.message else "no panic")
  }

  0
}

test "nothing is printed if one machine ends with wrong answers" with scenarios {
  (faulty, answers) = (each(Machine.all), each(false, true))
  sim.allow_panics(1)
  scenarios.run(() => main_with_wrong_code(faulty, answers), autostart: false, () => {
    expect run_command("") == CommandResult {
      exit_code: 101,
      stderr: "the {faulty.title} machine's answers are wrong\nfour-ways: a compiler made wrong code\n",
    }
  })
}
