// These tests run the real main on a simulated machine.
import server/scenarios { CommandResult, run_command }

fn with_tool(scene: fn()) {
  scenarios.run(main, autostart: false, files: [("sum", "given b = 2, c = 3\na = b + c\n")], scene)
}

fn refusal(exit_code: u8, message: Str) -> CommandResult {
  CommandResult { exit_code, stderr: "four-ways: {message}\n" }
}

test "a calculation comes from a file or standard input" with scenarios {
  with_tool(() => {
    expected = run_command("sum")
    expect expected.exit_code == 0 and expected.stdout.lines().last()?.ends_with(" 5") == true
    expect run_command(each("", "-"), input: "given b = 2, c = 3; a = b + c") == expected
  })
}

test "each kind of mistake has a message and an exit code" with scenarios {
  with_tool(() => {
    expect run_command("", input: "a = b") == refusal(1, "line 1, column 5: b has no value yet")
    expect run_command("", input: "\na = 1 / 0") == refusal(1, "line 2: division by zero")
    expect run_command("x") == refusal(2, "\"x\": no such file or folder")
    expect run_command("sum --registers {each(1, 17)}").exit_code == 2
  })
}
