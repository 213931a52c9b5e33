// These tests run the real main on a simulated machine.
import server/scenarios { CommandResult, run_command, start_command }
import ./samples { file_with }

fn with_tool(scene: fn()) {
  scenarios.run(main, autostart: false, files: [("sound", file_with([]).bytes)], scene)
}

test "a wheel is read from a file or from standard input" with scenarios {
  with_tool(() => {
    result = run_command("sound")
    expect result.exit_code == 0 and result.stdout.starts_with("36 spokes carry 817 N")
    expect run_command("", input: file_with([])) == result
  })
}

test "bad input ends with 2, and says where it is" with scenarios {
  with_tool(() => {
    expect run_command("x")
      == CommandResult { exit_code: 2, stderr: "spokes: \"x\": no such file or folder\n" }
    expect run_command("", input: "\nrider\n")
      == CommandResult { exit_code: 2, stderr: "spokes: line 2: rider takes one number\n" }
    expect run_command("", input: "")
      == CommandResult { exit_code: 2, stderr: "spokes: spokes is missing\n" }
    expect run_command("--help").stdout.contains("usage")
  })
}

test "a reader that goes away ends the tool with 141" with scenarios {
  with_tool(() => {
    process = start_command("sound")
    process.close_output()
    expect process.wait_for_exit(1m) == 141
  })
}
