// These tests run the real main on a simulated machine.
import server/scenarios { CommandResult, run_command, start_command }
import ./samples { case_file, even_tensions, file_with }

const comeback: [u8] = embed "../wheels/comeback.wheel"
const loose: [u8] = embed "../wheels/loose.wheel"
const passenger: [u8] = embed "../wheels/passenger.wheel"

fn with_tool(scene: fn()) {
  sound = file_with([])
  files = [
    ("sound", sound.bytes),
    ("comeback", comeback),
    ("loose", loose),
    ("passenger", passenger),
  ]

  scenarios.run(main, autostart: false, files: files, scene)
}

// Returns what follows the table and its summary.
fn verdict_of(arguments: Str) -> Text {
  result = run_command(arguments)
  expect result.exit_code == 0 and result.stderr == ""
  result.stdout.split_text("\n\n").list()[3..].join("\n\n")
}

test "a wheel that keeps coming back gets a short list" with scenarios {
  with_tool(() => {
    expect verdict_of("comeback") == """
      Turn 3 nipples:
        spoke 8   left   tighten  3 quarter turns  from 380 N to 726 N
        spoke 22  left   tighten  6 quarter turns  from 300 N to 894 N
        spoke 31  right  loosen   3 quarter turns  from 1320 N to 1040 N

      Every spoke will then stay between 179 N and 1387 N under all loads.
      The rim will be 0.27 mm out of true, and 0.50 mm is allowed.

      """
  })
}

test "a list is printed in the order of work" with scenarios {
  name = each(
    "tight_first_line",
    "tight_third_line",
    "loosening_tightens_others",
    "over_the_limit",
    "over_the_limit_and_slack",
    "already_safe",
  )
  with_tool(() => {
    expect run_command("", input: case_file("{name}.wheel"))
      == CommandResult { exit_code: 0, stdout: case_file("{name}.out") }
  })
}

test "a wheel that no short list mends is to be tensioned again" with scenarios {
  with_tool(() => {
    expect verdict_of("loose --most 2") == """
      No list of up to 2 nipples was found to mend this wheel, but it's strong
      enough. True it, and bring every spoke to:
        877 N on the left
        1010 N on the right

      Every spoke will then stay between 319 N and 1132 N under all loads.

      """
    expect verdict_of("comeback --most 2") == verdict_of("loose --most 2")
  })
}

test "the even tension goes by the file's own limit and reserve" with scenarios {
  (limit, left, right) = each(
    ("tension_limit 1000", 694, 800),
    ("tension_limit 2000", 1154, 1330),
    ("reserve 400", 1041, 1200),
  )
  with_tool(() => {
    result = run_command("--most 1", input: file_with([limit, even_tensions(36, 400, 460)]))
    expect result.stdout.contains("to:\n  {left} N on the left\n  {right} N on the right\n")
  })
}

test "a sound wheel is left alone, and an overloaded one is replaced" with scenarios {
  with_tool(() => {
    expect verdict_of("sound") == "The wheel is sound. Leave the nipples alone.\n"
    expect verdict_of("passenger --most 1").starts_with("A stronger wheel is needed.")
  })
}

test "a wheel is read from a file or from standard input" with scenarios {
  with_tool(() => {
    result = run_command("sound")
    expect result.exit_code == 0 and result.stdout.starts_with("36 spokes carry 817 N")
    expect run_command("", input: file_with([])) == result
  })
}

test "bad input ends with 2, and says where it is" with scenarios {
  with_tool(() => {
    expect run_command("x")
      == CommandResult { exit_code: 2, stderr: "spokes: \"x\": no such file or folder\n" }
    expect run_command("", input: "\nrider\n")
      == CommandResult { exit_code: 2, stderr: "spokes: line 2: rider takes one number\n" }
    expect run_command("", input: "")
      == CommandResult { exit_code: 2, stderr: "spokes: spokes is missing\n" }
    expect run_command("sound --most 0").exit_code == 2
    expect run_command("--help").stdout.contains("usage")
  })
}

test "a reader that goes away ends the tool with 141" with scenarios {
  with_tool(() => {
    process = start_command("sound")
    process.close_output()
    expect process.wait_for_exit(1m) == 141
  })
}
