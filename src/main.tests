// These tests run the real main on a simulated machine, with fixed cases. Those in end_to_end/ take
// one subject each, and share the `pub` helpers here.
import server/scenarios { CommandResult, run_command, start_command, write_file }
import ./printout { Printout }
import ./samples { case_file, even_tensions, file_with }

const comeback: [u8] = embed "../wheels/comeback.wheel"
const loose: [u8] = embed "../wheels/loose.wheel"
const passenger: [u8] = embed "../wheels/passenger.wheel"
const sound_file: [u8] = embed "../wheels/sound.wheel"

pub fn with_tool(scene: fn()) {
  sound = file_with([])
  files = [
    ("sound", sound.bytes),
    ("comeback", comeback),
    ("loose", loose),
    ("passenger", passenger),
  ]

  scenarios.run(main, autostart: false, files: files, scene)
}

// Runs the command, and expects an answer.
pub fn printout_of(arguments: Str, input: Str = "") -> Printout {
  result = run_command(arguments, input: input)
  expect result.exit_code == 0 and result.stderr == ""
  Printout(result.stdout)
}

// Returns what follows the table and its summary.
fn verdict_of(arguments: Str) -> Text {
  printout_of(arguments).text.split_text("\n\n").list()[3..].join("\n\n")
}

// Runs a wheel from test/cases, and expects the report that's beside it. The one with
// --tighten-first has its own file.
pub fn expect_case(name: Str, options: Str = "") {
  suffix = if options.contains("--tighten-first") { "tighten_first.out" } else { "out" }
  expect run_command(options, input: case_file("{name}.wheel"))
    == CommandResult { exit_code: 0, stdout: case_file("{name}.{suffix}") }
}

test "a wheel that keeps coming back gets a short list" with scenarios {
  with_tool(() => {
    expect verdict_of("comeback") == """
      Turn 3 nipples:
        spoke 8   left   tighten  3 quarter turns  from 380 N to 727 N
        spoke 22  left   tighten  6 quarter turns  from 300 N to 896 N
        spoke 31  right  loosen   3 quarter turns  from 1320 N to 1041 N

      Every spoke will then stay between 178 N and 1387 N under all loads.
      The rim will be 0.27 mm out of true, and 0.50 mm is allowed.

      """
  })
}

test "a list is printed in the order of work" with scenarios {
  name = each(
    "tight_first_line",
    "tight_third_line",
    "loosening_tightens_others",
    "over_the_limit",
    "over_the_limit_and_slack",
    "already_safe",
    "five_lines_of_both_kinds",
  )
  with_tool(() => expect_case(name))
}

test "the figures after a list allow for a bend that grows, if there is one" with scenarios {
  name = each("no_wobble", "bent_by_loose_nipples", "bent_and_slack")
  with_tool(() => expect_case(name))
}

test "a soft rim that one nipple mends gets that list" with scenarios {
  with_tool(() => expect_case("soft_with_one_tight_spoke"))
}

test "a wheel that no short list mends is to be tensioned again" with scenarios {
  with_tool(() => {
    expect verdict_of("loose --most 2") == """
      No list of up to 2 nipples was found to mend this wheel, but it's strong
      enough. True it, and bring every spoke to:
        877 N on the left
        1010 N on the right

      Every spoke will then stay between 319 N and 1132 N under all loads.
      If the rim won't run true at these tensions, straighten or replace it.

      """
    expect verdict_of("comeback --most 2") == verdict_of("loose --most 2")
  })
}

test "a wheel that's to be trued is told what to do if its rim won't be" with scenarios {
  name = each("even_but_bent", "slack_and_barely_taut")
  with_tool(() => expect_case(name))
}

test "the even tension goes by the file's own limit and reserve" with scenarios {
  (limit, left, right) = each(
    ("tension_limit 1000", 694, 800),
    ("tension_limit 2000", 1154, 1330),
    ("reserve 400", 1041, 1200),
  )
  with_tool(() => {
    result = run_command("--most 1", input: file_with([limit, even_tensions(36, 400, 460)]))
    expect result.stdout.contains("to:\n  {left} N on the left\n  {right} N on the right\n")
  })
}

test "a wheel isn't replaced if a tension between two steps of 10 N saves it" with scenarios {
  with_tool(() => {
    file = file_with(["tension_limit 1128", "reserve 313", even_tensions(36, 400, 460)])
    verdict = printout_of("", file).verdict()
    expect verdict is :even(_, right) and 1004.0 <= right <= 1005.0
  })
}

test "a sound wheel is left alone, and an overloaded one is replaced" with scenarios {
  with_tool(() => {
    expect verdict_of("sound") == "The wheel is sound. Leave the nipples alone.\n"
    expect verdict_of("passenger --most 1").starts_with("A stronger wheel is needed.")
  })
}

test "a wheel that's too weak, folds or buckles is told so" with scenarios {
  name = each("too_weak_for_its_luggage", "folds_on_a_bump", "buckles_as_measured")
  with_tool(() => expect_case(name))
}

test "--most 1 speaks of one nipple" with scenarios {
  with_tool(() => expect_case("needs_more_than_one", "--most 1"))
}

test "a sound wheel in a named file gets its whole report" with scenarios {
  with_tool(() => {
    write_file("rear.wheel", case_file("sound_with_24_spokes.wheel"))
    expect run_command("rear.wheel")
      == CommandResult { exit_code: 0, stdout: case_file("sound_with_24_spokes.out") }
  })
}

test "a wheel is read from a file or from standard input" with scenarios {
  with_tool(() => {
    result = run_command("sound")
    expect result.exit_code == 0 and result.stdout.starts_with("36 spokes carry 817 N")
    expect run_command("", input: file_with([])) == result
  })
}

test "bad input ends with 2, and says where it is" with scenarios {
  with_tool(() => {
    expect run_command("x")
      == CommandResult { exit_code: 2, stderr: "spokes: \"x\": no such file or folder\n" }
    expect run_command("", input: "\nrider\n")
      == CommandResult { exit_code: 2, stderr: "spokes: line 2: rider takes one number\n" }
    expect run_command("", input: "")
      == CommandResult { exit_code: 2, stderr: "spokes: spokes is missing\n" }
    expect run_command("sound --most 0").exit_code == 2
    expect run_command("--help").stdout.contains("usage")
  })
}

test "a tension that no gauge could read is bad input" with scenarios {
  (before, after, place) = each(
    ("1060 900 1030", "1060 900 1.030", "line 17: tensions: 1.030"),
    ("1070 920 1040", "1070 9.9 1040", "line 19: tensions: 9.9"),
  )
  with_tool(() => {
    expect run_command("", input: sound_file.utf8_lossy().replace(before, after)) == CommandResult {
      exit_code: 2,
      stderr: "spokes: {place} is under 10 N, so write newtons such as 1040, or 0 for a slack spoke\n",
    }
  })
}

test "a reader that goes away ends the tool with 141" with scenarios {
  with_tool(() => {
    process = start_command("sound")
    process.close_output()
    expect process.wait_for_exit(1m) == 141
  })
}
