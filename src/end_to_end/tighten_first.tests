// Runs the command with --tighten-first.
import random
import server/scenarios { run_command }
import ../main { expect_case, printout_of, with_tool }
import ../plain { tensions_after }
import ../printout { Printout, file_of }
import ../response { Wobble }
import ../samples { case_file, case_wheel, measured_wheel }
import ../wheel { Wheel }
import ./drawn { run_drawn }
import ./readings { expect_gauged_list, run_gauged }

// Returns the report's lines in two parts: those of its list, sorted and without their readings,
// and all the others.
fn apart_from_order(report: Str) -> (List<Text>, List<Text>) {
  lines = report.lines().filter(line => not line.contains(" now ")).map(line => "{line}")
  (
    lines.filter(line => line.starts_with("  spoke ")).sorted(),
    lines.map(line => if line.starts_with("  spoke ") { "" } else { "{line}" }),
  )
}

// The order that the option asks for, whether it's safe or not.
fn all_tightening_first(turns: [(Int, Int)]) -> List<(Int, Int)> {
  turns.filter(turn => turn.1 > 0).sorted() + turns.filter(turn => turn.1 < 0).sorted()
}

// Returns the furthest that the plain solver takes a spoke over what it may pull, on the way down
// this list. It's negative if none goes over.
fn worst_on_the_way(wheel: Wheel, turns: [(Int, Int)]) -> F64 {
  var quarters = List.filled(wheel.measurements.size, 0), worst = -F64.infinity()
  for (spoke, turn) in turns {
    quarters[spoke] = turn
    for wobble in Wobble.all {
      for i, tension in tensions_after(wheel, quarters, wobble) else return F64.infinity() {
        measured = wheel.measurements[i]
        worst = max(worst, tension - max(wheel.limits.tension - measured.doubt, measured.tension))
      }
    }
  }

  worst
}

// `reordered` is the report with --tighten-first. The solvers may differ by 1 N.
fn expect_only_reordered(wheel: Wheel, usual: Printout, reordered: Printout) {
  (turns, wanted) = (reordered.turns(), all_tightening_first(usual.turns()))
  warning = "The order that you asked for isn't safe. Do these in order, from the top.\n"
  expect not usual.text.contains(warning)
  above_the_list = if turns == wanted { "" } else { warning }
  expect apart_from_order(reordered.text)
    == apart_from_order(usual.text.replace("\nTurn ", "\n{above_the_list}Turn "))
  expect worst_on_the_way(wheel, turns) <= 1.0
  expect turns == wanted or worst_on_the_way(wheel, wanted) > -1.0
}

// Returns whether the option moved any line.
fn expect_gauged_reordering(seed: u32) -> Bool {
  (usual, visit) = (run_gauged(seed), run_gauged(seed, "--tighten-first"))
  expect_only_reordered(visit.measured, usual.printout, visit.printout)
  if visit.printout.verdict() is not :turn(_) { return false }
  expect_gauged_list(visit)
  visit.printout.turns() != usual.printout.turns()
}

test "--tighten-first lists the lines that say tighten ahead of the rest" with scenarios {
  (name, arguments) = each(
    ("five_lines_of_both_kinds", "--tighten-first"),
    ("five_single_quarters", "--most 5 --tighten-first"),
    ("five_single_quarters", "--tighten-first --most 5"),
    ("read_three_tighten_one_loosen", "--tighten-first"),
    ("read_loosened_but_ends_tighter", "--tighten-first"),
  )
  with_tool(() => expect_case(name, arguments))
}

test "--tighten-first says when its order isn't safe, just above the list" with scenarios {
  name = each("read_loosen_first", "every_caution")
  with_tool(() => expect_case(name, "--tighten-first"))
}

test "--tighten-first changes nothing if there's no list, or it's in that order" with scenarios {
  arguments = each("comeback", "comeback --most 2", "loose", "sound", "passenger")
  with_tool(() => {
    result = run_command("--tighten-first {arguments}")
    expect result.exit_code == 0 and result == run_command(arguments)
  })
}

test "--tighten-first takes no value, and --help mentions it" with scenarios {
  with_tool(() => {
    expect run_command("sound --tighten-first=yes").exit_code == 2
    expect run_command("--help").stdout.contains("--tighten-first")
  })
}

test "with --tighten-first, a line still waits until it's safe" with scenarios {
  set_time_limit(120s)
  (name, spokes) = each(
    ("read_loosen_first", "17 11"),
    ("tight_first_line", "13 14 12"),
    ("tight_third_line", "2 6 32 12 22 31"),
    ("over_the_limit", "8 2 11 18 19"),
    ("stuck_if_tightened_first", "2 14 9 28 22 33 36"),
  )
  (file, wheel) = (case_file("{name}.wheel"), case_wheel(name))
  with_tool(() => {
    reordered = printout_of("--tighten-first", file)
    expect reordered.turns().map(turn => "{turn.0 + 1}").join(" ") == spokes
    expect_only_reordered(wheel, printout_of("", file), reordered)
  })
}

test "--tighten-first only reorders a drawn wheel's list, and does no harm" (seed: u32)
    with scenarios {
  set_time_limit(120s)
  with_tool(() => {
    (wheel, _, usual) = run_drawn(seed)
    expect_only_reordered(wheel, usual, run_drawn(seed, "--tighten-first").2)
  })
}

test "a list that isn't in the order that was asked for always says so" (seed: u32) with scenarios {
  set_time_limit(120s)
  with_tool(() => {
    var rng = random.new(seed)
    loop {
      wheel = measured_wheel(edit rng)
      reordered = printout_of("--tighten-first", file_of(wheel))
      if reordered.turns() == all_tightening_first(reordered.turns()) { continue }

      usual = printout_of("", file_of(wheel))
      expect_only_reordered(wheel, usual, reordered)
      return
    }
  })
}

test "with --tighten-first, a drawn wheel's readings are for the printed order" (seed: u32)
    with scenarios {
  set_time_limit(120s)
  with_tool(() => { _ = expect_gauged_reordering(seed) })
}

test "--tighten-first moves the lines of some drawn wheels in readings" with scenarios {
  set_time_limit(120s)
  seed = each(7, 8, 11, 21, 22, 23)
  with_tool(() => { expect expect_gauged_reordering(u32(seed)) })
}
