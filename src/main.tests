// These tests run the real main on a simulated machine, with fixed cases. Those in end_to_end/ take
// one subject each, and share the `pub` helpers here.
import random
import server/scenarios { CommandResult, run_command, start_command, write_file }
import ./dial { Dial, drawn_dial }
import ./harm {
  expect_harmless_list, expect_harmless_list_after, expect_harmless_tensions, spans_on_the_road,
}
import ./plain { Frame, Span, balanced_tensions, road_forces, tensions_after, wheel_after }
import ./printout { Line, Printout, Verdict, file_in_readings, file_of, without_field }
import ./response { Wobble }
import ./samples {
  case_file, drawn_wheel, even_tensions, file_with, loosened_wheel, measured_wheel, retensioned,
}
import ./wheel { Side, Wheel }

const comeback: [u8] = embed "../wheels/comeback.wheel"
const loose: [u8] = embed "../wheels/loose.wheel"
const passenger: [u8] = embed "../wheels/passenger.wheel"
const sound_file: [u8] = embed "../wheels/sound.wheel"

pub fn with_tool(scene: fn()) {
  sound = file_with([])
  files = [
    ("sound", sound.bytes),
    ("comeback", comeback),
    ("loose", loose),
    ("passenger", passenger),
  ]

  scenarios.run(main, autostart: false, files: files, scene)
}

// Runs the command, and expects an answer.
pub fn printout_of(arguments: Str, input: Str = "") -> Printout {
  result = run_command(arguments, input: input)
  expect result.exit_code == 0 and result.stderr == ""
  Printout(result.stdout)
}

// Returns what follows the table and its summary.
fn verdict_of(arguments: Str) -> Text {
  printout_of(arguments).text.split_text("\n\n").list()[3..].join("\n\n")
}

// Runs a wheel from test/cases, and expects the report that's beside it. The one with
// --tighten-first has its own file.
pub fn expect_case(name: Str, options: Str = "") {
  suffix = if options.contains("--tighten-first") { "tighten_first.out" } else { "out" }
  expect run_command(options, input: case_file("{name}.wheel"))
    == CommandResult { exit_code: 0, stdout: case_file("{name}.{suffix}") }
}

test "a wheel that keeps coming back gets a short list" with scenarios {
  with_tool(() => {
    expect verdict_of("comeback") == """
      Turn 3 nipples:
        spoke 8   left   tighten  3 quarter turns  from 380 N to 727 N
        spoke 22  left   tighten  6 quarter turns  from 300 N to 896 N
        spoke 31  right  loosen   3 quarter turns  from 1320 N to 1041 N

      Every spoke will then stay between 178 N and 1387 N under all loads.
      The rim will be 0.27 mm out of true, and 0.50 mm is allowed.

      """
  })
}

test "a list is printed in the order of work" with scenarios {
  name = each(
    "tight_first_line",
    "tight_third_line",
    "loosening_tightens_others",
    "over_the_limit",
    "over_the_limit_and_slack",
    "already_safe",
    "five_lines_of_both_kinds",
  )
  with_tool(() => expect_case(name))
}

test "the figures after a list allow for a bend that grows, if there is one" with scenarios {
  name = each("no_wobble", "bent_by_loose_nipples", "bent_and_slack")
  with_tool(() => expect_case(name))
}

test "a wheel in readings is told what to read after each line" with scenarios {
  name = each(
    "read_loosen_first",
    "read_tighten_two",
    "read_tight_by_its_doubt",
    "read_on_a_falling_chart",
  )
  with_tool(() => expect_case(name))
}

test "a list has up to 8 lines, and a longer one that's asked for is printed whole" with scenarios {
  set_time_limit(120s)
  file = case_file("small_and_stiff.wheel")
  with_tool(() => {
    expect run_command("", input: file).stdout.contains("No list of up to 8 nipples")
    verdict = printout_of("--most 9", file).verdict()
    expect verdict is :turn(lines) and lines.size == 9
    expect verdict == checked_verdict(wheel_file.parse(file), 9)
  })
}

test "a soft rim that one nipple mends gets that list" with scenarios {
  with_tool(() => expect_case("soft_with_one_tight_spoke"))
}

test "a wheel that no short list mends is to be tensioned again" with scenarios {
  with_tool(() => {
    expect verdict_of("loose --most 2") == """
      No list of up to 2 nipples was found to mend this wheel, but it's strong
      enough. True it, and bring every spoke to:
        877 N on the left
        1010 N on the right

      Every spoke will then stay between 319 N and 1132 N under all loads.
      If the rim won't run true at these tensions, straighten or replace it.

      """
    expect verdict_of("comeback --most 2") == verdict_of("loose --most 2")
  })
}

test "a wheel that's to be trued is told what to do if its rim won't be" with scenarios {
  name = each("even_but_bent", "slack_and_barely_taut")
  with_tool(() => expect_case(name))
}

test "even tensions come with their readings, and a warning if those are too coarse"
    with scenarios {
  name = each("read_loose_all_over", "read_too_coarsely")
  with_tool(() => expect_case(name))
}

test "a gauge is too coarse if a wheel at the targets' readings isn't sound" with scenarios {
  name = each("read_at_its_targets", "read_loose_with_just_enough_room")
  with_tool(() => expect_case(name))
}

test "the even tension goes by the file's own limit and reserve" with scenarios {
  (limit, left, right) = each(
    ("tension_limit 1000", 694, 800),
    ("tension_limit 2000", 1154, 1330),
    ("reserve 400", 1041, 1200),
  )
  with_tool(() => {
    result = run_command("--most 1", input: file_with([limit, even_tensions(36, 400, 460)]))
    expect result.stdout.contains("to:\n  {left} N on the left\n  {right} N on the right\n")
  })
}

test "a wheel isn't replaced if a tension between two steps of 10 N saves it" with scenarios {
  with_tool(() => {
    file = file_with(["tension_limit 1128", "reserve 313", even_tensions(36, 400, 460)])
    verdict = printout_of("", file).verdict()
    expect verdict is :even(_, right) and 1004.0 <= right <= 1005.0
  })
}

test "a sound wheel is left alone, and an overloaded one is replaced" with scenarios {
  with_tool(() => {
    expect verdict_of("sound") == "The wheel is sound. Leave the nipples alone.\n"
    expect verdict_of("passenger --most 1").starts_with("A stronger wheel is needed.")
  })
}

test "a wheel that's too weak, folds or buckles is told so" with scenarios {
  name = each("too_weak_for_its_luggage", "folds_on_a_bump", "buckles_as_measured")
  with_tool(() => expect_case(name))
}

test "--most 1 speaks of one nipple" with scenarios {
  with_tool(() => expect_case("needs_more_than_one", "--most 1"))
}

test "a target or a line that's off the chart has no reading" with scenarios {
  (name, options) = each(("target_off_the_chart", "--most 2"), ("list_off_the_chart", ""))
  with_tool(() => expect_case(name, options))
}

test "a sound wheel in a named file gets its whole report" with scenarios {
  with_tool(() => {
    write_file("rear.wheel", case_file("sound_with_24_spokes.wheel"))
    expect run_command("rear.wheel")
      == CommandResult { exit_code: 0, stdout: case_file("sound_with_24_spokes.out") }
  })
}

test "a wheel is read from a file or from standard input" with scenarios {
  with_tool(() => {
    result = run_command("sound")
    expect result.exit_code == 0 and result.stdout.starts_with("36 spokes carry 817 N")
    expect run_command("", input: file_with([])) == result
  })
}

test "bad input ends with 2, and says where it is" with scenarios {
  with_tool(() => {
    expect run_command("x")
      == CommandResult { exit_code: 2, stderr: "spokes: \"x\": no such file or folder\n" }
    expect run_command("", input: "\nrider\n")
      == CommandResult { exit_code: 2, stderr: "spokes: line 2: rider takes one number\n" }
    expect run_command("", input: "")
      == CommandResult { exit_code: 2, stderr: "spokes: spokes is missing\n" }
    expect run_command("sound --most 0").exit_code == 2
    expect run_command("--help").stdout.contains("usage")
  })
}

test "a tension that no gauge could read is bad input" with scenarios {
  (before, after, place) = each(
    ("1060 900 1030", "1060 900 1.030", "line 17: tensions: 1.030"),
    ("1070 920 1040", "1070 9.9 1040", "line 19: tensions: 9.9"),
  )
  with_tool(() => {
    expect run_command("", input: sound_file.utf8_lossy().replace(before, after)) == CommandResult {
      exit_code: 2,
      stderr: "spokes: {place} is under 10 N, so write newtons such as 1040, or 0 for a slack spoke\n",
    }
  })
}

test "a reading that's off the chart, or a chart that's short, is bad input" with scenarios {
  (name, message) = each(
    ("off_the_chart", "line 16: readings: spoke 6 reads 9.5, which is off the chart"),
    (
      "chart_in_kilograms",
      "line 13: gauge ends at 173 N, and has to reach the tension_limit of 1400 N",
    ),
  )
  with_tool(() => {
    expect run_command("", input: case_file("{name}.wheel"))
      == CommandResult { exit_code: 2, stderr: "spokes: {message}\n" }
  })
}

test "a reader that goes away ends the tool with 141" with scenarios {
  with_tool(() => {
    process = start_command("sound")
    process.close_output()
    expect process.wait_for_exit(1m) == 141
  })
}

// Draws a wheel and the longest list to ask for, and runs the command on them.
pub fn run_drawn(seed: u32, options: Str = "") -> (Wheel, Int, Printout) {
  var rng = random.new(seed)
  (wheel, most) = (measured_wheel(edit rng), rng.between(1, 8))
  (wheel, most, printout_of("--most {most} {options}", file_of(wheel)))
}

fn side_of(wheel: Wheel, spoke: Int) -> Side { Side.all[(Int(wheel.build.first_side) + spoke) % 2] }

fn tensions_by_side(wheel: Wheel, left: F64, right: F64) -> List<F64> {
  List.filled_by(wheel.readings.size, i => if side_of(wheel, i) is :left { left } else { right })
}

// Returns what the report should say of the advice that has passed the checks.
fn checked_verdict(wheel: Wheel, most: Int) -> Verdict {
  match advice.advise(wheel, most) {
    :leave_alone => :sound
    :adjust(plan) => :turn(plan.adjustments.map(adjustment => Line {
      spoke: adjustment.spoke,
      side: side_of(wheel, adjustment.spoke),
      quarters: adjustment.quarters,
      before: wheel.tensions()[adjustment.spoke].round(),
      after: plan.after.wheel.tensions()[adjustment.spoke].round(),
    }))
    :retension(even) => {
      left = if side_of(wheel, 0) is :left { 0 } else { 1 }
      :even(left: even.wheel.tensions()[left], right: even.wheel.tensions()[1 - left])
    }
    :stronger_wheel => :stronger
  }
}

fn expect_checked_verdict(seed: u32) -> Verdict {
  (wheel, most, printout) = run_drawn(seed)
  verdict = printout.verdict()
  expect verdict == checked_verdict(wheel_file.parse(file_of(wheel)), most)

  // No reading shows that a rim is straight, and only even tensions take that for granted.
  expect printout.doubts_the_rim() == (verdict is :even(_, _))
  verdict
}

test "what's printed for a drawn wheel is the advice that was checked" (seed: u32) with scenarios {
  set_time_limit(120s)
  with_tool(() => { _ = expect_checked_verdict(seed) })
}

test "the drawn wheels get every verdict, and every kind of line" with scenarios {
  set_time_limit(120s)
  with_tool(() => {
    verdicts = List.filled_by(40, seed => expect_checked_verdict(u32(seed)))
    expect verdicts.has(:sound) and verdicts.has(:stronger)
    expect verdicts.any(verdict => verdict is :even(left, right) and left > right)
    expect verdicts.any(verdict => verdict is :even(left, right) and left < right)

    lists = verdicts.filter_map(verdict => if verdict is :turn(lines) { lines } else { none })
    expect lists.any(lines => not lines.map(line => line.spoke).is_sorted())
    expect lists.any(lines => lines.size >= 5)
    quarters = lists.flat_map(lines => lines.map(line => line.quarters))
    expect quarters.has(1) and quarters.has(-1) and quarters.any(turn => turn > 4)
  })
}

// The solvers may differ by 1 N, and the report rounds to whole newtons.
const printed_tolerance = 1.5

// They may differ by 0.01 mm, and it rounds to that too.
const printed_runout_tolerance = 0.015

fn expect_printed_span(printout: Printout, span: Span) {
  expect printout.span().low.is_near(span.low, printed_tolerance)
  expect printout.span().high.is_near(span.high, printed_tolerance)
}

test "a mechanic who does what's printed gets the sound wheel that it promises" (seed: u32)
    with scenarios {
  set_time_limit(120s)
  with_tool(() => {
    (wheel, most, printout) = run_drawn(seed)
    match printout.verdict() {
      :sound => _ = expect_harmless_list(wheel, [])
      :turn(lines) => {
        expect 1 <= lines.size <= most
        bump = expect_harmless_list(wheel, printout.turns(), :fixed)
        bend = expect_harmless_list(wheel, printout.turns(), :elastic)
        for line in lines {
          expect line.after.is_near(bend.readings[line.spoke].tension, printed_tolerance)
        }

        (low, high) = (min(bump.span.low, bend.span.low), max(bump.span.high, bend.span.high))
        expect_printed_span(printout, Span { low, high })
        runout = max(bump.runout, bend.runout)
        expect printout.number_after("rim will be").is_near(runout, printed_runout_tolerance)
      }
      :even(left, right) => {
        tensions = tensions_by_side(wheel, left, right)
        expect tensions == balanced_tensions(wheel.build, max(left, right))
        expect_printed_span(printout, expect_harmless_tensions(wheel, tensions))
      }
      :stronger => {}
    }
  })
}

// The plain solver follows the list from the wheel as it was built, so it needs no rule for growth.
test "a wheel whose nipples worked loose ends up as its list says" (seed: u32) with scenarios {
  set_time_limit(120s)
  with_tool(() => {
    var rng = random.new(seed)
    loop {
      (built, earlier) = loosened_wheel(edit rng)
      measured = wheel_after(built, earlier) else panic("it stands")
      result = run_command("", input: file_of(measured))
      expect (result.exit_code == 2) == measured.tensions().any(tension => tension < 10.0)
      if result.exit_code == 2 { continue }

      printout = Printout(result.stdout)
      :turn(lines) = printout.verdict() else continue
      outcome = expect_harmless_list_after(built, earlier, printout.turns())
      for line in lines {
        expect line.after.is_near(outcome.readings[line.spoke].tension, printed_tolerance)
      }

      promised = printout.span()
      expect outcome.span.low >= promised.low - printed_tolerance
      expect outcome.span.high <= promised.high + printed_tolerance
      expect outcome.runout <= printout.number_after("rim will be") + printed_runout_tolerance
      return
    }
  })
}

test "the printed table is the plain solver's" (seed: u32) with scenarios {
  set_time_limit(120s)
  with_tool(() => {
    (wheel, _, printout) = run_drawn(seed)
    tensions = wheel.tensions()
    frame = Frame.of(wheel.build, tensions)
    turns = road_forces(wheel.burden).map(force => {
      frame.rolled(tensions, force, 360.round_up(tensions.size)) else panic("it folds")
    })

    rows = printout.rows()
    expect rows.size == tensions.size
    for i, row in rows {
      low = turns.map(spans => spans[i].low).min() else panic("there are loads")
      high = turns.map(spans => spans[i].high).max() else panic("there are loads")
      expect row.side == side_of(wheel, i) and row.rest == tensions[i].round()
      expect row.low.is_near(low, printed_tolerance) and row.high.is_near(high, printed_tolerance)

      // A swing has the error of both its ends.
      expect row.rolling.is_near(turns[0][i].high - turns[0][i].low, printed_tolerance + 1.0)
    }
  })
}

// `measured` is all that the gauge tells of the `real` wheel.
pub data Visit { real: Wheel, measured: Wheel, dial: Dial, printout: Printout }

// Draws a wheel and a gauge, and runs the command on the readings.
pub fn run_gauged(seed: u32, options: Str = "") -> Visit {
  var rng = random.new(seed)
  dial = drawn_dial(edit rng)
  real = retensioned(measured_wheel(edit rng), (_, tension) => {
    if dial.reading(tension) is none { 0.0 } else { tension }
  })

  var measured = copy real
  for edit spoke in measured.readings { (spoke.tension, spoke.doubt) = dial.measure(spoke.tension) }

  printout = printout_of(options, file_in_readings(real, dial, real.tensions()))
  Visit { real, measured, dial, printout }
}

// The solvers may differ by 1 N, so either end may have the reading of a tension that far off.
fn expect_check(dial: Dial, check: (F64, F64)?, low: F64, high: F64) {
  expect [-1.0, 0.0, 1.0].any(low_error => [-1.0, 0.0, 1.0].any(high_error => {
    (some(one), some(other)) =
      (dial.reading(low + low_error), dial.reading(high + high_error)) else return check is none
    check == (min(one, other), max(one, other))
  }))
}

pub fn expect_gauged_list(visit: Visit) {
  (wheel, turns) = (visit.measured, visit.printout.turns())
  [bump, bend] = Wobble.all.map(wobble => expect_harmless_list(wheel, turns, wobble).span)
    else panic("there are two kinds")
  expect_printed_span(visit.printout, Span {
    low: min(bump.low, bend.low),
    high: max(bump.high, bend.high),
  })

  checks = visit.printout.checks()
  var quarters = List.filled(wheel.readings.size, 0)
  for at, (spoke, turn) in turns {
    quarters[spoke] = turn
    reached = Wobble.all.map(
      wobble => (tensions_after(wheel, quarters, wobble) else panic("it stands"))[spoke]
    )
    doubt = wheel.readings[spoke].doubt
    (low, high) = (min(reached[0], reached[1]) - doubt, max(reached[0], reached[1]) + doubt)
    expect_check(visit.dial, checks[at], low, high)
  }
}

fn expect_gauged_targets(visit: Visit, left: F64, right: F64) {
  (wheel, dial, printout) = (visit.real, visit.dial, visit.printout)
  tensions = tensions_by_side(wheel, left, right)
  expect_printed_span(printout, expect_harmless_tensions(wheel, tensions))

  var room = F64.infinity()
  for i, span in spans_on_the_road(wheel, tensions) {
    expect printout.target_reading(side_of(wheel, i)) == dial.reading(tensions[i])
    for set in dial.newtons_near(dial.reading(tensions[i]) else continue) {
      (low, high) = (span.low + set - tensions[i], span.high + set - tensions[i])
      room = min(room, min(low - wheel.limits.reserve, wheel.limits.tension - high))
    }
  }

  if not is_sound_at_targets(wheel, dial, tensions) {
    expect printout.text.contains("too coarse")
    return
  }

  expect if printout.text.contains("too coarse") { room < 1.0 } else { room > -1.0 }
}

// Sets a true wheel to the readings of these tensions, and runs the command again. A target that's
// off the chart can't be tried, so it passes.
fn is_sound_at_targets(wheel: Wheel, dial: Dial, tensions: [F64]) -> Bool {
  if tensions.any(tension => dial.reading(tension) is none) { return true }

  file = without_field(without_field(file_in_readings(wheel, dial, tensions), "wobble"), "hop")
  printout_of("--most 1", file).verdict() is :sound
}

fn expect_gauged_advice(visit: Visit) {
  match visit.printout.verdict() {
    :sound => _ = expect_harmless_list(visit.measured, [])
    :turn(_) => expect_gauged_list(visit)
    :even(left, right) => expect_gauged_targets(visit, left, right)
    :stronger => expect advice.advise(retensioned(visit.real, (_, _) => 0.0), 1) is :stronger_wheel
  }
}

test "the advice for a wheel in readings holds with each spoke off by its doubt" (seed: u32)
    with scenarios {
  set_time_limit(120s)
  with_tool(() => expect_gauged_advice(run_gauged(seed)))
}

// Runs the command on a slack wheel in readings. Returns the even tensions, if it gets those with
// no warning.
fn unwarned_targets(wheel: Wheel, dial: Dial) -> List<F64>? {
  printout = printout_of("--most 1", file_in_readings(wheel, dial, wheel.tensions()))
  :even(left, right) = printout.verdict() else return none
  if printout.text.contains("too coarse") { none } else { tensions_by_side(wheel, left, right) }
}

// The load closes in on the heaviest that gets no warning, which is where one may be missing.
test "a true wheel at its targets' readings is called sound, unless it was warned" (seed: u32)
    with scenarios {
  set_time_limit(120s)
  with_tool(() => {
    var rng = random.new(seed)
    dial = drawn_dial(edit rng)
    var wheel = drawn_wheel(edit rng, :ordinary), light = 0.0, heavy = 4000.0
    for _ in 0..14 {
      wheel.burden.weight = (light + heavy) / 2.0
      some(tensions) = unwarned_targets(wheel, dial) else {
        heavy = wheel.burden.weight
        continue
      }

      expect is_sound_at_targets(wheel, dial, tensions)
      light = wheel.burden.weight
    }
  })
}

test "drawn gauges get every kind of answer, and their lists suit the real wheels" with scenarios {
  set_time_limit(120s)
  (seed, words) = each(
    (1, "is sound"),
    (3, "should now read"),
    (6, "should now read"),
    (8, "may now be off the chart"),
    (0, "on the left, reading"),
    (232, "too coarse"),
    (68, "A stronger wheel"),
  )
  with_tool(() => {
    visit = run_gauged(u32(seed))
    expect visit.printout.text.contains(words)
    expect_gauged_advice(visit)
    if visit.printout.verdict() is :turn(_) {
      _ = expect_harmless_list(visit.real, visit.printout.turns())
    }
  })
}
