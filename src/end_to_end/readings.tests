// Runs the command on wheels that are given in a gauge's readings.
import random
import server/scenarios { CommandResult, run_command }
import ../advice
import ../dial { Dial, drawn_dial }
import ../harm { expect_harmless_list, expect_harmless_tensions, spans_on_the_road }
import ../main { expect_case, printout_of, with_tool }
import ../plain { Span, tensions_after }
import ../printout { Printout, file_in_readings, without_field }
import ../response { Wobble }
import ../samples { case_file, drawn_wheel, measured_wheel, retensioned }
import ../wheel { Wheel }
import ./drawn { expect_printed_span, side_of, tensions_by_side }

test "a wheel in readings is told what to read after each line" with scenarios {
  name = each(
    "read_loosen_first",
    "read_tighten_two",
    "read_tight_by_its_doubt",
    "read_on_a_falling_chart",
  )
  with_tool(() => expect_case(name))
}

test "even tensions come with their readings, and a warning if those are too coarse"
    with scenarios {
  name = each("read_loose_all_over", "read_too_coarsely")
  with_tool(() => expect_case(name))
}

test "a gauge is too coarse if a wheel at the targets' readings isn't sound" with scenarios {
  name = each("read_at_its_targets", "read_loose_with_just_enough_room")
  with_tool(() => expect_case(name))
}

test "a target or a line that's off the chart has no reading" with scenarios {
  (name, options) = each(("target_off_the_chart", "--most 2"), ("list_off_the_chart", ""))
  with_tool(() => expect_case(name, options))
}

test "a reading that's off the chart, or a chart that's short, is bad input" with scenarios {
  (name, message) = each(
    ("off_the_chart", "line 16: readings: spoke 6 reads 9.5, which is off the chart"),
    (
      "chart_in_kilograms",
      "line 13: gauge ends at 173 N, and has to reach the tension_limit of 1400 N",
    ),
  )
  with_tool(() => {
    expect run_command("", input: case_file("{name}.wheel"))
      == CommandResult { exit_code: 2, stderr: "spokes: {message}\n" }
  })
}

// `measured` is all that the gauge tells of the `real` wheel.
pub data Visit { real: Wheel, measured: Wheel, dial: Dial, printout: Printout }

// Draws a wheel and a gauge, and runs the command on the readings.
pub fn run_gauged(seed: u32, options: Str = "") -> Visit {
  var rng = random.new(seed)
  dial = drawn_dial(edit rng)
  real = retensioned(measured_wheel(edit rng), (_, tension) => {
    if dial.reading(tension) is none { 0.0 } else { tension }
  })

  var measured = copy real
  for edit spoke in measured.measurements {
    (spoke.tension, spoke.doubt) = dial.measure(spoke.tension)
  }

  printout = printout_of(options, file_in_readings(real, dial, real.tensions()))
  Visit { real, measured, dial, printout }
}

// The solvers may differ by 1 N, so either end may have the reading of a tension that far off.
fn expect_check(dial: Dial, check: (F64, F64)?, low: F64, high: F64) {
  expect [-1.0, 0.0, 1.0].any(low_error => [-1.0, 0.0, 1.0].any(high_error => {
    (some(one), some(other)) =
      (dial.reading(low + low_error), dial.reading(high + high_error)) else return check is none
    check == (min(one, other), max(one, other))
  }))
}

pub fn expect_gauged_list(visit: Visit) {
  (wheel, turns) = (visit.measured, visit.printout.turns())
  [bump, bend] = Wobble.all.map(wobble => expect_harmless_list(wheel, turns, wobble).span)
    else panic("there are two kinds")
  expect_printed_span(visit.printout, Span {
    low: min(bump.low, bend.low),
    high: max(bump.high, bend.high),
  })

  checks = visit.printout.checks()
  var quarters = List.filled(wheel.measurements.size, 0)
  for at, (spoke, turn) in turns {
    quarters[spoke] = turn
    reached = Wobble.all.map(
      wobble => (tensions_after(wheel, quarters, wobble) else panic("it stands"))[spoke]
    )
    doubt = wheel.measurements[spoke].doubt
    (low, high) = (min(reached[0], reached[1]) - doubt, max(reached[0], reached[1]) + doubt)
    expect_check(visit.dial, checks[at], low, high)
  }
}

fn expect_gauged_targets(visit: Visit, left: F64, right: F64) {
  (wheel, dial, printout) = (visit.real, visit.dial, visit.printout)
  tensions = tensions_by_side(wheel, left, right)
  expect_printed_span(printout, expect_harmless_tensions(wheel, tensions))

  var room = F64.infinity()
  for i, span in spans_on_the_road(wheel, tensions) {
    expect printout.target_reading(side_of(wheel, i)) == dial.reading(tensions[i])
    for set in dial.newtons_near(dial.reading(tensions[i]) else continue) {
      (low, high) = (span.low + set - tensions[i], span.high + set - tensions[i])
      room = min(room, min(low - wheel.limits.reserve, wheel.limits.tension - high))
    }
  }

  if not is_sound_at_targets(wheel, dial, tensions) {
    expect printout.text.contains("too coarse")
    return
  }

  expect if printout.text.contains("too coarse") { room < 1.0 } else { room > -1.0 }
}

// Sets a true wheel to the readings of these tensions, and runs the command again. A target that's
// off the chart can't be tried, so it passes.
fn is_sound_at_targets(wheel: Wheel, dial: Dial, tensions: [F64]) -> Bool {
  if tensions.any(tension => dial.reading(tension) is none) { return true }

  file = without_field(without_field(file_in_readings(wheel, dial, tensions), "wobble"), "hop")
  printout_of("--most 1", file).verdict() is :sound
}

fn expect_gauged_advice(visit: Visit) {
  match visit.printout.verdict() {
    :sound => _ = expect_harmless_list(visit.measured, [])
    :turn(_) => expect_gauged_list(visit)
    :even(left, right) => expect_gauged_targets(visit, left, right)
    :stronger => expect advice.advise(retensioned(visit.real, (_, _) => 0.0), 1) is :stronger_wheel
  }
}

test "the advice for a wheel in readings holds with each spoke off by its doubt" (seed: u32)
    with scenarios {
  set_time_limit(120s)
  with_tool(() => expect_gauged_advice(run_gauged(seed)))
}

// Runs the command on a slack wheel in readings. Returns the even tensions, if it gets those with
// no warning.
fn unwarned_targets(wheel: Wheel, dial: Dial) -> List<F64>? {
  printout = printout_of("--most 1", file_in_readings(wheel, dial, wheel.tensions()))
  :even(left, right) = printout.verdict() else return none
  if printout.text.contains("too coarse") { none } else { tensions_by_side(wheel, left, right) }
}

// The load closes in on the heaviest that gets no warning, which is where one may be missing.
test "a true wheel at its targets' readings is called sound, unless it was warned" (seed: u32)
    with scenarios {
  set_time_limit(120s)
  with_tool(() => {
    var rng = random.new(seed)
    dial = drawn_dial(edit rng)
    var wheel = drawn_wheel(edit rng, :ordinary), light = 0.0, heavy = 4000.0
    for _ in 0..14 {
      wheel.burden.weight = (light + heavy) / 2.0
      some(tensions) = unwarned_targets(wheel, dial) else {
        heavy = wheel.burden.weight
        continue
      }

      expect is_sound_at_targets(wheel, dial, tensions)
      light = wheel.burden.weight
    }
  })
}

test "drawn gauges get every kind of answer, and their lists suit the real wheels" with scenarios {
  set_time_limit(120s)
  (seed, words) = each(
    (1, "is sound"),
    (3, "should now read"),
    (6, "should now read"),
    (8, "may now be off the chart"),
    (0, "on the left, reading"),
    (232, "too coarse"),
    (68, "A stronger wheel"),
  )
  with_tool(() => {
    visit = run_gauged(u32(seed))
    expect visit.printout.text.contains(words)
    expect_gauged_advice(visit)
    if visit.printout.verdict() is :turn(_) {
      _ = expect_harmless_list(visit.real, visit.printout.turns())
    }
  })
}
