// Runs the command on drawn wheels, and compares what it prints with the advice that was checked,
// and with what the plain solver finds.
import random
import server/scenarios { run_command }
import ../advice
import ../harm { expect_harmless_list, expect_harmless_list_after, expect_harmless_tensions }
import ../main { printout_of, with_tool }
import ../plain { Frame, Span, balanced_tensions, road_forces, wheel_after }
import ../printout { Line, Printout, Verdict, file_of }
import ../samples { case_file, loosened_wheel, measured_wheel }
import ../wheel { Side, Wheel }
import ../wheel_file

// Draws a wheel and the longest list to ask for, and runs the command on them.
pub fn run_drawn(seed: u32, options: Str = "") -> (Wheel, Int, Printout) {
  var rng = random.new(seed)
  (wheel, most) = (measured_wheel(edit rng), rng.between(1, 8))
  (wheel, most, printout_of("--most {most} {options}", file_of(wheel)))
}

pub fn side_of(wheel: Wheel, spoke: Int) -> Side {
  Side.all[(Int(wheel.build.first_side) + spoke) % 2]
}

pub fn tensions_by_side(wheel: Wheel, left: F64, right: F64) -> List<F64> {
  List.filled_by(wheel.measurements.size, i => if side_of(wheel, i) is :left {
    left
  } else {
    right
  })
}

// Returns what the report should say of the advice that has passed the checks.
fn checked_verdict(wheel: Wheel, most: Int) -> Verdict {
  match advice.advise(wheel, most) {
    :leave_alone => :sound
    :adjust(plan) => :turn(plan.adjustments.map(adjustment => Line {
      spoke: adjustment.spoke,
      side: side_of(wheel, adjustment.spoke),
      quarters: adjustment.quarters,
      before: wheel.tensions()[adjustment.spoke].round(),
      after: plan.after.wheel.tensions()[adjustment.spoke].round(),
    }))
    :retension(even) => {
      left = if side_of(wheel, 0) is :left { 0 } else { 1 }
      :even(left: even.wheel.tensions()[left], right: even.wheel.tensions()[1 - left])
    }
    :stronger_wheel => :stronger
  }
}

fn expect_checked_verdict(seed: u32) -> Verdict {
  (wheel, most, printout) = run_drawn(seed)
  verdict = printout.verdict()
  expect verdict == checked_verdict(wheel_file.parse(file_of(wheel)), most)

  // No measurement shows that a rim is straight, and only even tensions take that for granted.
  expect printout.doubts_the_rim() == (verdict is :even(_, _))
  verdict
}

test "what's printed for a drawn wheel is the advice that was checked" (seed: u32) with scenarios {
  set_time_limit(120s)
  with_tool(() => { _ = expect_checked_verdict(seed) })
}

test "the drawn wheels get every verdict, and every kind of line" with scenarios {
  set_time_limit(120s)
  with_tool(() => {
    verdicts = List.filled_by(40, seed => expect_checked_verdict(u32(seed)))
    expect verdicts.has(:sound) and verdicts.has(:stronger)
    expect verdicts.any(verdict => verdict is :even(left, right) and left > right)
    expect verdicts.any(verdict => verdict is :even(left, right) and left < right)

    lists = verdicts.filter_map(verdict => if verdict is :turn(lines) { lines } else { none })
    expect lists.any(lines => not lines.map(line => line.spoke).is_sorted())
    expect lists.any(lines => lines.size >= 5)
    quarters = lists.flat_map(lines => lines.map(line => line.quarters))
    expect quarters.has(1) and quarters.has(-1) and quarters.any(turn => turn > 4)
  })
}

// A drawn wheel is asked for 8 lines at most, so this one is fixed.
test "a list has up to 8 lines, and a longer one that's asked for is printed whole" with scenarios {
  set_time_limit(120s)
  file = case_file("small_and_stiff.wheel")
  with_tool(() => {
    expect run_command("", input: file).stdout.contains("No list of up to 8 nipples")
    verdict = printout_of("--most 9", file).verdict()
    expect verdict is :turn(lines) and lines.size == 9
    expect verdict == checked_verdict(wheel_file.parse(file), 9)
  })
}

// The solvers may differ by 1 N, and the report rounds to whole newtons.
const printed_tolerance = 1.5

// They may differ by 0.01 mm, and it rounds to that too.
const printed_runout_tolerance = 0.015

pub fn expect_printed_span(printout: Printout, span: Span) {
  expect printout.span().low.is_near(span.low, printed_tolerance)
  expect printout.span().high.is_near(span.high, printed_tolerance)
}

test "a mechanic who does what's printed gets the sound wheel that it promises" (seed: u32)
    with scenarios {
  set_time_limit(120s)
  with_tool(() => {
    (wheel, most, printout) = run_drawn(seed)
    match printout.verdict() {
      :sound => _ = expect_harmless_list(wheel, [])
      :turn(lines) => {
        expect 1 <= lines.size <= most
        bump = expect_harmless_list(wheel, printout.turns(), :fixed)
        bend = expect_harmless_list(wheel, printout.turns(), :elastic)
        for line in lines {
          expect line.after.is_near(bend.measurements[line.spoke].tension, printed_tolerance)
        }

        (low, high) = (min(bump.span.low, bend.span.low), max(bump.span.high, bend.span.high))
        expect_printed_span(printout, Span { low, high })
        runout = max(bump.runout, bend.runout)
        expect printout.number_after("rim will be").is_near(runout, printed_runout_tolerance)
      }
      :even(left, right) => {
        tensions = tensions_by_side(wheel, left, right)
        expect tensions == balanced_tensions(wheel.build, max(left, right))
        expect_printed_span(printout, expect_harmless_tensions(wheel, tensions))
      }
      :stronger => {}
    }
  })
}

// The plain solver follows the list from the wheel as it was built, so it needs no rule for growth.
test "a wheel whose nipples worked loose ends up as its list says" (seed: u32) with scenarios {
  set_time_limit(120s)
  with_tool(() => {
    var rng = random.new(seed)
    loop {
      (built, earlier) = loosened_wheel(edit rng)
      measured = wheel_after(built, earlier) else panic("it stands")
      result = run_command("", input: file_of(measured))
      expect (result.exit_code == 2) == measured.tensions().any(tension => tension < 10.0)
      if result.exit_code == 2 { continue }

      printout = Printout(result.stdout)
      :turn(lines) = printout.verdict() else continue
      outcome = expect_harmless_list_after(built, earlier, printout.turns())
      for line in lines {
        expect line.after.is_near(outcome.measurements[line.spoke].tension, printed_tolerance)
      }

      promised = printout.span()
      expect outcome.span.low >= promised.low - printed_tolerance
      expect outcome.span.high <= promised.high + printed_tolerance
      expect outcome.runout <= printout.number_after("rim will be") + printed_runout_tolerance
      return
    }
  })
}

test "the printed table is the plain solver's" (seed: u32) with scenarios {
  set_time_limit(120s)
  with_tool(() => {
    (wheel, _, printout) = run_drawn(seed)
    tensions = wheel.tensions()
    frame = Frame.of(wheel.build, tensions)
    turns = road_forces(wheel.burden).map(force => {
      frame.rolled(tensions, force, 360.round_up(tensions.size)) else panic("it folds")
    })

    rows = printout.rows()
    expect rows.size == tensions.size
    for i, row in rows {
      low = turns.map(spans => spans[i].low).min() else panic("there are loads")
      high = turns.map(spans => spans[i].high).max() else panic("there are loads")
      expect row.side == side_of(wheel, i) and row.rest == tensions[i].round()
      expect row.low.is_near(low, printed_tolerance) and row.high.is_near(high, printed_tolerance)

      // A swing has the error of both its ends.
      expect row.rolling.is_near(turns[0][i].high - turns[0][i].low, printed_tolerance + 1.0)
    }
  })
}
