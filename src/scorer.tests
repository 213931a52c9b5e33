import ./samples { doubted, retensioned, scorer_of, wheel_of, wheel_with }
import ./survey { Survey }

fn measured_score(wheel: Wheel) -> Score {
  scorer = scorer_of(wheel)
  scorer.score_after(scorer.measured, 0, 0)
}

test "a tension is outside its window by as much as the survey takes it past a limit" {
  wheel = retensioned(wheel_with([]), (i, tension) => match i {
    9 => 570.0
    28 => 1350.0
    else => tension
  })

  spokes = (try Survey.of(wheel)).spokes
  expected = (50.0 - spokes[9].overall.low).hypot(spokes[28].overall.high - 1400.0)
  expect F64(measured_score(wheel).excess).sqrt().is_near(expected, 0.01)
}

test "a tension's window is narrower by its doubt, at both ends" {
  wheel =
    retensioned(wheel_with([]), (i, tension) => if i == 0 { each(570.0, 1350.0) } else { tension })
  outside = F64(measured_score(wheel).excess).sqrt()
  expect F64(measured_score(doubted(wheel, 0, 30.0)).excess).sqrt().is_near(outside + 30.0, 0.01)
}

test "wobble and hop only count beyond what's allowed" {
  name = each("wobble", "hop")
  expect measured_score(wheel_with(["{name}{" 0".repeat(35)} -0.5"])).excess == 0.0
  expect measured_score(wheel_with(["{name}{" 0".repeat(35)} -0.6"])).excess == 2500.0
}

test "a window leaves room for growth at the end that it's toward" {
  wheel = wheel_with(["wobble{" 0".repeat(35)} -0.4"])
  (shift, excess) = each((-0.2, 2500.0), (0.2, 0.0))
  flat = List.filled(36, 0.0)
  growth = Effect { tensions: flat, wobbles: flat[1..] + [shift], hops: flat }
  scorer = scorer_of(wheel, 0.0, growth)
  expect F64(scorer.score_after(scorer.measured, 0, 0).excess).is_near(excess, 0.01)
}

test "an even, true wheel scores nothing, and a turn scores the same before it's made as after" {
  scorer = scorer_of(wheel_of(:folding))
  expect scorer.score_after(scorer.measured, 0, 0) == Score { excess: 0.0, unevenness: 0.0 }

  var figures = copy scorer.measured
  scorer.turn(edit figures, 19, 9)
  expect scorer.score_after(figures, 0, 0) == scorer.score_after(scorer.measured, 19, 9)
  expect scorer.score_after(figures, 0, 0).excess > 0.0
}

test "there's no window if a spoke swings further than the limits allow" {
  wheel = wheel_with(["luggage 150"])
  expect Scorer.of(wheel, try Response.of(wheel.build, wheel.tensions()), 0.0) is none
}
