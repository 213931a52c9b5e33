import random
import ./adjustments { Adjustment }
import ./beam
import ./plain
import ./samples { Parts, case_wheel, drawn_wheel, retensioned, scorer_of, wheel_of }
import ./stand { order_for, quarters_of }

test "the quick way to settle a wheel agrees with the usual one" (parts: Parts, seed: u32) {
  set_time_limit(120s)
  var rng = random.new(seed)
  drawn = drawn_wheel(edit rng, parts)
  even = plain.balanced_tensions(drawn.build, 1000.0)
  stand = Stand.of(retensioned(drawn, (i, _) => even[i])) else return
  var tensions = copy even, work = 0
  for _ in 0..8 {
    line = Adjustment { spoke: rng.below(even.size), quarters: -rng.between(1, 20) }
    add_turn(edit tensions, stand.quarter_turns, line)
  }

  usual = relax.settle_unloaded(drawn.build, stand.quarter_turns, tensions)
  is_settled = settle_quickly(drawn.build, stand.quarter_turns, edit tensions, edit work)
  expect is_settled == (usual is not none) and work >= even.size
  for i, expected in usual else return {
    expect if expected == 0.0 { tensions[i].abs() <= 1e-4 } else { tensions[i] == expected }
  }
}

test "the excess on the way is 0 for turns that have an order, and grows as they get further off" {
  wheel = wheel_of(:town)
  stand = try Stand.of(wheel)
  expect order_for(wheel, [(0, 6), (2, 5)]) is none and order_for(wheel, [(0, 4), (2, 3)]) == [2, 0]
  expect estimated_excess(stand, [4, 0, 3]).0 == 0.0
  expect 0.0 < estimated_excess(stand, [6, 0, 5]).0 < estimated_excess(stand, [7, 0, 6]).0

  // It's an estimate at the measured stiffness, so that's what the plain solver is given.
  measurements =
    try plain.Frame.of(wheel.build, wheel.tensions()).turned(wheel, quarters_of(wheel, [(0, 8)]))
  expected =
    measurements.sum(measurement => max(measurement.tension - wheel.limits.tension, 0.0).powi(2))
  expect estimated_excess(stand, [8]).0.sqrt().is_near(expected.sqrt(), 1.0)
}

// Returns the work that a search for a list of up to 8 lines is charged.
fn work_for(name: Str) -> Int? {
  wheel = case_wheel(name)
  var guide = some(Guide(try Stand.of(wheel)))
  _ = beam.shortest(scorer_of(wheel), 8, edit guide)
  most_work - (try guide).work_left
}

// The count decides which long lists are found, so a change here changes some wheels' answers.
test "the work of a search is counted exactly" {
  set_time_limit(120s)
  expect work_for("needs_steering") == 34_246_820
  expect work_for("slow_to_give_up") == 501_588_080
}
