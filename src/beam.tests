import random
import ./adjustments { Adjustment, applied, listed }
import ./samples {
  Kind, case_wheel, retensioned, scorer_of, surveyed_span, unguided_search, wheel_of, wheel_with,
}
import ./stand { Stand }
import ./wheel { Wheel }

fn is_solved(scorer: Scorer, turns: [Adjustment]) -> Bool {
  var figures = copy scorer.measured
  for turn in turns { scorer.turn(edit figures, turn.spoke, turn.quarters) }

  scorer.score_after(figures, 0, 0).excess == 0.0
}

// Tries every list of up to two spokes and eight quarter turns, and returns the shortest size.
fn exhaustive_size(scorer: Scorer) -> Int? {
  var found: Int? = none
  for first in 0..scorer.spoke_count() {
    for quarters in -8..=8 {
      var figures = copy scorer.measured
      scorer.turn(edit figures, first, quarters)
      if scorer.score_after(figures, 0, 0).excess == 0.0 { return 1 }

      for second in 0..first {
        for more in -8..=8 {
          if scorer.score_after(figures, second, more).excess == 0.0 { found = 2 }
        }
      }
    }
  }

  found
}

test "nipples that worked loose are turned back by just as much" {
  wheel = try applied(
    wheel_of(:town),
    listed(List.filled_by(36, i => match i {
      5 => -6
      22 => -7
      else => 0
    })),
    :fixed,
  )

  expect listed(try unguided_search(scorer_of(wheel), 8))
    == [Adjustment { spoke: 5, quarters: 6 }, Adjustment { spoke: 22, quarters: 7 }]
  expect unguided_search(scorer_of(wheel), 1) is none
}

test "a spoke that's too tight is loosened" {
  wheel = retensioned(wheel_with([]), (i, tension) => if i == 28 { 1450.0 } else { tension })
  [only] = listed(try unguided_search(scorer_of(wheel), 8)) else panic("one spoke is enough")
  expect only.spoke == 28 and only.quarters < 0
}

test "the list is as short as an exhaustive search's" (seed: u32) {
  set_time_limit(120s)
  var rng = random.new(seed)
  (first, second) = (rng.below(20), rng.below(20))
  wheel = retensioned(wheel_of(:folding), (i, tension) => {
    if i == first {
      300.0 + 300.0 * rng.float()
    } else if i == second {
      400.0 + 1200.0 * rng.float()
    } else {
      tension
    }
  })

  scorer = scorer_of(wheel)
  if is_solved(scorer, []) { return }
  turns = unguided_search(scorer, 2).map(quarters => listed(quarters))
  expect turns?.size == exhaustive_size(scorer)
  if turns is some(found) { expect is_solved(scorer, found) }
}

test "a list isn't proposed just because its estimate on the way is safe" {
  var wheel = wheel_with(["wobble_limit 2"])
  wheel.measurements[5].tension = 400.0
  scorer = scorer_of(wheel)
  quarters = try unguided_search(scorer, 1)

  // Tightening a spoke softens the rim, so the estimate is a little low for its neighbours.
  reached = try (try Stand.of(wheel)).tensions_after(listed(quarters), :fixed)
  wheel.limits.tension = (try reached.max_by(tension => tension)) - 1e-6
  stand = try Stand.of(wheel)
  var estimate = Guide(stand), guide = some(Guide(stand))
  expect estimate.excess_on_the_way(quarters) == 0.0 and stand.order_of_work(quarters) is none
  expect stand.order_of_work(try shortest(scorer, 3, edit guide)) is not none
}

test "a pair is found even if neither turn looks good alone" {
  wheel = retensioned(wheel_of(:folding), (i, tension) => match i {
    0 => 817.0
    8 => 500.0
    else => tension
  })

  expect listed(try unguided_search(scorer_of(wheel), 2))
    == [Adjustment { spoke: 6, quarters: -2 }, Adjustment { spoke: 8, quarters: 1 }]
}

// Returns a rough wheel with a light load, which keeps its limits with only 20 N to spare.
fn barely_sound(edit rng: random.Rng, kind: Kind) -> Wheel {
  var wheel = retensioned(wheel_of(kind), (_, tension) => tension * (0.85 + 0.3 * rng.float()))
  wheel.burden.weight = 500.0
  span = surveyed_span(wheel) else panic("the samples don't buckle or fold")
  wheel.limits.reserve = max(span.low - 20.0, 1.0)
  wheel.limits.tension = span.high + 20.0
  wheel
}

test "if turning two nipples back mends a wheel, a list as short is found" (seed: u32) {
  set_time_limit(120s)
  var rng = random.new(seed)
  built = barely_sound(edit rng, each(Kind.all))
  for _ in 0..10 {
    var quarters = List.filled(built.measurements.size, 0)
    for _ in 0..2 { quarters[rng.below(quarters.size)] = rng.between(-4, 4) }

    scorer = scorer_of(applied(built, listed(quarters), :fixed) else continue)
    if not is_solved(scorer, listed(quarters.map(turn => -turn))) { continue }
    found = unguided_search(scorer, 2) else panic("turning them back would have done")
    expect is_solved(scorer, listed(found))
  }
}

// Returns the length of the list that's found with this much work.
fn guided_size(name: Str, work: Int) -> Int? {
  wheel = case_wheel(name)
  var guide = some(Guide(try Stand.of(wheel), work))
  listed(try shortest(scorer_of(wheel), 24, edit guide)).size
}

test "a search that has used up its work gives up, but not on a list of up to 8 lines" {
  set_time_limit(120s)
  expect guided_size("small_and_stiff", 1_000_000_000) == 9
  expect guided_size("small_and_stiff", 1) is none
  expect guided_size("needs_steering", 1) == 6
  expect guided_size("slow_to_give_up", 1) is none
}
