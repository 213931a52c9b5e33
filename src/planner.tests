import random
import ./adjustments { applied }
import ./advice { advise, expect_harmless, kind_of }
import ./plain { balanced_tensions }
import ./samples {
  bend_rim, case_wheel, drawn_wheel, retensioned, scorer_of, surveyed_span, unguided_search,
  wheel_with,
}
import ./sound { Sound }
import ./survey { Survey }
import ./wheel { Limits }

test "a proposal that the check turns down isn't suggested, and a better one is found" {
  loose = wheel_with(["wobble_limit 0.9"])
  wheel = retensioned(loose, (i, tension) => if i % 5 == 0 { 300.0 } else { tension })

  // Its own turns soften the rim, so the first proposal goes past the allowed wobble.
  proposal = listed(try unguided_search(scorer_of(wheel, margins[0]), 8))
  expect (try applied(wheel, proposal, :fixed)).runout() > 0.92

  :adjust(plan) = advise(wheel, 8) else panic("the second try finds a list")
  expect_harmless(wheel, plan)
}

test "a list that has no safe order isn't suggested" {
  set_time_limit(120s)
  expect kind_of(advise(case_wheel("small_and_stiff"), 8)) == "retension"
}

test "if the first list gets stuck, a longer one is found, but only within the length asked for" {
  set_time_limit(120s)
  (name, stuck_size) =
    each(("needs_a_third_line", 2), ("needs_steering", 5), ("small_and_stiff", 8))
  wheel = case_wheel(name)
  stuck = try unguided_search(scorer_of(wheel, margins[0]), stuck_size)
  expect Sound.of(try applied(wheel, listed(stuck), :fixed)) is not none
  expect kind_of(advise(wheel, stuck_size)) == "retension"

  :adjust(plan) = advise(wheel, stuck_size + 1) else panic("one more nipple is enough")
  expect_harmless(wheel, plan)
}

test "a list that only the search of every pair finds does no harm" {
  set_time_limit(120s)
  wheel = case_wheel("soft_with_one_tight_spoke")
  stand = try Stand.of(wheel)
  expect beam_search(stand, 8, none) is :nothing
  expect_harmless(wheel, try pair_search(stand, each(1, 8)))
}

test "a rim that would buckle once a spoke is slack gets the two nipples that mend it" {
  set_time_limit(120s)
  wheel = case_wheel("about_to_buckle")
  expect Flex.of(wheel.build, wheel.tensions()) is not none and Survey.of(wheel) is none
  :adjust(plan) = advise(wheel, 2) else panic("loosening spokes 1 and 2 by a turn would do")
  expect_harmless(wheel, plan)
}

// Makes these turns on some nipples of a rough, bent wheel, whose parts are ordinary. Returns that
// wheel and the turns that undo them, or none if it buckles or a spoke goes slack.
fn spoilt_wheel(edit rng: random.Rng, turns: [Int]) -> (Wheel, List<Int>)? {
  var drawn = drawn_wheel(edit rng, :ordinary)

  // The stiffness of a soft rim changes most when a nipple is turned.
  if rng.chance(0.7) {
    edit build = drawn.build
    (build.rim.radius, build.rim.lateral, build.rim.torsion) = (305.0, 110e6, 45e6)
    (build.left.offset, build.right.offset) = (20.0 + 4.0 * rng.float(), 20.0)
  }

  even = balanced_tensions(drawn.build, 800.0 + 400.0 * rng.float())
  var built = retensioned(drawn, (i, _) => even[i] * (0.9 + 0.2 * rng.float()))
  bend_rim(edit built, 2.0 * rng.float(), rng.between(0, 3), phase: 1.0)
  for edit measurement in built.measurements {
    measurement.wobble += 0.1 * rng.float()
    measurement.hop = 0.2 * rng.float()
  }

  var quarters = List.filled(even.size, 0)
  for turn in turns { quarters[rng.below(even.size)] = turn }

  spoilt = try applied(built, listed(quarters), :fixed)
  (spoilt, quarters.map(turn => -turn))
}

// Returns the wheel with limits that these turns keep by just 5 N and 0.05 mm, with either kind of
// wobble. Returns none if no limits would do, or the turns have no safe order.
fn barely_mended(take wheel: Wheel, quarters: [Int]) -> Wheel? {
  var close = wheel, low = F64.infinity(), high = 0.0, runout = 0.0
  for wobble in Wobble.all {
    after = try applied(close, listed(quarters), wobble)
    span = try surveyed_span(after)
    (low, high, runout) = (min(low, span.low), max(high, span.high), max(runout, after.runout()))
  }

  if low < 6.0 { return none }
  close.limits = Limits { tension: high + 5.0, wobble: runout + 0.05, reserve: low - 5.0 }
  _ = try (try Stand.of(close)).order_of_work(quarters)
  close
}

test "a wheel that one or two nipples mend, with 5 N and 0.05 mm to spare, gets a list" (
  seed: u32,
) {
  set_time_limit(120s)
  var rng = random.new(seed)
  for _ in 0..6 {
    turns = List.filled_by(rng.between(1, 2), _ => rng.between(-8, 8))
    (spoilt, back) = spoilt_wheel(edit rng, turns) else continue
    wheel = barely_mended(spoilt, back) else continue
    expect advise(wheel, turns.size) is :adjust(_) | :leave_alone

    // The beam search finds most of these, so the one behind it is tried by itself too.
    size = listed(back).size
    if size > 0 {
      expect pairs.at_their_own_stiffness(try Stand.of(wheel), size).has(back)
    }
  }
}
