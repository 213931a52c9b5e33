import random
import ./adjustments { applied, listed }
import ./harm {
  expect_harmless_list, expect_harmless_list_after, expect_harmless_tensions, expect_true_enough,
}
import ./plain { Span, balanced_tensions, pulled_runout, wheel_after }
import ./samples {
  Kind, Parts, bend_rim, case_wheel, doubted, drawn_wheel, even_tensions, loosened_wheel,
  retensioned, surveyed_span, wheel_of, wheel_with,
}

pub fn kind_of(advice: Advice) -> Text {
  match advice {
    :leave_alone => "leave alone"
    :adjust(plan) => "adjust {plan.adjustments.size}"
    :retension(_) => "retension"
    :stronger_wheel => "stronger wheel"
  }
}

fn advice_for(changes: [Str]) -> Text { kind_of(advise(wheel_with(changes), 8)) }

test "each kind of wheel gets its kind of advice" {
  expect advice_for([]) == "leave alone"
  expect advice_for(["wobble 0.7{" 0".repeat(35)}"]) == "adjust 1"
  expect advice_for([even_tensions(36, 400, 460)]) == "retension"
  expect advice_for([even_tensions(36, 0, 0)]) == "retension"
  expect advice_for(["luggage 150"]) == "stronger wheel"
}

test "a rim that buckles as it's measured may do with less tension" {
  expect advice_for([even_tensions(36, 4000, 4600)]) == "retension"
  expect advice_for(["rim_lateral 5"]) == "stronger wheel"
}

test "a list is never longer than was asked for" {
  wheel = retensioned(wheel_with([]), (i, tension) => if i % 13 == 0 { 500.0 } else { tension })
  expect kind_of(advise(wheel, 3)) == "adjust 3"
  expect kind_of(advise(wheel, 2)) == "retension"
}

pub fn expect_harmless(wheel: Wheel, plan: Plan) {
  lines = plan.adjustments.map(line => (Int(line.spoke), Int(line.quarters)))
  _ = expect_harmless_list(wheel, lines)
}

// Returns a sound wheel that's lightly loaded, since some kinds are too weak for a station bike.
fn sound_wheel(kind: Kind) -> Wheel {
  var wheel = wheel_of(kind)
  if kind is :touring { wheel.burden.weight = 600.0 }
  expect Sound.of(wheel) is not none
  wheel
}

test "a wheel whose nipples were turned is mended by as few, and unharmed" (kind: Kind, seed: u32) {
  set_time_limit(120s)
  var rng = random.new(seed)
  built = sound_wheel(kind)
  var quarters = List.filled(built.measurements.size, 0)
  for _ in 0..rng.between(1, 5) { quarters[rng.below(quarters.size)] = rng.between(-5, 3) }

  wheel = applied(built, listed(quarters), :fixed) else return
  advice = advise(wheel, 8)
  if advice is :leave_alone { return }
  :adjust(plan) = advice else panic("turning them back would have done")
  expect plan.adjustments.size <= quarters.count(turn => turn != 0)
  expect_harmless(wheel, plan)
}

// Turns a true wheel's nipples, measures it, and follows any list that it gets. Returns the advice.
fn expect_harmless_after(built: Wheel, earlier: [Int]) -> Advice {
  advice = advise(wheel_after(built, earlier) else panic("it stands"), 8)
  if advice is :adjust(plan) {
    lines = plan.adjustments.map(line => (Int(line.spoke), Int(line.quarters)))
    _ = expect_harmless_list_after(built, earlier, lines)
  }

  advice
}

test "a list allows for the wobble that grows as it tightens the wheel" {
  set_time_limit(120s)
  built = wheel_with([
    "rim_lateral 90",
    "rim_torsion 30",
    "wobble_limit 0.3",
    even_tensions(36, 955, 1100),
  ])

  var loosened = List.filled(36, 0)
  for (spoke, turn) in [(2, -8), (13, -3), (18, -8), (20, -8), (30, -7), (34, -5)] {
    loosened[spoke] = turn
  }

  expect expect_harmless_after(built, loosened) is :adjust(_)
}

test "a drawn wheel whose nipples have turned is unharmed by its list" (seed: u32) {
  set_time_limit(120s)
  var rng = random.new(seed)
  loop {
    (built, earlier) = loosened_wheel(edit rng)
    if expect_harmless_after(built, earlier) is :adjust(_) { return }
  }
}

test "advice on rough measurements does no harm" (kind: Kind, seed: u32) {
  set_time_limit(120s)
  var rng = random.new(seed)
  var wheel = retensioned(sound_wheel(kind), (_, tension) => {
    if rng.chance(0.08) { 1600.0 * rng.float() } else { tension * (0.9 + 0.15 * rng.float()) }
  })

  wheel.limits.wobble = 0.2 + rng.float()
  bend_rim(edit wheel, rng.float(), rng.between(1, 3))
  for edit measurement in wheel.measurements { measurement.hop = 0.2 * rng.float() - 0.1 }

  advice = advise(wheel, 4)
  expect advice is not :stronger_wheel
  if advice is :adjust(plan) { expect_harmless(wheel, plan) }
}

test "a list brings a spoke up to the wheel's own reserve" {
  set_time_limit(120s)
  built = wheel_with(["reserve {each(50, 150, 300)}"])
  wheel = retensioned(built, (i, tension) => if i == 0 { 600.0 } else { tension })
  :adjust(plan) = advise(wheel, 8) else panic("spoke 1 drops to 24 N on a bump")
  expect_harmless(wheel, plan)
  expect advise(Wheel { ..wheel, limits: wheel_with(["reserve 20"]).limits }, 8) is :leave_alone
}

test "a list leaves room for a spoke's doubt, and the promised span takes it in" {
  wheel = doubted(wheel_with([]), 0, 300.0)
  :adjust(plan) = advise(wheel, 8) else panic("spoke 1 rises to 1156 N, and may be 300 N tighter")
  range = plan.after.survey.spokes[0].overall
  expect 50.0 <= plan.promise.low <= range.low - 300.0
  expect range.high + 300.0 <= plan.promise.high <= 1400.0
}

test "a doubt that leaves no room gets the even tensions, and not a stronger wheel" {
  :retension(even) = advise(doubted(wheel_with([]), 0, 400.0), 8) else panic("it's strong enough")
  expect even.wheel == rebuild.best_even(wheel_with([]))
}

test "the even tensions are balanced, and sound by the plain solver" {
  set_time_limit(120s)
  wheel = retensioned(sound_wheel(each(Kind.all)), (_, _) => 0.0)
  :retension(even) = advise(wheel, 1) else panic("it was sound")
  tensions = even.wheel.tensions()
  expect tensions == balanced_tensions(wheel.build, try tensions.max())
  _ = expect_harmless_tensions(wheel, tensions)
}

// With so few spokes, the rim bends between them.
fn slack_twelve_spokes(wobble_limit: F64) -> Wheel {
  wheel_with([
    "spokes 12",
    "cross 1",
    "rider 30",
    "luggage 0",
    "wobble_limit {wobble_limit}",
    even_tensions(12, 0, 0),
  ])
}

test "even tensions don't pull the rim beyond its allowed wobble" {
  wheel = slack_twelve_spokes(0.2)
  :retension(even) = advise(wheel, 3) else panic("it has a light load")
  expect pulled_runout(wheel.build, even.wheel.tensions()) <= 0.21
}

test "no drawn wheel's even tensions pull its rim too far" (parts: Parts, seed: u32) {
  set_time_limit(120s)
  var rng = random.new(seed)
  loop {
    wheel = drawn_wheel(edit rng, parts)
    :retension(even) = advise(wheel, 1) else continue
    expect_true_enough(wheel, even.wheel.tensions())
    return
  }
}

test "a list that gets stuck with the tightening first keeps its usual order" {
  wheel = case_wheel("stuck_if_tightened_first")
  advice = advise(wheel, 8)
  :adjust(plan) = advice else panic("seven nipples mend it")
  expect (try Stand.of(wheel)).arranged(plan.adjustments, :tighten_first) is none
  expect tightening_first(wheel, advice) == advice
}

// Returns a bent wheel whose tight side is close to the limit, with a spoke or two over it or
// loose.
fn tight_wheel(kind: Kind, seed: u32) -> Wheel {
  var rng = random.new(seed)
  built = wheel_of(kind)
  var wheel = retensioned(built, (_, tension) => tension * (0.92 + 0.16 * rng.float()))
  wheel.burden.weight = 500.0
  wheel.limits.tension = 1220.0 + 100.0 * rng.float()
  for _ in 0..rng.between(0, 3) {
    share = if rng.chance(0.6) { 0.95 + 0.2 * rng.float() } else { 0.5 * rng.float() }
    wheel.measurements[rng.below(built.measurements.size)].tension = share * wheel.limits.tension
  }

  bend_rim(edit wheel, 0.4 + 0.5 * rng.float(), rng.between(1, 3))
  wheel
}

test "no list overtightens a wheel that's close to its limit" (kind: Kind, seed: u32) {
  set_time_limit(120s)
  wheel = tight_wheel(kind, seed)
  if advise(wheel, 6) is :adjust(plan) { expect_harmless(wheel, plan) }
}

// Returns the least and the most that any spoke pulls, if the wheel is even with `tight` newtons on
// its tighter side. Returns none if the rim buckles or folds.
fn even_span(wheel: Wheel, tight: F64) -> Span? {
  tensions = balanced_tensions(wheel.build, tight)
  surveyed_span(retensioned(wheel, (i, _) => tensions[i]))
}

// Which limits are moved up to what a wheel only just keeps.
type Squeeze = reserve | limit | both

fn squeezed(take wheel: Wheel, squeeze: Squeeze, low: F64, high: F64) -> Wheel {
  var close = wheel
  close.limits.reserve = if squeeze is :limit { 1.0 } else { low - 1e-6 }
  close.limits.tension = if squeeze is :reserve { 5000.0 } else { high + 1e-6 }
  close
}

test "a wheel that one even tension only just saves isn't replaced" {
  set_time_limit(120s)
  wheel = wheel_with(["rider 30", "luggage 0", even_tensions(36, 0, 0)])
  Span { low, high } = try even_span(wheel, each(350.0, 800.0, 1005.0, 1390.0, 1800.0))
  expect advise(squeezed(wheel, each(Squeeze.all), low, high), 1) is :retension(_)

  // Less tension would miss the reserve, and more would pass the limit.
  expect advise(squeezed(wheel, :both, low + 0.01, high), 1) is :stronger_wheel
  expect advise(squeezed(wheel, :both, low, high - 0.01), 1) is :stronger_wheel
}

test "no drawn wheel is replaced if an even tension saves it" (
  parts: Parts,
  squeeze: Squeeze,
  seed: u32,
) {
  set_time_limit(120s)
  var rng = random.new(seed)
  loop {
    var wheel = drawn_wheel(edit rng, parts)
    tight = F64(rng.between(300, 3000))
    Span { low, high } = even_span(wheel, tight) else continue
    if not (2.0 <= low <= 1000.0 and high < 5000.0) { continue }

    // The tension only saves the wheel if the rim may go as far as it's pulled.
    pulled = pulled_runout(wheel.build, balanced_tensions(wheel.build, tight))
    wheel.limits.wobble = max(wheel.limits.wobble, 1.01 * pulled + 0.01)

    // On a few odd wheels, one nipple is enough to tension all the spokes.
    expect advise(squeezed(wheel, squeeze, low, high), 1) is :retension(_) | :adjust(_)
    return
  }
}
