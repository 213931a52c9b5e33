import random
import ./adjustments { applied }
import ./plain
import ./samples { Kind, Parts, case_wheel, doubted, drawn_wheel, retensioned, wheel_of }

// Returns how many spokes the turns leave slack.
fn compare_with_plain(wheel: Wheel, quarters: [Int]) -> Int {
  stand = Stand.of(wheel) else panic("the samples don't buckle")
  tensions = stand.tensions_after(listed(quarters), :fixed) else panic("it didn't settle")
  expected = plain.tensions_after(wheel, quarters) else panic("the plain solver didn't settle")
  for i, tension in tensions { expect tension.is_near(expected[i], 1.0) }

  tensions.count(tension => tension == 0.0)
}

test "a spoke that's loosened past slack doesn't push" {
  quarters = List.filled_by(36, i => if i == 4 or i == 5 { -20 } else { 0 })
  expect compare_with_plain(wheel_of(:town), quarters) == 2
}

test "turns that change the rim's stiffness a lot give the plain solver's tensions" {
  expect compare_with_plain(case_wheel("short_spokes"), [0, 0, 0, 0, 0, 21, 0, -15]) == 0
}

test "tensions on the way are the plain solver's" (kind: Kind, seed: u32) {
  set_time_limit(120s)
  var rng = random.new(seed)
  wheel = wheel_of(kind)
  var quarters = List.filled(wheel.measurements.size, 0)
  for _ in 0..6 { quarters[rng.below(quarters.size)] = rng.between(-12, 8) }

  _ = compare_with_plain(wheel, quarters)
}

// Expects the same tensions from these lines if the rim is as stiff as `tensions` make it.
fn expect_in_keeping(wheel: Wheel, lines: [Adjustment], tensions: [F64]) {
  flex = Flex.of(wheel.build, tensions) else return
  effects = turn_effects(wheel.build, flex) else return
  for i, again in settled(wheel.build, wheel.tensions(), effects, lines)
      else panic("it settled before") {
    expect again.is_near(tensions[i], 0.2)
  }
}

// This needs no plain solver, so it's finer than that one's tolerance, and holds for odd parts too.
test "the tensions after any turns agree with the stiffness that they give" (
  parts: Parts,
  seed: u32,
) {
  set_time_limit(120s)
  var rng = random.new(seed)
  drawn = drawn_wheel(edit rng, parts)
  even = plain.balanced_tensions(drawn.build, 1000.0)
  wheel = retensioned(drawn, (i, _) => even[i])
  var quarters = List.filled(wheel.measurements.size, 0)
  for _ in 0..8 { quarters[rng.below(quarters.size)] = rng.between(-8, 12) }

  lines = listed(quarters)
  stand = Stand.of(wheel) else return
  if stand.tensions_after(lines, :fixed) is some(tensions) {
    expect_in_keeping(wheel, lines, tensions)
  }

  if applied(wheel, lines, :fixed) is some(after) {
    expect_in_keeping(wheel, lines, after.tensions())
  }
}

test "a line isn't safe if it lifts a nipple 5 mm off the rim" {
  var wheel = wheel_of(:town)
  wheel.limits.tension = 2000.0

  // Once the spoke is slack, each quarter turn lifts its nipple by a quarter of the thread's pitch.
  measured = F64(wheel.measurements[4].tension)
  per_quarter = measured - (try plain.tensions_after(wheel, quarters_of(wheel, [(4, -1)])))[4]
  to_the_gap = try (measured / per_quarter + 5.0 / (0.454 / 4.0)).round().to_int()
  expect order_for(wheel, [(4, -to_the_gap + 1)]) == [4]
  expect order_for(wheel, [(4, -to_the_gap - 1)]) is none
}

test "any ordinary rim that stands as it's measured can be worked on" (seed: u32) {
  set_time_limit(120s)
  var rng = random.new(seed)
  drawn = drawn_wheel(edit rng, :ordinary)

  // This closes in on the tension that buckles it.
  var standing = 0.0, buckled = 20_000.0
  for _ in 0..12 {
    tight = (standing + buckled) / 2.0
    even = plain.balanced_tensions(drawn.build, tight)
    stands = Flex.of(drawn.build, even) is not none
    expect stands == (Stand.of(retensioned(copy drawn, (i, _) => even[i])) is not none)
    if stands { standing = tight } else { buckled = tight }
  }
}

test "turns that buckle the rim give no tensions" {
  expect (try Stand.of(wheel_of(:town))).tensions_after(listed(List.filled(36, 30)), :fixed) is none
}

pub fn quarters_of(wheel: Wheel, turns: [(Int, Int)]) -> List<Int> {
  var quarters = List.filled(wheel.measurements.size, 0)
  for (spoke, turn) in turns { quarters[spoke] = turn }

  quarters
}

pub fn order_for(wheel: Wheel, turns: [(Int, Int)]) -> List<Int>? {
  stand = Stand.of(wheel) else panic("the samples don't buckle")
  (try stand.order_of_work(quarters_of(wheel, turns))).map(line => Int(line.spoke))
}

fn tightening_first_for(wheel: Wheel, turns: [(Int, Int)]) -> List<Int>? {
  stand = Stand.of(wheel) else panic("the samples don't buckle")
  lines = try stand.arranged(listed(quarters_of(wheel, turns)), :tighten_first)
  lines.map(line => Int(line.spoke))
}

// Returns how far the worst spoke is over what it may pull, which is negative if it's under.
fn worst_excess(wheel: Wheel, tensions: List<F64>?) -> F64 {
  var worst = -F64.infinity()
  for i, tension in tensions else panic("it didn't settle") {
    worst = max(worst, tension - max(wheel.limits.tension, wheel.measurements[i].tension))
  }

  worst
}

// The rule in README.md, by the plain solver. The two solvers may differ by 1 N, so the program's
// tensions decide a call that's closer than that.
fn plain_order(wheel: Wheel, turns: [(Int, Int)], tightens_first: Bool = false) -> List<Int>? {
  stand = Stand.of(wheel) else panic("the samples don't buckle")
  wanted = quarters_of(wheel, turns)
  all = List.filled_by(wanted.size, spoke => Int(spoke))
  spokes = if tightens_first {
    all.filter(spoke => wanted[spoke] > 0) + all.filter(spoke => wanted[spoke] < 0)
  } else {
    all
  }

  var made = quarters_of(wheel, []), order = List<Int>()
  while made != wanted {
    next = try spokes.first_where(spoke => {
      if made[spoke] == wanted[spoke] { return false }
      var trial = copy made
      trial[spoke] = wanted[spoke]
      excess = worst_excess(wheel, plain.tensions_after(wheel, trial))
      if excess.abs() > 1.0 { return excess < 0.0 }
      worst_excess(wheel, stand.tensions_after(listed(trial), :fixed)) <= 0.0
    })

    made[next] = wanted[next]
    order.push(next)
  }

  order
}

test "the order of work is the plain solver's" (kind: Kind, seed: u32) {
  set_time_limit(120s)
  var rng = random.new(seed)
  var wheel = wheel_of(kind)
  count = wheel.measurements.size
  wheel.limits.tension = 1100.0 + 300.0 * rng.float()
  wheel.measurements[rng.below(count)].tension = 1500.0 * rng.float()
  first = rng.below(count)
  turns = List.filled_by(4, _ => ((first + rng.below(8)) % count, rng.between(-5, 3)))
  expect order_for(wheel, turns) == plain_order(wheel, turns)
  expect tightening_first_for(wheel, turns) == plain_order(wheel, turns, tightens_first: true)
}

test "a line that tightens goes first, and waits no longer than it has to" {
  wheel = wheel_of(:town)
  expect tightening_first_for(wheel, [(0, -1), (9, 1), (18, -1), (27, 1)]) == [9, 27, 0, 18]

  // Tightening spoke 11 isn't safe until spoke 17 is loosened.
  tight = case_wheel("read_loosen_first")
  expect tightening_first_for(tight, [(10, 8)]) is none
  expect tightening_first_for(tight, [(10, 8), (16, -3), (29, -1)]) == [16, 10, 29]
}

test "the rule gets stuck on the shortest list for the small, stiff wheel" {
  set_time_limit(120s)
  wheel = case_wheel("small_and_stiff")
  turns = [(4, 3), (7, -3), (14, -4), (16, -2), (18, -3), (24, 3), (30, -1), (34, -4)]
  expect order_for(wheel, turns) is none and plain_order(wheel, turns) is none
}

test "a spoke may reach its limit, or what it measured if that's more, and go no further" {
  var wheel = wheel_of(:town)
  reached = (try (try Stand.of(wheel)).tensions_after(listed([2]), :fixed))[0]
  wheel.limits.tension = reached
  expect order_for(wheel, [(0, 2)]) == [0]
  wheel.limits.tension = reached - 0.01
  expect order_for(wheel, [(0, 2)]) is none

  // Tightening the next spoke on its side eases it a little, and loosening that one tightens it.
  over = retensioned(wheel_of(:town), (i, tension) => if i == 0 { 1600.0 } else { tension })
  expect order_for(over, [(2, 1)]) == [2]
  expect order_for(over, [(2, -1)]) is none
}

test "a spoke stays under its limit by its doubt, unless it's no tighter than it measured" {
  wheel = wheel_of(:town)
  room = 1400.0 - (try (try Stand.of(wheel)).tensions_after(listed([2]), :fixed))[0]
  expect order_for(doubted(wheel, 0, room - 0.01), [(0, 2)]) == [0]
  expect order_for(doubted(wheel, 0, room + 0.01), [(0, 2)]) is none

  // It measures 1060 N, so with this doubt it may be over the limit already.
  expect order_for(doubted(wheel, 0, 400.0), [(2, 1)]) == [2]
  expect order_for(doubted(wheel, 0, 400.0), [(2, -1)]) is none
}
