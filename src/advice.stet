// Decides what to tell the mechanic. The searches only propose. `Stand.order_of_work` has the last
// word on the way down a list, and `Sound.of` on the finished wheel.
import ./adjustments { Adjustment, Order, applied, listed, names_no_spoke_twice }
import ./beam
import ./flex { Flex }
import ./guide { Guide }
import ./pairs
import ./promise { Promise }
import ./rebuild
import ./response { Response, Wobble, growth }
import ./scorer { Scorer }
import ./sound { Sound, keeps_limits }
import ./stand { Stand }
import ./survey { Survey }
import ./wheel { Wheel }

// How many newtons the search stays inside each limit, on each try.
const margins = [1.0, 4.0, 16.0, 64.0]

// `after` is the wheel once all of the adjustments are made, if its measured wobble is a bend.
// `promise` holds whether it is or not.
pub data Plan { adjustments: List<Adjustment>, after: Sound, promise: Promise }

pub type Advice = leave_alone | adjust(Plan) | retension(Sound) | stronger_wheel

// The list is short, names no spoke twice and is in the order of work. Following it overtightens no
// spoke on the way, and gives a wheel with the same parts and load that keeps its limits.
spec fn is_safe(plan: Plan, wheel: Wheel, most: Int) -> Bool {
  plan.adjustments.size <= most
    and names_no_spoke_twice(plan.adjustments, wheel.measurements.size)
    and (Stand.of(wheel) is some(stand)
      and stand.is_safe_throughout(plan.adjustments)
      and stand.only_waits_if_unsafe(plan.adjustments, :by_number))
    and identical(plan.after.wheel, Wheel { ..wheel, measurements: plan.after.wheel.measurements })
    and keeps_limits(wheel.limits, plan.after.wheel, plan.after.survey)
}

// These turns give a sound wheel, whichever kind its measured wobble is.
spec fn ends_sound(wheel: Wheel, adjustments: [Adjustment]) -> Bool {
  every wobble: Wobble {
    applied(wheel, adjustments, wobble) is some(after) and Sound.of(after) is not none
  }
}

// The finished wheel does what was promised, whichever kind its measured wobble is.
spec fn keeps_its_promise(plan: Plan, wheel: Wheel) -> Bool {
  plan.promise.is_within(wheel.limits) and every wobble: Wobble {
    applied(wheel, plan.adjustments, wobble) is some(after) and plan.promise.is_kept_by(after)
  }
}

// All that has to hold of a list before it's suggested.
spec fn is_checked(plan: Plan, wheel: Wheel, most: Int) -> Bool {
  is_safe(plan, wheel, most)
    and ends_sound(wheel, plan.adjustments)
    and keeps_its_promise(plan, wheel)
    and identical(applied(wheel, plan.adjustments, :elastic), plan.after.wheel)
    and identical(Survey.of(plan.after.wheel), plan.after.survey)
}

// A list of adjustments has at most `most` spokes on it.
pub fn advise(wheel: Wheel, most: Int) -> Advice {
  claim (result is :leave_alone) == (Sound.of(wheel) is not none)
  claim if result is :adjust(plan) { is_checked(plan, wheel, most) }

  claim if result is :retension(even) {
    keeps_limits(wheel.limits, even.wheel, even.survey)
      and rebuild.is_rebuilt(even.wheel, wheel)
      and identical(Survey.of(even.wheel), even.survey)
  }

  // A wheel is only given up on if it fails the check as it is, and at its best even tension too.
  claim if result is :stronger_wheel { Sound.of(rebuild.best_even(wheel)) is none }

  if Sound.of(wheel) is not none { return :leave_alone }
  if find_plan(wheel, most) is some(plan) { return :adjust(plan) }
  if find_short_plan(wheel, most) is some(plan) { return :adjust(plan) }
  if Sound.of(rebuild.best_even(wheel)) is some(even) { return :retension(even) }
  :stronger_wheel
}

// Moves a list's tightening ahead of its loosening, as far as that's safe. If that gets stuck, the
// list stays as it is. The turns are the same, so the finished wheel is too.
pub fn tightening_first(wheel: Wheel, take advice: Advice) -> Advice {
  claim if old advice is :adjust(usual) {
    result is :adjust(plan)
      and is_permutation(plan.adjustments, usual.adjustments)
      and identical(plan, Plan { ..usual, adjustments: plan.adjustments })
  } else {
    identical(result, old advice)
  }

  claim if old advice is :adjust(usual) and result is :adjust(plan) {
    Stand.of(wheel) is some(stand) and tightens_first_if_safe(stand, usual, plan)
  }

  :adjust(usual) = advice else return advice
  stand = Stand.of(wheel) else panic("a wheel with a list doesn't buckle")
  adjustments = stand.arranged(usual.adjustments, :tighten_first) else return advice
  :adjust(Plan { ..usual, adjustments })
}

// All the tightening comes first if that's safe. If not, a line only waits while it's unsafe, or
// else the list is left as it was.
spec fn tightens_first_if_safe(stand: Stand, usual: Plan, plan: Plan) -> Bool {
  wanted = Order.tighten_first.sorted(usual.adjustments)
  lines = plan.adjustments
  (if stand.is_safe_throughout(wanted) { lines == wanted })
    and if stand.arranged(usual.adjustments, :tighten_first) is none {
      lines == usual.adjustments
    } else {
      stand.is_safe_throughout(lines) and stand.only_waits_if_unsafe(lines, :tighten_first)
    }
}

// The search takes the rim's stiffness as fixed, but its own turns change that a little. So if a
// proposal fails the check, it tries again with the stiffness that the proposal would give. Once
// one has failed only by an elastic wobble, it also leaves room for what that stiffness does to it.
//
// At first the search only looks at the finished wheel. If that gives a sound list with no order of
// work, it starts over with `minds_the_way`, and then only proposes lists that have one.
fn find_plan(wheel: Wheel, most: Int, minds_the_way: Bool = false) -> Plan? {
  claim if result is some(plan) { is_checked(plan, wheel, most) }

  stand = try Stand.of(wheel)
  var guide = if minds_the_way { some(Guide(stand)) } else { none }
  var prestress = wheel.tensions(), wobble = Wobble.fixed
  for margin in margins {
    grown = growth(wheel, try Flex.of(wheel.build, prestress), wobble)
    scorer = try Scorer.of(wheel, try Response.of(wheel.build, prestress), margin, grown)
    quarters = try beam.shortest(scorer, most, edit guide)
    turns = listed(quarters)
    if quarters.size != wheel.measurements.size or turns.size > most {
      panic("the search turns at most `most` of this wheel's spokes")
    }

    lines = stand.order_of_work(quarters)
    adjusted = applied(wheel, lines else turns, :fixed) else continue
    prestress = adjusted.tensions()
    if_fixed = Sound.of(adjusted) else continue
    some(after) = sound_if_elastic(wheel, lines else turns) else {
      wobble = :elastic
      continue
    }

    if lines is some(adjustments) { return plan_of(wheel, adjustments, if_fixed, after) }

    if minds_the_way {
      panic("the search only proposes a list that has an order of work")
    }

    return find_plan(wheel, most, minds_the_way: true)
  }

  none
}

// Tries every list of one nipple, and then of two, that may mend the wheel.
fn find_short_plan(wheel: Wheel, most: Int) -> Plan? {
  claim if result is some(plan) { is_checked(plan, wheel, most) }

  stand = try Stand.of(wheel)
  for size in 1..=min(most, 2) {
    for quarters in pairs.at_their_own_stiffness(stand, size) {
      adjustments = stand.order_of_work(quarters) else continue
      if quarters.size != wheel.measurements.size or adjustments.size != size {
        panic("a proposal turns `size` of this wheel's spokes")
      }

      if_fixed = Sound.of(applied(wheel, adjustments, :fixed) else continue) else continue
      after = sound_if_elastic(wheel, adjustments) else continue
      return plan_of(wheel, adjustments, if_fixed, after)
    }
  }

  none
}

fn sound_if_elastic(wheel: Wheel, adjustments: [Adjustment]) -> Sound? {
  Sound.of(try applied(wheel, adjustments, :elastic))
}

// `sound` is the wheel that these lines give, if its measured wobble is of this kind.
spec fn is_outcome(sound: Sound, wheel: Wheel, lines: [Adjustment], wobble: Wobble) -> Bool {
  applied(wheel, lines, wobble) is some(after)
    and identical(after, sound.wheel)
    and Sound.of(after) is not none
}

fn plan_of(wheel: Wheel, lines: [Adjustment], if_fixed: Sound, after: Sound) -> Plan {
  proved require is_outcome(if_fixed, wheel, lines, :fixed)
  proved require is_outcome(after, wheel, lines, :elastic)

  claim result.adjustments == lines and identical(result.after, after)
  claim ends_sound(wheel, result.adjustments)
  claim keeps_its_promise(result, wheel)

  promise = Promise.of_either(if_fixed, after)
  prove applied(wheel, lines, :fixed) is some(one) and promise.is_kept_by(one)
  prove applied(wheel, lines, :elastic) is some(other) and promise.is_kept_by(other)
  Plan { adjustments: lines, after, promise }
}
