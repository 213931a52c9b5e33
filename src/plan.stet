// A list that may be suggested, and the two checks that a search's proposal has to pass to become
// one. `order_of_work` has the last word on the way down a list, and `finish` on the wheel that's
// left at the end.
import ./adjustments { Adjustment, applied, names_no_spoke_twice }
import ./promise { Promise }
import ./response { Wobble }
import ./sound { Sound, keeps_limits }
import ./stand { Stand }
import ./survey { Survey }
import ./wheel { Wheel }

// `after` is the wheel once all of the adjustments are made, if its measured wobble is a bend.
// `promise` holds whether it is or not.
pub data Plan { adjustments: List<Adjustment>, after: Sound, promise: Promise }

// How a wheel ends up after a list.
pub type Finish =
  | sound(Plan)

  // It fails with this kind of wobble. A fixed one is tried first, and gives these tensions.
  | unsound(wobble: Wobble, tensions: List<F64>)

  // The rim buckles, or a nipple is left loose.
  | broken

// The list is short, names no spoke twice and is in the order of work. Following it overtightens no
// spoke on the way.
spec fn is_safe_on_the_way(lines: [Adjustment], wheel: Wheel, most: Int) -> Bool {
  lines.size <= most
    and names_no_spoke_twice(lines, wheel.measurements.size)
    and Stand.of(wheel) is some(stand)
    and stand.is_safe_throughout(lines)
    and stand.only_waits_if_unsafe(lines, :by_number)
}

// These turns give a sound wheel, whichever kind its measured wobble is.
spec fn ends_sound(wheel: Wheel, adjustments: [Adjustment]) -> Bool {
  every wobble: Wobble {
    applied(wheel, adjustments, wobble) is some(after) and Sound.of(after) is not none
  }
}

// The finished wheel does what was promised, whichever kind its measured wobble is.
spec fn keeps_its_promise(plan: Plan, wheel: Wheel) -> Bool {
  plan.promise.is_within(wheel.limits) and every wobble: Wobble {
    applied(wheel, plan.adjustments, wobble) is some(after) and plan.promise.is_kept_by(after)
  }
}

// `after` is the wheel that the list gives. It has the same parts and load, and keeps its limits.
spec fn ends_as_planned(plan: Plan, wheel: Wheel) -> Bool {
  identical(applied(wheel, plan.adjustments, :elastic), plan.after.wheel)
    and identical(plan.after.wheel, Wheel { ..wheel, measurements: plan.after.wheel.measurements })
    and identical(Survey.of(plan.after.wheel), plan.after.survey)
    and keeps_limits(wheel.limits, plan.after.wheel, plan.after.survey)
    and ends_sound(wheel, plan.adjustments)
    and keeps_its_promise(plan, wheel)
}

// All that has to hold of a list before it's suggested.
pub spec fn is_checked(plan: Plan, wheel: Wheel, most: Int) -> Bool {
  is_safe_on_the_way(plan.adjustments, wheel, most) and ends_as_planned(plan, wheel)
}

// Lists a search's quarter turns for every spoke in the order of work, or returns none if that gets
// stuck.
pub fn order_of_work(stand: Stand, quarters: [Int], most: Int) -> List<Adjustment>? {
  proved require identical(Stand.of(stand.wheel), stand)

  claim if result is some(lines) { is_safe_on_the_way(lines, stand.wheel, most) }

  if quarters.size != stand.wheel.measurements.size or quarters.count(turn => turn != 0) > most {
    panic("a search turns at most `most` of this wheel's spokes")
  }

  stand.order_of_work(quarters)
}

pub fn finish(wheel: Wheel, lines: [Adjustment]) -> Finish {
  claim if result is :sound(plan) { plan.adjustments == lines and ends_as_planned(plan, wheel) }

  adjusted = applied(wheel, lines, :fixed) else return :broken
  if_fixed = Sound.of(adjusted) else return :unsound(:fixed, adjusted.tensions())
  after = sound_if_elastic(wheel, lines) else return :unsound(:elastic, adjusted.tensions())
  :sound(plan_of(wheel, lines, if_fixed, after))
}

fn sound_if_elastic(wheel: Wheel, adjustments: [Adjustment]) -> Sound? {
  Sound.of(try applied(wheel, adjustments, :elastic))
}

// `sound` is the wheel that these lines give, if its measured wobble is of this kind.
spec fn is_outcome(sound: Sound, wheel: Wheel, lines: [Adjustment], wobble: Wobble) -> Bool {
  applied(wheel, lines, wobble) is some(after)
    and identical(after, sound.wheel)
    and Sound.of(after) is not none
}

fn plan_of(wheel: Wheel, lines: [Adjustment], if_fixed: Sound, after: Sound) -> Plan {
  proved require is_outcome(if_fixed, wheel, lines, :fixed)
  proved require is_outcome(after, wheel, lines, :elastic)

  claim result.adjustments == lines and identical(result.after, after)
  claim ends_sound(wheel, result.adjustments)
  claim keeps_its_promise(result, wheel)

  promise = Promise.of_either(if_fixed, after)
  prove applied(wheel, lines, :fixed) is some(one) and promise.is_kept_by(one)
  prove applied(wheel, lines, :elastic) is some(other) and promise.is_kept_by(other)
  Plan { adjustments: lines, after, promise }
}
