// Decides what to tell the mechanic: to leave the wheel alone, or else to turn a few nipples, to
// tension it all again or to get a stronger one, whichever is the first that will do.
import ./adjustments { Order }
import ./plan { Plan, is_checked }
import ./planner { find_plan }
import ./rebuild
import ./sound { Sound, keeps_limits }
import ./stand { Stand }
import ./survey { Survey }
import ./wheel { Wheel }

pub type Advice = leave_alone | adjust(Plan) | retension(Sound) | stronger_wheel

// A list of adjustments has at most `most` spokes on it.
pub fn advise(wheel: Wheel, most: Int) -> Advice {
  claim (result is :leave_alone) == (Sound.of(wheel) is not none)
  claim if result is :adjust(plan) { is_checked(plan, wheel, most) }

  claim if result is :retension(even) {
    keeps_limits(wheel.limits, even.wheel, even.survey)
      and rebuild.is_rebuilt(even.wheel, wheel)
      and identical(Survey.of(even.wheel), even.survey)
  }

  // A wheel is only given up on if it fails the check as it is, and at its best even tension too.
  claim if result is :stronger_wheel { Sound.of(rebuild.best_even(wheel)) is none }

  if Sound.of(wheel) is not none { return :leave_alone }
  if find_plan(wheel, most) is some(plan) { return :adjust(plan) }
  if Sound.of(rebuild.best_even(wheel)) is some(even) { return :retension(even) }
  :stronger_wheel
}

// Moves a list's tightening ahead of its loosening, as far as that's safe. If that gets stuck, the
// list stays as it is. The turns are the same, so the finished wheel is too.
pub fn tightening_first(wheel: Wheel, take advice: Advice) -> Advice {
  claim if old advice is :adjust(usual) {
    result is :adjust(plan)
      and is_permutation(plan.adjustments, usual.adjustments)
      and identical(plan, Plan { ..usual, adjustments: plan.adjustments })
  } else {
    identical(result, old advice)
  }

  claim if old advice is :adjust(usual) and result is :adjust(plan) {
    Stand.of(wheel) is some(stand) and tightens_first_if_safe(stand, usual, plan)
  }

  :adjust(usual) = advice else return advice
  stand = Stand.of(wheel) else panic("a wheel with a list doesn't buckle")
  adjustments = stand.arranged(usual.adjustments, :tighten_first) else return advice
  :adjust(Plan { ..usual, adjustments })
}

// All the tightening comes first if that's safe. If not, a line only waits while it's unsafe, or
// else the list is left as it was.
spec fn tightens_first_if_safe(stand: Stand, usual: Plan, plan: Plan) -> Bool {
  wanted = Order.tighten_first.sorted(usual.adjustments)
  lines = plan.adjustments
  (if stand.is_safe_throughout(wanted) { lines == wanted })
    and if stand.arranged(usual.adjustments, :tighten_first) is none {
      lines == usual.adjustments
    } else {
      stand.is_safe_throughout(lines) and stand.only_waits_if_unsafe(lines, :tighten_first)
    }
}
