// A wheel on the truing stand, while a mechanic is part of the way down a list.
import ./adjustments { Adjustment }
import ./flex { Flex }
import ./relax
import ./response { Effect, turn_effects }
import ./wheel { Wheel }

// `wheel` is as it was measured, and `quarter_turns` are for the stiffness that it had then.
pub type Stand { pub readonly wheel: Wheel, quarter_turns: List<Effect> }

// With these lines done, no spoke pulls more than both its limit and what it measured.
pub spec fn is_safe_after(wheel: Wheel, done: [Adjustment]) -> Bool {
  Stand.of(wheel) is some(stand)
    and stand.tensions_after(done) is some(tensions)
    and tensions.size == wheel.readings.size
    and every i, tension in tensions {
      tension <= wheel.limits.tension or tension <= wheel.readings[i].tension
    }
}

pub spec fn is_safe_throughout(wheel: Wheel, lines: [Adjustment]) -> Bool {
  every last in 0..lines.size { is_safe_after(wheel, lines[..last + 1]) }
}

// Returns none if the rim buckles at the measured tensions.
pub fn Stand.of(wheel: Wheel) -> Stand? {
  flex = try Flex.of(wheel.build, wheel.tensions())
  Stand { wheel, quarter_turns: try turn_effects(wheel.build, flex) }
}

// Returns each spoke's tension once these lines are done, or none if they would buckle the rim.
// It takes two passes, as `adjustments.applied` does, but here a spoke may go slack.
pub fn Stand.tensions_after(self, done: [Adjustment]) -> List<F64>? {
  flex = try Flex.of(@wheel.build, try @estimate_after(done))
  settled(@wheel, try turn_effects(@wheel.build, flex), done)
}

// The first pass, which takes the rim to be as stiff as it was when it was measured.
fn Stand.estimate_after(self, done: [Adjustment]) -> List<F64>? {
  settled(@wheel, @quarter_turns, done)
}

fn settled(wheel: Wheel, quarter_turns: [Effect], done: [Adjustment]) -> List<F64>? {
  var if_pushing = wheel.tensions()
  for adjustment in done {
    for i, added in quarter_turns[adjustment.spoke].tensions {
      if_pushing[i] += F64(adjustment.quarters) * added
    }
  }

  relax.settle_unloaded(wheel.build, quarter_turns, if_pushing)
}
