// A wheel on the truing stand, while a mechanic is part of the way down a list.
import ./adjustments { Adjustment, listed, names_no_spoke_twice }
import ./flex { Flex }
import ./relax
import ./response { Effect, turn_effects }
import ./wheel { Wheel }

// `wheel` is as it was measured, and `quarter_turns` are for the stiffness that it had then.
pub type Stand { pub readonly wheel: Wheel, quarter_turns: List<Effect> }

// With these lines done, no spoke pulls more than both its limit and what it measured.
spec fn Stand.is_safe_after(self, done: [Adjustment]) -> Bool {
  @tensions_after(done) is some(tensions)
    and tensions.size == @wheel.readings.size
    and every i, tension in tensions {
      tension <= @wheel.limits.tension or tension <= @wheel.readings[i].tension
    }
}

pub spec fn Stand.is_safe_throughout(self, lines: [Adjustment]) -> Bool {
  every last in 0..lines.size { @is_safe_after(lines[..last + 1]) }
}

// Returns none if the rim buckles at the measured tensions.
pub fn Stand.of(wheel: Wheel) -> Stand? {
  flex = try Flex.of(wheel.build, wheel.tensions())
  Stand { wheel, quarter_turns: try turn_effects(wheel.build, flex) }
}

// Lists these turns in the order of work: each line is the lowest-numbered spoke that's left whose
// whole turn is safe at that point. Returns none if that gets stuck.
pub fn Stand.order_of_work(self, quarters: [Int]) -> List<Adjustment>? {
  claim if result is some(lines) {
    lines.size == quarters.count(turn => turn != 0)
      and names_no_spoke_twice(lines, quarters.size)
      and every line in lines { line.quarters == quarters[line.spoke] }
  }

  claim if result is some(lines) { @is_safe_throughout(lines) }

  var done = List<Adjustment>(), left = listed(quarters)
  while not left.is_empty() {
    next = try left.find_where(line => @is_safe_next(done, line))
    done.push(left.remove(next))
  }

  done
}

fn Stand.is_safe_next(self, done: [Adjustment], line: Adjustment) -> Bool {
  tensions = @tensions_after(done + [line]) else return false
  for spoke, tension in tensions {
    if not (tension <= @ceiling(spoke)) { return false }
  }

  true
}

// A spoke that measured over the limit may stay there on the way, but mustn't get any tighter.
fn Stand.ceiling(self, spoke: Int) -> F64 {
  (measured, limit) = (F64(@wheel.readings[spoke].tension), @wheel.limits.tension)
  if measured > limit { measured } else { limit }
}

// Returns each spoke's tension once these lines are done, or none if they would buckle the rim.
// It takes two passes, as `adjustments.applied` does, but here a spoke may go slack.
pub fn Stand.tensions_after(self, done: [Adjustment]) -> List<F64>? {
  flex = try Flex.of(@wheel.build, try @estimate_after(done))
  settled(@wheel, try turn_effects(@wheel.build, flex), done)
}

// The first pass, which takes the rim to be as stiff as it was when it was measured.
fn Stand.estimate_after(self, done: [Adjustment]) -> List<F64>? {
  settled(@wheel, @quarter_turns, done)
}

fn settled(wheel: Wheel, quarter_turns: [Effect], done: [Adjustment]) -> List<F64>? {
  var if_pushing = wheel.tensions()
  for adjustment in done {
    for i, added in quarter_turns[adjustment.spoke].tensions {
      if_pushing[i] += F64(adjustment.quarters) * added
    }
  }

  relax.settle_unloaded(wheel.build, quarter_turns, if_pushing)
}
