// A list of nipples to turn, and the wheel that a mechanic gets by following it.
import ./flex { Flex, add_scaled }
import ./response { Wobble, growth, turn_effects }
import ./stand { Stand }
import ./wheel { Measurement, Tension, Wheel }

// Whole quarter turns, which tighten if they're positive.
pub type Quarters = Int where it != 0

pub data Adjustment { spoke: Size, quarters: Quarters }

// Which lines of a list should go first, if they're safe.
pub type Order = by_number | tighten_first

pub spec fn Order.puts_ahead(self, line: Adjustment, other: Adjustment) -> Bool {
  if self is :tighten_first and (line.quarters > 0) != (other.quarters > 0) {
    line.quarters > 0
  } else {
    line.spoke < other.spoke
  }
}

pub spec fn Order.is_kept_by(self, lines: [Adjustment]) -> Bool {
  every j in 0..lines.size {
    every i in 0..j { not @puts_ahead(lines[j], lines[i]) }
  }
}

pub fn Order.sorted(self, lines: [Adjustment]) -> List<Adjustment> {
  claim is_permutation(result, lines) and @is_kept_by(result)

  lines.sorted_by(line => (self is :tighten_first and line.quarters < 0, line.spoke))
}

pub spec fn names_no_spoke_twice(adjustments: [Adjustment], spoke_count: Int) -> Bool {
  (every adjustment in adjustments { adjustment.spoke < spoke_count })
    and every j in 0..adjustments.size {
      every i in 0..j { adjustments[i].spoke != adjustments[j].spoke }
    }
}

// The list is in the order of the spokes' numbers, so no spoke is on it twice.
pub spec fn goes_once_around(adjustments: [Adjustment], spoke_count: Int) -> Bool {
  (every adjustment in adjustments { adjustment.spoke < spoke_count })
    and every j in 0..adjustments.size {
      every i in 0..j { adjustments[i].spoke < adjustments[j].spoke }
    }
}

// Lists the spokes whose item of `quarters` isn't 0.
pub fn listed(quarters: [Int]) -> List<Adjustment> {
  claim goes_once_around(result, quarters.size)
  claim result.size == quarters.count(turn => turn != 0)
  claim every adjustment in result { adjustment.quarters == quarters[adjustment.spoke] }

  var adjustments = List<Adjustment>()
  for spoke, turn in quarters {
    if turn != 0 { adjustments.push(Adjustment { spoke, quarters: turn }) }
  }

  adjustments
}

// Returns none if the turns would buckle the rim, or leave a nipple loose on the stand.
pub fn applied(wheel: Wheel, adjustments: [Adjustment], wobble: Wobble) -> Wheel? {
  claim if result is some(after) {
    identical(after, Wheel { ..wheel, measurements: after.measurements })
      and every i, before in wheel.measurements {
        identical(after.measurements[i].doubt, before.doubt)
      }
  }

  stand = try Stand.of(wheel)
  flex = try Flex.of(wheel.build, try stand.tensions_after(adjustments, wobble))
  quarter_turns = try turn_effects(wheel.build, flex)
  var change = growth(wheel, flex, wobble)
  for adjustment in adjustments {
    (effect, quarters) = (quarter_turns[adjustment.spoke], F64(adjustment.quarters))
    add_scaled(edit change.tensions, effect.tensions, quarters)
    add_scaled(edit change.wobbles, effect.wobbles, quarters)
    add_scaled(edit change.hops, effect.hops, quarters)
  }

  var measurements = List<Measurement>()
  for i, before in wheel.measurements {
    measurements.push(Measurement {
      tension: try Tension.of(before.tension + change.tensions[i]),
      wobble: before.wobble + change.wobbles[i],
      hop: before.hop + change.hops[i],
      doubt: before.doubt,
    })
  }

  Wheel { ..wheel, measurements }
}
