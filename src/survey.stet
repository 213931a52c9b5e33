// Rolls a wheel through a whole turn under each load, and records what each spoke goes through.
import parallel
import ./loads { Load }
import ./relax { Lanes, lane_count }
import ./response { Response }
import ./wheel { Tension, Wheel }

pub data Range { low: Tension, high: Tension }

pub fn Range.swing(self) -> F64 { @high - @low }

spec fn Range.holds(self, other: Range) -> Bool { @low <= other.low and other.high <= @high }

fn Range.widen(edit self, other: Range) {
  if other.low < @low { @low = other.low }
  if other.high > @high { @high = other.high }
}

// `overall` covers the wheel at rest and under each load that it settles under. `rolling` is what
// the spoke goes through in every turn on a smooth road, or none if the rim folds even then.
pub data Strain { overall: Range, rolling: Range?, slack_under: List<Load> }

pub data Survey { spokes: List<Strain>, folds_under: List<Load> }

// The rim settles at this angle, with this spoke's tension from `low` to `high`.
spec fn is_between(lanes: Lanes, angle: Int, spoke: Int, low: F64, high: F64) -> Bool {
  lane = angle % lane_count
  0 <= angle < lanes.angle_count
    and lanes.settle(angle - lane) is some(rows)
    and 0 <= spoke < rows.size
    and low <= rows[spoke][lane] <= high
}

// The same is true all the way around.
spec fn stays_between(lanes: Lanes, spoke: Int, low: F64, high: F64) -> Bool {
  every angle in 0..lanes.angle_count { is_between(lanes, angle, spoke, low, high) }
}

// The same is true of a wheel under a load, at angles that are a degree apart at most.
pub spec fn rolls_between(wheel: Wheel, load: Load, spoke: Int, low: F64, high: F64) -> Bool {
  Response.of(wheel.build, wheel.tensions()) is some(response)
    and Lanes(wheel, response, load).angle_count >= 360
    and stays_between(Lanes(wheel, response, load), spoke, low, high)
}

// The same is true with the spoke's doubt to spare, at both ends.
pub spec fn surely_rolls_between(
  wheel: Wheel,
  load: Load,
  spoke: Int,
  low: F64,
  high: F64,
) -> Bool {
  0 <= spoke < wheel.measurements.size and any range: Range {
    rolls_between(wheel, load, spoke, range.low, range.high)
      and low <= range.low - wheel.measurements[spoke].doubt
      and range.high + wheel.measurements[spoke].doubt <= high
  }
}

// Returns none if the rim buckles at the wheel's own tensions.
pub fn Survey.of(wheel: Wheel) -> Survey? {
  claim if result is some(found) { found.spokes.size == wheel.measurements.size }
  claim (result is none) == (Response.of(wheel.build, wheel.tensions()) is none)

  claim if result is some(found) {
    every strain in found.spokes { strain.slack_under.is_empty() or strain.overall.low == 0.0 }
  }

  // A spoke's range holds all that it goes through, unless the load is named as one that folds.
  claim if result is some(found) {
    every load: Load {
      found.folds_under.has(load) or every spoke, strain in found.spokes {
        rolls_between(wheel, load, spoke, strain.overall.low, strain.overall.high)
      }
    }
  }

  response = try Response.of(wheel.build, wheel.tensions())
  loads = Load.all
  turns = parallel.map(loads, load => roll(wheel, response, load))
  var survey = Survey {
    spokes: wheel.measurements.map(measurement => {
      overall = Range { low: measurement.tension, high: measurement.tension }
      Strain { overall, rolling: none, slack_under: [] }
    }),
    folds_under: [],
  }

  prove every at, load in loads {
    if turns[at] is some(ranges) {
      ranges.size == wheel.measurements.size and every spoke, range in ranges {
        rolls_between(wheel, load, spoke, range.low, range.high)
      }
    }
  }

  for at, load in loads {
    invariant every done in 0..at {
      if turns[done] is some(ranges) {
        every i, strain in survey.spokes { strain.overall.holds(ranges[i]) }
      } else {
        survey.folds_under.has(loads[done])
      }
    }

    some(ranges) = turns[at] else {
      survey.folds_under.push(load)
      continue
    }

    spec before = survey
    for i, edit strain in survey.spokes {
      invariant every j in 0..i { survey.spokes[j].overall.holds(ranges[j]) }
      invariant every j in 0..survey.spokes.size {
        survey.spokes[j].overall.holds(before.spokes[j].overall)
      }

      strain.overall.widen(ranges[i])
      if load is :rolling { strain.rolling = ranges[i] }
      if ranges[i].low == 0.0 { strain.slack_under.push(load) }
    }
  }

  survey
}

// Returns each spoke's range in one turn of the wheel, or none if the rim folds.
fn roll(wheel: Wheel, response: Response, load: Load) -> List<Range>? {
  claim Lanes(wheel, response, load).angle_count == response.tyre[0].radial.size
  claim if result is some(ranges) {
    ranges.size == wheel.measurements.size and every spoke, range in ranges {
      stays_between(Lanes(wheel, response, load), spoke, range.low, range.high)
    }
  }

  lanes = Lanes(wheel, response, load)
  var ranges = List.filled(wheel.measurements.size, Range { low: F64.infinity(), high: 0.0 })

  // Any lanes past the last angle start the next turn, and so only repeat the first ones.
  for first_angle in 0..lanes.angle_count by lane_count {
    invariant first_angle % lane_count == 0
    invariant every spoke, range in ranges {
      every angle in 0..min(first_angle, lanes.angle_count) {
        is_between(lanes, angle, spoke, range.low, range.high)
      }
    }

    rows = try lanes.settle(first_angle)
    spec before = ranges
    for spoke, edit range in ranges {
      invariant every i in 0..spoke {
        ranges[i].holds(before[i])
          and every k in 0..lane_count { ranges[i].low <= rows[i][k] <= ranges[i].high }
      }

      invariant every i in spoke..ranges.size { identical(ranges[i], before[i]) }

      for tension in rows[spoke] { range.widen(Range { low: tension, high: tension }) }
    }
  }

  ranges
}
