// Rolls a wheel through a whole turn under each load, and records what each spoke goes through.
import parallel
import ./loads { Load }
import ./relax { Lanes, lane_count }
import ./response { Response }
import ./wheel { Tension, Wheel }

pub data Range { low: Tension, high: Tension }

pub fn Range.swing(self) -> F64 { @high - @low }

fn Range.widen(edit self, other: Range) {
  if other.low < @low { @low = other.low }
  if other.high > @high { @high = other.high }
}

// `overall` covers the wheel at rest and under each load that it settles under. `rolling` is what
// the spoke goes through in every turn on a smooth road, or none if the rim folds even then.
pub data Strain { overall: Range, rolling: Range?, slack_under: List<Load> }

pub data Survey { spokes: List<Strain>, folds_under: List<Load> }

// Returns none if the rim buckles at the wheel's own tensions.
pub fn Survey.of(wheel: Wheel) -> Survey? {
  claim if result is some(found) { found.spokes.size == wheel.readings.size }

  response = try Response.of(wheel.build, wheel.tensions())
  loads = Load.all
  turns = parallel.map(loads, load => roll(wheel, response, load))
  var survey = Survey {
    spokes: wheel.readings.map(reading => {
      overall = Range { low: reading.tension, high: reading.tension }
      Strain { overall, rolling: none, slack_under: [] }
    }),
    folds_under: [],
  }

  for at, load in loads {
    some(ranges) = turns[at] else {
      survey.folds_under.push(load)
      continue
    }

    for i, edit strain in survey.spokes {
      strain.overall.widen(ranges[i])
      if load is :rolling { strain.rolling = ranges[i] }
      if ranges[i].low == 0.0 { strain.slack_under.push(load) }
    }
  }

  survey
}

// Returns each spoke's range in one turn of the wheel, or none if the rim folds.
fn roll(wheel: Wheel, response: Response, load: Load) -> List<Range>? {
  lanes = Lanes(wheel, response, load)
  var ranges = List.filled(wheel.readings.size, Range { low: F64.infinity(), high: 0.0 })

  // Any lanes past the last angle start the next turn, and so only repeat the first ones.
  for first_angle in 0..lanes.angle_count by lane_count {
    rows = try lanes.settle(first_angle)
    for spoke, edit range in ranges {
      for tension in rows[spoke] { range.widen(Range { low: tension, high: tension }) }
    }
  }

  ranges
}
