// A tension gauge as NOTES.md describes it. It's slow, and calls none of the program's code.
import random

// `pairs` are readings and their newtons, loosest first. They and the step are whole quarters,
// which an F64 holds exactly, and the chart's ends are multiples of the step.
pub data Dial { pairs: List<(F64, F64)>, step: F64 }

// Returns a gauge that goes up to 2500 N or more. One step is worth about 10 N to 100 N at 1000 N.
pub fn drawn_dial(edit rng: random.Rng) -> Dial {
  step = 0.25 * F64(rng.between(1, 4))
  (apart, does_rise) = (step * F64(rng.between(4, 20)), rng.chance(0.5))
  var pairs: List<(F64, F64)> = [
    (if does_rise { 0.0 } else { 30.0 * apart }, F64(rng.between(100, 400))),
  ]
  loop {
    (reading, newtons) = pairs[pairs.size - 1]
    if newtons >= 2500.0 { return Dial { pairs, step } }
    next = reading + if does_rise { apart } else { -apart }
    pairs.push((next, (newtons * (1.2 + 0.2 * rng.float())).round()))
  }
}

// Returns none if the reading is off the chart.
pub fn Dial.newtons(self, reading: F64) -> F64? {
  for at in 1..@pairs.size {
    ((a, at_a), (b, at_b)) = (@pairs[at - 1], @pairs[at])
    if (reading - a) * (reading - b) <= 0.0 {
      return (at_a * (b - reading) + at_b * (reading - a)) / (b - a)
    }
  }

  none
}

// Returns the newtons at eleven places within half a step of the reading, if they're on the chart.
pub fn Dial.newtons_near(self, reading: F64) -> List<F64> {
  List.filled_by(11, at => reading + @step * F64(at - 5) / 10.0).filter_map(near => @newtons(near))
}

// Climbs from the loosest reading until the tension is no more than half a step further on. Returns
// none if it's off the chart.
pub fn Dial.reading(self, tension: F64) -> F64? {
  if not (@pairs[0].1 <= tension <= @pairs[@pairs.size - 1].1) { return none }
  tighter = @step * (@pairs[1].0 - @pairs[0].0).sign()
  var reading = @pairs[0].0
  while @newtons(reading + tighter / 2.0) is some(halfway) and halfway < tension {
    reading += tighter
  }

  reading
}

// Returns what a mechanic knows of a spoke after reading it: its tension and its doubt.
pub fn Dial.measure(self, real: F64) -> (F64, F64) {
  reading = @reading(real) else return (0.0, 0.0)
  tension = @newtons(reading) else panic("it's on the chart")
  (
    tension,
    @newtons_near(reading).map(near => (near - tension).abs()).max() else panic("so is this"),
  )
}

// Returns the lines that go in place of `tensions`.
pub fn Dial.lines_for(self, tensions: [F64]) -> Text {
  readings = tensions.map(tension => @reading(tension).map(reading => "{reading}") else "slack")
  """
    gauge {@pairs.map(((reading, newtons)) => "{reading} {newtons}").join(" ")}
    gauge_step {@step.to_fixed(2)}
    readings {readings.join(" ")}
    """
}
