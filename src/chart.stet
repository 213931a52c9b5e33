// A tension gauge's chart, which says how many newtons its readings stand for. Between two pairs it
// follows a straight line, and beyond its ends it says nothing.

// A reading that's this close to halfway between two steps is taken to be halfway, since a step
// such as 0.01 has no exact F64.
const halfway_tolerance = 1e-10

// A reading of up to 1000 has this many decimals that rounding can't spoil.
const exact_decimals = 12

// Each reading goes with the newtons at the same index. The newtons rise, and the readings all rise
// or all fall. `step` is the finest that the gauge can be read, and was written with `decimals`.
pub data Chart { readings: List<F64>, newtons: List<F64>, step: F64, decimals: Size }
  where readings.size == newtons.size and readings.size >= 2

fn is_between(value: F64, one: F64, other: F64) -> Bool {
  one <= value <= other or other <= value <= one
}

// The value is between two neighbours in this column of a chart.
pub spec fn is_charted(column: [F64], value: F64) -> Bool {
  any at in 1..column.size {
    column[at - 1] <= value <= column[at] or column[at] <= value <= column[at - 1]
  }
}

// Finds the value in one column of a chart, and returns what's beside it in the other.
fn across(from: [F64], to: [F64], value: F64) -> F64? {
  require from.size == to.size

  claim (result is not none) == is_charted(from, value)
  claim if result is some(found) and to.all(number => number.is_finite()) { is_charted(to, found) }

  for at in 1..from.size {
    if not is_between(value, from[at - 1], from[at]) { continue }
    share = (value - from[at - 1]) / (from[at] - from[at - 1])
    found = to[at - 1] + share * (to[at] - to[at - 1])

    // Rounding could just miss the second pair, or go past it.
    return if share < 1.0 and is_between(found, to[at - 1], to[at]) { found } else { to[at] }
  }

  none
}

// Returns none if the reading is off the chart.
pub fn Chart.tension_at(self, reading: F64) -> F64? {
  claim (result is not none) == is_charted(@readings, reading)
  claim if result is some(tension) and @newtons.all(number => number.is_finite()) {
    is_charted(@newtons, tension)
  }

  across(@readings, @newtons, reading)
}

// Returns the least and the most newtons within half a step of a reading, as far as the chart goes.
pub fn Chart.tensions_near(self, reading: F64) -> (F64, F64) {
  (first, last) = (@readings[0], @readings[@readings.size - 1])
  ends = [reading - @step / 2.0, reading + @step / 2.0].map(end => {
    @tension_at(end.clamp(min(first, last), max(first, last))) else panic("it's on the chart")
  })

  (min(ends[0], ends[1]), max(ends[0], ends[1]))
}

// Returns how far the tension of a spoke with this reading may be from what the chart gives, or
// none if the reading is off the chart.
pub fn Chart.doubt_at(self, reading: F64) -> F64? {
  tension = try @tension_at(reading)
  (low, high) = @tensions_near(reading)
  max((tension - low).abs(), (high - tension).abs())
}

// Returns the nearest multiple of the step, or the looser if it's halfway. Returns none if the
// tension is off the chart.
pub fn Chart.reading_of(self, tension: F64) -> F64? {
  claim (result is not none) == is_charted(@newtons, tension)

  exact = try across(@newtons, @readings, tension)
  looser = if @readings[0] < @readings[1] { -halfway_tolerance } else { halfway_tolerance }
  ((exact + looser) / @step + 0.5).floor() * @step
}

// Writes a reading with as many decimals as the step was written with.
pub fn Chart.written(self, reading: F64) -> Text {
  exact = min(@decimals, exact_decimals)
  reading.to_fixed(exact) + "0".repeat(@decimals - exact)
}
