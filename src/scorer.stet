// Scores a set of turns cheaply enough for a search to try thousands of them.
//
// In a sound wheel no spoke goes slack, so every effect simply adds up, and each rule becomes a
// window that some figure has to stay in. The figures are the tension, the wobble and the hop at
// each spoke. A tension's window is what the limits leave after the spoke's swing and its doubt.
import ./loads { Load }
import ./response { Effect, Response }
import ./wheel { Side, Wheel, pattern_size }

const row_size = 16
type Row = [F32; row_size]

// Figures are in newtons. At this rate, a quarter turn moves each kind about as far.
const newtons_per_millimetre = 500.0

// Each figure, as its distance from the middle of its window.
pub type Figures { rows: List<Row> }

pub type Scorer {
  pub readonly measured: Figures,
  half_widths: List<Row>,
  ideals: List<Row>,  // Where the figures would be in a true wheel with even tensions.
  quarter_turns: List<List<Row>>,
}

// Both are sums of squares. `excess` is 0 once every figure is in its window.
pub data Score { excess: F32, unevenness: F32 }

pub Score is Ordered

// `value` is the figure as it was measured.
data Window { value: F64, low: F64, high: F64, ideal: F64 }

// The windows at one stiffness of the rim, and how far a quarter turn of each nipple moves their
// figures.
pub type Windows { all: List<Window>, quarter_turns: List<List<F64>> }

// Returns the most that any load takes from each of the first four spokes, as a negative number,
// and the most that any adds, if no spoke goes slack.
pub fn taut_swings(wheel: Wheel, response: Response) -> List<(F64, F64)> {
  response.tyre.map(tyre => {
    var drop = 0.0, rise = 0.0
    for load in Load.all {
      for added in load.added_tension(wheel.burden, tyre) {
        (drop, rise) = (min(drop, added), max(rise, added))
      }
    }

    (drop, rise)
  })
}

// Each window is narrowed by `margin` newtons at both ends, and so that its figure fits both with
// and without any `growth`. Returns none if that closes one.
pub fn Scorer.of(wheel: Wheel, response: Response, margin: F64, growth: Effect? = none) -> Scorer? {
  Windows.of(wheel, response, growth).narrowed(margin)
}

pub fn Windows.of(wheel: Wheel, response: Response, growth: Effect?) -> Windows {
  swings = taut_swings(wheel, response)
  limits = wheel.limits
  reach = limits.wobble * newtons_per_millimetre
  usual = Side.all.map(side => median_tension(wheel, side))
  var all = List<Window>()
  for i, measurement in wheel.measurements {
    (drop, rise) = swings[i % pattern_size]
    all.push(Window {
      value: measurement.tension,
      low: limits.reserve - drop + measurement.doubt,
      high: limits.tension - rise - measurement.doubt,
      ideal: usual[Int(wheel.build.side(i))],
    })

    for offset in [measurement.wobble, measurement.hop] {
      value = offset * newtons_per_millimetre
      all.push(Window { value, low: -reach, high: reach, ideal: 0.0 })
    }
  }

  if growth is some(effect) {
    for at, shift in per_figure(effect) {
      if shift > 0.0 { all[at].high -= shift } else { all[at].low -= shift }
    }
  }

  Windows { all, quarter_turns: response.quarter_turns.map(effect => per_figure(effect)) }
}

// Returns windows that a list fits if it does at any stiffness between these two. It may have up to
// so many quarter turns in all.
pub fn Windows.spanning(self, other: Windows, quarters: Int) -> Windows {
  var wide = copy self, errors = List.filled(@all.size, 0.0)
  for spoke, edit shifts in wide.quarter_turns {
    for at, others in other.quarter_turns[spoke] {
      errors[at] = max(errors[at], (shifts[at] - others).abs() / 2.0)
      shifts[at] = (shifts[at] + others) / 2.0
    }
  }

  for at, edit window in wide.all {
    window.low = min(window.low, other.all[at].low) - F64(quarters) * errors[at]
    window.high = max(window.high, other.all[at].high) + F64(quarters) * errors[at]
  }

  wide
}

// Returns none if taking `margin` newtons off both ends closes a window.
pub fn Windows.narrowed(self, margin: F64) -> Scorer? {
  if @all.any(window => window.half_width() < margin) { return none }

  Scorer {
    measured: Figures { rows: in_rows(@all.map(window => window.value - window.middle())) },
    half_widths: in_rows(@all.map(window => window.half_width() - margin)),
    ideals: in_rows(@all.map(window => window.ideal - window.middle())),
    quarter_turns: @quarter_turns.map(shifts => in_rows(shifts)),
  }
}

// Returns how far the effect moves each figure.
fn per_figure(effect: Effect) -> List<F64> {
  var shifts = List<F64>()
  for i, tension in effect.tensions {
    shifts.push(tension)
    shifts.push(effect.wobbles[i] * newtons_per_millimetre)
    shifts.push(effect.hops[i] * newtons_per_millimetre)
  }

  shifts
}

fn Window.middle(self) -> F64 { (@low + @high) / 2.0 }
fn Window.half_width(self) -> F64 { (@high - @low) / 2.0 }

fn median_tension(wheel: Wheel, side: Side) -> F64 {
  var tensions = List<F64>()
  for i, measurement in wheel.measurements {
    if wheel.build.side(i) == side { tensions.push(measurement.tension) }
  }

  tensions.sorted_by(tension => tension)[tensions.size / 2]
}

// The last row is filled with zeros, which add nothing to a score.
fn in_rows(values: [F64]) -> List<Row> {
  var rows = List.filled(values.size.ceil_div(row_size), [F32(0); row_size])
  for i, value in values { rows[i / row_size][i % row_size] = F32(value) }

  rows
}

pub fn Scorer.spoke_count(self) -> Size { @quarter_turns.size }

// Tightens a spoke by so many quarter turns.
pub simd fn Scorer.turn(self, edit figures: Figures, spoke: Int, quarters: Int) {
  steps = @quarter_turns[spoke]
  for r, edit row in figures.rows {
    step = steps[r]
    for k in 0..row_size { row[k] += F32(quarters) * step[k] }
  }
}

// Returns the score that the figures would have after such a turn.
pub simd fn Scorer.score_after(self, figures: Figures, spoke: Int, quarters: Int) -> Score {
  steps = @quarter_turns[spoke]
  var excess = [F32(0); row_size], unevenness = [F32(0); row_size]
  for r, row in figures.rows {
    (step, half_width, ideal) = (steps[r], @half_widths[r], @ideals[r])
    for k in 0..row_size {
      figure = row[k] + F32(quarters) * step[k]
      outside = figure.abs() - half_width[k]
      excess[k] += if outside > 0.0 { outside * outside } else { 0.0 }
      unevenness[k] += (figure - ideal[k]) * (figure - ideal[k])
    }
  }

  Score { excess: total(excess), unevenness: total(unevenness) }
}

// Returns whether that score would have no excess. It's much quicker, if most turns have some.
pub simd fn Scorer.fits_after(self, figures: Figures, spoke: Int, quarters: Int) -> Bool {
  steps = @quarter_turns[spoke]
  for r, row in figures.rows {
    (step, half_width) = (steps[r], @half_widths[r])
    var outside = 0
    for k in 0..row_size {
      outside += Int((row[k] + F32(quarters) * step[k]).abs() > half_width[k])
    }

    if outside > 0 { return false }
  }

  true
}

inline fn total(row: Row) -> F32 {
  var quarter = [F32(0); 4]
  for k in 0..4 {
    quarter[k] = (row[k] + row[k + 4]) + (row[k + 8] + row[k + 12])
  }

  (quarter[0] + quarter[2]) + (quarter[1] + quarter[3])
}
