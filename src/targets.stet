// The even tensions that a mechanic is asked to set, and whether the gauge is fine enough for that.
import ./chart { Chart }
import ./promise { Promise }
import ./rebuild { side_tension }
import ./sound { Sound }
import ./wheel { Measurement, Wheel }

// `left` and `right` are in newtons. A wheel that's given in newtons has no gauge to be too coarse.
pub data Targets { left: F64, right: F64, promise: Promise, is_gauge_too_coarse: Bool }

pub fn Targets.of(even: Sound) -> Targets {
  Targets {
    left: side_tension(even.wheel, :left),
    right: side_tension(even.wheel, :right),
    promise: Promise.of(even),
    is_gauge_too_coarse: even.wheel.chart is some(chart) and is_too_coarse(chart, even),
  }
}

// Returns whether setting the spokes to their targets' readings may be unsafe, or gives a wheel
// that wouldn't be called sound. A target that's off the chart has no reading to be set to.
fn is_too_coarse(chart: Chart, even: Sound) -> Bool {
  if may_break_a_limit(chart, even) { return true }

  readings = even.wheel.tensions().filter_map(target => chart.reading_of(target))
  if readings.size < even.wheel.measurements.size { return false }
  Sound.of(wheel_at(chart, even.wheel, readings) else return true) is none
}

// Returns the true wheel of a file that has these readings, as they're printed. Returns none if one
// was rounded past the end of the chart, since that file is refused.
fn wheel_at(chart: Chart, wheel: Wheel, readings: [F64]) -> Wheel? {
  var measured = copy wheel
  for spoke, reading in readings {
    printed = chart.written(reading).to_float() else panic("it's written as a number")
    (tension, doubt) = (try chart.tension_at(printed), try chart.doubt_at(printed))
    measured.measurements[spoke] = Measurement { tension, wobble: 0.0, hop: 0.0, doubt }
  }

  measured
}

// Returns whether a tension within half a step of a target's reading would break the reserve or the
// limit, with the same swings.
fn may_break_a_limit(chart: Chart, even: Sound) -> Bool {
  limits = even.wheel.limits
  for spoke, strain in even.survey.spokes {
    target = even.wheel.measurements[spoke].tension
    (loosest, tightest) = chart.tensions_near(chart.reading_of(target) else continue)
    (low, high) =
      (strain.overall.low + (loosest - target), strain.overall.high + (tightest - target))
    if low < limits.reserve or high > limits.tension { return true }
  }

  false
}
