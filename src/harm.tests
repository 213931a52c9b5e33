// Follows advice with the plain solver, and expects it to do no harm. Like that solver, this calls
// none of the program's code.
import ./plain { Frame, Span, pulled_runout, road_forces, tensions_after, wheel_after }
import ./response { Wobble }
import ./wheel { Measurement, Wheel }

// README.md promises these, in newtons and millimetres.
const tension_tolerance = 1.0
const wobble_tolerance = 0.01

// Most of these fall between the angles that the program tries.
const angle_count = 250

// Rolls the wheel's parts at these tensions through a whole turn under every load. Returns the
// least and the most that each spoke pulls.
pub fn spans_on_the_road(wheel: Wheel, tensions: [F64]) -> List<Span> {
  frame = Frame.of(wheel.build, tensions)
  var spans = tensions.map(tension => Span { low: tension, high: tension })
  for force in road_forces(wheel.burden) {
    for i, span in frame.rolled(tensions, force, angle_count) else panic("it folds") {
      spans[i] = Span { low: min(spans[i].low, span.low), high: max(spans[i].high, span.high) }
    }
  }

  spans
}

// Expects each spoke to keep its limits on the road, even if it's off by its doubt. Returns the
// least and the most that any spoke may pull.
fn expect_sound_on_the_road(wheel: Wheel, tensions: [F64]) -> Span {
  var spans = spans_on_the_road(wheel, tensions)
  for i, measurement in wheel.measurements {
    spans[i] = Span {
      low: spans[i].low - measurement.doubt,
      high: spans[i].high + measurement.doubt,
    }
  }

  low = spans.map(span => span.low).min() else panic("there are spokes")
  high = spans.map(span => span.high).max() else panic("there are spokes")
  expect low > 0.0 and low >= wheel.limits.reserve - tension_tolerance
  expect high <= wheel.limits.tension + tension_tolerance
  Span { low, high }
}

// Works down a list of spokes and their quarter turns, and measures every spoke after each line.
// Returns what the stand shows at the end.
fn expect_harmless_on_the_way(
  built: Wheel,
  earlier: [Int],
  lines: [(Int, Int)],
  wobble: Wobble,
) -> List<Measurement> {
  measured = tensions_after(built, earlier) else panic("it was measured")
  var quarters = copy earlier
  for (spoke, turn) in lines {
    expect quarters[spoke] == earlier[spoke] and turn != 0
    quarters[spoke] += turn
    for i, tension in tensions_after(built, quarters, wobble) else panic("it folds on the way") {
      for error in [-built.measurements[i].doubt, built.measurements[i].doubt] {
        expect tension + error <= max(built.limits.tension, measured[i] + error) + tension_tolerance
      }
    }
  }

  (wheel_after(built, quarters, wobble) else panic("it folds on the stand")).measurements
}

// What a finished wheel shows on the stand, how far out its rim is, and its span on the road.
pub data Outcome { measurements: List<Measurement>, runout: F64, span: Span }

// Follows the list, and then rides the wheel.
pub fn expect_harmless_list(wheel: Wheel, lines: [(Int, Int)], wobble: Wobble = :fixed) -> Outcome {
  earlier = List.filled(wheel.measurements.size, 0)
  expect_sound(wheel, expect_harmless_on_the_way(wheel, earlier, lines, wobble))
}

// The same, for a wheel that was measured after its nipples had turned by `earlier`. This begins
// from the wheel as it was built, so it takes nothing for granted about the measured wobble.
pub fn expect_harmless_list_after(wheel: Wheel, earlier: [Int], lines: [(Int, Int)]) -> Outcome {
  expect_sound(wheel, expect_harmless_on_the_way(wheel, earlier, lines, :fixed))
}

fn expect_sound(wheel: Wheel, take measurements: List<Measurement>) -> Outcome {
  runout = measurements
      .map(measurement => max(measurement.wobble.abs(), measurement.hop.abs()))
      .max()
    else panic("there are spokes")
  expect runout <= wheel.limits.wobble + wobble_tolerance
  span = expect_sound_on_the_road(wheel, measurements.map(measurement => F64(measurement.tension)))
  Outcome { measurements, runout, span }
}

// Laces a perfect rim to these tensions, and expects it to stay within the allowed wobble.
pub fn expect_true_enough(wheel: Wheel, tensions: [F64]) {
  expect pulled_runout(wheel.build, tensions) <= wheel.limits.wobble + wobble_tolerance
}

// Tensions the wheel again, and then rides it. Returns its span on the road.
pub fn expect_harmless_tensions(wheel: Wheel, tensions: [F64]) -> Span {
  expect_true_enough(wheel, tensions)
  expect_sound_on_the_road(wheel, tensions)
}
