import random
import ./plain { Frame, wheel_after }
import ./samples { Kind, wheel_of }

test "only the spokes that turn are listed" {
  expect listed([0, 2, 0, -1])
    == [Adjustment { spoke: 1, quarters: 2 }, Adjustment { spoke: 3, quarters: -1 }]
  expect listed([0, 0]).is_empty()
}

test "the lines that tighten can be sorted ahead of those that loosen" {
  lines = listed([-1, 0, 3, -2, 1]).reversed()
  expect Order.by_number.sorted(lines).map(line => Int(line.spoke)) == [0, 2, 3, 4]
  expect Order.tighten_first.sorted(lines).map(line => Int(line.spoke)) == [2, 4, 0, 3]
}

fn expect_alike(measurements: [Measurement], plain: [Measurement]) {
  for i, measurement in measurements {
    expect F64(measurement.tension).is_near(plain[i].tension, 1.0)
    expect measurement.wobble.is_near(plain[i].wobble, 0.01)
      and measurement.hop.is_near(plain[i].hop, 0.01)
  }
}

test "an adjusted wheel is the plain solver's" (kind: Kind, seed: u32) {
  set_time_limit(120s)
  var rng = random.new(seed)
  wheel = wheel_of(kind)
  var quarters = List.filled(wheel.measurements.size, 0)
  for _ in 0..8 { quarters[rng.below(quarters.size)] = rng.between(-2, 4) }

  adjusted = try applied(wheel, listed(quarters), :fixed)
  plain = try Frame.of(wheel.build, adjusted.tensions()).turned(wheel, quarters)
  expect_alike(adjusted.measurements, plain)
}

// The plain solver makes both sets of turns on the true wheel, so it needs no rule for growth. That
// also checks the rule that it has for a wheel whose past isn't known.
test "an elastic wobble goes where the plain solver takes it" (kind: Kind, seed: u32) {
  set_time_limit(120s)
  var rng = random.new(seed)
  built = wheel_of(kind)
  count = built.measurements.size
  var earlier = List.filled(count, 0), later = List.filled(count, 0)
  for _ in 0..8 {
    earlier[rng.below(count)] = rng.between(-2, 1)
    later[rng.below(count)] = rng.between(0, 4)
  }

  measured = try wheel_after(built, earlier)
  plain = (try wheel_after(built, List.filled_by(count, i => earlier[i] + later[i]))).measurements
  on_the_way = try (try Stand.of(measured)).tensions_after(listed(later), :elastic)
  for i, tension in on_the_way { expect tension.is_near(plain[i].tension, 1.0) }

  expect_alike((try applied(measured, listed(later), :elastic)).measurements, plain)
  expect_alike((try wheel_after(measured, later, :elastic)).measurements, plain)
}

test "turns that leave a nipple loose or buckle the rim have no result" {
  wheel = wheel_of(:town)
  expect applied(wheel, [Adjustment { spoke: 4, quarters: -20 }], :fixed) is none
  expect applied(wheel, listed(List.filled(36, 30)), :fixed) is none
}
