import random
import ./plain { Frame }
import ./samples { Kind, wheel_of }

test "only the spokes that turn are listed" {
  expect listed([0, 2, 0, -1])
    == [Adjustment { spoke: 1, quarters: 2 }, Adjustment { spoke: 3, quarters: -1 }]
  expect listed([0, 0]).is_empty()
}

test "an adjusted wheel is the plain solver's" (kind: Kind, seed: u32) {
  set_time_limit(120s)
  var rng = random.new(seed)
  wheel = wheel_of(kind)
  var quarters = List.filled(wheel.readings.size, 0)
  for _ in 0..8 { quarters[rng.below(quarters.size)] = rng.between(-2, 4) }

  adjusted = try applied(wheel, listed(quarters))
  plain = try Frame.of(wheel.build, adjusted.tensions()).turned(wheel, quarters)
  for i, reading in adjusted.readings {
    expect F64(reading.tension).is_near(plain[i].tension, 1.0)
    expect reading.wobble.is_near(plain[i].wobble, 0.01) and reading.hop.is_near(plain[i].hop, 0.01)
  }
}

test "turns that leave a nipple loose or buckle the rim have no result" {
  wheel = wheel_of(:town)
  expect applied(wheel, [Adjustment { spoke: 4, quarters: -20 }]) is none
  expect applied(wheel, listed(List.filled(36, 30))) is none
}
