import ./plain { Frame }
import ./samples { Kind, retensioned, wheel_of }
import ./wheel { Vector }

test "a quarter turn does what the plain solver says" {
  wheel = wheel_of(each(Kind.all))
  turned = each(0, 1, 6, 19)
  effect = (try Response.of(wheel.build, wheel.tensions())).quarter_turns[turned]
  quarters = List.filled_by(wheel.measurements.size, i => Int(i == turned))
  after = try Frame.of(wheel.build, wheel.tensions()).turned(wheel, quarters)
  for i, measurement in after {
    expect effect.tensions[i].is_near(measurement.tension - wheel.measurements[i].tension, 0.1)
    expect effect.wobbles[i].is_near(measurement.wobble, 0.001)
    expect effect.hops[i].is_near(measurement.hop, 0.001)
  }
}

test "a light force on the tyre does what the plain solver says" {
  wheel = wheel_of(each(Kind.all))
  angle = each(0, 14, 200)
  tensions = wheel.tensions()
  tyre = (try Response.of(wheel.build, tensions)).tyre
  force = Vector { radial: -400.0, tangential: -100.0, lateral: 50.0 }
  turn = F64(angle) / F64(angle_count(tensions.size))
  loaded = try Frame.of(wheel.build, tensions).loaded(tensions, force, turn)
  for j, shape in tyre {
    added = force.radial * shape.radial[angle]
      + force.tangential * shape.tangential[angle]
      + force.lateral * shape.lateral[angle]
    expect added.is_near(loaded[j] - tensions[j], 0.2)
  }
}

// These are what a mechanic knows without any model, so they'd catch a sign that both solvers
// share.
test "tightening a right spoke pulls the rim in and to the right, and pedalling pulls on it" {
  wheel = wheel_of(:town)
  response = try Response.of(wheel.build, wheel.tensions())
  effect = response.quarter_turns[0]
  expect 0.05 < effect.wobbles[0] < 0.3 and effect.hops[0] < 0.0

  // The road pushes the bike forward, which is against the way that the bottom of the rim moves.
  expect response.tyre[0].tangential.sum() < 0.0 and response.tyre[2].tangential.sum() > 0.0
}

test "the bottom spoke loses about a third of the load, and the top one gains little" {
  wheel = wheel_of(:town)
  radial = (try Response.of(wheel.build, wheel.tensions())).tyre[0].radial
  expect 0.25 < radial[0] < 0.45 and -0.05 < radial[180] < 0.0
}

test "a rim that only stands while every spoke is taut has no response" {
  build = wheel_of(:town).build
  var tension = 1400.0
  while Flex.of(build, List.filled(36, tension + 10.0)) is not none { tension += 10.0 }

  tensions = List.filled(36, tension)
  expect Response.of(build, tensions) is none

  // The plain solver agrees: the rim stands as it is, but not once a spoke is let off.
  wheel = retensioned(wheel_of(:town), (_, _) => tension)
  frame = Frame.of(build, tensions)
  expect frame.turned(wheel, List.filled(36, 0)) is not none
  expect frame.turned(wheel, List.filled_by(36, i => -200 * Int(i == 0))) is none
}

test angle_count {
  36  => 360
  32  => 384
  144 => 432
}
