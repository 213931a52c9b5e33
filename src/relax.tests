import random
import ./plain { Frame }
import ./samples { Kind, even_tensions, retensioned, wheel_of, wheel_with }

// README.md promises this, in newtons.
const promised_tolerance = 1.0

// Settles a row of angles, and compares one lane with the plain solver. Returns how many spokes are
// slack there.
fn compare(wheel: Wheel, load: Load, first_angle: Size, lane: Int) -> Int {
  tensions = wheel.tensions()
  response = Response.of(wheel.build, tensions) else panic("the samples don't buckle")
  var lanes = Lanes(wheel, response, load)
  expect lanes.settle(first_angle)

  turn = F64(first_angle + lane) / F64(lanes.angle_count)
  plain = Frame.of(wheel.build, tensions).loaded(tensions, load.force(wheel.burden), turn)
    else panic("the plain solver didn't settle")
  for spoke, expected in plain {
    expect F64(lanes.tension(spoke, lane)).is_near(expected, promised_tolerance)
  }

  plain.count(tension => tension == 0.0)
}

test "every lane matches the plain solver when spokes go slack" {
  wheel =
    retensioned(wheel_with([]), (i, tension) => if i % 5 == 0 { 100.0 } else { tension / 3.0 })
  expect compare(wheel, :bump, 355, each(0..lane_count)) >= 3
}

test "a wheel with no tension at all still settles" {
  wheel = retensioned(wheel_with([]), (_, _) => 0.0)
  expect compare(wheel, each(Load.all), 40, 3) >= 3
}

test "settled tensions match the plain solver" (kind: Kind, load: Load, seed: u32) {
  set_time_limit(120s)
  var rng = random.new(seed)
  looseness = rng.float()
  wheel = retensioned(wheel_of(kind), (_, tension) => {
    if rng.chance(0.1) { 0.0 } else { tension * looseness * (0.5 + 0.5 * rng.float()) }
  })

  _ = compare(wheel, load, rng.below(360), rng.below(lane_count))
}

test "a rim that folds under its load doesn't settle, for either solver" {
  wheel = wheel_with(["rim_lateral 40", "rim_torsion 15", "luggage 300", "bump 3"])
  tensions = wheel.tensions()
  response = try Response.of(wheel.build, tensions)
  var lanes = Lanes(wheel, response, :bump)
  expect not lanes.settle(0)
  expect Frame.of(wheel.build, tensions).loaded(tensions, Load.bump.force(wheel.burden), 0.0)
    is none
}

test "the fewest spokes and the most match the plain solver too" {
  count = each(8, 12, 144)
  wheel = wheel_with([
    "spokes {count}",
    "cross 1",
    "rim_radial 600",
    "rim_lateral 400",
    "rim_torsion 200",
    "luggage 60",
    even_tensions(count, 7800 / count, 9000 / count),
  ])

  expect compare(wheel, :bump, 88, 2) >= 1
}
