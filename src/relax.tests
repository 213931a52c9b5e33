import random
import ./plain { Frame }
import ./samples { Kind, even_tensions, retensioned, wheel_of, wheel_with }

// README.md promises this, in newtons.
const promised_tolerance = 1.0

// Settles a row of angles, and compares one lane with the plain solver. Returns how many spokes are
// slack there.
fn compare(wheel: Wheel, load: Load, first_angle: Size, lane: Int) -> Int {
  tensions = wheel.tensions()
  response = Response.of(wheel.build, tensions) else panic("the samples don't buckle")
  lanes = Lanes(wheel, response, load)
  rows = lanes.settle(first_angle) else panic("it didn't settle")

  turn = F64(first_angle + lane) / F64(lanes.angle_count)
  plain = Frame.of(wheel.build, tensions).loaded(tensions, load.force(wheel.burden), turn)
    else panic("the plain solver didn't settle")
  for spoke, expected in plain {
    expect rows[spoke][lane].is_near(expected, promised_tolerance)
  }

  plain.count(tension => tension == 0.0)
}

test "every lane matches the plain solver when spokes go slack" {
  wheel =
    retensioned(wheel_with([]), (i, tension) => if i % 5 == 0 { 100.0 } else { tension / 3.0 })
  expect compare(wheel, :bump, 355, each(0..lane_count)) >= 3
}

test "a wheel with no tension at all still settles" {
  wheel = retensioned(wheel_with([]), (_, _) => 0.0)
  expect compare(wheel, each(Load.all), 40, 3) >= 3
}

test "settled tensions match the plain solver" (kind: Kind, load: Load, seed: u32) {
  set_time_limit(120s)
  var rng = random.new(seed)
  looseness = rng.float()
  wheel = retensioned(wheel_of(kind), (_, tension) => {
    if rng.chance(0.1) { 0.0 } else { tension * looseness * (0.5 + 0.5 * rng.float()) }
  })

  _ = compare(wheel, load, rng.below(360), rng.below(lane_count))
}

test "a rim that folds under its load doesn't settle, for either solver" {
  wheel = wheel_with(["rim_lateral 40", "rim_torsion 15", "luggage 300", "bump 3"])
  tensions = wheel.tensions()
  response = try Response.of(wheel.build, tensions)
  lanes = Lanes(wheel, response, :bump)
  expect lanes.settle(0) is none
  expect Frame.of(wheel.build, tensions).loaded(tensions, Load.bump.force(wheel.burden), 0.0)
    is none
}

test "the fewest spokes and the most match the plain solver too" {
  count = each(8, 12, 144)
  wheel = wheel_with([
    "spokes {count}",
    "cross 1",
    "rim_radial 600",
    "rim_lateral 400",
    "rim_torsion 200",
    "luggage 60",
    even_tensions(count, 7800 / count, 9000 / count),
  ])

  expect compare(wheel, :bump, 88, 2) >= 1
}

// Nearly all of its spokes are slack under this load, so its rim drifts.
test "a rim that keeps moving is given up on" {
  wheel = wheel_with([
    "spokes 8",
    "cross 0 1",
    "tensions 20 21 20 19 19 18 21 22",
    "rim_diameter 175.637",
    "flange_diameter 149.695 12.172",
    "flange_offset 57.145 55.236",
    "spoke_diameter 4.497",
    "rim_radial 33.367",
    "rim_lateral 175.158",
    "rim_torsion 4.298",
    "rim_axial 15139.235",
    "rider 1.223",
    "luggage 184.89",
  ])

  response = try Response.of(wheel.build, wheel.tensions())
  lanes = Lanes(wheel, response, :sway_right)
  var first_angle = 0
  while first_angle < 360 and lanes.settle(first_angle) is not none { first_angle += lane_count }

  expect first_angle < 360
}
