import random
import ./plain
import ./samples { Kind, Parts, drawn_wheel, wheel_of, wheel_with }
import ./sound { Sound }

test "the two sides of an even wheel pull the rim sideways equally hard" {
  even = best_even(wheel_of(each(Kind.all)))
  var pull = 0.0
  for i, spoke in even.build.spokes() {
    pull += even.measurements[i].tension * spoke.direction.lateral
  }

  expect pull.abs() < 1.0
  expect side_tension(even, :right) > side_tension(even, :left)
}

test "an even wheel's rim is as far out as the plain solver's" (seed: u32) {
  var rng = random.new(seed)
  even = evenly(drawn_wheel(edit rng, :ordinary), 1000)
  expect even.runout().is_near(plain.pulled_runout(even.build, even.tensions()), 0.001)
}

type Softness = Int where 1 <= it <= 6
type Kilograms = Int where 0 <= it <= 250
type Hundreds = Int where 6 <= it <= 20

test "if any even tension makes a wheel sound, the best one does" (
  kind: Kind,
  softness: Softness,
  weight: Kilograms,
  limit: Hundreds,
) {
  set_time_limit(120s)
  var wheel = wheel_of(kind)
  wheel.build.rim.lateral /= F64(softness)
  wheel.build.rim.torsion /= F64(softness)
  wheel.burden.weight = 9.81 * F64(weight)
  wheel.limits.tension = 100.0 * F64(limit)

  if Sound.of(best_even(wheel)) is not none { return }
  for steps in 1..=10 * limit { expect room(evenly(wheel, 10 * steps)) < 0.0 }
}

test "a wheel has room exactly when it's sound" {
  even = evenly(wheel_of(:folding), each(400, 600, 800, 1000, 1200, 1300, 1400))
  expect (room(even) >= 0.0) == (Sound.of(even) is not none)
}

// The left side is so slack that a step often rounds to the same tension there.
test "a ripple in the room isn't taken for its peak" {
  set_time_limit(120s)
  wheel = wheel_with([
    "flange_offset 60 5",
    "rim_lateral 24",
    "rim_torsion 10",
    "tension_limit 1600",
    "reserve 1",
    "rider 30",
    "luggage 0",
  ])

  expect Sound.of(evenly(wheel, 1500)) is not none
  expect Sound.of(best_even(wheel)) is not none
  expect side_tension(best_even(wheel), :right) == 1500.0
}

test "no step has more room than the best one, if any has room at all" (parts: Parts, seed: u32) {
  set_time_limit(120s)
  var rng = random.new(seed)
  wheel = drawn_wheel(edit rng, parts)
  best = room(best_even(wheel))
  for steps in 1..=500 {
    if 10.0 * F64(steps) > wheel.limits.tension { break }
    found = room(evenly(wheel, 10 * steps))
    expect found <= best or found < 0.0
  }
}
