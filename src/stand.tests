import random
import ./adjustments { listed }
import ./plain
import ./samples { Kind, wheel_of }

// Returns how many spokes the turns leave slack.
fn compare_with_plain(wheel: Wheel, quarters: [Int]) -> Int {
  stand = Stand.of(wheel) else panic("the samples don't buckle")
  tensions = stand.tensions_after(listed(quarters)) else panic("it didn't settle")
  expected = plain.tensions_after(wheel, quarters) else panic("the plain solver didn't settle")
  for i, tension in tensions { expect tension.is_near(expected[i], 1.0) }

  tensions.count(tension => tension == 0.0)
}

test "a spoke that's loosened past slack doesn't push" {
  quarters = List.filled_by(36, i => if i == 4 or i == 5 { -20 } else { 0 })
  expect compare_with_plain(wheel_of(:town), quarters) == 2
}

test "tensions on the way are the plain solver's" (kind: Kind, seed: u32) {
  set_time_limit(120s)
  var rng = random.new(seed)
  wheel = wheel_of(kind)
  var quarters = List.filled(wheel.readings.size, 0)
  for _ in 0..6 { quarters[rng.below(quarters.size)] = rng.between(-12, 8) }

  _ = compare_with_plain(wheel, quarters)
}

test "turns that buckle the rim give no tensions" {
  expect (try Stand.of(wheel_of(:town))).tensions_after(listed(List.filled(36, 30))) is none
}
