import ./samples { doubted, retensioned, wheel_with }

fn with_first_spoke_at(first: F64) -> Wheel {
  retensioned(wheel_with([]), (i, tension) => if i == 0 { first } else { tension })
}

// The first spoke loses 576 N on a bump, and gains 96 N when the rider pedals.
test "a spoke has to keep its reserve, and stay under the limit when it's loaded" {
  expect Sound.of(with_first_spoke_at(0.0)) is none
  expect Sound.of(with_first_spoke_at(620.0)) is none
  expect Sound.of(with_first_spoke_at(630.0)) is not none
  expect Sound.of(with_first_spoke_at(1300.0)) is not none
  expect Sound.of(with_first_spoke_at(1310.0)) is none
}

test "a spoke has to stay inside both limits by its own doubt" {
  wheel = with_first_spoke_at(each(650.0, 1280.0))
  expect Sound.of(doubted(wheel, 0, 20.0)) is not none
  expect Sound.of(doubted(wheel, 0, 30.0)) is none
  expect Sound.of(doubted(wheel, 1, 30.0)) is not none
}

test "the rim has to be true in every direction" {
  start = "{each("wobble", "hop")}{" 0".repeat(35)} {each("-", "")}"
  expect Sound.of(wheel_with(["{start}0.5"])) is not none
  expect Sound.of(wheel_with(["{start}0.51"])) is none
}

test "a wheel that buckles, or folds under just one load, isn't sound" {
  expect Sound.of(wheel_with(["rim_lateral 5"])) is none
  expect Sound.of(wheel_with(["bump 10", "luggage 100", "tension_limit 5000"])) is none
}
