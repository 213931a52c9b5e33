import ./samples { wheel_with }

fn flex_at(tension: F64) -> Flex? { Flex.of(wheel_with([]).build, List.filled(36, tension)) }

test "every wave is in exactly one family" {
  spoke_count = each(8, 12, 32, 36, 144)
  var waves = List<Wave>()
  for family in 0..=spoke_count / 8 { waves.append(waves_in_family(family, spoke_count)) }

  expect waves.size == 3 + 6 * harmonics_per_spoke * spoke_count
  expect Set.of(waves).size == waves.size
}

test "it takes no force to move or tilt a loose ring" {
  rim = wheel_with([]).build.rim
  loose = Prestress { centring: 0.0, squeezing: 0.0 }
  tilt = Wave { direction: :lateral, harmonic: 1, is_late: false }
  expect ring_stiffness(rim, loose, tilt, tilt) == 0.0

  // To move the ring is to add the radial wave and take away the tangential one.
  radial = Wave { ..tilt, direction: :radial }
  tangential = Wave { ..tilt, direction: :tangential }
  expect ring_stiffness(rim, loose, radial, radial)
    == ring_stiffness(rim, loose, radial, tangential)
}

test "a push along a spoke moves the rim most at that spoke" {
  spoke = each(0..4)
  shape = (try flex_at(1000.0)).shapes(36, 0.0)[spoke]
  expect shape.radial.find_max_by(movement => movement) == spoke
}

test "a rim buckles if its spokes are tight enough" {
  expect flex_at(0.0) is not none and flex_at(1400.0) is not none
  expect flex_at(4000.0) is none
}
