// The ways that riding loads a rear wheel.
import ./flex { Shape }
import ./wheel { Burden, Vector }

// The road's force on the tyre, as fractions of the weight on the wheel. The brake is in the hub.
pub table Load | title: Str       | forward: F64 | rightward: F64 {
  rolling      | "rolling"        | 0.0          | 0.0
  pedalling    | "pedalling"      | 0.25         | 0.0
  braking      | "braking"        | -0.35        | 0.0
  sway_left    | "swaying left"   | 0.0          | -0.1
  sway_right   | "swaying right"  | 0.0          | 0.1
  bump         | "hitting a bump" | 0.0          | 0.0
}

// The bottom of the rim moves backward as the wheel rolls, so a forward force is against it.
pub fn Load.force(self, burden: Burden) -> Vector {
  upward = if self is :bump { burden.bump } else { 1.0 }
  Vector {
    radial: -upward * burden.weight,
    tangential: -@forward * burden.weight,
    lateral: @rightward * burden.weight,
  }
}

// Returns the tension that this load adds to one spoke at each angle, if no spoke goes slack.
pub fn Load.added_tension(self, burden: Burden, tyre: Shape) -> List<F64> {
  force = @force(burden)
  List.filled_by(tyre.radial.size, angle => {
    force.radial * tyre.radial[angle]
      + force.tangential * tyre.tangential[angle]
      + force.lateral * tyre.lateral[angle]
  })
}

test "the road pushes up under every load, and hardest on a bump" {
  burden = Burden { weight: 1000.0, bump: 3.0 }
  expect Load.all.map(load => load.force(burden).radial) == [-1e3, -1e3, -1e3, -1e3, -1e3, -3e3]
  expect Load.pedalling.force(burden).tangential == -250.0
  expect Load.sway_right.force(burden).lateral == 100.0
}
