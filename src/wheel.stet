// A measured wheel. Lengths are in millimetres and forces in newtons, here and in every module.
//
// Spokes are counted from 0 at the valve, in the direction that the wheel rolls. The user counts
// them from 1.
import math { tau }
import ./chart { Chart }

const steel_modulus = 206_000.0  // N/mm²

// A spoke pulls, or it's slack. It never pushes.
pub type Tension = F64 where it >= 0.0

// How far a spoke's real tension may be from its figure, either way, since a gauge is read in
// steps. No turn or load changes it, and no chart goes past 5000 N.
pub type Doubt = F64 where 0.0 <= it <= 5000.0

// Crossed spokes repeat in fours: each flange has one that leads and one that trails.
pub const pattern_size = 4
pub type SpokeCount = Int where 8 <= it <= 144 and it % pattern_size == 0

pub type Side = left | right

// The stiffnesses are those of the rim's section: EI, EI and GJ in N·mm², and EA in N.
pub data Rim { radius: F64, radial: F64, lateral: F64, torsion: F64, axial: F64 }

// `offset` is the distance from the rim's plane, and `cross` is how many spokes each one crosses.
pub data Flange { radius: F64, offset: F64, cross: Int }

// The parts of a wheel and how they're laced, which no nipple can change.
pub data Build {
  spoke_count: SpokeCount,
  first_side: Side,
  rim: Rim,
  left: Flange,
  right: Flange,
  spoke_diameter: F64,
  thread_pitch: F64,
}

// What a mechanic measures, or would measure, at one spoke on the stand. `wobble` is how far the
// rim lies to the right of true, and `hop` is how far it lies outward. A "reading" is something
// else: a number in a tension gauge's own units, which a `Chart` turns into newtons.
pub data Measurement { tension: Tension, wobble: F64, hop: F64, doubt: Doubt = 0.0 }

pub spec fn Measurement.is_within(self, runout: F64) -> Bool {
  @wobble.abs() <= runout and @hop.abs() <= runout
}

// `reserve` is the tension that each spoke should keep under every load. With none, a slack spoke
// would pass for sound.
pub data Limits { tension: F64, wobble: F64, reserve: F64 } where reserve > 0.0

// `weight` is what rests on this wheel, and a bump multiplies it by `bump`.
pub data Burden { weight: F64, bump: F64 }

// `chart` is none if the tensions were given in newtons. A wobble that wasn't entered is taken
// as 0.
pub data Wheel {
  build: Build,
  measurements: List<Measurement>,
  limits: Limits,
  burden: Burden,
  chart: Chart? = none,
  is_wobble_entered: Bool,
} where measurements.size == build.spoke_count

// A force or a movement at a point of the rim: outward, along the rim as it rolls, and to the
// right.
pub data Vector { radial: F64, tangential: F64, lateral: F64 }

// `direction` has length 1, and points from the hub to the rim. `stiffness` is in N/mm.
pub data Spoke { side: Side, angle: F64, length: F64, direction: Vector, stiffness: F64 }

pub fn Build.side(self, index: Int) -> Side {
  if (index % 2 == 0) == (@first_side is :left) { :left } else { :right }
}

pub fn Build.spoke(self, index: Int) -> Spoke {
  side = @side(index)
  (flange, across) = match side {
    :left => (@left, @left.offset)
    :right => (@right, -@right.offset)
  }

  // The two spokes after the valve lean away from it, to leave room for a pump. So their hub ends
  // are ahead of their nipples, and they're the ones that pull when the rider pedals.
  lean = if index % pattern_size < 2 { 1.0 } else { -1.0 }
  hub_angle = lean * 2.0 * tau * F64(flange.cross) / F64(@spoke_count)
  outward = @rim.radius - flange.radius * hub_angle.cos()
  along = -flange.radius * hub_angle.sin()
  length = (outward * outward + along * along + across * across).sqrt()
  area = tau / 8.0 * @spoke_diameter * @spoke_diameter
  Spoke {
    side,
    angle: tau * F64(index) / F64(@spoke_count),
    length,
    direction: Vector {
      radial: outward / length,
      tangential: along / length,
      lateral: across / length,
    },
    stiffness: steel_modulus * area / length,
  }
}

pub fn Build.spokes(self) -> List<Spoke> { List.filled_by(@spoke_count, index => @spoke(index)) }

pub fn Wheel.tensions(self) -> List<F64> {
  @measurements.map(measurement => F64(measurement.tension))
}

// Returns how far the rim lies from true at its worst, sideways or up and down.
pub fn Wheel.runout(self) -> F64 {
  // It's the least bound that every measurement is within.
  claim every bound: F64 {
    (result <= bound)
      == (0.0 <= bound and every measurement in @measurements { measurement.is_within(bound) })
  }

  var worst = 0.0
  for measurement in @measurements {
    worst = max(worst, max(measurement.wobble.abs(), measurement.hop.abs()))
  }

  worst
}
