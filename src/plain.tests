// The plain solver, which calls none of the program's code and uses none of its methods. It builds
// the rim from short straight beams, hangs it on the spokes that are taut, solves for every joint's
// movement, and repeats that until the same spokes are slack twice in a row.
import math { tau }
import ./response { Wobble }
import ./wheel { Build, Burden, Measurement, Vector, Wheel }

const least_joints = 288

// A joint moves outward, along and to the right, and turns about the same three axes.
const freedoms = 6
const band = 3 * freedoms

// Something that resists a weighted sum of the joints' movements.
data Spring { stiffness: F64, weights: List<(Int, F64)> }

fn Spring.stretch(self, movements: [F64]) -> F64 {
  @weights.sum(((at, weight)) => weight * movements[at])
}

// Numbers the joints down both sides of the ring at once, which keeps the matrix in a narrow band.
fn place(joint: Int, joints: Int) -> Int {
  around = joint.floor_mod(joints)
  freedoms * if 2 * around < joints { 2 * around } else { 2 * (joints - around) - 1 }
}

fn spoke_spring(build: Build, index: Int, at: Int) -> (Spring, F64) {
  is_left = (index % 2 == 0) == (build.first_side is :left)
  flange = if is_left { build.left } else { build.right }
  degrees = [720.0, 720.0, -720.0, -720.0][index % 4] * F64(flange.cross) / F64(build.spoke_count)
  x = build.rim.radius - flange.radius * degrees.to_radians().cos()
  y = -flange.radius * degrees.to_radians().sin()
  z = if is_left { flange.offset } else { -flange.offset }
  length = x.hypot(y).hypot(z)
  stiffness = 206e3 * math.pi * (build.spoke_diameter / 2.0).powi(2) / length
  weights: List<(Int, F64)> = [(at, x / length), (at + 1, y / length), (at + 2, z / length)]
  (Spring { stiffness, weights }, length)
}

// The beam from the joint at `a` to the one at `b`, with `hoop` newtons of compression in it.
fn beam_springs(build: Build, joints: Int, a: Int, b: Int, hoop: F64) -> List<Spring> {
  rim = build.rim
  (c, s) = ((math.pi / F64(joints)).cos(), (math.pi / F64(joints)).sin())
  length = 2.0 * rim.radius * s
  (cl, sl, l) = (2.0 * c / length, 2.0 * s / length, 2.0 / length)
  [
    Spring { stiffness: rim.axial / length, weights: [(a, s), (a + 1, -c), (b, s), (b + 1, c)] },
    Spring {
      stiffness: rim.torsion / length,
      weights: [(a + 3, s), (a + 4, -c), (b + 3, s), (b + 4, c)],
    },
    Spring { stiffness: rim.radial / length, weights: [(a + 5, -1.0), (b + 5, 1.0)] },
    Spring {
      stiffness: 3.0 * rim.radial / length,
      weights: [(a + 5, 1.0), (b + 5, 1.0), (a, -cl), (a + 1, -sl), (b, cl), (b + 1, -sl)],
    },
    Spring {
      stiffness: rim.lateral / length,
      weights: [(a + 3, -c), (a + 4, -s), (b + 3, c), (b + 4, -s)],
    },
    Spring {
      stiffness: 3.0 * rim.lateral / length,
      weights: [(a + 3, c), (a + 4, s), (b + 3, c), (b + 4, -s), (a + 2, l), (b + 2, -l)],
    },
    Spring { stiffness: -hoop / length, weights: [(a + 2, -1.0), (b + 2, 1.0)] },
  ]
}

// Item `band * i + d` is the matrix's entry in row i and column i + d.
fn add_spring(edit matrix: [F64], spring: Spring) {
  for (i, first) in spring.weights {
    for (j, second) in spring.weights {
      if j >= i {
        matrix[band * i + j - i] += spring.stiffness * first * second
      }
    }
  }
}

// Gaussian elimination, which leaves the upper triangle.
fn eliminate(take stiffness: List<F64>) -> List<F64> {
  var matrix = stiffness
  size = matrix.size / band
  for i in 0..size {
    for d in 1..min(band, size - i) {
      ratio = matrix[band * i + d] / matrix[band * i]
      if ratio == 0.0 { continue }
      for e in d..band {
        matrix[band * (i + d) + e - d] -= ratio * matrix[band * i + e]
      }
    }
  }

  matrix
}

// Returns the movements that these forces cause, from what `eliminate` left.
fn substitute(upper: [F64], take forces: List<F64>) -> List<F64> {
  var values = forces
  for i in 0..values.size {
    scaled = values[i] / upper[band * i]
    for d in 1..min(band, values.size - i) { values[i + d] -= upper[band * i + d] * scaled }
  }

  for i in reverse 0..values.size {
    for d in 1..min(band, values.size - i) { values[i] -= upper[band * i + d] * values[i + d] }
    values[i] /= upper[band * i]
  }

  values
}

// Hangs the rim on the spokes that are taut, and eliminates that matrix. Returns none if the frame
// is unstable.
fn hung(rim: [F64], spokes: [Spring], is_taut: [Bool]) -> List<F64>? {
  var matrix = copy rim
  for i, spoke in spokes {
    if is_taut[i] { add_spring(edit matrix, spoke) }
  }

  upper = eliminate(matrix)
  if upper.chunks(band).all(row => row[0] > 0.0) { upper } else { none }
}

// `all_taut` is kept because every load begins with it, and a whole turn has thousands of loads.
pub type Frame {
  joints: Int,
  radius: F64,
  rim: List<F64>,
  spokes: List<Spring>,
  all_taut: List<F64>?,
}

// The tensions stiffen the spokes sideways and compress the rim, evenly all the way around.
pub fn Frame.of(build: Build, tensions: [F64]) -> Frame {
  joints = least_joints.round_up(build.spoke_count)
  var spokes = List<Spring>(), hoop = 0.0, sideways = 0.0
  for i, tension in tensions {
    (spring, length) = spoke_spring(build, i, place(i * joints / tensions.size, joints))
    hoop += tension * spring.weights[0].1 / tau
    sideways += tension / length / F64(joints)
    spokes.push(spring)
  }

  var rim = List.filled(band * freedoms * joints, 0.0)
  for joint in 0..joints {
    (a, b) = (place(joint, joints), place(joint + 1, joints))
    for spring in beam_springs(build, joints, a, b, hoop) { add_spring(edit rim, spring) }
    add_spring(edit rim, Spring { stiffness: sideways, weights: [(a + 2, 1.0)] })
  }

  all_taut = hung(rim, spokes, List.filled(spokes.size, true))
  Frame { joints, radius: build.rim.radius, rim, spokes, all_taut }
}

// Returns the tensions and the joints' movements, or none if the rim finds no steady shape.
// `held` is each spoke's tension if the rim didn't move, and `balanced` is the part of that which
// the rim already bears.
fn Frame.balance(self, balanced: [F64], held: [F64], loads: [F64]) -> (List<F64>, List<F64>)? {
  var is_taut = List.filled(held.size, true)
  for _ in 0..50 {
    var forces = copy loads
    for i, spoke in @spokes {
      pull = if is_taut[i] { held[i] } else { 0.0 }
      for (at, weight) in spoke.weights { forces[at] += (balanced[i] - pull) * weight }
    }

    movements = if is_taut.has(false) {
      substitute(try hung(@rim, @spokes, is_taut), forces)
    } else {
      substitute(try @all_taut, forces)
    }

    pulls = List.filled_by(held.size, i => {
      held[i] + @spokes[i].stiffness * @spokes[i].stretch(movements)
    })

    now_taut = pulls.map(pull => pull > 0.0)
    if now_taut == is_taut { return (pulls.map(pull => max(pull, 0.0)), movements) }
    is_taut = now_taut
  }

  none
}

// Returns the tensions when the road is `turn` of the way around from spoke 0.
pub fn Frame.loaded(self, tensions: [F64], force: Vector, turn: F64) -> List<F64>? {
  var loads = List.filled(freedoms * @joints, 0.0)
  for piece in 0..200 {
    millimetres = (F64(piece) + 0.5) / 2.0 - 50.0
    position = (turn + millimetres / (tau * @radius)) * F64(@joints)
    before = position.floor().to_int() else panic("it's near the rim")
    past = position - position.floor()
    for (joint, share) in [(before, 1.0 - past), (before + 1, past)] {
      at = place(joint, @joints)
      loads[at] += force.radial * share / 200.0
      loads[at + 1] += force.tangential * share / 200.0
      loads[at + 2] += force.lateral * share / 200.0
    }
  }

  (try @balance(tensions, tensions, loads)).0
}

// The least and the most that a spoke pulls.
pub data Span { low: F64, high: F64 }

// Returns each spoke's span over a whole turn, in so many angles.
pub fn Frame.rolled(self, tensions: [F64], force: Vector, angles: Int) -> List<Span>? {
  var spans = List.filled(tensions.size, Span { low: F64.infinity(), high: -F64.infinity() })
  for angle in 0..angles {
    for i, tension in try @loaded(tensions, force, F64(angle) / F64(angles)) {
      spans[i] = Span { low: min(spans[i].low, tension), high: max(spans[i].high, tension) }
    }
  }

  spans
}

// The road's force under each load that README.md lists, in its order.
pub fn road_forces(burden: Burden) -> List<Vector> {
  weight = burden.weight
  rolling = Vector { radial: -weight, tangential: 0.0, lateral: 0.0 }
  [
    rolling,
    Vector { ..rolling, tangential: -0.25 * weight },
    Vector { ..rolling, tangential: 0.35 * weight },
    Vector { ..rolling, lateral: -0.1 * weight },
    Vector { ..rolling, lateral: 0.1 * weight },
    Vector { ..rolling, radial: -burden.bump * weight },
  ]
}

// Returns how far to the right each joint lies, on a smooth curve through the measured wobbles.
fn Frame.bent(self, wheel: Wheel) -> List<F64> {
  count = F64(wheel.measurements.size)
  var offsets = List.filled(freedoms * @joints, 0.0)
  for joint in 0..@joints {
    for i, measurement in wheel.measurements {
      half_angle = math.pi * (F64(joint) / F64(@joints) - F64(i) / count)
      share = if half_angle == 0.0 {
        1.0
      } else {
        (count * half_angle).sin() / half_angle.tan() / count
      }

      offsets[place(joint, @joints) + 2] += share * measurement.wobble
    }
  }

  offsets
}

// Returns the forces that held the measured wheel's bend, less those with which this frame resists
// the same bend.
fn Frame.unresisted(self, wheel: Wheel) -> List<F64> {
  measured = Frame.of(wheel.build, wheel.measurements.map(measurement => F64(measurement.tension)))
  offsets = @bent(wheel)
  var forces = List.filled(offsets.size, 0.0)
  for i in 0..forces.size {
    for d in 0..min(band, forces.size - i) {
      lost = measured.rim[band * i + d] - @rim[band * i + d]
      forces[i] += lost * offsets[i + d]
      if d > 0 { forces[i + d] += lost * offsets[i] }
    }
  }

  forces
}

// Returns what the stand would show after tightening each spoke by so many quarter turns.
pub fn Frame.turned(
  self,
  wheel: Wheel,
  quarters: [Int],
  wobble: Wobble = :fixed,
) -> List<Measurement>? {
  count = wheel.measurements.size
  before = wheel.measurements.map(measurement => F64(measurement.tension))
  held = List.filled_by(count, i => {
    before[i] + @spokes[i].stiffness * wheel.build.thread_pitch * F64(quarters[i]) / 4.0
  })

  loads = if wobble is :elastic { @unresisted(wheel) } else { List.filled(freedoms * @joints, 0.0) }
  (tensions, movements) = try @balance(before, held, loads)
  holes = @spokes.map(spoke => spoke.weights[0].0)
  mean = holes.sum(at => movements[at]) / F64(count)
  List.filled_by(count, i => {
    Measurement {
      tension: tensions[i],
      wobble: wheel.measurements[i].wobble + movements[holes[i] + 2],
      hop: wheel.measurements[i].hop + movements[holes[i]] - mean,
    }
  })
}

// Returns the tensions after those turns, in a frame that's as soft as the turns make it.
pub fn tensions_after(wheel: Wheel, quarters: [Int], wobble: Wobble = :fixed) -> List<F64>? {
  var tensions = wheel.measurements.map(measurement => F64(measurement.tension))
  for _ in 0..100 {
    measurements = try Frame.of(wheel.build, tensions).turned(wheel, quarters, wobble)
    change =
      List.filled_by(measurements.size, i => (measurements[i].tension - tensions[i]).abs()).sum()
    tensions = measurements.map(measurement => F64(measurement.tension))
    if change < 0.1 { return tensions }
  }

  none
}

// Returns the wheel that a mechanic would measure after those turns.
pub fn wheel_after(wheel: Wheel, quarters: [Int], wobble: Wobble = :fixed) -> Wheel? {
  frame = Frame.of(wheel.build, try tensions_after(wheel, quarters, wobble))
  Wheel { ..wheel, measurements: try frame.turned(wheel, quarters, wobble) }
}

// Returns the tensions, to the nearest newton, that hold the rim in its plane if the tighter side
// has `tight`.
pub fn balanced_tensions(build: Build, tight: F64) -> List<F64> {
  leans = List.filled_by(build.spoke_count, i => spoke_spring(build, i, 0).0.weights[2].1.abs())
  leans.map(lean => (tight * min(leans[0], leans[1]) / lean).round())
}

// Returns how far from true these tensions pull a rim that's flat and round without them, once it's
// centred. The spokes are made so soft that they keep their tensions as the rim moves.
pub fn pulled_runout(build: Build, tensions: [F64]) -> F64 {
  frame = Frame.of(Build { ..build, spoke_diameter: 1e-4 }, tensions)
  var matrix = copy frame.rim, forces = List.filled(freedoms * frame.joints, 0.0)
  for i, spoke in frame.spokes {
    add_spring(edit matrix, spoke)
    for (at, weight) in spoke.weights { forces[at] -= tensions[i] * weight }
  }

  movements = substitute(eliminate(matrix), forces)
  var worst = 0.0
  for axis in [0, 2] {
    offsets = frame.spokes.map(spoke => movements[spoke.weights[axis].0])
    mean = offsets.sum() / F64(offsets.size)
    for offset in offsets { worst = max(worst, (offset - mean).abs()) }
  }

  worst
}
