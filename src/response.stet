// How a wheel answers a turn of a nipple, or a force on its tyre, while every spoke is taut.
import ./flex { Flex, Shape, about_the_mean }
import ./wheel { Build, Spoke, Wheel, pattern_size }

// The tyre spreads the road's force over this much of the rim.
const contact_length = 100.0

// What something, such as tightening one nipple by a quarter turn, adds to the measurement at
// each spoke.
pub data Effect { tensions: List<F64>, wobbles: List<F64>, hops: List<F64> }

pub data Response {
  quarter_turns: List<Effect>,

  // For each of the first four spokes, the tension that's added by a newton on the tyre, in each
  // direction and at each angle. The first angle has the road under spoke 0.
  tyre: List<Shape>,
}

// The angles are a degree apart at most, and each spoke is at the bottom in one of them.
pub fn angle_count(spoke_count: Int) -> Int { 360.round_up(spoke_count) }

// Returns none if the rim would buckle at these tensions, or as soon as any one spoke went slack.
pub fn Response.of(build: Build, tensions: [F64]) -> Response? {
  claim if result is some(response) {
    response.tyre.size == pattern_size and every shape in response.tyre { shape.radial.size >= 360 }
  }

  flex = try Flex.of(build, tensions)
  spokes = build.spokes()
  quarter_turns = try turn_effects(build, flex)

  // By Maxwell's reciprocity, a force at a point stretches a spoke as far as the same force along
  // that spoke would move the point.
  var tyre = flex.shapes(angle_count(spokes.size), contact_length / build.rim.radius)
  for j, edit shape in tyre {
    stiffness = spokes[j].stiffness
    for edit value in shape.radial { value *= stiffness }
    for edit value in shape.tangential { value *= stiffness }
    for edit value in shape.lateral { value *= stiffness }
  }

  Response { quarter_turns, tyre }
}

// Returns what a quarter turn of each nipple does, or none if the rim would buckle as soon as any
// one spoke went slack.
pub fn turn_effects(build: Build, flex: Flex) -> List<Effect>? {
  spokes = build.spokes()
  at_holes = flex.shapes(spokes.size, 0.0)
  quarter_turns = List.filled_by(spokes.size, turned => {
    shortening(spokes, at_holes, turned, build.thread_pitch / 4.0)
  })

  for i, effect in quarter_turns {
    if not (effect.tensions[i] > 0.0) { return none }
  }

  quarter_turns
}

fn shortening(spokes: [Spoke], at_holes: [Shape], turned: Int, distance: F64) -> Effect {
  shape = at_holes[turned % pattern_size]
  rotation = turned - turned % pattern_size
  pull = spokes[turned].stiffness * distance

  // A rim that shrinks evenly is still round.
  shrinkage = shape.radial.sum() / F64(spokes.size)
  var effect = Effect { tensions: [], wobbles: [], hops: [] }
  for i, spoke in spokes {
    hole = (i - rotation).floor_mod(spokes.size)
    own = if i == turned { pull } else { 0.0 }
    effect.tensions.push(own - pull * along(spoke, shape, hole) * spoke.stiffness)
    effect.wobbles.push(-pull * shape.lateral[hole])
    effect.hops.push(-pull * (shape.radial[hole] - shrinkage))
  }

  effect
}

// Returns how far the rim moves along the line of a spoke, at this hole.
fn along(spoke: Spoke, shape: Shape, hole: Int) -> F64 {
  spoke.direction.radial * shape.radial[hole]
    + spoke.direction.tangential * shape.tangential[hole]
    + spoke.direction.lateral * shape.lateral[hole]
}

// What the measured wobble does when the whole wheel gets tighter or looser. A bend in the rim is
// `elastic`, and grows or shrinks. A bump on its wall or an error in measuring it is `fixed`.
pub type Wobble = fixed | elastic

// Returns what the measured wobble adds to each measurement, once the rim has this stiffness.
pub fn growth(wheel: Wheel, flex: Flex, wobble: Wobble) -> Effect {
  spokes = wheel.build.spokes()
  shape = if wobble is :elastic { flex.regrown(wheel) } else { Shape.flat(spokes.size) }
  Effect {
    tensions: List.filled_by(spokes.size, i => along(spokes[i], shape, i) * spokes[i].stiffness),
    wobbles: shape.lateral,
    hops: about_the_mean(shape.radial),
  }
}
