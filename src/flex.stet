// Works out how the rim of a laced wheel bends when it's pushed along the line of one spoke.
//
// The rim is a thin ring, and its shape is a sum of waves around it. The lacing repeats every four
// spokes, which saves nearly all of the work. Only the first four spokes have to be solved for. And
// with p repeats, the spokes only tie wave n to the waves ±n, p ± n, 2p ± n and so on, so one large
// system falls apart into a small one for each such family.
import math { tau }
import ./cholesky
import ./wheel { Build, Rim, Spoke, Vector, Wheel, pattern_size }

// The shortest wave is half of the gap between two spokes.
const harmonics_per_spoke = 2

type Direction = radial | tangential | lateral

// One wave of the rim's shape. It goes as cos(harmonic·θ), or as a sine if it's tangential, and a
// late one lags by a quarter of its length. A radial wave then only interacts, through the rim,
// with the tangential wave that has the same harmonic and is as late.
data Wave { direction: Direction, harmonic: Int, is_late: Bool }

// `amplitudes[j]` is the wave's size when one newton pushes the rim along spoke j.
data Term { wave: Wave, amplitudes: [F64; pattern_size] }

// Waves that the spokes tie together, and how stiffly the wheel resists them.
data Family { waves: List<Wave>, stiffness: cholesky.Factor }

pub type Flex { prestress: Prestress, families: List<Family>, terms: List<Term> }

// How far each of some evenly spaced points on the rim moves, beginning at spoke 0.
pub data Shape { radial: List<F64>, tangential: List<F64>, lateral: List<F64> }

// What the spokes' tension does to the rim's lateral stiffness, in N/mm. Taut spokes pull the rim
// back toward its plane, but they also squeeze it, and a squeezed ring wants to buckle. Both are
// spread evenly around the rim.
data Prestress { centring: F64, squeezing: F64 }

fn Prestress.of(build: Build, tensions: [F64]) -> Prestress {
  var prestress = Prestress { centring: 0.0, squeezing: 0.0 }
  for i, spoke in build.spokes() {
    prestress.centring += tensions[i] / spoke.length
    prestress.squeezing += tensions[i] * spoke.direction.radial / build.rim.radius
  }

  prestress
}

// Returns none if the rim would buckle at these tensions.
pub fn Flex.of(build: Build, tensions: [F64]) -> Flex? {
  require tensions.size == build.spoke_count

  spokes = build.spokes()
  prestress = Prestress.of(build, tensions)
  var families = List<Family>(), terms = List<Term>()
  for index in 0..=spokes.size / pattern_size / 2 {
    waves = waves_in_family(index, spokes.size)
    (stiffness, solved) = try solve_family(waves, build.rim, spokes, prestress)
    families.push(Family { waves, stiffness })
    terms.append(solved)
  }

  Flex { prestress, families, terms }
}

fn waves_in_family(family: Int, spoke_count: Int) -> List<Wave> {
  repeats = spoke_count / pattern_size
  var waves = List<Wave>()
  for harmonic in 0..=harmonics_per_spoke * spoke_count {
    if min(harmonic % repeats, repeats - harmonic % repeats) != family { continue }

    for direction in Direction.all {
      for is_late in [false, true] {
        is_flat_sine = harmonic == 0 and is_late != (direction is :tangential)
        if not is_flat_sine { waves.push(Wave { direction, harmonic, is_late }) }
      }
    }
  }

  waves
}

fn solve_family(
  waves: [Wave],
  rim: Rim,
  spokes: [Spoke],
  prestress: Prestress,
) -> (cholesky.Factor, List<Term>)? {
  // How far each wave stretches each spoke, and how hard that spoke then pulls.
  cosines = cosine_table(spokes.size)
  stretches = waves.map(wave => wave.stretches(spokes, cosines))
  pulls = stretches.map(row => List.filled_by(spokes.size, i => row[i] * spokes[i].stiffness))
  stiffness = try cholesky.factor(waves.size, (a, b) => {
    ring_stiffness(rim, prestress, waves[a], waves[b]) + math.dot(pulls[a], stretches[b])
  })

  solved = List.filled_by(pattern_size, j => stiffness.solve(stretches.map(row => row[j])))
  terms = List.filled_by(waves.size, a => {
    Term { wave: waves[a], amplitudes: [solved[0][a], solved[1][a], solved[2][a], solved[3][a]] }
  })

  (stiffness, terms)
}

// Returns the stiffness, in N/mm, with which the rim ties one wave to another.
fn ring_stiffness(rim: Rim, prestress: Prestress, a: Wave, b: Wave) -> F64 {
  if a.harmonic != b.harmonic or a.is_late != b.is_late { return 0.0 }
  if (a.direction is :lateral) != (b.direction is :lateral) { return 0.0 }

  n = F64(a.harmonic)
  mean_square = if a.harmonic == 0 { 1.0 } else { 0.5 }
  if a.direction is :lateral {
    // The section is free to twist, so bending and torsion act as two springs in series.
    in_series = rim.lateral * rim.torsion * n * n / (rim.lateral + rim.torsion * n * n)
    elastic = tau * in_series * (n * n - 1.0).powi(2) / rim.radius.powi(3)
    return mean_square * (elastic + prestress.centring - prestress.squeezing * n * n)
  }

  // Strain goes as v + w' and curvature as w' - v'', where v is radial and w is tangential.
  (strain_a, curve_a) = if a.direction is :radial { (1.0, n * n) } else { (n, n) }
  (strain_b, curve_b) = if b.direction is :radial { (1.0, n * n) } else { (n, n) }
  stretching = rim.axial * strain_a * strain_b / rim.radius
  bending = rim.radial * curve_a * curve_b / rim.radius.powi(3)
  mean_square * tau * (stretching + bending)
}

// How far the rim lies from true at each spoke hole.
pub data Runout { wobbles: List<F64>, hops: List<F64> }

// Returns how far even tensions pull a rim that's flat and round without them, once it's centred.
// It zigzags between the two flanges, and bulges between spokes that lean together.
//
// The tensions are given, so the spokes add no stiffness and each harmonic stands alone. They
// repeat every four spokes, so only the first family is loaded.
pub fn pulled_runout(build: Build, tensions: [F64]) -> Runout {
  (rim, spokes, prestress) = (build.rim, build.spokes(), Prestress.of(build, tensions))
  cosines = cosine_table(spokes.size)
  var wobbles = List.filled(spokes.size, 0.0), hops = List.filled(spokes.size, 0.0)
  for wave in waves_in_family(0, spokes.size) {
    if wave.harmonic == 0 or wave.direction is :tangential { continue }

    force = -math.dot(tensions, wave.stretches(spokes, cosines))
    stiffness = ring_stiffness(rim, prestress, wave, wave)
    if wave.direction is :lateral {
      add_scaled(edit wobbles, wave.heights(cosines), force / stiffness)
      continue
    }

    // The tangential wave is free to follow the radial one, and passes its own force on to it.
    along = Wave { ..wave, direction: :tangential }
    tie = ring_stiffness(rim, prestress, wave, along)
    share = tie / ring_stiffness(rim, prestress, along, along)
    passed_on = share * math.dot(tensions, along.stretches(spokes, cosines))
    add_scaled(edit hops, wave.heights(cosines), (force + passed_on) / (stiffness - share * tie))
  }

  Runout { wobbles: about_the_mean(wobbles), hops: about_the_mean(hops) }
}

pub fn about_the_mean(values: [F64]) -> List<F64> {
  mean = values.sum() / F64(values.size)
  values.map(value => value - mean)
}

// Returns how far each spoke hole moves, with no nipple turned, when the measured wheel's rim gets
// this stiffness. A rim that's now softer no longer bears all of the force that held its wobble.
pub fn Flex.regrown(self, wheel: Wheel) -> Shape {
  (rim, count) = (wheel.build.rim, wheel.measurements.size)
  measured = Prestress.of(wheel.build, wheel.tensions())
  wobbles = wheel.measurements.map(measurement => measurement.wobble)
  cosines = cosine_table(count)
  var shape = Shape.flat(count)
  for family in @families {
    forces = family.waves.map(wave => {
      lost = ring_stiffness(rim, measured, wave, wave) - ring_stiffness(rim, @prestress, wave, wave)
      lost * wave.amplitude_in(wobbles, cosines)
    })

    for a, amplitude in family.stiffness.solve(forces) {
      wave = family.waves[a]
      shape.add(wave.direction, wave.heights(cosines), amplitude)
    }
  }

  shape
}

// Returns how much of this wave there is in the smoothest rim that has these wobbles at its holes.
fn Wave.amplitude_in(self, wobbles: [F64], cosines: [F64]) -> F64 {
  // A shorter wave looks like a longer one at the holes, and the shortest late one is flat there.
  is_seen = 2 * @harmonic + Int(@is_late) <= wobbles.size
  if @direction is not :lateral or not is_seen { return 0.0 }

  heights = @heights(cosines)
  math.dot(wobbles, heights) / math.dot(heights, heights)
}

// Returns the rim's shape for each of the first four spokes, at `count` points. Each point's
// movement is the average over the `arc` radians around it.
pub fn Flex.shapes(self, count: Size, arc: F64) -> List<Shape> {
  require count > 0 and count % 4 == 0

  claim result.size == pattern_size and every shape in result { shape.radial.size == count }

  cosines = cosine_table(count)
  var shapes = List.filled(pattern_size, Shape.flat(count))
  for term in @terms {
    half_phase = F64(term.wave.harmonic) * arc / 2.0
    blur = if half_phase == 0.0 { 1.0 } else { half_phase.sin() / half_phase }
    heights = term.wave.heights(cosines)
    for j in 0..pattern_size {
      shapes[j].add(term.wave.direction, heights, term.amplitudes[j] * blur)
    }
  }

  shapes
}

pub fn Shape.flat(count: Size) -> Shape {
  flat = List.filled(count, 0.0)
  Shape { radial: flat, tangential: flat, lateral: flat }
}

fn Shape.add(edit self, direction: Direction, heights: [F64], scale: F64) {
  match direction {
    :radial => add_scaled(edit @radial, heights, scale)
    :tangential => add_scaled(edit @tangential, heights, scale)
    :lateral => add_scaled(edit @lateral, heights, scale)
  }
}

pub simd fn add_scaled(edit totals: [F64], values: [F64], scale: F64) {
  require totals.size == values.size

  for i in 0..totals.size { totals[i] += values[i] * scale }
}

fn cosine_table(count: Size) -> List<F64> {
  List.filled_by(count, i => (tau * F64(i) / F64(count)).cos())
}

// Returns the wave's height at each point of a cosine table, whose size is a multiple of 4.
fn Wave.heights(self, cosines: [F64]) -> List<F64> {
  count = cosines.size
  quarters_behind = Int(@is_late) + Int(@direction is :tangential)
  stride = @harmonic % count
  var heights = List.filled(count, 0.0), at = (-quarters_behind * count / 4).floor_mod(count)
  for edit height in heights {
    height = cosines[at]
    at = if at + stride >= count { at + stride - count } else { at + stride }
  }

  heights
}

// Returns how far the wave stretches each spoke. The cosine table has a point for each.
fn Wave.stretches(self, spokes: [Spoke], cosines: [F64]) -> List<F64> {
  heights = @heights(cosines)
  List.filled_by(spokes.size, i => heights[i] * component(spokes[i].direction, @direction))
}

fn component(vector: Vector, direction: Direction) -> F64 {
  match direction {
    :radial => vector.radial
    :tangential => vector.tangential
    :lateral => vector.lateral
  }
}
