// Lets a loaded rim settle on the spokes that can still pull, with one wheel angle in each lane.
//
// Each lane starts from the tensions that the load would give if spokes could push. A spoke that
// can't push lifts its nipple off the rim, and to the rest of the wheel that gap is the same as
// tightening the nipple until the push is gone. So a sweep visits each spoke, opens or closes its
// gap to bring its tension to zero, and passes the effect on to all the others. That's projected
// Gauss-Seidel. Neighbouring angles have the same few slack spokes, so the lanes skip the rest
// together.
import ./loads { Load }
import ./response { Effect, Response }
import ./wheel { Build, Wheel, pattern_size }

pub const lane_count = 8

// A number for each lane.
pub type Row = [F64; lane_count]

// A rim has settled once no visit would change a tension by this many newtons.
pub const tolerance = 1e-4

// A rim that lifts a nipple by this many millimetres is folding, and is past what the model covers.
const widest_gap = 5.0

// Settling slows down without limit as a rim gets close to folding.
pub const most_sweeps = 100_000

pub spec fn none_pushes(tensions: [Row]) -> Bool {
  every row in tensions {
    every k in 0..lane_count { row[k] >= 0.0 }
  }
}

// Within the tolerance, a spoke either pulls with its nipple on the rim, or is slack.
spec fn is_steady(tension: F64, gap: F64, stiffness: F64) -> Bool {
  tension >= -tolerance and (tension <= tolerance or gap * stiffness <= tolerance)
}

spec fn all_steady(effects: [Effect], gaps: [Row], tensions: [Row]) -> Bool {
  gaps.size == effects.size and tensions.size == effects.size and every j, effect in effects {
    j < effect.tensions.size
      and every k in 0..lane_count { is_steady(tensions[j][k], gaps[j][k], effect.tensions[j]) }
  }
}

// No spoke is close to slack, and each has a stiffness to work with.
spec fn all_taut(effects: [Effect], tensions: [Row]) -> Bool {
  tensions.size == effects.size and every j, effect in effects {
    j < effect.tensions.size
      and effect.tensions[j].is_finite()
      and every k in 0..lane_count { tensions[j][k] > tolerance }
  }
}

spec fn all_closed(gaps: [Row]) -> Bool {
  every row in gaps {
    every k in 0..lane_count { row[k] == 0.0 }
  }
}

// One wheel under one load.
pub type Lanes {
  quarter_turns: [Effect],
  at_rest: List<F64>,

  // What the load adds to each of the first four spokes, for over two whole turns of the wheel, so
  // that any other spoke can read a row of it from its own starting point.
  added: List<List<F64>>,
  pub readonly angle_count: Size,

  // Gaps are in quarter turns.
  gap_limit: F64,
}

pub fn Lanes.new(wheel: Wheel, response: Response, load: Load) -> Lanes {
  from response

  angle_count = response.tyre[0].radial.size
  Lanes {
    quarter_turns: response.quarter_turns,
    at_rest: wheel.tensions(),
    added: response.tyre.map(tyre => {
      turn = load.added_tension(wheel.burden, tyre)
      turn + turn + turn[..lane_count]
    }),
    angle_count,
    gap_limit: widest_gap_in_quarters(wheel.build),
  }
}

pub fn widest_gap_in_quarters(build: Build) -> F64 { widest_gap / (build.thread_pitch / 4.0) }

// Settles the wheel at `first_angle` in lane 0, and at the angles after it in the other lanes.
// Returns a row of tensions for each spoke, or none if the rim finds no steady shape in some lane.
pub simd fn Lanes.settle(self, first_angle: Size) -> List<Row>? {
  require first_angle < @angle_count

  claim if result is some(rows) { rows.size == @at_rest.size and none_pushes(rows) }

  angles_per_spoke = @angle_count / @at_rest.size
  if_pushing = List.filled_by(@at_rest.size, i => {
    start = @angle_count + first_angle - (i - i % pattern_size) * angles_per_spoke
    added = @added[i % pattern_size][start..start + lane_count]
    var row = [0.0; lane_count]
    for k in 0..lane_count { row[k] = @at_rest[i] + added[k] }
    row
  })

  relaxed(@quarter_turns, @gap_limit, if_pushing)
}

// Settles a wheel with no load, which is the same in every lane. `if_pushing` is the tensions that
// it would have if spokes could push. Returns none if the rim finds no steady shape.
pub simd fn settle_unloaded(
  build: Build,
  effects: [Effect],
  take if_pushing: List<F64>,
) -> List<F64>? {
  claim if result is some(tensions) {
    every tension in tensions { tension >= 0.0 }
  }

  if if_pushing.all(tension => tension >= 0.0) { return if_pushing }

  rows = if_pushing.map(tension => [tension; lane_count])
  (try relaxed(effects, widest_gap_in_quarters(build), rows)).map(row => row[0])
}

inline fn relaxed(effects: [Effect], gap_limit: F64, take if_pushing: List<Row>) -> List<Row>? {
  claim if result is some(rows) { rows.size == (old if_pushing).size and none_pushes(rows) }
  claim if all_taut(effects, old if_pushing) {
    result is some(rows) and identical(rows, old if_pushing)
  }

  var tensions = if_pushing, gaps = List.filled(tensions.size, [0.0; lane_count])
  for sweeps in 0..most_sweeps {
    invariant if all_taut(effects, old if_pushing) {
      sweeps == 0 and all_closed(gaps) and identical(tensions, old if_pushing)
    }

    match sweep(effects, gap_limit, edit gaps, edit tensions) {
      :settled => return rounded(tensions)
      :folding => return none
      :moving => {}
    }
  }

  none
}

type Progress = settled | moving | folding

inline fn sweep(
  effects: [Effect],
  gap_limit: F64,
  edit gaps: [Row],
  edit tensions: [Row],
) -> Progress {
  require gaps.size == effects.size, tensions.size == effects.size

  claim if result is :settled { all_steady(effects, gaps, tensions) }
  claim if all_taut(effects, old tensions) and all_closed(old gaps) {
    result is :settled and identical(tensions, old tensions)
  }

  var progress = Progress.settled
  for j, effect in effects {
    invariant if progress is :settled { all_steady(effects[..j], gaps[..j], tensions[..j]) }
    invariant if all_taut(effects, old tensions) and all_closed(old gaps) {
      progress is :settled and identical(tensions, old tensions) and all_closed(gaps)
    }

    stiffness = effect.tensions[j]
    var gap = gaps[j], step = [0.0; lane_count], moving_lanes = 0, folding_lanes = 0

    // The step is in newtons here, so that a spoke which is skipped costs no division. The
    // comparisons are written so that a tension that isn't a number never counts as settled.
    for k in 0..lane_count {
      (to_slack, to_closed) = (-tensions[j][k], -(gap[k] * stiffness))
      step[k] = if to_closed > to_slack { to_closed } else { to_slack }
    }

    for k in 0..lane_count { moving_lanes += Int(not (step[k].abs() <= tolerance)) }
    prove if all_taut(effects, old tensions) and all_closed(old gaps) {
      every k in 0..lane_count { step[k] == 0.0 }
    }

    if moving_lanes == 0 { continue }

    per_newton = 1.0 / stiffness
    for k in 0..lane_count { step[k] *= per_newton }
    for k in 0..lane_count { gap[k] += step[k] }
    for k in 0..lane_count { folding_lanes += Int(not (gap[k] <= gap_limit)) }
    if folding_lanes > 0 { return :folding }

    gaps[j] = gap
    progress = :moving
    added = effect.tensions[..tensions.size]
    for i in 0..tensions.size {
      var row = tensions[i]
      for k in 0..lane_count { row[k] += added[i] * step[k] }
      tensions[i] = row
    }
  }

  progress
}

// Settling leaves a slack spoke within the tolerance of zero, on either side, so this rounds it to
// exactly zero.
inline fn rounded(take tensions: List<Row>) -> List<Row> {
  claim result.size == (old tensions).size
  claim every i, row in old tensions {
    every k in 0..lane_count {
      identical(result[i][k], if row[k].abs() <= tolerance { 0.0 } else { row[k] })
    }
  }

  var rows = tensions
  for edit row in rows {
    for k in 0..lane_count {
      row[k] = if row[k].abs() <= tolerance { 0.0 } else { row[k] }
    }
  }

  rows
}
