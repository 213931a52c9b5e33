// Tells a search how its lists would fare on the stand, for as long as it's worth the wait. Nothing
// here is proved, and nothing here makes a list safe: src/stand.stet checks each one afterward.
//
// A long list takes far more work than a short one, and more again if spokes go slack on the way.
// The work is counted, and not timed, so that every machine gives the same answer. All of it is
// counted in this file, at the rates below, so changing one changes which long lists are found.
import math
import ./adjustments { listed }
import ./relax
import ./response { Effect }
import ./stand { Stand, add_turn }
import ./wheel { Build }

// This takes about 7 s, of the 20 s that README.md allows. The unit is one spoke's tension, worked
// out once.
const most_work = 12_000_000_000

// Lists of up to this many lines are quick, so they're tried even when the work is used up.
const always_tried = 8

// To try a line, the estimate copies the tensions, turns the nipple and finds the excess.
fn trial_work(spoke_count: Int) -> Int { 3 * spoke_count }

// A sweep looks at every tension, and passes each move on to them all. Working out a move takes
// about as long as passing it on to 40.
fn sweep_work(spoke_count: Int, moves: Int) -> Int { spoke_count + moves * (40 + spoke_count) }

// The stand takes about 80,000 for each spoke to check one line. This takes it that half of the
// lines that are left are checked at each point.
fn order_work(spoke_count: Int, lines: Int) -> Int {
  lines * (lines + 1) / 4 * spoke_count * 80_000
}

pub type Guide { stand: Stand, work_left: Int }

pub fn Guide.new(take stand: Stand, work_left: Int = most_work) -> Guide {
  Guide { stand, work_left }
}

pub fn Guide.gives_up_on(self, line_count: Int) -> Bool {
  line_count > always_tried and @work_left <= 0
}

// Returns the estimate, or infinity for a list that it gives up on.
pub fn Guide.excess_on_the_way(edit self, quarters: [Int]) -> F64 {
  if @gives_up_on(line_count(quarters)) { return F64.infinity() }

  (excess, work) = estimated_excess(@stand, quarters)
  @work_left -= work
  excess
}

// This asks the stand itself, and not the estimate.
pub fn Guide.finds_an_order(edit self, quarters: [Int]) -> Bool {
  lines = line_count(quarters)
  if @gives_up_on(lines) { return false }

  @work_left -= order_work(@stand.wheel.measurements.size, lines)
  @stand.order_of_work(quarters) is not none
}

fn line_count(quarters: [Int]) -> Int { quarters.count(turn => turn != 0) }

// Estimates how far these turns are from having an order of work. It follows the stand's rule at
// the measured stiffness, but where that's stuck it goes on with the line that does least harm.
// Returns the sum of the lines' excesses, which is 0 if it never sticks, and the work that it took.
fn estimated_excess(stand: Stand, quarters: [Int]) -> (F64, Int) {
  ceilings = List.filled_by(stand.wheel.measurements.size, spoke => stand.ceiling(spoke))
  var if_pushing = stand.wheel.tensions(), left = listed(quarters), total = 0.0, work = 0
  while not left.is_empty() {
    var next = 0, least = F64.infinity()
    for at, line in left {
      work += trial_work(if_pushing.size)
      var trial = copy if_pushing
      add_turn(edit trial, stand.quarter_turns, line)
      if not settle_quickly(stand.wheel.build, stand.quarter_turns, edit trial, edit work) {
        continue
      }

      excess = excess_over(ceilings, trial)
      if excess < least { (next, least) = (at, excess) }
      if least == 0.0 { break }
    }

    add_turn(edit if_pushing, stand.quarter_turns, left.remove(next))
    total += least
  }

  (total, work)
}

// Like a score's, it's a sum of squares of newtons.
simd fn excess_over(ceilings: [F64], take tensions: List<F64>) -> F64 {
  require ceilings.size == tensions.size

  var over = tensions
  for i in 0..over.size {
    over[i] = if over[i] > ceilings[i] { over[i] - ceilings[i] } else { 0.0 }
  }

  math.dot(over, over)
}

// Takes the same steps as `relax.settle_unloaded`, but in place and without lanes, since a search
// needs millions of these. It leaves a slack spoke within the tolerance of zero, and returns false
// if the rim finds no steady shape.
simd fn settle_quickly(
  build: Build,
  effects: [Effect],
  edit tensions: [F64],
  edit work: Int,
) -> Bool {
  work += sweep_work(tensions.size, moves: 0)
  if tensions.all(tension => tension >= 0.0) { return true }

  gap_limit = relax.widest_gap_in_quarters(build)
  var gaps = List.filled(tensions.size, 0.0)
  for _ in 0..relax.most_sweeps {
    var moves = 0, next = 0
    while next_not_taut(gaps, tensions, next) is some(j) {
      next = j + 1
      added = effects[j].tensions[..tensions.size]
      (to_slack, to_closed) = (-tensions[j], -(gaps[j] * added[j]))
      newtons = if to_closed > to_slack { to_closed } else { to_slack }
      if newtons.abs() <= relax.tolerance { continue }

      step = newtons * (1.0 / added[j])
      gaps[j] += step
      if not (gaps[j] <= gap_limit) { return false }

      for i in 0..tensions.size { tensions[i] += added[i] * step }
      moves += 1
    }

    work += sweep_work(tensions.size, moves)
    if moves == 0 { return true }
  }

  false
}

// Returns the first spoke, from `start` on, that pushes or has its nipple off the rim.
inline fn next_not_taut(gaps: [F64], tensions: [F64], start: Size) -> Size? {
  require gaps.size == tensions.size

  for j in start..tensions.size {
    if Int(gaps[j] != 0.0) + Int(not (tensions[j] >= 0.0)) > 0 { return j }
  }

  none
}
