// Looks at every turn of one or two nipples, each with the stiffness that it would give the rim.
//
// The beam search tries every pair too, but at one stiffness, which can put a soft rim's swings out
// by tens of newtons. The stiffness goes by how much tension the turns add to the whole wheel, and
// working it out for every pair would be slow. So this takes a range of added tension, widens the
// windows to fit all of it, and halves the range for as long as any turns in it fit. What it finds
// are only proposals, which src/plan.stet checks.
import ./flex { Flex }
import ./response { Response, growth }
import ./scorer { Score, Scorer, Windows }
import ./stand { Stand }
import ./wheel { Wheel }

// A search of every pair tries up to two whole turns on a nipple, either way.
pub const reach = 8

// The last ranges are at most what a sixteenth of a quarter turn adds.
const halvings = 9

// How many newtons it stays inside each limit. That's about what the last ranges widen the windows
// by, so few proposals fail their check. It leaves 4 N of README.md's 5 N for the estimate's
// errors.
const margin = 1.0

// `size` is how many nipples to turn, and `per_quarter` is the total tension that each one adds.
data Task { wheel: read Wheel, size: Int, per_quarter: List<F64> }

// One end of a range. `windows` is none if the rim buckles with this much tension added.
data End { added: F64, windows: Windows? }

data Proposal { quarters: List<Int>, score: Score }

// Returns the quarter turns for every spoke, for each list of this size that may mend the wheel.
// Those that leave it most even come first.
pub fn at_their_own_stiffness(stand: Stand, size: Int) -> List<List<Int>> {
  require 1 <= size <= 2

  wheel = stand.wheel
  per_quarter = stand.quarter_turns.map(effect => effect.tensions.sum())
  task = Task { wheel, size, per_quarter }
  most_added =
    F64(size * reach) * (per_quarter.map(added => added.abs()).max() else panic("there are spokes"))

  // A range leaves out its top, and a wheel can't lose more tension than it has.
  (stiff, soft) = (task.end(-min(most_added, wheel.tensions().sum())), task.end(most_added + 1.0))
  found = task.proposals_between(stiff, soft, halvings)
  found.sorted_by(proposal => proposal.score).map(proposal => proposal.quarters)
}

fn Task.end(self, added: F64) -> End { End { added, windows: @windows_with(added) } }

fn Task.windows_with(self, added: F64) -> Windows? {
  prestress = @wheel.tensions().map(tension => tension + added / F64(@wheel.measurements.size))
  grown = growth(@wheel, try Flex.of(@wheel.build, prestress), :elastic)
  Windows.of(@wheel, try Response.of(@wheel.build, prestress), grown)
}

fn Task.proposals_between(self, stiff: End, soft: End, halvings_left: Int) -> List<Proposal> {
  first = stiff.windows else return []
  if halvings_left == 0 {
    scorer = first.spanning(soft.windows else first, @size * reach).narrowed(margin) else return []
    return @fitting(scorer, stiff.added, soft.added, Int.max_value())
  }

  // If the rim buckles inside the range, then nothing bounds its swings.
  if soft.windows is some(last) {
    scorer = first.spanning(last, @size * reach).narrowed(margin) else return []
    if @fitting(scorer, stiff.added, soft.added, 1).is_empty() { return [] }
  }

  middle = @end((stiff.added + soft.added) / 2.0)
  @proposals_between(stiff, middle, halvings_left - 1)
    + @proposals_between(middle, soft, halvings_left - 1)
}

// Returns up to `most` of the lists that add from `low` up to `high` newtons, and fit the windows.
fn Task.fitting(self, scorer: Scorer, low: F64, high: F64, most: Int) -> List<Proposal> {
  var found = List<Proposal>()
  for (first, first_turn) in @openings() {
    var figures = copy scorer.measured
    scorer.turn(edit figures, first, first_turn)
    for spoke in (if first_turn == 0 { 0 } else { first + 1 })..scorer.spoke_count() {
      for turn in -reach..=reach {
        added = F64(first_turn) * @per_quarter[first] + F64(turn) * @per_quarter[spoke]
        if turn == 0 or not (low <= added < high) { continue }
        if not scorer.fits_after(figures, spoke, turn) { continue }

        var quarters = List.filled(scorer.spoke_count(), 0)
        quarters[first] += first_turn
        quarters[spoke] += turn
        found.push(Proposal { quarters, score: scorer.score_after(figures, spoke, turn) })
        if found.size == most { return found }
      }
    }
  }

  found
}

// Returns each spoke and turn that a pair may begin with. A single nipple follows a turn of 0.
fn Task.openings(self) -> List<(Int, Int)> {
  if @size == 1 { return [(0, 0)] }

  var openings = List<(Int, Int)>()
  for spoke in 0..@per_quarter.size {
    for turn in 1..=reach { openings.extend([(spoke, turn), (spoke, -turn)]) }
  }

  openings
}
