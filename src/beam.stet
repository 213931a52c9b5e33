// Looks for a few nipples to turn that bring every figure into its window.
//
// It's a beam search: each round adds one more spoke to the best lists so far, and then fine-tunes
// their turns. It can miss a list that exists, and what it finds is only a proposal, which
// src/plan.stet checks.
import ./guide { Guide }
import ./pairs { reach }
import ./scorer { Figures, Score, Scorer }

const beam_width = 48

// Finding an order of work is slow, so a round only tries it on this many of its best lists.
const most_orders = 4

// `chosen` is sorted, and may include a spoke whose turn has been tuned back to 0.
data Candidate { chosen: List<Int>, quarters: List<Int>, figures: Figures, score: Score }

// A spoke, and the quarter turns to add to it.
type Move = (Int, Int)

// One more spoke for the candidate at `parent`.
data Extension { parent: Int, spoke: Int, quarters: Int, score: Score }

// Returns the quarter turns for every spoke, of which at most `most` aren't 0. Of the shortest
// lists that it finds, it returns the one that leaves the wheel most even.
//
// With a `guide`, the list also has to have an order of work, and what a candidate would
// overtighten on the way counts against it. The search then ends early if the guide gives up.
pub fn shortest(scorer: Scorer, most: Int, edit guide: Guide?) -> List<Int>? {
  untouched = Candidate {
    chosen: [],
    quarters: List.filled(scorer.spoke_count(), 0),
    figures: scorer.measured,
    score: scorer.score_after(scorer.measured, 0, 0),
  }

  var beam: List<Candidate> = [untouched]
  for size in 1..=min(most, scorer.spoke_count()) {
    if guide is some(given) and given.gives_up_on(size) { break }
    beam = next_beam(scorer, edit guide, beam)
    if first_solved(edit guide, beam) is some(quarters) { return quarters }
    if size != 2 { continue }
    paired = pairs_at_this_stiffness(scorer, edit guide, untouched)
    if first_solved(edit guide, paired) is some(quarters) { return quarters }
  }

  none
}

// Returns the turns of the best candidate that will do. They're sorted best first.
fn first_solved(edit guide: Guide?, candidates: [Candidate]) -> List<Int>? {
  for candidate in candidates.first_items(most_orders) {
    if candidate.score.excess != 0.0 { break }

    // The score only estimates the way there, with no change of stiffness or growth of wobble.
    if edit guide is some(given) and not given.finds_an_order(candidate.quarters) { continue }
    return candidate.quarters
  }

  none
}

// Returns the pairs of spokes that bring every figure into its window, best first. The beam misses
// a pair whose turns only help together, and there are few enough pairs to try them all.
//
// Like the beam, this goes by the scorer's one stiffness, which is why it's quick. It tunes the
// second turn, so only the first has to be within reach.
fn pairs_at_this_stiffness(
  scorer: Scorer,
  edit guide: Guide?,
  untouched: Candidate,
) -> List<Candidate> {
  var solved = List<Candidate>()
  for first in 0..scorer.spoke_count() {
    for first_turn in -reach..=reach {
      if first_turn == 0 { continue }

      var half = copy untouched
      half.turn(scorer, first, first_turn)
      for second in first + 1..scorer.spoke_count() {
        (second_turn, score) = best_turn(scorer, half.figures, second)
        if score.excess != 0.0 { continue }

        var pair = Candidate { ..half, chosen: [first, second] }
        pair.turn(scorer, second, second_turn)
        pair.score = pair.with_the_way(edit guide, [], score)
        solved.push(pair)
      }
    }
  }

  solved.sorted_by(pair => pair.score)
}

// Returns the best candidates that have one more spoke, best first.
fn next_beam(scorer: Scorer, edit guide: Guide?, beam: [Candidate]) -> List<Candidate> {
  var extensions = List<Extension>()
  for parent, candidate in beam {
    for spoke in 0..scorer.spoke_count() {
      if candidate.chosen.has(spoke) { continue }
      (quarters, score) = best_turn(scorer, candidate.figures, spoke)
      extensions.push(Extension { parent, spoke, quarters, score })
    }
  }

  extensions.sort_by(extension => extension.score)
  var next = List<Candidate>(), seen = Set<List<Int>>()
  for extension in extensions {
    if next.size == beam_width { break }
    chosen = (beam[extension.parent].chosen + [extension.spoke]).sorted()
    if seen.has(chosen) { continue }
    seen.add(chosen)

    var candidate = Candidate { ..beam[extension.parent], chosen, score: extension.score }
    candidate.turn(scorer, extension.spoke, extension.quarters)
    candidate.score = candidate.with_the_way(edit guide, [], extension.score)
    while candidate.tune(scorer, edit guide) {}
    next.push(candidate)
  }

  next.sort_by(candidate => candidate.score)
  next
}

// Returns the best turn other than 0, even if it makes things worse, since a later spoke may make
// up for it. The score is convex, so this can stop at the first step that doesn't help.
fn best_turn(scorer: Scorer, figures: Figures, spoke: Int) -> (Int, Score) {
  tighter = scorer.score_after(figures, spoke, 1)
  looser = scorer.score_after(figures, spoke, -1)
  step = if looser < tighter { -1 } else { 1 }
  var quarters = step, score = if looser < tighter { looser } else { tighter }
  loop {
    further = scorer.score_after(figures, spoke, quarters + step)
    if not (further < score) { return (quarters, score) }
    quarters += step
    score = further
  }
}

// The caller sets the score.
fn Candidate.turn(edit self, scorer: Scorer, spoke: Int, quarters: Int) {
  @quarters[spoke] += quarters
  scorer.turn(edit @figures, spoke, quarters)
}

// Makes the best change of a quarter turn to one or two of the chosen spokes, and returns false if
// none helps. It takes two at once to tighten a stretch of the rim without pulling it aside.
fn Candidate.tune(edit self, scorer: Scorer, edit guide: Guide?) -> Bool {
  var best: [Move; 2]? = none
  for at, first in @chosen {
    for first_step in [1, -1] {
      alone = scorer.score_after(@figures, first, first_step)
      if @improvement(edit guide, [(first, first_step)], alone) is some(score) {
        @score = score
        best = [(first, first_step), (first, 0)]
      }

      var trial = copy @figures
      scorer.turn(edit trial, first, first_step)
      for second in @chosen[at + 1..] {
        for second_step in [1, -1] {
          together = scorer.score_after(trial, second, second_step)
          both = [(first, first_step), (second, second_step)]
          if @improvement(edit guide, both, together) is some(score) {
            @score = score
            best = both
          }
        }
      }
    }
  }

  moves = best else return false
  for (spoke, step) in moves { @turn(scorer, spoke, step) }

  true
}

// Returns the score after these moves, or none if it's no better.
inline fn Candidate.improvement(
  self,
  edit guide: Guide?,
  moves: [Move],
  finished: Score,
) -> Score? {
  // The way there can only add to a score, so most moves are ruled out without working it out.
  if not (finished < @score) { return none }
  score = @with_the_way(edit guide, moves, finished)
  if score < @score { score } else { none }
}

// Adds the excess on the way to `finished`, which is the finished wheel's score after these moves.
fn Candidate.with_the_way(self, edit guide: Guide?, moves: [Move], finished: Score) -> Score {
  edit given = guide else return finished
  var quarters = copy @quarters
  for (spoke, step) in moves { quarters[spoke] += step }

  Score { ..finished, excess: finished.excess + F32(given.excess_on_the_way(quarters)) }
}
