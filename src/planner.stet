// Runs the searches for a list. They only propose, and src/plan.stet checks what they find.
import ./adjustments { listed }
import ./beam
import ./flex { Flex }
import ./guide { Guide }
import ./pairs
import ./plan { Plan, finish, is_checked, order_of_work }
import ./response { Response, Wobble, growth }
import ./scorer { Scorer }
import ./stand { Stand }
import ./wheel { Wheel }

// How many newtons the beam search stays inside each limit, on each try.
const margins = [1.0, 4.0, 16.0, 64.0]

// Up to three searches run, in this order, and the first list that passes its checks wins.
//
// 1. The beam search looks only at the finished wheel. It's quick, and finds most lists.
// 2. If its turns would mend the wheel but have no safe order, it runs again with a `Guide`, which
//    steers it toward turns that have one. That's far slower, so it has a budget.
// 3. Both of those can misjudge a soft rim, whose stiffness changes with a single turn. So if they
//    find nothing, every list of one or two nipples is tried at its own stiffness.
pub fn find_plan(wheel: Wheel, most: Int) -> Plan? {
  claim if result is some(plan) { is_checked(plan, wheel, most) }

  stand = try Stand.of(wheel)
  match beam_search(stand, most, none) {
    :found(plan) => return plan
    :stuck => match beam_search(stand, most, Guide(stand)) {
      :found(plan) => return plan
      :stuck => panic("a guided search only proposes turns that have an order of work")
      :nothing => {}
    }
    :nothing => {}
  }

  pair_search(stand, most)
}

// A search is `stuck` if its turns give a sound wheel, but have no order of work.
type BeamResult = found(Plan) | stuck | nothing

// A score is only an estimate, so a proposal may fail its check. The search then tries again, with
// a wider margin and with what that proposal showed. All the tries share the guide's budget.
fn beam_search(stand: Stand, most: Int, take guide: Guide?) -> BeamResult {
  proved require identical(Stand.of(stand.wheel), stand)

  claim if result is :found(plan) { is_checked(plan, stand.wheel, most) }

  var steering = guide, guess = Guess { tensions: stand.wheel.tensions(), wobble: :fixed }
  for margin in margins {
    scorer = guess.scorer(stand.wheel, margin) else break
    quarters = beam.shortest(scorer, most, edit steering) else break
    ordered = order_of_work(stand, quarters, most)

    // Turns that have no order still give a finished wheel, which says what to try next.
    lines = ordered else listed(quarters)
    match finish(stand.wheel, lines) {
      :sound(plan) => return if ordered is none { :stuck } else { :found(plan) }
      :unsound(wobble, tensions) => guess.correct(wobble, tensions)
      :broken => {}
    }
  }

  :nothing
}

// What the beam search takes for granted of the finished wheel: that its rim is as stiff as these
// tensions make it, and that the measured wobble is of this kind.
data Guess { tensions: List<F64>, wobble: Wobble }

// Returns none if the rim would buckle, or the margin leaves no room between the limits.
fn Guess.scorer(self, wheel: Wheel, margin: F64) -> Scorer? {
  grown = growth(wheel, try Flex.of(wheel.build, @tensions), @wobble)
  Scorer.of(wheel, try Response.of(wheel.build, @tensions), margin, grown)
}

// The next proposal will be much like the one that failed, so it takes that one's stiffness. Once
// one has failed only by an elastic wobble, every later try leaves room for that wobble to grow.
fn Guess.correct(edit self, failed_with: Wobble, take tensions: List<F64>) {
  @tensions = tensions
  if failed_with is :elastic { @wobble = :elastic }
}

// Tries every list of one nipple, and then of two, that may mend the wheel.
fn pair_search(stand: Stand, most: Int) -> Plan? {
  proved require identical(Stand.of(stand.wheel), stand)

  claim if result is some(plan) { is_checked(plan, stand.wheel, most) }

  for size in 1..=min(most, 2) {
    for quarters in pairs.at_their_own_stiffness(stand, size) {
      lines = order_of_work(stand, quarters, size) else continue
      if finish(stand.wheel, lines) is :sound(plan) { return plan }
    }
  }

  none
}
