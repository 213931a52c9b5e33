// Tells a search how its lists would fare on the stand, for as long as it's worth the wait.
//
// That takes far more work for a long list than for a short one, and more again if spokes go slack
// on the way. The work is counted, and not timed, so that every machine gives the same answer.
import ./stand { Stand }

// This takes about 7 s, of the 20 s that README.md allows. The unit is one spoke's tension, worked
// out once.
const most_work = 12_000_000_000

// Lists of up to this many lines are quick, so they're tried even when the work is used up.
const always_tried = 8

// About how much work it is, for each spoke, to check that one line is safe.
const work_per_check = 80_000

pub type Guide { stand: Stand, work_left: Int }

pub fn Guide.new(take stand: Stand, work_left: Int = most_work) -> Guide {
  Guide { stand, work_left }
}

pub fn Guide.gives_up_on(self, line_count: Int) -> Bool {
  line_count > always_tried and @work_left <= 0
}

// Returns the stand's estimate, or infinity for a list that it gives up on.
pub fn Guide.excess_on_the_way(edit self, quarters: [Int]) -> F64 {
  if @gives_up_on(line_count(quarters)) { return F64.infinity() }

  (excess, work) = @stand.excess_on_the_way(quarters)
  @work_left -= work
  excess
}

pub fn Guide.finds_an_order(edit self, quarters: [Int]) -> Bool {
  lines = line_count(quarters)
  if @gives_up_on(lines) { return false }

  // This takes it that half of the lines that are left are checked at each point.
  @work_left -= lines * (lines + 1) / 4 * @stand.wheel.measurements.size * work_per_check
  @stand.order_of_work(quarters) is not none
}

fn line_count(quarters: [Int]) -> Int { quarters.count(turn => turn != 0) }
