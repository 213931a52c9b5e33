// A wheel on the truing stand, while a mechanic is part of the way down a list. This is the proved
// check that each line is safe. The quick estimate that steers a search is in src/guide.stet.
import ./adjustments { Adjustment, Order, listed, names_no_spoke_twice }
import ./flex { Flex, add_scaled }
import ./relax
import ./response { Effect, Wobble, growth, turn_effects }
import ./wheel { Build, Wheel }

// The tensions have stopped changing once a pass moves none by more than this many newtons.
const pass_tolerance = 0.1

// Two or three are usually enough. A rim that's about to buckle may never stop changing.
const most_passes = 50

// `wheel` is as it was measured. `quarter_turns` are only for estimates, and are for about the
// stiffness that it had then.
pub type Stand { pub readonly wheel: Wheel, pub readonly quarter_turns: List<Effect> }

// With these lines done, each spoke is under its limit by its doubt, or no tighter than it
// measured.
spec fn Stand.is_safe_with(self, done: [Adjustment], wobble: Wobble) -> Bool {
  @tensions_after(done, wobble) is some(tensions)
    and tensions.size == @wheel.measurements.size
    and every i, tension in tensions {
      measured = @wheel.measurements[i]
      tension <= @wheel.limits.tension - measured.doubt or tension <= measured.tension
    }
}

// A mechanic can't tell which kind of wobble was measured.
spec fn Stand.is_safe_after(self, done: [Adjustment]) -> Bool {
  every wobble: Wobble { @is_safe_with(done, wobble) }
}

pub spec fn Stand.is_safe_throughout(self, lines: [Adjustment]) -> Bool {
  every last in 0..lines.size { @is_safe_after(lines[..last + 1]) }
}

// This line wasn't safe at any point of `before` where one that comes after it in the order went in
// its place.
spec fn Stand.had_to_wait(self, before: [Adjustment], line: Adjustment, order: Order) -> Bool {
  every at, other in before {
    if order.puts_ahead(line, other) { not @is_safe_after(before[..at] + [line]) }
  }
}

pub spec fn Stand.only_waits_if_unsafe(self, lines: [Adjustment], order: Order) -> Bool {
  every at, line in lines { @had_to_wait(lines[..at], line, order) }
}

// Returns none if the rim buckles at the measured tensions.
pub fn Stand.of(wheel: Wheel) -> Stand? {
  claim if result is some(stand) { identical(stand.wheel, wheel) }

  // A rim that would buckle once a spoke went slack may still be mended by loosening it. Its
  // estimates are for the most tension, in tenths, at which it wouldn't.
  for tenths in reverse 1..=10 {
    flex = try Flex.of(wheel.build, wheel.tensions().map(tension => F64(tenths) / 10.0 * tension))
    if turn_effects(wheel.build, flex) is some(quarter_turns) {
      return Stand { wheel, quarter_turns }
    }
  }

  none
}

// Lists these turns in the order of work: each line is the lowest-numbered spoke that's left whose
// whole turn is safe at that point. Returns none if that gets stuck.
pub fn Stand.order_of_work(self, quarters: [Int]) -> List<Adjustment>? {
  claim if result is some(lines) {
    lines.size == quarters.count(turn => turn != 0)
      and names_no_spoke_twice(lines, quarters.size)
      and every line in lines { line.quarters == quarters[line.spoke] }
  }

  claim if result is some(lines) { @is_safe_throughout(lines) }
  claim if result is some(lines) { @only_waits_if_unsafe(lines, :by_number) }

  @arranged(listed(quarters), :by_number)
}

// Each line is the first in this order, of those that are left, whose whole turn is safe at that
// point. Returns none if that gets stuck.
pub fn Stand.arranged(self, turns: [Adjustment], order: Order) -> List<Adjustment>? {
  claim if result is some(lines) { is_permutation(lines, turns) }
  claim if result is some(lines) { @is_safe_throughout(lines) }
  claim if result is some(lines) { @only_waits_if_unsafe(lines, order) }
  claim if @is_safe_throughout(order.sorted(turns)) { result == order.sorted(turns) }

  var done = List<Adjustment>(), left = order.sorted(turns)
  spec wanted = left
  while not left.is_empty() {
    invariant is_permutation(done + left, turns)
    invariant order.is_kept_by(left)
    invariant every line in left { @had_to_wait(done, line, order) }
    invariant @only_waits_if_unsafe(done, order)
    invariant if @is_safe_throughout(wanted) { done + left == wanted }

    // If the wanted order is safe, so is its next line, which then doesn't have to wait.
    prove if @is_safe_throughout(wanted) { done + [left[0]] == wanted[..done.size + 1] }
    prove if @is_safe_throughout(wanted) { @is_safe_after(done + [left[0]]) }
    next = try left.find_where(line => @is_safe_next(done, line))
    done.push(left.remove(next))
  }

  done
}

fn Stand.is_safe_next(self, done: [Adjustment], line: Adjustment) -> Bool {
  claim result == @is_safe_after(done + [line])

  lines = done + [line]
  @keeps_ceilings(lines, :fixed) and @keeps_ceilings(lines, :elastic)
}

fn Stand.keeps_ceilings(self, done: [Adjustment], wobble: Wobble) -> Bool {
  claim result == @is_safe_with(done, wobble)

  tensions = @tensions_after(done, wobble) else return false
  for spoke, tension in tensions {
    if not (tension <= @ceiling(spoke)) { return false }
  }

  true
}

// Returns the least and the most that a spoke may pull once these lines are done, with its doubt
// and either kind of wobble. Returns none if the rim would buckle or not settle.
pub fn Stand.span_after(self, done: [Adjustment], spoke: Size) -> (F64, F64)? {
  require spoke < @wheel.measurements.size

  claim if @is_safe_after(done) { result is not none }
  claim if result is some((low, high)) {
    every wobble: Wobble {
      @tensions_after(done, wobble) is some(tensions)
        and low <= tensions[spoke] - @wheel.measurements[spoke].doubt
        and tensions[spoke] + @wheel.measurements[spoke].doubt <= high
    }
  }

  if_fixed = (try @tensions_after(done, :fixed))[spoke]
  if_elastic = (try @tensions_after(done, :elastic))[spoke]
  doubt = @wheel.measurements[spoke].doubt
  (min(if_fixed - doubt, if_elastic - doubt), max(if_fixed + doubt, if_elastic + doubt))
}

// A spoke that measured over the limit, or within its doubt of it, may stay there on the way, but
// mustn't get any tighter.
pub fn Stand.ceiling(self, spoke: Int) -> F64 {
  measurement = @wheel.measurements[spoke]
  (measured, limit) = (F64(measurement.tension), @wheel.limits.tension - measurement.doubt)
  if measured <= limit { limit } else { measured }
}

// Returns each spoke's tension once these lines are done, or none if the rim would buckle or not
// settle. A tighter wheel is softer sideways, so each pass bends a rim that's as soft as the last
// one's tensions make it.
pub fn Stand.tensions_after(self, done: [Adjustment], wobble: Wobble) -> List<F64>? {
  claim if result is some(tensions) { tensions.size == @wheel.measurements.size }
  claim if result is some(tensions) {
    every tension in tensions { tension >= 0.0 }
  }

  var estimate = try settled(@wheel.build, @wheel.tensions(), @quarter_turns, done)
  for _ in 0..most_passes {
    flex = try Flex.of(@wheel.build, estimate)
    var unturned = @wheel.tensions()
    add_scaled(edit unturned, growth(@wheel, flex, wobble).tensions, 1.0)
    tensions = try settled(@wheel.build, unturned, try turn_effects(@wheel.build, flex), done)
    if are_close(tensions, estimate) { return tensions }
    estimate = tensions
  }

  none
}

fn are_close(tensions: [F64], others: [F64]) -> Bool {
  for i, tension in tensions {
    if not tension.is_near(others[i], pass_tolerance) { return false }
  }

  true
}

fn settled(
  build: Build,
  take unturned: List<F64>,
  quarter_turns: [Effect],
  done: [Adjustment],
) -> List<F64>? {
  var if_pushing = unturned
  for line in done { add_turn(edit if_pushing, quarter_turns, line) }

  relax.settle_unloaded(build, quarter_turns, if_pushing)
}

pub fn add_turn(edit tensions: [F64], quarter_turns: [Effect], line: Adjustment) {
  add_scaled(edit tensions, quarter_turns[line.spoke].tensions, F64(line.quarters))
}
