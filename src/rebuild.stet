// Finds the best that a wheel's parts can do, if they're trued and evenly tensioned from scratch.
import ./flex { pulled_runout }
import ./response { Response }
import ./scorer { taut_swings }
import ./wheel { Measurement, Side, Wheel }

// The tighter side's tension is a multiple of this many newtons, if one of those will do.
const round_step = 10

// No tension between two of those has this many newtons more room than both.
const most_between_steps = 100.0

// The looser side is rounded to whole newtons, which makes the room ripple by less than this.
const ripple = 2.0

// The same parts, limits and load, with one tension for each side and no doubt, and a rim that's
// only as far out as those tensions pull it.
pub spec fn is_rebuilt(even: Wheel, wheel: Wheel) -> Bool {
  pulled = pulled_runout(wheel.build, even.tensions())
  identical(even, Wheel { ..wheel, measurements: even.measurements })
    and every i, measurement in even.measurements {
      identical(pulled.wobbles.get(i), some(measurement.wobble))
        and identical(pulled.hops.get(i), some(measurement.hop))
        and measurement.tension == even.measurements[i % 2].tension
        and measurement.doubt == 0.0
    }
}

// Returns the even wheel that has the most room at both of its limits, of those whose rim is true
// enough. It may still be unsound.
pub fn best_even(wheel: Wheel) -> Wheel {
  claim is_rebuilt(result, wheel)
  claim identical(result, evenly(wheel, best_tension(wheel)))

  evenly(wheel, best_tension(wheel))
}

spec fn steps_to_the_limit(wheel: Wheel, step: Int) -> Int {
  (wheel.limits.tension / F64(step)).floor().to_int() else 0
}

// Any step up to the limit that has more room than `best` is on a second peak, past a real dip.
spec fn is_peak(wheel: Wheel, step: Int, best: Int) -> Bool {
  every steps in 1..steps_to_the_limit(wheel, step) + 1 {
    if room_at(wheel, step, steps) > room_at(wheel, step, best) {
      any dip in min(steps, best) + 1..max(steps, best) {
        room_at(wheel, step, dip) + ripple < room_at(wheel, step, best)
      }
    }
  }
}

// Returns the tighter side's tension, in newtons.
fn best_tension(wheel: Wheel) -> Int {
  // It only stops at the best multiple of 10 N if that has room, or is over 100 N short of it.
  claim is_peak(wheel, 1, result)
    or (result % 10 == 0
      and is_peak(wheel, 10, result / 10)
      and not (-100.0 <= room_at(wheel, 10, result / 10) < 0.0))

  steps = best_steps(wheel, round_step, near_the_peak(wheel))
  is_close = -most_between_steps <= room_at(wheel, round_step, steps) < 0.0
  if is_close { best_steps(wheel, 1, steps * round_step) } else { steps * round_step }
}

// `start` may only be the top of a ripple, so this looks both ways until the room has clearly
// fallen.
fn best_steps(wheel: Wheel, step: Int, start: Int) -> Int {
  claim is_peak(wheel, step, result)

  last = last_step(wheel, step)
  var best = start, most_room = room_at(wheel, step, start), above = start + 1, below = start - 1
  while above <= last {
    invariant start <= best < above and identical(most_room, room_at(wheel, step, best))
    invariant every steps in start..above { not (room_at(wheel, step, steps) > most_room) }

    found = room_at(wheel, step, above)
    if found + ripple < most_room { break }
    if found > most_room { (best, most_room) = (above, found) }
    above += 1
  }

  while below >= 1 {
    invariant below < best < above and below < start
    invariant identical(most_room, room_at(wheel, step, best))
    invariant every steps in below + 1..above { not (room_at(wheel, step, steps) > most_room) }
    invariant above > last or room_at(wheel, step, above) + ripple < most_room

    found = room_at(wheel, step, below)
    if found + ripple < most_room { break }
    if found >= most_room { (best, most_room) = (below, found) }
    below -= 1
  }

  best
}

fn last_step(wheel: Wheel, step: Int) -> Int {
  (wheel.limits.tension / F64(step)).floor().to_int() else panic("it has a range")
}

fn room_at(wheel: Wheel, step: Int, steps: Int) -> F64 { room(evenly(wheel, steps * step)) }

// The room grows with the tension until the limit or a soft rim makes it shrink again, so its slope
// says which way the best number of round steps is. This gets to within one of where it turns.
fn near_the_peak(wheel: Wheel) -> Int {
  var low = 1, high = last_step(wheel, round_step)
  while low + 1 < high {
    middle = (low + high) / 2
    if room_at(wheel, round_step, middle + 1) > room_at(wheel, round_step, middle) {
      low = middle + 1
    } else {
      high = middle
    }
  }

  low
}

// The side whose spokes are steeper is tighter, so that the two pull sideways equally hard.
fn evenly(wheel: Wheel, tight: Int) -> Wheel {
  leans = [wheel.build.spoke(0), wheel.build.spoke(1)].map(spoke => spoke.direction.lateral.abs())
  least = min(leans[0], leans[1])
  tensions =
    List.filled_by(wheel.measurements.size, i => (F64(tight) * least / leans[i % 2]).round())
  pulled = pulled_runout(wheel.build, tensions)
  measurements = List.filled_by(tensions.size, i => {
    Measurement { tension: tensions[i], wobble: pulled.wobbles[i], hop: pulled.hops[i] }
  })

  Wheel { ..wheel, measurements }
}

fn is_pulled_too_far(even: Wheel) -> Bool { even.runout() > even.limits.wobble }

// Returns whether the allowed wobble keeps the spokes from being tensioned up to their limit.
pub fn is_held_back_by_wobble(wheel: Wheel) -> Bool {
  is_pulled_too_far(evenly(wheel, last_step(wheel, 1)))
}

// Returns how many newtons an even wheel's spokes stay inside their limits, which may be negative.
fn room(even: Wheel) -> F64 {
  // It's only negative if the rim buckles, or it or a spoke is past one of this wheel's own limits.
  claim if result < 0.0 and Response.of(even.build, even.tensions()) is some(response) {
    even.runout() > even.limits.wobble or any i, swing in taut_swings(even, response) {
      even.measurements[i].tension + swing.0 < even.limits.reserve
        or even.limits.tension - even.measurements[i].tension < swing.1
    }
  }

  if is_pulled_too_far(even) { return -F64.infinity() }
  response = Response.of(even.build, even.tensions()) else return -F64.infinity()
  var least = F64.infinity()
  for i, (drop, rise) in taut_swings(even, response) {
    tension = F64(even.measurements[i].tension)
    least =
      min(least, min(tension + drop - even.limits.reserve, even.limits.tension - tension - rise))
  }

  least
}

// Returns the tension of an even wheel's spokes on one side.
pub fn side_tension(even: Wheel, side: Side) -> F64 {
  even.measurements[if even.build.side(0) == side { 0 } else { 1 }].tension
}
