// Finds the best that a wheel's parts can do, if they're trued and evenly tensioned from scratch.
import ./gauges { taut_swings }
import ./response { Response }
import ./wheel { Reading, Side, Wheel }

// The tighter side's tension is a multiple of this many newtons.
const tension_step = 10.0

// The looser side is rounded to whole newtons, which makes the room ripple by less than this.
const ripple = 2.0

// The same parts, limits and load, with a true rim and one tension for each side.
pub spec fn is_rebuilt(even: Wheel, wheel: Wheel) -> Bool {
  identical(even, Wheel { ..wheel, readings: even.readings })
    and every i, reading in even.readings {
      reading.wobble == 0.0
        and reading.hop == 0.0
        and reading.tension == even.readings[i % 2].tension
    }
}

// Returns the even wheel that has the most room at both of its limits. It may still be unsound.
pub fn best_even(wheel: Wheel) -> Wheel {
  claim is_rebuilt(result, wheel)
  claim identical(result, evenly(wheel, best_steps(wheel)))

  evenly(wheel, best_steps(wheel))
}

spec fn steps_to_the_limit(wheel: Wheel) -> Int {
  (wheel.limits.tension / 10.0).floor().to_int() else 0
}

fn best_steps(wheel: Wheel) -> Int {
  // Any tension up to the limit that has more room is on a second peak, past a real dip.
  claim every steps in 1..steps_to_the_limit(wheel) + 1 {
    if room_at(wheel, steps) > room_at(wheel, result) {
      any dip in min(steps, result) + 1..max(steps, result) {
        room_at(wheel, dip) + ripple < room_at(wheel, result)
      }
    }
  }

  most_steps = (wheel.limits.tension / tension_step).floor().to_int() else panic("it has a range")
  start = near_the_peak(wheel, most_steps)

  // That may only be the top of a ripple, so look both ways until the room has clearly fallen.
  var best = start, most_room = room_at(wheel, start), above = start + 1, below = start - 1
  while above <= most_steps {
    invariant start <= best < above and identical(most_room, room_at(wheel, best))
    invariant every steps in start..above { not (room_at(wheel, steps) > most_room) }

    found = room_at(wheel, above)
    if found + ripple < most_room { break }
    if found > most_room { (best, most_room) = (above, found) }
    above += 1
  }

  while below >= 1 {
    invariant below < best < above and below < start and identical(most_room, room_at(wheel, best))
    invariant every steps in below + 1..above { not (room_at(wheel, steps) > most_room) }
    invariant above > most_steps or room_at(wheel, above) + ripple < most_room

    found = room_at(wheel, below)
    if found + ripple < most_room { break }
    if found >= most_room { (best, most_room) = (below, found) }
    below -= 1
  }

  best
}

fn room_at(wheel: Wheel, steps: Int) -> F64 { room(evenly(wheel, steps)) }

// The room grows with the tension until the limit or a soft rim makes it shrink again, so its slope
// says which way the best number of steps is. This gets to within one of where the slope turns.
fn near_the_peak(wheel: Wheel, most_steps: Int) -> Int {
  var low = 1, high = most_steps
  while low + 1 < high {
    middle = (low + high) / 2
    if room_at(wheel, middle + 1) > room_at(wheel, middle) {
      low = middle + 1
    } else {
      high = middle
    }
  }

  low
}

// The side whose spokes are steeper is tighter, so that the two pull sideways equally hard.
fn evenly(wheel: Wheel, steps: Int) -> Wheel {
  leans = [wheel.build.spoke(0), wheel.build.spoke(1)].map(spoke => spoke.direction.lateral.abs())
  least = min(leans[0], leans[1])
  readings = List.filled_by(wheel.readings.size, i => {
    tension = F64(steps) * tension_step * least / leans[i % 2]
    Reading { tension: tension.round(), wobble: 0.0, hop: 0.0 }
  })

  Wheel { ..wheel, readings }
}

// Returns how many newtons an even wheel's spokes stay inside their limits, which may be negative.
fn room(even: Wheel) -> F64 {
  // It's only negative if the rim buckles, or a spoke swings past one of this wheel's own limits.
  claim if result < 0.0 and Response.of(even.build, even.tensions()) is some(response) {
    any i, swing in taut_swings(even, response) {
      even.readings[i].tension + swing.0 < even.limits.reserve
        or even.limits.tension - even.readings[i].tension < swing.1
    }
  }

  response = Response.of(even.build, even.tensions()) else return -F64.infinity()
  var least = F64.infinity()
  for i, (drop, rise) in taut_swings(even, response) {
    tension = F64(even.readings[i].tension)
    least =
      min(least, min(tension + drop - even.limits.reserve, even.limits.tension - tension - rise))
  }

  least
}

// Returns the tension of an even wheel's spokes on one side.
pub fn side_tension(even: Wheel, side: Side) -> F64 {
  even.readings[if even.build.side(0) == side { 0 } else { 1 }].tension
}
