// Finds the best that a wheel's parts can do, if they're trued and evenly tensioned from scratch.
import ./gauges { taut_swings }
import ./response { Response }
import ./wheel { Reading, Side, Wheel }

// The tighter side's tension is a multiple of this many newtons.
const tension_step = 10.0

// The looser side is rounded to whole newtons, which makes the room ripple by less than this.
const ripple = 2.0

// Returns the even wheel that has the most room at both of its limits. It may still be unsound.
pub fn best_even(wheel: Wheel) -> Wheel {
  most_steps = (wheel.limits.tension / tension_step).floor().to_int() else panic("it has a range")
  start = near_the_peak(wheel, most_steps)

  // That may only be the top of a ripple, so look both ways until the room has clearly fallen.
  var best = start, most_room = room(evenly(wheel, start))
  for steps in start + 1..most_steps + 1 {
    found = room(evenly(wheel, steps))
    if found < most_room - ripple { break }
    if found > most_room { (best, most_room) = (steps, found) }
  }

  for steps in reverse 1..start {
    found = room(evenly(wheel, steps))
    if found < most_room - ripple { break }
    if found >= most_room { (best, most_room) = (steps, found) }
  }

  evenly(wheel, best)
}

// The room grows with the tension until the limit or a soft rim makes it shrink again, so its slope
// says which way the best number of steps is. This gets to within one of where the slope turns.
fn near_the_peak(wheel: Wheel, most_steps: Int) -> Int {
  var low = 1, high = most_steps
  while low + 1 < high {
    middle = (low + high) / 2
    if room(evenly(wheel, middle + 1)) > room(evenly(wheel, middle)) {
      low = middle + 1
    } else {
      high = middle
    }
  }

  low
}

// The side whose spokes are steeper is tighter, so that the two pull sideways equally hard.
fn evenly(wheel: Wheel, steps: Int) -> Wheel {
  leans = [wheel.build.spoke(0), wheel.build.spoke(1)].map(spoke => spoke.direction.lateral.abs())
  least = min(leans[0], leans[1])
  readings = List.filled_by(wheel.readings.size, i => {
    tension = F64(steps) * tension_step * least / leans[i % 2]
    Reading { tension: tension.round(), wobble: 0.0, hop: 0.0 }
  })

  Wheel { ..wheel, readings }
}

// Returns how many newtons an even wheel's spokes stay inside their limits, which may be negative.
fn room(even: Wheel) -> F64 {
  response = Response.of(even.build, even.tensions()) else return -F64.infinity()
  var least = F64.infinity()
  for i, (drop, rise) in taut_swings(even, response) {
    tension = F64(even.readings[i].tension)
    least =
      min(least, min(tension + drop - even.limits.reserve, even.limits.tension - tension - rise))
  }

  least
}

// Returns the tension of an even wheel's spokes on one side.
pub fn side_tension(even: Wheel, side: Side) -> F64 {
  even.readings[if even.build.side(0) == side { 0 } else { 1 }].tension
}
