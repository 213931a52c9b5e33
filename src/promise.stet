// The figures that a mechanic is promised for the finished wheel.
import ./loads { Load }
import ./sound { Sound }
import ./survey { surely_rolls_between }
import ./wheel { Limits, Wheel }

// `low` and `high` are the span of every spoke's tension under all loads, widened by its doubt.
pub data Promise { low: F64, high: F64, runout: F64 }

// Each spoke stays in the span, at every angle under every load, and the rim is no further out.
pub spec fn Promise.is_kept_by(self, wheel: Wheel) -> Bool {
  (every load: Load {
    every spoke in 0..wheel.measurements.size {
      surely_rolls_between(wheel, load, spoke, @low, @high)
    }
  }) and every measurement in wheel.measurements { measurement.is_within(@runout) }
}

pub spec fn Promise.is_within(self, limits: Limits) -> Bool {
  @low >= limits.reserve and @high <= limits.tension and @runout <= limits.wobble
}

pub fn Promise.of(sound: Sound) -> Promise {
  claim result.is_kept_by(sound.wheel) and result.is_within(sound.wheel.limits)

  var low = F64.infinity(), high = 0.0
  for at, strain in sound.survey.spokes {
    invariant low >= sound.wheel.limits.reserve and (at == 0 or high <= sound.wheel.limits.tension)
    invariant high >= 0.0 and (at > 0 or high == 0.0)
    invariant every i in 0..at {
      low <= sound.survey.spokes[i].overall.low - sound.wheel.measurements[i].doubt
        and sound.survey.spokes[i].overall.high + sound.wheel.measurements[i].doubt <= high
    }

    doubt = sound.wheel.measurements[at].doubt
    (low, high) = (min(low, strain.overall.low - doubt), max(high, strain.overall.high + doubt))
  }

  Promise { low, high, runout: sound.wheel.runout() }
}

// Returns the closest figures that hold for both wheels.
pub fn Promise.of_either(one: Sound, other: Sound) -> Promise {
  claim result.is_kept_by(one.wheel) and result.is_kept_by(other.wheel)
  claim if identical(one.wheel.limits, other.wheel.limits) { result.is_within(one.wheel.limits) }

  (a, b) = (Promise.of(one), Promise.of(other))
  Promise { low: min(a.low, b.low), high: max(a.high, b.high), runout: max(a.runout, b.runout) }
}
