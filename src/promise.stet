// The figures that a mechanic is promised for the finished wheel.
import ./sound { Sound }

// `low` and `high` are the span of every spoke's tension under all loads.
pub data Promise { low: F64, high: F64, runout: F64 }

pub fn Promise.of(sound: Sound) -> Promise {
  var low = F64.infinity(), high = 0.0
  for strain in sound.survey.spokes {
    (low, high) = (min(low, strain.overall.low), max(high, strain.overall.high))
  }

  Promise { low, high, runout: sound.wheel.runout() }
}
