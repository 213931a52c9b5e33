// The check that a wheel has to pass before it's called sound, or suggested.
import ./loads { Load }
import ./survey { Survey, surely_rolls_between }
import ./wheel { Limits, Wheel }

// A wheel that has passed. Only this module can make one.
pub type Sound { pub readonly wheel: Wheel, pub readonly survey: Survey }
  claim keeps_limits(@wheel.limits, @wheel, @survey)
  claim is_sound_on_the_road(@wheel)
  claim identical(Survey.of(@wheel), @survey)
  claim every strain in @survey.spokes {
    strain.overall.low > 0.0 and strain.slack_under.is_empty()
  }

// Under every load and at every angle, each spoke pulls between its reserve and its limit, even if
// it's off by its doubt.
pub spec fn is_sound_on_the_road(wheel: Wheel) -> Bool {
  every load: Load {
    every spoke in 0..wheel.measurements.size {
      surely_rolls_between(wheel, load, spoke, wheel.limits.reserve, wheel.limits.tension)
    }
  }
}

pub spec fn keeps_limits(limits: Limits, wheel: Wheel, survey: Survey) -> Bool {
  survey.folds_under.is_empty()
    and survey.spokes.size == wheel.measurements.size
    and (every spoke, strain in survey.spokes {
      doubt = wheel.measurements[spoke].doubt
      strain.overall.low - doubt >= limits.reserve and strain.overall.high + doubt <= limits.tension
    })
    and every measurement in wheel.measurements {
      measurement.tension - measurement.doubt >= limits.reserve
        and measurement.tension + measurement.doubt <= limits.tension
        and measurement.wobble.abs() <= limits.wobble
        and measurement.hop.abs() <= limits.wobble
    }
}

// Surveys the wheel, and returns none unless it keeps all of its limits.
pub fn Sound.of(wheel: Wheel) -> Sound? {
  claim if result is some(sound) {
    identical(sound.wheel, wheel) and identical(Survey.of(wheel), sound.survey)
  }

  // Nothing else gets a wheel turned down.
  claim if Survey.of(wheel) is some(survey) and keeps_limits(wheel.limits, wheel, survey) {
    result is not none
  }

  // The stand comes first, since a very loose wheel is the slowest kind to survey.
  limits = wheel.limits
  for measurement in wheel.measurements {
    is_true = measurement.wobble.abs() <= limits.wobble and measurement.hop.abs() <= limits.wobble
    (low, high) = (measurement.tension - measurement.doubt, measurement.tension + measurement.doubt)
    if not (is_true and low >= limits.reserve and high <= limits.tension) { return none }
  }

  survey = try Survey.of(wheel)
  if not survey.folds_under.is_empty() { return none }
  for spoke, strain in survey.spokes {
    doubt = wheel.measurements[spoke].doubt
    (low, high) = (strain.overall.low - doubt, strain.overall.high + doubt)
    if not (low >= limits.reserve and high <= limits.tension) { return none }
  }

  Sound { wheel, survey }
}
