import ./plain { Frame }
import ./samples { Kind, even_tensions, retensioned, wheel_of, wheel_with }

fn survey_of(wheel: Wheel) -> Survey { Survey.of(wheel) else panic("it buckles") }

test "a spoke's range is the plain solver's, over a whole turn" {
  set_time_limit(120s)
  wheel = retensioned(wheel_of(:folding), (i, tension) => if i % 7 == 3 { 150.0 } else { tension })
  tensions = wheel.tensions()
  frame = Frame.of(wheel.build, tensions)
  force = Load.braking.force(wheel.burden)
  turn = List.filled_by(360, angle => {
    frame.loaded(tensions, force, F64(angle) / 360.0) else panic("it folds")
  })

  for i, range in try roll(wheel, try Response.of(wheel.build, tensions), :braking) {
    plain = turn.map(loaded => loaded[i])
    expect F64(range.low).is_near(try plain.min(), 1.0)
    expect F64(range.high).is_near(try plain.max(), 1.0)
  }
}

test "a survey holds the extremes of every load" {
  wheel = wheel_of(each(Kind.all))
  response = try Response.of(wheel.build, wheel.tensions())
  turns = Load.all.filter_map(load => roll(wheel, response, load))
  expect turns.size == 6
  for i, strain in survey_of(wheel).spokes {
    expect strain.overall.low == turns.map(ranges => ranges[i].low).min()
    expect strain.overall.high == turns.map(ranges => ranges[i].high).max()
    expect strain.rolling == turns[0][i]
  }
}

test "in an even wheel, spokes in the same place of the pattern go through the same" {
  // 28 spokes have 364 angles, which don't fill the last row of lanes.
  spokes = survey_of(wheel_with(["spokes 28", even_tensions(28, 500, 580)])).spokes
  for i, strain in spokes {
    expect F64(strain.overall.low).is_near(spokes[i % 4].overall.low, 0.01)
    expect F64(strain.overall.high).is_near(spokes[i % 4].overall.high, 0.01)
  }
}

test "only the loose spoke goes slack, and only under the loads that are enough" {
  wheel = retensioned(wheel_with([]), (i, tension) => if i == 9 { 450.0 } else { tension })
  for i, strain in survey_of(wheel).spokes {
    expect strain.slack_under.has(:bump) == (i == 9) and not strain.slack_under.has(:rolling)
  }
}

test "a load that folds the rim is named, and the others are still surveyed" {
  survey = survey_of(wheel_with(["bump 10", "luggage 100"]))
  expect survey.folds_under == [:bump]
  expect survey.spokes.all(strain => strain.rolling is not none)
}

test "with no weight, nothing swings" {
  survey = survey_of(wheel_with(["rider 0", "bike 0", "luggage 0"]))
  expect survey.spokes.all(strain => strain.overall.swing() == 0.0)
}
