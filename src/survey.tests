import random
import ./plain { Frame, balanced_tensions, road_forces }
import ./samples { Kind, drawn_wheel, even_tensions, retensioned, wheel_of, wheel_with }

fn survey_of(wheel: Wheel) -> Survey { Survey.of(wheel) else panic("it buckles") }

// Compares a whole turn with the plain solver's, and returns how many spokes go slack in it.
fn compare_turn(wheel: Wheel, load: Load) -> Int {
  tensions = wheel.tensions()
  force = road_forces(wheel.burden)[Int(load)]
  spans = Frame.of(wheel.build, tensions).rolled(tensions, force, 360.round_up(tensions.size))
    else panic("the plain solver didn't settle")
  response = Response.of(wheel.build, tensions) else panic("it buckles")
  for i, range in roll(wheel, response, load) else panic("it folds") {
    expect F64(range.low).is_near(spans[i].low, 1.0)
    expect F64(range.high).is_near(spans[i].high, 1.0)
  }

  spans.count(span => span.low == 0.0)
}

fn with_loose_spokes(wheel: Wheel) -> Wheel {
  retensioned(wheel, (i, tension) => if i % 7 == 3 { 150.0 } else { tension })
}

test "a spoke's range is the plain solver's, over a whole turn" {
  set_time_limit(120s)
  expect compare_turn(with_loose_spokes(wheel_of(:folding)), :braking) == 3
}

// 28 spokes have 364 angles, which don't fill the last row of lanes.
test "every load's ranges are the plain solver's, with a part-filled row" {
  set_time_limit(120s)
  wheel = with_loose_spokes(wheel_with(["spokes 28", even_tensions(28, 950, 1100)]))

  // Two of the loose spokes are on each side, and swaying only eases one side.
  expect compare_turn(wheel, each(Load.all)) >= 2
}

test "a drawn wheel's ranges are the plain solver's" (load: Load, seed: u32) {
  set_time_limit(120s)
  var rng = random.new(seed)
  wheel = drawn_wheel(edit rng, :ordinary)
  even = balanced_tensions(wheel.build, 1000.0)
  rough = retensioned(wheel, (i, _) => {
    even[i] * if rng.chance(0.05) { 0.3 * rng.float() } else { 0.8 + 0.4 * rng.float() }
  })

  _ = compare_turn(rough, load)
}

// An even wheel looks the same every four spokes, so an angle that's left out shows as a spoke
// whose range isn't its twins'. That's far finer than the plain solver's tolerance.
test "no angle is left out of a turn" {
  set_time_limit(120s)
  count = each(28, 36, 44, 52)
  wheel = wheel_with(["spokes {count}", "cross 2", even_tensions(count, 500, 580)])
  ranges = try roll(wheel, try Response.of(wheel.build, wheel.tensions()), each(Load.all))
  for i, range in ranges {
    expect F64(range.low).is_near(ranges[i % 4].low, 0.001)
    expect F64(range.high).is_near(ranges[i % 4].high, 0.001)
  }
}

test "the loads are those that README.md lists" {
  burden = wheel_with(["bump 3"]).burden
  expect Load.all.map(load => load.force(burden)) == road_forces(burden)
}

test "a survey holds the extremes of every load" {
  wheel = wheel_of(each(Kind.all))
  response = try Response.of(wheel.build, wheel.tensions())
  turns = Load.all.filter_map(load => roll(wheel, response, load))
  expect turns.size == 6
  for i, strain in survey_of(wheel).spokes {
    expect strain.overall.low == turns.map(ranges => ranges[i].low).min()
    expect strain.overall.high == turns.map(ranges => ranges[i].high).max()
    expect strain.rolling == turns[0][i]
  }
}

test "in an even wheel, spokes in the same place of the pattern go through the same" {
  // 28 spokes have 364 angles, which don't fill the last row of lanes.
  spokes = survey_of(wheel_with(["spokes 28", even_tensions(28, 500, 580)])).spokes
  for i, strain in spokes {
    expect F64(strain.overall.low).is_near(spokes[i % 4].overall.low, 0.01)
    expect F64(strain.overall.high).is_near(spokes[i % 4].overall.high, 0.01)
  }
}

test "only the loose spoke goes slack, and only under the loads that are enough" {
  wheel = retensioned(wheel_with([]), (i, tension) => if i == 9 { 450.0 } else { tension })
  for i, strain in survey_of(wheel).spokes {
    expect strain.slack_under.has(:bump) == (i == 9) and not strain.slack_under.has(:rolling)
  }
}

test "a load that folds the rim is named, and the others are still surveyed" {
  survey = survey_of(wheel_with(["bump 10", "luggage 100"]))
  expect survey.folds_under == [:bump]
  expect survey.spokes.all(strain => strain.rolling is not none)
}

test "with no weight, nothing swings" {
  survey = survey_of(wheel_with(["rider 0", "bike 0", "luggage 0"]))
  expect survey.spokes.all(strain => strain.overall.swing() == 0.0)
}

test "a spoke only counts as slack once it has no tension left" {
  drop = 1060.0 - survey_of(wheel_with([])).spokes[0].overall.low
  spare = each(-1.0, 1.0)
  wheel = retensioned(wheel_with([]), (i, tension) => if i == 0 { drop + spare } else { tension })
  expect survey_of(wheel).spokes[0].slack_under.has(:bump) == (spare < 0.0)
}
