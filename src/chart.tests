fn rising(step: F64) -> Chart {
  Chart { readings: [20.0, 22.0, 24.0, 26.0], newtons: [692.0, 840.0, 1048.0, 1320.0], step }
}

fn falling(step: F64) -> Chart {
  Chart { readings: [0.6, 0.5, 0.4, 0.3], newtons: [600.0, 760.0, 1000.0, 1400.0], step }
}

test "a reading between two pairs is on the straight line between them, unrounded" {
  expect rising(0.5).tension_at(23.5) == 996.0
  expect rising(0.5).tension_at(20.25) == 710.5
  expect (try falling(0.01).tension_at(0.42)).is_near(952.0, 1e-9)
}

test "a pair's own reading gives just its newtons" {
  uneven = Chart { readings: [0.1, 0.7, 0.9], newtons: [10.1, 110.3, 1400.7], step: 0.1 }
  chart = each(rising(0.5), falling(0.01), uneven)
  for at, reading in chart.readings { expect chart.tension_at(reading) == chart.newtons[at] }
}

test "a reading beyond either end has no tension and no doubt" {
  (chart, reading) = each(
    (rising(0.5), 19.999),
    (rising(0.5), 26.001),
    (falling(0.01), 0.601),
    (falling(0.01), 0.299),
  )
  expect chart.tension_at(reading) is none and chart.doubt_at(reading) is none
}

test "the doubt is the larger change within half a step" {
  expect rising(0.5).doubt_at(23.0) == 26.0
  expect rising(0.5).tensions_near(24.0) == (1022.0, 1082.0) and rising(0.5).doubt_at(24.0) == 34.0
  expect (try falling(0.01).doubt_at(0.4)).is_near(20.0, 1e-9)

  // Half a step may pass a pair, and a chart may be steeper on the looser side.
  expect rising(2.0).doubt_at(23.5) == 120.0
  flattening = Chart { readings: [1.0, 2.0, 3.0], newtons: [100.0, 900.0, 1000.0], step: 1.0 }
  expect flattening.doubt_at(2.0) == 400.0
}

test "the doubt only goes as far as the chart" {
  expect rising(0.5).tensions_near(20.0) == (692.0, 710.5)
  expect rising(0.5).tensions_near(26.0) == (1286.0, 1320.0)
  expect rising(10.0).doubt_at(22.0) == 480.0
  expect falling(10.0).tensions_near(0.5) == (600.0, 1400.0)
}
