fn rising(step: F64) -> Chart {
  Chart {
    readings: [20.0, 22.0, 24.0, 26.0],
    newtons: [692.0, 840.0, 1048.0, 1320.0],
    step,
    decimals: 1,
  }
}

fn falling(step: F64) -> Chart {
  Chart {
    readings: [0.6, 0.5, 0.4, 0.3],
    newtons: [600.0, 760.0, 1000.0, 1400.0],
    step,
    decimals: 2,
  }
}

test "a reading between two pairs is on the straight line between them, unrounded" {
  expect rising(0.5).tension_at(23.5) == 996.0
  expect rising(0.5).tension_at(20.25) == 710.5
  expect (try falling(0.01).tension_at(0.42)).is_near(952.0, 1e-9)
}

test "a pair's own reading gives just its newtons" {
  uneven = Chart {
    readings: [0.1, 0.7, 0.9],
    newtons: [10.1, 110.3, 1400.7],
    step: 0.1,
    decimals: 1,
  }

  chart = each(rising(0.5), falling(0.01), uneven)
  for at, reading in chart.readings { expect chart.tension_at(reading) == chart.newtons[at] }
}

test "a reading beyond either end has no tension and no doubt" {
  (chart, reading) = each(
    (rising(0.5), 19.999),
    (rising(0.5), 26.001),
    (falling(0.01), 0.601),
    (falling(0.01), 0.299),
  )
  expect chart.tension_at(reading) is none and chart.doubt_at(reading) is none
}

test "the doubt is the larger change within half a step" {
  expect rising(0.5).doubt_at(23.0) == 26.0
  expect rising(0.5).tensions_near(24.0) == (1022.0, 1082.0) and rising(0.5).doubt_at(24.0) == 34.0
  expect (try falling(0.01).doubt_at(0.4)).is_near(20.0, 1e-9)

  // Half a step may pass a pair, and a chart may be steeper on the looser side.
  expect rising(2.0).doubt_at(23.5) == 120.0
  flattening = Chart {
    readings: [1.0, 2.0, 3.0],
    newtons: [100.0, 900.0, 1000.0],
    step: 1.0,
    decimals: 0,
  }

  expect flattening.doubt_at(2.0) == 400.0
}

test "the doubt only goes as far as the chart" {
  expect rising(0.5).tensions_near(20.0) == (692.0, 710.5)
  expect rising(0.5).tensions_near(26.0) == (1286.0, 1320.0)
  expect rising(10.0).doubt_at(22.0) == 480.0
  expect falling(10.0).tensions_near(0.5) == (600.0, 1400.0)
}

fn shown(chart: Chart, tension: F64) -> Text {
  chart.reading_of(tension).map(reading => chart.written(reading)) else "off"
}

test "a tension's reading is the nearest multiple of the step, or the looser if it's halfway" {
  expect [969.9, 970.0, 970.1].map(tension => shown(rising(0.5), tension))
    == ["23.0", "23.0", "23.5"]
  expect [867.9, 868.0, 868.1].map(tension => shown(falling(0.01), tension))
    == ["0.46", "0.46", "0.45"]
}

test "a tension has a reading as far as the chart's ends, and no further" {
  expect [691.9, 692.0, 1320.0, 1320.1].map(tension => shown(rising(0.5), tension))
    == ["off", "20.0", "26.0", "off"]
  expect [599.9, 600.0, 1400.0, 1400.1].map(tension => shown(falling(0.01), tension))
    == ["off", "0.60", "0.30", "off"]
  expect shown(Chart { ..rising(0.5), readings: [0.0, 1.0, 2.0, 3.0] }, 692.0) == "0.0"
}

test "a reading has as many decimals as the step, however many that is" {
  expect shown(Chart { ..rising(2.0), decimals: 0 }, 1000.0) == "24"
  expect shown(Chart { ..rising(0.1), decimals: 200 }, 975.0) == "23.3{"0".repeat(199)}"
}

type Thousandths = Int where 1 <= it <= 10_000
type Steps = Int where 0 <= it <= 1_000_000

// This chart has 100 steps of 20 N, so the answer takes only whole numbers, and ties are common.
test "every whole newton gets the reading that exact arithmetic gives" (
  step: Thousandths,
  offset: Steps,
  does_rise: Bool,
) {
  start = offset % (1_000_000 / step - 99)
  ends: List<F64> = [F64(start * step) / 1000.0, F64((start + 100) * step) / 1000.0]
  chart = Chart {
    readings: if does_rise { ends } else { ends.reversed() },
    newtons: [100.0, 2100.0],
    step: F64(step) / 1000.0,
    decimals: 3,
  }

  for tension in 100..=2100 {
    tighter = (tension - 100 + 9) / 20
    reading = step * (start + if does_rise { tighter } else { 100 - tighter })
    expect shown(chart, F64(tension)) == "{reading / 1000}.{(reading % 1000).zero_pad(3)}"
  }
}
