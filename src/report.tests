import ./advice { Advice, advise }
import ./rebuild
import ./samples { doubted, gauged_file_with, retensioned, wheel_with }
import ./sound { Sound }
import ./wheel_file

fn findings_for(wheel: Wheel) -> Text { findings(wheel, Survey.of(wheel)) }

fn verdict_for(wheel: Wheel, take advice: Advice, most: Int) -> Text {
  verdict(wheel, Answer.of(wheel, advice), most)
}

fn row(text: Str, spoke: Int) -> Text {
  line = text.lines().first_where(line => line.trim().starts_with("{spoke}  ")) else panic("no row")
  line.words().list().join(" ")
}

test "each spoke has a row with its swing" {
  text = findings_for(wheel_with([]))
  expect row(text, 1) == "1 right 1060 484 1156 673 328 .......=========|==..."
  expect row(text, 36) == "36 left 920 385 1038 653 310 ......========|==....."
  expect text.ends_with("No spoke goes slack.\nThe rim is taken to be true.\n")
}

test "spokes that are slack, nearly slack or too tight are marked" {
  wheel = retensioned(wheel_with([]), (i, tension) => match i {
    0 => 0.0
    9 => 450.0
    19 => 560.0
    28 => 1500.0
    else => tension
  })

  text = findings_for(wheel)
  expect row(text, 10).ends_with("SLACK") and row(text, 20).ends_with("nearly slack")
  expect row(text, 29).ends_with("=| too tight")
  expect text.contains("Slack when rolling: spoke 1.\n")
  expect text.contains("Slack when hitting a bump: spokes 1, 10.\n")
}

test "a spoke's doubt changes its remarks, and none of its figures" {
  wheel = wheel_with([])
  figures = row(findings_for(wheel), 1)
  expect row(findings_for(doubted(wheel, 0, 240.0)), 1) == figures
  expect row(findings_for(doubted(wheel, 0, 250.0)), 1) == "{figures} too tight"
  expect row(findings_for(doubted(wheel, 0, 500.0)), 1) == "{figures} nearly slack, too tight"
}

test "a wheel that's overloaded or buckles is described" {
  expect findings_for(wheel_with(["luggage 100"])).contains("hitting a bump: every spoke.\n")
  expect findings_for(wheel_with(["luggage 100", "bump 10"])).contains("settle when hitting a bump")
  expect findings_for(wheel_with(["rim_lateral 5"])).starts_with("By these figures the rim buckles")
}

test "the worst wobble or hop is reported, whichever way it goes" {
  wheel = wheel_with(["wobble 0.2{" 0".repeat(35)}", "hop{" 0".repeat(35)} -0.7"])
  expect findings_for(wheel).contains("0.70 mm out of true, and 0.50 mm is allowed.")
}

test "a long sentence is broken between words" {
  expect paragraph("spoke ".repeat(14)) == "{"spoke ".repeat(12)}spoke\nspoke\n"
}

test "turns are counted from where a slack spoke begins to pull" {
  measured = wheel_with(["wobble_limit 2", "wobble{" 0".repeat(36)}"])
  wheel = retensioned(measured, (i, tension) => if i == 4 { 0.0 } else { tension })
  text = verdict_for(wheel, advise(wheel, 8), 8)
  expect text.starts_with(
    "First tighten each spoke that measured 0 N until it only just pulls.\nTurn"
  )
}

test "the report goes by the wheel's own reserve" {
  wheel = wheel_with(["reserve 400"])
  text = findings_for(wheel)
  expect row(text, 36).ends_with("nearly slack") and not row(text, 1).contains("slack")
  expect verdict_for(wheel, :stronger_wheel, 8)
    .words()
    .list()
    .join(" ")
    .contains("between 400 N and 1400 N")
}

test "a wheel that's only strong enough at a tension that bends its rim is told so" {
  parts: List<Str> = ["spokes 12", "cross 1", "rider 30", "luggage 0", "tensions{" 0".repeat(12)}"]
  wheel = wheel_with(parts + ["wobble_limit 0.05"])
  expect verdict_for(wheel, advise(wheel, 1), 1) == """
    A stronger wheel is needed. Even if it's evenly tensioned, this one can't keep
    both its rim within 0.05 mm of true and its spokes between 50 N and 1400 N
    under this load. Try a stiffer rim, more spokes or less luggage.

    """
  expect verdict_for(wheel_with(parts), :stronger_wheel, 1).contains("Even if it's true and evenly")
}

test "a check has the smaller reading first, or says that either end is off the chart" {
  chart = Chart { readings: [0.6, 0.4], newtons: [600.0, 1000.0], step: 0.01, decimals: 2 }
  expect check(chart, 600.0, 1000.0) == "should now read 0.40 to 0.60"
  expect check(chart, 795.0, 810.0) == "should now read 0.50"
  expect check(chart, 599.9, 800.0) == "may now be off the chart"
  expect check(chart, 800.0, 1000.1) == "may now be off the chart"
}

// The targets are 877 N and 1010 N, which give a span of 319 N to 1132 N.
fn targets_with(changes: [Str]) -> Text {
  wheel = wheel_file.parse(gauged_file_with(changes))
  var even = rebuild.best_even(wheel_file.parse(gauged_file_with([])))
  (even.chart, even.limits) = (wheel.chart, wheel.limits)
  target_lines(wheel, Targets.of(Sound.of(even) else panic("the targets keep these limits")))
}

test "a target that's under the chart has no reading, and the other may still be too coarse" {
  chart = "gauge 20 900 30 1900"
  lines = "  877 N on the left, off the chart\n  1010 N on the right, reading 21\n"
  expect targets_with([chart, "gauge_step 1", "tension_limit 1175"]) == lines
  expect targets_with([chart, "gauge_step 1", "tension_limit 1170"])
    == "{lines}This gauge is too coarse to set these safely, so use a finer one.\n"
}

// The left side is set to 19, which is 850 N to 950 N, and the right to 20, or 950 N to 1050 N.
test "a gauge is too coarse for the reserve by the range around the printed reading" {
  gauge: List<Str> = ["gauge 11 100 30 2000", "gauge_step 1"]
  expect not targets_with(gauge + ["reserve 290"]).contains("too coarse")
  expect targets_with(gauge + ["reserve 294"]).contains("too coarse")
}

test "a gauge is too coarse if a target's reading is rounded past the end of its chart" {
  expect targets_with(["gauge 20.1 870 30 1900", "gauge_step 0.5"]).contains("too coarse")
  expect not targets_with(["gauge 20 870 30 1900", "gauge_step 0.5"]).contains("too coarse")

  // As an F64, 202 steps of 0.1 are just over 20.2, but what's printed is on the chart.
  lines = targets_with(["gauge 20.2 875 10 1900", "gauge_step 0.1", "readings{" 15".repeat(36)}"])
  expect lines.contains("left, reading 20.2\n") and not lines.contains("too coarse")
}
