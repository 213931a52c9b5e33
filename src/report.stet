// Puts a survey and an answer in a mechanic's words. It settles and surveys no wheel itself.
import unicode { Align }
import ./answer { Answer, Worklist }
import ./chart { Chart }
import ./loads { Load }
import ./promise { Promise }
import ./response { angle_count }
import ./survey { Strain, Survey }
import ./targets { Targets }
import ./wheel { Side, Wheel }

const bar_width = 22

// `survey` is none if the rim buckles as it was measured.
pub fn findings(wheel: Wheel, survey: Survey?) -> Text {
  some(surveyed) = survey else return paragraph(
    "By these figures the rim buckles at the measured tensions, or will once a spoke is slack."
      + " If the wheel is still straight, check the rim's stiffness."
  )

  count = wheel.build.spoke_count
  weight = newtons(wheel.burden.weight)
  heading = "{count} spokes carry {weight}, tried at {angle_count(count)} angles under"
    + " {Load.all.size} loads.\nTensions are in newtons.\n"
  [heading, spoke_table(wheel, surveyed), summary(wheel, surveyed)].join("\n")
}

fn spoke_table(wheel: Wheel, survey: Survey) -> Text {
  limit = wheel.limits.tension
  scale = "0{limit.to_fixed(0).pad_start(bar_width - 1)}"
  var rows: List<List<Text>> = [["spoke", "side", "rest", "low", "high", "swing", "rolling", scale]]

  for i, strain in survey.spokes {
    at_rest = wheel.measurements[i].tension
    rows.push([
      "{i + 1}",
      wheel.build.side(i).name,
      at_rest.to_fixed(0),
      strain.overall.low.to_fixed(0),
      strain.overall.high.to_fixed(0),
      strain.overall.swing().to_fixed(0),
      strain.rolling.map(range => range.swing().to_fixed(0)) else "-",
      bar(strain, at_rest, limit),
      remarks(wheel, strain, wheel.measurements[i].doubt).join(", "),
    ])
  }

  unicode.format_table(rows, [Align.right, :left, :right, :right, :right, :right, :right])
}

// Draws the spoke's swing, with a mark where it rests. What's over the limit goes in the last cell.
fn bar(strain: Strain, at_rest: F64, limit: F64) -> Text {
  (low, high) = (cell(strain.overall.low, limit), cell(strain.overall.high, limit))
  mark = cell(at_rest, limit)
  ".".repeat(low)
    + "=".repeat(mark - low)
    + "|"
    + "=".repeat(high - mark)
    + ".".repeat(bar_width - 1 - high)
}

fn cell(tension: F64, limit: F64) -> Int {
  (tension / limit * F64(bar_width)).floor().to_int_clamped(0, bar_width - 1)
}

fn remarks(wheel: Wheel, strain: Strain, doubt: F64) -> List<Text> {
  var found = List<Text>()
  if not strain.slack_under.is_empty() {
    found.push("SLACK")
  } else if strain.overall.low - doubt < wheel.limits.reserve {
    found.push("nearly slack")
  }

  if strain.overall.high + doubt > wheel.limits.tension { found.push("too tight") }
  found
}

fn summary(wheel: Wheel, survey: Survey) -> Text {
  var lines = List<Text>()
  for load in Load.all {
    var slack = List<Text>()
    for i, strain in survey.spokes {
      if strain.slack_under.has(load) { slack.push("{i + 1}") }
    }

    if survey.folds_under.has(load) {
      lines.push("The rim folds or won't settle when {load.title}, so the table leaves that out.")
    } else if slack.size == survey.spokes.size {
      lines.push("Slack when {load.title}: every spoke.")
    } else if not slack.is_empty() {
      noun = if slack.size == 1 { "spoke" } else { "spokes" }
      lines.push("Slack when {load.title}: {noun} {slack.join(", ")}.")
    }
  }

  if lines.is_empty() { lines.push("No spoke goes slack.") }

  // A file needn't give the wobble, so a perfect rim may only be one that wasn't measured.
  runout = wheel.runout()
  state = if runout == 0.0 { "taken to be true" } else { out_of_true(wheel, runout) }
  lines.push("The rim is {state}.")
  lines.map(line => paragraph(line)).join("")
}

// `most` is the longest list that was looked for.
pub fn verdict(wheel: Wheel, answer: Answer, most: Int) -> Text {
  match answer {
    :leave_alone => paragraph("The wheel is sound. Leave the nipples alone.")
    :adjust(list) => [instructions(wheel, list), outcome(wheel, list.plan.promise)].join("\n")
    :retension(targets) => {
      request =
        "No list of up to {most.with_noun("nipple", "nipples")} was found to mend this wheel,"
          + " but it's strong enough. True it, and bring every spoke to:"
      span = tension_span(targets.promise)

      // A gauge's error hides how much of a wobble is in the rim itself, so this is always said.
      if_bent = paragraph("If the rim won't run true at these tensions, straighten or replace it.")
      "{paragraph(request)}{target_lines(wheel, targets)}\n{span}{if_bent}"
    }
    :stronger_wheel(is_held_back_by_wobble) => paragraph(
      "A stronger wheel is needed. {shortfall(wheel, is_held_back_by_wobble)} Try a stiffer rim,"
        + " more spokes or less luggage."
    )
  }
}

fn target_lines(wheel: Wheel, targets: Targets) -> Text {
  lines = "  {target(wheel, :left, targets.left)}\n  {target(wheel, :right, targets.right)}\n"
  if not targets.is_gauge_too_coarse { return lines }
  lines + paragraph("This gauge is too coarse to set these safely, so use a finer one.")
}

fn target(wheel: Wheel, side: Side, tension: F64) -> Text {
  in_newtons = "{newtons(tension)} on the {side.name}"
  some(chart) = wheel.chart else return in_newtons
  reading = chart.reading_of(tension) else return "{in_newtons}, off the chart"
  "{in_newtons}, reading {chart.written(reading)}"
}

fn shortfall(wheel: Wheel, is_held_back_by_wobble: Bool) -> Text {
  limits = wheel.limits
  spokes = "its spokes between {newtons(limits.reserve)} and {newtons(limits.tension)}"
  if is_held_back_by_wobble {
    "Even if it's evenly tensioned, this one can't keep both its rim within"
      + " {limits.wobble.to_fixed(2)} mm of true and {spokes} under this load."
  } else {
    "Even if it's true and evenly tensioned, this one can't keep {spokes} under this load."
  }
}

fn instructions(wheel: Wheel, list: Worklist) -> Text {
  rows = list.plan.adjustments.map(adjustment => {
    (spoke, quarters) = (adjustment.spoke, adjustment.quarters)
    row: List<Text> = [
      "  spoke {spoke + 1}",
      wheel.build.side(spoke).name,
      if quarters > 0 { "tighten" } else { "loosen" },
      quarters.abs().with_noun("quarter turn", "quarter turns"),
      "from {newtons(wheel.measurements[spoke].tension)}"
        + " to {newtons(list.plan.after.wheel.measurements[spoke].tension)}",
    ]

    row
  })

  table = unicode.format_table(rows, [])
  lines = if wheel.chart is some(chart) {
    with_checks(chart, table.lines(), list.spans)
  } else {
    table
  }

  "{cautions(wheel, list)}Turn {rows.size.with_noun("nipple", "nipples")}:\n{lines}"
}

// Returns the lines that go above a list.
fn cautions(wheel: Wheel, list: Worklist) -> Text {
  var lines = ""
  if not wheel.is_wobble_entered {
    lines.add(paragraph("No wobble was entered. Measure it first, or the rim may end out of true."))
  }

  // A gauge can't say how far a nipple has unwound past slack, so the turns assume that it hasn't.
  if wheel.measurements.any(measurement => measurement.tension == 0.0) {
    lines.add(paragraph("First tighten each spoke that measured 0 N until it only just pulls."))
  }

  if list.is_order_refused {
    lines.add(
      paragraph("The order that you asked for isn't safe. Do these in order, from the top.")
    )
  }

  lines
}

// Puts what each spoke should read, straight after its own turn, under its line.
fn with_checks(chart: Chart, lines: [Str], spans: [(F64, F64)]) -> Text {
  var list = ""
  for at, (low, high) in spans { list.add("{lines[at]}\n    {check(chart, low, high)}\n") }

  list
}

fn check(chart: Chart, low: F64, high: F64) -> Text {
  (some(loosest), some(tightest)) =
    (chart.reading_of(low), chart.reading_of(high)) else return "may now be off the chart"
  (first, last) = (chart.written(min(loosest, tightest)), chart.written(max(loosest, tightest)))
  if first == last { "should now read {first}" } else { "should now read {first} to {last}" }
}

fn outcome(wheel: Wheel, promise: Promise) -> Text {
  if not wheel.is_wobble_entered { return tension_span(promise) }
  tension_span(promise) + paragraph("The rim will be {out_of_true(wheel, promise.runout)}.")
}

fn tension_span(promise: Promise) -> Text {
  (low, high) = (newtons(promise.low), newtons(promise.high))
  paragraph("Every spoke will then stay between {low} and {high} under all loads.")
}

fn out_of_true(wheel: Wheel, runout: F64) -> Text {
  "{runout.to_fixed(2)} mm out of true, and {wheel.limits.wobble.to_fixed(2)} mm is allowed"
}

fn newtons(force: F64) -> Text { "{force.to_fixed(0)} N" }

// Breaks the text into lines that fit a terminal.
fn paragraph(text: Str) -> Text {
  var lines = "", width = 0
  for word in text.words() {
    if width > 0 and width + 1 + word.size >= 80 {
      lines.add("\n")
      width = 0
    }

    piece = if width == 0 { "{word}" } else { " {word}" }
    lines.add(piece)
    width += piece.size
  }

  "{lines}\n"
}
