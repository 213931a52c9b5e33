// Writes a wheel's file and reads the report back, as a mechanic would, with none of the program's
// code.
import ./dial { Dial }
import ./plain { Span }
import ./wheel { Side, Wheel }

pub fn file_of(wheel: Wheel) -> Text {
  (build, rim, limits) = (wheel.build, wheel.build.rim, wheel.limits)
  """
    spokes {build.spoke_count}
    cross {build.left.cross} {build.right.cross}
    first_spoke {build.first_side.name}
    rim_diameter {2.0 * rim.radius}
    flange_diameter {2.0 * build.left.radius} {2.0 * build.right.radius}
    flange_offset {build.left.offset} {build.right.offset}
    spoke_diameter {build.spoke_diameter}
    thread_pitch {build.thread_pitch}
    rim_radial {rim.radial / 1e6}
    rim_lateral {rim.lateral / 1e6}
    rim_torsion {rim.torsion / 1e6}
    rim_axial {rim.axial / 1e3}
    tension_limit {limits.tension}
    wobble_limit {limits.wobble}
    reserve {limits.reserve}
    rider 0
    bike 0
    luggage {wheel.burden.weight / 9.81}
    bump {wheel.burden.bump}
    tensions {wheel.measurements.map(measurement => "{measurement.tension}").join(" ")}
    wobble {wheel.measurements.map(measurement => "{measurement.wobble}").join(" ")}
    hop {wheel.measurements.map(measurement => "{measurement.hop}").join(" ")}
    """
}

// The wheel's file, with what this gauge shows at these tensions in place of its own.
pub fn file_in_readings(wheel: Wheel, dial: Dial, tensions: [F64]) -> Text {
  "{without_field(file_of(wheel), "tensions")}\n{dial.lines_for(tensions)}"
}

pub fn without_field(file: Str, name: Str) -> Text {
  file.lines().filter(line => not line.starts_with("{name} ")).join("\n")
}

// A row of the table.
pub data Row { side: Side, rest: F64, low: F64, high: F64, rolling: F64 }

// A line of a list. `spoke` counts from 0, and `quarters` tighten if they're positive.
pub data Line { spoke: Int, side: Side, quarters: Int, before: F64, after: F64 }

pub type Verdict = sound | turn(List<Line>) | even(left: F64, right: F64) | stronger

pub type Printout { pub readonly text: Text }

pub fn Printout.new(take text: Text) -> Printout { Printout { text } }

fn whole(word: Str) -> Int { word.to_int() else panic("it's a whole number") }
fn number(word: Str) -> F64 { word.to_float() else panic("it's a number") }
fn side_named(word: Str) -> Side { Side.from_name(word) else panic("it's a side") }

// Returns the number that follows these words, wherever the lines are broken.
pub fn Printout.number_after(self, words: Str) -> F64 {
  flat = @text.words().list().join(" ")
  rest = flat.cut_text("{words} ").1 else panic("the words aren't there")
  number(rest.cut(' ').0)
}

// Returns the tensions that every spoke is promised to stay between.
pub fn Printout.span(self) -> Span {
  low = @number_after("stay between")
  Span { low, high: @number_after("between {low} N and") }
}

// Returns whether the span is followed by what to do about a bent rim, and by nothing else.
pub fn Printout.doubts_the_rim(self) -> Bool {
  @text.ends_with(
    " under all loads.\nIf the rim won't run true at these tensions, straighten or replace it.\n"
  )
}

pub fn Printout.rows(self) -> List<Row> {
  var rows = List<Row>()
  for line in @text.split_text("\n\n").list()[1].lines()[1..] {
    words = line.words().list()
    expect whole(words[0]) == rows.size + 1
    rows.push(Row {
      side: side_named(words[1]),
      rest: number(words[2]),
      low: number(words[3]),
      high: number(words[4]),
      rolling: number(words[6]),
    })
  }

  rows
}

fn line_of(text: Str) -> Line {
  ["spoke", spoke, side, verb, count, "quarter", _, "from", before, "N", "to", after, "N"] =
    text.words().list() else panic("it's a line of a list")
  expect whole(count) > 0 and (verb == "tighten" or verb == "loosen")
  Line {
    spoke: whole(spoke) - 1,
    side: side_named(side),
    quarters: if verb == "tighten" { whole(count) } else { -whole(count) },
    before: number(before),
    after: number(after),
  }
}

// Returns the readings under each line of a list, with none for a spoke that may be off the chart.
pub fn Printout.checks(self) -> List<(F64, F64)?> {
  lines = @text.lines()
  var checks = List<(F64, F64)?>()
  for at, line in lines {
    if not line.starts_with("  spoke ") { continue }
    checks.push(match lines[at + 1].words().list() {
      ["should", "now", "read", only] => (number(only), number(only))
      ["should", "now", "read", first, "to", last] if first != last => (number(first), number(last))
      ["may", "now", "be", "off", "the", "chart"] => none
      else => panic("each line has a check")
    })
  }

  checks
}

// Returns the reading of one side's even tension, or none if it's off the chart.
pub fn Printout.target_reading(self, side: Side) -> F64? {
  if @text.contains("on the {side.name}, off the chart") { return none }
  @number_after("on the {side.name}, reading")
}

pub fn Printout.verdict(self) -> Verdict {
  if @text.contains("The wheel is sound.") { return :sound }
  if @text.contains("A stronger wheel is needed.") { return :stronger }
  if @text.contains("N on the left") {
    expect @text.contains("N on the right")
    targets = @text.lines().filter(line => line.contains(" N on the "))
    [left, right] = targets.map(line => number(line.trim().cut(' ').0)) else panic("there are two")
    expect targets[0].contains("N on the left")
    return :even(left, right)
  }

  lines = @text.lines().filter(line => line.starts_with("  spoke ")).map(line => line_of(line))
  expect @number_after("Turn") == F64(lines.size)
  :turn(lines)
}

// Returns the spokes on the list and their quarter turns, or nothing if there's no list.
pub fn Printout.turns(self) -> List<(Int, Int)> {
  :turn(lines) = @verdict() else return []
  lines.map(line => (line.spoke, line.quarters))
}
