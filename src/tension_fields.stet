// Reads the fields of a wheel file that say how hard its spokes pull. That's either `tensions`, in
// newtons, or a gauge's chart, step and readings.
import ./chart { Chart, is_charted }
import ./file_line { Bounds, Line, Mistake, Shape, Word, miscount }
import ./wheel { SpokeCount }

// No gauge reads fewer newtons than this. Such a number is a slip, like the Dutch 1.030 for 1030.
const least_tension = 10.0

const tension_bounds = Bounds { low: 0.0, high: 5000.0, unit: " N" }
const chart_newton_bounds = Bounds { low: least_tension, high: 5000.0, unit: " N" }
const chart_reading_bounds = Bounds { low: 0.0, high: 1000.0, unit: "" }
const step_bounds = Bounds { low: 0.001, high: 10.0, unit: "" }

pub table TensionField | shape: Shape {
  tensions             | :per_spoke
  gauge                | :pairs
  gauge_step           | :single
  readings             | :per_spoke
}

// These come together, in place of `tensions`.
const gauge_fields = [TensionField.gauge, :gauge_step, :readings]

data Step { size: F64, decimals: Size }

// What these fields say. `pairs` and `readings` are kept as they were written, since they can only
// be judged once the whole chart is there.
pub type TensionSheet {
  first_lines: Map<TensionField, Int>,
  tensions: List<F64>,
  pairs: List<Word>,
  step: Step?,
  readings: List<Word>,
}
  claim every tension in @tensions { is_measurable(tension) }

// How hard a spoke pulls, and how far off that may be.
pub data Pull { tension: F64, doubt: F64 }

// The spoke is slack, or it pulls hard enough to move a gauge.
pub spec fn is_measurable(tension: F64) -> Bool { tension == 0.0 or tension >= 10.0 }

pub spec fn are_gauge_newtons(newtons: [F64]) -> Bool {
  every tension in newtons { 10.0 <= tension <= 5000.0 }
}

pub fn TensionSheet.new() -> TensionSheet {
  TensionSheet { first_lines: Map(), tensions: [], pairs: [], step: none, readings: [] }
}

pub fn TensionSheet.add(edit self, field: TensionField, line: Line) {
  line.check_shape(field.shape, is_repeated: @first_lines.has(field))
  if not @first_lines.has(field) { @first_lines[field] = line.number }
  match field {
    :tensions => for word in line.words { @tensions.push(parse_tension(word)) }
    :gauge => @pairs.extend(line.words)
    :gauge_step => @step = parse_step(line.words[0])
    :readings => @readings.extend(line.words)
  }
}

fn TensionSheet.mistake(self, field: TensionField, message: Str) -> Mistake {
  Mistake { line: @first_lines.get(field), message }
}

fn parse_tension(word: Word) -> F64 {
  claim if succeeds { is_measurable(result) }

  tension = word.number("tensions", tension_bounds)
  if is_too_low_to_read(word.text, tension) {
    advice = "so write newtons such as 1040, or 0 for a slack spoke"
    fail word.mistake("tensions", "is under {least_tension} N, {advice}")
  }

  tension
}

// `number` is only the nearest F64 to `word`. So at either end, the first digit that counts says
// whether it was rounded there, as 1e-400 and 9.99999999999999999 are.
fn is_too_low_to_read(word: Str, number: F64) -> Bool {
  first_digit = word.bytes.first_where(byte => byte is not '+' | '0' | '.')
  if number == 0.0 { return first_digit is some('1'..='9') }
  if number == least_tension { return first_digit is some('9') }
  number < least_tension
}

fn parse_step(word: Word) -> Step {
  size = word.number("gauge_step", step_bounds)
  Step { size, decimals: decimals_in(word.text) }
}

// Returns how many decimals a number is written with, or would be without its exponent.
fn decimals_in(number: Str) -> Size {
  lowered = number.lower_ascii()
  (digits, exponent) = lowered.cut('e')
  power = (exponent else "0").to_int() else panic("the number is in its range")
  max((digits.cut('.').1?.size else 0) - power, 0)
}

// Returns none if the file has none of the gauge's fields.
pub fn TensionSheet.chart(self) -> Chart? {
  claim if succeeds and result is some(chart) { are_gauge_newtons(chart.newtons) }

  given = gauge_fields.filter(field => @first_lines.has(field))
  missing = gauge_fields.filter(field => not @first_lines.has(field))
  if given.is_empty() { return none }
  if @first_lines.has(:tensions) {
    fail @mistake(:tensions, "tensions can't be given with {names(given, "or")}")
  }

  if not missing.is_empty() {
    fail @mistake(given[0], "{names(given, "and")} can't be given without {names(missing, "and")}")
  }

  if @pairs.size < 4 or @pairs.size % 2 != 0 {
    fail @mistake(:gauge, "gauge takes two or more pairs of a reading and its newtons")
  }

  parse_chart(@pairs, @step else panic("gauge_step isn't missing"))
}

fn names(fields: [TensionField], joint: Str) -> Text {
  fields.map(field => field.name).join(" {joint} ")
}

fn parse_chart(words: [Word], step: Step) -> Chart {
  claim if succeeds { are_gauge_newtons(result.newtons) }

  var readings = List<F64>(), newtons = List<F64>()
  for pair in words.chunks(2) {
    readings.push(pair[0].number("gauge", chart_reading_bounds))
    newtons.push(parse_chart_newtons(pair[1]))
  }

  direction = if readings[1] > readings[0] { 1.0 } else { -1.0 }
  for at in 1..readings.size {
    if (readings[at] - readings[at - 1]) * direction <= 0.0 {
      fail out_of_order(words[2 * at], "readings have to all rise or all fall")
    }

    if newtons[at] <= newtons[at - 1] {
      fail out_of_order(words[2 * at + 1], "newtons have to rise")
    }
  }

  Chart { readings, newtons, step: step.size, decimals: step.decimals }
}

fn parse_chart_newtons(word: Word) -> F64 {
  claim if succeeds { 10.0 <= result <= 5000.0 }

  newtons = word.number("gauge", chart_newton_bounds)
  if is_too_low_to_read(word.text, newtons) {
    fail word.mistake("gauge", "is under {least_tension} N")
  }

  newtons
}

fn out_of_order(word: Word, rule: Str) -> Mistake {
  word.mistake("gauge", "is out of order, since the {rule}")
}

pub fn TensionSheet.check_reach(self, chart: Chart, limit: F64) {
  top = chart.newtons[chart.newtons.size - 1]
  if top < limit {
    fail @mistake(:gauge, "gauge ends at {top} N, and has to reach the tension_limit of {limit} N")
  }
}

// Returns each spoke's pull, from its reading if the file has a chart.
pub fn TensionSheet.pulls(self, chart: Chart?, count: SpokeCount) -> List<Pull> {
  claim if succeeds and (if chart is some(given) { are_gauge_newtons(given.newtons) }) {
    every pull in result { is_measurable(pull.tension) }
  }

  if chart is some(given) {
    if @readings.size != count {
      values = @readings.size.with_noun("value", "values")
      fail @mistake(:readings, miscount("readings", values, count))
    }

    return List.filled_by(count, spoke => parse_reading(given, spoke, @readings[spoke]))
  }

  if @tensions.is_empty() { fail @mistake(:tensions, "tensions is missing") }
  if @tensions.size != count {
    numbers = @tensions.size.with_noun("number", "numbers")
    fail @mistake(:tensions, miscount("tensions", numbers, count))
  }

  @tensions.map(tension => Pull { tension, doubt: 0.0 })
}

fn parse_reading(chart: Chart, spoke: Int, word: Word) -> Pull {
  claim succeeds
    == (word.text == "slack"
      or (word.text.to_float() is some(reading) and is_charted(chart.readings, reading)))
  claim if succeeds and are_gauge_newtons(chart.newtons) { is_measurable(result.tension) }

  if word.text == "slack" { return Pull { tension: 0.0, doubt: 0.0 } }

  (line, start) = (word.line, "readings: spoke {spoke + 1} reads {word.text}")
  reading = word.text.to_float()
    else fail Mistake { line, message: "{start}, which isn't slack or a number such as 12 or 0.5" }
  (some(tension), some(doubt)) = (chart.tension_at(reading), chart.doubt_at(reading))
    else fail Mistake { line, message: "{start}, which is off the chart" }
  Pull { tension, doubt }
}
