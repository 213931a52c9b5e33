// Reads a wheel file, which has a name and its values on each line. README.md lists the names.
import ./chart { Chart, is_charted }
import ./wheel { Build, Burden, Flange, Limits, Measurement, Rim, Side, SpokeCount, Wheel }

const gravity = 9.81

// No gauge reads fewer newtons than this. Such a number is a slip, like the Dutch 1.030 for 1030.
const least_tension = 10.0

// `line` is none if the fault isn't on any one line.
pub data Mistake { line: Int?, message: Text }

// How many values a field has. A `per_side` field may give one value for both sides, and a
// `per_spoke` or `pairs` field may go on over several lines.
type Shape = single | per_side | per_spoke | pairs

// The ranges are there to catch a wrong unit, and are meant to be wide enough for any bicycle.
// `gauge` has the range of a pair's newtons, and `readings` that of its reading.
table Field       | shape: Shape | unit: Str | low: F64 | high: F64 | preset: F64? {
  spokes          | :single      | ""        | 8.0      | 144.0     | none
  cross           | :per_side    | ""        | 0.0      | 18.0      | none
  rim_diameter    | :single      | " mm"     | 100.0    | 2000.0    | none
  flange_diameter | :per_side    | " mm"     | 10.0     | 500.0     | none
  flange_offset   | :per_side    | " mm"     | 5.0      | 200.0     | none
  spoke_diameter  | :single      | " mm"     | 1.0      | 5.0       | 2.0
  thread_pitch    | :single      | " mm"     | 0.2      | 1.0       | 0.454
  rim_radial      | :single      | " N·m²"   | 5.0      | 100_000.0 | none
  rim_lateral     | :single      | " N·m²"   | 5.0      | 100_000.0 | none
  rim_torsion     | :single      | " N·m²"   | 1.0      | 100_000.0 | none
  rim_axial       | :single      | " kN"     | 500.0    | 200_000.0 | 8000.0
  tension_limit   | :single      | " N"      | 300.0    | 5000.0    | none
  wobble_limit    | :single      | " mm"     | 0.05     | 10.0      | none
  reserve         | :single      | " N"      | 1.0      | 1000.0    | 50.0
  rider           | :single      | " kg"     | 0.0      | 500.0     | none
  luggage         | :single      | " kg"     | 0.0      | 500.0     | none
  bike            | :single      | " kg"     | 0.0      | 500.0     | 20.0
  rear_share      | :single      | " %"      | 10.0     | 100.0     | 65.0
  bump            | :single      | ""        | 1.0      | 10.0      | 2.0
  tensions        | :per_spoke   | " N"      | 0.0      | 5000.0    | none
  gauge           | :pairs       | " N"      | 10.0     | 5000.0    | none
  gauge_step      | :single      | ""        | 0.001    | 10.0      | none
  readings        | :per_spoke   | ""        | 0.0      | 1000.0    | none
  wobble          | :per_spoke   | " mm"     | -30.0    | 30.0      | 0.0
  hop             | :per_spoke   | " mm"     | -30.0    | 30.0      | 0.0
}

// These come together, in place of `tensions`.
const gauge_fields = [Field.gauge, :gauge_step, :readings]

// A value as it was written.
type Word { line: Int, text: Text }

// `line` is where the field first appears. `gauge` and `readings` have no `values`, since their
// words can only be judged once the whole chart is there.
type Entry { line: Int, words: List<Word> = [], values: List<F64> = [] }

// What a file says, with each number in its range but not yet compared with the others.
type Sheet { entries: Map<Field, Entry> = Map(), first_side: Side? = none }
  claim if @entries.get(:tensions) is some(entry) {
    every tension in entry.values { is_measurable(tension) }
  }

// The spoke is slack, or it pulls hard enough to move a gauge.
spec fn is_measurable(tension: F64) -> Bool { tension == 0.0 or tension >= 10.0 }

spec fn are_gauge_newtons(newtons: [F64]) -> Bool {
  every tension in newtons { 10.0 <= tension <= 5000.0 }
}

pub fn parse(text: Str) -> Wheel {
  claim if succeeds {
    every measurement in result.measurements { is_measurable(measurement.tension) }
  }

  var sheet = Sheet {}
  for index, line in text.trim_prefix("\u{feff}").lines() {
    words = line.cut('#').0.words().list()
    if words.first() is some(name) { sheet.add(index + 1, name, words[1..]) }
  }

  build = sheet.build()
  chart = sheet.chart()
  tensions = sheet.tensions(chart, build.spoke_count)
  wobbles = sheet.per_spoke(:wobble, build.spoke_count)
  hops = sheet.per_spoke(:hop, build.spoke_count)
  measurements = List.filled_by(build.spoke_count, i => {
    (tension, doubt) = tensions[i]
    Measurement { tension, wobble: wobbles[i], hop: hops[i], doubt }
  })

  Wheel {
    build,
    measurements,
    limits: sheet.limits(),
    burden: sheet.burden(),
    chart,
    is_wobble_entered: sheet.entries.has(:wobble),
  }
}

fn Sheet.add(edit self, line: Int, name: Str, words: [Str]) {
  if name == "first_spoke" {
    if @first_side is not none { fail Mistake { line, message: "first_spoke is given twice" } }
    @first_side = Side.from_name(words.join(" "))
      else fail Mistake { line, message: "first_spoke is left or right" }
    return
  }

  field = Field.from_name(name) else fail Mistake { line, message: "nothing is called {name}" }
  if @entries.has(field) and field.shape is :single | :per_side {
    fail Mistake { line, message: "{name} is given twice" }
  }

  (fits, expected) = match field.shape {
    :single => (words.size == 1, "one number")
    :per_side => (1 <= words.size <= 2, "one number, or two for left and right")
    :per_spoke => (words.size >= 1, "a number for each spoke")
    :pairs => (words.size >= 1, "pairs of a reading and its newtons")
  }

  if not fits { fail Mistake { line, message: "{name} takes {expected}" } }
  edit entry = @entries.get_or_insert(field, Entry { line })
  for word in words {
    entry.words.push(Word { line, text: word })
    if field is not :gauge | :readings { entry.values.push(parse_number(line, field, word)) }
  }
}

// The number has to be in the range of the field `like`.
fn number_in_range(line: Int, field: Field, word: Str, like: Field) -> F64 {
  number = word.to_float()
    else fail Mistake { line, message: "{field.name}: {word} isn't a number such as 12 or 0.5" }
  if not (like.low <= number <= like.high) {
    range = "{like.low} to {like.high}{like.unit}"
    fail Mistake { line, message: "{field.name}: {word} is outside {range}" }
  }

  number
}

fn parse_number(line: Int, field: Field, word: Str) -> F64 {
  number = number_in_range(line, field, word, like: field)
  if field is :gauge and is_too_low_to_read(word, number) {
    fail Mistake { line, message: "{field.name}: {word} is under {least_tension} N" }
  }

  if field is :tensions and is_too_low_to_read(word, number) {
    advice = "so write newtons such as 1040, or 0 for a slack spoke"
    fail Mistake { line, message: "{field.name}: {word} is under {least_tension} N, {advice}" }
  }

  number
}

// `number` is only the nearest F64 to `word`. So at either end, the first digit that counts says
// whether it was rounded there, as 1e-400 and 9.99999999999999999 are.
fn is_too_low_to_read(word: Str, number: F64) -> Bool {
  first_digit = word.bytes.first_where(byte => byte is not '+' | '0' | '.')
  if number == 0.0 { return first_digit is some('1'..='9') }
  if number == least_tension { return first_digit is some('9') }
  number < least_tension
}

fn Sheet.mistake(self, field: Field, message: Str) -> Mistake {
  Mistake { line: @entries.get(field)?.line, message }
}

fn Sheet.values(self, field: Field) -> List<F64> {
  if @entries.get(field) is some(entry) { return entry.values }
  preset = field.preset else fail @mistake(field, "{field.name} is missing")
  [preset]
}

fn Sheet.single(self, field: Field) -> F64 { @values(field)[0] }

fn Sheet.on_side(self, field: Field, side: Side) -> F64 {
  values = @values(field)
  if side is :left { values[0] } else { values[values.size - 1] }
}

fn Sheet.per_spoke(self, field: Field, count: SpokeCount) -> List<F64> {
  if not @entries.has(field) { return List.filled(count, @single(field)) }
  values = @values(field)
  if values.size != count {
    given = values.size.with_noun("number", "numbers")
    fail @mistake(field, "{field.name} has {given} for {count} spokes")
  }

  values
}

// Returns none if the file has none of the gauge's fields.
fn Sheet.chart(self) -> Chart? {
  claim if succeeds and result is some(chart) { are_gauge_newtons(chart.newtons) }

  given = gauge_fields.filter(field => @entries.has(field))
  missing = gauge_fields.filter(field => not @entries.has(field))
  if given.is_empty() { return none }
  if @entries.has(:tensions) {
    fail @mistake(:tensions, "tensions can't be given with {names(given, "or")}")
  }

  if not missing.is_empty() {
    fail @mistake(given[0], "{names(given, "and")} can't be given without {names(missing, "and")}")
  }

  (readings, newtons) = @gauge_columns()
  (top, limit) = (newtons[newtons.size - 1], @single(:tension_limit))
  if top < limit {
    fail @mistake(:gauge, "gauge ends at {top} N, and has to reach the tension_limit of {limit} N")
  }

  decimals = decimals_in(@entries[:gauge_step].words[0].text)
  Chart { readings, newtons, step: @single(:gauge_step), decimals }
}

// Returns how many decimals a number is written with, or would be without its exponent.
fn decimals_in(number: Str) -> Size {
  lowered = number.lower_ascii()
  (digits, exponent) = lowered.cut('e')
  power = (exponent else "0").to_int() else panic("the number is in its range")
  max((digits.cut('.').1?.size else 0) - power, 0)
}

// Returns the readings and the newtons of the gauge's pairs.
fn Sheet.gauge_columns(self) -> (List<F64>, List<F64>) {
  claim if succeeds { are_gauge_newtons(result.1) }

  words = @entries[:gauge].words
  if words.size < 4 or words.size % 2 != 0 {
    fail @mistake(:gauge, "gauge takes two or more pairs of a reading and its newtons")
  }

  var readings = List<F64>(), newtons = List<F64>()
  for pair in words.chunks(2) {
    readings.push(number_in_range(pair[0].line, :gauge, pair[0].text, like: :readings))
    newtons.push(parse_number(pair[1].line, :gauge, pair[1].text))
  }

  direction = if readings[1] > readings[0] { 1.0 } else { -1.0 }
  for at in 1..readings.size {
    if (readings[at] - readings[at - 1]) * direction <= 0.0 {
      fail words[2 * at].out_of_order("readings have to all rise or all fall")
    }

    if newtons[at] <= newtons[at - 1] {
      fail words[2 * at + 1].out_of_order("newtons have to rise")
    }
  }

  (readings, newtons)
}

fn names(fields: [Field], joint: Str) -> Text { fields.map(field => field.name).join(" {joint} ") }

fn Word.out_of_order(self, rule: Str) -> Mistake {
  Mistake { line: @line, message: "gauge: {@text} is out of order, since the {rule}" }
}

// Returns each spoke's tension and its doubt.
fn Sheet.tensions(self, chart: Chart?, count: SpokeCount) -> List<(F64, F64)> {
  claim if succeeds and (if chart is some(given) { are_gauge_newtons(given.newtons) }) {
    every spoke in result { is_measurable(spoke.0) }
  }

  some(given) = chart else return @per_spoke(:tensions, count).map(tension => (tension, 0.0))
  words = @entries[:readings].words
  if words.size != count {
    fail @mistake(
      :readings,
      "readings has {words.size.with_noun("value", "values")} for {count} spokes",
    )
  }

  List.filled_by(count, spoke => parse_reading(given, spoke, words[spoke]))
}

fn parse_reading(chart: Chart, spoke: Int, word: Word) -> (F64, F64) {
  claim succeeds
    == (word.text == "slack"
      or (word.text.to_float() is some(reading) and is_charted(chart.readings, reading)))
  claim if succeeds and are_gauge_newtons(chart.newtons) { is_measurable(result.0) }

  if word.text == "slack" { return (0.0, 0.0) }

  (line, start) = (word.line, "readings: spoke {spoke + 1} reads {word.text}")
  reading = word.text.to_float()
    else fail Mistake { line, message: "{start}, which isn't slack or a number such as 12 or 0.5" }
  (some(tension), some(doubt)) = (chart.tension_at(reading), chart.doubt_at(reading))
    else fail Mistake { line, message: "{start}, which is off the chart" }
  (tension, doubt)
}

fn Sheet.whole(self, field: Field, number: F64) -> Int {
  if number != number.floor() { fail @mistake(field, "{field.name} takes a whole number") }
  number.to_int() else panic("every field's range fits an Int")
}

fn Sheet.build(self) -> Build {
  spoke_count = SpokeCount.of(@whole(:spokes, @single(:spokes)))
    else fail @mistake(:spokes, "crossed spokes come in multiples of 4")
  rim = Rim {
    radius: @single(:rim_diameter) / 2.0,
    radial: @single(:rim_radial) * 1e6,
    lateral: @single(:rim_lateral) * 1e6,
    torsion: @single(:rim_torsion) * 1e6,
    axial: @single(:rim_axial) * 1e3,
  }

  left = @flange(:left, spoke_count, rim)
  right = @flange(:right, spoke_count, rim)
  if left.cross == 0 and right.cross == 0 {
    fail @mistake(:cross, "a rear wheel needs crossed spokes on one side at least, to drive it")
  }

  Build {
    spoke_count,
    first_side: @first_side else :right,
    rim,
    left,
    right,
    spoke_diameter: @single(:spoke_diameter),
    thread_pitch: @single(:thread_pitch),
  }
}

fn Sheet.flange(self, side: Side, spoke_count: SpokeCount, rim: Rim) -> Flange {
  radius = @on_side(:flange_diameter, side) / 2.0
  if radius >= rim.radius {
    fail @mistake(:flange_diameter, "the hub doesn't fit inside the rim")
  }

  // With more, a spoke would have to bend around its own flange.
  most = spoke_count / 8
  cross = @whole(:cross, @on_side(:cross, side))
  if cross > most {
    fail @mistake(:cross, "{spoke_count} spokes can cross {most} at most")
  }

  Flange { radius, offset: @on_side(:flange_offset, side), cross }
}

fn Sheet.limits(self) -> Limits {
  tension = @single(:tension_limit)
  reserve = @single(:reserve)
  if reserve >= tension {
    fail @mistake(:reserve, "reserve has to be under tension_limit")
  }

  Limits { tension, wobble: @single(:wobble_limit), reserve }
}

// The luggage is on the rack, so all of it rests on the rear wheel.
fn Sheet.burden(self) -> Burden {
  shared = (@single(:rider) + @single(:bike)) * @single(:rear_share) / 100.0
  Burden { weight: (shared + @single(:luggage)) * gravity, bump: @single(:bump) }
}
