// Reads a wheel file, which has a name and its values on each line. README.md lists the names.
import ./file_line { Bounds, Line, Mistake, Shape, miscount }
import ./tension_fields { TensionField, TensionSheet, is_measurable }
import ./wheel { Build, Burden, Flange, Limits, Measurement, Rim, Side, SpokeCount, Wheel }

const gravity = 9.81

// The fields that are plain numbers, each with its bounds. src/tension_fields.stet has the spokes'
// tensions, and the gauge that they may be read with.
table Field       | shape: Shape | unit: Str | low: F64 | high: F64 | preset: F64? {
  spokes          | :single      | ""        | 8.0      | 144.0     | none
  cross           | :per_side    | ""        | 0.0      | 18.0      | none
  rim_diameter    | :single      | " mm"     | 100.0    | 2000.0    | none
  flange_diameter | :per_side    | " mm"     | 10.0     | 500.0     | none
  flange_offset   | :per_side    | " mm"     | 5.0      | 200.0     | none
  spoke_diameter  | :single      | " mm"     | 1.0      | 5.0       | 2.0
  thread_pitch    | :single      | " mm"     | 0.2      | 1.0       | 0.454
  rim_radial      | :single      | " N·m²"   | 5.0      | 100_000.0 | none
  rim_lateral     | :single      | " N·m²"   | 5.0      | 100_000.0 | none
  rim_torsion     | :single      | " N·m²"   | 1.0      | 100_000.0 | none
  rim_axial       | :single      | " kN"     | 500.0    | 200_000.0 | 8000.0
  tension_limit   | :single      | " N"      | 300.0    | 5000.0    | none
  wobble_limit    | :single      | " mm"     | 0.05     | 10.0      | none
  reserve         | :single      | " N"      | 1.0      | 1000.0    | 50.0
  rider           | :single      | " kg"     | 0.0      | 500.0     | none
  luggage         | :single      | " kg"     | 0.0      | 500.0     | none
  bike            | :single      | " kg"     | 0.0      | 500.0     | 20.0
  rear_share      | :single      | " %"      | 10.0     | 100.0     | 65.0
  bump            | :single      | ""        | 1.0      | 10.0      | 2.0
  wobble          | :per_spoke   | " mm"     | -30.0    | 30.0      | 0.0
  hop             | :per_spoke   | " mm"     | -30.0    | 30.0      | 0.0
}

fn Field.bounds(self) -> Bounds { Bounds { low: @low, high: @high, unit: @unit } }

// `line` is where the field first appears.
type Entry { line: Int, values: List<F64> = [] }

// What a file says, with each number in its bounds but not yet compared with the others.
type Sheet {
  entries: Map<Field, Entry> = Map(),
  first_side: Side? = none,
  tensions: TensionSheet = TensionSheet(),
}

pub fn parse(text: Str) -> Wheel {
  claim if succeeds {
    every measurement in result.measurements { is_measurable(measurement.tension) }
  }

  var sheet = Sheet {}
  for index, written in text.trim_prefix("\u{feff}").lines() {
    if Line.of(index + 1, written) is some(line) { sheet.add(line) }
  }

  build = sheet.build()
  chart = sheet.tensions.chart()
  if chart is some(given) {
    sheet.tensions.check_reach(given, sheet.single(:tension_limit))
  }

  pulls = sheet.tensions.pulls(chart, build.spoke_count)
  wobbles = sheet.per_spoke(:wobble, build.spoke_count)
  hops = sheet.per_spoke(:hop, build.spoke_count)
  measurements = List.filled_by(build.spoke_count, i => {
    Measurement {
      tension: pulls[i].tension,
      wobble: wobbles[i],
      hop: hops[i],
      doubt: pulls[i].doubt,
    }
  })

  Wheel {
    build,
    measurements,
    limits: sheet.limits(),
    burden: sheet.burden(),
    chart,
    is_wobble_entered: sheet.entries.has(:wobble),
  }
}

fn Sheet.add(edit self, line: Line) {
  if line.name == "first_spoke" {
    if @first_side is not none { fail line.mistake("first_spoke is given twice") }
    @first_side = Side.from_name(line.words.map(word => word.text).join(" "))
      else fail line.mistake("first_spoke is left or right")
  } else if TensionField.from_name(line.name) is some(field) {
    @tensions.add(field, line)
  } else {
    field = Field.from_name(line.name) else fail line.mistake("nothing is called {line.name}")
    line.check_shape(field.shape, is_repeated: @entries.has(field))
    edit entry = @entries.get_or_insert(field, Entry { line: line.number })
    for word in line.words { entry.values.push(word.number(field.name, field.bounds())) }
  }
}

fn Sheet.mistake(self, field: Field, message: Str) -> Mistake {
  Mistake { line: @entries.get(field)?.line, message }
}

fn Sheet.values(self, field: Field) -> List<F64> {
  if @entries.get(field) is some(entry) { return entry.values }
  preset = field.preset else fail @mistake(field, "{field.name} is missing")
  [preset]
}

fn Sheet.single(self, field: Field) -> F64 { @values(field)[0] }

fn Sheet.on_side(self, field: Field, side: Side) -> F64 {
  values = @values(field)
  if side is :left { values[0] } else { values[values.size - 1] }
}

fn Sheet.per_spoke(self, field: Field, count: SpokeCount) -> List<F64> {
  if not @entries.has(field) { return List.filled(count, @single(field)) }
  values = @values(field)
  if values.size != count {
    given = values.size.with_noun("number", "numbers")
    fail @mistake(field, miscount(field.name, given, count))
  }

  values
}

fn Sheet.whole(self, field: Field, number: F64) -> Int {
  if number != number.floor() { fail @mistake(field, "{field.name} takes a whole number") }
  number.to_int() else panic("every field's range fits an Int")
}

fn Sheet.build(self) -> Build {
  spoke_count = SpokeCount.of(@whole(:spokes, @single(:spokes)))
    else fail @mistake(:spokes, "crossed spokes come in multiples of 4")
  rim = Rim {
    radius: @single(:rim_diameter) / 2.0,
    radial: @single(:rim_radial) * 1e6,
    lateral: @single(:rim_lateral) * 1e6,
    torsion: @single(:rim_torsion) * 1e6,
    axial: @single(:rim_axial) * 1e3,
  }

  left = @flange(:left, spoke_count, rim)
  right = @flange(:right, spoke_count, rim)
  if left.cross == 0 and right.cross == 0 {
    fail @mistake(:cross, "a rear wheel needs crossed spokes on one side at least, to drive it")
  }

  Build {
    spoke_count,
    first_side: @first_side else :right,
    rim,
    left,
    right,
    spoke_diameter: @single(:spoke_diameter),
    thread_pitch: @single(:thread_pitch),
  }
}

fn Sheet.flange(self, side: Side, spoke_count: SpokeCount, rim: Rim) -> Flange {
  radius = @on_side(:flange_diameter, side) / 2.0
  if radius >= rim.radius {
    fail @mistake(:flange_diameter, "the hub doesn't fit inside the rim")
  }

  // With more, a spoke would have to bend around its own flange.
  most = spoke_count / 8
  cross = @whole(:cross, @on_side(:cross, side))
  if cross > most {
    fail @mistake(:cross, "{spoke_count} spokes can cross {most} at most")
  }

  Flange { radius, offset: @on_side(:flange_offset, side), cross }
}

fn Sheet.limits(self) -> Limits {
  tension = @single(:tension_limit)
  reserve = @single(:reserve)
  if reserve >= tension {
    fail @mistake(:reserve, "reserve has to be under tension_limit")
  }

  Limits { tension, wobble: @single(:wobble_limit), reserve }
}

// The luggage is on the rack, so all of it rests on the rear wheel.
fn Sheet.burden(self) -> Burden {
  shared = (@single(:rider) + @single(:bike)) * @single(:rear_share) / 100.0
  Burden { weight: (shared + @single(:luggage)) * gravity, bump: @single(:bump) }
}
