import random
import ./printout { without_field }
import ./samples { even_tensions, file_with, gauged_file_with, wheel_with }

fn refusal(text: Str) -> Text {
  _ = parse(text) catch mistake { return "{mistake.line else 0}: {mistake.message}" }
  "accepted"
}

fn refusal_of(change: Str) -> Text { refusal(file_with([change])) }

test "a file's numbers arrive in millimetres and newtons" {
  parsed = wheel_with(["cross 0 2", "spoke_diameter 2.3", "thread_pitch 0.5", "rim_axial 7000"])
  expect parsed.build == Build {
    spoke_count: 36,
    first_side: :right,
    rim: Rim { radius: 300.0, radial: 150e6, lateral: 120e6, torsion: 50e6, axial: 7e6 },
    left: Flange { radius: 46.0, offset: 30.0, cross: 0 },
    right: Flange { radius: 46.0, offset: 26.0, cross: 2 },
    spoke_diameter: 2.3,
    thread_pitch: 0.5,
  }

  expect parsed.limits == Limits { tension: 1400.0, wobble: 0.5, reserve: 50.0 }
  expect parsed.measurements[12] == Measurement { tension: 1020.0, wobble: 0.0, hop: 0.0 }
}

test "the rear wheel carries its share of rider and bike, and all of the luggage" {
  burden = wheel_with(["rider 80", "bike 20", "rear_share 60", "luggage 40", "bump 3"]).burden
  expect burden.weight.is_near(981.0, 1e-9) and burden.bump == 3.0
}

test "wobble and hop are read for each spoke" {
  parsed = wheel_with(["wobble -0.2{" 0".repeat(35)}", "hop{" 0".repeat(35)} 0.3"])
  expect parsed.measurements[0].wobble == -0.2 and parsed.measurements[35].hop == 0.3
}

test "comments, tabs and a file from Windows are accepted" {
  text = file_with(["rider 85\t# with a coat"]).replace("\n", "\r\n")
  expect parse("\u{feff}{text}") == wheel_with([])
}

test refusal_of {
  "colour red"         => "1: nothing is called colour"
  "rider"              => "1: rider takes one number"
  "rider 80 90"        => "1: rider takes one number"
  "rider 80\nrider 90" => "2: rider is given twice"
  "rider 80,5"         => "1: rider: 80,5 isn't a number such as 12 or 0.5"
  "rider NaN"          => "1: rider: NaN isn't a number such as 12 or 0.5"
  "rim_diameter 28"    => "1: rim_diameter: 28 is outside 100 to 2000 mm"
  "reserve 0"          => "1: reserve: 0 is outside 1 to 1000 N"
  "tensions -1"        => "1: tensions: -1 is outside 0 to 5000 N"
  "tensions"           => "1: tensions takes a number for each spoke"
  "tensions 900 900"   => "1: tensions has 2 numbers for 36 spokes"
  "wobble 0.1"         => "1: wobble has 1 number for 36 spokes"
  "spokes 34"          => "1: crossed spokes come in multiples of 4"
  "spokes 36.5"        => "1: spokes takes a whole number"
  "cross 1 2 3"        => "1: cross takes one number, or two for left and right"
  "cross 3 5"          => "1: 36 spokes can cross 4 at most"
  "cross 0"            => "1: a rear wheel needs crossed spokes on one side at least, to drive it"
  "first_spoke up"     => "1: first_spoke is left or right"
}

test "the first tension that no gauge could read is named, as it was written" {
  word = each("1.030", "9.9", "+.5", "103E-2", "1e-400", "9.99999999999999999")
  expect refusal_of("tensions 0 10\ntensions 900 {word} 2\ntensions 3")
    .starts_with("2: tensions: {word} is under 10 N")
}

test "a tension of 0 or 10 is accepted, and so is a small number for another name" {
  parsed = wheel_with(["tensions 0 -0 10{" 900".repeat(33)}", "reserve 1.030"])
  expect parsed.tensions()[..3] == [0.0, 0.0, 10.0] and parsed.limits.reserve == 1.03
}

test "mistakes that involve more than one line" {
  expect refusal(without_field(file_with([]), "tensions")) == "0: tensions is missing"
  expect refusal("") == "0: spokes is missing"
  expect refusal_of("first_spoke left\nfirst_spoke left") == "2: first_spoke is given twice"
  expect refusal_of(even_tensions(40, 900, 900)) == "1: tensions has 40 numbers for 36 spokes"
  expect refusal(file_with(["flange_diameter 300", "rim_diameter 300"]))
    == "1: the hub doesn't fit inside the rim"
  expect refusal(file_with(["reserve 500", "tension_limit 500"]))
    == "1: reserve has to be under tension_limit"
}

// Writes the number whose first digit stands for ten to the `power`, in one of its many ways.
fn spelled(edit rng: random.Rng, digits: Str, power: Int) -> Text {
  exponent = if rng.chance(0.5) { 0 } else { power + rng.between(-3, 3) }
  zeros = "0".repeat((power - exponent).abs() + 1)
  padded = "{zeros}{digits}{zeros}"
  point = zeros.size + 1 + power - exponent
  (whole, fraction) = (padded[..point].trim_prefix(zeros), padded[point..].trim_suffix(zeros))
  sign = if rng.chance(0.2) { "+" } else { "" }
  suffix = if exponent == 0 { "" } else { "{if rng.chance(0.5) { "e" } else { "E" }}{exponent}" }
  "{sign}{whole}.{fraction}{suffix}"
}

// Some of these are so near to 0 or 10 that an F64 can't tell them from it.
test "a tension is refused just if it's above 0 and under 10, however it's written" (seed: u32) {
  var rng = random.new(seed)
  digits = each("0", "1", "103", "99", "999999999999999999999", "100000000000000000001")
  power = each(-400, -1, 0, 1, 2)
  word = spelled(edit rng, digits, power)
  spoke = rng.below(36)
  lines = List.filled_by(36, i => "tensions {if i == spoke { word } else { "900" }}")
  advice = "so write newtons such as 1040, or 0 for a slack spoke"
  refused = "{spoke + 1}: tensions: {word} is under 10 N, {advice}"
  is_readable = digits == "0" or power >= 1
  expect refusal_of(lines.join("\n")) == if is_readable { "accepted" } else { refused }
}

test "readings arrive in newtons, each with its doubt" {
  parsed = parse(gauged_file_with(["readings 24 slack 10\nreadings 22.3 28{" 23".repeat(31)}"]))
  expect parsed.measurements[0]
    == Measurement { tension: 1048.0, wobble: 0.0, hop: 0.0, doubt: 34.0 }
  expect parsed.measurements[1] == Measurement { tension: 0.0, wobble: 0.0, hop: 0.0, doubt: 0.0 }
  expect parsed.measurements[2] == Measurement { tension: 292.0, wobble: 0.0, hop: 0.0, doubt: 6.0 }
  expect parsed.measurements[3].tension.is_near(871.2, 1e-9)
  expect parsed.measurements[4]
    == Measurement { tension: 1700.0, wobble: 0.0, hop: 0.0, doubt: 47.5 }
}

test "a chart may come after its readings, and be broken anywhere" {
  readings = "readings{" 23".repeat(36)}"
  expect parse(gauged_file_with([readings, "gauge 10\ngauge 300 30\ngauge 1400"]))
    == parse(gauged_file_with(["gauge 10 300 30 1400", readings]))
}

fn gauged_refusal_of(change: Str) -> Text { refusal(gauged_file_with([change])) }

test gauged_refusal_of {
  "gauge 0 10 1000 5000"                 => "accepted"
  "gauge 1000 10 0 1400"                 => "accepted"
  "gauge"                                => "1: gauge takes pairs of a reading and its newtons"
  "gauge 10 1400"                        => "1: gauge takes two or more pairs of a reading and its newtons"
  "gauge 10 300 30 1400 40"              => "1: gauge takes two or more pairs of a reading and its newtons"
  "gauge 10 300 slack 1400"              => "1: gauge: slack isn't a number such as 12 or 0.5"
  "gauge -1 300 30 1400"                 => "1: gauge: -1 is outside 0 to 1000"
  "gauge 10 300\ngauge 1001 1400"        => "2: gauge: 1001 is outside 0 to 1000"
  "gauge 10 0 30 1400"                   => "1: gauge: 0 is outside 10 to 5000 N"
  "gauge 10 300 30 5001"                 => "1: gauge: 5001 is outside 10 to 5000 N"
  "gauge 10 9.99999999999999999 30 1400" => "1: gauge: 9.99999999999999999 is under 10 N"
  "gauge_step 0.001"                     => "accepted"
  "gauge_step 10"                        => "accepted"
  "gauge_step 0"                         => "1: gauge_step: 0 is outside 0.001 to 10"
  "gauge_step 11"                        => "1: gauge_step: 11 is outside 0.001 to 10"
  "gauge_step 1 2"                       => "1: gauge_step takes one number"
  "gauge_step 1\ngauge_step 1"           => "2: gauge_step is given twice"
  "readings 23 slack"                    => "1: readings has 2 values for 36 spokes"
}

test "a chart has to keep its direction, and reach the limit" {
  unsteady = "is out of order, since the readings have to all rise or all fall"
  expect gauged_refusal_of("gauge 10 300 10 1400") == "1: gauge: 10 {unsteady}"
  expect gauged_refusal_of("gauge 10 300 30 900\ngauge 20 1400") == "2: gauge: 20 {unsteady}"
  expect gauged_refusal_of("gauge 30 300 10 900 20 1400") == "1: gauge: 20 {unsteady}"
  expect gauged_refusal_of("gauge 10 1400 30 {each(300, 1400)}").ends_with("newtons have to rise")
  expect gauged_refusal_of("gauge 10 300 30 1399.9")
    == "1: gauge ends at 1399.9 N, and has to reach the tension_limit of 1400 N"
}

test "a bad reading is given as it was written, with its spoke and its own line" {
  (word, fault) = each(
    ("9.50", "is off the chart"),
    ("28.001", "is off the chart"),
    ("0", "is off the chart"),
    ("-1", "is off the chart"),
    ("1e4", "is off the chart"),
    ("22,5", "isn't slack or a number such as 12 or 0.5"),
  )
  expect gauged_refusal_of("readings slack 23\nreadings 23 {word}{" 23".repeat(32)}")
    == "2: readings: spoke 4 reads {word}, which {fault}"
}

test "the gauge's three names come together, and never with tensions" {
  lines = gauged_file_with([]).lines().map(line => "{line}")
  (left_out, message) = each(
    ("gauge ", "14: gauge_step and readings can't be given without gauge"),
    ("gauge_step", "14: gauge and readings can't be given without gauge_step"),
    ("readings", "14: gauge and gauge_step can't be given without readings"),
    ("gauge", "14: readings can't be given without gauge and gauge_step"),
  )
  expect refusal(lines.filter(line => not line.starts_with(left_out)).join("\n")) == message
  expect refusal_of("gauge_step 1") == "18: tensions can't be given with gauge_step"
  expect gauged_refusal_of(even_tensions(36, 900, 900))
    == "1: tensions can't be given with gauge or gauge_step or readings"
}

test "a step keeps the decimals that it's written with" {
  (word, decimals) = each(
    ("0.5", 1),
    ("0.50", 2),
    (".5", 1),
    ("1", 0),
    ("1.", 0),
    ("1.0", 1),
    ("5e-1", 1),
    ("2.5E-2", 3),
    ("1e+1", 0),
    ("5e-0000000000000000000000001", 1),
  )
  expect parse(gauged_file_with(["gauge_step {word}"])).chart?.decimals == decimals
}
