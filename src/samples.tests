// Wheels that the tests share, and what several of them ask of a wheel.
import random
import ./beam
import ./guide { Guide }
import ./plain { Span, balanced_tensions, wheel_after }
import ./response { Effect, Response }
import ./scorer { Scorer }
import ./survey { Survey }
import ./wheel { Build, Burden, Flange, Limits, Measurement, Rim, Wheel }
import ./wheel_file

const sound_file: [u8] = embed "../wheels/sound.wheel"
const gauged_file: [u8] = embed "../test/cases/sound_in_readings.wheel"
const case_files = embed "../test/cases/"

pub fn case_file(name: Str) -> Text {
  file = case_files.first_where(file => file.0 == name) else panic("it's in test/cases")
  file.1.utf8_lossy()
}

pub fn case_wheel(name: Str) -> Wheel { wheel_file.parse(case_file("{name}.wheel")) }

// Returns the sound wheel's file, with these lines in place of any that have the same names.
pub fn file_with(changes: [Str]) -> Text { changed_file(sound_file, changes) }

fn changed_file(file: [u8], changes: [Str]) -> Text {
  names = changes.map(change => change.cut(' ').0)
  original = file.utf8_lossy()
  kept = original.lines().filter(line => not names.has(line.cut(' ').0))
  "{changes.join("\n")}\n{kept.join("\n")}\n"
}

pub fn wheel_with(changes: [Str]) -> Wheel { wheel_file.parse(file_with(changes)) }

// Returns the same for the sound wheel as a gauge reads it.
pub fn gauged_file_with(changes: [Str]) -> Text { changed_file(gauged_file, changes) }

// Returns a line that gives every spoke on a side the same tension.
pub fn even_tensions(count: Int, left: Int, right: Int) -> Text {
  "tensions{" {right} {left}".repeat(count / 2)}"
}

// Wheels that differ in every way that the rim's model cares about.
pub type Kind = town | folding | touring | half_radial

pub fn wheel_of(kind: Kind) -> Wheel {
  match kind {
    :town => wheel_with([])
    :folding => wheel_with([
      "spokes 20",
      "cross 2",
      "rim_diameter 390",
      "flange_diameter 45",
      "first_spoke left",
      even_tensions(20, 1100, 950),
    ])
    :touring => wheel_with([
      "spokes 32",
      "flange_diameter 45 58",
      "flange_offset 35 19",
      "spoke_diameter 1.8",
      "rim_radial 110",
      "rim_lateral 90",
      "rim_torsion 40",
      even_tensions(32, 600, 1100),
    ])
    :half_radial => wheel_with([
      "spokes 24",
      "cross 0 2",
      "rim_radial 600",
      "rim_axial 10000",
      "thread_pitch 0.5",
      even_tensions(24, 950, 1100),
    ])
  }
}

pub fn retensioned(take wheel: Wheel, tension: fn(Int, F64) -> F64) -> Wheel {
  var changed = wheel
  for i in 0..changed.measurements.size {
    changed.measurements[i].tension = tension(i, changed.measurements[i].tension)
  }

  changed
}

pub fn doubted(take wheel: Wheel, spoke: Int, doubt: F64) -> Wheel {
  var changed = wheel
  changed.measurements[spoke].doubt = doubt
  changed
}

// Gives the rim a wobble that goes `bend` millimetres each way, `lobes` times around the wheel.
pub fn bend_rim(edit wheel: Wheel, bend: F64, lobes: Int, phase: F64 = 0.0) {
  for i, spoke in wheel.build.spokes() {
    wheel.measurements[i].wobble = bend * (F64(lobes) * spoke.angle + phase).sin()
  }
}

// Ordinary parts are those that a shop sees, and README.md lists their ranges. Odd ones are most of
// what a file may have.
pub type Parts = ordinary | odd

// Draws from the range for these parts, with each doubling as likely as any other.
fn Parts.draw(self, edit rng: random.Rng, ordinary: (F64, F64), odd: (F64, F64)) -> F64 {
  (low, high) = if self is :ordinary { ordinary } else { odd }
  low * (high / low).pow(rng.float())
}

fn drawn_flange(edit rng: random.Rng, parts: Parts, cross: Int) -> Flange {
  Flange {
    radius: parts.draw(edit rng, (20.0, 50.0), (10.0, 95.0)),
    offset: parts.draw(edit rng, (20.0, 38.0), (5.0, 200.0)),
    cross,
  }
}

fn drawn_build(edit rng: random.Rng, parts: Parts) -> Build {
  spoke_count = 4 * if parts is :ordinary { rng.between(5, 10) } else { rng.between(2, 12) }
  var crosses = [rng.between(0, spoke_count / 8), rng.between(1, spoke_count / 8)]
  rng.shuffle(edit crosses)
  Build {
    spoke_count,
    first_side: if rng.chance(0.5) { :left } else { :right },
    rim: Rim {
      radius: parts.draw(edit rng, (190.0, 310.0), (100.0, 1000.0)),
      radial: parts.draw(edit rng, (100e6, 600e6), (5e6, 5e9)),
      lateral: parts.draw(edit rng, (100e6, 250e6), (5e6, 5e9)),
      torsion: parts.draw(edit rng, (45e6, 120e6), (1e6, 5e9)),
      axial: parts.draw(edit rng, (6e6, 15e6), (0.5e6, 200e6)),
    },
    left: drawn_flange(edit rng, parts, crosses[0]),
    right: drawn_flange(edit rng, parts, crosses[1]),
    spoke_diameter: parts.draw(edit rng, (1.5, 2.3), (1.0, 5.0)),
    thread_pitch: parts.draw(edit rng, (0.4, 0.6), (0.2, 1.0)),
  }
}

// Returns a wheel that's true, and has no tension yet.
pub fn drawn_wheel(edit rng: random.Rng, parts: Parts) -> Wheel {
  build = drawn_build(edit rng, parts)
  Wheel {
    build,
    measurements: List.filled(build.spoke_count, Measurement {
      tension: 0.0,
      wobble: 0.0,
      hop: 0.0,
    }),
    limits: Limits {
      tension: parts.draw(edit rng, (1000.0, 1800.0), (600.0, 5000.0)),
      wobble: parts.draw(edit rng, (0.3, 1.5), (0.05, 10.0)),
      reserve: parts.draw(edit rng, (10.0, 300.0), (1.0, 500.0)),
    },
    burden: Burden {
      weight: parts.draw(edit rng, (250.0, 900.0), (20.0, 1500.0)),
      bump: parts.draw(edit rng, (1.2, 2.5), (1.0, 5.0)),
    },
    is_wobble_entered: true,
  }
}

// Returns an ordinary wheel as it may come into the shop: close to its limit or loose all over,
// bent, and with a few spokes far from the rest.
pub fn measured_wheel(edit rng: random.Rng) -> Wheel {
  var wheel = drawn_wheel(edit rng, :ordinary)
  limit = wheel.limits.tension
  share = if rng.chance(0.85) { 0.8 + 0.1 * rng.float() } else { 0.4 }
  even = balanced_tensions(wheel.build, share * limit)
  (bend, lobes) = (1.5 * wheel.limits.wobble * rng.float(), rng.between(1, 3))
  bend_rim(edit wheel, bend, lobes)
  for i, tension in even {
    wheel.measurements[i].tension = tension * (0.95 + 0.1 * rng.float())
    wheel.measurements[i].hop = 0.2 * rng.float() - 0.1
  }

  for _ in 0..rng.between(0, 3) {
    wheel.measurements[rng.below(even.size)].tension = limit * (0.1 + rng.float())
  }

  wheel
}

// Returns an ordinary wheel that was built true and even, and the quarter turns that its nipples
// have made since, most of them looser.
pub fn loosened_wheel(edit rng: random.Rng) -> (Wheel, List<Int>) {
  loop {
    drawn = drawn_wheel(edit rng, :ordinary)
    even = balanced_tensions(drawn.build, 0.85 * drawn.limits.tension)
    built = retensioned(drawn, (i, _) => even[i])
    var earlier = List.filled(even.size, 0)
    for _ in 0..8 { earlier[rng.below(even.size)] = rng.between(-8, 2) }

    // A nipple that has unwound past slack has to be taken up first, by an unknown amount.
    measured = wheel_after(built, earlier) else continue
    if not measured.tensions().has(0.0) { return (built, earlier) }
  }
}

// Returns the least and the most that any spoke pulls in the program's own survey, or none if the
// rim buckles or folds.
pub fn surveyed_span(wheel: Wheel) -> Span? {
  survey = try Survey.of(wheel)
  if not survey.folds_under.is_empty() { return none }

  Span {
    low: try survey.spokes.map(strain => F64(strain.overall.low)).min(),
    high: try survey.spokes.map(strain => F64(strain.overall.high)).max(),
  }
}

// It scores at the stiffness that the wheel has as it's measured.
pub fn scorer_of(wheel: Wheel, margin: F64 = 0.0, growth: Effect? = none) -> Scorer {
  response = Response.of(wheel.build, wheel.tensions()) else panic("it buckles")
  Scorer.of(wheel, response, margin, growth) else panic("it's overloaded")
}

// Returns the list that's proposed if only the finished wheel counts.
pub fn unguided_search(scorer: Scorer, most: Int) -> List<Int>? {
  var guide: Guide? = none
  beam.shortest(scorer, most, edit guide)
}
