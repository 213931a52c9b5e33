// Wheels that the tests share.
import ./wheel { Wheel }
import ./wheel_file

const sound_file: [u8] = embed "../wheels/sound.wheel"
const case_files = embed "../test/cases/"

pub fn case_file(name: Str) -> Text {
  file = case_files.first_where(file => file.0 == name) else panic("it's in test/cases")
  file.1.utf8_lossy()
}

pub fn case_wheel(name: Str) -> Wheel { wheel_file.parse(case_file("{name}.wheel")) }

// Returns the sound wheel's file, with these lines in place of any that have the same names.
pub fn file_with(changes: [Str]) -> Text {
  names = changes.map(change => change.cut(' ').0)
  original = sound_file.utf8_lossy()
  kept = original.lines().filter(line => not names.has(line.cut(' ').0))
  "{changes.join("\n")}\n{kept.join("\n")}\n"
}

pub fn wheel_with(changes: [Str]) -> Wheel { wheel_file.parse(file_with(changes)) }

// Returns a line that gives every spoke on a side the same tension.
pub fn even_tensions(count: Int, left: Int, right: Int) -> Text {
  "tensions{" {right} {left}".repeat(count / 2)}"
}

// Wheels that differ in every way that the rim's model cares about.
pub type Kind = town | folding | touring | half_radial

pub fn wheel_of(kind: Kind) -> Wheel {
  match kind {
    :town => wheel_with([])
    :folding => wheel_with([
      "spokes 20",
      "cross 2",
      "rim_diameter 390",
      "flange_diameter 45",
      "first_spoke left",
      even_tensions(20, 1100, 950),
    ])
    :touring => wheel_with([
      "spokes 32",
      "flange_diameter 45 58",
      "flange_offset 35 19",
      "spoke_diameter 1.8",
      "rim_radial 110",
      "rim_lateral 90",
      "rim_torsion 40",
      even_tensions(32, 600, 1100),
    ])
    :half_radial => wheel_with([
      "spokes 24",
      "cross 0 2",
      "rim_radial 600",
      "rim_axial 10000",
      "thread_pitch 0.5",
      even_tensions(24, 950, 1100),
    ])
  }
}

pub fn retensioned(take wheel: Wheel, tension: fn(Int, F64) -> F64) -> Wheel {
  var changed = wheel
  for i in 0..changed.readings.size {
    changed.readings[i].tension = tension(i, changed.readings[i].tension)
  }

  changed
}
