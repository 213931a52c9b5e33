// Wheels that the tests share.
import ./wheel { Wheel }
import ./wheel_file

const sound_file: [u8] = embed "../wheels/sound.wheel"

// Returns the sound wheel's file, with these lines in place of any that have the same names.
pub fn file_with(changes: [Str]) -> Text {
  names = changes.map(change => change.cut(' ').0)
  original = sound_file.utf8_lossy()
  kept = original.lines().filter(line => not names.has(line.cut(' ').0))
  "{changes.join("\n")}\n{kept.join("\n")}\n"
}

pub fn wheel_with(changes: [Str]) -> Wheel { wheel_file.parse(file_with(changes)) }

// Returns a line that gives every spoke on a side the same tension.
pub fn even_tensions(count: Int, left: Int, right: Int) -> Text {
  "tensions{" {right} {left}".repeat(count / 2)}"
}
