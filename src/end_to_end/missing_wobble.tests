// Runs the command on files that have no `wobble`.
import random
import server/scenarios { run_command }
import ../main { expect_case, printout_of, with_tool }
import ../printout { Printout, file_of, without_field }
import ../samples { measured_wheel }

test "a list only promises a true rim if a wobble was entered, even one of zeros" with scenarios {
  name = each("comeback_unmeasured", "comeback_measured_true")
  with_tool(() => expect_case(name))
}

// Returns the report that a wheel should get with no wobble, given its report with one of zeros.
fn as_if_unmeasured(printout: Printout) -> Text {
  if printout.verdict() is not :turn(_) { return printout.text }

  var parts = printout.text.split_text("\n\n").map(part => "{part}")
  parts[3] = "No wobble was entered. Measure it first, or the rim may end out of true.\n{parts[3]}"
  "{parts.join("\n\n").cut_text("The rim will be").0}"
}

test "a drawn wheel is only promised a rim that was measured, and gets the same advice" (
  has_hop: Bool,
  seed: u32,
) with scenarios {
  set_time_limit(120s)
  var rng = random.new(seed)
  wheel = measured_wheel(edit rng)
  whole = without_field(file_of(wheel), "wobble")
  file = if has_hop { whole } else { without_field(whole, "hop") }
  with_tool(() => {
    zeros = " 0".repeat(wheel.measurements.size)
    measured = printout_of("", "{file}\nwobble{zeros}")
    expect measured.text.contains("The rim will be") == (measured.verdict() is :turn(_))
    expect not measured.text.contains("No wobble")
    expect run_command("", input: file).stdout == as_if_unmeasured(measured)
  })
}
