// spokes [FILE] [--most N] [--tighten-first]
//
// Reads a measured wheel from the file, or from standard input if there's none, and reports on it.
import cli
import io
import system
import ./advice { advise }
import ./answer { Answer }
import ./report
import ./survey { Survey }
import ./wheel_file

// Loads a measured bicycle wheel at every angle, and suggests which nipples to turn.
data Options {
  file: cli.File?,
  most: ListSize = 8,   // suggest at most N nipples
  tighten_first: Bool,  // list the tightening before the loosening, as far as that's safe
}

Options is cli.Cli { file as "FILE" }

// Anything longer isn't a short list, and the wheel is better tensioned from scratch.
type ListSize = Int where 1 <= it <= 24

// Prints the message on standard error, with any control characters escaped, and returns the code.
fn report_error(exit_code: u8, message: Str) -> u8 {
  io.report(exit_code, "spokes: {system.unquoted_line(message)}")
}

fn main() -> u8 {
  options = cli.read<Options>("spokes") catch e { return cli.report(e) }
  bytes = io.reader_or_stdin(options.file?.path()).read_all() catch e {
    return report_error(2, "{e}")
  }

  wheel = wheel_file.parse(bytes.utf8_lossy()) catch mistake {
    place = if mistake.line is some(line) { "line {line}: " } else { "" }
    return report_error(2, "{place}{mistake.message}")
  }

  findings = report.findings(wheel, Survey.of(wheel))
  answer = Answer.of(wheel, advise(wheel, options.most), options.tighten_first)
  verdict = report.verdict(wheel, answer, options.most)
  io.with_stdout(printer => printer("{findings}\n{verdict}")) catch e {
    return report_error(3, "the output is incomplete: {e.text()}")
  }

  0
}
