// refill [--exact] FILE
//
// Exits with 1 for a mistake in the round, 2 for a wrong option or a file that can't be read, and 3
// if the output was lost.
import cli
import io
import system
import ./mistake { Mistake }
import ./report
import ./round_file

// Tells a water tanker driver when to refill early. FILE describes the round, or is - for standard
// input. Its lines look like these:
//
//   capacity 12
//   start Depot
//   fill Lake
//   stop Luz Road: 2 at 25%, 3 at 75%
//   distance Depot <-> Luz Road: 1.2
//   protect Luz Road: 0%
//   protect-all 25%
//   refill-up-to 6
//
// The last three are optional. `protect` and `protect-all` ask for a limit on the chance that one
// street, or each street, waits for a refill. With `refill-up-to`, the card says to refill early
// only where that many drums or fewer are left.
data Options {
  file: cli.FileOrDash,
  exact: Bool,  // print distances and chances as exact fractions
}

Options is cli.Cli { file as "FILE" }

fn main() -> u8 {
  options = cli.read<Options>("refill", prints_help: false) catch e {
    if e.reason is not :help { return cli.report(e) }
    return print(e.help.map(line => "{line}\n").join(""))
  }

  bytes = io.reader_or_stdin(options.file.path()).read_all() catch e {
    return io.report(2, "refill: {options.file}: {e.reason}")
  }

  text = bytes.utf8() else return io.report(1, "refill: {options.file}: this isn't UTF-8 text")
  round = round_file.parse(text) catch e { return io.report(1, describe(options.file, e)) }

  print(report.text(round, if options.exact { :exact } else { :rounded }))
}

// Returns the exit code. All standard output goes through here, so that losing any gives 3.
fn print(output: Str) -> u8 {
  io.write_stdout(output) catch e { return io.report(3, "refill: the output is incomplete: {e}") }

  0
}

fn describe(file: cli.FileOrDash, mistake: Mistake) -> LogLine {
  message = system.unquoted_line(mistake.message)
  if mistake.line is some(line) {
    "refill: {file}: line {line}: {message}"
  } else {
    "refill: {file}: {message}"
  }
}
