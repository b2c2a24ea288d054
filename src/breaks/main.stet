// The command that drives the library: breaks FILE SEGMENT LENGTH
import breaks { Evening, Length, Overrun, recount, report }
import cli
import io
import system

// Retimes an evening after a segment runs long, and moves the commercials that it displaces.
data Options {
  file: cli.FileOrDash,  // the evening, in JSON
  segment: Text,         // the id of the segment that runs long
  extra: Length,         // how much longer it runs, such as 4:30
}

Options is cli.Cli { file as "FILE", segment as "SEGMENT", extra as "LENGTH" }

fn report_error(exit_code: u8, message: Str) -> u8 {
  io.report(exit_code, "breaks: {system.unquoted_line(message)}")
}

fn main() -> u8 {
  options = cli.read<Options>("breaks") catch e { return cli.report(e) }
  source = io.reader_or_stdin(options.file.path()).read_all() catch e {
    return report_error(2, "{e}")
  }

  evening = Evening.from_json(source) catch e { return report_error(1, "{e}") }
  overrun = Overrun { segment: options.segment, extra: options.extra }
  result = recount(evening, overrun) catch problem { return report_error(1, "{problem}") }
  io.with_stdout(add => add(report(evening, overrun, result))) catch e {
    return report_error(3, "the output is incomplete: {e.text()}")
  }

  0
}
