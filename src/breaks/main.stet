// The command that drives the library: breaks FILE SEGMENT LENGTH [SEGMENT LENGTH]...
import breaks { Evening, Length, Overrun, recount_night, report_night }
import cli
import io
import system

// Retimes an evening after a segment runs long, and moves the commercials that it displaces.
data Options {
  file: cli.FileOrDash,  // the evening, in JSON
  segment: Text,         // the id of the segment that runs long
  extra: Length,         // how much longer it runs, such as 4:30
  more: List<Text>,      // a SEGMENT and a LENGTH for each other segment that runs long
}

Options is cli.Cli {
  file as "FILE", segment as "SEGMENT", extra as "LENGTH", more as "MORE"
}

fn Options.overruns(self) -> List<Overrun> {
  var overruns: List<Overrun> = [Overrun { segment: @segment, extra: @extra }]
  for pair in @more.chunks(2) {
    [segment, length] = pair else fail cli.invalid("breaks", "each SEGMENT needs a LENGTH after it")
    extra = Length.read(length)
      else fail cli.invalid("breaks", "LENGTH must be a length such as 0:30, 12:00 or 1:05:00")
    overruns.push(Overrun { segment, extra })
  }

  overruns
}

fn report_error(exit_code: u8, message: Str) -> u8 {
  io.report(exit_code, "breaks: {system.unquoted_line(message)}")
}

fn main() -> u8 {
  options = cli.read<Options>("breaks") catch e { return cli.report(e) }
  overruns = options.overruns() catch e { return cli.report(e) }
  source = io.reader_or_stdin(options.file.path()).read_all() catch e {
    return report_error(2, "{e}")
  }

  evening = Evening.from_json(source) catch e { return report_error(1, "{e}") }
  night = recount_night(evening, overruns) catch problem { return report_error(1, "{problem}") }
  io.with_stdout(add => add(report_night(evening, night))) catch e {
    return report_error(3, "the output is incomplete: {e.text()}")
  }

  0
}
