// racks FILE...
//
// Reads every drawing first, so that a mistake in any of them means that nothing is reported.
import cli
import io
import system
import ./audit { Audit, audit }
import ./drawing { Drawing, read_drawings }
import ./panels { Height }
import ./report { report }
import ./source { Mistake }
import ./views { pair_up }

type Files = List<cli.FileOrDash> where it.size > 0

// Reconciles front and rear drawings of rows of racks.
data Options {
  files: Files,               // a file with one or more drawings, or - for standard input
  tallest_panel: Height = 4,  // the height in slots of the tallest blank panel to list
}

Options is cli.Cli { files as "FILE" }

fn audit_files(options: Options) -> List<Audit> {
  var drawings = List<Drawing>()
  for file in options.files {
    contents = io.reader_or_stdin(file.path()).read_all()
    drawings.append(read_drawings(file.text(), contents))
  }

  pair_up(drawings).map(views => audit(views, options.tallest_panel))
}

fn complain(exit_code: u8, message: Str) -> u8 {
  io.report(exit_code, "racks: {system.unquoted_line(message)}")
}

fn main() -> u8 {
  options = cli.read<Options>("racks") catch e { return cli.report(e) }
  audits = audit_files(options) catch e {
    return match e {
      Mistake(mistake) => complain(2, mistake.describe())
      io.Error(error) => complain(2, "{error.unquoted()}")
    }
  }

  io.with_stdout(add => add(report(audits))) catch e {
    return complain(3, "the report is incomplete: {e}")
  }

  if audits.any(row => row.needs_work()) { 1 } else { 0 }
}
