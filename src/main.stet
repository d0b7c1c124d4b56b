// racks FILE...
//
// Reads every drawing first, so that a mistake in any of them means that nothing is reported.
import cli
import io
import system
import ./audit { Audit, audit }
import ./drawing { Drawing, read_drawings }
import ./panels { Height }
import ./report { report }
import ./source { Mistake }
import ./views { pair_up }

type Files = List<cli.FileOrDash> where it.size > 0

// Reconciles front and rear drawings of rows of racks.
data Options {
  files: Files,               // a file with one or more drawings, or - for standard input
  tallest_panel: Height = 4,  // the height in slots of the tallest blank panel to list
}

Options is cli.Cli { files as "FILE" }

fn audit_files(options: Options) -> List<Audit> {
  // No mistake is passed over, and no file is skipped.
  claim if succeeds {
    read_drawings never failed and audit never failed and io.Reader.read_all never failed
  }

  claim if succeeds { read_drawings.calls.size == options.files.size }

  // The drawings are read from all of a file's bytes.
  claim before read_drawings(_, contents) {
    last io.Reader.read_all returned bytes and bytes == contents
  }

  // Every drawing that was read is passed on.
  claim before pair_up(all) {
    every read_drawings(_, _) returned in_file {
      every drawing in in_file {
        any it in all { identical(it, drawing) }
      }
    }
  }

  // Each row is audited once.
  claim if succeeds {
    any pair_up(_) returned rows {
      result.size == rows.size and every at, views in rows {
        audit(views, options.tallest_panel) returns found and found == result[at]
      }
    }
  }

  var drawings = List<Drawing>()
  for file in options.files {
    contents = io.reader_or_stdin(file.path()).read_all()
    drawings.append(read_drawings(file.text(), contents))
  }

  pair_up(drawings).map(views => audit(views, options.tallest_panel))
}

fn complain(exit_code: u8, message: Str) -> u8 {
  io.report(exit_code, "racks: {system.unquoted_line(message)}")
}

fn run(options: Options) -> u8 {
  // The files are always audited, with the options that were given.
  claim audit_files(options) called

  // Nothing is reported until all of the input has been understood.
  claim before io.with_stdout(_) { audit_files returned _ }
  claim never uses Stdout except [io.with_stdout]
  claim if audit_files failed _ { result == 2 }

  // Then it prints that report and nothing else, or says that it couldn't.
  claim every audit_files(_) returned audits {
    if io.with_stdout failed _ {
      result == 3
    } else {
      result == Int(audits.any(row => row.needs_work())) and io.printed() == report(audits).bytes
    }
  }

  audits = audit_files(options) catch e {
    return match e {
      Mistake(mistake) => complain(2, mistake.describe())
      io.Error(error) => complain(2, "{error.unquoted()}")
    }
  }

  io.with_stdout(add => add(report(audits))) catch e {
    return complain(3, "the report is incomplete: {e}")
  }

  if audits.any(row => row.needs_work()) { 1 } else { 0 }
}

fn main() -> u8 {
  // What's claimed of `run` holds for the command, once its options are understood.
  claim after cli.read<Options> returned options { run(options) returned (result) }
  claim never uses Stdout except [run, cli.read, cli.report]

  options = cli.read<Options>("racks") catch e { return cli.report(e) }
  run(options)
}
