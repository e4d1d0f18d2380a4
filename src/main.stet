// The command line of `slips`.
import cli
import io
import printf
import ./project { Refusal }
import ./report { Report }
import ./status

// Renames linked drawings at once, and leaves correction slips for those that are locked.
data Options {
  project: cli.File?,  // the project's top folder, where paths start (default: this folder)
  command: Action,
}

type Action =
  | init    // make the folder a project
  | status  // show which references await whom

Options is cli.Cli { project as "-C --project FOLDER", command as "COMMAND" }

const failed: u8 = 1
const needs_attention: u8 = 3

// Returns the exit code, unless the report has warnings.
fn run(options: Options, edit report: Report) -> u8 {
  top: Path = options.project?.path() else "."
  match options.command {
    :init => project.create(top)
    :status => status.status(project.open(top), edit report)
  }

  0
}

fn main() -> u8 {
  options = cli.read<Options>("slips") catch e { return cli.report(e) }
  var report = Report {}
  exit_code = run(options, edit report) catch e {
    report.warnings.push(match e {
      Refusal(refusal) => refusal.message
      io.Error(error) => error.unquoted()
    })

    failed
  }

  for line in report.lines { Console.print(printf.replace_control_chars(line)) }
  for line in report.warnings {
    io.print_error("slips: {printf.replace_control_chars(line)}")
  }

  if exit_code == 0 and not report.warnings.is_empty() { needs_attention } else { exit_code }
}
