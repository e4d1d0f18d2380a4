// The command line of `slips`.
import cli
import io
import printf
import ./copying
import ./holding
import ./moving
import ./project
import ./renaming
import ./report { Report, failure_of }
import ./settling
import ./status

// Renames linked drawings at once, and leaves correction slips for those that are locked.
data Options {
  project: cli.File?,  // the project's top folder, where paths start (default: this folder)
  command: Action,
}

type Action =
  | init                             // make the folder a project
  | mv(from: Text, to: Text)         // rename a drawing, another file or a folder
  | swap(first: Text, second: Text)  // exchange two names
  | cp(from: Text, to: Text)         // copy a drawing, and keep its references working
  // rename a whole set from lines of OLD, a tab and NEW (- is standard input)
  | rename(list: cli.FileOrDash, Renaming)
  // lock a drawing, run an editor on it, and then apply its slips
  | hold(drawing: Text, editor: cli.Rest, Holding)
  | apply   // apply the slips of every drawing that's free
  | status  // show which references await whom

data Renaming {
  preview: Bool,  // show what would happen, and change nothing
}

data Holding {
  holder: Text?,  // who colleagues are told has it (default: $USER)
}

Action is cli.Cli { hold as "edit" }
Renaming is cli.Cli
Holding is cli.Cli { holder as "--as NAME" }
Options is cli.Cli { project as "-C --project FOLDER", command as "COMMAND" }

const failed: u8 = 1
const needs_attention: u8 = 3

// A relative path starts from the project's top, like any other.
fn read_list(top: cli.File?, list: cli.FileOrDash) -> List<u8> {
  file = list.file() else return io.read_stdin()
  path: Path = if top is some(folder) {
    "{folder.setting().join_path(file.setting())}"
  } else {
    file.path()
  }

  io.reader(path).read_all()
}

// Returns the exit code, unless the report has warnings.
fn run(options: Options, edit report: Report) -> u8 {
  top: Path = options.project?.path() else "."
  match options.command {
    :init => project.create(top)
    :mv(from, to) => moving.move_by_path(project.open(top), from, to, is_swap: false, edit report)
    :swap(first, second) =>
      moving.move_by_path(project.open(top), first, second, is_swap: true, edit report)
    :cp(from, to) => copying.copy_by_path(project.open(top), from, to, edit report)
    :rename(file, options_for_rename) => {
      // The list may be slow to arrive, so it's read before this takes its turn.
      list = read_list(options.project, file)
      opened = project.open(top)
      is_accepted = if options_for_rename.preview {
        renaming.preview(opened, list, edit report)
      } else {
        renaming.rename(opened, list, edit report)
      }

      if not is_accepted { return failed }
    }
    :hold(drawing, editor, options_for_hold) => {
      words = editor.texts()
      command = if words.first() == "--" { words[1..] } else { words[..] }
      if command.is_empty() {
        return cli.report(cli.invalid("slips", "edit needs an EDITOR"))
      }

      holder = options_for_hold.holder else holding.user_name()
      return holding.hold(top, drawing, holder, command, edit report)
    }
    :apply => settling.apply(project.open(top), edit report)
    :status => status.status(project.open(top), edit report)
  }

  0
}

fn main() -> u8 {
  options = cli.read<Options>("slips") catch e { return cli.report(e) }
  var report = Report {}, exit_code = failed
  if failure_of(() => exit_code = run(options, edit report)) is some(reason) {
    report.warnings.push(reason)
  }

  for line in report.lines { Console.print(printf.replace_control_chars(line)) }
  for line in Set.of(report.warnings) {
    io.print_error("slips: {printf.replace_control_chars(line)}")
  }

  if exit_code == 0 and not report.warnings.is_empty() { needs_attention } else { exit_code }
}
