// Holds a drawing while an editor runs, and applies its slips on the way out.
//
// Leaving a slip and releasing a hold each happen within one turn at the project. So a slip is left
// either before the release, which applies it, or after, when the drawing is free and the rename
// applies it.
import io
import unix { Process }
import ./dxf
import ./editor
import ./journal
import ./ledger { Hold, Ledger }
import ./locks
import ./names { Name, folder_of, last_of, path_of }
import ./own_files
import ./project { Project, Refusal }
import ./report { Report, failure_of }
import ./settling
import ./survey { Survey, survey }
import ./tidying { tidy }
import ./working_copy

// The lock on the drawing keeps other programs out. The hold has a lock of its own too, which shows
// that it's alive even if a program that ignores locks has replaced the drawing.
type Session {
  number: Size,
  hold_lock: io.File,
  drawing_lock: io.File,
  folder: io.Folder,
  copy_name: Text,
}

pub fn user_name() -> Text {
  if Env.get("USER") is some(name) { "{name}" } else { "user {Process.user()}" }
}

// Returns the editor's exit code.
pub fn hold(top: Path, drawing: Str, holder: Str, command: [Text], edit report: Report) -> u8 {
  session = begin(project.open(top), drawing, holder, edit report)
  var exit_code: u8 = 0
  failure = failure_of(() => {
    exit_code = editor.run(
      command, session.folder, session.copy_name, session.hold_lock, session.drawing_lock,
    )
  })

  release(top, session, edit report) catch e {
    report.warnings.push("any work is still in the working copy, and `slips apply` will finish up")
    fail e
  }

  if failure is some(message) { fail Refusal { message } }
  exit_code
}

fn begin(project: Project, argument: Str, holder: Str, edit report: Report) -> Session {
  var ledger = settling.recover(project, edit report)
  drawing = project.locate(argument)
  path = path_of(drawing)
  found = survey(project, ledger)
  if not found.drawings.has(drawing) { fail Refusal { message: "there's no drawing {path}" } }

  // An earlier holder may have been killed, and its work and its slips come first.
  earlier = ledger.entries.filter(entry => entry.pending.drawing == drawing)
  settling.settle(project, edit ledger, earlier, found.layout, edit report)
  tidy(project, ledger, edit report)
  if ledger.entry_for(drawing) is some(entry) {
    fail Refusal {
      message: "{path} is {locks.holder_of(project, entry) else "waiting for its slips"}",
    }
  }

  drawing_lock = locks.try_lock(project, drawing)
    else fail Refusal { message: "{path} is held by another program" }
  contents = drawing_lock.read_all()
  _ = dxf.references(contents) catch problem {
    fail Refusal { message: "{path}: {problem.message}" }
  }

  project.check_writable(folder_of(drawing))
  number = next_number(ledger, found, drawing)
  entry = ledger.hold(drawing, Hold {
    number,
    holder,
    pid: Process.pid(),
    digest: working_copy.digest(contents),
  })

  // On an overlay, a folder is born anew when it's first written to. So that comes first.
  staged = path_of(own_files.staged(drawing, 0))
  project.folder.stage(path, contents, at: staged)
  folder = project.open_folder(folder_of(drawing))
  lock_name = own_files.hold_lock(number)
  project.save_record(path_of(lock_name), working_copy.identity(folder))
  hold_lock =
    locks.try_lock(project, lock_name) else fail project.folder.error(path_of(lock_name), :busy)
  journal.save(project, ledger)
  project.folder.rename_new(staged, path_of(entry.pending.edited_at)) catch e {
    // A file that has just taken the name mustn't pass for a killed holder's.
    if e.reason is :exists {
      ledger.strike(Set.of([drawing]))
      journal.save(project, ledger)
    }

    fail e
  }

  Session { number, hold_lock, drawing_lock, folder, copy_name: last_of(entry.pending.edited_at) }
}

// Passes over the numbers in the names of stray files, in any folder, since folders can trade
// names.
fn next_number(ledger: Ledger, found: Survey, drawing: Name) -> Size {
  var number = ledger.last_hold
  loop {
    number += 1
    name = own_files.working_copy(drawing, number)
    set_aside = own_files.set_aside(name)
    is_taken = found.working_copies.any(stray => last_of(stray) == last_of(name))
      or found.layout.files.any((file, _) => last_of(file) == last_of(set_aside))
    if not is_taken { return number }
  }
}

fn release(top: Path, take session: Session, edit report: Report) {
  Session { number, hold_lock, drawing_lock, .. } = take session
  var opened = project.open(top)
  _ = take hold_lock

  // Programs that the editor started share its locks, and may still save.
  lock_name = own_files.hold_lock(number)
  if locks.is_locked(opened, lock_name) {
    waiting = opened.folder.open(path_of(lock_name))
    _ = take opened
    io.print_error("slips: waiting for the programs that the editor started")
    waiting.lock()
    opened = project.open(top)
  }

  var ledger = settling.recover(opened, edit report)
  entry = copy (ledger.entries.first_where(entry => entry.hold?.number == number) else return)
  layout = survey(opened, ledger).layout
  settling.settle_own(opened, edit ledger, entry, drawing_lock, layout, edit report)
  tidy(opened, ledger, edit report)
}
