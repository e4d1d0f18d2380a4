// Applies the slips of drawings that nobody has locked. A rename does that for the free drawings,
// and `slips apply` for any that have become free since.
import io
import ./dxf { Fix }
import ./journal { Install }
import ./ledger { Entry, Ledger }
import ./locks
import ./names { Name, path_of }
import ./own_files
import ./project { Project, Refusal }
import ./report { Report, failure_of }
import ./slips { Layout, Pending }
import ./survey { survey }
import ./tidying { tidy }

// Drawings are corrected in batches, which share their syncs. Each keeps a file open for its lock.
const batch_size = 200

// A drawing whose corrected version is staged. Its lock is held until that's installed.
type Prepared { install: Install, lock: io.File?, read_at: io.Stat?, report: Report }

pub fn apply(project: Project, edit report: Report) {
  var ledger = journal.recover(project)
  settle(project, edit ledger, copy ledger.entries, survey(project).layout, edit report)
  tidy(project)
}

// Settles those of `entries` that are free. The ones that can't be settled stay in the ledger, with
// a warning unless they're only locked.
pub fn settle(
  project: Project,
  edit ledger: Ledger,
  entries: [Entry],
  layout: Layout,
  edit report: Report,
) {
  for batch in entries.chunks(batch_size) {
    var prepared = List<Prepared>()
    for index, entry in batch {
      failure = failure_of(() => {
        if prepare(project, entry, index, layout) is some(drawing) { prepared.push(drawing) }
      })

      if failure is some(reason) {
        report.warnings.push(not_corrected(entry.pending.drawing, reason))
      }
    }

    if not prepared.is_empty() { install_all(project, edit ledger, prepared, edit report) }
  }
}

// Returns none if the drawing is locked.
fn prepare(project: Project, entry: Entry, index: Size, layout: Layout) -> Prepared? {
  pending = entry.pending
  path = path_of(pending.drawing)
  install = Install { drawing: pending.drawing, staged: own_files.staged(pending.drawing, index) }

  // A staged file that was left by an earlier command must never be installed.
  staged = path_of(install.staged)
  if project.folder.exists(staged) { project.folder.remove(staged) }
  var report = Report {}
  if project.folder.stat(path)?.kind is not some(:file) {
    report.warnings.push("{path} has gone, so it no longer gets {pending.slips_text()}")
    return Prepared { install, lock: none, read_at: none, report }
  }

  lock = try locks.try_lock(project, pending.drawing)
  read_at = lock.stat()
  contents = lock.read_all()
  corrected = corrected(contents, pending, layout, edit report)
  if corrected != contents {
    project.folder.stage(path, corrected, at: staged, durable: false)
  }

  Prepared { install, lock, read_at: if corrected != contents { read_at } else { none }, report }
}

fn corrected(contents: [u8], pending: Pending, layout: Layout, edit report: Report) -> List<u8> {
  drawing = path_of(pending.drawing)
  var fixes = List<Fix>()
  for path in dxf.references(contents) {
    correction = pending.correct(path, layout) else continue
    new_path = correction.path else fail Refusal { message: "it can't hold a new path for {path}" }
    if new_path != path { fixes.push(Fix { before: path, after: new_path }) }
    if correction.rival is some(rival) {
      report.warnings.push(
        "{drawing}: {path} was added while names were changing. It now reaches {path_of(correction.target.down)}, but check that it didn't mean {path_of(rival.down)}"
      )
    }
  }

  if not pending.slips.is_empty() {
    report.lines.push("applied {pending.slips_text()} to {drawing}")
  }

  for fix in fixes { report.lines.push("  {fix.before} -> {fix.after}") }
  dxf.with_fixes(contents, fixes)
}

fn install_all(project: Project, edit ledger: Ledger, prepared: [Prepared], edit report: Report) {
  journal.install(project, edit ledger, prepared.map(drawing => drawing.install), () => {
    for drawing in prepared {
      replace_drawing(project, drawing) catch e {
        report.warnings.push(not_corrected(drawing.install.drawing, e.unquoted()))
        continue
      }

      report.lines.append(drawing.report.lines)
      report.warnings.append(drawing.report.warnings)
    }
  })
}

fn replace_drawing(project: Project, drawing: Prepared) {
  read_at = drawing.read_at else return
  path = path_of(drawing.install.drawing)

  // A program that takes no lock may have saved the drawing since it was read.
  if project.folder.stat(path) != read_at { fail project.folder.error(path, :changed) }
  project.folder.rename(path_of(drawing.install.staged), path, durable: false)
}

fn not_corrected(drawing: Name, reason: Str) -> Text {
  "{path_of(drawing)} keeps its slips for now: {reason}"
}
