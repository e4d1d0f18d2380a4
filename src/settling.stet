// Applies the slips of drawings that nobody has locked. A rename does that for the free drawings,
// a holder for its own, and `slips apply` for any that have become free since.
import io
import ./changes { Layout }
import ./corrections { correct, rewritten_paths }
import ./dating { moved_about }
import ./destinations { OnDisk }
import ./dxf
import ./encodings { Encoding }
import ./journal { Install }
import ./ledger { Entry, Ledger }
import ./locked_names { Handover, warn_of_missed_saves }
import ./locks
import ./names { Name, Route, path_of }
import ./own_files
import ./project { Project, Refusal }
import ./report { Report, failure_of, slips_text }
import ./disk_view { DiskView }
import ./slips { OldName, Pending }
import ./survey { survey }
import ./tidying { tidy }
import ./waiters
import ./working_copy

// Drawings are corrected in batches, which share their syncs. Each keeps a file open for its lock.
const batch_size = 200

// A drawing that's ready to be struck from the ledger. Its lock is held until then. If a new
// version is staged, `replaces` is the one that it was made from.
type Prepared {
  install: Install,
  lock: io.File?,
  replaces: io.Stat?,
  for_waiter: List<OldName>,
  report: Report,
}
  claim @replaces is none or @lock is not none

// Like `journal.recover`, but also corrects the drawings for a list that was interrupted.
pub fn recover(project: Project, edit report: Report) -> Ledger {
  var ledger = journal.recover(project, edit report)
  if ledger.unfinished_list is not none {
    report.lines.push("finished an interrupted list of renames")
    settle_all(project, edit ledger, edit report)
    journal.finish_list(project, edit ledger)
  }

  ledger
}

pub fn settle_all(project: Project, edit ledger: Ledger, edit report: Report) {
  settle_all_in(project, edit ledger, survey(project, ledger).layout, edit report)
}

fn settle_all_in(project: Project, edit ledger: Ledger, layout: Layout, edit report: Report) {
  settle(project, edit ledger, copy ledger.entries, layout, edit report)
  tidy(project, ledger, edit report)
}

pub fn apply(project: Project, edit report: Report) {
  var ledger = recover(project, edit report)
  found = survey(project, ledger)
  settle_all_in(project, edit ledger, found.layout, edit report)

  // An interrupted command may have removed a slip or a placeholder, and not synced its folder.
  project.folder.sync_all(found.folders.map(name => path_of(name)) + [""])
}

// Settles those of `entries` that are free. The ones that can't be settled stay in the ledger, with
// a warning unless they're only locked.
pub fn settle(
  project: Project,
  edit ledger: Ledger,
  entries: [Entry],
  layout: Layout,
  edit report: Report,
) {
  freed = locked_names.free(project, edit ledger, entries)
  for entry in freed {
    warn_of_missed_saves(project, entry.pending, layout, edit report)
  }

  if not freed.is_empty() { journal.save(project, ledger) }

  // A drawing may be locked only because a hard link to its file is in the same batch.
  var waiting = copy entries
  loop {
    locked = settle_in_batches(project, edit ledger, waiting, layout, edit report)
    if locked.size == waiting.size { return }
    waiting = locked
  }
}

// Returns the entries that were locked.
fn settle_in_batches(
  project: Project,
  edit ledger: Ledger,
  entries: [Entry],
  layout: Layout,
  edit report: Report,
) -> List<Entry> {
  var locked = List<Entry>()
  for batch in entries.chunks(batch_size) {
    var prepared = List<Prepared>()
    for index, entry in batch {
      failure = failure_of(() => {
        match prepare(project, entry, none, index, layout, edit report) {
          some(drawing) => prepared.push(drawing)
          none => locked.push(entry)
        }
      })

      if failure is some(reason) {
        report.warnings.push(not_corrected(entry.pending.drawing, reason))
      }
    }

    if not prepared.is_empty() { install_all(project, edit ledger, prepared, edit report) }
  }

  locked
}

// Settles a drawing whose lock the caller has, without letting anyone in between.
pub fn settle_own(
  project: Project,
  edit ledger: Ledger,
  entry: Entry,
  take lock: io.File,
  layout: Layout,
  edit report: Report,
) {
  drawing = prepare(project, entry, lock, 0, layout, edit report)
    else fail project.folder.error(path_of(entry.pending.drawing), :busy)
  install_all(project, edit ledger, [take drawing], edit report)
}

// Returns none if somebody else has the drawing.
fn prepare(
  project: Project,
  entry: Entry,
  take own_lock: io.File?,
  index: Size,
  layout: Layout,
  edit report: Report,
) -> Prepared? {
  spec had_lock = old own_lock is not none

  // A new version is made only of a drawing that nobody is holding, and whose lock this has.
  claim before io.Folder.stage(_, path, _, _, _, _, _) {
    path == path_of(entry.pending.drawing)
      and last locks.is_held returned false
      and (had_lock or any locks.try_lock(_, name) returned lock {
        name == entry.pending.drawing and lock is not none
      })
  }

  if locks.is_held(project, entry) { return none }

  pending = entry.pending
  (path, staged) = (path_of(pending.drawing), own_files.staged(pending.drawing, index))

  // A staged file that was left by an earlier command must never be installed.
  if project.folder.exists(path_of(staged)) { project.folder.remove(path_of(staged)) }
  var prepared = Prepared {
    install: Install { drawing: pending.drawing, staged },
    lock: none,
    replaces: none,
    for_waiter: locked_names.for_waiter(pending, layout),
    report: Report {},
  }

  // A hold that was killed before its first slip may not have got as far as making a copy.
  if own_lock is not none or not pending.slips.is_empty() {
    working_copy.warn_if_lost(project, entry, edit prepared.report)
  }

  if project.folder.stat(path) is some(stat) and stat.kind is :file {
    lock = match take own_lock {
      some(file) if file.stat().is_same_file(stat) => file
      else => try locks.try_lock(project, pending.drawing)
    }

    read_at = lock.stat()
    current = lock.read_all()
    work = working_copy.take_work(project, entry, current, edit report)
    if not pending.slips.is_empty() {
      prepared.report.lines.push("applied {slips_text(pending.slips)} to {path}")
    }

    version =
      new_version(current, work, pending, DiskView { project, layout }, edit prepared.report)
    if version != current {
      project.folder.stage(path, version, at: path_of(staged), durable: false)
    }

    prepared.lock = lock
    if version != current { prepared.replaces = read_at }
  } else {
    _ = working_copy.take_work(project, entry, none, edit report)
    prepared.report.warnings.push("{path} has gone, and any slips for it are dropped")
  }

  warn_of_missed_saves(project, pending, layout, edit prepared.report)
  if working_copy.find(project, entry) is some(name) { prepared.install.working_copies = [name] }
  prepared
}

// Returns what a drawing is to hold, given its contents and any work that's to replace them.
pub fn new_version(
  current: [u8],
  work: [u8]?,
  pending: Pending,
  view: DiskView,
  edit report: Report,
) -> List<u8> {
  match work {
    some(saved) => corrected(saved, pending, view, edit report)
    none => corrected(current, pending.in_place(), view, edit report)
  }
}

// Returns the contents with their paths read from where they were edited, and written for where
// the drawing is.
pub fn corrected(
  contents: [u8],
  pending: Pending,
  view: DiskView,
  edit report: Report,
) -> List<u8> {
  // Each of the drawing's references gets the path that its correction gives, or else stays.
  claim before dxf.with_fixes(original, new_paths) {
    original == contents
      and last DiskView.destinations returned found
      and every path in dxf.references(contents) {
        is_corrected(
          path,
          new_paths,
          pending,
          OnDisk { layout: view.layout, destinations: found },
          dxf.encoding_of(contents),
        )
      }
  }

  claim if succeeds { last dxf.with_fixes returned fixed and result == fixed }

  drawing = path_of(pending.drawing)
  (paths, encoding) = (dxf.references(contents), dxf.encoding_of(contents))
  destinations =
    view.destinations(pending, paths, rewritten: Set.of(moved_about(pending, paths).keys()))
  on_disk = OnDisk { layout: view.layout, destinations }
  rewritten = rewritten_paths(pending, paths, on_disk)
  var new_paths = Map<Text, Text>()
  for path in paths {
    invariant every fixed, _ in new_paths {
      is_corrected(fixed, new_paths, pending, on_disk, encoding)
    }

    correction = correct(pending, path, on_disk, encoding) else continue
    new_path = correction.path else fail Refusal { message: "it can't hold a new path for {path}" }
    if new_path != path { new_paths[path] = new_path }
    if correction.rival is some(rival) {
      report.warnings.push(doubt("{drawing}: {path} was added", correction.target, rival))
    }

    if rewritten.get(path) is some(rival) {
      report.warnings.push(doubt("{drawing}: {path} was written again", correction.target, rival))
    }
  }

  for path, new_path in new_paths { report.lines.push("  {path} -> {new_path}") }
  dxf.with_fixes(contents, new_paths)
}

fn doubt(what_happened: Str, target: Route, rival: Route) -> Text {
  "{what_happened} while names were changing. It now reaches {target.text()}, but check that it didn't mean {rival.text()}"
}

spec fn is_corrected(
  path: Text,
  new_paths: Map<Text, Text>,
  pending: Pending,
  on_disk: OnDisk,
  encoding: Encoding,
) -> Bool {
  correction = correct(pending, path, on_disk, encoding) else return not new_paths.has(path)
  correction.path == (new_paths.get(path) else path)
}

fn installs_for(prepared: [Prepared]) -> List<Install> {
  var handover = Handover()
  prepared.map(drawing => {
    lock = drawing.lock else return copy drawing.install
    Install { ..drawing.install, waiter_names: handover.names(drawing.for_waiter, lock) }
  })
}

fn install_all(project: Project, edit ledger: Ledger, prepared: [Prepared], edit report: Report) {
  var to_restore = List<Install>()
  journal.install(project, edit ledger, installs_for(prepared), () => {
    awaited = locks.awaited_inodes()
    for drawing in prepared {
      has_waiter = drawing.replaces is some(file) and awaited.has(file.inode)
      replace_drawing(project, drawing, has_waiter) catch e {
        report.warnings.push(not_corrected(drawing.install.drawing, e.unquoted()))
        continue
      }

      if has_waiter { to_restore.push(drawing.install) }
      report.lines.append(drawing.report.lines)
      report.warnings.append(drawing.report.warnings)
    }
  })

  for install in to_restore {
    if failure_of(() => waiters.restore_old_file(project, install)) is some(reason) {
      report.warnings.push(
        "the program that's waiting for {path_of(install.drawing)} will lock an old copy, and should be started again: {reason}"
      )
    }
  }
}

fn replace_drawing(project: Project, drawing: Prepared, has_waiter: Bool) {
  // No file is replaced under a program that's writing to it, unless that's waiting for its lock.
  claim before io.Folder.rename(_, _, replaced, _, _) {
    has_waiter
      or last io.Folder.is_open_for_writing(_, asked) returned is_open
        and asked == replaced
        and is_open != true
  }

  read_at = drawing.replaces else return
  path = path_of(drawing.install.drawing)
  if has_waiter {
    waiters.keep_old_file(project, drawing.install)
  } else if project.folder.is_open_for_writing(path) is some(true) {
    fail project.folder.error(path, :busy)
  }

  // A program that takes no lock may have saved the drawing since it was read.
  if project.folder.stat(path) != read_at { fail project.folder.error(path, :changed) }
  project.folder.rename(path_of(drawing.install.staged), path, durable: false)
}

pub fn not_corrected(drawing: Name, reason: Str) -> Text {
  "{path_of(drawing)} keeps its slips for now: {reason}"
}
