// A holder edits a hidden copy beside the drawing. No move names that copy, so the editor can go on
// saving it while the drawing is renamed, or swapped with another.
import codec
import io
import sha256
import system
import ./dxf
import ./ledger { Entry, Hold }
import ./names { Name, path_of }
import ./own_files
import ./project { Project }
import ./report { Report }
import ./slips { Pending }

pub fn digest(contents: [u8]) -> Text { codec.hex(sha256.sha256(contents)) }

pub fn create(project: Project, entry: Entry, contents: [u8]) {
  staged = path_of(own_files.staged(entry.pending.drawing, 0))
  project.folder.stage(path_of(entry.pending.drawing), contents, at: staged)
  project.folder.rename_new(staged, path_of(entry.pending.edited_at))
}

// Returns the working copies that exist, with the latest save last. There's more than one if the
// editor saves by a full path, and another folder has since taken its folder's name.
pub fn find_all(project: Project, entry: Entry) -> List<Name> {
  if entry.hold is none { return [] }
  var found = List<(system.FileTime, Name)>()
  for name in possible_places(entry.pending) {
    if project.folder.stat(path_of(name)) is some(stat) { found.push((stat.modified, name)) }
  }

  found.sorted_by(((modified, _)) => modified).map(((_, name)) => name)
}

// Warns if no working copy is left, and none has been set aside.
pub fn warn_if_lost(project: Project, entry: Entry, edit report: Report) {
  hold = entry.hold else return
  for name in possible_places(entry.pending) {
    if project.folder.exists(path_of(name)) { return }
    if project.folder.exists(path_of(own_files.set_aside(name))) { return }
  }

  report.warnings.push(
    "{hold.holder}'s working copy {path_of(entry.pending.edited_at)} has gone, with any work that was saved in it"
  )
}

// The editor may save under any name that its copy has had, and that save then goes wherever its
// folder does.
fn possible_places(pending: Pending) -> List<Name> {
  var had = Set<Name>(), carried_to = Set<Name>()
  for slip in pending.slips {
    had.add(slip.edited_at)
    carried_to = Set.of(carried_to.union(had).map(name => slip.move.carry(name)))
  }

  Set.of([pending.edited_at]).union(had).union(carried_to).keys()
}

// `work` is what the holder saved, if that's to replace the drawing. `rejected` has the working
// copies that can't safely replace it, and why.
pub data Choice { work: List<u8>? = none, rejected: List<(Name, Text)> = [] }

// `current` is the drawing's contents.
pub fn choose_work(project: Project, entry: Entry, current: [u8]?) -> Choice {
  // No other file's contents are taken for the work.
  claim if succeeds and result.work is some(work) {
    any io.Folder.read(_, path, _) returned read {
      path == path_of(entry.pending.edited_at) and read == work
    }
  }

  var choice = Choice {}
  hold = entry.hold else return choice
  for name in reverse find_all(project, entry) {
    work = project.folder.read(path_of(name))
    if digest(work) == hold.digest { continue }
    reason = obstacle(hold, work, current) else return Choice { ..choice, work }
    choice.rejected.push((name, reason))
  }

  choice
}

// Returns the work that's chosen, and sets the rest aside under visible names.
pub fn take_work(project: Project, entry: Entry, current: [u8]?, edit report: Report) -> List<u8>? {
  hold = try entry.hold
  Choice { work, rejected } = choose_work(project, entry, current)
  for (name, reason) in rejected {
    kept_as = path_of(own_files.set_aside(name))
    project.folder.rename_new(path_of(name), kept_as)
    report.warnings.push(
      "{hold.holder}'s work on {path_of(entry.pending.drawing)} is kept, uncorrected, as {kept_as}, because {reason}"
    )
  }

  work
}

// Returns true if something else has changed a held drawing, so its holder's work won't replace it.
pub fn is_outdated(project: Project, entry: Entry) -> Bool {
  entry.hold is some(hold)
    and digest(project.folder.read(path_of(entry.pending.drawing))) != hold.digest
}

fn obstacle(hold: Hold, work: [u8], current: [u8]?) -> Text? {
  contents = current else return "the drawing has gone"
  if digest(contents) != hold.digest { return "something else has changed the drawing" }
  _ = dxf.references(work) catch problem { return copy problem.message }
  none
}
