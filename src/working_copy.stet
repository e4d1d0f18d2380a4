// A holder edits a hidden copy beside the drawing. No move names that copy, so the editor can go on
// saving it while the drawing is renamed, or swapped with another.
//
// A copy of the folder has a file of the same name, and an editor may replace its file at each
// save. So the holder's own is known by the folder that it's in, which the hold's lock file
// records.
import codec
import file_details
import io
import sha256
import unix { FileInfo }
import ./dxf
import ./ledger { Entry, Hold }
import ./names { Name, folder_of, path_of }
import ./own_files
import ./project { Project }
import ./report { Report }
import ./slips { Pending }

pub fn digest(contents: [u8]) -> Text { codec.hex(sha256.sha256(contents)) }

// Tells a folder from its copies, whatever it's renamed to. A new folder can get the inode of one
// that has been removed, so its time of birth counts too, if the disk keeps that.
pub fn identity(folder: io.Folder) -> Text {
  birth: Int? = match FileInfo.id_of(folder.handle) {
    :ok(id) => id.created
    :unsupported => none
    :failed(reason) => fail folder.error("", reason)
  }

  "{file_details.metadata_of(folder).inode} {birth else 0}\n"
}

// Returns the name of the holder's own working copy, unless that has gone.
pub fn find(project: Project, entry: Entry) -> Name? {
  claim if succeeds and result is some(name) { name == entry.pending.edited_at }

  (hold, name) = (try entry.hold, entry.pending.edited_at)
  _ = try file_at(project, name)

  // Earlier versions left the lock file empty.
  recorded = project.folder.read_text(
    path_of(own_files.hold_lock(hold.number))
  ) catch io.Error { reason: :missing, .. } {
    ""
  }

  if recorded == "" or recorded == identity(project.open_folder(folder_of(name))) {
    name
  } else {
    none
  }
}

// Returns the other files that may hold the holder's last save. An editor that saves by a full path
// writes into whichever folder has taken its folder's name, but a copy could have been put there.
pub fn find_doubtful(project: Project, entry: Entry) -> List<Name> {
  hold = entry.hold else return []
  own = find(project, entry)
  own_stat: io.Stat? = if own is some(name) { file_at(project, name) } else { none }
  possible_places(entry.pending).filter(name => {
    if name == own { return false }
    stat = file_at(project, name) else return false
    if own_stat is some(saved) and stat.modified < saved.modified { return false }
    contents = project.folder.read(path_of(name)) catch io.Error { reason: :denied, .. } {
      return true
    }

    digest(contents) != hold.digest
      and contents != project.folder.read(path_of(own else return true))
  })
}

fn file_at(project: Project, name: Name) -> io.Stat? {
  stat = try (project.folder.stat(path_of(name)) catch io.Error { reason: :link, .. } { none })
  if stat.kind is :file { stat } else { none }
}

// Returns the line that goes under a drawing if its working copy is in another folder, which may
// look empty. `shown` has the names as they're reported, which a preview has yet to give.
pub fn reminder(project: Project, entry: Entry, shown: Pending) -> Text? {
  folder = folder_of(shown.edited_at)
  if folder.is_empty() or folder == folder_of(shown.drawing) { return none }
  _ = try find(project, entry)
  "  working copy in {path_of(folder)}: keep that folder"
}

// Warns if nothing is left that could be the working copy, and it hasn't been set aside.
pub fn warn_if_lost(project: Project, entry: Entry, edit report: Report) {
  hold = entry.hold else return
  if find(project, entry) is not none or not find_doubtful(project, entry).is_empty() { return }
  if file_at(project, own_files.set_aside(entry.pending.edited_at)) is not none { return }
  report.warnings.push(
    "{hold.holder}'s working copy {path_of(entry.pending.edited_at)} has gone, with any work that was saved in it"
  )
}

// The editor may save under any name that its copy has had, and that save then goes wherever its
// folder does.
fn possible_places(pending: Pending) -> List<Name> {
  var had = Set<Name>(), carried_to = Set<Name>()
  for slip in pending.slips {
    had.add(slip.edited_at)
    carried_to = Set.of(carried_to.union(had).map(name => slip.move.carry(name)))
  }

  Set.of([pending.edited_at]).union(had).union(carried_to).keys()
}

// What's to be done with the working copy. If its work can't safely replace the drawing, this says
// why.
pub type Choice = nothing | work(List<u8>) | rejected(Text)

// `current` is the drawing's contents.
pub fn choose_work(project: Project, entry: Entry, current: [u8]?) -> Choice {
  // No other file's contents are taken for the work.
  claim if succeeds and result is :work(work) {
    any io.Folder.read(_, path, _) returned read {
      path == path_of(entry.pending.edited_at) and read == work
    }
  }

  claim if succeeds and result is :work(_) { last find returned own and own is not none }

  hold = entry.hold else return :nothing
  work = project.folder.read(path_of(find(project, entry) else return :nothing))
  if digest(work) == hold.digest { return :nothing }
  :rejected(obstacle(hold, work, current) else return :work(work))
}

pub fn Choice.into_work(take self) -> List<u8>? {
  :work(work) = take self else return none
  work
}

// Returns the work that's chosen, and sets any other aside under a visible name.
pub fn take_work(project: Project, entry: Entry, current: [u8]?, edit report: Report) -> List<u8>? {
  hold = try entry.hold
  whose = "{hold.holder}'s work on {path_of(entry.pending.drawing)}"
  for name in find_doubtful(project, entry) {
    kept_as = path_of(own_files.set_aside(name))
    var outcome = "so it's kept, uncorrected, as {kept_as}"
    duplicate(project, name, own_files.set_aside(name)) catch e {
      // What may be only a copy mustn't hold the drawing up for good, but a failing disk can be
      // waited for.
      if e.reason is not :denied | :read_only | :exists { fail e }
      outcome = "and can't be set aside: {e.unquoted()}"
    }

    report.warnings.push("{path_of(name)} may be {whose} or a copy of a working copy, {outcome}")
  }

  choice = choose_work(project, entry, current)
  if choice is :rejected(reason) {
    kept_as = path_of(own_files.set_aside(entry.pending.edited_at))
    project.folder.rename_new(path_of(entry.pending.edited_at), kept_as)
    report.warnings.push("{whose} is kept, uncorrected, as {kept_as}, because {reason}")
  }

  choice.into_work()
}

fn duplicate(project: Project, name: Name, new_name: Name) {
  (file, new_path) = (project.folder.open(path_of(name)), path_of(new_name))
  contents = file.read_all()

  // An interrupted command may have got this far.
  if file_at(project, new_name) is not none and project.folder.read(new_path) == contents {
    return project.folder.sync_all([new_path, path_of(folder_of(new_name))])
  }

  mode = (file_details.metadata_of(file).mode & 0o666) | 0o400
  project.folder.save_new(new_path, contents, mode: mode)
}

// Returns true if something else has changed a held drawing, so its holder's work won't replace it.
pub fn is_outdated(project: Project, entry: Entry) -> Bool {
  entry.hold is some(hold)
    and digest(project.folder.read(path_of(entry.pending.drawing))) != hold.digest
}

fn obstacle(hold: Hold, work: [u8], current: [u8]?) -> Text? {
  contents = current else return "the drawing has gone"
  if digest(contents) != hold.digest { return "something else has changed the drawing" }
  _ = dxf.references(work) catch problem { return copy problem.message }
  none
}
