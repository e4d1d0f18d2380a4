// A drawing is locked by an flock on its file. The lock follows it through renames, and ends with
// the processes that hold it.
import io
import ./ledger { Entry }
import ./names { path_of }
import ./own_files
import ./project { Project }

// Locks a file until the result is dropped, or returns none at once if somebody else has it. A
// program that has the file open for writing counts as having it.
pub fn try_lock(project: Project, name: [Text]) -> io.File? {
  path = path_of(name)
  if project.folder.is_open_for_writing(path) is some(true) { return none }
  file = project.folder.open(path)
  file.lock(wait: 0s) catch io.Error { reason: :busy, .. } { return none }
  file
}

// A file that this user can't open isn't known to be locked.
pub fn is_locked(project: Project, name: [Text]) -> Bool {
  (try_lock(project, name) is none) catch io.Error { reason: :missing | :denied, .. } { false }
}

// Says who has an entry's drawing, as in "held by ann (pid 12)", or returns none if it's free.
pub fn holder_of(project: Project, entry: Entry) -> Text? {
  if entry.hold is some(hold) and is_locked(project, own_files.hold_lock(hold.number)) {
    return "held by {hold.holder} (pid {hold.pid})"
  }

  if is_locked(project, entry.pending.drawing) { "held by another program" } else { none }
}
