// A drawing is locked by an flock on its file. The lock follows it through renames, and ends with
// the processes that hold it.
import file_details
import io
import ./ledger { Entry }
import ./names { path_of }
import ./own_files
import ./project { Project }

// Locks a file until the result is dropped, or returns none at once if somebody else has it. A
// program that has the file open for writing counts as having it.
pub fn try_lock(project: Project, name: [Text]) -> io.File? {
  claim if succeeds and result is not none {
    last io.File.lock(_, _, shared) returned _ and not shared
  }

  path = path_of(name)
  if project.folder.is_open_for_writing(path) is some(true) { return none }
  file = project.folder.open(path)
  file.lock(wait: 0s) catch io.Error { reason: :busy, .. } { return none }
  file
}

// A file that this user can't open isn't known to be locked.
pub fn is_locked(project: Project, name: [Text]) -> Bool {
  (try_lock(project, name) is none) catch io.Error { reason: :missing | :denied, .. } { false }
}

// Returns true if `slips edit` or its editor still has the drawing. Once they've been killed, any
// other program may lock it.
pub fn is_held(project: Project, entry: Entry) -> Bool {
  entry.hold is some(hold) and is_locked(project, own_files.hold_lock(hold.number))
}

// Returns true if a program has locked the drawing without `slips edit`, or is waiting to.
pub fn has_plain_lock(project: Project, drawing: [Text], entry: read Entry?) -> Bool {
  claim if succeeds and not result {
    (entry is not none
        and is_held returned true
        and any is_awaited(_, name) returned found { name == drawing and not found })
      or any is_locked(_, name) returned found { name == drawing and not found }
  }

  // A program that gets the lock no longer shows as waiting, so the hold is looked at second.
  if entry is some(known)
      and known.hold is not none
      and not is_awaited(project, drawing)
      and is_held(project, known) {
    return false
  }

  is_locked(project, drawing)
}

fn is_awaited(project: Project, drawing: [Text]) -> Bool {
  awaited = awaited_inodes()
  not awaited.is_empty()
    and file_details.metadata_in(project.folder, path_of(drawing)) is some(file)
    and awaited.has(file.inode)
}

// Says who has an entry's drawing, as in "held by ann (pid 12)", or returns none if it's free.
pub fn holder_of(project: Project, entry: Entry) -> Text? {
  if entry.hold is some(hold) and is_held(project, entry) {
    return "held by {hold.holder} (pid {hold.pid})"
  }

  drawing = entry.pending.drawing
  if not is_locked(project, drawing) { return none }
  "held by {locking_program(project, drawing) else "another program"}"
}

// Asks the kernel which process took the lock. It can't always say, as when that process has ended
// and left the lock to its children.
fn locking_program(project: Project, name: [Text]) -> Text? {
  {
    file = try project.folder.stat(path_of(name))
    pid = try locking_pid(read_listing(), file.device, file.inode)
    "{io.read_text("/proc/{pid}/comm").trim()} (pid {pid})"
  } catch _ {
    none
  }
}

// Returns the inodes of the files that programs are waiting to lock, as far as the kernel shows.
//
// This leaves out the disk, since some file systems give /proc/locks another number than `stat`. A
// waiter that's missed could lose work, but one that's really on another disk only brings caution.
pub fn awaited_inodes() -> Set<Int> {
  Set.of(parse_listing(read_listing()).filter_map(lock => {
    if lock.is_waiting and lock.kind == "FLOCK" { lock.inode } else { none }
  }))
}

// This compares the disk too. The pid is only shown to people, so none is better than a wrong one.
fn locking_pid(listing: Str, device: Int, inode: Int) -> Int? {
  major = (device >> 8) & 0xfff
  minor = (device & 0xff) | ((device >> 12) & 0xfff00)
  disk = "{major.hex(2)}:{minor.hex(2)}"
  for lock in parse_listing(listing) {
    if not lock.is_waiting and lock.disk == disk and lock.inode == inode {
      return lock.pid.to_int()
    }
  }

  none
}

fn read_listing() -> Text {
  io.read_text("/proc/locks") catch io.Error { reason: :missing | :denied, .. } { "" }
}

data ListedLock { is_waiting: Bool, kind: Str, pid: Str, disk: Str, inode: Int }

// A line of /proc/locks looks like "1: FLOCK  ADVISORY  WRITE 4321 fe:00:1234 0 EOF", with the
// disk's two numbers in hexadecimal. A process that's waiting has "->" after the first word.
fn parse_listing(listing: Str) -> List<ListedLock> {
  listing.lines().filter_map(line => {
    words = line.words().list()
    is_waiting = (try words.get(1)) == "->"
    [kind, _, _, pid, file, _, _] = words[if is_waiting { 2 } else { 1 }..] else return none
    (disk, inode) = file.cut_last(':')
    ListedLock { is_waiting, kind, pid, disk, inode: try (try inode).to_int() }
  })
}
