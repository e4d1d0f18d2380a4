// Keeps old names from new drawings, whatever program would make them.
//
// A placeholder is the opposite kind of thing from what had the name. An empty folder stands in for
// a file, since not even root can write a file there or rename one over it, and a file stands in
// for a folder. A symbolic link wouldn't do: a new drawing would be written through it.
import file_details
import io
import ./names { Name, is_within, path_of }
import ./own_files
import ./project { Project }

pub type Kind = for_file | for_folder

const notice = "This folder has been renamed, and its old name is kept while locked drawings use it. See `slips status`.\n"

// A sticky folder that nobody may write has no other use, so that mode marks a placeholder.
const folder_mode = 0o1555
const marking_bits = 0o1222

pub fn kind_of(project: Project, entry: io.Entry) -> Kind? {
  if entry.stat.kind is :folder {
    mode = (try file_details.metadata_in(project.folder, entry.name)).mode
    is_marked = (mode & marking_bits) == (folder_mode & marking_bits)
    return if is_marked and project.folder.list_names(entry.name).is_empty() {
      :for_file
    } else {
      none
    }
  }

  if entry.stat.kind is not :file or entry.stat.size != notice.size { return none }
  contents = project.folder.read(entry.name) catch io.Error { reason: :missing | :denied, .. } {
    return none
  }

  if contents == notice.bytes { :for_folder } else { none }
}

pub fn is_at(project: Project, name: [Text]) -> Bool {
  stat = project.folder.stat(path_of(name)) else return false
  kind_of(project, io.Entry { name: path_of(name), stat }) is not none
}

// Returns the placeholders that keep these files' names, given what's really in the project.
pub fn needed(kept: [Name], files: Map<Name, Size>, folders: Set<Name>) -> Map<Name, Kind> {
  // Something is in the way of a new drawing under each of the names.
  claim every name in kept { name.is_empty() or is_blocked(name, result, files, folders) }

  // A placeholder is only on the way to a kept name, and never where something real is.
  claim every place, _ in result { is_justified(place, kept, files, folders) }

  // It's the kind that stops what would be made there: a file under a kept name, or else a folder.
  claim every place, kind in result {
    any name in kept {
      place.is_prefix_of(name) and (kind is :for_file) == (place.size == name.size)
    }
  }

  var wanted = Map<Name, Kind>()
  for name in kept {
    for size in 1..name.size + 1 {
      invariant size == 1 or folders.has(name[..size - 1])

      start = copy name[..size]
      if folders.has(start) { continue }
      if not files.has(start) {
        wanted[start] = if size == name.size { :for_file } else { :for_folder }
      }

      break
    }
  }

  wanted
}

pub fn place(project: Project, name: Name, kind: Kind) {
  path = path_of(name)
  match kind {
    :for_folder => {
      staged = path_of(own_files.staged(name, 0))
      project.folder.remove(staged, durable: false)
      project.folder.stage(path, notice, at: staged)
      project.folder.rename_new(staged, path)
    }
    :for_file => {
      folder = project.path.inside(path) else fail project.folder.error(path, :invalid)
      file_details.make_folder(folder, folder_mode)
    }
  }
}

// Keeps those of the names that a rename to or from `changed` may just have opened. A failure
// mustn't stop a list halfway, and tidying will try again and warn.
pub fn guard(project: Project, kept: [Name], changed: Name) {
  for name in kept {
    if is_within(name, changed) {
      block(project, name) catch io.Error(_) {}
    }
  }
}

fn block(project: Project, name: Name) {
  for size in 1..=name.size {
    start = copy name[..size]
    kind: Kind = if size == name.size { :for_file } else { :for_folder }
    stat = project.folder.stat(path_of(start)) else return place(project, start, kind)
    if stat.kind is not :folder or is_at(project, start) { return }
  }
}

pub fn lift(project: Project, name: Name, durable: Bool = true) {
  project.folder.remove(path_of(name), durable)
}

// Whether a folder has the name, or a file or a placeholder is at it or on the way to it.
pub spec fn is_blocked(
  name: Name,
  wanted: Map<Name, Kind>,
  files: Map<Name, Size>,
  folders: Set<Name>,
) -> Bool {
  folders.has(name)
    or any size in 1..=name.size { files.has(name[..size]) or wanted.has(name[..size]) }
}

pub spec fn is_justified(
  place: Name,
  kept: [Name],
  files: Map<Name, Size>,
  folders: Set<Name>,
) -> Bool {
  not files.has(place) and not folders.has(place) and any name in kept { place.is_prefix_of(name) }
}
