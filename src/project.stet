// A project: a folder of drawings, with the tool's own records in .slips at its top.
import file_details
import io
import unix { FileInfo }
import ./names { Name, folder_of, last_of, name_of, path_of }
import ./own_files { records_folder }

const lock_file = "{records_folder}/lock"

// Why a command can't be carried out, in words for the user.
pub data Refusal { message: Text }

// An open project. Commands take turns, and this one's lasts until the Project is dropped. Nobody
// keeps a turn while they edit, so every wait for one is short.
pub type Project {
  pub readonly folder: io.Folder,
  pub readonly path: Path,
  pub readonly top: Name,
  turn: io.File,
}

pub fn create(path: Path) {
  folder = io.Folder.open_to_edit(path)
  if project_above(path) is some(top) {
    fail Refusal {
      message: "{folder.name} is inside the project {top}: run commands there, or name it with -C",
    }
  }

  folder.make_folders(records_folder)
  lock = folder.open_to_write(lock_file)

  // Whoever may change the project has to be able to change its records, whatever the umask is.
  mode = file_details.metadata_of(folder).mode
  file_details.set_metadata(folder, records_folder, mode: mode & 0o2777)
  file_details.set_metadata(lock, mode: mode & 0o666)
}

fn project_above(path: Path) -> Text? {
  {
    found = try file_details.find_upward("{path}/..", [".slips"])
    io.real_path(found.folder)
  } catch file_details.UntrustedOwner(records) {
    // A colleague's project counts too.
    copy records.path.trim_suffix("/{records_folder}")
  }
}

pub fn open(path: Path) -> Project {
  folder = io.Folder.open_to_edit(path)
  turn = folder.open(lock_file) catch io.Error { reason: :missing, .. } {
    fail Refusal { message: "{folder.name} isn't a project's top: use -C, or run `slips init`" }
  }

  turn.lock()
  top = name_of(io.real_path(path)).filter(part => part != "")
  Project { folder, path, top, turn }
}

pub fn Project.open_folder(self, name: [Text]) -> io.Folder {
  if name.is_empty() { io.Folder.open_to_read(@path) } else { @folder.subfolder(path_of(name)) }
}

// Saves one of the tool's own files, so that whoever may change the project may replace it.
pub fn Project.save_record(self, path: Str, contents: [u8]) {
  is_new = not @folder.exists(path)
  @folder.save(path, contents)
  if is_new {
    file_details.set_metadata(@folder, path, mode: file_details.metadata_of(@turn).mode & 0o666)
  }
}

// Returns what the user gave as a path from the project's top, unless it's an absolute one that
// starts elsewhere.
pub fn Project.from_top(self, argument: Str) -> Text {
  top = if @top.is_empty() { "/" } else { "/{path_of(@top)}/" }
  var relative = argument.trim_prefix(top)
  while relative.ends_with("/") { relative = relative.trim_suffix("/") }
  copy relative
}

// Returns the name of what the user gave: a path from the project's top, or an absolute one.
pub fn Project.locate(self, argument: Str) -> Name {
  relative = @from_top(argument)
  if relative is "" | "." { fail Refusal { message: "{argument} is the project itself" } }
  @resolve(relative) catch e {
    if e.reason is :denied | :invalid {
      fail Refusal { message: "{argument} can't be reached inside the project" }
    }

    fail @folder.error(relative, e.reason)
  }
}

// A file that's in the place of a folder counts as a folder that's missing.
fn Project.resolve(self, path: Str) -> Name {
  name_of(
    file_details.resolve_inside_text(
      @path, path, :keep_link,
    ) catch io.Error { reason: :not_folder, .. } {
      parts = name_of(path).filter(part => part is not "" | ".")
      way = folder_of(parts)
      if way.is_empty() or last_of(way) == ".." { fail @folder.error(path, :missing) }
      folder = @resolve(path_of(way))
      if @folder.stat(path_of(folder))?.kind is some(:link) { fail @folder.error(path, :missing) }
      return folder + [copy last_of(parts)]
    }
  )
}

// The disk's own refusal would name the file that was to be renamed or made in the folder.
pub fn Project.check_writable(self, folder: [Text]) {
  path = @path.inside(path_of(folder)) else @path
  if FileInfo.check_access(path, :write) is :failed(reason) and reason is :denied | :read_only {
    name = if folder.is_empty() { @folder.name } else { path_of(folder) }
    fail Refusal { message: "can't write to the folder {name}: {reason}" }
  }
}
