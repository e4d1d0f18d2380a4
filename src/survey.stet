// Looks at what's in a project. Hidden files and folders aren't part of it.
import file_details
import io
import system
import ./changes { Layout }
import ./dxf
import ./ledger { Entry, Ledger }
import ./links { Links }
import ./locked_names
import ./names { Name, folder_of, last_of, name_of, path_of }
import ./own_files { records_folder }
import ./placeholders
import ./project { Project, Refusal }
import ./disk_view { DiskView }
import ./slips { References }
import ./working_copy

pub data Survey {
  layout: Layout,
  drawings: List<Name> = [],
  links: List<Name> = [],
  folders: Set<Name> = Set(),
  placeholders: Map<Name, placeholders.Kind> = Map(),
  slips: List<Name> = [],
  staged: List<Name> = [],
  working_copies: List<Name> = [],
}

pub data Unreadable { reason: Text }

pub fn is_hidden(file_name: Str) -> Bool { file_name.starts_with(".") }

pub fn survey(project: Project, ledger: Ledger) -> Survey {
  var found = Survey { layout: Layout { top: project.top, files: Map() } }
  for entry in project.folder.walk(enter: below => not is_hidden(last_of(name_of(below)))) {
    name = name_of(entry.name)
    file_name = last_of(name)
    if file_name == records_folder and name.size > 1 {
      fail Refusal { message: "{path_of(folder_of(name))} is another project, inside this one" }
    }

    if own_files.is_staged(file_name) { found.staged.push(name) }
    if own_files.is_working_copy(file_name) { found.working_copies.push(name) }
    if is_hidden(file_name) { continue }
    if placeholders.kind_of(project, entry) is some(kind) {
      found.placeholders[name] = kind
    } else if entry.stat.kind is :folder {
      found.folders.add(name)
    } else if own_files.is_slip(file_name) {
      found.slips.push(name)
    } else {
      if entry.stat.kind is :file and dxf.is_drawing(file_name) { found.drawings.push(name) }
      if entry.stat.kind is :link { found.links.push(name) }
      found.layout.files[name] = ledger.arrival_of(name)
    }
  }

  found
}

// Returns the references in a drawing as it's saved now.
pub fn references_in(project: Project, drawing: [Text]) -> References {
  {
    contents = project.folder.read(path_of(drawing))
    References { paths: dxf.references(contents), encoding: dxf.encoding_of(contents) }
  } catch e {
    fail Unreadable {
      reason: match e {
        dxf.Problem(problem) => copy problem.message
        io.Error(error) => error.unquoted()
      },
    }
  }
}

// Returns the references that a drawing's holder has saved, in order, and then any others that are
// in the drawing. The encoding is that of the version to be corrected.
pub fn saved_references(project: Project, entry: Entry) -> References {
  own = references_in(project, entry.pending.drawing)
  work: References? = if working_copy.find(project, entry) is some(name) {
    references_in(project, name) catch Unreadable(_) { none }
  } else {
    none
  }

  var paths = own.paths, encoding = own.encoding
  if work is some(saved) {
    paths = with_others(saved.paths, paths)
    encoding = saved.encoding
  } else if entry.hold is not none {
    // If the editor is halfway through a save, what the slips recorded of its work still counts.
    paths = with_others(paths, entry.pending.recorded_references().paths)
  }

  if encoding != own.encoding and working_copy.is_outdated(project, entry) {
    encoding = own.encoding
  }

  References { paths, encoding, in_place: added_in_place(entry, own.paths) }
}

// Returns the names that are to be kept for a drawing, going by its slips if it can't be read.
pub fn names_kept_for(project: Project, entry: Entry, layout: Layout) -> List<Name> {
  if entry.pending.slips.is_empty() {
    return locked_names.recorded(entry.pending).map(old_name => old_name.name)
  }

  saved = saved_references(project, entry) catch Unreadable(_) {
    entry.pending.recorded_references()
  }

  completed = DiskView { project, layout }.complete(entry.pending, saved)
  entry.pending.kept_names(completed, layout).map(old_name => old_name.name)
}

// Until its first slip, a held drawing was beside its working copy.
fn added_in_place(entry: Entry, own_paths: [Text]) -> List<Text> {
  if entry.hold is none { return [] }
  first = entry.pending.slips.first() else return []
  own_paths.filter(path => not first.has_recorded(path))
}

fn with_others(paths: [Text], others: [Text]) -> List<Text> {
  listed = Set.of(paths)
  paths + others.filter(path => not listed.has(path))
}

pub fn read_links(project: Project, found: Survey) -> Links {
  var links = Links { top: project.top, folders: found.folders }
  for name in found.links {
    links.paths[name] =
      system.decode_file_name(file_details.link_target_in(project.folder, path_of(name)))
  }

  links
}
