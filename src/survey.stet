// Looks at what's in a project. Hidden files and folders aren't part of it.
import file_details
import system
import ./changes { Layout }
import ./dxf
import ./ledger { Ledger }
import ./links { Links }
import ./names { Name, folder_of, last_of, name_of, path_of }
import ./own_files { records_folder }
import ./placeholders
import ./project { Project, Refusal }

pub data Survey {
  layout: Layout,
  drawings: List<Name> = [],
  links: List<Name> = [],
  folders: Set<Name> = Set(),
  placeholders: Map<Name, placeholders.Kind> = Map(),
  slips: List<Name> = [],
  staged: List<Name> = [],
  working_copies: List<Name> = [],
}

pub fn is_hidden(file_name: Str) -> Bool { file_name.starts_with(".") }

pub fn survey(project: Project, ledger: Ledger) -> Survey {
  var found = Survey { layout: Layout { top: project.top, files: Map() } }
  for entry in project.folder.walk(enter: below => not is_hidden(last_of(name_of(below)))) {
    name = name_of(entry.name)
    file_name = last_of(name)
    if file_name == records_folder and name.size > 1 {
      fail Refusal { message: "{path_of(folder_of(name))} is another project, inside this one" }
    }

    if own_files.is_staged(file_name) { found.staged.push(name) }
    if own_files.is_working_copy(file_name) { found.working_copies.push(name) }
    if is_hidden(file_name) { continue }
    if placeholders.kind_of(project, entry) is some(kind) {
      found.placeholders[name] = kind
    } else if entry.stat.kind is :folder {
      found.folders.add(name)
    } else if own_files.is_slip(file_name) {
      found.slips.push(name)
    } else {
      if entry.stat.kind is :file and dxf.is_drawing(file_name) { found.drawings.push(name) }
      if entry.stat.kind is :link { found.links.push(name) }
      found.layout.files[name] = ledger.arrival_of(name)
    }
  }

  found
}

pub fn read_links(project: Project, found: Survey) -> Links {
  var links = Links { top: project.top, folders: found.folders }
  for name in found.links {
    links.paths[name] =
      system.decode_file_name(file_details.link_target_in(project.folder, path_of(name)))
  }

  links
}
