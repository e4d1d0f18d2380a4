// Looks at what's in a project. Hidden files and folders aren't part of it.
import io
import ./dxf
import ./names { Name, folder_of, last_of, name_of, path_of }
import ./own_files
import ./project { Project, Refusal, records_folder }
import ./slips { Layout }

pub data Survey { layout: Layout, drawings: List<Name> = [], staged: List<Name> = [] }

pub data Unreadable { reason: Text }

pub fn is_hidden(file_name: Str) -> Bool { file_name.starts_with(".") }

pub fn survey(project: Project) -> Survey {
  var found = Survey { layout: Layout { top: project.top, files: Set() } }
  for entry in project.folder.walk(enter: below => not is_hidden(last_of(name_of(below)))) {
    name = name_of(entry.name)
    file_name = last_of(name)
    if file_name == records_folder and name.size > 1 {
      fail Refusal { message: "{path_of(folder_of(name))} is another project, inside this one" }
    }

    if own_files.is_staged(file_name) { found.staged.push(name) }
    if is_hidden(file_name) or entry.stat.kind is :folder { continue }
    if entry.stat.kind is :file and dxf.is_drawing(file_name) { found.drawings.push(name) }
    found.layout.files.add(name)
  }

  found
}

// Returns the references in a drawing as it's saved now.
pub fn references_in(project: Project, drawing: [Text]) -> List<Text> {
  dxf.references(project.folder.read(path_of(drawing))) catch e {
    fail Unreadable {
      reason: match e {
        dxf.Problem(problem) => copy problem.message
        io.Error(error) => error.unquoted()
      },
    }
  }
}
