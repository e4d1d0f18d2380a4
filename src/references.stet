// Reads the references that are saved in a drawing and its working copy.
import io
import ./destinations { Followed }
import ./disk_view { DiskView }
import ./dxf
import ./ledger { Entry }
import ./names { path_of }
import ./project { Project }
import ./slips { References }
import ./working_copy

pub data Unreadable { reason: Text }

// Returns the references in a drawing as it's saved now.
pub fn references_in(project: Project, drawing: [Text]) -> References {
  {
    contents = project.folder.read(path_of(drawing))
    References { paths: dxf.references(contents), encoding: dxf.encoding_of(contents) }
  } catch e {
    fail Unreadable {
      reason: match e {
        dxf.Problem(problem) => copy problem.message
        io.Error(error) => error.unquoted()
      },
    }
  }
}

// Returns the references that a drawing's holder has saved, in order, and then any others that are
// in the drawing. The encoding is that of the version to be corrected.
pub fn saved_references(project: Project, entry: Entry) -> References {
  own = references_in(project, entry.pending.drawing)
  work: References? = if working_copy.find(project, entry) is some(name) {
    references_in(project, name) catch Unreadable(_) { none }
  } else {
    none
  }

  var paths = own.paths, encoding = own.encoding
  if work is some(saved) {
    paths = with_others(saved.paths, paths)
    encoding = saved.encoding
  } else if entry.hold is not none {
    // If the editor is halfway through a save, what the slips recorded of its work still counts.
    paths = with_others(paths, entry.pending.recorded_references().paths)
  }

  if encoding != own.encoding and working_copy.is_outdated(project, entry) {
    encoding = own.encoding
  }

  References { paths, encoding, in_place: added_in_place(entry, own.paths) }
}

// Returns the references of a drawing that awaits its slips, ready to be corrected. If it can't be
// read, they're those that its slips recorded, and the reason comes second.
pub fn pending_references(view: DiskView, entry: Entry) -> (Followed, Text?) {
  var problem: Text? = none
  saved = saved_references(view.project, entry) catch Unreadable { reason } {
    problem = reason
    entry.pending.recorded_references()
  }

  (view.follow_saved(entry.pending, saved), problem)
}

// Until its first slip, a held drawing was beside its working copy.
fn added_in_place(entry: Entry, own_paths: [Text]) -> List<Text> {
  if entry.hold is none { return [] }
  first = entry.pending.slips.first() else return []
  own_paths.filter(path => not first.has_recorded(path))
}

fn with_others(paths: [Text], others: [Text]) -> List<Text> {
  listed = Set.of(paths)
  paths + others.filter(path => not listed.has(path))
}
