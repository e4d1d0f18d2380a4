// Copies a drawing. The copy's references were written in the original's folder, so they're
// corrected just as those of a working copy are when its drawing has moved away.
import file_details
import ./dxf
import ./ledger { Ledger }
import ./moving
import ./names { Name, Rename, folder_of, path_of }
import ./objections
import ./own_files
import ./project { Project, Refusal }
import ./report { Report, failure_of }
import ./settling
import ./slips { Pending, References }
import ./survey { Survey, read_links, survey }
import ./working_copy

// Carries out `cp`.
pub fn copy_by_path(project: Project, from_path: Str, to_path: Str, edit report: Report) {
  var ledger = settling.recover(project, edit report)
  (from, to) = (project.locate(from_path), project.locate(to_path))
  settling.settle_all(project, edit ledger, edit report)
  found = survey(project, ledger)
  moving.check_names(project, found, ledger, Rename { from, to })
  check_is_drawing(found, from)
  objections.check_new_name(project, ledger, found.layout, to)

  file = project.folder.open(path_of(from))
  contents = file.read_all()
  paths = dxf.references(contents) catch problem {
    fail Refusal { message: "{path_of(from)}: {problem.message}" }
  }

  original = slips_for(ledger, from, contents, paths)
  duplicate = Pending { ..original, drawing: to }
  saved = References { paths, encoding: dxf.encoding_of(contents) }
  objections.check_copied_references(
    read_links(project, found),
    original,
    duplicate,
    saved,
    found.layout,
  )

  var told = Report { lines: ["copied {path_of(from)} to {path_of(to)}"] }
  version = settling.corrected(contents, duplicate, found.layout, edit told)
  put_in_place(project, from, to, version, file_details.metadata_of(file).mode)

  // From here on the copy is made, so a failure mustn't look like a refusal.
  report.lines.append(told.lines)
  report.warnings.append(told.warnings)
  if failure_of(() => project.folder.sync(path_of(folder_of(to)))) is some(reason) {
    report.warnings.push("the copy is made, but a power cut could still undo it: {reason}")
  }
}

fn check_is_drawing(found: Survey, name: Name) {
  if found.drawings.has(name) { return }
  what = if found.folders.has(name) { "is a folder" } else { "doesn't end in .dxf" }
  fail Refusal { message: "{path_of(name)} {what}, and only a drawing can be copied" }
}

// Returns the slips that a drawing's own file awaits, given its contents and their paths.
fn slips_for(ledger: Ledger, drawing: Name, contents: [u8], paths: List<Text>) -> Pending {
  entry = ledger.entry_for(drawing) else return Pending { drawing, edited_at: drawing }
  var pending = entry.pending.in_place()

  // A hold's slips saw its working copy, whose changes cast no doubt on a file that has had none.
  if entry.hold is some(hold) and hold.digest == working_copy.digest(contents) {
    for index, edit slip in pending.slips {
      slip.first_seen = if index == 0 { paths } else { [] }
    }
  }

  pending
}

// Writes the copy under a hidden name, with the original's permissions, and then gives it its own.
fn put_in_place(project: Project, from: Name, to: Name, contents: [u8], mode: Int) {
  staged = path_of(own_files.staged(to, 0))
  project.folder.stage(path_of(from), contents, at: staged, mode: 0o600, durable: false)
  {
    // Staging settles for another mode if it can't set the original's, or that has just gone.
    file_details.set_metadata(project.folder, staged, mode: mode)
    project.folder.sync(staged)
    project.folder.rename_new(staged, path_of(to), durable: false)
  } catch e {
    project.folder.remove(staged)
    if e.reason is :exists { fail Refusal { message: "{path_of(to)} already exists" } }
    fail e
  }
}
