// Copies a drawing. The copy's references were written in the original's folder, so they're
// corrected just as those of a working copy are when its drawing has moved away.
import file_details
import io
import ./changes { Layout }
import ./corrections { correct }
import ./destinations { OnDisk }
import ./dxf
import ./encodings { Encoding }
import ./journal
import ./ledger { Ledger }
import ./name_checks { check_from_to }
import ./names { Name, folder_of, path_of }
import ./objections
import ./own_files
import ./places { reach }
import ./project { Project, Refusal }
import ./report { Report, failure_of }
import ./settling
import ./disk_view { DiskView }
import ./slips { Pending, References }
import ./survey { Survey, read_links, survey }
import ./working_copy

// Carries out `cp`.
pub fn copy_by_path(project: Project, from_path: Str, to_path: Str, edit report: Report) {
  // It never waits for a lock, apart from the turn at the project that it already has.
  claim before io.File.lock(_, wait, _) { wait == 0s }

  // The copy is the original's bytes as they were read, corrected for the name that it's given.
  claim before put_in_place(_, source, name, written, _) {
    last io.File.read_all returned read
      and last settling.corrected(given, pending, _, _) returned fixed
      and given == read
      and pending.drawing == name
      and pending.edited_at == source
      and written == fixed
  }

  // It's on record as new before it has its name.
  claim before put_in_place(_, _, name, _, _) {
    last Ledger.forget_arrival(_, file) returned had
      and file == name
      and (not had or after Ledger.forget_arrival returned _ { journal.save returned _ })
  }

  var ledger = settling.recover(project, edit report)
  (from, to) = (project.locate(from_path), project.locate(to_path))
  settling.settle_all(project, edit ledger, edit report)
  found = survey(project, ledger)
  check_from_to(project, found, ledger, from, to)
  check_is_drawing(found, from)
  objections.check_new_name(project, ledger, found.layout, to)
  project.check_writable(folder_of(to))

  file = project.folder.open(path_of(from))
  contents = file.read_all()
  paths = dxf.references(contents) catch problem {
    fail Refusal { message: "{path_of(from)}: {problem.message}" }
  }

  original = slips_for(ledger, from, contents, paths)
  duplicate = Pending { ..original, drawing: to }
  view = DiskView { project, layout: found.layout }
  followed = view.follow_saved(original, References { paths, encoding: dxf.encoding_of(contents) })
  objections.check_copied_references(
    view,
    read_links(project, found),
    original,
    duplicate,
    followed,
  )

  var told = Report { lines: ["copied {path_of(from)} to {path_of(to)}"] }
  version = settling.corrected(contents, duplicate, view, edit told)
  if ledger.forget_arrival(to) { journal.save(project, ledger) }
  put_in_place(project, from, to, version, file_details.metadata_of(file).mode)

  // From here on the copy is made, so a failure mustn't look like a refusal.
  report.lines.append(told.lines)
  report.warnings.append(told.warnings)
  if failure_of(() => project.folder.sync(path_of(folder_of(to)))) is some(reason) {
    report.warnings.push("the copy is made, but a power cut could still undo it: {reason}")
  }
}

fn check_is_drawing(found: Survey, name: Name) {
  if found.drawings.has(name) { return }
  what = if found.folders.has(name) { "is a folder" } else { "doesn't end in .dxf" }
  fail Refusal { message: "{path_of(name)} {what}, and only a drawing can be copied" }
}

// Returns the slips that a drawing's own file awaits, given its contents and their paths.
fn slips_for(ledger: Ledger, drawing: Name, contents: [u8], paths: List<Text>) -> Pending {
  claim result.drawing == drawing and result.edited_at == drawing
  claim if ledger.entry_for(drawing) is some(entry) {
    result.slips.size == entry.pending.slips.size
      and every index, slip in entry.pending.slips { result.slips[index].move == slip.move }
  } else {
    result.slips.is_empty()
  }

  entry = ledger.entry_for(drawing) else return Pending { drawing, edited_at: drawing }
  var pending = entry.pending.in_place()

  // A hold's slips recorded its working copy, whose changes cast no doubt on a file that has had
  // none.
  if entry.hold is some(hold) and hold.digest == working_copy.digest(contents) {
    for index, edit slip in pending.slips {
      slip.first_recorded = if index == 0 { paths } else { [] }
    }
  }

  pending
}

// Writes the copy under a hidden name, with the original's permissions, and then gives it its own.
fn put_in_place(project: Project, from: Name, to: Name, contents: [u8], mode: Int) {
  // None of these can replace a file, and only the hidden one is ever removed.
  claim never uses files except [
    io.Folder.stage,
    file_details.set_metadata,
    io.Folder.sync,
    io.Folder.rename_new,
    io.Folder.remove,
  ]
  claim before io.Folder.remove(_, path, _) { io.Folder.stage(at: path) returned _ }

  // The name is given only to a file that has all its bytes and its mode, and has been synced.
  claim before io.Folder.rename_new(_, hidden, _, _, _) {
    io.Folder.stage(data: contents, at: hidden) returned _
      and file_details.set_metadata(path: hidden, mode: mode) returned _
      and io.Folder.sync(path: hidden) returned _
  }

  claim if succeeds { io.Folder.rename_new(to: path_of(to)) returned _ }

  staged = path_of(own_files.staged(to, 0))
  project.folder.stage(path_of(from), contents, at: staged, mode: 0o600, durable: false)
  {
    // Staging settles for another mode if it can't set the original's, or that has just gone.
    file_details.set_metadata(project.folder, staged, mode: mode)
    project.folder.sync(staged)
    project.folder.rename_new(staged, path_of(to), durable: false)
  } catch e {
    project.folder.remove(staged)
    if e.reason is :exists { fail Refusal { message: "{path_of(to)} already exists" } }
    fail e
  }
}

// If no slip is pending, a path in the copy reaches just what the original's does, even the
// original itself.
pub proof fn reaches_the_same(from: Name, to: Name, path: Str, layout: Layout, encoding: Encoding) {
  spec duplicate = Pending { drawing: to, edited_at: from }
  spec on_disk = OnDisk { layout, destinations: Map() }
  claim if correct(duplicate, path, on_disk, encoding) is some(correction)
      and correction.path is some(new_path)
      and reach(new_path, folder_of(to), layout.top) returns place {
    place == reach(path, folder_of(from), layout.top)
  }
}
