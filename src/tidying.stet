// Makes the tool's files among the drawings agree with the ledger. Every command that changes
// anything ends with this, so it also mends what an interrupted one left.
import io
import system
import ./disk_view { DiskView }
import ./kept_names { names_kept_for }
import ./ledger { Ledger }
import ./names { Name, path_of }
import ./own_files { records_folder }
import ./placeholders
import ./project { Project }
import ./report { Report }
import ./slips { Slip }
import ./survey { Survey, is_hidden, survey }

// No step of the journal's may be under way, since a staged file then records what's still undone.
pub fn tidy(project: Project, ledger: Ledger, edit report: Report) {
  found = survey(project, ledger)
  for name in found.staged {
    try_to(edit report, () => project.folder.remove(path_of(name)))
  }

  remove_old_locks(project, ledger)
  post_slips(project, ledger, found, edit report)
  keep_old_names(project, ledger, found, edit report)
}

// One folder that this user can't write mustn't stop the work in the others.
fn try_to(edit report: Report, work: fn() fails io.Error) {
  work() catch e { report.warnings.push("can't tidy up: {e.unquoted()}") }
}

fn remove_old_locks(project: Project, ledger: Ledger) {
  for file_name in project.folder.list_names(records_folder) {
    number = own_files.hold_of_lock(file_name) else continue
    if not ledger.entries.any(entry => entry.hold?.number == number) {
      project.folder.remove("{records_folder}/{file_name}")
    }
  }
}

// Puts each slip beside its drawing, and takes away those that have been applied. The ledger has
// them all too, so new ones needn't be durable. They're staged, so that a later command can tell
// and remove one that was half written.
fn post_slips(project: Project, ledger: Ledger, found: Survey, edit report: Report) {
  var wanted = Map<Name, Text>()
  for entry in ledger.entries {
    drawing = entry.pending.drawing
    if not found.layout.files.has(drawing) { continue }
    for slip in entry.pending.slips {
      // Two drawings whose very long names end alike share a file.
      wanted.get_or_insert(own_files.slip(drawing, slip.number), "").add(slip_text(drawing, slip))
    }
  }

  // A slip that came back after a power cut would look as if it were still to be applied.
  for name in found.slips {
    if not wanted.has(name) {
      try_to(edit report, () => project.folder.remove(path_of(name)))
    }
  }

  posted = Set.of(found.slips)
  for name, text in wanted {
    (path, contents) = (path_of(name), system.raw_name_bytes(text))
    try_to(edit report, () => {
      if posted.has(name) and project.folder.read(path) == contents { return }
      staged = path_of(own_files.staged(name, 0))
      project.folder.remove(staged, durable: false)
      project.folder.stage(path, contents, at: staged, durable: false)
      project.folder.rename(staged, path, durable: false)
    })
  }
}

fn keep_old_names(project: Project, ledger: Ledger, found: Survey, edit report: Report) {
  view = DiskView { project, layout: found.layout }
  kept = ledger.entries.flat_map(entry => names_kept_for(view, entry))
  wanted = placeholders.needed(kept, found.layout.files, found.folders)
  for name, kind in found.placeholders {
    if wanted.get(name) != kind { try_to(edit report, () => placeholders.lift(project, name)) }
  }

  for name, kind in wanted {
    if found.placeholders.get(name) == kind or name.any(part => is_hidden(part)) { continue }
    try_to(edit report, () => placeholders.place(project, name, kind))
  }
}

fn slip_text(drawing: Name, slip: Slip) -> Text {
  var text = "Slip {slip.number} for {names.last_of(drawing)}: {slip.move.lines().join("\n")}\n"
  for fix in slip.fixes { text.add("  {fix.before} -> {fix.after}\n") }
  if slip.fixes.is_empty() {
    text.add("  This concerns no reference that had been saved.\n")
  }

  text
}
