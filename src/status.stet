// The status report, which changes nothing.
import io
import ./changes { Layout }
import ./corrections { correct_saved }
import ./journal
import ./ledger { Entry }
import ./locked_names
import ./locks
import ./names { Name, folder_of, is_within, last_of, path_of }
import ./places { reach }
import ./project { Project }
import ./references { Unreadable, pending_references, references_in }
import ./report { Report, slips_text }
import ./disk_view { DiskView }
import ./slips
import ./survey { Survey, is_hidden, survey }
import ./working_copy

pub fn status(project: Project, edit report: Report) {
  claim never uses files except [files.read, io.File.lock]

  ledger = journal.current(project, edit report) else return
  found = survey(project, ledger)
  if ledger.entries.is_empty() { report.lines.push("no reference awaits anyone") }
  for entry in ledger.entries { report_entry(project, entry, found.layout, edit report) }

  for name, _ in found.placeholders { report.lines.push("kept: the old name {path_of(name)}") }

  entered = Set.of(ledger.entries.map(entry => entry.pending.drawing))
  for drawing in found.drawings {
    if not entered.has(drawing) { report_broken(project, drawing, found, edit report) }
  }

  var in_use = Set.of(ledger.entries.filter_map(entry => working_copy.find(project, entry)))
  for entry in ledger.entries { in_use.extend(working_copy.find_doubtful(project, entry)) }
  for name in found.working_copies {
    if not in_use.has(name) and ledger.passed_over?.has(last_of(name)) != true {
      report.lines.push("stray: {path_of(name)} is a working copy that no hold accounts for")
    }
  }
}

fn report_entry(project: Project, entry: Entry, layout: Layout, edit report: Report) {
  pending = entry.pending
  (followed, problem) = pending_references(DiskView { project, layout }, entry)
  awaited = locks.holder_of(project, entry) else match (problem, entry.hold) {
    (some(reason), _) => "unreadable: {reason}"
    (none, some(hold)) => "left by {hold.holder}, so `slips apply` can go ahead"
    (none, none) => "free, so `slips apply` can go ahead"
  }

  report.lines.push("{path_of(pending.drawing)}: {slips_text(pending.slips)}, {awaited}")
  if working_copy.reminder(project, entry, pending) is some(line) { report.lines.push(line) }
  locked_names.warn_of_missed_saves(project, pending, layout, edit report)
  for path in Set.of(followed.saved.paths) {
    correction = correct_saved(pending, path, followed, layout) else continue
    new_path = correction.path else "a path that can't be written"
    if new_path != path { report.lines.push("  {path} -> {new_path}") }
  }
}

fn report_broken(project: Project, drawing: Name, found: Survey, edit report: Report) {
  saved = references_in(project, drawing) catch Unreadable { reason } {
    report.lines.push("unreadable: {path_of(drawing)}: {reason}")
    return
  }

  for path in Set.of(saved.paths) {
    place = reach(path, folder_of(drawing), found.layout.top) else continue
    if place.ups == 0 and is_missing(found, place.down) {
      report.lines.push("broken: {path_of(drawing)} refers to {path}, which isn't there")
    }
  }
}

// The survey leaves out what's hidden, and doesn't look behind links.
fn is_missing(found: Survey, name: Name) -> Bool {
  if found.layout.files.has(name) { return false }
  if name.any(part => is_hidden(part)) { return false }
  not found.links.any(link => is_within(name, link))
}
