// The status report, which changes nothing.
import ./journal
import ./ledger { Entry }
import ./locks
import ./names { Name, folder_of, path_of }
import ./project { Project }
import ./report { Report }
import ./slips { Layout, reach }
import ./survey { Unreadable, references_in, survey }

pub fn status(project: Project, edit report: Report) {
  found = survey(project)
  ledger = journal.current(project)
  if ledger.entries.is_empty() { report.lines.push("no reference awaits anyone") }
  for entry in ledger.entries { report_entry(project, entry, found.layout, edit report) }

  entered = Set.of(ledger.entries.map(entry => entry.pending.drawing))
  for drawing in found.drawings {
    if not entered.has(drawing) { report_broken(project, drawing, found.layout, edit report) }
  }
}

fn report_entry(project: Project, entry: Entry, layout: Layout, edit report: Report) {
  pending = entry.pending
  awaited = if locks.is_locked(project, pending.drawing) {
    "held by another program"
  } else {
    "free, so `slips apply` can go ahead"
  }

  report.lines.push("{path_of(pending.drawing)}: {pending.slips_text()}, {awaited}")
  paths = references_in(project, pending.drawing) catch Unreadable { reason } {
    report.lines.push("  unreadable: {reason}")
    pending.seen_references()
  }

  for path in paths {
    correction = pending.correct(path, layout) else continue
    new_path = correction.path else "a path that can't be written"
    if new_path != path { report.lines.push("  {path} -> {new_path}") }
  }
}

fn report_broken(project: Project, drawing: Name, layout: Layout, edit report: Report) {
  paths = references_in(project, drawing) catch Unreadable { reason } {
    report.lines.push("unreadable: {path_of(drawing)}: {reason}")
    return
  }

  for path in paths {
    place = reach(path, folder_of(drawing), layout.top) else continue
    if place.ups == 0 and not layout.files.has(place.down) {
      report.lines.push("broken: {path_of(drawing)} refers to {path}, which isn't there")
    }
  }
}
