// Works out in memory what applying slips would do, for the preview of a list.
import ./changes { Change }
import ./dxf
import ./ledger { Entry, Ledger }
import ./locked_names
import ./locks
import ./readings { Reading }
import ./moving
import ./names { Name, path_of }
import ./own_files
import ./project { Project }
import ./report { Report, failure_of }
import ./settling { not_corrected }
import ./disk_view { DiskView }
import ./slips { Pending, References }
import ./survey { Survey, survey }
import ./working_copy

// The project as it would be if the slips that have become free were applied. `versions` has what
// those drawings would hold.
pub data Settled { ledger: Ledger, found: Survey, versions: Map<Name, List<u8>> }

pub fn as_if_settled(project: Project, take ledger: Ledger) -> Settled {
  layout = survey(project, ledger).layout
  var done = Set<Name>(), versions = Map<Name, List<u8>>(), set_aside = List<Name>()
  var unreported = Report {}
  _ = locked_names.free(project, edit ledger, copy ledger.entries)
  for entry in ledger.entries {
    drawing = entry.pending.drawing
    if locks.holder_of(project, entry) is not none { continue }

    // A drawing that can't be corrected keeps its slips, and is warned of with the list's own.
    _ = failure_of(() => {
      is_there = project.folder.stat(path_of(drawing))?.kind is some(:file)
      current: List<u8>? = if is_there { project.folder.read(path_of(drawing)) } else { none }
      choice = working_copy.choose_work(project, entry, current)
      set_aside.append(working_copy.find_doubtful(project, entry))
      if choice is :rejected(_) { set_aside.push(entry.pending.edited_at) }
      if current is some(contents) {
        versions[drawing] = settling.new_version(
          contents,
          choice.into_work(),
          entry.pending,
          DiskView { project, layout },
          edit unreported,
        )
      }

      done.add(drawing)
    })
  }

  ledger.strike(done)
  var found = survey(project, ledger)
  for name in set_aside.map(copy_name => own_files.set_aside(copy_name)) {
    found.layout.files[name] = ledger.arrival_of(name)
  }

  Settled { ledger, found, versions }
}

// Returns the ledger as it would be after the move, or fails with the objections to it.
pub fn Settled.after(self, project: Project, change: Change) -> Ledger {
  // A move doesn't read a drawing again if it has an earlier reading of the same file.
  var readings = Map<Name, Reading>()
  for drawing, contents in @versions {
    readings[drawing] = Reading {
      is_locked: false,
      stat: project.folder.stat(path_of(drawing)),
      saved: References { paths: dxf.references(contents), encoding: dxf.encoding_of(contents) },
    }
  }

  moving.with_slips(project, @ledger, @found, change, edit readings, is_last: false)
}

pub fn Settled.report_on(self, project: Project, change: Change, edit report: Report) {
  after = @after(project, change)
  report.lines.append(change.move.pairs().filter_map(((from, to)) => {
    if from != to { "would move {path_of(from)} to {path_of(to)}" } else { none }
  }))

  entries = @ledger.entries_by_drawing()
  var left = List<Text>()
  for Entry { pending, .. } in after.entries {
    (name, path) = (change.move.carry_back(pending.drawing), path_of(pending.drawing))
    entry = entries.get(name) else Entry { pending: Pending { drawing: name, edited_at: name } }
    holder = locks.holder_of(project, entry)
    if holder is none {
      var correction = Report { lines: ["would correct {path}"] }
      reason = failure_of(
        () => @try_correcting(project, entry, pending, change, edit correction)
      ) else {
        report.lines.append(correction.lines)
        report.warnings.append(correction.warnings)
        continue
      }

      report.warnings.push(not_corrected(pending.drawing, reason))
    }

    left.push("would leave a slip for {path}, {holder else moving.not_correctable}")
    if working_copy.reminder(project, entry, pending) is some(line) { left.push(line) }
  }

  report.lines.append(left)
  moving.mention_unread(@found, edit report)
}

// `entry` says where the drawing and its working copies are now, and `pending` has its slips.
fn Settled.try_correcting(
  self,
  project: Project,
  entry: Entry,
  pending: Pending,
  change: Change,
  edit report: Report,
) {
  name = entry.pending.drawing
  current = @versions.get(name) else project.folder.read(path_of(name))
  work = working_copy.choose_work(project, entry, current).into_work()
  view = DiskView { project, layout: change.after, unmade: change.move }
  _ = settling.new_version(current, work, pending, view, edit report)
}
