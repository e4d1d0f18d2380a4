// Renames a file or a folder at once. Every drawing that this may concern gets a slip, and the free
// ones have theirs applied straight away.
import io
import ./changes { Change }
import ./destinations { Followed }
import ./journal
import ./ledger { Ledger }
import ./link_checks { MoveCheck }
import ./locks
import ./name_checks { check_from_to, check_swap }
import ./places
import ./readings { Reading, Overtaken, check_readings, take_reading, check_parked }
import ./names { Move, Name, Rename, carried, folder_of, last_of, path_of }
import ./objections { Objection, Objections }
import ./parking { Parking }
import ./placeholders
import ./project { Project, Refusal }
import ./report { Report, failure_of }
import ./settling { settle }
import ./disk_view { DiskView }
import ./slips { Pending }
import ./survey { Survey, read_links, survey }
import ./tidying { tidy }
import ./working_copy

// A move starts over if a drawing is locked or saved while it's looking at the others. That could
// go on for ever, so its last try takes every drawing to be locked.
const max_tries = 4

pub const not_correctable = "which can't be corrected yet"

// Carries out `mv` or `swap`.
pub fn move_by_path(project: Project, from: Str, to: Str, is_swap: Bool, edit report: Report) {
  // It never waits for a lock, apart from the turn at the project that it already has.
  claim before io.File.lock(_, wait, _) { wait == 0s }

  var ledger = settling.recover(project, edit report)
  rename = Rename { from: project.locate(from), to: project.locate(to), is_swap }
  settling.settle_all(project, edit ledger, edit report)
  move(project, ledger, :single(rename), edit report) catch Objections { all } {
    fail Refusal { message: all[0].message }
  }
}

// The slips that have become free should be applied first.
pub fn move(project: Project, before: Ledger, move: Move, edit report: Report) {
  // Whichever try makes a move, it's the one that was asked for.
  claim before journal.make_move(_, _, made, _, _, _) { made.move == move }

  var readings = Map<Name, Reading>(), tries = 0
  loop {
    tries += 1
    is_last = tries == max_tries
    try_move(project, before, move, edit readings, is_last, edit report) catch Overtaken(_) {
      continue
    }

    return
  }
}

// `readings` has what the earlier tries read, and gets what this one does.
fn try_move(
  project: Project,
  before: Ledger,
  move: Move,
  edit readings: Map<Name, Reading>,
  is_last: Bool,
  edit report: Report,
) {
  // The move that's made is the one that was asked for, and is possible among the files just seen.
  claim before journal.make_move(_, _, made, _, _, _) {
    made.move == move and last survey returned surveyed and identical(made.before, surveyed.layout)
  }

  // Every drawing gets a slip for it, unless it was seen to be free and to need no correction.
  claim before journal.make_move(_, _, made, ledger, _, _) {
    last survey returned surveyed and every drawing in surveyed.drawings {
      has_entry(ledger, carried(move, drawing))
        or any take_reading(_, name, _, _) returned reading {
          name == drawing and can_do_without(drawing, reading, made)
        }
    }
  }

  // The locks are looked at again between the journal's save and the rename.
  claim before journal.rename(_, _) {
    after journal.store returned _ {
      check_other_programs returned _ and (is_last or check_readings returned _)
    }
  }

  // So they are before a list parks anything, unless that's to take it back.
  claim before Parking.park(_, _, side, _) {
    side is :new_names or after journal.store returned _ {
      check_other_programs returned _ and (is_last or check_readings returned _)
    }
  }

  // A kept name that the move takes isn't left open while the slow work is done.
  claim before journal.rename(_, _) {
    after placeholders.lift returned _ { journal.store never called and survey never called }
  }

  found = survey(project, before)
  if move is :single(rename) {
    if rename.is_swap {
      check_swap(project, found, rename.from, rename.to)
    } else {
      check_from_to(project, found, before, rename.from, rename.to)
    }

    for name in [rename.to, rename.from] { project.check_writable(folder_of(name)) }
  }

  change = change_for(move, found)
  after = with_slips(project, before, found, change, edit readings, is_last)

  journal.make_move(
    project,
    before,
    change,
    after,
    just_before: () => {
      if not is_last { check_readings(project, before, move, readings) }
      check_other_programs(project, after, change)
      if move is :single(rename) and found.placeholders.has(rename.to) {
        placeholders.lift(project, rename.to, durable: false)
      }
    },
    when_parked: parked => {
      if not is_last {
        check_parked(project, before, found.drawings, parked, readings)
      }

      check_other_programs(project, after, change, parked)
    },
  ) catch e {
    if move is :list(_) { journal.call_off_list(project) }
    is_made = journal.is_made(project, before, move) catch _ {
      fail Refusal { message: "the disk failed, so check whether the names have changed" }
    }

    if not is_made {
      if move is :list(_) and e is Refusal(_) | io.Error(_) {
        report.warnings.push("the list has been taken back")
      }

      tidy(project, journal.recover(project, edit report), edit report)
      fail e
    }
  }

  // From here on the move is made, so a failure mustn't lead anyone to make it again.
  report.lines.append(move.lines())
  if failure_of(() => follow_up(project, change, edit report)) is some(reason) {
    report.warnings.push("the names have changed, but `slips apply` has to finish up: {reason}")
  }

  mention_unread(found, edit report)
}

// The names have been checked, so this fails only if another program has been quicker.
pub fn change_for(move: Move, found: Survey) -> Change {
  claim if succeeds {
    identical(result.move, move) and identical(result.before, found.layout)
  }

  Change.of(move, found.layout) else fail Refusal { message: "a new name has just been taken" }
}

pub fn mention_unread(found: Survey, edit report: Report) {
  unread = found.layout.files.count((file, _) => last_of(file).lower_ascii().ends_with(".dwg"))
  if unread > 0 {
    report.lines.push(
      "not checked: the references inside {unread.with_noun("DWG file", "DWG files")}"
    )
  }
}

fn follow_up(project: Project, change: Change, edit report: Report) {
  var ledger = journal.recover(project, edit report)
  settle(project, edit ledger, copy ledger.entries, change.after, edit report)
  for entry in ledger.entries {
    if entry.pending.slips.is_empty() { continue }
    holder = locks.holder_of(project, entry) else not_correctable
    report.lines.push("left slip {ledger.last_slip} for {path_of(entry.pending.drawing)}, {holder}")
    if working_copy.reminder(project, entry, entry.pending) is some(line) {
      report.lines.push(line)
    }
  }

  tidy(project, ledger, edit report)
  journal.finish_list(project, edit ledger)
}

fn check_other_programs(
  project: Project,
  after: Ledger,
  change: Change,
  parked: read Move? = none,
) {
  objections.fail_if_any(objections.for_other_programs(project, after, change, parked))
}

// Fails with all the objections to a move, without making it.
pub fn check(project: Project, before: Ledger, found: Survey, change: Change) {
  var readings = Map<Name, Reading>()
  _ = with_slips(project, before, found, change, edit readings, is_last: false)
}

// Returns the ledger as it will be after the move, or fails with all the objections to that.
pub fn with_slips(
  project: Project,
  before: Ledger,
  found: Survey,
  change: Change,
  edit readings: Map<Name, Reading>,
  is_last: Bool,
) -> Ledger {
  claim if succeeds {
    result.last_slip == before.last_slip + 1
      and every entry in result.entries { entry.pending.slips.last()?.move == change.move }
  }

  claim if succeeds {
    every drawing in found.drawings {
      has_entry(result, carried(change.move, drawing))
        or any take_reading(_, name, _, _) returned reading {
          name == drawing and can_do_without(drawing, reading, change)
        }
    }
  }

  var ledger = before
  var followed = Map<Name, Followed>()
  var locked = Set<Name>()
  var broken_links = List<Objection>()
  entries = before.entries_by_drawing()
  link_check = MoveCheck(project, before.last_slip + 1, change, read_links(project, found))
  view = DiskView { project, layout: change.before }
  for index, drawing in found.drawings {
    invariant every done in found.drawings[..index] {
      has_entry(ledger, done) or any take_reading(_, name, _, _) returned reading {
        name == done and can_do_without(done, reading, change)
      }
    }

    entry = entries.get(drawing)
    var reading = take_reading(project, drawing, entry, readings.get(drawing))
    if is_last { reading.is_locked = true }
    readings[drawing] = reading
    pending = entry?.pending else Pending { drawing, edited_at: drawing }
    references = reading.saved.map(saved => view.follow_saved(pending, saved))
    if references is some(known) {
      source = link_checks.source_for_move(entry, reading)
      broken_links.append(objections.for_links(link_check, source, pending, known))
    }

    if entry is none {
      if not needs_slip(drawing, reading, change) { continue }
      ledger.enter(drawing)
    }

    if references is some(known) { followed[drawing] = known }
    if reading.is_locked { locked.add(drawing) }
  }

  after = ledger.after(change, followed, locked)
  moved =
    Map.of_pairs(followed.map((drawing, references) => (change.move.carry(drawing), references)))
  objections.fail_if_any(
    objections.for_spelling(after, moved, change)
      + broken_links
      + objections.for_kept_names(after, moved, change)
      + objections.for_other_programs(project, after, change)
  )

  after
}

// A drawing that's locked or can't be read may have any references, so it always gets a slip.
fn needs_slip(drawing: Name, reading: Reading, change: Change) -> Bool {
  claim result == not can_do_without(drawing, reading, change)

  paths = reading.saved?.paths else return true
  reading.is_locked or paths.any(path => places.is_disturbed(drawing, path, change))
}

spec fn can_do_without(drawing: Name, reading: Reading, change: Change) -> Bool {
  not reading.is_locked
    and reading.saved is some(saved)
    and every path in saved.paths { places.is_unharmed(drawing, path, change) }
}

spec fn has_entry(ledger: Ledger, drawing: [Text]) -> Bool {
  any entry in ledger.entries { entry.pending.drawing == drawing }
}
