// Chooses the old names that are kept from new drawings: those that a pending reference still uses,
// and those that are recorded for a plain lock.
import ./changes { Change, Layout }
import ./corrections { correct }
import ./destinations { Followed, OnDisk }
import ./disk_view { DiskView }
import ./ledger { Entry, Ledger }
import ./locked_names
import ./names { Name, folder_of }
import ./places { reach }
import ./references { pending_references }
import ./slips { OldName, Pending, Slip }

// Returns the names that are to be kept for a drawing, by what's saved in it now.
pub fn names_kept_for(view: DiskView, entry: Entry) -> List<Name> {
  // No reference can use an old name before the first slip, so the drawing needn't be read.
  followed = if entry.pending.slips.is_empty() {
    by_slips_alone(entry.pending)
  } else {
    pending_references(view, entry).0
  }

  all_kept(entry.pending, followed, view.layout).map(old_name => old_name.name)
}

// Given the ledger that follows a move, finds the names that the move has given to files that are
// newer than their being given up, while a drawing still uses them. Returns each name and that
// drawing. `followed` has the references of the drawings that could be read, under their new names.
pub fn usurped(after: Ledger, change: Change, followed: Map<Name, Followed>) -> List<(Name, Name)> {
  var found = List<(Name, Name)>()
  for Entry { pending, .. } in after.entries {
    references = followed.get(pending.drawing) else by_slips_alone(pending)
    for old_name in all_kept(pending, references, change.after) {
      arrival = change.after.files.get(old_name.name) else continue
      if change.move.fills(old_name.name) and arrival > old_name.since {
        found.push((old_name.name, pending.drawing))
      }
    }
  }

  found
}

// Returns the references that the slips recorded, without asking the disk where they lead. So they
// only keep the names of files that are in the layout.
fn by_slips_alone(pending: Pending) -> Followed {
  Followed { saved: pending.recorded_references(), destinations: Map() }
}

// Returns all the names that are to be kept for this drawing.
fn all_kept(pending: Pending, followed: Followed, layout: Layout) -> List<OldName> {
  claim every path in followed.saved.paths {
    if not followed.saved.in_place.has(path)
        and name_left_behind(pending, path, followed.among(layout)) is some(name) {
      any kept in result { kept.name == name }
    }
  }

  claim every path in followed.saved.in_place {
    if name_left_behind(pending.in_place(), path, followed.among(layout)) is some(name) {
      any kept in result { kept.name == name }
    }
  }

  claim every old_name in locked_names.recorded(pending) { result.has(old_name) }

  (saved, on_disk) = (followed.saved, followed.among(layout))
  old_names(pending, saved.paths.filter(path => not saved.in_place.has(path)), on_disk)
    + old_names(pending.in_place(), saved.in_place, on_disk)
    + locked_names.recorded(pending)
}

// Returns the old names that these references of the drawing's use.
fn old_names(pending: Pending, paths: [Text], on_disk: OnDisk) -> List<OldName> {
  claim every path in paths {
    if name_left_behind(pending, path, on_disk) is some(name) {
      any kept in result { kept.name == name }
    }
  }

  claim result.is_empty()
    or any path in paths { name_left_behind(pending, path, on_disk) is not none }

  var found = List<OldName>()
  for path in paths {
    correction = correct(pending, path, on_disk) else continue
    (original, target) = (correction.original, correction.target)
    now = reach(path, folder_of(pending.edited_at), on_disk.layout.top)
      else panic("the path is relative")
    still_works = correction.path == path and now == target
    is_there = on_disk.layout.files.has(target.down)
      or on_disk.destination(path, correction.written_before) is some(:file(_) | :cut_off(_))
    if still_works or original == target or not is_there { continue }

    departures = departures(original.down, pending.slips[correction.written_before..])
    since = departures.get(original.down) else panic("the file has left its name")
    found.push(OldName { name: original.down, since })

    // If the holder's folder has moved too, the same path now names something else.
    if now.ups == 0 and now != original and now != target {
      found.push(OldName { name: now.down, since: departures.get(now.down) else since })
    }
  }

  found
}

// Returns each name that a file has had, with the number of the last move that took it from there.
fn departures(first_name: Name, slips: [Slip]) -> Map<Name, Size> {
  var left = Map<Name, Size>(), name = first_name
  for slip in slips {
    next = slip.move.carry(name)
    if next != name { left[name] = slip.number }
    name = next
  }

  left
}

// The name that a reference was written for, if its file has moved, and either the drawing or its
// editor no longer finds it by that path.
spec fn name_left_behind(pending: Pending, path: Str, on_disk: OnDisk) -> [Text]? {
  correction = try correct(pending, path, on_disk)
  is_on_disk = on_disk.destination(path, correction.written_before) is some(destination)
    and destination is not :nothing
  has_moved = correction.target != correction.original
    and (on_disk.layout.files.has(correction.target.down) or is_on_disk)
  still_works = correction.path == path
    and reach(path, folder_of(pending.edited_at), on_disk.layout.top) == correction.target
  if has_moved and not still_works { correction.original.down } else { none }
}
