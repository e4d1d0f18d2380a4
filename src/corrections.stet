// Works out what a drawing's references should become, from the slips that it has been left. Each
// reference is read once, by the names of its own time, and then follows its file through every
// later move.
import ./changes { Change, Layout }
import ./dating {
  file_meant, file_reached, is_dated_rightly, is_unambiguous, moved_about, origin, place_meant,
  when_written,
}
import ./destinations { Followed, OnDisk }
import ./dxf { Fix }
import ./encodings { Encoding }
import ./names { Route, folder_of, route_between }
import ./places { reach }
import ./slips { Pending, records, trace_file }
import ./spelling

pub data Correction {
  // What the reference reached when it was written, before the slip at the index `written_before`.
  original: Route,
  written_before: Size,
  // Where that file is now.
  target: Route,
  // The path that reaches it, or none if no path can be spelled.
  path: Text?,
  // Another file that a reference of the holder's may have meant.
  rival: Route? = none,
}

// Returns what a reference should become, or none if it isn't relative. The encoding decides only
// how a new path is spelled.
pub fn correct(
  pending: Pending,
  path: Str,
  on_disk: OnDisk,
  encoding: Encoding = :utf8,
) -> Correction? {
  claim (result is none) == (spelling.parse(path) is none)

  // The new path reaches the file that the old one did, wherever the moves have taken both ends.
  claim if result is some(correction) {
    correction.written_before <= pending.slips.size
      and place_meant(pending, path, correction.written_before, on_disk) == correction.original
      and correction.target
        == trace_file(correction.original, pending.slips[correction.written_before..])
  }

  claim if result is some(correction) and correction.path is some(new_path) {
    if reach(new_path, folder_of(pending.drawing), on_disk.layout.top) returns place {
      place == correction.target
    }
  }

  // A reference goes through every move from the first slip that recorded it.
  claim if result is some(correction) {
    every index, slip in pending.slips {
      if records(slip, path) { correction.written_before <= index }
    }
  }

  // It's read by the latest names under which it reached a file, and has a rival if it may have
  // meant another.
  claim if result is some(correction) {
    is_dated_rightly(pending, path, on_disk, correction.written_before)
      and (correction.rival is not none
        or is_unambiguous(pending, path, on_disk, correction.written_before))
  }

  // A reference that works today, and that no slip has recorded, isn't broken. Nor is it led to
  // another file unless it's marked as doubtful.
  claim if result is some(correction)
      and file_meant(pending, path, pending.slips.size, on_disk) is some(today)
      and every slip in pending.slips { slip.first_recorded?.has(path) != true } {
    file_meant(pending, path, correction.written_before, on_disk) is some(file)
      and (correction.rival is not none or file == today)
      and match on_disk.destination(path, correction.written_before) {
        none => correction.target == file and on_disk.layout.files.has(file.down)
        some(:cut_off(_)) => correction.target == file
        else => true
      }
  }

  _ = try spelling.parse(path)
  (written_before, other_time) = when_written(pending, path, on_disk)
  original = origin(pending, path, written_before, on_disk)
  target = trace_file(original, pending.slips[written_before..])
  rival = other_time.map(
    index => trace_file(origin(pending, path, index, on_disk), pending.slips[index..])
  )
  new_path = if on_disk.destination(path, written_before) is some(:cut_off(_)) {
    spelling.spell(route_between(folder_of(pending.drawing), target), like: path, encoding)
  } else {
    path_to(pending, target, path, written_before, on_disk.layout.top, encoding)
  }

  Correction { original, written_before, target, path: new_path, rival }
}

// Like `correct`, but reads the path from the file that it's saved in.
pub fn correct_saved(
  pending: Pending,
  path: Str,
  followed: Followed,
  layout: Layout,
) -> Correction? {
  saved = followed.saved
  if saved.in_place.any(added => added == path) {
    correct(pending.in_place(), path, followed.among(layout), saved.encoding)
  } else {
    correct(pending, path, followed.among(layout), saved.encoding)
  }
}

// Returns the drawing's path to `target`, for a reference that was written as `path` before the
// slip at `index`. It's the same one if that still works.
pub fn path_to(
  pending: Pending,
  target: Route,
  path: Str,
  index: Size,
  top: [Text],
  encoding: Encoding,
) -> Text? {
  require index <= pending.slips.size

  folder = folder_of(pending.drawing)
  is_blocked = spelling.detours(path).any(detour => has_lost(pending, detour, index, top))
  if reach(path, folder, top) == target and not is_blocked { return copy path }
  spelling.spell(route_between(folder, target), like: path, encoding)
}

// Returns true if a path no longer reaches what it did before the slip at `index`.
fn has_lost(pending: Pending, path: Str, index: Size, top: [Text]) -> Bool {
  require index <= pending.slips.size

  place = reach(path, pending.folder_before(index), top) else return false
  reach(path, folder_of(pending.drawing), top) != trace_file(place, pending.slips[index..])
}

// Returns what one move does to the references, for its slip to show.
pub fn fixes_until(
  pending: Pending,
  after: Pending,
  change: Change,
  followed: Followed,
) -> List<Fix> {
  var fixes = List<Fix>()
  for path in Set.of(followed.saved.paths) {
    correction = correct_saved(after, path, followed, change.after) else continue
    new_path = correction.path else continue  // That's an objection to the move.
    old_path = correct_saved(pending, path, followed, change.before)?.path else copy path
    if new_path != old_path { fixes.push(Fix { before: old_path, after: new_path }) }
  }

  fixes
}

// Finds those of the drawing's paths that a slip recorded, but that have since been written in
// another place too, while they reached a different file. Returns that file for each. Its holder
// may have added a reference to it, or have followed the slips by hand.
pub fn rewritten_paths(pending: Pending, paths: [Text], on_disk: OnDisk) -> Map<Text, Route> {
  var rivals = Map<Text, Route>()
  for path, index in moved_about(pending, paths) {
    correction = correct(pending, path, on_disk) else continue
    meant = file_reached(pending, path, correction.written_before, on_disk) else correction.target
    for later in index + 1..=pending.slips.size {
      if file_reached(pending, path, later, on_disk) is some(file) and file != meant {
        rivals[path] = trace_file(origin(pending, path, later, on_disk), pending.slips[later..])
      }
    }
  }

  rivals
}
