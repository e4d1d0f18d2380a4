// Works out between which two slips a reference was written, and so which file it meant.
import ./destinations { OnDisk }
import ./names { Route }
import ./places { reach, reenter }
import ./slips { Pending, had_file, records, trace_file, was_there }

// Returns the index of the first slip whose move came after the reference was written. That's no
// later than the slip that first recorded it. Of the times until then, it picks the latest at which
// the path meant a file, and also returns another at which it meant a different one. But a drawing
// that couldn't be read most likely had the reference already, so times before that come first.
pub fn when_written(pending: Pending, path: Str, on_disk: OnDisk) -> (Size, Size?) {
  claim is_dated_rightly(pending, path, on_disk, result.0)
  claim result.1 is not none or is_unambiguous(pending, path, on_disk, result.0)

  latest = pending.slips.find_where(slip => slip.has_recorded(path)) else pending.slips.size
  likely = min(latest, pending.slips.find_where(slip => slip.first_recorded is none) else latest)
  files = List.filled_by(latest + 1, index => file_reached(pending, path, index, on_disk))
  when = files[..likely + 1].find_last_where(file => file is not none)
    else files.find_last_where(file => file is not none)
    else return (likely, none)
  (when, files.find_last_where(file => file is not none and file != files[when]))
}

// Returns the place that a relative path is corrected for, if it was written before this slip.
pub fn origin(pending: Pending, path: Str, index: Size, on_disk: OnDisk) -> Route {
  top = on_disk.layout.top
  if on_disk.destination(path, index) is some(:cut_off(place)) { return reenter(place, top) }

  reach(path, pending.folder_before(index), top) else panic("the path is relative")
}

// Returns where the file is now that a path reached just before the slip at `index`, if it did.
pub fn file_reached(pending: Pending, path: Str, index: Size, on_disk: OnDisk) -> Route? {
  require index <= pending.slips.size
  claim result == file_meant(pending, path, index, on_disk)

  match on_disk.destination(path, index) {
    some(:nothing) => none
    some(:file(place) | :cut_off(place)) =>
      trace_file(reenter(place, on_disk.layout.top), pending.slips[index..])
    none => {
      place = reach(path, pending.folder_before(index), on_disk.layout.top)
        else panic("the path is relative")
      if place.ups > 0 or not had_file(on_disk.layout, place.down, pending.slips[index..]) {
        return none
      }

      trace_file(place, pending.slips[index..])
    }
  }
}

// Returns the paths that are somewhere else among the references than a slip recorded them, each
// with the index of that slip.
pub fn moved_about(pending: Pending, paths: [Text]) -> Map<Text, Size> {
  var found = Map<Text, Size>()
  for index, slip in pending.slips {
    recorded = slip.first_recorded else continue
    recorded_set = Set.of(recorded)
    for position, path in paths.filter(listed => recorded_set.has(listed)) {
      if recorded.get(position) != path { found[path] = index }
    }
  }

  found
}

// What follows says what the claims above mean.

// Whether a reference can have been written as late as just before the slip at `index`.
spec fn could_be_from(pending: Pending, path: Str, index: Int) -> Bool {
  0 <= index <= pending.slips.size
    and every earlier in 0..index { not records(pending.slips[earlier], path) }
}

// The place that the path named just before the slip at `index`, or else the file that it's cut off
// from.
pub spec fn place_meant(pending: Pending, path: Str, index: Int, on_disk: OnDisk) -> Route? {
  if not (0 <= index <= pending.slips.size) { return none }
  if on_disk.destination(path, index) is some(:cut_off(place)) {
    return reenter(place, on_disk.layout.top)
  }

  reach(path, pending.folder_before(index), on_disk.layout.top)
}

// Where the file is now that the path reached then, by the disk if that was asked, or by the
// layout.
pub spec fn file_meant(pending: Pending, path: Str, index: Int, on_disk: OnDisk) -> Route? {
  if not (0 <= index <= pending.slips.size) { return none }
  later = pending.slips[index..]
  if on_disk.destination(path, index) is some(destination) {
    :file(place) | :cut_off(place) = destination else return none
    return trace_file(reenter(place, on_disk.layout.top), later)
  }

  place = try reach(path, pending.folder_before(index), on_disk.layout.top)
  if place.ups == 0 and was_there(on_disk.layout, place.down, later) {
    trace_file(place, later)
  } else {
    none
  }
}

// Whether the slips before `index` could all read the drawing, and none of them recorded the
// reference.
spec fn is_likely_from(pending: Pending, path: Str, index: Int) -> Bool {
  0 <= index <= pending.slips.size and every earlier in 0..index {
    pending.slips[earlier].first_recorded is not none and not records(pending.slips[earlier], path)
  }
}

// If a reference reached a file at any time that it could be from, it did at `when`. Of the likely
// times, that's the latest at which it did. If it never did, it's the last of those.
pub spec fn is_dated_rightly(pending: Pending, path: Str, on_disk: OnDisk, when: Int) -> Bool {
  is_found = file_meant(pending, path, when, on_disk) is not none
  could_be_from(pending, path, when) and every index in 0..=pending.slips.size {
    if could_be_from(pending, path, index)
        and file_meant(pending, path, index, on_disk) is not none {
      is_found
        and (not is_likely_from(pending, path, index)
          or (index <= when and is_likely_from(pending, path, when)))
    } else if is_likely_from(pending, path, index) {
      (index <= when and is_likely_from(pending, path, when)) or is_found
    } else {
      true
    }
  }
}

// Whenever it could have been written, it reached the same file as at `when`, or none.
pub spec fn is_unambiguous(pending: Pending, path: Str, on_disk: OnDisk, when: Int) -> Bool {
  every index in 0..=pending.slips.size {
    if could_be_from(pending, path, index)
        and file_meant(pending, path, index, on_disk) is some(file) {
      file_meant(pending, path, when, on_disk) == file
    }
  }
}
