// Works out what a drawing's references should become, from the slips that it has been left.
//
// A slip records a move, and not a replacement of one text by another, since the holder may have
// references that aren't saved yet. Each reference is read once, by the names of its own time, and
// then follows its file through every later move.
import json { Json }
import ./changes { Change, Layout }
import ./destinations { Followed, OnDisk }
import ./dxf { Fix }
import ./encodings { Encoding }
import ./locked_names
import ./names { Move, Name, Route, carried, folder_of, is_landed_on, route_between }
import ./places { reach, reenter }
import ./spelling

// Slips are numbered by their moves, so one move's slips all have the same number.
pub data Slip {
  number: Size,
  move: Move,
  // Where the drawing was being edited just before the move, which its references start from.
  edited_at: Name,
  // The references that were saved by then, in order, but for the paths on an earlier slip. It's
  // none if the drawing couldn't be read, and then any may have been there, or may have come later.
  first_recorded: List<Text>?,
  // What the move does to those references that were saved. It's only for people to read.
  fixes: List<Fix> = [],
  // The drawing's name before the move, if that or its folder changed under a plain lock.
  locked_name: Name? = none,
  // The saved references that had been added in place, if there were any. See References.
  in_place: List<Text>? = none,
}

Slip is Json { first_recorded as "first_seen" }

// A drawing and its slips, oldest first. Both names are as they are after the last move.
pub data Pending {
  drawing: Name,
  edited_at: Name,
  slips: List<Slip> = [],
  // Names from slips that have been applied, if a program was then waiting for the drawing's lock.
  // See locked_names.stet, for this and a slip's `locked_name`.
  waiter_names: List<OldName>? = none,
}

pub Pending is Json { waiter_names as "earlier_names" }

// The references that have been saved for a drawing.
pub data References {
  paths: List<Text>,
  // How their new paths are to be written.
  encoding: Encoding = :utf8,
  // Those that were added to a held drawing's own file. They start from the drawing, which may have
  // left its working copy behind.
  in_place: List<Text> = [],
}

pub data Correction {
  // What the reference reached when it was written, before the slip at the index `written_before`.
  original: Route,
  written_before: Size,
  // Where that file is now.
  target: Route,
  // The path that reaches it, or none if no path can be spelled.
  path: Text?,
  // Another file that a reference of the holder's may have meant.
  rival: Route? = none,
}

// Returns where the file at `place` is after the slips' moves.
pub fn trace_file(place: Route, slips: [Slip]) -> Route {
  claim result.ups == place.ups
  claim result.down == if place.ups > 0 { place.down } else { traced(place.down, slips) }

  if place.ups > 0 { return place }
  var name = place.down
  for slip in slips { name = slip.move.carry(name) }

  Route { down: name }
}

// Returns what a reference should become, or none if it isn't relative. The encoding decides only
// how a new path is spelled.
pub fn Pending.correct(
  self,
  path: Str,
  on_disk: OnDisk,
  encoding: Encoding = :utf8,
) -> Correction? {
  claim (result is none) == (spelling.parse(path) is none)

  // The new path reaches the file that the old one did, wherever the moves have taken both ends.
  claim if result is some(correction) {
    correction.written_before <= @slips.size
      and place_meant(self, path, correction.written_before, on_disk) == correction.original
      and correction.target == trace_file(correction.original, @slips[correction.written_before..])
  }

  claim if result is some(correction) and correction.path is some(new_path) {
    if reach(new_path, folder_of(@drawing), on_disk.layout.top) returns place {
      place == correction.target
    }
  }

  // A reference goes through every move from the first slip that recorded it.
  claim if result is some(correction) {
    every index, slip in @slips {
      if records(slip, path) { correction.written_before <= index }
    }
  }

  // It's read by the latest names under which it reached a file, and has a rival if it may have
  // meant another.
  claim if result is some(correction) {
    is_dated_rightly(self, path, on_disk, correction.written_before)
      and (correction.rival is not none
        or is_unambiguous(self, path, on_disk, correction.written_before))
  }

  // A reference that works today, and that no slip has recorded, isn't broken. Nor is it led to
  // another file unless it's marked as doubtful.
  claim if result is some(correction)
      and file_meant(self, path, @slips.size, on_disk) is some(today)
      and every slip in @slips { slip.first_recorded?.has(path) != true } {
    file_meant(self, path, correction.written_before, on_disk) is some(file)
      and (correction.rival is not none or file == today)
      and match on_disk.destination(path, correction.written_before) {
        none => correction.target == file and on_disk.layout.files.has(file.down)
        some(:cut_off(_)) => correction.target == file
        else => true
      }
  }

  _ = try spelling.parse(path)
  (written_before, other_time) = @when_written(path, on_disk)
  original = @origin(path, written_before, on_disk)
  target = trace_file(original, @slips[written_before..])
  rival = other_time.map(index => trace_file(@origin(path, index, on_disk), @slips[index..]))
  new_path = if on_disk.destination(path, written_before) is some(:cut_off(_)) {
    spelling.spell(route_between(folder_of(@drawing), target), like: path, encoding)
  } else {
    @path_to(target, path, written_before, on_disk.layout.top, encoding)
  }

  Correction { original, written_before, target, path: new_path, rival }
}

// Like `correct`, but reads the path from the file that it's saved in.
pub fn Pending.correct_saved(self, path: Str, followed: Followed, layout: Layout) -> Correction? {
  saved = followed.saved
  if saved.in_place.any(added => added == path) {
    @in_place().correct(path, followed.among(layout), saved.encoding)
  } else {
    @correct(path, followed.among(layout), saved.encoding)
  }
}

// Returns the drawing's path to `target`, for a reference that was written as `path` before the
// slip at `index`. It's the same one if that still works.
pub fn Pending.path_to(
  self,
  target: Route,
  path: Str,
  index: Size,
  top: [Text],
  encoding: Encoding,
) -> Text? {
  require index <= @slips.size

  folder = folder_of(@drawing)
  is_blocked = spelling.detours(path).any(detour => @has_lost(detour, index, top))
  if reach(path, folder, top) == target and not is_blocked { return copy path }
  spelling.spell(route_between(folder, target), like: path, encoding)
}

// Returns the place that a relative path is corrected for, if it was written before this slip.
fn Pending.origin(self, path: Str, index: Size, on_disk: OnDisk) -> Route {
  top = on_disk.layout.top
  if on_disk.destination(path, index) is some(:cut_off(place)) { return reenter(place, top) }

  reach(path, @folder_before(index), top) else panic("the path is relative")
}

// Returns true if a path no longer reaches what it did before the slip at `index`.
fn Pending.has_lost(self, path: Str, index: Size, top: [Text]) -> Bool {
  require index <= @slips.size

  place = reach(path, @folder_before(index), top) else return false
  reach(path, folder_of(@drawing), top) != trace_file(place, @slips[index..])
}

// Returns this drawing as it is after a move, with a slip for it. `saved` are its references now.
pub fn Pending.with_slip(
  self,
  number: Size,
  change: Change,
  saved: read References?,
  has_plain_lock: Bool,
) -> Pending {
  claim if succeeds {
    result.slips.size == @slips.size + 1
      and result.slips[..@slips.size] == @slips
      and result.slips[@slips.size].number == number
      and result.slips[@slips.size].move == change.move
      and result.slips[@slips.size].edited_at == @edited_at
      and result.drawing == carried(change.move, @drawing)
      and result.edited_at == carried(change.move, @edited_at)
      and result.waiter_names == @waiter_names
  }

  // So a file that's there for each of the moves meets the conditions of `never_reaches_another`.
  claim if succeeds {
    every name: Name {
      if are_possible(@slips, name) and change.before.files.has(traced(name, @slips)) {
        are_possible(result.slips, name) and change.after.files.has(traced(name, result.slips))
      }
    }
  }

  // Every saved reference is now on a slip, and the new slip records no other.
  claim if succeeds { records_just(result.slips, saved) }

  claim if succeeds {
    result.slips[@slips.size].locked_name
      == if has_plain_lock
          and (result.drawing != @drawing
            or names.carried_along(change.move, @drawing) != @drawing) {
              @drawing
            } else {
              none
            }
  }

  move = change.move
  first_recorded = saved.map(
    references => references.paths.filter(path => not @slips.any(slip => slip.has_recorded(path)))
  )
  drawing = move.carry(@drawing)
  is_displaced = drawing != @drawing or move.carry_along(@drawing) != @drawing
  locked_name: Name? = if has_plain_lock and is_displaced { @drawing } else { none }
  var after = Pending {
    drawing,
    edited_at: move.carry(@edited_at),
    slips: @slips + [Slip { number, move, edited_at: @edited_at, first_recorded, locked_name }],
    waiter_names: @waiter_names,
  }

  if saved is some(references) and not references.in_place.is_empty() {
    after.slips[@slips.size].in_place = references.in_place
  }

  after
}

// Returns what one move does to the references, for its slip to show.
pub fn Pending.fixes_until(self, after: Pending, change: Change, followed: Followed) -> List<Fix> {
  var fixes = List<Fix>()
  for path in Set.of(followed.saved.paths) {
    correction = after.correct_saved(path, followed, change.after) else continue
    new_path = correction.path else continue  // That's an objection to the move.
    old_path = @correct_saved(path, followed, change.before)?.path else copy path
    if new_path != old_path { fixes.push(Fix { before: old_path, after: new_path }) }
  }

  fixes
}

// Returns the index of the first slip whose move came after the reference was written. That's no
// later than the slip that first recorded it. Of the times until then, it picks the latest at which
// the path meant a file, and also returns another at which it meant a different one. But a drawing
// that couldn't be read most likely had the reference already, so times before that come first.
fn Pending.when_written(self, path: Str, on_disk: OnDisk) -> (Size, Size?) {
  claim is_dated_rightly(self, path, on_disk, result.0)
  claim result.1 is not none or is_unambiguous(self, path, on_disk, result.0)

  latest = @slips.find_where(slip => slip.has_recorded(path)) else @slips.size
  likely = min(latest, @slips.find_where(slip => slip.first_recorded is none) else latest)
  files = List.filled_by(latest + 1, index => @file_reached(path, index, on_disk))
  when = files[..likely + 1].find_last_where(file => file is not none)
    else files.find_last_where(file => file is not none)
    else return (likely, none)
  (when, files.find_last_where(file => file is not none and file != files[when]))
}

// Finds those of the drawing's paths that a slip recorded, but that have since been written in
// another place too, while they reached a different file. Returns that file for each. Its holder
// may have added a reference to it, or have followed the slips by hand.
pub fn Pending.rewritten_paths(self, paths: [Text], on_disk: OnDisk) -> Map<Text, Route> {
  var rivals = Map<Text, Route>()
  for path, index in @moved_about(paths) {
    correction = @correct(path, on_disk) else continue
    meant = @file_reached(path, correction.written_before, on_disk) else correction.target
    for later in index + 1..=@slips.size {
      if @file_reached(path, later, on_disk) is some(file) and file != meant {
        rivals[path] = trace_file(@origin(path, later, on_disk), @slips[later..])
      }
    }
  }

  rivals
}

// Returns the paths that are somewhere else among the references than a slip recorded them, each
// with the index of that slip.
pub fn Pending.moved_about(self, paths: [Text]) -> Map<Text, Size> {
  var found = Map<Text, Size>()
  for index, slip in @slips {
    recorded = slip.first_recorded else continue
    recorded_set = Set.of(recorded)
    for position, path in paths.filter(listed => recorded_set.has(listed)) {
      if recorded.get(position) != path { found[path] = index }
    }
  }

  found
}

// Returns where the file is now that a path reached just before the slip at `index`, if it did.
fn Pending.file_reached(self, path: Str, index: Size, on_disk: OnDisk) -> Route? {
  require index <= @slips.size
  claim result == file_meant(self, path, index, on_disk)

  match on_disk.destination(path, index) {
    some(:nothing) => none
    some(:file(place) | :cut_off(place)) =>
      trace_file(reenter(place, on_disk.layout.top), @slips[index..])
    none => {
      place =
        reach(path, @folder_before(index), on_disk.layout.top) else panic("the path is relative")
      if place.ups > 0 or not had_file(on_disk.layout, place.down, @slips[index..]) { return none }
      trace_file(place, @slips[index..])
    }
  }
}

// Returns true if one of today's files had this name just before the slips' moves. It isn't enough
// that the moves take the name to a file, which may have been moved or made there since.
pub fn had_file(layout: Layout, name: [Text], slips: [Slip]) -> Bool {
  claim result == was_there(layout, name, slips)

  var now = copy name
  for index, slip in slips {
    invariant now == traced(name, slips[..index])
    invariant is_never_landed_on(name, slips[..index])

    if slip.move.lands_on(now) { return false }
    now = slip.move.carry(now)
  }

  arrival = layout.files.get(now) else return false
  slips.is_empty() or arrival <= slips[0].number
}

pub fn Pending.folder_before(self, index: Size) -> [Text] {
  if index < @slips.size { folder_of(@slips[index].edited_at) } else { folder_of(@edited_at) }
}

// Returns the same slips as they concern a program that edits the drawing's own file, which has
// moved on while any working copy stayed behind.
pub fn Pending.in_place(self) -> Pending {
  claim result.drawing == @drawing
    and result.edited_at == @drawing
    and result.slips.size == @slips.size
  claim every index, slip in @slips {
    result.slips[index] == Slip { ..slip, edited_at: result.slips[index].edited_at }
  }

  var pending = Pending { ..self, edited_at: @drawing }, name = copy @drawing
  for index in reverse 0..@slips.size {
    name = @slips[index].move.carry_back(name)
    pending.slips[index].edited_at = name
  }

  pending
}

// A name that a file has left, and that a pending reference or a program still uses. `since` is the
// number of the move by which it left.
pub data OldName { name: Name, since: Size }

// Returns all the names that are to be kept for this drawing.
pub fn Pending.kept_names(self, followed: Followed, layout: Layout) -> List<OldName> {
  claim every path in followed.saved.paths {
    if not followed.saved.in_place.has(path)
        and name_left_behind(self, path, followed.among(layout)) is some(name) {
      any kept in result { kept.name == name }
    }
  }

  claim every path in followed.saved.in_place {
    if name_left_behind(@in_place(), path, followed.among(layout)) is some(name) {
      any kept in result { kept.name == name }
    }
  }

  claim every old_name in locked_names.recorded(self) { result.has(old_name) }

  (saved, on_disk) = (followed.saved, followed.among(layout))
  @old_names(saved.paths.filter(path => not saved.in_place.has(path)), on_disk)
    + @in_place().old_names(saved.in_place, on_disk)
    + locked_names.recorded(self)
}

// Returns the old names that these references of the drawing's use.
fn Pending.old_names(self, paths: [Text], on_disk: OnDisk) -> List<OldName> {
  claim every path in paths {
    if name_left_behind(self, path, on_disk) is some(name) {
      any kept in result { kept.name == name }
    }
  }

  claim result.is_empty() or any path in paths { name_left_behind(self, path, on_disk) is not none }

  var found = List<OldName>()
  for path in paths {
    correction = @correct(path, on_disk) else continue
    (original, target) = (correction.original, correction.target)
    now = reach(path, folder_of(@edited_at), on_disk.layout.top) else panic("the path is relative")
    still_works = correction.path == path and now == target
    is_there = on_disk.layout.files.has(target.down)
      or on_disk.destination(path, correction.written_before) is some(:file(_) | :cut_off(_))
    if still_works or original == target or not is_there { continue }

    departures = departures(original.down, @slips[correction.written_before..])
    since = departures.get(original.down) else panic("the file has left its name")
    found.push(OldName { name: original.down, since })

    // If the holder's folder has moved too, the same path now names something else.
    if now.ups == 0 and now != original and now != target {
      found.push(OldName { name: now.down, since: departures.get(now.down) else since })
    }
  }

  found
}

// Returns each name that a file has had, with the number of the last move that took it from there.
fn departures(first_name: Name, slips: [Slip]) -> Map<Name, Size> {
  var left = Map<Name, Size>(), name = first_name
  for slip in slips {
    next = slip.move.carry(name)
    if next != name { left[name] = slip.number }
    name = next
  }

  left
}

// Returns the references that the slips recorded, for a drawing that can't be read now.
pub fn Pending.recorded_references(self) -> References {
  References {
    paths: @slips.flat_map(slip => slip.first_recorded else []),
    in_place: @slips.flat_map(slip => slip.in_place else []),
  }
}

pub fn Slip.has_recorded(self, path: Str) -> Bool {
  claim result == records(self, path)

  paths = @first_recorded else return false
  paths.any(recorded => recorded == path)
}

// What follows says what the claims above mean.

pub spec fn records(slip: Slip, path: Str) -> Bool {
  paths = slip.first_recorded else return false
  any recorded in paths { recorded == path }
}

// The name that a reference was written for, if its file has moved, and either the drawing or its
// editor no longer finds it by that path.
pub spec fn name_left_behind(pending: Pending, path: Str, on_disk: OnDisk) -> [Text]? {
  correction = try pending.correct(path, on_disk)
  is_on_disk = on_disk.destination(path, correction.written_before) is some(destination)
    and destination is not :nothing
  has_moved = correction.target != correction.original
    and (on_disk.layout.files.has(correction.target.down) or is_on_disk)
  still_works = correction.path == path
    and reach(path, folder_of(pending.edited_at), on_disk.layout.top) == correction.target
  if has_moved and not still_works { correction.original.down } else { none }
}

// Whether the slips are up to date with the references that were saved at the last of them.
pub spec fn records_just(slips: [Slip], saved: read References?) -> Bool {
  last = slips.last() else return false
  paths = saved?.paths else return last.first_recorded is none
  last.first_recorded is some(recorded)
    and every path in recorded { paths.has(path) }
    and every path in paths {
      any slip in slips { records(slip, path) }
    }
}

// Whether a reference can have been written as late as just before the slip at `index`.
spec fn could_be_from(pending: Pending, path: Str, index: Int) -> Bool {
  0 <= index <= pending.slips.size
    and every earlier in 0..index { not records(pending.slips[earlier], path) }
}

// The place that the path named just before the slip at `index`, or else the file that it's cut off
// from.
spec fn place_meant(pending: Pending, path: Str, index: Int, on_disk: OnDisk) -> Route? {
  if not (0 <= index <= pending.slips.size) { return none }
  if on_disk.destination(path, index) is some(:cut_off(place)) {
    return reenter(place, on_disk.layout.top)
  }

  reach(path, pending.folder_before(index), on_disk.layout.top)
}

// Where the file is now that the path reached then, by the disk if that was asked, or by the
// layout.
spec fn file_meant(pending: Pending, path: Str, index: Int, on_disk: OnDisk) -> Route? {
  if not (0 <= index <= pending.slips.size) { return none }
  later = pending.slips[index..]
  if on_disk.destination(path, index) is some(destination) {
    :file(place) | :cut_off(place) = destination else return none
    return trace_file(reenter(place, on_disk.layout.top), later)
  }

  place = try reach(path, pending.folder_before(index), on_disk.layout.top)
  if place.ups == 0 and was_there(on_disk.layout, place.down, later) {
    trace_file(place, later)
  } else {
    none
  }
}

// Whether the slips before `index` could all read the drawing, and none of them recorded the
// reference.
spec fn is_likely_from(pending: Pending, path: Str, index: Int) -> Bool {
  0 <= index <= pending.slips.size and every earlier in 0..index {
    pending.slips[earlier].first_recorded is not none and not records(pending.slips[earlier], path)
  }
}

// If a reference reached a file at any time that it could be from, it did at `when`. Of the likely
// times, that's the latest at which it did. If it never did, it's the last of those.
pub spec fn is_dated_rightly(pending: Pending, path: Str, on_disk: OnDisk, when: Int) -> Bool {
  is_found = file_meant(pending, path, when, on_disk) is not none
  could_be_from(pending, path, when) and every index in 0..=pending.slips.size {
    if could_be_from(pending, path, index)
        and file_meant(pending, path, index, on_disk) is not none {
      is_found
        and (not is_likely_from(pending, path, index)
          or (index <= when and is_likely_from(pending, path, when)))
    } else if is_likely_from(pending, path, index) {
      (index <= when and is_likely_from(pending, path, when)) or is_found
    } else {
      true
    }
  }
}

// Whenever it could have been written, it reached the same file as at `when`, or none.
pub spec fn is_unambiguous(pending: Pending, path: Str, on_disk: OnDisk, when: Int) -> Bool {
  every index in 0..=pending.slips.size {
    if could_be_from(pending, path, index)
        and file_meant(pending, path, index, on_disk) is some(file) {
      file_meant(pending, path, when, on_disk) == file
    }
  }
}

// Whether the file that the moves take this name to is one that had it before them.
spec fn was_there(layout: Layout, name: [Text], slips: [Slip]) -> Bool {
  is_never_landed_on(name, slips) and any file, arrival in layout.files {
    file == traced(name, slips) and (slips.size == 0 or arrival <= slips[0].number)
  }
}

spec fn is_never_landed_on(name: [Text], slips: [Slip]) -> Bool {
  every index, slip in slips { not is_landed_on(slip.move, traced(name, slips[..index])) }
}

// The name that a file has after each of the slips' moves is made, once and in order.
pub spec fn traced(name: [Text], slips: [Slip]) -> [Text] {
  last = slips.last() else return name
  carried(last.move, traced(name, slips[..slips.size - 1]))
}

// Whether the file system would make each move: none is into itself, and none lands on this file.
pub spec fn are_possible(slips: [Slip], file: [Text]) -> Bool {
  last = slips.last() else return true
  earlier = slips[..slips.size - 1]
  are_possible(earlier, file)
    and not names.is_into_itself(last.move)
    and not is_landed_on(last.move, traced(file, earlier))
}

// However names are chained, swapped and reused, a reference never ends up at a different drawing.
pub proof fn never_reaches_another(meant: [Text], other: [Text], slips: [Slip]) {
  require meant != other and are_possible(slips, meant) and are_possible(slips, other)
  claim traced(meant, slips) != traced(other, slips)

  if slips.last() is some(last) {
    earlier = slips[..slips.size - 1]
    never_reaches_another(meant, other, earlier)

    // They're apart before the last move, and one move keeps them so.
    names.files_stay_apart(last.move, traced(meant, earlier), traced(other, earlier))
  }
}
