// The slips that a drawing has been left, and how a name is traced through their moves.
//
// A slip records a move, and not a replacement of one text by another, since the holder may have
// references that aren't saved yet. corrections.stet works out what each of them becomes.
import json { Json }
import ./changes { Change, Layout }
import ./dxf { Fix }
import ./encodings { Encoding }
import ./names { Move, Name, Route, carried, folder_of, is_landed_on }

// Slips are numbered by their moves, so one move's slips all have the same number.
pub data Slip {
  number: Size,
  move: Move,
  // Where the drawing was being edited just before the move, which its references start from.
  edited_at: Name,
  // The references that were saved by then, in order, but for the paths on an earlier slip. It's
  // none if the drawing couldn't be read, and then any may have been there, or may have come later.
  first_recorded: List<Text>?,
  // What the move does to those references that were saved. It's only for people to read.
  fixes: List<Fix> = [],
  // The drawing's name before the move, if that or its folder changed under a plain lock.
  locked_name: Name? = none,
  // The saved references that had been added in place, if there were any. See References.
  in_place: List<Text>? = none,
}

Slip is Json { first_recorded as "first_seen" }

// A drawing and its slips, oldest first. Both names are as they are after the last move.
pub data Pending {
  drawing: Name,
  edited_at: Name,
  slips: List<Slip> = [],
  // Names from slips that have been applied, if a program was then waiting for the drawing's lock.
  // See locked_names.stet, for this and a slip's `locked_name`.
  waiter_names: List<OldName>? = none,
}

pub Pending is Json { waiter_names as "earlier_names" }

// A name that a file has left, and that a pending reference or a program still uses. `since` is the
// number of the move by which it left.
pub data OldName { name: Name, since: Size }

// The references that have been saved for a drawing.
pub data References {
  paths: List<Text>,
  // How their new paths are to be written.
  encoding: Encoding = :utf8,
  // Those that were added to a held drawing's own file. They start from the drawing, which may have
  // left its working copy behind.
  in_place: List<Text> = [],
}

// Returns where the file at `place` is after the slips' moves.
pub fn trace_file(place: Route, slips: [Slip]) -> Route {
  claim result.ups == place.ups
  claim result.down == if place.ups > 0 { place.down } else { traced(place.down, slips) }

  if place.ups > 0 { return place }
  var name = place.down
  for slip in slips { name = slip.move.carry(name) }

  Route { down: name }
}

// Returns this drawing as it is after a move, with a slip for it. `saved` are its references now.
pub fn Pending.with_slip(
  self,
  number: Size,
  change: Change,
  saved: read References?,
  has_plain_lock: Bool,
) -> Pending {
  claim if succeeds {
    result.slips.size == @slips.size + 1
      and result.slips[..@slips.size] == @slips
      and result.slips[@slips.size].number == number
      and result.slips[@slips.size].move == change.move
      and result.slips[@slips.size].edited_at == @edited_at
      and result.drawing == carried(change.move, @drawing)
      and result.edited_at == carried(change.move, @edited_at)
      and result.waiter_names == @waiter_names
  }

  // So a file that's there for each of the moves meets the conditions of `never_reaches_another`.
  claim if succeeds {
    every name: Name {
      if are_possible(@slips, name) and change.before.files.has(traced(name, @slips)) {
        are_possible(result.slips, name) and change.after.files.has(traced(name, result.slips))
      }
    }
  }

  // Every saved reference is now on a slip, and the new slip records no other.
  claim if succeeds { records_just(result.slips, saved) }

  claim if succeeds {
    result.slips[@slips.size].locked_name
      == if has_plain_lock
          and (result.drawing != @drawing
            or names.carried_along(change.move, @drawing) != @drawing) {
              @drawing
            } else {
              none
            }
  }

  move = change.move
  first_recorded = saved.map(
    references => references.paths.filter(path => not @slips.any(slip => slip.has_recorded(path)))
  )
  drawing = move.carry(@drawing)
  is_displaced = drawing != @drawing or move.carry_along(@drawing) != @drawing
  locked_name: Name? = if has_plain_lock and is_displaced { @drawing } else { none }
  var after = Pending {
    drawing,
    edited_at: move.carry(@edited_at),
    slips: @slips + [Slip { number, move, edited_at: @edited_at, first_recorded, locked_name }],
    waiter_names: @waiter_names,
  }

  if saved is some(references) and not references.in_place.is_empty() {
    after.slips[@slips.size].in_place = references.in_place
  }

  after
}

// Returns true if one of today's files had this name just before the slips' moves. It isn't enough
// that the moves take the name to a file, which may have been moved or made there since.
pub fn had_file(layout: Layout, name: [Text], slips: [Slip]) -> Bool {
  claim result == was_there(layout, name, slips)

  var now = copy name
  for index, slip in slips {
    invariant now == traced(name, slips[..index])
    invariant is_never_landed_on(name, slips[..index])

    if slip.move.lands_on(now) { return false }
    now = slip.move.carry(now)
  }

  arrival = layout.files.get(now) else return false
  slips.is_empty() or arrival <= slips[0].number
}

pub fn Pending.folder_before(self, index: Size) -> [Text] {
  if index < @slips.size { folder_of(@slips[index].edited_at) } else { folder_of(@edited_at) }
}

// Returns the same slips as they concern a program that edits the drawing's own file, which has
// moved on while any working copy stayed behind.
pub fn Pending.in_place(self) -> Pending {
  claim result.drawing == @drawing
    and result.edited_at == @drawing
    and result.slips.size == @slips.size
  claim every index, slip in @slips {
    result.slips[index] == Slip { ..slip, edited_at: result.slips[index].edited_at }
  }

  var pending = Pending { ..self, edited_at: @drawing }, name = copy @drawing
  for index in reverse 0..@slips.size {
    name = @slips[index].move.carry_back(name)
    pending.slips[index].edited_at = name
  }

  pending
}

// Returns the references that the slips recorded, for a drawing that can't be read now.
pub fn Pending.recorded_references(self) -> References {
  References {
    paths: @slips.flat_map(slip => slip.first_recorded else []),
    in_place: @slips.flat_map(slip => slip.in_place else []),
  }
}

pub fn Slip.has_recorded(self, path: Str) -> Bool {
  claim result == records(self, path)

  paths = @first_recorded else return false
  paths.any(recorded => recorded == path)
}

// What follows says what the claims above mean.

pub spec fn records(slip: Slip, path: Str) -> Bool {
  paths = slip.first_recorded else return false
  any recorded in paths { recorded == path }
}

// Whether the slips are up to date with the references that were saved at the last of them.
pub spec fn records_just(slips: [Slip], saved: read References?) -> Bool {
  last = slips.last() else return false
  paths = saved?.paths else return last.first_recorded is none
  last.first_recorded is some(recorded)
    and every path in recorded { paths.has(path) }
    and every path in paths {
      any slip in slips { records(slip, path) }
    }
}

// Whether the file that the moves take this name to is one that had it before them.
pub spec fn was_there(layout: Layout, name: [Text], slips: [Slip]) -> Bool {
  is_never_landed_on(name, slips) and any file, arrival in layout.files {
    file == traced(name, slips) and (slips.size == 0 or arrival <= slips[0].number)
  }
}

spec fn is_never_landed_on(name: [Text], slips: [Slip]) -> Bool {
  every index, slip in slips { not is_landed_on(slip.move, traced(name, slips[..index])) }
}

// The name that a file has after each of the slips' moves is made, once and in order.
pub spec fn traced(name: [Text], slips: [Slip]) -> [Text] {
  last = slips.last() else return name
  carried(last.move, traced(name, slips[..slips.size - 1]))
}

// Whether the file system would make each move: none is into itself, and none lands on this file.
pub spec fn are_possible(slips: [Slip], file: [Text]) -> Bool {
  last = slips.last() else return true
  earlier = slips[..slips.size - 1]
  are_possible(earlier, file)
    and not names.is_into_itself(last.move)
    and not is_landed_on(last.move, traced(file, earlier))
}

// However names are chained, swapped and reused, a reference never ends up at a different drawing.
pub proof fn never_reaches_another(meant: [Text], other: [Text], slips: [Slip]) {
  require meant != other and are_possible(slips, meant) and are_possible(slips, other)
  claim traced(meant, slips) != traced(other, slips)

  if slips.last() is some(last) {
    earlier = slips[..slips.size - 1]
    never_reaches_another(meant, other, earlier)

    // They're apart before the last move, and one move keeps them so.
    names.files_stay_apart(last.move, traced(meant, earlier), traced(other, earlier))
  }
}
