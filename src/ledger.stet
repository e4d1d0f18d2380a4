// The record of which drawings have slips to apply.
import json { Json }
import ./changes { Change }
import ./corrections { fixes_until }
import ./destinations { Followed }
import ./names { Move, Name, carried, last_of }
import ./own_files
import ./slips { Pending, Slip }

// A run of `slips edit`. `digest` is that of the drawing's contents when it began.
pub data Hold { number: Size, holder: Text, pid: Int, digest: Text }

// A drawing that's owed a slip for every move, until it can be corrected. It has no hold if it's
// locked by some other program, or can't be read, or is about to be corrected.
pub data Entry { pending: Pending, hold: Hold? = none }

pub type Ledger {
  pub readonly last_slip: Size = 0,
  pub readonly last_hold: Size = 0,
  pub readonly entries: List<Entry> = [],
  // For each file in the project, the number of the first move that saw it. It tells a new drawing
  // from an old one, so it's only kept while there are slips or kept names.
  arrivals: Map<Name, Size> = Map(),
  // The number of a list whose names have changed, until the free drawings have been corrected.
  pub readonly unfinished_list: Size? = none,
  // The names of stray working copies whose numbers no hold was given, so they're from elsewhere.
  pub readonly passed_over: List<Text>? = none,
}
  // A drawing's slips run up to the latest move, with none missing and none repeated.
  claim every entry in @entries {
    every index, slip in entry.pending.slips {
      @last_slip - slip.number == entry.pending.slips.size - 1 - index
    }
  }

pub Ledger is Json

pub fn Ledger.new() -> Ledger { Ledger {} }

pub fn Ledger.entry_for(self, drawing: [Text]) -> read Entry? {
  @entries.first_where(entry => entry.pending.drawing == drawing)
}

// For looking up every drawing in turn.
pub fn Ledger.entries_by_drawing(self) -> Map<Name, Entry> {
  Map.of(@entries, entry => (entry.pending.drawing, entry))
}

pub fn Ledger.arrival_of(self, file: [Text]) -> Size { @arrivals.get(file) else (@last_slip + 1) }

// Arrivals go by name, so a new file would pass for an older one that was removed by other means.
// Returns true if there was one.
pub fn Ledger.forget_arrival(edit self, file: [Text]) -> Bool {
  claim not @arrivals.has(file)

  @arrivals.swap_remove(file) is not none
}

// From now on, this drawing gets a slip for every move. It mustn't have an entry already.
pub fn Ledger.enter(edit self, drawing: Name) {
  @entries.push(Entry { pending: Pending { drawing, edited_at: drawing } })
}

// Like `enter`, for a drawing that's to be edited in a working copy. Returns its entry.
pub fn Ledger.hold(edit self, drawing: Name, hold: Hold) -> Entry {
  require hold.number > @last_hold

  for number in @last_hold + 1..hold.number {
    @passed_over = (@passed_over else []) + [copy last_of(own_files.working_copy(drawing, number))]
  }

  @last_hold = hold.number
  entry = Entry {
    pending: Pending { drawing, edited_at: own_files.working_copy(drawing, @last_hold) },
    hold,
  }

  @entries.push(entry)
  entry
}

// Forgets the drawings whose slips have been applied, and no others. `afresh` are new entries for
// those that a program is waiting for.
pub fn Ledger.strike(edit self, drawings: Set<Name>, afresh: [Entry] = []) {
  require afresh.all(entry => entry.pending.slips.is_empty())
  claim @entries == (old @entries).filter(entry => not drawings.has(entry.pending.drawing)) + afresh

  @entries.retain(entry => not drawings.has(entry.pending.drawing))
  @entries.extend(afresh)
  if @entries.all(entry => entry.pending.slips.is_empty() and entry.pending.waiter_names is none) {
    @arrivals = Map()
  }
}

// Frees the names that were kept for a program that has stopped waiting for a held drawing.
pub fn Ledger.forget_locked_names(edit self, drawing: Name) {
  for edit entry in @entries {
    if entry.pending.drawing != drawing { continue }
    for edit slip in entry.pending.slips { slip.locked_name = none }
  }
}

// Returns the ledger as it is after a move. `followed` has the references of the drawings that
// could be read, and `locked` the drawings that are under a plain lock.
pub fn Ledger.after(
  self,
  change: Change,
  followed: Map<Name, Followed>,
  locked: Set<Name>,
) -> Ledger {
  // Every entry is kept, and gets one slip for this move.
  claim if succeeds {
    result.last_slip == @last_slip + 1
      and result.entries.size == @entries.size
      and every index, entry in @entries { is_served(entry, result.entries[index], change) }
  }

  // That slip records which of the drawing's references were saved by then.
  claim if succeeds {
    every index, entry in @entries {
      slips.records_just(
        result.entries[index].pending.slips,
        followed.get(entry.pending.drawing)?.saved,
      )
    }
  }

  // It also records the name that a drawing leaves under a plain lock.
  claim if succeeds {
    every index, entry in @entries {
      drawing = entry.pending.drawing
      if locked.has(drawing) and carried(change.move, drawing) != drawing {
        result.entries[index].pending.slips.last()?.locked_name == drawing
      }
    }
  }

  number: Size = @last_slip + 1
  var entries = List<Entry>()
  for entry in @entries {
    drawing = entry.pending.drawing
    references = followed.get(drawing)
    var pending = entry.pending.with_slip(number, change, references?.saved, locked.has(drawing))
    if references is some(known) {
      fixes = fixes_until(entry.pending, pending, change, known)
      pending.slips[entry.pending.slips.size].fixes = fixes
    }

    entries.push(Entry { ..entry, pending })
  }

  unfinished_list: Size? = if change.move is :list(_) { number } else { none }
  Ledger { ..self, last_slip: number, entries, arrivals: change.after.files, unfinished_list }
}

pub fn Ledger.finish_list(edit self) { @unfinished_list = none }

// Readies the ledger to be saved. A long list may be on thousands of slips, so it's left only on
// the first of those with its number.
pub fn Ledger.pack(edit self) {
  var seen = Set<Size>()
  for edit entry in @entries {
    for edit slip in entry.pending.slips {
      if slip.move is not :list(_) { continue }
      if seen.has(slip.number) { slip.move = Move.of_list(Map()) }
      seen.add(slip.number)
    }
  }
}

// Undoes `pack`.
pub fn Ledger.unpack(edit self) {
  var lists = Map<Size, Move>()
  for edit entry in @entries {
    for edit slip in entry.pending.slips {
      if slip.move is :list(_) { slip.move = lists.get_or_insert(slip.number, slip.move) }
    }
  }
}

spec fn is_served(before: Entry, after: Entry, change: Change) -> Bool {
  count = before.pending.slips.size
  after.hold == before.hold
    and after.pending.slips.size == count + 1
    and after.pending.slips[..count] == before.pending.slips
    and after.pending.slips[count].move == change.move
    and after.pending.drawing == carried(change.move, before.pending.drawing)
}
