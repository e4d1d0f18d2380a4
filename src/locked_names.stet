// The names that a program with a plain lock may save under, which are rule 7 in NOTES.md.
//
// Such a program has no working copy. It saves under the name that it opened, even if the drawing
// has moved since, and would overwrite any file that took that name. So would a program that's
// waiting for a holder's lock. There are two sets of names:
//
// - The *recorded* names are those that the drawing left while such a program was seen. A move puts
//   each on its slip, as `locked_name`. They have placeholders until the slips are applied.
// - The *possible* names add every other name on the drawing's slips, since a program can open a
//   drawing long before it's seen. Those others have no placeholders. A move or a copy is refused
//   any possible name while a program has the lock or waits for it.
//
// Applying the slips forgets both sets, unless a program is waiting. Then a Handover chooses names,
// the journal saves them with the Install, and a fresh entry has them as its `waiter_names`.
import io
import ./changes { Layout }
import ./ledger { Entry, Ledger }
import ./locks
import ./names { Move, Name, path_of }
import ./placeholders
import ./project { Project }
import ./report { Report }
import ./slips { OldName, Pending, Slip }

// Returns the names that the drawing has left under a plain lock, and those that they've become by
// going along with their folders.
pub fn recorded(pending: Pending) -> List<OldName> {
  claim every slip in pending.slips {
    if slip.locked_name is some(name) and name != pending.drawing {
      any kept in result { kept.name == name }
    }
  }

  claim every name: Name {
    if is_under_lock(pending.waiter_names else [], pending.slips, name)
        and name != pending.drawing {
      any kept in result { kept.name == name }
    }
  }

  claim every kept in result {
    is_under_lock(pending.waiter_names else [], pending.slips, kept.name)
  }

  earlier = pending.waiter_names else []
  var left = Map<Name, Size>()
  for kept in earlier { left[kept.name] = kept.since }
  for index, slip in pending.slips {
    invariant every name: Name {
      left.has(name) == is_under_lock(earlier, pending.slips[..index], name)
    }

    if slip.locked_name is some(name) { left[name] = slip.number }
    left = with_names_carried_along(left, slip.move)
  }

  left.map((name, since) => OldName { name, since }).filter(kept => kept.name != pending.drawing)
}

// Each name that's added was given up when the one that it comes from was.
fn with_names_carried_along(left: Map<Name, Size>, move: Move) -> Map<Name, Size> {
  claim every name: Name {
    result.has(name) == any had, _ in left { name == had or name == names.carried_along(move, had) }
  }

  var all = copy left
  for name, since in left {
    along = move.carry_along(name)
    all[along] = max(since, all.get(along) else since)
  }

  all
}

// Returns the name that the drawing itself had before each of its slips, unless it has that again.
fn former(pending: Pending) -> List<OldName> {
  had = pending.in_place().slips.map(slip => OldName { name: slip.edited_at, since: slip.number })
  had.filter(old_name => old_name.name != pending.drawing)
}

pub fn possible(pending: Pending) -> List<Name> {
  (former(pending) + recorded(pending)).map(old_name => old_name.name)
}

// Returns the possible names that can still be kept. One that wasn't recorded may have gone to
// another file by right, before the program was seen. A file at a recorded one has to be warned of.
pub fn for_waiter(pending: Pending, layout: Layout) -> List<OldName> {
  claim every kept in recorded(pending) { result.has(kept) }

  former(pending).filter(old_name => not layout.files.has(old_name.name)) + recorded(pending)
}

// Passes names on to the programs that get the locks once a batch of slips has been applied. It
// asks Linux who's waiting once at most, and only if there's a name to pass on.
pub type Handover { awaited: Set<Int>? = none }

pub fn Handover.new() -> Handover { Handover {} }

// Returns what `for_waiter` gave for a drawing, if a program is waiting for this lock on it.
pub fn Handover.names(edit self, for_waiter: [OldName], lock: io.File) -> List<OldName>? {
  if for_waiter.is_empty() { return none }
  if @awaited is none { @awaited = locks.awaited_inodes() }
  if @awaited is some(inodes) and not inodes.is_empty() and inodes.has(lock.stat().inode) {
    copy for_waiter
  } else {
    none
  }
}

// Returns the entry that keeps a waiting program's names once the drawing's slips have gone.
pub fn entry_for_waiter(drawing: Name, waiter_names: List<OldName>) -> Entry {
  Entry { pending: Pending { drawing, edited_at: drawing, waiter_names } }
}

// Given the ledger that follows a move, returns the names to block while the move is being made.
// A moved drawing's old and new names are among them, since it has neither while a list parks it.
pub fn to_guard(after: Ledger) -> List<Name> {
  after.entries.flat_map(entry => {
    pending = entry.pending
    kept = recorded(pending).map(old_name => old_name.name)
    if pending.slips.last()?.locked_name is some(name) {
      kept + [name, pending.drawing]
    } else {
      kept
    }
  })
}

// A held drawing's names are kept for another program only while that waits. Returns the entries
// whose names are freed, as they were before.
pub fn free(project: Project, edit ledger: Ledger, entries: [Entry]) -> List<Entry> {
  freed = entries.filter(entry => {
    entry.pending.slips.any(slip => slip.locked_name is not none)
      and not locks.has_plain_lock(project, entry.pending.drawing, entry)
      and locks.is_held(project, entry)
  })

  for entry in freed { ledger.forget_locked_names(entry.pending.drawing) }
  freed
}

// No placeholder stops a program that renames it to a backup, and then saves a new file there.
pub fn warn_of_missed_saves(
  project: Project,
  pending: Pending,
  layout: Layout,
  edit report: Report,
) {
  drawing = path_of(pending.drawing)
  for OldName { name, since } in recorded(pending) {
    // An older file may have been given the name once the lock had ended.
    if layout.files.get(name) is some(arrival) and arrival <= since { continue }

    // The save may have come since the layout was seen.
    stat = project.folder.stat(path_of(name)) catch io.Error { reason: :link, .. } { continue }
    if stat?.kind is some(:file) and not placeholders.is_at(project, name) {
      report.warnings.push(
        "{path_of(name)} has appeared at an old name of {drawing}, so it may have work that {drawing} lacks"
      )
    }
  }
}

// Whether the name is from earlier slips, or a slip records it as locked, or it's what such a name
// became with its folder.
spec fn is_under_lock(earlier: [OldName], slips: [Slip], name: Name) -> Bool {
  last = slips.last() else return any kept in earlier { kept.name == name }
  any had: Name {
    (last.locked_name == had or is_under_lock(earlier, slips[..slips.size - 1], had))
      and (name == had or name == names.carried_along(last.move, had))
  }
}
