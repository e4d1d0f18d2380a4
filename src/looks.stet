// What a move sees of the drawings. Reading them all takes a while, and other programs don't wait
// for it, so it takes a last look just before its rename.
import io
import ./ledger { Ledger }
import ./locks
import ./names { Move, Name, path_of }
import ./project { Project }
import ./survey { Unreadable, references_in, survey }

// What's seen of a drawing that has no entry. It has no references if it can't be read.
pub data Look { is_locked: Bool, stat: io.Stat?, references: List<Text>? }

// A drawing has been locked or saved since the move looked at it.
pub data Overtaken {}

// The lock comes first, or its holder could save and exit between the two looks. A drawing that's
// unchanged since an earlier look isn't read again, and one that has changed counts as locked.
pub fn look_at(project: Project, drawing: Name, earlier: read Look?) -> Look {
  claim before io.Folder.stat(_, _) { locks.is_locked returned _ }
  claim before references_in(_, _) { io.Folder.stat returned _ }
  claim if succeeds and not result.is_locked {
    any locks.is_locked(_, name) returned is_locked { name == drawing and not is_locked }
  }

  claim if succeeds and result.references is some(paths) {
    (earlier is some(look) and look.stat == result.stat and look.references == paths)
      or any references_in(_, name) returned read { name == drawing and read == paths }
  }

  is_locked = locks.is_locked(project, drawing)
  stat = project.folder.stat(path_of(drawing))
  if earlier is some(look) and look.stat == stat {
    return Look { ..look, is_locked: is_locked or look.is_locked }
  }

  references: List<Text>? = references_in(project, drawing) catch Unreadable(_) { none }
  Look { is_locked: is_locked or earlier is not none, stat, references }
}

// Fails if a drawing that seemed free has since been locked or saved, or a new one is locked. Those
// that the move renames have most to lose, so they're tried nearest to the rename.
pub fn look_again(project: Project, ledger: Ledger, move: Move, looks: Map<Name, Look>) {
  claim if succeeds {
    last survey returned found
      and every drawing in found.drawings { is_accounted_for(drawing, ledger, looks) }
  }

  entered = Set.of(ledger.entries.map(entry => entry.pending.drawing))
  drawings = survey(project, ledger).drawings.sorted_by(name => move.carry(name) != name)
  for index, drawing in drawings {
    invariant every done in drawings[..index] { is_accounted_for(done, ledger, looks) }

    look = looks.get(drawing)
    if entered.has(drawing) or look?.is_locked == true { continue }
    if locks.is_locked(project, drawing) { fail Overtaken {} }
    if look is some(seen) and project.folder.stat(path_of(drawing)) != seen.stat {
      fail Overtaken {}
    }
  }
}

// Whether the move already takes the drawing to be locked, or it has just been found free.
spec fn is_accounted_for(drawing: Name, ledger: Ledger, looks: Map<Name, Look>) -> Bool {
  (any entry in ledger.entries { entry.pending.drawing == drawing })
    or looks.get(drawing)?.is_locked == true
    or any locks.is_locked(_, name) returned is_locked { name == drawing and not is_locked }
}
