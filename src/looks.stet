// What a move sees of the drawings. Reading them all takes a while, and other programs don't wait
// for it, so it takes a last look just before its rename.
import io
import ./ledger { Entry, Ledger }
import ./locks
import ./names { Move, Name, path_of }
import ./project { Project }
import ./slips { References }
import ./survey { Unreadable, references_in, saved_references, survey }

// What's seen of a drawing. Only a plain lock counts, and it has no references if it can't be read.
pub data Look { is_locked: Bool, stat: io.Stat?, references: References? }

// A drawing has been locked or saved since the move looked at it.
pub data Overtaken {}

// The lock comes first, or its holder could save and exit between the two looks. A drawing that has
// changed since an earlier look counts as locked. One that hasn't isn't read again, unless it has
// an entry, and so may have a working copy.
pub fn look_at(project: Project, drawing: Name, entry: read Entry?, earlier: read Look?) -> Look {
  claim before io.Folder.stat(_, _) { locks.has_plain_lock returned _ }
  claim before references_in(_, _) { io.Folder.stat returned _ }
  claim if succeeds and not result.is_locked { was_found_free(drawing) }
  claim if succeeds and entry is none and result.references is some(saved) {
    (earlier is some(look) and look.stat == result.stat and look.references == saved)
      or any references_in(_, name) returned read { name == drawing and read == saved }
  }

  has_lock = locks.has_plain_lock(project, drawing, entry)
  stat = project.folder.stat(path_of(drawing))
  is_locked = has_lock or (earlier is some(look) and (look.is_locked or look.stat != stat))
  if entry is none and earlier is some(look) and look.stat == stat {
    return Look { ..look, is_locked }
  }

  references: References? = {
    if entry is some(known) {
      saved_references(project, known)
    } else {
      references_in(project, drawing)
    }
  } catch Unreadable(_) {
    none
  }

  Look { is_locked, stat, references }
}

// Fails if a drawing that seemed free has since been locked or saved, or a new one is locked. Those
// that the move renames have most to lose, so they're tried nearest to the rename.
pub fn look_again(project: Project, ledger: Ledger, move: Move, looks: Map<Name, Look>) {
  claim if succeeds {
    last survey returned found and every drawing in found.drawings {
      looks.get(drawing)?.is_locked == true or was_found_free(drawing)
    }
  }

  entries = ledger.entries_by_drawing()
  drawings = survey(project, ledger).drawings.sorted_by(name => move.carry(name) != name)
  for index, drawing in drawings {
    invariant every done in drawings[..index] {
      looks.get(done)?.is_locked == true or was_found_free(done)
    }

    check_unchanged(project, drawing, entries.get(drawing), looks.get(drawing))
  }
}

// A list takes more than an instant, so it looks once more when nobody can open what it renames.
pub fn look_at_parked(
  project: Project,
  ledger: Ledger,
  drawings: [Name],
  parked: Move,
  looks: Map<Name, Look>,
) {
  entries = ledger.entries_by_drawing()
  for drawing in drawings {
    check_unchanged(project, parked.carry(drawing), entries.get(drawing), looks.get(drawing))
  }
}

fn check_unchanged(project: Project, drawing: Name, entry: read Entry?, look: read Look?) {
  claim if succeeds { look?.is_locked == true or was_found_free(drawing) }

  if look?.is_locked == true { return }
  if locks.has_plain_lock(project, drawing, entry) { fail Overtaken {} }
  if look is some(seen) and project.folder.stat(path_of(drawing)) != seen.stat { fail Overtaken {} }
}

spec fn was_found_free(drawing: Name) -> Bool {
  any locks.has_plain_lock(_, name, _) returned has_lock { name == drawing and not has_lock }
}
