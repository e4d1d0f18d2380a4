// What a move has read in the drawings. Reading them all takes a while, and other programs don't
// wait for it, so it checks its readings just before its rename.
import io
import ./ledger { Entry, Ledger }
import ./locks
import ./names { Move, Name, path_of }
import ./project { Project }
import ./references { Unreadable, saved_references, references_in }
import ./slips { References }
import ./survey { survey }

// What was saved in a drawing, or none if it couldn't be read. `is_locked` and `stat` say whether
// that can be relied on. Only a plain lock counts.
pub data Reading { is_locked: Bool, stat: io.Stat?, saved: References? }

// A drawing has been locked or saved since the move read it.
pub data Overtaken {}

// The lock comes first, or its holder could save and exit between the two steps. A drawing that has
// changed since an earlier reading counts as locked. One that hasn't isn't read again, unless it
// has an entry, and so may have a working copy.
pub fn take_reading(
  project: Project,
  drawing: Name,
  entry: read Entry?,
  earlier: read Reading?,
) -> Reading {
  claim before io.Folder.stat(_, _) { locks.has_plain_lock returned _ }
  claim before references_in(_, _) { io.Folder.stat returned _ }
  claim if succeeds and not result.is_locked { was_found_free(drawing) }
  claim if succeeds and entry is none and result.saved is some(saved) {
    (earlier is some(reading) and reading.stat == result.stat and reading.saved == saved)
      or any references_in(_, name) returned read { name == drawing and read == saved }
  }

  has_lock = locks.has_plain_lock(project, drawing, entry)
  stat = project.folder.stat(path_of(drawing))
  is_locked = has_lock or (earlier is some(reading) and (reading.is_locked or reading.stat != stat))
  if entry is none and earlier is some(reading) and reading.stat == stat {
    return Reading { ..reading, is_locked }
  }

  saved: References? = {
    if entry is some(known) {
      saved_references(project, known)
    } else {
      references_in(project, drawing)
    }
  } catch Unreadable(_) {
    none
  }

  Reading { is_locked, stat, saved }
}

// Fails if a drawing that seemed free has since been locked or saved, or a new one is locked. Those
// that the move renames have most to lose, so they're tried nearest to the rename.
pub fn check_readings(project: Project, ledger: Ledger, move: Move, readings: Map<Name, Reading>) {
  claim if succeeds {
    last survey returned found and every drawing in found.drawings {
      readings.get(drawing)?.is_locked == true or was_found_free(drawing)
    }
  }

  entries = ledger.entries_by_drawing()
  drawings = survey(project, ledger).drawings.sorted_by(name => move.carry(name) != name)
  for index, drawing in drawings {
    invariant every done in drawings[..index] {
      readings.get(done)?.is_locked == true or was_found_free(done)
    }

    check_unchanged(project, drawing, entries.get(drawing), readings.get(drawing))
  }
}

// A list takes more than an instant, so it checks once more when nobody can open what it renames.
pub fn check_parked(
  project: Project,
  ledger: Ledger,
  drawings: [Name],
  parked: Move,
  readings: Map<Name, Reading>,
) {
  entries = ledger.entries_by_drawing()
  for drawing in drawings {
    check_unchanged(project, parked.carry(drawing), entries.get(drawing), readings.get(drawing))
  }
}

fn check_unchanged(project: Project, drawing: Name, entry: read Entry?, reading: read Reading?) {
  claim if succeeds { reading?.is_locked == true or was_found_free(drawing) }

  if reading?.is_locked == true { return }
  if locks.has_plain_lock(project, drawing, entry) { fail Overtaken {} }
  if reading is some(earlier) and project.folder.stat(path_of(drawing)) != earlier.stat {
    fail Overtaken {}
  }
}

spec fn was_found_free(drawing: Name) -> Bool {
  any locks.has_plain_lock(_, name, _) returned has_lock { name == drawing and not has_lock }
}
