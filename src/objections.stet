// The harm that a move would do to references, kept names and plain locks. All of it is found, so
// that a list can be told of each line that's at fault. A copy is refused for the same harm.
import ./changes { Change, Layout }
import ./corrections { correct_saved }
import ./destinations { Followed }
import ./kept_names { names_kept_for }
import ./ledger { Ledger }
import ./link_checks { MoveCheck, Source, broken_by_copy }
import ./links { Links }
import ./locked_names
import ./locks
import ./names { Move, Name, folder_of, is_within, path_of }
import ./project { Project, Refusal }
import ./disk_view { DiskView }
import ./slips { Pending }

// `causes` are the things whose renaming may be to blame, by their old names, likeliest first.
pub data Objection { message: Text, causes: List<Name> }

pub data Objections { all: List<Objection> }

pub fn fail_if_any(take all: List<Objection>) {
  claim succeeds == (old all).is_empty()

  if not all.is_empty() { fail Objections { all } }
}

// Here and below, `after` is the ledger that follows the move, and `followed` has the references of
// the drawings that could be read, under their new names.
pub fn for_spelling(
  after: Ledger,
  followed: Map<Name, Followed>,
  change: Change,
) -> List<Objection> {
  var found = List<Objection>()
  for entry in after.entries {
    references = followed.get(entry.pending.drawing) else continue
    for path in Set.of(references.saved.paths) {
      correction = correct_saved(entry.pending, path, references, change.after) else continue
      if correction.path is not none { continue }
      drawing = change.move.carry_back(entry.pending.drawing)
      found.push(Objection {
        message: cannot_hold(drawing, path),
        causes: [change.move.carry_back(correction.target.down), drawing],
      })
    }
  }

  found
}

pub fn for_kept_names(
  after: Ledger,
  followed: Map<Name, Followed>,
  change: Change,
) -> List<Objection> {
  kept_names.usurped(after, change, followed).map(((name, user)) => Objection {
    message: is_kept(name, user),
    causes: [change.move.carry_back(name)],
  })
}

// No file may take a name that a program with a plain lock may save under. `parked` says where the
// drawings are, if they've left their old names.
pub fn for_other_programs(
  project: Project,
  after: Ledger,
  change: Change,
  parked: read Move? = none,
) -> List<Objection> {
  var found = List<Objection>()
  move = change.move
  for entry in after.entries {
    name_now = move.carry_back(entry.pending.drawing)
    for name in locked_names.possible(entry.pending) {
      if not change.after.files.has(name) { continue }

      // In a list, a file may keep its name while the program's folder arrives around it.
      is_taken = move.fills(name) or move.fills(folder_of(name))
      if is_taken and locks.has_plain_lock(project, parked?.carry(name_now) else name_now, entry) {
        found.push(Objection {
          message: may_save_over(name_now, name),
          causes: [move.carry_back(name), move.carry_back(folder_of(name))],
        })
      }
    }
  }

  found
}

// A reference that goes through a link has to end at the same file, once it's been corrected.
pub fn for_links(
  check: MoveCheck,
  source: Source,
  pending: Pending,
  followed: Followed,
) -> List<Objection> {
  check.broken(source, pending, followed).map((path, trail) => {
    passed = trail.passed.filter_map(absolute => check.links.in_project(absolute))
    Objection {
      message: breaks_link(pending.drawing, path),
      causes: passed.reversed() + [pending.drawing],
    }
  })
}

// A copy is a new drawing, so it can't have a name that's kept, or that a program may save under.
pub fn check_new_name(project: Project, ledger: Ledger, layout: Layout, name: Name) {
  for entry in ledger.entries {
    drawing = entry.pending.drawing
    if names_kept_for(DiskView { project, layout }, entry).any(kept => is_within(kept, name)) {
      fail Refusal { message: is_kept(name, drawing) }
    }

    if locked_names.possible(entry.pending).has(name)
        and locks.has_plain_lock(project, drawing, entry) {
      fail Refusal { message: may_save_over(drawing, name) }
    }
  }
}

// Each of a copy's references needs a path that ends at the same file as the original's.
pub fn check_copied_references(
  view: DiskView,
  links: Links,
  original: Pending,
  duplicate: Pending,
  followed: Followed,
) {
  broken = broken_by_copy(view, links, original, duplicate, followed)
  for path in Set.of(followed.saved.paths) {
    correction = correct_saved(duplicate, path, followed, view.layout) else continue
    if correction.path is none {
      fail Refusal { message: cannot_hold(original.drawing, path) }
    }

    if broken.has(path) {
      fail Refusal { message: breaks_link(original.drawing, path) }
    }
  }
}

fn cannot_hold(drawing: Name, path: Str) -> Text {
  "{path_of(drawing)} refers to {path}, and can't hold its new path"
}

fn is_kept(name: Name, user: Name) -> Text {
  "{path_of(name)} is kept from new drawings while {path_of(user)} still uses it"
}

fn may_save_over(drawing: Name, name: Name) -> Text {
  "the program that has locked {path_of(drawing)} may save over whatever is named {path_of(name)}"
}

fn breaks_link(drawing: Name, path: Str) -> Text {
  "{path_of(drawing)} reaches {path} through a symbolic link, which this would break"
}
