// The harm that a move would do to references, kept names and plain locks. All of it is found, so
// that a list can be told of each line that's at fault. A copy is refused for the same harm.
import ./changes { Change, Layout }
import ./corrections { correct_saved }
import ./destinations { Followed }
import ./kept_names { names_kept_for }
import ./ledger { Ledger }
import ./links { Links, Trail }
import ./locked_names
import ./locks
import ./names { Move, Name, folder_of, is_within, path_of }
import ./project { Project, Refusal }
import ./disk_view { NodeCache, DiskView }
import ./slips { Pending }
import ./spelling

// `causes` are the things whose renaming may be to blame, by their old names, likeliest first.
pub data Objection { message: Text, causes: List<Name> }

pub data Objections { all: List<Objection> }

pub fn fail_if_any(take all: List<Objection>) {
  claim succeeds == (old all).is_empty()

  if not all.is_empty() { fail Objections { all } }
}

// Here and below, `after` is the ledger that follows the move, and `followed` has the references of
// the drawings that could be read, under their new names.
pub fn for_spelling(
  after: Ledger,
  followed: Map<Name, Followed>,
  change: Change,
) -> List<Objection> {
  var found = List<Objection>()
  for entry in after.entries {
    references = followed.get(entry.pending.drawing) else continue
    for path in Set.of(references.saved.paths) {
      correction = correct_saved(entry.pending, path, references, change.after) else continue
      if correction.path is not none { continue }
      drawing = change.move.carry_back(entry.pending.drawing)
      found.push(Objection {
        message: cannot_hold(drawing, path),
        causes: [change.move.carry_back(correction.target.down), drawing],
      })
    }
  }

  found
}

pub fn for_kept_names(
  after: Ledger,
  followed: Map<Name, Followed>,
  change: Change,
) -> List<Objection> {
  kept_names.usurped(after, change, followed).map(((name, user)) => Objection {
    message: is_kept(name, user),
    causes: [change.move.carry_back(name)],
  })
}

// No file may take a name that a program with a plain lock may save under. `parked` says where the
// drawings are, if they've left their old names.
pub fn for_other_programs(
  project: Project,
  after: Ledger,
  change: Change,
  parked: read Move? = none,
) -> List<Objection> {
  var found = List<Objection>()
  move = change.move
  for entry in after.entries {
    name_now = move.carry_back(entry.pending.drawing)
    for name in locked_names.possible(entry.pending) {
      if not change.after.files.has(name) { continue }

      // In a list, a file may keep its name while the program's folder arrives around it.
      is_taken = move.fills(name) or move.fills(folder_of(name))
      if is_taken and locks.has_plain_lock(project, parked?.carry(name_now) else name_now, entry) {
        found.push(Objection {
          message: may_save_over(name_now, name),
          causes: [move.carry_back(name), move.carry_back(folder_of(name))],
        })
      }
    }
  }

  found
}

// A reference that goes through a link has to end at the same file, once it's been corrected.
pub fn for_links(
  links: Links,
  number: Size,
  pending: Pending,
  followed: Followed,
  change: Change,
) -> List<Objection> {
  if links.paths.is_empty() { return [] }
  linked = followed.saved.paths.filter_map(path => {
    trail = try trail_of(links, pending, path, followed, change.before)
    if trail.hops > 0 { (path, trail) } else { none }
  })

  if linked.is_empty() { return [] }
  (moved_links, after) = (
    links.after(change.move),
    pending.with_slip(number, change, followed.saved, has_plain_lock: false),
  )
  var found = List<Objection>()
  for (path, trail) in linked {
    end = links.carry(trail.end, change.move)
    if trail_of(moved_links, after, path, followed, change.after)?.end == end { continue }
    found.push(broken_link(links, pending.drawing, path, trail))
  }

  found
}

// Like `for_links`, but asks the disk, so it also sees links that are hidden or outside the
// project. That's slower, so it's for the drawings that somebody has.
pub fn for_any_links(
  project: Project,
  links: Links,
  number: Size,
  pending: Pending,
  followed: Followed,
  change: Change,
) -> List<Objection> {
  now = DiskView { project, layout: change.before }
  var cache = NodeCache()
  linked = Set.of(followed.saved.paths).keys().filter_map(path => {
    correction = try correct_saved(pending, path, followed, change.before)
    target = correction.target
    is_ordinary =
      target.ups == 0 and change.before.files.has(target.down) and not links.paths.has(target.down)
    if is_ordinary and spelling.detours(path).is_empty() { return none }
    trail = try now.follow(folder_of(pending.drawing), try correction.path, [], edit cache)
    if trail.hops > 0 { (path, trail) } else { none }
  })

  if linked.is_empty() { return [] }
  moved = DiskView { project, layout: change.after, unmade: change.move }
  after = pending.with_slip(number, change, followed.saved, has_plain_lock: false)
  var found = List<Objection>()
  for (path, trail) in linked {
    if correct_saved(after, path, followed, change.after)?.path is some(new_path)
        and moved.follow(folder_of(after.drawing), new_path, [], edit cache)?.end
          == links.carry(trail.end, change.move) {
      continue
    }

    found.push(broken_link(links, pending.drawing, path, trail))
  }

  found
}

fn broken_link(links: Links, drawing: Name, path: Str, trail: Trail) -> Objection {
  passed = trail.passed.filter_map(absolute => links.in_project(absolute))
  Objection { message: breaks_link(drawing, path), causes: passed.reversed() + [drawing] }
}

// A copy is a new drawing, so it can't have a name that's kept, or that a program may save under.
pub fn check_new_name(project: Project, ledger: Ledger, layout: Layout, name: Name) {
  for entry in ledger.entries {
    drawing = entry.pending.drawing
    if names_kept_for(DiskView { project, layout }, entry).any(kept => is_within(kept, name)) {
      fail Refusal { message: is_kept(name, drawing) }
    }

    if locked_names.possible(entry.pending).has(name)
        and locks.has_plain_lock(project, drawing, entry) {
      fail Refusal { message: may_save_over(drawing, name) }
    }
  }
}

// Each of a copy's references needs a path that ends at the same file as the original's.
pub fn check_copied_references(
  links: Links,
  original: Pending,
  duplicate: Pending,
  followed: Followed,
  layout: Layout,
) {
  for path in Set.of(followed.saved.paths) {
    correction = correct_saved(duplicate, path, followed, layout) else continue
    if correction.path is none {
      fail Refusal { message: cannot_hold(original.drawing, path) }
    }

    if links.paths.is_empty() { continue }
    trail = trail_of(links, original, path, followed, layout) else continue
    if trail.hops > 0 and trail_of(links, duplicate, path, followed, layout)?.end != trail.end {
      fail Refusal { message: breaks_link(original.drawing, path) }
    }
  }
}

fn trail_of(
  links: Links,
  pending: Pending,
  path: Str,
  followed: Followed,
  layout: Layout,
) -> Trail? {
  links.follow(
    folder_of(pending.drawing),
    try (try correct_saved(pending, path, followed, layout)).path,
  )
}

fn cannot_hold(drawing: Name, path: Str) -> Text {
  "{path_of(drawing)} refers to {path}, and can't hold its new path"
}

fn is_kept(name: Name, user: Name) -> Text {
  "{path_of(name)} is kept from new drawings while {path_of(user)} still uses it"
}

fn may_save_over(drawing: Name, name: Name) -> Text {
  "the program that has locked {path_of(drawing)} may save over whatever is named {path_of(name)}"
}

fn breaks_link(drawing: Name, path: Str) -> Text {
  "{path_of(drawing)} reaches {path} through a symbolic link, which this would break"
}
