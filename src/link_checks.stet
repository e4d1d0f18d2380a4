// Finds the references that a move or a copy would break because they go through a symbolic link.
// Each path is corrected and followed before and after, and has to end at the same file.
import ./changes { Change }
import ./corrections { Correction, correct_saved }
import ./destinations { Followed }
import ./disk_view { DiskView, NodeCache }
import ./ledger { Entry }
import ./links { Links, Trail }
import ./names { Move, folder_of }
import ./project { Project }
import ./readings { Reading }
import ./slips { Pending }
import ./spelling

// What's asked where the links are. The survey has only the visible ones in the project. The disk
// also has those that are hidden or outside it, but is slower.
pub type Source = survey | disk

// A move asks the disk only for the drawings that somebody has, or that have slips.
pub fn source_for_move(entry: read Entry?, reading: Reading) -> Source {
  if entry is none and not reading.is_locked { :survey } else { :disk }
}

// Paths as they're saved, each with where it leads before the move or the copy.
pub type Trails = Map<Text, Trail>

// A move, and the surveyed links before and after it.
pub type MoveCheck {
  project: read Project,
  number: Size,
  change: read Change,
  pub readonly links: Links,
  moved_links: Links,
}

pub fn MoveCheck.new(
  project: Project,
  number: Size,
  change: Change,
  take links: Links,
) -> MoveCheck {
  moved_links = links.after(change.move)
  MoveCheck { project, number, change, links, moved_links }
}

pub fn MoveCheck.broken(self, source: Source, pending: Pending, followed: Followed) -> Trails {
  var cache = NodeCache()
  now = DiskView { project: @project, layout: @change.before }
  linked = Side { source, view: now, links: @links, pending }.linked(followed, edit cache)
  if linked.is_empty() { return linked }

  after = Side {
    source,
    view: DiskView { project: @project, layout: @change.after, unmade: @change.move },
    links: @moved_links,
    pending: pending.with_slip(@number, @change, followed.saved, has_plain_lock: false),
  }

  after.astray(linked, followed, @change.move, edit cache)
}

// A copy always asks the survey.
pub fn broken_by_copy(
  view: DiskView,
  links: Links,
  original: Pending,
  duplicate: Pending,
  followed: Followed,
) -> Trails {
  var cache = NodeCache()
  before = Side { source: :survey, view, links, pending: original }
  linked = before.linked(followed, edit cache)
  Side { ..before, pending: duplicate }.astray(linked, followed, none, edit cache)
}

// A drawing and its project, as they are before or as they would be after.
data Side { source: Source, view: DiskView, links: read Links, pending: read Pending }

// Returns the paths that go through a link.
fn Side.linked(self, followed: Followed, edit cache: NodeCache) -> Trails {
  var trails = Trails()
  if @source is :survey and @links.paths.is_empty() { return trails }
  for path in Set.of(followed.saved.paths) {
    correction = correct_saved(@pending, path, followed, @view.layout) else continue
    if @source is :disk and @is_plainly_direct(path, correction) { continue }
    trail = @follow(correction, edit cache) else continue
    if trail.hops > 0 { trails[path] = trail }
  }

  trails
}

// Returns those of the paths that don't end at the same file here, wherever `move` has taken that.
fn Side.astray(
  self,
  before: Trails,
  followed: Followed,
  move: read Move?,
  edit cache: NodeCache,
) -> Trails {
  var trails = Trails()
  for path, trail in before {
    correction =
      correct_saved(@pending, path, followed, @view.layout) else panic("the path is relative")
    end = if move is some(made) { @links.carry(trail.end, made) } else { trail.end }
    if @follow(correction, edit cache)?.end != end { trails[path] = trail }
  }

  trails
}

fn Side.follow(self, correction: Correction, edit cache: NodeCache) -> Trail? {
  (folder, path) = (folder_of(@pending.drawing), try correction.path)
  match @source {
    :survey => @links.follow(folder, path)
    :disk => @view.follow(folder, path, [], edit cache)
  }
}

// The disk needn't be asked about a path that goes straight to an ordinary file in the project.
fn Side.is_plainly_direct(self, path: Str, correction: Correction) -> Bool {
  target = correction.target
  target.ups == 0
    and @view.layout.files.has(target.down)
    and not @links.paths.has(target.down)
    and spelling.detours(path).is_empty()
}
