// Symbolic links are never rewritten, and a reference through one is corrected only as far as the
// link. So a move mustn't change where such a reference ends up.
import ./names { Move, Name, is_within }
import ./spelling

// Linux gives up on a path after this many links.
const max_hops = 40

// The project's absolute name, its folders, and the path that each link in it holds.
pub data Links { top: Name, folders: Set<Name>, paths: Map<Name, Text> = Map() }

// The absolute name at which a path ends, the number of links on the way, and each absolute name
// that it came to.
pub data Trail { end: Name, hops: Int = 0, passed: List<Name> = [] }

pub fn Links.after(self, move: Move) -> Links {
  Links {
    top: @top,
    folders: Set.of(@folders.map(name => move.carry(name))),
    paths: Map.of_pairs(@paths.map((name, path) => (move.carry(name), path))),
  }
}

// Returns the absolute name that a file has after the move.
pub fn Links.carry(self, absolute: [Text], move: Move) -> Name {
  @top + move.carry(@in_project(absolute) else return copy absolute)
}

// Follows a relative reference a step at a time, as Linux does, through the links that are in the
// project. Returns none if they go round in a loop, or it goes up from a folder that isn't there.
pub fn Links.follow(self, folder: [Text], path: Str) -> Trail? {
  @walk(folder, spelling.steps(path))
}

// Returns the name that a path from the top gives, without following a link in its last part.
pub fn Links.locate(self, path: Str) -> Name? {
  parts = names.name_of(path)
  last = names.last_of(parts)
  if path.starts_with("/") or last is "" | "." | ".." { return none }
  (try @in_project((try @walk([], names.folder_of(parts))).end)) + [copy last]
}

fn Links.walk(self, folder: [Text], parts: [Text]) -> Trail? {
  walk(@top + folder, parts, absolute => {
    name = @in_project(absolute) else return Node.folder
    if @paths.get(name) is some(target) { return :link(target) }
    if name.is_empty() or @folders.has(name) { :folder } else { :other }
  })
}

pub type Node = folder | link(Text) | file | other

// Takes the steps of a path from the absolute name `start`, and asks `node_at` what's at each name.
pub fn walk<E>(take start: Name, parts: [Text], node_at: fn(Name) -> Node fails E) -> Trail? {
  var trail = Trail { end: start }, steps = parts.reversed()
  while steps.pop() is some(step) {
    if step is "" | "." { continue }
    if step == ".." {
      if node_at(trail.end) is not :folder { return none }
      _ = trail.end.pop()
      continue
    }

    trail.end.push(step)
    trail.passed.push(trail.end)
    :link(target) = node_at(trail.end) else continue
    if trail.hops == max_hops { return none }
    trail.hops += 1
    trail.end.truncate(if target.starts_with("/") { 0 } else { trail.end.size - 1 })
    steps.append(names.name_of(target).reversed())
  }

  trail
}

pub fn Links.in_project(self, absolute: [Text]) -> Name? {
  if is_within(absolute, @top) { copy absolute[@top.size..] } else { none }
}
