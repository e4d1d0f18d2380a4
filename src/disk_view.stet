// Asks the disk where a reference led, if the survey can't tell: through a link, or to a file
// that's hidden or outside the project. The disk only shows today, so each name on the way is first
// carried through the moves that have come since.
import file_details
import io
import system
import ./changes { Layout }
import ./corrections { path_to }
import ./destinations { Followed, Destination, Destinations }
import ./links { Node, Trail }
import ./names { Move, Name, Route, folder_of, is_within, path_of }
import ./places { reach }
import ./project { Project }
import ./slips { Pending, References, Slip, had_file, trace_file }
import ./spelling
import ./survey { is_hidden }

// Asks the disk about a project. In a preview, it answers as it would after the move `unmade`.
pub data DiskView { project: read Project, layout: read Layout, unmade: read Move? = none }

// What the disk has shown so far, by absolute name.
pub type NodeCache = Map<Name, Node>

// Finds the destinations that are needed to correct the references and keep their names.
pub fn DiskView.follow_saved(self, pending: Pending, take saved: References) -> Followed {
  // Most drawings have no slips, and then no move has come after any of their references.
  if pending.slips.is_empty() { return Followed { saved, destinations: Map() } }

  var destinations =
    @destinations(pending, saved.paths.filter(path => not saved.in_place.has(path)))
  if not saved.in_place.is_empty() {
    for key, destination in @destinations(pending.in_place(), saved.in_place) {
      destinations[key] = destination
    }
  }

  Followed { saved, destinations }
}

// Follows each path at each time that it may have been written. `rewritten` may be from any time.
pub fn DiskView.destinations(
  self,
  pending: Pending,
  paths: [Text],
  rewritten: Set<Text> = Set(),
) -> Destinations {
  var first_recorded = Map<Text, Size>(), found = Destinations(), cache = NodeCache()
  for index, slip in reverse pending.slips {
    for path in slip.first_recorded else [] { first_recorded[path] = index }
  }

  for path in Set.of(paths) {
    latest = first_recorded.get(path) else pending.slips.size
    place = reach(path, pending.folder_before(0), @layout.top) else continue

    // Most were there before any move, so the disk only has to say whether a name is worth keeping.
    if latest == 0 and not rewritten.has(path) {
      target = trace_file(place, pending.slips)
      if target == place or @layout.files.has(target.down) { continue }
    }

    for index in 0..=if rewritten.has(path) { pending.slips.size } else { latest } {
      destination =
        @destination(pending, path, index, was_added: latest > 0, edit cache) else continue
      found[(copy path, index)] = destination
    }
  }

  found
}

// Returns none if the layout can tell.
fn DiskView.destination(
  self,
  pending: Pending,
  path: Str,
  index: Size,
  was_added: Bool,
  edit cache: NodeCache,
) -> Destination? {
  require index <= pending.slips.size

  later = pending.slips[index..]
  trail = @follow(pending.folder_before(index), path, later, edit cache) else return :nothing
  place = @place_of(trail.end)
  is_surveyed = place.ups == 0 and not place.down.any(part => is_hidden(part))
  if is_surveyed and trail.hops == 0 { return none }
  is_file = if is_surveyed {
    had_file(@layout, place.down, later)
  } else {
    @node_at(trail.end, later, edit cache) is :file
  }

  if not is_file { return :nothing }

  // A move is refused if it would cut off a reference that has been saved.
  if trail.hops == 0 or not was_added { return :file(place) }
  named = reach(path, pending.folder_before(index), @layout.top) else panic("the path is relative")
  new_path = path_to(pending, trace_file(named, later), path, index, @layout.top, :utf8)
    else return :file(place)
  now = @follow(folder_of(pending.drawing), new_path, [], edit cache)
    .map(new_trail => @place_of(new_trail.end))
  if now == trace_file(place, later) { :file(place) } else { :cut_off(place) }
}

// Follows a path as Linux would have just before the moves of `later`.
pub fn DiskView.follow(
  self,
  folder: [Text],
  path: Str,
  later: [Slip],
  edit cache: NodeCache,
) -> Trail? {
  links.walk(
    @layout.top + folder,
    spelling.steps(path),
    absolute => @node_at(absolute, later, edit cache),
  )
}

fn DiskView.node_at(self, absolute: Name, later: [Slip], edit cache: NodeCache) -> Node {
  today = @name_today(absolute, later) else return :other
  if cache.get(today) is some(node) { return copy node }
  node = @ask_disk(today) catch e {
    match e.reason {
      :denied => Node.file  // A folder that this user can't look into may well have it.
      :invalid | :link | :missing | :not_folder => :other
      else => fail e
    }
  }

  cache[today] = node
  node
}

fn DiskView.ask_disk(self, absolute: Name) -> Node {
  place = @place_of(absolute)
  if place.ups > 0 {
    return node_in(io.Folder.open_to_read("/"), path_of(absolute))
  }

  node_in(@project.folder, path_of(place.down))
}

fn node_in(folder: io.Folder, path: Str) -> Node {
  match folder.stat(path)?.kind {
    some(:file) => :file
    some(:folder) => :folder
    some(:link) => :link(system.decode_file_name(file_details.link_target_in(folder, path)))
    else => :other
  }
}

// Returns where to look on the disk for what had this name before the moves of `later`, or none if
// nothing that's there can have had it.
fn DiskView.name_today(self, absolute: Name, later: [Slip]) -> Name? {
  place = @place_of(absolute)
  if place.ups > 0 { return absolute }
  var name = place.down
  for slip in later {
    if slip.move.lands_on(name) { return none }
    name = slip.move.carry(name)
  }

  if later.first() is some(next)
      and @layout.files.get(name) is some(arrival)
      and arrival > next.number {
    return none
  }

  move = @unmade else return @layout.top + name
  old_name = move.carry_back(name)
  if move.carry(old_name) == name { @layout.top + old_name } else { none }
}

fn DiskView.place_of(self, absolute: [Text]) -> Route {
  top = @layout.top
  var common = top.size
  while not is_within(absolute, top[..common]) { common -= 1 }
  Route { ups: top.size - common, down: copy absolute[common..] }
}
