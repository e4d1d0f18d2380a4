// Symbolic links are never rewritten, and a reference through one is corrected only as far as the
// link. So a move mustn't change where such a reference ends up.
import ./names { Move, Name, Route, folder_of }
import ./slips { reach }

// Linux gives up on a path after this many links.
const max_hops = 40

// The project's absolute name, and the path that each link in it holds.
pub data Links { top: Name, paths: Map<Name, Text> = Map() }

// Returns true if the move would cut the file at `place` off from what it leads to through links.
pub fn Links.would_break(self, place: Route, move: Move) -> Bool {
  if @first_link(place) is none { return false }
  end = @resolve(place) else return false
  after = Links {
    top: @top,
    paths: Map.of_pairs(@paths.map((name, path) => (move.carry(name), path))),
  }

  after.resolve(moved(place, move)) != moved(end, move)
}

fn moved(place: Route, move: Move) -> Route {
  if place.ups > 0 { place } else { Route { down: move.carry(place.down) } }
}

// Follows the links that are in the project. Returns none if they go round in a loop.
fn Links.resolve(self, start: Route) -> Route? {
  var place = start
  for _ in 0..max_hops {
    link = @first_link(place) else return place
    path = @paths.get(link) else panic("it's a link")

    // An absolute path is a relative one that first climbs to the root.
    climb = if path.starts_with("/") { "../".repeat(@top.size + link.size - 1) } else { "" }
    rest = names.path_of(place.down[link.size..])
    place = reach("./{climb}{path.trim_prefix("/")}/{rest}", folder_of(link), @top) else return none
  }

  none
}

fn Links.first_link(self, place: Route) -> Name? {
  if place.ups > 0 { return none }
  for size in 1..=place.down.size {
    if @paths.has(place.down[..size]) { return copy place.down[..size] }
  }

  none
}
