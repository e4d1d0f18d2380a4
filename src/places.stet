// The place that a reference's path names, and whether one move disturbs that. Links aren't
// followed here.
import ./changes { Change }
import ./names { Name, Route, carried, folder_of, is_below }
import ./spelling

// Returns the place that a path reaches from a folder, or none if the path isn't relative.
pub fn reach(path: Str, folder: [Text], top: [Text]) -> Route? {
  reenter((try spelling.parse(path)).follow(folder), top)
}

// A path may climb out of the project, and come back in by the project's own name.
pub fn reenter(place: Route, top: [Text]) -> Route {
  claim if place.ups > top.size {
    result == place
  } else {
    result.ups <= top.size
      and from_the_root(result, top) == from_the_root(place, top)
      and (result.ups == 0) == is_below(from_the_root(place, top), top)
  }

  if place.ups > top.size or not names.is_within(place.down, top[top.size - place.ups..]) {
    return place
  }

  Route { down: copy place.down[place.ups..] }
}

// Returns true if the move may leave a reference in a free drawing pointing at the wrong place.
pub fn is_disturbed(drawing: Name, path: Str, change: Change) -> Bool {
  claim result == not is_unharmed(drawing, path, change)

  is_misled(drawing, path, change)
    or spelling.detours(path).any(detour => is_misled(drawing, detour, change))
}

fn is_misled(drawing: Name, path: Str, change: Change) -> Bool {
  claim result == not still_reaches(drawing, path, change)

  (move, top) = (change.move, change.before.top)
  place = reach(path, folder_of(drawing), top) else return false
  target = if place.ups > 0 { place } else { Route { down: move.carry(place.down) } }
  reach(path, folder_of(move.carry(drawing)), top) != target
}

// What follows says what the claims above mean.

spec fn from_the_root(place: Route, top: [Text]) -> [Text] {
  top[..max(top.size - place.ups, 0)] + place.down
}

// Whether the path still reaches the same file, and by way of the same folders if it has detours.
pub spec fn is_unharmed(drawing: Name, path: Str, change: Change) -> Bool {
  still_reaches(drawing, path, change)
    and every detour in spelling.detours(path) { still_reaches(drawing, detour, change) }
}

// Whether the same path, from wherever the drawing goes, reaches the same thing. One that isn't
// relative counts.
spec fn still_reaches(drawing: Name, path: Str, change: Change) -> Bool {
  place = reach(path, folder_of(drawing), change.before.top) else return true
  reach(path, folder_of(change.move.carry(drawing)), change.before.top) is some(now)
    and now.ups == place.ups
    and now.down == if place.ups > 0 { place.down } else { carried(change.move, place.down) }
}
