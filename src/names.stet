// Names in a project, the moves that change them, and the routes between them.

// The folders that lead from the project's top to a file or folder, and then its own name.
pub type Name = List<Text>

pub fn path_of(name: [Text]) -> Text { name.join("/") }

pub fn name_of(path: Str) -> Name { path.split('/').map(part => copy part) }

pub fn folder_of(name: [Text]) -> [Text] {
  claim if name.last() is some(last) { result + [last] == name }

  name[..max(name.size - 1, 0)]
}

pub fn last_of(name: [Text]) -> Str { name.last() else panic("only the top has no name") }

// Returns true if `name` is `outer` itself, or lies below it.
pub fn is_within(name: [Text], outer: [Text]) -> Bool {
  outer.size <= name.size and name[..outer.size] == outer
}

// A rename of a file or a folder. In a swap, what was at `to` goes to `from` in the same step.
pub data Move { from: Name, to: Name, is_swap: Bool = false }

// Returns the name that a file has after this move.
pub fn Move.carry(self, name: [Text]) -> Name {
  claim result == carried(self, name)

  if is_within(name, @from) { return @to + name[@from.size..] }
  if @is_swap and is_within(name, @to) { return @from + name[@to.size..] }
  copy name
}

// Returns what a name becomes if it only goes along with its folder.
pub fn Move.carry_along(self, name: [Text]) -> Name {
  claim result == carried_along(self, name)

  last = name.last() else return []
  @carry(folder_of(name)) + [last]
}

// Returns true if whatever has this name after the move was brought there by it.
pub fn Move.fills(self, name: [Text]) -> Bool {
  is_within(name, @to) or (@is_swap and is_within(name, @from))
}

pub fn Move.text(self) -> Text {
  if @is_swap {
    "swapped {path_of(@from)} and {path_of(@to)}"
  } else {
    "moved {path_of(@from)} to {path_of(@to)}"
  }
}

// A relative path: some steps up, and then some names down. A route from the project's top is a
// *place*, which is outside the project if it has any steps up.
pub data Route { ups: Size = 0, down: Name }

pub fn Route.text(self) -> Text { "../".repeat(@ups) + path_of(@down) }

// Returns the place that this route reaches from `folder`.
pub fn Route.follow(self, folder: [Text]) -> Route {
  claim leads_to(self, folder, result)

  if @ups > folder.size { return Route { ups: @ups - folder.size, down: @down } }
  Route { down: folder[..folder.size - @ups] + @down }
}

// Returns a route from `folder` to the file at `place`, which climbs no further than it has to.
pub fn route_between(folder: [Text], place: Route) -> Route {
  claim leads_to(result, folder, place)

  if place.ups > 0 {
    return Route { ups: folder.size + place.ups, down: place.down }
  }

  var common = 0
  while common < min(folder.size, place.down.size - 1) and folder[common] == place.down[common] {
    common += 1
  }

  Route { ups: folder.size - common, down: copy place.down[common..] }
}

// What follows says what the code above means. It shares nothing with that code.

pub spec fn is_below(name: [Text], outer: [Text]) -> Bool {
  outer.size <= name.size and name[..outer.size] == outer
}

pub spec fn carried(move: Move, name: [Text]) -> [Text] {
  if is_below(name, move.from) {
    move.to + name[move.from.size..]
  } else if move.is_swap and is_below(name, move.to) {
    move.from + name[move.to.size..]
  } else {
    name
  }
}

pub spec fn carried_along(move: Move, name: [Text]) -> [Text] {
  last = name.last() else return name
  carried(move, name[..name.size - 1]) + [last]
}

pub spec fn leads_to(route: Route, folder: [Text], place: Route) -> Bool {
  if route.ups > folder.size {
    place.ups == route.ups - folder.size and place.down == route.down
  } else {
    place.ups == 0 and place.down == folder[..folder.size - route.ups] + route.down
  }
}

// Two files never end up with one name, so a reference that follows one can't reach the other.
pub proof fn files_stay_apart(move: Move, first: [Text], second: [Text]) {
  require not is_below(move.from, move.to) and not is_below(move.to, move.from)
  require move.is_swap or not (is_below(first, move.to) or is_below(second, move.to))
  require first != second
  claim carried(move, first) != carried(move, second)
}

// Moving something back, or swapping again, restores every file's name.
pub proof fn moving_back_restores(there: Move, back: Move, name: [Text]) {
  require not is_below(there.from, there.to) and not is_below(there.to, there.from)
  require there.is_swap or not is_below(name, there.to)
  require back.from == there.to and back.to == there.from and back.is_swap == there.is_swap
  claim carried(back, carried(there, name)) == name
}
