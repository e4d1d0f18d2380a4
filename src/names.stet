// Names in a project, the moves that change them, and the routes between them.

// The folders that lead from the project's top to a file or folder, and then its own name.
pub type Name = List<Text>

pub fn path_of(name: [Text]) -> Text { name.join("/") }

pub fn name_of(path: Str) -> Name { path.split('/').map(part => copy part) }

pub fn folder_of(name: [Text]) -> [Text] {
  claim if name.last() is some(last) { result + [last] == name }

  name[..max(name.size - 1, 0)]
}

pub fn last_of(name: [Text]) -> Str { name.last() else panic("only the top has no name") }

// Returns true if `name` is `outer` itself, or lies below it.
pub fn is_within(name: [Text], outer: [Text]) -> Bool {
  outer.size <= name.size and name[..outer.size] == outer
}

// All that one `mv`, `swap` or `rename` does to the names. A list is on the slips of every drawing
// that it concerns, so they share it.
pub type Move = single(Rename) | list(Frozen<Renames>)

// A single rename is saved just as it was before there were lists.
pub data SavedMove { from: Name, to: Name, is_swap: Bool = false, list: Map<Name, Name>? = none }

pub Move is StandIn {
  fn stand_in(self) -> SavedMove {
    match self {
      :single(Rename { from, to, is_swap }) => SavedMove { from, to, is_swap }
      :list(renames) => SavedMove { from: [], to: [], list: renames.new_names }
    }
  }

  fn from_stand_in(take saved: SavedMove) -> Move? {
    SavedMove { from, to, is_swap, list } = take saved
    Move.of_list(list else return :single(Rename { from, to, is_swap }))
  }
}

// A rename of a file or a folder. In a swap, what was at `to` goes to `from` in the same step.
pub data Rename { from: Name, to: Name, is_swap: Bool = false }

// Renames that are all made at once. What has no line of its own goes along with its folder.
pub type Renames { pub readonly new_names: Map<Name, Name>, old_names: Map<Name, Name> }

// Returns the move that gives each of these old names its new one.
pub fn Move.of_list(take new_names: Map<Name, Name>) -> Move {
  claim result is :list(renames) and identical(renames.new_names, old new_names)

  old_names = Map.of_pairs(new_names.map((old_name, new_name) => (new_name, old_name)))
  :list(Frozen.of(Renames { new_names, old_names }))
}

// Returns the name that a file has after this move.
pub fn Move.carry(self, name: [Text]) -> Name {
  claim result == carried(self, name)

  match self {
    :single(rename) => rename.carry(name)
    :list(renames) => look_up(renames.new_names, name)
  }
}

// Returns the name that a file had before this move.
pub fn Move.carry_back(self, name: [Text]) -> Name {
  match self {
    :single(rename) => Rename { ..rename, from: rename.to, to: rename.from }.carry(name)
    :list(renames) => look_up(renames.old_names, name)
  }
}

fn Rename.carry(self, name: [Text]) -> Name {
  if is_within(name, @from) { return @to + name[@from.size..] }
  if @is_swap and is_within(name, @to) { return @from + name[@to.size..] }
  copy name
}

fn look_up(lines: Map<Name, Name>, name: [Text]) -> Name {
  claim result == listed(lines, name)

  if lines.get(name) is some(other) { return copy other }
  last = name.last() else return []
  look_up(lines, folder_of(name)) + [last]
}

// Returns what a name becomes if it only goes along with its folder.
pub fn Move.carry_along(self, name: [Text]) -> Name {
  claim result == carried_along(self, name)

  last = name.last() else return []
  @carry(folder_of(name)) + [last]
}

// Returns true if whatever has this name after the move was brought there by it.
pub fn Move.fills(self, name: [Text]) -> Bool { @carry_back(name) != name }

// Returns true if the move puts something else where it would leave a file with this name.
pub fn Move.lands_on(self, name: [Text]) -> Bool {
  claim result == is_landed_on(self, name)

  match self {
    :single(rename) => not rename.is_swap and is_within(name, rename.to)
    :list(_) => @carry_back(@carry(name)) != name
  }
}

// Returns the old and new name of each thing that the move names, in order.
pub fn Move.pairs(self) -> List<(Name, Name)> {
  match self {
    :single(Rename { from, to, is_swap }) => if is_swap {
      [(from, to), (to, from)]
    } else {
      [(from, to)]
    }
    :list(renames) => renames.new_names.map((from, to) => (from, to))
  }
}

// Says what the move did, a line at a time.
pub fn Move.lines(self) -> List<Text> {
  if self is :single(Rename { from, to, is_swap: true }) {
    return ["swapped {path_of(from)} and {path_of(to)}"]
  }

  @pairs()
    .filter(((from, to)) => from != to)
    .map(((from, to)) => "moved {path_of(from)} to {path_of(to)}")
}

// A relative path: some steps up, and then some names down. A route from the project's top is a
// *place*, which is outside the project if it has any steps up.
pub data Route { ups: Size = 0, down: Name }

pub fn Route.text(self) -> Text { "../".repeat(@ups) + path_of(@down) }

// Returns the place that this route reaches from `folder`.
pub fn Route.follow(self, folder: [Text]) -> Route {
  claim leads_to(self, folder, result)

  if @ups > folder.size { return Route { ups: @ups - folder.size, down: @down } }
  Route { down: folder[..folder.size - @ups] + @down }
}

// Returns a route from `folder` to the file at `place`, which climbs no further than it has to.
pub fn route_between(folder: [Text], place: Route) -> Route {
  claim leads_to(result, folder, place)

  if place.ups > 0 {
    return Route { ups: folder.size + place.ups, down: place.down }
  }

  var common = 0
  while common < min(folder.size, place.down.size - 1) and folder[common] == place.down[common] {
    common += 1
  }

  Route { ups: folder.size - common, down: copy place.down[common..] }
}

// What follows says what the code above means. It shares nothing with that code.

pub spec fn is_below(name: [Text], outer: [Text]) -> Bool {
  outer.size <= name.size and name[..outer.size] == outer
}

pub spec fn carried(move: Move, name: [Text]) -> [Text] {
  match move {
    :single(rename) => if is_below(name, rename.from) {
      rename.to + name[rename.from.size..]
    } else if rename.is_swap and is_below(name, rename.to) {
      rename.from + name[rename.to.size..]
    } else {
      name
    }
    :list(renames) => listed(renames.new_names, name)
  }
}

// A name's own line decides, or else it goes wherever its folder does.
spec fn listed(lines: Map<Name, Name>, name: [Text]) -> [Text] {
  if lines.keys().find_where(key => key == name) is some(at) { return lines.values()[at] }
  last = name.last() else return name
  listed(lines, name[..name.size - 1]) + [last]
}

// For a list, it's whether the list with its columns exchanged would fail to bring the file back.
pub spec fn is_landed_on(move: Move, name: [Text]) -> Bool {
  match move {
    :single(rename) => not rename.is_swap and is_below(name, rename.to)
    :list(renames) => listed(renames.old_names, listed(renames.new_names, name)) != name
  }
}

// A list's names aren't compared, since its old ones and its new ones are from different times.
pub spec fn is_into_itself(move: Move) -> Bool {
  move is :single(rename) and (is_below(rename.from, rename.to) or is_below(rename.to, rename.from))
}

pub spec fn carried_along(move: Move, name: [Text]) -> [Text] {
  last = name.last() else return name
  carried(move, name[..name.size - 1]) + [last]
}

pub spec fn leads_to(route: Route, folder: [Text], place: Route) -> Bool {
  if route.ups > folder.size {
    place.ups == route.ups - folder.size and place.down == route.down
  } else {
    place.ups == 0 and place.down == folder[..folder.size - route.ups] + route.down
  }
}

// Two files never end up with one name, so a reference that follows one can't reach the other.
pub proof fn files_stay_apart(move: Move, first: [Text], second: [Text]) {
  require not is_into_itself(move)
  require not is_landed_on(move, first) and not is_landed_on(move, second)
  require first != second
  claim carried(move, first) != carried(move, second)
}

// Moving something back, or swapping again, restores every file's name.
pub proof fn moving_back_restores(there: Rename, back: Rename, name: [Text]) {
  require not is_below(there.from, there.to) and not is_below(there.to, there.from)
  require there.is_swap or not is_below(name, there.to)
  require back.from == there.to and back.to == there.from and back.is_swap == there.is_swap
  claim carried(:single(back), carried(:single(there), name)) == name
}
