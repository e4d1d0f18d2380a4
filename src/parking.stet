// Makes a list's renames on the disk. Each thing is first *parked* under a hidden name in its own
// folder, and once they all are, each is given its new name. So chains and cycles need no order,
// and whether a parking name exists is enough to tell how far that thing has got.
//
// The work goes by depth, with a sync after each. So whatever a power cut keeps, a thing that isn't
// parked has no parked folder above it. Either half can be repeated, or run the other way.
import io
import ./names { Move, Name, folder_of, last_of, path_of }
import ./own_files
import ./placeholders
import ./project { Project, Refusal }

// The names that the things have while they aren't parked.
pub type Side = old_names | new_names

data Item { from: Name, to: Name, parking_name: Text }

// The things that a list has to rename one by one, by their old names.
pub type Parking { items: Map<Name, Item> }

pub fn Parking.of(move: Move) -> Parking {
  var items = Map<Name, Item>()
  for index, (from, to) in move.pairs() {
    if to == move.carry_along(from) { continue }
    items[from] = Item { from, to, parking_name: own_files.parking_name(from, index) }
  }

  Parking { items }
}

// A file that had a parking name already would be taken for the thing itself.
pub fn Parking.check_free(self, project: Project) {
  for _, item in @items {
    path = path_of(folder_of(item.from) + [item.parking_name])
    if project.folder.exists(path) { fail project.folder.error(path, :exists) }
  }
}

// Parks everything that isn't yet. `just_after` is told of each name as it's given up.
pub fn Parking.park(self, project: Project, side: Side, just_after: fn(Name) fails io.Error) {
  claim never uses files except [
    files.read,
    io.Folder.rename_new,
    io.Folder.sync_all,
    drop_second_name,
    just_after,
  ]

  for level in reverse @levels(side) {
    for item in level {
      (name, spot) = (item.name(side), @spot(project, side, item))
      if project.folder.exists(path_of(spot)) {
        _ = drop_second_name(project, keep: spot, other: name)
      } else if side is :old_names or project.folder.exists(path_of(name)) {
        project.folder.rename_new(path_of(name), path_of(spot), durable: false)
        just_after(name)
      }
    }

    sync_folders(
      project,
      level.map(item => @spot(project, side, item)) + level.map(item => item.name(side)),
    )
  }
}

// Names everything that's parked, or refuses if another program has taken a name. `just_after` is
// told of each name as it's given.
pub fn Parking.unpark(self, project: Project, side: Side, just_after: fn(Name) fails io.Error) {
  // Nothing is replaced, and only a placeholder or a file's second name is removed.
  claim never uses files except [
    files.read,
    io.Folder.rename_new,
    io.Folder.sync_all,
    drop_second_name,
    placeholders.lift,
    just_after,
  ]

  for level in @levels(side) {
    var taken = List<Text>()
    for item in level {
      (name, spot) = (item.name(side), @spot(project, side, item))
      if not project.folder.exists(path_of(spot)) {
        // If its folder has been moved by other means, it may still be parked there.
        folder = path_of(folder_of(spot))
        if not project.folder.exists(folder) {
          fail Refusal { message: "the folder {folder} has gone" }
        }

        continue
      }

      if placeholders.is_at(project, name) { placeholders.lift(project, name, durable: false) }
      project.folder.rename_new(
        path_of(spot),
        path_of(name),
        durable: false,
      ) catch io.Error { reason: :exists, .. } {
        if not drop_second_name(project, keep: name, other: spot) { taken.push(path_of(name)) }
        continue
      }

      just_after(name)
    }

    if not taken.is_empty() {
      fail Refusal { message: "something else is in the way at {taken.join(", ")}" }
    }

    sync_folders(
      project,
      level.map(item => item.name(side)) + level.map(item => @spot(project, side, item)),
    )
  }
}

// Returns the move that has been made once everything has left its old name.
pub fn Parking.as_move(self, project: Project) -> Move {
  Move.of_list(Map.of(@items.values(), item => (item.from, @spot(project, :old_names, item))))
}

fn Item.name(self, side: Side) -> Name {
  if side is :old_names { copy @from } else { copy @to }
}

// Returns the items by depth, shallowest first.
fn Parking.levels(self, side: Side) -> List<List<Item>> {
  by_depth = @items.values().group_by(item => item.name(side).size)
  by_depth.keys().sorted().map(depth => by_depth[depth])
}

// Returns where an item is parked, or would be. That's in its old folder, wherever that is now.
fn Parking.spot(self, project: Project, side: Side, item: Item) -> Name {
  @find(project, side, folder_of(item.from)) + [item.parking_name]
}

// Returns where the thing with this old name is now.
fn Parking.find(self, project: Project, side: Side, name: [Text]) -> Name {
  last = name.last() else return []
  item = @items.get(name) else return @find(project, side, folder_of(name)) + [last]
  spot = @spot(project, side, item)
  if project.folder.exists(path_of(spot)) { spot } else { item.name(side) }
}

// On a disk with no journal, a power cut during a move between folders can leave both names.
// Returns false if they aren't names of one file.
fn drop_second_name(project: Project, keep: Name, other: Name) -> Bool {
  kept = project.folder.stat(path_of(keep)) else return false
  if project.folder.stat(path_of(other))?.is_same_file(kept) != true { return false }
  project.folder.sync(path_of(folder_of(keep)))
  project.folder.remove(path_of(other))
  true
}

// A new name's folder isn't there if a list is taken back before it got that far.
fn sync_folders(project: Project, files: [Name]) {
  // Once an open folder has failed to sync it always does, which would stop the list's way back.
  top = project.open_folder([])
  folders = Set.of(files.map(name => path_of(folder_of(name)))).keys()
  top.sync_all(folders.filter(folder => top.stat(folder)?.kind is some(:folder)))
}
