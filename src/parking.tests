import random
import system { FakeDisk }
import unix { FakeProcess }
import ./names { name_of }

with Fs, Disk, FileInfo, FileControl = FakeDisk.new(), Process = FakeProcess.new()

// Each of the folders holds a file that shows its first name, and so do the plain files.
const folders: List<Text> = ["a", "a/b", "a/b/c", "d"]
const plain_files: List<Text> = ["x", "a/x", "a/b/y"]

// Returns a list that puts every folder and file somewhere at random, even inside what it held.
fn shuffled(seed: u64) -> Move {
  var rng = random.new(seed), order = copy folders, homes: List<Name> = [[]]
  var new_names = Map<Name, Name>()
  rng.shuffle(edit order)
  for path in order + plain_files {
    choices = homes.flat_map(home => ["a", "b", "c", "x", "y"].map(last => home + [copy last]))
    free = choices.filter(name => not new_names.values().has(name))
    new_name = free[rng.below(free.size)]
    new_names[name_of(path)] = new_name
    if folders.has(path) { homes.push(new_name) }
  }

  Move.of_list(new_names)
}

fn new_project() -> Project {
  io.make_folders("top")
  project.create("top")
  opened = project.open("top")
  for path in folders { opened.folder.make_folders(path) }
  for path in all_files() { opened.folder.save(path, path) }
  opened
}

fn all_files() -> List<Text> { folders.map(folder => "{folder}/label") + plain_files }

fn expect_files_as_after(opened: Project, move: Move) {
  entries = opened.folder.walk(enter: below => below != ".slips")
  found = entries.filter(entry => entry.stat.kind is :file).map(entry => entry.name)
  expect Map.of(found, path => (path, opened.folder.read_text(path)))
    == Map.of(all_files(), path => (path_of(move.carry(name_of(path))), path))
}

test "any list can be made and taken back, and each half repeated" (seed: u64) {
  (opened, move) = (new_project(), shuffled(seed))
  parking = Parking.of(move)
  for (from, to) in [(Side.old_names, Side.new_names), (:new_names, :old_names)] {
    for _ in 0..2 {
      parking.park(opened, from, _ => {})
    }

    for _ in 0..2 {
      parking.unpark(opened, to, _ => {})
    }

    expect_files_as_after(opened, if to is :new_names { move } else { Move.of_list(Map()) })
  }
}

test "a list that stops at any rename can be finished or taken back" (
  seed: u64,
  stop: u8,
  goes_on: Bool,
) {
  (opened, move) = (new_project(), shuffled(seed))
  parking = Parking.of(move)
  parking.park(opened, :old_names, _ => {})
  var left = Int(stop) % 7
  parking.unpark(opened, :new_names, name => {
    left -= 1
    if left < 0 { fail opened.folder.error(path_of(name), :other) }
  }) catch io.Error { reason: :other, .. } {}

  if not goes_on {
    parking.park(opened, :new_names, _ => {})
  }

  parking.unpark(opened, if goes_on { :new_names } else { :old_names }, _ => {})
  expect_files_as_after(opened, if goes_on { move } else { Move.of_list(Map()) })
}

test "nothing is put in a folder that has taken a new name" {
  opened = new_project()
  move = Move.of_list(Map.of_pairs([(name_of("d"), name_of("e")), (name_of("x"), name_of("e/x"))]))
  parking = Parking.of(move)
  parking.park(opened, :old_names, _ => {})
  opened.folder.make_folders("e")
  expect parking.unpark(opened, :new_names, _ => {}) fails Refusal {
    message: "something else is in the way at e",
  }

  expect opened.folder.list_names("e").is_empty()
  opened.folder.remove("e")
  parking.unpark(opened, :new_names, _ => {})
  expect_files_as_after(opened, move)
}
