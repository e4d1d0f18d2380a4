import ./destinations { Destinations }
import ./names { Move, Rename, name_of, path_of }
import ./slips { Slip }

// The drawing plans/h.dxf with a slip for each move, written as "a > b" or "a <> b". `seen` are the
// references that the first slip recorded.
fn after(moves: [Str], recorded: [Text]) -> Pending {
  var pending = Pending { drawing: name_of("plans/h.dxf"), edited_at: name_of("plans/h.dxf") }
  for index, text in moves {
    words = text.words().list()
    move: Move =
      :single(Rename { from: name_of(words[0]), to: name_of(words[2]), is_swap: words[1] == "<>" })
    first_recorded: List<Text> = if index == 0 { copy recorded } else { [] }
    pending.slips.push(Slip {
      number: index + 1,
      move,
      edited_at: pending.edited_at,
      first_recorded,
    })

    pending.drawing = move.carry(pending.drawing)
    pending.edited_at = pending.drawing
  }

  pending
}

fn layout(files: [Str]) -> Layout {
  Layout { top: name_of("jobs/tower"), files: Map.of(files, file => (name_of(file), Size(1))) }
}

const no_destinations: Destinations = Map()

fn only(files: Layout) -> OnDisk { OnDisk { layout: files, destinations: no_destinations } }

fn corrected(path: Str, moves: [Str]) -> Text? {
  (try correct(after(moves, [copy path]), path, only(layout([])))).path
}

test "a chain of moves ends at the last name" {
  expect corrected("../a", ["a > b", "b > c", "c > plans/d"]) == "d"
  expect corrected("../a", ["a > b", "b > a"]) == "../a"
}

test "swapped names aren't confused" {
  expect corrected("../a", ["a > t", "b > a", "t > b"]) == "../b"
  expect corrected("../b", ["a > t", "b > a", "t > b"]) == "../a"
  expect corrected("../b", ["a <> b"]) == "../a"
  expect corrected("../a", ["b > c", "a > b"]) == "../b"
}

test "a drawing that moves still reaches what stayed, even outside the project" {
  expect corrected("../a", ["plans > old/plans"]) == "../../a"
  expect corrected("b", ["plans > old/plans"]) == "b"
  expect corrected(`..\..\library\door`, ["plans/h.dxf > h.dxf"]) == `..\library\door`
}

test "a path that leaves the project and comes back follows its file" {
  expect corrected("../../tower/a", ["a > b"]) == "../b"
  expect corrected("../../tower/a", ["x > y"]) == "../../tower/a"
}

test "a detour through a renamed folder is straightened" {
  expect corrected("sub/../b", ["plans/sub > plans/other"]) == "b"
}

test "a broken reference is left for a file that's given its name" {
  expect corrected("../b", ["a > b"]) == "../b"
}

test "a reference that the holder added is read by the names under which it meant a file" {
  pending = after(["a > b", "b > c"], [])
  correction =
    correct(pending, each("../a", "../b", "../c"), only(layout(["c"]))) else panic("relative")
  expect correction.path == "../c" and correction.rival is none
}

test "an added reference that could mean two files takes the later, and names the other" {
  correction =
    correct(after(["a <> b"], []), "../a", only(layout(["a", "b"]))) else panic("relative")
  expect correction.path == "../a"
  expect correction.rival.map(rival => path_of(rival.down)) == "b"
}

test "a path is doubted only if it's in a new place, and its name has passed to another file" {
  files = layout(["a", "b", "c"])
  swapped = after(["a <> b"], ["../a", "../c"])
  expect rewritten_paths(swapped, ["../a", "../c", "../a"], only(files)).keys() == ["../a"]
  expect rewritten_paths(swapped, ["../c", "../a"], only(files)).keys() == ["../a"]
  expect rewritten_paths(swapped, ["../b", "../a", "../c", "../c"], only(files)).is_empty()

  chained = after(["b > c", "a > b"], ["../a", "../b"])
  expect rewritten_paths(chained, ["../b", "../c"], only(layout(["b", "c"]))).keys() == ["../b"]
}

test "a place outside the project counts only if a file was seen there" {
  pending = after(["plans/h.dxf > h.dxf"], [])
  expect correct(pending, "../a", only(layout(["a"])))?.path == "a"

  path = "../../library/door"
  var destinations = Destinations()
  expect correct(pending, path, OnDisk { layout: layout([]), destinations })?.path == path

  destinations[(path, 0)] = :file(Route { ups: 1, down: name_of("library/door") })
  expect correct(pending, path, OnDisk { layout: layout([]), destinations })?.path
    == "../library/door"

  destinations[(path, 1)] = :file(Route { ups: 2, down: name_of("library/door") })
  correction =
    correct(pending, path, OnDisk { layout: layout([]), destinations }) else panic("relative")
  expect correction.path == path
  expect correction.rival.map(rival => rival.text()) == "../library/door"
}
