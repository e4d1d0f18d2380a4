import server/scenarios { read_file, run_command, write_file }
import ./names { Rename, name_of }
import ./scenes {
  drawing, finish, prints, reached_by, reached_from, refuses, start_editing, start_flock,
  symbolic_link, with_project,
}

// Whether a move breaks a reference to `place`, if plans/link holds `path`.
fn breaks(path: Text, place: Str, from: Str, to: Str) -> Bool {
  links = Links {
    top: name_of("jobs/tower"),
    folders: Set.of([name_of("plans"), name_of("old")]),
    paths: Map.of_pairs([(name_of("plans/link"), path)]),
  }

  move: Move = :single(Rename { from: name_of(from), to: name_of(to) })
  trail = links.follow([], place) else return false
  corrected = names.path_of(move.carry(name_of(place)))
  links.after(move).follow([], corrected)?.end != links.carry(trail.end, move)
}

test "moving what a reference reaches through a link breaks it" {
  path: Text = each("../base", "/jobs/tower/base")
  expect breaks(path, "plans/link/a.dxf", "base/a.dxf", "base/b.dxf")
  expect breaks(path, "plans/link/a.dxf", "base", "other")
  expect not breaks(path, "plans/link/a.dxf", "base/c.dxf", "base/b.dxf")
  expect not breaks(path, "base/a.dxf", "base/a.dxf", "base/b.dxf")
}

test "a link may move wherever its path still works" {
  expect not breaks("../base", "plans/link/a.dxf", "plans", "floors")
  expect breaks("../base", "plans/link/a.dxf", "plans", "old/plans")
  expect not breaks("/library", "plans/link/a.dxf", "plans", "old/plans")
  expect not breaks("a.dxf", "plans/link", "plans", "old/plans")
}

test "a loop of links is broken already" { expect not breaks("link", "plans/link", "plans", "x") }

const plain_paths: List<Text> = [
  "plans/east.dxf", "spare/../plans/east.dxf", "plans/old/../east.dxf",
]

const linked_paths: List<Text> = [
  "deep/../east.dxf", "deep/../../plans/east.dxf", "spare/../near/east.dxf", "round/east.dxf",
  "near/east.dxf", "near/old/../east.dxf",
]

// The first concerns none of the paths.
const moves: List<Text> = [
  "mv sheet.dxf title.dxf",
  "mv plans/east.dxf plans/north.dxf",
  "mv east.dxf other.dxf",
  "mv plans floors",
  "mv plans/old plans/new",
  "mv spare extra",
  "swap spare plans/old",
  "mv cover.dxf spare/cover.dxf",
]

fn add_cover_and_links(path: Str) {
  for file in ["plans/old/note.txt", "spare/note.txt"] { write_file(file, "") }
  write_file("east.dxf", drawing("other"))
  write_file("cover.dxf", drawing("cover", [path]))
  symbolic_link("plans", "near")
  symbolic_link("plans/old", "deep")
  symbolic_link("spare/../plans", "round")
}

test "a move is refused, or Linux follows each reference to the same drawing as before"
    with scenarios {
  set_time_limit(120s)
  (path, move) = (each(plain_paths + linked_paths), each(moves))
  with_project(() => {
    add_cover_and_links(path)
    expect reached_by("cover") == ["east"]
    result = run_command(move)
    if result.exit_code != 0 {
      expect linked_paths.has(path) and move != moves[0]
      expect result.stderr.ends_with("through a symbolic link, which this would break\n")
    }

    expect reached_by("cover") == ["east"]
  })
}

test "a copy is refused, or Linux follows its reference to the same drawing as the original's"
    with scenarios {
  (path, folder) = (each(plain_paths + linked_paths), each("spare", "plans", "plans/old", "deep"))
  with_project(() => {
    add_cover_and_links(path)
    result = run_command("cp cover.dxf {folder}/cover.dxf")
    real_name = "{folder.replace("deep", "plans/old")}/cover.dxf"

    // Only these go up from a link, to somewhere other than the link's own folder.
    if path is "deep/../east.dxf" | "deep/../../plans/east.dxf" {
      expect result
        == refuses("cover.dxf reaches {path} through a symbolic link, which this would break")
      expect read_file(real_name) is none
    } else {
      expect result.exit_code == 0 and reached_from(real_name) == ["east"]
    }
  })
}

test "a reference that a holder adds through a link stays, if it works" with scenarios {
  with_project(() => {
    write_file("rev2/door.dxf", drawing("door"))
    write_file("sheets/A1.dxf", drawing("A1"))
    symbolic_link("rev2", "lib")
    ann = start_editing("sheets/A1.dxf", "wait add=../../lib/door.dxf save")
    expect run_command("mv sheets plans/sheets").exit_code == 0
    expect finish(ann) == prints(["applied slip 1 to plans/sheets/A1.dxf"])
    expect read_file("plans/sheets/A1.dxf") == drawing("A1", ["../../lib/door.dxf"])
  })
}

// A free drawing's is broken unseen, which README.md gives as a limit.
test "a move sees a hidden link only for a drawing that somebody has" with scenarios {
  user = each("nobody", "holder", "flock")
  with_project(() => {
    symbolic_link("plans", ".near")
    write_file("cover.dxf", drawing("cover", [".near/west.dxf"]))
    if user == "holder" { _ = start_editing("cover.dxf", "stay") }
    if user == "flock" { _ = start_flock("cover.dxf") }
    expect run_command("mv plans/west.dxf plans/north.dxf")
      == if user == "nobody" {
        prints(["moved plans/west.dxf to plans/north.dxf"])
      } else {
        refuses("cover.dxf reaches .near/west.dxf through a symbolic link, which this would break")
      }
  })
}

test "a move that would break a reference through a symbolic link is refused" with scenarios {
  with_project(() => {
    symbolic_link("plans", "latest")
    write_file("cover.dxf", drawing("cover", ["latest/west.dxf"]))
    expect run_command("status") == prints(["no reference awaits anyone"])
    refusal =
      refuses("cover.dxf reaches latest/west.dxf through a symbolic link, which this would break")
    expect run_command("mv plans/west.dxf west.dxf") == refusal
    ann = start_editing("cover.dxf", "wait")
    expect run_command("mv plans/west.dxf west.dxf") == refusal
    expect finish(ann).exit_code == 0
    expect run_command("mv cover.dxf latest/cover.dxf").exit_code == 0
    expect read_file("plans/cover.dxf") == drawing("cover", ["../latest/west.dxf"])
  })
}

test "a path that goes up from a symbolic link isn't straightened to another drawing"
    with scenarios {
  with_project(() => {
    write_file("plans/old/note.txt", "")
    write_file("east.dxf", drawing("other"))
    symbolic_link("plans/old", "latest")
    write_file("cover.dxf", drawing("cover", ["latest/../east.dxf"]))
    expect run_command("mv sheet.dxf title.dxf") == prints(["moved sheet.dxf to title.dxf"])
    expect read_file("cover.dxf") == drawing("cover", ["latest/../east.dxf"])
  })
}
