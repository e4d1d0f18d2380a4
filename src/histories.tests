// Generated histories of a project, on a simulated machine.
import server/scenarios { HostProcess, read_file, run_command, write_file }
import ./scenes {
  all_paths, finish, path_with_title, reached_by, start_editing, title_at, with_project,
}

table Drawing | reaches: List<Text> {
  grid        | []
  east        | ["grid"]
  west        | ["grid", "east"]
  sheet       | ["east"]
}

table FileName | text: Str {
  grid         | "grid.dxf"
  east         | "east.dxf"
  spare        | "spare.dxf"
}

table FolderName | text: Str {
  plans          | "plans"
  floors         | "floors"
}

type Deed =
  | move(Drawing, beside: Drawing, FileName)
  | move_folder(of: Drawing, beside: Drawing, FolderName)
  | swap(Drawing, Drawing)
  | swap_folders(Drawing, Drawing)
  | hold(Drawing, adds: Drawing)
  | release(Drawing)

type Deeds = List<Deed> where it.size <= 14

fn folder_with(title: Str) -> Text {
  (folder, some(_)) = path_with_title(title).cut_last('/') else return ""
  "{folder}/"
}

// Runs a rename, which has to succeed exactly when the file system would allow it.
fn rename_if_possible(verb: Str, from: Str, to: Str, is_free: Bool) {
  is_nested = "{from}/".starts_with("{to}/") or "{to}/".starts_with("{from}/")
  is_possible = is_free and not is_nested and from != "" and to != ""
  expect run_command("{verb} ./{from} ./{to}").exit_code == if is_possible { 0 } else { 1 }
}

test "through any moves and holds, each reference reaches the drawing that it meant" (deeds: Deeds)
    with scenarios {
  set_time_limit(120s)
  with_project(() => {
    var meant = Map.of(Drawing.all, drawing => (drawing, drawing.reaches))
    var holders = Map<Drawing, HostProcess>()
    write_file("floors/note.txt", "")
    expect run_command("mv sheet.dxf floors/sheet.dxf").exit_code == 0
    for deed in deeds + Drawing.all.map(drawing => Deed.release(drawing)) {
      match deed {
        :move(drawing, neighbor, name) => {
          to = folder_with(neighbor.name) + name.text
          rename_if_possible("mv", path_with_title(drawing.name), to, title_at(to) is none)
        }
        :move_folder(drawing, neighbor, name) => {
          to = folder_with(neighbor.name) + name.text
          is_free = not all_paths().has(to) or read_file(to) is not none
          rename_if_possible("mv", folder_with(drawing.name).trim_suffix("/"), to, is_free)
        }
        :swap(first, second) => rename_if_possible(
          "swap",
          path_with_title(first.name),
          path_with_title(second.name),
          true,
        )
        :swap_folders(first, second) => rename_if_possible(
          "swap",
          folder_with(first.name).trim_suffix("/"),
          folder_with(second.name).trim_suffix("/"),
          true,
        )
        :hold(drawing, added) => {
          if holders.has(drawing) { continue }
          path = path_with_title(drawing.name)
          reference = "../".repeat(path.count("/")) + path_with_title(added.name)
          holders[drawing] = start_editing(path, "add={reference} save wait")
          meant.get_or_insert(drawing, []).push(added.name)
        }
        :release(drawing) => {
          holder = holders.swap_remove(drawing) else continue
          holder.signal(:term)
          result = finish(holder)
          expect result.exit_code == 128 + 15 and result.stderr == ""
        }
      }

      for drawing, titles in meant {
        if not holders.has(drawing) { expect reached_by(drawing.name) == titles }
      }
    }

    // Four drawings, two folders and the note are left, and nothing of the tool's.
    expect all_paths().size == 7
  })
}
