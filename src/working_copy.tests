// An editor that saves by a full path writes into whichever folder has that name at the time.
import server/scenarios { read_file, remove_file, run_command, wait, write_file }
import ./scenes { all_paths, drawing, finish, start_editing, with_project }

// Two folders share three names, so an exchange is a swap or a move.
type Event = save | lose_copy | exchange(Text, Text)

const events: List<Event> = [
  :save,
  :lose_copy,
  :exchange("plans", "floors"),
  :exchange("plans", "spare"),
  :exchange("floors", "spare"),
]

// `save` is the number of the save that's in a folder. Save 0 is the copy as it began.
data Folder { name: Text, save: Int? }

fn version(save: Int) -> Text { drawing("east{"+".repeat(save)}", ["../grid.dxf"]) }

fn exchange(edit folders: [Folder], first: Text, second: Text) {
  names = folders.map(folder => folder.name)
  command = if not names.has(first) {
    "mv {second} {first}"
  } else {
    "{if names.has(second) { "swap" } else { "mv" }} {first} {second}"
  }

  expect run_command(command).exit_code == 0
  for edit folder in folders {
    if folder.name == first {
      folder.name = second
    } else if folder.name == second {
      folder.name = first
    }
  }
}

test "wherever the folders go, the holder's latest save is kept, or it's told that none is left"
    with scenarios {
  set_time_limit(120s)
  history = List.filled_by(4, _ => copy each(events))
  with_project(() => {
    write_file("floors/note.txt", "")
    ann = start_editing("plans/east.dxf", "stay")
    var folders = [Folder { name: "plans", save: 0 }, Folder { name: "floors", save: none }]
    for index, event in history {
      wait(1s)
      match event {
        :save => if edit folders.first_where(folder => folder.name == "plans") is some(folder) {
          folder.save = index + 1
          write_file("plans/.held-1.east.dxf", version(index + 1))
        }
        :lose_copy => if folders[0].save.take() is not none {
          remove_file("{folders[0].name}/.held-1.east.dxf")
        }
        :exchange(first, second) => exchange(edit folders, first, second)
      }
    }

    ann.signal(:term)
    latest = folders.filter_map(folder => folder.save).max()
    expect (finish(ann).stderr == "") == (latest is not none)
    expect read_file("{folders[0].name}/east.dxf") == version(latest else 0)
    expect not all_paths().any(path => path.contains("held-"))
  })
}
