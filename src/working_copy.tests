// What becomes of a holder's work. An editor that saves by a full path writes into whichever folder
// has that name at the time, and so does somebody who copies a folder.
import io
import server/scenarios {
  CommandResult, power_loss, read_file, remove_file, run_command, wait, write_file,
}
import ./pauses { at_every_file_operation }
import ./scenes {
  all_paths, by_hand, drawing, finish, reached_by, save_in_place, start_editing, start_flock,
  with_project,
}

// Two folders share three names, so an exchange is a swap or a move.
type Event = save | lose_copy | exchange(Text, Text)

const events: List<Event> = [
  :save,
  :lose_copy,
  :exchange("plans", "floors"),
  :exchange("plans", "spare"),
  :exchange("floors", "spare"),
]

// `save` is the number of the save that's in a folder. Save 0 is the copy as it began.
data Folder { name: Text, save: Int? }

fn version(save: Int) -> Text { drawing("east{"+".repeat(save)}", ["../grid.dxf"]) }

fn exchange(edit folders: [Folder], first: Text, second: Text) {
  names = folders.map(folder => folder.name)
  command = if not names.has(first) {
    "mv {second} {first}"
  } else {
    "{if names.has(second) { "swap" } else { "mv" }} {first} {second}"
  }

  expect run_command(command).exit_code == 0
  for edit folder in folders {
    if folder.name == first {
      folder.name = second
    } else if folder.name == second {
      folder.name = first
    }
  }
}

test "wherever the folders go, the holder's latest save is kept, or it's told that none is left"
    with scenarios {
  set_time_limit(120s)
  history = List.filled_by(4, _ => copy each(events))
  with_project(() => {
    write_file("floors/note.txt", "")
    ann = start_editing("plans/east.dxf", "stay")
    var folders = [Folder { name: "plans", save: 0 }, Folder { name: "floors", save: none }]
    for index, event in history {
      wait(1s)
      match event {
        :save => if edit folders.first_where(folder => folder.name == "plans") is some(folder) {
          folder.save = index + 1
          write_file("plans/.held-1.east.dxf", version(index + 1))
        }
        :lose_copy => if folders[0].save.take() is not none {
          remove_file("{folders[0].name}/.held-1.east.dxf")
        }
        :exchange(first, second) => exchange(edit folders, first, second)
      }
    }

    ann.signal(:term)
    (own, other) = (folders[0], folders[1])
    latest = folders.filter_map(folder => folder.save).max()
    expect (finish(ann).stderr == "") == (latest is not none and latest == own.save)
    expect read_file("{own.name}/east.dxf") == version(own.save else 0)

    // A save in the other folder stays there, and is set aside too if it's the latest.
    left: List<Text> = if other.save is none {
      []
    } else if other.save == latest {
      ["{other.name}/.held-1.east.dxf", "{other.name}/held-1.east.dxf.unmerged"]
    } else {
      ["{other.name}/.held-1.east.dxf"]
    }

    expect all_paths().filter(path => path.contains("held-")) == left
    for path in left {
      expect read_file(path) == other.save.map(save => version(save))
    }
  })
}

// Each of these folders has an x.dxf, so a path that's read from the wrong one reaches a drawing
// too.
const places: List<Text> = ["", "a/", "a/b/"]

fn path_between(folder: Str, other: Str, file: Str) -> Text {
  if other.strip_prefix(folder) is some(down) { return "{down}{file}" }
  "../".repeat(folder.count("/") - other.count("/")) + file
}

// A reference may be saved before its file moves or after, and a later save may be half done.
type Timing = early | late | torn

test "a reference counts from the file that it's saved in, wherever the drawing and its copy are"
    with scenarios {
  set_time_limit(120s)
  (held_in, moved_to, target, renamed) = (each(places), each(places), each(places), each(places))
  (is_in_place, timing) = (each(true, false), each(Timing.all))
  with_project(() => {
    for place in places { write_file("{place}x.dxf", drawing("x")) }
    write_file("{held_in}h.dxf", drawing("held"))
    ann = start_editing("{held_in}h.dxf", "stay")
    held = "{moved_to}moved.dxf"
    expect run_command("mv {held_in}h.dxf {held}").exit_code == 0
    if is_in_place {
      ann.signal(:kill)
      wait(1s)
      _ = start_flock(held)
    }

    file = if is_in_place { held } else { "{held_in}.held-1.h.dxf" }
    path = path_between(if is_in_place { moved_to } else { held_in }, target, "x.dxf")
    if timing is not :late { save_in_place(file, drawing("held", [path])) }
    expect run_command("mv {renamed}x.dxf {renamed}y.dxf").exit_code == 0
    if timing is :late { save_in_place(file, drawing("held", [path])) }
    if timing is :torn { save_in_place(file, "999\n") }
    expect run_command("apply") == CommandResult {}

    is_concerned = target == renamed
    new_path = path_between(moved_to, target, if is_concerned { "y.dxf" } else { "x.dxf" })
    fix: List<Text> = if new_path == path { [] } else { ["  {path} -> {new_path}"] }
    kept: List<Text> = if is_concerned { ["kept: the old name {renamed}x.dxf"] } else { [] }
    folder: List<Text> = if held_in is "" or held_in == moved_to {
      []
    } else {
      ["  working copy in {held_in.trim_suffix("/")}: keep that folder"]
    }

    expect run_command("status").stdout.lines()[1..].map(line => copy line) == folder + fix + kept

    slip = read_file("{held}.slip-0002") else panic("there's no slip")
    is_listed = is_concerned and timing is not :late
    expect slip.ends_with(if is_listed { " -> {new_path}\n" } else { "had been saved.\n" })
    if is_listed and is_in_place { expect slip.contains("\n  {path} -> ") }

    write_file("new.dxf", drawing("new"))
    expect run_command("mv new.dxf {renamed}x.dxf").exit_code == if is_concerned { 1 } else { 0 }
  })
}

test "a stray working copy doesn't stop a hold, or become the drawing" with scenarios {
  with_project(() => {
    write_file("plans/.held-1.east.dxf", drawing("stray"))
    expect run_command("edit plans/east.dxf editor") == CommandResult {}
    expect run_command("apply") == CommandResult {}
    expect read_file("plans/east.dxf") == version(0)
    expect read_file("plans/.held-1.east.dxf") == drawing("stray")

    // It's now known to be from elsewhere, but a save after the hold's end is work to be told of.
    write_file("plans/.held-2.east.dxf", version(1))
    expect run_command("status").stdout.lines()[1..].join("\n")
      == "stray: plans/.held-2.east.dxf is a working copy that no hold accounts for"
  })
}

test "a backup that's put at its folder's old name doesn't displace a later save" with scenarios {
  with_project(() => {
    ann = start_editing("plans/east.dxf", "wait")
    write_file("plans/.held-1.east.dxf", version(2))
    expect run_command("mv plans floors").exit_code == 0
    write_file("plans/.held-1.east.dxf", version(1))
    result = finish(ann)
    expect read_file("floors/east.dxf") == version(2)
    expect read_file("plans/.held-1.east.dxf") == version(1)
    expect result.exit_code == 3 and read_file("plans/held-1.east.dxf.unmerged") == version(1)
  })
}

// The ways for a copy of plans/.held-1.east.dxf to get to that name. `held_in` is where the
// holder's own folder is by then, if the tool can know.
table Intrusion | held_in: Str? {
  there_first   | "plans"
  elsewhere     | "floors"
  restored      | "floors"
  swapped_in    | "floors"
  swapped_back  | "plans"
  displacing    | none
  after_removal | none
}

const stray = "plans/.held-1.east.dxf"

fn put_copy_in(folder: Str) {
  wait(1s)
  write_file("{folder}/east.dxf", version(0))
  save_in_place("{folder}/.held-1.east.dxf", drawing("stray"))
  wait(1s)
}

fn intrude(intrusion: Intrusion) {
  match intrusion {
    :there_first => {}
    :elsewhere => expect run_command("swap plans floors").exit_code == 0
    :restored => {
      expect run_command("mv plans floors").exit_code == 0
      put_copy_in("plans")
    }
    :swapped_in | :swapped_back => {
      put_copy_in("floors")
      for _ in 0..if intrusion is :swapped_in { 1 } else { 2 } {
        expect run_command("swap plans floors").exit_code == 0
      }
    }
    :displacing => {
      put_copy_in("floors")
      by_hand(() => io.rename("plans", "spare"))
      by_hand(() => io.rename("floors", "plans"))
    }
    :after_removal => {
      by_hand(() => io.remove_tree("plans"))
      put_copy_in("plans")
    }
  }
}

test "only a save in the holder's own working copy becomes the drawing, and a copy is left alone"
    with scenarios {
  set_time_limit(120s)
  (intrusion, saves_again, is_killed) = (each(Intrusion.all), each(false, true), each(false, true))
  with_project(() => {
    remove_file("sheet.dxf")
    if intrusion is :there_first { put_copy_in("plans") }
    if intrusion is :elsewhere { put_copy_in("floors") }
    before = all_paths()
    ann = start_editing("plans/east.dxf", "stay")
    own = all_paths().first_where(path => not before.has(path)) else panic("the hold hasn't begun")
    save_in_place(own, version(1))
    intrude(intrusion)
    if saves_again and intrusion.held_in is some(folder) {
      save_in_place(own.replace("plans", folder), version(2))
    }

    ann.signal(if is_killed { :kill } else { :term })
    wait(1s)
    result = if is_killed { run_command("apply") } else { finish(ann) }
    save = if intrusion.held_in is none { 0 } else if saves_again { 2 } else { 1 }
    expect read_file("{intrusion.held_in else "plans"}/east.dxf") == version(save)
    expect read_file(if intrusion is :swapped_back { "floors/.held-1.east.dxf" } else { stray })
      == drawing("stray")

    // It can't be the holder's last save if it was there first, or the holder has saved since.
    is_doubtful = intrusion is not :there_first | :elsewhere and save != 2
    expect (result.stderr != "") == is_doubtful
    set_aside = all_paths().filter(path => path.ends_with(".unmerged"))
    expect set_aside.size == if is_doubtful { 1 } else { 0 }
    for path in set_aside {
      expect read_file(path) == drawing("stray") and result.stderr.contains(path)
    }
  })
}

test "a stray that takes the working copy's name at any moment before it's made is left alone"
    with scenarios {
  set_time_limit(120s)
  at_every_file_operation((edit pause) => {
    (_, planted) = pause.during(
      () => run_command("edit plans/east.dxf editor"),
      _ => {
        is_early = read_file(stray) is none
        if is_early { write_file(stray, drawing("stray")) }
        is_early
      },
    )

    expect run_command("apply") == CommandResult {}
    expect read_file("plans/east.dxf") == version(0)
    if planted == true { expect read_file(stray) == drawing("stray") }
  })
}

test "the work of a hold that an earlier version began still becomes the drawing" with scenarios {
  with_project(() => {
    start_editing("plans/east.dxf", "add=west.dxf save stay").signal(:kill)
    wait(1s)
    write_file(".slips/hold-1", "")
    expect run_command("apply") == CommandResult {}
    expect read_file("plans/east.dxf") == drawing("east", ["../grid.dxf", "west.dxf"])
  })
}

test "whatever fails as a holder exits, its own work is taken and a doubtful save is set aside"
    with scenarios {
  set_time_limit(120s)
  with_project(() => {
    ann = start_editing("plans/east.dxf", "wait")
    save_in_place(stray, version(1))
    intrude(:swapped_in)
    simulate(() => {
      ann.signal(:term)
      _ = ann.wait_for_exit(10m)
    })

    expect run_command("apply").exit_code != 1
    expect read_file("floors/east.dxf") == version(1) and read_file(stray) == drawing("stray")
    expect read_file("plans/held-1.east.dxf.unmerged") == drawing("stray")
  })
}

test "a doubtful file that can never be set aside is named, and doesn't hold the drawing up"
    with scenarios {
  with_project(() => {
    ann = start_editing("plans/east.dxf", "wait")
    save_in_place(stray, version(1))
    intrude(:swapped_in)
    write_file("plans/held-1.east.dxf.unmerged", "other work")
    result = finish(ann)
    expect result.exit_code == 3 and result.stderr.starts_with("slips: {stray} may be ann's work")
    expect read_file("floors/east.dxf") == version(1) and read_file(stray) == drawing("stray")
    expect read_file("plans/held-1.east.dxf.unmerged") == "other work"
  })
}

test "a save that was cut short is set aside, and the drawing is still corrected" with scenarios {
  with_project(() => {
    ann = start_editing("sheet.dxf", "wait tear")
    expect run_command("mv plans floors").exit_code == 0
    expect finish(ann).exit_code == 3
    expect read_file("sheet.dxf") == drawing("sheet", ["floors/east.dxf"])
    expect read_file("held-1.sheet.dxf.unmerged") == drawing("sheet").first_bytes(10)
  })
}

test "work is set aside if the drawing was changed or removed behind the holder's back"
    with scenarios {
  with_project(() => {
    ann = start_editing("grid.dxf", "add=sheet.dxf wait save")
    is_removed = each(true, false)
    if is_removed { remove_file("grid.dxf") } else { write_file("grid.dxf", drawing("other")) }
    expect run_command("apply") == CommandResult {}
    expect finish(ann).stderr.contains("ann's work on grid.dxf is kept, uncorrected, as held-1.")
    expect read_file("held-1.grid.dxf.unmerged") == drawing("grid", ["sheet.dxf"])
    expect read_file("grid.dxf") == if is_removed { none } else { drawing("other") }
  })
}

test "a move and status say which folder has the working copy of a drawing that has left it"
    with scenarios {
  with_project(() => {
    _ = start_editing("plans/east.dxf", "stay")
    line = "  working copy in plans: keep that folder"
    moved = run_command("mv plans/east.dxf data/east.dxf")
    expect moved.exit_code == 0 and moved.stdout.lines().last() == line
    status = run_command("status")
    expect status.exit_code == 0 and status.stdout.lines()[1] == line

    by_hand(() => io.remove_tree("plans"))
    expect not run_command("status").stdout.contains("keep that folder")
  })
}

test "a holder is told if its work was removed with a folder that looked empty" with scenarios {
  with_project(() => {
    ann = start_editing("plans/east.dxf", "add=west.dxf save wait")
    expect run_command("mv plans/east.dxf east.dxf").exit_code == 0
    expect run_command("mv plans/west.dxf west.dxf").exit_code == 0
    by_hand(() => io.remove_tree("plans"))
    is_killed = each(false, true)
    if is_killed { power_loss() }
    result = if is_killed { run_command("apply") } else { finish(ann) }
    expect result.exit_code == 3
    expect result.stderr
      == "slips: ann's working copy plans/.held-1.east.dxf has gone, with any work that was saved in it\n"
    expect reached_by("east") == ["grid"]
  })
}

test "a save that went by a full path into another folder is set aside, wherever that folder goes"
    with scenarios {
  folder = each("plans", "notes")
  with_project(() => {
    write_file("floors/note.txt", "")
    ann = start_editing("plans/east.dxf", "add=west.dxf save wait")
    expect run_command("swap plans floors").exit_code == 0
    work = drawing("later", ["../grid.dxf", "../sheet.dxf"])
    save_in_place("plans/.held-1.east.dxf", work)
    if folder != "plans" { expect run_command("mv plans {folder}").exit_code == 0 }
    expect not run_command("status").stdout.contains("stray")
    result = finish(ann)
    expect result.exit_code == 3
    expect result.stderr
      == "slips: {folder}/.held-1.east.dxf may be ann's work on floors/east.dxf or a copy of a working copy, so it's kept, uncorrected, as {folder}/held-1.east.dxf.unmerged\n"
    expect read_file("{folder}/held-1.east.dxf.unmerged") == work
    expect reached_by("east") == ["grid", "west"]
  })
}
