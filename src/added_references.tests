// A holder adds a reference while names are changing. Wherever its file lies, Linux is asked what
// the path reached when it was typed, and what the drawing reaches in the end.
import server/scenarios {
  CommandResult, HostProcess, read_file, run_command, start_command, wait, write_file,
}
import ./scenes {
  can_create, drawing, finish, reached_by, reached_from, save_in_place, start_editing, start_flock,
  swap_grid_and_east, symbolic_link, title_from, while_locked, with_machine, with_project,
}

const top = "jobs/tower"

// A reference climbs to the folder `base`, and goes down by `way`.
table Place    | base: Str    | way: Str {
  ordinary     | "jobs/tower" | "rev2/door.dxf"
  linked       | "jobs/tower" | "lib/door.dxf"
  linked_file  | "jobs/tower" | "door.dxf"
  linked_out   | "jobs/tower" | "shared/door.dxf"
  above_a_link | "jobs/tower" | "deep/../door.dxf"
  hidden       | "jobs/tower" | ".lib/door.dxf"
  hidden_link  | "jobs/tower" | ".rev/door.dxf"
  outside      | "jobs"       | "lib/door.dxf"
  back_inside  | "jobs"       | "shortcut/rev2/door.dxf"
}

// `folder` is the drawing's after the move, and `copy_in` is the working copy's.
table Change | command: Str                          | folder: Str        | copy_in: Str {
  deeper     | "mv issue/sheets issue/old/sheets"    | "issue/old/sheets" | "issue/old/sheets"
  higher     | "mv issue/sheets sheets"              | "sheets"           | "sheets"
  drawing    | "mv issue/sheets/A1.dxf issue/A1.dxf" | "issue"            | "issue/sheets"
  file       | "mv rev2/door.dxf rev2/gate.dxf"      | "issue/sheets"     | "issue/sheets"
  its_folder | "mv rev2 rev3"                        | "issue/sheets"     | "issue/sheets"
  swapped    | "swap rev2/door.dxf rev2/window.dxf"  | "issue/sheets"     | "issue/sheets"
}

fn slips(command: Str) -> CommandResult { run_command("-C {top} {command}") }

fn set_up() {
  for file in ["rev2/door", "rev2/window", "rev2/old/note", "issue/old/note", ".lib/door"] {
    write_file("{top}/{file}.dxf", drawing(file))
  }

  write_file("jobs/lib/door.dxf", drawing("outer door"))
  write_file("{top}/issue/sheets/A1.dxf", drawing("A1"))
  links = [
    ("rev2", "{top}/lib"),
    ("rev2/door.dxf", "{top}/door.dxf"),
    ("../lib", "{top}/shared"),
    ("rev2/old", "{top}/deep"),
    ("rev2", "{top}/.rev"),
    ("tower", "jobs/shortcut"),
  ]

  for (target, at) in links { symbolic_link(target, at) }
  expect slips("init") == CommandResult {}
}

// Puts other drawings where the path leads if it climbs a step too few or too many.
fn add_decoys(place: Place) {
  if place is :above_a_link { return }
  for folder in ["{top}/issue/", "{top}/", "jobs/", ""] {
    path = folder + place.way
    if title_from(".", path) == "nothing" { write_file(path, drawing("decoy in {folder}")) }
  }
}

fn take_drawing(is_held: Bool) -> HostProcess {
  if not is_held { return start_flock("{top}/issue/sheets/A1.dxf") }
  holder = start_command("-C {top} edit issue/sheets/A1.dxf editor stay")
  wait(1s)
  holder
}

fn path_from(folder: Str, place: Place) -> Text {
  "../".repeat(folder.count("/") - place.base.count("/")) + place.way
}

test "an added reference reaches the file that it did when it was typed, or its holder is told"
    with scenarios {
  set_time_limit(120s)
  (place, change) = (each(Place.all), each(Change.all))
  (is_typed_first, has_decoys, is_held) = (each(true, false), each(true, false), each(true, false))
  with_machine(() => {
    set_up()
    if has_decoys { add_decoys(place) }
    start = "{top}/issue/sheets"
    (folder, edited_in) =
      ("{top}/{change.folder}", "{top}/{if is_held { change.copy_in } else { change.folder }}")
    holder = take_drawing(is_held)
    path = path_from(if is_typed_first { start } else { edited_in[..] }, place)
    first = title_from(start, path)
    expect slips(change.command).exit_code == 0
    last = title_from(edited_in, path)
    save_in_place("{edited_in}/{if is_held { ".held-1." } else { "" }}A1.dxf", drawing("A1", [
      path,
    ]))
    meant = if last == "nothing" { first } else { last }
    is_doubtful = first != "nothing" and first != meant
    expect meant is not "nothing" | "a folder" and first != "a folder"

    // A copy can't be made if its path would have to go up from a link.
    if not is_held and place is not :above_a_link {
      expect slips("cp {change.folder}/A1.dxf copy.dxf").exit_code
        == if is_doubtful { 3 } else { 0 }
      expect reached_from("{top}/copy.dxf") == [meant]
    }

    awaited = slips("status").stdout.lines().filter(line => line.contains(" -> ")).join("")
    holder.signal(:kill)
    wait(1s)
    result = slips("apply")
    expect reached_from("{folder}/A1.dxf") == [meant]
    expect result.stderr.contains("but check that it didn't mean") == is_doubtful
    expect result.exit_code == if is_doubtful { 3 } else { 0 }
    expect awaited == result.stdout.lines()[1..].join("")
  })
}

test "a path that's written again is doubted if it has come to reach another file" with scenarios {
  place = each(Place.all.filter(place => place is not :above_a_link))
  with_machine(() => {
    set_up()
    add_decoys(place)
    path = path_from("{top}/issue/sheets", place)
    write_file("{top}/issue/sheets/A1.dxf", drawing("A1", [path]))
    meant = title_from("{top}/issue/sheets", path)
    holder = start_flock("{top}/issue/sheets/A1.dxf")
    expect slips("mv issue/sheets sheets").exit_code == 0
    is_doubtful = title_from("{top}/sheets", path) != meant
    save_in_place("{top}/sheets/A1.dxf", drawing("A1", [path, path]))
    holder.signal(:kill)
    wait(1s)
    expect slips("apply").stderr.contains("{path} was written again") == is_doubtful
    expect reached_from("{top}/sheets/A1.dxf") == [meant, meant]
  })
}

test "the old name of a folder is kept for a reference that goes through it, to any file"
    with scenarios {
  way = each("door.dxf", "lib/door.dxf", ".door.dxf")
  with_machine(() => {
    set_up()
    for file in ["door.dxf", ".door.dxf"] { write_file("{top}/refs/{file}", drawing("door")) }
    symbolic_link("../rev2", "jobs/tower/refs/lib")

    write_file("{top}/A2.dxf", drawing("A2", ["refs/{way}"]))
    _ = start_flock("{top}/A2.dxf")
    expect slips("mv refs common").exit_code == 0
    expect not can_create("{top}/refs/{way}")
  })
}

test "once an added reference is saved, a move is refused or it still reaches its file"
    with scenarios {
  set_time_limit(120s)
  (place, change, is_held) = (each(Place.all), each(Change.all), each(true, false))
  with_machine(() => {
    set_up()
    start = "{top}/issue/sheets"
    holder = take_drawing(is_held)
    path = path_from(start, place)
    meant = title_from(start, path)
    save_in_place("{start}/{if is_held { ".held-1." } else { "" }}A1.dxf", drawing("A1", [path]))
    moved = slips(change.command)
    if moved.exit_code != 0 {
      expect place is not :ordinary | :hidden | :outside
      expect moved.stderr.ends_with("through a symbolic link, which this would break\n")
    }

    holder.signal(:kill)
    wait(1s)
    expect slips("apply").exit_code == 0
    folder = if moved.exit_code == 0 { "{top}/{change.folder}" } else { start }
    expect reached_from("{folder}/A1.dxf") == [meant]
  })
}

test "a path that no file could have doesn't stop a holder's exit" with scenarios {
  path = "../../{each("x".repeat(300), "a\u{0}b", "loop", "door.dxf", "../../../..")}/.door.dxf"
  with_machine(() => {
    set_up()
    symbolic_link("loop", "jobs/tower/loop")

    holder = take_drawing(is_held: true)
    expect slips("mv issue/sheets issue/old/sheets").exit_code == 0
    save_in_place("{top}/issue/old/sheets/.held-1.A1.dxf", drawing("A1", [path]))
    holder.signal(:term)
    expect finish(holder).stderr == ""
    expect read_file("{top}/issue/old/sheets/A1.dxf") == drawing("A1", [path])
  })
}

test "a holder's reference isn't taken to mean a drawing that was made later, somewhere else"
    with scenarios {
  with_project(() => {
    ann = start_editing("sheet.dxf", "add=plans/west.dxf wait save")
    expect run_command("mv plans/west.dxf west.dxf").exit_code == 0
    expect run_command("mv plans floors").exit_code == 0
    write_file("floors/west.dxf", drawing("new"))
    expect finish(ann).exit_code == 0
    expect reached_by("sheet") == ["east", "west"]
  })
}

test "a reference that's added in place to a killed holder's drawing starts from the drawing's folder"
    with scenarios {
  with_project(() => {
    ann = start_editing("sheet.dxf", "stay")
    expect run_command("mv sheet.dxf plans/sheet.dxf").exit_code == 0
    ann.signal(:kill)
    wait(1s)
    while_locked("plans/sheet.dxf", () => {
      save_in_place("plans/sheet.dxf", drawing("sheet", ["plans/east.dxf", "west.dxf"]))
      expect run_command("mv plans/west.dxf plans/north.dxf").exit_code == 0
      expect run_command("status").stdout.starts_with(
        "plans/sheet.dxf: slips 1 to 2, held by another program\n  plans/east.dxf -> east.dxf\n  west.dxf -> north.dxf\n"
      )
    })

    expect run_command("apply").exit_code == 0
    expect read_file("plans/sheet.dxf") == drawing("sheet", ["east.dxf", "north.dxf"])
  })
}

test "a reference that's added in place to a killed holder's drawing is on its slip, and keeps a name"
    with scenarios {
  with_project(() => {
    write_file("plan.dxf", drawing("plan"))
    for path in ["plans/east.dxf", "plans/west.dxf"] { write_file(path, drawing("empty")) }
    ann = start_editing("plan.dxf", "stay")
    expect run_command("mv plan.dxf plans/plan.dxf").exit_code == 0
    ann.signal(:kill)
    wait(1s)
    _ = start_flock("plans/plan.dxf")
    save_in_place("plans/plan.dxf", drawing("plan", ["../grid.dxf"]))
    expect run_command("mv grid.dxf axes.dxf").exit_code == 0
    expect read_file("plans/plan.dxf.slip-0002")
      == "Slip 2 for plan.dxf: moved grid.dxf to axes.dxf\n  ../grid.dxf -> ../axes.dxf\n"
    expect not can_create("grid.dxf")
  })
}

test "a holder that has already followed a swap by hand is told that it's been followed again"
    with scenarios {
  with_project(() => {
    ann = start_editing("plans/west.dxf", "wait")
    expect run_command(swap_grid_and_east).exit_code == 0
    write_file("plans/.held-1.west.dxf", drawing("west", ["east.dxf", "../grid.dxf"]))
    result = finish(ann)
    expect result.exit_code == 3
    expect result.stderr.contains(
      "plans/west.dxf: east.dxf was written again while names were changing. It now reaches grid.dxf, but check that it didn't mean plans/east.dxf\n"
    )
  })
}

test "a holder is told if a reference that it added could mean two drawings" with scenarios {
  with_project(() => {
    ann = start_editing("sheet.dxf", "add=grid.dxf wait save")
    expect run_command("swap grid.dxf plans/west.dxf").exit_code == 0
    result = finish(ann)
    expect result.exit_code == 3
    expect result.stderr.ends_with(
      "It now reaches grid.dxf, but check that it didn't mean plans/west.dxf\n"
    )
  })
}
