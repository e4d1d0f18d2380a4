// Old names that are kept for a pending reference.
import server/scenarios {
  CommandResult, power_loss, read_file, remove_file, run_command, wait, write_file,
}
import ./pauses { at_every_file_operation }
import ./scenes {
  can_create, drawing, finish, prints, reached_by, refuses, save_in_place, start_editing,
  start_flock, with_project,
}

test "an old name is kept until its last user's slips are applied" with scenarios {
  with_project(() => {
    ann = start_editing("plans/east.dxf", "wait")
    bob = start_editing("plans/west.dxf", "wait wait", holder: "bob")
    expect run_command("mv grid.dxf axes.dxf").exit_code == 0
    expect run_command("mv axes.dxf lines.dxf").exit_code == 0
    expect not can_create("grid.dxf")
    expect can_create("axes.dxf")  // No reference ever used that one.
    expect finish(ann).exit_code == 0
    expect not can_create("grid.dxf")
    expect finish(bob).exit_code == 0
    expect can_create("grid.dxf")
    expect read_file("plans/west.dxf") == drawing("west", ["../lines.dxf", "east.dxf"])
  })
}

test "a renamed folder's name is kept too, and so is a name in the holder's own folder"
    with scenarios {
  with_project(() => {
    ann = start_editing("sheet.dxf", "wait")
    bob = start_editing("plans/west.dxf", "wait", holder: "bob")
    expect run_command("mv plans/east.dxf plans/north.dxf").exit_code == 0
    expect run_command("mv plans floors").exit_code == 0
    expect not can_create("plans/east.dxf") and not can_create("floors/east.dxf")
    expect finish(ann).exit_code == 0 and finish(bob).exit_code == 0
    expect can_create("plans/east.dxf") and can_create("floors/east.dxf")
  })
}

test "a placeholder changes its kind when its name is still in use, but for a file" with scenarios {
  with_project(() => {
    write_file("site", "a picture")
    ann = start_editing("grid.dxf", "add=site save wait")
    expect run_command("mv site site.png").exit_code == 0
    expect run_command("mv plans site").exit_code == 0
    bob = start_editing("sheet.dxf", "stay", holder: "bob")
    expect run_command("mv site floors").exit_code == 0
    expect not can_create("site/east.dxf")
    bob.signal(:term)
    _ = finish(bob)
    expect not can_create("site")
    expect finish(ann).exit_code == 0 and can_create("site")
  })
}

test "a name stays kept when its user follows the file to another folder" with scenarios {
  with_project(() => {
    ann = start_editing("plans/west.dxf", "wait")
    expect run_command("mv plans/east.dxf east.dxf").exit_code == 0
    expect run_command("mv plans/west.dxf west.dxf").exit_code == 0
    expect not can_create("plans/east.dxf")
    expect finish(ann).exit_code == 0
    expect can_create("plans/east.dxf") and reached_by("west") == ["grid", "east"]
  })
}

test "an older drawing may take a kept name, but a new one may not" with scenarios {
  with_project(() => {
    ann = start_editing("plans/east.dxf", "wait")
    expect run_command("mv grid.dxf spare.dxf").exit_code == 0
    write_file("new.dxf", drawing("new"))
    refusal = refuses("grid.dxf is kept from new drawings while plans/east.dxf still uses it")
    expect run_command("mv new.dxf grid.dxf") == refusal
    expect run_command("mv grid.dxf x.dxf")
      == refuses("grid.dxf is only an old name that's being kept")

    expect run_command("mv sheet.dxf grid.dxf").exit_code == 0
    expect run_command("mv spare.dxf sheet.dxf").exit_code == 0
    expect run_command("swap new.dxf grid.dxf") == refusal
    expect finish(ann).exit_code == 0
    expect read_file("plans/east.dxf") == drawing("east", ["../sheet.dxf"])
    expect read_file("sheet.dxf") == drawing("grid")
    expect run_command("swap new.dxf grid.dxf").exit_code == 0
  })
}

test "a drawing is new only if it came after the name was last given up" with scenarios {
  with_project(() => {
    _ = start_editing("plans/west.dxf", "stay")
    expect run_command("mv grid.dxf axes.dxf").exit_code == 0
    expect run_command("mv plans floors").exit_code == 0
    write_file("new.dxf", drawing("new"))
    expect run_command("mv axes.dxf grid.dxf").exit_code == 0
    expect run_command("swap new.dxf grid.dxf").exit_code == 0
    expect run_command("swap grid.dxf floors/east.dxf").exit_code == 0
  })
}

test "a name stays kept, and its reference reported, while the drawing can't be read"
    with scenarios {
  with_project(() => {
    _ = start_flock("plans/east.dxf")
    expect run_command("mv grid.dxf axes.dxf").exit_code == 0
    save_in_place("plans/east.dxf", "999\n")
    write_file("new.dxf", drawing("new"))
    expect run_command("mv new.dxf grid.dxf").exit_code == 1
    expect run_command("status") == prints([
      "plans/east.dxf: slip 1, held by another program",
      "  ../grid.dxf -> ../axes.dxf",
      "kept: the old name grid.dxf",
    ])
  })
}

test "a name is kept again if the move that was to take it fails" with scenarios {
  set_time_limit(120s)
  at_every_file_operation((edit pause) => {
    write_file("note.txt", "")
    write_file("logo.png", "")
    _ = start_editing("sheet.dxf", "add=logo.png save stay")
    expect run_command("mv logo.png old.png").exit_code == 0
    (moved, _) =
      pause.during(() => run_command("mv note.txt logo.png"), _ => remove_file("note.txt"))

    if moved.exit_code == 0 {
      expect read_file("logo.png") == ""
    } else {
      expect not can_create("logo.png")
    }
  })
}

test "a name is kept for a reference that was saved after the name had been given up"
    with scenarios {
  with_project(() => {
    ann = start_editing("sheet.dxf", "add=grid.dxf wait save wait")
    expect run_command("mv grid.dxf axes.dxf").exit_code == 0
    wait(1m)
    write_file("new.dxf", drawing("new"))
    expect run_command("mv new.dxf grid.dxf")
      == refuses("grid.dxf is kept from new drawings while sheet.dxf still uses it")
    expect run_command("mv plans/west.dxf grid.dxf").exit_code == 0
    expect finish(ann).exit_code == 0
    expect reached_by("sheet") == ["east", "grid"]
  })
}

test "a name stays kept, and its reference reported, while the editor is halfway through a save"
    with scenarios {
  with_project(() => {
    _ = start_editing("sheet.dxf", "add=grid.dxf save stay")
    expect run_command("mv grid.dxf axes.dxf").exit_code == 0
    if each(true, false) {
      write_file(".held-1.sheet.dxf", "999\n")
    } else {
      remove_file(".held-1.sheet.dxf")
    }

    expect run_command("apply") == CommandResult {}
    expect not can_create("grid.dxf")
    expect run_command("status").stdout.contains("\n  grid.dxf -> axes.dxf\n")
  })
}

test "a name is free once the holder has taken out the reference that it added" with scenarios {
  with_project(() => {
    _ = start_editing("sheet.dxf", "add=grid.dxf save stay")
    expect run_command("mv grid.dxf axes.dxf").exit_code == 0
    write_file(".held-1.sheet.dxf", drawing("sheet", ["plans/east.dxf"]))
    write_file("new.dxf", drawing("new"))
    expect run_command("mv new.dxf grid.dxf").exit_code == 0
  })
}

test "a kept name outlasts a power cut" with scenarios {
  with_project(() => {
    _ = start_editing("plans/west.dxf", "stay")
    _ = start_editing("sheet.dxf", "stay")
    (command, old_name) =
      each(("mv grid.dxf axes.dxf", "grid.dxf"), ("mv plans floors", "plans/east.dxf"))
    expect run_command(command).exit_code == 0
    power_loss()
    expect not can_create(old_name)
    expect run_command("apply").exit_code == 0 and can_create(old_name)
  })
}
