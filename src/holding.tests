// `slips edit`, from the editor's start to the slips that are applied on the way out.
import server/scenarios { CommandResult, power_loss, read_file, remove_file, run_command }
import ./scenes {
  can_create, drawing, finish, hard_link, prints, refuses, show_waiters, start_editing, start_flock,
  start_waiting, with_project,
}

test "a holder applies its slips to its work on the way out" with scenarios {
  with_project(() => {
    ann = start_editing("sheet.dxf", "add=grid.dxf wait save")
    expect run_command("mv plans floors").stdout.contains("left slip 1 for sheet.dxf, held by ann")
    expect run_command("mv grid.dxf axes.dxf").exit_code == 0
    expect run_command("edit sheet.dxf editor").stderr.contains("sheet.dxf is held by ann")
    expect read_file("sheet.dxf") == drawing("sheet", ["plans/east.dxf"])
    status = run_command("status").stdout
    expect status.starts_with("sheet.dxf: slips 1 to 2, held by ann")
    expect status.contains("\n  plans/east.dxf -> floors/east.dxf\n")

    expect finish(ann) == prints([
      "applied slips 1 to 2 to sheet.dxf",
      "  plans/east.dxf -> floors/east.dxf",
      "  grid.dxf -> axes.dxf",
    ])
    expect read_file("sheet.dxf") == drawing("sheet", ["floors/east.dxf", "axes.dxf"])
    expect run_command("status") == prints(["no reference awaits anyone"])
  })
}

test "two holders' drawings can swap names, and each save goes to its own" with scenarios {
  with_project(() => {
    ann = start_editing("sheet.dxf", "add=grid.dxf save wait save")
    bob = start_editing("plans/east.dxf", "add=west.dxf wait save", holder: "bob")
    expect run_command("swap sheet.dxf plans/east.dxf").exit_code == 0
    expect finish(ann).exit_code == 0 and finish(bob).exit_code == 0
    expect read_file("plans/east.dxf") == drawing("sheet", ["../sheet.dxf", "../grid.dxf"])
    expect read_file("sheet.dxf") == drawing("east", ["grid.dxf", "plans/west.dxf"])
  })
}

test "the editor's exit code is passed on, and its saves are kept" with scenarios {
  with_project(() => {
    expect run_command("edit grid.dxf editor add=sheet.dxf save quit")
      == CommandResult { exit_code: 7 }
    expect read_file("grid.dxf") == drawing("grid", ["sheet.dxf"])
  })
}

test "a killed holder's work and slips are applied by the next command" with scenarios {
  with_project(() => {
    _ = start_editing("sheet.dxf", "add=grid.dxf save wait")
    expect run_command("swap grid.dxf plans/east.dxf").exit_code == 0
    power_loss()
    expect run_command("status").stdout.starts_with("sheet.dxf: slip 1, left by ann")
    expect run_command(
      each("apply", "edit sheet.dxf editor", "mv plans/west.dxf west.dxf")
    ).exit_code == 0
    expect read_file("sheet.dxf") == drawing("sheet", ["grid.dxf", "plans/east.dxf"])
  })
}

test "no other drawing takes the name, and so the slips, of a held one that's missing"
    with scenarios {
  with_project(() => {
    _ = start_editing("sheet.dxf", "stay")
    remove_file("sheet.dxf")
    expect run_command("mv grid.dxf sheet.dxf")
      == refuses("sheet.dxf is missing, and still has slips")
  })
}

test "a holder doesn't write to a locked drawing that has replaced its own" with scenarios {
  with_project(() => {
    ann = start_editing("sheet.dxf", "wait")
    expect run_command("mv plans floors").exit_code == 0
    expect can_create("sheet.dxf", drawing("sheet", ["plans/west.dxf"]))
    _ = start_flock("sheet.dxf")
    expect finish(ann).exit_code == 1
    expect read_file("sheet.dxf") == drawing("sheet", ["plans/west.dxf"])
  })
}

test "a waiting program's file isn't rewritten if it has other hard links" with scenarios {
  with_project(() => {
    hard_link("sheet.dxf", "sheet.bak")
    ann = start_editing("sheet.dxf", "add=grid.dxf save wait")
    _ = start_waiting("sheet.dxf")
    show_waiters(["sheet.dxf"])
    expect finish(ann).stderr.contains("waiting for sheet.dxf will lock an old copy")
    expect read_file("sheet.dxf") == drawing("sheet", ["plans/east.dxf", "grid.dxf"])
    expect read_file("sheet.bak") == drawing("sheet", ["plans/east.dxf"])
  })
}
