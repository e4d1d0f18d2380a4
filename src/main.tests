// These tests run the real main on a simulated machine.
import io
import server/scenarios {
  CommandResult, power_loss, read_file, remove_file, run_command, wait, write_file,
}
import ./scenes {
  all_paths, by_hand, can_create, drawing, expect_settled, finish, hard_link, prints, reached_by,
  refuses, save_in_place, set_mode, show_waiters, start_editing, start_flock, start_waiting,
  swap_grid_and_east, while_locked, with_project,
}

test "commands need a project" with scenarios {
  with_project(() => {
    expect run_command("-C plans status")
      == refuses("plans isn't a project's top: use -C, or run `slips init`")
    write_file("plans/.slips/lock", "")
    expect run_command("status") == refuses("plans is another project, inside this one")
  })
}

test "a project can't be made inside another" with scenarios {
  with_project(() => {
    write_file("plans/old/note.txt", "")
    folder = each("plans", "plans/old")
    expect run_command("-C {folder} init")
      == refuses("{folder} is inside the project /here: run commands there, or name it with -C")
    expect run_command("init") == CommandResult {}
    expect run_command("status") == prints(["no reference awaits anyone"])
  })
}

test "status shows broken references and unreadable drawings" with scenarios {
  with_project(() => {
    expect run_command("status") == prints(["no reference awaits anyone"])
    write_file("a.dxf", drawing("a", ["grid.dxf", "lost.dxf", "../outside.dxf", `C:\b.dxf`]))
    write_file("b.DXF", "0\nSECTION\n")
    write_file(".hidden.dxf", "")
    expect run_command("status") == prints([
      "no reference awaits anyone",
      "broken: a.dxf refers to lost.dxf, which isn't there",
      "unreadable: b.DXF: it's incomplete: there's no EOF record",
    ])
  })
}

test "a move corrects the free drawings that it concerns, and no others" with scenarios {
  with_project(() => {
    expect run_command("mv grid.dxf plans/axes.dxf") == prints([
      "moved grid.dxf to plans/axes.dxf",
      "applied slip 1 to plans/east.dxf",
      "  ../grid.dxf -> axes.dxf",
      "applied slip 1 to plans/west.dxf",
      "  ../grid.dxf -> axes.dxf",
    ])
    expect read_file("plans/axes.dxf") == drawing("grid") and read_file("grid.dxf") is none
    expect read_file("plans/west.dxf") == drawing("west", ["axes.dxf", "east.dxf"])
    expect run_command("status") == prints(["no reference awaits anyone"])
  })
}

test "a drawing is corrected however deep it lies" with scenarios {
  with_project(() => {
    write_file("a/b/c/d/e/f/deep.DXF", drawing("deep", ["../../../../../../grid.dxf"]))
    expect run_command("mv grid.dxf a/b/grid.dxf").exit_code == 0
    expect read_file("a/b/c/d/e/f/deep.DXF") == drawing("deep", ["../../../../grid.dxf"])
  })
}

test "two free drawings that are hard links to one file are both corrected" with scenarios {
  with_project(() => {
    hard_link("sheet.dxf", "twin.dxf")
    expect run_command("mv plans floors").exit_code == 0
    expect read_file("twin.dxf") == drawing("sheet", ["floors/east.dxf"])
  })
}

test "a swap corrects references to both drawings, and in both" with scenarios {
  with_project(() => {
    expect run_command("swap grid.dxf plans/east.dxf").exit_code == 0
    expect read_file("grid.dxf") == drawing("east", ["plans/east.dxf"])
    expect read_file("plans/west.dxf") == drawing("west", ["east.dxf", "../grid.dxf"])
    expect read_file("sheet.dxf") == drawing("sheet", ["grid.dxf"])
  })
}

test "a drawing that another program has locked is left alone until it's free" with scenarios {
  with_project(() => {
    while_locked("sheet.dxf", () => {
      expect run_command("mv plans floors")
        == prints(["moved plans to floors", "left slip 1 for sheet.dxf, held by another program"])
      expect run_command("swap floors/east.dxf floors/west.dxf").exit_code == 0
      expect run_command("apply") == CommandResult {}
      expect read_file("sheet.dxf") == drawing("sheet", ["plans/east.dxf"])
      expect run_command("status") == prints([
        "sheet.dxf: slips 1 to 2, held by another program",
        "  plans/east.dxf -> floors/west.dxf",
        "kept: the old name plans",
      ])
    })

    expect run_command("apply")
      == prints(["applied slips 1 to 2 to sheet.dxf", "  plans/east.dxf -> floors/west.dxf"])
    expect run_command("apply") == CommandResult {}
    expect read_file("sheet.dxf") == drawing("sheet", ["floors/west.dxf"])
  })
}

test "an unreadable drawing keeps its slips until it's mended or removed" with scenarios {
  with_project(() => {
    write_file("torn.dxf", "0\nBLOCK\n1\ngrid.dxf\n")
    result = run_command("swap grid.dxf sheet.dxf")
    expect result.exit_code == 3
    expect result.stderr
      == "slips: torn.dxf keeps its slips for now: it's incomplete: there's no EOF record\n"
    expect run_command("status")
      == prints(["torn.dxf: slip 1, unreadable: it's incomplete: there's no EOF record"])
    if each(true, false) {
      write_file("torn.dxf", drawing("torn", ["grid.dxf"]))
      applied = run_command("apply")
      expect applied.exit_code == 3
      expect applied.stderr.ends_with("reaches sheet.dxf, but check that it didn't mean grid.dxf\n")
      expect read_file("torn.dxf") == drawing("torn", ["sheet.dxf"])
    } else {
      remove_file("torn.dxf")
      expect run_command("apply").stderr
        == "slips: torn.dxf has gone, and any slips for it are dropped\n"
    }

    expect run_command("status") == prints(["no reference awaits anyone"])
  })
}

test "a drawing that's mended after it has moved keeps a reference that was written there"
    with scenarios {
  with_project(() => {
    write_file("site.dxf", "AutoCAD Binary DXF")
    expect run_command("mv site.dxf plans/site.dxf").exit_code == 3
    write_file("plans/site.dxf", drawing("site", ["sheet.dxf", "../grid.dxf"]))
    expect run_command("apply").exit_code == 0
    expect read_file("plans/site.dxf") == drawing("site", ["../sheet.dxf", "../grid.dxf"])
  })
}

test "a DWG file can be renamed, and a move says that its own references aren't seen"
    with scenarios {
  with_project(() => {
    write_file("site.dwg", "AC1032")
    write_file("cover.dxf", drawing("cover", ["site.dwg"]))
    expect run_command("mv site.dwg plans/site.dwg") == prints([
      "moved site.dwg to plans/site.dwg",
      "applied slip 1 to cover.dxf",
      "  site.dwg -> plans/site.dwg",
      "not checked: the references inside 1 DWG file",
    ])
  })
}

test "a damaged ledger stops every command" with scenarios {
  with_project(() => {
    nameless = `{"ledger":{"entries":[{"pending":{"drawing":["a.dxf"],"edited_at":[]}}]}}`
    write_file(".slips/ledger.json", each("\{", nameless))
    result = run_command(each("status", "mv grid.dxf axes.dxf"))
    expect result.exit_code == 1 and result.stderr.contains("ledger.json is damaged")
  })
}

test "a holder applies its slips to its work on the way out" with scenarios {
  with_project(() => {
    ann = start_editing("sheet.dxf", "add=grid.dxf wait save")
    expect run_command("mv plans floors").stdout.contains("left slip 1 for sheet.dxf, held by ann")
    expect run_command("mv grid.dxf axes.dxf").exit_code == 0
    expect run_command("edit sheet.dxf editor").stderr.contains("sheet.dxf is held by ann")
    expect read_file("sheet.dxf") == drawing("sheet", ["plans/east.dxf"])
    status = run_command("status").stdout
    expect status.starts_with("sheet.dxf: slips 1 to 2, held by ann")
    expect status.contains("\n  plans/east.dxf -> floors/east.dxf\n")

    expect finish(ann) == prints([
      "applied slips 1 to 2 to sheet.dxf",
      "  plans/east.dxf -> floors/east.dxf",
      "  grid.dxf -> axes.dxf",
    ])
    expect read_file("sheet.dxf") == drawing("sheet", ["floors/east.dxf", "axes.dxf"])
    expect run_command("status") == prints(["no reference awaits anyone"])
  })
}

test "two holders' drawings can swap names, and each save goes to its own" with scenarios {
  with_project(() => {
    ann = start_editing("sheet.dxf", "add=grid.dxf save wait save")
    bob = start_editing("plans/east.dxf", "add=west.dxf wait save", holder: "bob")
    expect run_command("swap sheet.dxf plans/east.dxf").exit_code == 0
    expect finish(ann).exit_code == 0 and finish(bob).exit_code == 0
    expect read_file("plans/east.dxf") == drawing("sheet", ["../sheet.dxf", "../grid.dxf"])
    expect read_file("sheet.dxf") == drawing("east", ["grid.dxf", "plans/west.dxf"])
  })
}

test "the editor's exit code is passed on, and its saves are kept" with scenarios {
  with_project(() => {
    expect run_command("edit grid.dxf editor add=sheet.dxf save quit")
      == CommandResult { exit_code: 7 }
    expect read_file("grid.dxf") == drawing("grid", ["sheet.dxf"])
  })
}

test "an editor has to be named" with scenarios {
  with_project(() => {
    expect run_command(each("edit grid.dxf", "edit grid.dxf --")).exit_code == 2
    expect run_command("edit grid.dxf -- editor") == CommandResult {}
  })
}

test "a killed holder's work and slips are applied by the next command" with scenarios {
  with_project(() => {
    _ = start_editing("sheet.dxf", "add=grid.dxf save wait")
    expect run_command("swap grid.dxf plans/east.dxf").exit_code == 0
    power_loss()
    expect run_command("status").stdout.starts_with("sheet.dxf: slip 1, left by ann")
    expect run_command(
      each("apply", "edit sheet.dxf editor", "mv plans/west.dxf west.dxf")
    ).exit_code == 0
    expect read_file("sheet.dxf") == drawing("sheet", ["grid.dxf", "plans/east.dxf"])
  })
}

test "a save that was cut short is set aside, and the drawing is still corrected" with scenarios {
  with_project(() => {
    ann = start_editing("sheet.dxf", "wait tear")
    expect run_command("mv plans floors").exit_code == 0
    expect finish(ann).exit_code == 3
    expect read_file("sheet.dxf") == drawing("sheet", ["floors/east.dxf"])
    expect read_file("held-1.sheet.dxf.unmerged") == drawing("sheet").first_bytes(10)
  })
}

test "work is set aside if the drawing was changed or removed behind the holder's back"
    with scenarios {
  with_project(() => {
    ann = start_editing("grid.dxf", "add=sheet.dxf wait save")
    is_removed = each(true, false)
    if is_removed { remove_file("grid.dxf") } else { write_file("grid.dxf", drawing("other")) }
    expect run_command("apply") == CommandResult {}
    expect finish(ann).stderr.contains("ann's work on grid.dxf is kept, uncorrected, as held-1.")
    expect read_file("held-1.grid.dxf.unmerged") == drawing("grid", ["sheet.dxf"])
    expect read_file("grid.dxf") == if is_removed { none } else { drawing("other") }
  })
}

test "a move and status say which folder has the working copy of a drawing that has left it"
    with scenarios {
  with_project(() => {
    _ = start_editing("plans/east.dxf", "stay")
    line = "  working copy in plans: keep that folder"
    moved = run_command("mv plans/east.dxf data/east.dxf")
    expect moved.exit_code == 0 and moved.stdout.lines().last() == line
    status = run_command("status")
    expect status.exit_code == 0 and status.stdout.lines()[1] == line

    by_hand(() => io.remove_tree("plans"))
    expect not run_command("status").stdout.contains("keep that folder")
  })
}

test "a holder is told if its work was removed with a folder that looked empty" with scenarios {
  with_project(() => {
    ann = start_editing("plans/east.dxf", "add=west.dxf save wait")
    expect run_command("mv plans/east.dxf east.dxf").exit_code == 0
    expect run_command("mv plans/west.dxf west.dxf").exit_code == 0
    by_hand(() => io.remove_tree("plans"))
    is_killed = each(false, true)
    if is_killed { power_loss() }
    result = if is_killed { run_command("apply") } else { finish(ann) }
    expect result.exit_code == 3
    expect result.stderr
      == "slips: ann's working copy plans/.held-1.east.dxf has gone, with any work that was saved in it\n"
    expect reached_by("east") == ["grid"]
  })
}

test "no other drawing takes the name, and so the slips, of a held one that's missing"
    with scenarios {
  with_project(() => {
    _ = start_editing("sheet.dxf", "stay")
    remove_file("sheet.dxf")
    expect run_command("mv grid.dxf sheet.dxf")
      == refuses("sheet.dxf is missing, and still has slips")
  })
}

test "a holder doesn't write to a locked drawing that has replaced its own" with scenarios {
  with_project(() => {
    ann = start_editing("sheet.dxf", "wait")
    expect run_command("mv plans floors").exit_code == 0
    expect can_create("sheet.dxf", drawing("sheet", ["plans/west.dxf"]))
    _ = start_flock("sheet.dxf")
    expect finish(ann).exit_code == 1
    expect read_file("sheet.dxf") == drawing("sheet", ["plans/west.dxf"])
  })
}

test "a waiting program's file isn't rewritten if it has other hard links" with scenarios {
  with_project(() => {
    hard_link("sheet.dxf", "sheet.bak")
    ann = start_editing("sheet.dxf", "add=grid.dxf save wait")
    _ = start_waiting("sheet.dxf")
    show_waiters(["sheet.dxf"])
    expect finish(ann).stderr.contains("waiting for sheet.dxf will lock an old copy")
    expect read_file("sheet.dxf") == drawing("sheet", ["plans/east.dxf", "grid.dxf"])
    expect read_file("sheet.bak") == drawing("sheet", ["plans/east.dxf"])
  })
}

test "a save that went by a full path into another folder is set aside, wherever that folder goes"
    with scenarios {
  folder = each("plans", "notes")
  with_project(() => {
    write_file("floors/note.txt", "")
    ann = start_editing("plans/east.dxf", "add=west.dxf save wait")
    expect run_command("swap plans floors").exit_code == 0
    work = drawing("later", ["../grid.dxf", "../sheet.dxf"])
    save_in_place("plans/.held-1.east.dxf", work)
    if folder != "plans" { expect run_command("mv plans {folder}").exit_code == 0 }
    expect not run_command("status").stdout.contains("stray")
    result = finish(ann)
    expect result.exit_code == 3
    expect result.stderr
      == "slips: {folder}/.held-1.east.dxf may be ann's work on floors/east.dxf or a copy of a working copy, so it's kept, uncorrected, as {folder}/held-1.east.dxf.unmerged\n"
    expect read_file("{folder}/held-1.east.dxf.unmerged") == work
    expect reached_by("east") == ["grid", "west"]
  })
}

test "status shows a working copy that no hold accounts for" with scenarios {
  with_project(() => {
    write_file(".held-7.sheet.dxf", drawing("sheet"))
    expect run_command("status") == prints([
      "no reference awaits anyone",
      "stray: .held-7.sheet.dxf is a working copy that no hold accounts for",
    ])
  })
}

test "numbered slips lie beside the locked drawing, and follow it until they're applied"
    with scenarios {
  with_project(() => {
    ann = start_editing("plans/east.dxf", "wait")
    expect run_command("mv grid.dxf axes.dxf").exit_code == 0
    expect read_file("plans/east.dxf.slip-0001")
      == "Slip 1 for east.dxf: moved grid.dxf to axes.dxf\n  ../grid.dxf -> ../axes.dxf\n"
    expect read_file("plans/west.dxf.slip-0001") is none
    expect run_command("mv plans/east.dxf.slip-0001 note").exit_code == 1

    expect run_command("mv plans/east.dxf east.dxf").exit_code == 0
    expect read_file("plans/east.dxf.slip-0001") is none
    expect read_file("east.dxf.slip-0002")
      == "Slip 2 for east.dxf: moved plans/east.dxf to east.dxf\n  ../axes.dxf -> axes.dxf\n"

    remove_file("east.dxf.slip-0001")  // Throwing one away loses nothing.
    expect finish(ann).exit_code == 0
    expect read_file("east.dxf") == drawing("east", ["axes.dxf"])
    expect read_file("east.dxf.slip-0002") is none
  })
}

test "a file that's only named somewhat like a slip isn't removed" with scenarios {
  with_project(() => {
    write_file("sheet.dxf.slip-2", "the second slipway")
    expect run_command("apply") == CommandResult {}
    expect read_file("sheet.dxf.slip-2") == "the second slipway"
  })
}

test "the slip of a drawing with a very long name is removed once it's applied" with scenarios {
  with_project(() => {
    name = "site.{"x".repeat(195)}.dxf"
    write_file(name, drawing("site"))
    ann = start_editing(name, "wait")
    expect run_command("mv grid.dxf axes.dxf").exit_code == 0 and finish(ann).exit_code == 0
    expect not all_paths().any(path => path.contains(".slip-"))
  })
}

test "a holder's reference isn't taken to mean a drawing that was made later, somewhere else"
    with scenarios {
  with_project(() => {
    ann = start_editing("sheet.dxf", "add=plans/west.dxf wait save")
    expect run_command("mv plans/west.dxf west.dxf").exit_code == 0
    expect run_command("mv plans floors").exit_code == 0
    write_file("floors/west.dxf", drawing("new"))
    expect finish(ann).exit_code == 0
    expect reached_by("sheet") == ["east", "west"]
  })
}

test "a reference that such a program adds starts from the drawing, and not from the working copy"
    with scenarios {
  with_project(() => {
    ann = start_editing("sheet.dxf", "stay")
    expect run_command("mv sheet.dxf plans/sheet.dxf").exit_code == 0
    ann.signal(:kill)
    wait(1s)
    while_locked("plans/sheet.dxf", () => {
      save_in_place("plans/sheet.dxf", drawing("sheet", ["plans/east.dxf", "west.dxf"]))
      expect run_command("mv plans/west.dxf plans/north.dxf").exit_code == 0
      expect run_command("status").stdout.starts_with(
        "plans/sheet.dxf: slips 1 to 2, held by another program\n  plans/east.dxf -> east.dxf\n  west.dxf -> north.dxf\n"
      )
    })

    expect run_command("apply").exit_code == 0
    expect read_file("plans/sheet.dxf") == drawing("sheet", ["east.dxf", "north.dxf"])
  })
}

test "its slip lists that reference, and the old name is kept" with scenarios {
  with_project(() => {
    write_file("plan.dxf", drawing("plan"))
    for path in ["plans/east.dxf", "plans/west.dxf"] { write_file(path, drawing("empty")) }
    ann = start_editing("plan.dxf", "stay")
    expect run_command("mv plan.dxf plans/plan.dxf").exit_code == 0
    ann.signal(:kill)
    wait(1s)
    _ = start_flock("plans/plan.dxf")
    save_in_place("plans/plan.dxf", drawing("plan", ["../grid.dxf"]))
    expect run_command("mv grid.dxf axes.dxf").exit_code == 0
    expect read_file("plans/plan.dxf.slip-0002")
      == "Slip 2 for plan.dxf: moved grid.dxf to axes.dxf\n  ../grid.dxf -> ../axes.dxf\n"
    expect not can_create("grid.dxf")
  })
}

test "a drawing that a swap couldn't read is corrected later, with a warning" with scenarios {
  with_project(() => {
    set_mode("plans/west.dxf", 0)
    expect run_command(swap_grid_and_east).exit_code == 3
    set_mode("plans/west.dxf", 0o644)
    applied = run_command("apply")
    expect applied.exit_code == 3 and applied.stderr.count("but check that it didn't mean") == 2
    expect_settled()
  })
}

test "a holder that has already followed a swap by hand is told that it's been followed again"
    with scenarios {
  with_project(() => {
    ann = start_editing("plans/west.dxf", "wait")
    expect run_command(swap_grid_and_east).exit_code == 0
    write_file("plans/.held-1.west.dxf", drawing("west", ["east.dxf", "../grid.dxf"]))
    result = finish(ann)
    expect result.exit_code == 3
    expect result.stderr.contains(
      "plans/west.dxf: east.dxf was written again while names were changing. It now reaches grid.dxf, but check that it didn't mean plans/east.dxf\n"
    )
  })
}

test "a holder is told if a reference that it added could mean two drawings" with scenarios {
  with_project(() => {
    ann = start_editing("sheet.dxf", "add=grid.dxf wait save")
    expect run_command("swap grid.dxf plans/west.dxf").exit_code == 0
    result = finish(ann)
    expect result.exit_code == 3
    expect result.stderr.ends_with(
      "It now reaches grid.dxf, but check that it didn't mean plans/west.dxf\n"
    )
  })
}
