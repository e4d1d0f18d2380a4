// These tests run the real main on a simulated machine.
import server/scenarios { CommandResult, read_file, remove_file, run_command, write_file }
import ./scenes {
  all_paths, drawing, expect_settled, finish, hard_link, prints, refuses, set_mode, start_editing,
  swap_grid_and_east, while_locked, with_project,
}

test "commands need a project" with scenarios {
  with_project(() => {
    expect run_command("-C plans status")
      == refuses("plans isn't a project's top: use -C, or run `slips init`")
    write_file("plans/.slips/lock", "")
    expect run_command("status") == refuses("plans is another project, inside this one")
  })
}

test "a project can't be made inside another" with scenarios {
  with_project(() => {
    write_file("plans/old/note.txt", "")
    folder = each("plans", "plans/old")
    expect run_command("-C {folder} init")
      == refuses("{folder} is inside the project /here: run commands there, or name it with -C")
    expect run_command("init") == CommandResult {}
    expect run_command("status") == prints(["no reference awaits anyone"])
  })
}

test "status shows broken references and unreadable drawings" with scenarios {
  with_project(() => {
    expect run_command("status") == prints(["no reference awaits anyone"])
    write_file("a.dxf", drawing("a", ["grid.dxf", "lost.dxf", "../outside.dxf", `C:\b.dxf`]))
    write_file("b.DXF", "0\nSECTION\n")
    write_file(".hidden.dxf", "")
    expect run_command("status") == prints([
      "no reference awaits anyone",
      "broken: a.dxf refers to lost.dxf, which isn't there",
      "unreadable: b.DXF: it's incomplete: there's no EOF record",
    ])
  })
}

test "a move corrects the free drawings that it concerns, and no others" with scenarios {
  with_project(() => {
    expect run_command("mv grid.dxf plans/axes.dxf") == prints([
      "moved grid.dxf to plans/axes.dxf",
      "applied slip 1 to plans/east.dxf",
      "  ../grid.dxf -> axes.dxf",
      "applied slip 1 to plans/west.dxf",
      "  ../grid.dxf -> axes.dxf",
    ])
    expect read_file("plans/axes.dxf") == drawing("grid") and read_file("grid.dxf") is none
    expect read_file("plans/west.dxf") == drawing("west", ["axes.dxf", "east.dxf"])
    expect run_command("status") == prints(["no reference awaits anyone"])
  })
}

test "a drawing is corrected however deep it lies" with scenarios {
  with_project(() => {
    write_file("a/b/c/d/e/f/deep.DXF", drawing("deep", ["../../../../../../grid.dxf"]))
    expect run_command("mv grid.dxf a/b/grid.dxf").exit_code == 0
    expect read_file("a/b/c/d/e/f/deep.DXF") == drawing("deep", ["../../../../grid.dxf"])
  })
}

test "two free drawings that are hard links to one file are both corrected" with scenarios {
  with_project(() => {
    hard_link("sheet.dxf", "twin.dxf")
    expect run_command("mv plans floors").exit_code == 0
    expect read_file("twin.dxf") == drawing("sheet", ["floors/east.dxf"])
  })
}

test "a swap corrects references to both drawings, and in both" with scenarios {
  with_project(() => {
    expect run_command("swap grid.dxf plans/east.dxf").exit_code == 0
    expect read_file("grid.dxf") == drawing("east", ["plans/east.dxf"])
    expect read_file("plans/west.dxf") == drawing("west", ["east.dxf", "../grid.dxf"])
    expect read_file("sheet.dxf") == drawing("sheet", ["grid.dxf"])
  })
}

test "a drawing that another program has locked is left alone until it's free" with scenarios {
  with_project(() => {
    while_locked("sheet.dxf", () => {
      expect run_command("mv plans floors")
        == prints(["moved plans to floors", "left slip 1 for sheet.dxf, held by another program"])
      expect run_command("swap floors/east.dxf floors/west.dxf").exit_code == 0
      expect run_command("apply") == CommandResult {}
      expect read_file("sheet.dxf") == drawing("sheet", ["plans/east.dxf"])
      expect run_command("status") == prints([
        "sheet.dxf: slips 1 to 2, held by another program",
        "  plans/east.dxf -> floors/west.dxf",
        "kept: the old name plans",
      ])
    })

    expect run_command("apply")
      == prints(["applied slips 1 to 2 to sheet.dxf", "  plans/east.dxf -> floors/west.dxf"])
    expect run_command("apply") == CommandResult {}
    expect read_file("sheet.dxf") == drawing("sheet", ["floors/west.dxf"])
  })
}

test "an unreadable drawing keeps its slips until it's mended or removed" with scenarios {
  with_project(() => {
    write_file("torn.dxf", "0\nBLOCK\n1\ngrid.dxf\n")
    result = run_command("swap grid.dxf sheet.dxf")
    expect result.exit_code == 3
    expect result.stderr
      == "slips: torn.dxf keeps its slips for now: it's incomplete: there's no EOF record\n"
    expect run_command("status")
      == prints(["torn.dxf: slip 1, unreadable: it's incomplete: there's no EOF record"])
    if each(true, false) {
      write_file("torn.dxf", drawing("torn", ["grid.dxf"]))
      applied = run_command("apply")
      expect applied.exit_code == 3
      expect applied.stderr.ends_with("reaches sheet.dxf, but check that it didn't mean grid.dxf\n")
      expect read_file("torn.dxf") == drawing("torn", ["sheet.dxf"])
    } else {
      remove_file("torn.dxf")
      expect run_command("apply").stderr
        == "slips: torn.dxf has gone, and any slips for it are dropped\n"
    }

    expect run_command("status") == prints(["no reference awaits anyone"])
  })
}

test "a drawing that's mended after it has moved keeps a reference that was written there"
    with scenarios {
  with_project(() => {
    write_file("site.dxf", "AutoCAD Binary DXF")
    expect run_command("mv site.dxf plans/site.dxf").exit_code == 3
    write_file("plans/site.dxf", drawing("site", ["sheet.dxf", "../grid.dxf"]))
    expect run_command("apply").exit_code == 0
    expect read_file("plans/site.dxf") == drawing("site", ["../sheet.dxf", "../grid.dxf"])
  })
}

test "a DWG file can be renamed, and a move says that its own references aren't seen"
    with scenarios {
  with_project(() => {
    write_file("site.dwg", "AC1032")
    write_file("cover.dxf", drawing("cover", ["site.dwg"]))
    expect run_command("mv site.dwg plans/site.dwg") == prints([
      "moved site.dwg to plans/site.dwg",
      "applied slip 1 to cover.dxf",
      "  site.dwg -> plans/site.dwg",
      "not checked: the references inside 1 DWG file",
    ])
  })
}

test "a damaged ledger stops every command" with scenarios {
  with_project(() => {
    nameless = `{"ledger":{"entries":[{"pending":{"drawing":["a.dxf"],"edited_at":[]}}]}}`
    write_file(".slips/ledger.json", each("\{", nameless))
    result = run_command(each("status", "mv grid.dxf axes.dxf"))
    expect result.exit_code == 1 and result.stderr.contains("ledger.json is damaged")
  })
}

test "an editor has to be named" with scenarios {
  with_project(() => {
    expect run_command(each("edit grid.dxf", "edit grid.dxf --")).exit_code == 2
    expect run_command("edit grid.dxf -- editor") == CommandResult {}
  })
}

test "status shows a working copy that no hold accounts for" with scenarios {
  with_project(() => {
    write_file(".held-7.sheet.dxf", drawing("sheet"))
    expect run_command("status") == prints([
      "no reference awaits anyone",
      "stray: .held-7.sheet.dxf is a working copy that no hold accounts for",
    ])
  })
}

test "numbered slips lie beside the locked drawing, and follow it until they're applied"
    with scenarios {
  with_project(() => {
    ann = start_editing("plans/east.dxf", "wait")
    expect run_command("mv grid.dxf axes.dxf").exit_code == 0
    expect read_file("plans/east.dxf.slip-0001")
      == "Slip 1 for east.dxf: moved grid.dxf to axes.dxf\n  ../grid.dxf -> ../axes.dxf\n"
    expect read_file("plans/west.dxf.slip-0001") is none
    expect run_command("mv plans/east.dxf.slip-0001 note").exit_code == 1

    expect run_command("mv plans/east.dxf east.dxf").exit_code == 0
    expect read_file("plans/east.dxf.slip-0001") is none
    expect read_file("east.dxf.slip-0002")
      == "Slip 2 for east.dxf: moved plans/east.dxf to east.dxf\n  ../axes.dxf -> axes.dxf\n"

    remove_file("east.dxf.slip-0001")  // Throwing one away loses nothing.
    expect finish(ann).exit_code == 0
    expect read_file("east.dxf") == drawing("east", ["axes.dxf"])
    expect read_file("east.dxf.slip-0002") is none
  })
}

test "a file that's only named somewhat like a slip isn't removed" with scenarios {
  with_project(() => {
    write_file("sheet.dxf.slip-2", "the second slipway")
    expect run_command("apply") == CommandResult {}
    expect read_file("sheet.dxf.slip-2") == "the second slipway"
  })
}

test "the slip of a drawing with a very long name is removed once it's applied" with scenarios {
  with_project(() => {
    name = "site.{"x".repeat(195)}.dxf"
    write_file(name, drawing("site"))
    ann = start_editing(name, "wait")
    expect run_command("mv grid.dxf axes.dxf").exit_code == 0 and finish(ann).exit_code == 0
    expect not all_paths().any(path => path.contains(".slip-"))
  })
}

test "a drawing that a swap couldn't read is corrected later, with a warning" with scenarios {
  with_project(() => {
    set_mode("plans/west.dxf", 0)
    expect run_command(swap_grid_and_east).exit_code == 3
    set_mode("plans/west.dxf", 0o644)
    applied = run_command("apply")
    expect applied.exit_code == 3 and applied.stderr.count("but check that it didn't mean") == 2
    expect_settled()
  })
}
