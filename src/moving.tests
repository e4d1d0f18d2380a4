// What `mv` and `swap` do to drawings that are free, locked or unreadable.
import server/scenarios { CommandResult, read_file, remove_file, run_command, write_file }
import ./scenes {
  drawing, expect_settled, prints, set_mode, swap_grid_and_east, while_locked, with_project,
}

test "a move corrects the free drawings that it concerns, and no others" with scenarios {
  with_project(() => {
    expect run_command("mv grid.dxf plans/axes.dxf") == prints([
      "moved grid.dxf to plans/axes.dxf",
      "applied slip 1 to plans/east.dxf",
      "  ../grid.dxf -> axes.dxf",
      "applied slip 1 to plans/west.dxf",
      "  ../grid.dxf -> axes.dxf",
    ])
    expect read_file("plans/axes.dxf") == drawing("grid") and read_file("grid.dxf") is none
    expect read_file("plans/west.dxf") == drawing("west", ["axes.dxf", "east.dxf"])
    expect run_command("status") == prints(["no reference awaits anyone"])
  })
}

test "a drawing is corrected however deep it lies" with scenarios {
  with_project(() => {
    write_file("a/b/c/d/e/f/deep.DXF", drawing("deep", ["../../../../../../grid.dxf"]))
    expect run_command("mv grid.dxf a/b/grid.dxf").exit_code == 0
    expect read_file("a/b/c/d/e/f/deep.DXF") == drawing("deep", ["../../../../grid.dxf"])
  })
}

test "a swap corrects references to both drawings, and in both" with scenarios {
  with_project(() => {
    expect run_command("swap grid.dxf plans/east.dxf").exit_code == 0
    expect read_file("grid.dxf") == drawing("east", ["plans/east.dxf"])
    expect read_file("plans/west.dxf") == drawing("west", ["east.dxf", "../grid.dxf"])
    expect read_file("sheet.dxf") == drawing("sheet", ["grid.dxf"])
  })
}

test "a DWG file can be renamed, and a move says that its own references aren't seen"
    with scenarios {
  with_project(() => {
    write_file("site.dwg", "AC1032")
    write_file("cover.dxf", drawing("cover", ["site.dwg"]))
    expect run_command("mv site.dwg plans/site.dwg") == prints([
      "moved site.dwg to plans/site.dwg",
      "applied slip 1 to cover.dxf",
      "  site.dwg -> plans/site.dwg",
      "not checked: the references inside 1 DWG file",
    ])
  })
}

test "a drawing that another program has locked is left alone until it's free" with scenarios {
  with_project(() => {
    while_locked("sheet.dxf", () => {
      expect run_command("mv plans floors")
        == prints(["moved plans to floors", "left slip 1 for sheet.dxf, held by another program"])
      expect run_command("swap floors/east.dxf floors/west.dxf").exit_code == 0
      expect run_command("apply") == CommandResult {}
      expect read_file("sheet.dxf") == drawing("sheet", ["plans/east.dxf"])
      expect run_command("status") == prints([
        "sheet.dxf: slips 1 to 2, held by another program",
        "  plans/east.dxf -> floors/west.dxf",
        "kept: the old name plans",
      ])
    })

    expect run_command("apply")
      == prints(["applied slips 1 to 2 to sheet.dxf", "  plans/east.dxf -> floors/west.dxf"])
    expect run_command("apply") == CommandResult {}
    expect read_file("sheet.dxf") == drawing("sheet", ["floors/west.dxf"])
  })
}

test "an unreadable drawing keeps its slips until it's mended or removed" with scenarios {
  with_project(() => {
    write_file("torn.dxf", "0\nBLOCK\n1\ngrid.dxf\n")
    result = run_command("swap grid.dxf sheet.dxf")
    expect result.exit_code == 3
    expect result.stderr
      == "slips: torn.dxf keeps its slips for now: it's incomplete: there's no EOF record\n"
    expect run_command("status")
      == prints(["torn.dxf: slip 1, unreadable: it's incomplete: there's no EOF record"])
    if each(true, false) {
      write_file("torn.dxf", drawing("torn", ["grid.dxf"]))
      applied = run_command("apply")
      expect applied.exit_code == 3
      expect applied.stderr.ends_with("reaches sheet.dxf, but check that it didn't mean grid.dxf\n")
      expect read_file("torn.dxf") == drawing("torn", ["sheet.dxf"])
    } else {
      remove_file("torn.dxf")
      expect run_command("apply").stderr
        == "slips: torn.dxf has gone, and any slips for it are dropped\n"
    }

    expect run_command("status") == prints(["no reference awaits anyone"])
  })
}

test "a drawing that's mended after it has moved keeps a reference that was written there"
    with scenarios {
  with_project(() => {
    write_file("site.dxf", "AutoCAD Binary DXF")
    expect run_command("mv site.dxf plans/site.dxf").exit_code == 3
    write_file("plans/site.dxf", drawing("site", ["sheet.dxf", "../grid.dxf"]))
    expect run_command("apply").exit_code == 0
    expect read_file("plans/site.dxf") == drawing("site", ["../sheet.dxf", "../grid.dxf"])
  })
}

test "a drawing that a swap couldn't read is corrected later, with a warning" with scenarios {
  with_project(() => {
    set_mode("plans/west.dxf", 0)
    expect run_command(swap_grid_and_east).exit_code == 3
    set_mode("plans/west.dxf", 0o644)
    applied = run_command("apply")
    expect applied.exit_code == 3 and applied.stderr.count("but check that it didn't mean") == 2
    expect_settled()
  })
}
