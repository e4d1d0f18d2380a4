// Lists, through the real main.
import server/scenarios { CommandResult, read_file, remove_file, run_command, wait, write_file }
import ./scenes {
  can_create, drawing, expect_settled, finish, preview_and_run, prints, reached_by, refuses,
  run_list, set_mode, start_editing, start_flock, symbolic_link, title_at, with_project,
}

test "a list is one move, and exchanging its columns takes it back" with scenarios {
  with_project(() => {
    expect preview_and_run(
      "plans/east.dxf>floors/west.dxf;plans>floors;sheet.dxf>sheet.dxf;plans/west.dxf>grid.dxf;grid.dxf>floors/east.dxf"
    )
      == prints([
        "moved plans/east.dxf to floors/west.dxf",
        "moved plans to floors",
        "moved plans/west.dxf to grid.dxf",
        "moved grid.dxf to floors/east.dxf",
        "applied slip 1 to floors/west.dxf",
        "  ../grid.dxf -> east.dxf",
        "applied slip 1 to grid.dxf",
        "  ../grid.dxf -> floors/east.dxf",
        "  east.dxf -> floors/west.dxf",
        "applied slip 1 to sheet.dxf",
        "  plans/east.dxf -> floors/west.dxf",
      ])
    expect_settled()
    expect preview_and_run(
      "floors/west.dxf>plans/east.dxf;floors>plans;sheet.dxf>sheet.dxf;grid.dxf>plans/west.dxf;floors/east.dxf>grid.dxf"
    ).exit_code == 0
    expect read_file("plans/west.dxf") == drawing("west", ["../grid.dxf", "east.dxf"])
    expect_settled()
  })
}

test "a list that changes no name uses no slip number" with scenarios {
  with_project(() => {
    expect preview_and_run(each("", "plans>plans/")) == prints(["nothing to rename"])
    expect preview_and_run("grid.dxf>axes.dxf").stdout.contains("applied slip 1 ")
  })
}

test "a list's path starts from the project's top, and may lead out of it" with scenarios {
  with_project(() => {
    write_file("/tower/a", "")
    write_file("/list", "a\tb")
    expect run_command("-C /tower init") == CommandResult {}
    expect run_command("-C /tower rename lost").exit_code == 1
    expect run_command("-C /tower rename {each("../list", "/list")}") == prints(["moved a to b"])
  })
}

test "a held drawing gets one slip for a list" with scenarios {
  with_project(() => {
    ann = start_editing("sheet.dxf", "add=plans/west.dxf save wait")
    expect preview_and_run("plans/east.dxf>plans/west.dxf;plans/west.dxf>plans/north.dxf").stdout
      .contains("\nleft slip 1 for sheet.dxf, held by ann")
    expect read_file("sheet.dxf.slip-0001")
      == prints([
        "Slip 1 for sheet.dxf: moved plans/east.dxf to plans/west.dxf",
        "moved plans/west.dxf to plans/north.dxf",
        "  plans/east.dxf -> plans/west.dxf",
        "  plans/west.dxf -> plans/north.dxf",
      ]).stdout
    expect not can_create("plans/east.dxf")

    // A kept name may be taken by a drawing that was there already.
    expect preview_and_run("plans>floors;grid.dxf>floors/east.dxf").exit_code == 0
    expect finish(ann).exit_code == 0
    expect_settled(["east", "west"])
  })
}

test "every line at fault is given, whichever rule it breaks, and no name changes" with scenarios {
  with_project(() => {
    _ = start_editing("sheet.dxf", "stay")
    expect run_command("mv plans/east.dxf plans/north.dxf").exit_code == 0
    for name in ["new", "locked", "other", "gone", "last"] {
      write_file("{name}.dxf", drawing(name))
    }

    _ = start_flock("locked.dxf")
    _ = start_editing("gone.dxf", "stay")
    remove_file("gone.dxf")
    list = [
      "new.dxf>plans/east.dxf",
      "",
      "locked.dxf>free.dxf",
      "other.dxf>locked.dxf",
      `grid.dxf>a\b.dxf`,
      "lost.dxf>found.dxf",
      "last.dxf>gone.dxf",
      "plans/west.dxf>grid.dxf",
    ]
    expect preview_and_run(list.join(";")) == CommandResult {
      exit_code: 1,
      stderr: prints([
        "slips: line 1: plans/east.dxf is kept from new drawings while sheet.dxf still uses it",
        "slips: line 4: the program that has locked locked.dxf may save over whatever is named locked.dxf",
        "slips: line 5: plans/north.dxf refers to ../grid.dxf, and can't hold its new path",
        "slips: line 6: there's no lost.dxf",
        "slips: line 7: gone.dxf is missing, and still has slips",
      ]).stdout,
    }

    expect title_at("locked.dxf") == "locked" and title_at("grid.dxf") == "grid"
  })
}

test "a name that's kept for a plain lock goes along with its folder in one list too"
    with scenarios {
  with_project(() => {
    _ = start_flock("plans/west.dxf")
    list = "plans>floors;plans/west.dxf>floors/level1.dxf"
    expect preview_and_run("{list};grid.dxf>floors/west.dxf").stderr
      .starts_with("slips: line 3: the program that has locked")
    expect preview_and_run(list).exit_code == 0
    expect not can_create("floors/west.dxf") and not can_create("plans/west.dxf")
  })
}

test "a locked drawing's name goes along with the folder that it leaves, but not onto a file"
    with scenarios {
  with_project(() => {
    _ = start_flock("plans/west.dxf")
    write_file("floors/west.dxf", drawing("other"))
    list = "plans/west.dxf>plans/west.dxf;plans>floors;floors>plans;floors/west.dxf>"
    expect preview_and_run("{list}floors/west.dxf").stderr
      .starts_with("slips: line 2: the program that has locked")
    expect preview_and_run("{list}other.dxf").exit_code == 0
    expect not can_create("floors/west.dxf") and reached_by("sheet") == ["east"]
  })
}

test "a name that can't be kept is a warning, and doesn't stop the list" with scenarios {
  with_project(() => {
    _ = start_flock("plans/west.dxf")
    set_mode("data", 0o555)
    result = run_list("plans>floors;data>plans")
    expect result.exit_code == 3 and result.stderr.contains("can't tidy up")
    expect title_at("floors/west.dxf") == "west"
  })
}

test "a preview reckons with a killed holder's work and slips, and doesn't report them"
    with scenarios {
  with_project(() => {
    ann = start_editing("sheet.dxf", "add=grid.dxf save stay")
    expect run_command("mv grid.dxf axes.dxf").exit_code == 0
    ann.signal(:kill)
    wait(1s)
    write_file("new.dxf", drawing("new"))
    list = "axes.dxf>lines.dxf;new.dxf>grid.dxf"
    expect run_list(list, "--preview").stdout
      .ends_with("would correct sheet.dxf\n  axes.dxf -> lines.dxf\n")
    expect preview_and_run(list).stdout.starts_with("applied slip 1 to sheet.dxf\n")
  })
}

test "a preview reckons with work that would be set aside, and a drawing that has gone"
    with scenarios {
  with_project(() => {
    holders = [start_editing("sheet.dxf", "tear stay"), start_editing("plans/west.dxf", "stay")]
    for holder in holders { holder.signal(:kill) }
    wait(1s)
    remove_file("plans/west.dxf")
    write_file("note", "")
    (list, exit_code) =
      each(("note>held-1.sheet.dxf.unmerged", 1), ("plans/east.dxf>plans/west.dxf", 3))
    expect preview_and_run(list).exit_code == exit_code
  })
}

test "a preview tells of drawings that can't be corrected or read" with scenarios {
  with_project(() => {
    write_file("torn.dxf", "0\nBLOCK\n1\ngrid.dxf\n")
    write_file("site.dwg", "AC1032")
    list = "torn.dxf>plans/torn.dxf"
    expect run_list(list, "--preview") == CommandResult {
      ..prints([
        "would move torn.dxf to plans/torn.dxf",
        "would leave a slip for plans/torn.dxf, which can't be corrected yet",
        "not checked: the references inside 1 DWG file",
      ]),
      exit_code: 3,
      stderr: "slips: plans/torn.dxf keeps its slips for now: it's incomplete: there's no EOF record\n",
    }

    expect preview_and_run(list).exit_code == 3
  })
}

test "the line that breaks a reference through a symbolic link is blamed" with scenarios {
  with_project(() => {
    symbolic_link("plans", "latest")
    write_file("cover.dxf", drawing("cover", ["latest/west.dxf"]))
    line = each("plans>floors", "plans/west.dxf>west.dxf")
    expect preview_and_run("cover.dxf>front.dxf;{line};grid.dxf>axes.dxf") == refuses(
      "line 2: cover.dxf reaches latest/west.dxf through a symbolic link, which this would break"
    )
  })
}
