// Names that are kept for a program that has a plain lock, or is waiting for a holder's.
import server/scenarios { CommandResult, HostProcess, read_file, run_command, wait, write_file }
import ./pauses { at_every_file_operation }
import ./scenes {
  can_create, drawing, expect_settled, finish, preview_and_run, prints, refuses, show_waiters,
  start_editing, start_flock, start_waiting, while_locked, with_project,
}

test "no file takes the name under which another program has a drawing open" with scenarios {
  with_project(() => {
    while_locked("grid.dxf", () => {
      expect run_command("swap grid.dxf sheet.dxf")
        == refuses("the program that has locked grid.dxf may save over whatever is named grid.dxf")
      expect run_command("mv grid.dxf axes.dxf").exit_code == 0
      expect run_command("mv sheet.dxf grid.dxf")
        == refuses("the program that has locked axes.dxf may save over whatever is named grid.dxf")
      expect run_command("mv axes.dxf grid.dxf").exit_code == 0
    })

    expect run_command("swap grid.dxf sheet.dxf").exit_code == 0
  })
}

test "no file takes the name of a drawing that a program locked after its holder was killed"
    with scenarios {
  with_project(() => {
    start_editing("grid.dxf", "stay").signal(:kill)
    wait(1s)
    _ = start_flock("grid.dxf")
    expect run_command("swap grid.dxf sheet.dxf")
      == refuses("the program that has locked grid.dxf may save over whatever is named grid.dxf")
  })
}

test "no file takes a held drawing's name while a program waits for its lock, or then has it"
    with scenarios {
  with_project(() => {
    ann = start_editing("grid.dxf", "add=sheet.dxf save wait")
    waiter = start_waiting("grid.dxf")
    show_waiters(["grid.dxf"])
    expect run_command("swap grid.dxf sheet.dxf")
      == refuses("the program that has locked grid.dxf may save over whatever is named grid.dxf")
    expect run_command("mv grid.dxf axes.dxf").exit_code == 0
    refusal =
      refuses("the program that has locked axes.dxf may save over whatever is named grid.dxf")
    expect run_command("mv sheet.dxf grid.dxf") == refusal and not can_create("grid.dxf")

    expect finish(ann) == prints(["applied slip 1 to axes.dxf"])
    show_waiters([])
    expect read_file("axes.dxf") == drawing("grid", ["sheet.dxf"])
    expect run_command("mv sheet.dxf grid.dxf") == refusal and not can_create("grid.dxf")

    waiter.signal(:kill)
    wait(1s)
    expect run_command("mv sheet.dxf grid.dxf").exit_code == 0
  })
}

test "a held drawing's old name is free again once the waiting program gives up" with scenarios {
  with_project(() => {
    _ = start_editing("grid.dxf", "stay")
    waiter = start_waiting("grid.dxf")
    show_waiters(["grid.dxf"])
    expect run_command("mv grid.dxf axes.dxf").exit_code == 0 and not can_create("grid.dxf")
    waiter.signal(:kill)
    show_waiters([])
    write_file("new.dxf", drawing("new"))
    expect preview_and_run("new.dxf>grid.dxf").exit_code == 0
    expect run_command("status").exit_code == 0
  })
}

test "the names that a drawing has had under a plain lock are kept until its slips are applied"
    with scenarios {
  with_project(() => {
    while_locked("sheet.dxf", () => {
      expect run_command("mv sheet.dxf level1.dxf").exit_code == 0
      expect run_command("swap plans/east.dxf plans/west.dxf").exit_code == 0
      expect not can_create("sheet.dxf")
      expect run_command("mv level1.dxf level2.dxf").exit_code == 0
      expect run_command("status").stdout
        .ends_with("\nkept: the old name level1.dxf\nkept: the old name sheet.dxf\n")
      expect run_command("mv level2.dxf sheet.dxf").exit_code == 0
    })

    // This looks at the kept names, but applies only its own drawing's slips.
    expect run_command("edit grid.dxf editor") == CommandResult {}
    expect not can_create("level1.dxf") and not can_create("level2.dxf")
    expect run_command("apply").exit_code == 0
    expect_settled()
  })
}

test "a locked drawing's old name is kept when it was its folder that was renamed" with scenarios {
  with_project(() => {
    while_locked("plans/west.dxf", () => {
      expect run_command("mv plans/east.dxf east.dxf").exit_code == 0
      expect run_command("mv plans floors").exit_code == 0
      expect not can_create("plans/west.dxf")
      expect run_command("mv data plans").exit_code == 0
      expect not can_create("plans/west.dxf")
    })

    expect run_command("apply").exit_code == 0 and can_create("plans/west.dxf")
  })
}

test "a name that's kept for a plain lock goes along with its folder" with scenarios {
  with_project(() => {
    while_locked("plans/west.dxf", () => {
      expect run_command("mv plans/west.dxf plans/level1.dxf").exit_code == 0
      expect run_command("mv plans floors").exit_code == 0
      expect not can_create("floors/west.dxf") and not can_create("plans/west.dxf")
      expect run_command("mv grid.dxf floors/west.dxf") == refuses(
        "the program that has locked floors/level1.dxf may save over whatever is named floors/west.dxf"
      )
      expect run_command("swap floors data").exit_code == 0
      expect not can_create("data/west.dxf") and not can_create("floors/west.dxf")
      expect run_command("mv data/level1.dxf data/west.dxf").exit_code == 0
    })

    expect run_command("apply").exit_code == 0 and can_create("floors/west.dxf")
  })
}

test "a drawing that can't be read keeps its old name only if it was locked" with scenarios {
  with_project(() => {
    write_file("site.dxf", "AutoCAD Binary DXF")
    is_locked = each(true, false)
    program: HostProcess? = if is_locked { start_flock("site.dxf") } else { none }
    expect run_command("mv site.dxf plot.dxf").exit_code == if is_locked { 0 } else { 3 }
    if program is some(running) { running.signal(:kill) }
    wait(1s)
    write_file("new.dxf", drawing("new"))
    expect run_command("mv new.dxf site.dxf").exit_code == if is_locked { 1 } else { 3 }
  })
}

test "a waiting program's name stays kept, though the holder is killed at any moment of its exit"
    with scenarios {
  set_time_limit(120s)
  at_every_file_operation((edit pause) => {
    ann = start_editing("grid.dxf", "stay")

    // A simulated program polls as it waits, and could be killed instead. So it starts afterward.
    show_waiters(["grid.dxf"])
    expect run_command("mv grid.dxf axes.dxf").exit_code == 0
    _ = pause.kill_during(() => {
      ann.signal(:term)
      _ = ann.wait_for_exit(10m)
    })

    wait(1s)
    show_waiters([])
    expect start_flock("axes.dxf").stdout() == "locked\n"
    expect run_command("mv sheet.dxf grid.dxf").exit_code == 1 and not can_create("grid.dxf")
  })
}
