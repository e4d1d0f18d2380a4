// Moves and holds that meet kills, power cuts and a failing disk. Lists are in journal.tests.
import server/scenarios { CommandResult, main_host, power_loss, read_file, run_command, wait }
import ./scenes {
  all_paths, can_create, drawing, expect_settled, path_with_title, reached_by, show_waiters,
  start_editing, start_flock, start_waiting, swap_grid_and_east, title_at, with_project,
}

test "whatever fails during a rename and its recovery, apply finishes it" with scenarios {
  set_time_limit(120s)
  command = each(swap_grid_and_east, "mv plans/east.dxf east.dxf", "mv plans data/plans")
  with_project(() => {
    exit_code = simulate(() => {
      code = run_command(command).exit_code
      _ = run_command("apply")
      code
    })

    // If a move couldn't read a drawing, nobody knows which names its paths were written for.
    journal = read_file(".slips/ledger.json") else ""
    is_unsure = journal.count(`"number"`) > journal.count(`"first_seen"`)
    applied = run_command("apply")
    doubts = applied.stderr.lines()
    expect doubts.all(line => is_unsure and line.contains("but check that it didn't mean"))
    expect applied.exit_code == if doubts.is_empty() { 0 } else { 3 }
    expect_settled()
    if exit_code is 0 | 3 { expect title_at("plans/east.dxf") != "east" }
  })
}

test "a move isn't reported as made while a power cut could still undo it" with scenarios {
  set_time_limit(120s)
  syncs = each(0..=40)
  with_project(() => {
    main_host().edit_disk((edit disk) => disk.syncs_before_failure = syncs)
    exit_code = run_command(swap_grid_and_east).exit_code
    main_host().edit_disk((edit disk) => disk.syncs_before_failure = none)
    power_loss()
    if syncs == 40 { expect exit_code == 0 }  // So no sync was left out.
    expect run_command("apply").exit_code == 0
    expect_settled()
    if exit_code is 0 | 3 { expect title_at("grid.dxf") == "east" }
  })
}

test "a slip or a placeholder that was half written leaves nothing behind" with scenarios {
  set_time_limit(120s)
  with_project(() => {
    ann = start_editing("sheet.dxf", "stay")
    _ = simulate(only: [:crash], () => run_command("mv plans floors"))
    ann.signal(:term)
    _ = ann.wait_for_exit(10m)
    expect run_command("apply").exit_code == 0
    expect all_paths().size == 5  // The four drawings and their folder.
  })
}

test "an interrupted move is finished even if the drawing has been saved anew since"
    with scenarios {
  set_time_limit(120s)
  with_project(() => {
    _ = simulate(only: [:crash], () => run_command("mv grid.dxf axes.dxf"))
    expect can_create(path_with_title("grid"), drawing("grid"))
    expect run_command("apply").exit_code == 0
    expect_settled()
  })
}

test "whatever fails during a rename, a holder's reference is reported exactly while it's pending"
    with scenarios {
  set_time_limit(120s)
  with_project(() => {
    ann = start_editing("sheet.dxf", "add=grid.dxf save stay")
    _ = simulate(() => run_command("mv grid.dxf axes.dxf"))

    // If the fault ended the editor, its holder now applies the slip.
    wait(10s)
    is_pending = title_at("axes.dxf") == "grid" and reached_by("sheet") != ["east", "grid"]
    expect run_command("status").stdout.contains("\n  grid.dxf -> axes.dxf\n") == is_pending
    expect run_command("apply").exit_code == 0
    if is_pending and ann.exit_code() is none { expect not can_create("grid.dxf") }
    ann.signal(:term)
    _ = ann.wait_for_exit(10m)
    expect run_command("apply").exit_code == 0
    expect_settled(["east", "grid"])
  })
}

test "whatever fails as a locked drawing takes its name back, its slips follow it" with scenarios {
  set_time_limit(120s)
  with_project(() => {
    program = start_flock("plans/east.dxf")
    expect run_command("mv plans/east.dxf east.dxf").exit_code == 0
    _ = simulate(only: [:crash], () => run_command("mv east.dxf plans/east.dxf"))
    program.signal(:kill)
    wait(1s)
    path = path_with_title("east")
    expect can_create(path, drawing("east", ["../grid.dxf"]))  // It gets a new inode.
    expect run_command("apply").exit_code == 0
    expect_settled()
  })
}

test "whatever fails as a holder exits, its work is kept and its slips are applied once"
    with scenarios {
  set_time_limit(120s)
  with_project(() => {
    ann = start_editing("sheet.dxf", "add=grid.dxf save wait")
    expect run_command(swap_grid_and_east).exit_code == 0
    expect run_command("mv plans floors").exit_code == 0
    simulate(() => {
      ann.signal(:term)
      _ = ann.wait_for_exit(10m)
      _ = run_command("apply")
    })

    expect run_command("apply").exit_code == 0
    expect_settled(["east", "grid"])
    expect not all_paths().any(path => path.contains("held-") or path.contains(".slip"))
  })
}

test "whatever fails as a holder exits with a program waiting, its work is kept and corrected once"
    with scenarios {
  set_time_limit(120s)
  with_project(() => {
    ann = start_editing("sheet.dxf", "add=grid.dxf save wait")
    expect run_command(swap_grid_and_east).exit_code == 0
    waiter = start_waiting("sheet.dxf")
    show_waiters(["sheet.dxf"])
    simulate(() => {
      ann.signal(:term)
      _ = ann.wait_for_exit(10m)
    })

    waiter.signal(:kill)
    wait(1s)
    expect run_command("apply").exit_code == 0
    expect_settled(["east", "grid"])
    expect all_paths().size == 5  // The four drawings and their folder.
  })
}

test "whatever fails as a hold begins, the drawing can be held again" with scenarios {
  set_time_limit(120s)
  with_project(() => {
    _ = simulate(() => run_command("edit sheet.dxf editor"))
    expect run_command("edit sheet.dxf editor add=grid.dxf save") == CommandResult {}
    expect_settled(["east", "grid"])
  })
}
