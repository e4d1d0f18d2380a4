// Holders, programs and other commands that act in the middle of a move or a hold.
import server/scenarios { HostProcess, check_concurrent, read_file, run_command, wait }
import ./pauses { at_every_file_operation }
import ./scenes {
  can_create, drawing, expect_settled, finish, reached_by, save_in_place, start_editing,
  start_flock, swap_grid_and_east, with_project,
}

test "a slip that's left at any moment of a hold is applied exactly once" with scenarios {
  set_time_limit(120s)
  at_every_file_operation((edit pause) => {
    (held, swapped) = pause.during(
      () => run_command("edit sheet.dxf editor save"),
      _ => run_command(swap_grid_and_east),
    )

    expect held.exit_code == 0 and (swapped?.exit_code else 0) == 0
    expect_settled()
  })
}

test "a holder that exits at any moment of a move applies its slip exactly once" with scenarios {
  set_time_limit(120s)
  at_every_file_operation((edit pause) => {
    ann = start_editing("sheet.dxf", "add=grid.dxf save wait")
    (swapped, exited) = pause.during(() => run_command(swap_grid_and_east), _ => ann.signal(:term))
    if exited is none { ann.signal(:term) }
    expect swapped.exit_code == 0 and finish(ann).stderr == ""
    expect_settled(["east", "grid"])
  })
}

test "a program that saves and unlocks at any moment of a move doesn't miss its slip"
    with scenarios {
  set_time_limit(120s)
  at_every_file_operation((edit pause) => {
    program = start_flock("sheet.dxf")
    (moved, exited) =
      pause.during(() => run_command("mv grid.dxf axes.dxf"), _ => save_and_exit(program))

    if exited is none { save_and_exit(program) }
    expect moved.exit_code == 0 and run_command("apply").exit_code == 0
    expect_settled(["east", "grid"])
  })
}

// The reference to the grid was typed before the move began.
fn save_and_exit(program: HostProcess) {
  save_in_place("sheet.dxf", drawing("sheet", ["plans/east.dxf", "grid.dxf"]))
  program.signal(:kill)
  wait(1s)
}

test "a drawing that's locked at any moment of a move isn't written to until it's free"
    with scenarios {
  set_time_limit(120s)
  at_every_file_operation((edit pause) => {
    (moved, locked) = pause.during(
      () => run_command("mv grid.dxf axes.dxf"),
      _ => (start_flock("plans/east.dxf"), read_file("plans/east.dxf")),
    )

    expect moved.exit_code == 0
    if locked is some((program, contents)) and program.stdout() == "locked\n" {
      expect read_file("plans/east.dxf") == contents
    }

    if locked is some((program, _)) { program.signal(:kill) }
    wait(1s)
    expect run_command("apply").exit_code == 0
    expect_settled()
  })
}

test "a save that ignores locks isn't lost to a correction that was made before it" with scenarios {
  set_time_limit(120s)
  at_every_file_operation((edit pause) => {
    (_, saved) =
      pause.during(() => run_command("mv grid.dxf axes.dxf"), _ => save_unless_installing())

    expect run_command("apply").exit_code == 0
    if saved == true { expect reached_by("east") == ["sheet"] }
  })
}

// Once the journal has the step, the last look at the drawing may be past, and then nothing can
// protect a save.
fn save_unless_installing() -> Bool {
  if read_file(".slips/ledger.json") is some(journal) and journal.contains("installing") {
    return false
  }

  can_create("plans/east.dxf", drawing("east", ["../sheet.dxf"]))
}

test "renames at the same time act as if one came after the other" with scenarios {
  set_time_limit(120s)
  with_project(
    () => check_concurrent(
      swap_grid_and_east,
      each("mv plans floors", swap_grid_and_east, "status"),
    )
  )
}
