// A save that gets past a name that's kept for a plain lock has to be warned of.
// The locked plans/east.dxf ends up at `drawing`, and its program saves at `saved_at`.
import server/scenarios { CommandResult, HostProcess, run_command, wait, write_file }
import ./pauses { at_every_file_operation }
import ./scenes {
  drawing, finish, prints, save_with_backup, show_waiters, start_editing, start_flock,
  start_waiting, title_at, while_locked, with_project,
}

table Miss   | commands: Str                                      | saved_at: Str     | drawing: Str {
  file       | "mv plans/east.dxf east.dxf"                       | "plans/east.dxf"  | "east.dxf"
  folder     | "mv plans floors"                                  | "plans/east.dxf"  | "floors/east.dxf"
  on_the_way | "mv plans/east.dxf east.dxf;mv east.dxf north.dxf" | "east.dxf"        | "north.dxf"
  carried    | "mv plans/east.dxf east.dxf;mv plans floors"       | "floors/east.dxf" | "east.dxf"
}

const applying: List<Text> = [
  "apply",
  "mv sheet.dxf cover.dxf",
  "swap sheet.dxf grid.dxf",
  "cp sheet.dxf cover.dxf",
  "rename -",
  "edit DRAWING editor",
]

fn warns_of(result: CommandResult, miss: Miss) -> Bool {
  words = result.stderr.words().list()
  result.exit_code == 3 and words.has(miss.saved_at) and words.has(miss.drawing)
}

test "a file at any name that's kept for a lock is warned of, until any command applies the slips"
    with scenarios {
  set_time_limit(120s)
  (miss, command, has_waited) = (each(Miss.all), each(applying), each(false, true))
  is_moved_later = each(false, true)
  with_project(() => {
    holder: HostProcess? = if has_waited { start_editing("plans/east.dxf", "wait") } else { none }
    program = if has_waited {
      start_waiting("plans/east.dxf")
    } else {
      start_flock("plans/east.dxf")
    }

    if has_waited { show_waiters(["plans/east.dxf"]) }
    for move in miss.commands.split(';') { expect run_command(move).exit_code == 0 }
    if holder is some(ann) { expect finish(ann).exit_code == 0 }
    show_waiters([])
    expect run_command("status").exit_code == 0

    save_with_backup(miss.saved_at, drawing("work"))
    if is_moved_later { expect run_command("mv data spare").exit_code == 0 }
    expect warns_of(run_command("status"), miss)
    program.signal(:kill)
    wait(1s)
    expect warns_of(run_command("status"), miss)
    expect warns_of(run_command(command.replace("DRAWING", miss.drawing), input: ""), miss)
    expect title_at(miss.saved_at) == "work" and title_at(miss.drawing) == "east"
    expect run_command("status").exit_code == 0
  })
}

test "a missed save is warned of if its program saves and unlocks at any moment of an apply"
    with scenarios {
  set_time_limit(120s)
  at_every_file_operation((edit pause) => {
    program = start_flock("plans/east.dxf")
    expect run_command(Miss.file.commands).exit_code == 0
    (first, saved) = pause.during(
      () => run_command("apply"),
      _ => {
        save_with_backup(Miss.file.saved_at, drawing("work"))
        program.signal(:kill)
        wait(1s)
      },
    )

    if saved is not none {
      expect warns_of(first, :file) or warns_of(run_command("apply"), :file)
    }
  })
}

test "an older file that took a drawing's name after its lock had ended isn't warned of"
    with scenarios {
  with_project(() => {
    write_file("site.dxf", "AutoCAD Binary DXF")
    program = start_flock("site.dxf")
    expect run_command("mv site.dxf plot.dxf").exit_code == 0
    program.signal(:kill)
    wait(1s)
    expect run_command("mv sheet.dxf site.dxf").stdout.starts_with("moved")
    expect run_command("status").exit_code == 0
  })
}

test "a save that gets past a locked drawing's kept name is warned of, and both files stay"
    with scenarios {
  with_project(() => {
    while_locked("grid.dxf", () => {
      expect run_command("mv grid.dxf axes.dxf").exit_code == 0
      save_with_backup("grid.dxf", drawing("work"))
    })

    for command in ["status", "apply"] {
      result = run_command(command)
      expect result.exit_code == 3
      expect result.stderr
        == "slips: grid.dxf has appeared at an old name of axes.dxf, so it may have work that axes.dxf lacks\n"
    }

    expect title_at("grid.dxf") == "work" and title_at("axes.dxf") == "grid"
    expect run_command("status") == prints(["no reference awaits anyone"])
  })
}
