// Lists that are interrupted, and what the journal shares with earlier versions.
import sim
import server/scenarios {
  CommandResult, check_concurrent, main_host, power_loss, read_file, remove_file, run_command,
  write_file,
}
import ./pauses { at_every_file_operation }
import ./scenes {
  all_paths, by_hand, drawing, expect_settled, finish, path_with_title, run_list, start_editing,
  start_flock, title_at, with_project,
}

// `homes` are where the grid and the two plans end up.
table Sample | list: Str | homes: Str {
  cycle      | "grid.dxf>plans/east.dxf;plans/east.dxf>plans/west.dxf;plans/west.dxf>grid.dxf" | "plans/east.dxf plans/west.dxf grid.dxf"
  nested     | "plans>floors/old;data>floors;plans/east.dxf>floors/a.dxf;grid.dxf>floors/old/east.dxf" | "floors/old/east.dxf floors/a.dxf floors/old/west.dxf"
}

const finished = "finished an interrupted list of renames\n"
const taken_back = "took back an interrupted list of renames\n"
const warning = "slips: a list of renames is unfinished: run `slips apply`\n"

// Returns whether the list has been made, and expects that it's otherwise as if it never began.
fn is_whole(sample: Sample) -> Bool {
  homes = ["grid", "east", "west"].map(title => path_with_title(title)).join(" ")
  if homes != sample.homes { expect homes == "grid.dxf plans/east.dxf plans/west.dxf" }
  expect not all_paths().any(path => path.contains(".slips-"))
  homes == sample.homes
}

test "whatever fails during a list and its recovery, it's made whole or not at all" with scenarios {
  set_time_limit(120s)
  sample = each(Sample.all)
  with_project(() => {
    exit_code = simulate(() => {
      code = run_list(sample.list).exit_code
      _ = run_command("apply")
      code
    })

    // If a list couldn't read a drawing, nobody knows which names its paths were written for.
    is_unsure = journal_text().count(`"number"`) > journal_text().count(`"first_seen"`)
    applied = run_command("apply")
    doubts = applied.stderr.lines()
    expect doubts.all(line => is_unsure and line.contains("but check that it didn't mean"))
    expect applied.exit_code == if doubts.is_empty() { 0 } else { 3 }
    power_loss()
    expect_settled()
    expect is_whole(sample) or exit_code is not 0 | 3
  })
}

fn journal_text() -> Text { read_file(".slips/ledger.json") else "" }

test "after a kill, status and a preview only warn until the next command has said how the list ended"
    with scenarios {
  set_time_limit(120s)
  sample = each(Sample.all)
  at_every_file_operation((edit pause) => {
    ann = start_editing("sheet.dxf", "add=grid.dxf save stay")
    _ = pause.kill_during(() => run_list(sample.list))
    status = run_command("status")
    if status.exit_code != 0 {
      expect status == CommandResult { exit_code: 3, stderr: warning }
      expect run_list("sheet.dxf>cover.dxf", "--preview") == status
    }

    ann.signal(:term)
    said = finish(ann).stdout
    expect_settled(["east", "grid"])
    ending = if is_whole(sample) { finished } else { taken_back }
    expect said.starts_with(ending) == (status.exit_code == 3)
  })
}

test "a list whose disk fails once is taken back, unless it's reported as made" with scenarios {
  set_time_limit(120s)
  (sample, changes) = (each(Sample.all), each(0..=80))
  with_project(() => {
    main_host().edit_disk((edit disk) => disk.failing_changes = [changes])
    exit_code = run_list(sample.list).exit_code
    main_host().edit_disk((edit disk) => disk.failing_changes = [])
    if changes == 80 { expect exit_code == 0 }  // So no change was left out.
    if exit_code == 1 {
      expect not is_whole(sample)
    } else {
      expect exit_code is 0 | 3 and run_command("apply").exit_code == 0 and is_whole(sample)
    }

    expect_settled()
  })
}

// Another program saves a file under each name that the cycle has left open.
fn take_open_names() -> List<Text> {
  open = ["grid.dxf", "plans/east.dxf", "plans/west.dxf"].filter(path => title_at(path) is none)
  for path in open { write_file(path, drawing("intruder")) }
  open.map(path => copy path)
}

test "a name that's taken meanwhile is never replaced, and the list goes on once it's free"
    with scenarios {
  set_time_limit(120s)
  is_killed = each(true, false)
  at_every_file_operation((edit pause) => {
    (first, some(taken)) = pause.during(
      () => run_list(Sample.cycle.list),
      caller => {
        if is_killed { sim.kill(caller) }
        take_open_names()
      },
    ) else return

    if taken.is_empty() { return }
    if not is_killed { expect first.exit_code == 1 }
    stuck = run_command("mv sheet.dxf cover.dxf")
    expect stuck.exit_code == 1 and stuck.stdout == ""
    expect taken.any(path => stuck.stderr.contains("something else is in the way at {path}"))
    expect taken.all(path => title_at(path) == "intruder")
    expect run_command("status").stderr == warning

    for path in taken { remove_file(path) }
    said = run_command("apply").stdout
    expect said.starts_with(if is_whole(:cycle) { finished } else { taken_back })
    expect_settled()
  })
}

test "a killed list that the disk won't let finish is taken back" with scenarios {
  set_time_limit(120s)
  at_every_file_operation((edit pause) => {
    write_file("shut/note", "")
    main_host().edit_disk((edit disk) => disk.mount("shut"))
    list = "plans>floors;grid.dxf>shut/grid.dxf"
    (first, was_killed) = pause.kill_during(() => run_list(list))
    if not was_killed {
      expect first.exit_code == 1
        and first.stderr.starts_with("slips: the list has been taken back\n")
    } else {
      expect run_command("apply").exit_code == 0
    }

    expect not is_whole(:cycle)
    expect_settled()
  })
}

test "a hold can begin with a killed list, under a name that the list has yet to give"
    with scenarios {
  set_time_limit(120s)
  at_every_file_operation((edit pause) => {
    _ = start_flock("plans/west.dxf")
    write_file("spare/new.dxf", drawing("new"))
    _ = pause.kill_during(() => run_list("plans>floors;spare>plans"))
    held = run_command("edit plans/new.dxf editor")
    expect held.stderr
      == if title_at("plans/new.dxf") == "new" {
        ""
      } else {
        "slips: there's no drawing plans/new.dxf\n"
      }

    expect run_command("status").exit_code == 0
  })
}

test "a killed list waits for a folder that has been moved by other means" with scenarios {
  set_time_limit(120s)
  at_every_file_operation((edit pause) => {
    _ = pause.kill_during(() => run_list(Sample.cycle.list))
    if not all_paths().any(path => path.starts_with("plans/.slips-parked")) { return }
    by_hand(() => io.rename("plans", "aside"))
    expect run_command("apply").stderr.contains("the folder plans has gone")
    by_hand(() => io.rename("aside", "plans"))
    said = run_command("apply").stdout
    expect said.starts_with(if is_whole(:cycle) { finished } else { taken_back })
    expect_settled()
  })
}

test "a list and another command at the same time act as if one came after the other"
    with scenarios {
  set_time_limit(120s)
  with_project(() => {
    write_file("list", Sample.cycle.list.replace(">", "\t").replace(";", "\n"))
    check_concurrent("rename list", each("rename list", "mv plans floors", "status"))
  })
}

// A holder may still be running an earlier version, and its next command may be this one.
test "a waiting program's names are saved under the keys that the earlier versions used" {
  kept: List<OldName> = [OldName { name: ["old"], since: 1 }]
  names_text = `[{"name":["old"],"since":1}]`
  expect json.encode(Install { drawing: ["a"], staged: ["b"], waiter_names: kept })
    == `{"drawing":["a"],"staged":["b"],"working_copies":[],"kept_names":` + names_text + "}"
  expect json.encode(locked_names.entry_for_waiter(["a"], kept).pending)
    == `{"drawing":["a"],"edited_at":["a"],"slips":[],"earlier_names":` + names_text + "}"
}

test "an earlier version's interrupted step removes all the working copies that it lists"
    with scenarios {
  with_project(() => {
    copies = [".held-1.sheet.dxf", "plans/.held-1.sheet.dxf"]
    for path in copies { write_file(path, drawing("work")) }
    write_file(
      ".slips/ledger.json",
      [
        `{"ledger":{},"under_way":{"installing":[{"drawing":["sheet.dxf"],"staged":[".slips-staged-0"],`,
        `"working_copies":[[".held-1.sheet.dxf"],["plans",".held-1.sheet.dxf"]]}]}}`,
      ].join(""),
    )
    expect run_command("apply") == CommandResult {}
    expect copies.all(path => read_file(path) is none)
  })
}
