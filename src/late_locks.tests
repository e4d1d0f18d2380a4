// Programs that take a plain lock while a move is under way.
import server/scenarios {
  CommandResult, read_file, remove_file, run_command, start_command, wait, write_file,
}
import ./pauses { at_every_file_operation }
import ./scenes {
  all_paths, can_create, drawing, finish, path_with_title, reached_by, refuses, run_list,
  save_in_place, start_flock, title_at, with_project,
}

// A move is in the journal from when it has read the drawings until it has been made.
fn is_journaled() -> Bool { (read_file(".slips/ledger.json") else "").contains("moving") }

test "a swap is refused if one of its drawings is locked while it's reading" with scenarios {
  set_time_limit(120s)
  at_every_file_operation((edit pause) => {
    (swapped, locked) = pause.during(
      () => run_command("swap grid.dxf sheet.dxf"),
      _ => not is_journaled()
        and title_at("grid.dxf") == "grid"
        and start_flock("grid.dxf").stdout() == "locked\n",
    )

    if locked == true {
      expect swapped
        == refuses("the program that has locked grid.dxf may save over whatever is named grid.dxf")
      expect title_at("grid.dxf") == "grid"
    }
  })
}

table Overlap | command: Str                   | path: Str        | adds: Str {
  swapped     | "swap grid.dxf plans/west.dxf" | "grid.dxf"       | "sheet.dxf"
  moved       | "mv grid.dxf axes.dxf"         | "grid.dxf"       | "sheet.dxf"
  in_folder   | "mv plans floors"              | "plans/east.dxf" | "../sheet.dxf"
  unconcerned | "mv grid.dxf axes.dxf"         | "sheet.dxf"      | "grid.dxf"
  concerned   | "swap grid.dxf sheet.dxf"      | "plans/east.dxf" | "../sheet.dxf"
}

// A program may have saved and gone again before the move is made, or its drawing may be new.
type Visit = stays | leaves | creates

fn pay_visit(overlap: Overlap, visit: Visit) {
  if visit is :creates { write_file(overlap.path, drawing("new")) }
  program = start_flock(overlap.path)
  expect program.stdout() == "locked\n"
  save_in_place(overlap.path, drawing("saved", [overlap.adds]))
  if visit is :leaves { program.signal(:kill) }
  wait(1s)
}

// All that anyone can see after the move. A free drawing's slip is gone by then.
data Outcome { exit_code: Int, status: Text, files: List<(Text, Text?)> }

fn outcome_of(result: CommandResult) -> Outcome {
  Outcome {
    exit_code: result.exit_code,
    status: run_command("status").stdout,
    files: all_paths().map(path => (path, read_file(path))),
  }
}

test "a lock that's taken while a move is reading counts like one that's taken before it"
    with scenarios {
  set_time_limit(120s)
  (overlap, visit) = (each(Overlap.all), each(Visit.all))
  if visit is :creates and overlap is :swapped | :moved { return }
  var expected: Outcome? = none
  with_project(() => {
    pay_visit(overlap, visit)
    expected = outcome_of(run_command(overlap.command))
  })

  at_every_file_operation((edit pause) => {
    if visit is :creates { remove_file(overlap.path) }
    (result, visited) = pause.during(
      () => run_command(overlap.command),
      _ => {
        if is_journaled() { return false }
        pay_visit(overlap, visit)
        true
      },
    )

    was_reading = visited else panic("the move never reached the journal")
    if was_reading { expect outcome_of(result) == expected } else { pause.skip_the_rest() }
  })
}

test "a move is made, and misses no save, though some drawing is saved before each last look"
    with scenarios {
  with_project(() => {
    for index in 0..10 { write_file("{index}.dxf", drawing("{index}")) }
    process = start_command("mv grid.dxf axes.dxf")
    var saves = 0, was_reading = true
    while process.exit_code() is none {
      wait(1ms)
      is_reading = not is_journaled()
      if was_reading and not is_reading {
        write_file("{saves}.dxf", drawing("{saves}", ["grid.dxf"]))
        saves += 1
      }

      was_reading = is_reading
    }

    expect finish(process).exit_code == 0 and saves == 4  // One for each try.
    for index in 0..saves { expect reached_by("{index}") == ["grid"] }
  })
}

// Each of these takes the locked plans/east.dxf away from a name, or brings something to one.
table Departure | first: Str?                  | command: Str {
  file          | none                         | "mv plans/east.dxf east.dxf"
  folder        | none                         | "mv plans floors"
  swapped       | none                         | "swap plans data"
  taken_back    | "mv plans/east.dxf east.dxf" | "mv east.dxf plans/east.dxf"
  refilled      | "mv plans floors"            | "mv data plans"
}

test "no file can be saved under a locked drawing's old name, but in the instant of a rename"
    with scenarios {
  set_time_limit(120s)
  departure = each(Departure.all)
  at_every_file_operation((edit pause) => {
    _ = start_flock("plans/east.dxf")
    if departure.first is some(command) { expect run_command(command).exit_code == 0 }
    (result, has_strayed) = pause.during(
      () => run_command(departure.command),

      // The rename comes between two saves of the journal.
      _ => not is_journaled()
        and title_at("plans/east.dxf") is none
        and can_create("plans/east.dxf"),
    )

    expect has_strayed != true and result.exit_code == 0
  })
}

test "a list is refused if a drawing whose name it gives away is locked at any moment"
    with scenarios {
  set_time_limit(120s)
  at_every_file_operation((edit pause) => {
    (result, locked) = pause.during(
      () => run_list("plans/east.dxf>plans/north.dxf;grid.dxf>axes.dxf;sheet.dxf>grid.dxf"),
      _ => title_at("grid.dxf") == "grid" and start_flock("grid.dxf").stdout() == "locked\n",
    )

    if locked == true {
      expect result == refuses(
        "line 3: the program that has locked grid.dxf may save over whatever is named grid.dxf"
      )
      expect title_at("grid.dxf") == "grid" and title_at("plans/east.dxf") == "east"
    } else {
      expect result.exit_code == 0
    }
  })
}

// Each of these takes the locked plans/east.dxf away from its name.
const departing_lists: List<Text> = [
  "plans/east.dxf>east.dxf;grid.dxf>axes.dxf;sheet.dxf>grid.dxf",
  "plans>floors;plans/east.dxf>floors/north.dxf;grid.dxf>axes.dxf",
  "plans>floors;data>plans;grid.dxf>plans/grid.dxf",
]

// Returns how far the journal and the grid have got, if the locked drawing's old name is open.
fn progress_while_open() -> (Text?, Text)? {
  progress = (read_file(".slips/ledger.json"), path_with_title("grid"))
  if title_at("plans/east.dxf") is none and can_create("plans/east.dxf") { progress } else { none }
}

test "a list does nothing else while a locked drawing's old name is open" with scenarios {
  set_time_limit(120s)
  list = each(departing_lists)
  var earlier: (Text?, Text)? = none
  at_every_file_operation((edit pause) => {
    _ = start_flock("plans/east.dxf")
    (_, seen) = pause.during(() => run_list(list), _ => [progress_while_open()])
    [progress] = seen else return
    expect progress is none or earlier is none or progress == earlier
    earlier = progress
  })

  expect earlier is none
}
