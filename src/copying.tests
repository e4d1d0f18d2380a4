import file_details
import server/scenarios {
  check_concurrent, main_host, power_loss, read_file, read_file_bytes, remove_file, run_command,
  wait, write_file,
}
import ./pauses { at_every_file_operation }
import ./scenes {
  all_paths, can_create, drawing, expect_settled, finish, header, path_with_title, prints, refuses,
  run_list, save_in_place, set_mode, start_editing, start_flock, start_waiting, title_at,
  with_project,
}

test "a copy's references reach the original's files, and others go on referring to the original"
    with scenarios {
  with_project(() => {
    expect run_command("cp plans/east.dxf plans/north.dxf")
      == prints(["copied plans/east.dxf to plans/north.dxf"])
    expect read_file("plans/north.dxf") == drawing("east", ["../grid.dxf"])
    expect run_command("cp plans/west.dxf option.dxf") == prints([
      "copied plans/west.dxf to option.dxf",
      "  ../grid.dxf -> grid.dxf",
      "  east.dxf -> plans/east.dxf",
    ])
    expect read_file("option.dxf") == drawing("west", ["grid.dxf", "plans/east.dxf"])
    expect read_file("plans/west.dxf") == drawing("west", ["../grid.dxf", "east.dxf"])
    expect read_file("sheet.dxf") == drawing("sheet", ["plans/east.dxf"])

    // No slip number has been used, and the copy is corrected like any other drawing.
    expect run_command("mv grid.dxf axes.dxf").stdout.contains("applied slip 1 to option.dxf\n")
    expect read_file("option.dxf") == drawing("west", ["axes.dxf", "plans/east.dxf"])
  })
}

test "a drawing's reference to itself reaches the original" with scenarios {
  (to, path) = each(("twin.dxf", "own.dxf"), ("plans/own.dxf", "../own.dxf"))
  with_project(() => {
    write_file("own.dxf", drawing("own", ["own.dxf"]))
    expect run_command("cp own.dxf {to}").exit_code == 0
    expect read_file(to) == drawing("own", [path])
  })
}

const odd_paths: List<Text> = [
  "./east.dxf",
  `..\grid.dxf`,
  "lost.dxf",
  "lost/../east.dxf",
  "old/../../grid.dxf",
  "../../out.dxf",
  "/library/north.dxf",
  `C:\north.dxf`,
  "Küche.dxf",
  `K\U+00FCche.dxf`,
  "east.dxf",
  "east.dxf",
]

test "a copy has the bytes and the lines that a move to its name would give" with scenarios {
  to = each("plans/b.dxf", "b.DXF", "floors/b.dxf", "plans/old/b.dxf")
  (version, ending) = (each("AC1015", "AC1032"), each("\n", "\r\n"))
  text = header(version, "") + drawing("a", odd_paths.map(path => path[..])) + "and more"
  outcomes = ["cp", "mv"].map(verb => {
    var outcome: (List<Text>, List<u8>?) = ([], none)
    with_project(() => {
      for file in ["floors/note.txt", "plans/old/note.txt"] { write_file(file, "") }
      write_file("plans/a.dxf", text.replace("\n", ending))
      result = run_command("{verb} plans/a.dxf {to}")
      expect result.exit_code == 0
      fixes = result.stdout.lines().filter(line => line.starts_with("  "))
      outcome = (fixes.map(line => copy line), read_file_bytes(to))
    })

    outcome
  })

  expect outcomes[0] == outcomes[1]
}

fn mode_of(path: Path) -> Int? {
  main_host().run_function(() => {
    (file_details.metadata(path, follow: false) catch e { panic("{e}") })?.mode
  })
}

test "a copy has its original's permissions" with scenarios {
  mode = each(0o600, 0o444, 0o666, 0o750)
  with_project(() => {
    set_mode("sheet.dxf", mode)
    expect run_command("cp sheet.dxf plans/sheet.dxf").exit_code == 0
    expect mode_of("plans/sheet.dxf") == mode
  })
}

table Mistake   | arguments: Str             | message: Str {
  missing       | "lost.dxf new.dxf"         | "there's no lost.dxf"
  folder        | "plans new.dxf"            | "plans is a folder, and only a drawing can be copied"
  other_file    | "notes.txt new.txt"        | "notes.txt doesn't end in .dxf, and only a drawing can be copied"
  torn          | "torn.dxf new.dxf"         | "torn.dxf: it's incomplete: there's no EOF record"
  binary        | "binary.dxf new.dxf"       | "binary.dxf: it's binary DXF, and only text DXF can be read"
  hidden_source | ".old.dxf new.dxf"         | "hidden files and folders aren't part of the project"
  taken         | "grid.dxf sheet.dxf"       | "sheet.dxf already exists"
  itself        | "grid.dxf grid.dxf"        | "grid.dxf and grid.dxf are the same, or one is inside the other"
  ending        | "grid.dxf grid.dwg"        | "a rename can't add or drop the ending .dxf, which marks a drawing"
  hidden        | "grid.dxf plans/.new.dxf"  | "hidden files and folders aren't part of the project"
  outside       | "grid.dxf ../grid.dxf"     | "../grid.dxf can't be reached inside the project"
  unspellable   | `'a\b/plan.dxf' new.dxf`   | `a\b/plan.dxf refers to logo.png, and can't hold its new path`
  no_folder     | "grid.dxf old/grid.dxf"    | "there's no folder old"
  through_file  | "grid.dxf sheet.dxf/x.dxf" | "there's no folder sheet.dxf"
}

test "a copy that's refused changes nothing" with scenarios {
  mistake = each(Mistake.all)
  with_project(() => {
    for file in ["notes.txt", ".old.dxf"] { write_file(file, drawing("other")) }
    write_file(`a\b/plan.dxf`, drawing("plan", ["logo.png"]))
    write_file("torn.dxf", "0\nBLOCK\n")
    write_file("binary.dxf", "AutoCAD Binary DXF")
    before = all_paths().map(path => (path, read_file(path)))
    expect run_command("cp {mistake.arguments}") == refuses(mistake.message)
    expect all_paths().map(path => (path, read_file(path))) == before
  })
}

test "a copy of a held drawing is without its holder's work, and is free" with scenarios {
  with_project(() => {
    ann = start_editing("sheet.dxf", "add=grid.dxf save wait")
    expect run_command("cp sheet.dxf plans/sheet.dxf")
      == prints(["copied sheet.dxf to plans/sheet.dxf", "  plans/east.dxf -> east.dxf"])
    expect ann.exit_code() is none
    expect run_command("edit plans/sheet.dxf editor") == prints([])
    expect finish(ann) == prints([])
    expect read_file("plans/sheet.dxf") == drawing("sheet", ["east.dxf"])
    expect read_file("sheet.dxf") == drawing("sheet", ["plans/east.dxf", "grid.dxf"])
  })
}

test "a copy gets the corrections that its original still awaits" with scenarios {
  is_plain = each(false, true)
  with_project(() => {
    _ = if is_plain {
      start_flock("plans/west.dxf")
    } else {
      start_editing("plans/west.dxf", "stay")
    }

    expect run_command("swap grid.dxf plans/east.dxf").exit_code == 0
    expect run_list("plans>floors;plans/west.dxf>data/west.dxf").exit_code == 0
    status = run_command("status")
    expect run_command("cp data/west.dxf option.dxf") == prints([
      "copied data/west.dxf to option.dxf",
      "  ../grid.dxf -> floors/east.dxf",
      "  east.dxf -> grid.dxf",
    ])
    expect read_file("option.dxf") == drawing("west", ["floors/east.dxf", "grid.dxf"])
    expect read_file("data/west.dxf") == drawing("west", ["../grid.dxf", "east.dxf"])
    expect run_command("status") == status
  })
}

test "what a holder has done in its working copy casts no doubt on a copy" with scenarios {
  with_project(() => {
    _ = start_editing("plans/west.dxf", "stay")
    write_file("plans/.held-1.west.dxf", drawing("west", ["east.dxf", "../grid.dxf"]))
    expect run_command("swap grid.dxf plans/east.dxf").exit_code == 0
    expect run_command("cp plans/west.dxf plans/north.dxf") == prints([
      "copied plans/west.dxf to plans/north.dxf",
      "  ../grid.dxf -> east.dxf",
      "  east.dxf -> ../grid.dxf",
    ])
  })
}

test "a copy comes with a warning if a reference that was saved in place could mean two drawings"
    with scenarios {
  with_project(() => {
    if each(false, true) {
      start_editing("sheet.dxf", "stay").signal(:kill)
      wait(1s)
    }

    _ = start_flock("sheet.dxf")
    expect run_command("swap grid.dxf plans/west.dxf").exit_code == 0
    save_in_place("sheet.dxf", drawing("sheet", ["grid.dxf"]))
    result = run_command("cp sheet.dxf cover.dxf")
    expect result.exit_code == 3 and result.stdout == "copied sheet.dxf to cover.dxf\n"
    expect result.stderr
      == "slips: cover.dxf: grid.dxf was added while names were changing. It now reaches grid.dxf, but check that it didn't mean plans/west.dxf\n"
  })
}

test "a copy first applies the slips that have become free, with a killed holder's work"
    with scenarios {
  with_project(() => {
    ann = start_editing("sheet.dxf", "add=grid.dxf save stay")
    expect run_command("mv grid.dxf axes.dxf").exit_code == 0
    ann.signal(:kill)
    wait(1s)
    expect run_command("cp sheet.dxf grid.dxf") == prints([
      "applied slip 1 to sheet.dxf",
      "  grid.dxf -> axes.dxf",
      "copied sheet.dxf to grid.dxf",
    ])
    expect read_file("grid.dxf") == drawing("sheet", ["plans/east.dxf", "axes.dxf"])
  })
}

test "a copy can't take a name that's kept, until it's free again" with scenarios {
  is_saved_late = each(false, true)
  with_project(() => {
    ann = start_editing("sheet.dxf", if is_saved_late { "stay" } else { "add=grid.dxf save stay" })
    expect run_command("mv grid.dxf axes.dxf").exit_code == 0
    if is_saved_late {
      write_file(".held-1.sheet.dxf", drawing("sheet", ["grid.dxf"]))
    }

    expect run_command("cp axes.dxf grid.dxf")
      == refuses("grid.dxf is kept from new drawings while sheet.dxf still uses it")
    expect run_command("cp grid.dxf new.dxf")
      == refuses("grid.dxf is only an old name that's being kept")
    expect not can_create("grid.dxf")
    ann.signal(:term)
    _ = finish(ann)
    expect run_command("cp axes.dxf grid.dxf") == prints(["copied axes.dxf to grid.dxf"])
  })
}

test "a copy is new, though an older file had its name" with scenarios {
  with_project(() => {
    write_file("option.dxf", drawing("older"))
    _ = start_editing("plans/east.dxf", "stay")
    expect run_command("mv grid.dxf axes.dxf").exit_code == 0
    remove_file("option.dxf")
    expect run_command("cp sheet.dxf option.dxf").exit_code == 0
    expect run_command("mv option.dxf grid.dxf")
      == refuses("grid.dxf is kept from new drawings while plans/east.dxf still uses it")
  })
}

test "a copy can't take a name that a program with a plain lock may save under" with scenarios {
  with_project(() => {
    write_file("cover.dxf", drawing("cover"))
    ann = start_editing("cover.dxf", "stay")
    _ = start_waiting("cover.dxf")
    expect run_command("mv cover.dxf title.dxf").exit_code == 0
    ann.signal(:kill)
    wait(1s)
    expect run_command("cp grid.dxf cover.dxf")
      == refuses("the program that has locked title.dxf may save over whatever is named cover.dxf")
    expect run_command("mv title.dxf front.dxf").exit_code == 0
    expect run_command("cp grid.dxf title.dxf")
      == refuses("title.dxf is kept from new drawings while front.dxf still uses it")
  })
}

test "a copy can't take the name of a held drawing that's missing" with scenarios {
  with_project(() => {
    _ = start_editing("sheet.dxf", "stay")
    remove_file("sheet.dxf")
    expect run_command("cp grid.dxf sheet.dxf")
      == refuses("sheet.dxf is missing, and still has slips")
  })
}

const copy_west = "cp plans/west.dxf option.dxf"

// Returns whether the copy is there, and expects that it's then whole.
fn is_copied() -> Bool {
  contents = read_file("option.dxf") else return false
  expect contents == drawing("west", ["grid.dxf", "plans/east.dxf"])
  expect mode_of("option.dxf") == mode_of("plans/west.dxf")
  true
}

fn has_staged_file() -> Bool { all_paths().any(path => path.contains(".slips-")) }

test "whatever fails, a copy appears whole or not at all, and lasts if it's reported as made"
    with scenarios {
  set_time_limit(120s)
  with_project(() => {
    exit_code = simulate(() => run_command(copy_west).exit_code)
    _ = is_copied()
    power_loss()
    was_copied = is_copied()
    if exit_code == 0 { expect was_copied }
    expect run_command(copy_west).exit_code == if was_copied { 1 } else { 0 }
    expect is_copied() and not has_staged_file()
  })
}

test "a copy whose disk fails once is either reported or not there" with scenarios {
  changes = each(0..=12)
  with_project(() => {
    main_host().edit_disk((edit disk) => disk.failing_changes = [changes])
    result = run_command(copy_west)
    main_host().edit_disk((edit disk) => disk.failing_changes = [])
    if changes == 12 { expect result.exit_code == 0 }  // So no change was left out.
    expect is_copied() == result.stdout.starts_with("copied ")
    expect is_copied() == (result.exit_code != 1) and not has_staged_file()
  })
}

test "a file that takes the copy's name at any moment isn't replaced" with scenarios {
  set_time_limit(120s)
  at_every_file_operation((edit pause) => {
    (result, has_intruded) = pause.during(
      () => run_command(copy_west),
      _ => not is_copied() and can_create("option.dxf", drawing("intruder")),
    )

    if has_intruded == true {
      expect result == refuses("option.dxf already exists")
      expect title_at("option.dxf") == "intruder" and not has_staged_file()
    } else {
      expect result.exit_code == 0 and is_copied()
    }
  })
}

// Some programs take the old file away before they save a new one.
test "a private drawing's copy is private, even if the original goes at any moment" with scenarios {
  set_time_limit(120s)
  at_every_file_operation((edit pause) => {
    set_mode("plans/west.dxf", 0o600)
    (result, _) = pause.during(() => run_command(copy_west), _ => remove_file("plans/west.dxf"))

    expect mode_of("option.dxf") == if result.exit_code == 0 { 0o600 } else { none }
  })
}

test "a copy and another command at the same time act as if one came after the other"
    with scenarios {
  set_time_limit(120s)
  other = each("cp sheet.dxf option.dxf", "cp sheet.dxf cover.dxf", "swap grid.dxf plans/east.dxf")
  with_project(() => check_concurrent(copy_west, other))
}

test "a copy is made by the names that a killed move or list turns out to have given"
    with scenarios {
  set_time_limit(120s)
  with_project(() => {
    write_file("list", "grid.dxf\tplans/east.dxf\nplans/east.dxf\tgrid.dxf\n")
    command = each("rename list", "swap grid.dxf plans/east.dxf")
    _ = simulate(only: [:crash], () => run_command(command))
    expect run_command(copy_west).exit_code == 0
    (grid, east) = (path_with_title("grid"), path_with_title("east"))
    expect read_file("option.dxf") == drawing("west", [grid, east])
    remove_file("option.dxf")
    expect_settled()
  })
}
