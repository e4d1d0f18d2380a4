// These tests run the real main on a simulated machine.
import io
import server/scenarios {
  CommandResult, main_host, read_file, remove_file, run_command, write_file,
}

// A drawing that shows its title, so that a test can tell which one it has reached.
fn drawing(title: Str, references: [Str] = []) -> Text {
  blocks = references.map(path => "0\nBLOCK\n1\n{path}\n").join("")
  "999\n{title}\n{blocks}0\nEOF\n"
}

// Runs a scene in a project where two plans refer to a grid, and a sheet to one of the plans.
fn with_project(scene: fn()) {
  grid = drawing("grid")
  east = drawing("east", ["../grid.dxf"])
  west = drawing("west", ["../grid.dxf", "east.dxf"])
  sheet = drawing("sheet", ["plans/east.dxf"])
  files: List<(Str, [u8])> = [
    ("grid.dxf", grid.bytes),
    ("plans/east.dxf", east.bytes),
    ("plans/west.dxf", west.bytes),
    ("sheet.dxf", sheet.bytes),
  ]

  scenarios.run(main, autostart: false, files: files, () => {
    expect run_command("init") == CommandResult {}
    scene()
  })
}

fn prints(lines: [Str]) -> CommandResult {
  CommandResult { stdout: lines.map(line => "{line}\n").join("") }
}

fn refuses(message: Str) -> CommandResult {
  CommandResult { exit_code: 1, stderr: "slips: {message}\n" }
}

test "commands need a project" with scenarios {
  with_project(() => {
    expect run_command("-C plans status")
      == refuses("plans isn't a project's top: use -C, or run `slips init`")
    expect run_command("-C plans init") == CommandResult {}
    expect run_command("status") == refuses("plans is another project, inside this one")
  })
}

test "status shows broken references and unreadable drawings" with scenarios {
  with_project(() => {
    expect run_command("status") == prints(["no reference awaits anyone"])
    write_file("a.dxf", drawing("a", ["grid.dxf", "lost.dxf", "../outside.dxf", `C:\b.dxf`]))
    write_file("b.DXF", "0\nSECTION\n")
    write_file(".hidden.dxf", "")
    expect run_command("status") == prints([
      "no reference awaits anyone",
      "broken: a.dxf refers to lost.dxf, which isn't there",
      "unreadable: b.DXF: it's incomplete: there's no EOF record",
    ])
  })
}

test "a move corrects the free drawings that it concerns, and no others" with scenarios {
  with_project(() => {
    expect run_command("mv grid.dxf plans/axes.dxf") == prints([
      "moved grid.dxf to plans/axes.dxf",
      "applied slip 1 to plans/east.dxf",
      "  ../grid.dxf -> axes.dxf",
      "applied slip 1 to plans/west.dxf",
      "  ../grid.dxf -> axes.dxf",
    ])
    expect read_file("plans/axes.dxf") == drawing("grid") and read_file("grid.dxf") is none
    expect read_file("plans/west.dxf") == drawing("west", ["axes.dxf", "east.dxf"])
    expect run_command("status") == prints(["no reference awaits anyone"])
  })
}

test "a swap corrects references to both drawings, and in both" with scenarios {
  with_project(() => {
    expect run_command("swap grid.dxf plans/east.dxf").exit_code == 0
    expect read_file("grid.dxf") == drawing("east", ["plans/east.dxf"])
    expect read_file("plans/west.dxf") == drawing("west", ["east.dxf", "../grid.dxf"])
    expect read_file("sheet.dxf") == drawing("sheet", ["grid.dxf"])
  })
}

// Runs `meanwhile` while another program has an flock on a drawing.
fn while_locked(path: Str, meanwhile: fn()) {
  main_host().run_function(() => {
    file = io.Folder.open_to_edit(".").open(path) catch e { panic("{e}") }
    file.lock() catch e { panic("{e}") }
    meanwhile()
    _ = take file
  })
}

test "a drawing that another program has locked is left alone until it's free" with scenarios {
  with_project(() => {
    while_locked("sheet.dxf", () => {
      expect run_command("mv plans floors")
        == prints(["moved plans to floors", "left slip 1 for sheet.dxf"])
      expect run_command("swap floors/east.dxf floors/west.dxf").exit_code == 0
      expect run_command("apply") == CommandResult {}
      expect read_file("sheet.dxf") == drawing("sheet", ["plans/east.dxf"])
      expect run_command("status") == prints([
        "sheet.dxf: slips 1 to 2, held by another program",
        "  plans/east.dxf -> floors/west.dxf",
      ])
    })

    expect run_command("apply")
      == prints(["applied slips 1 to 2 to sheet.dxf", "  plans/east.dxf -> floors/west.dxf"])
    expect run_command("apply") == CommandResult {}
    expect read_file("sheet.dxf") == drawing("sheet", ["floors/west.dxf"])
  })
}

test "an unreadable drawing keeps its slips until it's mended or removed" with scenarios {
  with_project(() => {
    write_file("torn.dxf", "0\nBLOCK\n1\ngrid.dxf\n")
    result = run_command("swap grid.dxf sheet.dxf")
    expect result.exit_code == 3
    expect result.stderr
      == "slips: torn.dxf keeps its slips for now: it's incomplete: there's no EOF record\n"
    if each(true, false) {
      write_file("torn.dxf", drawing("torn", ["grid.dxf"]))
      expect run_command("apply").exit_code == 0
      expect read_file("torn.dxf") == drawing("torn", ["sheet.dxf"])
    } else {
      remove_file("torn.dxf")
      expect run_command("apply").stderr
        == "slips: torn.dxf has gone, so it no longer gets slip 1\n"
    }

    expect run_command("status") == prints(["no reference awaits anyone"])
  })
}

table Mistake     | arguments: Str             | message: Str {
  taken           | "mv grid.dxf sheet.dxf"    | "sheet.dxf already exists"
  missing         | "mv lost.dxf new.dxf"      | "there's no lost.dxf"
  missing_partner | "swap grid.dxf lost.dxf"   | "there's no lost.dxf"
  into_itself     | "mv plans/ plans/old"      | "plans and plans/old are the same, or one is inside the other"
  no_folder       | "mv grid.dxf old/grid.dxf" | "there's no folder old"
  outside         | "mv grid.dxf ../grid.dxf"  | "../grid.dxf can't be reached inside the project"
  top             | "mv . old"                 | ". is the project itself"
  hidden          | "mv .slips records"        | "hidden files and folders aren't part of the project"
  ending          | "mv grid.dxf grid.tmp"     | "a rename can't add or drop the ending .dxf, which marks a drawing"
  unspellable     | `mv grid.dxf 'a\b.dxf'`    | "plans/east.dxf refers to ../grid.dxf, and can't hold its new path"
}

test "a move that would do harm is refused, and changes nothing" with scenarios {
  mistake = each(Mistake.all)
  with_project(() => {
    expect run_command(mistake.arguments) == refuses(mistake.message)
    expect read_file("grid.dxf") == drawing("grid")
    expect run_command("status") == prints(["no reference awaits anyone"])
  })
}

test "a damaged ledger stops every command" with scenarios {
  with_project(() => {
    write_file(".slips/ledger.json", "\{")
    result = run_command(each("status", "mv grid.dxf axes.dxf"))
    expect result.exit_code == 1 and result.stderr.contains("ledger.json is damaged")
  })
}
