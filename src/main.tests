// These tests run the real main on a simulated machine.
import server/scenarios { CommandResult, read_file, run_command, write_file }

// A drawing that shows its title, so that a test can tell which one it has reached.
fn drawing(title: Str, references: [Str] = []) -> Text {
  blocks = references.map(path => "0\nBLOCK\n1\n{path}\n").join("")
  "999\n{title}\n{blocks}0\nEOF\n"
}

// Runs a scene in a project where two plans refer to a grid, and a sheet to one of the plans.
fn with_project(scene: fn()) {
  grid = drawing("grid")
  east = drawing("east", ["../grid.dxf"])
  west = drawing("west", ["../grid.dxf", "east.dxf"])
  sheet = drawing("sheet", ["plans/east.dxf"])
  files: List<(Str, [u8])> = [
    ("grid.dxf", grid.bytes),
    ("plans/east.dxf", east.bytes),
    ("plans/west.dxf", west.bytes),
    ("sheet.dxf", sheet.bytes),
  ]

  scenarios.run(main, autostart: false, files: files, () => {
    expect run_command("init") == CommandResult {}
    scene()
  })
}

fn prints(lines: [Str]) -> CommandResult {
  CommandResult { stdout: lines.map(line => "{line}\n").join("") }
}

fn refuses(message: Str) -> CommandResult {
  CommandResult { exit_code: 1, stderr: "slips: {message}\n" }
}

test "commands need a project" with scenarios {
  with_project(() => {
    expect run_command("-C plans status")
      == refuses("plans isn't a project's top: use -C, or run `slips init`")
    expect run_command("-C plans init") == CommandResult {}
    expect run_command("status") == refuses("plans is another project, inside this one")
  })
}

test "status shows broken references and unreadable drawings" with scenarios {
  with_project(() => {
    expect run_command("status") == prints(["no reference awaits anyone"])
    write_file("a.dxf", drawing("a", ["grid.dxf", "lost.dxf", "../outside.dxf", `C:\b.dxf`]))
    write_file("b.DXF", "0\nSECTION\n")
    write_file(".hidden.dxf", "")
    expect run_command("status") == prints([
      "no reference awaits anyone",
      "broken: a.dxf refers to lost.dxf, which isn't there",
      "unreadable: b.DXF: it's incomplete: there's no EOF record",
    ])
  })
}
