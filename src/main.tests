// The command line, and finding a project. The tests of each other subject have a file of their
// own, and share the helpers in scenes.tests and pauses.tests.
import server/scenarios { CommandResult, run_command, write_file }
import ./scenes { prints, refuses, with_project }

test "commands need a project" with scenarios {
  with_project(() => {
    expect run_command("-C plans status")
      == refuses("plans isn't a project's top: use -C, or run `slips init`")
    write_file("plans/.slips/lock", "")
    expect run_command("status") == refuses("plans is another project, inside this one")
  })
}

test "a project can't be made inside another" with scenarios {
  with_project(() => {
    write_file("plans/old/note.txt", "")
    folder = each("plans", "plans/old")
    expect run_command("-C {folder} init")
      == refuses("{folder} is inside the project /here: run commands there, or name it with -C")
    expect run_command("init") == CommandResult {}
    expect run_command("status") == prints(["no reference awaits anyone"])
  })
}

test "a damaged ledger stops every command" with scenarios {
  with_project(() => {
    nameless = `{"ledger":{"entries":[{"pending":{"drawing":["a.dxf"],"edited_at":[]}}]}}`
    write_file(".slips/ledger.json", each("\{", nameless))
    result = run_command(each("status", "mv grid.dxf axes.dxf"))
    expect result.exit_code == 1 and result.stderr.contains("ledger.json is damaged")
  })
}

test "an editor has to be named" with scenarios {
  with_project(() => {
    expect run_command(each("edit grid.dxf", "edit grid.dxf --")).exit_code == 2
    expect run_command("edit grid.dxf -- editor") == CommandResult {}
  })
}
