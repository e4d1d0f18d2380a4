// The slips that lie beside a drawing.
import server/scenarios { CommandResult, read_file, remove_file, run_command, write_file }
import ./scenes { all_paths, drawing, finish, start_editing, with_project }

test "numbered slips lie beside the locked drawing, and follow it until they're applied"
    with scenarios {
  with_project(() => {
    ann = start_editing("plans/east.dxf", "wait")
    expect run_command("mv grid.dxf axes.dxf").exit_code == 0
    expect read_file("plans/east.dxf.slip-0001")
      == "Slip 1 for east.dxf: moved grid.dxf to axes.dxf\n  ../grid.dxf -> ../axes.dxf\n"
    expect read_file("plans/west.dxf.slip-0001") is none
    expect run_command("mv plans/east.dxf.slip-0001 note").exit_code == 1

    expect run_command("mv plans/east.dxf east.dxf").exit_code == 0
    expect read_file("plans/east.dxf.slip-0001") is none
    expect read_file("east.dxf.slip-0002")
      == "Slip 2 for east.dxf: moved plans/east.dxf to east.dxf\n  ../axes.dxf -> axes.dxf\n"

    remove_file("east.dxf.slip-0001")  // Throwing one away loses nothing.
    expect finish(ann).exit_code == 0
    expect read_file("east.dxf") == drawing("east", ["axes.dxf"])
    expect read_file("east.dxf.slip-0002") is none
  })
}

test "a file that's only named somewhat like a slip isn't removed" with scenarios {
  with_project(() => {
    write_file("sheet.dxf.slip-2", "the second slipway")
    expect run_command("apply") == CommandResult {}
    expect read_file("sheet.dxf.slip-2") == "the second slipway"
  })
}

test "the slip of a drawing with a very long name is removed once it's applied" with scenarios {
  with_project(() => {
    name = "site.{"x".repeat(195)}.dxf"
    write_file(name, drawing("site"))
    ann = start_editing(name, "wait")
    expect run_command("mv grid.dxf axes.dxf").exit_code == 0 and finish(ann).exit_code == 0
    expect not all_paths().any(path => path.contains(".slip-"))
  })
}
