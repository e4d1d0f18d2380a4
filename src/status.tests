// What `status` says of drawings that have no slips, and of strays.
import server/scenarios { run_command, write_file }
import ./scenes { drawing, prints, with_project }

test "status shows broken references and unreadable drawings" with scenarios {
  with_project(() => {
    expect run_command("status") == prints(["no reference awaits anyone"])
    write_file("a.dxf", drawing("a", ["grid.dxf", "lost.dxf", "../outside.dxf", `C:\b.dxf`]))
    write_file("b.DXF", "0\nSECTION\n")
    write_file(".hidden.dxf", "")
    expect run_command("status") == prints([
      "no reference awaits anyone",
      "broken: a.dxf refers to lost.dxf, which isn't there",
      "unreadable: b.DXF: it's incomplete: there's no EOF record",
    ])
  })
}

test "status shows a working copy that no hold accounts for" with scenarios {
  with_project(() => {
    write_file(".held-7.sheet.dxf", drawing("sheet"))
    expect run_command("status") == prints([
      "no reference awaits anyone",
      "stray: .held-7.sheet.dxf is a working copy that no hold accounts for",
    ])
  })
}
