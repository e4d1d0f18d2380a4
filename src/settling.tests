import io
import server/scenarios { main_host, read_file, run_command, write_file }
import ./scenes { drawing, hard_link, start_flock, with_project }

// `read_file` knows a file by only one of its names.
fn contents_of(path: Str) -> Text {
  main_host()
    .run_function(() => io.Folder.open_to_read(".").read_text(path) catch e { panic("{e}") })
}

test "a move corrects exactly the free drawings, whichever of them share a file" with scenarios {
  set_time_limit(120s)

  // Each drawing is a file of its own, or a hard link to an earlier drawing.
  sources = List.filled_by(4, index => each(0..=index))
  locked = each(-1..4)
  with_project(() => {
    var files = List<Int>()
    for index, source in sources {
      if source == index {
        write_file("{index}.dxf", drawing("same", ["grid.dxf"]))
        files.push(index)
      } else {
        hard_link("{source}.dxf", "{index}.dxf")
        files.push(files[source])
      }
    }

    if locked >= 0 { _ = start_flock("{locked}.dxf") }
    expect run_command("mv grid.dxf axes.dxf").exit_code == 0
    for index, file in files {
      path = if files.get(locked) == file { "grid.dxf" } else { "axes.dxf" }
      expect contents_of("{index}.dxf") == drawing("same", [path])
    }
  })
}

test "two free drawings that are hard links to one file are both corrected" with scenarios {
  with_project(() => {
    hard_link("sheet.dxf", "twin.dxf")
    expect run_command("mv plans floors").exit_code == 0
    expect read_file("twin.dxf") == drawing("sheet", ["floors/east.dxf"])
  })
}
