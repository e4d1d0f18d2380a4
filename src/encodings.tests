// Renames files under drawings of each age and code page, with paths in each spelling.
import server/scenarios { read_file, read_file_bytes, run_command, wait, write_file }
import ./scenes {
  drawing, finish, header, prints, save_in_place, start_editing, start_flock, with_project,
}

fn cover(heading: Str, paths: [List<u8>]) -> List<u8> {
  blocks = paths.flat_map(path => concat(["0\nBLOCK\n1\n", path, "\n"]))
  concat([heading, blocks, "0\nEOF\n"])
}

// The ways to spell ü.
type Umlaut = utf8 | escape | byte

fn kitchen(umlaut: Umlaut, ending: Str) -> List<u8> {
  match umlaut {
    :utf8 => concat(["Küche", ending])
    :escape => concat([`K\U+00FCche`, ending])
    :byte => concat(["K", [0xfc], "che", ending])
  }
}

test "a path is read and corrected as its header says, and any other keeps its bytes"
    with scenarios {
  set_time_limit(120s)
  (version, is_older) =
    each(("AC1009", true), ("AC1018", true), ("AC1021", false), ("AC1032", false), ("", false))
  (code_page, is_western) =
    each(("ANSI_1252", true), ("ansi_1252", true), ("", true), ("ANSI_1251", false))
  umlaut = each(Umlaut.all)
  with_project(() => {
    for file in ["Küche.dxf", "Küche.png"] { write_file(file, drawing("kitchen")) }
    heading = header(version, code_page)
    (moving, staying) = (kitchen(umlaut, ".dxf"), kitchen(umlaut, ".png"))
    write_file("cover.dxf", cover(heading, [moving, staying]))
    is_read = umlaut is not :byte or (is_older and is_western)
    expect run_command("status").stdout.contains("broken") == not is_read

    expect run_command("mv Küche.dxf plans/é€ж🏠.dxf").exit_code == 0
    corrected = if not is_read {
      moving
    } else if is_older or umlaut is :escape {
      concat([`plans/\U+00E9\U+20AC\U+0436🏠.dxf`])
    } else {
      concat(["plans/é€ж🏠.dxf"])
    }

    expect read_file_bytes("cover.dxf") == cover(heading, [corrected, staying])
  })
}

// From 0x80 on, as Python's cp1252 has them, but for the five bytes that it leaves out.
const letters = [
  "€‚ƒ„…†‡ˆ‰Š‹ŒŽ‘’“”•–—˜™š›œžŸ",
  "\u{a0}¡¢£¤¥¦§¨©ª«¬\u{ad}®¯°±²³´µ¶·¸¹º»¼½¾¿",
  "ÀÁÂÃÄÅÆÇÈÉÊËÌÍÎÏÐÑÒÓÔÕÖ×ØÙÚÛÜÝÞß",
  "àáâãäåæçèéêëìíîïðñòóôõö÷øùúûüýþÿ",
]

test "each byte of Windows-1252 reaches the file with its letter" with scenarios {
  row = each(0..4)
  unassigned: [u8] = [0x81, 0x8d, 0x8f, 0x90, 0x9d]
  path = List
    .filled_by(32, index => u8(0x80 + 32 * row + index))
    .filter(byte => not unassigned.has(byte))
  with_project(() => {
    write_file(letters[row], "a picture")
    write_file("cover.dxf", cover(header("AC1015", ""), [path]))
    expect run_command("mv '{letters[row]}' logo").stdout.ends_with("\n  {letters[row]} -> logo\n")
  })
}

test "the version of a held drawing that's corrected decides, for its slip and status too"
    with scenarios {
  (first, saved) = (each("AC1015", "AC1032"), each("AC1015", "AC1032"))
  is_set_aside = each(false, true)
  with_project(() => {
    write_file("cover.dxf", header(first, "") + drawing("cover", ["grid.dxf"]))
    ann = start_editing("cover.dxf", "wait")
    write_file(".held-1.cover.dxf", header(saved, "") + drawing("saved", ["grid.dxf"]))
    if is_set_aside {
      ann.signal(:kill)
      wait(1s)
      _ = start_flock("cover.dxf")
      save_in_place("cover.dxf", header(first, "") + drawing("other", ["grid.dxf"]))
    }

    expect run_command("mv grid.dxf ü.dxf").exit_code == 0
    version = if is_set_aside { first } else { saved }
    path = if version == "AC1015" { `\U+00FC.dxf` } else { "ü.dxf" }
    line = "\n  grid.dxf -> {path}\n"
    expect run_command("status").stdout.contains(line)
    expect read_file("cover.dxf.slip-0001")?.ends_with(line) == true
    if not is_set_aside {
      expect finish(ann).exit_code == 0
      expect read_file("cover.dxf") == header(saved, "") + drawing("saved", [path])
    }
  })
}

test "a reference follows a file whose name it spells with DXF's escapes" with scenarios {
  with_project(() => {
    write_file("Édifice.dxf", drawing("building"))
    write_file("cover.dxf", drawing("cover", [`\U+00C9difice.dxf`]))
    expect run_command("mv Édifice.dxf plans/Étage.dxf").exit_code == 0
    expect read_file("cover.dxf") == drawing("cover", [`plans/\U+00C9tage.dxf`])
    expect run_command("status") == prints(["no reference awaits anyone"])
  })
}

test "an older drawing gets escapes, and its Windows-1252 is read" with scenarios {
  with_project(() => {
    (older, newer) = (header("AC1015", "ANSI_1252"), header("AC1021", "ANSI_1252"))
    write_file("desk.dxf", drawing("desk"))
    write_file("old.dxf", older + drawing("old", ["desk.dxf"]))
    write_file("new.dxf", newer + drawing("new", ["desk.dxf"]))
    expect run_command("mv desk.dxf Küche.dxf") == prints([
      "moved desk.dxf to Küche.dxf",
      "applied slip 1 to new.dxf",
      "  desk.dxf -> Küche.dxf",
      "applied slip 1 to old.dxf",
      `  desk.dxf -> K\U+00FCche.dxf`,
    ])

    write_file("old.dxf", concat([older, "0\nBLOCK\n1\nK", [0xfc], "che.dxf\n0\nEOF\n"]))
    expect run_command("status") == prints(["no reference awaits anyone"])
    expect run_command("mv Küche.dxf Café.dxf") == prints([
      "moved Küche.dxf to Café.dxf",
      "applied slip 2 to new.dxf",
      "  Küche.dxf -> Café.dxf",
      "applied slip 2 to old.dxf",
      `  Küche.dxf -> Caf\U+00E9.dxf`,
    ])
    expect read_file("old.dxf") == older + "0\nBLOCK\n1\n" + `Caf\U+00E9.dxf` + "\n0\nEOF\n"
  })
}
