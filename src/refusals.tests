// A refusal names what's really in the way.
import server/scenarios { CommandResult, read_file, run_command, write_file }
import ./scenes {
  all_paths, drawing, preview_and_run, prints, refuses, set_mode, symbolic_link, with_project,
}

// A list's line begins with `>`.
fn attempt(command: Str) -> CommandResult {
  if command.strip_prefix(">") is some(list) { preview_and_run(list) } else { run_command(command) }
}

const commands: List<Text> = [
  "mv grid.dxf PATH", "mv PATH x.dxf", "swap grid.dxf PATH", "cp grid.dxf PATH", "cp PATH x.dxf",
  "edit PATH editor", ">grid.dxf>PATH", ">PATH>x.dxf",
]

const paths: List<Text> = [
  "it/x.dxf", "./it//x.dxf", "it/old/x.dxf", "plans/../it/x.dxf", "plans/it/x.dxf", "near/it/x.dxf",
  "it/../x.dxf", "link/x.dxf", "/here/it/x.dxf",
]

test "a path through a file is refused in the same words as one through a missing folder"
    with scenarios {
  set_time_limit(120s)
  command = each(commands).replace("PATH", each(paths))
  with_project(() => {
    symbolic_link("plans", "near")
    symbolic_link("it", "link")
    missing = attempt(command)
    expect missing.exit_code == 1 and not missing.stderr.contains(" .: ")
    for path in ["it", "plans/it"] { write_file(path, "") }
    expect attempt(command) == missing
  })
}

table Attempt  | command: Str {
  move_in      | "mv grid.dxf u/grid.dxf"
  move_out     | "mv u/a.dxf a.dxf"
  move_folder  | "mv plans u/plans"
  swap         | "swap grid.dxf u/a.dxf"
  duplicate    | "cp grid.dxf u/grid.dxf"
  hold         | "edit u/a.dxf editor"
  list_in      | ">grid.dxf>u/grid.dxf"
  list_out     | ">u/a.dxf>a.dxf"
  list_folder  | ">u>plans/u"
  list_renamed | ">grid.dxf>v/grid.dxf;u>v"
}

fn shut(folder: Path) {
  write_file("u/a.dxf", drawing("a"))
  set_mode(folder, 0o555)
}

test "whatever has to write to a folder and can't is refused in its name, and changes nothing"
    with scenarios {
  command = each(Attempt.all).command
  with_project(() => {
    shut("u")
    before = all_paths().map(path => (path, read_file(path)))
    line = if command.starts_with(">") { "line 1: " } else { "" }
    expect attempt(command) == refuses("{line}can't write to the folder u: access is denied")
    expect all_paths().map(path => (path, read_file(path))) == before
    expect run_command("status").stdout == "no reference awaits anyone\n"
  })
}

test "what only reads a folder that can't be written, or takes it along, isn't refused"
    with scenarios {
  command = each("cp u/a.dxf a.dxf", "mv u v", ">u>v;u/a.dxf>v/a.dxf")
  with_project(() => {
    shut("u")
    expect attempt(command).exit_code == 0
  })
}

table Mistake     | arguments: Str             | message: Str {
  taken           | "mv grid.dxf sheet.dxf"    | "sheet.dxf already exists"
  missing         | "mv lost.dxf new.dxf"      | "there's no lost.dxf"
  missing_partner | "swap grid.dxf lost.dxf"   | "there's no lost.dxf"
  into_itself     | "mv plans/ plans/old"      | "plans and plans/old are the same, or one is inside the other"
  no_folder       | "mv grid.dxf old/grid.dxf" | "there's no folder old"
  outside         | "mv grid.dxf ../grid.dxf"  | "../grid.dxf can't be reached inside the project"
  top             | "mv . old"                 | ". is the project itself"
  hidden          | "mv .slips records"        | "hidden files and folders aren't part of the project"
  ending          | "mv grid.dxf grid.tmp"     | "a rename can't add or drop the ending .dxf, which marks a drawing"
  unspellable     | `mv grid.dxf 'a\b.dxf'`    | "plans/east.dxf refers to ../grid.dxf, and can't hold its new path"
}

test "a move that would do harm is refused, and changes nothing" with scenarios {
  mistake = each(Mistake.all)
  with_project(() => {
    expect run_command(mistake.arguments) == refuses(mistake.message)
    expect read_file("grid.dxf") == drawing("grid")
    expect run_command("status") == prints(["no reference awaits anyone"])
  })
}

test "a move into a folder that can't be written is refused in that folder's name" with scenarios {
  with_project(() => {
    set_mode("data", 0o555)
    expect run_command("mv grid.dxf data/grid.dxf")
      == refuses("can't write to the folder data: access is denied")
  })
}
