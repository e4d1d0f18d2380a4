// A refusal names what's really in the way.
import server/scenarios { CommandResult, read_file, run_command, write_file }
import ./scenes {
  all_paths, drawing, preview_and_run, refuses, set_mode, symbolic_link, with_project,
}

// A list's line begins with `>`.
fn attempt(command: Str) -> CommandResult {
  if command.strip_prefix(">") is some(list) { preview_and_run(list) } else { run_command(command) }
}

const commands: List<Text> = [
  "mv grid.dxf PATH", "mv PATH x.dxf", "swap grid.dxf PATH", "cp grid.dxf PATH", "cp PATH x.dxf",
  "edit PATH editor", ">grid.dxf>PATH", ">PATH>x.dxf",
]

const paths: List<Text> = [
  "it/x.dxf", "./it//x.dxf", "it/old/x.dxf", "plans/../it/x.dxf", "plans/it/x.dxf", "near/it/x.dxf",
  "it/../x.dxf", "link/x.dxf", "/here/it/x.dxf",
]

test "a path through a file is refused in the same words as one through a missing folder"
    with scenarios {
  set_time_limit(120s)
  command = each(commands).replace("PATH", each(paths))
  with_project(() => {
    symbolic_link("plans", "near")
    symbolic_link("it", "link")
    missing = attempt(command)
    expect missing.exit_code == 1 and not missing.stderr.contains(" .: ")
    for path in ["it", "plans/it"] { write_file(path, "") }
    expect attempt(command) == missing
  })
}

table Attempt  | command: Str {
  move_in      | "mv grid.dxf u/grid.dxf"
  move_out     | "mv u/a.dxf a.dxf"
  move_folder  | "mv plans u/plans"
  swap         | "swap grid.dxf u/a.dxf"
  duplicate    | "cp grid.dxf u/grid.dxf"
  hold         | "edit u/a.dxf editor"
  list_in      | ">grid.dxf>u/grid.dxf"
  list_out     | ">u/a.dxf>a.dxf"
  list_folder  | ">u>plans/u"
  list_renamed | ">grid.dxf>v/grid.dxf;u>v"
}

fn shut(folder: Path) {
  write_file("u/a.dxf", drawing("a"))
  set_mode(folder, 0o555)
}

test "whatever has to write to a folder and can't is refused in its name, and changes nothing"
    with scenarios {
  command = each(Attempt.all).command
  with_project(() => {
    shut("u")
    before = all_paths().map(path => (path, read_file(path)))
    line = if command.starts_with(">") { "line 1: " } else { "" }
    expect attempt(command) == refuses("{line}can't write to the folder u: access is denied")
    expect all_paths().map(path => (path, read_file(path))) == before
    expect run_command("status").stdout == "no reference awaits anyone\n"
  })
}

test "what only reads such a folder, or takes it along, isn't refused" with scenarios {
  command = each("cp u/a.dxf a.dxf", "mv u v", ">u>v;u/a.dxf>v/a.dxf")
  with_project(() => {
    shut("u")
    expect attempt(command).exit_code == 0
  })
}
