// Helpers for the tests that run the real main on a simulated machine.
import file_details
import io
import system
import tasks
import server/scenarios {
  CommandResult, HostProcess, main_host, read_file, run_command, start_command, wait,
}
import ./main
import ./names

// A drawing that shows its title, so that a test can tell which one it has reached.
pub fn drawing(title: Str, references: [Str] = []) -> Text {
  blocks = references.map(path => "0\nBLOCK\n1\n{path}\n").join("")
  "999\n{title}\n{blocks}0\nEOF\n"
}

// What goes before a drawing to give its version and code page, unless they're empty.
pub fn header(version: Str, code_page: Str) -> Text {
  var variables = ""
  if version != "" { variables.add("9\n$ACADVER\n1\n{version}\n") }
  if code_page != "" { variables.add("9\n$DWGCODEPAGE\n3\n{code_page}\n") }
  "0\nSECTION\n2\nHEADER\n{variables}0\nENDSEC\n"
}

// An editor that follows the steps in its arguments: `wait` takes a minute, `stay` a day,
// `add=PATH` adds a reference, `save` saves, `tear` saves only a part, and `quit` exits with 7.
fn fake_editor() -> u8 {
  arguments = Env.args()
  file = "{arguments[arguments.size - 1]}".trim_prefix("./")
  {
    top = io.Folder.open_to_edit(".")
    var text = top.read_text(find(top, file))
    for step in arguments[..arguments.size - 1].map(argument => copy "{argument}") {
      match step.cut('=') {
        ("wait", none) => _ = tasks.sleep(1m)
        ("stay", none) => _ = tasks.sleep(24h)
        ("add", some(path)) => text = text.replace("0\nEOF", "0\nBLOCK\n1\n{path}\n0\nEOF")
        ("save", none) => top.save(find(top, file), text)
        ("tear", none) => top.save(find(top, file), text.first_bytes(10))
        ("quit", none) => return 7
        else => panic("unknown step")
      }
    }

    0
  } catch e {
    io.report(9, "editor: {e}")
  }
}

// A program that takes an flock on a file, and keeps it until it's stopped.
fn fake_flock(patience: Duration) -> u8 {
  {
    file = io.Folder.open_to_edit(".").open("{Env.args()[0]}")
    file.lock(wait: patience)
    io.write_stdout("locked\n")
    _ = tasks.sleep(24h)
    _ = take file
    0
  } catch e {
    io.report(9, "flock: {e}")
  }
}

fn other_program(name: Str) -> u8 {
  match name {
    "flock" => fake_flock(patience: 0s)
    "queue" => fake_flock(patience: forever)
    else => fake_editor()
  }
}

// A simulated child has no working folder of its own, so the editor searches for its file.
fn find(top: io.Folder, file_name: Str) -> Text {
  entries = top.walk(enter: _ => true)
  (entries.first_where(entry => entry.name.ends_with(file_name))
    else fail top.error(file_name, :missing)).name
}

// Starts an editor, and returns once it has reached its first `wait`.
pub fn start_editing(path: Str, steps: Str, holder: Str = "ann") -> HostProcess {
  process = start_command("edit --as {holder} {path} editor {steps}")
  wait(1s)
  process
}

// Starts a program that knows nothing of slips, and returns once it has locked the drawing.
pub fn start_flock(path: Str) -> HostProcess {
  process = start_command(path, program: "flock")
  wait(1s)
  process
}

// Runs `meanwhile` while such a program has an flock on a drawing.
pub fn while_locked(path: Str, meanwhile: fn()) {
  main_host().run_function(() => {
    file = io.Folder.open_to_edit(".").open(path) catch e { panic("{e}") }
    file.lock() catch e { panic("{e}") }
    meanwhile()
    _ = take file
  })
}

// Starts such a program on a drawing that somebody has, so that it has to wait.
pub fn start_waiting(path: Str) -> HostProcess {
  process = start_command(path, program: "queue")
  wait(1s)
  expect process.stdout() == ""
  process
}

// A simulated machine has no /proc, so this lists the drawings that programs are waiting for.
pub fn show_waiters(paths: [Text]) {
  lines = paths.map(path => "1: -> FLOCK  ADVISORY  WRITE 77 00:01:{inode_at(path)} 0 EOF\n")
  main_host().edit_disk((edit disk) => disk.write_file("/proc/locks", lines.join("")))
}

fn inode_at(path: Str) -> Int {
  main_host().run_function(() => {
    stat = io.Folder.open_to_read(".").stat(path) catch e { panic("{e}") }
    (stat else panic("there's no {path}")).inode
  })
}

// Saves a file as such a program does, without replacing it, so that its lock stays on it.
pub fn save_in_place(path: Str, contents: Str) {
  by_hand(() => {
    file = io.Folder.open_to_edit(".").open_to_write(path)
    file.resize(0)
    file.write_at(0, contents)
    file.sync()
  })
}

// Saves as many editors do, by first renaming what has the name. So a placeholder doesn't stop it.
pub fn save_with_backup(path: Str, contents: Str) {
  by_hand(() => {
    top = io.Folder.open_to_edit(".")
    folder = names.path_of(names.folder_of(names.name_of(path)))
    in_the_way = if top.exists(path) { path } else { folder[..] }
    top.rename(in_the_way, "{in_the_way}.bak")
    if folder != "" { top.make_folders(folder) }
    top.save(path, contents)
  })
}

// Changes the machine's files without the tool.
pub fn by_hand(work: fn() fails io.Error) {
  main_host().run_function(() => work() catch e { panic("{e}") })
}

pub fn hard_link(from: Str, at: Str) {
  by_hand(() => file_details.make_hard_link_in(io.Folder.open_to_edit("."), from, at))
}

pub fn symbolic_link(target: Str, at: Str) {
  by_hand(() => file_details.make_symlink(system.any_path(target), system.any_path(at)))
}

pub fn set_mode(path: Path, mode: Int) { by_hand(() => file_details.chmod(path, mode)) }

pub fn finish(process: HostProcess) -> CommandResult {
  exit_code = process.wait_for_exit(10m) else panic("it's still running")
  CommandResult { exit_code, stdout: process.stdout(), stderr: process.stderr() }
}

// Runs a scene in a project where two plans refer to a grid, and a sheet to one of the plans.
pub fn with_project(scene: fn()) {
  grid = drawing("grid")
  east = drawing("east", ["../grid.dxf"])
  west = drawing("west", ["../grid.dxf", "east.dxf"])
  sheet = drawing("sheet", ["plans/east.dxf"])
  files: List<(Str, [u8])> = [
    ("grid.dxf", grid.bytes),
    ("plans/east.dxf", east.bytes),
    ("plans/west.dxf", west.bytes),
    ("sheet.dxf", sheet.bytes),
  ]

  scenarios.run(
    main.main,
    autostart: false,
    files: files,
    other_programs: name => other_program(name),
    () => {
      expect run_command("init") == CommandResult {}
      scene()
    },
  )
}

// If a swap's slip is missed, or applied twice, a reference reaches the other drawing.
pub const swap_grid_and_east = "swap grid.dxf plans/east.dxf"

// Runs a scene on a machine that has no project yet.
pub fn with_machine(scene: fn()) {
  scenarios.run(
    main.main,
    autostart: false,
    other_programs: name => other_program(name),
    () => scene(),
  )
}

pub fn prints(lines: [Str]) -> CommandResult {
  CommandResult { stdout: lines.map(line => "{line}\n").join("") }
}

pub fn refuses(message: Str) -> CommandResult {
  CommandResult { exit_code: 1, stderr: "slips: {message}\n" }
}

// Whether some other program could save a new drawing under this name.
pub fn can_create(path: Str, contents: Str = "0\nEOF\n") -> Bool {
  main_host()
    .run_function(
      () => {
        top = io.Folder.open_to_edit(".")
        folder = names.path_of(names.folder_of(names.name_of(path)))
        if folder != "" { top.make_folders(folder) }
        top.save(path, contents)
        true
      } catch _ {
        false
      }
    )
}

// The helpers below judge the project as a colleague's CAD program would: they follow each
// reference on the disk, and see which title they arrive at. They share no code with the tool.

pub fn all_paths() -> List<Text> {
  main_host().run_function(() => {
    entries = io.walk(".", enter: below => below != ".slips") catch e { panic("{e}") }

    // Every simulated machine starts with an empty folder named data.
    entries.map(entry => entry.name).filter(path => path is not ".slips" | "data")
  })
}

pub fn title_at(path: Str) -> Text? { copy try (try read_file(path)).lines().get(1) }

pub fn path_with_title(title: Str) -> Text {
  paths = all_paths().filter(path => not path.contains(".held-") and title_at(path) == title)
  expect paths.size == 1
  paths[0]
}

// Returns the title at the end of a path from a folder, as Linux follows it.
pub fn title_from(folder: Str, path: Str) -> Text {
  main_host().run_function(() => {
    text = io.read_text(system.any_path("./{folder}/{path}")) catch e {
      expect e.reason is :missing | :not_folder | :is_folder
      return if e.reason is :is_folder { "a folder" } else { "nothing" }
    }

    copy (text.lines().get(1) else "no title")
  })
}

// Returns the titles of the drawings that the one at this path refers to.
pub fn reached_from(path: Str) -> List<Text> {
  text = read_file(path) else panic("there's no {path}")
  folder = if path.cut_last('/') is (start, some(_)) { start } else { "." }
  text.split_text("BLOCK\n1\n").list()[1..].map(block => {
    reference = block.lines()[0]

    // The scenes are in /here, and no path may pass by leaving that and coming back.
    expect not reference.contains("../here/")
    title_from(folder, reference)
  })
}

// Like `reached_from`, for the drawing that has this title.
pub fn reached_by(title: Str) -> List<Text> { reached_from(path_with_title(title)) }

pub fn expect_settled(sheet_reaches: [Text] = ["east"]) {
  expect reached_by("east") == ["grid"] and reached_by("west") == ["grid", "east"]
  expect reached_by("sheet") == sheet_reaches and reached_by("grid") == []
  expect run_command("status") == prints(["no reference awaits anyone"])
}

// Renames from a list that's written with > for a tab and ; for a line's end.
pub fn run_list(list: Str, options: Str = "") -> CommandResult {
  run_command("rename {options} -", input: list.replace(">", "\t").replace(";", "\n"))
}

// Like `run_list`, and expects that a preview just before it changes nothing and says the same.
// It leaves out what the real run says of earlier slips.
pub fn preview_and_run(list: Str) -> CommandResult {
  before = everything()
  preview = run_list(list, "--preview")
  expect everything() == before
  real = run_list(list)
  if real.exit_code == 1 {
    expect preview.exit_code == 1 and preview.stdout == "" and real.stderr.ends_with(preview.stderr)
    return real
  }

  lines = real.stdout.lines()
  start = lines.find_where(line => line.starts_with("moved ") or line == "nothing to rename")
    else panic("{real}")
  expect preview.stdout == lines[start..].map(line => "{as_foretold(line)}\n").join("")
  expect preview.stderr.lines().all(line => real.stderr.contains(line))
  expect preview.exit_code == if preview.stderr == "" { 0 } else { 3 }
  real
}

fn everything() -> List<(Text, Text?)> {
  (all_paths() + [".slips/ledger.json"]).map(path => (path, read_file(path)))
}

fn as_foretold(line: Str) -> Text {
  match line.words().list() {
    ["moved", ..] => "would move {line.trim_prefix("moved ")}"
    ["applied", ..] => "would correct {line.cut_text(" to ").1 else ""}"
    ["left", ..] => "would leave a slip for {line.cut_text(" for ").1 else ""}"
    else => copy line
  }
}
