// Plays histories of a project on a simulated machine, and after each deed compares the disk and
// the status report with a plain model's.
import random
import server/scenarios {
  CommandResult, HostProcess, read_file, remove_file, run_command, wait, write_file,
}
import ./model { Drawing, Model, Reference, folder_of, renamed }
import ./scenes {
  all_paths, can_create, drawing, finish, preview_and_run, reached_by, save_in_place, start_editing,
  start_flock, start_waiting, show_waiters, title_at, with_project,
}

// The last two aren't there at first.
type Title = grid | east | west | sheet | new | newer

table FileName | text: Str {
  grid         | "grid.dxf"
  east         | "east.dxf"
  spare        | "spare.dxf"
}

type FolderName = plans | floors

// A line of a list. It gives a drawing or its folder a new name, or the one that another has now.
type Line =
  | file(Title, beside: Title, FileName)
  | file_like(Title, Title)
  | folder(of: Title, beside: Title, FolderName)
  | folder_like(Title, Title)

type Lines = List<Line> where it.size <= 6

type Deed =
  | create(beside: Title, FileName)
  | duplicate(Title, beside: Title, FileName)
  | start_again(Title, from: Title)
  | move(Title, beside: Title, FileName)
  | move_folder(of: Title, beside: Title, FolderName)
  | swap(Title, Title)
  | swap_folders(Title, Title)
  | list(Lines)
  | hold(Title, adds: Title)
  | type_in(Title, reference_to: Title)
  | save(Title)
  | release(Title)
  | kill(Title)
  | flock(Title, adds: Title)
  | queue(Title)
  | give_up(Title)
  | unlock(Title)
  | apply

type Deeds = List<Deed> where it.size <= 14

// A run of `slips edit`, and what it has to warn of from an earlier holder's work.
type Holder { process: HostProcess, warnings: List<Text> }

type Stage {
  model: Model,
  // The names that were kept when the tool last looked, which is before any later save.
  kept: List<Text> = [],
  holders: Map<Text, Holder> = Map(),
  flocks: Map<Text, HostProcess> = Map(),
  waiters: Map<Text, HostProcess> = Map(),
}

// Sets up the scenes' usual project, but with the sheet in a folder of its own.
fn Stage.new() -> Stage {
  write_file("floors/sheet.dxf", drawing("sheet", ["../plans/east.dxf"]))
  remove_file("sheet.dxf")
  to_grid = Reference { path: "../grid.dxf", means: "grid" }
  drawings: List<(Text, Drawing)> = [
    ("grid", Drawing { path: "grid.dxf", references: [] }),
    ("east", Drawing { path: "plans/east.dxf", references: [to_grid] }),
    (
      "west",
      Drawing {
        path: "plans/west.dxf",
        references: [to_grid, Reference { path: "east.dxf", means: "east" }],
      },
    ),
    (
      "sheet",
      Drawing {
        path: "floors/sheet.dxf",
        references: [Reference { path: "../plans/east.dxf", means: "east" }],
      },
    ),
  ]

  Stage {
    model: Model { drawings: Map.of_pairs(drawings), folders: Set.of(["plans/", "floors/"]) },
  }
}

// A drawing that hasn't been made yet stands for one that has.
fn Stage.title(self, title: Title) -> Text {
  @model.drawings.keys()[Int(title) % @model.drawings.size]
}

fn Stage.path(self, title: Title) -> Text { @model.path(@title(title)) }

fn Stage.folder(self, title: Title) -> Text { folder_of(@path(title)) }

fn Stage.play(edit self, deed: Deed) {
  match deed {
    :create(neighbor, name) => @create(@folder(neighbor) + name.text, @title(neighbor))
    :duplicate(title, neighbor, name) => @duplicate(@title(title), @folder(neighbor) + name.text)
    :start_again(title, original) => @start_again(@title(title), @title(original))
    :move(title, neighbor, name) => @rename("mv", @path(title), @folder(neighbor) + name.text)
    :move_folder(title, neighbor, name) =>
      @rename("mv", @folder(title), @folder(neighbor) + name.name)
    :swap(first, second) => @rename("swap", @path(first), @path(second))
    :swap_folders(first, second) => @rename("swap", @folder(first), @folder(second))
    :list(lines) => @rename_from_list(lines)
    :hold(title, added) => @hold(@title(title), @title(added))
    :type_in(title, target) => @type_in(@title(title), @title(target))
    :save(title) => @save(@title(title))
    :release(title) => @release(@title(title))
    :kill(title) => @kill(@title(title))
    :flock(title, added) => @flock(@title(title), @title(added))
    :queue(title) => @queue(@title(title))
    :give_up(title) => @give_up(@title(title))
    :unlock(title) => @unlock(@title(title))
    :apply => @apply()
  }
}

// Some other program saves a new drawing, which it can unless the name is kept.
fn Stage.create(edit self, path: Str, neighbor: Str) {
  title = (Title.all.get(@model.drawings.size) else return).name
  if @model.titles().has(path) { return }
  references = [
    Reference { path: @model.path(neighbor).trim_prefix(folder_of(path)), means: neighbor },
  ]
  is_kept = @kept.has(path)
  expect can_create(path, contents(title, references)) == not is_kept
  if not is_kept {
    @model.drawings[title] = Drawing { path, references, made_after: @model.moves }
  }
}

// A copy is given a title of its own, or is removed again if none is left.
fn Stage.duplicate(edit self, original: Str, path: Str) {
  result = run_command("cp {@model.path(original)} {path}")
  title = Title.all.get(@model.drawings.size)?.name else "spare"
  @model.settle_all()
  next = @model.after_copy(original, title, path)
  @follow(result, next)
  references = (next else return).drawings[title].references
  expect read_file(path) == contents(original, references)
  if title == "spare" {
    remove_file(path)
    _ = @model.drawings.swap_remove(title)
  } else {
    save_in_place(path, contents(title, references))
  }
}

// A drawing that nobody has or refers to is removed by hand, and a copy takes its name and title.
fn Stage.start_again(edit self, title: Str, original: Str) {
  @apply()
  if title == original or not @model.is_unused(title) { return }
  path = @model.path(title)
  var without = copy @model
  without.remove(title)
  next = without.after_copy(original, title, path) else return
  remove_file(path)
  @follow(run_command("cp {@model.path(original)} {path}"), next)
  save_in_place(path, contents(title, next.drawings[title].references))
}

// Catches up with a command that has changed the project, and returns what it has to warn of.
fn Stage.end_command(edit self) -> List<Text> {
  @kept = @model.kept_names().map(name => name.path)
  replace(edit @model.warnings, [])
}

fn expect_success(result: CommandResult, warnings: [Text], exit_code: Int = 0) {
  expect Set.of(result.stderr.lines().map(line => copy line)) == Set.of(warnings)
  expect result.exit_code == if exit_code == 0 and not warnings.is_empty() { 3 } else { exit_code }
}

// A rename has to succeed exactly when the model allows it.
fn Stage.rename(edit self, verb: Str, from: Str, to: Str) {
  result = run_command("{verb} ./{from} ./{to}")
  if from == "" or to == "" {
    expect result.exit_code == 1
    return
  }

  @model.settle_all()
  @follow(result, @model.after(from.trim_suffix("/"), to.trim_suffix("/"), is_swap: verb == "swap"))
}

// A drawing's new name is in its folder as the earlier lines have renamed that.
fn Stage.rename_from_list(edit self, lines: [Line]) {
  var pairs = List<(Text, Text)>()
  for line in lines {
    (from, to) = match line {
      :file(title, neighbor, name) => (@path(title), renamed(@folder(neighbor), pairs) + name.text)
      :file_like(title, other) =>
        (@path(title), renamed(@folder(other), pairs) + @path(other).trim_prefix(@folder(other)))
      :folder(title, neighbor, name) =>
        (@folder(title), renamed(@folder(neighbor), pairs) + name.name)
      :folder_like(title, other) => (@folder(title), @folder(other))
    }

    if from != "" and to != "" { pairs.push((from.trim_suffix("/"), to.trim_suffix("/"))) }
  }

  result = preview_and_run(pairs.map(((from, to)) => "{from}>{to}").join(";"))
  if result.exit_code == 1 { expect result.stderr.contains("slips: line ") }
  @model.settle_all()
  @follow(result, @model.after_list(pairs))
}

fn Stage.follow(edit self, result: CommandResult, next: Model?) {
  if next is some(moved) {
    @model = moved
    for part in parts_of(result.stdout).filter(part => part.starts_with("left slip ")) {
      title = @model.titles()[part.words().list()[4].trim_suffix(",")]
      expect part.cut('\n').1 == @model.folder_to_keep(title)[..]
    }

    expect_success(result, @end_command())
  } else {
    expect result.exit_code == 1 and @end_command().all(line => result.stderr.contains(line))
  }
}

// A reference as somebody would write it now, by way of the project's top.
fn Stage.reference(self, folder: Str, target: Str) -> Reference {
  Reference { path: "../".repeat(folder.count("/")) + @model.path(target), means: target }
}

fn Stage.hold(edit self, title: Str, added: Str) {
  path = @model.path(title)
  @model.settle(title)
  warnings = @end_command()
  if @model.waits.has(title) {
    expect run_command("edit {path} editor").exit_code == 1
    return
  }

  reference = @reference(folder_of(path), added)
  process = start_editing(path, "add={reference.path} save stay", holder: "{title}-holder")
  @holders[title] = Holder { process, warnings }
  edit hold = @model.wait_of(title)
  hold.holder = :editing
  hold.work.push(reference)
}

fn Stage.type_in(edit self, title: Str, target: Str) {
  waiting = @model.waits.get(title) else return
  reference = @reference(waiting.folder, target)
  @model.wait_of(title).unsaved.push(reference)
}

// Saves what has been typed, for the editor or the program that has the drawing.
fn Stage.save(edit self, title: Str) {
  edit waiting = @model.waits.get(title) else return
  is_in_place = waiting.holder is :nobody and waiting.has_flock
  if waiting.holder is not :editing and not is_in_place { return }
  waiting.work.append(replace(edit waiting.unsaved, []))
  work = copy waiting.work
  if is_in_place {
    save_in_place(@model.path(title), contents(title, work))
    @model.drawings[title].references = work
  } else {
    copies = all_paths().filter(path => path.contains(".held-") and title_at(path) == title)
    write_file(copies[0], contents(title, work))
  }
}

fn Stage.release(edit self, title: Str) {
  holder = @holders.swap_remove(title) else return
  holder.process.signal(:term)
  @model.wait_of(title).holder = :nobody
  @model.settle(title)
  expect_success(finish(holder.process), holder.warnings + @end_command(), exit_code: 128 + 15)
  @let_waiter_in(title)
}

fn Stage.kill(edit self, title: Str) {
  holder = @holders.swap_remove(title) else return
  holder.process.signal(:kill)
  wait(1s)
  @model.wait_of(title).holder = :killed
  @let_waiter_in(title)
}

fn Stage.flock(edit self, title: Str, added: Str) {
  if @holders.has(title) or @flocks.has(title) { return }
  @flocks[title] = start_flock(@model.path(title))
  @model.wait_of(title).has_flock = true
  @type_in(title, added)
  @save(title)
}

// A program waits for the lock of a drawing that's being edited.
fn Stage.queue(edit self, title: Str) {
  if not @holders.has(title) or @waiters.has(title) { return }
  @waiters[title] = start_waiting(@model.path(title))
  show_waiters(@waiters.keys().map(waited => @model.path(waited)))
  @model.wait_of(title).has_waiter = true
}

fn Stage.give_up(edit self, title: Str) {
  program = @waiters.swap_remove(title) else return
  program.signal(:term)
  _ = finish(program)
  show_waiters(@waiters.keys().map(waited => @model.path(waited)))
  @model.wait_of(title).has_waiter = false
}

// From here on, it has the drawing like any other program with a plain flock.
fn Stage.let_waiter_in(edit self, title: Str) {
  program = @waiters.swap_remove(title) else return
  wait(1s)
  expect program.stdout() == "locked\n"
  expect start_flock(@model.path(title)).stdout() == ""
  show_waiters(@waiters.keys().map(waited => @model.path(waited)))
  @flocks[title] = program
  @model.wait_of(title).has_waiter = false
  @model.wait_of(title).has_flock = true
}

fn Stage.unlock(edit self, title: Str) {
  program = @flocks.swap_remove(title) else return
  program.signal(:term)
  _ = finish(program)
  edit waiting = @model.wait_of(title)
  waiting.has_flock = false
  if not waiting.is_known() { @model.settle(title) }
}

fn Stage.apply(edit self) {
  @model.settle_all()
  expect_success(run_command("apply"), @end_command())
}

fn contents(title: Str, references: [Reference]) -> Text {
  drawing(title, references.map(reference => reference.path[..]))
}

fn Stage.check(self) {
  // A drawing that's waiting hasn't been written to, and any other reaches what it means.
  for title, expected in @model.drawings {
    expect read_file(expected.path) == contents(title, expected.references)
    if not @model.waits.has(title) {
      expect reached_by(title) == expected.references.map(reference => reference.means)
    }
  }

  paths = all_paths()
  expect paths.count(path => path.contains(".held-"))
    == @model.waits.count((_, waiting) => waiting.holder is not :nobody)
  expected = @model.visible_paths()
  expect expected.keys().all(path => paths.has(path))

  // No new drawing can be saved under a kept name, and nothing is in the way of any other name.
  for path in @kept {
    if not expected.has(path) { expect not can_create(path) }
  }

  placeholders = paths.filter(path => not expected.has(path) and not path.contains(".held-"))
  for path in placeholders { expect @kept.any(name => "{name}/".starts_with("{path}/")) }

  kept_lines = placeholders.map(path => "kept: the old name {path}\n")
  expect report().sorted() == (@model.report() + kept_lines).sorted()
}

fn report() -> List<Text> {
  result = run_command("status")
  expect result.exit_code == 0
  parts_of(result.stdout)
}

// Returns each line with those that are indented below it, and no pids.
fn parts_of(output: Str) -> List<Text> {
  var parts = List<Text>()
  for line in output.lines() {
    if not line.starts_with("  ") { parts.push("") }
    parts[parts.size - 1].add("{line.cut_text(" (pid ").0}\n")
  }

  parts
}

fn play_history(deeds: [Deed]) {
  ending = Title.all.flat_map(title => [Deed.release(title), :unlock(title)]) + [:apply]
  with_project(() => {
    var stage = Stage()
    for deed in deeds + ending {
      stage.play(deed)
      stage.check()
    }

    // The drawings and the two folders are left, and nothing of the tool's.
    expect all_paths().size == stage.model.drawings.size + 2
  })
}

test "through any lists, moves, copies and holds, each reference reaches the drawing that it meant" (
  deeds: Deeds,
) with scenarios {
  set_time_limit(120s)
  play_history(deeds)
}

fn pick<T: Copy>(edit rng: random.Rng, choices: [T]) -> T { choices[rng.below(choices.size)] }

// Renames and locks are likelier than their ends, so that slips pile up.
fn draw_deed(edit rng: random.Rng) -> Deed {
  (first, second) = (pick(edit rng, Title.all), pick(edit rng, Title.all))
  match rng.below(52) {
    0..=5 => :move(first, second, pick(edit rng, FileName.all))
    6..=7 => :move_folder(first, second, pick(edit rng, FolderName.all))
    8..=9 => :swap(first, second)
    10 => :swap_folders(first, second)
    11..=13 => :hold(first, second)
    14 => :release(first)
    15 => :kill(first)
    16 => :flock(first, second)
    17..=18 => :unlock(first)
    19..=20 => :create(first, pick(edit rng, FileName.all))
    21..=24 => :type_in(first, second)
    25..=27 => :save(first)
    28..=32 => :queue(first)
    33..=42 => :list(draw_lines(edit rng))
    43..=47 => :duplicate(first, second, pick(edit rng, FileName.all))
    48 => :give_up(first)
    49..=50 => :start_again(first, second)
    else => :apply
  }
}

// Lines that are drawn one by one mostly clash, so this draws a chain or a cycle, and the folders'.
fn draw_lines(edit rng: random.Rng) -> Lines {
  var titles: List<Title> = [:grid, :east, :west, :sheet, :new]
  rng.shuffle(edit titles)
  (first, second) = (pick(edit rng, Title.all), pick(edit rng, Title.all))
  var lines: List<Line> = match rng.below(4) {
    0 => [:folder(first, second, pick(edit rng, FolderName.all))]
    1 => [:folder_like(first, second), :folder_like(second, first)]
    else => []
  }

  last = rng.below(3)
  for index in 0..last { lines.push(:file_like(titles[index], titles[index + 1])) }
  lines.push(match rng.below(3) {
    0 => :file_like(titles[last], titles[0])
    else => :file(titles[last], first, pick(edit rng, FileName.all))
  })

  lines
}

// A generated list shrinks well, but is seldom long enough for several things to overlap.
test "each reference reaches the drawing that it meant in a long and busy history" (seed: u64)
    with scenarios {
  set_time_limit(120s)
  var rng = random.new(seed)
  play_history(List.filled_by(60, _ => draw_deed(edit rng)))
}

// These happen to the held grid, and the sheet is what might take its name.
const waiting_deeds: List<Deed> = [
  :queue(:grid),
  :give_up(:grid),
  :release(:grid),
  :move(:grid, :grid, :spare),
  :move(:sheet, :grid, :grid),
]

test "the model holds in every short history of a program that waits for a held drawing"
    with scenarios {
  set_time_limit(120s)
  first: List<Deed> = [:queue(:grid), :move(:grid, :grid, :east)]
  start = if each(false, true) { first.reversed() } else { first }
  play_history([Deed.hold(:grid, :sheet)] + start + List.filled_by(3, _ => each(waiting_deeds)))
}

// These happen while the east plan is held, and the sheet is what might take the grid's name.
const copying_deeds: List<Deed> = [
  :start_again(:sheet, :west),
  :move(:sheet, :grid, :east),
  :move(:sheet, :grid, :grid),
  :list([:file(:sheet, :grid, :grid)]),
  :release(:east),
]

test "the model holds in every short history of a drawing that's started again from a copy"
    with scenarios {
  set_time_limit(120s)
  start: List<Deed> = [:hold(:east, :grid), :move(:grid, :grid, :spare)]
  play_history(start + List.filled_by(3, _ => copy each(copying_deeds)))
}
