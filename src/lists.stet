// Reads a list of renames, and judges its outcome as a whole.
import io
import system
import ./ledger { Ledger }
import ./links { Links }
import ./name_checks { check_can_become, check_not_reserved, file_or_folder_at }
import ./names { Move, Name, folder_of, last_of, name_of, path_of }
import ./objections { Objection }
import ./project { Project, Refusal }
import ./survey { Survey, read_links }

const byte_order_mark: [u8; 3] = [0xef, 0xbb, 0xbf]

// `new_path` is the new name as it's written.
data Line { number: Size, new_path: Text }

pub type Verdict {
  // The lines that rename something, by its old name.
  lines: Map<Name, Line> = Map(),
  new_names: Map<Name, Name> = Map(),
  // The first reason that was found against each line, by its number.
  faults: Map<Size, Text> = Map(),
  // The objections that no line is to blame for.
  other_faults: List<Text> = [],
}

pub fn judge(project: Project, found: Survey, ledger: Ledger, list: [u8]) -> Verdict {
  var verdict = Verdict {}
  text = system.decode_file_name(list.strip_prefix(byte_order_mark) else list)
  for index, line in text.split('\n').list() {
    if line.is_blank() { continue }
    verdict.add_line(project, found, index + 1, line.trim_suffix("\r")) catch Refusal { message } {
      verdict.faults[index + 1] = message
    }
  }

  verdict.resolve_new_names(project, read_links(project, found))
  verdict.check_each_line(project, found)
  verdict.check_outcome(project, found)
  verdict.check_missing_drawings(found, ledger)
  verdict.check_writable(project, found)
  verdict
}

// Returns the list as a move. A line that's at fault gives up its old name, but for a hidden one,
// so that the other lines can still be judged.
pub fn Verdict.move(self) -> Move {
  Move.of_list(Map.of_pairs(@lines.map((from, line) => {
    (from, if @faults.has(line.number) { nowhere(line) } else { copy @new_names[from] })
  })))
}

fn nowhere(line: Line) -> Name { [".line-{line.number}"] }

pub fn Verdict.is_refused(self) -> Bool { not (@faults.is_empty() and @other_faults.is_empty()) }

pub fn Verdict.reasons(self) -> List<Text> {
  @faults.keys().sorted().map(number => "line {number}: {@faults[number]}") + @other_faults
}

pub fn Verdict.blame(edit self, objection: Objection) {
  claim @is_refused()

  match objection.causes.filter_map(cause => @line_that_moves(cause)).first() {
    some(number) => @fault(number, objection.message)
    none => @other_faults.push(objection.message)
  }
}

fn Verdict.fault(edit self, number: Size, reason: Text) {
  _ = @faults.get_or_insert(number, reason)
}

// Returns the number of a thing's own line, or else of its nearest folder's, unless it stays put.
fn Verdict.line_that_moves(self, name: [Text]) -> Size? {
  if name.is_empty() { return none }
  line = @lines.get(name) else return @line_that_moves(folder_of(name))
  if @new_names[name] != name or @faults.has(line.number) { line.number } else { none }
}

fn Verdict.add_line(edit self, project: Project, found: Survey, number: Size, line: Str) {
  paths = line.split('\t').list()
  if paths.size != 2 or paths.has("") {
    fail Refusal { message: "expected an old name, one tab and a new name" }
  }

  from = project.locate(paths[0]) catch io.Error { reason: :missing, .. } {
    fail Refusal { message: "there's no {paths[0]}" }
  }

  check_not_reserved(from)
  _ = file_or_folder_at(project, found, from) catch io.Error { reason: :invalid, .. } {
    fail Refusal { message: "there's no {paths[0]}" }
  }

  if @lines.has(from) { fail Refusal { message: "{path_of(from)} is listed twice" } }
  @lines[from] = Line { number, new_path: paths[1] }
}

// A new name may lead through a link in a folder that another line renames, so this goes round
// until the names stay the same.
fn Verdict.resolve_new_names(edit self, project: Project, links: Links) {
  var resolved = @resolved_among(project, Links { ..links, paths: Map() })
  for _ in 0..=@lines.size {
    @new_names = resolved
    resolved = @resolved_among(project, links.after(Move.of_list(copy @new_names)))
    if resolved == @new_names { break }
  }

  for from, line in copy @lines {
    if resolved[from] == nowhere(line) or resolved[from] != @new_names[from] {
      @fault(line.number, "{line.new_path} can't be reached inside the project")
    }
  }
}

fn Verdict.resolved_among(self, project: Project, links: Links) -> Map<Name, Name> {
  Map.of_pairs(@lines.map((from, line) => {
    (from, links.locate(project.from_top(line.new_path)) else nowhere(line))
  }))
}

fn Verdict.check_each_line(edit self, project: Project, found: Survey) {
  var owners = Map<Name, Name>()
  for from, to in copy @new_names {
    {
      owner = owners.get_or_insert(to, from)
      if owner != from { fail Refusal { message: clash(owner, from, to) } }
      check_not_reserved(to)
      check_can_become(project, found, from, to)
    } catch Refusal { message } {
      @fault(@lines[from].number, message)
    }
  }
}

// Each new name needs a folder, and mustn't be that of something which has no line.
fn Verdict.check_outcome(edit self, project: Project, found: Survey) {
  move = @move()
  for (from, to) in move.pairs() {
    number = @lines[from].number
    if @faults.has(number) { continue }
    folder = move.carry_back(folder_of(to))
    if to.size > 1 and not (found.folders.has(folder) and move.carry(folder) == folder_of(to)) {
      @fault(number, "there would be no folder {path_of(folder_of(to))}")
      continue
    }

    rival = folder + [copy last_of(to)]
    if @lines.has(rival) { continue }
    if found.folders.has(rival) or found.layout.files.has(rival) {
      match @line_that_moves(rival) {
        some(other) => @fault(max(number, other), clash(rival, from, to))
        none => @fault(number, "{path_of(to)} already exists")
      }
    }

    _ = project.folder.stat(path_of(rival)) catch io.Error { reason: :invalid, .. } {
      @fault(number, "{path_of(to)} isn't a name that this disk allows")
    }
  }
}

// Whatever took the name of a drawing that's missing would take its slips too.
fn Verdict.check_missing_drawings(edit self, found: Survey, ledger: Ledger) {
  move = @move()
  for drawing in ledger.entries.map(entry => entry.pending.drawing) {
    if found.layout.files.has(drawing) or not move.lands_on(drawing) { continue }
    @blame(Objection {
      message: "{path_of(drawing)} is missing, and still has slips",
      causes: [move.carry_back(move.carry(drawing))],
    })
  }
}

// What only goes along with its folder needs no rename of its own.
fn Verdict.check_writable(edit self, project: Project, found: Survey) {
  move = @move()
  var checked = Set<Name>()
  for (from, to) in move.pairs() {
    number = @lines[from].number
    if @faults.has(number) or to == move.carry_along(from) { continue }
    var folders: List<Name> = [move.carry_back(folder_of(to)), copy folder_of(from)]

    // A folder that goes into another has its own entry `..` rewritten.
    if found.folders.has(from) and folders[0] != folders[1] { folders.push(from) }
    for folder in folders {
      if checked.has(folder) { continue }
      project.check_writable(folder) catch Refusal { message } {
        @fault(number, message)
        break
      }

      checked.add(folder)
    }
  }
}

fn clash(first: Name, second: Name, name: Name) -> Text {
  "{path_of(first)} and {path_of(second)} would both be named {path_of(name)}"
}
