// What a project should be like, by SPEC.md and NOTES.md. It shares no code with the tool, and
// doesn't trace names through moves: it knows each drawing by its title, and keeps track of where
// that is. A folder's path ends with a slash, and the top's is empty.

pub data Reference { path: Text, means: Text }

// `made_after` is the number of moves that there had been when it was made.
pub data Drawing { path: Text, references: List<Reference>, made_after: Int = 0 }

pub type Holder = nobody | editing | killed

// A drawing that somebody has, or that has slips left from when somebody did.
pub data Wait {
  holder: Holder = :nobody,
  has_flock: Bool = false,
  // Whether a program is waiting for the holder's lock.
  has_waiter: Bool = false,
  // The references that have been saved: in the working copy if there is one, or else in place.
  work: List<Reference>,
  unsaved: List<Reference> = [],
  // The folder that it's being edited in. A working copy stays there if the drawing moves away.
  folder: Text,
  slips: List<Slip> = [],
  // The names that it has had while a program had its flock or was waiting for that, and what those
  // have become with their folders.
  flocked_names: List<KeptName> = [],
}

// How things stood at some time: the title at each path, and the folder that a drawing was being
// edited in.
pub data View { titles: Map<Text, Text>, folder: Text }

// A move's number, and the view and each saved reference's path just before it.
pub data Slip { number: Int, view: View, saved: List<Text> }

pub data Model {
  drawings: Map<Text, Drawing>,
  folders: Set<Text>,
  waits: Map<Text, Wait> = Map(),
  moves: Int = 0,
  // The lines that the latest command has to warn with.
  warnings: List<Text> = [],
}

pub fn folder_of(path: Str) -> Text {
  (folder, some(_)) = path.cut_last('/') else return ""
  "{folder}/"
}

// Returns none for a path that leaves the project.
fn follow(folder: Str, path: Str) -> Text? {
  var parts = List<Text>()
  for part in "{folder}{path}".split('/') {
    if part == ".." { _ = try parts.pop() } else { parts.push(part) }
  }

  parts.join("/")
}

fn shortest_path(folder: Str, file: Str) -> Text {
  if file.strip_prefix(folder) is some(rest) { return copy rest }
  "../" + shortest_path(folder_of(folder.trim_suffix("/")), file)
}

// Files and folders are renamed alike if every path ends with a slash. The innermost line decides.
pub fn renamed(path: Str, lines: [(Text, Text)]) -> Text {
  matches = lines.filter(((from, _)) => path.starts_with("{from}/"))
  (from, to) = matches.max_by(((from, _)) => from.size) else return copy path
  to + path.trim_prefix(from)
}

pub fn Model.path(self, title: Str) -> Text {
  (@drawings.get(title) else panic("there's no drawing {title}")).path
}

pub fn Model.titles(self) -> Map<Text, Text> {
  Map.of_pairs(@drawings.map((title, drawing) => (drawing.path, title)))
}

// Returns the path as it has to be spelled, for the drawing `title` to reach `target`.
fn Model.corrected(self, title: Str, path: Str, target: Str) -> Text {
  folder = folder_of(@path(title))
  if follow(folder, path) == @path(target) {
    copy path
  } else {
    shortest_path(folder, @path(target))
  }
}

// A drawing that a path reached at some time, and the name that it had then.
data Meaning { title: Text, name: Text }

// Returns what a path reached when it was first seen saved, and before that, latest first.
fn Model.meanings(self, wait: Wait, path: Text) -> List<Meaning> {
  first_seen = wait.slips.find_where(slip => slip.saved.has(path)) else wait.slips.size
  meanings_in(@views(wait)[..first_seen + 1], path)
}

// If a path has been saved once more since it was first seen, returns what it has reached since.
fn Model.later_meanings(self, wait: Wait, path: Text) -> List<Meaning> {
  first_seen = wait.slips.find_where(slip => slip.saved.has(path)) else return []
  count = wait.work.count(reference => reference.path == path)
  if count == wait.slips[first_seen].saved.count(saved => saved == path) { return [] }
  meanings_in(@views(wait)[first_seen + 1..], path)
}

fn Model.views(self, wait: Wait) -> List<View> {
  wait.slips.map(slip => slip.view) + [View { titles: @titles(), folder: wait.folder }]
}

fn meanings_in(views: [View], path: Text) -> List<Meaning> {
  views.reversed().filter_map(view => {
    name = try follow(view.folder, path)
    Meaning { title: try view.titles.get(name), name }
  })
}

// Starts a drawing's wait, unless it's already waiting.
pub fn Model.wait_of(edit self, title: Str) -> edit Wait {
  work = copy @drawings[title].references
  folder = folder_of(@path(title))
  @waits.get_or_insert(title, Wait { work, folder })
}

// Applies the drawing's slips, if it's free.
pub fn Model.settle(edit self, title: Str) {
  wait = @waits.get(title) else return
  if wait.holder is :editing and not wait.has_waiter { @wait_of(title).flocked_names = [] }
  if wait.holder is :editing or wait.has_flock { return }
  @take_work(title, wait)
  _ = @waits.swap_remove(title)
  if not wait.has_waiter { return }

  // The program that gets the lock now may have opened the drawing under any of its names.
  var names = copy wait.flocked_names
  for slip in wait.slips {
    for path, had_by in slip.view.titles {
      if had_by == title and not @titles().has(path) {
        names.push(KeptName { path, since: slip.number })
      }
    }
  }

  names.retain(name => name.path != @path(title))
  @wait_of(title).flocked_names = names
}

// Gives a drawing the references that were saved during a wait, and warns of the doubtful ones.
fn Model.take_work(edit self, title: Str, wait: Wait) {
  var references = List<Reference>(), warnings = List<Text>()
  for reference in wait.work {
    meanings = @meanings(wait, reference.path)
    means = meanings[0].title
    references.push(Reference { path: @corrected(title, reference.path, means), means })
    doubts = [("added", meanings), ("written again", @later_meanings(wait, reference.path))]
    var is_sure = true
    for (how, others) in doubts {
      rival = others.first_where(meaning => meaning.title != means) else continue
      is_sure = false
      warnings.push(
        "slips: {@path(title)}: {reference.path} was {how} while names were changing. It now reaches {@path(means)}, but check that it didn't mean {@path(rival.title)}"
      )
    }

    // With no warning, it has to reach the drawing that it was written for.
    if is_sure { expect means == reference.means }
  }

  @drawings[title].references = references
  @warnings.append(warnings)
}

pub fn Model.settle_all(edit self) {
  for title in @waits.keys() { @settle(title) }
}

// Whether nobody has the drawing, and no reference is for it, even one that isn't saved yet.
pub fn Model.is_unused(self, title: Str) -> Bool {
  references = @drawings.values().flat_map(drawing => drawing.references)
    + @waits.values().flat_map(wait => wait.work + wait.unsaved)
  not @waits.has(title) and references.all(reference => reference.means != title)
}

// Its title stays, for the drawing that's to replace it.
pub fn Model.remove(edit self, title: Str) {
  @drawings[title].path = "removed"
  for _, edit wait in @waits {
    for edit slip in wait.slips { slip.view.titles.retain((_, had_by) => had_by != title) }
  }
}

// Returns the project with a copy of `original` at `path`, or none if that has to be refused.
pub fn Model.after_copy(self, original: Str, title: Str, path: Str) -> Model? {
  var next = copy self
  next.drawings[title] = Drawing { path, references: [], made_after: @moves }
  if @titles().has(path) or @may_be_saved_over(title, path) { return none }
  if @kept_names().any(kept => kept.path == path) { return none }

  // What's saved in place is there for colleagues to see, and what's in a working copy isn't.
  if @waits.get(original) is some(wait) and wait.holder is :nobody {
    next.take_work(title, wait)
  } else {
    next.drawings[title].references = @drawings[original].references.map(reference => Reference {
      ..reference,
      path: next.corrected(title, reference.path, reference.means),
    })
  }

  next
}

// Returns the project as it is after a move or a swap, or none if that has to be refused.
pub fn Model.after(self, from: Str, to: Str, is_swap: Bool) -> Model? {
  if "{from}/".starts_with("{to}/") or "{to}/".starts_with("{from}/") { return none }
  if not is_swap and (@titles().has(to) or @folders.has("{to}/")) { return none }
  @after_lines(if is_swap { [(from, to), (to, from)] } else { [(from, to)] })
}

// The same for a list.
pub fn Model.after_list(self, lines: [(Text, Text)]) -> Model? {
  if Set.of(lines.map(((from, _)) => from)).size < lines.size { return none }
  if lines.all(((from, to)) => from == to) { return copy self }
  things = @titles().keys().map(path => "{path}/") + @folders.keys()
  new_paths = things.map(path => renamed(path, lines))
  homes = @folders.map(folder => renamed(folder, lines)) + [""]
  is_homed = new_paths.all(path => homes.has(folder_of(path.trim_suffix("/"))))
  if is_homed and Set.of(new_paths).size == things.size { @after_lines(lines) } else { none }
}

fn Model.after_lines(self, lines: [(Text, Text)]) -> Model? {
  var next = Model { ..self, moves: @moves + 1 }
  next.folders = Set.of(@folders.map(folder => renamed(folder, lines)))
  for title, drawing in @drawings {
    path = copy renamed("{drawing.path}/", lines).trim_suffix("/")
    edit wait = next.wait_of(title)
    view = View { titles: @titles(), folder: wait.folder }
    wait.slips.push(Slip {
      number: @moves + 1,
      view,
      saved: wait.work.map(reference => reference.path),
    })

    if wait.has_flock or wait.has_waiter {
      wait.flocked_names.push(KeptName { path: drawing.path, since: @moves + 1 })
    }

    for name in copy wait.flocked_names {
      folder = folder_of(name.path)
      along = renamed(folder, lines) + name.path.trim_prefix(folder)
      wait.flocked_names.push_unique(KeptName { ..name, path: along })
    }

    wait.folder = if wait.holder is :nobody { folder_of(path) } else { renamed(wait.folder, lines) }

    next.drawings[title].path = path
  }

  next.settle_all()
  for path, title in next.titles() {
    is_new_there = @titles().get(path) != title
    if is_new_there and next.is_kept_from(title, path) { return none }
    has_new_folder = is_new_there or renamed(folder_of(path), lines) != folder_of(path)
    if has_new_folder and next.may_be_saved_over(title, path) { return none }
  }

  next
}

// A name that a pending reference uses, or that a drawing has had under a plain flock, and the
// number of the move by which it was given up.
pub data KeptName { path: Text, since: Int }

pub fn Model.kept_names(self) -> List<KeptName> {
  var kept = List<KeptName>()
  for title, wait in @waits {
    for name in wait.flocked_names {
      is_latest =
        wait.flocked_names.all(other => other.path != name.path or other.since <= name.since)
      if is_latest and name.path != @path(title) { kept.push(name) }
    }

    for path in wait.saved_paths() {
      Meaning { title: means, name: old_name } = @meanings(wait, path)[0]
      target = @path(means)
      still_works = @corrected(title, path, means) == path and follow(wait.folder, path) == target
      if old_name == target or still_works { continue }
      since = last_left(wait.slips, means, old_name) else panic("it has left")
      kept.push(KeptName { path: old_name, since })

      // So is the name that the editor would look at now.
      if follow(wait.folder, path) is some(name) and name != target {
        kept.push(KeptName { path: name, since: last_left(wait.slips, means, name) else since })
      }
    }
  }

  kept
}

// For a drawing that isn't at `path` now, returns the last move before which it was.
fn last_left(slips: [Slip], title: Str, path: Str) -> Int? {
  slips.last_where(slip => slip.view.titles.get(path) == title)?.number
}

fn Model.is_kept_from(self, taker: Str, path: Str) -> Bool {
  @kept_names().any(kept => kept.path == path and @drawings[taker].made_after >= kept.since)
}

// A program that has a plain flock, or is waiting for one, may save under any name that its drawing
// has had, in whichever folder that is now.
fn Model.may_be_saved_over(self, taker: Str, path: Str) -> Bool {
  @waits.any((title, wait) => {
    has_had = wait.slips.any(slip => slip.view.titles.get(path) == title)
      or wait.flocked_names.any(name => name.path == path)
    title != taker and (wait.has_flock or wait.has_waiter) and has_had
  })
}

// Returns the line that goes under a drawing whose working copy is in a folder that it has left.
pub fn Model.folder_to_keep(self, title: Str) -> Text {
  wait = @waits.get(title) else return ""
  if wait.holder is :nobody or wait.folder is "" or wait.folder == folder_of(@path(title)) {
    return ""
  }

  "  working copy in {wait.folder.trim_suffix("/")}: keep that folder\n"
}

// Returns what the status report has to say of each drawing that awaits somebody.
pub fn Model.report(self) -> List<Text> {
  var parts = List<Text>()
  for title, wait in @waits {
    if not wait.is_known() { continue }
    var part = "{@path(title)}: {wait.slips_text()}, {wait.awaited(title)}\n"
    part.add(@folder_to_keep(title))
    for path in wait.saved_paths() {
      new_path = @corrected(title, path, @meanings(wait, path)[0].title)
      if new_path != path { part.add("  {path} -> {new_path}\n") }
    }

    parts.push(part)
  }

  if parts.is_empty() { ["no reference awaits anyone\n"] } else { parts }
}

// The tool knows nothing of a plain flock until it has left a slip, or kept a name for it.
pub fn Wait.is_known(self) -> Bool {
  @holder is not :nobody or not @slips.is_empty() or not @flocked_names.is_empty()
}

fn Wait.saved_paths(self) -> List<Text> { Set.of(@work.map(reference => reference.path)).keys() }

fn Wait.slips_text(self) -> Text {
  match @slips {
    [] => "no slips"
    [only] => "slip {only.number}"
    [first, .., last] => "slips {first.number} to {last.number}"
  }
}

// Each drawing's holder is named after it.
fn Wait.awaited(self, title: Str) -> Text {
  match (@holder, @has_flock) {
    (:editing, _) => "held by {title}-holder"
    (_, true) => "held by another program"
    (:killed, false) => "left by {title}-holder, so `slips apply` can go ahead"
    (:nobody, false) => "free, so `slips apply` can go ahead"
  }
}

// Returns the paths of the drawings, the folders and the slips.
pub fn Model.visible_paths(self) -> Set<Text> {
  var paths = Set.of(@titles().keys() + @folders.map(folder => copy folder.trim_suffix("/")))
  for title, wait in @waits {
    paths.extend(wait.slips.map(slip => "{@path(title)}.slip-{slip.number.zero_pad(4)}"))
  }

  paths
}
