// Keeps the ledger in step with the files, through kills and power cuts.
//
// A step that changes both is written down first. One rename then decides whether it happened, and
// the disk shows afterward whether that rename was made. So whoever comes next can tell which
// ledger is true, and never has to repeat a step or undo one.
//
// A list needs many renames, so it's two steps. One that stops while it's parking is taken back,
// and one that stops while it's placing is finished.
import io
import json { Json }
import ./changes { Change }
import ./ledger { Entry, Ledger }
import ./locked_names
import ./names { Move, Name, Rename, SavedMove, folder_of, path_of }
import ./own_files { records_folder }
import ./parking { Parking }
import ./placeholders { guard }
import ./project { Project, Refusal }
import ./report { Report, failure_of }
import ./slips { OldName }
import ./tidying { tidy }

const ledger_file = "{records_folder}/ledger.json"

data Saved { ledger: Ledger, under_way: Step? = none }

Saved is Json { is_saved = true }

type Step = moving(Moving) | installing(List<Install>) | parking(Move) | placing(Placing)

// A drawing's slips count as applied once its staged file is gone. One that they don't change has
// no staged file to begin with.
pub data Install {
  drawing: Name,
  staged: Name,
  // The working copy to remove then, if there is one. It's a list because an earlier version listed
  // every file that could be the working copy, and may have been interrupted in this step.
  working_copies: List<Name> = [],
  // The names that stay kept afterward, if a program is waiting for the drawing's lock.
  waiter_names: List<OldName>? = none,
}

Install is Json { waiter_names as "kept_names" }

// The inodes are those that had the move's two names before it.
data Moving { move: SavedMove, from_inode: Int?, to_inode: Int?, after: Ledger }

data Placing { move: Move, after: Ledger }

// Returns the ledger as it truly is, or warns that a list is unfinished. It changes nothing.
pub fn current(project: Project, edit report: Report) -> Ledger? {
  saved = load(project)
  ledger = outcome(project, saved)
  if saved.under_way is some(:parking(_) | :placing(_)) or ledger.unfinished_list is not none {
    report.warnings.push("a list of renames is unfinished: run `slips apply`")
    return none
  }

  ledger
}

// Returns the ledger as it truly is, and winds up any step that was interrupted. Every command that
// changes anything begins with this.
pub fn recover(project: Project, edit report: Report) -> Ledger {
  // The last command may have been killed before its save was durable.
  project.folder.sync(records_folder)
  saved = load(project)
  if saved.under_way is some(step) and step is :parking(_) | :placing(_) {
    or_say_unfinished(() => resume_list(project, step))
    ledger = load(project).ledger
    if ledger.unfinished_list is none {
      report.lines.push("took back an interrupted list of renames")
      tidy(project, ledger, edit report)
    }

    return ledger
  }

  ledger = outcome(project, saved)
  if saved.under_way is some(step) { wind_up(project, step, ledger) }
  ledger
}

// Saves a change that doesn't depend on any rename.
pub fn save(project: Project, ledger: Ledger) { store(project, Saved { ledger }) }

// Records that the free drawings have been corrected, if a list was waiting for that.
pub fn finish_list(project: Project, edit ledger: Ledger) {
  if ledger.unfinished_list is none { return }
  ledger.finish_list()
  save(project, ledger)
}

// Makes a move, after which the ledger is `after`. If it fails, `is_made` tells whether it moved,
// once `call_off_list` has dealt with a list.
//
// Saving the journal can be slow, so what has to be next to the rename goes in `just_before`, which
// can still call the move off. So can `when_parked`, which is told where a list has put everything.
// A name that a locked drawing has had is open only for the instant of a rename.
pub fn make_move<E>(
  project: Project,
  before: Ledger,
  change: Change,
  after: Ledger,
  just_before: fn() fails E | Refusal | io.Error,
  when_parked: fn(Move) fails E | Refusal | io.Error,
) {
  // The slips are for this move, and no other.
  proved require after.last_slip == before.last_slip + 1
  proved require every entry in after.entries { entry.pending.slips.last()?.move == change.move }
  claim before rename(_, made) { change.move == :single(made) and store returned _ }

  :single(move) =
    change.move else return make_list(project, before, change.move, after, just_before, when_parked)

  // With nothing at either name, the move would look as if it had been made.
  from_inode =
    inode_at(project, move.from) else fail project.folder.error(path_of(move.from), :missing)
  step: Step = :moving(Moving {
    move: change.move.stand_in(),
    from_inode,
    to_inode: inode_at(project, move.to),
    after,
  })

  guarded = locked_names.to_guard(after)
  store(project, Saved { ledger: before, under_way: step })
  just_before() catch e {
    save(project, before)
    fail e
  }

  rename(project, move)
  for name in [move.from, move.to] { guard(project, guarded, name) }
  wind_up(project, step, after)
}

fn make_list<E>(
  project: Project,
  before: Ledger,
  move: Move,
  after: Ledger,
  just_before: fn() fails E | Refusal | io.Error,
  when_parked: fn(Move) fails E | Refusal | io.Error,
) {
  // Each half is in the journal before it starts, and the slips count only once both are done.
  claim before Parking.park(_, _, _, _) {
    last store(_, saved) returned _ and saved.under_way == :parking(move)
  }

  claim before Parking.unpark(_, _, _, _) {
    after Parking.park returned _ {
      last store(_, saved) returned _ and saved.under_way is some(:placing(_))
    }
  }

  claim before save(_, _) { Parking.unpark returned _ }

  (parking, guarded) = (Parking.of(move), locked_names.to_guard(after))
  parking.check_free(project)
  store(project, Saved { ledger: before, under_way: :parking(move) })
  just_before()
  parking.park(project, :old_names, name => guard(project, guarded, name))
  when_parked(parking.as_move(project))
  store(project, Saved { ledger: before, under_way: :placing(Placing { move, after }) })
  parking.unpark(project, :new_names, name => guard(project, guarded, name))
  save(project, after)
}

// Takes back the renames of a list that has failed.
pub fn call_off_list(project: Project) { or_say_unfinished(() => take_back(project)) }

// A name that's in the way can be waited for, but a rename that the disk refuses may never work.
fn resume_list(project: Project, step: Step) {
  :placing(Placing { move, after }) = step else return take_back(project)
  guarded = locked_names.to_guard(after)
  Parking.of(move)
      .unpark(project, :new_names, name => guard(project, guarded, name)) catch io.Error(_) {
    return take_back(project)
  }

  save(project, after)
}

// A save that failed may or may not have been made, so this goes by the journal.
fn take_back(project: Project) {
  project.folder.sync(records_folder)
  Saved { ledger, under_way } = load(project)
  some(:parking(move) | :placing(Placing { move, .. })) = under_way else return
  parking = Parking.of(move)
  if under_way is some(:placing(placing)) {
    guarded = locked_names.to_guard(placing.after)
    parking.park(project, :new_names, name => guard(project, guarded, name))
    store(project, Saved { ledger, under_way: :parking(move) })
  }

  parking.unpark(project, :old_names, _ => {})
  save(project, ledger)
}

fn or_say_unfinished(work: fn() fails Refusal | io.Error) {
  reason = failure_of(() => work()) else return
  fail Refusal {
    message: "a list of renames is unfinished: {reason}. Once that's mended, run `slips apply`",
  }
}

// Returns whether a `make_move` that failed has moved anything. It fails if a power cut could still
// undo the move.
pub fn is_made(project: Project, before: Ledger, move: Move) -> Bool {
  if outcome(project, load(project)).last_slip == before.last_slip { return false }
  if move is :single(made) { project.folder.sync_all(folders_of([made.to, made.from])) }
  true
}

// Has `rename_staged` put staged files in their drawings' places, and strikes those that it did
// from the ledger.
pub fn install(
  project: Project,
  edit ledger: Ledger,
  installs: [Install],
  rename_staged: fn() fails io.Error,
) {
  // A staged file that a power cut took away would look as if it had been installed.
  staged = installs.map(install => install.staged)
  project.folder.sync_all(staged.map(name => path_of(name)) + folders_of(staged))

  step: Step = :installing(copy installs)
  saved = Saved { ledger, under_way: step }
  store(project, saved)
  rename_staged()
  ledger = outcome(project, saved)
  wind_up(project, step, ledger)
}

fn rename(project: Project, move: Rename) {
  // Neither of these can replace a file.
  claim never uses files except [io.Folder.rename_new, io.Folder.swap]

  (from, to) = (path_of(move.from), path_of(move.to))
  if not move.is_swap { return project.folder.rename_new(from, to) }
  if not project.folder.swap(from, to) {
    fail Refusal { message: "this disk can't swap names in one step: use three moves" }
  }
}

fn outcome(project: Project, saved: Saved) -> Ledger {
  match saved.under_way else return saved.ledger {
    :moving(moving) => if has_moved(project, moving) { moving.after } else { saved.ledger }
    :installing(installs) => {
      var ledger = saved.ledger, done = Set<Name>(), afresh = List<Entry>()
      for Install { drawing, staged, waiter_names, .. } in installs {
        if project.folder.exists(path_of(staged)) { continue }
        done.add(drawing)
        if waiter_names is some(kept) { afresh.push(locked_names.entry_for_waiter(drawing, kept)) }
      }

      ledger.strike(done, afresh)
      ledger
    }
    :parking(_) | :placing(_) => saved.ledger
  }
}

// A program that has saved one of the two files since may have given it a new inode, and then the
// other name still tells.
fn has_moved(project: Project, moving: Moving) -> Bool {
  (at_from, at_to) = (inode_at(project, moving.move.from), inode_at(project, moving.move.to))
  at_to == moving.from_inode or (at_from != moving.from_inode and at_to != moving.to_inode)
}

// The step's renames have to be durable before the ledger that counts on them is.
fn wind_up(project: Project, step: Step, ledger: Ledger) {
  project.folder.sync_all(match step {
    :moving(moving) => folders_of([moving.move.to, moving.move.from])
    :installing(installs) => folders_of(installs.map(install => install.drawing))
    :parking(_) | :placing(_) => panic("a list is finished or taken back instead")
  })

  if step is :moving(moving) { drop_second_name(project, moving) }
  if step is :installing(installs) {
    for install in installs {
      if install.working_copies.is_empty() or ledger.entry_for(install.drawing)?.hold is not none {
        continue
      }

      for name in install.working_copies { project.folder.remove(path_of(name)) }
    }
  }

  save(project, ledger)
}

// On a disk with no journal, a power cut during a move between folders can leave both names.
fn drop_second_name(project: Project, moving: Moving) {
  move = moving.move
  if move.is_swap or inode_at(project, move.to) != moving.from_inode { return }
  if inode_at(project, move.from) == moving.from_inode { project.folder.remove(path_of(move.from)) }
}

fn folders_of(files: [Name]) -> List<Text> {
  Set.of(files.map(name => path_of(folder_of(name)))).keys()
}

// Placeholders are lifted and placed around a move's rename, so they count as nothing.
fn inode_at(project: Project, name: [Text]) -> Int? {
  if placeholders.is_at(project, name) { none } else { project.folder.stat(path_of(name))?.inode }
}

fn load(project: Project) -> Saved {
  bytes = project.folder.read(ledger_file) catch io.Error { reason: :missing, .. } {
    return Saved { ledger: Ledger.new() }
  }

  var saved = json.decode_saved<Saved>(bytes) catch e {
    fail Refusal { message: "{project.folder.name_of(ledger_file)} is damaged: {e}" }
  }

  if saved.ledger.entries.any(
    entry => entry.pending.drawing.is_empty() or entry.pending.edited_at.is_empty()
  ) {
    fail Refusal {
      message: "{project.folder.name_of(ledger_file)} is damaged: a drawing has no name",
    }
  }

  saved.ledger.unpack()
  if edit saved.under_way is some(:moving(moving)) { moving.after.unpack() }
  if edit saved.under_way is some(:placing(placing)) { placing.after.unpack() }
  saved
}

fn store(project: Project, take saved: Saved) {
  claim before io.Folder.save(path: path, durable: durable) { path == ledger_file and durable }
  claim if succeeds { io.Folder.save returned _ }

  saved.ledger.pack()
  if edit saved.under_way is some(:moving(moving)) { moving.after.pack() }
  if edit saved.under_way is some(:placing(placing)) { placing.after.pack() }
  project.save_record(ledger_file, json.encode(saved))
}
