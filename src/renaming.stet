// Renames a whole set from a list, as one move, or shows what that would do.
import io
import ./changes { Change, Layout }
import ./journal
import ./lists { Verdict }
import ./moving
import ./names { Move }
import ./objections { Objections }
import ./previewing
import ./project { Project }
import ./report { Report }
import ./settling
import ./survey { survey }

// Returns false if the list is refused.
pub fn rename(project: Project, list: [u8], edit report: Report) -> Bool {
  // It never waits for a lock, apart from the turn at the project that it already has.
  claim before io.File.lock(_, wait, _) { wait == 0s }

  // A list that has a line at fault renames nothing.
  claim before moving.move(_, _, _, _) { last Verdict.is_refused returned false }

  var ledger = settling.recover(project, edit report)
  settling.settle_all(project, edit ledger, edit report)
  found = survey(project, ledger)
  decide(
    lists.judge(project, found, ledger, list),
    found.layout,
    edit report,
    try_out: change => moving.check(project, ledger, found, change),
    go_ahead: (move, edit told) => moving.move(project, ledger, move, edit told),
  )
}

// Returns false if the list would be refused.
pub fn preview(project: Project, list: [u8], edit report: Report) -> Bool {
  claim never uses files except [files.read, io.File.lock]

  now = previewing.as_if_settled(project, journal.current(project, edit report) else return true)
  decide(
    lists.judge(project, now.found, now.ledger, list),
    now.found.layout,
    edit report,
    try_out: change => _ = now.after(project, change),
    go_ahead: (move, edit told) => {
      now.report_on(project, moving.change_for(move, now.found), edit told)
    },
  )
}

// `try_out` changes nothing, and only fails with any objections to a move.
fn decide<E>(
  take verdict: Verdict,
  layout: Layout,
  edit report: Report,
  try_out: fn(Change) fails E | Objections,
  go_ahead: fn(Move, edit Report) fails E | Objections,
) -> Bool {
  move = verdict.move()
  {
    if verdict.is_refused() {
      // Its other lines may be at fault too.
      if Change.of(move, layout) is some(change) { try_out(change) }
    } else if move.lines().is_empty() {
      report.lines.push("nothing to rename")
    } else {
      go_ahead(move, edit report)
    }
  } catch Objections { all } {
    for objection in all { verdict.blame(objection) }
  }

  report.warnings.append(verdict.reasons())
  not verdict.is_refused()
}
