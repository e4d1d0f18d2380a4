// Renames a whole set from a list, as one move.
import ./changes { Change }
import ./ledger { Ledger }
import ./lists { Verdict }
import ./looks { Look }
import ./moving
import ./names { Name }
import ./objections { Objections }
import ./project { Project }
import ./report { Report }
import ./settling
import ./survey { Survey, survey }

// Returns false if the list is refused.
pub fn rename(project: Project, list: [u8], edit report: Report) -> Bool {
  // A list that has a line at fault renames nothing.
  claim before moving.move(_, _, _, _) { last Verdict.is_refused returned false }

  var before = settling.recover(project, edit report)
  settling.settle_all(project, edit before, edit report)
  found = survey(project, before)
  var verdict = lists.judge(project, found, before, list)
  move = verdict.move()
  {
    if verdict.is_refused() {
      find_objections(project, before, found, verdict)
    } else if move.lines().is_empty() {
      report.lines.push("nothing to rename")
    } else {
      moving.move(project, before, move, edit report)
    }
  } catch Objections { all } {
    for objection in all { verdict.blame(objection) }
  }

  report.warnings.append(verdict.reasons())
  not verdict.is_refused()
}

// The other lines of a list that's refused may be at fault too.
fn find_objections(project: Project, before: Ledger, found: Survey, verdict: Verdict) {
  change = Change.of(verdict.move(), found.layout) else return
  var looks = Map<Name, Look>()
  _ = moving.with_slips(project, before, found, change, edit looks, is_last: false)
}
