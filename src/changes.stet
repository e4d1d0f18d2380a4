// The files in a project, and the moves that can be made among them. Slips are left and names are
// changed only for a Change, so what's claimed of one holds for every `mv` and `swap`.
import ./names { Move, Name, carried, is_below, is_within }

// The project's absolute name, and the files that are in it now. Each has its *arrival*, which is
// the number of the first move that saw it, or will.
pub data Layout { top: Name, files: Map<Name, Size> }

// A move, with the project as it is before and will be after.
pub type Change { pub readonly move: Move, pub readonly before: Layout, pub readonly after: Layout }
  claim is_possible(@move, @before) and @after.top == @before.top
  // No file is lost, and no two come to share a name.
  claim every file, arrival in @before.files { @after.files.get(carried(@move, file)) == arrival }
  claim @after.files.size == @before.files.size

// Returns none if the move would put something inside itself, or land on a file.
pub fn Change.of(move: Move, before: Layout) -> Change? {
  claim (result is not none) == is_possible(move, before)
  claim if result is some(change) { change.move == move and identical(change.before, before) }

  if is_within(move.from, move.to) or is_within(move.to, move.from) { return none }
  if not move.is_swap and before.files.any((file, _) => is_within(file, move.to)) { return none }

  prove every first, _ in before.files {
    every second, _ in before.files {
      first == second or carried(move, first) != carried(move, second)
    }
  }

  var files = Map<Name, Size>()
  for file, arrival in before.files {
    invariant every done, at in before.files {
      files.get(carried(move, done)) == if _rest.has(done) { none } else { at }
    }

    files[move.carry(file)] = arrival
  }

  Change { move, before, after: Layout { top: before.top, files } }
}

pub spec fn is_possible(move: Move, layout: Layout) -> Bool {
  not is_below(move.from, move.to)
    and not is_below(move.to, move.from)
    and (move.is_swap or every file, _ in layout.files { not is_below(file, move.to) })
}
