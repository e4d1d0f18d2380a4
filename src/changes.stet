// The files in a project, and the moves that can be made among them. Slips are left and names are
// changed only for a Change, so what's claimed of one holds for every `mv`, `swap` and list.
import ./names { Move, Name, carried, is_into_itself, is_landed_on, is_within }

// The project's absolute name, and the files that are in it now. Each has its *arrival*, which is
// the number of the first move that saw it, or will.
pub data Layout { top: Name, files: Map<Name, Size> }

// A move, with the project as it is before and will be after.
pub type Change { pub readonly move: Move, pub readonly before: Layout, pub readonly after: Layout }
  claim is_possible(@move, @before) and @after.top == @before.top
  // No file is lost, and no two come to share a name.
  claim every file, arrival in @before.files { @after.files.get(carried(@move, file)) == arrival }
  claim @after.files.size == @before.files.size

// Returns none if the move would put something inside itself, or land on a file.
pub fn Change.of(move: Move, before: Layout) -> Change? {
  claim (result is not none) == is_possible(move, before)
  claim if result is some(change) {
    identical(change.move, move) and identical(change.before, before)
  }

  if move is :single(rename)
      and (is_within(rename.from, rename.to) or is_within(rename.to, rename.from)) {
    return none
  }

  if before.files.any((file, _) => move.lands_on(file)) { return none }

  prove every first, _ in before.files {
    every second, _ in before.files {
      first == second or carried(move, first) != carried(move, second)
    }
  }

  var files = Map<Name, Size>()
  for file, arrival in before.files {
    invariant every done, at in before.files {
      files.get(carried(move, done)) == if _rest.has(done) { none } else { at }
    }

    files[move.carry(file)] = arrival
  }

  Change { move, before, after: Layout { top: before.top, files } }
}

pub spec fn is_possible(move: Move, layout: Layout) -> Bool {
  not is_into_itself(move) and every file, _ in layout.files { not is_landed_on(move, file) }
}
