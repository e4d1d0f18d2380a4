import ./names { Move, name_of }
import ./slips { References }

test "each name that a reference can't hold is an objection" {
  lines = [("a", `b\c`), ("d", "e"), ("f", "g\nh")]
  move = Move.of_list(Map.of(lines, ((from, to)) => (name_of(from), name_of(to))))
  before = Layout { top: [], files: Map.of(lines, ((from, _)) => (name_of(from), Size(1))) }
  change = Change.of(move, before) else panic("it's possible")
  known = Followed { saved: References { paths: ["a", "d", "f"] }, destinations: Map() }
  followed = Map.of_pairs([(name_of("plan"), known)])
  var ledger = Ledger.new()
  ledger.enter(["plan"])
  found = for_spelling(ledger.after(change, followed, locked: Set()), followed, change)
  expect found.map(objection => objection.causes[0]) == [name_of("a"), name_of("f")]
  expect found[0].message == "plan refers to a, and can't hold its new path"
}
