fn carry(from: Str, to: Str, path: Str, is_swap: Bool = false) -> Text {
  path_of(
    Move.single(Rename { from: name_of(from), to: name_of(to), is_swap }).carry(name_of(path))
  )
}

test "a move carries what's below it, and nothing that only begins alike" {
  expect carry("plans", "old/plans", "plans/a.dxf") == "old/plans/a.dxf"
  expect carry("plans", "old/plans", "plans2/a.dxf") == "plans2/a.dxf"
  expect carry("a.dxf", "b.dxf", "b.dxf") == "b.dxf"
}

test "a swap carries both ways" {
  expect carry("east", "west", "east/a.dxf", is_swap: true) == "west/a.dxf"
  expect carry("east", "west", "west/a.dxf", is_swap: true) == "east/a.dxf"
}

fn list_of(lines: [(Str, Str)]) -> Move {
  Move.of_list(Map.of(lines, ((from, to)) => (name_of(from), name_of(to))))
}

test "a list carries each name once, by its own line or else its nearest folder's" {
  move = list_of([
    ("s/a", "t/b"),
    ("s", "t"),
    ("s/b", "t/a"),
    ("s/old", "old"),
    ("u", "s"),
    ("s/k", "s/k"),
  ])
  (from, to) = each(
    ("s/a", "t/b"),
    ("s/b", "t/a"),
    ("s/c", "t/c"),
    ("s/old/a", "old/a"),
    ("s/k", "s/k"),
    ("u/a", "s/a"),
    ("v/a", "v/a"),
  )
  expect move.carry(name_of(from)) == name_of(to) and move.carry_back(name_of(to)) == name_of(from)
  expect move.fills(name_of(to)) == (from != to) and not move.lands_on(name_of(from))
}

test "a list lands on what has its new name, and on what would go along to it" {
  move = list_of([("s", "t"), ("a", "t/a"), ("b", "c")])
  expect move.lands_on(name_of(each("t", "t/b", "s/a", "c")))
}

test "a route climbs no further than it has to" {
  expect route_between(name_of("a/b"), Route { down: name_of("a/c/d.dxf") })
    == Route { ups: 1, down: name_of("c/d.dxf") }
  expect route_between(name_of("a"), Route { ups: 1, down: name_of("library/d.dxf") })
    == Route { ups: 2, down: name_of("library/d.dxf") }
}
