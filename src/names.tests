fn carry(from: Str, to: Str, path: Str, is_swap: Bool = false) -> Text {
  path_of(Move { from: name_of(from), to: name_of(to), is_swap }.carry(name_of(path)))
}

test "a move carries what's below it, and nothing that only begins alike" {
  expect carry("plans", "old/plans", "plans/a.dxf") == "old/plans/a.dxf"
  expect carry("plans", "old/plans", "plans2/a.dxf") == "plans2/a.dxf"
  expect carry("a.dxf", "b.dxf", "b.dxf") == "b.dxf"
}

test "a swap carries both ways" {
  expect carry("east", "west", "east/a.dxf", is_swap: true) == "west/a.dxf"
  expect carry("east", "west", "west/a.dxf", is_swap: true) == "east/a.dxf"
}

test "a route climbs no further than it has to" {
  expect route_between(name_of("a/b"), Route { down: name_of("a/c/d.dxf") })
    == Route { ups: 1, down: name_of("c/d.dxf") }
  expect route_between(name_of("a"), Route { ups: 1, down: name_of("library/d.dxf") })
    == Route { ups: 2, down: name_of("library/d.dxf") }
}
