import ./names { name_of }

// Whether a move breaks a reference to `place`, if plans/link holds `path`.
fn breaks(path: Text, place: Str, from: Str, to: Str) -> Bool {
  links = Links { top: name_of("jobs/tower"), paths: Map.of_pairs([(name_of("plans/link"), path)]) }
  links.would_break(Route { down: name_of(place) }, Move { from: name_of(from), to: name_of(to) })
}

test "moving what a reference reaches through a link breaks it" {
  path: Text = each("../base", "/jobs/tower/base")
  expect breaks(path, "plans/link/a.dxf", "base/a.dxf", "base/b.dxf")
  expect breaks(path, "plans/link/a.dxf", "base", "other")
  expect not breaks(path, "plans/link/a.dxf", "base/c.dxf", "base/b.dxf")
  expect not breaks(path, "base/a.dxf", "base/a.dxf", "base/b.dxf")
}

test "a link may move wherever its path still works" {
  expect not breaks("../base", "plans/link/a.dxf", "plans", "floors")
  expect breaks("../base", "plans/link/a.dxf", "plans", "old/plans")
  expect not breaks("/library", "plans/link/a.dxf", "plans", "old/plans")
  expect not breaks("a.dxf", "plans/link", "plans", "old/plans")
}

test "a loop of links is broken already" { expect not breaks("link", "plans/link", "plans", "x") }
