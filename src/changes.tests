import ./names { Rename, name_of }

fn is_accepted(from: Str, to: Str, is_swap: Bool) -> Bool {
  files = Map.of(["a", "plans/b"], path => (name_of(path), Size(1)))
  Change.of(:single(Rename { from: name_of(from), to: name_of(to), is_swap }), Layout {
    top: [],
    files,
  }) is not none
}

test is_accepted {
  "a", "plans/a", false       => true
  "a", "plans/b", false       => false
  "a", "plans", false         => false
  "a", "plans", true          => true
  "plans", "plans/old", false => false
  "plans/b", "plans", true    => false
}
