import ./changes { Layout }
import ./dxf { Fix }
import ./names { Move, Rename, name_of }
import ./slips { References }

fn moved(ledger: Ledger, from: Str, to: Str, references: List<Text>) -> Ledger {
  move: Move = :single(Rename { from: name_of(from), to: name_of(to) })
  before = Layout { top: [], files: Map.of_pairs([(name_of(from), Size(1))]) }
  known = Followed { saved: References { paths: references }, destinations: Map() }
  followed = Map.of(ledger.entries, entry => (entry.pending.drawing, known))
  ledger.after(Change.of(move, before) else panic("it's possible"), followed, locked: Set())
}

fn with_plan() -> Ledger {
  var ledger = Ledger.new()
  ledger.enter(["plan"])
  ledger
}

test "each move leaves a numbered slip, and the entry follows its drawing" {
  ledger = moved(moved(with_plan(), "a", "b", ["a"]), "plan", "old/plan", ["a", "c"])
  entry = ledger.entry_for(["old", "plan"]) else panic("it has moved there")
  expect entry.pending.slips.map(slip => slip.number) == [1, 2]
  expect entry.pending.slips[1].first_recorded == ["c"]
  expect entry.pending.slips[1].fixes
    == [Fix { before: "b", after: "../b" }, Fix { before: "c", after: "../c" }]
}

test "a saved ledger that has lost a slip isn't read" {
  saved = json.encode(moved(with_plan(), "a", "b", ["a"]))
  expect json.try_decode<Ledger>(saved) is not none
  expect json.try_decode<Ledger>(saved.replace(`"last_slip":1`, `"last_slip":2`)) is none
}

// A holder may still be running an earlier version, which refuses any field that it doesn't know.
test "an ordinary slip is saved just as the earlier versions saved it" {
  saved = [
    `{"last_slip":1,"last_hold":0,"entries":[{"pending":{"drawing":["plan"],"edited_at":["plan"],`,
    `"slips":[{"number":1,"move":{"from":["a"],"to":["b"],"is_swap":false},"edited_at":["plan"],`,
    `"first_seen":["a"],"fixes":[{"before":"a","after":"b"}]}]}}],"arrivals":[[["b"],1]]}`,
  ].join("")
  expect json.encode(moved(with_plan(), "a", "b", ["a"])) == saved
  expect json.try_decode<Ledger>(saved) is not none
}

test "a list is saved once, however many slips it's on" {
  var ledger = with_plan()
  for name in ["first", "second"] {
    ledger.enter(["{name} plan"])
    move = Move.of_list(Map.of_pairs([(name_of("a"), name_of(name))]))
    change = Change.of(move, Layout { top: [], files: Map() }) else panic("it's possible")
    ledger = moved(ledger.after(change, followed: Map(), locked: Set()), "b", "c", [])
  }

  var packed = copy ledger
  packed.pack()
  saved = json.encode(packed)
  expect saved.count(`"first"`) == 1 and saved.count(`"second"`) == 1
  var read_back = json.decode<Ledger>(saved)
  read_back.unpack()
  expect read_back == ledger
}
