// Words are separated by bars here, and by line ends in the drawing.
fn drawing(lines: Str, line_end: Str = "\n") -> List<u8> { copy lines.replace("|", line_end).bytes }

const sample =
  "  0|BLOCK|  2|GRID|  1|a.dxf|  0|BLOCK|  1||  0|TEXT|  1|a.dxf|  0|IMAGEDEF|  1|b.png|  0|EOF|"

test "only the records that link to files hold references" {
  expect references(drawing(sample, each("\n", "\r\n"))) == ["a.dxf", "b.png"]
  expect references(concat([byte_order_mark, drawing(sample)])) == ["a.dxf", "b.png"]
}

test "xrefs, images and each kind of underlay are references" {
  record = each("BLOCK", "IMAGEDEF", "PDFDEFINITION", "DWFDEFINITION", "DGNDEFINITION")
  expect references(drawing("0|{record}|1|a|0|EOF")) == ["a"]
}

test "a value that looks like a code isn't taken for one" {
  expect references(drawing("0|TEXT|8|0|2|BLOCK|1|a.dxf|0|EOF")) == []
}

test "fixes are made at once, and change nothing else" {
  line_end = each("\n", "\r\n")
  fixes: Map<Text, Text> = Map.of_pairs([("a.dxf", "b.png"), ("b.png", "x/a.dxf")])
  expect with_fixes(drawing("{sample}rest", line_end), fixes) == drawing(
    "  0|BLOCK|  2|GRID|  1|b.png|  0|BLOCK|  1||  0|TEXT|  1|a.dxf|  0|IMAGEDEF|  1|x/a.dxf|  0|EOF|rest",
    line_end,
  )
}

test "a path that isn't UTF-8 keeps its bytes" {
  name: [u8] = [0xe9, '.', 'd', 'x', 'f']
  before = concat(["0\nBLOCK\n1\n", name, "\n0\nEOF\n"])
  path = references(before)[0]
  expect with_fixes(before, Map.of_pairs([(path, "x/{path}")]))
    == concat(["0\nBLOCK\n1\nx/", name, "\n0\nEOF\n"])
}

test "what isn't a whole text drawing is refused" {
  expect references("AutoCAD Binary DXF\r\n") fails Problem.binary
  expect references("hello\nworld\n") fails Problem.bad_code
  whole = drawing(sample)
  expect references(whole[..each(0..whole.size - 1)]) fails Problem(_)
}

test "a damaged drawing is refused, or is unchanged by no fixes" (position: u16, byte: u8) {
  var damaged = drawing(sample)
  damaged[Int(position) % damaged.size] = byte
  fixed = with_fixes(damaged, Map()) catch _ { return }
  expect fixed == damaged
}

test "the header gives the encoding, however it's laid out" {
  heading = each(
    "  0|SECTION|  2|HEADER|  9|$ACADVER|  1|AC1015|  9|$DWGCODEPAGE|  3|ANSI_932|  0|ENDSEC",
    "999|hello|0|SECTION|2|HEADER|9|$DWGCODEPAGE|999|x|3|ANSI_932 |9|$ACADVER|1|AC2.10|9|$MENU|1|.",
    "0|SECTION|2|TABLES|0|ENDSEC|0|SECTION|2|HEADER|9|$ACADVER|1|AC1018|9|$DWGCODEPAGE|3|dos850",
  )
  expect encoding_of(drawing("{heading}|{sample}", each("\n", "\r\n"))) is :other_code_page
}

test "a version that's anywhere else doesn't make a drawing older" {
  version = "9|$ACADVER|1|AC1015"
  lines = each(
    "0|SECTION|2|ENTITIES|{version}|0|ENDSEC|0|EOF",
    "0|SECTION|2|HEADER|0|ENDSEC|{version}|0|EOF",
    "0|SECTION|2|BLOCKS|0|BLOCK|2|HEADER|{version}|0|EOF",
    "0|EOF|0|SECTION|2|HEADER|{version}|0|ENDSEC",
    "0|SECTION|2|HEADER|9|$PROJECTNAME|1|$ACADVER|1|AC1015|0|EOF",
  )
  expect encoding_of(drawing(lines)) is :utf8
}
