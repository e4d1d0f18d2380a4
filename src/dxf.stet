// Finds and replaces the references in a text DXF drawing.
//
// A DXF file is a series of groups, each a line with a numeric code and a line with a value. Code 0
// begins a record, and in the records that link to another file, code 1 holds that file's path.
import system

const linking_records: List<Text> = [
  "BLOCK", "IMAGEDEF", "PDFDEFINITION", "DWFDEFINITION", "DGNDEFINITION",
]

const byte_order_mark: [u8] = [0xef, 0xbb, 0xbf]

pub table Problem | message: Str {
  binary          | "it's binary DXF, and only text DXF can be read"
  bad_code        | "it isn't DXF: a group code isn't a number"
  cut_short       | "it's incomplete: there's no EOF record"
}

// A reference's path as it's spelled now, and as it should be.
pub data Fix { before: Text, after: Text }

// Where a path lies among the drawing's bytes.
data Span { start: Size, end: Size }

pub fn is_drawing(file_name: Str) -> Bool { file_name.lower_ascii().ends_with(".dxf") }

// Returns each path that the drawing refers to, once.
pub fn references(drawing: [u8]) -> List<Text> {
  Set.of(path_spans(drawing).map(span => path_at(drawing, span))).keys()
}

// Makes all the fixes at once, so that one's result is never fixed again by another. Every other
// byte stays as it was.
pub fn with_fixes(drawing: [u8], fixes: [Fix]) -> List<u8> {
  new_paths = Map.of(fixes, fix => (fix.before, fix.after))
  var fixed = List<u8>(), copied = 0
  for span in path_spans(drawing) {
    path = new_paths.get(path_at(drawing, span)) else continue
    fixed.extend(drawing[copied..span.start])
    fixed.extend(system.raw_name_bytes(path))
    copied = span.end
  }

  fixed.extend(drawing[copied..])
  fixed
}

fn path_at(drawing: [u8], span: Span) -> Text {
  system.decode_file_name(drawing[span.start..span.end])
}

fn path_spans(drawing: [u8]) -> List<Span> {
  if drawing.starts_with("AutoCAD Binary DXF") { fail Problem.binary }
  var spans = List<Span>(), is_linking = false
  var at: Size = if drawing.starts_with(byte_order_mark) { byte_order_mark.size } else { 0 }
  loop {
    code_line = next_line(drawing, edit at)
    code = drawing[code_line.start..code_line.end].trim().to_int() else fail Problem.bad_code
    value = next_line(drawing, edit at)
    if code == 0 {
      record = drawing[value.start..value.end].trim()
      if record == "EOF".bytes { return spans }
      is_linking = linking_records.any(linking => linking.bytes == record)
    } else if code == 1 and is_linking and value.start < value.end {
      spans.push(value)
    }
  }
}

// Returns the line at `at`, without its LF or CR LF, and moves past it.
fn next_line(drawing: [u8], edit at: Size) -> Span {
  if at >= drawing.size { fail Problem.cut_short }
  start = at
  end = start + drawing[start..].find_or_end('\n')
  at = end + 1
  Span { start, end: if end > start and drawing[end - 1] == '\r' { end - 1 } else { end } }
}
