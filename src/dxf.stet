// Finds and replaces the references in a text DXF drawing.
//
// A DXF file is a series of groups, each a line with a numeric code and a line with a value. Code 0
// begins a record, and in the records that link to another file, code 1 holds that file's path.
part proofs/dxf

import system
import ./encodings { Encoding, text_of }

const linking_records: List<Text> = [
  "BLOCK", "IMAGEDEF", "PDFDEFINITION", "DWFDEFINITION", "DGNDEFINITION",
]

const byte_order_mark: [u8] = [0xef, 0xbb, 0xbf]

pub table Problem | message: Str {
  binary          | "it's binary DXF, and only text DXF can be read"
  bad_code        | "it isn't DXF: a group code isn't a number"
  cut_short       | "it's incomplete: there's no EOF record"
}

// A reference's path as it's spelled now, and as it should be.
pub data Fix { before: Text, after: Text }

// Where a path lies among the drawing's bytes.
data Span { start: Size, end: Size }

type Group = reference(Span) | other | end

pub fn is_drawing(file_name: Str) -> Bool { file_name.lower_ascii().ends_with(".dxf") }

// Returns the path of each of the drawing's references, in order.
pub fn references(drawing: [u8]) -> List<Text> {
  claim succeeds == is_whole(drawing)
  claim if succeeds {
    every path in paths_in(drawing) {
      any text in result { text.bytes == text_of(path, encoding_of(drawing)) }
    }
  }

  encoding = encoding_of(drawing)
  var paths = List<Text>(), at = first_group(drawing), is_linking = false
  spec var done: [[u8]] = []
  loop {
    invariant is_whole(drawing) == has_end(rest_at(drawing, at))
    invariant done + paths_from(rest_at(drawing, at), is_linking) == paths_in(drawing)
    invariant every path in done {
      any text in paths { text.bytes == text_of(path, encoding) }
    }

    match next_group(drawing, edit at, edit is_linking) {
      :reference(span) => {
        paths.push(encoding.read(drawing[span.start..span.end]))
        spec done = done + [drawing[span.start..span.end]]
      }
      :other => {}
      :end => return paths
    }
  }
}

// Makes all the fixes at once, so that one's result is never fixed again by another. Every other
// byte stays as it was.
pub fn with_fixes(drawing: [u8], new_paths: Map<Text, Text>) -> List<u8> {
  claim succeeds == is_whole(drawing)
  claim if succeeds {
    result == rewritten(drawing, new_paths, encoding_of(drawing))
  }

  encoding = encoding_of(drawing)
  var fixed = List<u8>(), copied: Size = 0, at = first_group(drawing), is_linking = false
  loop {
    invariant copied <= min(at, drawing.size) and is_whole(drawing) == has_end(rest_at(drawing, at))
    invariant fixed
        + drawing[copied..min(at, drawing.size)]
        + rewritten_from(rest_at(drawing, at), is_linking, new_paths, encoding)
      == rewritten(drawing, new_paths, encoding)

    match next_group(drawing, edit at, edit is_linking) {
      :reference(span) => if new_paths.get(encoding.read(drawing[span.start..span.end]))
          is some(path) {
        fixed.extend(drawing[copied..span.start])
        fixed.extend(system.raw_name_bytes(path))
        copied = span.end
      }
      :other => {}
      :end => break
    }
  }

  fixed.extend(drawing[copied..])
  fixed
}

// Returns the encoding that the drawing's header gives, as far as that can be read.
pub fn encoding_of(drawing: [u8]) -> Encoding {
  variables = header_of(drawing) catch _ { return :utf8 }
  Encoding.of_header(variables.get("$ACADVER") else "", variables.get("$DWGCODEPAGE") else "")
}

// Returns the header's text variables. Code 9 names one, and code 1 or 3 then gives its value.
fn header_of(drawing: [u8]) -> Map<Text, Text> {
  var variables = Map<Text, Text>(), name = "", at = first_group(drawing)
  var is_section_start = false, is_in_header = false

  // This saves going through all of a drawing that has no header.
  if not drawing.contains("$ACADVER") { return variables }
  loop {
    (code, span) = next_pair(drawing, edit at)
    value = drawing[span.start..span.end].trim()
    match code {
      0 if is_in_header or value == "EOF".bytes => return variables
      0 => is_section_start = value == "SECTION".bytes
      2 if is_section_start => {
        is_in_header = value == "HEADER".bytes
        is_section_start = false
      }
      9 => name = value.utf8_lossy()
      1 | 3 if is_in_header => variables[name] = value.utf8_lossy()
      else => {}
    }
  }
}

fn first_group(drawing: [u8]) -> Size {
  if drawing.starts_with("AutoCAD Binary DXF") { fail Problem.binary }
  if drawing.starts_with(byte_order_mark) { byte_order_mark.size } else { 0 }
}

// Reads the group at `at`, and moves past it. `is_linking` says whether its record links to a file.
inline fn next_group(drawing: [u8], edit at: Size, edit is_linking: Bool) -> Group {
  spec rest = rest_at(drawing, old at)
  claim succeeds == has_group(rest)
  claim if succeeds {
    min(at, drawing.size) == old at + group_size(rest)
      and (result is :end) == is_end(rest)
      and (result is :reference(_)) == is_reference(rest, old is_linking)
      and (result is :end or is_linking == links_after(rest, old is_linking))
  }

  claim if succeeds and result is :reference(span) {
    span.start == old at + line_size(rest)
      and span.end == span.start + value_of(rest).size
      and span.end <= min(at, drawing.size)
      and drawing[span.start..span.end] == value_of(rest)
  }

  (code, value) = next_pair(drawing, edit at)
  if code == 0 {
    record = drawing[value.start..value.end].trim()
    if record == "EOF".bytes { return :end }
    is_linking = linking_records.any(linking => linking.bytes == record)
  }

  if code == 1 and is_linking and value.start < value.end { :reference(value) } else { :other }
}

// Returns the code and the value of the group at `at`, and moves past it.
inline fn next_pair(drawing: [u8], edit at: Size) -> (Int, Span) {
  code_line = next_line(drawing, edit at)
  code = drawing[code_line.start..code_line.end].trim().to_int() else fail Problem.bad_code
  (code, next_line(drawing, edit at))
}

// Returns the line at `at`, without its LF or CR LF, and moves past it.
fn next_line(drawing: [u8], edit at: Size) -> Span {
  claim succeeds == (old at < drawing.size)
  claim if succeeds {
    min(at, drawing.size) == old at + line_size(rest_at(drawing, old at))
      and result.start == old at
      and result.start <= result.end <= min(at, drawing.size)
      and drawing[result.start..result.end] == first_line(rest_at(drawing, old at))
  }

  if at >= drawing.size { fail Problem.cut_short }
  start = at
  end = start + drawing[start..].find_or_end('\n')
  at = end + 1
  Span { start, end: if end > start and drawing[end - 1] == '\r' { end - 1 } else { end } }
}

// What follows says what the code above means. `rest` is a drawing from some group on.

// If the last line has no ending, `at` goes one past it.
spec fn rest_at(drawing: [u8], at: Size) -> [u8] { drawing[min(at, drawing.size)..] }

// The size of the first line, with its ending.
spec fn line_size(bytes: [u8]) -> Int {
  claim min(1, bytes.size) <= result <= bytes.size

  min(bytes.find_or_end('\n') + 1, bytes.size)
}

spec fn first_line(bytes: [u8]) -> [u8] {
  claim result.size <= line_size(bytes) and result == bytes[..result.size]

  end = bytes.find_or_end('\n')
  if end > 0 and bytes[end - 1] == '\r' { bytes[..end - 1] } else { bytes[..end] }
}

spec fn code_of(rest: [u8]) -> Int? { parsed_int(first_line(rest).trim()) }

spec fn value_of(rest: [u8]) -> [u8] { first_line(rest[line_size(rest)..]) }

spec fn group_size(rest: [u8]) -> Int {
  claim min(1, rest.size) <= result <= rest.size

  line_size(rest) + line_size(rest[line_size(rest)..])
}

spec fn has_group(rest: [u8]) -> Bool {
  line_size(rest) < rest.size
    and code_of(rest) is some(code)
    and Int.min_value() <= code <= Int.max_value()
}

spec fn is_end(rest: [u8]) -> Bool { code_of(rest) == 0 and value_of(rest).trim() == "EOF".bytes }

spec fn links_after(rest: [u8], is_linking: Bool) -> Bool {
  if code_of(rest) != 0 { return is_linking }
  any record in linking_records { record.bytes == value_of(rest).trim() }
}

spec fn is_reference(rest: [u8], is_linking: Bool) -> Bool {
  is_linking and code_of(rest) == 1 and value_of(rest).size > 0
}

spec fn mark_size(drawing: [u8]) -> Int {
  if drawing.starts_with(byte_order_mark) { 3 } else { 0 }
}

// Whether it's text DXF, whose groups lead up to an EOF record.
pub spec fn is_whole(drawing: [u8]) -> Bool {
  not drawing.starts_with("AutoCAD Binary DXF") and has_end(drawing[mark_size(drawing)..])
}

spec fn has_end(rest: [u8]) -> Bool {
  decreases rest.size

  has_group(rest) and (is_end(rest) or has_end(rest[group_size(rest)..]))
}

// The path of each of the drawing's references, in order.
pub spec fn paths_in(drawing: [u8]) -> [[u8]] { paths_from(drawing[mark_size(drawing)..], false) }

spec fn paths_from(rest: [u8], is_linking: Bool) -> [[u8]] {
  decreases rest.size

  if not has_group(rest) or is_end(rest) { return [] }
  later = paths_from(rest[group_size(rest)..], links_after(rest, is_linking))
  if is_reference(rest, is_linking) { [value_of(rest)] + later } else { later }
}

pub spec fn replaced(path: [u8], new_paths: Map<Text, Text>, encoding: Encoding) -> [u8] {
  fix = new_paths.entry_list().first_where(entry => entry.key.bytes == text_of(path, encoding))
    else return path
  system.unescaped_name(fix.value.bytes)
}

// The drawing with each reference's path replaced where it stands, and every other byte kept.
pub spec fn rewritten(drawing: [u8], new_paths: Map<Text, Text>, encoding: Encoding) -> [u8] {
  drawing[..mark_size(drawing)]
    + rewritten_from(drawing[mark_size(drawing)..], false, new_paths, encoding)
}

spec fn rewritten_from(
  rest: [u8],
  is_linking: Bool,
  new_paths: Map<Text, Text>,
  encoding: Encoding,
) -> [u8] {
  decreases rest.size

  if not has_group(rest) or is_end(rest) { return rest }
  (start, path, end) = (line_size(rest), value_of(rest), group_size(rest))
  group = if is_reference(rest, is_linking) {
    rest[..start] + replaced(path, new_paths, encoding) + rest[start + path.size..end]
  } else {
    rest[..end]
  }

  group + rewritten_from(rest[end..], links_after(rest, is_linking), new_paths, encoding)
}

// A path that a line can hold.
pub spec fn is_one_line(path: [u8]) -> Bool {
  path.size > 0 and not path.has('\n') and not path.has('\r')
}

// The corrected drawing can be read, and has the same references in the same order, each with its
// new path. So no path can spill over into other groups, or hide them.
pub proof fn reads_back(drawing: [u8], new_paths: Map<Text, Text>, encoding: Encoding) {
  require is_whole(drawing)
  require every _, path in new_paths { is_one_line(system.unescaped_name(path.bytes)) }
  claim is_whole(rewritten(drawing, new_paths, encoding))
  claim paths_in(rewritten(drawing, new_paths, encoding))
    == paths_in(drawing).map(path => replaced(path, new_paths, encoding))

  rest = drawing[mark_size(drawing)..]
  rest_reads_back(rest, false, new_paths, encoding)

  // Nor can the drawing come to be taken for another kind of file.
  start_is_kept(drawing, new_paths, encoding)
}
