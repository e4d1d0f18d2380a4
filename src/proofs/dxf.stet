// The steps that lead to `reads_back`.
part of dxf

// A new path and the old line's ending make a line that holds that path.
proof fn line_is_replaced(bytes: [u8], path: [u8], later: [u8]) {
  require bytes.find_or_end('\n') < bytes.size and is_one_line(path)

  spec ending = bytes[first_line(bytes).size..line_size(bytes)]
  claim line_size(path + ending + later) == path.size + ending.size
  claim first_line(path + ending + later) == path
}

// The first group reads as it did, apart from any new path, and the rewritten rest comes after it.
proof fn group_reads_back(
  rest: [u8],
  is_linking: Bool,
  new_paths: Map<Text, Text>,
  encoding: Encoding,
) {
  require has_end(rest) and not is_end(rest)
  require every _, path in new_paths { is_one_line(system.unescaped_name(path.bytes)) }

  spec new = rewritten_from(rest, is_linking, new_paths, encoding)
  spec later =
    rewritten_from(rest[group_size(rest)..], links_after(rest, is_linking), new_paths, encoding)
  claim line_size(new) == line_size(rest)
    and line_size(new) < new.size
    and first_line(new) == first_line(rest)
  claim new[..line_size(new)] == rest[..line_size(rest)]
  claim value_of(new)
    == if is_reference(rest, is_linking) {
      replaced(value_of(rest), new_paths, encoding)
    } else {
      value_of(rest)
    }

  claim new[group_size(new)..] == later

  (start, path) = (line_size(rest), value_of(rest))
  second = rest[start..]
  prove group_size(rest) < rest.size
  prove new == rest[..start] + new[start..]
  if is_reference(rest, is_linking) and replaced(path, new_paths, encoding) != path {
    line_is_replaced(second, replaced(path, new_paths, encoding), later)
  } else {
    prove new[start..] == second[..line_size(second)] + later
  }
}

proof fn rest_reads_back(
  rest: [u8],
  is_linking: Bool,
  new_paths: Map<Text, Text>,
  encoding: Encoding,
) {
  decreases rest.size
  require has_end(rest)
  require every _, path in new_paths { is_one_line(system.unescaped_name(path.bytes)) }

  spec new = rewritten_from(rest, is_linking, new_paths, encoding)
  claim has_end(new)
  claim paths_from(new, is_linking)
    == paths_from(rest, is_linking).map(path => replaced(path, new_paths, encoding))

  if not is_end(rest) {
    group_reads_back(rest, is_linking, new_paths, encoding)
    rest_reads_back(rest[group_size(rest)..], links_after(rest, is_linking), new_paths, encoding)
    prove code_of(new) == code_of(rest)
    prove has_group(new) and not is_end(new)
    prove is_reference(new, is_linking) == is_reference(rest, is_linking)
  }
}

// The first line is kept, so no new path can make a byte order mark or a binary file's heading.
proof fn start_is_kept(drawing: [u8], new_paths: Map<Text, Text>, encoding: Encoding) {
  require is_whole(drawing)

  spec new = rewritten(drawing, new_paths, encoding)
  claim mark_size(new) == mark_size(drawing) and not new.starts_with("AutoCAD Binary DXF")

  rest = drawing[mark_size(drawing)..]
  end = mark_size(drawing) + line_size(rest)
  prove end <= new.size and new[..end] == drawing[..end]
  prove drawing[end - 1] == '\n'
}
