// How a route is spelled in a drawing. Either kind of slash separates names, and a letter outside
// ASCII may be written as an escape, such as \U+00E9.
import system
import ./encodings { Encoding }
import ./names { Name, Route, name_of }

const escape = `\U+`

// Returns none for a path that isn't relative, such as /a, C:\a or https://a.
pub fn parse(path: Str) -> Route? {
  if is_absolute(unescaped(path)) { return none }
  var route = Route { down: [] }
  for part in steps(path) {
    match part {
      "" | "." => {}
      ".." => if route.down.pop() is none { route.ups += 1 }
      else => route.down.push(part)
    }
  }

  route
}

// Returns the names, dots and empty parts between a path's slashes.
pub fn steps(path: Str) -> Name { name_of(unescaped(path).replace("\\", "/")) }

// Spells a route in the style of the path `like`. Returns none if it has a name that the drawing
// can't hold, such as one with a backslash or a line break, or bytes that it would take for
// letters.
pub fn spell(route: Route, like: Str, encoding: Encoding) -> Text? {
  claim if result is some(path) { parse(path) == route and reads_as_itself(path, encoding) }
  claim if result is some(path) { path.size > 0 and not path.has('\n') and not path.has('\r') }

  style = unescaped(like)
  slash = if style.has('\\') { "\\" } else { "/" }
  var path = "..{slash}".repeat(route.ups) + route.down.join(slash)
  if route.ups == 0 and (style.starts_with(".{slash}") or is_absolute(path) or path == "") {
    path = ".{slash}{path}"
  }

  if style != like or encoding.is_older() { path = escaped(path) }
  if path.has('\n') or path.has('\r') or parse(path) != route { return none }
  if reads_as_itself(path, encoding) { path } else { none }
}

fn reads_as_itself(path: Str, encoding: Encoding) -> Bool {
  encoding.read(system.raw_name_bytes(path)) == path
}

// Returns the folders that a path goes down into only to come up again, each as the part of the
// path that leads there. So a/../b has the detour a, and stops working if a is renamed.
pub fn detours(path: Str) -> List<Text> {
  var found = List<Text>(), so_far = "", has_gone_down = false
  for part in steps(path) {
    if part == ".." and has_gone_down { found.push(so_far) }
    if part is not "" | "." | ".." { has_gone_down = true }
    so_far.add("{part}/")
  }

  found
}

fn is_absolute(path: Str) -> Bool {
  is_on_drive = path.size >= 2 and path[0].is_letter() and path[1] == ':'
  path.starts_with("/") or path.starts_with("\\") or path.contains("://") or is_on_drive
}

fn unescaped(path: Str) -> Text {
  var text = ""
  for index, piece in path.split_text(escape).list() {
    digits = piece.first_bytes(4)
    if index == 0 {
      text.add(piece)
    } else if letter_for(digits) is some(letter) {
      text.add("{letter}{piece.trim_prefix(digits)}")
    } else {
      text.add("{escape}{piece}")
    }
  }

  text
}

fn letter_for(digits: Str) -> Char? {
  code = try digits.parse_digits(16)
  if digits.size == 4 and code >= 0x80 { Char.of(u32(code)) } else { none }
}

// An escape has four digits, so a letter that needs more stays as it is.
fn escaped(path: Str) -> Text {
  path.char_list()
    .map(letter => {
      code = Int(letter)
      if 0x80 <= code <= 0xffff { "{escape}{code.hex(4).upper_ascii()}" } else { "{letter}" }
    })
    .join("")
}
