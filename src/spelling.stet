// How a route is spelled in a drawing. Either kind of slash separates names.
import ./names { Route }

// Returns none for a path that isn't relative, such as /a, C:\a or https://a.
pub fn parse(path: Str) -> Route? {
  if is_absolute(path) { return none }
  var route = Route { down: [] }
  for part in path.replace("\\", "/").split('/') {
    match part {
      "" | "." => {}
      ".." => if route.down.pop() is none { route.ups += 1 }
      else => route.down.push(part)
    }
  }

  route
}

// Spells a route in the style of the path `like`. Returns none if it has a name that no drawing can
// hold, such as one with a backslash or a line break.
pub fn spell(route: Route, like: Str) -> Text? {
  claim if result is some(path) { parse(path) == route }
  claim if result is some(path) { path.size > 0 and not path.has('\n') and not path.has('\r') }

  slash = if like.has('\\') { "\\" } else { "/" }
  var path = "..{slash}".repeat(route.ups) + route.down.join(slash)
  if route.ups == 0 and (like.starts_with(".{slash}") or is_absolute(path) or path == "") {
    path = ".{slash}{path}"
  }

  if path.has('\n') or path.has('\r') or parse(path) != route { return none }
  path
}

// Returns the folders that a path goes down into only to come up again, each as the part of the
// path that leads there. So a/../b has the detour a, and stops working if a is renamed.
pub fn detours(path: Str) -> List<Text> {
  var found = List<Text>(), so_far = "", has_gone_down = false
  for part in path.replace("\\", "/").split('/') {
    if part == ".." and has_gone_down { found.push(so_far) }
    if part is not "" | "." | ".." { has_gone_down = true }
    so_far.add("{part}/")
  }

  found
}

fn is_absolute(path: Str) -> Bool {
  is_on_drive = path.size >= 2 and path[0].is_letter() and path[1] == ':'
  path.starts_with("/") or path.starts_with("\\") or path.contains("://") or is_on_drive
}
