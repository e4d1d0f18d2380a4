test "either slash separates names, and dots are resolved" {
  expect parse(each("../a/b.dxf", `..\a\b.dxf`, "./x/../..//a/./b.dxf"))
    == Route { ups: 1, down: ["a", "b.dxf"] }
}

test "absolute paths aren't routes" {
  expect parse(each("/a.dxf", `C:\a.dxf`, `\\server\a.dxf`, "https://example.org/a.png")) is none
}

test "a new spelling keeps the old one's style" {
  route = Route { down: ["a", "b.dxf"] }
  expect spell(route, like: "x.dxf", encoding: :utf8) == "a/b.dxf"
  expect spell(route, like: "./x.dxf", encoding: :utf8) == "./a/b.dxf"
  expect spell(route, like: `.\x.dxf`, encoding: :utf8) == `.\a\b.dxf`
  expect spell(Route { ..route, ups: 2 }, like: `.\x.dxf`, encoding: :utf8) == `..\..\a\b.dxf`
}

test "a name that looks like a drive stays relative" {
  expect spell(Route { down: ["C:", "a.dxf"] }, like: "x", encoding: :utf8) == "./C:/a.dxf"
}

test "a name that a drawing can't hold has no spelling" {
  expect spell(Route { down: [each(`a\b`, "a\nb", "a\r")] }, like: "x", encoding: :utf8) is none
}

test "a detour goes down and then up" {
  expect detours("a/../b.dxf") == ["a/"]
  expect detours(`..\a\b\..\..\c.dxf`) == ["../a/b/", "../a/b/../"]
  expect detours("./../../a/b.dxf") == []
}

test "a name reaches the same file when its letters outside ASCII are written as escapes" (
  codes: List<u16>,
  is_upper: Bool,
  uses_backslash: Bool,
) {
  letters = codes.filter_map(code => Char.of(u32(code) | 0x80))
  digits = letters.map(letter => Int(letter).hex(4))
  escaped = digits.map(hex => `\U+` + if is_upper { hex.upper_ascii() } else { hex }).join("") + "x"
  name = letters.map(letter => "{letter}").join("") + "x"
  slash = if uses_backslash { "\\" } else { "/" }
  path = "{escaped}{slash}{escaped}"
  expect parse(path) == Route { down: [name, name] }

  // A new path keeps to ASCII and to its kind of slash, as the old one did.
  expect spell(Route { ups: 1, down: [name] }, like: path, encoding: :utf8)?.upper_ascii()
    == "..{slash}{escaped}".upper_ascii()
}

test "a name that isn't UTF-8 keeps its bytes, unless the drawing would take them for letters" {
  name = system.decode_file_name(['K', 0xfc])
  route = Route { down: [name] }
  expect spell(route, like: "x", each(:utf8, :other_code_page)) == name
  expect spell(route, like: "x", encoding: :windows_1252) is none
}

test "an older drawing's new path is ASCII, and reaches any name that escapes can spell" (
  codes: List<u16>,
) {
  name =
    codes.filter_map(code => Char.of(u32(code) | 0x80)).map(letter => "{letter}").join("") + "x"
  route = Route { ups: 1, down: [name, name] }
  path = spell(route, like: each("a/b", `a\b`), each(:windows_1252, :other_code_page))
    else panic("it can be spelled")
  expect path.is_ascii() and parse(path) == route
}
