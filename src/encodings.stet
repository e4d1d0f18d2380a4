// How the bytes of a drawing's paths stand for letters. DXF has been UTF-8 since AC1021, which is
// AutoCAD 2007. An *older* drawing is in a code page, and of those only Windows-1252 is read.
import system

const first_utf8_version = 1021.0

// The letters of the bytes from 0x80 to 0x9f. Any other byte is its own letter's number.
const western_letters: [u32] = [
  0x20ac, 0x0081, 0x201a, 0x0192, 0x201e, 0x2026, 0x2020, 0x2021,
  0x02c6, 0x2030, 0x0160, 0x2039, 0x0152, 0x008d, 0x017d, 0x008f,
  0x0090, 0x2018, 0x2019, 0x201c, 0x201d, 0x2022, 0x2013, 0x2014,
  0x02dc, 0x2122, 0x0161, 0x203a, 0x0153, 0x009d, 0x017e, 0x0178,
]

pub type Encoding = utf8 | windows_1252 | other_code_page

// Takes a header's $ACADVER and $DWGCODEPAGE, which are empty if it doesn't give them.
pub fn Encoding.of_header(version: Str, code_page: Str) -> Encoding {
  // The very first versions have a point, as in AC1.50.
  number = version.strip_prefix("AC")?.to_float() else return :utf8
  if not (number < first_utf8_version) { return :utf8 }
  if code_page.upper_ascii() is "" | "ANSI_1252" { :windows_1252 } else { :other_code_page }
}

pub fn Encoding.is_older(self) -> Bool { self is not :utf8 }

// Returns a path's text. Bytes that stand for no letter are kept, as they are in a file's name.
pub fn Encoding.read(self, path: [u8]) -> Text {
  claim result.bytes == text_of(path, self)

  if self is not :windows_1252 or path.utf8() is not none { return system.decode_file_name(path) }
  var text = ""
  for index, byte in path {
    invariant text.bytes == western_text(path[..index])

    text.add(western_letter(byte))
  }

  text
}

fn western_letter(byte: u8) -> Text {
  code = western_letters.get(Int(byte) - 0x80) else u32(byte)
  "{Char.of(code) else panic("each is a letter")}"
}

// The bytes of the text that a path stands for.
pub spec fn text_of(path: [u8], encoding: Encoding) -> [u8] {
  if encoding is :windows_1252 and not is_utf8(path) {
    western_text(path)
  } else {
    system.escaped_name(path)
  }
}

spec fn western_text(path: [u8]) -> [u8] {
  last = path.last() else return []
  western_text(path[..path.size - 1]) + western_letter(last).bytes
}
