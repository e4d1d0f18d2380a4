// The names of the files that the tool puts among the drawings.
import ./dxf
import ./names { Name, folder_of, last_of }

pub const records_folder = ".slips"
const staged_prefix = ".slips-staged-"
const copy_prefix = ".held-"
const parking_prefix = ".slips-parked-"
const hold_prefix = "hold-"

// A name can have 255 bytes, and this leaves room for what's added to a drawing's.
const max_stem_bytes = 200

// A new version of a drawing is written beside it, so that one rename can install it.
pub fn staged(drawing: [Text], index: Size) -> Name { beside(drawing, "{staged_prefix}{index}") }

// A second name for the file that a staged one replaces. It's cleared away as a staged one is.
pub fn spare(staged_name: [Text]) -> Name { beside(staged_name, "{last_of(staged_name)}-old") }

pub fn is_staged(file_name: Str) -> Bool { file_name.starts_with(staged_prefix) }

// The name ends as the drawing's does, since editors go by that.
pub fn working_copy(drawing: [Text], hold: Size) -> Name {
  beside(drawing, "{copy_prefix}{hold}.{last_of(drawing).last_bytes(max_stem_bytes)}")
}

pub fn is_working_copy(file_name: Str) -> Bool {
  file_name.starts_with(copy_prefix) and dxf.is_drawing(file_name)
}

// What a file or a folder is called in the middle of a list. Tidying leaves such names alone.
pub fn parking_name(name: [Text], index: Size) -> Text {
  "{parking_prefix}{index}.{last_of(name).last_bytes(max_stem_bytes)}"
}

pub fn set_aside(copy_name: [Text]) -> Name {
  beside(copy_name, "{last_of(copy_name).trim_prefix(".")}.unmerged")
}

pub fn slip(drawing: [Text], number: Size) -> Name {
  // A long name that's cut just before a dot would make a hidden file.
  stem = last_of(drawing).last_bytes(max_stem_bytes)
  beside(drawing, "{if stem.starts_with(".") { "_" } else { "" }}{stem}.{slip_ending(number)}")
}

pub fn is_slip(file_name: Str) -> Bool {
  (stem, some(ending)) = file_name.cut_last('.') else return false
  number = ending.trim_prefix("slip-").to_int() else return false
  dxf.is_drawing(stem) and number >= 0 and ending == slip_ending(number)
}

fn slip_ending(number: Int) -> Text { "slip-{number.zero_pad(4)}" }

pub fn hold_lock(hold: Size) -> Name { [records_folder, "{hold_prefix}{hold}"] }

// Returns the number of the hold that a file in the records folder is the lock of.
pub fn hold_of_lock(file_name: Str) -> Int? { (try file_name.strip_prefix(hold_prefix)).to_int() }

fn beside(name: [Text], file_name: Text) -> Name { folder_of(name) + [file_name] }
