// The names of the files that the tool puts among the drawings.
import ./names { Name, folder_of }

const staged_prefix = ".slips-staged-"

// A new version of a drawing is written beside it, so that one rename can install it.
pub fn staged(drawing: [Text], index: Size) -> Name { beside(drawing, "{staged_prefix}{index}") }

pub fn is_staged(file_name: Str) -> Bool { file_name.starts_with(staged_prefix) }

fn beside(name: [Text], file_name: Text) -> Name { folder_of(name) + [file_name] }
