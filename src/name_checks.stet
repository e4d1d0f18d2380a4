// Refuses the names that a move, a swap, a copy or a line of a list can't be given.
import io
import ./dxf
import ./ledger { Ledger }
import ./names { Name, folder_of, is_within, last_of, path_of }
import ./own_files
import ./project { Project, Refusal }
import ./survey { Survey, is_hidden }

// For `mv` and `cp`, which both put what's at `from` under a name that has to be free.
pub fn check_from_to(project: Project, found: Survey, ledger: Ledger, from: Name, to: Name) {
  check_apart(from, to)
  check_can_become(project, found, from, to)
  if project.folder.exists(path_of(to)) and not found.placeholders.has(to) {
    fail Refusal { message: "{path_of(to)} already exists" }
  }

  if ledger.entries.first_where(entry => is_within(entry.pending.drawing, to)) is some(entry) {
    fail Refusal { message: "{path_of(entry.pending.drawing)} is missing, and still has slips" }
  }

  if to.size > 1 and not found.folders.has(folder_of(to)) {
    fail Refusal { message: "there's no folder {path_of(folder_of(to))}" }
  }
}

pub fn check_swap(project: Project, found: Survey, first: Name, second: Name) {
  check_apart(first, second)
  check_can_become(project, found, first, second)
  check_can_become(project, found, second, first)
}

fn check_apart(first: Name, second: Name) {
  check_not_reserved(first)
  check_not_reserved(second)
  if is_within(first, second) or is_within(second, first) {
    fail Refusal {
      message: "{path_of(first)} and {path_of(second)} are the same, or one is inside the other",
    }
  }
}

pub fn check_not_reserved(name: Name) {
  if name.any(part => is_hidden(part)) {
    fail Refusal { message: "hidden files and folders aren't part of the project" }
  }

  if own_files.is_slip(last_of(name)) {
    fail Refusal {
      message: "names such as a.dxf.slip-0001 are for slips, which follow their drawings",
    }
  }
}

pub fn check_can_become(project: Project, found: Survey, name: Name, new_name: Name) {
  is_file = file_or_folder_at(project, found, name).kind is :file

  // A drawing under another kind of name would miss the corrections of later moves.
  if is_file and dxf.is_drawing(last_of(name)) != dxf.is_drawing(last_of(new_name)) {
    fail Refusal { message: "a rename can't add or drop the ending .dxf, which marks a drawing" }
  }
}

// Refuses a name that has nothing, a placeholder, or anything else such as a link.
pub fn file_or_folder_at(project: Project, found: Survey, name: Name) -> io.Stat {
  path = path_of(name)
  if found.placeholders.has(name) {
    fail Refusal { message: "{path} is only an old name that's being kept" }
  }

  stat = project.folder.stat(path) else fail Refusal { message: "there's no {path}" }
  if stat.kind is not :file | :folder {
    fail Refusal { message: "{path} isn't a file or a folder" }
  }

  stat
}
