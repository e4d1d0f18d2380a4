// Makes the tool's files among the drawings agree with the ledger. Every command that changes
// anything ends with this, so it also mends what an interrupted one left.
import ./ledger { Ledger }
import ./names { path_of }
import ./own_files { records_folder }
import ./project { Project }
import ./survey { survey }

// No step of the journal's may be under way, since a staged file then records what's still undone.
pub fn tidy(project: Project, ledger: Ledger) {
  for name in survey(project).staged { project.folder.remove(path_of(name)) }
  for file_name in project.folder.list_names(records_folder) {
    number = own_files.hold_of_lock(file_name) else continue
    if not ledger.entries.any(entry => entry.hold?.number == number) {
      project.folder.remove("{records_folder}/{file_name}")
    }
  }
}
