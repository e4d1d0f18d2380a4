// Makes the tool's files among the drawings agree with the ledger. Every command that changes
// anything ends with this, so it also mends what an interrupted one left.
import ./names { path_of }
import ./project { Project }
import ./survey { survey }

// No step of the journal's may be under way, since a staged file then records what's still undone.
pub fn tidy(project: Project) {
  for name in survey(project).staged { project.folder.remove(path_of(name)) }
}
