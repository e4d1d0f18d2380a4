// A correction replaces a drawing's file, but a program that's waiting for an flock gets it on the
// file that it opened. So if there's one, the old file takes the new contents, and then its name
// back. The name has a whole, corrected drawing all the while, whatever interrupts this.
import file_details
import ./journal { Install }
import ./locks
import ./names { path_of }
import ./own_files
import ./project { Project, Refusal }

// Gives the drawing's file a second name, so that it outlasts being replaced.
pub fn keep_old_file(project: Project, install: Install) {
  (path, spare) = (path_of(install.drawing), path_of(own_files.spare(install.staged)))
  project.folder.remove(spare, durable: false)
  file_details.make_hard_link_in(project.folder, path, spare)
}

// The caller has the old file's lock, and has made the replacement durable.
pub fn restore_old_file(project: Project, install: Install) {
  (path, spare) = (path_of(install.drawing), path_of(own_files.spare(install.staged)))
  new_file = locks.try_lock(project, install.drawing) else fail project.folder.error(path, :busy)
  read_at = new_file.stat()
  old_file = project.folder.open_to_write(spare, create: false)
  if file_details.metadata_of(old_file).links > 1 {
    fail Refusal { message: "the old file has other hard links" }
  }

  old_file.resize(0)
  old_file.write_at(0, new_file.read_all())
  old_file.sync()
  if project.folder.stat(path) != read_at { fail project.folder.error(path, :changed) }
  project.folder.rename(spare, path)
}
