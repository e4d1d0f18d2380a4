// Chooses the old names that are kept from new drawings: those that a pending reference still uses,
// and those that are recorded for a plain lock.
import ./destinations { Followed }
import ./disk_view { DiskView }
import ./ledger { Entry }
import ./names { Name }
import ./references { pending_references }
import ./slips

// Returns the names that are to be kept for a drawing, by what's saved in it now.
pub fn names_kept_for(view: DiskView, entry: Entry) -> List<Name> {
  // No reference can use an old name before the first slip, so the drawing needn't be read.
  followed = if entry.pending.slips.is_empty() {
    Followed { saved: entry.pending.recorded_references(), destinations: Map() }
  } else {
    pending_references(view, entry).0
  }

  entry.pending.kept_names(followed, view.layout).map(old_name => old_name.name)
}
