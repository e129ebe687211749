// One rebuilder's sole use of an output folder.
import io
import ./output { OutputFolder }

// The system releases the lock however this process ends, so it's never left stale.
pub type Lease { lock: io.Lock, lock_file: io.Stat }

pub table Refusal | message: LogLine {
  in_use          | "another rebuilder is using it"
  has_other_files | "it has other files in it, so choose a new or empty folder"
  has_score       | "the score is inside it, where it could be removed"
  taken_away      | "it was removed or moved"
}

// Opens the folder, which is made if it's missing, and keeps other rebuilders out of it.
pub fn acquire(path: Path) -> (OutputFolder, Lease) {
  // Things are removed from this folder, so it mustn't be anybody else's.
  output.claim_folder(path) catch io.Error { reason: :not_empty, .. } {
    fail Refusal.has_other_files
  }

  out = OutputFolder.open_to_edit(path)
  lock = io.lock("{path}/.lock", 0s) catch io.Error { reason: :busy, .. } { fail Refusal.in_use }
  lock_file = out.top.stat(".lock") else fail Refusal.taken_away
  (out, Lease { lock, lock_file })
}

// Returns true if the folder has gone, so that the lock no longer keeps other rebuilders out. A
// disk that can't answer just now doesn't count.
pub fn Lease.is_lost(self, out: OutputFolder) -> Bool {
  found = io.stat("{out.path}/.lock") catch _ { return false }
  not (found is some(file) and file.is_same_file(@lock_file))
}
