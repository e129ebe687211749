// The output folder, as the rebuilder and the librarian's commands all open it.
import file_changes
import io

// `top` stays the same folder, whatever becomes of its `path`.
pub type OutputFolder { pub readonly path: Path, pub readonly top: io.Folder }

const marker_name = ".rebuild-parts"
const marker_text = "Made by rebuild-parts"

pub fn OutputFolder.open_to_read(path: Path) -> OutputFolder {
  OutputFolder { path, top: io.Folder.open_to_read(path) }
}

pub fn OutputFolder.open_to_edit(path: Path) -> OutputFolder {
  OutputFolder { path, top: io.Folder.open_to_edit(path) }
}

// Makes a new or empty folder a rebuilder's own. Fails with `:not_empty` if it's somebody else's.
pub fn claim_folder(path: Path) { file_changes.claim_folder(path, marker_name, marker_text) }

// Returns true if a rebuilder has made this folder its own.
pub fn OutputFolder.is_claimed(self) -> Bool {
  marker = @top.stat(marker_name) else return false
  if marker.kind != :file or marker.size != marker_text.size { return false }

  // Only the rebuilder's user can read the marker, so anybody else has to go by its size.
  text = @top.read(marker_name) catch io.Error { reason: :denied, .. } { return true }
  text == marker_text.bytes
}

// How another program can reach a file in the folder.
pub fn OutputFolder.path_of(self, file: Str) -> Path {
  @path.inside(file) else panic("the program's own names are all valid")
}
