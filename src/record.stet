// The record of the stands, which is one file in the output folder.
import io
import json
import ./stands { Stands }

// It's hidden, so that it outlasts `rm -r FOLDER/*`.
const file_name = ".stands"

// This isn't in work/, which a rebuilder clears as it starts and stops.
const draft_name = ".stands.new"

pub data Unreadable { reason: LogLine }

pub Unreadable is Shown {
  fn text(self) -> LogLine {
    "the record of the stands is unreadable ({@reason}); issue a whole set to mend it"
  }
}

pub fn load(top: io.Folder) -> Stands {
  // A record that can't be read is never taken for empty stands.
  claim if succeeds {
    (any io.Folder.read(_, name, _) returned saved {
      name == ".stands" and json.decode_saved<Stands>(saved) returns read and read == result
    }) or (result.parts.is_empty() and io.Folder.read failed io.Error { reason: :missing, .. })
  }

  saved = top.read(file_name) catch e {
    if e.reason is :missing { return Stands.empty() }
    fail Unreadable { reason: "{e}" }
  }

  json.decode_saved<Stands>(saved) catch _ {
    fail Unreadable { reason: "{top.name_of(file_name)} is damaged or cut short" }
  }
}

// Replaces the record in one durable step, whatever state it's in. The new one has the permissions
// of the file `model`, and not those that this user's umask would give it.
pub fn save(top: io.Folder, stands: Stands, model: Str) {
  put_in_place(top, json.encode(stands), model) catch e {
    // The first failure is the one to report.
    top.remove_tree(draft_name, durable: false) catch _ {}
    fail e
  }
}

fn put_in_place(top: io.Folder, text: Str, model: Str) {
  top.remove_tree(draft_name, durable: false)
  draft = top.create_new(draft_name, replacing: model)
  draft.add(text)
  draft.sync()
  draft.close()

  // A file can't be renamed over a folder.
  if top.stat(file_name)?.kind == :folder and top.swap(draft_name, file_name) {
    top.remove_tree(draft_name, durable: false) catch _ {}  // The record has been replaced by now.
  } else {
    top.rename(draft_name, file_name)
  }
}
