// Notices when the current set, or the one that this rebuilder published last, goes missing.
import ./output { OutputFolder }
import ./sets

// What there is to lose.
pub type Watched =
  // There has been no set, or its loss has been reported.
  | nothing
  // `current` was there at the start, and this rebuilder hasn't published yet.
  | link
  // These are the files of the set that this rebuilder published last.
  | link_and_files(List<Text>)

pub fn Watched.at_start(out: OutputFolder) -> Watched {
  if out.top.stat("current")?.kind == :link { :link } else { :nothing }
}

// Returns the name of what `current` needs and doesn't have, if it leads to no set.
fn missing_for_link(out: OutputFolder) -> Text? {
  if sets.current(out) is not none { return none }
  if sets.named_by(out, "current") is some(number) { "sets/{number}" } else { "current" }
}

// Somebody may have pointed `current` back at an older set, so the link says nothing of the files.
fn Watched.first_missing(self, out: OutputFolder) -> Text? {
  match self {
    :nothing => none
    :link => missing_for_link(out)
    :link_and_files(files) =>
      missing_for_link(out) else files.first_where(file => not out.top.exists(file))
  }
}

// Returns the name of something that has gone, but only once for each set. A disk that can't answer
// just now doesn't count.
pub fn Watched.notice_loss(edit self, out: OutputFolder) -> Text? {
  missing = try (@first_missing(out) catch _ { none })
  self = :nothing
  out.top.name_of(missing)
}
