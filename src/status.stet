// How a rebuilder tells `reprint` why the current set may be behind the score.
//
// It keeps one line in a file, which it holds a lock on for as long as it runs. That isn't the lock
// that keeps other rebuilders out, so testing it can't keep one from starting.
import io
import ./score

const file_name = ".status"

pub type ScoreProblem = unreadable(io.Error) | no_engraver(io.Error) | mistake(score.Mistake)

pub data Progress {
  // Why the last save couldn't be used.
  score_problem: ScoreProblem?,
  has_restless_engraver: Bool,
  given_up: List<Text>,
  publish_failure: io.Error?,
  // A save is settling, or is owed a set.
  has_work_left: Bool,
}

fn Progress.reasons(self) -> List<Text> {
  claim result.is_empty()
    == (@score_problem is none
      and not @has_restless_engraver
      and @given_up.is_empty()
      and @publish_failure is none
      and not @has_work_left)

  var reasons = List<Text>()
  if @score_problem is some(problem) {
    reasons.push(match problem {
      :unreadable(e) => "the score is unreadable: {e}"
      :no_engraver(e) => "the engraver is unreadable: {e}"
      :mistake(mistake) => "the score has a mistake: {mistake}"
    })
  }

  if @has_restless_engraver { reasons.push("the engraver keeps changing") }
  if not @given_up.is_empty() { reasons.push("parts were given up: {@given_up.join(", ")}") }
  if @publish_failure is some(e) { reasons.push("the set can't be published: {e}") }
  if reasons.is_empty() and @has_work_left { reasons.push("parts are still being engraved") }
  reasons
}

pub fn Progress.explanation(self) -> Text { @reasons().join("; ") }

// The rebuilder's side. `shown` is what the file says, or none if that has to be written again.
pub type Board { file: io.File? = none, shown: Progress? = none }

pub fn Board.new() -> Board { Board {} }

// Returns false if the file was emptied instead, which needs no room on the disk. Writing in place
// seldom does either, and a full disk is just when there's something to say.
fn overwrite(file: io.File, progress: Progress) -> Bool {
  line = "{progress.explanation()}\n"
  {
    file.write_at(0, line)
    file.resize(line.size)
    true
  } catch _ {
    file.resize(0)
    false
  }
}

// A failure drops the file, and so its lock. What it says is then ignored.
fn Board.write(edit self, top: io.Folder, progress: Progress) {
  var file = @file.take()
  is_new = file is none

  // The last rebuilder's file may have other permissions, or a stalled `reprint` may have it
  // locked.
  if is_new {
    top.remove_tree(file_name, durable: false) catch _ {}
  }

  open = file.take() else top.open_to_write(file_name, durable: false)
  is_written = overwrite(open, progress)
  if is_new { open.lock(0s) }
  @file = open
  if is_written { @shown = progress }
}

// If this doesn't work, `reprint` warns meanwhile, and the next call tries again.
pub fn Board.show(edit self, top: io.Folder, progress: Progress) {
  if @shown == progress { return }
  @shown = none
  @write(top, progress) catch _ {}
}

// Has the next `show` make the file again, if somebody has deleted or replaced it.
pub fn Board.check_for_loss(edit self, top: io.Folder) {
  file = @file else return
  is_there = (top.stat(file_name) is some(found) and found.is_same_file(file.stat())) catch _ {
    true
  }

  if not is_there { self = Board {} }
}

// Returns none unless a rebuilder is running.
fn read_from_rebuilder(top: io.Folder) -> List<u8>? {
  file = top.open(file_name) catch io.Error { reason: :missing, .. } { return none }
  file.lock(0s, shared: true) catch io.Error { reason: :busy, .. } { return file.read_all() }
  none
}

// Says why the current set may be behind the score. Returns none if it's up to date.
pub fn warning(top: io.Folder) -> Text? {
  found = read_from_rebuilder(top) catch e {
    return "can't tell whether a rebuilder is running: {e}"
  }

  contents = found else return "no rebuilder is running"
  (line, some(_)) = contents.cut('\n')
    else return "the set can't be published: the rebuilder can't write to the folder"

  if line.is_empty() { none } else { line.utf8_lossy() }
}
