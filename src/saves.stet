// Notices each save of the score, and each new version of the engraver.
//
// It polls by name, which works however an editor saves, through links and on network drives.
import file_details
import io

pub const poll_interval = 100ms

// A burst of saves, or of writes in one save, counts as one once the files are still for this long.
const settle_time = 200ms

// A disk with a coarse clock can change a file and not its stamp, so the score is read this often
// whatever its stamp says.
const reread_interval = 2s

// `engraver` is that program's identity.
pub data Save { score: List<u8>, engraver: Text }
pub type Reading = saved(Save) | unreadable(io.Error)

// Returns a text that changes when the file does.
fn stamp(path: Path) -> Text {
  file = file_details.metadata(path, follow: true) else fail io.error(path, :missing)
  if file.kind is not :file { fail io.error(path, :not_file) }
  "{file.device} {file.inode} {file.size} {file.modified} {file.changed}"
}

// A file that can't be looked at has no stamp. Reading it then says why.
fn stamp_if_any(path: Path) -> Text? {
  some(stamp(path)) catch _ { none }
}

pub type Watcher {
  score: Path,
  engraver: Path,
  // The engraver as it's spelled on the command line, which a Path doesn't keep.
  engraver_name: Text,
  stamps: (Text?, Text?) = (none, none),
  read_at: MonotonicTime,
  // What the files held at the last read, or none if a stamp has changed since.
  last_reading: Reading? = none,
  // A change has been seen, and `poll` hasn't returned it yet.
  pub readonly is_settling: Bool = true,
  // How many bursts of changes to the engraver have begun, whatever the score was doing.
  pub readonly engraver_changes: Int = 0,
  // When the latest of them will be over, or none once a look has found that it is.
  engraver_settles_at: MonotonicTime? = none,
}

// Fails unless both files are there, since a mistyped name would otherwise be watched forever.
pub fn Watcher.new(score: Path, engraver_name: Setting) -> Watcher {
  engraver: Path = "{engraver_name}"
  stamps: (Text?, Text?) = (stamp(score), stamp(engraver))
  Watcher {
    score,
    engraver,
    engraver_name: copy Str(engraver_name),
    stamps,
    read_at: Clock.monotonic() + settle_time,
  }
}

// Returns true, and starts the wait for stillness again, if a file has changed since the last look.
fn Watcher.notice_change(edit self) -> Bool {
  claim result == (@stamps != old @stamps)
  claim any stamp_if_any(path) returned found { path == @score and found == @stamps.0 }
  claim any stamp_if_any(path) returned found { path == @engraver and found == @stamps.1 }

  stamps = (stamp_if_any(@score), stamp_if_any(@engraver))
  @count_engraver_change(stamps.1)
  if stamps == @stamps { return false }
  @stamps = stamps
  @last_reading = none
  @begin_settling()
  true
}

fn Watcher.count_engraver_change(edit self, found: Text?) {
  now = Clock.monotonic()
  if found != @stamps.1 {
    if @engraver_settles_at is none { @engraver_changes += 1 }
    @engraver_settles_at = now + settle_time
  } else if @engraver_settles_at is some(time) and now >= time {
    @engraver_settles_at = none
  }
}

fn Watcher.begin_settling(edit self) {
  @is_settling = true
  @read_at = Clock.monotonic() + settle_time
}

// A program can go by the name that it's called by, so one file may be several engravers. Older
// origins have the stamp alone, which matches no identity.
fn Watcher.identity_for(self, engraver_stamp: Str) -> Text { "{engraver_stamp} {@engraver_name}" }

// Returns none if the engraver was missing at the last poll.
pub fn Watcher.engraver_identity(self) -> Text? { @identity_for(try @stamps.1) }

pub fn Watcher.lacks_only_engraver(self) -> Bool { @stamps is (some(_), none) }

fn Watcher.read_files(self) -> Save {
  _ = stamp(@score)  // This refuses a pipe, whose read could block forever.
  Save { engraver: @identity_for(stamp(@engraver)), score: io.read(@score) }
}

// Returns what the files hold, once for each change that has settled.
pub fn Watcher.poll(edit self) -> Reading? {
  // What was read counts only if a look before the read and a look after it both found no change.
  claim before Watcher.read_files(_) { last Watcher.notice_change returned false }
  claim if result is some(:saved(save)) {
    Watcher.read_files returned save
      and @stamps == old @stamps
      and after Watcher.read_files(_) returned _ { Watcher.notice_change returned false }
  }

  // Nor does it count if it differs from the last read, and the stamps don't explain why.
  claim if result is some(reading) and (old @last_reading) is some(earlier) { reading == earlier }

  // A change goes on settling until it's returned, so no save is dropped.
  claim if old @is_settling or Watcher.notice_change returned true {
    @is_settling == (result is none)
  }

  if @notice_change() or Clock.monotonic() < @read_at { return none }
  reading = Reading.saved(@read_files()) catch e { Reading.unreadable(e) }
  if @notice_change() { return none }

  // A change that the stamps missed may be half a save, like any other.
  if replace(edit @last_reading, reading) is some(earlier) and earlier != reading {
    @begin_settling()
    return none
  }

  is_new = @is_settling
  @is_settling = false
  @read_at = Clock.monotonic() + reread_interval
  if is_new { reading } else { none }
}

// Returns true unless the files still hold what was last read. It doesn't wait for them to settle.
pub fn Watcher.is_behind(self) -> Bool {
  (@last_reading != Reading.saved(@read_files())) catch _ { true }
}
