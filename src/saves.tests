import file_details
import system { FakeDisk }
import tasks

with Fs, Disk, FileInfo, FileControl = FakeDisk.new()

// Polls for a while, and lists each score that was read, or the file that couldn't be.
fn Watcher.poll_for(edit self, time: Duration) -> Text {
  var seen = List<Text>()
  for _ in 0..time.ms() / poll_interval.ms() {
    match @poll() {
      some(:saved(save)) => seen.push(save.score.utf8_lossy())
      some(:unreadable(e)) => seen.push(e.unquoted())
      none => {}
    }

    _ = tasks.sleep(poll_interval)
  }

  seen.join(", ")
}

fn settled_watcher() -> Watcher {
  io.save("score", "first")
  io.save("engrave", "v1")
  var watcher = Watcher.new("score", "engrave")
  expect watcher.poll_for(5s) == "first" and not watcher.is_settling
  watcher
}

test "a burst of saves is read once, when it's over" {
  var watcher = settled_watcher()
  for draft in 1..=30 {
    io.save("score", "draft {draft}")
    expect watcher.poll_for(poll_interval) == "" and watcher.is_settling
  }

  expect watcher.poll_for(5s) == "draft 30"
}

test "saving the same text again counts, and so does a new engraver" {
  var watcher = settled_watcher()
  io.save(each("score", "engrave"), "first")
  expect watcher.poll_for(1s) == "first"
}

test "a save is read once it has been still for 200 ms" {
  var watcher = settled_watcher()
  io.save("score", "second")
  expect watcher.poll() is none
  _ = tasks.sleep(199ms)
  expect watcher.poll() is none
  _ = tasks.sleep(1ms)
  expect watcher.poll() is some(:saved(_))
}

test "an engraver that's replaced by one with the same size and time is noticed" {
  var watcher = settled_watcher()
  before = watcher.engraver_identity()
  original = file_details.metadata("engrave", follow: true) else panic("it was just saved")
  is_in_place = each(false, true)
  if is_in_place { io.open_to_write("engrave").write_at(0, "v2") } else { io.save("engrave", "v2") }
  file_details.set_times("engrave", original.modified, original.accessed)

  expect watcher.poll_for(1s) == "first" and watcher.engraver_identity() != before
}

test "a link that's turned to another engraver is noticed, though all their times are the same" {
  for name in ["score", "v1", "v2"] { Fs.files[name] = copy name.bytes }
  file_details.make_symlink("v1", "engrave")
  var watcher = Watcher.new("score", "engrave")
  expect watcher.poll_for(1s) == "score"

  io.remove("engrave")
  file_details.make_symlink("v2", "engrave")
  expect watcher.poll_for(1s) == "score"
}

test "a change that leaves the stamp alone is still noticed" {
  var watcher = settled_watcher()
  before = stamp("score")
  Fs.files["score"] = copy "other".bytes
  expect stamp("score") == before
  expect watcher.poll_for(3s) == "other"
}

test "a burst of writes that leave the stamp alone has to settle too" {
  var watcher = settled_watcher()
  for draft in 10..50 {
    Fs.files["score"] = copy "bar{draft}".bytes
    expect watcher.poll_for(poll_interval) == ""
  }

  expect watcher.is_settling and watcher.poll_for(5s) == "bar49"
}

test "a score that goes missing is reported once, and read when it's back" {
  var watcher = settled_watcher()
  io.rename("score", "score~")
  expect watcher.poll_for(10s) == "score: no such file or folder"
  io.save("score", "second")
  expect watcher.poll_for(1s) == "second"
}

test "a score that turns into a pipe is reported, and not read" {
  var watcher = settled_watcher()
  io.remove("score")
  file_details.make_pipe("score", 0x180)
  expect watcher.poll_for(5s) == "score: it's a pipe, a socket or a device that can't be used here"
}

test "both files have to be there at the start" {
  io.save("there", "")
  expect Watcher.new("there", "typo") fails io.Error { reason: :missing, .. }
  expect Watcher.new("typo", "there") fails io.Error { reason: :missing, .. }
  expect Watcher.new(".", "there") fails io.Error { reason: :not_file, .. }
}
