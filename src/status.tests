import file_details
import system { FakeDisk }
import ./sweeps { sweep_up_to }

with Fs, Disk, FileInfo, FileControl = FakeDisk.new()

const up_to_date = Progress {
  score_problem: none,
  has_restless_engraver: false,
  given_up: [],
  publish_failure: none,
  has_work_left: false,
}

const engraving = Progress { ..up_to_date, has_work_left: true }

fn open_folder() -> io.Folder { io.Folder.open_or_create("out") }

test "what a board shows is read back, for as long as it's there" {
  top = open_folder()
  expect warning(top) == "no rebuilder is running"
  {
    var board = Board.new()
    board.show(top, engraving)
    expect warning(top) == "parts are still being engraved"
    board.show(top, up_to_date)
    expect warning(top) is none
  }

  expect warning(top) == "no rebuilder is running"
}

test "every reason is given, on one line" {
  top = open_folder()
  var board = Board.new()
  board.show(top, Progress {
    score_problem: :mistake(:no_parts),
    has_restless_engraver: true,
    given_up: ["horn", "oboe"],
    publish_failure: io.Error { path: "new\nline", reason: :missing },
    has_work_left: true,
  })

  expect warning(top)
    == "the score has a mistake: it has no parts; the engraver keeps changing; "
      + "parts were given up: horn, oboe; "
      + `the set can't be published: "new\x0aline": no such file or folder`
}

test "whichever changes to the disk fail, there's a warning, and the next try puts it right" {
  top = open_folder()
  var board = Board.new()
  if each(false, true) { board.show(top, up_to_date) }
  max_changes = 8
  sweep = sweep_up_to(max_changes)
  before = Fs.changes_tried
  Fs.failing_changes = [sweep.at] + List.filled(each(0, 1, 20), 0)
  board.show(top, engraving)
  sweep.check(Fs.changes_tried - before > sweep.at)
  Fs.failing_changes = []
  expect warning(top) is not none

  board.show(top, engraving)
  expect warning(top) == "parts are still being engraved"
}

test "a reader that has stalled with its lock doesn't mislead another, or hide the next rebuilder" {
  top = open_folder()
  Board.new().show(top, up_to_date)
  stalled = top.open(".status")
  stalled.lock(shared: true)
  expect warning(top) == "no rebuilder is running"

  var board = Board.new()
  board.show(top, up_to_date)
  expect warning(top) is none
}

test "the last rebuilder's file is used if the folder has been made read-only" {
  top = open_folder()
  Board.new().show(top, up_to_date)
  file_details.chmod("out", 0o555)
  var board = Board.new()
  board.show(top, engraving)
  expect warning(top) == "parts are still being engraved"
}

test "a file that's deleted or replaced is made again" {
  top = open_folder()
  var board = Board.new()
  board.show(top, up_to_date)
  if each(false, true) { top.remove(".status") } else { top.save(".status", "\n") }
  board.check_for_loss(top)
  board.show(top, up_to_date)
  expect warning(top) is none
}
