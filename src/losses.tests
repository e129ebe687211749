import file_details
import io
import system { FakeDisk }
import ./sweeps { sweep_up_to }

with Fs, Disk, FileInfo, FileControl = FakeDisk.new()

// Sets 1 and 2 each have a part for the horn, and `current` has this target.
fn folder_with_link(target: Path) -> OutputFolder {
  for number in 1..=2 { Fs.files["out/sets/{number}/horn.pdf"] = [] }
  file_details.make_symlink(target, "out/current")
  OutputFolder.open_to_read("out")
}

test "a link that's pointed back at an older set is a loss only once that set goes" {
  out = folder_with_link("sets/1")
  var watched = each(Watched.link, Watched.link_and_files(["sets/2/horn.pdf"]))
  expect watched.notice_loss(out) is none

  io.remove_tree("out/sets/1")
  expect watched.notice_loss(out) == "out/sets/1" and watched.notice_loss(out) is none
}

test "a disk that can't answer isn't taken for a loss, and doesn't hide one" {
  out = folder_with_link(each<Path>("sets/1", "/here/out/sets/1"))
  var watched = Watched.link_and_files(["sets/1/horn.pdf"])
  max_calls = 30
  sweep = sweep_up_to(max_calls)
  Fs.failing_calls = [sweep.at]
  expect watched.notice_loss(out) is none
  sweep.check(Fs.failing_calls.is_empty())

  Fs.failing_calls = []
  io.remove("out/current/horn.pdf")
  expect watched.notice_loss(out) == "out/sets/1/horn.pdf"
}
