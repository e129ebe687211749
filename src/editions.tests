import file_details
import system { FakeDisk }

with Fs, Disk, FileInfo, FileControl = FakeDisk.new()

fn folder_with_set() -> OutputFolder {
  io.make_folders("out/sets/3")
  io.save(
    "out/sets/3/score.txt",
    "[shared horn]\nmuted\n[part horn]\n# high\nf g \n[part oboe]\n[end]",
  )
  for part in ["horn", "oboe"] { io.save("out/sets/3/{part}.pdf", "pages") }
  OutputFolder.open_to_read("out")
}

test "a part's fingerprint is of what the engraver is given" {
  expect load(folder_with_set(), 3) == Edition {
    number: 3,
    parts: Map.of_pairs([
      ("horn", stands.fingerprint("[shared]\nmuted\n[part horn]\nf g\n")),
      ("oboe", stands.fingerprint("[part oboe]\n")),
    ]),
  }
}

test "a set that's missing, has lost a file or has a damaged score is refused" {
  out = folder_with_set()
  expect load(out, 4) fails Unusable.missing(4)

  io.remove("out/sets/3/oboe.pdf")
  expect load(out, 3) fails Unusable.lost_file(3, "oboe.pdf")
  io.make_folders("out/sets/3/oboe.pdf")
  expect load(out, 3) fails Unusable.lost_file(3, "oboe.pdf")

  io.save("out/sets/3/score.txt", "[part horn]\n")
  expect load(out, 3) fails Unusable.bad_score(3, :no_end)
  io.remove("out/sets/3/score.txt")
  expect load(out, 3) fails Unusable.lost_file(3, "score.txt")

  io.remove_tree("out/sets")
  expect load(out, 3) fails Unusable.missing(3)
}

test "a set that's marked as unpublished is refused, unless the link has been pointed at it" {
  out = folder_with_set()
  file_details.make_symlink("sets/3", "out/.next")
  expect load(out, 3) fails Unusable.never_current(3)

  file_details.make_symlink("sets/3", "out/current")
  expect load(out, 3).number == 3
}
