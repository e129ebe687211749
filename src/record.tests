import file_details
import system { FakeDisk }
import ./stands { Edition, SetNumber }

with Fs, Disk, FileInfo, FileControl = FakeDisk.new()

fn open_folder() -> io.Folder {
  io.make_folders("out")
  io.save("out/model", "")
  io.Folder.open_to_edit("out")
}

fn stands_from(number: SetNumber) -> Stands {
  Stands.of(Edition { number, parts: Map.of_pairs([("horn", "a"), ("oboe", "b")]) })
}

test "with no record, nothing is on the stands" { expect load(open_folder()) == Stands.empty() }

test "what's saved is read back" (stands: Stands) {
  top = open_folder()
  save(top, stands, "model")
  expect load(top) == stands and top.list_names() == [".stands", "model"]
}

test "a record that's cut short anywhere is unreadable" {
  top = open_folder()
  save(top, stands_from(3), "model")
  whole = io.read("out/.stands")
  for size in 0..whole.size {
    io.save("out/.stands", whole[..size])
    expect load(top) fails Unreadable { .. }
  }
}

type Damage = garbage | other_json | no_access | folder | broken_link | pipe

test "a save mends any record that's unreadable" {
  top = open_folder()
  match each(Damage.all) {
    :garbage => io.save("out/.stands", [0xff, 0, 7])
    :other_json => io.save("out/.stands", `{}`)
    :no_access => {
      save(top, stands_from(3), "model")
      file_details.chmod("out/.stands", 0)
    }
    :folder => Fs.files["out/.stands/notes"] = []
    :broken_link => file_details.make_symlink_below(top, ".stands", "nowhere")
    :pipe => file_details.make_pipe("out/.stands", 0o644)
  }

  expect load(top) fails Unreadable { .. }
  save(top, stands_from(7), "model")
  expect load(top) == stands_from(7) and top.list_names() == [".stands", "model"]
}

test "the record has its model's permissions, whatever the umask" {
  mode = each(0o644, 0o640, 0o600, 0o444)
  top = open_folder()
  file_details.chmod("out/model", mode)
  Fs.default_umask = each(0o000, 0o077)
  for number in 1..=2 { save(top, stands_from(number), "model") }
  expect file_details.metadata_in(top, ".stands")?.mode == mode
}

const max_changes = 20  // The test below checks that a save makes fewer changes to the disk.

test "whenever the power fails, the record is the old one or the new one" {
  changes = each(0..=max_changes)
  save(open_folder(), stands_from(3), "model")
  Disk.power_loss_after = changes
  was_saved = {
    save(io.Folder.open_to_edit("out"), stands_from(7), "model")
    true
  } catch _ {
    false
  }

  Disk.restart(each(0..16))

  if changes == 0 or changes == max_changes { expect was_saved == (changes > 0) }
  found = load(open_folder())
  expect found == stands_from(7) or (found == stands_from(3) and not was_saved)
}
