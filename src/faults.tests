// These tests run the real main while the machine fails under it, and while the composer saves at
// awkward moments.
import file_details
import io
import unix
import server/scenarios {
  becomes_true, consistently, holds, read_file, set_disk_fault, wait, write_file,
}
import ./main
import ./studio {
  Journal, Studio, current_score, engravers_running, everything_in, interrupt_rebuild, save,
  score_in, start_rebuilder, stop, with_studio,
}
import ./sweeps { pause_at_each_operation }

with scenarios, Studio = Journal {}

fn check_every_set() {
  for name in io.list_names("out/sets") { _ = score_in("out/sets/{name}") }
}

test "a set that doesn't fit on the disk is published once there's room" {
  with_studio(main.main, "horn:a oboe:a", () => {
    rebuilder = start_rebuilder("")
    wait(2s)
    save("oboe:a")
    set_disk_fault(:full)
    wait(12s)
    expect current_score() == "horn:a oboe:a" and rebuilder.stderr().count("can't publish") == 3

    set_disk_fault(:ok)
    wait(5s)
    expect current_score() == "oboe:a"
    check_every_set()
  })
}

test "a part whose input doesn't fit on the disk is reported, and tried again" {
  with_studio(main.main, "horn:a", () => {
    rebuilder = start_rebuilder("--jobs 1")
    wait(2s)
    save("horn:b")
    set_disk_fault(:full)
    wait(2s)
    expect current_score() == "horn:a" and rebuilder.stderr().count("horn: can't write") == 2
    expect io.read_text("out/logs/horn.log") == "engraving a\n"

    set_disk_fault(:ok)
    wait(3s)
    expect current_score() == "horn:b"
  })
}

test "whatever fails, the set is the old one or the new one, and a restart catches up" {
  set_time_limit(120s)
  with_studio(main.main, "horn:a oboe:a", () => {
    rebuilder = start_rebuilder("--keep 1")
    wait(2s)
    save("horn:b oboe:a")
    simulate(() => wait(2s))

    // Reading the sets takes many calls, so a rebuilder that's running late has to be stopped
    // first.
    stop(rebuilder, 15s)
    expect becomes_true(2s, () => engravers_running() == 0)
    expect current_score() is some("horn:a oboe:a" | "horn:b oboe:a")
    check_every_set()

    save("horn:c oboe:a")
    _ = start_rebuilder("")
    wait(3s)
    expect current_score() == "horn:c oboe:a"
    check_every_set()
  })
}

test "an engraver that outlives a killed rebuilder can't write over the next one's pages" {
  with_studio(main.main, "horn:slow", () => {
    killed = start_rebuilder("")
    wait(1s)
    old_output = Studio.last_output()
    killed.signal(:kill)

    save("horn:early")
    _ = start_rebuilder("")
    wait(700ms)
    expect Studio.take_starts() == "horn horn" and current_score() is none

    write_file(old_output, "pages of an old revision")  // This is the survivor's last act.
    wait(2s)
    expect current_score() == "horn:early"
  })
}

test "a save that begins just as the score is read isn't engraved until it's whole" {
  with_studio(main.main, "horn:a", () => {
    _ = start_rebuilder("")
    wait(1450ms)
    expect Studio.take_starts() == "horn"
    save("horn:a")

    // An editor that writes in place leaves the old [end] there, so half a save is a valid score.
    _ = pause_at_each_operation(
      :reading_a_save,
      () => for _ in 0..35 {
        if not holds(read_file("score.txt"), "half") { wait(10ms) }
      },
      () => save("horn:half"),
    )

    wait(100ms)
    save("horn:whole")
    wait(2s)
    expect current_score() == "horn:whole" and Studio.take_starts() == "horn"
  })
}

// What's left in the output folder's place, once it has been moved away.
type Successor = nothing | empty_folder | another_rebuilders

fn Successor.move_in(self) {
  match self {
    :nothing => {}
    :empty_folder => io.make_folders("out")
    :another_rebuilders => for name in [".lock", "sets/1/horn.pdf", "work/draft/horn.pdf"] {
      write_file("out/{name}", "another's")
    }
  }
}

test "whenever its folder is moved away, it leaves alone whatever takes that folder's place" {
  set_time_limit(120s)
  successor = each(Successor.all)
  with_studio(main.main, "horn:instant", () => {
    rebuilder = start_rebuilder("--keep 1")
    interruption = interrupt_rebuild(() => {
      io.rename("out", "elsewhere")
      successor.move_in()
      everything_in("out")
    })

    left = interruption else {
      expect io.list_names("out/sets") == ["2"]
      return
    }

    expect rebuilder.wait_for_exit(3s) == 1 and everything_in("out") == left
    expect score_in("elsewhere/current") is not none
  })
}

test "a publish that's stopped by a signal doesn't push the last set out early" {
  set_time_limit(120s)
  signal = each<unix.SignalKind>(:term, :kill)
  with_studio(main.main, "horn:instant", () => {
    rebuilder = start_rebuilder("--keep 2")
    if interrupt_rebuild(() => rebuilder.signal(signal)) is none { return }
    expect rebuilder.wait_for_exit(3s) is not none
    being_printed = file_details.link_target("out/current").utf8_lossy()

    save("horn:a")
    _ = start_rebuilder("--keep 2")
    wait(2s)
    expect current_score() == "horn:a" and io.Folder.open_to_read("out").exists(being_printed)
  })
}

test "whatever is stuck in work/, the next start publishes and removes sets as usual" {
  set_time_limit(120s)
  with_studio(main.main, "horn:instant", () => {
    killed = start_rebuilder("--keep 1")
    if interrupt_rebuild(() => killed.signal(:kill)) is none { return }
    _ = killed.wait_for_exit(3s)
    wait(2s)

    // Every folder that it was working in gets a part that can't be removed.
    io.make_folders("out/work/cache")
    stuck = io.list("out/work").filter(entry => entry.stat.kind is :folder).map(entry => entry.name)
    for name in stuck {
      write_file("out/work/{name}/tuba.pdf", "left over")
      file_details.chmod("out/work/{name}", 0o555)
    }

    for name in ["a", "z"] { write_file("out/work/{name}/tuba.pdf", "left over") }
    save("oboe:instant")
    rebuilder = start_rebuilder("--keep 1")
    wait(1s)
    expect current_score() == "oboe:instant" and io.list_names("out/sets").size == 1
    expect rebuilder.stderr().count("can't") == 1 and io.list_names("out/work") == stuck
  })
}

test "whenever a file is deleted from a set that's being written, no part is left out" {
  set_time_limit(120s)
  file = each("score.txt", "horn.pdf")
  with_studio(main.main, "horn:instant", () => {
    _ = start_rebuilder("")
    interruption = interrupt_rebuild(
      () => for name in io.list_names("out/work") {
        if name.starts_with("draft") { io.remove("out/work/{name}/{file}") }
      }
    )
    if interruption is none { return }

    wait(6s)
    expect current_score() == "shared:adagio horn:instant"
    check_every_set()
  })
}

table Music | text: Str {
  quick     | "quick"
  other     | "other"
  sly       | "sly"
  broken    | "broken"
  stuck     | "stuck"
}

data Edit { is_adagio: Bool, horn: Music, oboe: Music?, pause: u8 }
type Edits = List<Edit> where it.size <= 6

fn Edit.score(self) -> Text {
  oboe = if @oboe is some(music) { " oboe:{music.text}" } else { "" }
  "shared:{if @is_adagio { "adagio" } else { "allegro" }} horn:{@horn.text}{oboe} tuba:quick"
}

test "however the composer saves, each set is of one save, in order, and the last is published" (
  edits: Edits,
) {
  set_time_limit(120s)
  first = "shared:allegro horn:quick tuba:quick"
  last = "shared:allegro horn:other oboe:quick tuba:quick"
  with_studio(main.main, first, () => {
    _ = start_rebuilder("--jobs 2")
    wait(2s)
    for change in edits {
      save(change.score())
      expect consistently(100ms * (Int(change.pause) % 25 + 1), () => engravers_running() <= 2)
    }

    save(last)
    wait(6s)
    expect current_score() == last and engravers_running() == 0

    var saved = [first] + edits.map(change => change.score()) + [last]
    for number in 1..=io.list_names("out/sets").size {
      published = score_in("out/sets/{number}") else panic("a set is missing")
      position = saved.find(published) else panic("{published} is out of order, or was never saved")
      saved.remove_range(0, position + 1)
    }
  })
}
