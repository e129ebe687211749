// These tests run the real main on a simulated machine, while somebody deletes the current set or
// points `current` elsewhere.
import file_details
import io
import system
import server/scenarios { CommandResult, HostProcess, consistently, run_command, wait, write_file }
import ./main
import ./studio {
  Journal, Studio, check_once, current_score, keep_saving, save, start_rebuilder, stop,
  with_issued_set, with_studio,
}
import ./sweeps { pause_at_each_operation }

with scenarios, Studio = Journal {}

test "a set that's deleted, or loses a part, is reported once and published again" {
  with_studio(main.main, "flute:a oboe:a", () => {
    rebuilder = start_rebuilder("")
    wait(2s)
    for name in ["current", "logs", "sets", "work"] { io.remove_tree("out/{name}") }
    wait(5s)
    expect current_score() == "flute:a oboe:a" and io.list_names("out/sets") == ["2"]

    io.remove("out/current/oboe.pdf")
    wait(20s)
    expect current_score() == "flute:a oboe:a" and Studio.take_starts() == "flute oboe"
    expect rebuilder.stderr().cut_text("published set 1\n").1 == """
      "out/current" has gone missing, so a new set will follow
      published set 2
      "out/sets/2/oboe.pdf" has gone missing, so a new set will follow
      published set 3

      """
  })
}

test "a loss is reported while a part is slow, even after a restart, and the set waits for it" {
  is_restarted = each(false, true)
  with_studio(main.main, "horn:a oboe:a", () => {
    var rebuilder = start_rebuilder("")
    wait(2s)
    save("horn:slow oboe:a")
    if is_restarted {
      stop(rebuilder)
      rebuilder = start_rebuilder("")
    }

    wait(2s)
    _ = Studio.take_starts()
    io.remove("out/current")
    expect consistently(5s, () => current_score() is none)
    expect rebuilder.stderr().count("has gone missing") == 1

    wait(5s)
    expect current_score() == "horn:slow oboe:a" and Studio.take_starts() == ""
    expect rebuilder.stderr().count("has gone missing") == 1
  })
}

test "a loss is reported even while the saves never settle" {
  with_studio(main.main, "horn:a", () => {
    rebuilder = start_rebuilder("")
    wait(2s)
    io.remove("out/current")
    keep_saving("horn:a")
    expect rebuilder.stderr().count("has gone missing") == 1 and current_score() is none
  })
}

test "a deletion that takes a moment is one loss" {
  with_studio(main.main, "horn:a", () => {
    rebuilder = start_rebuilder("")
    wait(2s + each(0..12) * 100ms)
    for name in ["current", "logs", "sets", "work"] {
      io.remove_tree("out/{name}")
      wait(50ms)
    }

    wait(5s)
    expect rebuilder.stderr().count("has gone missing") == 1 and current_score() == "horn:a"
  })
}

test "a set's number isn't used again after the sets are deleted" {
  with_studio(main.main, "horn:a", () => {
    _ = start_rebuilder("")
    wait(2s)
    io.remove_tree("out/sets")
    save("horn:b")
    wait(5s)
    expect current_score() == "horn:b" and not io.exists("out/sets/1")
  })
}

// What somebody deletes from the output folder.
type Loss =
  | everything
  | link
  | sets
  | newest_set
  | its_score
  | its_part
  | older_sets
  | logs_and_work

fn Loss.paths(self, newest: Int) -> List<Text> {
  match self {
    :everything => ["current", "logs", "sets", "work"]
    :link => ["current"]
    :sets => ["sets"]
    :newest_set => ["sets/{newest}"]
    :its_score => ["sets/{newest}/score.txt"]
    :its_part => ["sets/{newest}/oboe.pdf"]
    :older_sets => List.filled_by(newest, number => "sets/{number}")
    :logs_and_work => ["logs", "work"]
  }
}

// What the composer saves just after that.
type Sequel = no_save | same_text | mistake | instant_change | slower_change

data Mishap { loss: Loss, pause: u8, sequel: Sequel }
type Mishaps = List<Mishap> where it.size <= 4

fn current_number() -> Int {
  target = file_details.link_target("out/current").utf8_lossy()
  target.trim_prefix("sets/").to_int() else panic("it leads to {target}")
}

test "whatever is deleted, a loss is reported once, and the last good save is current again" (
  mishaps: Mishaps,
) {
  set_time_limit(120s)
  var last_good = "horn:a oboe:a"
  with_studio(main.main, copy last_good, () => {
    rebuilder = start_rebuilder("--keep 2")
    wait(2s)
    expect Studio.take_starts() == "horn oboe"

    var losses = 0
    for draft, mishap in mishaps {
      before = current_number()
      out = io.Folder.open_to_edit("out")
      for path in mishap.loss.paths(before) { out.remove_tree(path) }
      is_lost = mishap.loss is not (:older_sets | :logs_and_work)
      if is_lost { losses += 1 }

      wait(10ms * Int(mishap.pause))
      is_changed = mishap.sequel is :instant_change | :slower_change
      if mishap.sequel is :instant_change { last_good = "new-{draft}:instant oboe:a" }
      if mishap.sequel is :slower_change { last_good = "new-{draft}:a oboe:a" }
      if is_changed or mishap.sequel is :same_text { save(last_good) }
      if mishap.sequel is :mistake { write_file("score.txt", "[part ho") }

      wait(5s - 10ms * Int(mishap.pause))
      expect rebuilder.stderr().count("has gone missing") == losses
      expect current_score() == last_good
      expect if is_lost or is_changed {
        current_number() > before
      } else {
        current_number() == before
      }

      expect Studio.take_starts() == if is_changed { "new-{draft}" } else { "" }
    }
  })
}

fn point_current_at(target: Str) {
  file_details.make_symlink(system.any_path(target), "out/by-hand")
  io.rename("out/by-hand", "out/current")
}

test "a link that leads nowhere, or to another folder's set, is reported and replaced" {
  with_issued_set(main.main, () => {
    for name in ["score.txt", "flute.pdf", "oboe.pdf"] {
      write_file("other/sets/1/{name}", io.read("out/sets/1/{name}"))
    }

    rebuilder = start_rebuilder("")
    wait(2s)
    point_current_at(each("out/sets/1", "../other/sets/1"))
    expect run_command("reprint out").exit_code == 1

    wait(5s)
    expect rebuilder.stderr().count("has gone missing") == 1
    expect run_command("reprint out")
      == CommandResult { exit_code: 0, stdout: "set 3\nnothing to reprint\n" }
  })
}

// Sets 1 and 2 are there, with a copy of set 1 in another folder, and some links on the way to
// both.
fn with_sets_to_link_to(scene: fn()) {
  with_studio(main.main, "horn:instant", () => {
    check_once("set 1, engraved 1 of 1")
    check_once("set 2, engraved 0 of 1")
    for name in ["score.txt", "horn.pdf"] {
      write_file("other/sets/1/{name}", io.read("out/sets/1/{name}"))
    }

    file_details.make_symlink("out", "alias")
    file_details.make_symlink("sets/1", "out/2")
    file_details.make_symlink("../../other/sets/1", "out/sets/elsewhere")
    scene()
  })
}

fn any_link_target() -> Text {
  start: Text = each("", "./", "out/", "../out/", "/here/out/", "/here/alias/", "../other/")
  end: Text = each(
    "sets/1",
    "sets/1/",
    "sets//1",
    "sets/2/../1",
    "sets/9/../1",
    "sets/01",
    "sets/9",
    "sets",
    "sets/1/horn.pdf",
    "sets/elsewhere",
    "1",
    "2",
    "current",
  )
  start + end
}

// Asks the system, and never reads the link's text.
fn leads_to_set_1() -> Bool {
  io.is_same_file("out/current", "out/sets/1") catch _ { false }
}

test "however `current` is spelled, the commands go by where it really leads" {
  set_time_limit(120s)
  target = any_link_target()
  with_sets_to_link_to(() => {
    point_current_at(target)
    is_good = leads_to_set_1()
    reprint = run_command("reprint out")
    expect (reprint.exit_code, reprint.stdout)
      == if is_good { (0, "set 1\nnew horn\n") } else { (1, "") }
    expect run_command("reprint out 1").exit_code == 0

    process = start_rebuilder("--once")
    expect process.wait_for_exit(5s) == 0
    expect process.stdout() == "published set 3, engraved {if is_good { 0 } else { 1 }} of 1\n"
  })
}

test "however `current` is spelled, a rebuilder reports and replaces it just if it leads to no set" {
  set_time_limit(120s)
  target = any_link_target()
  is_running = each(false, true)
  with_sets_to_link_to(() => {
    var rebuilder: HostProcess? = none
    if is_running {
      rebuilder = start_rebuilder("")
      wait(1s)
    }

    point_current_at(target)
    losses = if leads_to_set_1() { 0 } else { 1 }
    watching = rebuilder.take() else start_rebuilder("")
    wait(5s)
    expect watching.stderr().count("has gone missing") == losses
    expect io.list_names("out/sets").has("4") == (is_running and losses == 1)
    expect current_score() == "horn:instant"
  })
}

test "wherever a reprint stalls, a publish that replaces a link made by hand doesn't make it fail" {
  set_time_limit(120s)
  with_sets_to_link_to(() => {
    point_current_at("/here/out/sets/1")
    (reprint, _) = pause_at_each_operation(
      :command,
      () => run_command("reprint out"),
      () => {
        expect start_rebuilder("--once --keep 1").wait_for_exit(3s) == 0
      },
    )
    expect reprint.stdout is "set 1\nnew horn\n" | "set 3\nnew horn\n"
  })
}
