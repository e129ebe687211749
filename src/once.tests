// These tests run the real main with --once, on a simulated machine.
import file_details
import io
import unix
import server/scenarios { CommandResult, HostProcess, run_command, start_command, wait, write_file }
import ./main
import ./studio {
  Journal, Studio, check_failed, check_once, check_prints, check_published, current_score,
  engravers_running, save, start_rebuilder, stop, with_studio,
}
import ./sweeps { pause_at_each_operation }

with scenarios, Studio = Journal {}

const once = "score.txt --engraver ./engrave --out out --once"

test "with no current set, it engraves every part, publishes one set and exits" {
  with_studio(main.main, "horn:a oboe:a", () => {
    expect run_command("{once} --jobs 1") == CommandResult {
      exit_code: 0,
      stdout: "published set 1, engraved 2 of 2\n",
      stderr: "read a score with 2 parts\nhorn: engraved\noboe: engraved\npublished set 1\n",
    }

    expect current_score() == "horn:a oboe:a" and io.list_names("out/sets") == ["1"]
  })
}

test "it follows saves, and counts the set's parts and not the runs" {
  with_studio(main.main, "horn:a oboe:stuck tuba:a", () => {
    process = start_rebuilder("--once")
    wait(2s)
    save("horn:b oboe:flaky")
    check_published(process, "set 1, engraved 2 of 2", 15s)
    expect current_score() == "horn:b oboe:flaky"
    expect Studio.take_starts() == "horn horn oboe oboe oboe tuba"
  })
}

test "a mistake ends it, even if the save before that has all its parts" {
  with_studio(main.main, "horn:a", () => {
    process = start_rebuilder("--once")
    wait(each(0..12) * 100ms)
    write_file("score.txt", "[part horn]\n")
    check_failed(process, "the score has a mistake: it doesn't finish with [end]")
    expect current_score() is none
  })
}

test "a heading in a line of music ends it" {
  with_studio(main.main, "", () => {
    write_file("score.txt", "[part flute]\nc d e[part oboe]\nf g a\n[end]\n")
    check_failed(start_rebuilder("--once"), "the score has a mistake: line 2 has a heading in it")
  })
}

test "it doesn't wait for a score or an engraver that has gone" {
  (file, role) = each(("score.txt", "score"), ("engrave", "engraver"))
  with_studio(main.main, "horn:slow", () => {
    process = start_rebuilder("--once")
    wait(each(100ms, 1s))
    io.remove("./{file}")
    check_failed(process, "the {role} is unreadable: ")
    expect current_score() is none and not process.stderr().contains("waiting")
  })
}

test "a part that's given up ends it, without waiting for the others" {
  with_studio(main.main, "horn:a oboe:a", () => {
    check_once("set 1, engraved 2 of 2")
    save("horn:broken oboe:stuck")
    process = start_rebuilder("--once --attempts 2")
    check_failed(process, "parts were given up: horn")
    expect process.stderr().contains("horn: the engraver exited with code 3; giving up\n")
    expect current_score() == "horn:a oboe:a" and Studio.take_starts() == "horn horn horn oboe oboe"
  })
}

test "a stuck engraver can't keep it from ending" {
  with_studio(main.main, "horn:stuck", () => {
    check_failed(start_rebuilder("--once --attempts 1 --timeout 1s"), "parts were given up: horn")
  })
}

test "it doesn't try to publish again" {
  with_studio(main.main, "horn:a", () => {
    check_once("set 1, engraved 1 of 1")
    save("horn:b")
    file_details.chmod("out/sets", 0o555)
    process = start_rebuilder("--once")
    check_failed(process, "the set can't be published: ")
    expect current_score() == "horn:a" and not process.stderr().contains("trying again")
  })
}

test "a signal stops its engravers, and then ends it" {
  signal = each<unix.SignalKind>(:term, :int, :hup, :quit)
  with_studio(main.main, "horn:stuck", () => {
    process = start_rebuilder("--once")
    wait(1s)
    process.signal(signal)
    expect process.wait_for_exit(3s) == Int(signal.exit_code()) and engravers_running() == 0
    expect process.stdout() == "" and process.stderr() == "read a score with 1 part\n"
  })
}

test "it's refused as watching is, even beside another --once" {
  with_studio(main.main, "horn:a", () => {
    expect run_command("score.txt --out out --once").exit_code == 2
    expect run_command("reprint out --once").exit_code == 2
    expect run_command("typo.txt --engraver ./engrave --out out --once").exit_code == 1
    expect not io.exists("out")

    _ = start_rebuilder(each("", "--once"))
    wait(100ms)
    expect run_command(once) == CommandResult {
      exit_code: 1,
      stderr: "rebuild-parts: can't use out: another rebuilder is using it\n",
    }
  })
}

test "an engraver that's named without a path is a wrong command line" {
  with_studio(main.main, "flute:a", () => {
    refused = run_command("score.txt --engraver cp --out parts --once")
    expect refused.exit_code == 2 and refused.stdout == ""
    expect refused.stderr.contains("--engraver needs a path")
  })
}

const monday =
  "[shared]\ntempo Allegro\n[shared violin viola]\ncon sordino\n[part violin]\ng a b c\n"
    + "[part viola]\nc d e f\n[part horn]\nf f g g\n[part flute]\na b\n[part tuba]\nc c\n[end]\n"

const tuesday = "[shared]\ntempo Allegro\n[shared violin viola]\nsenza sordino\n[part violin]\n"
  + "g a b c\n[part viola]\nc d e f\n[part horn]\n# check the range\nf f g g\n[part flute]\na b\n"
  + "[part harp]\ne g b\n[end]\n"

test "over several drafts, only changed parts are engraved, and a mistake publishes nothing" {
  with_studio(main.main, "flute:broken", () => {
    write_file("monday.txt", monday)
    write_file("tuesday.txt", tuesday)
    write_file("mistake.txt", tuesday.replace("violin viola]", "violin oboe]"))
    write_file("tidied.txt", "# tidied\r\n" + tuesday.replace("\n", " \r\n"))
    write_file(
      "faster.txt",
      tuesday.replace("Allegro", "Presto").replace("[part flute]\na b\n", ""),
    )
    options = "--engraver ./engrave --out parts --once"

    check_published(start_command("monday.txt {options}"), "set 1, engraved 5 of 5")
    check_prints("issue parts 1", "issued 5 parts from set 1\n")
    check_published(start_command("tuesday.txt {options}"), "set 2, engraved 3 of 5")
    check_failed(
      start_command("mistake.txt {options}"),
      "the score has a mistake: line 3: there's no part called oboe",
    )
    check_published(start_command("tidied.txt {options} --keep 1"), "set 3, engraved 0 of 5")
    expect run_command("reprint parts") == CommandResult {
      exit_code: 0,
      stdout: "set 3\nnew harp\nwithdraw tuba, issued from set 1\n"
        + "changed viola, issued from set 1\nchanged violin, issued from set 1\n",
      stderr: "rebuild-parts: set 3 may be behind the score: no rebuilder is running\n",
    }

    check_published(start_command("faster.txt {options} --jobs 1"), "set 4, engraved 4 of 4")
    expect io.list_names("parts/sets") == ["1", "3", "4"]
    check_failed(start_rebuilder("--once --attempts 2"), "parts were given up: flute")
  })
}

// Set 1 is current, and has a horn and an oboe.
fn with_first_set(scene: fn()) {
  with_studio(main.main, "horn:a oboe:a", () => {
    check_once("set 1, engraved 2 of 2")
    _ = Studio.take_starts()
    scene()
  })
}

test "it takes pages from a watching rebuilder's set, but that takes none from it" {
  with_first_set(() => {
    rebuilder = start_rebuilder("")
    wait(2s)
    stop(rebuilder)
    expect Studio.take_starts() == "horn oboe" and rebuilder.stdout() == ""

    save("horn:a oboe:b tuba:a")
    check_once("set 3, engraved 2 of 3")
    expect current_score() == "horn:a oboe:b tuba:a" and Studio.take_starts() == "oboe tuba"

    check_once("set 4, engraved 0 of 3")
    expect current_score() == "horn:a oboe:b tuba:a" and Studio.take_starts() == ""
  })
}

test "a save can undo an edit, or change a part that had been taken from the set" {
  with_first_set(() => {
    save("horn:{each("b", "sly")} oboe:a tuba:slow")
    process = start_rebuilder("--once")
    wait(2s)
    save("horn:a oboe:b")
    check_published(process, "set 2, engraved 1 of 2")
    expect current_score() == "horn:a oboe:b" and Studio.take_starts() == "horn oboe tuba"
  })
}

test "pages aren't taken from another engraver, or another version of it" {
  with_first_set(() => {
    write_file("engrave", "version 2")
    check_once("set 2, engraved 2 of 2")

    write_file("other", "version 2")
    other = "score.txt --engraver ./other --out out --once"
    check_published(start_command(other), "set 3, engraved 2 of 2")
    check_once("set 4, engraved 2 of 2")
  })
}

test "an engraver that changes meanwhile does the parts that had been taken too" {
  with_first_set(() => {
    save("horn:a oboe:b")
    process = start_rebuilder("--once")
    wait(500ms)
    write_file("engrave", "version 2")
    check_published(process, "set 2, engraved 2 of 2")
    expect Studio.take_starts() == "horn oboe oboe"
  })
}

test "whatever the current set has lost is engraved, and so is a set with no origin" {
  (file, engraved) = each(
    ("sets/1/oboe.pdf", "oboe"),
    ("sets/1/score.txt", "horn oboe"),
    (".origins/1", "horn oboe"),
    ("current", "horn oboe"),
  )
  with_first_set(() => {
    out = io.Folder.open_to_edit("out")
    out.remove(file)
    if each(false, true) { out.save(file, "") }
    check_once("set 2, engraved {engraved.words().count()} of 2")
    expect current_score() == "horn:a oboe:a" and Studio.take_starts() == engraved
  })
}

test "an edit to the set's own copy of the score doesn't pass for engraved" {
  with_first_set(() => {
    save("horn:b oboe:a")
    io.copy_file("score.txt", "out/sets/1/score.txt")
    check_once("set 2, engraved 2 of 2")
    expect current_score() == "horn:b oboe:a"
  })
}

test "it goes by the set that's current, even if that's an older one" {
  with_first_set(() => {
    save("horn:b oboe:b")
    check_once("set 2, engraved 2 of 2")
    io.remove("out/current")
    file_details.make_symlink("sets/1", "out/current")
    save("horn:a oboe:c")
    check_published(start_rebuilder("--once --keep 1"), "set 3, engraved 1 of 2")
    expect current_score() == "horn:a oboe:c" and io.list_names("out/sets") == ["3"]
  })
}

// Runs it on a score with a new tuba, and pauses it before each of its file operations in turn.
// Returns none if it ended first.
fn interrupt_run(action: concurrent fn(HostProcess)) -> HostProcess? {
  save("horn:a oboe:a tuba:instant")
  process = start_rebuilder("--once --keep 1")
  (_, interruption) =
    pause_at_each_operation(:run_with_once, () => process.wait_for_exit(5s), () => action(process))
  expect process.wait_for_exit(5s) is not none and not io.exists("out/sets/3")
  if interruption is none { none } else { process }
}

test "whenever a save comes, it's in the one set or is reported as too late" {
  set_time_limit(120s)
  with_first_set(() => {
    process = interrupt_run(running => {
      // Once it has published and tidied up, a save is as good as after its exit.
      if not running.stderr().contains("published") or io.exists("out/work") {
        save("horn:b oboe:a")
      }
    }) else return

    expect process.exit_code() == 0
    is_behind = io.read("score.txt") != io.read("out/current/score.txt")
    expect process.stderr().contains("changed too late for set 2") == is_behind
    expect current_score() is not none
  })
}

test "whenever the old set is deleted, the new one is whole" {
  set_time_limit(120s)
  with_first_set(() => {
    _ = run_command("issue out 1")  // This keeps its number from being used again.
    process = interrupt_run(_ => io.remove_tree("out/sets/1")) else return
    expect process.stdout()
      == "published set 2, engraved {Studio.take_starts().words().count()} of 3\n"
    expect process.exit_code() == 0 and current_score() == "horn:a oboe:a tuba:instant"
  })
}

test "whenever a signal comes, it reports success only for a set that's current" {
  set_time_limit(120s)
  with_first_set(() => {
    process = interrupt_run(running => running.signal(:term)) else return
    expect process.exit_code() == 143
    expect current_score() == "horn:a oboe:a tuba:instant"
      or (current_score() == "horn:a oboe:a" and process.stdout() == "")
  })
}

test "a set that loses a part while the last engraver is stopped isn't reported as whole" {
  with_first_set(() => {
    save("horn:stuck oboe:a")
    process = start_rebuilder("--once")
    wait(1s)
    save("horn:a oboe:a")
    wait(1s)
    io.remove("out/sets/2/oboe.pdf")
    check_failed(process, "out/sets/2/oboe.pdf has gone missing")
    expect io.list_names("out/sets") == ["1", "2"]
  })
}

test "whatever fails, it ends with one new set at most, and a set that it reports is current" {
  set_time_limit(120s)
  with_first_set(() => {
    save("horn:b oboe:a")
    process = start_rebuilder("--once")
    simulate(() => wait(2s))
    expect process.wait_for_exit(10m) is not none and not io.exists("out/sets/3")
    if process.exit_code() == 0 {
      expect process.stdout().starts_with("published set 2, ")
      expect current_score() == "horn:b oboe:a"
    } else {
      expect current_score() is some("horn:a oboe:a" | "horn:b oboe:a")
      if process.exit_code() == 1 { expect process.stdout() == "" and process.stderr() != "" }
    }

    // Whichever set is current, the next run can take its pages.
    save("horn:c oboe:a")
    expect run_command(once).stdout.ends_with("engraved 1 of 2\n")
    expect current_score() == "horn:c oboe:a"
  })
}

data Draft { is_adagio: Bool, horn: Bool, oboe: Bool?, has_new_engraver: Bool }
type Drafts = List<Draft> where it.size <= 5

test "however the drafts differ, it engraves just what the one before didn't have" (
  drafts: Drafts,
) {
  set_time_limit(120s)
  with_studio(main.main, "horn:a", () => {
    var earlier = List<Text>()
    for index, draft in drafts {
      if draft.has_new_engraver {
        write_file("engrave", "version {index}")
        earlier = []
      }

      tempo = "shared:{draft.is_adagio}"
      var parts: List<Text> = ["horn:{draft.horn}"]
      if draft.oboe is some(music) { parts.push("oboe:{music}") }
      changed = parts.filter(part => not (earlier.has(tempo) and earlier.has(part)))
      earlier = [tempo] + parts

      save(earlier.join(" "))
      check_once("set {index + 1}, engraved {changed.size} of {parts.size}")
      expect current_score() == earlier.join(" ")
      expect Studio.take_starts() == changed.map(part => part.cut(':').0).join(" ")
    }
  })
}

test "pages aren't taken from the same engraver's file under another name" {
  with_studio(main.main, "flute:a oboe:a", () => {
    file_details.make_symlink("engrave", "engrave-a4")
    file_details.make_symlink("engrave", "engrave-letter")
    options = "--out out --once --engraver"
    check_published(start_command("score.txt {options} ./engrave-a4"), "set 1, engraved 2 of 2")
    save("flute:b oboe:a")
    check_published(start_command("score.txt {options} ./engrave-letter"), "set 2, engraved 2 of 2")
  })
}

// These all lead to one file, but a program can tell them apart. The last two aren't UTF-8.
const engraver_names: List<Text> = [
  "bin/engrave",
  "./bin/engrave",
  "bin//engrave",
  "/here/bin/engrave",
  "bin/../bin/engrave",
  "tools/engrave",
  "bin/linked",
  "bin/Engrave",
  "bin/\u{10FEFE}",
  "bin/\u{10FEFF}",
]

test "however a set was made, its pages are taken just for the same name and the same file" {
  set_time_limit(120s)
  first = each(engraver_names)
  second = each(engraver_names)
  (was_watching, is_rewritten) = each((false, false), (true, false), (false, true))
  with_studio(main.main, "horn:instant", () => {
    write_file("bin/engrave", "version 1")
    file_details.make_symlink("bin", "tools")
    bin = io.Folder.open_to_edit("bin")
    file_details.make_hard_link_in(bin, "engrave", "linked")
    for name in ["Engrave", "\u{10FEFE}", "\u{10FEFF}"] {
      file_details.make_symlink_below(bin, name, "engrave")
    }

    maker = start_command(
      "score.txt --engraver {first} --out out{if was_watching { "" } else { " --once" }}"
    )
    wait(1s)
    if was_watching { stop(maker) } else { check_published(maker, "set 1, engraved 1 of 1", 1s) }

    if is_rewritten { write_file("bin/engrave", "version 2") }
    engraved = if first == second and not is_rewritten { 0 } else { 1 }
    check_published(
      start_command("score.txt --engraver {second} --out out --once"),
      "set 2, engraved {engraved} of 1",
    )
  })
}

test "pages aren't taken from a set whose origin has the engraver's stamp and not its name" {
  with_first_set(() => {
    recorded = io.read_text("out/.origins/1")
    expect recorded.count(" ./engrave") == 2
    write_file("out/.origins/1", recorded.replace(" ./engrave", ""))
    check_prints("issue out 1", "issued 2 parts from set 1\n")
    check_once("set 2, engraved 2 of 2")
    check_once("set 3, engraved 0 of 2")
  })
}

test "moving a shared section changes one part, and a damaged record or origin is reported" {
  with_studio(main.main, "", () => {
    write_file(
      "issue",
      "\u{feff}[part flute]\r [c e g]\r[shared]\rtempo Lento\r[part oboe]\rf g a\r[end]\r",
    )
    write_file(
      "moved.txt",
      "[shared]\ntempo Lento\n[part flute]\n [c e g]\n[part oboe]\nf g a\n[end]\n",
    )
    options = "--engraver ./engrave --out parts --once"
    check_published(start_command("./issue {options}"), "set 1, engraved 2 of 2")
    check_published(start_command("moved.txt {options}"), "set 2, engraved 1 of 2")

    write_file("parts/.stands", `{"parts":{`)
    process = start_command("moved.txt {options} --keep 1")
    check_published(process, "set 3, engraved 0 of 2")
    expect process.stderr().contains("the record of the stands is unreadable")

    check_prints("issue parts 1", "issued 2 parts from set 1\n")
    expect run_command("reprint parts") == CommandResult {
      exit_code: 0,
      stdout: "set 3\nchanged flute, issued from set 1\n",
      stderr: "rebuild-parts: set 3 may be behind the score: no rebuilder is running\n",
    }

    write_file("parts/.origins/3", `{"score":`)
    check_failed(
      start_command("reprint parts 3"),
      "can't use parts: can't check the score.txt of set 3",
    )
  })
}

test "an engraver that changes its own file at each run can't keep it from ending" {
  with_studio(main.main, "flute:restless oboe:slow", () => {
    check_failed(start_rebuilder("--once"), "the engraver keeps changing")
    expect current_score() is none and Studio.take_starts() == "flute flute flute oboe oboe oboe"
  })
}

type EngraverChange = rewritten | replaced | touched | moved_away_and_back

fn EngraverChange.make(self) {
  match self {
    :rewritten => io.open_to_write("engrave").add(".")
    :replaced => io.save("engrave", "another version")
    :touched => file_details.chmod("engrave", 0o755)
    :moved_away_and_back => {
      io.rename("engrave", "away")
      wait(120ms)
      io.rename("away", "engrave")

      // Unless a poll can see it here, two of these look just like one long absence.
      wait(70ms)
    }
  }
}

// Changes that come in quick succession, and then half a second in which the engraver is still.
data Burst { changes: EngraverChanges, is_score_saved_throughout: Bool }
type EngraverChanges = List<EngraverChange> where it.size <= 6
type Bursts = List<Burst> where it.size <= 5

fn Burst.pause(self) {
  if @is_score_saved_throughout { save("horn:slow") }
  wait(50ms)
}

test "however the engraver changes, --once ends at the third burst, and watching goes on" (
  bursts: Bursts,
  is_once: Bool,
) {
  set_time_limit(120s)
  with_studio(main.main, "horn:slow", () => {
    process = start_rebuilder(if is_once { "--once" } else { "" })
    wait(500ms)
    var count = 0
    for burst in bursts {
      expect process.exit_code() is none
      for change in burst.changes {
        change.make()
        burst.pause()
      }

      for _ in 0..10 { burst.pause() }
      if not burst.changes.is_empty() { count += 1 }
      if is_once and count == 3 {
        check_failed(process, "the engraver keeps changing")
        expect current_score() is none
        return
      }
    }

    if is_once { check_published(process, "set 1, engraved 1 of 1", 15s) } else { wait(11s) }
    expect current_score() == "horn:slow"
  })
}
