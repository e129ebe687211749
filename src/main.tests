// These tests run the real main on a simulated machine, with the engraver in studio.tests.
import file_details
import server/scenarios {
  CommandResult, consistently, main_host, run_command, start_command, wait, write_file,
}
import ./studio {
  Journal, Studio, current_score, engravers_running, everything_in, keep_saving, save,
  start_rebuilder, stop, with_studio,
}

with scenarios, Studio = Journal {}

test "only the parts that a save affects are engraved again" {
  with_studio(main, "horn:a oboe:a tuba:a", () => {
    _ = start_rebuilder("")
    wait(3s)
    expect current_score() == "horn:a oboe:a tuba:a" and Studio.take_starts() == "horn oboe tuba"

    save("horn:a oboe:b tuba:a")
    wait(3s)
    expect current_score() == "horn:a oboe:b tuba:a" and Studio.take_starts() == "oboe"

    save("shared:adagio horn:a oboe:b tuba:a")
    wait(3s)
    expect current_score() == "shared:adagio horn:a oboe:b tuba:a"
    expect Studio.take_starts() == "horn oboe tuba"
  })
}

test "a wrong command line or a folder that can't be used ends the program at once" {
  with_studio(main, "horn:a", () => {
    expect run_command("score.txt --engraver engrave --out out").exit_code == 2
    expect run_command("score.txt --engraver ./engrave --out out --jobs 0").exit_code == 2
    expect run_command("typo.txt --engraver ./engrave --out out") == CommandResult {
      exit_code: 1,
      stderr: "rebuild-parts: \"typo.txt\": no such file or folder\n",
    }

    _ = start_rebuilder("")
    wait(100ms)
    expect run_command("score.txt --engraver ./engrave --out out") == CommandResult {
      exit_code: 1,
      stderr: "rebuild-parts: can't use out: another rebuilder is using it\n",
    }

    wait(2s)
    expect current_score() == "horn:a"
  })
}

test "an engraver in another folder is run" {
  with_studio(main, "horn:a", () => {
    write_file("bin/engrave", "version 1")
    _ = start_command("score.txt --engraver bin/engrave --out out")
    wait(2s)
    expect current_score() == "horn:a"
  })
}

test "a score with a command's name is watched if it has ./ before it" {
  name = each("issue", "reprint")
  with_studio(main, "horn:a", () => {
    io.rename("score.txt", "./{name}")
    _ = start_command("./{name} --engraver ./engrave --out out")
    wait(2s)
    expect current_score() == "horn:a"
  })
}

// Each of these leads to the working folder, which is /here on the simulated machine.
const ways_here: List<Text> = [
  "./", "././", ".//", "bin/../", "../here/", "./../here/", "/here/", "/here/./", "link/",
]

test "the score, the engraver and the output folder work however their paths are spelled" {
  here = each(ways_here)
  with_studio(main, "horn:a", () => {
    io.make_folders("bin")
    file_details.make_symlink(".", "link")
    _ = start_command("{here}score.txt --engraver {here}engrave --out {here}out")
    wait(2s)
    expect current_score() == "horn:a"

    write_file("engrave", "version 2")
    wait(2s)
    expect Studio.take_starts() == "horn horn" and io.list_names("out/sets") == ["1", "2"]
  })
}

test "engravers run side by side, up to the limit, and the set waits for the last" {
  with_studio(main, "a:x b:x c:x d:x e:slow", () => {
    _ = start_rebuilder("--jobs 3")
    wait(800ms)
    expect engravers_running() == 3
    expect consistently(10s, () => engravers_running() <= 3 and current_score() is none)
    wait(2s)
    expect current_score() == "a:x b:x c:x d:x e:slow"
  })
}

test "a save cancels the runs that it makes obsolete, and no others" {
  with_studio(main, "horn:slow oboe:slow tuba:slow", () => {
    _ = start_rebuilder("")
    wait(2s)
    expect Studio.take_starts() == "horn oboe tuba"

    save("horn:b oboe:slow")
    wait(2s)
    expect Studio.take_starts() == "horn" and engravers_running() == 1
    wait(7s)
    expect current_score() == "horn:b oboe:slow" and io.list_names("out/sets") == ["1"]
  })
}

test "a canceled run that reports success isn't used, even after an undo" {
  with_studio(main, "horn:sly", () => {
    rebuilder = start_rebuilder("")
    wait(2s)
    save("horn:slow")
    wait(500ms)
    save("horn:sly")
    expect consistently(9s, () => current_score() is none)
    wait(2s)
    expect current_score() == "horn:sly" and Studio.take_starts() == "horn horn horn"
    expect rebuilder.stderr().count("horn: canceled by a newer save") == 2
  })
}

test "an engraver that ignores its cancel is killed, and counts as running until then" {
  with_studio(main, "horn:stuck", () => {
    _ = start_rebuilder("--jobs 1")
    wait(1s)
    save("horn:b")
    expect consistently(5s, () => engravers_running() <= 1)
    expect current_score() == "horn:b" and engravers_running() == 0
  })
}

test "of many rapid saves, only the last is engraved" {
  with_studio(main, "horn:0", () => {
    _ = start_rebuilder("")
    for draft in 1..=30 {
      wait(50ms)
      save("horn:{draft}")
    }

    wait(2s)
    expect current_score() == "horn:30" and Studio.take_starts() == "horn"
  })
}

test "a part that's waiting for its turn isn't started while a save is settling" {
  with_studio(main, "horn:a oboe:a", () => {
    _ = start_rebuilder("--jobs 1")
    wait(500ms)
    expect Studio.take_starts() == "horn"

    keep_saving("horn:a oboe:b")
    expect engravers_running() == 0 and Studio.take_starts() == ""
    wait(3s)
    expect current_score() == "horn:a oboe:b tuba:60" and Studio.take_starts() == "oboe tuba"
  })
}

test "a set that becomes complete isn't published while a save is settling" {
  with_studio(main, "horn:a", () => {
    rebuilder = start_rebuilder("")
    wait(500ms)
    keep_saving("horn:a")
    expect rebuilder.stderr().contains("horn: engraved") and current_score() is none
    wait(2s)
    expect current_score() == "horn:a tuba:60" and io.list_names("out/sets") == ["1"]
  })
}

test "a half-written save is ignored, and the one before it is still published" {
  with_studio(main, "horn:slow", () => {
    rebuilder = start_rebuilder("")
    wait(1s)
    write_file("score.txt", "[part horn]\nb\n[part ob")
    wait(11s)
    expect current_score() == "horn:slow" and Studio.take_starts() == "horn"
    expect rebuilder.stderr().count("ignored a save: line 3") == 1
  })
}

test "a save with a heading in its music is ignored, but not one with other brackets" {
  (line, is_mistake) = each(
    (" [part oboe]", true),
    ("f g[part oboe]", true),
    ("\t[shared]", true),
    ("a [shared flute] b", true),
    (" [c e g]", false),
    (" [partial 4]", false),
    ("# [part oboe]", false),
  )
  with_studio(main, "flute:a", () => {
    rebuilder = start_rebuilder("")
    wait(2s)
    text = "[part flute]\nc d e\n{line}\n[end]\n"
    write_file("score.txt", text)
    wait(2s)
    if is_mistake {
      expect current_score() == "flute:a" and rebuilder.stderr().contains("ignored a save: line 3 ")
    } else {
      expect io.read_text("out/current/score.txt") == text
    }
  })
}

test "removing a part needs no engraver, and saving the same score publishes nothing" {
  with_studio(main, "horn:a oboe:a", () => {
    _ = start_rebuilder("")
    wait(2s)
    for _ in 0..2 {
      save("oboe:a")
      wait(1s)
    }

    expect current_score() == "oboe:a" and io.list_names("out/sets") == ["1", "2"]
    expect Studio.take_starts() == "horn oboe"
  })
}

test "a new version of the engraver does every part again" {
  with_studio(main, "horn:a oboe:a", () => {
    _ = start_rebuilder("")
    wait(2s)
    write_file("engrave", "version 2")
    wait(2s)
    expect Studio.take_starts() == "horn horn oboe oboe" and io.list_names("out/sets") == ["1", "2"]
  })
}

test "a signal stops every engraver, and leaves the last good set" {
  with_studio(main, "horn:a oboe:a", () => {
    rebuilder = start_rebuilder("")
    wait(2s)
    save("horn:{each("sly", "stuck")} oboe:a")
    wait(1s)
    expect engravers_running() == 1

    rebuilder.signal(each(:term, :int, :hup, :quit))
    expect rebuilder.wait_for_exit(3s) is not none and engravers_running() == 0
    expect current_score() == "horn:a oboe:a" and not io.exists("out/work")
  })
}

test "a run that fails is tried again" {
  with_studio(main, "horn:flaky", () => {
    rebuilder = start_rebuilder("")
    wait(5s)
    expect current_score() == "horn:flaky"
    expect rebuilder.stderr() == """
      read a score with 1 part
      horn: the engraver exited with code 3; trying again in 1s
      horn: the engraver exited with code 3; trying again in 2s
      horn: engraved
      published set 1

      """
  })
}

table Fault | reason: Str {
  broken    | "the engraver exited with code 3"
  stuck     | "the engraver took too long"
  sly       | "the engraver took too long"
  blank     | "the engraver's output is empty"
  absent    | "the engraver's output can't be read: no such file or folder"
  piped     | "the engraver's output can't be read: it's a pipe, a socket or a device that can't be used here"
  linked    | "the engraver's output can't be read: it's a symbolic link, which isn't followed"
}

test "a part that keeps failing leaves the last good set, until a save mends it" {
  fault = each(Fault.all)
  with_studio(main, "horn:a oboe:a", () => {
    rebuilder = start_rebuilder("--timeout 2s --attempts 2")
    wait(2s)
    _ = Studio.take_starts()
    save("horn:{fault.name} oboe:b")
    wait(15s)
    expect current_score() == "horn:a oboe:a"
    expect Studio.take_starts() == "horn horn oboe" and engravers_running() == 0
    expect rebuilder.stderr().ends_with("horn: {fault.reason}; giving up until the next save\n")

    save("horn:b oboe:b")
    wait(2s)
    expect current_score() == "horn:b oboe:b" and Studio.take_starts() == "horn"
    expect io.list_names("out/work").is_empty()
  })
}

test "saving the same text again gives a failed part its attempts back" {
  with_studio(main, "horn:flaky oboe:a", () => {
    rebuilder = start_rebuilder("--attempts 2 --jobs 1")
    wait(10s)
    expect current_score() is none and Studio.take_starts() == "horn horn oboe"
    expect rebuilder.stderr().contains("giving up until the next save")

    save("horn:flaky oboe:a")
    wait(2s)
    expect current_score() == "horn:flaky oboe:a" and Studio.take_starts() == "horn"
  })
}

test "a shared section keeps its place in each part" {
  with_studio(main, "shared:1 horn:a shared:2 oboe:a shared:1", () => {
    _ = start_rebuilder("")
    wait(2s)
    expect current_score() == "shared:1 horn:a shared:2 oboe:a shared:1"

    // Only the oboe's sections change their order.
    _ = Studio.take_starts()
    save("shared:1 horn:a oboe:a shared:2 shared:1")
    wait(2s)
    expect current_score() == "shared:1 horn:a oboe:a shared:2 shared:1"
    expect Studio.take_starts() == "oboe"
  })
}

test "it warns and starts again after an engraver has left a read-only folder" {
  with_studio(main, "horn:untidy", () => {
    first = start_rebuilder("")
    wait(2s)
    stop(first)
    expect first.stderr().ends_with("can't remove \"out/work\": access is denied\n")

    save("horn:a")
    second = start_rebuilder("")
    wait(2s)
    expect current_score() == "horn:a" and second.stderr() == """
      can't remove "out/work": access is denied
      read a score with 1 part
      horn: engraved
      published set 2

      """
  })
}

test "a folder that isn't its own, or a missing engraver, is refused and nothing is touched" {
  (engraver, file, complaint): (Text, Text, Text) = each(
    ("./engrave", "parts/work/sketch.txt", "other"),
    ("./engrave", "parts/sets/1/flute.pdf", "other"),
    ("./engrave", "parts", "folder"),
    ("bin/engrave", "notes.txt", "bin/engrave"),
  )
  with_studio(main, "flute:a oboe:a", () => {
    write_file(file, "second movement\n")
    before = everything_in(".")
    refused = run_command("score.txt --engraver {engraver} --out parts")
    expect refused.exit_code == 1 and refused.stdout == "" and refused.stderr.contains(complaint)
    expect everything_in(".") == before
  })
}

test "a score inside the output folder is refused" {
  with_studio(main, "horn:a", () => {
    rebuilder = start_rebuilder("")
    wait(2s)
    stop(rebuilder)
    refused = run_command("out/current/score.txt --engraver ./engrave --out out")
    expect refused.exit_code == 1 and refused.stderr.contains("the score is inside it")
  })
}

test "it stops its engravers and exits if the output folder is taken away" {
  with_studio(main, "horn:stuck", () => {
    rebuilder = start_rebuilder("")
    wait(1s)
    io.rename("out", "elsewhere")
    expect rebuilder.wait_for_exit(3s) == 1 and engravers_running() == 0
    expect rebuilder.stderr().ends_with("can't use out: it was removed or moved\n")
    expect not io.exists("out")
  })
}

test "it can be started again after its folder was moved just as a run ended" {
  with_studio(main, "horn:a", () => {
    rebuilder = start_rebuilder("")
    wait(each(115..=130) * 10ms)
    io.rename("out", "elsewhere")
    expect rebuilder.wait_for_exit(3s) == 1

    _ = start_rebuilder("")
    wait(2s)
    expect current_score() == "horn:a"
  })
}

test "it exits if its folder is replaced by another rebuilder's, and leaves that alone" {
  with_studio(main, "horn:a", () => {
    rebuilder = start_rebuilder("")
    wait(2s)
    io.rename("out", "elsewhere")
    for path in ["out/.lock", "out/work/run/horn.pdf"] { write_file(path, "another's") }
    expect rebuilder.wait_for_exit(1s) == 1 and io.exists("out/work/run/horn.pdf")
  })
}

test "a set never mixes two versions of the engraver, even while the score can't be read" {
  is_missing = each(false, true)
  with_studio(main, "horn:a oboe:slow", () => {
    _ = start_rebuilder("")
    wait(2s)
    if is_missing { io.remove("score.txt") } else { write_file("score.txt", "[part ho") }
    write_file("engrave", "version 2")
    wait(12s)
    expect current_score() == "horn:a oboe:slow" and Studio.take_starts() == "horn horn oboe oboe"
  })
}

test "by default, four engravers run at once, and each has three attempts of two minutes" {
  with_studio(main, "a:x b:x c:x d:x e:stuck", () => {
    rebuilder = start_rebuilder("")
    wait(800ms)
    expect Studio.take_starts() == "a b c d"

    wait(2m)
    expect Studio.take_starts() == "e" and not rebuilder.stderr().contains("took too long")
    wait(3s)
    expect rebuilder.stderr().contains("took too long")
    wait(5m)
    expect Studio.take_starts() == "e e" and rebuilder.stderr().contains("giving up")
  })
}

test "an engraver has two seconds between SIGTERM and SIGKILL" {
  with_studio(main, "horn:stuck", () => {
    rebuilder = start_rebuilder("")
    wait(1s)
    rebuilder.signal(:term)
    wait(1900ms)
    expect engravers_running() == 1
    wait(200ms)
    expect engravers_running() == 0
  })
}

test "a part's log is that of its last run that wasn't canceled" {
  with_studio(main, "horn:a", () => {
    _ = start_rebuilder("")
    wait(2s)
    save("horn:slow")
    wait(1s)
    save("horn:sly")
    wait(1s)
    expect io.read_text("out/logs/horn.log") == "engraving a\n"

    save("horn:broken")
    wait(1s)
    expect io.read_text("out/logs/horn.log") == "engraving broken\n"
  })
}

test "the umask alone decides who can read the sets and the logs" {
  umask = each(0o022, 0o027, 0o002, 0o077)
  music = each("a", "broken", "stuck")
  with_studio(main, "horn:a oboe:a", () => {
    main_host().edit_disk(disk => { disk.default_umask = umask })
    _ = start_rebuilder("--timeout 2s")
    wait(2s)
    save("horn:{music} oboe:a")
    wait(6s)
    expect io.list_names("out/logs") == ["horn.log", "oboe.log"]

    out = io.Folder.open_to_read("out")
    for entry in out.walk("", _ => true) {
      if not entry.name.starts_with("sets") and not entry.name.starts_with("logs") { continue }
      widest = if entry.stat.kind is :folder { 0o777 } else { 0o666 }
      mode = file_details.metadata_in(out, entry.name)?.mode
      expect (entry.name, mode) == (entry.name, some(widest & ~umask))
    }
  })
}

test "a save that changes only a comment publishes the same pages, with the new score" {
  with_studio(main, "horn:a", () => {
    _ = start_rebuilder("")
    wait(2s)
    annotated = io.read_text("score.txt").replace("# horn", "# Horn")
    write_file("score.txt", annotated)
    wait(1s)
    expect io.read_text("out/current/score.txt") == annotated and Studio.take_starts() == "horn"
    expect io.read("out/sets/2/horn.pdf") == io.read("out/sets/1/horn.pdf")
  })
}

test "a file that goes missing is reported once, and the save is published when it's back" {
  file = each("score.txt", "engrave")
  with_studio(main, "horn:a", () => {
    rebuilder = start_rebuilder("")
    wait(2s)
    save("horn:b")
    io.rename("./{file}", "away")
    wait(10s)
    expect rebuilder.stderr().count("waiting for") == 1 and current_score() == "horn:a"
    expect rebuilder.stderr().ends_with("{file}\": no such file or folder\n")

    io.rename("away", "./{file}")
    wait(2s)
    expect current_score() == "horn:b"
  })
}
