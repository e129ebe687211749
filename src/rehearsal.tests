// These tests run the librarian's commands on a real rebuilder's sets, on a simulated machine.
import file_details
import io
import server/scenarios {
  CommandResult, HostProcess, run_command, set_disk_fault, start_command, wait, write_file,
}
import ./main
import ./studio {
  Journal, Studio, check_failed, check_once, check_prints, check_published, current_score,
  interrupt_rebuild, save, score_in, start_rebuilder, stop, with_issued_set, with_studio,
}
import ./sweeps { pause_at_each_operation }

with scenarios, Studio = Journal {}

test "after many saves, a new engraver and a restart, only the changed parts are listed" {
  with_studio(main.main, "horn:a oboe:a tuba:a", () => {
    rebuilder = start_rebuilder("--keep 2")
    wait(2s)
    expect run_command("issue out 1").stdout == "issued 3 parts from set 1\n"
    for score in ["horn:b oboe:a tuba:a", "horn:b oboe:b tuba:a", "horn:a oboe:b tuba:a"] {
      save(score)
      wait(2s)
    }

    write_file("engrave", "version 2")
    wait(2s)
    stop(rebuilder)
    _ = start_rebuilder("--keep 2")
    wait(2s)
    expect run_command("reprint out")
      == CommandResult { exit_code: 0, stdout: "set 6\nchanged oboe, issued from set 1\n" }
    expect io.list_names("out/sets") == ["1", "5", "6"]

    _ = run_command("issue out 6")
    save("horn:a")
    wait(2s)
    expect io.list_names("out/sets") == ["6", "7"]
  })
}

test "the stands outlast the deletion of every set, and their number isn't used again" {
  with_studio(main.main, "horn:a oboe:a", () => {
    rebuilder = start_rebuilder("")
    wait(2s)
    _ = run_command("issue out 1")
    stop(rebuilder)
    for name in ["current", "logs", "sets"] { io.remove_tree("out/{name}") }

    save("horn:b oboe:a")
    _ = start_rebuilder("")
    wait(2s)
    expect run_command("reprint out").stdout == "set 2\nchanged horn, issued from set 1\n"
  })
}

// Set 1 was about to be removed.
fn check_refused_or_kept(issue: HostProcess) {
  if issue.wait_for_exit(5s) == 0 {
    expect score_in("out/sets/1") == "horn:instant"
    expect run_command("reprint out 1").stdout == "set 1\nnothing to reprint\n"
  } else {
    expect issue.exit_code() == 1 and issue.stderr().ends_with("there's no set 1\n")
    expect not io.exists("out/.stands") and not io.exists("out/sets/1")
  }
}

test "wherever a rebuild has got to, an issue is refused or keeps its set whole" {
  set_time_limit(120s)
  with_studio(main.main, "horn:instant", () => {
    _ = start_rebuilder("--keep 1")
    (issue, is_early) = interrupt_rebuild(() => {
      process = start_command("issue out 1")
      _ = process.wait_for_exit(100ms)
      (process, not io.exists("out/sets/2"))
    }) else return

    wait(1s)
    expect current_score() == "shared:adagio horn:instant"
    check_refused_or_kept(issue)
    if is_early { expect issue.exit_code() == 0 }
  })
}

// Stalls a command before each of its file operations, while a rebuilder starts and publishes
// set 2.
fn stall_while_set_2_is_published(command: Str) -> HostProcess? {
  first = start_rebuilder("")
  wait(1s)
  stop(first)
  save("shared:adagio horn:instant")
  (stalled, interruption) = pause_at_each_operation(
    :command,
    () => {
      process = start_command(command)
      _ = process.wait_for_exit(5s)
      process
    },
    () => {
      rebuilder = start_rebuilder("--keep 1")
      wait(1s)
      rebuilder.stderr()
    },
  )

  log = try interruption
  expect log.ends_with("published set 2\n")
  stalled
}

test "wherever an issue stalls, a rebuilder starts and publishes, and an issued set stays whole" {
  set_time_limit(120s)
  with_studio(main.main, "horn:instant", () => {
    check_refused_or_kept(stall_while_set_2_is_published("issue out 1") else return)
  })
}

test "wherever a reprint stalls, a rebuilder starts and publishes, and that doesn't make it fail" {
  set_time_limit(120s)
  with_studio(main.main, "horn:instant", () => {
    reprint = stall_while_set_2_is_published("reprint out") else return
    expect reprint.exit_code() == 0 and io.list_names("out/sets") == ["2"]
    expect reprint.stdout() is "set 1\nnew horn\n" | "set 2\nnew horn\n"
  })
}

test "wherever an issue stalls, it refuses an unpublished set that's taken back meanwhile" {
  set_time_limit(120s)
  with_studio(main.main, "horn:instant", () => {
    write_file("out/.rebuild-parts", "Made by rebuild-parts")
    write_file("out/sets/3/score.txt", "[part tuba]\n[end]\n")
    write_file("out/sets/3/tuba.pdf", "never current")
    file_details.make_symlink("sets/3", "out/.next")
    (issue, _) = pause_at_each_operation(
      :command,
      () => run_command("issue out 3"),
      () => {
        _ = start_rebuilder("")
        wait(1s)
        expect io.list_names("out/sets") == ["1"]
      },
    )
    expect issue.exit_code == 1 and not io.exists("out/.stands")
  })
}

// Returns the reason that `reprint` gives for its warning, or none if it doesn't warn.
fn warning() -> Text? {
  reprint = run_command("reprint out")
  expect reprint.exit_code == 0 and reprint.stdout.starts_with("set ")
  if reprint.stderr.is_empty() { return none }
  reason = reprint.stderr.cut_text(" may be behind the score: ").1 else panic("it's a warning")
  copy reason.trim_end()
}

test "reprint warns if the rebuilder has gone, however it ended" {
  with_studio(main.main, "horn:a", () => {
    rebuilder = start_rebuilder("")
    wait(2s)
    expect warning() is none

    rebuilder.signal(each(:term, :kill))
    _ = rebuilder.wait_for_exit(3s)
    expect warning() == "no rebuilder is running" and run_command("reprint out 1").stderr == ""

    _ = start_rebuilder("")
    wait(100ms)
    expect warning() == "parts are still being engraved"
    wait(2s)
    expect warning() is none
  })
}

test "reprint warns from a save until its set is current, even while the saves never settle" {
  with_studio(main.main, "horn:a", () => {
    _ = start_rebuilder("")
    wait(2s)
    for draft in 0..60 {
      save("horn:{draft}")
      wait(50ms)
    }

    save("horn:slow")
    for _ in 0..10 {
      expect warning() == "parts are still being engraved"
      wait(1s)
    }

    wait(1s)
    expect warning() is none and current_score() == "horn:slow"
  })
}

test "reprint names a mistake until it's mended, even if a new engraver makes a set meanwhile" {
  with_studio(main.main, "horn:a", () => {
    _ = start_rebuilder("")
    wait(2s)
    write_file("score.txt", "[part horn]\n[shared tuba]\n[end]\n")
    wait(500ms)
    mistake = "the score has a mistake: line 2: there's no part called tuba"
    expect warning() == mistake

    write_file("engrave", "version 2")
    wait(3s)
    expect warning() == mistake and io.exists("out/sets/2")

    save("horn:a")
    wait(500ms)
    expect warning() is none
  })
}

test "reprint warns while the score or the engraver is missing" {
  (file, role) = each(("score.txt", "score"), ("engrave", "engraver"))
  with_studio(main.main, "horn:a", () => {
    _ = start_rebuilder("")
    wait(2s)
    io.rename("./{file}", "away")
    wait(500ms)
    expect warning() is some(reason)
      and reason.starts_with("the {role} is unreadable: ")
      and reason.ends_with("{file}\": no such file or folder")

    io.rename("away", "./{file}")
    wait(2s)
    expect warning() is none
  })
}

test "reprint blames the score if that and the engraver are both missing" {
  with_studio(main.main, "horn:a", () => {
    _ = start_rebuilder("")
    wait(2s)
    for file in ["score.txt", "engrave"] { io.remove("./{file}") }
    wait(500ms)
    expect warning() == `the score is unreadable: "score.txt": no such file or folder`
  })
}

test "reprint names the parts that were given up, and not those that will be tried again" {
  with_studio(main.main, "horn:a", () => {
    _ = start_rebuilder("--attempts 2")
    wait(2s)
    save("tuba:broken horn:a oboe:broken")
    wait(800ms)
    expect warning() == "parts are still being engraved"
    wait(2s)
    expect warning() == "parts were given up: oboe, tuba"

    save("horn:a")
    wait(1s)
    expect warning() is none
  })
}

test "reprint warns while the set can't be published, even if the disk is too full to say why" {
  is_full = each(false, true)
  with_studio(main.main, "horn:a oboe:a", () => {
    _ = start_rebuilder("")
    wait(2s)
    save("horn:a")
    if is_full { set_disk_fault(:full) } else { file_details.chmod("out/sets", 0o555) }
    for _ in 0..12 {
      wait(1s)
      expect warning() is some(reason) and reason.starts_with("the set can't be published: ")
    }

    if is_full { set_disk_fault(:ok) } else { file_details.chmod("out/sets", 0o755) }
    wait(5s)
    expect warning() is none and current_score() == "horn:a"
  })
}

test "deleting the status file causes a warning for two seconds at most" {
  with_studio(main.main, "horn:a", () => {
    _ = start_rebuilder("")
    wait(2s)
    io.remove("out/.status")
    wait(2s)
    expect warning() is none
  })
}

test "a correction that's made in a set's own score doesn't keep a part from being reprinted" {
  with_studio(main.main, "flute:a oboe:a", () => {
    check_once("set 1, engraved 2 of 2")
    save("flute:b oboe:a")
    io.copy_file("score.txt", "out/current/score.txt")
    refused = run_command("issue out 1")
    expect refused.exit_code == 1 and refused.stdout == ""
    expect refused.stderr.contains("set 1") and refused.stderr.contains("score.txt")

    check_once("set 2, engraved 2 of 2")
    expect run_command("reprint out 2").stdout == "set 2\nnew flute\nnew oboe\n"
  })
}

fn check_set_1_refused(reason: Str) {
  stands = io.read("out/.stands")
  for command in ["issue out 1", "issue out 1 oboe", "reprint out 1", "reprint out"] {
    refused = run_command(command)
    expect refused.exit_code == 1 and refused.stdout == "" and refused.stderr.contains(reason)
  }

  expect io.read("out/.stands") == stands
}

test "any edit to a set's score refuses it, and its issued parts can still be compared" {
  (before, after): (Text, Text) = each(
    ("\na\n", "\nb\n"),
    ("# ", "#  "),
    ("\n", "\r\n"),
    ("[end]", ""),
    ("[end]", "[part tuba]\n[end]"),
  )
  with_issued_set(main.main, () => {
    write_file("out/sets/1/score.txt", io.read_text("score.txt").replace(before, after))
    check_set_1_refused("the score.txt of set 1 isn't the one it was published with")

    save("flute:b oboe:a")
    check_once("set 2, engraved 2 of 2")
    expect run_command("reprint out 2").stdout == "set 2\nchanged flute, issued from set 1\n"
  })
}

test "a set whose score was edited is refused, and another set still shows what to reprint" {
  before = "[part flute]\nc d e\n[part oboe]\nf g a\n[part horn]\ng g\n[end]\n"
  after = "[part flute]\nc d f\n[part oboe]\nfg a\n[part horn]\ng g\n[end]\n"
  with_studio(main.main, "", () => {
    write_file("monday.txt", before)
    write_file("tuesday.txt", after)
    file_details.make_symlink(".", "usr")
    options = "--out parts --once --engraver"

    check_published(start_command("monday.txt {options} ./engrave"), "set 1, engraved 3 of 3")
    check_prints("issue parts 1", "issued 3 parts from set 1\n")
    check_published(start_command("tuesday.txt {options} usr/engrave"), "set 2, engraved 3 of 3")
    check_published(start_command("tuesday.txt {options} usr/engrave"), "set 3, engraved 0 of 3")
    write_file("parts/sets/2/score.txt", before)
    check_failed(start_command("reprint parts 2"), "can't use parts: the score.txt of set 2 ")
    write_file("parts/sets/1/score.txt", after)
    check_failed(start_command("issue parts 1"), "can't issue from parts: the score.txt of set 1 ")
    check_prints(
      "reprint parts 3",
      "set 3\nchanged flute, issued from set 1\nchanged oboe, issued from set 1\n",
    )
    write_file("parts/sets/3/score.txt", "# checked\n{after}")
    check_failed(
      start_command("issue parts 3 horn"),
      "can't issue from parts: the score.txt of set 3 ",
    )
  })
}

test "a set whose origin is cut short or unreadable is refused, and one with none is believed" {
  with_issued_set(main.main, () => {
    whole = io.read("out/.origins/1")
    for size in [0, 40, whole.size - 1] {
      write_file("out/.origins/1", whole[..size])
      check_set_1_refused(`set 1: "out/.origins/1" is damaged or cut short`)
    }

    write_file("out/.origins/1", whole)
    file_details.chmod("out/.origins/1", 0)
    check_set_1_refused(`set 1: "out/.origins/1": access is denied`)

    io.remove_tree(each<Path>("out/.origins/1", "out/.origins"))
    expect run_command("reprint out 1").stdout == "set 1\nnothing to reprint\n"
  })
}

test "wherever a reprint stalls, an edited set isn't believed because its origin has gone with it" {
  set_time_limit(120s)
  with_studio(main.main, "flute:a", () => {
    check_once("set 1, engraved 1 of 1")
    write_file("out/sets/1/score.txt", "[part flute]\nb\n[end]\n")
    (reprint, _) = pause_at_each_operation(
      :command,
      () => run_command("reprint out 1"),
      () => {
        expect start_rebuilder("--once --keep 1").wait_for_exit(3s) == 0
      },
    )
    expect reprint.exit_code == 1
  })
}
