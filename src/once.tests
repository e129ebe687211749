// These tests run the real main with --once, on a simulated machine.
import file_details
import io
import unix
import server/scenarios { CommandResult, HostProcess, run_command, wait, write_file }
import ./main
import ./studio {
  Journal, Studio, current_score, engravers_running, save, start_rebuilder, with_studio,
}

with scenarios, Studio = Journal {}

const once = "score.txt --engraver ./engrave --out out --once"

fn check_published(process: HostProcess, summary: Str) {
  expect process.wait_for_exit(15s) == 0 and process.stdout() == "published {summary}\n"
  expect engravers_running() == 0 and not io.exists("out/work")
}

fn check_once(summary: Str) { check_published(start_rebuilder("--once"), summary) }

fn check_failed(process: HostProcess, reason: Str) {
  expect process.wait_for_exit(4s) == 1 and process.stdout() == ""
  expect process.stderr().lines().last() is some(line)
    and line.starts_with("rebuild-parts: {reason}")
  expect engravers_running() == 0 and not io.exists("out/work")
}

test "with no current set, it engraves every part, publishes one set and exits" {
  with_studio(main.main, "horn:a oboe:a", () => {
    expect run_command("{once} --jobs 1") == CommandResult {
      exit_code: 0,
      stdout: "published set 1, engraved 2 of 2\n",
      stderr: "read a score with 2 parts\nhorn: engraved\noboe: engraved\npublished set 1\n",
    }

    expect current_score() == "horn:a oboe:a" and io.list_names("out/sets") == ["1"]
  })
}

test "it follows saves, and counts the set's parts and not the runs" {
  with_studio(main.main, "horn:a oboe:stuck tuba:a", () => {
    process = start_rebuilder("--once")
    wait(2s)
    save("horn:b oboe:flaky")
    check_published(process, "set 1, engraved 2 of 2")
    expect current_score() == "horn:b oboe:flaky"
    expect Studio.take_starts() == "horn horn oboe oboe oboe tuba"
  })
}

test "a mistake ends it, even if the save before that has all its parts" {
  with_studio(main.main, "horn:a", () => {
    process = start_rebuilder("--once")
    wait(each(0..12) * 100ms)
    write_file("score.txt", "[part horn]\n")
    check_failed(process, "the score has a mistake: it doesn't finish with [end]")
    expect current_score() is none
  })
}

test "it doesn't wait for a score or an engraver that has gone" {
  (file, role) = each(("score.txt", "score"), ("engrave", "engraver"))
  with_studio(main.main, "horn:slow", () => {
    process = start_rebuilder("--once")
    wait(each(100ms, 1s))
    io.remove("./{file}")
    check_failed(process, "the {role} is unreadable: ")
    expect current_score() is none and not process.stderr().contains("waiting")
  })
}

test "a part that's given up ends it, without waiting for the others" {
  with_studio(main.main, "horn:a oboe:a", () => {
    check_once("set 1, engraved 2 of 2")
    save("horn:broken oboe:stuck")
    process = start_rebuilder("--once --attempts 2")
    check_failed(process, "parts were given up: horn")
    expect process.stderr().contains("horn: the engraver exited with code 3; giving up\n")
    expect current_score() == "horn:a oboe:a" and Studio.take_starts() == "horn horn horn oboe oboe"
  })
}

test "a stuck engraver can't keep it from ending" {
  with_studio(main.main, "horn:stuck", () => {
    check_failed(start_rebuilder("--once --attempts 1 --timeout 1s"), "parts were given up: horn")
  })
}

test "it doesn't try to publish again" {
  with_studio(main.main, "horn:a", () => {
    check_once("set 1, engraved 1 of 1")
    save("horn:b")
    file_details.chmod("out/sets", 0o555)
    process = start_rebuilder("--once")
    check_failed(process, "the set can't be published: ")
    expect current_score() == "horn:a" and not process.stderr().contains("trying again")
  })
}

test "a signal stops its engravers, and then ends it" {
  signal = each<unix.SignalKind>(:term, :int, :hup, :quit)
  with_studio(main.main, "horn:stuck", () => {
    process = start_rebuilder("--once")
    wait(1s)
    process.signal(signal)
    expect process.wait_for_exit(3s) == Int(signal.exit_code()) and engravers_running() == 0
    expect process.stdout() == "" and process.stderr() == "read a score with 1 part\n"
  })
}

test "it's refused as watching is, even beside another --once" {
  with_studio(main.main, "horn:a", () => {
    expect run_command("score.txt --out out --once").exit_code == 2
    expect run_command("reprint out --once").exit_code == 2
    expect run_command("typo.txt --engraver ./engrave --out out --once").exit_code == 1
    expect not io.exists("out")

    _ = start_rebuilder(each("", "--once"))
    wait(100ms)
    expect run_command(once) == CommandResult {
      exit_code: 1,
      stderr: "rebuild-parts: can't use out: another rebuilder is using it\n",
    }
  })
}
