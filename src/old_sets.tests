// These tests run the real main on a simulated machine, to see which sets it keeps and removes.
import file_details
import io
import server/scenarios { run_command, wait, write_file }
import ./main
import ./studio {
  Journal, Studio, check_once, check_published, current_score, save, start_rebuilder, with_studio,
}

with scenarios, Studio = Journal {}

test "old sets are removed" {
  with_studio(main.main, "horn:1", () => {
    _ = start_rebuilder("--keep 2")
    for draft in 2..=4 {
      wait(2s)
      save("horn:{draft}")
    }

    wait(2s)
    expect io.list_names("out/sets") == ["3", "4"] and current_score() == "horn:4"
  })
}

test "by default, ten sets are kept" {
  with_studio(main.main, "horn:0", () => {
    _ = start_rebuilder("")
    for draft in 1..=11 {
      save("horn:{draft}")
      wait(2s)
    }

    expect current_score() == "horn:11" and io.list_names("out/sets").size == 10
  })
}

test "the rebuilder warns of an unreadable record, and removes no set until it's mended" {
  with_studio(main.main, "horn:a", () => {
    rebuilder = start_rebuilder("--keep 1")
    wait(2s)
    write_file("out/.stands", "")
    save("horn:b")
    wait(2s)
    expect current_score() == "horn:b" and io.list_names("out/sets") == ["1", "2"]
    expect rebuilder.stderr().count("the record of the stands is unreadable") == 1

    expect run_command("issue out 2").exit_code == 0
    save("horn:c")
    wait(2s)
    expect io.list_names("out/sets") == ["2", "3"] and rebuilder.stderr().count("unreadable") == 1
  })
}

test "a protected set gets a warning, and the other old sets are removed" {
  with_studio(main.main, "horn:a oboe:a", () => {
    check_once("set 1, engraved 2 of 2")
    file_details.chmod("out/sets/1", 0o555)
    for number in 2..=6 {
      process = start_rebuilder("--once --keep 2")
      check_published(process, "set {number}, engraved 0 of 2")
      expect process.stderr().count(`can't remove "out/sets/1": access is denied`)
        == min(number - 2, 1)
    }

    expect io.list_names("out/sets") == ["1", "5", "6"]
  })
}

test "read-only notes in an old set get one warning, and stay read-only" {
  with_studio(main.main, "horn:a", () => {
    check_once("set 1, engraved 1 of 1")
    write_file("out/sets/1/notes/bowings", "down")
    file_details.chmod("out/sets/1/notes", 0o555)
    rebuilder = start_rebuilder("--keep 1")
    for draft in 3..=4 {
      wait(2s)
      save("horn:{draft}")
    }

    wait(2s)
    expect io.list_names("out/sets") == ["4"] and rebuilder.stderr().count("can't remove") == 1
    [left] = io.list_names("out/work") else panic("just the old set is left")
    expect file_details.metadata("out/work/{left}/notes", follow: false)?.mode == 0o555
  })
}

test "a protected set that was never current isn't issued or counted, and goes once it can" {
  with_studio(main.main, "horn:a", () => {
    check_once("set 1, engraved 1 of 1")
    write_file("out/sets/2/score.txt", "[part tuba]\n[end]\n")
    write_file("out/sets/2/tuba.pdf", "never current")
    file_details.make_symlink("sets/2", "out/.next")
    file_details.chmod("out/sets/2", 0o555)

    process = start_rebuilder("--once --keep 2")
    expect process.wait_for_exit(5s) == 0 and io.list_names("out/sets") == ["1", "2", "3"]
    expect process.stderr().contains(`can't remove "out/sets/2": access is denied`)
    expect run_command("issue out 2").stderr.ends_with("set 2 was never current\n")

    file_details.chmod("out/sets/2", 0o755)
    check_once("set 4, engraved 0 of 1")
    expect io.list_names("out/sets") == ["1", "3", "4"]
    expect not io.list_names("out").any(name => name.starts_with(".next"))
  })
}
