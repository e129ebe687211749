// These tests run the real main on a simulated machine, with the engraver in studio.tests.
import server/scenarios { CommandResult, HostProcess, run_command, wait, write_file }
import ./studio { Journal, Studio, current_score, save, start_rebuilder, with_studio }

with scenarios, Studio = Journal {}

test "only the parts that a save affects are engraved again" {
  with_studio(main, "horn:a oboe:a tuba:a", () => {
    _ = start_rebuilder("")
    wait(3s)
    expect current_score() == "horn:a oboe:a tuba:a" and Studio.take_starts() == "horn oboe tuba"

    save("horn:a oboe:b tuba:a")
    wait(3s)
    expect current_score() == "horn:a oboe:b tuba:a" and Studio.take_starts() == "oboe"

    save("shared:adagio horn:a oboe:b tuba:a")
    wait(3s)
    expect current_score() == "shared:adagio horn:a oboe:b tuba:a"
    expect Studio.take_starts() == "horn oboe tuba"
  })
}

test "a wrong command line or a folder that can't be used ends the program at once" {
  with_studio(main, "horn:a", () => {
    expect run_command("score.txt --engraver engrave --out out").exit_code == 2
    expect run_command("score.txt --engraver ./engrave --out out --jobs 0").exit_code == 2
    expect run_command("typo.txt --engraver ./engrave --out out") == CommandResult {
      exit_code: 1,
      stderr: "rebuild-parts: \"typo.txt\": no such file or folder\n",
    }

    _ = start_rebuilder("")
    wait(100ms)
    expect run_command("score.txt --engraver ./engrave --out out") == CommandResult {
      exit_code: 1,
      stderr: "rebuild-parts: can't use out: another rebuilder is using it\n",
    }

    wait(2s)
    expect current_score() == "horn:a"
  })
}
