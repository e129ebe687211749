// These tests run the real main on a simulated machine, in a folder that no rebuilder is using.
import file_details
import server/scenarios {
  CommandResult, check_all_or_nothing, check_concurrent, main_host, run_command, write_file,
}
import ./main
import ./studio { check_prints, everything_in }

with scenarios

const scores: List<(Int, Text)> = [
  (
    3,
    "[shared]\ntempo Allegro\n[shared violin viola]\ncon sordino\n[part violin]\ng a b c\n"
      + "[part viola]\nc d e f\n[part horn]\nf f g g\n[part tuba]\nc c\n[end]\n",
  ),
  (
    7,
    "[shared]\ntempo Allegro\n[shared violin viola]\nsenza sordino\n[part violin]\ng a b c\n"
      + "[part viola]\nc d e f\n[part horn]\n# check the range\nf f g g\n[part harp]\ne g b\n[end]\n",
  ),
  (
    8,
    "[shared]\ntempo Allegro\n[shared violin viola harp]\ncon sordino\n[part violin]\ng a b c\n"
      + "[part viola]\nc d e f\n[part horn]\nf f g g\n[part harp]\ne g b\n[end]\n",
  ),
  (
    10,
    "# tidied\r\n[shared]\r\ntempo Allegro  \r\n\r\n[shared harp viola violin]\r\ncon sordino\r\n"
      + "[part harp]\r\ne g b\r\n[part horn]\r\nf f g g\r\n[part viola]\r\nc d e f\r\n"
      + "[part violin]\r\ng a b c\r\n[end]\r\n",
  ),
]

// The folder has those four sets, and no `current`.
fn with_sets(scene: fn()) {
  scenarios.run(main.main, autostart: false, () => {
    write_file("parts/.rebuild-parts", "Made by rebuild-parts")
    for (number, score) in scores {
      write_file("parts/sets/{number}/score.txt", score)
      for part in ["violin", "viola", "horn", if number == 3 { "tuba" } else { "harp" }] {
        write_file("parts/sets/{number}/{part}.pdf", "pages for {part}, stamped {number}\n")
      }
    }

    scene()
  })
}

fn check_refused(command: Str, reason: Str) {
  before = everything_in(".")
  refused = run_command(command)
  expect refused.exit_code == 1 and refused.stdout == "" and refused.stderr.lines().size == 1
  expect refused.stderr.contains(reason)
  expect everything_in(".") == before
}

// Lists each part with its set, as in "horn:3 tuba:3".
fn on_stands() -> Text {
  record.load(io.Folder.open_to_read("parts")).parts
    .map((part, issued) => "{part}:{issued.set}")
    .sorted()
    .join(" ")
}

fn check_reprint(operands: Str, output: Str) {
  before = everything_in(".")
  check_prints("reprint {operands}", output)
  expect everything_in(".") == before
}

test "reprint follows the stands through whole and partial issues, and a refused one" {
  with_sets(() => {
    sets = everything_in("parts/sets")
    check_reprint("parts 3", "set 3\nnew horn\nnew tuba\nnew viola\nnew violin\n")
    check_prints("issue parts 3", "issued 4 parts from set 3\n")
    check_reprint(
      "parts 7",
      """
        set 7
        new harp
        withdraw tuba, issued from set 3
        changed viola, issued from set 3
        changed violin, issued from set 3

        """,
    )
    check_prints("issue parts 7 violin tuba violin", "issued 1 part from set 7\n")
    check_refused("issue parts 8 harp oboe", "oboe")
    check_reprint("parts 8", "set 8\nnew harp\nchanged violin, issued from set 7\n")
    check_prints("issue parts 8", "issued 4 parts from set 8\n")
    check_reprint("parts 10", "set 10\nnothing to reprint\n")
    expect everything_in("parts/sets") == sets
  })
}

test "a whole set replaces the stands, even an older one, and named parts change only themselves" {
  with_sets(() => {
    check_prints("issue parts 8 horn", "issued 1 part from set 8\n")
    check_prints("issue parts 3", "issued 4 parts from set 3\n")
    check_prints("issue parts 7 harp violin harp", "issued 2 parts from set 7\n")
    expect on_stands() == "harp:7 horn:3 tuba:3 viola:3 violin:7"

    check_prints("issue parts 7 tuba tuba", "issued 0 parts from set 7\n")
    expect on_stands() == "harp:7 horn:3 viola:3 violin:7"
    check_refused("issue parts 7 horn tuba", "tuba")

    check_prints("issue parts 3", "issued 4 parts from set 3\n")
    expect on_stands() == "horn:3 tuba:3 viola:3 violin:3"
  })
}

test "a folder that's missing or isn't the rebuilder's own is refused" {
  command = each("issue", "reprint")
  with_sets(() => {
    check_refused("{command} typo 3", "no such file or folder")
    io.make_folders("empty")
    check_refused("{command} empty 3", "isn't a rebuilder's")
    write_file("parts/.rebuild-parts", each("Made by somebody else", "Made by"))
    check_refused("{command} parts 3", "isn't a rebuilder's")
    io.remove("parts/.rebuild-parts")
    check_refused("{command} parts 3", "isn't a rebuilder's")
  })
}

test "a set that's missing, was never current or has lost a file is refused" {
  command = each("issue", "reprint")
  with_sets(() => {
    file_details.make_symlink("sets/10", "parts/.next")
    for file in ["7/harp.pdf", "8/score.txt"] { io.Folder.open_to_edit("parts/sets").remove(file) }
    check_refused("{command} parts 4", "there's no set 4")
    check_refused("{command} parts 7", "set 7 has lost harp.pdf")
    check_refused("{command} parts 8", "set 8 has lost score.txt")
    check_refused("{command} parts 10", "set 10 was never current")
  })
}

test "a wrong command line exits with 2" {
  command = each(
    "",
    "issue",
    "issue parts",
    "issue parts three",
    "issue parts 0",
    "issue parts 3 --keep 10",
    "--out parts issue parts 3",
    "issue --engraver ./engrave --out parts",
    "reprint",
    "reprint parts current",
    "reprint parts 3 horn",
    "reprint --engraver ./engrave --out parts",
    "score.txt --engraver ./engrave",
    "score.txt --out parts",
    "score.txt another.txt --engraver ./engrave --out parts",
    "--engraver ./engrave --out parts",
  )
  with_sets(() => {
    before = everything_in(".")
    refused = run_command(command)
    expect refused.exit_code == 2 and refused.stdout == "" and everything_in(".") == before
  })
}

test "a record that's cut short refuses all but the issue of a whole set, which mends it" {
  with_sets(() => {
    _ = run_command("issue parts 3")
    whole = io.read("parts/.stands")
    write_file("parts/.stands", whole[..each(0, 40, whole.size - 1)])
    for command in ["issue parts 7 horn", "reprint parts 7"] {
      check_refused(command, "the record of the stands is unreadable")
    }

    check_prints("issue parts 7", "issued 4 parts from set 7\n")
    expect on_stands() == "harp:7 horn:7 viola:7 violin:7"
  })
}

test "an issue that doesn't fit on the disk leaves nothing behind" {
  with_sets(() => {
    _ = run_command("issue parts 3")
    main_host().edit_disk(disk => { disk.free_bytes = 0 })
    expect run_command("issue parts 7").exit_code == 1
    expect on_stands() == "horn:3 tuba:3 viola:3 violin:3"
    expect io.list_names("parts") == [".rebuild-parts", ".stands", "sets"]
  })
}

test "with no number, the stands are compared with the current set" {
  with_sets(() => {
    _ = run_command("issue parts 8")
    check_refused("reprint parts", "there's no current set")
    file_details.make_symlink("sets/10", "parts/current")
    before = everything_in(".")
    expect run_command("reprint parts") == CommandResult {
      exit_code: 0,
      stdout: "set 10\nnothing to reprint\n",
      stderr: "rebuild-parts: set 10 may be behind the score: no rebuilder is running\n",
    }

    expect everything_in(".") == before

    io.remove("parts/sets/10/horn.pdf")
    check_refused("reprint parts", "set 10 has lost horn.pdf")
  })
}

test "deleting a set that's on the stands doesn't affect comparisons with the others" {
  with_sets(() => {
    _ = run_command("issue parts 3")
    io.remove_tree("parts/sets/3")
    check_reprint("parts 8", "set 8\nnew harp\nwithdraw tuba, issued from set 3\n")
  })
}

test "reprint needs neither the rebuilder's private files nor the right to change anything" {
  with_sets(() => {
    _ = run_command("issue parts 8")
    file_details.chmod("parts/.rebuild-parts", 0)
    file_details.chmod("parts/.stands", 0o444)
    file_details.chmod("parts", 0o555)
    check_reprint("parts 10", "set 10\nnothing to reprint\n")
  })
}

test "an issue takes effect whole or not at all, and survives a power cut once it's reported" {
  set_time_limit(120s)
  command = each("issue parts 7", "issue parts 7 harp viola")
  is_first = each(false, true)
  with_sets(() => {
    io.sync_tree(".")
    if not is_first { _ = run_command("issue parts 3") }
    check_all_or_nothing(command, reads: ["reprint parts 3", "reprint parts 7"])
  })
}

test "two commands at once take effect one after the other" {
  set_time_limit(120s)
  first = each("issue parts 7 violin tuba", "issue parts 7", "reprint parts 7")
  second = each("issue parts 8 harp tuba", "issue parts 8")
  with_sets(() => {
    _ = run_command("issue parts 3")
    check_concurrent(first, second, reads: ["reprint parts 3", "reprint parts 7"])
  })
}

test "the help gives all three uses" {
  with_sets(() => {
    help = run_command(each("--help", "issue --help", "reprint -h"))
    expect help.exit_code == 0
    for text in [
      "rebuild-parts SCORE --engraver PROGRAM --out FOLDER",
      "rebuild-parts issue FOLDER NUMBER [PART...]",
      "rebuild-parts reprint FOLDER [NUMBER]",
      "--keep N",
      "--once",
    ] {
      expect help.stdout.contains(text)
    }
  })
}
