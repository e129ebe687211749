// A composer, an engraver and a librarian for the scenario tests.
import file_details
import io
import sockets
import tasks
import unix
import server/scenarios {
  CommandResult, HostProcess, process_with_pid, run_command, start_command, wait, write_file,
}
import ./sweeps { pause_at_each_operation }

// Tests give a score in short, as in "shared:allegro horn:a", with a word for each section.
fn section(word: Str) -> Text {
  (name, music) = word.cut(':')
  heading = if name == "shared" { "[shared]" } else { "[part {name}]" }
  "{heading}\n{music else ""}\n"
}

fn in_full(score: Str) -> Text {
  "# {score}\n{score.words().map(word => section(word)).join("")}[end]\n"
}

pub fn save(score: Str) { write_file("score.txt", in_full(score)) }

// Saves a new draft for the tuba every 50 ms, for 3 s.
pub fn keep_saving(others: Str) {
  for draft in 1..=60 {
    save("{others} tuba:{draft}")
    wait(50ms)
  }
}

pub shared port Studio = Journal { note_start, take_starts, pids, last_output }

pub type Journal {
  pub starts: List<Text> = [],
  pub all_pids: List<Int> = [],
  pub attempts: Map<Text, Int> = Map(),
  pub output: Text = "",
}

// Returns how many times an engraver has been started on this part.
pub fn Journal.note_start(edit self, part: Text, pid: Int, output: Text) -> Int {
  @output = output
  @starts.push(part)
  @all_pids.push(pid)
  @attempts.increment(part)
  @attempts[part]
}

// Lists the parts that an engraver has been started on since the last call.
pub fn Journal.take_starts(edit self) -> Text { replace(edit @starts, []).sorted().join(" ") }

pub fn Journal.pids(self) -> List<Int> { @all_pids }

// Where the latest engraver was told to write.
pub fn Journal.last_output(self) -> Text { @output }

pub fn engravers_running() -> Int {
  Studio.pids().count(pid => process_with_pid(pid).exit_code() is none)
}

// The fake engraver takes a second, and its pages are a copy of its input. Some music makes it
// misbehave.
fn engrave(input: Path, output: Path) -> u8 {
  material = io.read_text(input)
  own = material.cut_text("[part ").1 else panic("it's given a part")
  attempt = Studio.note_start(own.cut(']').0, Process.pid(), output.display())
  Console.print("engraving {own.lines()[1]}")
  _ = Stdout.flush()
  io.save(output, "half a page", durable: false)

  match own.lines()[1] {
    "slow" => _ = tasks.sleep(10s)
    "stuck" => sockets.ignore_signals([:term], () => { _ = tasks.sleep(forever) })
    // At SIGTERM it leaves its half page, and reports success.
    "sly" => if sockets.until_signal([:term], 1m, () => tasks.sleep(10s)).1 is not none { return 0 }
    // It writes its pages at once, and exits a second later.
    "early" => {
      io.save(output, "pages of {material}", durable: false)
      _ = tasks.sleep(1s)
      return 0
    }
    "instant" => {}
    // It leaves a folder that can't be removed, beside its output.
    "untidy" => {
      io.make_folders("{output}.cache")
      io.save("{output}.cache/fonts", "left over")
      file_details.chmod("{output}.cache", 0o555)
    }
    "restless" => io.save("engrave", "used {attempt} times")
    "broken" => return 3
    "flaky" => if attempt <= 2 { return 3 }
    "blank" => {
      io.save(output, "", durable: false)
      return 0
    }
    "absent" => {
      io.remove(output, durable: false)
      return 0
    }
    "piped" | "linked" => {
      io.remove(output, durable: false)
      if own.contains("piped") {
        file_details.make_pipe(output, 0x180)
      } else {
        file_details.make_symlink("log", output)
      }

      return 0
    }
    else => _ = tasks.sleep(1s)
  }

  io.save(output, "pages of {material}", durable: false)
  0
}

fn engraver_main() -> u8 {
  [input, output] = Env.args() else return 2
  engrave("{input}", "{output}") catch _ { 1 }
}

pub fn with_studio(main: concurrent fn() -> u8, score: Str, scene: fn()) {
  first = in_full(score)
  scenarios.run(
    main,
    autostart: false,
    files: [("score.txt", first), ("engrave", "version 1")],
    other_programs: _ => engraver_main(),
    scene,
  )
}

pub fn start_rebuilder(options: Str) -> HostProcess {
  start_command("score.txt --engraver ./engrave --out out {options}".trim())
}

pub fn stop(rebuilder: HostProcess, time_limit: Duration = 1s) {
  rebuilder.signal(:term)
  expect rebuilder.wait_for_exit(time_limit) is not none
}

// Checks that a command succeeds with this output, and has nothing to say on standard error.
pub fn check_prints(command: Str, output: Str) {
  expect run_command(command) == CommandResult { exit_code: 0, stdout: output }
}

// Checks that `--once` ends with a summary such as "set 1, engraved 2 of 2", and has tidied up.
pub fn check_published(process: HostProcess, summary: Str, time_limit: Duration = 5s) {
  expect process.wait_for_exit(time_limit) == 0 and process.stdout() == "published {summary}\n"
  expect engravers_running() == 0 and not io.exists("out/work")
}

pub fn check_once(summary: Str) { check_published(start_rebuilder("--once"), summary) }

pub fn check_failed(process: HostProcess, reason: Str) {
  expect process.wait_for_exit(4s) == 1 and process.stdout() == ""
  expect process.stderr().lines().last() is some(line)
    and line.starts_with("rebuild-parts: {reason}")
  expect engravers_running() == 0 and not io.exists("out/work")
}

// Set 1 has a flute and an oboe, is current, and is on the stands.
pub fn with_issued_set(main: concurrent fn() -> u8, scene: fn()) {
  with_studio(main, "flute:a oboe:a", () => {
    check_once("set 1, engraved 2 of 2")
    expect run_command("issue out 1").exit_code == 0
    scene()
  })
}

// Lists all that's below a folder, to show that nothing changed. Returns none if it's missing.
pub fn everything_in(folder: Path) -> List<(Text, io.Stat)>? {
  if not io.exists(folder) { return none }
  io.walk(folder, _ => true).map(entry => (entry.name, entry.stat))
}

// Lets a rebuilder that has just started publish "horn:instant", and then saves an adagio. Pauses
// that rebuild at each file operation, for `action`. Returns none if the rebuild ended first.
pub fn interrupt_rebuild<T>(action: concurrent fn() -> T) -> T? {
  wait(450ms)
  save("shared:adagio horn:instant")
  pause_at_each_operation(:rebuild, () => wait(500ms), action).1
}

// Checks that a folder has the right pages for every part of its score, and nothing else. Returns
// that score in short, or none if there's no such folder.
pub fn score_in(folder: Path) -> Text? {
  if not io.exists(folder) { return none }
  full = io.read_text("{folder}/score.txt")
  score = full.lines()[0].trim_prefix("# ")
  expect full == in_full(score)

  var names: List<Text> = ["score.txt"]
  for word in score.words() {
    part = word.cut(':').0
    if part == "shared" { continue }
    material = score.words().filter(other => other == word or other.starts_with("shared:"))
    expect io.read_text("{folder}/{part}.pdf")
      == "pages of {material.map(each => section(each)).join("")}"
    names.push("{part}.pdf")
  }

  expect io.list_names(folder) == names.sorted()
  copy score
}

pub fn current_score() -> Text? { score_in("out/current") }
