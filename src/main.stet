// Watches a score, engraves the parts that each save affects, and publishes whole sets in a folder.
// Its commands keep track of which of those parts are on the stands.
import cli
import io
import sockets
import system
import ./engravers
import ./lease
import ./librarian
import ./once
import ./plan
import ./rebuilder
import ./stands { SetNumber }
import ./worker

// The commands aren't declared as subcommands, since FOLDER would then be the first operand, and
// the limits that let it be edited would let the score be edited too.
data Arguments {
  score_or_command: cli.File?,
  folder: cli.File?,
  number: SetNumber?,
  parts: List<Text>,
  engraver: cli.File?,       // the path of the program to run, as PROGRAM INPUT OUTPUT
  out: cli.File?,            // where to publish; the newest set is FOLDER/current
  jobs: plan.Count = 4,      // how many engravers to run at once
  attempts: plan.Count = 3,  // how many times to try a part after each save
  timeout: Timeout = 2m,     // the time limit for each run
  keep: plan.Count = 10,     // how many sets to keep, counting the current one
  once: Bool,                // engrave what differs from the current set, publish one set and exit
}

Arguments is cli.Cli {
  score_or_command as "SCORE"
  folder as "FOLDER"
  number as "NUMBER"
  parts as "PART"
  engraver as "--engraver PROGRAM"
  out as "--out FOLDER"
  timeout as "--timeout DURATION"
}

type Timeout = Duration where it > 0s, "must be more than 0s"

fn serve(options: worker.Options, is_once: Bool) -> u8 {
  // It succeeds, or prints anything, only if the worker has a set to report.
  claim if result == 0 { rebuilder.run returned some(_) } else { Console.print never called }

  outcome = rebuilder.run(options, is_once) catch e {
    return match e {
      lease.Refusal(refusal) =>
        io.report(1, "rebuild-parts: can't use {options.out.display()}: {refusal.message}")
      io.Error(cause) => io.report(1, "rebuild-parts: {cause}")
      once.Unfinished(unfinished) =>
        io.report(1, "rebuild-parts: {system.unquoted_line(unfinished.reason)}")
    }
  }

  summary = outcome else return 1  // A signal canceled it, and will end the program.
  Console.print("published set {summary.set}, engraved {summary.engraved} of {summary.parts}")
  0
}

const usage = """
  usage: rebuild-parts SCORE --engraver PROGRAM --out FOLDER [options]
         rebuild-parts issue FOLDER NUMBER [PART...]
         rebuild-parts reprint FOLDER [NUMBER]
  The first keeps a complete set of orchestral parts up to date while a score is revised.
  issue records that set NUMBER, or just the named parts of it, went on the stands.
  reprint lists how the stands differ from set NUMBER, or else from the current set.
  A score with a command's name needs ./ before it. The options are for watching a score:
  """

fn print_help(request: cli.Error) -> u8 {
  Console.print(usage)
  for line in request.help {
    if line.unquoted().trim_start().starts_with("-") { Console.line(line) }
  }

  0
}

fn refuse_usage(message: LogLine) -> u8 { cli.report(cli.invalid("rebuild-parts", message)) }

fn issue(folder: Path, number: SetNumber, parts: [Text]) -> u8 {
  count = librarian.issue(folder, number, Set.of(parts)) catch e {
    return io.report(1, "rebuild-parts: can't issue from {folder.display()}: {e}")
  }

  Console.print("issued {count} {if count == 1 { "part" } else { "parts" }} from set {number}")
  0
}

fn reprint(folder: Path, number: SetNumber?) -> u8 {
  comparison = librarian.compare(folder, number) catch e {
    return io.report(1, "rebuild-parts: can't use {folder.display()}: {e}")
  }

  for line in comparison.lines() { Console.print(line) }
  if comparison.warning is some(reason) {
    Log.line(
      "rebuild-parts: set {comparison.set} may be behind the score: {system.unquoted_line(reason)}"
    )
  }

  0
}

// `Arguments` can't tell an option that was left out from one that was given its default.
fn has_options() -> Bool {
  Env.args().first_where(word => word.starts_with("--")) is some(first) and first != "--"
}

fn main() -> u8 {
  arguments = cli.read<Arguments>("rebuild-parts", prints_help: false) catch e {
    return if e.reason is :help { print_help(e) } else { cli.report(e) }
  }

  first = arguments.score_or_command else return refuse_usage("a score or a command is needed")
  if first.text() is not ("issue" | "reprint") { return watch(first.path(), arguments) }
  if has_options() {
    return refuse_usage("the options are only for watching a score")
  }

  folder = arguments.folder else return refuse_usage("FOLDER is needed")
  if first.text() == "issue" {
    number = arguments.number else return refuse_usage("NUMBER is needed")
    issue(folder.path(), number, arguments.parts)
  } else if arguments.parts.is_empty() {
    reprint(folder.path(), arguments.number)
  } else {
    refuse_usage("reprint takes only FOLDER and NUMBER")
  }
}

fn watch(score: Path, arguments: Arguments) -> u8 {
  if arguments.folder is not none { return refuse_usage("expected one score, or else a command") }
  engraver = arguments.engraver else return refuse_usage("--engraver is needed")
  out = arguments.out else return refuse_usage("--out is needed")

  // The engraver's file is watched too, so there must be no doubt about which one is meant.
  if not engraver.text().has('/') {
    return refuse_usage("--engraver needs a path, such as ./engrave")
  }

  options = worker.Options {
    score,
    out: out.path(),
    engraver: engravers.Options { program: engraver.setting(), time_limit: arguments.timeout },
    policy: plan.Policy { max_running: arguments.jobs, max_attempts: arguments.attempts },
    kept_sets: arguments.keep,
  }

  // A signal cancels the worker, which then needs long enough to stop its engravers.
  (exit_code, received) = sockets.until_signal(
    [:int, :term, :hup, :quit],
    engravers.grace + 10s,
    () => serve(options, arguments.once),
  )
  if received is some(signal) { Signals.exit_with_signal(signal) }
  exit_code
}
