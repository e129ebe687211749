// rebuild-parts SCORE --engraver PROGRAM --out FOLDER
//
// Watches SCORE, engraves the parts that each save affects, and publishes whole sets in FOLDER.
import cli
import io
import sockets
import ./engravers
import ./plan
import ./shelf
import ./worker

// Keeps a complete set of orchestral parts up to date while a score is revised.
data Arguments {
  score: cli.File,
  engraver: cli.File,        // the path of the program to run, as PROGRAM INPUT OUTPUT
  out: cli.File,             // where to publish; the newest set is FOLDER/current
  jobs: plan.Count = 4,      // how many engravers to run at once
  attempts: plan.Count = 3,  // how many times to try a part after each save
  timeout: Timeout = 2m,     // the time limit for each run
  keep: plan.Count = 10,     // how many sets to keep, counting the current one
}

Arguments is cli.Cli {
  score as "SCORE"
  engraver as "--engraver PROGRAM"
  out as "--out FOLDER"
  timeout as "--timeout DURATION"
}

type Timeout = Duration where it > 0s, "must be more than 0s"

fn serve(options: worker.Options) -> u8 {
  worker.run(options) catch e {
    return match e {
      shelf.Refusal(refusal) =>
        io.report(1, "rebuild-parts: can't use {options.out.display()}: {refusal.message}")
      io.Error(cause) => io.report(1, "rebuild-parts: {cause}")
    }
  }

  0
}

fn main() -> u8 {
  arguments = cli.read<Arguments>("rebuild-parts") catch e { return cli.report(e) }

  // The engraver's file is watched too, so there must be no doubt about which one is meant.
  if not arguments.engraver.text().has('/') {
    return cli.report(cli.invalid("rebuild-parts", "--engraver needs a path, such as ./engrave"))
  }

  options = worker.Options {
    score: arguments.score.path(),
    out: arguments.out.path(),
    engraver: engravers.Options {
      program: arguments.engraver.setting(),
      time_limit: arguments.timeout,
    },
    policy: plan.Policy { max_running: arguments.jobs, max_attempts: arguments.attempts },
    kept_sets: arguments.keep,
  }

  // A signal cancels the worker, which then needs long enough to stop its engravers.
  (exit_code, received) =
    sockets.until_signal([:int, :term, :hup, :quit], engravers.grace + 10s, () => serve(options))
  if received is some(signal) { Signals.exit_with_signal(signal) }
  exit_code
}
