// Runs the engraver as `ENGRAVER INPUT OUTPUT`, several copies at once. Each run has a folder of
// its own, so it can't see or overwrite what another has made.
import children
import exec
import io
import tasks
import ./output { OutputFolder }
import ./plan { Run, RunId }
import ./score

// How long an engraver has to clean up, between SIGTERM and SIGKILL.
pub const grace = 2s

// `program` is spelled as on the command line, since the limits allow no other spelling to be run.
// A Path would turn bin/engrave into ./bin/engrave.
pub data Options { program: Setting, time_limit: Duration }

// Why a run made no pages.
pub data Failure { reason: LogLine }

pub type Engravers {
  options: Options,
  // This keeps the folders apart from those of a killed rebuilder, whose engravers may take a
  // moment longer to die.
  session: Int,
  running: children.Children<RunId>,
}

pub fn Engravers.new(options: Options) -> Engravers {
  Engravers { options, session: Random.below(1 << 48), running: children.Children<RunId>.new(0) }
}

// These are relative to the output folder.
fn Engravers.folder(self, id: RunId) -> Text { "work/run-{@session.hex(12)}-{Int(id)}" }
fn Engravers.input(self, id: RunId, part: Str) -> Text { "{@folder(id)}/{part}.txt" }
fn Engravers.output(self, id: RunId, part: Str) -> Text { "{@folder(id)}/{part}.pdf" }
fn Engravers.log(self, id: RunId) -> Text { "{@folder(id)}/log" }

fn text_of(run: Run) -> Text { score.music_of(run.source.material) }

// Fails if its files can't be written. An engraver that won't start is reported as having ended.
pub fn Engravers.start(edit self, id: RunId, run: Run, out: OutputFolder) {
  // The engraver is started only once the run's own material is in the run's own folder.
  claim before exec.start(_, _) {
    any io.Folder.save(_, path, data, _, _) returned _ {
      path == old @input(id, run.part) and data == text_of(run).bytes
    }
  }

  // No other write replaces that material.
  claim before io.Folder.save(_, path, data, _, _) {
    if path == old @input(id, run.part) { data == text_of(run).bytes }
  }

  out.top.make_folders(@folder(id), durable: false)
  out.top.save(@input(id, run.part), text_of(run), durable: false)

  // This gives the log the same permissions as a part. One that `exec.start` made would be private.
  out.top.save(@log(id), "", durable: false)

  input = out.path_of(@input(id, run.part))
  output = out.path_of(@output(id, run.part))
  log = out.path_of(@log(id))

  // In a tree, whatever the engraver starts ends with it, even if this program is killed. A helper
  // such as `tee` gets a second to finish.
  start = exec.Start { group: :tree(1s), output: :file(log, :append), error: :same_as_output }
  started =
    exec.start("{@options.program} {exec.any_argument(input)} {exec.any_argument(output)}", start)
  if not @running.add(id, started, @options.time_limit, exec.StopOptions { grace }) {
    panic("the plan never gives two runs the same id")
  }
}

pub fn Engravers.cancel(edit self, id: RunId) { @running.stop(id) }

// Returns once they have all gone, even in a canceled task.
pub fn Engravers.stop_all(edit self) { @running.stop_all() }

// Waits at most this long for a run to end, and returns all those that have.
pub fn Engravers.wait(edit self, time: Duration) -> List<(RunId, exec.RunResult)> {
  tasks.limit_waits(time, () => @running.wait())
  var ended = List<(RunId, exec.RunResult)>()
  while @running.next() is some(event) {
    if event is :exited(id, result) { ended.push((id, result)) }
  }

  ended
}

// Returns none if the engraver finished its work.
fn fault_in(ending: exec.RunResult) -> LogLine? {
  match ending.status {
    :exited(0) if ending.complete => none
    :exited(0) => "the engraver exited while a process of its own was still at work"
    :exited(code) => "the engraver exited with code {code}"
    :killed(signal) => "the engraver was killed by signal {signal}"
    :timed_out => "the engraver took too long"
    :needs_terminal => "the engraver needed the terminal"
    :too_large | :canceled => "the engraver was stopped"
    :not_runnable => "the engraver isn't a program that can be run"
    :failed(cause) => "the engraver couldn't be started: {cause}"
  }
}

// Returns the pages of a run that has ended.
pub fn Engravers.collect(
  self,
  id: RunId,
  part: Str,
  ending: exec.RunResult,
  out: OutputFolder,
) -> List<u8> {
  // Whatever a run that failed, timed out or was cut short left behind, it's never used.
  claim if succeeds {
    ending.status == :exited(0) and ending.complete and result.size > 0
  }

  // The pages are what was read from this run's folder, and no other's.
  claim if succeeds {
    any io.Folder.read(_, name, _) returned pages {
      name == "{@folder(id)}/{part}.pdf" and pages == result
    }
  }

  if fault_in(ending) is some(reason) { fail Failure { reason } }

  // Unlike a read by path, this refuses a pipe, which could block forever.
  pages = out.top.read(@output(id, part)) catch e {
    fail Failure { reason: "the engraver's output can't be read: {e.reason}" }
  }

  if pages.is_empty() { fail Failure { reason: "the engraver's output is empty" } }
  pages
}

// Moves what a run printed to logs/PART.log. A run that never started has no log.
pub fn Engravers.keep_log(self, id: RunId, part: Str, out: OutputFolder) {
  out.top.make_folders("logs", durable: false)
  out.top.rename(
    @log(id),
    "logs/{part}.log",
    durable: false,
  ) catch io.Error { reason: :missing, .. } {}
}

pub fn Engravers.remove_files(self, id: RunId, out: OutputFolder) {
  out.top.remove_tree(@folder(id), durable: false)
}
