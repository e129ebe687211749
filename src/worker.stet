// The steps of the event loop. They carry out the plan, and tell it about each save and each run
// that ends. rebuilder.stet takes them in turn while it watches, and once.stet does for `--once`.
import io
import system
import tasks
import ./editions
import ./engravers { Engravers }
import ./lease
import ./losses { Watched }
import ./output { OutputFolder }
import ./plan { Plan, Revision, RunId, Source }
import ./record
import ./saves { Save, Watcher }
import ./score
import ./scraps
import ./sets
import ./shelf { Shelf }
import ./status { Board, Progress, ScoreProblem }
import ./warnings { warn }

pub data Options {
  score: Path,
  out: Path,
  engraver: engravers.Options,
  policy: plan.Policy,
  kept_sets: plan.Count,
}

// `engraved` counts the set's parts that weren't taken from an earlier set.
pub data Summary { set: Int, engraved: Int, parts: Int }

// How long to wait after a set couldn't be published, as on a full disk.
const publish_retry_delay = 5s

// How often to check that the last set is still there.
const loss_check_interval = 1s

// How long an `rm -r` has to finish, so that it doesn't take the new set too.
const republish_delay = 200ms

pub type Worker {
  pub readonly watcher: Watcher,
  plan: Plan,
  engravers: Engravers,
  shelf: Shelf,
  kept_sets: plan.Count,
  // Whether a message may say that the worker will wait or try again.
  pub makes_promises: Bool = true,
  // The save that the plan is for.
  save: Save? = none,
  // The earliest time to publish its set, or none once that has been done.
  publish_at: MonotonicTime? = none,
  watched: Watched,
  check_for_loss_at: MonotonicTime,
  board: Board,
  // Why the last reading of the score wasn't adopted.
  score_problem: ScoreProblem? = none,
  // The engraver has changed too often to be followed any more.
  pub has_restless_engraver: Bool = false,
  // Why the last try to publish this save's set failed.
  pub readonly publish_failure: io.Error? = none,
  pub readonly last_published: Summary? = none,
}
  claim if @save is some(save) {
    is_revision_of(@plan.revision, save)
  } else {
    @plan.revision.parts.is_empty()
  }

pub spec fn was_published(summary: Summary) -> Bool {
  any Shelf.publish(_, set) returned number {
    number == summary.set and set.parts.size == summary.parts
  }
}

pub fn Worker.start(options: Options) -> Worker {
  watcher = Watcher.new(options.score, options.engraver.program)
  if io.exists(options.out) and io.is_within(options.score, options.out) {
    fail lease.Refusal.has_score
  }

  opened = Shelf.open(options.out)
  Worker {
    watcher,
    plan: Plan.new(options.policy),
    engravers: Engravers.new(options.engraver),
    watched: Watched.at_start(opened.out),
    shelf: opened,
    kept_sets: options.kept_sets,
    check_for_loss_at: Clock.monotonic(),
    board: Board.new(),
  }
}

pub fn Worker.can_go_on(self) -> Bool { not tasks.is_canceled() and not @shelf.is_lost() }

// Waits for the engravers to go, and tidies up. Fails if the output folder has been taken away.
pub fn Worker.stop(edit self) {
  @engravers.stop_all()
  if @shelf.is_lost() { fail lease.Refusal.taken_away }
  as_cleanup(() => scraps.wipe_work_folder(@shelf.out) catch e { Log.line("can't remove {e}") })
}

pub spec fn has_found_files_settled() -> Bool {
  last Watcher.poll(watcher) returned _ and not watcher.is_settling
}

// Looks at the score and the engraver. Returns true if that found a good save.
pub fn Worker.follow_saves(edit self) -> Bool {
  reading = @watcher.poll() else return false
  @notice(reading)
  @score_problem is none
}

// Checks for a loss if that's due, and tells `reprint` how things stand.
pub fn Worker.check_and_report(edit self) {
  if Clock.monotonic() >= @check_for_loss_at { @check_for_loss() }
  @board.show(@shelf.out.top, @progress())
}

pub fn Worker.start_runs_and_publish(edit self) {
  // While a save is settling, anything that was started or published might be obsolete already.
  if @watcher.is_settling { return }
  @start_runs()
  @publish_if_ready()
}

// Returns true if something keeps the last save from being published, for now.
pub fn Worker.has_problem(self) -> Bool {
  @score_problem is not none
    or @has_restless_engraver
    or @publish_failure is not none
    or not @plan.given_up_parts().is_empty()
}

pub fn Worker.progress(self) -> Progress {
  Progress {
    score_problem: @score_problem,
    has_restless_engraver: @has_restless_engraver,
    given_up: @plan.given_up_parts().sorted(),
    publish_failure: @publish_failure,
    has_work_left: @watcher.is_settling or @publish_at is not none,
  }
}

// What a message says will happen next, unless the worker is about to exit instead.
fn Worker.promise(self, sequel: LogLine) -> LogLine {
  if @makes_promises { sequel } else { "" }
}

// The revision has the save's text and its parts, no more, each with the sections meant for it.
spec fn is_revision_of(revision: Revision, save: Save) -> Bool {
  score.parse(save.score) returns parsed
    and revision.score == save.score
    and (every part: Text { revision.parts.has(part) == parsed.has_part(part) })
    and every part, source in revision.parts {
      source.engraver == save.engraver and source.material == parsed.sections_meant_for(part)
    }
}

fn revision_of(save: Save) -> Revision {
  claim succeeds == (score.parse(save.score) succeeds)
  claim if succeeds { is_revision_of(result, save) }

  parsed = score.parse(save.score)
  parts = Map.of(
    parsed.part_names(),
    name => (name, Source { engraver: save.engraver, material: parsed.material_for(name) }),
  )
  Revision { score: save.score, parts }
}

fn Worker.notice(edit self, reading: saves.Reading) {
  @score_problem = match reading {
    :saved(save) => @adopt(save).map(mistake => ScoreProblem.mistake(mistake))
    :unreadable(e) => {
      if @makes_promises { warn("waiting for {e}") }
      if @watcher.lacks_only_engraver() { :no_engraver(e) } else { :unreadable(e) }
    }
  }

  // If that score was no use, work goes on with the last good one. A new engraver still has to
  // start it over, or the set would mix the work of two.
  engraver = @watcher.engraver_identity() else return
  if @save is some(last) and last.engraver != engraver { _ = @adopt(Save { ..last, engraver }) }
}

// Returns the save's mistake, if it has one.
fn Worker.adopt(edit self, save: Save) -> score.Mistake? {
  // Every good save reaches the plan, even one that repeats the last, and a bad one changes
  // nothing.
  claim if score.parse(save.score) succeeds {
    @save == save and Plan.revise called
  } else {
    identical(self, old self)
  }

  claim (result is none) == (score.parse(save.score) succeeds)

  // A new save is owed a set, and repeating one neither adds to that debt nor clears it.
  claim if @save == old @save { @publish_at == old @publish_at } else { @publish_at is not none }

  // The engravers that are stopped are exactly those whose runs the plan has canceled.
  claim before Engravers.cancel(_, id) {
    any Plan.revise(_, _) returned obsolete { obsolete.has(id) }
  }

  claim after Plan.revise(_, _) returned obsolete {
    every id in obsolete { Engravers.cancel(_, id) called }
  }

  revision = revision_of(save) catch mistake {
    warn("ignored a save: {mistake}")
    return mistake
  }

  Log.line(
    "read a score with {system.unquoted_line(revision.parts.size.with_noun("part", "parts"))}"
  )
  for id in @plan.revise(revision) { @engravers.cancel(id) }

  // Saving the same score again gives failed parts another chance, but doesn't repeat a set.
  if @save != save {
    @publish_at = Clock.monotonic()
    @publish_failure = none
  }

  @save = save
  none
}

// Takes pages from the current set for each waiting part that it has the same source for.
pub fn Worker.inherit_current_set(edit self) {
  claim before Plan.inherit(_, part, earlier, _) {
    last editions.current_engravings returned found and found.has((part, earlier))
  }

  for (part, earlier) in editions.current_engravings(@shelf.out) {
    @plan.inherit(part, earlier, Clock.monotonic())
  }
}

fn Worker.start_runs(edit self) {
  // Each engraver is started with the id and the material that the plan has just given out.
  claim before Engravers.start(_, id, next, _) {
    last Plan.start_next returned started and started == (id, next)
  }

  // A run that couldn't be started has no pages.
  claim before Plan.finish(_, _, pages, _) { pages is none }

  while not tasks.is_canceled() and @plan.start_next(Clock.monotonic()) is some((id, next)) {
    @engravers.start(id, next, @shelf.out) catch e {
      @end_run(id, next.part, none, "can't write {e}")
    }
  }
}

// Waits for a run to end, or else until it's time to look at the files again.
pub fn Worker.collect_ended_runs(edit self) {
  // A run's pages are collected by how that run ended, and the plan gets them under the same id.
  claim before Engravers.collect(_, id, _, ending, _) {
    last Engravers.wait returned ended and ended.has((id, ending))
  }

  claim before Plan.finish(_, id, pages, _) {
    if pages is some(made) { last Engravers.collect(_, id, _, _, _) returned made }
  }

  for (id, ending) in @engravers.wait(saves.poll_interval) {
    part = copy (@plan.run(id) else panic("every engraver is in the plan")).part
    pages = @engravers.collect(id, part, ending, @shelf.out) catch failure {
      @end_run(id, part, none, failure.reason)
      continue
    }

    @end_run(id, part, pages, "engraved")
  }
}

// `pages` is none if the run failed, and `news` then says why.
fn Worker.end_run(edit self, id: RunId, part: Str, take pages: List<u8>?, news: LogLine) {
  name = system.unquoted_line(part)
  verdict = @plan.finish(id, pages, Clock.monotonic())
  match verdict {
    :engraved => Log.line("{name}: {news}")
    :discarded => Log.line("{name}: canceled by a newer save")
    :retrying(delay) => warn("{name}: {news}; trying again in {delay}")
    :given_up => warn("{name}: {news}; giving up{@promise(" until the next save")}")
  }

  if verdict is not :discarded {
    @engravers.keep_log(id, part, @shelf.out) catch e { warn("can't keep the log {e}") }
  }

  @engravers.remove_files(id, @shelf.out) catch e { warn("can't remove {e}") }
}

// Returns the name of something that has gone from the last set since the last call.
pub fn Worker.notice_loss(edit self) -> Text? { @watched.notice_loss(@shelf.out) }

// Returns true if it had a loss to report.
fn report_loss(edit watched: Watched, out: OutputFolder) -> Bool {
  missing = watched.notice_loss(out) else return false
  warn("{missing} has gone missing, so a new set will follow")
  true
}

fn Worker.check_for_loss(edit self) {
  // A loss makes a set owed again, and nothing else here does.
  claim if (any Watched.notice_loss(_, _) returned missing { missing is not none }) {
    @publish_at is not none
  } else {
    @publish_at == old @publish_at
  }

  // The finished parts are kept for that set.
  claim identical(@plan, old @plan)

  if report_loss(edit @watched, @shelf.out) { @publish_at = Clock.monotonic() + republish_delay }
  @board.check_for_loss(@shelf.out.top)
  @check_for_loss_at = Clock.monotonic() + loss_check_interval
}

fn Worker.publish_if_ready(edit self) {
  // What's published is the adopted save: all its parts, each made from its own sections.
  claim before Shelf.publish(_, set) {
    (old @save) is some(save)
      and is_revision_of((old @plan).revision, save)
      and set.score == save.score
      and every part: Text {
        set.parts.get(part)?.source == (old @plan).revision.parts.get(part)
      }
  }

  // A set stops being owed only once it has been published.
  claim if old @publish_at is not none and @publish_at is none { Shelf.publish returned _ }

  // Old sets are counted back from the one that has just become current.
  claim before Shelf.remove_old_sets(_, current, _) {
    last Shelf.publish returned number and number == current
  }

  if Clock.monotonic() < (@publish_at else return) { return }
  set = @plan.complete_set() else return
  _ = report_loss(edit @watched, @shelf.out)  // The new set would hide a loss since the last check.
  number = @shelf.publish(set) catch e {
    @publish_at = Clock.monotonic() + publish_retry_delay
    @publish_failure = e
    return warn("can't publish: {e}{@promise("; trying again in {publish_retry_delay}")}")
  }

  Log.line("published set {number}")
  @watched = :link_and_files(sets.files_of(number, set))
  engraved = set.parts.count((_, engraving) => not engraving.is_inherited)
  @last_published = Summary { set: number, engraved, parts: set.parts.size }
  @publish_at = none
  @publish_failure = none
  @shelf.remove_old_sets(number, @kept_sets) catch e {
    match e {
      record.Unreadable(cause) => warn("removing no sets, since {cause}")
      io.Error(cause) => warn("can't remove {cause}")
    }
  }
}
