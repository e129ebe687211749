// Decides what to engrave, what to cancel and when a set is complete. It knows nothing about
// processes or files, so its rules can be proved.
import backoff

const first_retry_delay = 1s
const longest_retry_delay = 30s

// Everything that a part depends on. `engraver` tells one version of that program from another.
pub data Source { engraver: Text, material: List<Text> }

// One save of the score, and the source of each of its parts by name.
pub data Revision { score: List<u8>, parts: Map<Text, Source> }

pub type RunId = distinct Int
pub data Run { part: Text, source: Source, is_canceled: Bool = false }

// The pages that a run made, with the source that it was given. They're `is_inherited` if they were
// taken from a set that an earlier rebuilder published.
pub data Engraving { source: Source, pages: List<u8>, is_inherited: Bool = false }

pub type Count = Int where it >= 1
pub data Policy { max_running: Count, max_attempts: Count }

// A part's failures since the last save.
data Failures { count: Count, retry_at: MonotonicTime }

// A canceled run stays in `runs`, and keeps its place, until its engraver has really gone.
pub type Plan {
  policy: Policy,
  pub readonly revision: Revision,
  runs: Map<RunId, Run> = Map(),
  next_id: Int = 1,
  engravings: Map<Text, Engraving> = Map(),
  failures: Map<Text, Failures> = Map(),
}
  claim @runs.size <= @policy.max_running
  claim every id, _ in @runs { Int(id) < @next_id }

  // Neither a finished part nor a run that's still wanted is ever out of date.
  claim every part, engraving in @engravings { @revision.parts.get(part) == engraving.source }
  claim every _, run in @runs {
    run.is_canceled or @revision.parts.get(run.part) == run.source
  }

  // A part is never engraved twice at once, or again while it has pages.
  claim every id, run in @runs {
    run.is_canceled
      or (not @engravings.has(run.part) and every other_id, other in @runs {
        other_id == id or other.is_canceled or other.part != run.part
      })
  }

// The plan for a score that hasn't been read yet.
pub fn Plan.new(policy: Policy) -> Plan {
  Plan { policy, revision: Revision { score: [], parts: Map() } }
}

fn Run.is_made_obsolete_by(self, revision: Revision) -> Bool {
  not @is_canceled and revision.parts.get(@part) != @source
}

// Moves on to a newer save, and returns the runs that it has made obsolete.
pub fn Plan.revise(edit self, take revision: Revision) -> List<RunId> {
  claim identical(@revision, old revision) and @failures.is_empty()

  // Exactly the parts whose source is unchanged are kept.
  claim every part: Text {
    @engravings.get(part)
      == if @revision.parts.get(part) == (old @revision).parts.get(part) {
        (old @engravings).get(part)
      } else {
        none
      }
  }

  // Exactly the outdated runs are canceled, and a later save never brings one back.
  claim every id, run in old @runs {
    is_outdated = @revision.parts.get(run.part) != run.source
    @runs.get(id) == Run { ..run, is_canceled: run.is_canceled or is_outdated }
      and result.has(id) == (is_outdated and not run.is_canceled)
  }

  claim @runs.size == (old @runs).size

  obsolete = @runs.keys().filter(id => @runs[id].is_made_obsolete_by(revision))
  for _, edit run in @runs {
    if run.is_made_obsolete_by(revision) { run.is_canceled = true }
  }

  @engravings.retain((part, engraving) => revision.parts.get(part) == engraving.source)
  @failures.clear()
  @revision = revision
  obsolete
}

fn Plan.is_due(self, part: Text, now: MonotonicTime) -> Bool {
  // Only its pages, a live run, its retry delay or its last attempt can hold a part back.
  claim result
    == (not @engravings.has(part)
      and (every _, run in @runs { run.is_canceled or run.part != part })
      and if @failures.get(part) is some(past) {
        past.count < @policy.max_attempts and now >= past.retry_at
      })

  if @failures.get(part) is some(past) {
    if past.count >= @policy.max_attempts or now < past.retry_at { return false }
  }

  not @engravings.has(part) and not @runs.any((_, run) => run.part == part and not run.is_canceled)
}

// Takes pages from an earlier set in place of a run, if they were made from the part's own source.
pub fn Plan.inherit(edit self, part: Text, take earlier: Engraving, now: MonotonicTime) {
  // A part that's waiting for a run takes the pages, and no other part changes.
  claim every name: Text {
    is_taken =
      name == part and @revision.parts.get(part) == (old earlier).source and old @is_due(part, now)
    @engravings.get(name) == if is_taken { some(old earlier) } else { (old @engravings).get(name) }
  }

  claim identical(@revision, old @revision) and identical(@runs, old @runs)
  claim identical(@failures, old @failures)

  if @revision.parts.get(part) == earlier.source and @is_due(part, now) {
    @engravings[part] = earlier
  }
}

// Returns the run to start for the first part that needs one, if there's room.
pub fn Plan.start_next(edit self, now: MonotonicTime) -> (RunId, Run)? {
  claim (result is not none)
    == old (@runs.size < @policy.max_running
      and any part, _ in @revision.parts { @is_due(part, now) })

  // The run is new and up to date, and its part is neither engraved nor being engraved already.
  claim if result is some((id, run)) {
    not (old @runs).has(id)
      and @runs.get(id) == run
      and not run.is_canceled
      and @revision.parts.get(run.part) == run.source
      and not @engravings.has(run.part)
      and every _, other in old @runs { other.is_canceled or other.part != run.part }
  }

  // A part that keeps failing isn't tried forever, or before its time.
  claim if result is some((_, run)) and @failures.get(run.part) is some(past) {
    past.count < @policy.max_attempts and now >= past.retry_at
  }

  claim every id, run in old @runs { @runs.get(id) == run }
  claim @runs.size == (old @runs).size + if result is none { 0 } else { 1 }
  claim identical(@failures, old @failures)
  claim identical(@engravings, old @engravings) and identical(@revision, old @revision)

  if @runs.size >= @policy.max_running { return none }
  part = try @revision.parts.keys().first_where(name => @is_due(name, now))
  id = RunId(@next_id)
  run = Run { part, source: @revision.parts[part] }
  @next_id += 1
  @runs[id] = run
  (id, run)
}

pub fn Plan.run(self, id: RunId) -> read Run? { @runs.get(id) }

// The parts that have run out of attempts since the last save.
pub fn Plan.given_up_parts(self) -> List<Text> {
  claim every part: Text {
    result.has(part) == (@failures.get(part) is some(past) and past.count >= @policy.max_attempts)
  }

  @failures.keys().filter(part => @failures[part].count >= @policy.max_attempts)
}

// What became of a run that has ended.
pub type Verdict = engraved | discarded | retrying(delay: Duration) | given_up

fn retry_delay(failures: Count) -> Duration {
  // The delays are written out, so that a change to the constants is caught.
  claim result == match failures {
    1 => 1s
    2 => 2s
    3 => 4s
    4 => 8s
    5 => 16s
    else => 30s
  }

  backoff.delay_after(failures, first_retry_delay, longest_retry_delay)
}

// Records the end of a run. `pages` is none unless it succeeded.
pub fn Plan.finish(edit self, id: RunId, take pages: List<u8>?, now: MonotonicTime) -> Verdict {
  require @runs.has(id)

  // Pages are kept only from a run that succeeded and was never canceled, under its own source.
  claim every part: Text {
    ended = (old @runs)[id]
    if part == ended.part and not ended.is_canceled and old pages is some(made) {
      @engravings.get(part) == Engraving { source: ended.source, pages: made }
    } else {
      @engravings.get(part) == (old @engravings).get(part)
    }
  }

  claim every other: RunId {
    @runs.get(other) == if other == id { none } else { (old @runs).get(other) }
  }

  claim identical(@revision, old @revision)

  // The verdict, which the user is told, is true.
  claim (result is :discarded) == (old @runs)[id].is_canceled
  claim (result is :engraved) == (not (old @runs)[id].is_canceled and old pages is not none)

  // Each failure of a wanted run counts once, and the part is given up only at its last attempt.
  claim every part: Text {
    before = (old @failures).get(part)
    if part == (old @runs)[id].part and result is :retrying(_) | :given_up {
      @failures.get(part) is some(past)
        and past.count == (before?.count else 0) + 1
        and past.retry_at == now + retry_delay(past.count)
        and (result is :given_up) == (past.count >= @policy.max_attempts)
    } else {
      @failures.get(part) == before
    }
  }

  // A failing engraver isn't run in a tight loop, and one that has recovered isn't kept waiting.
  claim if result is :retrying(delay) { 1s <= delay <= 30s }

  run = @runs.swap_remove(id) else panic("it was required to be running")
  if run.is_canceled { return :discarded }
  if take pages is some(made) {
    @engravings[run.part] = Engraving { source: run.source, pages: made }
    return :engraved
  }

  count = (@failures.get(run.part)?.count else 0) + 1
  delay = retry_delay(count)
  @failures[run.part] = Failures { count, retry_at: now + delay }
  if count < @policy.max_attempts { :retrying(delay) } else { :given_up }
}

// Only `complete_set` can make one of these, and nothing else can be published.
pub check CompleteSet { pub score: [u8], pub parts: read Map<Text, Engraving> }

pub fn Plan.complete_set(self) -> CompleteSet? {
  claim (result is not none)
    == (@revision.parts.size > 0 and every part, _ in @revision.parts { @engravings.has(part) })

  // No player is left out or handed a part from another revision, and there's no stray part.
  claim if result is some(set) {
    set.score == @revision.score
      and identical(set.parts, @engravings)
      and (every part, source in @revision.parts { set.parts.get(part)?.source == source })
      and every part, _ in set.parts { @revision.parts.has(part) }
  }

  if @revision.parts.is_empty() { return none }
  if not @revision.parts.all((part, _) => @engravings.has(part)) { return none }
  CompleteSet { score: @revision.score, parts: @engravings }
}
