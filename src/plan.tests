// Makes a revision from words such as "a1 b2", where each part is a letter and its music a digit.
fn revision_of(score: Str) -> Revision {
  var parts = Map<Text, Source>()
  for word in score.words() {
    parts[word[..1]] = Source { engraver: "v1", material: [word] }
  }

  Revision { score: score.bytes, parts }
}

fn plan_for(score: Str, max_running: Count = 2) -> Plan {
  var plan = Plan.new(Policy { max_running, max_attempts: 3 })
  _ = plan.revise(revision_of(score))
  plan
}

// Starts all that can start, and lists each run as its number and its material.
fn Plan.start_all(edit self) -> Text {
  var started = List<Text>()
  while @start_next(Clock.monotonic()) is some((id, run)) {
    started.push("{Int(id)}:{run.source.material[0]}")
  }

  started.join(" ")
}

// Ends a run with pages that say which run made them.
fn Plan.succeed(edit self, id: Int) -> Verdict {
  @finish(RunId(id), copy "run {id}".bytes, Clock.monotonic())
}

fn Plan.fail_run(edit self, id: Int) -> Verdict { @finish(RunId(id), none, Clock.monotonic()) }

fn Plan.pages(self) -> Text? {
  set = try @complete_set()
  set.parts.map((part, engraving) => "{part}={engraving.pages.utf8_lossy()}").sorted().join(", ")
}

expect Plan.new(Policy { max_running: 1, max_attempts: 1 }).pages() is none

test "parts start in the score's order, and the set waits for the last" {
  var plan = plan_for("c1 a1 b1")
  expect plan.start_all() == "1:c1 2:a1"
  expect plan.succeed(2) == :engraved and plan.start_all() == "3:b1"
  expect plan.succeed(3) == :engraved and plan.pages() is none
  expect plan.succeed(1) == :engraved and plan.pages() == "a=run 2, b=run 3, c=run 1"
}

test "a save keeps the parts and runs that it doesn't affect" {
  var plan = plan_for("a1 b1 c1 d1", max_running: 4)
  _ = plan.start_all()
  for id in [1, 4] { _ = plan.succeed(id) }
  expect plan.revise(revision_of("a1 b1 c2")) == [RunId(3)]
  expect plan.start_all() == "5:c2"
  for id in [5, 3, 2] { _ = plan.succeed(id) }
  expect plan.pages() == "a=run 1, b=run 2, c=run 5"
}

test "a canceled run keeps its place until it ends, and an undo doesn't bring it back" {
  var plan = plan_for("a1", max_running: 1)
  _ = plan.start_all()
  expect plan.revise(revision_of("a2")) == [RunId(1)]
  expect plan.revise(revision_of("a1")).is_empty() and plan.start_all() == ""
  expect plan.succeed(1) == :discarded and plan.pages() is none
  expect plan.start_all() == "2:a1"
}

test "a failed part is retried at growing intervals, and then waits for the next save" {
  var plan = plan_for("a1 b1")
  _ = plan.start_all()
  expect plan.succeed(2) == :engraved
  for (id, delay) in [(1, 1s), (3, 2s)] {
    expect plan.fail_run(id) == :retrying(delay)
    expect plan.start_next(Clock.monotonic() + delay - 100ms) is none
    expect plan.start_next(Clock.monotonic() + delay) is not none
  }

  expect plan.fail_run(4) == :given_up
  expect plan.start_next(Clock.monotonic() + 24h) is none and plan.pages() is none
  _ = plan.revise(revision_of("a1 b1"))
  expect plan.start_all() == "5:a1" and plan.fail_run(5) == :retrying(1s)
}

test "the delay before a retry stops growing at 30 s" {
  var plan = Plan.new(Policy { max_running: 1, max_attempts: 100 }), now = Clock.monotonic()
  _ = plan.revise(revision_of("a1"))
  for failures in 0..99 {
    delay = [1s, 2s, 4s, 8s, 16s].get(failures) else 30s
    (id, _) = plan.start_next(now) else panic("the part is due")
    expect plan.finish(id, none, now) == :retrying(delay)
    now += delay
    expect plan.start_next(now - 1ms) is none
  }
}

test "a part that's waiting for a retry doesn't hold up the others" {
  var plan = plan_for("a1 b1", max_running: 1)
  _ = plan.start_all()
  _ = plan.fail_run(1)
  expect plan.start_all() == "2:b1"
}

test "a canceled run's failure doesn't count against the newer revision" {
  var plan = plan_for("a1")
  _ = plan.start_all()
  _ = plan.revise(revision_of("a2"))
  expect plan.fail_run(1) == :discarded and plan.start_all() == "2:a2"
}
