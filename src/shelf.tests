import system { FakeDisk }
import ./editions
import ./plan { Plan, Policy, Revision, Source }
import ./stands { Issued, SetNumber, Stands }
import ./sweeps { sweep_up_to }

with Fs, Disk, FileInfo, FileControl = FakeDisk.new()

// Publishes a set with a part for each word of the score. Every file's text is the whole score.
fn Shelf.publish_score(edit self, score: Str, engraver: Str = "") -> Int {
  var parts = Map<Text, Source>(), work = Plan.new(Policy { max_running: 1, max_attempts: 1 })
  for name in score.words() { parts[name] = Source { engraver, material: [] } }
  _ = work.revise(Revision { score: score.bytes, parts })
  now = Clock.monotonic()
  while work.start_next(now) is some((id, _)) { _ = work.finish(id, copy score.bytes, now) }
  @publish(work.complete_set() else panic("every part was engraved"))
}

fn Shelf.set_numbers(self) -> List<Int> { sets.numbers(@out) }

// Checks that a folder has a whole set and nothing else, and returns that set's score.
fn score_in(folder: Path) -> Text {
  score = io.read_text("{folder}/score.txt")
  pages = score.words().map(name => "{name}.pdf")
  expect io.list_names(folder) == (pages + ["score.txt"]).sorted()
  for name in pages { expect io.read_text("{folder}/{name}") == score }
  score
}

test "each set replaces the whole of the last, which stays as it was" {
  var shelf = Shelf.open("out")
  expect shelf.publish_score("horn oboe") == 1 and score_in("out/current") == "horn oboe"
  expect shelf.publish_score("horn tuba") == 2 and score_in("out/current") == "horn tuba"
  expect score_in("out/sets/1") == "horn oboe"
}

test "the next run goes on from the highest number, and clears unfinished work" {
  _ = Shelf.open("out").publish_score("horn")
  for path in ["sets/9/x", "sets/10/x", "sets/notes", "work/run/x"] { Fs.files["out/{path}"] = [] }
  var shelf = Shelf.open("out")
  expect not io.exists("out/work") and score_in("out/current") == "horn"
  expect shelf.publish_score("oboe") == 11
}

test "a folder that's in use or somebody else's is refused" {
  _shelf = Shelf.open("out")
  expect Shelf.open("out") fails lease.Refusal.in_use
  Fs.files["home/work/thesis"] = []
  expect Shelf.open("home") fails lease.Refusal.has_other_files
  expect io.exists("home/work/thesis")
}

test "a folder in the place of the link is left alone" {
  var shelf = Shelf.open("out")
  Fs.files["out/current/notes"] = []
  expect shelf.publish_score("horn") fails io.Error { reason: :is_folder, .. }
  expect io.exists("out/current/notes") and not io.exists("out/sets")
}

// The most changes to the disk that a step makes. Each sweep checks that it gets past its step.
const max_changes = 56             // to publish a set, with all that comes before and after it
const max_withdrawal_changes = 14  // to take back a set that wasn't published
const max_removal_changes = 24     // to remove two old sets

// `at` is how many of the step's changes were made before its trouble was due.
data Swept { at: Int, has_succeeded: Bool }

// Tries the step with each of its changes to the disk failing.
fn fail_each_change<E>(most: Int, step: fn() fails E) -> Swept {
  sweep = sweep_up_to(most)
  Fs.failing_changes = [sweep.at]
  has_succeeded = succeeds_in(step)
  has_failed_a_change = Fs.failing_changes.is_empty()
  Fs.failing_changes = []
  sweep.check(has_failed_a_change)
  expect has_succeeded or has_failed_a_change
  Swept { at: sweep.at, has_succeeded }
}

// The same, with the power cut at each change. The caller restarts the disk.
fn cut_power_at_each_change<E>(most: Int, step: fn() fails E) -> Swept {
  sweep = sweep_up_to(most)
  Disk.power_loss_after = sweep.at
  has_succeeded = succeeds_in(step)
  was_cut = is_power_off()
  sweep.check(was_cut)
  expect has_succeeded or was_cut
  Swept { at: sweep.at, has_succeeded }
}

fn succeeds_in<E>(step: fn() fails E) -> Bool {
  step() catch _ { return false }
  true
}

fn is_power_off() -> Bool {
  not succeeds_in(() => { _ = io.list_names(".") })
}

test "whenever the power fails, the current set is the old one or the new one" {
  _ = Shelf.open("out").publish_score("horn oboe")
  swept = cut_power_at_each_change(max_changes, () => {
    number = Shelf.open("out").publish_score("horn tuba")
    expect number == 2
  })

  Disk.restart(each(0..8))

  if swept.at == 0 { expect not swept.has_succeeded }
  score = score_in("out/current")
  expect score == "horn tuba" or (score == "horn oboe" and not swept.has_succeeded)
  for name in io.list_names("out/sets") { _ = score_in("out/sets/{name}") }
  _ = Shelf.open("out").publish_score("flute")
  expect score_in("out/current") == "flute"
}

test "whichever change to the disk fails, a whole set is current and the next try works" {
  var shelf = Shelf.open("out")
  _ = shelf.publish_score("horn oboe")
  swept = fail_each_change(max_changes, () => {
    number = shelf.publish_score("horn tuba")
    expect number == 2
  })

  if swept.at == 0 { expect not swept.has_succeeded }
  score = score_in("out/current")
  expect score == "horn tuba" or (score == "horn oboe" and not swept.has_succeeded)
  _ = shelf.publish_score("flute")
  Disk.restart(0)
  expect score_in("out/current") == "flute"
}

test "a try that fails leaves no set behind, to fill the disk or push a published one out" {
  var shelf = Shelf.open("out")
  _ = shelf.publish_score("horn oboe")
  _ = fail_each_change(max_changes, () => { _ = shelf.publish_score("horn tuba") })

  published: List<Text> = if score_in("out/current") == "horn oboe" { ["1"] } else { ["1", "2"] }
  expect io.list_names("out/sets") == published
}

test "a number that was current isn't used again, even if its switch was reported as failed" {
  var shelf = Shelf.open("out")
  _ = shelf.publish_score("horn")
  _ = fail_each_change(max_changes, () => { _ = shelf.publish_score("oboe") })

  last = sets.current(shelf.out) else panic("a set is current")
  io.remove_tree("out/sets")
  expect shelf.publish_score("tuba") > last
}

test "a set that was left unpublished stays if somebody has pointed the link at it" {
  var shelf = Shelf.open("out")
  _ = shelf.publish_score("horn")
  file_details.make_symlink_below(shelf.out.top, ".next", "sets/1")
  io.remove("out/current")
  file_details.make_symlink(each<Path>("sets/1", "sets/1/", "/here/out/sets/1"), "out/current")
  expect shelf.publish_score("oboe") == 2 and score_in("out/sets/1") == "horn"
}

test "sets don't pile up on a disk that can't make the link" {
  var shelf = Shelf.open("out")
  Fs.supports_links = false
  for _ in 0..3 { expect shelf.publish_score("horn") fails io.Error { .. } }
  expect io.list_names("out/sets").is_empty()
}

test "sets are published and removed on a disk that can't sync folders" {
  Fs.can_sync_folders = false
  for _ in 0..3 {
    var shelf = Shelf.open("out")
    shelf.remove_old_sets(shelf.publish_score("horn"), 1)
  }

  expect io.list_names("out/sets") == ["3"] and score_in("out/current") == "horn"
}

test "only the newest sets are kept" {
  var shelf = Shelf.open("out")
  for _ in 0..11 { shelf.remove_old_sets(shelf.publish_score("horn"), 3) }
  expect io.list_names("out/sets") == ["10", "11", "9"]
  shelf.remove_old_sets(11, 1)
  expect io.list_names("out/sets") == ["11"] and score_in("out/current") == "horn"
}

fn engraver_of_horn(number: Int) -> Text? {
  origins.engravers_of(io.Folder.open_to_read("out"), number, "horn")?.get("horn")
}

test "a set's engraver is known for as long as the set is kept" {
  var shelf = Shelf.open("out")
  for version in 1..=3 {
    shelf.remove_old_sets(shelf.publish_score("horn", "v{version}"), 2)
  }

  expect io.list_names("out/.origins") == ["2", "3"]
  expect engraver_of_horn(2) == "v2" and engraver_of_horn(3) == "v3"
  expect origins.engravers_of(shelf.out.top, 3, "another score") is none
}

test "whenever the power fails, a set doesn't get the origin of a deleted one with its number" {
  _ = Shelf.open("out").publish_score("horn", "v1")
  for name in ["current", "sets"] { io.remove_tree("out/{name}") }
  _ = cut_power_at_each_change(max_changes, () => {
    _ = Shelf.open("out").publish_score("horn", "v2")
  })

  Disk.restart(each(0..8))
  if io.exists("out/sets/1") { expect engraver_of_horn(1) == "v2" }
}

// What goes wrong with one try, and after how many changes to the disk.
type Trouble =
  | no_trouble
  | one_error
  | two_errors(between: Changes)
  | errors_from_then_on
  | power_cut(seed: u8)

type Changes = Int where 0 <= it <= max_changes

// Opening the folder syncs it, so it matters whether a try is the same rebuilder's as the last.
data Try { trouble: Trouble, changes: Changes, is_after_restart: Bool = true }
type Tries = List<Try> where it.size <= 3

// `has_trouble_come` is false if the try ended before its trouble, or the second of two errors.
data Report { is_published: Bool, has_trouble_come: Bool }

fn Try.publish(self, edit running: Shelf?, score: Str, keep: Count) -> Report {
  if @is_after_restart { running = none }
  var shelf = running.take() else Shelf.open("out")
  before = Fs.changes_tried
  match @trouble {
    :no_trouble => {}
    :one_error => Fs.failing_changes = [@changes]
    :two_errors(between) => Fs.failing_changes = [@changes, between]
    :errors_from_then_on => Fs.failing_changes = [Int(@changes)] + List.filled(max_changes, 0)
    :power_cut(_) => Disk.power_loss_after = @changes
  }

  number = some(shelf.publish_score(score)) catch _ { none }
  if number is some(current) {
    shelf.remove_old_sets(current, keep) catch _ {}
  }

  changes_made = Fs.changes_tried - before
  has_trouble_come = match @trouble {
    :no_trouble => false
    :two_errors(between) => changes_made > @changes + 1 + between
    :one_error | :errors_from_then_on => changes_made > @changes
    :power_cut(_) => is_power_off()
  }

  Fs.failing_changes = []
  if @trouble is :power_cut(seed) { Disk.restart(Int(seed)) } else { running = shelf }
  Report { is_published: number is not none, has_trouble_come }
}

// Makes these tries between two that succeed, and checks which sets are left. Returns their
// reports.
fn check_sets_kept_after(troubled: List<Try>) -> List<Report> {
  keep = 3
  untroubled = Try { trouble: :no_trouble, changes: 0 }
  tries = [untroubled] + troubled + [untroubled]
  var were_current = List<Text>(), reported = Set<Text>(), reports = List<Report>()
  var running: Shelf? = none
  for draft, attempt in tries {
    report = attempt.publish(edit running, "horn-{draft}", keep)
    if report.is_published { reported.add("horn-{draft}") }
    reports.push(report)
    for name in io.list_names("out/sets") { _ = score_in("out/sets/{name}") }
    current = score_in("out/current")
    were_current.push_unique(current)

    // A power cut can undo a switch whose sync failed, and then nothing shows that it was made.
    if were_current.last() != current {
      undone = were_current.pop() else panic("it has the current one")
      expect attempt.trouble is :power_cut(_) and not reported.has(undone)
      expect were_current.last() == current
    }
  }

  running = none
  kept = Shelf.open("out").set_numbers().map(number => score_in("out/sets/{number}"))
  expect were_current.last() == "horn-{tries.size - 1}" and kept == were_current.last_items(keep)
  copy reports[1..reports.size - 1]
}

test "however tries fail, the sets that are kept are the last ones that were current" (
  trouble: Trouble,
  later_tries: Tries,
) {
  set_time_limit(120s)
  sweep = sweep_up_to(max_changes)
  reports = check_sets_kept_after([Try { trouble, changes: Changes(sweep.at) }] + later_tries)
  if trouble is not (:no_trouble | :two_errors(_)) { sweep.check(reports[0].has_trouble_come) }
}

test "a set is taken back if a power cut undoes its failed switch" {
  sweep = sweep_up_to(max_changes)
  reports = check_sets_kept_after([
    Try { trouble: :one_error, changes: Changes(sweep.at) },
    Try { trouble: :power_cut(0), changes: 0 },
  ])
  sweep.check(reports[0].has_trouble_come)
}

test "a set that can't be taken back at first doesn't return half removed" {
  sweep = sweep_up_to(max_changes)
  reports = check_sets_kept_after([
    Try { trouble: :power_cut(0), changes: Changes(sweep.at) },
    Try { trouble: :errors_from_then_on, changes: each(0..=max_withdrawal_changes) },
    // The power fails as soon as the next rebuilder has started.
    Try { trouble: :power_cut(255), changes: 1 },
  ])
  sweep.check(reports[0].has_trouble_come)
}

test "a set that a power cut left behind is taken back as early as the test above expects" {
  _ = Shelf.open("out").publish_score("horn")
  _ = cut_power_at_each_change(max_changes, () => { _ = Shelf.open("out").publish_score("oboe") })
  Disk.restart(0)

  var shelf = Shelf.open("out")
  before = Fs.changes_tried
  shelf.withdraw()
  expect Fs.changes_tried - before <= max_withdrawal_changes
}

test "a set whose move out of sets/ wasn't synced can't return without its mark" {
  var shelf = Shelf.open("out")
  _ = shelf.publish_score("horn")
  Fs.files["out/sets/2/score.txt"] = []
  file_details.make_symlink("sets/2", "out/.next")
  io.sync_tree("out")
  io.rename("out/sets/2", "out/work/unpublished", durable: false)

  _ = cut_power_at_each_change(max_withdrawal_changes, () => shelf.withdraw())
  Disk.restart(each(0..16))
  expect not io.exists("out/sets/2") or marks.is_marked(OutputFolder.open_to_read("out"), 2)
}

// Of the changes that a try makes, these move its set into sets/ and switch the link.
const first_move = 23
const changes_per_try = 31

test "a set is moved into sets/ where the next test expects" {
  var running: Shelf? = none
  _ = Try { trouble: :no_trouble, changes: 0 }.publish(edit running, "horn", 3)
  changes = each<Changes>(first_move - 1, changes_per_try)
  report = Try { trouble: :errors_from_then_on, changes }.publish(edit running, "oboe", 3)
  expect report.is_published == (changes == changes_per_try)
  expect io.exists("out/sets/2") == report.is_published
}

test "in one rebuilder, a publish fails, so does taking it back, and then the power is cut" {
  set_time_limit(300s)
  second_error = sweep_up_to(max_withdrawal_changes)
  cut = sweep_up_to(max_changes)
  reports = check_sets_kept_after([
    Try {
      trouble: :two_errors(Changes(second_error.at)),
      changes: each(first_move..changes_per_try),
    },
    Try {
      trouble: :power_cut(each<u8>(0, 255)),
      changes: Changes(cut.at),
      is_after_restart: false,
    },
  ])
  expect not reports[0].is_published
  second_error.check(reports[0].has_trouble_come)
  cut.check(reports[1].has_trouble_come)
}

test "a folder that somebody else put among the sets is left alone" {
  name: Text = each("01", "+1", "0", "-1", "concert")
  var shelf = Shelf.open("out")
  Fs.files["out/sets/{name}/notes"] = []
  for _ in 0..3 { shelf.remove_old_sets(shelf.publish_score("horn"), 1) }
  expect io.list_names("out/sets") == [name, "3"].sorted()
}

test "whenever the power fails, an old set is whole or gone" {
  var shelf = Shelf.open("out")
  for score in ["horn oboe", "horn tuba"] { _ = shelf.publish_score(score) }
  _ = cut_power_at_each_change(max_removal_changes, () => shelf.remove_old_sets(2, 1))
  Disk.restart(each(0..8))
  for name in io.list_names("out/sets") { _ = score_in("out/sets/{name}") }
  expect score_in("out/current") == "horn tuba"
}

test "an old set whose removal failed is whole or gone if the power is cut next" {
  var shelf = Shelf.open("out")
  for score in ["horn oboe", "horn tuba"] { _ = shelf.publish_score(score) }
  _ = fail_each_change(max_removal_changes, () => shelf.remove_old_sets(2, 1))

  Disk.restart(each(0..64))
  for name in io.list_names("out/sets") { _ = score_in("out/sets/{name}") }
}

test "an old set whose removal failed is whole or gone after a restart and a power cut" {
  {
    var shelf = Shelf.open("out")
    for score in ["horn oboe", "horn tuba"] { _ = shelf.publish_score(score) }
    _ = fail_each_change(max_removal_changes, () => shelf.remove_old_sets(2, 1))
  }

  _ = Shelf.open("out")
  Disk.restart(each(0..64))
  for name in io.list_names("out/sets") { _ = score_in("out/sets/{name}") }
}

test "an old set is whole or gone if the power fails as one rebuilder retries its removal" {
  var shelf = Shelf.open("out")
  for score in ["horn oboe", "horn tuba", "flute"] { _ = shelf.publish_score(score) }
  _ = fail_each_change(max_removal_changes, () => shelf.remove_old_sets(3, 1))

  _ = cut_power_at_each_change(max_removal_changes, () => shelf.remove_old_sets(3, 1))
  Disk.restart(each(0..8))
  for name in io.list_names("out/sets") { _ = score_in("out/sets/{name}") }
}

// Records that a part from each of these sets is on the stands.
fn Shelf.put_on_stands(self, numbers: [SetNumber]) {
  parts = Map.of(numbers, set => ("horn-{set}", Issued { set, fingerprint: "" }))
  record.save(@out.top, Stands { parts }, "no-model")
}

test "a set with a part on the stands is kept as well as the newest, until it has none there" {
  var shelf = Shelf.open("out")
  for _ in 0..6 { _ = shelf.publish_score("horn") }
  shelf.put_on_stands([1, 3, 6])
  shelf.remove_old_sets(6, 2)
  expect shelf.set_numbers() == [1, 3, 5, 6] and score_in("out/sets/1") == "horn"

  shelf.put_on_stands([3])
  shelf.remove_old_sets(shelf.publish_score("horn"), 2)
  expect shelf.set_numbers() == [3, 6, 7]
}

test "a set that has lost a file stays, and counts as one that's kept" {
  var shelf = Shelf.open("out")
  for _ in 0..2 { _ = shelf.publish_score("horn") }
  io.remove("out/sets/2/horn.pdf")
  shelf.remove_old_sets(shelf.publish_score("horn"), 2)
  expect shelf.set_numbers() == [2, 3]
}

test "no new set takes the number of a deleted one that's on the stands, even after a restart" {
  {
    var shelf = Shelf.open("out")
    for _ in 0..3 { _ = shelf.publish_score("horn") }
    shelf.put_on_stands([3, 1])
  }

  io.remove_tree("out/sets")
  expect Shelf.open("out").publish_score("oboe") == 4
}

test "while the record is unreadable, sets are published and none is removed" {
  var shelf = Shelf.open("out")
  io.save("out/.stands", each("", `{"parts":{`))
  for _ in 0..3 {
    expect shelf.remove_old_sets(shelf.publish_score("horn"), 1) fails record.Unreadable { .. }
  }

  expect shelf.set_numbers() == [1, 2, 3]
}

test "while an issue holds the lock, sets are published and their removal is put off" {
  var shelf = Shelf.open("out")
  {
    _lock = io.lock("out/")
    for _ in 0..2 { shelf.remove_old_sets(shelf.publish_score("horn"), 1) }
    expect shelf.set_numbers() == [1, 2]
  }

  shelf.remove_old_sets(shelf.publish_score("horn"), 1)
  expect shelf.set_numbers() == [3]
}

test "a set that's marked as unpublished stays if it's on the stands" {
  var shelf = Shelf.open("out")
  for score in ["horn", "oboe"] { _ = shelf.publish_score(score) }
  file_details.make_symlink_below(shelf.out.top, ".next", "sets/1")
  shelf.put_on_stands([1])
  expect shelf.publish_score("tuba") == 3 and score_in("out/sets/1") == "horn"
}

test "a record that wasn't synced can't be undone by a power cut once its old set has gone" {
  var shelf = Shelf.open("out")
  for score in ["horn", "oboe"] { _ = shelf.publish_score(score) }
  shelf.put_on_stands([1])
  shelf.out.top.save("draft", `{"parts":{}}`)
  shelf.out.top.rename("draft", ".stands", durable: false)
  shelf.remove_old_sets(2, 1)
  expect shelf.set_numbers() == [2]

  Disk.restart(each(0..16))
  expect record.load(io.Folder.open_to_read("out")).parts.is_empty()
}

fn leave_read_only_notes(folder: Path) {
  io.make_folders("{folder}/notes")
  if not io.exists("{folder}/notes/bowings") { io.save("{folder}/notes/bowings", "") }
  file_details.chmod("{folder}/notes", 0o555)
}

test "read-only notes in an old set hold up no later removal, nor the try after one that fails" {
  var shelf = Shelf.open("out")
  _ = shelf.publish_score("horn")
  leave_read_only_notes("out/sets/1")
  shelf.remove_old_sets(shelf.publish_score("oboe"), 1) catch _ {}

  _ = fail_each_change(max_changes, () => { _ = shelf.publish_score("tuba") })

  number = shelf.publish_score("flute")
  shelf.remove_old_sets(number, 1)
  expect shelf.set_numbers() == [number] and score_in("out/current") == "flute"
}

// Something that can't be removed. The newest set may be one that a failed try has left behind.
type Obstacle =
  | protected_oldest
  | protected_newest
  | notes_in_oldest
  | notes_in_newest
  | notes_in_work
  | stray_origin

fn Obstacle.put_in(self, shelf: Shelf) {
  io.make_folders("out/work")
  numbers = shelf.set_numbers()
  set: Path = "out/sets/{numbers[if self is :protected_oldest | :notes_in_oldest { 0 } else { numbers.size - 1 }]}"
  match self {
    :protected_oldest | :protected_newest => file_details.chmod(set, 0o555)
    :notes_in_oldest | :notes_in_newest => if not is_protected(set) { leave_read_only_notes(set) }
    :notes_in_work => for entry in io.list("out/work") {
      if entry.stat.kind is :folder { leave_read_only_notes("out/work/{entry.name}") }
    }
    :stray_origin => leave_read_only_notes("out/.origins/0")
  }

  io.sync_tree("out")
}

fn is_protected(set: Path) -> Bool { file_details.metadata(set, follow: false)?.mode == 0o555 }

fn current_score() -> Text { io.read_text("out/current/score.txt") }

// Each round has a try that may fail, then an obstacle, and then a try on a disk that works.
// Returns the report of each round's first try.
fn check_sets_kept_despite(rounds: [(Try, Obstacle)]) -> List<Report> {
  keep = 2
  var running: Shelf? = none
  untroubled = Try { trouble: :no_trouble, changes: 0, is_after_restart: false }
  var were_current: List<Text> = ["first", "second"]
  for score in were_current {
    expect untroubled.publish(edit running, score, keep).is_published
  }

  var protected = Set<Int>(), reports = List<Report>()
  for round, (attempt, obstacle) in rounds {
    reports.push(attempt.publish(edit running, "troubled-{round}", keep))
    were_current.push_unique(current_score())
    shelf = running.take() else Shelf.open("out")
    obstacle.put_in(shelf)
    protected.extend(shelf.set_numbers().filter(number => is_protected("out/sets/{number}")))
    running = shelf

    expect untroubled.publish(edit running, "untroubled-{round}", keep).is_published
    were_current.push("untroubled-{round}")
    expect score_in("out/current") == "untroubled-{round}"

    // What's left is the newest sets that were current, and the protected ones as they were.
    out = OutputFolder.open_to_read("out")
    var newest = Set.of(were_current.last_items(keep)), unseen = copy protected
    for name in out.top.list_names("sets") {
      number = sets.number_in(name) else panic("{name} isn't a set")
      score = out.top.read_text("sets/{name}/score.txt")
      expect out.top.read_text("sets/{name}/{score}.pdf") == score
      expect newest.swap_remove(score) or protected.has(number)
      expect unseen.swap_remove(number) == is_protected("out/sets/{name}")
      if not were_current.has(score) {
        expect editions.load(out, number) fails editions.Unusable.never_current(number)
      }
    }

    expect newest.is_empty() and unseen.is_empty()
    expect out.top.list_names(".origins").filter(name => name != "0") == out.top.list_names("sets")
  }

  reports
}

type Rounds = List<(Try, Obstacle)> where it.size <= 4

test "whatever can't be removed, and however tries fail, no other set is affected" (
  rounds: Rounds,
) {
  set_time_limit(120s)
  _ = check_sets_kept_despite(rounds)
}

test "wherever a try stops, what it left behind holds nothing up if it can't be removed" {
  set_time_limit(120s)
  sweep = sweep_up_to(max_changes)
  trouble = each<Trouble>(:errors_from_then_on, :power_cut(255))
  reports = check_sets_kept_despite([
    (Try { trouble, changes: Changes(sweep.at), is_after_restart: false }, each(Obstacle.all)),
    (Try { trouble: :no_trouble, changes: 0, is_after_restart: each(false, true) }, :stray_origin),
  ])
  sweep.check(reports[0].has_trouble_come)
}

test "whichever change fails as old sets are removed, the next removal makes up for it" {
  var shelf = Shelf.open("out")
  for score in ["horn", "oboe"] { _ = shelf.publish_score(score) }
  _ = fail_each_change(max_removal_changes, () => shelf.remove_old_sets(2, 1))

  shelf.remove_old_sets(shelf.publish_score("tuba"), 1)
  expect shelf.set_numbers() == [3] and io.list_names("out/work").is_empty()
}

test "what one rebuilder left stuck in work/ isn't in the way of another that does just the same" {
  for _ in 0..3 {
    var shelf = Shelf.open("out")
    number = shelf.publish_score("horn")
    shelf.remove_old_sets(number, 1)
    expect shelf.set_numbers() == [number]
    leave_read_only_notes("out/sets/{number}")
  }
}
