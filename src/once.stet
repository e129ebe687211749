// `--once`, which differs from watching in just these ways:
// - It takes what pages it can from the current set.
// - It follows only two changes of the engraver.
// - It ends at its first set or its first problem, so its messages don't promise to go on.
// - It then reports that set, or why there's none.
import ./engravers { Engravers }
import ./saves { Watcher }
import ./shelf { Shelf }
import ./warnings { warn }
import ./worker { Summary, Worker, has_found_files_settled }

// Why there's no set to report.
pub data Unfinished { reason: Text }

// An engraver that changes itself would otherwise never let it end.
const max_engraver_changes = 2

spec fn has_tried_to_publish(work: Worker) -> Bool {
  work.last_published is not none or work.publish_failure is not none
}

pub fn take_turns(edit work: Worker) {
  work.makes_promises = false
  while work.can_go_on() and not is_done(work) {
    invariant Shelf.publish.calls.size <= if has_tried_to_publish(work) { 1 } else { 0 }

    take_turn(edit work)
  }
}

fn is_done(work: Worker) -> Bool { work.last_published is not none or work.has_problem() }

spec fn has_found_few_engraver_changes() -> Bool {
  last Watcher.poll(watcher) returned _ and watcher.engraver_changes < 3
}

pub fn take_turn(edit work: Worker) {
  // Nothing is started or published unless this turn's look at the files found them settled.
  claim before Engravers.start(_, _, _, _) { has_found_files_settled() }
  claim before Shelf.publish(_, _) { has_found_files_settled() }

  // Nor after the engraver's third change.
  claim before Engravers.start(_, _, _, _) { has_found_few_engraver_changes() }
  claim before Shelf.publish(_, _) { has_found_few_engraver_changes() }

  // The current set is looked at after every save, since one may undo an edit.
  if work.follow_saves() { work.inherit_current_set() }
  if work.watcher.engraver_changes > max_engraver_changes { work.has_restless_engraver = true }
  work.check_and_report()
  if is_done(work) { return }

  work.start_runs_and_publish()
  if is_done(work) { return }

  work.collect_ended_runs()
}

// No second set will follow, so a late save or a loss has to be reported.
pub fn conclude(edit work: Worker) -> Summary {
  summary = work.last_published else fail Unfinished { reason: work.progress().explanation() }
  if work.watcher.is_behind() {
    warn("the score or the engraver changed too late for set {summary.set}, so run this again")
  }

  if work.notice_loss() is some(missing) {
    fail Unfinished { reason: "{missing} has gone missing" }
  }

  summary
}
