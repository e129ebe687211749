// The rebuilder's life from start to stop, and its event loop while it watches.
import exec
import file_details
import io
import tasks
import ./engravers { Engravers }
import ./once
import ./plan { Plan }
import ./shelf { Shelf }
import ./worker { Summary, Worker, has_found_files_settled, was_published }

// Rebuilds the parts at each save, until the task is canceled, and then returns none. With
// `is_once`, it ends at its first set, which it returns, or else at its first problem.
pub fn run(options: worker.Options, is_once: Bool) -> Summary? {
  // However it ends, short of a panic, it waits for the engravers to go.
  claim after Engravers.start(_, _, _, _) returned _ { Engravers.stop_all called }

  // `--once` tries to publish once at most, and reports only the set that it published.
  claim if is_once { Shelf.publish.calls.size <= 1 }
  claim if succeeds and result is some(summary) { was_published(summary) }

  // Without it, a restart engraves everything.
  claim if not is_once { Plan.inherit never called }

  // The output folder's name may come to mean another folder, or none. So after it has been opened,
  // files are changed only through that open folder.
  claim never uses files except [
    files.read,
    Shelf.open,
    exec.start,
    file_details.make_symlink_below,
    io.Folder.lock,
    io.Folder.make_folders,
    io.Folder.save,
    io.Folder.sync,
    io.Folder.sync_tree,
    io.Folder.rename,
    io.Folder.remove,
    io.Folder.remove_tree,
    io.Folder.open_to_write,
    io.File.lock,
    io.File.write_at,
    io.File.resize,
  ]

  // The claims below are about these functions, so nothing may go around them.
  claim never uses Shelf.publish except [Worker.publish_if_ready]
  claim never uses Plan.revise except [Worker.adopt]
  claim never uses Plan.inherit except [Worker.inherit_current_set]
  claim never uses Engravers.cancel except [Worker.adopt]
  claim never uses Plan.finish except [Worker.start_runs, Worker.collect_ended_runs]
  claim never uses Engravers.collect except [Worker.collect_ended_runs]
  claim never uses Engravers.start except [Worker.start_runs]
  claim never uses Worker.start_runs except [take_watching_turn, once.take_turn]
  claim never uses Worker.publish_if_ready except [take_watching_turn, once.take_turn]

  var work = Worker.start(options)
  if is_once { once.take_turns(edit work) } else { watch(edit work) }
  work.stop()

  // Watching gets past this only if its folder was moved away, and was back by the time it stopped.
  if tasks.is_canceled() { return none }
  once.conclude(edit work)
}

fn watch(edit work: Worker) {
  while work.can_go_on() { take_watching_turn(edit work) }
}

fn take_watching_turn(edit work: Worker) {
  // Nothing is started or published unless this turn's look at the files found them settled.
  claim before Engravers.start(_, _, _, _) { has_found_files_settled() }
  claim before Shelf.publish(_, _) { has_found_files_settled() }

  _ = work.follow_saves()
  work.check_and_report()
  work.start_runs_and_publish()
  work.collect_ended_runs()
}
