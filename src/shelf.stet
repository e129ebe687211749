// The output folder. Each set is written in work/, moved whole to sets/NUMBER and never changed
// again. Pointing the link `current` at it is the one step that publishes it.
import file_changes
import file_details
import io
import ./plan { CompleteSet, Count }

// The system releases the lock however this process ends, so it's never left stale.
pub type Shelf { top: Path, lock: io.Lock, lock_file: io.Stat }

pub table Refusal | message: LogLine {
  in_use          | "another rebuilder is using it"
  has_other_files | "it has other files in it, so choose a new or empty folder"
  has_score       | "the score is inside it, where it could be removed"
  taken_away      | "it was removed or moved"
}

// Takes over the folder, and clears away whatever an earlier run left unfinished.
pub fn Shelf.open(top: Path) -> Shelf {
  // Things are removed from this folder, so it mustn't be anybody else's.
  file_changes.claim_folder(
    top,
    ".rebuild-parts",
    "Made by rebuild-parts",
  ) catch io.Error { reason: :not_empty, .. } {
    fail Refusal.has_other_files
  }

  lock = io.lock("{top}/.lock", 0s) catch io.Error { reason: :busy, .. } { fail Refusal.in_use }
  shelf = Shelf { top, lock, lock_file: io.stat("{top}/.lock") else fail Refusal.taken_away }
  shelf.clear_work()
  shelf
}

// Returns true if the folder has gone, so that the lock no longer keeps other rebuilders out. A
// disk that can't answer just now doesn't count.
pub fn Shelf.is_lost(self) -> Bool {
  found = io.stat("{@top}/.lock") catch _ { return false }
  not (found is some(file) and file.is_same_file(@lock_file))
}

pub fn Shelf.logs(self) -> Path { "{@top}/logs" }
pub fn Shelf.work(self) -> Path { "{@top}/work" }
pub fn Shelf.clear_work(self) { io.remove_tree(@work(), durable: false) }

// Returns none for a name that this program wouldn't have given a set.
fn number_in(name: Str) -> Int? {
  number = try name.to_int()
  if 1 <= number < Int.max_value() and name == "{number}" { number } else { none }
}

// Lists the numbers of the sets, oldest first.
fn Shelf.set_numbers(self) -> List<Int> {
  io.list_names("{@top}/sets").filter_map(name => number_in(name)).sorted()
}

// The names that README.md gives, for the claims. The code spells them out for itself.
fn score_file(folder: Path) -> Path { "{folder}/score.txt" }
fn pages_file(folder: Path, part: Str) -> Path { "{folder}/{part}.pdf" }
fn Shelf.current_link(self) -> Path { "{@top}/current" }
fn Shelf.set_folder(self, number: Int) -> Path { "{@top}/sets/{number}" }

spec fn was_saved(file: Path, contents: [u8]) -> Bool {
  any io.save(path, data, _) returned _ { path == file and data == contents }
}

fn write_set(folder: Path, set: CompleteSet) {
  claim if succeeds { io.sync_tree(folder) returned _ and io.save never failed }

  // Every part's pages are written under that part's name, and so is the score.
  claim if succeeds {
    was_saved(score_file(folder), set.score) and every part, engraving in set.parts {
      was_saved(pages_file(folder, part), engraving.pages)
    }
  }

  // Nothing else is: the folder starts empty, and the sync comes after the last write.
  claim never uses files except [io.remove_tree, io.make_folders, io.save, io.sync_tree]
  claim before io.remove_tree(_, _) { io.save never called }
  claim before io.save(path, data, _) {
    io.remove_tree(folder) returned _
      and io.sync_tree never called
      and ((path == score_file(folder) and data == set.score) or any part, engraving in set.parts {
        path == pages_file(folder, part) and data == engraving.pages
      })
  }

  io.remove_tree(folder, durable: false)
  io.make_folders(folder)
  io.save("{folder}/score.txt", set.score, durable: false)
  for part, engraving in set.parts {
    io.save("{folder}/{part}.pdf", engraving.pages, durable: false)
  }

  io.sync_tree(folder)
}

fn Shelf.point_current_at(self, number: Int) {
  // The switch is one durable rename of a finished link, so there's never a moment with no set.
  claim before io.rename(_, to, is_durable) {
    to == @current_link()
      and is_durable
      and any file_details.make_symlink_below(_, _, target) returned _ { target == "sets/{number}" }
  }

  claim if succeeds { io.rename returned _ }

  io.remove("{@top}/.next", durable: false)
  file_details.make_symlink_below(io.Folder.open_to_edit(@top), ".next", "sets/{number}")
  io.rename("{@top}/.next", "{@top}/current")
}

// Publishes a set, and returns its number. If this fails, `current` is the old set or the new one.
pub fn Shelf.publish(self, set: CompleteSet) -> Int {
  // Nothing is moved into view until the whole set has been written and synced.
  claim before io.rename(_, _, _) { write_set returned _ }
  claim before write_set(_, written) { identical(written, set) }

  // The link is only pointed at the folder that this set was written in.
  claim before Shelf.point_current_at(_, number) {
    any write_set(draft, _) returned _ {
      any io.rename(from, to, _) returned _ { from == draft and to == @set_folder(number) }
    }
  }

  claim if succeeds { Shelf.point_current_at(_, result) returned _ }

  // A link can't replace a folder. This says so before a whole set is written in vain.
  current: Path = "{@top}/current"
  if io.stat_no_follow(current)?.kind == :folder { fail io.error(current, :is_folder) }

  io.make_folders("{@top}/sets")
  number = (@set_numbers().last() else 0) + 1
  draft: Path = "{@work()}/draft"
  write_set(draft, set)
  {
    io.rename(draft, "{@top}/sets/{number}")
    @point_current_at(number)
  } catch e {
    @withdraw(number) catch _ {}  // The first failure is the one to report.
    fail e
  }

  number
}

// Removes a set that didn't become current, or else each failed try would leave one more behind.
fn Shelf.withdraw(self, number: Int) {
  // A rename can fail after it has happened, and then the set has to stay.
  claim before Shelf.remove_set(_, removed) {
    removed == number and any io.is_same_file(link, folder) returned false {
      link == @current_link() and folder == @set_folder(number)
    }
  }

  if not io.is_same_file("{@top}/current", "{@top}/sets/{number}") { @remove_set(number) }
}

// Removes all but the `keep` sets that end with the current one. The others are kept for a while so
// that someone who is printing one can finish.
pub fn Shelf.remove_old_sets(self, current: Int, keep: Count) {
  // The current set is never removed.
  claim before Shelf.remove_set(_, number) { number < current }

  older = @set_numbers().filter(number => number < current)
  for number in older.first_items(max(older.size - (keep - 1), 0)) { @remove_set(number) }
}

// Moves the set out of view first, so that a crash can't leave half of it in sets/.
fn Shelf.remove_set(self, number: Int) {
  discarded: Path = "{@work()}/discarded"
  io.remove_tree(discarded, durable: false)
  io.rename("{@top}/sets/{number}", discarded)
  io.remove_tree(discarded, durable: false)
}
