// Publishes sets. Each is written in work/, moved whole to sets/NUMBER and never changed again.
// Pointing the link `current` at it is the one step that publishes it.
part removals

import file_details
import io
import ./lease { Lease }
import ./marks
import ./origins
import ./output { OutputFolder }
import ./plan { CompleteSet, Count }
import ./record
import ./scraps { Scraps, has_synced_removals }
import ./sets
import ./warnings { warn }

pub type Shelf {
  pub readonly out: OutputFolder,
  hold: Lease,
  scraps: Scraps,
  // The highest number that this rebuilder may have made current. sets/ can't be relied on for
  // that, since anybody can empty it.
  last_number: Int = 0,
}
  claim every method { @last_number >= old @last_number }

// Takes over the folder, and clears away what it can of an earlier run's unfinished work.
pub fn Shelf.open(path: Path) -> Shelf {
  (out, hold) = lease.acquire(path)
  scraps.wipe_work_folder(out)
  Shelf { out, hold, scraps: Scraps.new() }
}

pub fn Shelf.is_lost(self) -> Bool { @hold.is_lost(@out) }

// Publishing goes on even if the record is unreadable. `remove_old_sets` reports that.
fn Shelf.sets_known_to_be_issued(self) -> List<Int> {
  record.load(@out.top).set_numbers() catch _ { [] }
}

// The names that README.md gives, for the claims. The code spells them out for itself.
fn score_file(folder: Str) -> Text { "{folder}/score.txt" }
fn pages_file(folder: Str, part: Str) -> Text { "{folder}/{part}.pdf" }
fn set_folder(number: Int) -> Text { "sets/{number}" }

spec fn was_saved(file: Str, contents: [u8]) -> Bool {
  any io.Folder.save(_, path, data, _, _) returned _ { path == file and data == contents }
}

fn Shelf.write_set(self, folder: Str, set: CompleteSet) {
  claim if succeeds {
    io.Folder.sync_tree(_, folder) returned _ and io.Folder.save never failed
  }

  // Every part's pages are written under that part's name, and so is the score.
  claim if succeeds {
    was_saved(score_file(folder), set.score) and every part, engraving in set.parts {
      was_saved(pages_file(folder, part), engraving.pages)
    }
  }

  // Nothing else is: the folder starts empty, and the sync comes after the last write.
  claim never uses files except [
    io.Folder.remove_tree,
    io.Folder.make_folders,
    io.Folder.save,
    io.Folder.sync_tree,
  ]
  claim before io.Folder.remove_tree(_, _, _) { io.Folder.save never called }
  claim before io.Folder.save(_, path, data, _, _) {
    io.Folder.remove_tree(_, folder) returned _
      and io.Folder.sync_tree never called
      and ((path == score_file(folder) and data == set.score) or any part, engraving in set.parts {
        path == pages_file(folder, part) and data == engraving.pages
      })
  }

  @out.top.remove_tree(folder, durable: false)
  @out.top.make_folders(folder)
  @out.top.save("{folder}/score.txt", set.score, durable: false)
  for part, engraving in set.parts {
    @out.top.save("{folder}/{part}.pdf", engraving.pages, durable: false)
  }

  @out.top.sync_tree(folder)
}

fn Shelf.add_set(edit self, set: CompleteSet) -> Int {
  // Nothing is moved into view until the whole set has been written and synced.
  claim before io.Folder.rename(_, _, _, _, _) { Shelf.write_set returned _ }
  claim before Shelf.write_set(_, _, written) { identical(written, set) }

  // Nor until its origin has been recorded.
  claim before io.Folder.rename(_, _, _, _, _) { origins.save returned _ }

  // The switch is one durable rename of a finished link, which leads to the folder that this set
  // was written in.
  claim before io.Folder.rename(_, link, to, is_durable, _) {
    if to == "current" {
      is_durable and any file_details.make_symlink_below(_, at, target) returned _ {
        io.Folder.rename(_, at, link) returned _
          and any Shelf.write_set(_, draft, _) returned _ {
            io.Folder.rename(_, draft, target) returned _
          }
      }
    }
  }

  claim if succeeds {
    (any io.Folder.rename(_, _, to, _, _) returned _ { to == "current" })
      and any file_details.make_symlink_below(_, _, target) returned _ {
        target == set_folder(result)
      }
  }

  // The old link isn't removed first, so there's never a moment with no set.
  claim never uses files except [
    files.read,
    Shelf.write_set,
    origins.save,
    file_details.make_symlink_below,
    io.Folder.make_folders,
    io.Folder.rename,
  ]

  // A set that's on the stands keeps its number, even if it has been deleted.
  claim if succeeds {
    record.load called and every record.load(_) returned stands {
      every _, issued in stands.parts { result > issued.set }
    }
  }

  @out.top.make_folders("sets")
  taken = sets.numbers(@out) + marks.marked_sets(@out) + @sets_known_to_be_issued()
  number = max(taken.max() else 0, @last_number) + 1
  draft = @scraps.new_name(@out, "draft")
  @write_set(draft, set)
  origins.save(@out.top, number, set)

  // Each rename is durable, so until the last one, even after a crash, the set is marked as
  // unpublished.
  new_link = @scraps.new_name(@out, "link")
  file_details.make_symlink_below(@out.top, new_link, "sets/{number}")
  @out.top.rename(new_link, marks.pending)
  @out.top.rename(draft, "sets/{number}")

  // Somebody may have been emptying the folder as the set was written.
  for file in sets.files_of(number, set) {
    if not @out.top.exists(file) { fail @out.top.error(file, :missing) }
  }

  @last_number = number  // The switch may be made even if it fails.
  @out.top.rename(marks.pending, "current")
  number
}

// Publishes a set, and returns its number. If this fails, `current` is the old set or the new one.
pub fn Shelf.publish(edit self, set: CompleteSet) -> Int {
  // Each set has a higher number than the last, whatever is left on the disk.
  claim if succeeds { result > old @last_number and @last_number == result }

  claim before Shelf.add_set(_, added) { identical(added, set) and Shelf.withdraw returned _ }
  claim if succeeds { Shelf.add_set returned result }
  claim never uses files except [files.read, Shelf.add_set, Shelf.withdraw]

  // A link can't replace a folder. This says so before a whole set is written in vain.
  if @out.top.stat("current")?.kind == :folder { fail @out.top.error("current", :is_folder) }

  @withdraw()
  @add_set(set) catch e {
    @withdraw() catch _ {}  // The first failure is the one to report.
    fail e
  }
}
