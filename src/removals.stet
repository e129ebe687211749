// Taking sets off the shelf: those that were never published, and those that are too old to keep.
part of shelf

// Removes what earlier tries left unpublished.
fn Shelf.withdraw(edit self) {
  // Only a marked set is removed.
  claim never uses Shelf.remove_set except [Shelf.withdraw_set]
  claim before Shelf.withdraw_set(_, mark) { mark == ".next" or mark.starts_with(".next-") }

  for mark in marks.list(@out) { @withdraw_set(mark) }
  @scraps.remove(@out)
}

// A set that can't be removed stays marked, so that it's never issued or counted as one to keep.
fn Shelf.withdraw_set(edit self, mark: Str) {
  // Only the marked set is removed, and not if `current` has come to lead to it.
  claim before Shelf.remove_set(_, removed) {
    (any sets.named_by(_, link) returned marked { link == mark and marked == removed })
      and any sets.current(_) returned current { current != removed }
  }

  // Nor if it was issued at a time when `current` did.
  claim before Shelf.remove_set(_, removed) {
    record.load called and every record.load(_) returned stands {
      every _, issued in stands.parts { issued.set != removed }
    }
  }

  // The mark goes only once a power cut can't bring its set back.
  claim before io.Folder.remove(_, _, _) {
    has_synced_removals() and after Shelf.remove_set(_, _) returned _ { has_synced_removals() }
  }

  if sets.named_by(@out, mark) is some(number) and sets.current(@out) != number {
    if @out.top.exists("sets/{number}") and not @sets_known_to_be_issued().has(number) {
      @remove_set(number) catch e {
        marks.make_lasting(@out, mark, number)
        return warn("can't remove {e}")
      }
    }
  }

  scraps.sync_removals(@out)
  @out.top.remove(mark, durable: false) catch e { warn("can't remove {e}") }
}

// Removes all but the `keep` sets that end with the current one, and those that are on the stands.
// The former are kept for a while so that someone who is printing one can finish.
pub fn Shelf.remove_old_sets(edit self, current: Int, keep: Count) {
  // The current set is never removed.
  claim before Shelf.remove_set(_, number) { number < current }

  // Nor is one that has a part on the stands, or any at all if their record is unreadable.
  claim before Shelf.remove_set(_, number) {
    last record.load returned stands and every _, issued in stands.parts { issued.set != number }
  }

  claim before record.load(_) { io.Folder.lock(_, _, false) returned _ }

  // An issue holds this lock while it works. One that has stalled mustn't hold up the rebuilder.
  _lock = @out.top.lock(0s) catch io.Error { reason: :busy, .. } { return }
  issued = record.load(@out.top).set_numbers()
  unpublished = marks.marked_sets(@out)
  older = sets.numbers(@out).filter(number => number < current and not unpublished.has(number))
  unwanted =
    older.first_items(max(older.size - (keep - 1), 0)).filter(number => not issued.has(number))

  for number in unwanted {
    @remove_set(number) catch e { warn("can't remove {e}") }
  }

  @scraps.remove(@out)  // This syncs the removals, so no set can come back without its origin.
  origins.keep_only(@out.top, sets.numbers(@out))
}

// Moves the set out of view, so that a crash can't leave half of it in sets/. It's then a scrap.
fn Shelf.remove_set(edit self, number: Int) {
  discarded = @scraps.new_name(@out, "discarded")

  // This also syncs the record of the stands into place, in case an issue was killed before it did.
  // `@out.top.sync()` won't do, since after one failure it fails for as long as the folder is open.
  @out.top.make_folders("work")
  @out.top.rename("sets/{number}", discarded)
}
