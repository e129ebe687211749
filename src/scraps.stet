// The folder work/, where a set is drafted, and where one waits to be deleted after it has been
// moved out of sets/. Each name that's given out there is a scrap, to be removed after use.
import io
import ./output { OutputFolder }
import ./warnings { warn }

// `names` have been given out, and are still to be removed.
pub type Scraps { names_tried: Int = 0, names: List<Text> = [] }

pub fn Scraps.new() -> Scraps { Scraps {} }

// It passes over any name that's taken, so nothing that's stuck in work/ is ever in the way.
pub fn Scraps.new_name(edit self, out: OutputFolder, purpose: Str) -> Text {
  loop {
    @names_tried += 1
    name = "work/{purpose}-{@names_tried}"
    if out.top.stat(name) is none {
      @names.push(name)
      return name
    }
  }
}

// A set's move out of sets/ may have been left unsynced by a failure or a kill. Until this returns,
// a power cut could bring that set back, so neither its files nor its mark may be removed.
pub fn sync_removals(out: OutputFolder) {
  out.top.sync("work")
  out.top.sync("sets")
}

// Both ends of a set's move out of sets/ have been synced.
pub spec fn has_synced_removals() -> Bool {
  io.Folder.sync(_, "work") returned _ and io.Folder.sync(_, "sets") returned _
}

// Removes just the scraps, since engravers may be at work beside them. Warns of whatever can't be
// removed, and tries that again next time, unless access was denied.
pub fn Scraps.remove(edit self, out: OutputFolder) {
  claim before io.Folder.remove_tree(_, _, _) { has_synced_removals() }

  sync_removals(out)
  for name in replace(edit @names, []) {
    out.top.remove_tree(name, durable: false) catch e {
      warn("can't remove {e}")
      if e.reason is not :denied { @names.push(name) }
    }
  }
}

// Removes the whole of work/, so it's only for when a rebuilder starts and stops. Reports what
// can't be removed, such as a read-only folder that an engraver left.
pub fn wipe_work_folder(out: OutputFolder) {
  claim before io.Folder.remove_tree(_, _, _) { has_synced_removals() }

  sync_removals(out)

  // `warn` is silent if a shutdown cuts a removal short. That suits a scrap, since this follows and
  // removes it. But nothing follows the last wipe, so whatever stops one is reported.
  out.top.remove_tree("work", durable: false) catch e { Log.line("can't remove {e}") }
}
