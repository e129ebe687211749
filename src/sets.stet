// Which sets an output folder has, and which of them is current. Nothing here changes a file.
import file_details
import io
import ./output { OutputFolder }
import ./plan { CompleteSet }
import ./stands { SetNumber }

// Returns none for a name that this program wouldn't have given a set.
pub fn number_in(name: Str) -> SetNumber? {
  number = try SetNumber.of(try name.to_int())
  if name == "{number}" { number } else { none }
}

// Lists the numbers of the sets, oldest first.
pub fn numbers(out: OutputFolder) -> List<Int> {
  out.top.list_names("sets").filter_map(name => Int(try number_in(name))).sorted()
}

// Lists the files that a set has once it's in sets/ under this number.
pub fn files_of(number: Int, set: CompleteSet) -> List<Text> {
  set.parts.map((part, _) => "sets/{number}/{part}.pdf") + ["sets/{number}/score.txt"]
}

// Returns none if there's no such link.
fn target_of(out: OutputFolder, link: Str) -> Text? {
  if out.top.stat(link)?.kind != :link { return none }
  target = file_details.link_target_in(out.top, link) catch io.Error { reason: :missing, .. } {
    return none  // A publish has just renamed it.
  }

  target.utf8_lossy()
}

// Reads a link that's spelled as this program spells them. The set that it names may not be there.
pub fn named_by(out: OutputFolder, link: Str) -> SetNumber? {
  number_in(try (try target_of(out, link)).strip_prefix("sets/"))
}

// Has the system follow `current`, since one that was made by hand may be spelled in any way.
fn follow_current(out: OutputFolder) -> SetNumber? {
  // The limits deny a link that leads out of the folder, and a loop of links is invalid.
  reached =
    try (io.stat("{out.path}/current") catch io.Error { reason: :denied | :invalid, .. } { none })
  sets = out.top.list("sets") catch io.Error { reason: :missing, .. } { return none }
  set = try sets.first_where(
    entry => entry.stat.kind is :folder and entry.stat.is_same_file(reached)
  )
  number_in(set.name)
}

// Returns none unless `current` leads to one of this folder's sets.
pub fn current(out: OutputFolder) -> SetNumber? {
  loop {
    target = try target_of(out, "current")
    if named_by(out, "current") is some(number) and out.top.stat("sets/{number}")?.kind == :folder {
      return number
    }

    if follow_current(out) is some(number) { return number }

    // A publish may have replaced the link meanwhile, and removed its set.
    if target_of(out, "current") == target { return none }
  }
}
