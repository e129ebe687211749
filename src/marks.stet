// A mark is a link to a set that was never current. Such a set isn't issued, or counted as one to
// keep, and the next publish takes it back.
import ./output { OutputFolder }
import ./sets
import ./stands { SetNumber }

// The mark of the set that's being published. Renaming it to `current` is what publishes that set.
pub const pending = ".next"

// The mark of a set that couldn't be taken back has this name, and then that set's number.
const lasting_prefix = "{pending}-"

fn lasting(number: Int) -> Text { "{lasting_prefix}{number}" }

// The order matters, since a rebuilder may be renaming the one to the other.
pub fn is_marked(out: OutputFolder, number: SetNumber) -> Bool {
  sets.named_by(out, pending) == number or sets.named_by(out, lasting(number)) == number
}

pub fn list(out: OutputFolder) -> List<Text> {
  out.top.list_names().filter(name => name == pending or name.starts_with(lasting_prefix))
}

pub fn marked_sets(out: OutputFolder) -> List<Int> {
  list(out).filter_map(mark => Int(try sets.named_by(out, mark)))
}

// Keeps a set marked, and out of the way of the next set's mark.
pub fn make_lasting(out: OutputFolder, mark: Str, number: Int) {
  if mark == pending { out.top.rename(mark, lasting(number)) }
}
