// The librarian's commands. Neither touches the rebuilder's own lock, so they work beside one.
import io
import ./editions
import ./output { OutputFolder }
import ./record
import ./stands { Difference, SetNumber, Stands }
import ./status

pub data NotAnOutputFolder {}

pub NotAnOutputFolder is Shown {
  fn text(self) -> LogLine { "it isn't a rebuilder's output folder" }
}

// Records that the named parts of a set are on the stands, or with no names, that just that set is.
// Returns how many parts were issued.
pub fn issue(folder: Path, number: SetNumber, names: Set<Text>) -> Int {
  // Nothing is read that another issue or a removal could change, until they've been locked out.
  claim before editions.load(_, _) { io.Folder.lock(_, _, false) returned _ }
  claim before record.load(_) { io.Folder.lock(_, _, false) returned _ }

  // The record is saved once, and a refusal comes before that.
  claim never uses files except [files.read, io.Folder.open_to_edit, io.Folder.lock, record.save]
  claim record.save.calls.size <= 1
  claim if succeeds { record.save returned _ }

  // What's saved is this set, or else the stands that were read with just the named parts changed.
  claim before record.save(_, saved, _) {
    any editions.load(_, loaded) returned edition {
      loaded == number and every part: Text {
        if names.is_empty() or names.has(part) {
          saved.parts.get(part) == stands.issued_from(edition, part)
        } else {
          last record.load returned before and saved.parts.get(part) == before.parts.get(part)
        }
      }
    }
  }

  out = OutputFolder.open_to_edit(folder)
  if not out.is_claimed() { fail NotAnOutputFolder {} }

  _lock = out.top.lock()
  edition = editions.load(out, number)
  after = if names.is_empty() {
    Stands.of(edition)
  } else {
    record.load(out.top).after_issuing(edition, names)
  }

  // Anyone who can read this set's parts has to be able to read the record.
  record.save(out.top, after, model: "sets/{number}/score.txt")
  if names.is_empty() { edition.parts.size } else { names.count(name => edition.parts.has(name)) }
}

// `warning` says why the set may be behind the score.
pub data Comparison { set: SetNumber, differences: List<(Text, Difference)>, warning: Text? }

// Compares the stands with a set, or else with the current one.
pub fn compare(folder: Path, number: SetNumber?) -> Comparison {
  claim never uses files except [files.read, io.File.lock]

  // A part that isn't listed has the same music on its stand as in the set, or is in neither.
  claim if succeeds {
    any record.load(_) returned on_stands {
      any editions.load(_, loaded) returned edition {
        result.differences == on_stands.differences(edition)
          and loaded == result.set
          and (number is none or number == loaded)
          and every part: Text {
            result.differences.any(listed => listed.0 == part)
              == (on_stands.parts.get(part)?.fingerprint != edition.parts.get(part))
          }
      }
    }
  }

  out = OutputFolder.open_to_read(folder)
  if not out.is_claimed() { fail NotAnOutputFolder {} }

  // This comes first, or a publish in between could leave an outdated set with no warning.
  warning = if number is none { status.warning(out.top) } else { none }
  edition = if number is some(wanted) {
    editions.load(out, wanted)
  } else {
    editions.load_current(out)
  }

  Comparison {
    set: edition.number,
    differences: record.load(out.top).differences(edition),
    warning,
  }
}

pub fn Comparison.lines(self) -> List<Text> {
  var lines: List<Text> = ["set {@set}"]
  for (part, difference) in @differences {
    lines.push(match difference {
      :new => "new {part}"
      :changed(set) => "changed {part}, issued from set {set}"
      :withdraw(set) => "withdraw {part}, issued from set {set}"
    })
  }

  if @differences.is_empty() { lines.push("nothing to reprint") }
  lines
}
