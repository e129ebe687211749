// Reads a published set, while a rebuilder may be publishing and removing others.
import io
import ./marks
import ./origins
import ./output { OutputFolder }
import ./plan { Engraving, Source }
import ./score { Score }
import ./sets
import ./stands { Edition, SetNumber }

pub type Unusable =
  | no_current
  | missing(SetNumber)
  | never_current(SetNumber)
  | lost_file(SetNumber, name: Text)
  | unreadable_origin(SetNumber, reason: LogLine)
  | changed_score(SetNumber)
  | bad_score(SetNumber, score.Mistake)

pub Unusable is Shown {
  fn text(self) -> LogLine {
    match self {
      :no_current => "there's no current set"
      :missing(number) => "there's no set {number}"
      :never_current(number) => "set {number} was never current"
      :lost_file(number, name) => "set {number} has lost {name}"
      :unreadable_origin(number, reason) => "can't check the score.txt of set {number}: {reason}"
      :changed_score(number) => "the score.txt of set {number} isn't the one it was published with"
      :bad_score(number, mistake) => "the score of set {number} has a mistake: {mistake}"
    }
  }
}

fn edition_of(number: SetNumber, parsed: Score) -> Edition {
  // It has just the score's parts, and each fingerprint is of all the sections meant for that part.
  claim result.number == number
  claim every part: Text { result.parts.has(part) == parsed.has_part(part) }
  claim every part, fingerprint in result.parts {
    fingerprint == stands.fingerprint(score.music_of(parsed.material_for(part)))
  }

  parts = Map.of(
    parsed.part_names(),
    name => (name, stands.fingerprint(score.music_of(parsed.material_for(name)))),
  )
  Edition { number, parts }
}

pub fn load(out: OutputFolder, number: SetNumber) -> Edition {
  // A set is only ever said to have the music that it was published with, if that was recorded.
  claim if succeeds {
    any io.Folder.read(_, name, _) returned text {
      name == "score.txt"
        and origins.was_found_to_allow(number, text)
        and score.parse(text) returns parsed
        and result == edition_of(number, parsed)
    }
  }

  path = "sets/{number}"
  folder = out.top.subfolder(path) catch io.Error { reason: :missing, .. } {
    fail Unusable.missing(number)
  }

  files = Set.of(folder.list().filter(entry => entry.stat.kind is :file).map(entry => entry.name))
  saved = some(folder.read("score.txt")) catch io.Error { reason: :missing, .. } { none }
  origin = origins.load(out.top, number) catch e {
    fail Unusable.unreadable_origin(number, e.reason)
  }

  if marks.is_marked(out, number) and sets.current(out) != number {
    fail Unusable.never_current(number)
  }

  // A set leaves sets/ before its files, its origin or its mark are removed, so what was seen above
  // counts only if it's still there. The slow work comes after this, so that quick publishes can't
  // outrun it.
  if not (out.top.stat(path) is some(found)
      and folder.stat() is some(opened)
      and found.is_same_file(opened)) {
    fail Unusable.missing(number)
  }

  text = saved else fail Unusable.lost_file(number, "score.txt")
  if origin is some(recorded) and not recorded.is_of(text) { fail Unusable.changed_score(number) }
  parsed = score.parse(text) catch mistake { fail Unusable.bad_score(number, mistake) }
  for part in parsed.part_names() {
    if not files.has("{part}.pdf") { fail Unusable.lost_file(number, "{part}.pdf") }
  }

  edition_of(number, parsed)
}

pub fn load_current(out: OutputFolder) -> Edition {
  loop {
    number = sets.current(out) else fail Unusable.no_current
    return load(out, number) catch e {
      // A publish may have replaced that set and removed it.
      if sets.current(out) != number { continue }
      fail e
    }
  }
}

// The name that README.md gives, for the claim. The code spells it out for itself.
fn pages_file(set: Int, part: Str) -> Text { "sets/{set}/{part}.pdf" }

// Returns the current set's pages, with what each was made from. A part is left out if it has no
// pages that can be read, or its origin isn't known, since it can always be engraved again.
pub fn current_engravings(out: OutputFolder) -> List<(Text, Engraving)> {
  // Pages are never passed off as another part's, another score's or another engraver's.
  claim every (part, engraving) in result {
    engraving.is_inherited
      and engraving.pages.size > 0
      and any origins.engravers_of(_, set, text) returned found {
        found?.get(part) == engraving.source.engraver
          and score.parse(text) returns sections
          and engraving.source.material == sections.sections_meant_for(part)
          and any io.Folder.read(_, name, _) returned contents {
            name == pages_file(set, part) and contents == engraving.pages
          }
      }
  }

  number = (sets.current(out) catch _ { none }) else return []
  saved = out.top.read("sets/{number}/score.txt") catch _ { return [] }
  engravers = origins.engravers_of(out.top, number, saved) else return []
  parsed = score.parse(saved) catch _ { return [] }

  var engravings = List<(Text, Engraving)>()
  for part, engraver in engravers {
    pages = out.top.read("sets/{number}/{part}.pdf") catch _ { continue }
    if pages.is_empty() { continue }
    source = Source { engraver, material: parsed.material_for(part) }
    engravings.push((part, Engraving { source, pages, is_inherited: true }))
  }

  engravings
}
