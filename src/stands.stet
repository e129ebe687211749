// What's on the players' stands, how an issue changes that, and how it differs from a set.
import codec
import json { Json }
import sha256

pub type SetNumber = Int where 1 <= it < Int.max_value()

// This stands for a part's music, so that the stands can be compared after their sets have gone.
pub fn fingerprint(music: Str) -> Text { codec.hex(sha256.sha256(music)) }

// A published set, with the fingerprint of each part by name.
pub data Edition { number: SetNumber, parts: Map<Text, Text> }

// The copy of a part that's on its stand.
pub data Issued { set: SetNumber, fingerprint: Text }

pub data Stands { parts: Map<Text, Issued> }
pub Stands is Json { is_saved = true }

pub fn Stands.empty() -> Stands { Stands { parts: Map() } }

// What a part's stand holds once that part has been issued from this set.
pub spec fn issued_from(edition: Edition, part: Text) -> Issued? {
  Issued { set: edition.number, fingerprint: try edition.parts.get(part) }
}

// The stands once the whole of a set has been issued.
pub fn Stands.of(edition: Edition) -> Stands {
  claim every part: Text { result.parts.get(part) == issued_from(edition, part) }

  var parts = Map<Text, Issued>()
  for part, fingerprint in edition.parts {
    parts[part] = Issued { set: edition.number, fingerprint }
  }

  Stands { parts }
}

// The number of each set that has a part on the stands.
pub fn Stands.set_numbers(self) -> List<Int> {
  claim every _, issued in @parts { result.has(issued.set) }
  claim every number in result {
    any _, issued in @parts { issued.set == number }
  }

  var numbers = List<Int>()
  for _, issued in @parts { numbers.push_unique(issued.set) }
  numbers
}

pub data UnknownPart { name: Text }

pub UnknownPart is Shown {
  fn text(self) -> LogLine { "{@name} is neither in that set nor on the stands" }
}

// The stands once the named parts have been issued. One that the set doesn't have is taken off.
pub fn Stands.after_issuing(self, edition: Edition, names: Set<Text>) -> Stands {
  claim fails == any name in names { not edition.parts.has(name) and not @parts.has(name) }
  claim if succeeds {
    every part: Text {
      result.parts.get(part)
        == if names.has(part) { issued_from(edition, part) } else { @parts.get(part) }
    }
  }

  var parts = copy @parts
  for name in names {
    if edition.parts.get(name) is some(fingerprint) {
      parts[name] = Issued { set: edition.number, fingerprint }
    } else if parts.swap_remove(name) is none {
      fail UnknownPart { name }
    }
  }

  Stands { parts }
}

pub type Difference = new | changed(issued_from: SetNumber) | withdraw(issued_from: SetNumber)

fn Stands.difference(self, edition: Edition, part: Text) -> Difference? {
  claim match result {
    some(:new) => edition.parts.has(part) and not @parts.has(part)
    some(:changed(set)) => @parts.get(part)?.set == set
      and edition.parts.has(part)
      and edition.parts.get(part) != @parts.get(part)?.fingerprint
    some(:withdraw(set)) => @parts.get(part)?.set == set and not edition.parts.has(part)
    none => edition.parts.get(part) == @parts.get(part)?.fingerprint
  }

  match (@parts.get(part), edition.parts.get(part)) {
    (none, none) => none
    (none, some(_)) => :new
    (some(issued), none) => :withdraw(issued.set)
    (some(issued), some(wanted)) => if issued.fingerprint == wanted {
      none
    } else {
      :changed(issued.set)
    }
  }
}

// Lists what has to change for the stands to match a set, sorted by the bytes of the parts' names.
pub fn Stands.differences(self, edition: Edition) -> List<(Text, Difference)> {
  // No player is left with the wrong music, or with none, and no part is reprinted in vain.
  claim every part: Text {
    result.any(listed => listed.0 == part)
      == (@parts.get(part)?.fingerprint != edition.parts.get(part))
  }

  claim every listed in result { @difference(edition, listed.0) == listed.1 }

  names = @parts.keys() + edition.parts.keys().filter(name => not @parts.has(name))
  var differences = List<(Text, Difference)>()
  for name in names.sorted() {
    if @difference(edition, name) is some(difference) { differences.push((name, difference)) }
  }

  differences
}
