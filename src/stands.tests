// Tests give a set in short, as in "horn:a oboe:b", with each part's name and music.
fn edition(number: SetNumber, parts: Str) -> Edition {
  Edition {
    number,
    parts: Map.of(parts.words().list(), word => ("{word.cut(':').0}", fingerprint(word))),
  }
}

fn named(names: Str) -> Set<Text> { Set.of(names.words().map(name => "{name}")) }

test "differences are sorted by the bytes of their names, whatever their kind" {
  stands = Stands.of(edition(3, "viola:a horn-2:a tuba:a horn-10:a horn1:a"))
  expect stands.differences(edition(7, "viola:b horn:a horn-2:b tuba:a horn1:b 2nd:a")) == [
    ("2nd", :new),
    ("horn", :new),
    ("horn-10", :withdraw(3)),
    ("horn-2", :changed(3)),
    ("horn1", :changed(3)),
    ("viola", :changed(3)),
  ]
}

test "the same music in another set is no difference" {
  expect Stands.of(edition(3, "horn:a oboe:a")).differences(edition(7, "oboe:a horn:a")).is_empty()
}

test "issuing some parts changes only those, and takes off one that the set doesn't have" {
  before = Stands.of(edition(3, "horn:a oboe:a tuba:a viola:a"))
  after =
    before.after_issuing(edition(7, "harp:a horn:b oboe:b viola:a"), named("harp horn tuba viola"))
  expect after.differences(edition(9, "")) == [
    ("harp", :withdraw(7)),
    ("horn", :withdraw(7)),
    ("oboe", :withdraw(3)),
    ("viola", :withdraw(7)),
  ]
}

test "a name that's neither in the set nor on the stands is refused" {
  stands = Stands.of(edition(3, "horn:a"))
  expect stands.after_issuing(edition(7, "harp:a"), named("harp oboe")) fails UnknownPart {
    name: "oboe",
  }
}
