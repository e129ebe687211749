// What each set was made from, so that `--once` can tell whether its pages are still good, and the
// librarian's commands whether its score.txt is.
import codec
import io
import json { Json }
import sha256
import ./plan { CompleteSet }
import ./warnings { warn }

// It has a file for each set. They're kept apart from the sets, which are printed and copied whole.
const folder = ".origins"

// The SHA-256 of a set's score, and the identity of the engraver that made each part.
pub data Origin { score: Text, engravers: Map<Text, Text> }
pub Origin is Json { is_saved = true }

pub data Unreadable { reason: LogLine }

fn digest(score: [u8]) -> Text { codec.hex(sha256.sha256(score)) }

// The name that README.md gives, for the claims. The code spells it out for itself.
fn origin_file(number: Int) -> Text { ".origins/{number}" }

// The set's origin was read and is of this very score, or else it was found to have none.
pub spec fn was_found_to_allow(number: Int, score: [u8]) -> Bool {
  (any io.Folder.read(_, name, _) returned saved {
    name == origin_file(number)
      and json.decode_saved<Origin>(saved) returns origin
      and origin.score == digest(score)
  })
    or any io.Folder.read(_, name, _) failed e {
      name == origin_file(number) and e.reason is :missing
    }
}

// This is durable, and has to come before the set appears. A deleted set's number may be used
// again, and the new set must never be found with the old one's origin.
pub fn save(top: io.Folder, number: Int, set: CompleteSet) {
  // It can't touch a set, or the link to one.
  claim never uses files except [io.Folder.make_folders, io.Folder.save]
  claim before io.Folder.save(_, path, _, _, is_durable) {
    path == "{folder}/{number}" and is_durable
  }

  engravers = Map.of_pairs(set.parts.map((part, engraving) => (part, engraving.source.engraver)))
  top.make_folders(folder)
  top.save("{folder}/{number}", json.encode(Origin { score: digest(set.score), engravers }))
}

// Returns none if nothing is recorded, as for a set from before there were origins.
pub fn load(top: io.Folder, number: Int) -> Origin? {
  name = "{folder}/{number}"
  saved = top.read(name) catch e {
    if e.reason is :missing { return none }
    fail Unreadable { reason: "{e}" }
  }

  json.decode_saved<Origin>(saved) catch _ {
    fail Unreadable { reason: "{top.name_of(name)} is damaged or cut short" }
  }
}

pub fn Origin.is_of(self, score: [u8]) -> Bool { @score == digest(score) }

// Returns each part's engraver, or none unless the set is known to have been made from this score.
pub fn engravers_of(top: io.Folder, number: Int, score: [u8]) -> Map<Text, Text>? {
  origin = try (load(top, number) catch _ { none })
  if origin.is_of(score) { origin.engravers } else { none }
}

pub fn keep_only(top: io.Folder, numbers: [Int]) {
  wanted = Set.of(numbers.map(number => "{number}"))
  names = top.list_names(folder) catch io.Error { reason: :missing, .. } { return }
  for name in names {
    if wanted.has(name) { continue }
    top.remove("{folder}/{name}", durable: false) catch e { warn("can't remove {e}") }
  }
}
