// The score's text format, and the material that each part gets from it. README.md has an example.

// A part's name is also a file's name, so it has to be safe on any disk, even one that ignores
// case.
const max_name_size = 100

// Who a section is for.
type Audience = everyone | some_parts(List<Text>) | own_part(Text)

// `text` is the section as an engraver gets it. `line_number` is that of its heading.
data Section { audience: Audience, text: Text, line_number: Int }

pub type Score { sections: List<Section> }

pub type Mistake =
  | not_utf8
  | outside_section(line_number: Int)
  | bad_heading(line_number: Int)
  | hidden_heading(line_number: Int)
  | bad_name(line_number: Int)
  | repeated_part(line_number: Int, name: Text)
  | unknown_part(line_number: Int, name: Text)
  | after_end(line_number: Int)
  | no_end
  | no_parts

pub Mistake is Shown {
  fn text(self) -> LogLine {
    match self {
      :not_utf8 => "it isn't UTF-8 text"
      :outside_section(line) => "line {line} comes before the first heading"
      :bad_heading(line) => "line {line} should be [part NAME], [shared], [shared NAME...] or [end]"
      :hidden_heading(line) => "line {line} has a heading in it, which needs a line of its own"
      :bad_name(line) =>
        "line {line}: a name is up to {max_name_size} of a-z, 0-9 and inner hyphens"
      :repeated_part(line, name) => "line {line}: there's already a part called {name}"
      :unknown_part(line, name) => "line {line}: there's no part called {name}"
      :after_end(line) => "line {line} comes after [end]"
      :no_end => "it doesn't finish with [end], so it may be only partly saved"
      :no_parts => "it has no parts"
    }
  }
}

fn is_name(word: Str) -> Bool {
  1 <= word.size <= max_name_size
    and word.bytes.all(byte => byte is 'a'..='z' | '0'..='9' | '-')
    and not word.starts_with("-")
    and not word.ends_with("-")
}

// Begins the section that a heading opens. The names in a shared heading are left out of its text,
// so that sharing a passage with one more player doesn't change the others' parts.
fn open_section(heading: Str, line_number: Int) -> Section {
  inside = heading.strip_prefix("[")?.strip_suffix("]") else fail Mistake.bad_heading(line_number)
  words = inside.words().list()
  (audience, text): (Audience, Text) = match words {
    ["part", name] => (:own_part(name), "[part {name}]\n")
    ["shared"] => (:everyone, "[shared]\n")
    ["shared", ..] => (:some_parts(words[1..].map(name => "{name}")), "[shared]\n")
    else => fail Mistake.bad_heading(line_number)
  }

  if not words[1..].all(name => is_name(name)) { fail Mistake.bad_name(line_number) }
  Section { audience, text, line_number }
}

// Returns true if any stretch of the line would be a good heading by itself. Such a stretch has no
// brackets inside it, so it runs from a `[` to the next `]`.
fn has_heading_in(line: Str) -> Bool {
  line.split('[').list()[1..].any(rest => {
    (inside, some(_)) = rest.cut(']') else return false
    _ = open_section("[{inside}]", 0) catch _ { return false }
    true
  })
}

fn without_byte_order_marks(line: Str) -> Str {
  var rest = line
  while rest.strip_prefix("\u{feff}") is some(shorter) { rest = shorter }
  rest
}

// A line ends with LF, CR LF or a lone CR. Any line may be the first of a file that was joined on.
pub fn lines_of(text: Str) -> List<Str> {
  text.lines().flat_map(line => line.split('\r').list()).map(line => without_byte_order_marks(line))
}

// The last line that's neither blank nor a comment is [end].
pub spec fn finishes_with_end(lines: [Str]) -> Bool {
  if lines.is_empty() { return false }
  last = lines[lines.size - 1].trim_end()
  if last.is_empty() or last.starts_with("#") {
    finishes_with_end(lines[..lines.size - 1])
  } else {
    last == "[end]"
  }
}

fn read_sections(text: Str) -> List<Section> {
  claim if succeeds { finishes_with_end(lines_of(text)) }

  var sections = List<Section>(), has_ended = false
  for index, whole_line in lines_of(text) {
    invariant has_ended == finishes_with_end(lines_of(text)[..index])

    line = whole_line.trim_end()
    line_number = index + 1
    if line.is_empty() or line.starts_with("#") { continue }
    if has_ended { fail Mistake.after_end(line_number) }

    if line == "[end]" {
      has_ended = true
    } else if line.starts_with("[") {
      sections.push(open_section(line, line_number))
    } else if has_heading_in(line) {
      fail Mistake.hidden_heading(line_number)
    } else {
      edit section = sections.last() else fail Mistake.outside_section(line_number)
      section.text.add("{line}\n")
    }
  }

  if not has_ended { fail Mistake.no_end }
  sections
}

fn check_names(sections: [Section]) {
  var parts = Set<Text>()
  for section in sections {
    if section.audience is :own_part(name) and not parts.add(name) {
      fail Mistake.repeated_part(section.line_number, name)
    }
  }

  if parts.is_empty() { fail Mistake.no_parts }

  // A misspelled name would silently keep shared material from a player.
  for section in sections {
    :some_parts(names) = section.audience else continue
    if names.first_where(name => not parts.has(name)) is some(unknown) {
      fail Mistake.unknown_part(section.line_number, unknown)
    }
  }
}

pub fn parse(saved: [u8]) -> Score {
  // A save that stops short of its end is never taken for a score.
  claim if succeeds {
    saved.utf8() is some(text) and finishes_with_end(lines_of(text))
  }

  // A score with no parts could never be published, and nobody would be told why.
  claim if succeeds {
    any section in result.sections { section.audience is :own_part(_) }
  }

  sections = read_sections(saved.utf8() else fail Mistake.not_utf8)
  check_names(sections)
  Score { sections }
}

pub spec fn Score.has_part(self, part: Str) -> Bool {
  any section in @sections { section.audience is :own_part(name) and name == part }
}

pub fn Score.part_names(self) -> List<Text> {
  claim every name: Text { result.has(name) == @has_part(name) }

  var names = List<Text>()
  for section in @sections {
    if section.audience is :own_part(name) { names.push(name) }
  }

  names
}

fn Section.is_for(self, part: Str) -> Bool {
  match @audience {
    :everyone => true
    :some_parts(names) => names.any(name => name == part)
    :own_part(name) => name == part
  }
}

// Who may see a section. The claims use this and not `is_for`, so that a slip there is caught.
spec fn Section.is_meant_for(self, part: Str) -> Bool {
  @audience is :everyone
    or (@audience is :own_part(name) and name == part)
    or (@audience is :some_parts(names) and any name in names { name == part })
}

// Each section that's meant for the part, once and in the score's order, and nothing else.
pub spec fn Score.sections_meant_for(self, part: Str) -> [Text] {
  @sections.filter(section => section.is_meant_for(part)).map(section => section.text)
}

// Returns all that the engraver is told about a part, a section at a time. It sees nothing else of
// the score, so a part can't depend on anything that's left out here.
pub fn Score.material_for(self, part: Str) -> List<Text> {
  // A player is never handed another's music, and never misses their own or a shared marking.
  claim result == @sections_meant_for(part)

  @sections.filter(section => section.is_for(part)).map(section => section.text)
}

// A part's music: the text that the engraver is given.
pub fn music_of(material: [Text]) -> Text { material.join("") }
