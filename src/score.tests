const trio = """
  # Second draft
  [shared]
  tempo Allegro

  [shared violin viola]
  con sordino
  [part violin]
  g a b
    [c e g]
  [part viola]
  c d e
  [part horn]
  f f f
  [end]
  """

test "a part gets its own section and the shared ones that are for it" {
  score = parse(trio)
  expect score.part_names() == ["violin", "viola", "horn"]
  expect score.material_for("violin").join("")
    == "[shared]\ntempo Allegro\n[shared]\ncon sordino\n[part violin]\ng a b\n  [c e g]\n"
  expect score.material_for("horn").join("") == "[shared]\ntempo Allegro\n[part horn]\nf f f\n"
}

test "a part's sections stay in the score's order, and one that repeats another is kept" {
  score = parse(
    "[shared]\nf\n[part horn]\nc\n[shared horn horn]\np\n[part horn-2]\nd\n[shared]\nf\n[end]"
  )
  expect score.material_for("horn").join("")
    == "[shared]\nf\n[part horn]\nc\n[shared]\np\n[shared]\nf\n"
  expect score.material_for("horn-2").join("") == "[shared]\nf\n[part horn-2]\nd\n[shared]\nf\n"
}

// Lists the parts of the trio whose material is changed by an edit.
fn affected_by(before: Str, after: Str) -> Text {
  original = parse(trio)
  edited = parse(trio.replace(before, after))
  original.part_names()
    .filter(name => original.material_for(name) != edited.material_for(name))
    .join(" ")
}

expect affected_by("f f f", "f g f") == "horn"
expect affected_by("Allegro", "Adagio") == "violin viola horn"
expect affected_by("con sordino", "senza sordino") == "violin viola"
expect affected_by("[shared violin viola]", "[shared violin viola horn]") == "horn"
expect affected_by("[shared violin viola]", "[shared violin]") == "viola"
expect affected_by("[end]", "[shared]\nfine\n[end]") == "violin viola horn"
expect affected_by("[end]", "[part oboe]\n[end]") == ""
expect affected_by("# Second", "\u{feff}# Third") == ""
expect affected_by("\n", " \r\n\r\n") == ""

test "each mistake is refused, with its line" {
  expect parse([0xff]) fails :not_utf8
  expect parse("") fails :no_end
  expect parse("[shared]\n[end]") fails :no_parts
  expect parse("\nc d e\n[part a]\n[end]") fails :outside_section(2)
  expect parse("[part a]\n[end]\n# fine\nc") fails :after_end(4)
  expect parse("[part a]\n[part a]\n[end]") fails :repeated_part(2, "a")
  expect parse("[part a]\n[shared a b]\n[end]") fails :unknown_part(2, "b")
}

test "a heading has one of the known forms" {
  heading = each("[", "[]", "[part]", "[part a b]", "[part a", "[tempo]", "[part a] c")
  expect parse("{heading}\n[end]") fails :bad_heading(1)
}

test "a name has to be safe as a file's name" {
  name = each("../a", "a/b", ".", "-a", "a-", "Horn", "flöte")
  expect parse("[part {name}]\n[end]") fails :bad_name(1)
  expect parse("[part {"a".repeat(101)}]\n[end]") fails :bad_name(1)
  expect parse("[part {"a".repeat(98)}-2]\n[end]").part_names().size == 1
}

test "a heading is found after a byte-order mark or a lone CR" {
  score = parse(
    "[part flute]\nc d e\n\u{feff}# second file\n\u{feff}[part oboe]\nf g a\r"
      + "[shared]\rtempo Presto\r\n[end]\n"
  )
  expect score.part_names() == ["flute", "oboe"]
  expect score.material_for("flute").join("") == "[part flute]\nc d e\n[shared]\ntempo Presto\n"
  expect score.material_for("oboe").join("") == "[part oboe]\nf g a\n[shared]\ntempo Presto\n"
}

test "a heading in a line of music is a mistake" {
  line = each(" [part oboe]", "f g[part oboe]", "\t[shared]", "a [shared flute] b")
  expect parse("[part flute]\nc d e\n{line}\n[end]\n") fails :hidden_heading(3)
}

test "other brackets are still music" {
  line =
    each(" [c e g]", " [partial 4]", " [part Oboe]", " [part a b]", " [part a", "shared] [end]")
  expect parse("[part flute]\n{line}\n[end]").material_for("flute") == ["[part flute]\n{line}\n"]
}

test "a score that's cut off anywhere is refused" {
  expect parse(trio.bytes[..each(0..trio.size)]) fails _
}

test "a damaged score is read or refused, without a panic" (position: u8, byte: u8) {
  var damaged = copy trio.bytes
  damaged[Int(position) % trio.size] = byte
  score = parse(damaged) catch _ { return }
  expect score.part_names()
    .all(name => score.material_for(name).join("").contains("[part {name}]\n"))
}

table LineEnd | text: Str {
  lf          | "\n"
  cr_lf       | "\r\n"
  cr          | "\r"
}

// What may come to share a line with a heading.
table Scrap       | text: Str {
  byte_order_mark | "\u{feff}"
  space           | " "
  tab             | "\t"
  no_break_space  | "\u{a0}"
  notes           | "f g"
  hash            | "#"
  opening         | "["
  closing         | "]"
  chord           | "[c e g]"
}

type Scraps = List<Scrap> where it.size <= 3

fn text_of(scraps: [Scrap]) -> Text { scraps.map(scrap => "{scrap.text}").join("") }

test "a heading opens its section or is reported, unless it's in a comment" (
  before: Scraps,
  after: Scraps,
  ends: [LineEnd; 3],
) {
  heading = each("[part oboe]", "[ part\toboe-2 ]", "[shared]", "[shared flute flute]")
  line = "{text_of(before)}{heading}{text_of(after)}"
  score = "[part flute]{ends[0].text}c{ends[1].text}{line}{ends[2].text}[end]"

  lead = before.first_where(scrap => scrap is not :byte_order_mark)
  if lead == :hash {
    expect parse(score).sections.map(section => section.text) == ["[part flute]\nc\n"]
  } else if lead is none and after.all(scrap => scrap is :space | :tab) {
    expect parse(score).sections.map(section => section.line_number) == [1, 3]
  } else {
    outcome: Text = "{parse(score).sections}" catch mistake { "{mistake}" }
    expect outcome.starts_with("line 3")
  }
}

type Player = horn | oboe | viola
type Line = music(u8) | comment | blank
type Body = List<Line> where it.size <= 3

// With no players, it's shared with everyone.
data Passage { players: List<Player>, body: Body }
data Block { shared_before: Passage?, own: Body, shared_after: Passage? }

// Writes a score, and beside it what each player should be given, without reading the score back.
type Copyist {
  line_start: Text,
  line_end: Text,
  score: Text = "",
  parts: Map<Player, Text> = Map(),
}

fn Copyist.write(edit self, heading: Str, heading_in_part: Str, readers: [Player], body: Body) {
  @score.add("{@line_start}{heading}{@line_end}")
  var kept = "{heading_in_part}\n"
  for line in body {
    text: Text = match line {
      :music(n) => ["c d e", " [end]", " # sharp", "fl\u{f6}te {n}"][Int(n) % 4]
      :comment => "#[part tuba]"
      :blank => ""
    }

    @score.add("{@line_start}{text}{@line_end}")
    if line is :music(_) { kept.add("{text}\n") }
  }

  for player in Player.all {
    if readers.has(player) { @parts.get_or_insert(player, "").add(kept) }
  }
}

fn Copyist.share(edit self, passage: Passage?) {
  some(Passage { players, body }) = passage else return
  names = players.map(player => " {player.name}").join("")
  @write("[shared{names}]", "[shared]", if players.is_empty() { Player.all } else { players }, body)
}

test "each player gets exactly the lines that were written for them" (
  blocks: [Block; 3],
  has_marks: Bool,
  has_spaces: Bool,
  end: LineEnd,
) {
  var copyist = Copyist {
    line_start: if has_marks { "\u{feff}" } else { "" },
    line_end: "{if has_spaces { " " } else { "" }}{end.text}",
  }

  for position, player in Player.all {
    copyist.share(blocks[position].shared_before)
    copyist.write("[part {player.name}]", "[part {player.name}]", [player], blocks[position].own)
    copyist.share(blocks[position].shared_after)
  }

  expect parse(copyist.score) fails :no_end
  score = parse("{copyist.score}{copyist.line_start}[end]{copyist.line_end}")
  expect score.part_names() == ["horn", "oboe", "viola"]
  for player, material in copyist.parts {
    expect score.material_for(player.name).join("") == material
  }
}
