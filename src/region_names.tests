// Names are tried through the CSV reader, so that what it does to a cell is tried with them.
import ./catalog { BadLine, Problem, read_rows }
import ./samples { Gap }

// Reads a row with each name, and returns the regions that the rows are put in.
fn regions_of(names: [Text]) -> List<Text> {
  rows = names.map(name => "2020-01-01T00:00:00Z,\"{name}\",1")
  read_rows(rows.join("\n")).map(shock => shock.region)
}

test "a region keeps its first spelling" {
  rows = ["Ōtaki", " ōTAKI ", "O\u{304}taki", "Otaki"].map(name => "2020-01-01T00:00:00Z,{name},1")
  expect read_rows(rows.join("\n")).map(shock => shock.region)
    == ["Ōtaki", "Ōtaki", "Ōtaki", "Otaki"]
}

test "a Turkish name in capitals is the same region" {
  expect regions_of(["İzmir", "İZMİR", "izmir"]) == ["İzmir", "İzmir", "İzmir"]
  expect regions_of(["Elazığ", "ELAZIĞ"]) == ["Elazığ", "Elazığ"]
}

// Unicode's own rules come first, and then those of Turkish and Azerbaijani.
fn in_each_case(name: Str) -> List<Text> {
  [
    unicode.upper(name),
    unicode.lower(name),
    unicode.upper(name.replace("i", "İ")),
    unicode.lower(name.replace("İ", "i").replace("I", "ı")),
  ]
}

test "no letter splits a region by its case, or by how its accents are encoded" {
  var split = List<Text>()
  for code in 0..0x2_0000 {
    letter = Char.of(u32(code)) else continue
    if not unicode.is_upper(letter) and not unicode.is_lower(letter) { continue }

    name = "{letter}a{letter}"
    spellings = [name] + in_each_case(name)
    regions = regions_of(spellings + spellings.map(spelling => unicode.nfd(spelling)))
    if regions.any(region => region != name) { split.push(name) }
  }

  expect split == []
}

// Writes each of the four letters under these accents, as it's typed and in both normal forms.
fn expect_one_letter_under(accents: Str) {
  typed = ["i", "I", "İ", "ı"].map(letter => "{letter}{accents}z")
  names = typed + typed.map(name => unicode.nfc(name)) + typed.map(name => unicode.nfd(name))
  expect regions_of(names).all(region => region == names[0])
}

test "i, I, İ and ı are one letter under every accent, and the accent still counts" {
  for code in 0..0x2_0000 {
    accent = Char.of(u32(code)) else continue
    if unicode.category(accent) is not :nonspacing_mark | :spacing_mark | :enclosing_mark {
      continue
    }

    expect_one_letter_under("{accent}")
    if accent != '\u{307}' and not unicode.is_default_ignorable(accent) {
      expect regions_of(["i", "İ{accent}"]) == ["i", "İ{accent}"]
    }
  }
}

test "i, I, İ and ı are one letter under any pile of accents" {
  // Unicode puts the first three before a dot above, and the rest after it.
  accents = ["\u{334}", "\u{328}", "\u{323}", "\u{307}", "\u{302}", "\u{315}", "\u{345}", ""]
  for a in accents {
    for b in accents {
      for c in accents { expect_one_letter_under("{a}{b}{c}") }
    }
  }
}

test "a dot above counts on any other letter, or on top of another accent" {
  names: List<Text> = ["iz", "iż", "ịz", "ịż", "iq", "iq\u{307}", "í", "í\u{307}"]
  expect regions_of(names) == names
}

test "names with different letters or accents are different regions" {
  names = "abcçdefgğhiíîïjklmnoöōprsştuüvyzżαάи山川".char_list().map(letter => "{letter}")
  expect regions_of(names) == names
  expect regions_of(["West Port", "West-Port"]) == ["West Port", "West-Port"]
}

test "ß is ss, but leading zeros and the kind of apostrophe count" {
  expect regions_of(["Aßling", "Assling"]) == ["Aßling", "Aßling"]

  names: List<Text> = ["01", "1", "Hawke's Bay", "Hawke’s Bay"]
  expect regions_of(names) == names
}

test "a name that only looks like an earlier one is refused" {
  lookalike = each("North\u{a0}Coast", "North  Coast", "\u{feff}North Coast", "NORTH COAST\u{200b}")
  expect regions_of(["North Coast", lookalike]) fails BadLine { line: 3, problem: :lookalike }
}

test "a name that always has a form feed at its end is reported without it" {
  expect regions_of(["Bay\u{c}", "BAY\u{c} "]) == ["Bay", "Bay"]
}

test "a name that can't be seen is blank" {
  expect regions_of(["\u{200b}"]) fails BadLine { line: 2, problem: :blank_region }
}

fn is_control(c: Char) -> Bool { Int(c) is 0..=0x1f | 0x7f..=0x9f }

// Returns every kind of space, and every character that isn't drawn at all.
fn unseen_chars() -> List<Char> {
  var found = List<Char>()
  for code in 0..=0x10_ffff {
    c = Char.of(u32(code)) else continue
    if c.is_space() or is_control(c) or unicode.is_default_ignorable(c) or code == 0x2800 {
      found.push(c)
    }
  }

  found
}

fn expect_lookalikes(a: Text, b: Text) {
  for (first, second) in [(a, b), (b, a)] {
    line = 3 + first.count("\n")
    expect regions_of([first, second]) fails BadLine { line, problem: :lookalike }
  }
}

test "no character that can't be seen makes a region of its own" {
  for c in unseen_chars() {
    is_line_break = c is '\n' | '\r'
    problem: Problem = if is_line_break { :stray_quote } else { :blank_region }
    expect regions_of(["{c}"]) fails BadLine { line: 2, problem }
    expect_lookalikes("a b", "A {c}B")
    if c.is_space() and (not is_control(c) or c == '\t' or is_line_break) {
      padded = if is_line_break { "a b{c}" } else { "{c}a b{c}" }
      expect regions_of(["a b", padded]) == ["a b", "a b"]
      if c != ' ' { expect_lookalikes("a b", "a{c}b") }
    } else {
      expect_lookalikes("a b", "{c}a b")
      expect_lookalikes("a b", "a b {c}")
      expect_lookalikes("ab", "a{c}b")
    }

    // Some names need one, as Persian needs the non-joiner, so it's kept if it's always there.
    expect regions_of(["a{c}b", "A{c}B", "a-b"]) == ["a{c}b", "a{c}b", "a-b"]
  }
}

test "no character that can't be seen makes a region of its own by coming between two others" {
  // These have an accent, two accents out of order, a Turkish dot, an iota that's written as an
  // accent, and Hangul letters that make one syllable.
  name =
    each("u\u{308}", "e\u{302}\u{323}", "I\u{307}", "α\u{345}\u{301}", "\u{1112}\u{1161}\u{11ab}")
  for c in unseen_chars() {
    for (at, _) in unicode.char_indices(name) {
      if at > 0 {
        expect_lookalikes(unicode.nfc(name), "{name[..at]}{c}{name[at..]}")
      }
    }
  }
}

test "a character that can be seen is a name, and makes another region" {
  unseen = Set.of(unseen_chars())
  for code in 0..0x3400 {
    c = Char.of(u32(code)) else continue
    if unseen.has(c) or c == '"' { continue }

    expect regions_of(["{c}", "a", "a{c}"])[2] == "a{c}"
  }
}

// Two spellings of one name have each of its characters, each with its own gap before it.
data Piece { pick: Size, first_gap: Gap, second_gap: Gap, is_capital: Bool }

test "however a name is spaced, it's one region if the spacing matches, and otherwise refused" (
  pieces: List<Piece>,
) {
  alphabet = "aéßσi1-'東\u{308}".char_list()
  var first = "x", second = "X"
  for piece in pieces {
    letter = "{alphabet[piece.pick % alphabet.size]}"
    first.add(piece.first_gap.text + letter)
    second.add(
      piece.second_gap.text + if piece.is_capital { unicode.upper(letter) } else { letter }
    )
  }

  if pieces.all(piece => piece.first_gap == piece.second_gap) {
    expect regions_of([first, second]) == [first, first]
  } else {
    expect_lookalikes(first, second)
  }
}

// Without the space, the accent goes on the alpha of ᾳ, but on the iota of its capitals, ΑΙ.
test "a name in either case is one region, and each case has its own lookalikes" {
  names: List<Text> = ["ᾳ \u{301}", "ΑΙ \u{301}"]
  expect regions_of(names) == [names[0], names[0]]
  expect regions_of(names + [each("ᾴ", "αί")]) fails BadLine { line: 4, problem: :lookalike }
}
