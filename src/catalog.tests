import ./samples { at_hour, usual }

fn read_rows(rows: Str) -> List<Shock> { read("time,region,loss\n{rows}", usual) }

test "columns are found by name, and others are ignored" {
  text = "\u{feff}Loss,magnitude, REGION ,time\r\n 12.5 ,6.3,\"Bay, North\",1970-01-01T15:00:00+13:00\r\n"
  expect read(text, usual)
    == [Shock { line: 2, time: at_hour(2), region: "Bay, North", loss: 1250 }]
}

test "spaces of any kind around a cell are dropped" {
  expect read_rows("\u{a0}1970-01-01T02:00:00Z\t,\u{3000}Bay\u{a0},1\u{202f}")
    == [Shock { line: 2, time: at_hour(2), region: "Bay", loss: 100 }]
}

test "a leap second is read as the second after it" {
  shocks = read_rows("2016-12-31T23:59:60.5Z,A,1\n2017-01-01T00:00:00.5Z,A,1")
  expect shocks[0].time == shocks[1].time
}

test "a region keeps its first spelling" {
  rows = ["Ōtaki", " ōTAKI ", "O\u{304}taki", "Otaki"].map(name => "2020-01-01T00:00:00Z,{name},1")
  expect read_rows(rows.join("\n")).map(shock => shock.region)
    == ["Ōtaki", "Ōtaki", "Ōtaki", "Otaki"]
}

// Reads a row with each name, and returns the regions that the rows are put in.
fn regions_of(names: [Text]) -> List<Text> {
  rows = names.map(name => "2020-01-01T00:00:00Z,\"{name}\",1")
  read_rows(rows.join("\n")).map(shock => shock.region)
}

test "a Turkish name in capitals is the same region" {
  expect regions_of(["İzmir", "İZMİR", "izmir"]) == ["İzmir", "İzmir", "İzmir"]
  expect regions_of(["Elazığ", "ELAZIĞ"]) == ["Elazığ", "Elazığ"]
}

// Unicode's own rules come first, and then those of Turkish and Azerbaijani.
fn in_each_case(name: Str) -> List<Text> {
  [
    unicode.upper(name),
    unicode.lower(name),
    unicode.upper(name.replace("i", "İ")),
    unicode.lower(name.replace("İ", "i").replace("I", "ı")),
  ]
}

test "no letter splits a region by its case, or by how its accents are encoded" {
  var split = List<Text>()
  for code in 0..0x2_0000 {
    letter = Char.of(u32(code)) else continue
    if not unicode.is_upper(letter) and not unicode.is_lower(letter) { continue }

    name = "{letter}a{letter}"
    spellings = [name] + in_each_case(name)
    regions = regions_of(spellings + spellings.map(spelling => unicode.nfd(spelling)))
    if regions.any(region => region != name) { split.push(name) }
  }

  expect split == []
}

// Writes each of the four letters under these accents, as it's typed and in both normal forms.
fn expect_one_letter_under(accents: Str) {
  typed = ["i", "I", "İ", "ı"].map(letter => "{letter}{accents}z")
  names = typed + typed.map(name => unicode.nfc(name)) + typed.map(name => unicode.nfd(name))
  expect regions_of(names).all(region => region == names[0])
}

test "i, I, İ and ı are one letter under every accent, and the accent still counts" {
  for code in 0..0x2_0000 {
    accent = Char.of(u32(code)) else continue
    if unicode.category(accent) is not :nonspacing_mark | :spacing_mark | :enclosing_mark {
      continue
    }

    expect_one_letter_under("{accent}")
    if accent != '\u{307}' and not unicode.is_default_ignorable(accent) {
      expect regions_of(["i", "İ{accent}"]) == ["i", "İ{accent}"]
    }
  }
}

test "i, I, İ and ı are one letter under any pile of accents" {
  // Unicode puts the first three before a dot above, and the rest after it.
  accents = ["\u{334}", "\u{328}", "\u{323}", "\u{307}", "\u{302}", "\u{315}", "\u{345}", ""]
  for a in accents {
    for b in accents {
      for c in accents { expect_one_letter_under("{a}{b}{c}") }
    }
  }
}

test "a dot above counts on any other letter, or on top of another accent" {
  names: List<Text> = ["iz", "iż", "ịz", "ịż", "iq", "iq\u{307}", "í", "í\u{307}"]
  expect regions_of(names) == names
}

test "names with different letters or accents are different regions" {
  names = "abcçdefgğhiíîïjklmnoöōprsştuüvyzżαάи山川".char_list().map(letter => "{letter}")
  expect regions_of(names) == names
  expect regions_of(["West Port", "West-Port"]) == ["West Port", "West-Port"]
}

test "ß is ss, but leading zeros and the kind of apostrophe count" {
  expect regions_of(["Aßling", "Assling"]) == ["Aßling", "Aßling"]

  names: List<Text> = ["01", "1", "Hawke's Bay", "Hawke’s Bay"]
  expect regions_of(names) == names
}

test "a name that only looks like an earlier one is refused" {
  lookalike = each("North\u{a0}Coast", "North  Coast", "\u{feff}North Coast", "NORTH COAST\u{200b}")
  expect regions_of(["North Coast", lookalike]) fails BadLine { line: 3, problem: :lookalike }
}

test "a name that always has a form feed at its end is reported without it" {
  expect regions_of(["Bay\u{c}", "BAY\u{c} "]) == ["Bay", "Bay"]
}

test "a name that can't be seen is blank" {
  expect regions_of(["\u{200b}"]) fails BadLine { line: 2, problem: :blank_region }
}

fn is_control(c: Char) -> Bool { Int(c) is 0..=0x1f | 0x7f..=0x9f }

// Returns every kind of space, and every character that isn't drawn at all.
fn unseen_chars() -> List<Char> {
  var found = List<Char>()
  for code in 0..=0x10_ffff {
    c = Char.of(u32(code)) else continue
    if c.is_space() or is_control(c) or unicode.is_default_ignorable(c) or code == 0x2800 {
      found.push(c)
    }
  }

  found
}

fn expect_lookalikes(a: Text, b: Text) {
  for (first, second) in [(a, b), (b, a)] {
    line = 3 + first.count("\n")
    expect regions_of([first, second]) fails BadLine { line, problem: :lookalike }
  }
}

test "no character that can't be seen makes a region of its own" {
  for c in unseen_chars() {
    is_line_break = c is '\n' | '\r'
    problem: Problem = if is_line_break { :stray_quote } else { :blank_region }
    expect regions_of(["{c}"]) fails BadLine { line: 2, problem }
    expect_lookalikes("a b", "A {c}B")
    if c.is_space() and (not is_control(c) or c == '\t' or is_line_break) {
      padded = if is_line_break { "a b{c}" } else { "{c}a b{c}" }
      expect regions_of(["a b", padded]) == ["a b", "a b"]
      if c != ' ' { expect_lookalikes("a b", "a{c}b") }
    } else {
      expect_lookalikes("a b", "{c}a b")
      expect_lookalikes("a b", "a b {c}")
      expect_lookalikes("ab", "a{c}b")
    }

    // Some names need one, as Persian needs the non-joiner, so it's kept if it's always there.
    expect regions_of(["a{c}b", "A{c}B", "a-b"]) == ["a{c}b", "a{c}b", "a-b"]
  }
}

test "no character that can't be seen makes a region of its own by coming between two others" {
  // These have an accent, two accents out of order, a Turkish dot, an iota that's written as an
  // accent, and Hangul letters that make one syllable.
  name =
    each("u\u{308}", "e\u{302}\u{323}", "I\u{307}", "α\u{345}\u{301}", "\u{1112}\u{1161}\u{11ab}")
  for c in unseen_chars() {
    for (at, _) in unicode.char_indices(name) {
      if at > 0 {
        expect_lookalikes(unicode.nfc(name), "{name[..at]}{c}{name[at..]}")
      }
    }
  }
}

test "a character that can be seen is a name, and makes another region" {
  unseen = Set.of(unseen_chars())
  for code in 0..0x3400 {
    c = Char.of(u32(code)) else continue
    if unseen.has(c) or c == '"' { continue }

    expect regions_of(["{c}", "a", "a{c}"])[2] == "a{c}"
  }
}

table Gap | text: Str {
  closed  | ""
  single  | " "
  double  | "  "
  tab     | "\t"
  wide    | "\u{3000}"
}

// Two spellings of one name have each of its characters, each with its own gap before it.
data Piece { pick: Size, first_gap: Gap, second_gap: Gap, is_capital: Bool }

test "however a name is spaced, it's one region if the spacing matches, and otherwise refused" (
  pieces: List<Piece>,
) {
  alphabet = "aéßσi1-'東\u{308}".char_list()
  var first = "x", second = "X"
  for piece in pieces {
    letter = "{alphabet[piece.pick % alphabet.size]}"
    first.add(piece.first_gap.text + letter)
    second.add(
      piece.second_gap.text + if piece.is_capital { unicode.upper(letter) } else { letter }
    )
  }

  if pieces.all(piece => piece.first_gap == piece.second_gap) {
    expect regions_of([first, second]) == [first, first]
  } else {
    expect_lookalikes(first, second)
  }
}

// Without the space, the accent goes on the alpha of ᾳ, but on the iota of its capitals, ΑΙ.
test "a name in either case is one region, and each case has its own lookalikes" {
  names: List<Text> = ["ᾳ \u{301}", "ΑΙ \u{301}"]
  expect regions_of(names) == [names[0], names[0]]
  expect regions_of(names + [each("ᾴ", "αί")]) fails BadLine { line: 4, problem: :lookalike }
}

table Column | cell: Str {
  source     | "survey"
  time       | "2020-01-01T00:00:00Z"
  region     | "A"
  loss       | "1"
  note       | "agreed"
}

// Each row has a ditto mark in one column, or in none.
test "a file has a shock for every row, unless it has ditto marks and is refused" (
  dittos: List<Column?>,
  padding: Gap,
  has_crlf: Bool,
  ends_in_break: Bool,
) {
  var lines: List<Text> = ["source,time,region,loss,note"]
  for ditto in dittos {
    cells = Column.all.map(column => if ditto == column { "\"{padding.text}" } else { column.cell })
    lines.push(cells.join(","))
  }

  if ends_in_break { lines.push("") }
  text = lines.join(if has_crlf { "\r\n" } else { "\n" })
  first = dittos.find_where(ditto => ditto is not none) else {
    expect read(text, usual).size == dittos.size
    return
  }

  line = first + 2
  if dittos.count(ditto => ditto is not none) == 1 {
    expect read(text, usual) fails csv.ParseError { line, kind: :unclosed_quote }
  } else {
    expect read(text, usual) fails BadLine { line, problem: :stray_quote }
  }
}

test "a quote in the header can't swallow a row" {
  text = "\ntime,region,loss,\"\n2020-01-01T00:00:00Z,A,1,\"\n2020-01-01T00:00:00Z,A,1,\n"
  expect read(text, usual) fails BadLine { line: 2, problem: :stray_quote }
}

// Reads a row with this note, which follows a name that takes up two lines.
fn read_note(note: Str) -> List<Shock> {
  read("time,region,loss,note\n2020-01-01T00:00:00Z,\"A\nB\",1,\"{note}\"\n", usual)
}

test "a cell is refused only if it has a line break, and begins with one or with a comma" {
  spaces = each("", " ", " \t\u{a0}")
  for note in ["\n", "\r\n", "\r", "\na", ",\n", ",a\r\nb", ",a\rb"] {
    expect read_note(spaces + note) fails BadLine { line: 2, problem: :stray_quote }
  }

  for note in ["", ",", ", a", "a\n", "a,\n,b", ";\n", "\"\"\n", "é\r\n"] {
    expect read_note(spaces + note).size == 1
  }
}

test "a header alone has no shocks, and a missing column is refused" {
  expect read_rows("") == []
  expect read(each("", "time,region\n", "time;region;loss\n"), usual) fails BadLine {
    line: 1,
    problem: :missing_column,
  }
}

test "a header that names a column twice is refused" {
  expect read(
    each("time,region,loss, LOSS\n", "time,region,loss,note,note\n"),
    usual,
  ) fails csv.ParseError { line: 1, .. }
}

test "a bad row is refused with its line" {
  expect read_rows("2020-01-01T00:00:00,A,1") fails BadLine { line: 2, problem: :bad_time }
  expect read_rows("2021-02-29T00:00:00Z,A,1") fails BadLine { line: 2, problem: :bad_time }
  expect read_rows("\n2020-01-01T00:00:00Z, ,1") fails BadLine { line: 3, problem: :blank_region }
  expect read_rows("2020-01-01T00:00:00Z,A,") fails BadLine { line: 2, problem: :bad_loss }
  expect read_rows("2020-01-01T00:00:00Z,A,-1") fails BadLine { line: 2, problem: :bad_loss }
  expect read_rows("2020-01-01T00:00:00Z,A,1,000") fails csv.ParseError {
    line: 2,
    kind: :wrong_cell_count,
  }
}

test "a row with no loss is checked like any other" {
  expect read_rows("2021-02-29T00:00:00Z,A,0") fails BadLine { line: 2, problem: :bad_time }
  expect read_rows("9999-12-29T00:00:00Z,A,0") fails BadLine { line: 2, problem: :too_late }
  expect read_rows("2020-01-01T00:00:00Z,,0") fails BadLine { line: 2, problem: :blank_region }
}

test "every window has to close by the end of the year 9999" {
  expect read_rows("0000-01-01T00:00:00Z,A,1\n9999-12-28T23:59:59.999999Z,A,1").size == 2
  expect read_rows("9999-12-29T00:00:00Z,A,1") fails BadLine { line: 2, problem: :too_late }
}

fn read_at(text: Str) -> List<Shock> { read_rows("{text},A,1") }

type MinuteOfDay = Int where 0 <= it < 1440
type ZoneMinutes = Int where -1440 < it < 1440

fn clock(minutes: Int) -> Text { "{(minutes / 60).zero_pad(2)}:{(minutes % 60).zero_pad(2)}" }

test "a time on the first or the last day is outside the years just if it is in UTC" (
  local: MinuteOfDay,
  zone: ZoneMinutes,
) {
  rest = "T{clock(local)}:00{if zone < 0 { "-" } else { "+" }}{clock(zone.abs())}"
  in_utc = local - zone
  if in_utc < 0 {
    expect read_at("0000-01-01{rest}") fails BadLine { line: 2, problem: :outside_years }
  } else {
    expect read_at("0000-01-01{rest}").size == 1
  }

  problem: Problem = if in_utc >= 1440 { :outside_years } else { :too_late }
  expect read_at("9999-12-31{rest}") fails BadLine { line: 2, problem }
}

test "a time is called outside the years only if nothing else is wrong with it" {
  outside = [
    "9999-12-31T23:59:60Z", "10000-01-01T00:00:00Z", "+10000-02-29T00:00:00Z",
    "-0001-12-31T23:59:59Z", "-0004-02-29T00:00:00Z", "9223372036854775807-12-31T23:00:00-13:00",
  ]
  malformed = [
    "9999-12-31T23:00-13:00", "9999-12-32T23:00:00-13:00", "9999-12-31T23:00:00-24:00",
    "10000-01-01T00:00:00", "10100-02-29T00:00:00Z", "-0001-02-29T00:00:00Z",
    "10000-01-01T00:00:00+13:00", "02026-01-01T00:00:00Z", "26-01-01T00:00:00Z",
    "--0001-01-01T00:00:00Z", "-", "",
  ]
  for text in outside {
    expect read_at(text) fails BadLine { line: 2, problem: :outside_years }
  }

  for text in malformed {
    expect read_at(text) fails BadLine { line: 2, problem: :bad_time }
  }
}

test "the total loss has to fit" {
  most = "2020-01-01T00:00:00Z,A,92233720368547758.07\n"
  expect read_rows(most)[0].loss == Int.max_value()
  expect read_rows("{most}2020-01-01T00:00:00Z,B,0.01") fails BadLine {
    line: 3,
    problem: :too_much_loss,
  }
}

// Reads a row with each year, out of ten that were simulated.
fn years_of(cells: [Text]) -> List<Year> {
  rows = cells.map(year => "2020-01-01T00:00:00Z,A,0,\"{year}\"\n")
  read("time,region,loss, Year\n{rows.join("")}", usual, 10).map(shock => shock.year)
}

test "a year is a label in digits, in any order, with any spaces around it" {
  expect years_of(["10", " 1\t", "\u{a0}7", "007", "10"]) == [10, 1, 7, 7, 10]
}

test "a bad year is refused with its line" {
  year = each("", "0", "11", "-1", "+1", "1.0", "1e1", "1 0", "0,1", "٣", "18446744073709551617")
  expect years_of(["1", year]) fails BadLine { line: 3, problem: :bad_year }
}

test "the column year is needed with a count of years, and ignored without one" {
  expect read("time,region,loss\n", usual, 10) fails BadLine { line: 1, problem: :missing_year }
  expect read("year,time,region,loss\nx,2020-01-01T00:00:00Z,A,1", usual)[0].year == 1
}

test "spellings and the limit on the total loss cover all the years" {
  first = "time,year,region,loss\n2020-01-01T00:00:00Z,2,A b,92233720368547758.07"
  start = "{first}\n2020-01-01T00:00:00Z,1"
  expect read("{start},a B,0", usual, 2)[1].region == "A b"
  expect read("{start},A  b,0", usual, 2) fails BadLine { line: 3, problem: :lookalike }
  expect read("{start},C,0.01", usual, 2) fails BadLine { line: 3, problem: :too_much_loss }
}
