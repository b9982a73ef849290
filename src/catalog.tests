import ./samples { Gap, at_hour, usual }

pub fn read_rows(rows: Str) -> List<Shock> { read("time,region,loss\n{rows}", usual) }

test "columns are found by name, and others are ignored" {
  text = "\u{feff}Loss,magnitude, REGION ,time\r\n 12.5 ,6.3,\"Bay, North\",1970-01-01T15:00:00+13:00\r\n"
  expect read(text, usual)
    == [Shock { line: 2, time: at_hour(2), region: "Bay, North", loss: 1250 }]
}

test "spaces of any kind around a cell are dropped" {
  expect read_rows("\u{a0}1970-01-01T02:00:00Z\t,\u{3000}Bay\u{a0},1\u{202f}")
    == [Shock { line: 2, time: at_hour(2), region: "Bay", loss: 100 }]
}

test "a leap second is read as the second after it" {
  shocks = read_rows("2016-12-31T23:59:60.5Z,A,1\n2017-01-01T00:00:00.5Z,A,1")
  expect shocks[0].time == shocks[1].time
}

table Column | cell: Str {
  source     | "survey"
  time       | "2020-01-01T00:00:00Z"
  region     | "A"
  loss       | "1"
  note       | "agreed"
}

// Each row has a ditto mark in one column, or in none.
test "a file has a shock for every row, unless it has ditto marks and is refused" (
  dittos: List<Column?>,
  padding: Gap,
  has_crlf: Bool,
  ends_in_break: Bool,
) {
  var lines: List<Text> = ["source,time,region,loss,note"]
  for ditto in dittos {
    cells = Column.all.map(column => if ditto == column { "\"{padding.text}" } else { column.cell })
    lines.push(cells.join(","))
  }

  if ends_in_break { lines.push("") }
  text = lines.join(if has_crlf { "\r\n" } else { "\n" })
  first = dittos.find_where(ditto => ditto is not none) else {
    expect read(text, usual).size == dittos.size
    return
  }

  line = first + 2
  if dittos.count(ditto => ditto is not none) == 1 {
    expect read(text, usual) fails csv.ParseError { line, kind: :unclosed_quote }
  } else {
    expect read(text, usual) fails BadLine { line, problem: :stray_quote }
  }
}

test "a quote in the header can't swallow a row" {
  text = "\ntime,region,loss,\"\n2020-01-01T00:00:00Z,A,1,\"\n2020-01-01T00:00:00Z,A,1,\n"
  expect read(text, usual) fails BadLine { line: 2, problem: :stray_quote }
}

// Reads a row with this note, which follows a name that takes up two lines.
fn read_note(note: Str) -> List<Shock> {
  read("time,region,loss,note\n2020-01-01T00:00:00Z,\"A\nB\",1,\"{note}\"\n", usual)
}

test "a cell is refused only if it has a line break, and begins with one or with a comma" {
  spaces = each("", " ", " \t\u{a0}")
  for note in ["\n", "\r\n", "\r", "\na", ",\n", ",a\r\nb", ",a\rb"] {
    expect read_note(spaces + note) fails BadLine { line: 2, problem: :stray_quote }
  }

  for note in ["", ",", ", a", "a\n", "a,\n,b", ";\n", "\"\"\n", "é\r\n"] {
    expect read_note(spaces + note).size == 1
  }
}

test "a header alone has no shocks, and a missing column is refused" {
  expect read_rows("") == []
  expect read(each("", "time,region\n", "time;region;loss\n"), usual) fails BadLine {
    line: 1,
    problem: :missing_column,
  }
}

test "a header that names a column twice is refused" {
  expect read(
    each("time,region,loss, LOSS\n", "time,region,loss,note,note\n"),
    usual,
  ) fails csv.ParseError { line: 1, .. }
}

test "a bad row is refused with its line" {
  expect read_rows("2020-01-01T00:00:00,A,1") fails BadLine { line: 2, problem: :bad_time }
  expect read_rows("2021-02-29T00:00:00Z,A,1") fails BadLine { line: 2, problem: :bad_time }
  expect read_rows("\n2020-01-01T00:00:00Z, ,1") fails BadLine { line: 3, problem: :blank_region }
  expect read_rows("2020-01-01T00:00:00Z,A,") fails BadLine { line: 2, problem: :bad_loss }
  expect read_rows("2020-01-01T00:00:00Z,A,-1") fails BadLine { line: 2, problem: :bad_loss }
  expect read_rows("2020-01-01T00:00:00Z,A,1,000") fails csv.ParseError {
    line: 2,
    kind: :wrong_cell_count,
  }
}

test "a row with no loss is checked like any other" {
  expect read_rows("2021-02-29T00:00:00Z,A,0") fails BadLine { line: 2, problem: :bad_time }
  expect read_rows("9999-12-29T00:00:00Z,A,0") fails BadLine { line: 2, problem: :too_late }
  expect read_rows("2020-01-01T00:00:00Z,,0") fails BadLine { line: 2, problem: :blank_region }
}

test "every window has to close by the end of the year 9999" {
  expect read_rows("0000-01-01T00:00:00Z,A,1\n9999-12-28T23:59:59.999999Z,A,1").size == 2
  expect read_rows("9999-12-29T00:00:00Z,A,1") fails BadLine { line: 2, problem: :too_late }
}

fn read_at(text: Str) -> List<Shock> { read_rows("{text},A,1") }

type MinuteOfDay = Int where 0 <= it < 1440
type ZoneMinutes = Int where -1440 < it < 1440

fn clock(minutes: Int) -> Text { "{(minutes / 60).zero_pad(2)}:{(minutes % 60).zero_pad(2)}" }

test "a time on the first or the last day is outside the years just if it is in UTC" (
  local: MinuteOfDay,
  zone: ZoneMinutes,
) {
  rest = "T{clock(local)}:00{if zone < 0 { "-" } else { "+" }}{clock(zone.abs())}"
  in_utc = local - zone
  if in_utc < 0 {
    expect read_at("0000-01-01{rest}") fails BadLine { line: 2, problem: :outside_years }
  } else {
    expect read_at("0000-01-01{rest}").size == 1
  }

  problem: Problem = if in_utc >= 1440 { :outside_years } else { :too_late }
  expect read_at("9999-12-31{rest}") fails BadLine { line: 2, problem }
}

test "a time is called outside the years only if nothing else is wrong with it" {
  outside = [
    "9999-12-31T23:59:60Z", "10000-01-01T00:00:00Z", "+10000-02-29T00:00:00Z",
    "-0001-12-31T23:59:59Z", "-0004-02-29T00:00:00Z", "9223372036854775807-12-31T23:00:00-13:00",
  ]
  malformed = [
    "9999-12-31T23:00-13:00", "9999-12-32T23:00:00-13:00", "9999-12-31T23:00:00-24:00",
    "10000-01-01T00:00:00", "10100-02-29T00:00:00Z", "-0001-02-29T00:00:00Z",
    "10000-01-01T00:00:00+13:00", "02026-01-01T00:00:00Z", "26-01-01T00:00:00Z",
    "--0001-01-01T00:00:00Z", "-", "",
  ]
  for text in outside {
    expect read_at(text) fails BadLine { line: 2, problem: :outside_years }
  }

  for text in malformed {
    expect read_at(text) fails BadLine { line: 2, problem: :bad_time }
  }
}

test "the total loss has to fit" {
  most = "2020-01-01T00:00:00Z,A,92233720368547758.07\n"
  expect read_rows(most)[0].loss == Int.max_value()
  expect read_rows("{most}2020-01-01T00:00:00Z,B,0.01") fails BadLine {
    line: 3,
    problem: :too_much_loss,
  }
}

// Reads a row with each year, out of ten that were simulated.
fn years_of(cells: [Text]) -> List<Year> {
  rows = cells.map(year => "2020-01-01T00:00:00Z,A,0,\"{year}\"\n")
  read("time,region,loss, Year\n{rows.join("")}", usual, 10).map(shock => shock.year)
}

test "a year is a label in digits, in any order, with any spaces around it" {
  expect years_of(["10", " 1\t", "\u{a0}7", "007", "10"]) == [10, 1, 7, 7, 10]
}

test "a bad year is refused with its line" {
  year = each("", "0", "11", "-1", "+1", "1.0", "1e1", "1 0", "0,1", "٣", "18446744073709551617")
  expect years_of(["1", year]) fails BadLine { line: 3, problem: :bad_year }
}

test "the column year is needed with a count of years, and ignored without one" {
  expect read("time,region,loss\n", usual, 10) fails BadLine { line: 1, problem: :missing_year }
  expect read("year,time,region,loss\nx,2020-01-01T00:00:00Z,A,1", usual)[0].year == 1
}

test "spellings and the limit on the total loss cover all the years" {
  first = "time,year,region,loss\n2020-01-01T00:00:00Z,2,A b,92233720368547758.07"
  start = "{first}\n2020-01-01T00:00:00Z,1"
  expect read("{start},a B,0", usual, 2)[1].region == "A b"
  expect read("{start},A  b,0", usual, 2) fails BadLine { line: 3, problem: :lookalike }
  expect read("{start},C,0.01", usual, 2) fails BadLine { line: 3, problem: :too_much_loss }
}
