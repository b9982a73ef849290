// Reads shocks from CSV that has the columns time, region and loss, and for a simulation, year.
import csv
import time
import unicode
import ./contract { Cents, Shock, ShockTime, Terms, Year, losses_fit, total_loss }
import ./money
import ./region_names { Spellings }

pub table Problem | message: Str {
  not_utf8        | "the text isn't UTF-8"
  stray_quote     | "a quote may be stray, as a cell runs over several lines and begins with a comma or a line break"
  missing_column  | "the header needs the columns time, region and loss, with commas between them"
  missing_year    | "with --years, the header needs the column year"
  bad_year        | "the year has to be a whole number from 1 to --years, in digits"
  bad_time        | "the time has to exist, and have seconds and a zone, as in 2011-02-22T12:51:42+13:00"
  outside_years   | "the time is outside the years 0 to 9999 in UTC"
  too_late        | "a window that opened at this time would close after the year 9999"
  blank_region    | "the region is blank"
  lookalike       | "the region differs from an earlier one only in spacing or invisible characters"
  bad_loss        | "the loss has to be 0 or more in whole cents, with no commas, as in 1250.50"
  loss_too_large  | "the loss is too large, as the limit is {money.largest}"
  too_much_loss   | "the losses add up to more than {money.largest}"
}

pub data BadLine { line: Size, problem: Problem }

BadLine is Shown {
  fn text(self) -> Text { "line {@line}: {@problem.message}" }
}

fn decode(input: [u8]) -> Str {
  if input.utf8() is some(text) { return text }

  bad_at = input.find_invalid_utf8() else panic("the input isn't UTF-8")
  fail BadLine { line: input[..bad_at].count(byte => byte == '\n') + 1, problem: :not_utf8 }
}

fn has_line_break(text: Str) -> Bool { text.has('\n') or text.has('\r') }

// CSV makes one cell of all that's between two ditto marks, which loses a row. That cell begins
// with what followed the first mark: the comma before the next column, or the end of the line.
fn refuse_stray_quotes(cells: [Text], line: Size) {
  for text in cells {
    (spaces, rest) = unicode.split_prefix_where(text, c => c.is_space())
    if has_line_break(spaces) or (rest.starts_with(",") and has_line_break(rest)) {
      fail BadLine { line, problem: :stray_quote }
    }
  }
}

// Stray quotes can also break a row, as two in different columns do, and are then the better
// reason. To find them, this looks at the cells and the line that the reader still holds after a
// failure, which csv doesn't promise. If that changed, the file would still be refused, but for
// csv's own reason, and the test of ditto marks in catalog.tests would fail.
fn next_row(edit reader: csv.Reader) -> Bool {
  has_row = reader.next() catch e {
    refuse_stray_quotes(reader.row, reader.line)
    fail e
  }

  if has_row { refuse_stray_quotes(reader.row, reader.line) }
  has_row
}

fn untrimmed_cell(reader: csv.Reader, column: Str) -> Str {
  reader.get(column) else panic("the header was checked")
}

fn cell(reader: csv.Reader, column: Str) -> Str { unicode.trim(untrimmed_cell(reader, column)) }

// The cell isn't trimmed here, as names have their own rule for that.
fn read_region(reader: csv.Reader, edit spellings: Spellings) -> Text {
  spellings.region_of(untrimmed_cell(reader, "region")) catch bad_name {
    problem: Problem = match bad_name {
      :blank => :blank_region
      :lookalike => :lookalike
    }

    fail BadLine { line: reader.line, problem }
  }
}

// Says whether the text is a time in every other way, but outside the years 0 to 9999 in UTC.
// `time.parse` takes only four digits for a year, so it's given one with the same calendar.
fn is_outside_years(text: Str) -> Bool {
  (digits, some(rest)) = text.trim_prefix("-").cut('-') else return false
  year = text.trim_suffix("-{rest}").to_int() else return false
  like_year = 2000 + year.floor_mod(400)
  moment = time.parse("{like_year}-{rest}") else return false
  year_in_utc = i128(year) + time.date(moment).year - like_year
  digits.size >= 4 and not (0 <= year_in_utc <= 9999)
}

fn read_time(reader: csv.Reader) -> ShockTime {
  text = cell(reader, "time")
  if time.parse(text) is some(moment) { return moment }

  problem: Problem = if is_outside_years(text) { :outside_years } else { :bad_time }
  fail BadLine { line: reader.line, problem }
}

fn read_loss(reader: csv.Reader) -> Cents {
  problem: Problem = match money.read(cell(reader, "loss")) {
    :cents(loss) => return loss
    :too_large => :loss_too_large
    :negative | :malformed => :bad_loss
  }

  fail BadLine { line: reader.line, problem }
}

// Without a count of years, the whole input is one year.
fn read_year(reader: csv.Reader, year_count: Year?) -> Year {
  last = year_count else return 1
  if cell(reader, "year").parse_digits(10) is some(year) and 1 <= year <= last { return year }

  fail BadLine { line: reader.line, problem: :bad_year }
}

fn read_shock(
  reader: csv.Reader,
  terms: Terms,
  year_count: Year?,
  edit spellings: Spellings,
) -> Shock {
  line = reader.line
  moment = read_time(reader)

  // Such a window's end couldn't be printed.
  if ShockTime.of(moment + terms.length()) is none { fail BadLine { line, problem: :too_late } }

  region = read_region(reader, edit spellings)
  Shock { line, time: moment, region, loss: read_loss(reader), year: read_year(reader, year_count) }
}

// Returns a shock for each row. Their losses add up to an amount that fits in Cents.
pub fn read(input: [u8], terms: Terms, year_count: Year? = none) -> List<Shock> {
  claim if succeeds { losses_fit(result) }
  claim terminates
  claim never panics

  var reader = csv.named_reader(decode(input), ',')
  refuse_stray_quotes(reader.names, reader.line)
  reader.rename_columns(name => name.trim().lower_ascii())
  if not ["time", "region", "loss"].all(column => reader.names.has(column)) {
    fail BadLine { line: reader.line, problem: :missing_column }
  }

  if year_count is not none and not reader.names.has("year") {
    fail BadLine { line: reader.line, problem: :missing_year }
  }

  var shocks = List<Shock>(), total: Cents = 0, spellings = Spellings()
  while next_row(edit reader) {
    invariant total == total_loss(shocks)

    shock = read_shock(reader, terms, year_count, edit spellings)
    total = total.checked_add(shock.loss)
      else fail BadLine { line: shock.line, problem: :too_much_loss }

    shocks.push(shock)
  }

  shocks
}
