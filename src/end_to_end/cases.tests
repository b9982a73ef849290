// A generated case: rows and terms that can be given both to the calculation and to the tool.
import random
import time
import server/scenarios { run_command }
import ../contract { BasisPoints, Shock, Terms, Year }
import ../samples { FewReinstatements, Hour, SmallHours, SmallLoss, amount }

pub table Name | title: Str      | cell: Str {
  plain        | "North Coast"   | "North Coast"
  quoted       | `Ōtaki, "East"` | `"Ōtaki, ""East"""`
  like_a_label | "Total"         | "Total"
  turkish      | "Elazığ"        | "Elazığ"
}

// A drawn case spans 20 hours and 2 microseconds, so the last era reaches the end of the year 9999.
pub table Era  | start: Str {
  recent       | "2028-02-28T17:30:00Z"
  around_epoch | "1969-12-31T17:00:00Z"
  first        | "0000-01-01T00:00:00Z"
  last         | "9999-12-31T03:59:59.999997Z"
}

// Thirty rows of the largest loss in huge units nearly reach the limit on the total.
pub table Unit | cents: Int {
  cent         | 1
  large        | 123_456_789
  huge         | 25_620_477_880_152_155
}

// These put a shock just before, on or just after a window's edge.
pub type Micros = Int where 0 <= it <= 2

pub data Row { name: Name, hour: Hour, micros: Micros, loss: SmallLoss, zone: time.Offset }

pub type Rows = List<Row> where it.size <= 30

pub data Case {
  rows: Rows,
  era: Era,
  unit: Unit,
  hours: SmallHours,
  deductible: SmallLoss,
  ceiling: SmallLoss,
  allows_short: Bool,
  reinstatements: FewReinstatements?,
  premium: SmallLoss,
  share: BasisPoints?,
}

pub fn Case.terms(self) -> Terms {
  terms = Terms {
    hours: @hours,
    deductible: @deductible * @unit.cents,
    ceiling: @ceiling * @unit.cents,
    allows_short: @allows_short,
    share: @share,
  }

  count = @reinstatements else return terms
  Terms { ..terms, reinstatements: count, premium: min(@premium, @ceiling) * @unit.cents }
}

pub fn Case.shocks(self) -> List<Shock> {
  start = time.parse(@era.start) else panic("each era starts at a valid time")
  List.filled_by(@rows.size, at => {
    row = @rows[at]
    moment = start + row.hour * 1h + row.micros * 1us
    Shock { line: at + 2, time: moment, region: row.name.title, loss: row.loss * @unit.cents }
  })
}

// Returns the header, and then a line for each row.
pub fn Case.lines(self) -> List<Text> {
  var lines: List<Text> = ["time,region,loss"]
  for at, shock in @shocks() {
    local_time = time.Timestamp.of(shock.time).format_with_offset(@rows[at].zone)
    lines.push("{local_time},{@rows[at].name.cell},{amount(shock.loss)}")
  }

  lines
}

// Runs the tool on this case, and returns what it printed.
pub fn Case.report(self, as_json: Bool = false) -> Text { @report_on(@lines(), as_json) }

// Runs the tool on these lines, with this case's terms.
pub fn Case.report_on(self, lines: [Text], as_json: Bool, year_count: Year? = none) -> Text {
  terms = @terms()
  var options =
    "--hours {@hours} --deductible {amount(terms.deductible)} --ceiling {amount(terms.ceiling)}"
  if @allows_short { options.add(" --allow-short") }
  if terms.reinstatements is some(count) {
    options.add(" --reinstatements {count} --premium {amount(terms.premium)}")
  }

  if @share is some(share) { options.add(" --share {amount(share)}") }
  if year_count is some(count) { options.add(" --years {count}") }
  if as_json { options.add(" --json") }

  outcome = run_command(options, input: lines.join("\n") + "\n")
  expect outcome.exit_code == 0 and outcome.stderr == ""
  outcome.stdout
}

// Spreads rows over at most four years, so that they often share one.
pub fn draw_years(row_count: Int, year_count: Year, seed: Int) -> List<Year> {
  var rng = random.new(seed)
  List.filled_by(row_count, _ => year_count - rng.below(min(year_count, 4)))
}

// Puts the column year first. It's in capitals, as any cell of the header may be.
pub fn with_years(lines: [Text], years: [Year]) -> List<Text> {
  List.filled_by(lines.size, at => if at == 0 {
    "YEAR,{lines[0]}"
  } else {
    "{years[at - 1]},{lines[at]}"
  })
}
