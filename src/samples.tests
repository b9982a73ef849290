// Short ways to write terms, shocks and windows in tests. Times are whole hours after the epoch.
import ./contract { Shock, Terms, Window }

pub const usual = Terms { hours: 72, deductible: 10, ceiling: 50 }

// These ranges are small so that generated shocks often tie, or fall on a window's edge.
pub type Hour = Int where 0 <= it <= 14
pub type SmallHours = Int where 1 <= it <= 6
pub type SmallLoss = Int where 0 <= it <= 12
pub type FewReinstatements = Int where 0 <= it <= 3
pub type FewYears = Int where 1 <= it <= 120

// These are in the order in which an annual limit pays them, which isn't that of their bytes.
pub table Place | title: Str {
  alps          | "alps"
  bay           | "Bay"
  coast         | "coast"
}

// The white space that's tried inside a name, or after a stray quote.
pub table Gap | text: Str {
  closed      | ""
  single      | " "
  double      | "  "
  tab         | "\t"
  wide        | "\u{3000}"
}

pub fn at_hour(hour: Int) -> Moment { Moment.epoch() + hour * 1h }

pub fn hours(start: Int, end: Int) -> Window { Window { start: at_hour(start), end: at_hour(end) } }

// Makes a shock of each (region, hour, loss). The first is on line 2, as it is under a header.
pub fn shocks_in(rows: [(Text, Int, Int)]) -> List<Shock> {
  List.filled_by(rows.size, at => {
    (region, hour, loss) = rows[at]
    Shock { line: at + 2, time: at_hour(hour), region, loss }
  })
}

// The same for each (hour, loss), all in the region North.
pub fn shocks_of(rows: [(Int, Int)]) -> List<Shock> {
  shocks_in(rows.map(((hour, loss)) => ("North", hour, loss)))
}

// These two turn generated rows into those that `shocks_in` and `shocks_of` take.
pub fn named(rows: [(Place, Hour, SmallLoss)]) -> List<(Text, Int, Int)> {
  rows.map(((place, hour, loss)) => ("{place.title}", Int(hour), Int(loss)))
}

pub fn widened(rows: [(Hour, SmallLoss)]) -> List<(Int, Int)> {
  rows.map(((hour, loss)) => (Int(hour), Int(loss)))
}

// Puts each shock in the year that has the same position.
pub fn in_years(take shocks: List<Shock>, years: [Int]) -> List<Shock> {
  require years.size == shocks.size

  for at, edit shock in shocks { shock.year = years[at] }

  shocks
}

// Writes an amount as a user would, without the code that reads or prints one.
pub fn amount(cents: Int) -> Text { "{cents / 100}.{(cents % 100).zero_pad(2)}" }
