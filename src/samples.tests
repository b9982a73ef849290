// Short ways to write shocks and windows in tests. Times are whole hours after the epoch.
import ./contract { Cents, Shock, Window }

// These ranges are small so that generated shocks often tie, or fall on a window's edge.
pub type Hour = Int where 0 <= it <= 14
pub type SmallHours = Int where 1 <= it <= 6
pub type SmallLoss = Int where 0 <= it <= 12
pub type FewReinstatements = Int where 0 <= it <= 3

pub fn at_hour(hour: Int) -> Moment { Moment.epoch() + hour * 1h }

pub fn hours(start: Int, end: Int) -> Window { Window { start: at_hour(start), end: at_hour(end) } }

// Makes a shock of each (hour, loss), numbered from 1.
pub fn shocks_of(rows: [(Int, Int)]) -> List<Shock> {
  List.filled_by(rows.size, at => Shock {
    line: at + 1,
    time: at_hour(rows[at].0),
    region: "North",
    loss: rows[at].1,
  })
}

pub fn widened(rows: [(Hour, SmallLoss)]) -> List<(Int, Int)> {
  rows.map(((hour, loss)) => (Int(hour), Int(loss)))
}
