// One region's shocks in order of time, with running totals that give any window's loss quickly.
import ./contract { Cents, Shock, ShockTime, Window }

// `totals[n]` is the loss of the first n shocks.
pub type Timeline { pub readonly shocks: List<Shock>, totals: List<Cents> }

// The losses have to add up to an amount that fits in Cents.
pub fn Timeline.new(unsorted: [Shock]) -> Timeline {
  shocks = unsorted.sorted_by(shock => shock.time)
  var totals: List<Cents> = [0]
  for at, shock in shocks { totals.push(totals[at] + shock.loss) }
  Timeline { shocks, totals }
}

pub fn Timeline.count_before(self, moment: Moment) -> Size {
  @shocks.partition_point(shock => shock.time < moment)
}

pub fn Timeline.has_shock_at(self, moment: Moment) -> Bool {
  @shocks.get(@count_before(moment)) is some(shock) and shock.time == moment
}

pub fn Timeline.loss_in(self, window: Window) -> Cents {
  require window.start <= window.end

  @totals[@count_before(window.end)] - @totals[@count_before(window.start)]
}

// Returns the time of the shock that takes the loss since `start` over `limit`, if one does.
pub fn Timeline.time_of_excess(self, start: Moment, limit: Cents) -> ShockTime? {
  earlier_loss = @totals[@count_before(start)]
  within_limit = @totals[1..].partition_point(total => total - earlier_loss <= limit)
  @shocks.get(within_limit)?.time
}
