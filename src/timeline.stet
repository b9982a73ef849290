// One region's shocks in order of time, with running totals that give any window's loss quickly.
import ./contract {
  Cents, Shock, ShockTime, Window, is_at_loss, loss_between, losses_fit, total_loss,
}

pub type Timeline { pub readonly shocks: List<Shock>, totals: List<Cents> }
  claim in_time_order(@shocks) and losses_fit(@shocks)
  claim @totals.size == @shocks.size + 1
  claim every n in 0..@totals.size { @totals[n] == total_loss(@shocks[..n]) }

pub spec fn in_time_order(shocks: [Shock]) -> Bool {
  every i in 0..shocks.size {
    every j in i..shocks.size { shocks[i].time <= shocks[j].time }
  }
}

pub spec fn loss_before(shocks: [Shock], moment: Moment) -> Int {
  shocks.sum(shock => if shock.time < moment { shock.loss } else { 0 })
}

pub fn Timeline.new(unsorted: [Shock]) -> Timeline {
  proved require losses_fit(unsorted)
  claim is_permutation(result.shocks, unsorted)

  shocks = unsorted.sorted_by(shock => shock.time)
  var totals: List<Cents> = [0]
  for at, shock in shocks { totals.push(totals[at] + shock.loss) }

  Timeline { shocks, totals }
}

pub fn Timeline.count_before(self, moment: Moment) -> Size {
  claim result <= @shocks.size
  claim every i in 0..@shocks.size { (i < result) == (@shocks[i].time < moment) }

  @shocks.partition_point(shock => shock.time < moment)
}

pub fn Timeline.has_loss_at(self, moment: ShockTime) -> Bool {
  claim result == is_at_loss(moment, @shocks)

  at = @count_before(moment)
  shock = @shocks.get(at) else return false
  shock.time == moment and (shock.loss > 0 or @total_before(moment + 1us) > @totals[at])
}

// Returns the time of the last loss before `moment`, passing over shocks that lost nothing.
pub fn Timeline.last_loss_before(self, moment: Moment) -> ShockTime? {
  claim if result is some(time) { time < moment and is_at_loss(time, @shocks) }
  claim every shock in @shocks {
    if shock.loss > 0 and shock.time < moment { result is some(time) and shock.time <= time }
  }

  count = @count_before(moment)
  last = try @shocks.get(count - 1)
  if last.loss > 0 { return last.time }  // This usually saves the second search.

  @shocks.get(@totals.partition_point(total => total < @totals[count]) - 1)?.time
}

fn Timeline.total_before(self, moment: Moment) -> Cents {
  claim result == loss_before(@shocks, moment)

  @totals[@count_before(moment)]
}

pub fn Timeline.loss_in(self, window: Window) -> Cents {
  require window.start <= window.end
  claim result == loss_between(@shocks, window.start, window.end)

  @total_before(window.end) - @total_before(window.start)
}

pub fn Timeline.shocks_in(self, window: Window) -> [Shock] {
  require window.start <= window.end
  claim total_loss(result) == loss_between(@shocks, window.start, window.end)

  first = @count_before(window.start)
  stop = @count_before(window.end)
  @shocks[first..stop]
}

// Returns the time of the shock that takes the loss since `start` over `limit`, if one does.
pub fn Timeline.time_of_excess(self, start: Moment, limit: Cents) -> ShockTime? {
  claim if result is some(time) {
    loss_before(@shocks, time)
      <= loss_before(@shocks, start) + limit
      < loss_before(@shocks, time + 1us)
  }

  claim if result is none { total_loss(@shocks) <= loss_before(@shocks, start) + limit }

  earlier_loss = @total_before(start)
  within_limit = @totals[1..].partition_point(total => total - earlier_loss <= limit)
  shock = try @shocks.get(within_limit)
  proof loss_around_shock(@shocks, within_limit)
  shock.time
}

pub proof fn loss_splits(shocks: [Shock], start: Moment, end: Moment) {
  require start <= end
  claim loss_between(shocks, start, end) == loss_before(shocks, end) - loss_before(shocks, start)
  claim 0 <= loss_before(shocks, start) <= loss_before(shocks, end) <= total_loss(shocks)
}

proof fn loss_around_shock(shocks: [Shock], at: Int) {
  require 0 <= at < shocks.size and in_time_order(shocks)
  claim loss_before(shocks, shocks[at].time) <= total_loss(shocks[..at])
  claim loss_before(shocks, shocks[at].time + 1us) >= total_loss(shocks[..at + 1])
}
