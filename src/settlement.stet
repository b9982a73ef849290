// Groups shocks into events, and works out who pays what.
import ./contract { Cents, Shock, Terms, Window }
import ./placement
import ./timeline { Timeline }

// `retained` is what the insurer keeps: deductibles, whatever is over a ceiling, and losses
// outside.
pub data Amounts { loss: Cents, recovered: Cents, retained: Cents }

pub data Event { window: Window, shocks: List<Shock>, amounts: Amounts }

// `simple_recovery` is what would be recovered by simply starting at the first shock.
pub data Region {
  name: Text,
  events: List<Event>,
  outside: List<Shock>,
  amounts: Amounts,
  simple_recovery: Cents,
}

pub data Settlement { regions: List<Region>, amounts: Amounts, simple_recovery: Cents }

fn event_in(window: Window, timeline: Timeline, terms: Terms) -> Event {
  loss = timeline.loss_in(window)
  recovered = terms.recovery(loss)
  shocks = timeline.shocks[timeline.count_before(window.start)..timeline.count_before(window.end)]
  Event { window, shocks, amounts: Amounts { loss, recovered, retained: loss - recovered } }
}

// Returns the shocks in the gaps before, between and after the windows.
fn shocks_outside(windows: [Window], timeline: Timeline) -> List<Shock> {
  var outside = List<Shock>(), gap_start: Size = 0
  for window in windows {
    outside.extend(timeline.shocks[gap_start..timeline.count_before(window.start)])
    gap_start = timeline.count_before(window.end)
  }

  outside.extend(timeline.shocks[gap_start..])
  outside
}

fn settle_region(name: Str, shocks: [Shock], terms: Terms) -> Region {
  timeline = Timeline(shocks)
  windows = placement.best_windows(timeline, terms)
  events = windows.map(window => event_in(window, timeline, terms))
  outside = shocks_outside(windows, timeline)
  amounts = Amounts {
    loss: shocks.sum(shock => shock.loss),
    recovered: events.sum(event => event.amounts.recovered),
    retained: events.sum(event => event.amounts.retained) + outside.sum(shock => shock.loss),
  }

  simple_windows = placement.simple_windows(timeline, terms)
  simple_recovery = simple_windows.sum(window => terms.recovery(timeline.loss_in(window)))
  Region { name, events, outside, amounts, simple_recovery }
}

// Settles each region by itself, and lists them in the order in which they first appear. The losses
// have to add up to an amount that fits in Cents.
pub fn settle(shocks: [Shock], terms: Terms) -> Settlement {
  groups = shocks.group_by(shock => shock.region)
  regions = groups.map((name, group) => settle_region(name, group, terms))
  amounts = Amounts {
    loss: regions.sum(region => region.amounts.loss),
    recovered: regions.sum(region => region.amounts.recovered),
    retained: regions.sum(region => region.amounts.retained),
  }

  Settlement { regions, amounts, simple_recovery: regions.sum(region => region.simple_recovery) }
}
