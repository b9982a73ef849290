// Groups shocks into events, and works out who pays what.
part proofs/order, proofs/settlement

import ./contract {
  Cents, Shock, Terms, Window, are_allowed, are_best, are_chosen, are_cut_only_by_next,
  are_preferred, are_simple, is_at_loss, loss_between, losses_fit, paid_for, payment, total_loss,
  total_paid,
}
import ./placement
import ./timeline { Timeline }

// `retained` is what the insurer keeps: deductibles, whatever is over a ceiling, and losses
// outside.
pub data Amounts { loss: Cents, recovered: Cents, retained: Cents }

pub data Event { window: Window, shocks: List<Shock>, amounts: Amounts }

// What a window is due, before any annual limit.
pub data Due { window: Window, cents: Cents }

// `simple_recovery` is what would be recovered by simply starting at the first shock, in the
// windows of `simple_dues`. A share reduces both. An annual limit reduces only `simple_recovery`,
// which is then what's paid, and can be less than the dues add up to.
pub data Region {
  name: Text,
  events: List<Event>,
  outside: List<Shock>,
  amounts: Amounts,
  simple_recovery: Cents,
  simple_dues: List<Due>,
}

pub data Settlement { regions: List<Region>, amounts: Amounts, simple_recovery: Cents }

// The event holds its window's shocks, and pays on their loss as the contract says.
spec fn is_right_event(event: Event, shocks: [Shock], terms: Terms) -> Bool {
  (every shock in event.shocks { event.window.start <= shock.time < event.window.end })
    and event.amounts.loss == total_loss(event.shocks)
    and event.amounts.loss == loss_between(shocks, event.window.start, event.window.end)
    and event.amounts.recovered == payment(terms, event.amounts.loss)
    and event.amounts.recovered + event.amounts.retained == event.amounts.loss
}

spec fn is_uncovered(shock: Shock, windows: [Window]) -> Bool {
  every window in windows { shock.time < window.start or shock.time >= window.end }
}

spec fn listed_shocks(events: [Event], outside: [Shock]) -> [Shock] {
  events.flat_map(event => event.shocks) + outside
}

// These are the windows of starting at the first shock, each with what the contract pays for it.
spec fn are_simple_dues(dues: [Due], shocks: [Shock], terms: Terms) -> Bool {
  are_simple(dues.map(due => due.window), shocks, terms)
    and every due in dues { due.cents == paid_for(due.window, shocks, terms) }
}

// All the rules for one region, whose shocks these are. `are_chosen` says that the contract allows
// its windows, and that no others recover more.
spec fn is_settled(region: Region, shocks: [Shock], terms: Terms) -> Bool {
  windows = region.events.map(event => event.window)
  amounts = region.amounts
  are_chosen(windows, shocks, terms)
    and are_cut_only_by_next(windows, terms)
    and is_permutation(listed_shocks(region.events, region.outside), shocks)
    and (every event in region.events {
      is_right_event(event, shocks, terms) and event.amounts.recovered > 0
    })
    and (every shock in region.outside { is_uncovered(shock, windows) })
    and amounts.loss == total_loss(shocks)
    and amounts.recovered == region.events.sum(event => event.amounts.recovered)
    and amounts.recovered + amounts.retained == amounts.loss
    and are_simple_dues(region.simple_dues, shocks, terms)
    and region.simple_recovery == region.simple_dues.sum(due => due.cents)
    and amounts.recovered >= region.simple_recovery
}

pub spec fn have_distinct_names(regions: [Region]) -> Bool {
  every j in 0..regions.size {
    every i in 0..j { regions[i].name != regions[j].name }
  }
}

// A report can add up the region's shocks, and the losses outside, without overflow.
pub spec fn subtotals_fit(region: Region) -> Bool {
  losses_fit(region.outside)
    and region.events.sum(event => event.shocks.size) + region.outside.size <= Int.max_value()
}

// What a share or a limit needs to know of the region that it reduces. A share keeps this true, but
// a limit needn't, as it leaves `simple_dues` alone.
pub spec fn is_payable(region: Region) -> Bool {
  (every event in region.events {
    event.amounts.recovered + event.amounts.retained == event.amounts.loss
  })
    and open_in_order(region.events)
    and region.amounts.recovered == region.events.sum(event => event.amounts.recovered)
    and region.amounts.recovered + region.amounts.retained == region.amounts.loss
    and region.simple_recovery == region.simple_dues.sum(due => due.cents)
}

pub spec fn open_in_order(events: [Event]) -> Bool {
  every j in 0..events.size {
    every i in 0..j {
      events[i].window.start.micros() < events[j].window.start.micros()
    }
  }
}

// A share or a limit changes nothing in the `original` event but how much of its due is paid.
spec fn is_reduced_event(event: Event, original: Event) -> Bool {
  event.window == original.window
    and event.shocks == original.shocks
    and event.amounts.loss == original.amounts.loss
    and event.amounts.recovered <= original.amounts.recovered
    and event.amounts.recovered + event.amounts.retained == event.amounts.loss
}

pub spec fn is_reduced_region(region: Region, original: Region) -> Bool {
  region.name == original.name
    and region.outside == original.outside
    and region.events.size == original.events.size
    and (every at, event in region.events { is_reduced_event(event, original.events[at]) })
    and region.amounts.loss == original.amounts.loss
    and region.amounts.recovered == region.events.sum(event => event.amounts.recovered)
    and region.amounts.recovered + region.amounts.retained == region.amounts.loss
    and region.simple_recovery <= original.simple_recovery
}

pub spec fn are_reduced(regions: [Region], original: [Region]) -> Bool {
  regions.size == original.size
    and every at, region in regions { is_reduced_region(region, original[at]) }
}

pub fn paying(recovered: Cents, loss: Cents) -> Amounts {
  proved require recovered <= loss

  Amounts { loss, recovered, retained: loss - recovered }
}

fn event_in(window: Window, timeline: Timeline, terms: Terms) -> Event {
  claim result.window == window and is_right_event(result, timeline.shocks, terms)

  loss = timeline.loss_in(window)
  recovered = terms.recovery(loss)
  amounts = Amounts { loss, recovered, retained: loss - recovered }
  Event { window, shocks: timeline.shocks_in(window), amounts }
}

// Returns an event for each window, and the shocks in the gaps before, between and after them.
fn divide(windows: [Window], timeline: Timeline, terms: Terms) -> (List<Event>, List<Shock>) {
  proved require are_allowed(windows, timeline.shocks, terms)
  claim result.0.map(event => event.window) == windows
  claim every event in result.0 { is_right_event(event, timeline.shocks, terms) }
  claim every shock in result.1 { is_uncovered(shock, windows) }
  claim is_permutation(listed_shocks(result.0, result.1), timeline.shocks)
  claim result.0.sum(event => event.amounts.loss) + total_loss(result.1)
    == total_loss(timeline.shocks)

  var events = List<Event>(), outside = List<Shock>(), gap_start: Size = 0
  for at, window in windows {
    invariant gap_start == if at == 0 { 0 } else { timeline.count_before(windows[at - 1].end) }

    // Each window so far has its event.
    invariant events.map(event => event.window) == windows[..at]
    invariant every event in events { is_right_event(event, timeline.shocks, terms) }
    invariant every shock in outside { is_uncovered(shock, windows) }

    // Each shock before the gap is listed once, and so its loss is counted once.
    invariant is_permutation(listed_shocks(events, outside), timeline.shocks[..gap_start])
    invariant events.sum(event => event.amounts.loss) + total_loss(outside)
      == total_loss(timeline.shocks[..gap_start])

    outside.extend(timeline.shocks[gap_start..timeline.count_before(window.start)])
    events.push(event_in(window, timeline, terms))
    gap_start = timeline.count_before(window.end)
  }

  outside.extend(timeline.shocks[gap_start..])
  (events, outside)
}

fn dues_in(windows: [Window], timeline: Timeline, terms: Terms) -> List<Due> {
  proved require are_allowed(windows, timeline.shocks, terms)
  claim result.map(due => due.window) == windows
  claim every due in result { due.cents == paid_for(due.window, timeline.shocks, terms) }
  claim result.sum(due => due.cents) == total_paid(windows, timeline.shocks, terms)
  claim never panics

  windows.map(window => Due { window, cents: terms.recovery(timeline.loss_in(window)) })
}

fn settle_region(name: Str, shocks: [Shock], terms: Terms) -> Region {
  proved require losses_fit(shocks)
  claim result.name == name and is_settled(result, shocks, terms)
  claim subtotals_fit(result)
  claim never panics

  timeline = Timeline(shocks)
  windows = placement.best_windows(timeline, terms)
  (events, outside) = divide(windows, timeline, terms)
  proof events_add_up(events, timeline.shocks, terms)
  proof event_sums_fit(events)
  proof shocks_add_up(events, outside, timeline.shocks)
  amounts = Amounts {
    loss: shocks.sum(shock => shock.loss),
    recovered: events.sum(event => event.amounts.recovered),
    retained: events.sum(event => event.amounts.retained) + outside.sum(shock => shock.loss),
  }

  simple_dues = dues_in(placement.simple_windows(timeline, terms), timeline, terms)
  simple_recovery = simple_dues.sum(due => due.cents)

  // The simple windows are allowed too, so they're among the rivals that the best ones match.
  prove amounts.recovered == total_paid(windows, timeline.shocks, terms) >= simple_recovery
  prove are_alike(timeline.shocks, shocks)
  proof order_is_ignored(timeline.shocks, shocks, terms)
  proof choice_ignores_order(windows, timeline.shocks, shocks, terms)
  Region { name, events, outside, amounts, simple_recovery, simple_dues }
}

// Settles each region by itself, with no annual limit, and lists them in the order in which they
// first appear.
pub fn settle(shocks: [Shock], terms: Terms) -> Settlement {
  proved require losses_fit(shocks)

  // **One region each.** Every shock's region is listed once, and no other region is.
  claim every shock in shocks { result.regions.any(region => region.name == shock.region) }
  claim every region in result.regions { shocks.any(shock => shock.region == region.name) }
  claim have_distinct_names(result.regions)

  // **Settled regions.** Each region keeps the rules, on its own shocks and no others.
  claim every region in result.regions {
    is_settled(region, shocks.filter(shock => shock.region == region.name), terms)
  }

  // **Cents add up.** Recovered and retained cents add up to the total loss.
  claim result.amounts.loss == total_loss(shocks)
  claim result.amounts.recovered == result.regions.sum(region => region.amounts.recovered)
  claim result.amounts.recovered + result.amounts.retained == total_loss(shocks)

  // **No worse than simple.** The chosen windows recover at least what the simple ones would.
  claim result.simple_recovery == result.regions.sum(region => region.simple_recovery)
  claim result.amounts.recovered >= result.simple_recovery

  // **Always answers.** The search finishes, and nothing in it overflows.
  claim terminates
  claim never panics
  claim every region in result.regions { subtotals_fit(region) }

  groups = shocks.group_by(shock => shock.region)
  var regions = List<Region>()
  for name, group in groups { regions.push(settle_region(name, group, terms)) }

  // What holds of each region holds of the totals. The prover is slow to see that by itself.
  proof {
    regions_add_up(regions)
    gains_add_up(regions)
  }

  proof sum_by_groups(shocks, shock => shock.region, groups, shock => shock.loss)
  prove regions.map(region => region.amounts.loss)
    == groups.entry_list().map(entry => total_loss(entry.value))
  prove regions.sum(region => region.amounts.loss) == total_loss(shocks)
  proof region_sums_fit(regions)
  amounts = Amounts {
    loss: regions.sum(region => region.amounts.loss),
    recovered: regions.sum(region => region.amounts.recovered),
    retained: regions.sum(region => region.amounts.retained),
  }

  Settlement { regions, amounts, simple_recovery: regions.sum(region => region.simple_recovery) }
}

// What a row says, wherever it is in the input.
spec fn row_of(shock: Shock) -> Shock { Shock { ..shock, line: 0 } }

spec fn have_same_outcome(a: Region, b: Region) -> Bool {
  a.events.map(event => event.window) == b.events.map(event => event.window)
    and a.amounts == b.amounts
    and a.simple_recovery == b.simple_recovery
}

// **Any order.** The same rows in another order give each region the same windows and amounts.
pub proof fn row_order_is_ignored(a: List<Shock>, b: List<Shock>, terms: Terms) {
  require losses_fit(a), losses_fit(b), is_permutation(a.map(row_of), b.map(row_of))
  claim every region in settle(a, terms).regions {
    any other in settle(b, terms).regions {
      other.name == region.name and have_same_outcome(region, other)
    }
  }

  // The same rows have the same losses, and those decide each region's outcome.
  permutation_filter(a.map(row_of), b.map(row_of), row => row.loss > 0)
  outcomes_agree(settle(a, terms).regions, settle(b, terms).regions, a, b, terms)
  same_regions(a, b)
}

spec fn rows_with_loss(shocks: [Shock]) -> [Shock] {
  shocks.map(row_of).filter(row => row.loss > 0)
}

// The two lists differ only in their order, and in rows with no loss.
pub spec fn have_same_losses(a: [Shock], b: [Shock]) -> Bool {
  is_permutation(rows_with_loss(a), rows_with_loss(b))
}

spec fn is_quiet(region: Region) -> Bool {
  region.events.size == 0
    and region.amounts == Amounts { loss: 0, recovered: 0, retained: 0 }
    and region.simple_recovery == 0
}

// Each region has the same outcome among `others`, or else is missing there and has no windows and
// no amounts.
pub spec fn are_matched(regions: [Region], others: [Region]) -> Bool {
  every region in regions {
    (is_quiet(region) or any other in others { other.name == region.name })
      and every other in others {
        if other.name == region.name { have_same_outcome(region, other) }
      }
  }
}

// **No loss, no say.** Adding or removing rows with no loss changes no window and no amount.
pub proof fn rows_with_no_loss_are_ignored(a: List<Shock>, b: List<Shock>, terms: Terms) {
  require losses_fit(a), losses_fit(b), have_same_losses(a, b)
  claim are_matched(settle(a, terms).regions, settle(b, terms).regions)
  claim settle(a, terms).amounts == settle(b, terms).amounts
  claim settle(a, terms).simple_recovery == settle(b, terms).simple_recovery

  first = settle(a, terms).regions
  second = settle(b, terms).regions
  regions_are_matched(first, second, a, b, terms)
  regions_are_matched(second, first, b, a, terms)
  totals_agree(first, second)
  prove total_loss(a)
    == total_loss(rows_with_loss(a))
    == total_loss(rows_with_loss(b))
    == total_loss(b)
}
