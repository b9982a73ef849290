// Settles one year, and pays its events in order until the annual limit is used up.
part proofs/annual

import ./contract { Cents, Shock, Terms, is_premium, losses_fit, total_loss, within_limit }
import ./region_names { caseless_key }
import ./settlement {
  Amounts, Due, Event, Region, are_reduced, have_same_losses, is_reduced_region, is_payable,
  open_in_order, paying, subtotals_fit,
}
import ./sharing

// `over_limit` is what the events were due and weren't paid. `premium` is for reinstatements.
pub data Totals { amounts: Amounts, simple_recovery: Cents, over_limit: Cents, premium: Cents }

// Every recovery in an account is what's really paid, including each `simple_recovery`. But a
// region's `simple_dues` are still what was due before the limit, so a report mustn't add them up.
pub data Account { regions: List<Region>, totals: Totals }

// A window is paid before another if it opens earlier, or at the same time with an earlier key.
spec fn goes_first(opens: Int, key: Text, other_opens: Int, other_key: Text) -> Bool {
  opens < other_opens or (opens == other_opens and key < other_key)
}

// If an event is paid anything, then each that goes before it is paid all its `original` due.
spec fn are_paid_in_order(regions: [Region], original: [Region]) -> Bool {
  regions.size == original.size and every a, first in original {
    every second in regions {
      every i, earlier in first.events {
        every later in second.events {
          if later.amounts.recovered > 0
              and goes_first(
                earlier.window.start.micros(),
                caseless_key(first.name),
                later.window.start.micros(),
                caseless_key(second.name),
              ) {
            regions[a].events.get(i) == earlier
          }
        }
      }
    }
  }
}

// Recovered and retained cents add up to the loss, and the simple way recovers no more.
pub spec fn is_balanced(totals: Totals) -> Bool {
  amounts = totals.amounts
  amounts.recovered + amounts.retained == amounts.loss
    and totals.simple_recovery <= amounts.recovered
    and totals.premium <= amounts.recovered
    and totals.over_limit <= amounts.retained
}

// A report can count the events without overflow.
pub spec fn event_count_fits(account: Account) -> Bool {
  account.regions.sum(region => region.events.size) <= Int.max_value()
}

// A due's place in the line for payment. `region` is its region's position.
data Turn { region: Size, due: Due }

// Puts all the regions' dues in order of opening, and then of their regions' `keys`.
fn line_up(dues: [List<Due>], keys: [Text]) -> List<Turn> {
  proved require keys.size == dues.size
  claim every turn in result { turn.region < dues.size }
  claim result.sum(turn => turn.due.cents) == dues.sum(own => total_due(own))
  claim every region, own in dues { due_to(region, result) == total_due(own) }
  claim are_in_line(result, keys)
  claim every region, own in dues {
    every moment: Int {
      due_to_before(region, moment, result) == due_before(moment, own)
    }
  }

  claim never panics

  var turns = List<Turn>()
  for region, own in dues {
    invariant every turn in turns { turn.region < region }
    invariant turns.sum(turn => turn.due.cents) == dues[..region].sum(own => total_due(own))
    invariant every other in 0..region { due_to(other, turns) == total_due(dues[other]) }
    invariant every other in 0..region {
      every moment: Int {
        due_to_before(other, moment, turns) == due_before(moment, dues[other])
      }
    }

    turns += own.map(due => Turn { region, due })
  }

  turns.sorted_by(turn => (turn.due.window.start, keys[turn.region][..]))
}

// Pays the dues in turn until the limit is used up, and returns what each region gets.
fn allot_limit(limit: Cents, dues: [List<Due>], keys: [Text]) -> List<Cents> {
  proved require keys.size == dues.size
  claim result.size == dues.size
  claim result.sum() == min(limit, dues.sum(own => total_due(own)))
  claim every region, portion in result { portion <= total_due(dues[region]) }
  claim are_allotted_in_order(result, dues, keys)
  claim never panics

  turns = line_up(dues, keys)
  var portions: List<Cents> = List.filled(dues.size, 0), left: Cents = limit
  for at, turn in turns {
    invariant portions.size == dues.size and portions.sum() + left == limit
    invariant left == max(limit - turns[..at].sum(turn => turn.due.cents), 0)
    invariant every region, portion in portions { portion <= due_to(region, turns[..at]) }

    paid = min(turn.due.cents, left)
    portions[turn.region] += paid
    left -= paid
  }

  proof portions_keep_order(portions, limit, turns, dues, keys)
  portions
}

// A region's events are in order of opening, so its portion goes to the first of them.
fn pay_events(edit region: Region, portion: Cents) {
  proved require is_payable(region), portion <= region.amounts.recovered
  claim is_reduced_region(region, old region) and region.amounts.recovered == portion
  claim is_paid_from(portion, region.events, (old region).events)
  claim never panics

  var left: Cents = portion
  for at, edit event in region.events {
    invariant region.events[..at].sum(event => event.amounts.recovered) + left == portion
    invariant left
      == max(portion - (old region).events[..at].sum(event => event.amounts.recovered), 0)

    paid = min(event.amounts.recovered, left)
    event.amounts = paying(paid, event.amounts.loss)
    left -= paid
  }

  region.amounts = paying(portion, region.amounts.loss)
}

fn event_dues(region: Region) -> List<Due> {
  claim total_due(result) == region.events.sum(event => event.amounts.recovered)
  claim every moment: Int {
    due_before(moment, result) == events_due_before(moment, region.events)
  }

  region.events.map(event => Due { window: event.window, cents: event.amounts.recovered })
}

fn apply_limit(edit regions: List<Region>, limit: Cents) {
  proved require every region in regions { is_payable(region) }
  claim are_reduced(regions, old regions) and are_paid_in_order(regions, old regions)
  claim regions.sum(region => region.amounts.recovered)
    == min(limit, (old regions).sum(region => region.amounts.recovered))
  claim regions.sum(region => region.simple_recovery)
    == min(limit, (old regions).sum(region => region.simple_recovery))
  claim never panics

  // The key is the same for every spelling of a name, so it doesn't matter which row came first.
  keys = regions.map(region => caseless_key(region.name))
  portions = allot_limit(limit, regions.map(event_dues), keys)
  simple_portions = allot_limit(limit, regions.map(region => region.simple_dues), keys)
  for at, edit region in regions {
    invariant regions.size == (old regions).size
    invariant every i in 0..at {
      is_reduced_region(regions[i], (old regions)[i])
        and regions[i].amounts.recovered == portions[i]
        and is_paid_from(portions[i], regions[i].events, (old regions)[i].events)
        and regions[i].simple_recovery == simple_portions[i]
    }

    invariant every i in at..regions.size { regions[i] == (old regions)[i] }

    pay_events(edit region, portions[at])
    region.simple_recovery = simple_portions[at]
  }

  prove regions.map(region => region.amounts.recovered) == portions
  prove regions.map(region => region.simple_recovery) == simple_portions
  proof events_keep_order(regions, old regions, portions, (old regions).map(event_dues), keys)
}

pub fn settle(shocks: [Shock], terms: Terms) -> Account {
  proved require losses_fit(shocks)

  spec unlimited = sharing.settle(shocks, terms)
  spec amounts = result.totals.amounts

  // **Annual limit.** A year recovers what it would with no limit, or its limit if that's less.
  claim amounts.recovered == within_limit(terms, unlimited.amounts.recovered)
  claim result.totals.simple_recovery == within_limit(terms, unlimited.simple_recovery)
  claim amounts.recovered + result.totals.over_limit == unlimited.amounts.recovered
  claim is_premium(result.totals.premium, terms, amounts.recovered)

  // **Only payments change.** The limit moves no window and no shock, and pays nobody more.
  claim are_reduced(result.regions, unlimited.regions)
  claim if result.totals.over_limit == 0 { result.regions == unlimited.regions }

  // **In order.** Events are paid in order of opening, and then of their regions' names.
  claim are_paid_in_order(result.regions, unlimited.regions)

  // **Cents add up.** The totals are those of what the regions are really paid.
  claim amounts.loss == total_loss(shocks) and is_balanced(result.totals)
  claim amounts.recovered == result.regions.sum(region => region.amounts.recovered)
  claim result.totals.simple_recovery == result.regions.sum(region => region.simple_recovery)

  claim terminates
  claim never panics
  claim event_count_fits(result) and every region in result.regions { subtotals_fit(region) }

  var settled = sharing.settle(shocks, terms)
  due = settled.amounts.recovered
  recovered = min(due, terms.annual_limit() else due)

  // The simple windows are never due more than the chosen ones, so the limit reaches them only if
  // it reaches those.
  if recovered < due { apply_limit(edit settled.regions, recovered) }

  proof settlement.counts_fit(settled.regions, unlimited.regions)
  totals = Totals {
    amounts: paying(recovered, settled.amounts.loss),
    simple_recovery: min(settled.simple_recovery, recovered),
    over_limit: due - recovered,
    premium: terms.premium_on(recovered),
  }

  Account { regions: settled.regions, totals }
}

// **Same losses, same year.** Neither the rows' order nor rows with no loss change a year's totals.
pub proof fn only_losses_count(a: List<Shock>, b: List<Shock>, terms: Terms) {
  require losses_fit(a), losses_fit(b), have_same_losses(a, b)
  claim settle(a, terms).totals == settle(b, terms).totals

  sharing.only_losses_count(a, b, terms)
}

// **All of it.** A share of 100 gives the same figures as no share.
pub proof fn whole_share_changes_nothing(shocks: List<Shock>, terms: Terms) {
  require losses_fit(shocks), terms.share == 10_000
  claim settle(shocks, terms) == settle(shocks, Terms { ..terms, share: none })
}
