// Settles one year, and pays its events in order until the annual limit is used up.
import ./catalog { caseless_key }
import ./contract { Cents, Shock, Terms, is_premium, losses_fit, total_loss, within_limit }
import ./settlement { Amounts, Due, Region }

// `over_limit` is what the events were due and weren't paid. `premium` is for reinstatements.
pub data Totals { amounts: Amounts, simple_recovery: Cents, over_limit: Cents, premium: Cents }

// Every recovery in an account is what's really paid.
pub data Account { regions: List<Region>, totals: Totals }

// A due's place in the line for payment. `region` is its region's position.
data Turn { region: Size, due: Due }

// Pays the dues in order of opening, and then of their regions' `keys`, until the limit is used up.
// Returns what each region gets.
fn share_limit(limit: Cents, dues: [List<Due>], keys: [Text]) -> List<Cents> {
  var turns = List<Turn>()
  for region, own in dues { turns += own.map(due => Turn { region, due }) }

  turns.sort_by(turn => (turn.due.window.start, keys[turn.region][..]))
  var shares: List<Cents> = List.filled(dues.size, 0), left: Cents = limit
  for turn in turns {
    paid = min(turn.due.cents, left)
    shares[turn.region] += paid
    left -= paid
  }

  shares
}

fn paying(recovered: Cents, loss: Cents) -> Amounts {
  Amounts { loss, recovered, retained: loss - recovered }
}

// A region's events are in order of opening, so its share goes to the first of them.
fn pay_events(edit region: Region, share: Cents) {
  var left: Cents = share
  for edit event in region.events {
    paid = min(event.amounts.recovered, left)
    event.amounts = paying(paid, event.amounts.loss)
    left -= paid
  }

  region.amounts = paying(share, region.amounts.loss)
}

fn event_dues(region: Region) -> List<Due> {
  region.events.map(event => Due { window: event.window, cents: event.amounts.recovered })
}

fn apply_limit(edit regions: List<Region>, limit: Cents) {
  // The key is the same for every spelling of a name, so it doesn't matter which row came first.
  keys = regions.map(region => caseless_key(region.name))
  shares = share_limit(limit, regions.map(event_dues), keys)
  simple_shares = share_limit(limit, regions.map(region => region.simple_dues), keys)
  for at, edit region in regions {
    pay_events(edit region, shares[at])
    region.simple_recovery = simple_shares[at]
  }
}

pub fn settle(shocks: [Shock], terms: Terms) -> Account {
  proved require losses_fit(shocks)

  spec unlimited = settlement.settle(shocks, terms)
  spec amounts = result.totals.amounts

  // **Annual limit.** A year recovers what it would with no limit, or its limit if that's less.
  claim amounts.recovered == within_limit(terms, unlimited.amounts.recovered)
  claim result.totals.simple_recovery == within_limit(terms, unlimited.simple_recovery)
  claim amounts.recovered + result.totals.over_limit == unlimited.amounts.recovered
  claim amounts.loss == total_loss(shocks) == amounts.recovered + amounts.retained
  claim is_premium(result.totals.premium, terms, amounts.recovered)

  var settled = settlement.settle(shocks, terms)
  due = settled.amounts.recovered
  recovered = min(due, terms.annual_limit() else due)

  // The simple windows are never due more than the chosen ones, so they're only cut if those are.
  if recovered < due { apply_limit(edit settled.regions, recovered) }

  totals = Totals {
    amounts: paying(recovered, settled.amounts.loss),
    simple_recovery: min(settled.simple_recovery, recovered),
    over_limit: due - recovered,
    premium: terms.premium_on(recovered),
  }

  Account { regions: settled.regions, totals }
}
