import ./contract { BasisPoints }
import ./samples { FewReinstatements, Hour, Place, SmallHours, SmallLoss, named, shocks_in, usual }

const one_ceiling = Terms { ..usual, reinstatements: 0 }

// Returns what each region's events are paid.
fn payments(account: Account) -> List<List<Cents>> {
  account.regions.map(region => region.events.map(event => event.amounts.recovered))
}

test "events are paid in order of opening, and one that's paid nothing is still an event" {
  shocks = shocks_in([("North", 0, 45), ("North", 200, 90), ("South", 100, 70), ("South", 300, 30)])
  account = settle(shocks, Terms { ..one_ceiling, reinstatements: 1 })
  expect payments(account) == [[35, 15], [50, 0]]
  expect account.totals.amounts == Amounts { loss: 235, recovered: 100, retained: 135 }
  expect account.totals.over_limit == 55
}

test "an event's turn comes when its window opens, and not at its first shock" {
  shocks = shocks_in([("A", 120, 60), ("B", 0, 1), ("B", 140, 60), ("B", 141, 60)])
  expect payments(settle(shocks, one_ceiling)) == [[0], [50, 0]]
}

test "events that open together go by name, ignoring case, in Unicode order" {
  (first, second) = each(
    ("north", "South"),
    ("_a", "Alps"),
    ("Bay", "bay 2"),
    ("Zug", "Évian"),
    ("Zug", "E\u{301}vian"),
    ("İzmir", "Jena"),
    ("Meißen", "Meitingen"),
    ("ırmak", "Izmit"),
    ("\u{ff5a}", "\u{20000}"),
  )
  expect payments(settle(shocks_in([(first, 0, 40), (second, 0, 60)]), one_ceiling)) == [[30], [20]]
  expect payments(settle(shocks_in([(second, 0, 60), (first, 0, 40)]), one_ceiling)) == [[20], [30]]
}

test "a region may do worse than starting at the first shock, but the year doesn't" {
  shocks = shocks_in([("A", 0, 1), ("A", 60, 30), ("A", 80, 30), ("B", 30, 60)])
  account = settle(shocks, one_ceiling)
  expect payments(account) == [[0], [50]]
  expect account.regions.map(region => region.simple_recovery) == [21, 29]
  expect account.totals.simple_recovery == 50
}

test "a limit that's over the largest amount reduces nothing" {
  most = Int.max_value()
  terms = Terms { hours: 1, deductible: 0, ceiling: most / 2 + 1, reinstatements: each(1, 1000) }
  account = settle(shocks_in([("A", 0, most / 2 + 1), ("A", 5, most / 2)]), terms)
  expect account.totals.amounts.recovered == most and account.totals.over_limit == 0
}

test "events are paid their shares in order, from the share of the limit" {
  shocks = shocks_in([("North", 0, 45), ("North", 200, 90), ("South", 100, 70), ("South", 300, 30)])
  account = settle(shocks, Terms { ..one_ceiling, reinstatements: 1, premium: 8, share: 5000 })
  expect payments(account) == [[18, 7], [25, 0]]
  expect account.totals == Totals {
    amounts: Amounts { loss: 235, recovered: 50, retained: 185 },
    simple_recovery: 50,
    over_limit: 28,
    premium: 4,
  }
}

test "a share of 100 gives the same figures as no share" (
  rows: List<(Place, Hour, SmallLoss)>,
  hours: SmallHours,
  deductible: SmallLoss,
  ceiling: SmallLoss,
  reinstatements: FewReinstatements?,
) {
  shocks = shocks_in(named(rows))
  terms = Terms { hours, deductible, ceiling, reinstatements, premium: ceiling / 2 }
  expect settle(shocks, Terms { ..terms, share: 10_000 }) == settle(shocks, terms)
}

// Takes one cent at a time from the last (opening, place, cents) that has any, until they fit.
fn model_payments(take dues: List<(Moment, Int, Int)>, limit: Int) -> List<Int> {
  while dues.sum(due => due.2) > limit {
    last = dues.filter(due => due.2 > 0).max() else panic("something is due")
    dues[dues.find(last) else panic("it's listed")].2 -= 1
  }

  dues.map(due => due.2)
}

fn rank(region: Region) -> Int {
  Place.all.find_where(place => place.title == region.name) else panic("it's a place")
}

test "the limit pays what a plain model pays, and changes nothing else" (
  rows: List<(Place, Hour, SmallLoss)>,
  hours: SmallHours,
  deductible: SmallLoss,
  ceiling: SmallLoss,
  allows_short: Bool,
  reinstatements: FewReinstatements,
  share: BasisPoints?,
) {
  shocks = shocks_in(named(rows))
  terms = Terms { hours, deductible, ceiling, allows_short, share }
  account = settle(shocks, Terms { ..terms, reinstatements })
  limit = ((reinstatements + 1) * ceiling * (share else 10_000) + 5000) / 10_000

  var regions = sharing.settle(shocks, terms).regions
  dues = regions.flat_map(region => region.events.map(event => {
    (event.window.start, rank(region), Int(event.amounts.recovered))
  }))

  simple_dues = regions.flat_map(region => region.simple_dues.map(due => {
    (due.window.start, rank(region), Int(due.cents))
  }))

  var paid = model_payments(dues, limit), simple_paid = model_payments(simple_dues, limit)
  expect account.totals.amounts.recovered == paid.sum()
  expect account.totals.simple_recovery == simple_paid.sum()
  expect account.totals.over_limit == dues.sum(due => due.2) - paid.sum()
  for edit region in regions {
    for edit event in region.events {
      event.amounts.recovered = paid.remove(0)
      event.amounts.retained = event.amounts.loss - event.amounts.recovered
    }

    region.amounts.recovered = region.events.sum(event => event.amounts.recovered)
    region.amounts.retained = region.amounts.loss - region.amounts.recovered
    region.simple_recovery = 0
    for _ in region.simple_dues { region.simple_recovery += simple_paid.remove(0) }
  }

  expect account.regions == regions
}
