import ./contract { BasisPoints }
import ./samples { Hour, SmallHours, SmallLoss, shocks_in, shocks_of, usual, widened }
import ./settlement { Amounts }

const half = Terms { ..usual, share: 5000 }

fn dues_of(region: Region) -> List<Cents> { region.events.map(event => event.amounts.recovered) }

test "an event is due what it adds to the rounded share, and is still one if that's nothing" {
  settled = settle(shocks_of([(0, 11), (100, 11), (200, 11), (300, 90)]), half)
  expect settled.regions.map(dues_of) == [[1, 0, 1, 25]]
  expect settled.amounts == Amounts { loss: 123, recovered: 27, retained: 96 }
  expect settled.simple_recovery == 27
}

test "each region is rounded by itself" {
  shocks = shocks_in([("North", 0, 11), ("South", 100, 11)])
  expect settle(shocks, half).regions.map(dues_of) == [[1], [1]]
}

// Rounded one at a time, the simple windows' quarters would come to 2, and the chosen one's to 1.
test "rounding doesn't let starting at the first shock recover more" {
  shocks = shocks_of([(0, 1), (60, 3), (80, 4)])
  terms = Terms { ..half, deductible: 2, share: 2500 }
  [whole] = settle(shocks, terms.whole_layer()).regions else panic("there is one region")
  expect whole.simple_dues.map(due => due.cents) == [2, 2] and dues_of(whole) == [5]

  settled = settle(shocks, terms)
  expect settled.simple_recovery == 1 and settled.amounts.recovered == 1
}

test "the largest loss has a share" {
  most = Int.max_value()
  (share, due) = each((1, 922_337_203_685_478), (5000, most / 2 + 1), (10_000, most))
  terms = Terms { hours: 1, deductible: 0, ceiling: most, share }
  expect settle(shocks_of([(0, most - 5), (5, 5)]), terms).amounts
    == Amounts { loss: most, recovered: due, retained: most - due }
}

// Pays another cent for as long as the payments so far are half a cent or more behind.
fn model_shares(wholes: [Cents], share: Int) -> List<Int> {
  var behind = 0, shares = List.filled(wholes.size, 0)
  for at, whole in wholes {
    behind += whole * share
    while behind >= 5000 {
      shares[at] += 1
      behind -= 10_000
    }

    expect (shares[at] * 10_000 - whole * share).abs() < 10_000
  }

  shares
}

test "a share pays what a plain model pays, and changes nothing else" (
  north: List<(Hour, SmallLoss)>,
  south: List<(Hour, SmallLoss)>,
  hours: SmallHours,
  deductible: SmallLoss,
  ceiling: SmallLoss,
  allows_short: Bool,
  share: BasisPoints,
) {
  shocks = shocks_of(widened(north))
    + shocks_of(widened(south)).map(shock => Shock { ..shock, region: "South" })
  terms = Terms { hours, deductible, ceiling, allows_short }
  var expected = settlement.settle(shocks, terms)
  for edit region in expected.regions {
    shares = model_shares(dues_of(region), share)
    for at, edit event in region.events {
      event.amounts.recovered = shares[at]
      event.amounts.retained = event.amounts.loss - shares[at]
    }

    simple_shares = model_shares(region.simple_dues.map(due => due.cents), share)
    for at, edit due in region.simple_dues { due.cents = simple_shares[at] }

    region.amounts.recovered = shares.sum()
    region.amounts.retained = region.amounts.loss - shares.sum()
    region.simple_recovery = simple_shares.sum()
    expect region.simple_recovery <= region.amounts.recovered
  }

  expected.amounts.recovered = expected.regions.sum(region => region.amounts.recovered)
  expected.amounts.retained = expected.regions.sum(region => region.amounts.retained)
  expected.simple_recovery = expected.regions.sum(region => region.simple_recovery)
  expect settle(shocks, Terms { ..terms, share }) == expected
}
