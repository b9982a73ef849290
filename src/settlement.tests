import ./samples { Hour, Place, SmallHours, SmallLoss, hours, named, shocks_in, shocks_of, usual }

test "an event has its shocks, and the rest are left outside" {
  shocks = shocks_of([(80, 20), (300, 4), (0, 1), (60, 20)])
  [region] = settle(shocks, usual).regions else panic("there is one region")
  expect region.events == [
    Event {
      window: hours(60, 132),
      shocks: [shocks[3], shocks[0]],
      amounts: Amounts { loss: 40, recovered: 30, retained: 10 },
    },
  ]
  expect region.outside == [shocks[2], shocks[1]]
  expect region.amounts == Amounts { loss: 45, recovered: 30, retained: 15 }
  expect region.simple_recovery == 21
  expect region.simple_dues == [
    Due { window: hours(0, 72), cents: 11 },
    Due { window: hours(80, 152), cents: 10 },
    Due { window: hours(300, 372), cents: 0 },
  ]
}

test "regions don't share a window, a deductible or a ceiling" {
  shocks = shocks_in([("North", 0, 100), ("South", 0, 100), ("East", 1, 6), ("West", 1, 6)])
  expect settle(shocks, usual).amounts == Amounts { loss: 212, recovered: 100, retained: 112 }
}

test "regions are listed as they first appear, and not by name, time or loss" {
  shocks = shocks_in([("North", 5, 20), ("West", 9, 10), ("East", 1, 40), ("North", 6, 1)])
  expect settle(shocks, usual).regions.map(region => region.name) == ["North", "West", "East"]
}

test "the largest total loss doesn't overflow" {
  most = Int.max_value()
  terms = Terms { hours: 1, deductible: 1, ceiling: most }
  expect settle(shocks_of([(0, most - 5), (5, 5)]), terms).amounts
    == Amounts { loss: most, recovered: most - 2, retained: 2 }
}

test "each loss is counted once, the cents add up, and the simple way does no better" (
  rows: List<(Place, Hour, SmallLoss)>,
  length: SmallHours,
  deductible: SmallLoss,
  ceiling: SmallLoss,
  allows_short: Bool,
) {
  shocks = shocks_in(named(rows))
  settled = settle(shocks, Terms { hours: length, deductible, ceiling, allows_short })
  var counted = List<Shock>(), recovered = 0
  for region in settled.regions {
    own = shocks.filter(shock => shock.region == region.name).sorted_by(shock => shock.time)
    for event in region.events {
      expect event.shocks
        == own.filter(shock => event.window.start <= shock.time < event.window.end)
      recovered += (event.shocks.sum(shock => shock.loss) - deductible).clamp(0, ceiling)
      counted.extend(event.shocks)
    }

    counted.extend(region.outside)
    expect region.amounts.recovered >= region.simple_recovery
  }

  loss = rows.sum(row => Int(row.2))
  expect counted.sorted_by(shock => shock.line) == shocks
  expect settled.amounts == Amounts { loss, recovered, retained: loss - recovered }
}

// Makes an event of the earliest loss that's left and all within its hours, until none is left.
fn model_simple_recovery(rows: [(Place, Hour, SmallLoss)], terms: Terms) -> Int {
  first = rows.filter(row => row.2 > 0).map(row => row.1).min() else return 0
  end = first + terms.hours
  loss = rows.filter(row => row.1 < end).sum(row => Int(row.2))
  (loss - terms.deductible).clamp(0, terms.ceiling)
    + model_simple_recovery(rows.filter(row => row.1 >= end), terms)
}

test "the simple recovery is that of starting at each region's first loss" (
  rows: List<(Place, Hour, SmallLoss)>,
  length: SmallHours,
  deductible: SmallLoss,
  ceiling: SmallLoss,
  allows_short: Bool,
) {
  terms = Terms { hours: length, deductible, ceiling, allows_short }
  settled = settle(shocks_in(named(rows)), terms)
  expected = rows.group_by(row => row.0).map((_, own) => model_simple_recovery(own, terms))
  expect settled.regions.map(region => Int(region.simple_recovery)) == expected
  expect settled.simple_recovery == expected.sum()
}
