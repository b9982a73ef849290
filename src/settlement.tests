import ./samples { Hour, SmallLoss, at_hour, hours, shocks_of }

const usual = Terms { hours: 72, deductible: 10, ceiling: 50 }

test "an event has its shocks, and the rest are left outside" {
  shocks = shocks_of([(80, 20), (300, 4), (0, 1), (60, 20)])
  [region] = settle(shocks, usual).regions else panic("there is one region")
  expect region.events == [
    Event {
      window: hours(60, 132),
      shocks: [shocks[3], shocks[0]],
      amounts: Amounts { loss: 40, recovered: 30, retained: 10 },
    },
  ]
  expect region.outside == [shocks[2], shocks[1]]
  expect region.amounts == Amounts { loss: 45, recovered: 30, retained: 15 }
  expect region.simple_recovery == 21
}

test "regions don't share a window, a deductible or a ceiling" {
  var shocks = shocks_of([(0, 100), (0, 100), (1, 6), (1, 6)])
  shocks[1].region = "South"
  shocks[2].region = "East"
  shocks[3].region = "West"
  expect settle(shocks, usual).amounts == Amounts { loss: 212, recovered: 100, retained: 112 }
}

test "the largest total loss doesn't overflow" {
  most = Int.max_value()
  terms = Terms { hours: 1, deductible: 1, ceiling: most }
  expect settle(shocks_of([(0, most - 5), (5, 5)]), terms).amounts
    == Amounts { loss: most, recovered: most - 2, retained: 2 }
}

type Place = north | south
type SmallHours = Int where 1 <= it <= 6

test "each loss is counted once, the cents add up, and the simple way does no better" (
  rows: List<(Place, Hour, SmallLoss)>,
  length: SmallHours,
  deductible: SmallLoss,
  ceiling: SmallLoss,
  allows_short: Bool,
) {
  shocks = List.filled_by(rows.size, at => {
    (place, hour, loss) = rows[at]
    Shock { line: at, time: at_hour(hour), region: place.name, loss }
  })

  settled = settle(shocks, Terms { hours: length, deductible, ceiling, allows_short })
  var counted = List<Shock>(), recovered = 0
  for region in settled.regions {
    own = shocks.filter(shock => shock.region == region.name).sorted_by(shock => shock.time)
    for event in region.events {
      expect event.shocks
        == own.filter(shock => event.window.start <= shock.time < event.window.end)
      recovered += (event.shocks.sum(shock => shock.loss) - deductible).clamp(0, ceiling)
      counted.extend(event.shocks)
    }

    counted.extend(region.outside)
    expect region.amounts.recovered >= region.simple_recovery
  }

  loss = rows.sum(row => Int(row.2))
  expect counted.sorted_by(shock => shock.line) == shocks
  expect settled.amounts == Amounts { loss, recovered, retained: loss - recovered }
}
