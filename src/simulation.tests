import ./samples { FewYears, Hour, SmallLoss, in_years, shocks_of }

const limited = Terms { hours: 3, deductible: 2, ceiling: 7, reinstatements: 1, premium: 3 }

test "each year has its own first loss, windows and limit, and they're listed in rising order" {
  shocks =
    in_years(shocks_of([(9, 9), (10, 9), (0, 1), (0, 9), (5, 9), (10, 9)]), [10, 10, 2, 9, 9, 9])
  years = settle(shocks, limited, 10).years
  expect years.map(settled => (settled.year, settled.account.totals.amounts.recovered))
    == [(2, 0), (9, 14), (10, 7)]
}

test "a mean is rounded with halves up, and mean retained is what's left of it" {
  expect settle(shocks_of([(0, 4)]), limited, 4).mean
    == Statistic { loss: 1, recovered: 1, retained: 0, premium: 0 }
}

test "the largest total loss has a mean, over one year or ten million" {
  shocks = shocks_of([(0, Int.max_value())])
  expect settle(shocks, limited, 1).mean.loss == Int.max_value()
  expect settle(shocks, limited, 10_000_000).mean.loss == 922_337_203_685
}

test "a return period is given only if that many years were simulated" {
  all: List<Int> = [10, 25, 50, 100, 200, 250, 500, 1000]
  for at, period in all {
    expect settle([], limited, period).return_periods.map(row => row.one_in) == all[..at + 1]
    expect settle([], limited, period - 1).return_periods.map(row => row.one_in) == all[..at]
  }
}

test "the totals, the mean and the tail are those of a list of every year" (
  rows: List<(FewYears, Hour, SmallLoss)>,
  year_count: FewYears,
) {
  years = rows.map(row => 1 + row.0 % year_count)
  shocks = in_years(shocks_of(rows.map(((_, hour, loss)) => (Int(hour), Int(loss)))), years)
  simulated = settle(shocks, limited, year_count)
  every_year = List.filled_by(year_count, at => {
    annual.settle(shocks.filter(shock => shock.year == at + 1), limited).totals
  })

  losses = every_year.map(year => year.amounts.loss)
  recoveries = every_year.map(year => year.amounts.recovered)
  retentions = every_year.map(year => year.amounts.retained)
  premiums = every_year.map(year => year.premium)
  expect simulated.totals == Totals {
    amounts: Amounts {
      loss: losses.sum(),
      recovered: recoveries.sum(),
      retained: retentions.sum(),
    },
    simple_recovery: every_year.sum(year => year.simple_recovery),
    over_limit: every_year.sum(year => year.over_limit),
    premium: premiums.sum(),
  }

  [loss, recovered, premium] = [losses, recoveries, premiums].map(column => {
    (2 * column.sum() + year_count) / (2 * year_count)
  }) else panic("there are three means")

  expect simulated.mean == Statistic { loss, recovered, retained: loss - recovered, premium }

  for period in simulated.return_periods {
    shown = period.statistic
    at = year_count / period.one_in - 1
    expect [shown.loss, shown.recovered, shown.retained, shown.premium]
      == [losses, recoveries, retentions, premiums].map(column => column.sorted().reversed()[at])
  }
}
