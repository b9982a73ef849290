// Settles simulated years, each by itself, and works out their mean and their tail.
import ./annual { Account, Totals }
import ./contract { Cents, Shock, Terms, Year, losses_fit }
import ./settlement { Amounts }

pub data SettledYear { year: Year, shock_count: Size, account: Account }

// One row of statistics. It has no Amounts, since in a return period they needn't add up.
pub data Statistic { loss: Cents, recovered: Cents, retained: Cents, premium: Cents }

pub data ReturnPeriod { one_in: Int, statistic: Statistic }

// `years` has only those with rows, in rising order. The rest of `year_count` count as zeros.
pub data Simulation {
  year_count: Year,
  years: List<SettledYear>,
  totals: Totals,
  mean: Statistic,
  return_periods: List<ReturnPeriod>,
}

const periods: List<Int> = [10, 25, 50, 100, 200, 250, 500, 1000]

fn settle_years(shocks: [Shock], terms: Terms) -> List<SettledYear> {
  var years = List<SettledYear>()
  for year, group in shocks.group_by(shock => shock.year) {
    years.push(SettledYear { year, shock_count: group.size, account: annual.settle(group, terms) })
  }

  years.sort_by_int(settled => settled.year)
  years
}

fn add_up(years: [Totals]) -> Totals {
  Totals {
    amounts: Amounts {
      loss: years.sum(year => year.amounts.loss),
      recovered: years.sum(year => year.amounts.recovered),
      retained: years.sum(year => year.amounts.retained),
    },
    simple_recovery: years.sum(year => year.simple_recovery),
    over_limit: years.sum(year => year.over_limit),
    premium: years.sum(year => year.premium),
  }
}

fn per_year(total: Cents, year_count: Year) -> Cents {
  total.mul_div(1, year_count, :half_up) else panic("a mean is at most the total")
}

fn mean_of(totals: Totals, year_count: Year) -> Statistic {
  loss = per_year(totals.amounts.loss, year_count)
  recovered = per_year(totals.amounts.recovered, year_count)
  premium = per_year(totals.premium, year_count)
  Statistic { loss, recovered, retained: loss - recovered, premium }
}

// Returns the k-th largest amount. The years that aren't listed are zeros, and so rank last.
fn kth_largest(rising: [Cents], k: Int) -> Cents {
  if k <= rising.size { rising[rising.size - k] } else { 0 }
}

fn return_periods_of(years: [Totals], year_count: Year) -> List<ReturnPeriod> {
  losses = years.map(year => year.amounts.loss).sorted()
  recoveries = years.map(year => year.amounts.recovered).sorted()
  retentions = years.map(year => year.amounts.retained).sorted()
  premiums = years.map(year => year.premium).sorted()
  periods.filter(one_in => one_in <= year_count).map(one_in => {
    k = year_count / one_in
    statistic = Statistic {
      loss: kth_largest(losses, k),
      recovered: kth_largest(recoveries, k),
      retained: kth_largest(retentions, k),
      premium: kth_largest(premiums, k),
    }

    ReturnPeriod { one_in, statistic }
  })
}

pub fn settle(shocks: [Shock], terms: Terms, year_count: Year) -> Simulation {
  proved require losses_fit(shocks)

  years = settle_years(shocks, terms)
  by_year = years.map(settled => settled.account.totals)
  totals = add_up(by_year)
  mean = mean_of(totals, year_count)
  return_periods = return_periods_of(by_year, year_count)
  Simulation { year_count, years, totals, mean, return_periods }
}
