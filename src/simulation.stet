// Settles simulated years, each by itself, and works out their mean and their tail.
part proofs/simulation

import ./annual { Account, Totals, event_count_fits, is_balanced }
import ./contract { Cents, Shock, Terms, Year, is_rounded, losses_fit, total_loss }
import ./settlement { Amounts }

pub data SettledYear { year: Year, shock_count: Size, account: Account }

// One row of statistics. It has no Amounts, since in a return period they needn't add up.
pub data Statistic { loss: Cents, recovered: Cents, retained: Cents, premium: Cents }

pub data ReturnPeriod { one_in: Int, statistic: Statistic }

// `years` has only those with rows, in rising order. The rest of `year_count` count as zeros.
pub data Simulation {
  year_count: Year,
  years: List<SettledYear>,
  totals: Totals,
  mean: Statistic,
  return_periods: List<ReturnPeriod>,
}

const periods: List<Int> = [10, 25, 50, 100, 200, 250, 500, 1000]

// The totals are the sums of these years' own.
spec fn is_sum(totals: Totals, years: [Totals]) -> Bool {
  totals.amounts.loss == years.sum(year => year.amounts.loss)
    and totals.amounts.recovered == years.sum(year => year.amounts.recovered)
    and totals.amounts.retained == years.sum(year => year.amounts.retained)
    and totals.simple_recovery == years.sum(year => year.simple_recovery)
    and totals.over_limit == years.sum(year => year.over_limit)
    and totals.premium == years.sum(year => year.premium)
}

spec fn is_mean(mean: Statistic, totals: Totals, year_count: Int) -> Bool {
  is_rounded(mean.loss, totals.amounts.loss, year_count)
    and is_rounded(mean.recovered, totals.amounts.recovered, year_count)
    and is_rounded(mean.premium, totals.premium, year_count)
    and mean.recovered + mean.retained == mean.loss
}

// Fewer than k years are above `cents`, and at least k reach it. Every year reaches 0, even one
// that isn't among the `amounts`.
spec fn is_kth_largest(cents: Int, amounts: [Cents], k: Int) -> Bool {
  amounts.count(amount => amount > cents) < k
    and (cents == 0 or amounts.count(amount => amount >= cents) >= k)
}

spec fn is_ranked(shown: Statistic, years: [Totals], k: Int) -> Bool {
  is_kth_largest(shown.loss, years.map(year => year.amounts.loss), k)
    and is_kth_largest(shown.recovered, years.map(year => year.amounts.recovered), k)
    and is_kth_largest(shown.retained, years.map(year => year.amounts.retained), k)
    and is_kth_largest(shown.premium, years.map(year => year.premium), k)
}

fn settle_years(shocks: [Shock], terms: Terms) -> List<SettledYear> {
  proved require losses_fit(shocks)
  claim every shock in shocks { result.any(settled => settled.year == shock.year) }
  claim every at in 1..result.size { result[at - 1].year < result[at].year }
  claim every settled in result {
    own = shocks.filter(shock => shock.year == settled.year)
    0 < settled.shock_count == own.size and settled.account == annual.settle(own, terms)
  }

  claim every settled in result {
    is_balanced(settled.account.totals) and event_count_fits(settled.account)
  }

  claim result.sum(settled => settled.account.totals.amounts.loss) == total_loss(shocks)
  claim terminates
  claim never panics

  groups = shocks.group_by(shock => shock.year)
  var years = List<SettledYear>()
  for year, group in groups {
    years.push(SettledYear { year, shock_count: group.size, account: annual.settle(group, terms) })
  }

  proof sum_by_groups(shocks, shock => shock.year, groups, shock => shock.loss)
  prove years.sum(settled => settled.account.totals.amounts.loss) == total_loss(shocks)
  years.sort_by_int(settled => settled.year)
  years
}

fn add_up(years: [Totals]) -> Totals {
  proved require every year in years { is_balanced(year) }
  proved require years.sum(year => year.amounts.loss) <= Int.max_value()
  claim is_sum(result, years) and is_balanced(result)
  claim never panics

  proof sums_balance(years)
  Totals {
    amounts: Amounts {
      loss: years.sum(year => year.amounts.loss),
      recovered: years.sum(year => year.amounts.recovered),
      retained: years.sum(year => year.amounts.retained),
    },
    simple_recovery: years.sum(year => year.simple_recovery),
    over_limit: years.sum(year => year.over_limit),
    premium: years.sum(year => year.premium),
  }
}

fn per_year(total: Cents, year_count: Year) -> Cents {
  claim is_rounded(result, total, year_count)
  claim never panics

  total.mul_div(1, year_count, :half_up) else panic("a mean is at most the total")
}

fn mean_of(totals: Totals, year_count: Year) -> Statistic {
  proved require is_balanced(totals)
  claim is_mean(result, totals, year_count)
  claim never panics

  loss = per_year(totals.amounts.loss, year_count)
  recovered = per_year(totals.amounts.recovered, year_count)
  premium = per_year(totals.premium, year_count)
  Statistic { loss, recovered, retained: loss - recovered, premium }
}

// Returns the k-th largest amount. The years that aren't listed are zeros, and so rank last.
fn kth_largest(rising: [Cents], k: Int) -> Cents {
  proved require k >= 1, rising.sorted((a, b) => a < b)
  claim is_kth_largest(result, rising, k)

  if k <= rising.size { rising[rising.size - k] } else { 0 }
}

fn return_periods_of(years: [Totals], year_count: Year) -> List<ReturnPeriod> {
  claim every period in result {
    period.one_in > 0 and is_ranked(period.statistic, years, year_count / period.one_in)
  }

  claim never panics

  losses = years.map(year => year.amounts.loss).sorted()
  recoveries = years.map(year => year.amounts.recovered).sorted()
  retentions = years.map(year => year.amounts.retained).sorted()
  premiums = years.map(year => year.premium).sorted()
  var rows = List<ReturnPeriod>()
  for one_in in periods {
    if one_in > year_count { continue }
    k = year_count / one_in
    statistic = Statistic {
      loss: kth_largest(losses, k),
      recovered: kth_largest(recoveries, k),
      retained: kth_largest(retentions, k),
      premium: kth_largest(premiums, k),
    }

    // Sorting changes no rank. Given that for one column, the prover sees it for the others.
    proof rank_ignores_order(statistic.loss, losses, years.map(year => year.amounts.loss), k)
    rows.push(ReturnPeriod { one_in, statistic })
  }

  rows
}

pub fn settle(shocks: [Shock], terms: Terms, year_count: Year) -> Simulation {
  proved require losses_fit(shocks)

  // **One year each.** Every shock's year is listed once, in rising order.
  claim every shock in shocks { result.years.any(settled => settled.year == shock.year) }
  claim every at in 1..result.years.size { result.years[at - 1].year < result.years[at].year }

  // **Years apart.** A listed year has shocks, and is settled as if they were the whole input.
  claim every settled in result.years {
    own = shocks.filter(shock => shock.year == settled.year)
    0 < settled.shock_count == own.size and settled.account == annual.settle(own, terms)
  }

  // **Cents add up.** The totals cover all the years, and so all the loss.
  spec listed = result.years.map(settled => settled.account.totals)
  claim is_sum(result.totals, listed) and is_balanced(result.totals)
  claim result.totals.amounts.loss == total_loss(shocks)

  // **Mean and tail.** Both are over all the years, including those with no rows.
  claim result.year_count == year_count and is_mean(result.mean, result.totals, year_count)
  claim every period in result.return_periods {
    period.one_in > 0 and is_ranked(period.statistic, listed, year_count / period.one_in)
  }

  claim terminates
  claim never panics
  claim every settled in result.years { event_count_fits(settled.account) }

  years = settle_years(shocks, terms)
  by_year = years.map(settled => settled.account.totals)
  totals = add_up(by_year)
  mean = mean_of(totals, year_count)
  return_periods = return_periods_of(by_year, year_count)
  Simulation { year_count, years, totals, mean, return_periods }
}
