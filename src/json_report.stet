// The report that programs read. It also lists each event's shocks.
import format { Flat }
import json { Json }
import ./annual { Account, Totals }
import ./contract { Cents, Shock, Terms }
import ./settlement { Event, Region }
import ./simulation { Simulation, Statistic }

// The share is left out unless one was given. The other optional members, here and below, are left
// out unless there's an annual limit.
data TermsJson is Json {
  hours: Int,
  deductible_cents: Cents,
  ceiling_cents: Cents,
  allow_short: Bool,
  reinstatements: Int?,
  premium_cents: Cents?,
  share_basis_points: Int?,
}

data ShockJson is Json { line: Size, time: Moment, loss_cents: Cents }

data EventJson is Json {
  opens: Moment,
  closes: Moment,
  loss_cents: Cents,
  recovered_cents: Cents,
  retained_cents: Cents,
  shocks: List<ShockJson>,
}

data RegionJson is Json {
  name: Text,
  loss_cents: Cents,
  recovered_cents: Cents,
  retained_cents: Cents,
  simple_recovery_cents: Cents,
  events: List<EventJson>,
  outside: List<ShockJson>,
}

data TotalsJson is Json {
  loss_cents: Cents,
  recovered_cents: Cents,
  retained_cents: Cents,
  simple_recovery_cents: Cents,
  over_limit_cents: Cents?,
  reinstatement_premium_cents: Cents?,
}

data ReportJson is Json { terms: TermsJson, totals: Flat<TotalsJson>, regions: List<RegionJson> }

data StatisticJson is Json {
  loss_cents: Cents,
  recovered_cents: Cents,
  retained_cents: Cents,
  reinstatement_premium_cents: Cents?,
}

data ReturnPeriodJson is Json { one_in: Int, statistic: Flat<StatisticJson> }

data YearJson is Json { year: Int, totals: Flat<TotalsJson>, regions: List<RegionJson> }

data SimulationJson is Json {
  terms: TermsJson,
  totals: Flat<TotalsJson>,
  year_count: Int,
  mean: StatisticJson,
  return_periods: List<ReturnPeriodJson>,
  years: List<YearJson>,
}

fn if_limited(cents: Cents, terms: Terms) -> Cents? {
  if terms.has_annual_limit() { cents } else { none }
}

fn terms_json(terms: Terms) -> TermsJson {
  TermsJson {
    hours: terms.hours,
    deductible_cents: terms.deductible,
    ceiling_cents: terms.ceiling,
    allow_short: terms.allows_short,
    reinstatements: terms.reinstatements,
    premium_cents: if_limited(terms.premium, terms),
    share_basis_points: terms.share,
  }
}

fn totals_json(totals: Totals, terms: Terms) -> TotalsJson {
  TotalsJson {
    loss_cents: totals.amounts.loss,
    recovered_cents: totals.amounts.recovered,
    retained_cents: totals.amounts.retained,
    simple_recovery_cents: totals.simple_recovery,
    over_limit_cents: if_limited(totals.over_limit, terms),
    reinstatement_premium_cents: if_limited(totals.premium, terms),
  }
}

fn shock_json(shock: Shock) -> ShockJson {
  ShockJson { line: shock.line, time: shock.time, loss_cents: shock.loss }
}

fn event_json(event: Event) -> EventJson {
  EventJson {
    opens: event.window.start,
    closes: event.window.end,
    loss_cents: event.amounts.loss,
    recovered_cents: event.amounts.recovered,
    retained_cents: event.amounts.retained,
    shocks: event.shocks.map(shock_json),
  }
}

fn region_json(region: Region) -> RegionJson {
  RegionJson {
    name: region.name,
    loss_cents: region.amounts.loss,
    recovered_cents: region.amounts.recovered,
    retained_cents: region.amounts.retained,
    simple_recovery_cents: region.simple_recovery,
    events: region.events.map(event_json),
    outside: region.outside.map(shock_json),
  }
}

pub fn render(account: Account, terms: Terms) -> Text {
  claim terminates
  claim never panics

  report = ReportJson {
    terms: terms_json(terms),
    totals: Flat(totals_json(account.totals, terms)),
    regions: account.regions.map(region_json),
  }

  json.encode(report) + "\n"
}

fn statistic_json(statistic: Statistic, terms: Terms) -> StatisticJson {
  StatisticJson {
    loss_cents: statistic.loss,
    recovered_cents: statistic.recovered,
    retained_cents: statistic.retained,
    reinstatement_premium_cents: if_limited(statistic.premium, terms),
  }
}

pub fn render_years(simulated: Simulation, terms: Terms) -> Text {
  claim terminates
  claim never panics

  report = SimulationJson {
    terms: terms_json(terms),
    totals: Flat(totals_json(simulated.totals, terms)),
    year_count: simulated.year_count,
    mean: statistic_json(simulated.mean, terms),
    return_periods: simulated.return_periods.map(period => ReturnPeriodJson {
      one_in: period.one_in,
      statistic: Flat(statistic_json(period.statistic, terms)),
    }),
    years: simulated.years.map(settled => YearJson {
      year: settled.year,
      totals: Flat(totals_json(settled.account.totals, terms)),
      regions: settled.account.regions.map(region_json),
    }),
  }

  json.encode(report) + "\n"
}
