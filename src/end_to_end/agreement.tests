// On generated cases, both reports show the calculation, add up and agree with each other.
import server/scenarios
import ../annual
import ../main { with_tool }
import ../samples { FewYears, in_years }
import ../settlement { Amounts }
import ../simulation { Statistic }
import ./cases { Case, draw_years, with_years }
import ./read_back { Figures, TextYear, TextYears }

fn sum_of(rows: [Figures]) -> Figures {
  amounts = Amounts {
    loss: rows.sum(row => row.amounts.loss),
    recovered: rows.sum(row => row.amounts.recovered),
    retained: rows.sum(row => row.amounts.retained),
  }

  Figures { shock_count: rows.sum(row => row.shock_count), amounts }
}

test "the JSON report is the settlement of the rows and terms that were given" (drawn: Case)
    with scenarios {
  with_tool(() => {
    expected = read_back.as_reported(annual.settle(drawn.shocks(), drawn.terms()))
    expect read_back.from_json(drawn.report(as_json: true)) == (expected, drawn.terms())
  })
}

test "the text report's rows add up to its totals" (drawn: Case) with scenarios {
  with_tool(() => {
    report = read_back.from_text(drawn.report())
    for region in report.regions {
      rows = region.events.map(event => event.1) + [region.outside]
      expect rows.all(row => row.amounts.recovered + row.amounts.retained == row.amounts.loss)
      expect sum_of(rows) == region.total

      loss = region.left_outside.sum(shock => shock.loss)
      expect region.outside.amounts == Amounts { loss, recovered: 0, retained: loss }
      expect region.outside.shock_count == region.left_outside.size
    }

    expect sum_of(report.regions.map(region => region.total))
      == Figures { shock_count: drawn.rows.size, amounts: report.totals.amounts }
    expect report.totals.amounts.loss == drawn.shocks().sum(shock => shock.loss)
  })
}

test "the text report agrees with the JSON" (drawn: Case) with scenarios {
  with_tool(() => {
    report = read_back.from_text(drawn.report())
    (settled, terms) = read_back.from_json(drawn.report(as_json: true))
    expect report.terms == terms
    expect report.totals == settled.totals
    expect report.regions.map(region => region.name) == settled.regions.map(region => region.name)
    for at, region in settled.regions {
      shown = report.regions[at]
      expect shown.left_outside == region.outside and shown.total.amounts == region.amounts
      expect shown.events == region.events.map(event => {
        (event.window, Figures { shock_count: event.shocks.size, amounts: event.amounts })
      })
    }
  })
}

test "both reports of simulated years show the calculation, and the years add up" (
  drawn: Case,
  year_count: FewYears,
  seed: Int,
) with scenarios {
  years = draw_years(drawn.rows.size, year_count, seed)
  lines = with_years(drawn.lines(), years)
  shocks = in_years(drawn.shocks(), years)
  terms = drawn.terms()
  var expected = simulation.settle(shocks, terms, year_count)
  for edit settled in expected.years { settled.account = read_back.as_reported(settled.account) }

  listed = expected.years.map(settled => {
    Amounts { loss, recovered, retained } = settled.account.totals.amounts
    TextYear {
      year: settled.year,
      shock_count: years.count(year => year == settled.year),
      event_count: settled.account.regions.flat_map(region => region.events).size,
      shown: Statistic { loss, recovered, retained, premium: settled.account.totals.premium },
    }
  })

  totals = expected.totals
  expect listed.sum(row => row.shown.loss) == totals.amounts.loss
  expect listed.sum(row => row.shown.recovered) == totals.amounts.recovered
  expect listed.sum(row => row.shown.retained) == totals.amounts.retained
  expect listed.sum(row => row.shown.premium) == totals.premium
  with_tool(() => {
    expect read_back.years_from_json(drawn.report_on(lines, true, year_count)) == (expected, terms)
    expect read_back.years_from_text(drawn.report_on(lines, false, year_count)) == TextYears {
      terms,
      years: listed,
      year_count,
      mean: expected.mean,
      return_periods: expected.return_periods,
      totals,
    }
  })
}
