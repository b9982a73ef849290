// The report that people read.
import printf
import time
import unicode
import ./annual { Account, Totals, event_count_fits }
import ./contract { Shock, Terms }
import ./money
import ./settlement { Amounts, Region, subtotals_fit }
import ./simulation { SettledYear, Simulation, Statistic }

fn timestamp(moment: Moment) -> Text { time.Timestamp.of(moment).text() }

fn terms_line(terms: Terms) -> Text {
  hours = terms.hours.with_noun("hour", "hours")
  limits = "deductible {money.format(terms.deductible)}, ceiling {money.format(terms.ceiling)}"
  length = if terms.allows_short { "up to {hours}" } else { hours }
  var line = "Terms: windows of {length}, {limits}"
  if terms.reinstatements is some(count) {
    line.add(", {count.with_noun("reinstatement")}, premium {money.format(terms.premium)}")
  }

  if terms.share is some(share) { line.add(", share {money.format_percent(share)}%") }

  line + "\n"
}

fn figures(shock_count: Int, amounts: Amounts) -> List<Text> {
  [
    shock_count.with_commas(),
    money.format(amounts.loss),
    money.format(amounts.recovered),
    money.format(amounts.retained),
  ]
}

fn events_table(region: Region) -> Text {
  var rows: List<List<Text>> = [
    ["Event", "Opens", "Closes", "Shocks", "Loss", "Recovered", "Retained"],
  ]

  for at, event in region.events {
    labels: List<Text> = ["{at + 1}", timestamp(event.window.start), timestamp(event.window.end)]
    rows.push(labels + figures(event.shocks.size, event.amounts))
  }

  loss = region.outside.sum(shock => shock.loss)
  outside = Amounts { loss, recovered: 0, retained: loss }
  shock_count = region.events.sum(event => event.shocks.size) + region.outside.size
  rows.push(["Outside", "", ""] + figures(region.outside.size, outside))
  rows.push(["Total", "", ""] + figures(shock_count, region.amounts))
  unicode.format_table(rows, [:left, :left, :left, :right, :right, :right, :right])
}

fn outside_table(shocks: [Shock]) -> Text {
  var rows: List<List<Text>> = [["Left outside", "Time", "Loss"]]
  for shock in shocks {
    rows.push(["line {shock.line}", timestamp(shock.time), money.format(shock.loss)])
  }

  unicode.format_table(rows, [:left, :left, :right])
}

fn totals_table(totals: Totals, terms: Terms) -> Text {
  gain = totals.amounts.recovered - totals.simple_recovery
  var rows: List<List<Text>> = [
    ["Total loss", money.format(totals.amounts.loss)],
    ["Recovered", money.format(totals.amounts.recovered)],
    ["Retained", money.format(totals.amounts.retained)],
    ["Recovered by starting at the first shock", money.format(totals.simple_recovery)],
    ["Gained by placing the windows", money.format(gain)],
  ]

  if terms.has_annual_limit() {
    rows.push(["Unpaid over the annual limit", money.format(totals.over_limit)])
    rows.push(["Reinstatement premium", money.format(totals.premium)])
  }

  unicode.format_table(rows, [:left, :right])
}

pub fn render(account: Account, terms: Terms) -> Text {
  proved require account.totals.amounts.recovered >= account.totals.simple_recovery
  proved require every region in account.regions { subtotals_fit(region) }
  claim terminates
  claim never panics

  var report = terms_line(terms)
  for region in account.regions {
    report.add("\nRegion: {printf.replace_control_chars(region.name)}\n{events_table(region)}")
    if not region.outside.is_empty() { report.add("\n{outside_table(region.outside)}") }
  }

  report.add("\n{totals_table(account.totals, terms)}")
  report
}

// Both tables of years end in these columns, which have a premium only under an annual limit.
fn statistic_headings(terms: Terms) -> List<Text> {
  var headings: List<Text> = ["Loss", "Recovered", "Retained"]
  if terms.has_annual_limit() { headings.push("Premium") }
  headings
}

fn add_statistic(edit row: List<Text>, statistic: Statistic, terms: Terms) {
  row.push(money.format(statistic.loss))
  row.push(money.format(statistic.recovered))
  row.push(money.format(statistic.retained))
  if terms.has_annual_limit() { row.push(money.format(statistic.premium)) }
}

// The first column is aligned left, and all the others, which are numbers, right.
fn table_of_numbers(rows: [List<Text>]) -> Text {
  proved require not rows.is_empty()

  alignments: List<unicode.Align> =
    List.filled_by(rows[0].size, column => if column == 0 { :left } else { :right })
  unicode.format_table(rows, alignments)
}

fn years_table(years: [SettledYear], terms: Terms) -> Text {
  headings = ["Year", "Shocks", "Events"] + statistic_headings(terms)
  var rows: List<List<Text>> = [headings]
  for settled in years {
    var row = List<Text>()
    row.reserve(headings.size)  // There may be millions of rows, and growing each one is slower.
    row.push("{settled.year}")
    row.push(settled.shock_count.with_commas())
    row.push(settled.account.regions.sum(region => region.events.size).with_commas())

    totals = settled.account.totals
    Amounts { loss, recovered, retained } = totals.amounts
    add_statistic(edit row, Statistic { loss, recovered, retained, premium: totals.premium }, terms)
    rows.push(row)
  }

  table_of_numbers(rows)
}

fn statistic_row(label: Text, statistic: Statistic, terms: Terms) -> List<Text> {
  var row: List<Text> = [label]
  add_statistic(edit row, statistic, terms)
  row
}

fn statistics_table(simulated: Simulation, terms: Terms) -> Text {
  var rows: List<List<Text>> = [
    ["Over {simulated.year_count.with_noun("year")}"] + statistic_headings(terms),
    statistic_row("Mean", simulated.mean, terms),
  ]

  for period in simulated.return_periods {
    rows.push(statistic_row("1 in {period.one_in.with_commas()}", period.statistic, terms))
  }

  table_of_numbers(rows)
}

pub fn render_years(simulated: Simulation, terms: Terms) -> Text {
  proved require simulated.totals.amounts.recovered >= simulated.totals.simple_recovery
  proved require every settled in simulated.years { event_count_fits(settled.account) }
  claim terminates
  claim never panics

  parts = [
    terms_line(terms),
    years_table(simulated.years, terms),
    statistics_table(simulated, terms),
    totals_table(simulated.totals, terms),
  ]

  parts.join("\n")
}
