// Reads both reports back, as a user's program would. It shares no code with what prints them.
import json
import time
import ../annual { Account, Totals }
import ../contract { BasisPoints, Reinstatements, Shock, Terms, Window }
import ../settlement { Amounts, Event, Region }
import ../simulation { ReturnPeriod, SettledYear, Simulation, Statistic }

fn member(tree: json.Tree, name: Str) -> json.Tree {
  tree.get(name) else panic("a member is missing")
}

fn items(tree: json.Tree, name: Str) -> List<json.Tree> {
  copy (tree.list_at(name) else panic("expected a list"))
}

fn number(tree: json.Tree, name: Str) -> Int {
  member(tree, name).as_int() else panic("expected an integer")
}

fn optional_number(tree: json.Tree, name: Str) -> Int? {
  if tree.get(name) is none { none } else { number(tree, name) }
}

fn string(tree: json.Tree, name: Str) -> Text {
  member(tree, name).as_text() else panic("expected a string")
}

fn utc_time(text: Str) -> Moment {
  if not text.ends_with("Z") { panic("expected UTC") }
  time.parse(text) else panic("expected a time")
}

fn json_amounts(tree: json.Tree) -> Amounts {
  Amounts {
    loss: number(tree, "loss_cents"),
    recovered: number(tree, "recovered_cents"),
    retained: number(tree, "retained_cents"),
  }
}

fn json_shocks(trees: [json.Tree], region: Str) -> List<Shock> {
  trees.map(tree => Shock {
    line: number(tree, "line"),
    time: utc_time(string(tree, "time")),
    region,
    loss: number(tree, "loss_cents"),
  })
}

fn json_region(tree: json.Tree) -> Region {
  name = string(tree, "name")
  events = items(tree, "events").map(event => Event {
    window: Window {
      start: utc_time(string(event, "opens")),
      end: utc_time(string(event, "closes")),
    },
    shocks: json_shocks(items(event, "shocks"), name),
    amounts: json_amounts(event),
  })

  outside = json_shocks(items(tree, "outside"), name)
  Region {
    name,
    events,
    outside,
    amounts: json_amounts(tree),
    simple_recovery: number(tree, "simple_recovery_cents"),
    simple_dues: [],
  }
}

// Leaves out the windows of starting at the first shock, since a report shows only their total.
pub fn as_reported(take account: Account) -> Account {
  for edit region in account.regions { region.simple_dues.clear() }

  account
}

// Reads a member that has to be there if there's an annual limit, and only then.
fn limit_figure(tree: json.Tree, name: Str, terms: Terms) -> Int {
  figure = optional_number(tree, name)
  expect (figure is none) == (terms.reinstatements is none)
  figure else 0
}

fn json_terms(tree: json.Tree) -> Terms {
  terms = Terms {
    hours: number(tree, "hours"),
    deductible: number(tree, "deductible_cents"),
    ceiling: number(tree, "ceiling_cents"),
    allows_short: member(tree, "allow_short").as_bool() else panic("expected a Bool"),
    reinstatements: optional_number(tree, "reinstatements").map(count => Reinstatements(count)),
    share: optional_number(tree, "share_basis_points").map(share => BasisPoints(share)),
  }

  Terms { ..terms, premium: limit_figure(tree, "premium_cents", terms) }
}

fn json_totals(tree: json.Tree, terms: Terms) -> Totals {
  Totals {
    amounts: json_amounts(tree),
    simple_recovery: number(tree, "simple_recovery_cents"),
    over_limit: limit_figure(tree, "over_limit_cents", terms),
    premium: limit_figure(tree, "reinstatement_premium_cents", terms),
  }
}

fn json_account(tree: json.Tree, terms: Terms) -> Account {
  Account { regions: items(tree, "regions").map(json_region), totals: json_totals(tree, terms) }
}

pub fn from_json(report: Str) -> (Account, Terms) {
  tree = json.Tree.read_json(report) else panic("expected JSON")
  terms = json_terms(member(tree, "terms"))
  (json_account(tree, terms), terms)
}

fn json_statistic(tree: json.Tree, terms: Terms) -> Statistic {
  Amounts { loss, recovered, retained } = json_amounts(tree)
  premium = limit_figure(tree, "reinstatement_premium_cents", terms)
  Statistic { loss, recovered, retained, premium }
}

fn json_year(tree: json.Tree, terms: Terms) -> SettledYear {
  year = number(tree, "year")
  var account = json_account(tree, terms), shock_count = 0
  for edit region in account.regions {
    region.outside = region.outside.map(shock => Shock { ..shock, year })
    shock_count += region.outside.size
    for edit event in region.events {
      event.shocks = event.shocks.map(shock => Shock { ..shock, year })
      shock_count += event.shocks.size
    }
  }

  SettledYear { year, shock_count, account }
}

pub fn years_from_json(report: Str) -> (Simulation, Terms) {
  tree = json.Tree.read_json(report) else panic("expected JSON")
  terms = json_terms(member(tree, "terms"))
  simulated = Simulation {
    year_count: number(tree, "year_count"),
    years: items(tree, "years").map(year => json_year(year, terms)),
    totals: json_totals(tree, terms),
    mean: json_statistic(member(tree, "mean"), terms),
    return_periods: items(tree, "return_periods").map(period => ReturnPeriod {
      one_in: number(period, "one_in"),
      statistic: json_statistic(period, terms),
    }),
  }

  (simulated, terms)
}

// The last four columns of a region's table.
pub data Figures { shock_count: Int, amounts: Amounts }

pub data TextRegion {
  name: Text,
  events: List<(Window, Figures)>,
  outside: Figures,
  total: Figures,
  left_outside: List<Shock> = [],
}

pub data TextReport { terms: Terms, regions: List<TextRegion>, totals: Totals }

fn integer(text: Str) -> Int {
  text.replace(",", "").to_int() else panic("expected a number")
}

fn cents(text: Str) -> Int {
  (whole, some(fraction)) = text.cut('.') else panic("expected an amount")
  if fraction.size != 2 { panic("expected two decimal places") }
  integer(whole) * 100 + integer(fraction)
}

// Returns the words of a row that has to begin with this label.
fn words_after(label: Str, row: Str) -> List<Text> {
  rest = row.strip_prefix(label) else panic("a row has the wrong label")
  rest.words().map(word => "{word}")
}

fn figures(cells: [Text]) -> Figures {
  [count, loss, recovered, retained] = cells else panic("expected four figures")
  amounts = Amounts { loss: cents(loss), recovered: cents(recovered), retained: cents(retained) }
  Figures { shock_count: integer(count), amounts }
}

fn text_terms(row: Str) -> Terms {
  if row.cut_text(", share ") is (whole_layer, some(share)) {
    percent = share.strip_suffix("%") else panic("expected a percent")
    return Terms { ..text_terms(whole_layer), share: BasisPoints(cents(percent)) }
  }

  words = words_after("Terms: windows of", row.replace(",", ""))
  end = words.size - if row.contains("reinstatement") { 4 } else { 0 }
  [hours, _, "deductible", deductible, "ceiling", ceiling] =
    words[..end].last_items(6) else panic("expected the terms")
  terms = Terms {
    hours: integer(hours),
    deductible: cents(deductible),
    ceiling: cents(ceiling),
    allows_short: row.contains(" up to "),
  }

  [count, _, "premium", premium] = words[end..] else return terms
  Terms { ..terms, reinstatements: Reinstatements(integer(count)), premium: cents(premium) }
}

fn text_region(rows: [Str]) -> TextRegion {
  events = List.filled_by(rows.size - 4, at => {
    cells = words_after("{at + 1} ", rows[at + 2])
    (Window { start: utc_time(cells[0]), end: utc_time(cells[1]) }, figures(cells[2..]))
  })

  TextRegion {
    name: rows[0].strip_prefix("Region: ") else panic("expected a region"),
    events,
    outside: figures(words_after("Outside", rows[rows.size - 2])),
    total: figures(words_after("Total", rows[rows.size - 1])),
  }
}

fn text_shock(row: Str, region: Str) -> Shock {
  [line, moment, loss] = words_after("line", row) else panic("expected a shock")
  Shock { line: integer(line), time: utc_time(moment), region, loss: cents(loss) }
}

fn total(label: Str, row: Str) -> Int {
  [amount] = words_after(label, row) else panic("expected one amount")
  cents(amount)
}

// Also checks the gain, which follows from the other totals.
fn text_totals(rows: [Str], terms: Terms) -> Totals {
  has_limit = terms.reinstatements is not none
  expect rows.size == if has_limit { 7 } else { 5 }
  totals = Totals {
    amounts: Amounts {
      loss: total("Total loss", rows[0]),
      recovered: total("Recovered", rows[1]),
      retained: total("Retained", rows[2]),
    },
    simple_recovery: total("Recovered by starting at the first shock", rows[3]),
    over_limit: if has_limit { total("Unpaid over the annual limit", rows[5]) } else { 0 },
    premium: if has_limit { total("Reinstatement premium", rows[6]) } else { 0 },
  }

  gain = total("Gained by placing the windows", rows[4])
  expect totals.simple_recovery + gain == totals.amounts.recovered
  totals
}

pub fn from_text(report: Str) -> TextReport {
  tables = report.split_text("\n\n").map(table => table.lines())
  var regions = List<TextRegion>()
  for rows in tables[1..tables.size - 1] {
    if rows[0].starts_with("Left outside") {
      edit region = regions[regions.size - 1]
      region.left_outside += rows[1..].map(row => text_shock(row, region.name))
    } else {
      regions.push(text_region(rows))
    }
  }

  terms = text_terms(tables[0][0])
  TextReport { terms, regions, totals: text_totals(tables[tables.size - 1], terms) }
}

pub data TextYear { year: Int, shock_count: Int, event_count: Int, shown: Statistic }

pub data TextYears {
  terms: Terms,
  years: List<TextYear>,
  year_count: Int,
  mean: Statistic,
  return_periods: List<ReturnPeriod>,
  totals: Totals,
}

fn text_statistic(cells: [Text], terms: Terms) -> Statistic {
  expect cells.size == if terms.reinstatements is none { 3 } else { 4 }
  Statistic {
    loss: cents(cells[0]),
    recovered: cents(cells[1]),
    retained: cents(cells[2]),
    premium: cents(cells.get(3) else "0.00"),
  }
}

pub fn years_from_text(report: Str) -> TextYears {
  [top, years, statistics, totals] =
    report.split_text("\n\n").map(table => table.lines()) else panic("expected four parts")
  terms = text_terms(top[0])
  TextYears {
    terms,
    years: years[1..].map(row => {
      cells = words_after("", row)
      TextYear {
        year: integer(cells[0]),
        shock_count: integer(cells[1]),
        event_count: integer(cells[2]),
        shown: text_statistic(cells[3..], terms),
      }
    }),
    year_count: integer(words_after("Over", statistics[0])[0]),
    mean: text_statistic(words_after("Mean", statistics[1]), terms),
    return_periods: statistics[2..].map(row => {
      cells = words_after("1 in", row)
      ReturnPeriod { one_in: integer(cells[0]), statistic: text_statistic(cells[1..], terms) }
    }),
    totals: text_totals(totals, terms),
  }
}
