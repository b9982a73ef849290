// On generated cases, what mustn't matter doesn't: the zones, the rows' order, capitals, rows with
// no loss, and the other years.
import random
import unicode
import server/scenarios
import ../annual { Account }
import ../contract { Shock, Year }
import ../main { with_tool }
import ./cases { Case, Row, draw_years, with_years }
import ./read_back

// Leaves out what follows the input's order: line numbers, and the order of the regions and of the
// shocks at one instant. It leaves out each shock's year too.
fn without_order(take settled: Account) -> Account {
  settled.regions.sort_by(region => region.name[..])
  for edit region in settled.regions {
    region.outside = unnumbered(region.outside)
    for edit event in region.events { event.shocks = unnumbered(event.shocks) }
  }

  settled
}

fn unnumbered(shocks: [Shock]) -> List<Shock> {
  shocks
    .map(shock => Shock { ..shock, line: 0, year: 1 })
    .sorted_by(shock => (shock.time, shock.loss))
}

fn in_capitals(take settled: Account) -> Account {
  for edit region in settled.regions {
    region.name = unicode.upper(region.name)
    for edit shock in region.outside { shock.region = region.name }
    for edit event in region.events {
      for edit shock in event.shocks { shock.region = region.name }
    }
  }

  settled
}

// Leaves out the shocks that lost nothing, and the regions that have no others.
fn without_lossless(take settled: Account) -> Account {
  for edit region in settled.regions {
    region.outside.retain(shock => shock.loss > 0)
    for edit event in region.events { event.shocks.retain(shock => shock.loss > 0) }
  }

  settled.regions.retain(region => not region.events.is_empty() or not region.outside.is_empty())
  settled
}

test "the zones that times are written in change nothing in either report" (
  drawn: Case,
  as_json: Bool,
) with scenarios {
  in_utc = Case { ..drawn, rows: drawn.rows.map(row => Row { ..row, zone: 0 }) }
  with_tool(() => { expect drawn.report(as_json) == in_utc.report(as_json) })
}

test "the same rows in another order give the same events" (drawn: Case, seed: Int) with scenarios {
  var rows: List<Row> = drawn.rows, rng = random.new(seed)
  rng.shuffle(edit rows)
  with_tool(() => {
    (as_drawn, _) = read_back.from_json(drawn.report(as_json: true))
    (shuffled, _) = read_back.from_json(Case { ..drawn, rows }.report(as_json: true))
    expect without_order(shuffled) == without_order(as_drawn)
  })
}

// The proof about order doesn't reach this, since another first row gives a region another name.
test "shuffled rows, with some in capitals, give the same events" (drawn: Case, seed: Int)
    with scenarios {
  var lines = drawn.lines(), rng = random.new(seed)
  rng.shuffle(edit lines[1..])
  for edit line in lines {
    if rng.below(2) == 0 { line = unicode.upper(line) }
  }

  with_tool(() => {
    (as_drawn, _) = read_back.from_json(drawn.report(as_json: true))
    (mixed, _) = read_back.from_json(drawn.report_on(lines, as_json: true))
    expect without_order(in_capitals(mixed)) == without_order(in_capitals(as_drawn))
  })
}

test "rows with no loss change no window and no amount" (drawn: Case, seed: Int) with scenarios {
  var rows: List<Row> = drawn.rows, rng = random.new(seed)
  for edit row in rows {
    if rng.below(2) == 0 { row.loss = 0 }
  }

  with_tool(() => {
    (mixed, _) = read_back.from_json(Case { ..drawn, rows }.report(as_json: true))
    (losses_only, _) = read_back.from_json(
      Case { ..drawn, rows: rows.filter(row => row.loss > 0) }.report(as_json: true)
    )
    expect without_order(without_lossless(mixed)) == without_order(losses_only)
  })
}

// The proof about years doesn't reach this, since another year's row can spell a region's name.
test "each year is settled as its rows would be alone, however other years spell a region" (
  drawn: Case,
  year_count: Year,
  seed: Int,
) with scenarios {
  years = draw_years(drawn.rows.size, year_count, seed)
  var lines = with_years(drawn.lines(), years)
  for at, year in years {
    if year % 2 == 0 { lines[at + 1] = unicode.upper(lines[at + 1]) }
  }

  with_tool(() => {
    (simulated, _) = read_back.years_from_json(drawn.report_on(lines, true, year_count))
    expect simulated.years.map(settled => settled.year) == Set.of(years).keys().sorted()
    for settled in simulated.years {
      own = [lines[0]] + lines.filter(line => line.starts_with("{settled.year},"))
      (alone, _) = read_back.from_json(drawn.report_on(own, as_json: true))
      together = in_capitals(settled.account)
      expect together.regions.map(region => region.name)
        == in_capitals(alone).regions.map(region => region.name)
      expect without_order(together) == without_order(in_capitals(alone))
    }
  })
}
