// The report that programs read. It also lists each event's shocks.
import json { Json }
import ./contract { Cents, Shock, Terms }
import ./settlement { Event, Region, Settlement }

data TermsJson is Json {
  hours: Int,
  deductible_cents: Cents,
  ceiling_cents: Cents,
  allow_short: Bool,
}

data ShockJson is Json { line: Size, time: Moment, loss_cents: Cents }

data EventJson is Json {
  opens: Moment,
  closes: Moment,
  loss_cents: Cents,
  recovered_cents: Cents,
  retained_cents: Cents,
  shocks: List<ShockJson>,
}

data RegionJson is Json {
  name: Text,
  loss_cents: Cents,
  recovered_cents: Cents,
  retained_cents: Cents,
  simple_recovery_cents: Cents,
  events: List<EventJson>,
  outside: List<ShockJson>,
}

data ReportJson is Json {
  terms: TermsJson,
  loss_cents: Cents,
  recovered_cents: Cents,
  retained_cents: Cents,
  simple_recovery_cents: Cents,
  regions: List<RegionJson>,
}

fn shock_json(shock: Shock) -> ShockJson {
  ShockJson { line: shock.line, time: shock.time, loss_cents: shock.loss }
}

fn event_json(event: Event) -> EventJson {
  EventJson {
    opens: event.window.start,
    closes: event.window.end,
    loss_cents: event.amounts.loss,
    recovered_cents: event.amounts.recovered,
    retained_cents: event.amounts.retained,
    shocks: event.shocks.map(shock_json),
  }
}

fn region_json(region: Region) -> RegionJson {
  RegionJson {
    name: region.name,
    loss_cents: region.amounts.loss,
    recovered_cents: region.amounts.recovered,
    retained_cents: region.amounts.retained,
    simple_recovery_cents: region.simple_recovery,
    events: region.events.map(event_json),
    outside: region.outside.map(shock_json),
  }
}

pub fn render(settled: Settlement, terms: Terms) -> Text {
  claim terminates
  claim never panics

  report = ReportJson {
    terms: TermsJson {
      hours: terms.hours,
      deductible_cents: terms.deductible,
      ceiling_cents: terms.ceiling,
      allow_short: terms.allows_short,
    },
    loss_cents: settled.amounts.loss,
    recovered_cents: settled.amounts.recovered,
    retained_cents: settled.amounts.retained,
    simple_recovery_cents: settled.simple_recovery,
    regions: settled.regions.map(region_json),
  }

  json.encode(report) + "\n"
}
