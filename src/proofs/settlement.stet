// The lemmas for settlement's proofs.
part of settlement

proof fn events_add_up(events: [Event], shocks: [Shock], terms: Terms) {
  require every event in events { is_right_event(event, shocks, terms) }

  spec recovered = events.sum(event => event.amounts.recovered)
  claim recovered == total_paid(events.map(event => event.window), shocks, terms)
  claim recovered + events.sum(event => event.amounts.retained)
    == events.sum(event => event.amounts.loss)
}

// `are_chosen` speaks of what the windows pay, and this of what their region recovers.
pub proof fn no_rivals_recover_more(region: Region, shocks: [Shock], terms: Terms) {
  require is_settled(region, shocks, terms)
  claim every rivals: List<Window> {
    if are_allowed(rivals, shocks, terms) {
      total_paid(rivals, shocks, terms) <= region.amounts.recovered
    }
  }

  events_add_up(region.events, shocks, terms)
}

proof fn regions_add_up(regions: [Region]) {
  require every region in regions {
    region.amounts.recovered + region.amounts.retained == region.amounts.loss
  }

  claim regions.sum(region => region.amounts.recovered)
      + regions.sum(region => region.amounts.retained)
    == regions.sum(region => region.amounts.loss)
}

proof fn gains_add_up(regions: [Region]) {
  require every region in regions { region.amounts.recovered >= region.simple_recovery }
  claim regions.sum(region => region.amounts.recovered)
    >= regions.sum(region => region.simple_recovery)
}

proof fn shocks_add_up(events: [Event], outside: [Shock], shocks: [Shock]) {
  require is_permutation(listed_shocks(events, outside), shocks)
  claim events.sum(event => event.shocks.size) + outside.size == shocks.size
}

// No running total is more than the whole sum.
proof fn event_sums_fit(events: [Event]) {
  claim every count in 0..=events.size {
    0
      <= events[..count].sum(event => event.amounts.recovered)
      <= events.sum(event => event.amounts.recovered)
  }

  claim every count in 0..=events.size {
    0
      <= events[..count].sum(event => event.amounts.retained)
      <= events.sum(event => event.amounts.retained)
  }
}

proof fn region_sums_fit(regions: [Region]) {
  claim every count in 0..=regions.size {
    0
      <= regions[..count].sum(region => region.amounts.loss)
      <= regions.sum(region => region.amounts.loss)
  }

  claim every count in 0..=regions.size {
    0
      <= regions[..count].sum(region => region.amounts.recovered)
      <= regions.sum(region => region.amounts.recovered)
  }

  claim every count in 0..=regions.size {
    0
      <= regions[..count].sum(region => region.amounts.retained)
      <= regions.sum(region => region.amounts.retained)
  }

  claim every count in 0..=regions.size {
    0
      <= regions[..count].sum(region => region.simple_recovery)
      <= regions.sum(region => region.simple_recovery)
  }
}

pub proof fn counts_fit(regions: [Region], original: [Region]) {
  require are_reduced(regions, original), every region in original { subtotals_fit(region) }
  claim regions.sum(region => region.events.size) == original.sum(region => region.events.size)
  claim every region in regions { subtotals_fit(region) }
}
