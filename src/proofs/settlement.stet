// The lemmas for settlement's proofs.
part of settlement

proof fn events_add_up(events: [Event], shocks: [Shock], terms: Terms) {
  require every event in events { is_right_event(event, shocks, terms) }

  spec recovered = events.sum(event => event.amounts.recovered)
  claim recovered == total_paid(events.map(event => event.window), shocks, terms)
  claim recovered + events.sum(event => event.amounts.retained)
    == events.sum(event => event.amounts.loss)
}

proof fn regions_add_up(regions: [Region]) {
  require every region in regions {
    region.amounts.recovered + region.amounts.retained == region.amounts.loss
  }

  claim regions.sum(region => region.amounts.recovered)
      + regions.sum(region => region.amounts.retained)
    == regions.sum(region => region.amounts.loss)
}

proof fn gains_add_up(regions: [Region]) {
  require every region in regions { region.amounts.recovered >= region.simple_recovery }
  claim regions.sum(region => region.amounts.recovered)
    >= regions.sum(region => region.simple_recovery)
}
