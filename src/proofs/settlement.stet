// The lemmas for settlement's proofs.
part of settlement

proof fn events_add_up(events: [Event], shocks: [Shock], terms: Terms) {
  require every event in events { is_right_event(event, shocks, terms) }

  spec recovered = events.sum(event => event.amounts.recovered)
  claim recovered == total_paid(events.map(event => event.window), shocks, terms)
  claim recovered + events.sum(event => event.amounts.retained)
    == events.sum(event => event.amounts.loss)
}

proof fn order_is_ignored(a: [Shock], b: [Shock], terms: Terms) {
  require is_permutation(a, b)
  claim every window: Window {
    loss_between(a, window.start, window.end) == loss_between(b, window.start, window.end)
  }

  claim every windows: List<Window> {
    are_allowed(windows, a, terms) == are_allowed(windows, b, terms)
  }

  claim every windows: List<Window> {
    are_simple(windows, a, terms) == are_simple(windows, b, terms)
  }

  claim every windows: List<Window> {
    total_paid(windows, a, terms) == total_paid(windows, b, terms)
  }
}

proof fn regions_add_up(regions: [Region]) {
  require every region in regions {
    region.amounts.recovered + region.amounts.retained == region.amounts.loss
  }

  claim regions.sum(region => region.amounts.recovered)
      + regions.sum(region => region.amounts.retained)
    == regions.sum(region => region.amounts.loss)
}

proof fn gains_add_up(regions: [Region]) {
  require every region in regions { region.amounts.recovered >= region.simple_recovery }
  claim regions.sum(region => region.amounts.recovered)
    >= regions.sum(region => region.simple_recovery)
}
