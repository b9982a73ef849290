// The lemmas for settlement's proofs.
part of settlement

proof fn events_add_up(events: [Event], shocks: [Shock], terms: Terms) {
  require every event in events { is_right_event(event, shocks, terms) }

  spec recovered = events.sum(event => event.amounts.recovered)
  claim recovered == total_paid(events.map(event => event.window), shocks, terms)
  claim recovered + events.sum(event => event.amounts.retained)
    == events.sum(event => event.amounts.loss)
}

proof fn order_is_ignored(a: [Shock], b: [Shock], terms: Terms) {
  require is_permutation(a, b)
  claim every window: Window {
    loss_between(a, window.start, window.end) == loss_between(b, window.start, window.end)
  }

  claim every windows: List<Window> {
    are_allowed(windows, a, terms) == are_allowed(windows, b, terms)
  }

  claim every windows: List<Window> {
    are_simple(windows, a, terms) == are_simple(windows, b, terms)
  }

  claim every windows: List<Window> {
    total_paid(windows, a, terms) == total_paid(windows, b, terms)
  }
}

proof fn ties_ignore_order(windows: [Window], rivals: [Window], a: [Shock], b: [Shock]) {
  require is_permutation(a, b)
  claim are_preferred(windows, rivals, a) == are_preferred(windows, rivals, b)

  prove every moment: Moment { is_at_shock(moment, a) == is_at_shock(moment, b) }

  if windows.size > 0 and rivals.size > 0 { ties_ignore_order(windows[1..], rivals[1..], a, b) }
}

proof fn choice_ignores_order(windows: [Window], a: [Shock], b: [Shock], terms: Terms) {
  require is_permutation(a, b), are_chosen(windows, a, terms)
  claim are_chosen(windows, b, terms)

  order_is_ignored(a, b, terms)
  prove are_best(windows, b, terms)
  prove every rivals: List<Window> {
    if are_best(rivals, b, terms) { are_preferred(windows, rivals, b) }
  } by {
    prove are_best(rivals, a, terms)
    ties_ignore_order(windows, rivals, a, b)
  }
}

proof fn regions_add_up(regions: [Region]) {
  require every region in regions {
    region.amounts.recovered + region.amounts.retained == region.amounts.loss
  }

  claim regions.sum(region => region.amounts.recovered)
      + regions.sum(region => region.amounts.retained)
    == regions.sum(region => region.amounts.loss)
}

proof fn gains_add_up(regions: [Region]) {
  require every region in regions { region.amounts.recovered >= region.simple_recovery }
  claim regions.sum(region => region.amounts.recovered)
    >= regions.sum(region => region.simple_recovery)
}
