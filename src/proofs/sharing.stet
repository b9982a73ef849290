// The lemmas for sharing's proofs.
part of sharing

// The whole layer pays each event at least a cent, so there are no more events than cents.
proof fn events_are_few(whole: [Region]) {
  require every region in whole {
    is_payable(region) and every event in region.events { event.amounts.recovered > 0 }
  }

  claim whole.sum(region => region.events.size) <= whole.sum(region => region.amounts.recovered)
}

proof fn shares_add_up(regions: [Region], whole: [Region], terms: Terms) {
  require are_shared(regions, whole, terms)
  require every region in whole { region.simple_recovery <= region.amounts.recovered }
  claim every region in regions { region.simple_recovery <= region.amounts.recovered }
  claim regions.sum(region => region.simple_recovery)
    <= regions.sum(region => region.amounts.recovered)
    <= whole.sum(region => region.amounts.recovered)
}

proof fn shares_are_matched(
  first: [Region],
  second: [Region],
  whole_a: [Region],
  whole_b: [Region],
  terms: Terms,
) {
  require are_shared(first, whole_a, terms), are_shared(second, whole_b, terms)
  require are_matched(whole_a, whole_b), have_distinct_names(whole_a)
  claim are_matched(first, second) and have_distinct_names(first)
}
