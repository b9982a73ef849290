// The lemmas for annual's proofs.
part of annual

spec fn total_due(dues: [Due]) -> Int { dues.sum(due => due.cents) }

spec fn due_to(region: Int, turns: [Turn]) -> Int {
  turns.sum(turn => if turn.region == region { turn.due.cents } else { 0 })
}

// What the limit needs to know of a region that hasn't been cut yet.
spec fn is_payable(region: Region) -> Bool {
  (every event in region.events {
    event.amounts.recovered > 0
      and event.amounts.recovered + event.amounts.retained == event.amounts.loss
  })
    and region.amounts.recovered == region.events.sum(event => event.amounts.recovered)
    and region.amounts.recovered + region.amounts.retained == region.amounts.loss
    and region.simple_recovery == total_due(region.simple_dues)
}

// Each event was due at least a cent, so there are no more events than cents.
proof fn counts_fit(regions: [Region], full: [Region]) {
  require are_cut(regions, full),
    every region in full { is_payable(region) and subtotals_fit(region) }
  claim regions.sum(region => region.events.size) <= full.sum(region => region.amounts.recovered)
  claim every region in regions { subtotals_fit(region) }

  prove every region in full { region.events.size <= region.amounts.recovered }
  prove regions.map(region => region.events.size) == full.map(region => region.events.size)
  prove every at, region in regions {
    region.events.map(event => event.shocks.size) == full[at].events.map(event => event.shocks.size)
  }
}
