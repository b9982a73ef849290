// Settles a layer that may be only partly placed, with no annual limit.
import ./contract { Cents, Shock, Terms, losses_fit }
import ./settlement { Region, Settlement, paying }

// Returns the share of each amount, as what it adds to the rounded share of the running total.
//
// Rounding each amount by itself would let windows that the whole layer pays less for come out
// ahead. This way, the sum depends only on the whole layer's, so the best windows stay the best.
fn share_out(amounts: [Cents], terms: Terms) -> List<Cents> {
  var shares = List<Cents>(), total: Cents = 0, shared: Cents = 0
  for amount in amounts {
    total += amount
    next = terms.share_of(total)
    shares.push(next - shared)
    shared = next
  }

  shares
}

fn apply_share(edit region: Region, terms: Terms) {
  shares = share_out(region.events.map(event => event.amounts.recovered), terms)
  for at, edit event in region.events { event.amounts = paying(shares[at], event.amounts.loss) }

  simple_shares = share_out(region.simple_dues.map(due => due.cents), terms)
  for at, edit due in region.simple_dues { due.cents = simple_shares[at] }

  region.amounts = paying(terms.share_of(region.amounts.recovered), region.amounts.loss)
  region.simple_recovery = terms.share_of(region.simple_recovery)
}

// Places the windows for the whole layer, and then cuts what each is due to the share.
pub fn settle(shocks: [Shock], terms: Terms) -> Settlement {
  proved require losses_fit(shocks)

  var settled = settlement.settle(shocks, terms.whole_layer())
  if terms.share is none { return settled }

  for edit region in settled.regions { apply_share(edit region, terms) }

  recovered = settled.regions.sum(region => region.amounts.recovered)
  settled.amounts = paying(recovered, settled.amounts.loss)
  settled.simple_recovery = settled.regions.sum(region => region.simple_recovery)
  settled
}
