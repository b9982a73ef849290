// Settles a layer that may be only partly placed, with no annual limit.
part proofs/sharing

import ./contract {
  Cents, Shock, Terms, Window, are_allowed, at_share, exact_share, losses_fit, total_loss,
  total_paid,
}
import ./settlement {
  Region, Settlement, are_reduced, are_matched, have_distinct_names, have_same_losses,
  is_reduced_region, is_payable, paying, subtotals_fit,
}

spec fn is_near_share(cents: Int, whole: Int, terms: Terms) -> Bool {
  -10_000 < cents * 10_000 - exact_share(terms, whole) < 10_000
}

// Each is less than a cent from its exact share, and each running total is rounded only once.
spec fn are_shares(shares: [Cents], amounts: [Cents], terms: Terms) -> Bool {
  shares.size == amounts.size
    and (every at, share in shares { is_near_share(share, amounts[at], terms) })
    and every count in 0..=shares.size {
      shares[..count].sum() == at_share(terms, amounts[..count].sum())
    }
}

// The region is `whole`, with each of its chosen and its simple windows due only its share.
spec fn is_shared(region: Region, whole: Region, terms: Terms) -> Bool {
  is_reduced_region(region, whole)
    and are_shares(
      region.events.map(event => event.amounts.recovered),
      whole.events.map(event => event.amounts.recovered),
      terms,
    )
    and region.simple_dues.map(due => due.window) == whole.simple_dues.map(due => due.window)
    and are_shares(
      region.simple_dues.map(due => due.cents),
      whole.simple_dues.map(due => due.cents),
      terms,
    )
    and region.amounts.recovered == at_share(terms, whole.amounts.recovered)
    and region.simple_recovery == at_share(terms, whole.simple_recovery)
}

spec fn are_shared(regions: [Region], whole: [Region], terms: Terms) -> Bool {
  regions.size == whole.size and every at, region in regions { is_shared(region, whole[at], terms) }
}

// Returns the share of each amount, as what it adds to the rounded share of the running total.
//
// Rounding each amount by itself would let windows that the whole layer pays less for come out
// ahead. This way, the sum depends only on the whole layer's, so the best windows stay the best.
fn share_out(amounts: [Cents], terms: Terms) -> List<Cents> {
  proved require amounts.sum() <= Int.max_value()
  claim are_shares(result, amounts, terms) and result.sum() == at_share(terms, amounts.sum())
  claim every at, share in result { share <= amounts[at] }
  claim never panics

  var shares = List<Cents>(), total: Cents = 0, shared: Cents = 0
  for at, amount in amounts {
    invariant total == amounts[..at].sum() and shared == at_share(terms, total) == shares.sum()

    total += amount
    next = terms.share_of(total)
    shares.push(next - shared)
    shared = next
  }

  shares
}

fn apply_share(edit region: Region, terms: Terms) {
  proved require is_payable(region)
  claim is_shared(region, old region, terms) and is_payable(region)
  claim never panics

  shares = share_out(region.events.map(event => event.amounts.recovered), terms)
  for at, edit event in region.events { event.amounts = paying(shares[at], event.amounts.loss) }

  simple_shares = share_out(region.simple_dues.map(due => due.cents), terms)
  for at, edit due in region.simple_dues { due.cents = simple_shares[at] }

  prove region.simple_dues.map(due => due.cents) == simple_shares
  region.amounts = paying(terms.share_of(region.amounts.recovered), region.amounts.loss)
  region.simple_recovery = terms.share_of(region.simple_recovery)
}

fn apply_shares(edit regions: List<Region>, terms: Terms) {
  proved require every region in regions { is_payable(region) }
  claim are_shared(regions, old regions, terms) and every region in regions { is_payable(region) }
  claim never panics

  for edit region in regions { apply_share(edit region, terms) }
}

// Places the windows for the whole layer, and then reduces what each is due to the share.
pub fn settle(shocks: [Shock], terms: Terms) -> Settlement {
  proved require losses_fit(shocks)

  // **Only dues change.** A share moves no window and no shock, and each due is within a cent.
  spec whole_terms = Terms { ..terms, share: none }
  spec whole = settlement.settle(shocks, whole_terms)
  claim are_shared(result.regions, whole.regions, terms)
  claim if (terms.share else 10_000) == 10_000 { result == whole }

  // **Still the best.** Rounding lets neither the simple windows nor any others recover more.
  claim every region in result.regions { region.simple_recovery <= region.amounts.recovered }
  claim result.simple_recovery <= result.amounts.recovered
  claim every region in result.regions {
    own = shocks.filter(shock => shock.region == region.name)
    every rivals: List<Window> {
      if are_allowed(rivals, own, whole_terms) {
        at_share(terms, total_paid(rivals, own, whole_terms)) <= region.amounts.recovered
      }
    }
  }

  // **Cents add up.** Whatever isn't due at the share is retained.
  claim result.amounts.loss == total_loss(shocks)
  claim result.amounts.recovered + result.amounts.retained == total_loss(shocks)
  claim result.amounts.recovered == result.regions.sum(region => region.amounts.recovered)
  claim result.simple_recovery == result.regions.sum(region => region.simple_recovery)

  claim terminates
  claim never panics
  claim every region in result.regions { is_payable(region) and subtotals_fit(region) }
  claim result.regions.sum(region => region.events.size) <= Int.max_value()

  var settled = settlement.settle(shocks, terms.whole_layer())
  prove every region in whole.regions { is_payable(region) }
  prove every region in whole.regions {
    own = shocks.filter(shock => shock.region == region.name)
    every rivals: List<Window> {
      if are_allowed(rivals, own, whole_terms) {
        total_paid(rivals, own, whole_terms) <= region.amounts.recovered
      }
    }
  } by {
    own = shocks.filter(shock => shock.region == region.name)
    settlement.no_rivals_recover_more(region, own, whole_terms)
  }

  proof events_are_few(whole.regions)
  if terms.is_fully_placed() { return settled }

  apply_shares(edit settled.regions, terms)
  proof settlement.counts_fit(settled.regions, whole.regions)
  proof shares_add_up(settled.regions, whole.regions, terms)
  recovered = settled.regions.sum(region => region.amounts.recovered)
  settled.amounts = paying(recovered, settled.amounts.loss)
  settled.simple_recovery = settled.regions.sum(region => region.simple_recovery)
  settled
}

// **Same losses, same shares.** Neither the rows' order nor rows with no loss change what's due.
pub proof fn only_losses_count(a: List<Shock>, b: List<Shock>, terms: Terms) {
  require losses_fit(a), losses_fit(b), have_same_losses(a, b)
  claim are_matched(settle(a, terms).regions, settle(b, terms).regions)
  claim settle(a, terms).amounts == settle(b, terms).amounts
  claim settle(a, terms).simple_recovery == settle(b, terms).simple_recovery

  whole = terms.whole_layer()
  settlement.rows_with_no_loss_are_ignored(a, b, whole)
  settlement.rows_with_no_loss_are_ignored(b, a, whole)
  first = settle(a, terms).regions
  second = settle(b, terms).regions
  whole_a = settlement.settle(a, whole).regions
  whole_b = settlement.settle(b, whole).regions
  shares_are_matched(first, second, whole_a, whole_b, terms)

  // The totals agree only if the regions are matched both ways.
  shares_are_matched(second, first, whole_b, whole_a, terms)
  settlement.totals_agree(first, second)
}
