// The lemmas that show that neither the order of the shocks nor those with no loss matter.
part of settlement

// The two lists have losses at the same times, and the same loss in any window.
spec fn are_alike(a: [Shock], b: [Shock]) -> Bool {
  total_loss(a) == total_loss(b)
    and (every moment: Moment { is_at_loss(moment, a) == is_at_loss(moment, b) })
    and every window: Window {
      loss_between(a, window.start, window.end) == loss_between(b, window.start, window.end)
    }
}

proof fn order_is_ignored(a: [Shock], b: [Shock], terms: Terms) {
  require are_alike(a, b)
  claim every windows: List<Window> {
    are_allowed(windows, a, terms) == are_allowed(windows, b, terms)
  }

  claim every windows: List<Window> {
    are_simple(windows, a, terms) == are_simple(windows, b, terms)
  }

  claim every windows: List<Window> {
    total_paid(windows, a, terms) == total_paid(windows, b, terms)
  }

  prove every shock in a {
    shock.loss == 0 or (is_at_loss(shock.time, a) and is_at_loss(shock.time, b))
  }

  prove every shock in b {
    shock.loss == 0 or (is_at_loss(shock.time, b) and is_at_loss(shock.time, a))
  }
}

proof fn choice_ignores_order(windows: [Window], a: [Shock], b: [Shock], terms: Terms) {
  require are_alike(a, b), are_chosen(windows, a, terms)
  claim are_chosen(windows, b, terms)

  order_is_ignored(a, b, terms)

  // The same windows are best for both lists, so the same ties have to be won.
  prove are_best(windows, b, terms)
  prove every rivals: List<Window> {
    if are_best(rivals, b, terms) { are_preferred(windows, rivals, b) }
  }
}

proof fn same_regions(a: [Shock], b: [Shock]) {
  require is_permutation(a.map(row_of), b.map(row_of))
  claim every shock in a {
    any other in b { other.region == shock.region }
  }
}

proof fn regions_are_alike(name: Text, a: [Shock], b: [Shock]) {
  require have_same_losses(a, b)
  claim are_alike(a.filter(shock => shock.region == name), b.filter(shock => shock.region == name))

  rows_describe_region(name, a)
  rows_describe_region(name, b)
}

proof fn rows_describe_region(name: Text, shocks: [Shock]) {
  spec own = shocks.filter(shock => shock.region == name)
  spec rows = rows_with_loss(shocks)
  claim total_loss(own) == rows.sum(row => if row.region == name { row.loss } else { 0 })
  claim every moment: Moment {
    is_at_loss(moment, own) == any row in rows { row.region == name and row.time == moment }
  }

  claim every window: Window {
    loss_between(own, window.start, window.end)
      == rows.sum(row => if row.region == name and window.start <= row.time < window.end {
        row.loss
      } else {
        0
      })
  }
}

proof fn only_one_is_preferred(a: [Window], b: [Window], shocks: [Shock]) {
  require are_preferred(a, b, shocks), are_preferred(b, a, shocks)
  claim a == b

  if a.size > 0 and b.size > 0 { only_one_is_preferred(a[1..], b[1..], shocks) }
}

// The rules for a region leave no choice.
proof fn outcome_is_unique(first: Region, second: Region, a: [Shock], b: [Shock], terms: Terms) {
  require are_alike(a, b), is_settled(first, a, terms), is_settled(second, b, terms)
  claim have_same_outcome(first, second)

  windows = first.events.map(event => event.window)
  others = second.events.map(event => event.window)
  choice_ignores_order(windows, a, b, terms)
  only_one_is_preferred(windows, others, b)
  order_is_ignored(a, b, terms)
  events_add_up(first.events, a, terms)
  events_add_up(second.events, b, terms)
  simple_dues_are_unique(first.simple_dues, second.simple_dues, b, terms)
}

proof fn simple_dues_are_unique(first: [Due], second: [Due], shocks: [Shock], terms: Terms) {
  require are_simple_dues(first, shocks, terms), are_simple_dues(second, shocks, terms)
  claim first == second

  windows = first.map(due => due.window)
  placement.simple_windows_are_unique(windows, second.map(due => due.window), shocks, terms)
}

proof fn outcomes_agree(first: [Region], second: [Region], a: [Shock], b: [Shock], terms: Terms) {
  require have_same_losses(a, b)
  require every region in first {
    is_settled(region, a.filter(shock => shock.region == region.name), terms)
  }

  require every region in second {
    is_settled(region, b.filter(shock => shock.region == region.name), terms)
  }

  claim every region in first {
    every other in second {
      if other.name == region.name { have_same_outcome(region, other) }
    }
  } by {
    name = region.name
    regions_are_alike(name, a, b)
    outcome_is_unique(
      region,
      other,
      a.filter(shock => shock.region == name),
      b.filter(shock => shock.region == name),
      terms,
    )
  }
}

proof fn regions_are_matched(
  first: [Region],
  second: [Region],
  a: [Shock],
  b: [Shock],
  terms: Terms,
) {
  require have_same_losses(a, b)
  require every region in first {
    is_settled(region, a.filter(shock => shock.region == region.name), terms)
  }

  require every region in second {
    is_settled(region, b.filter(shock => shock.region == region.name), terms)
  }

  require every shock in b { second.any(region => region.name == shock.region) }
  claim are_matched(first, second)

  outcomes_agree(first, second, a, b, terms)
  prove every region in first {
    is_quiet(region) or any other in second { other.name == region.name }
  } by {
    name = region.name
    if every other in second { other.name != name } {
      regions_are_alike(name, a, b)
      filter_none(b, shock => shock.region == name)
    }
  }
}

// Takes the last region from `first`, and its match from `second`, until none is left.
pub proof fn totals_agree(first: [Region], second: [Region]) {
  require have_distinct_names(first), have_distinct_names(second)
  require are_matched(first, second), are_matched(second, first)
  claim first.sum(region => region.amounts.recovered)
    == second.sum(region => region.amounts.recovered)
  claim first.sum(region => region.simple_recovery) == second.sum(region => region.simple_recovery)
  decreases first.size

  if first.last() is some(last) {
    rest = first[..first.size - 1]
    if second.find_where(other => other.name == last.name) is some(at) {
      totals_agree(rest, second[..at] + second[at + 1..])
    } else {
      totals_agree(rest, second)
    }
  }
}
