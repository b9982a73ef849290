// The terms and lemmas that show how placement breaks ties.
part of placement

// The plan would recover less if its window stayed open any longer.
spec fn closes_last(plan: Plan, plans: [Plan], shocks: [Shock], terms: Terms) -> Bool {
  every rival: Window {
    if rival.start == plan.window.start
        and rival.end > plan.window.end
        and has_allowed_length(rival, terms) {
      worth(rival, plans, shocks, terms) < plan.total
    }
  }
}

// The plan opens at a loss, or else any later start would recover less.
spec fn has_reason_to_open(plan: Plan, plans: [Plan], shocks: [Shock]) -> Bool {
  is_at_loss(plan.window.start, shocks) or best_total(plans, plan.window.start + 1us) < plan.total
}

spec fn break_ties(plans: [Plan], shocks: [Shock], terms: Terms) -> Bool {
  every plan in plans {
    closes_last(plan, plans, shocks, terms) and has_reason_to_open(plan, plans, shocks)
  }
}

// A plan opens at `start`, unless each paying window from there would recover less than the plans.
spec fn keeps_tie_at(start: Moment, plans: [Plan], shocks: [Shock], terms: Terms) -> Bool {
  (any plan in plans { plan.window.start == start }) or every rival: Window {
    if rival.start == start and can_pay(rival, shocks, terms) {
      worth(rival, plans, shocks, terms) < best_total(plans, start)
    }
  }
}

// This is the window of the first plan that opens at `from` or later.
spec fn is_next(window: Window, from: Moment, plans: [Plan]) -> Bool {
  window.start >= from
    and (any plan in plans {
      plan.window == window and plan.total == best_total(plans, from)
    })
    and every plan in plans { not (from <= plan.window.start < window.start) }
}

// Each window after the first is the next plan's.
spec fn are_chained(windows: [Window], plans: [Plan]) -> Bool {
  every at in 1..windows.size { is_next(windows[at], windows[at - 1].end, plans) }
}

// The windows are a chain that starts with the earliest plan.
spec fn follow(windows: [Window], plans: [Plan]) -> Bool {
  are_chained(windows, plans)
    and (windows.size == 0 or (plans.last() is some(first) and first.window == windows[0]))
}

// All that's known of the plans once the search is over.
spec fn are_complete(plans: [Plan], shocks: [Shock], terms: Terms) -> Bool {
  are_sound(plans, shocks, terms)
    and break_ties(plans, shocks, terms)
    and are_unbeaten_from_first_loss(plans, shocks, terms)
    and every shock in shocks {
      shock.loss == 0 or keeps_tie_at(shock.time, plans, shocks, terms)
    }
}

proof fn next_wins_tie(
  window: Window,
  rival: Window,
  from: Moment,
  plans: [Plan],
  shocks: [Shock],
  terms: Terms,
) {
  require are_complete(plans, shocks, terms), is_next(window, from, plans)
  require rival.start >= from, is_allowed(rival, shocks, terms), paid_for(rival, shocks, terms) > 0
  require worth(rival, plans, shocks, terms) >= best_total(plans, from)
  claim window == rival or wins_tie(window, rival, shocks)

  // An earlier rival that opened at a loss would have been kept as a plan, and would be next.
  prove if rival.start < window.start { not is_at_loss(rival.start, shocks) }

  // If a later rival recovers as much, the plan was kept only because it opens at a loss.
  prove if rival.start > window.start { is_at_loss(window.start, shocks) }
}

proof fn chain_is_preferred(
  windows: [Window],
  rivals: [Window],
  from: Moment,
  plans: [Plan],
  shocks: [Shock],
  terms: Terms,
) {
  require are_complete(plans, shocks, terms), are_chained(windows, plans)
  require windows.size == 0 or is_next(windows[0], from, plans)
  require are_allowed(rivals, shocks, terms)
  require every rival in rivals { rival.start >= from and paid_for(rival, shocks, terms) > 0 }
  require total_paid(windows, shocks, terms)
    == total_paid(rivals, shocks, terms)
    == best_total(plans, from)
  claim are_preferred(windows, rivals, shocks)
  decreases windows.size

  if windows.size > 0 {
    if windows[0] == rivals[0] {
      chain_is_preferred(windows[1..], rivals[1..], windows[0].end, plans, shocks, terms)
    } else {
      if rivals.size > 1 { rivals_are_bounded(rivals[1..], plans, shocks, terms) }
      next_wins_tie(windows[0], rivals[0], from, plans, shocks, terms)
    }
  }
}

proof fn followers_are_chosen(windows: List<Window>, plans: [Plan], shocks: [Shock], terms: Terms) {
  require are_complete(plans, shocks, terms),
    follow(windows, plans),
    are_best(windows, shocks, terms)
  require total_paid(windows, shocks, terms) == (plans.last()?.total else 0)
  claim every rivals: List<Window> {
    if are_best(rivals, shocks, terms)
        and total_paid(rivals, shocks, terms) == total_paid(windows, shocks, terms) {
      are_preferred(windows, rivals, shocks)
    }
  } by {
    if windows.size > 0 and rivals.size > 0 {
      chain_is_preferred(
        windows,
        rivals,
        min(windows[0].start, rivals[0].start),
        plans,
        shocks,
        terms,
      )
    }
  }
}

proof fn followers_are_cut_by_next(
  windows: [Window],
  plans: [Plan],
  shocks: [Shock],
  terms: Terms,
) {
  require are_sound(plans, shocks, terms), break_ties(plans, shocks, terms), follow(windows, plans)
  require if windows.last() is some(last) { best_total(plans, last.end) == 0 }
  claim are_cut_only_by_next(windows, terms)

  prove every plan in plans {
    is_full(plan.window, terms)
      or best_total(plans, plan.window.end + 1us) < best_total(plans, plan.window.end)
  } by {
    longer = Window { start: plan.window.start, end: plan.window.end + 1us }
    prove paid_for(longer, shocks, terms) >= paid_for(plan.window, shocks, terms)
    prove is_full(plan.window, terms) or worth(longer, plans, shocks, terms) < plan.total
  }
}
