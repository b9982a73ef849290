// The terms and lemmas for placement's proofs.
part of placement

// The total of the earliest plan that opens at `moment` or later.
spec fn best_total(plans: [Plan], moment: Moment) -> Int {
  claim result >= 0

  last = plans.last() else return 0
  if last.window.start >= moment { last.total } else { best_total(plans[..plans.size - 1], moment) }
}

// What a window recovers, with the best plan after it.
spec fn worth(window: Window, plans: [Plan], shocks: [Shock], terms: Terms) -> Int {
  paid_for(window, shocks, terms) + best_total(plans, window.end)
}

// The window has an allowed length, and recovers something.
spec fn can_pay(window: Window, shocks: [Shock], terms: Terms) -> Bool {
  has_allowed_length(window, terms) and paid_for(window, shocks, terms) > 0
}

spec fn are_ordered(plans: [Plan]) -> Bool {
  (every plan in plans { plan.total > 0 and plan.window.start < plan.window.end })
    and every j in 0..plans.size {
      every i in 0..j {
        plans[j].window.start < plans[i].window.start and plans[j].total >= plans[i].total
      }
    }
}

spec fn open_after(plans: [Plan], moment: Moment) -> Bool {
  every plan in plans { plan.window.start > moment }
}

// The plan's window may be claimed and pays something, and its total can really be recovered.
spec fn is_sound(plan: Plan, plans: [Plan], shocks: [Shock], terms: Terms) -> Bool {
  is_allowed(plan.window, shocks, terms)
    and paid_for(plan.window, shocks, terms) > 0
    and plan.total == worth(plan.window, plans, shocks, terms)
}

spec fn are_sound(plans: [Plan], shocks: [Shock], terms: Terms) -> Bool {
  are_ordered(plans) and every plan in plans { is_sound(plan, plans, shocks, terms) }
}

proof fn best_total_covers(plans: [Plan], moment: Moment) {
  about best_total(plans, moment)

  require are_ordered(plans)

  claim every plan in plans {
    if plan.window.start >= moment { plan.total <= best_total(plans, moment) }
  }
}

proof fn best_total_falls(plans: [Plan], early: Moment, late: Moment) {
  about best_total(plans, early), best_total(plans, late)

  require are_ordered(plans), early <= late

  claim best_total(plans, early) >= best_total(plans, late)
}

// No window that opens at `from` or later does better than the plans do from its start.
spec fn are_unbeaten(plans: [Plan], from: Moment, shocks: [Shock], terms: Terms) -> Bool {
  every window: Window {
    if window.start >= from and has_allowed_length(window, terms) {
      worth(window, plans, shocks, terms) <= best_total(plans, window.start)
    }
  }
}

spec fn are_unbeaten_from_first_loss(plans: [Plan], shocks: [Shock], terms: Terms) -> Bool {
  every shock in shocks {
    shock.loss == 0 or are_unbeaten(plans, shock.time, shocks, terms)
  }
}

// Between these two starts, no window opens at a loss or closes where a plan opens.
spec fn is_gap(early: Moment, late: Moment, plans: [Plan], shocks: [Shock], terms: Terms) -> Bool {
  (every shock in shocks { shock.loss == 0 or not (early < shock.time < late) })
    and every plan in plans {
      not (early + terms.length() < plan.window.start < late + terms.length())
    }
}

proof fn best_total_is_level(plans: [Plan], early: Moment, late: Moment) {
  require early <= late, every plan in plans { not (early <= plan.window.start < late) }
  claim best_total(plans, early) == best_total(plans, late)
}

// A window that opens in a gap loses nothing by sliding to the gap's end.
proof fn slide(
  window: Window,
  early: ShockTime,
  late: ShockTime,
  plans: [Plan],
  shocks: [Shock],
  terms: Terms,
) {
  require are_ordered(plans),
    are_unbeaten(plans, late, shocks, terms),
    is_gap(early, late, plans, shocks, terms)
  require early < window.start < late, has_allowed_length(window, terms)
  claim worth(window, plans, shocks, terms) <= best_total(plans, window.start)

  if not terms.allows_short {
    slid = Window { start: late, end: late + terms.length() }
    best_total_is_level(plans, window.end, slid.end)
  } else if window.end > late {
    loss_splits(shocks, late, window.end)
  }
}

proof fn gap_is_unbeaten(
  early: ShockTime,
  late: ShockTime,
  plans: [Plan],
  shocks: [Shock],
  terms: Terms,
) {
  require are_ordered(plans),
    are_unbeaten(plans, late, shocks, terms),
    is_gap(early, late, plans, shocks, terms)
  claim are_unbeaten(plans, early + 1us, shocks, terms)

  prove every window: Window {
    if early < window.start < late and has_allowed_length(window, terms) {
      worth(window, plans, shocks, terms) <= best_total(plans, window.start)
    }
  } by {
    if early < window.start < late and has_allowed_length(window, terms) {
      slide(window, early, late, plans, shocks, terms)
    }
  }
}

proof fn best_total_is_reached(plans: [Plan], moment: Moment) {
  claim best_total(plans, moment) == 0 or any plan in plans {
    plan.window.start >= moment and plan.total == best_total(plans, moment)
  }
}

proof fn plans_pay_at_most_the_loss(from: Moment, plans: [Plan], shocks: [Shock], terms: Terms) {
  require are_sound(plans, shocks, terms)
  claim loss_before(shocks, from) + best_total(plans, from) <= total_loss(shocks)
  decreases best_total(plans, from)

  best_total_is_reached(plans, from)
  if plans.first_where(plan => plan.window.start >= from and plan.total == best_total(plans, from))
      is some(best) {
    loss_splits(shocks, best.window.start, best.window.end)
    plans_pay_at_most_the_loss(best.window.end, plans, shocks, terms)
  }
}

// With short windows, starting later gives up no more than the losses that are passed over.
proof fn delay_costs_at_most_the_loss(
  early: Moment,
  late: Moment,
  plans: [Plan],
  shocks: [Shock],
  terms: Terms,
) {
  require terms.allows_short, early <= late
  require are_sound(plans, shocks, terms), are_unbeaten(plans, late, shocks, terms)
  claim best_total(plans, early) + loss_before(shocks, early)
    <= best_total(plans, late) + loss_before(shocks, late)
  decreases (late - early).micros()

  best_total_is_reached(plans, early)
  if plans.find_where(plan => plan.window.start >= early and plan.total == best_total(plans, early))
      is some(at) {
    window = plans[at].window
    loss_splits(shocks, window.start, window.end)
    if window.end <= late {
      delay_costs_at_most_the_loss(window.end, late, plans, shocks, terms)
    } else if window.start < late {
      loss_splits(shocks, late, window.end)
    }
  }
}

// A window that pays loses nothing by growing, so long as it doesn't go over the ceiling.
proof fn grow(window: Window, end: Moment, plans: [Plan], shocks: [Shock], terms: Terms) {
  require terms.allows_short, window.start < window.end <= end
  require are_sound(plans, shocks, terms), are_unbeaten(plans, end, shocks, terms)
  require loss_before(shocks, end) - loss_before(shocks, window.start)
    <= terms.deductible + terms.ceiling
  require paid_for(window, shocks, terms) > 0
  claim worth(window, plans, shocks, terms)
    <= worth(Window { start: window.start, end }, plans, shocks, terms)

  delay_costs_at_most_the_loss(window.end, end, plans, shocks, terms)
}

// If the shocks from `start` on never go over the ceiling, the full window is the best.
proof fn shorter_windows_lose(start: ShockTime, plans: [Plan], shocks: [Shock], terms: Terms) {
  require terms.allows_short,
    are_sound(plans, shocks, terms),
    are_unbeaten(plans, start + 1us, shocks, terms)
  claim every rival: Window {
    if rival.start == start
        and can_pay(rival, shocks, terms)
        and loss_before(shocks, start + terms.length()) - loss_before(shocks, start)
          <= terms.deductible + terms.ceiling {
      worth(rival, plans, shocks, terms) <= worth(terms.full_window(start), plans, shocks, terms)
    }
  } by {
    grow(rival, start + terms.length(), plans, shocks, terms)
  }
}

// No window from `start` beats both cuts at the shock that goes over the ceiling.
proof fn cuts_suffice(
  start: ShockTime,
  excess: ShockTime,
  early_cut: Window,
  late_cut: Window,
  plans: [Plan],
  shocks: [Shock],
  terms: Terms,
) {
  require terms.allows_short,
    are_sound(plans, shocks, terms),
    are_unbeaten(plans, start + 1us, shocks, terms)
  require loss_before(shocks, excess)
    <= loss_before(shocks, start) + terms.deductible + terms.ceiling
    < loss_before(shocks, excess + 1us)
  require lasts_until(early_cut, excess, start, plans, terms),
    lasts_until(late_cut, excess + 1us, start, plans, terms)
  claim every rival: Window {
    if rival.start == start and can_pay(rival, shocks, terms) {
      worth(rival, plans, shocks, terms)
        <= max(worth(early_cut, plans, shocks, terms), worth(late_cut, plans, shocks, terms))
    }
  } by {
    if rival.end <= excess {
      end = min(excess, early_cut.end)
      grow(rival, end, plans, shocks, terms)
    } else {
      loss_splits(shocks, excess + 1us, late_cut.end)
      loss_splits(shocks, start, late_cut.end)
    }
  }
}

// The window opens at `start` and lasts until `moment` if its hours allow, but blocks no plan after
// that.
spec fn lasts_until(
  window: Window,
  moment: Moment,
  start: Moment,
  plans: [Plan],
  terms: Terms,
) -> Bool {
  window.start == start < window.end <= start + terms.length()
    and window.end >= min(moment, start + terms.length())
    and best_total(plans, window.end) >= best_total(plans, moment)
}

proof fn rivals_are_bounded(rivals: [Window], plans: [Plan], shocks: [Shock], terms: Terms) {
  require are_ordered(plans), are_allowed(rivals, shocks, terms), rivals.size > 0
  require are_unbeaten_from_first_loss(plans, shocks, terms)
  claim total_paid(rivals, shocks, terms) <= best_total(plans, rivals[0].start)

  if rivals.size > 1 { rivals_are_bounded(rivals[1..], plans, shocks, terms) }
}

proof fn no_rivals_pay_more(rivals: [Window], plans: [Plan], shocks: [Shock], terms: Terms) {
  require are_ordered(plans), are_allowed(rivals, shocks, terms)
  require are_unbeaten_from_first_loss(plans, shocks, terms)
  claim total_paid(rivals, shocks, terms) <= (plans.last()?.total else 0)

  if rivals.size > 0 { rivals_are_bounded(rivals, plans, shocks, terms) }
}
