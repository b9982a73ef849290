// Chooses one region's windows.
part proofs/placement, proofs/ties

import ./contract {
  Cents, Shock, ShockTime, Terms, Window, are_allowed, are_best, are_chosen, are_cut_only_by_next,
  are_preferred, are_simple, has_allowed_length, has_loss_by, is_allowed, is_at_loss, is_full,
  paid_for, total_loss, total_paid, wins_tie,
}
import ./timeline { Timeline, loss_before, loss_splits }

// The simple way: open a window at the first loss, and then at each loss that isn't yet covered.
pub fn simple_windows(timeline: Timeline, terms: Terms) -> List<Window> {
  claim are_simple(result, timeline.shocks, terms)
  claim are_allowed(result, timeline.shocks, terms)

  var windows = List<Window>()
  for shock in timeline.shocks {
    if shock.loss == 0 { continue }
    if windows.last() is some(last) and shock.time < last.end { continue }
    windows.push(terms.full_window(shock.time))
  }

  windows
}

// **One simple way.** Only one list of windows fits the description of starting at the first shock.
pub proof fn simple_windows_are_unique(a: [Window], b: [Window], shocks: [Shock], terms: Terms) {
  require are_simple(a, shocks, terms), are_simple(b, shocks, terms)
  claim a == b
}

// A window that's worth opening. `total` is what it recovers, with the best windows after it.
data Plan { window: Window, total: Cents }

// Plans are kept latest first, and an earlier plan never has a smaller total. So of the plans that
// open at `moment` or later, which this counts, the last is the best.
fn count_from(plans: [Plan], moment: Moment) -> Size {
  proved require are_ordered(plans)
  claim result <= plans.size
  claim every i in 0..plans.size { (i < result) == (plans[i].window.start >= moment) }

  plans.partition_point(plan => plan.window.start >= moment)
}

fn best_from(plans: [Plan], moment: Moment) -> Plan? {
  proved require are_ordered(plans)
  claim if result is some(plan) {
    plans.has(plan) and plan.window.start >= moment and plan.total == best_total(plans, moment)
  }

  claim if result is some(plan) { is_next(plan.window, moment, plans) }
  claim if result is none { best_total(plans, moment) == 0 }

  plans.get(count_from(plans, moment) - 1)
}

fn most_from(plans: [Plan], moment: Moment) -> Cents {
  proved require are_ordered(plans)
  claim result == best_total(plans, moment)

  best_from(plans, moment)?.total else 0
}

fn plan_with(window: Window, plans: [Plan], timeline: Timeline, terms: Terms) -> Plan {
  proved require are_sound(plans, timeline.shocks, terms), window.start <= window.end
  claim result.window == window and result.total == worth(window, plans, timeline.shocks, terms)
  claim never panics

  proof plans_pay_at_most_the_loss(window.end, plans, timeline.shocks, terms)
  Plan { window, total: terms.recovery(timeline.loss_in(window)) + most_from(plans, window.end) }
}

// Returns the last to open of the best plans from `moment` on.
fn latest_best_from(plans: [Plan], moment: Moment) -> Plan? {
  proved require are_ordered(plans)
  claim if result is some(plan) {
    plans.has(plan)
      and plan.window.start >= moment
      and best_total(plans, plan.window.start + 1us) < plan.total == best_total(plans, moment)
  }

  claim if result is none { best_total(plans, moment) == 0 }

  best = try best_from(plans, moment)
  plans[plans.partition_point(plan => plan.total < best.total)]
}

// Returns the longest window from `start` that leaves room for a best plan from `moment` on, or
// the full one if its hours are up before that.
fn window_until(moment: Moment, start: ShockTime, plans: [Plan], terms: Terms) -> Window {
  proved require are_ordered(plans), open_after(plans, start)
  claim lasts_until(result, moment, start, plans, terms)
  claim is_full(result, terms) or best_total(plans, result.end + 1us) < best_total(plans, moment)

  full = terms.full_window(start)
  next = latest_best_from(plans, moment) else return full
  Window { start, end: min(next.window.start, full.end) }
}

// Returns the best plan that opens at `start`. A window is cut short only if that recovers more.
//
// Until a window reaches the ceiling, a loss is worth at least as much in it as in a later one, and
// after that it's worth nothing. So the only cuts to try are just before and just after the shock
// that goes over the ceiling.
fn best_plan_at(start: ShockTime, plans: [Plan], timeline: Timeline, terms: Terms) -> Plan {
  proved require are_sound(plans, timeline.shocks, terms), open_after(plans, start)
  proved require are_unbeaten(plans, start + 1us, timeline.shocks, terms)
  claim result.window.start == start and has_allowed_length(result.window, terms)
  claim result.total == worth(result.window, plans, timeline.shocks, terms)
  claim every rival: Window {
    if rival.start == start and can_pay(rival, timeline.shocks, terms) {
      worth(rival, plans, timeline.shocks, terms) <= result.total
    }
  }

  claim closes_last(result, plans, timeline.shocks, terms)

  full = plan_with(terms.full_window(start), plans, timeline, terms)
  if not terms.allows_short { return full }

  proof shorter_windows_lose(start, plans, timeline.shocks, terms)
  top = terms.deductible.checked_add(terms.ceiling) else return full  // No loss is that large.
  excess = timeline.time_of_excess(start, top) else return full
  late_cut = plan_with(window_until(excess + 1us, start, plans, terms), plans, timeline, terms)
  early_cut = plan_with(window_until(excess, start, plans, terms), plans, timeline, terms)
  proof cuts_suffice(
    start, excess, early_cut.window, late_cut.window, plans, timeline.shocks, terms,
  )
  cut = if early_cut.total > late_cut.total { early_cut } else { late_cut }
  if cut.total > full.total { cut } else { full }
}

// Returns the latest start before `start` that's worth trying. A window loses nothing by sliding
// later until it opens at a loss or closes where a plan opens, so only those starts are tried.
fn previous_start(start: ShockTime, plans: [Plan], timeline: Timeline, terms: Terms) -> ShockTime? {
  proved require are_ordered(plans)
  claim if result is some(previous) { previous < start and has_loss_by(previous, timeline.shocks) }
  claim if result is none { not has_loss_by(start - 1us, timeline.shocks) }
  claim if result is some(previous) { is_gap(previous, start, plans, timeline.shocks, terms) }

  last_loss = try timeline.last_loss_before(start)
  plan = plans.get(count_from(plans, start + terms.length())) else return last_loss
  max(last_loss, plan.window.start - terms.length())
}

// Says whether a plan should be preferred to the later ones. An earlier window wins a tie, so that
// a main shock isn't left outside in favor of its aftershock. But it has to pay, and to open at a
// loss: otherwise every plan would have an equal one a window earlier, back to the first loss.
fn is_worth_keeping(plan: Plan, plans: [Plan], timeline: Timeline) -> Bool {
  proved require are_ordered(plans)

  most = most_from(plans, plan.window.start)
  if plan.total != most { return plan.total > most }
  plan.total > most_from(plans, plan.window.end) and timeline.has_loss_at(plan.window.start)
}

// Works backward from the last loss to the first, so that each start can build on the later ones.
fn find_plans(timeline: Timeline, terms: Terms) -> List<Plan> {
  claim are_sound(result, timeline.shocks, terms)
  claim are_unbeaten_from_first_loss(result, timeline.shocks, terms)
  claim break_ties(result, timeline.shocks, terms)
  claim every shock in timeline.shocks {
    shock.loss == 0 or keeps_tie_at(shock.time, result, timeline.shocks, terms)
  }

  var plans = List<Plan>()
  var next: ShockTime? = timeline.shocks.last_where(shock => shock.loss > 0)?.time
  while next is some(start) {
    // The plans so far can all be recovered.
    invariant are_sound(plans, timeline.shocks, terms)

    // No window that opens after `next` beats them.
    invariant if next is some(moment) { are_unbeaten(plans, moment + 1us, timeline.shocks, terms) }
    invariant if next is none { are_unbeaten_from_first_loss(plans, timeline.shocks, terms) }

    invariant if next is some(moment) {
      open_after(plans, moment) and has_loss_by(moment, timeline.shocks)
    }

    // Each tie so far has gone the right way.
    invariant break_ties(plans, timeline.shocks, terms)
    invariant every shock in timeline.shocks {
      shock.loss == 0
        or (next is some(moment) and shock.time <= moment)
        or keeps_tie_at(shock.time, plans, timeline.shocks, terms)
    }

    // Each start is earlier than the last, and none is before the first loss.
    decreases if next is some(moment) { (moment - timeline.shocks[0].time).micros() + 1 } else { 0 }

    plan = best_plan_at(start, plans, timeline, terms)
    if is_worth_keeping(plan, plans, timeline) { plans.push(plan) }

    next = previous_start(start, plans, timeline, terms)
    proof if next is some(previous) {
      gap_is_unbeaten(previous, start, plans, timeline.shocks, terms)
    }
  }

  plans
}

// Returns the windows that recover the most, in order of time. Each of them pays something.
pub fn best_windows(timeline: Timeline, terms: Terms) -> List<Window> {
  // **Allowed windows.** Windows never overlap, have an allowed length, and don't open before the
  // first loss.
  claim are_allowed(result, timeline.shocks, terms)
  claim every window in result { paid_for(window, timeline.shocks, terms) > 0 }

  // **Most recovered.** No windows that the contract allows recover more than these.
  claim every rivals: List<Window> {
    if are_allowed(rivals, timeline.shocks, terms) {
      total_paid(rivals, timeline.shocks, terms) <= total_paid(result, timeline.shocks, terms)
    }
  }

  // **Ties.** Of all the windows that recover as much, these are the ones that the rules prefer.
  claim are_chosen(result, timeline.shocks, terms)
  claim are_cut_only_by_next(result, terms)

  plans = find_plans(timeline, terms)
  spec most = plans.last()?.total else 0
  prove every rivals: List<Window> {
    if are_allowed(rivals, timeline.shocks, terms) {
      total_paid(rivals, timeline.shocks, terms) <= most
    }
  } by {
    no_rivals_pay_more(rivals, plans, timeline.shocks, terms)
  }

  var windows = List<Window>(), next = plans.last()
  while next is some(plan) {
    invariant total_paid(windows, timeline.shocks, terms) + (next?.total else 0) == most
    invariant if next is some(first) {
      plans.has(first) and every window in windows { window.end <= first.window.start }
    }

    invariant follow(windows, plans)
    invariant if windows.last() is some(last) {
      next == best_from(plans, last.end)
    } else {
      next == plans.last()
    }

    decreases next?.total else 0

    windows.push(plan.window)
    next = best_from(plans, plan.window.end)
  }

  proof followers_are_chosen(windows, plans, timeline.shocks, terms)
  proof followers_are_cut_by_next(windows, plans, timeline.shocks, terms)

  windows
}
