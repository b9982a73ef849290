// The terms and lemmas for placement's proofs.
part of placement

// The total of the earliest plan that opens at `moment` or later.
spec fn best_total(plans: [Plan], moment: Moment) -> Int {
  claim result >= 0

  last = plans.last() else return 0
  if last.window.start >= moment { last.total } else { best_total(plans[..plans.size - 1], moment) }
}

// What a window recovers, with the best plan after it.
spec fn worth(window: Window, plans: [Plan], shocks: [Shock], terms: Terms) -> Int {
  paid_for(window, shocks, terms) + best_total(plans, window.end)
}

spec fn are_ordered(plans: [Plan]) -> Bool {
  every j in 0..plans.size {
    every i in 0..j {
      plans[j].window.start < plans[i].window.start and plans[j].total >= plans[i].total
    }
  }
}

spec fn open_after(plans: [Plan], moment: Moment) -> Bool {
  every plan in plans { plan.window.start > moment }
}

// The plan's window may be claimed and pays something, and its total can really be recovered.
spec fn is_sound(plan: Plan, plans: [Plan], shocks: [Shock], terms: Terms) -> Bool {
  is_allowed(plan.window, shocks, terms)
    and paid_for(plan.window, shocks, terms) > 0
    and plan.total == worth(plan.window, plans, shocks, terms)
}

spec fn are_sound(plans: [Plan], shocks: [Shock], terms: Terms) -> Bool {
  are_ordered(plans) and every plan in plans { is_sound(plan, plans, shocks, terms) }
}

proof fn best_total_at(plans: [Plan], moment: Moment, count: Int) {
  require 0 <= count <= plans.size
  require every i in 0..plans.size { (i < count) == (plans[i].window.start >= moment) }
  claim best_total(plans, moment) == if count == 0 { 0 } else { plans[count - 1].total }
}

proof fn best_total_covers(plans: [Plan], moment: Moment) {
  about best_total(plans, moment)

  require are_ordered(plans)

  claim every plan in plans {
    if plan.window.start >= moment { plan.total <= best_total(plans, moment) }
  }
}

proof fn best_total_falls(plans: [Plan], early: Moment, late: Moment) {
  about best_total(plans, early), best_total(plans, late)

  require are_ordered(plans), early <= late

  claim best_total(plans, early) >= best_total(plans, late)
}

proof fn push_is_sound(plans: [Plan], plan: Plan, shocks: [Shock], terms: Terms) {
  require are_sound(plans, shocks, terms), is_sound(plan, plans, shocks, terms)
  require open_after(plans, plan.window.start), plan.total >= best_total(plans, plan.window.start)
  claim are_sound(plans + [plan], shocks, terms)
}
