// The lemmas for annual's proofs.
part of annual

spec fn total_due(dues: [Due]) -> Int { dues.sum(due => due.cents) }

spec fn due_to(region: Int, turns: [Turn]) -> Int {
  turns.sum(turn => if turn.region == region { turn.due.cents } else { 0 })
}

// Here and below, a moment is in microseconds, so that every moment has a next.
spec fn due_before(moment: Int, dues: [Due]) -> Int {
  dues.sum(due => if due.window.start.micros() < moment { due.cents } else { 0 })
}

spec fn events_due_before(moment: Int, events: [Event]) -> Int {
  events.sum(event => if event.window.start.micros() < moment {
    event.amounts.recovered
  } else {
    0
  })
}

spec fn due_to_before(region: Int, moment: Int, turns: [Turn]) -> Int {
  turns.sum(turn => if turn.region == region and turn.due.window.start.micros() < moment {
    turn.due.cents
  } else {
    0
  })
}

spec fn are_in_line(turns: [Turn], keys: [Text]) -> Bool {
  (every turn in turns { turn.region < keys.size }) and every j in 0..turns.size {
    every i in 0..j {
      not goes_first(
        turns[j].due.window.start.micros(),
        keys[turns[j].region],
        turns[i].due.window.start.micros(),
        keys[turns[i].region],
      )
    }
  }
}

// What the region gets when these turns are paid one after another.
spec fn paid_to(region: Int, limit: Int, turns: [Turn]) -> Int {
  last = turns.last() else return 0
  earlier = turns[..turns.size - 1]
  left = max(limit - earlier.sum(turn => turn.due.cents), 0)
  paid_to(region, limit, earlier)
    + if last.region == region { min(last.due.cents, left) } else { 0 }
}

proof fn paid_until_used_up(region: Int, limit: Int, turns: [Turn]) {
  claim paid_to(region, limit, turns) <= due_to(region, turns)
  claim if turns.sum(turn => turn.due.cents) <= limit {
    paid_to(region, limit, turns) == due_to(region, turns)
  }
}

// If region b is paid for anything from `b_from` on, a is paid for all that's before `a_until`.
proof fn turns_keep_order(
  a: Int,
  a_until: Int,
  b: Int,
  b_from: Int,
  limit: Int,
  turns: [Turn],
  keys: [Text],
) {
  require are_in_line(turns, keys), 0 <= a < keys.size, 0 <= b < keys.size
  require goes_first(a_until - 1, keys[a], b_from, keys[b])
  claim paid_to(b, limit, turns) <= due_to_before(b, b_from, turns)
    or paid_to(a, limit, turns) >= due_to_before(a, a_until, turns)
  decreases turns.size

  if turns.last() is some(last) {
    earlier = turns[..turns.size - 1]
    turns_keep_order(a, a_until, b, b_from, limit, earlier, keys)
    paid_until_used_up(a, limit, earlier)
  }
}

spec fn are_allotted_in_order(portions: [Cents], dues: [List<Due>], keys: [Text]) -> Bool {
  portions.size == dues.size == keys.size and every a in 0..dues.size {
    every b in 0..dues.size {
      every a_until: Int {
        every b_from: Int {
          if goes_first(a_until - 1, keys[a], b_from, keys[b]) {
            portions[b] <= due_before(b_from, dues[b])
              or portions[a] >= due_before(a_until, dues[a])
          }
        }
      }
    }
  }
}

proof fn portions_keep_order(
  portions: [Cents],
  limit: Int,
  turns: [Turn],
  dues: [List<Due>],
  keys: [Text],
) {
  require portions.size == dues.size == keys.size, are_in_line(turns, keys)
  require every region, portion in portions { portion == paid_to(region, limit, turns) }
  require every region, own in dues {
    every moment: Int {
      due_to_before(region, moment, turns) == due_before(moment, own)
    }
  }

  claim are_allotted_in_order(portions, dues, keys)

  prove every a in 0..dues.size {
    every b in 0..dues.size {
      every a_until: Int {
        every b_from: Int {
          if goes_first(a_until - 1, keys[a], b_from, keys[b]) {
            portions[b] <= due_before(b_from, dues[b])
              or portions[a] >= due_before(a_until, dues[a])
          }
        }
      }
    }
  } by {
    turns_keep_order(a, a_until, b, b_from, limit, turns, keys)
  }
}

// What an event gets of its region's portion, once those before it are paid.
spec fn payment_from(portion: Int, original: [Event], at: Int) -> Int {
  if not 0 <= at < original.size { return 0 }
  min(
    original[at].amounts.recovered,
    max(portion - original[..at].sum(event => event.amounts.recovered), 0),
  )
}

spec fn is_paid_from(portion: Int, events: [Event], original: [Event]) -> Bool {
  every at, event in events {
    event.amounts.recovered == payment_from(portion, original, at)
  }
}

proof fn due_around_event(events: [Event], at: Int) {
  require open_in_order(events), 0 <= at < events.size

  spec earlier = events[..at].sum(event => event.amounts.recovered)
  claim events_due_before(events[at].window.start.micros(), events) == earlier
  claim events_due_before(events[at].window.start.micros() + 1, events)
    == earlier + events[at].amounts.recovered
}

proof fn events_keep_order(
  regions: [Region],
  original: [Region],
  portions: [Cents],
  dues: [List<Due>],
  keys: [Text],
) {
  require are_reduced(regions, original),
    are_allotted_in_order(portions, dues, keys),
    original.size == dues.size
  require every at, region in original {
    is_payable(region)
      and keys[at] == caseless_key(region.name)
      and is_paid_from(portions[at], regions[at].events, region.events)
      and every moment: Int {
        due_before(moment, dues[at]) == events_due_before(moment, region.events)
      }
  }

  claim are_paid_in_order(regions, original)

  prove every a in 0..original.size {
    every b in 0..original.size {
      every i in 0..original[a].events.size {
        every j in 0..original[b].events.size {
          if regions[b].events[j].amounts.recovered > 0
              and goes_first(
                original[a].events[i].window.start.micros(),
                keys[a],
                original[b].events[j].window.start.micros(),
                keys[b],
              ) {
            regions[a].events[i] == original[a].events[i]
          }
        }
      }
    }
  } by {
    due_around_event(original[a].events, i)
    due_around_event(original[b].events, j)
  }
}
