import ./samples { Hour, SmallHours, SmallLoss, at_hour, hours, shocks_of, usual, widened }

fn best(rows: [(Int, Int)], terms: Terms = usual) -> List<Window> {
  best_windows(Timeline(shocks_of(rows)), terms)
}

test "the simple way opens each window at the first loss that isn't covered" {
  timeline = Timeline(shocks_of([(0, 1), (71, 1), (72, 1), (200, 1), (200, 1)]))
  expect simple_windows(timeline, usual) == [hours(0, 72), hours(72, 144), hours(200, 272)]
}

test "the simple way opens no window at a shock that lost nothing" {
  timeline = Timeline(shocks_of([(-5, 0), (0, 1), (80, 0), (100, 0), (100, 1), (300, 0)]))
  expect simple_windows(timeline, usual) == [hours(0, 72), hours(100, 172)]
}

test "no window opens unless it pays" {
  expect best([]) == []
  expect best([(0, 5), (1, 5), (72, 5)]) == []
  expect best([(0, 60)], Terms { ..usual, ceiling: 0 }) == []
}

test "a foreshock is left outside so that two larger shocks share a deductible" {
  expect best([(0, 1), (60, 20), (80, 20)]) == [hours(60, 132)]
}

test "a window opens between shocks to make room for another" {
  expect best([(0, 60), (140, 60), (150, 60)]) == [hours(0, 72), hours(78, 150), hours(150, 222)]
}

test "no window opens before the first loss, and a tie goes to the earlier shock" {
  expect best([(0, 60), (1, 60)]) == [hours(0, 72)]
}

test "an earlier shock lets a window open ahead of the main one only if it lost something" {
  expect best([(-1000, 0), (0, 60), (1, 60)]) == [hours(0, 72)]
  expect best([(-1000, 1), (0, 60), (1, 60)]) == [hours(-71, 1), hours(1, 73)]
}

test "a shock that lost nothing doesn't win a tie" {
  expect best([(0, 60), (140, 0), (150, 60)]) == [hours(0, 72), hours(150, 222)]
}

test "shocks at one instant stay together" {
  expect best([(0, 1), (100, 60), (100, 60)]) == [hours(100, 172)]
}

const short = Terms { ..usual, allows_short: true }

test "a short window closes where the next one opens, and a tie goes to the later cut" {
  expect best([(0, 60), (1, 5), (2, 60)], short) == [hours(0, 2), hours(2, 74)]
  expect best([(0, 60), (1, 5), (2, 4), (3, 60)], short) == [hours(0, 3), hours(3, 75)]
}

test "the shock that goes over the ceiling is kept or passed on, whichever pays more" {
  expect best([(0, 55), (1, 40)], short) == [hours(0, 1), hours(1, 73)]
  expect best([(0, 20), (1, 41), (2, 60)], short) == [hours(0, 2), hours(2, 74)]
}

test "a window isn't cut short for nothing" {
  expect best([(0, 20), (1, 20)], Terms { ..short, deductible: 0 }) == [hours(0, 72)]
  expect best([(0, 60), (1, 10)], short) == [hours(0, 72)]
  expect best([(0, 60), (1, 60)], Terms { ..short, ceiling: Int.max_value() }) == [hours(0, 72)]
}

type Rows = List<(Hour, SmallLoss)>

fn model_payment(rows: Rows, start: Moment, end: Moment, terms: Terms) -> Int {
  loss = rows.filter(row => start <= at_hour(row.0) < end).sum(row => Int(row.1))
  (loss - terms.deductible).clamp(0, terms.ceiling)
}

fn model_ends(start: Int, terms: Terms) -> List<Int> {
  if terms.allows_short {
    List.filled_by(terms.hours, at => start + at + 1)
  } else {
    [start + terms.hours]
  }
}

// Tries every window of whole hours, and returns the most that's recovered from each hour on.
fn model_most_by_hour(rows: Rows, terms: Terms) -> List<Int> {
  var most = List.filled(30, 0)
  for start in reverse 0..15 {
    most[start] = most[start + 1]
    for end in model_ends(start, terms) {
      paid = model_payment(rows, at_hour(start), at_hour(end), terms)
      most[start] = max(most[start], paid + most[end])
    }
  }

  most
}

fn model_loss_hours(rows: Rows) -> List<Hour> { rows.filter(row => row.1 > 0).map(row => row.0) }

fn model_most(rows: Rows, terms: Terms) -> Int {
  first = model_loss_hours(rows).min() else return 0
  model_most_by_hour(rows, terms)[first]
}

// Lists every (start, end) that could be the next window of a best placement, and chooses among
// them by the rules for ties in README.md.
fn model_windows(rows: Rows, terms: Terms) -> List<Window> {
  most = model_most_by_hour(rows, terms)
  var windows = List<Window>(), from: Int = model_loss_hours(rows).min() else return []
  while most[from] > 0 {
    var tied = List<(Int, Int)>()
    for start in from..15 {
      for end in model_ends(start, terms) {
        paid = model_payment(rows, at_hour(start), at_hour(end), terms)
        if paid > 0 and paid + most[end] == most[from] { tied.push((start, end)) }
      }
    }

    at_loss = tied.first_where(((start, _)) => model_loss_hours(rows).any(hour => hour == start))
    (opens, _) = at_loss else tied[tied.size - 1]
    (_, closes) = tied.last_where(((start, _)) => start == opens) else panic("it's listed")
    windows.push(hours(opens, closes))
    from = closes
  }

  windows
}

test "the windows are allowed, all pay, and recover as much as a plain search finds" (
  rows: Rows,
  length: SmallHours,
  deductible: SmallLoss,
  ceiling: SmallLoss,
  allows_short: Bool,
) {
  terms = Terms { hours: length, deductible, ceiling, allows_short }
  windows = best(widened(rows), terms)
  for at, window in windows {
    is_cut_by_next = windows.get(at + 1)?.start == window.end
    expect window.start < window.end <= window.start + length * 1h
    expect window.end - window.start == length * 1h or (allows_short and is_cut_by_next)
    expect rows.any(row => row.1 > 0 and at_hour(row.0) <= window.start)
    expect at == 0 or windows[at - 1].end <= window.start
  }

  payments = windows.map(window => model_payment(rows, window.start, window.end, terms))
  expect payments.all(paid => paid > 0)
  expect payments.sum() == model_most(rows, terms)
}

test "ties are broken as a plain search breaks them" (
  rows: Rows,
  length: SmallHours,
  deductible: SmallLoss,
  ceiling: SmallLoss,
  allows_short: Bool,
) {
  terms = Terms { hours: length, deductible, ceiling, allows_short }
  expect best(widened(rows), terms) == model_windows(rows, terms)
}

// Each hour has no shock, or one that loses nothing, just the deductible, enough to pay, or enough
// to go over the ceiling.
test "ties are broken rightly in every sequence of five hours" {
  losses: List<SmallLoss> = [0, 1, 2, 4]
  terms = Terms { hours: each(2, 4), deductible: 1, ceiling: 2, allows_short: each(false, true) }
  var sequences: List<Rows> = [[]]
  for hour in 0..5 {
    sequences += sequences.flat_map(rows => losses.map(loss => rows + [(hour, loss)]))
  }

  for rows in sequences {
    expect best(widened(rows), terms) == model_windows(rows, terms)
  }
}
