import ./samples { Hour, SmallLoss, at_hour, hours, shocks_of, widened }

const usual = Terms { hours: 72, deductible: 10, ceiling: 50 }

fn best(rows: [(Int, Int)], terms: Terms = usual) -> List<Window> {
  best_windows(Timeline(shocks_of(rows)), terms)
}

test "the simple way opens each window at the first shock that isn't covered" {
  timeline = Timeline(shocks_of([(0, 1), (71, 1), (72, 1), (200, 1), (200, 1)]))
  expect simple_windows(timeline, usual) == [hours(0, 72), hours(72, 144), hours(200, 272)]
}

test "no window opens unless it pays" {
  expect best([]) == []
  expect best([(0, 5), (1, 5), (72, 5)]) == []
  expect best([(0, 60)], Terms { ..usual, ceiling: 0 }) == []
}

test "a foreshock is left outside so that two larger shocks share a deductible" {
  expect best([(0, 1), (60, 20), (80, 20)]) == [hours(60, 132)]
}

test "a window opens between shocks to make room for another" {
  expect best([(0, 60), (140, 60), (150, 60)]) == [hours(0, 72), hours(78, 150), hours(150, 222)]
}

test "no window opens before the first shock, and a tie goes to the earlier shock" {
  expect best([(0, 60), (1, 60)]) == [hours(0, 72)]
}

test "shocks at one instant stay together" {
  expect best([(0, 0), (100, 60), (100, 60)]) == [hours(100, 172)]
}

type SmallHours = Int where 1 <= it <= 6
type Rows = List<(Hour, SmallLoss)>

fn model_payment(rows: Rows, start: Moment, end: Moment, terms: Terms) -> Int {
  loss = rows.filter(row => start <= at_hour(row.0) < end).sum(row => Int(row.1))
  (loss - terms.deductible).clamp(0, terms.ceiling)
}

// Tries a window at every hour from the first shock on, and returns the most that's recovered.
fn model_most(rows: Rows, terms: Terms) -> Int {
  first = rows.map(row => row.0).min() else return 0
  var most = List.filled(30, 0)
  for start in reverse first..15 {
    end = start + terms.hours
    paid = model_payment(rows, at_hour(start), at_hour(end), terms)
    most[start] = max(most[start + 1], paid + most[end])
  }

  most[first]
}

test "the windows are allowed, all pay, and recover as much as a plain search finds" (
  rows: Rows,
  length: SmallHours,
  deductible: SmallLoss,
  ceiling: SmallLoss,
) {
  terms = Terms { hours: length, deductible, ceiling }
  windows = best(widened(rows), terms)
  for at, window in windows {
    expect window.end - window.start == length * 1h
    expect rows.any(row => at_hour(row.0) <= window.start)
    expect at == 0 or windows[at - 1].end <= window.start
  }

  payments = windows.map(window => model_payment(rows, window.start, window.end, terms))
  expect payments.all(paid => paid > 0)
  expect payments.sum() == model_most(rows, terms)
}
