import ./samples { Hour, SmallLoss, at_hour, hours, shocks_of, widened }

test "shocks are put in order of time, and ties keep their order" {
  timeline = Timeline(shocks_of([(5, 1), (0, 2), (5, 3), (-1, 4)]))
  expect timeline.shocks.map(shock => shock.line) == [5, 3, 2, 4]
}

test "a window's loss is that of the shocks in it" (
  rows: List<(Hour, SmallLoss)>,
  start: Hour,
  length: Hour,
) {
  end = start + length
  expected = rows.filter(row => start <= row.0 < end).sum(row => Int(row.1))
  expect Timeline(shocks_of(widened(rows))).loss_in(hours(start, end)) == expected
}

test "the last loss before a moment is never a shock that lost nothing" (
  rows: List<(Hour, SmallLoss)>,
  hour: Hour,
) {
  expected = rows.filter(row => row.0 < hour and row.1 > 0).map(row => at_hour(row.0)).max()
  expect Timeline(shocks_of(widened(rows))).last_loss_before(at_hour(hour)) == expected
}

test "the excess comes with the first shock that goes over the limit" {
  timeline = Timeline(shocks_of([(0, 9), (1, 4), (2, 6), (3, 0), (4, 1)]))
  expect timeline.time_of_excess(at_hour(1), 9) == at_hour(2)
  expect timeline.time_of_excess(at_hour(1), 10) == at_hour(4)
  expect timeline.time_of_excess(at_hour(1), 11) is none
}
