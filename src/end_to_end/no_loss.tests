// Worked reports with rows that lost nothing, which are listed but have no say in any window.
import server/scenarios { CommandResult, run_command }
import ../main { small_layer, with_tool }
import ./read_back

test "a row with no loss doesn't let a window open before the first loss" with scenarios {
  input = """
    time,region,loss
    2026-01-30T00:00:00Z,A,0.00
    2026-03-01T00:00:00Z,A,60.00
    2026-03-01T01:00:00Z,A,60.00
    """
  expected = """
    Terms: windows of 72 hours, deductible 10.00, ceiling 50.00

    Region: A
    Event    Opens                 Closes                Shocks    Loss  Recovered  Retained
    1        2026-03-01T00:00:00Z  2026-03-04T00:00:00Z       2  120.00      50.00     70.00
    Outside                                                   1    0.00       0.00      0.00
    Total                                                     3  120.00      50.00     70.00

    Left outside  Time                  Loss
    line 2        2026-01-30T00:00:00Z  0.00

    Total loss                                120.00
    Recovered                                  50.00
    Retained                                   70.00
    Recovered by starting at the first shock   50.00
    Gained by placing the windows               0.00

    """
  with_tool(() => {
    expect run_command(small_layer, input: input) == CommandResult { stdout: expected }
  })
}

test "starting at the first shock starts at the first that caused a loss" with scenarios {
  input = """
    time,region,loss
    2026-03-01T00:00:00Z,A,0.00
    2026-03-03T23:00:00Z,A,60.00
    2026-03-04T01:00:00Z,A,60.00
    """
  pieces = [
    `{"terms":{"hours":72,"deductible_cents":1000,"ceiling_cents":5000,"allow_short":false},`,
    `"loss_cents":12000,"recovered_cents":5000,"retained_cents":7000,"simple_recovery_cents":5000,`,
    `"regions":[{"name":"A",`,
    `"loss_cents":12000,"recovered_cents":5000,"retained_cents":7000,"simple_recovery_cents":5000,`,
    `"events":[{"opens":"2026-03-03T23:00:00.000Z","closes":"2026-03-06T23:00:00.000Z",`,
    `"loss_cents":12000,"recovered_cents":5000,"retained_cents":7000,`,
    `"shocks":[{"line":3,"time":"2026-03-03T23:00:00.000Z","loss_cents":6000},`,
    `{"line":4,"time":"2026-03-04T01:00:00.000Z","loss_cents":6000}]}],`,
    `"outside":[{"line":2,"time":"2026-03-01T00:00:00.000Z","loss_cents":0}]}]}`,
  ]
  with_tool(() => {
    expect run_command("{small_layer} --json", input: input)
      == CommandResult { stdout: pieces.join("") + "\n" }
  })
}

test "a row with no loss neither wins a tie nor opens a later simple window" with scenarios {
  input = """
    time,region,loss
    2026-03-01T00:00:00Z,A,60.00
    2026-03-04T08:00:00Z,A,0.00
    2026-03-06T20:00:00Z,A,0.00
    2026-03-07T06:00:00Z,A,30.00
    2026-03-07T16:00:00Z,A,30.00
    """
  expected = """
    Terms: windows of 72 hours, deductible 10.00, ceiling 50.00

    Region: A
    Event    Opens                 Closes                Shocks    Loss  Recovered  Retained
    1        2026-03-01T00:00:00Z  2026-03-04T00:00:00Z       1   60.00      50.00     10.00
    2        2026-03-07T06:00:00Z  2026-03-10T06:00:00Z       2   60.00      50.00     10.00
    Outside                                                   2    0.00       0.00      0.00
    Total                                                     5  120.00     100.00     20.00

    Left outside  Time                  Loss
    line 3        2026-03-04T08:00:00Z  0.00
    line 4        2026-03-06T20:00:00Z  0.00

    Total loss                                120.00
    Recovered                                 100.00
    Retained                                   20.00
    Recovered by starting at the first shock  100.00
    Gained by placing the windows               0.00

    """
  with_tool(() => {
    expect run_command(small_layer, input: input) == CommandResult { stdout: expected }
  })
}

test "one cent is a loss, and a region with no loss is reported with no events" with scenarios {
  input = """
    time,region,loss
    2026-03-01T00:00:00Z,Quiet,0.00
    2026-03-01T00:00:00Z,Coast,0.01
    2026-03-05T04:00:00Z,Coast,60.00
    2026-03-05T05:00:00Z,Coast,60.00
    2026-03-01T05:00:00Z,Quiet,0.00
    """
  expected = """
    Terms: windows of 72 hours, deductible 10.00, ceiling 50.00

    Region: Quiet
    Event    Opens  Closes  Shocks  Loss  Recovered  Retained
    Outside                      2  0.00       0.00      0.00
    Total                        2  0.00       0.00      0.00

    Left outside  Time                  Loss
    line 2        2026-03-01T00:00:00Z  0.00
    line 6        2026-03-01T05:00:00Z  0.00

    Region: Coast
    Event    Opens                 Closes                Shocks    Loss  Recovered  Retained
    1        2026-03-02T05:00:00Z  2026-03-05T05:00:00Z       1   60.00      50.00     10.00
    2        2026-03-05T05:00:00Z  2026-03-08T05:00:00Z       1   60.00      50.00     10.00
    Outside                                                   1    0.01       0.00      0.01
    Total                                                     3  120.01     100.00     20.01

    Left outside  Time                  Loss
    line 3        2026-03-01T00:00:00Z  0.01

    Total loss                                120.01
    Recovered                                 100.00
    Retained                                   20.01
    Recovered by starting at the first shock   50.00
    Gained by placing the windows              50.00

    """
  with_tool(() => {
    expect run_command(small_layer, input: input) == CommandResult { stdout: expected }
  })
}

test "a row with no loss is listed in the short window that covers it" with scenarios {
  input = """
    time,region,loss
    2026-03-01T02:00:00Z,A,60.00
    2026-02-28T23:00:00Z,A,0.00
    2026-03-01T00:00:00Z,A,0.00
    2026-03-01T00:00:00Z,A,60.00
    2026-03-01T01:00:00Z,A,0.00
    """
  pieces = [
    `{"terms":{"hours":72,"deductible_cents":1000,"ceiling_cents":5000,"allow_short":true},`,
    `"loss_cents":12000,"recovered_cents":10000,"retained_cents":2000,"simple_recovery_cents":5000,`,
    `"regions":[{"name":"A",`,
    `"loss_cents":12000,"recovered_cents":10000,"retained_cents":2000,"simple_recovery_cents":5000,`,
    `"events":[{"opens":"2026-03-01T00:00:00.000Z","closes":"2026-03-01T02:00:00.000Z",`,
    `"loss_cents":6000,"recovered_cents":5000,"retained_cents":1000,`,
    `"shocks":[{"line":4,"time":"2026-03-01T00:00:00.000Z","loss_cents":0},`,
    `{"line":5,"time":"2026-03-01T00:00:00.000Z","loss_cents":6000},`,
    `{"line":6,"time":"2026-03-01T01:00:00.000Z","loss_cents":0}]},`,
    `{"opens":"2026-03-01T02:00:00.000Z","closes":"2026-03-04T02:00:00.000Z",`,
    `"loss_cents":6000,"recovered_cents":5000,"retained_cents":1000,`,
    `"shocks":[{"line":2,"time":"2026-03-01T02:00:00.000Z","loss_cents":6000}]}],`,
    `"outside":[{"line":3,"time":"2026-02-28T23:00:00.000Z","loss_cents":0}]}]}`,
  ]
  with_tool(() => {
    expect run_command("{small_layer} --allow-short --json", input: input)
      == CommandResult { stdout: pieces.join("") + "\n" }
  })
}

test "a row with no loss still sets the order and the spelling of the regions" with scenarios {
  input = """
    time,region,loss
    2026-03-01T00:00:00Z,WEST,0
    2026-03-01T00:00:00Z,East,60
    2026-03-01T00:00:00Z,West,60
    """
  with_tool(() => {
    report = read_back.from_text(run_command(small_layer, input: input).stdout)
    expect report.regions.map(region => region.name) == ["WEST", "East"]
  })
}
