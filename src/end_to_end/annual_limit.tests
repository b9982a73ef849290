// Worked reports with an annual limit, and the options that set one.
import server/scenarios { CommandResult, run_command }
import ../main { refusal, small_layer, with_tool }

test "the annual limit reduces the last events, and the report shows what's really paid"
    with scenarios {
  options = "{small_layer} --reinstatements 1 --premium 8.00"
  input = """
    time,region,loss
    2026-03-01T00:00:00Z,North,45.00
    2026-03-10T00:00:00Z,North,90.00
    2026-03-05T00:00:00Z,South,70.00
    2026-03-15T00:00:00Z,South,30.00
    2026-03-25T00:00:00Z,North,4.00
    """
  expected = """
    Terms: windows of 72 hours, deductible 10.00, ceiling 50.00, 1 reinstatement, premium 8.00

    Region: North
    Event    Opens                 Closes                Shocks    Loss  Recovered  Retained
    1        2026-03-01T00:00:00Z  2026-03-04T00:00:00Z       1   45.00      35.00     10.00
    2        2026-03-10T00:00:00Z  2026-03-13T00:00:00Z       1   90.00      15.00     75.00
    Outside                                                   1    4.00       0.00      4.00
    Total                                                     3  139.00      50.00     89.00

    Left outside  Time                  Loss
    line 6        2026-03-25T00:00:00Z  4.00

    Region: South
    Event    Opens                 Closes                Shocks    Loss  Recovered  Retained
    1        2026-03-05T00:00:00Z  2026-03-08T00:00:00Z       1   70.00      50.00     20.00
    2        2026-03-15T00:00:00Z  2026-03-18T00:00:00Z       1   30.00       0.00     30.00
    Outside                                                   0    0.00       0.00      0.00
    Total                                                     2  100.00      50.00     50.00

    Total loss                                239.00
    Recovered                                 100.00
    Retained                                  139.00
    Recovered by starting at the first shock  100.00
    Gained by placing the windows               0.00
    Unpaid over the annual limit               55.00
    Reinstatement premium                       8.00

    """
  with_tool(() => {
    expect run_command(options, input: input) == CommandResult { stdout: expected }
  })
}

test "the JSON shows the limit's terms, and events that open together go by name" with scenarios {
  options = "{small_layer} --reinstatements 0 --json"
  input = """
    time,region,loss
    2026-03-02T00:00:00Z,South,60.00
    2026-03-02T00:00:00Z,north,40.00
    """
  pieces = [
    `{"terms":{"hours":72,"deductible_cents":1000,"ceiling_cents":5000,"allow_short":false,`,
    `"reinstatements":0,"premium_cents":0},"loss_cents":10000,"recovered_cents":5000,`,
    `"retained_cents":5000,"simple_recovery_cents":5000,"over_limit_cents":3000,`,
    `"reinstatement_premium_cents":0,`,
    `"regions":[{"name":"South","loss_cents":6000,"recovered_cents":2000,"retained_cents":4000,`,
    `"simple_recovery_cents":2000,`,
    `"events":[{"opens":"2026-03-02T00:00:00.000Z","closes":"2026-03-05T00:00:00.000Z",`,
    `"loss_cents":6000,"recovered_cents":2000,"retained_cents":4000,`,
    `"shocks":[{"line":2,"time":"2026-03-02T00:00:00.000Z","loss_cents":6000}]}],`,
    `"outside":[]},{"name":"north","loss_cents":4000,"recovered_cents":3000,`,
    `"retained_cents":1000,"simple_recovery_cents":3000,`,
    `"events":[{"opens":"2026-03-02T00:00:00.000Z","closes":"2026-03-05T00:00:00.000Z",`,
    `"loss_cents":4000,"recovered_cents":3000,"retained_cents":1000,`,
    `"shocks":[{"line":3,"time":"2026-03-02T00:00:00.000Z","loss_cents":4000}]}],`,
    `"outside":[]}]}`,
  ]
  with_tool(() => {
    expect run_command(options, input: input) == CommandResult { stdout: pieces.join("") + "\n" }
  })
}

test "ß counts as ss in the order in which events are paid" with scenarios {
  input = """
    time,region,loss
    2026-03-01T00:00:00Z,Meitingen,60.00
    2026-03-01T00:00:00Z,Meißen,40.00
    """
  expected = """
    Terms: windows of 72 hours, deductible 10.00, ceiling 50.00, 0 reinstatements, premium 0.00

    Region: Meitingen
    Event    Opens                 Closes                Shocks   Loss  Recovered  Retained
    1        2026-03-01T00:00:00Z  2026-03-04T00:00:00Z       1  60.00      20.00     40.00
    Outside                                                   0   0.00       0.00      0.00
    Total                                                     1  60.00      20.00     40.00

    Region: Meißen
    Event    Opens                 Closes                Shocks   Loss  Recovered  Retained
    1        2026-03-01T00:00:00Z  2026-03-04T00:00:00Z       1  40.00      30.00     10.00
    Outside                                                   0   0.00       0.00      0.00
    Total                                                     1  40.00      30.00     10.00

    Total loss                                100.00
    Recovered                                  50.00
    Retained                                   50.00
    Recovered by starting at the first shock   50.00
    Gained by placing the windows               0.00
    Unpaid over the annual limit               30.00
    Reinstatement premium                       0.00

    """
  with_tool(() => {
    expect run_command("{small_layer} --reinstatements 0", input: input)
      == CommandResult { stdout: expected }
  })
}

test "a limit over the largest amount still works, and its premium is exact" with scenarios {
  options = "--hours 72 --deductible 10.00 --ceiling 90000000000000000.00 --reinstatements 1000 --premium 30000000000000000.01"
  input = """
    time,region,loss
    2026-03-01T00:00:00Z,North,60000000000000010.00
    """
  expected = """
    Terms: windows of 72 hours, deductible 10.00, ceiling 90,000,000,000,000,000.00, 1,000 reinstatements, premium 30,000,000,000,000,000.01

    Region: North
    Event    Opens                 Closes                Shocks                       Loss                  Recovered  Retained
    1        2026-03-01T00:00:00Z  2026-03-04T00:00:00Z       1  60,000,000,000,000,010.00  60,000,000,000,000,000.00     10.00
    Outside                                                   0                       0.00                       0.00      0.00
    Total                                                     1  60,000,000,000,000,010.00  60,000,000,000,000,000.00     10.00

    Total loss                                60,000,000,000,000,010.00
    Recovered                                 60,000,000,000,000,000.00
    Retained                                                      10.00
    Recovered by starting at the first shock  60,000,000,000,000,000.00
    Gained by placing the windows                                  0.00
    Unpaid over the annual limit                                   0.00
    Reinstatement premium                     20,000,000,000,000,000.01

    """
  with_tool(() => {
    expect run_command(options, input: input) == CommandResult { stdout: expected }
  })
}

test "a wrong count of reinstatements or a wrong premium is named" with scenarios {
  with_tool(() => {
    for count in ["-1", "1001"] {
      expect run_command("in {small_layer} --reinstatements {count}")
        == refusal(2, "--reinstatements must be 0 to 1000 (see --help)")
    }

    expect run_command("in {small_layer} --premium 0")
      == refusal(2, "--premium needs --reinstatements (see --help)")
    expect run_command("in {small_layer} --reinstatements 1 --premium 50.01")
      == refusal(2, "--premium can't exceed the ceiling (see --help)")
    expect run_command("in {small_layer} --reinstatements 0 --premium 50").exit_code == 0
  })
}
