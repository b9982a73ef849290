// Worked reports for a partly placed layer, and the option that sets its share.
import server/scenarios { CommandResult, run_command }
import ../main { refusal, small_layer, with_tool }

test "a partly placed layer recovers its share, and the rest is retained" with scenarios {
  options = "--hours 72 --deductible 10000000.00 --ceiling 50000000.00 --share 62.5"
  input = """
    time,region,loss
    2026-03-01T00:00:00Z,North,2000000.00
    2026-03-03T12:00:00Z,North,30000000.00
    2026-03-04T12:00:00Z,North,24000000.00
    2026-03-11T12:00:00Z,North,80000000.00
    2026-03-01T12:00:00Z,Lake,14000000.00
    """
  expected = """
    Terms: windows of 72 hours, deductible 10,000,000.00, ceiling 50,000,000.00, share 62.50%

    Region: North
    Event    Opens                 Closes                Shocks            Loss      Recovered       Retained
    1        2026-03-03T12:00:00Z  2026-03-06T12:00:00Z       2   54,000,000.00  27,500,000.00  26,500,000.00
    2        2026-03-11T12:00:00Z  2026-03-14T12:00:00Z       1   80,000,000.00  31,250,000.00  48,750,000.00
    Outside                                                   1    2,000,000.00           0.00   2,000,000.00
    Total                                                     4  136,000,000.00  58,750,000.00  77,250,000.00

    Left outside  Time                          Loss
    line 2        2026-03-01T00:00:00Z  2,000,000.00

    Region: Lake
    Event    Opens                 Closes                Shocks           Loss     Recovered       Retained
    1        2026-03-01T12:00:00Z  2026-03-04T12:00:00Z       1  14,000,000.00  2,500,000.00  11,500,000.00
    Outside                                                   0           0.00          0.00           0.00
    Total                                                     1  14,000,000.00  2,500,000.00  11,500,000.00

    Total loss                                150,000,000.00
    Recovered                                  61,250,000.00
    Retained                                   88,750,000.00
    Recovered by starting at the first shock   56,250,000.00
    Gained by placing the windows               5,000,000.00

    """
  with_tool(() => {
    expect run_command(options, input: input) == CommandResult { stdout: expected }
  })
}

test "the JSON's terms end in the share, and short windows are placed as before" with scenarios {
  options = "{small_layer} --allow-short --json --share 95"
  input = """
    time,region,loss
    2026-03-01T00:00:00Z,North,70.00
    2026-03-01T02:00:00Z,North,40.00
    2026-03-09T10:00:00Z,North,5.00
    """
  pieces = [
    `{"terms":{"hours":72,"deductible_cents":1000,"ceiling_cents":5000,"allow_short":true,`,
    `"share_basis_points":9500},"loss_cents":11500,"recovered_cents":7600,"retained_cents":3900,`,
    `"simple_recovery_cents":4750,`,
    `"regions":[{"name":"North","loss_cents":11500,"recovered_cents":7600,"retained_cents":3900,`,
    `"simple_recovery_cents":4750,`,
    `"events":[{"opens":"2026-03-01T00:00:00.000Z","closes":"2026-03-01T02:00:00.000Z",`,
    `"loss_cents":7000,"recovered_cents":4750,"retained_cents":2250,`,
    `"shocks":[{"line":2,"time":"2026-03-01T00:00:00.000Z","loss_cents":7000}]},`,
    `{"opens":"2026-03-01T02:00:00.000Z","closes":"2026-03-04T02:00:00.000Z","loss_cents":4000,`,
    `"recovered_cents":2850,"retained_cents":1150,`,
    `"shocks":[{"line":3,"time":"2026-03-01T02:00:00.000Z","loss_cents":4000}]}],`,
    `"outside":[{"line":4,"time":"2026-03-09T10:00:00.000Z","loss_cents":500}]}]}`,
  ]
  with_tool(() => {
    expect run_command(options, input: input) == CommandResult { stdout: pieces.join("") + "\n" }
  })
}

test "the annual limit and the premium are at the share" with scenarios {
  options = "{small_layer} --reinstatements 1 --premium 6.00 --share 40"
  input = """
    time,region,loss
    2026-03-01T00:00:00Z,South,40.00
    2026-03-03T00:00:00Z,North,90.00
    2026-03-07T08:00:00Z,South,70.00
    2026-03-13T14:00:00Z,North,20.00
    """
  expected = """
    Terms: windows of 72 hours, deductible 10.00, ceiling 50.00, 1 reinstatement, premium 6.00, share 40.00%

    Region: South
    Event    Opens                 Closes                Shocks    Loss  Recovered  Retained
    1        2026-03-01T00:00:00Z  2026-03-04T00:00:00Z       1   40.00      12.00     28.00
    2        2026-03-07T08:00:00Z  2026-03-10T08:00:00Z       1   70.00       8.00     62.00
    Outside                                                   0    0.00       0.00      0.00
    Total                                                     2  110.00      20.00     90.00

    Region: North
    Event    Opens                 Closes                Shocks    Loss  Recovered  Retained
    1        2026-03-03T00:00:00Z  2026-03-06T00:00:00Z       1   90.00      20.00     70.00
    2        2026-03-13T14:00:00Z  2026-03-16T14:00:00Z       1   20.00       0.00     20.00
    Outside                                                   0    0.00       0.00      0.00
    Total                                                     2  110.00      20.00     90.00

    Total loss                                220.00
    Recovered                                  40.00
    Retained                                  180.00
    Recovered by starting at the first shock   40.00
    Gained by placing the windows               0.00
    Unpaid over the annual limit               16.00
    Reinstatement premium                       2.40

    """
  with_tool(() => {
    expect run_command(options, input: input) == CommandResult { stdout: expected }
  })
}

test "the years, their mean and their tail are at the share" with scenarios {
  options = "{small_layer} --years 10 --reinstatements 1 --premium 3.33 --share 75"
  input = """
    year,time,region,loss
    2,2026-03-01T00:00:00Z,North,90.00
    2,2026-03-07T08:00:00Z,North,90.00
    2,2026-03-01T00:00:00Z,South,90.00
    7,2026-03-01T00:00:00Z,North,24.00
    9,2026-03-01T00:00:00Z,South,8.00
    """
  expected = """
    Terms: windows of 72 hours, deductible 10.00, ceiling 50.00, 1 reinstatement, premium 3.33, share 75.00%

    Year  Shocks  Events    Loss  Recovered  Retained  Premium
    2          3       3  270.00      75.00    195.00     2.50
    7          1       1   24.00      10.50     13.50     0.70
    9          1       0    8.00       0.00      8.00     0.00

    Over 10 years    Loss  Recovered  Retained  Premium
    Mean            30.20       8.55     21.65     0.32
    1 in 10        270.00      75.00    195.00     2.50

    Total loss                                302.00
    Recovered                                  85.50
    Retained                                  216.50
    Recovered by starting at the first shock   85.50
    Gained by placing the windows               0.00
    Unpaid over the annual limit               37.50
    Reinstatement premium                       3.20

    """
  with_tool(() => {
    expect run_command(options, input: input) == CommandResult { stdout: expected }
  })
}

test "a share of 100 is shown, and changes no figure" with scenarios {
  options = "{small_layer} --reinstatements 0 --json --share 100"
  input = """
    time,region,loss
    2026-03-01T00:00:00Z,North,30.01
    2026-03-07T08:00:00Z,North,90.00
    """
  pieces = [
    `{"terms":{"hours":72,"deductible_cents":1000,"ceiling_cents":5000,"allow_short":false,`,
    `"reinstatements":0,"premium_cents":0,"share_basis_points":10000},"loss_cents":12001,`,
    `"recovered_cents":5000,"retained_cents":7001,"simple_recovery_cents":5000,`,
    `"over_limit_cents":2001,"reinstatement_premium_cents":0,`,
    `"regions":[{"name":"North","loss_cents":12001,"recovered_cents":5000,"retained_cents":7001,`,
    `"simple_recovery_cents":5000,`,
    `"events":[{"opens":"2026-03-01T00:00:00.000Z","closes":"2026-03-04T00:00:00.000Z",`,
    `"loss_cents":3001,"recovered_cents":2001,"retained_cents":1000,`,
    `"shocks":[{"line":2,"time":"2026-03-01T00:00:00.000Z","loss_cents":3001}]},`,
    `{"opens":"2026-03-07T08:00:00.000Z","closes":"2026-03-10T08:00:00.000Z","loss_cents":9000,`,
    `"recovered_cents":2999,"retained_cents":6001,`,
    `"shocks":[{"line":3,"time":"2026-03-07T08:00:00.000Z","loss_cents":9000}]}],`,
    `"outside":[]}]}`,
  ]
  with_tool(() => {
    expect run_command(options, input: input) == CommandResult { stdout: pieces.join("") + "\n" }
  })
}

test "the largest amounts still work at a share" with scenarios {
  options = "--hours 72 --deductible 0.00 --ceiling 92233720368547758.06 --reinstatements 1000 --premium 92233720368547758.06 --share 50"
  input = """
    time,region,loss
    2026-03-01T00:00:00Z,North,92233720368547758.06
    """
  expected = """
    Terms: windows of 72 hours, deductible 0.00, ceiling 92,233,720,368,547,758.06, 1,000 reinstatements, premium 92,233,720,368,547,758.06, share 50.00%

    Region: North
    Event    Opens                 Closes                Shocks                       Loss                  Recovered                   Retained
    1        2026-03-01T00:00:00Z  2026-03-04T00:00:00Z       1  92,233,720,368,547,758.06  46,116,860,184,273,879.03  46,116,860,184,273,879.03
    Outside                                                   0                       0.00                       0.00                       0.00
    Total                                                     1  92,233,720,368,547,758.06  46,116,860,184,273,879.03  46,116,860,184,273,879.03

    Total loss                                92,233,720,368,547,758.06
    Recovered                                 46,116,860,184,273,879.03
    Retained                                  46,116,860,184,273,879.03
    Recovered by starting at the first shock  46,116,860,184,273,879.03
    Gained by placing the windows                                  0.00
    Unpaid over the annual limit                                   0.00
    Reinstatement premium                     46,116,860,184,273,879.03

    """
  with_tool(() => {
    expect run_command(options, input: input) == CommandResult { stdout: expected }
  })
}

test "two like events can be due a cent apart, as their running total is rounded" with scenarios {
  input = """
    time,region,loss
    2026-03-01T00:00:00Z,North,20.01
    2026-03-11T00:00:00Z,North,20.01
    """
  expected = """
    Terms: windows of 72 hours, deductible 10.00, ceiling 50.00, share 50.00%

    Region: North
    Event    Opens                 Closes                Shocks   Loss  Recovered  Retained
    1        2026-03-01T00:00:00Z  2026-03-04T00:00:00Z       1  20.01       5.01     15.00
    2        2026-03-11T00:00:00Z  2026-03-14T00:00:00Z       1  20.01       5.00     15.01
    Outside                                                   0   0.00       0.00      0.00
    Total                                                     2  40.02      10.01     30.01

    Total loss                                40.02
    Recovered                                 10.01
    Retained                                  30.01
    Recovered by starting at the first shock  10.01
    Gained by placing the windows              0.00

    """
  with_tool(() => {
    expect run_command("{small_layer} --share 50", input: input)
      == CommandResult { stdout: expected }
  })
}

test "a share is read by its value, and any other is named" with scenarios {
  header = "time,region,loss\n"
  rule = "a number from 0.01 to 100, with at most 2 decimal places and no percent sign"
  accepted = [("0.01", "0.01"), ("7.05", "7.05"), ("62.500", "62.50"), ("1e2", "100.00")]
  with_tool(() => {
    for (text, shown) in accepted {
      expect run_command("{small_layer} --share {text}", input: header).stdout
        .contains("ceiling 50.00, share {shown}%\n")
    }

    for text in [
      "0", "100.01", "-5", "0.001", "62.505", "62.5%", "62,5", "half", "NaN", "1e99", "",
    ] {
      expect run_command("in {small_layer} --share={text}")
        == refusal(2, "--share has to be {rule} (see --help)")
    }
  })
}
