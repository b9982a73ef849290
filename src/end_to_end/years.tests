// Worked reports of simulated years, and the option and the column that name them.
import server/scenarios { CommandResult, run_command }
import ../main { refusal, small_layer, text_of, with_tool }

const example: [u8] = embed "../../examples/years.csv"
const example_report: [u8] = embed "../../examples/years.txt"

test "simulated years are listed in rising order, and then their mean and tail" with scenarios {
  options = "{small_layer} --years 25 --reinstatements 1 --premium 3.33"
  with_tool(() => {
    expect run_command(options, input: text_of(example))
      == CommandResult { stdout: text_of(example_report) }
  })
}

test "the JSON has the mean, the tail and each year's regions" with scenarios {
  options = "{small_layer} --years 10 --reinstatements 1 --premium 10.00 --json"
  input = """
    year,time,region,loss
    4,2026-03-01T00:00:00Z,North,60.00
    2,2026-03-01T00:00:00Z,South,30.00
    4,2026-03-06T00:00:00Z,NORTH,70.00
    2,2026-03-09T00:00:00Z,South,5.00
    4,2026-03-12T00:00:00Z,North,25.00
    """
  pieces = [
    `{"terms":{"hours":72,"deductible_cents":1000,"ceiling_cents":5000,"allow_short":false,`,
    `"reinstatements":1,"premium_cents":1000},"loss_cents":19000,"recovered_cents":12000,`,
    `"retained_cents":7000,"simple_recovery_cents":12000,"over_limit_cents":1500,`,
    `"reinstatement_premium_cents":1400,`,
    `"year_count":10,`,
    `"mean":{"loss_cents":1900,"recovered_cents":1200,"retained_cents":700,`,
    `"reinstatement_premium_cents":140},`,
    `"return_periods":[{"one_in":10,"loss_cents":15500,"recovered_cents":10000,`,
    `"retained_cents":5500,"reinstatement_premium_cents":1000}],`,
    `"years":[{"year":2,"loss_cents":3500,"recovered_cents":2000,"retained_cents":1500,`,
    `"simple_recovery_cents":2000,"over_limit_cents":0,"reinstatement_premium_cents":400,`,
    `"regions":[{"name":"South","loss_cents":3500,"recovered_cents":2000,"retained_cents":1500,`,
    `"simple_recovery_cents":2000,`,
    `"events":[{"opens":"2026-03-01T00:00:00.000Z","closes":"2026-03-04T00:00:00.000Z",`,
    `"loss_cents":3000,"recovered_cents":2000,"retained_cents":1000,`,
    `"shocks":[{"line":3,"time":"2026-03-01T00:00:00.000Z","loss_cents":3000}]}],`,
    `"outside":[{"line":5,"time":"2026-03-09T00:00:00.000Z","loss_cents":500}]}]},{"year":4,`,
    `"loss_cents":15500,"recovered_cents":10000,"retained_cents":5500,`,
    `"simple_recovery_cents":10000,"over_limit_cents":1500,"reinstatement_premium_cents":1000,`,
    `"regions":[{"name":"North","loss_cents":15500,"recovered_cents":10000,"retained_cents":5500,`,
    `"simple_recovery_cents":10000,`,
    `"events":[{"opens":"2026-03-01T00:00:00.000Z","closes":"2026-03-04T00:00:00.000Z",`,
    `"loss_cents":6000,"recovered_cents":5000,"retained_cents":1000,`,
    `"shocks":[{"line":2,"time":"2026-03-01T00:00:00.000Z","loss_cents":6000}]},`,
    `{"opens":"2026-03-06T00:00:00.000Z","closes":"2026-03-09T00:00:00.000Z","loss_cents":7000,`,
    `"recovered_cents":5000,"retained_cents":2000,`,
    `"shocks":[{"line":4,"time":"2026-03-06T00:00:00.000Z","loss_cents":7000}]},`,
    `{"opens":"2026-03-12T00:00:00.000Z","closes":"2026-03-15T00:00:00.000Z","loss_cents":2500,`,
    `"recovered_cents":0,"retained_cents":2500,`,
    `"shocks":[{"line":6,"time":"2026-03-12T00:00:00.000Z","loss_cents":2500}]}],`,
    `"outside":[]}]}]}`,
  ]
  with_tool(() => {
    expect run_command(options, input: input) == CommandResult { stdout: pieces.join("") + "\n" }
  })
}

test "simulated years with no annual limit have no premium" with scenarios {
  options = "{small_layer} --allow-short --years 2"
  input = """
    year,time,region,loss
    2,2026-03-01T00:00:00Z,North,60.00
    2,2026-03-02T00:00:00Z,North,15.01
    1,2026-03-01T00:00:00Z,North,5.01
    """
  expected = """
    Terms: windows of up to 72 hours, deductible 10.00, ceiling 50.00

    Year  Shocks  Events   Loss  Recovered  Retained
    1          1       0   5.01       0.00      5.01
    2          2       2  75.01      55.01     20.00

    Over 2 years   Loss  Recovered  Retained
    Mean          40.01      27.51     12.50

    Total loss                                80.02
    Recovered                                 55.01
    Retained                                  25.01
    Recovered by starting at the first shock  50.00
    Gained by placing the windows              5.01

    """
  with_tool(() => {
    expect run_command(options, input: input) == CommandResult { stdout: expected }
  })
}

test "a year's label has no commas, and counts of years do" with scenarios {
  input = "year,time,region,loss\n10000000,2026-03-01T00:00:00Z,A,1\n"
  with_tool(() => {
    report = run_command("{small_layer} --years 10000000", input: input).stdout
    expect report.contains("\n10000000  ") and report.contains("\nOver 10,000,000 years  ")
    expect report.contains("\n1 in 1,000  ")
    expect run_command("{small_layer} --years 1", input: "year,time,region,loss\n").stdout
      .contains("\n\nYear  Shocks  Events  Loss  Recovered  Retained\n\nOver 1 year  Loss")
  })
}

test "a bad year or a missing column exits with 1, and a wrong count of years with 2"
    with scenarios {
  input =
    "year,time,region,loss\n10,2026-03-01T00:00:00Z,North,60.00\n11,2026-03-01T00:00:00Z,North,0\n"
  with_tool(() => {
    expect run_command("{small_layer} --years 10", input: input)
      == refusal(1, "line 3: the year has to be a whole number from 1 to --years, in digits")
    expect run_command("in {small_layer} --years 10")
      == refusal(1, "line 1: with --years, the header needs the column year")
    for count in ["0", "10000001"] {
      expect run_command("{small_layer} --years {count}", input: input)
        == refusal(2, "--years must be 1 to 10000000 (see --help)")
    }
  })
}
