// These tests run the real main on a simulated machine.
import server/scenarios { CommandResult, run_command, start_command, write_file }
import ./end_to_end/amounts { bad_loss, too_large }
import ./end_to_end/cases { Case }
import ./end_to_end/read_back

const sequence: [u8] = embed "../examples/sequence.csv"
const sequence_report: [u8] = embed "../examples/sequence.txt"

pub const layer = "--hours 72 --deductible 10000000 --ceiling 50000000"
pub const small_layer = "--hours 72 --deductible 10.00 --ceiling 50.00"

fn text_of(bytes: [u8]) -> Str { bytes.utf8() else panic("the examples are text") }

// Runs the scene on a machine that has the tool, and the example's shocks in the file "in".
pub fn with_tool(scene: fn()) {
  scenarios.run(main, autostart: false, files: [("in", text_of(sequence))], scene)
}

pub fn refusal(exit_code: u8, message: Str) -> CommandResult {
  CommandResult { exit_code, stderr: "quakes: {message}\n" }
}

test "the example's report, from a file or from standard input" with scenarios {
  expected = CommandResult { stdout: text_of(sequence_report) }
  with_tool(() => {
    expect run_command("in {layer}") == expected
    expect run_command(layer, input: text_of(sequence)) == expected
    expect run_command("- {layer}", input: text_of(sequence)) == expected
  })
}

test "two large shocks an hour apart are two events only if windows may be short" with scenarios {
  input = "time,region,loss\n2020-01-01T00:00:00Z,A,6e7\n2020-01-01T01:00:00Z,A,6e7\n"
  with_tool(() => {
    full = run_command(layer, input: input).stdout
    expect full.contains("\nRecovered                                  50,000,000.00\n")

    short = run_command("{layer} --allow-short", input: input).stdout
    expect short.starts_with("Terms: windows of up to 72 hours,")
    expect short.contains("\nRecovered                                 100,000,000.00\n")
  })
}

test "the JSON report lists every shock, with amounts in cents" with scenarios {
  input = """
    time,region,loss
    2026-01-01T00:00:00Z,North,1
    2026-01-03T12:00:00Z,North,20
    2026-01-04T08:00:00.25Z,North,20.05
    2026-01-04T08:00:00Z,South,3
    """
  pieces = [
    `{"terms":{"hours":72,"deductible_cents":1000,"ceiling_cents":5000,"allow_short":false},`,
    `"loss_cents":4405,"recovered_cents":3005,"retained_cents":1400,"simple_recovery_cents":2105,`,
    `"regions":[{"name":"North",`,
    `"loss_cents":4105,"recovered_cents":3005,"retained_cents":1100,"simple_recovery_cents":2105,`,
    `"events":[{"opens":"2026-01-03T12:00:00.000Z","closes":"2026-01-06T12:00:00.000Z",`,
    `"loss_cents":4005,"recovered_cents":3005,"retained_cents":1000,`,
    `"shocks":[{"line":3,"time":"2026-01-03T12:00:00.000Z","loss_cents":2000},`,
    `{"line":4,"time":"2026-01-04T08:00:00.250Z","loss_cents":2005}]}],`,
    `"outside":[{"line":2,"time":"2026-01-01T00:00:00.000Z","loss_cents":100}]},`,
    `{"name":"South",`,
    `"loss_cents":300,"recovered_cents":0,"retained_cents":300,"simple_recovery_cents":0,`,
    `"events":[],"outside":[{"line":5,"time":"2026-01-04T08:00:00.000Z","loss_cents":300}]}]}`,
  ]
  with_tool(() => {
    expect run_command("--json --hours 72 --deductible 10 --ceiling 50", input: input)
      == CommandResult { stdout: pieces.join("") + "\n" }
  })
}

test "a row with no loss doesn't let a window open before the first loss" with scenarios {
  input = """
    time,region,loss
    2026-01-30T00:00:00Z,A,0.00
    2026-03-01T00:00:00Z,A,60.00
    2026-03-01T01:00:00Z,A,60.00
    """
  expected = """
    Terms: windows of 72 hours, deductible 10.00, ceiling 50.00

    Region: A
    Event    Opens                 Closes                Shocks    Loss  Recovered  Retained
    1        2026-03-01T00:00:00Z  2026-03-04T00:00:00Z       2  120.00      50.00     70.00
    Outside                                                   1    0.00       0.00      0.00
    Total                                                     3  120.00      50.00     70.00

    Left outside  Time                  Loss
    line 2        2026-01-30T00:00:00Z  0.00

    Total loss                                120.00
    Recovered                                  50.00
    Retained                                   70.00
    Recovered by starting at the first shock   50.00
    Gained by placing the windows               0.00

    """
  with_tool(() => {
    expect run_command(small_layer, input: input) == CommandResult { stdout: expected }
  })
}

test "starting at the first shock starts at the first that caused a loss" with scenarios {
  input = """
    time,region,loss
    2026-03-01T00:00:00Z,A,0.00
    2026-03-03T23:00:00Z,A,60.00
    2026-03-04T01:00:00Z,A,60.00
    """
  pieces = [
    `{"terms":{"hours":72,"deductible_cents":1000,"ceiling_cents":5000,"allow_short":false},`,
    `"loss_cents":12000,"recovered_cents":5000,"retained_cents":7000,"simple_recovery_cents":5000,`,
    `"regions":[{"name":"A",`,
    `"loss_cents":12000,"recovered_cents":5000,"retained_cents":7000,"simple_recovery_cents":5000,`,
    `"events":[{"opens":"2026-03-03T23:00:00.000Z","closes":"2026-03-06T23:00:00.000Z",`,
    `"loss_cents":12000,"recovered_cents":5000,"retained_cents":7000,`,
    `"shocks":[{"line":3,"time":"2026-03-03T23:00:00.000Z","loss_cents":6000},`,
    `{"line":4,"time":"2026-03-04T01:00:00.000Z","loss_cents":6000}]}],`,
    `"outside":[{"line":2,"time":"2026-03-01T00:00:00.000Z","loss_cents":0}]}]}`,
  ]
  with_tool(() => {
    expect run_command("{small_layer} --json", input: input)
      == CommandResult { stdout: pieces.join("") + "\n" }
  })
}

test "a row with no loss neither wins a tie nor opens a later simple window" with scenarios {
  input = """
    time,region,loss
    2026-03-01T00:00:00Z,A,60.00
    2026-03-04T08:00:00Z,A,0.00
    2026-03-06T20:00:00Z,A,0.00
    2026-03-07T06:00:00Z,A,30.00
    2026-03-07T16:00:00Z,A,30.00
    """
  expected = """
    Terms: windows of 72 hours, deductible 10.00, ceiling 50.00

    Region: A
    Event    Opens                 Closes                Shocks    Loss  Recovered  Retained
    1        2026-03-01T00:00:00Z  2026-03-04T00:00:00Z       1   60.00      50.00     10.00
    2        2026-03-07T06:00:00Z  2026-03-10T06:00:00Z       2   60.00      50.00     10.00
    Outside                                                   2    0.00       0.00      0.00
    Total                                                     5  120.00     100.00     20.00

    Left outside  Time                  Loss
    line 3        2026-03-04T08:00:00Z  0.00
    line 4        2026-03-06T20:00:00Z  0.00

    Total loss                                120.00
    Recovered                                 100.00
    Retained                                   20.00
    Recovered by starting at the first shock  100.00
    Gained by placing the windows               0.00

    """
  with_tool(() => {
    expect run_command(small_layer, input: input) == CommandResult { stdout: expected }
  })
}

test "one cent is a loss, and a region with no loss is reported with no events" with scenarios {
  input = """
    time,region,loss
    2026-03-01T00:00:00Z,Quiet,0.00
    2026-03-01T00:00:00Z,Coast,0.01
    2026-03-05T04:00:00Z,Coast,60.00
    2026-03-05T05:00:00Z,Coast,60.00
    2026-03-01T05:00:00Z,Quiet,0.00
    """
  expected = """
    Terms: windows of 72 hours, deductible 10.00, ceiling 50.00

    Region: Quiet
    Event    Opens  Closes  Shocks  Loss  Recovered  Retained
    Outside                      2  0.00       0.00      0.00
    Total                        2  0.00       0.00      0.00

    Left outside  Time                  Loss
    line 2        2026-03-01T00:00:00Z  0.00
    line 6        2026-03-01T05:00:00Z  0.00

    Region: Coast
    Event    Opens                 Closes                Shocks    Loss  Recovered  Retained
    1        2026-03-02T05:00:00Z  2026-03-05T05:00:00Z       1   60.00      50.00     10.00
    2        2026-03-05T05:00:00Z  2026-03-08T05:00:00Z       1   60.00      50.00     10.00
    Outside                                                   1    0.01       0.00      0.01
    Total                                                     3  120.01     100.00     20.01

    Left outside  Time                  Loss
    line 3        2026-03-01T00:00:00Z  0.01

    Total loss                                120.01
    Recovered                                 100.00
    Retained                                   20.01
    Recovered by starting at the first shock   50.00
    Gained by placing the windows              50.00

    """
  with_tool(() => {
    expect run_command(small_layer, input: input) == CommandResult { stdout: expected }
  })
}

test "a row with no loss is listed in the short window that covers it" with scenarios {
  input = """
    time,region,loss
    2026-03-01T02:00:00Z,A,60.00
    2026-02-28T23:00:00Z,A,0.00
    2026-03-01T00:00:00Z,A,0.00
    2026-03-01T00:00:00Z,A,60.00
    2026-03-01T01:00:00Z,A,0.00
    """
  pieces = [
    `{"terms":{"hours":72,"deductible_cents":1000,"ceiling_cents":5000,"allow_short":true},`,
    `"loss_cents":12000,"recovered_cents":10000,"retained_cents":2000,"simple_recovery_cents":5000,`,
    `"regions":[{"name":"A",`,
    `"loss_cents":12000,"recovered_cents":10000,"retained_cents":2000,"simple_recovery_cents":5000,`,
    `"events":[{"opens":"2026-03-01T00:00:00.000Z","closes":"2026-03-01T02:00:00.000Z",`,
    `"loss_cents":6000,"recovered_cents":5000,"retained_cents":1000,`,
    `"shocks":[{"line":4,"time":"2026-03-01T00:00:00.000Z","loss_cents":0},`,
    `{"line":5,"time":"2026-03-01T00:00:00.000Z","loss_cents":6000},`,
    `{"line":6,"time":"2026-03-01T01:00:00.000Z","loss_cents":0}]},`,
    `{"opens":"2026-03-01T02:00:00.000Z","closes":"2026-03-04T02:00:00.000Z",`,
    `"loss_cents":6000,"recovered_cents":5000,"retained_cents":1000,`,
    `"shocks":[{"line":2,"time":"2026-03-01T02:00:00.000Z","loss_cents":6000}]}],`,
    `"outside":[{"line":3,"time":"2026-02-28T23:00:00.000Z","loss_cents":0}]}]}`,
  ]
  with_tool(() => {
    expect run_command("{small_layer} --allow-short --json", input: input)
      == CommandResult { stdout: pieces.join("") + "\n" }
  })
}

test "simulated years are listed in rising order, and then their mean and tail" with scenarios {
  options = "{small_layer} --years 25 --reinstatements 1 --premium 3.33"
  input = """
    year,time,region,loss
    12,2026-03-01T00:00:00Z,North,60.00
    12,2026-03-01T01:00:00Z,North,60.00
    3,2026-03-01T00:00:00Z,North,45.00
    3,2026-03-05T00:00:00Z,South,70.00
    3,2026-03-10T00:00:00Z,north,90.00
    7,2026-02-28T00:00:00Z,North,0.01
    20,2026-03-01T00:00:00Z,South,22.50
    9,2026-03-20T00:00:00Z,South,200.00
    15,2026-03-03T00:00:00Z,North,0.00
    """
  expected = """
    Terms: windows of 72 hours, deductible 10.00, ceiling 50.00, 1 reinstatement, premium 3.33

    Year  Shocks  Events    Loss  Recovered  Retained  Premium
    3          3       3  205.00     100.00    105.00     3.33
    7          1       0    0.01       0.00      0.01     0.00
    9          1       1  200.00      50.00    150.00     3.33
    12         2       1  120.00      50.00     70.00     3.33
    15         1       0    0.00       0.00      0.00     0.00
    20         1       1   22.50      12.50     10.00     0.83

    Over 25 years    Loss  Recovered  Retained  Premium
    Mean            21.90       8.50     13.40     0.43
    1 in 10        200.00      50.00    105.00     3.33
    1 in 25        205.00     100.00    150.00     3.33

    Total loss                                547.51
    Recovered                                 212.50
    Retained                                  335.01
    Recovered by starting at the first shock  212.50
    Gained by placing the windows               0.00
    Unpaid over the annual limit               35.00
    Reinstatement premium                      10.82

    """
  with_tool(() => {
    expect run_command(options, input: input) == CommandResult { stdout: expected }
  })
}

test "the JSON has the mean, the tail and each year's regions" with scenarios {
  options = "{small_layer} --years 10 --reinstatements 1 --premium 10.00 --json"
  input = """
    year,time,region,loss
    4,2026-03-01T00:00:00Z,North,60.00
    2,2026-03-01T00:00:00Z,South,30.00
    4,2026-03-06T00:00:00Z,NORTH,70.00
    2,2026-03-09T00:00:00Z,South,5.00
    4,2026-03-12T00:00:00Z,North,25.00
    """
  pieces = [
    `{"terms":{"hours":72,"deductible_cents":1000,"ceiling_cents":5000,"allow_short":false,`,
    `"reinstatements":1,"premium_cents":1000},"loss_cents":19000,"recovered_cents":12000,`,
    `"retained_cents":7000,"simple_recovery_cents":12000,"over_limit_cents":1500,`,
    `"reinstatement_premium_cents":1400,`,
    `"year_count":10,`,
    `"mean":{"loss_cents":1900,"recovered_cents":1200,"retained_cents":700,`,
    `"reinstatement_premium_cents":140},`,
    `"return_periods":[{"one_in":10,"loss_cents":15500,"recovered_cents":10000,`,
    `"retained_cents":5500,"reinstatement_premium_cents":1000}],`,
    `"years":[{"year":2,"loss_cents":3500,"recovered_cents":2000,"retained_cents":1500,`,
    `"simple_recovery_cents":2000,"over_limit_cents":0,"reinstatement_premium_cents":400,`,
    `"regions":[{"name":"South","loss_cents":3500,"recovered_cents":2000,"retained_cents":1500,`,
    `"simple_recovery_cents":2000,`,
    `"events":[{"opens":"2026-03-01T00:00:00.000Z","closes":"2026-03-04T00:00:00.000Z",`,
    `"loss_cents":3000,"recovered_cents":2000,"retained_cents":1000,`,
    `"shocks":[{"line":3,"time":"2026-03-01T00:00:00.000Z","loss_cents":3000}]}],`,
    `"outside":[{"line":5,"time":"2026-03-09T00:00:00.000Z","loss_cents":500}]}]},{"year":4,`,
    `"loss_cents":15500,"recovered_cents":10000,"retained_cents":5500,`,
    `"simple_recovery_cents":10000,"over_limit_cents":1500,"reinstatement_premium_cents":1000,`,
    `"regions":[{"name":"North","loss_cents":15500,"recovered_cents":10000,"retained_cents":5500,`,
    `"simple_recovery_cents":10000,`,
    `"events":[{"opens":"2026-03-01T00:00:00.000Z","closes":"2026-03-04T00:00:00.000Z",`,
    `"loss_cents":6000,"recovered_cents":5000,"retained_cents":1000,`,
    `"shocks":[{"line":2,"time":"2026-03-01T00:00:00.000Z","loss_cents":6000}]},`,
    `{"opens":"2026-03-06T00:00:00.000Z","closes":"2026-03-09T00:00:00.000Z","loss_cents":7000,`,
    `"recovered_cents":5000,"retained_cents":2000,`,
    `"shocks":[{"line":4,"time":"2026-03-06T00:00:00.000Z","loss_cents":7000}]},`,
    `{"opens":"2026-03-12T00:00:00.000Z","closes":"2026-03-15T00:00:00.000Z","loss_cents":2500,`,
    `"recovered_cents":0,"retained_cents":2500,`,
    `"shocks":[{"line":6,"time":"2026-03-12T00:00:00.000Z","loss_cents":2500}]}],`,
    `"outside":[]}]}]}`,
  ]
  with_tool(() => {
    expect run_command(options, input: input) == CommandResult { stdout: pieces.join("") + "\n" }
  })
}

test "simulated years with no annual limit have no premium" with scenarios {
  options = "{small_layer} --allow-short --years 2"
  input = """
    year,time,region,loss
    2,2026-03-01T00:00:00Z,North,60.00
    2,2026-03-02T00:00:00Z,North,15.01
    1,2026-03-01T00:00:00Z,North,5.01
    """
  expected = """
    Terms: windows of up to 72 hours, deductible 10.00, ceiling 50.00

    Year  Shocks  Events   Loss  Recovered  Retained
    1          1       0   5.01       0.00      5.01
    2          2       2  75.01      55.01     20.00

    Over 2 years   Loss  Recovered  Retained
    Mean          40.01      27.51     12.50

    Total loss                                80.02
    Recovered                                 55.01
    Retained                                  25.01
    Recovered by starting at the first shock  50.00
    Gained by placing the windows              5.01

    """
  with_tool(() => {
    expect run_command(options, input: input) == CommandResult { stdout: expected }
  })
}

test "a year's label has no commas, and counts of years do" with scenarios {
  input = "year,time,region,loss\n10000000,2026-03-01T00:00:00Z,A,1\n"
  with_tool(() => {
    report = run_command("{small_layer} --years 10000000", input: input).stdout
    expect report.contains("\n10000000  ") and report.contains("\nOver 10,000,000 years  ")
    expect report.contains("\n1 in 1,000  ")
    expect run_command("{small_layer} --years 1", input: "year,time,region,loss\n").stdout
      .contains("\n\nYear  Shocks  Events  Loss  Recovered  Retained\n\nOver 1 year  Loss")
  })
}

test "a bad year or a missing column exits with 1, and a wrong count of years with 2"
    with scenarios {
  input =
    "year,time,region,loss\n10,2026-03-01T00:00:00Z,North,60.00\n11,2026-03-01T00:00:00Z,North,0\n"
  with_tool(() => {
    expect run_command("{small_layer} --years 10", input: input)
      == refusal(1, "line 3: the year has to be a whole number from 1 to --years, in digits")
    expect run_command("in {small_layer} --years 10")
      == refusal(1, "line 1: with --years, the header needs the column year")
    for count in ["0", "10000001"] {
      expect run_command("{small_layer} --years {count}", input: input)
        == refusal(2, "--years must be 1 to 10000000 (see --help)")
    }
  })
}

test "a file with no shocks has totals of zero" with scenarios {
  expected = """
    Terms: windows of 1 hour, deductible 0.00, ceiling 0.05

    Total loss                                0.00
    Recovered                                 0.00
    Retained                                  0.00
    Recovered by starting at the first shock  0.00
    Gained by placing the windows             0.00

    """
  with_tool(() => {
    expect run_command("--hours 1 --deductible 0 --ceiling 0.05", input: "time,region,loss\n")
      == CommandResult { stdout: expected }
  })
}

test "a region's name can't control the terminal" with scenarios {
  input = "time,region,loss\n2020-01-01T00:00:00Z,\"A\u{1b}[2J\nB\",1\n"
  with_tool(() => {
    expect run_command(layer, input: input).stdout.contains("\nRegion: A\u{fffd}[2J\u{fffd}B\n")
  })
}

test "a mistake in the input exits with 1, and prints no report" with scenarios {
  with_tool(() => {
    expect run_command(layer, input: "time,region,loss\n2020-01-01T00:00:00Z,,1\n")
      == refusal(1, "line 2: the region is blank")
    expect run_command(layer, input: "time,region,loss\na,b\n")
      == refusal(1, "a row has a different number of cells than the header, on line 2")

    write_file("binary", [u8(0xff)])
    expect run_command("binary {layer}") == refusal(1, "line 1: the text isn't UTF-8")
  })
}

// Runs the tool on two losses of 60, an hour apart, under these names.
fn run_on_names(first: Str, second: Str) -> CommandResult {
  rows = "2026-03-01T00:00:00Z,{first},60\n2026-03-01T01:00:00Z,{second},60\n"
  run_command(small_layer, input: "time,region,loss\n{rows}")
}

const lookalike =
  "line 3: the region differs from an earlier one only in spacing or invisible characters"

test "a missing or added space doesn't make a second region" with scenarios {
  with_tool(() => {
    expect run_on_names("North Coast", "NorthCoast") == refusal(1, lookalike)
    expect run_on_names("Emilia-Romagna", "Emilia - Romagna") == refusal(1, lookalike)
    expect run_on_names("West Port", "Westport") == refusal(1, lookalike)
  })
}

test "a control character, or an invisible one before an accent, doesn't make a second region"
    with scenarios {
  with_tool(() => {
    expect run_on_names("North Coast", "North Coast\u{7f}") == refusal(1, lookalike)
    expect run_on_names("Zu\u{308}rich", "Zu\u{34f}\u{308}rich") == refusal(1, lookalike)
    expect run_on_names("Zu\u{308}rich", "Zu\u{200b}\u{308}rich") == refusal(1, lookalike)
    expect run_on_names("A", "\u{1} \u{2800}") == refusal(1, "line 3: the region is blank")
  })
}

test "a Turkish capital with an accent is the same region" with scenarios {
  report = """
    Terms: windows of 72 hours, deductible 10.00, ceiling 50.00

    Region: Hani\u{302}
    Event    Opens                 Closes                Shocks    Loss  Recovered  Retained
    1        2026-03-01T00:00:00Z  2026-03-04T00:00:00Z       2  120.00      50.00     70.00
    Outside                                                   0    0.00       0.00      0.00
    Total                                                     2  120.00      50.00     70.00

    Total loss                                120.00
    Recovered                                  50.00
    Retained                                   70.00
    Recovered by starting at the first shock   50.00
    Gained by placing the windows               0.00

    """
  with_tool(() => {
    expect run_on_names("Hani\u{302}", "HANİ\u{302}") == CommandResult { stdout: report }
  })
}

const stray_quote =
  "a quote may be stray, as a cell runs over several lines and begins with a comma or a line break"

test "ditto marks are refused, and don't swallow a row" with scenarios {
  as_notes = """
    time,region,loss,note
    2026-03-01T00:00:00Z,A,60,surveyed
    2026-04-01T00:00:00Z,A,60,"
    2026-05-01T00:00:00Z,A,60,"

    """
  as_regions = """
    time,region,loss
    2026-03-01T00:00:00Z,A,60
    2026-04-01T00:00:00Z,",60
    2026-05-01T00:00:00Z,",60

    """
  with_tool(() => {
    expect run_command(small_layer, input: as_notes) == refusal(1, "line 3: {stray_quote}")
    expect run_command(small_layer, input: as_regions) == refusal(1, "line 3: {stray_quote}")
  })
}

test "other quoted cells are read, even over several lines" with scenarios {
  rows: List<Text> = [
    "time,region,loss,note",
    `2026-03-01T00:00:00Z,North Coast,60,", and so on"`,
    `2026-03-01T01:00:00Z,North-Coast,60,""""`,
    "2026-03-01T02:00:00Z, NORTH COAST\t,5,\"surveyed,\nand agreed\"",
  ]
  report = """
    Terms: windows of 72 hours, deductible 10.00, ceiling 50.00

    Region: North Coast
    Event    Opens                 Closes                Shocks   Loss  Recovered  Retained
    1        2026-03-01T00:00:00Z  2026-03-04T00:00:00Z       2  65.00      50.00     15.00
    Outside                                                   0   0.00       0.00      0.00
    Total                                                     2  65.00      50.00     15.00

    Region: North-Coast
    Event    Opens                 Closes                Shocks   Loss  Recovered  Retained
    1        2026-03-01T01:00:00Z  2026-03-04T01:00:00Z       1  60.00      50.00     10.00
    Outside                                                   0   0.00       0.00      0.00
    Total                                                     1  60.00      50.00     10.00

    Total loss                                125.00
    Recovered                                 100.00
    Retained                                   25.00
    Recovered by starting at the first shock  100.00
    Gained by placing the windows               0.00

    """
  with_tool(() => {
    expect run_command(small_layer, input: rows.join("\n") + "\n")
      == CommandResult { stdout: report }
  })
}

test "a row that isn't UTF-8 is refused with its line" with scenarios {
  rows = "time,region,loss\n2020-01-01T00:00:00Z,Maule,1\n2020-01-01T00:00:00Z,Biob"
  with_tool(() => {
    write_file("latin1", concat([rows, [u8(0xed)], "o,1\n"]))
    expect run_command("latin1 {layer}") == refusal(1, "line 3: the text isn't UTF-8")
  })
}

const bad_time =
  "the time has to exist, and have seconds and a zone, as in 2011-02-22T12:51:42+13:00"

test "a date that doesn't exist isn't blamed only on its seconds and zone" with scenarios {
  with_tool(() => {
    expect run_command(layer, input: "time,region,loss\n2021-02-29T00:00:00Z,A,1\n")
      == refusal(1, "line 2: {bad_time}")
  })
}

test "a time outside the years 0 to 9999 is told so" with scenarios {
  with_tool(() => {
    expect run_command(small_layer, input: "time,region,loss\n9999-12-31T23:00:00-13:00,A,60\n")
      == refusal(1, "line 2: the time is outside the years 0 to 9999 in UTC")
  })
}

test "a wrong option or a missing file exits with 2" with scenarios {
  with_tool(() => {
    expect run_command("x {layer}") == refusal(2, "\"x\": no such file or folder")
    expect run_command("in --hours 72 --deductible 1")
      == refusal(2, "--ceiling is needed (see --help)")
    expect run_command("in --hours 0 --deductible 1 --ceiling 1")
      == refusal(2, "--hours must be 1 to 87658200 (see --help)")
    expect run_command("in --hours 72 --deductible -1 --ceiling 1")
      == refusal(2, "--deductible: can't be negative (see --help)")
    expect run_command("in --hours 72 --deductible 1 --ceiling 0.001")
      == refusal(2, "--ceiling has to be a number with at most 2 decimal places (see --help)")
  })
}

test "a reader that goes away ends the tool with 141" with scenarios {
  with_tool(() => {
    process = start_command("in {layer}")
    process.close_output()
    expect process.wait_for_exit(1m) == 141
  })
}

test "a window is 72 real hours long when the clocks go forward" with scenarios {
  input = """
    time,region,loss
    2026-09-25T12:00:00+12:00,A,2e7
    2026-09-28T12:59:59.9999999+13:00,A,1
    2026-09-28T13:00:00+13:00,A,2
    """
  with_tool(() => {
    [region] = read_back.from_text(run_command(layer, input: input).stdout).regions
      else panic("there is one region")
    expect region.left_outside.map(shock => shock.line) == [4]
  })
}

test "a row with no loss still sets the order and the spelling of the regions" with scenarios {
  input = """
    time,region,loss
    2026-03-01T00:00:00Z,WEST,0
    2026-03-01T00:00:00Z,East,60
    2026-03-01T00:00:00Z,West,60
    """
  with_tool(() => {
    report = read_back.from_text(run_command(small_layer, input: input).stdout)
    expect report.regions.map(region => region.name) == ["WEST", "East"]
  })
}

// Returns a row with each kind of mistake, and what the user should be told if it's on this line.
fn bad_rows(line: Int) -> List<(List<u8>, Text)> {
  start = "2020-01-01T00:00:00Z"
  too_late = "a window that opened at this time would close after the year 9999"
  [
    (concat([[u8(0xff)], "{start},A,1"]), "line {line}: the text isn't UTF-8"),
    (concat(["{start},Ōtaki", [u8(0xed)], ",1"]), "line {line}: the text isn't UTF-8"),
    (concat(["{start},A,1", [u8(0xc5)]]), "line {line}: the text isn't UTF-8"),
    (concat(["2020-01-01T00:00:00,A,1"]), "line {line}: {bad_time}"),
    (concat(["2020-31-01T00:00:00Z,A,1"]), "line {line}: {bad_time}"),
    (concat(["2020-01-01T24:00:00Z,A,1"]), "line {line}: {bad_time}"),
    (concat(["9999-12-31T23:00:00Z,A,1"]), "line {line}: {too_late}"),
    (concat(["{start},,1"]), "line {line}: the region is blank"),
    (concat(["{start},A,-1"]), "line {line}: {bad_loss}"),
    (concat(["{start},A,0.001"]), "line {line}: {bad_loss}"),
    (concat(["{start},A,1e99"]), "line {line}: the loss is {too_large}"),
    (
      concat(["{start},A,1,000"]),
      "a row has a different number of cells than the header, on line {line}",
    ),
  ]
}

test "any bad row among good ones is refused, with its line and its mistake" (
  drawn: Case,
  position: Size,
  has_crlf: Bool,
) with scenarios {
  lines = drawn.lines()
  ending = if has_crlf { "\r\n" } else { "\n" }
  above = 1 + position % lines.size
  before = lines[..above].map(line => line + ending).join("")
  after = lines[above..].map(line => ending + line).join("")
  with_tool(() => {
    for (row, message) in bad_rows(above + 1) {
      write_file("damaged", concat([before, row, after]))
      expect run_command("damaged --hours 1 --deductible 0 --ceiling 1") == refusal(1, message)
    }
  })
}
