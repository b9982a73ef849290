// Worked reports of one year, for the whole layer and with no annual limit.
import server/scenarios { CommandResult, run_command, write_file }
import ../main { layer, small_layer, with_tool }
import ./read_back

test "a file with no shocks has totals of zero" with scenarios {
  expected = """
    Terms: windows of 1 hour, deductible 0.00, ceiling 0.05

    Total loss                                0.00
    Recovered                                 0.00
    Retained                                  0.00
    Recovered by starting at the first shock  0.00
    Gained by placing the windows             0.00

    """
  with_tool(() => {
    expect run_command("--hours 1 --deductible 0 --ceiling 0.05", input: "time,region,loss\n")
      == CommandResult { stdout: expected }
  })
}

test "two large shocks an hour apart are two events only if windows may be short" with scenarios {
  input = "time,region,loss\n2020-01-01T00:00:00Z,A,6e7\n2020-01-01T01:00:00Z,A,6e7\n"
  with_tool(() => {
    full = run_command(layer, input: input).stdout
    expect full.contains("\nRecovered                                  50,000,000.00\n")

    short = run_command("{layer} --allow-short", input: input).stdout
    expect short.starts_with("Terms: windows of up to 72 hours,")
    expect short.contains("\nRecovered                                 100,000,000.00\n")
  })
}

test "the JSON report lists every shock, with amounts in cents" with scenarios {
  input = """
    time,region,loss
    2026-01-01T00:00:00Z,North,1
    2026-01-03T12:00:00Z,North,20
    2026-01-04T08:00:00.25Z,North,20.05
    2026-01-04T08:00:00Z,South,3
    """
  pieces = [
    `{"terms":{"hours":72,"deductible_cents":1000,"ceiling_cents":5000,"allow_short":false},`,
    `"loss_cents":4405,"recovered_cents":3005,"retained_cents":1400,"simple_recovery_cents":2105,`,
    `"regions":[{"name":"North",`,
    `"loss_cents":4105,"recovered_cents":3005,"retained_cents":1100,"simple_recovery_cents":2105,`,
    `"events":[{"opens":"2026-01-03T12:00:00.000Z","closes":"2026-01-06T12:00:00.000Z",`,
    `"loss_cents":4005,"recovered_cents":3005,"retained_cents":1000,`,
    `"shocks":[{"line":3,"time":"2026-01-03T12:00:00.000Z","loss_cents":2000},`,
    `{"line":4,"time":"2026-01-04T08:00:00.250Z","loss_cents":2005}]}],`,
    `"outside":[{"line":2,"time":"2026-01-01T00:00:00.000Z","loss_cents":100}]},`,
    `{"name":"South",`,
    `"loss_cents":300,"recovered_cents":0,"retained_cents":300,"simple_recovery_cents":0,`,
    `"events":[],"outside":[{"line":5,"time":"2026-01-04T08:00:00.000Z","loss_cents":300}]}]}`,
  ]
  with_tool(() => {
    expect run_command("--json --hours 72 --deductible 10 --ceiling 50", input: input)
      == CommandResult { stdout: pieces.join("") + "\n" }
  })
}

test "a window is 72 real hours long when the clocks go forward" with scenarios {
  input = """
    time,region,loss
    2026-09-25T12:00:00+12:00,A,2e7
    2026-09-28T12:59:59.9999999+13:00,A,1
    2026-09-28T13:00:00+13:00,A,2
    """
  with_tool(() => {
    [region] = read_back.from_text(run_command(layer, input: input).stdout).regions
      else panic("there is one region")
    expect region.left_outside.map(shock => shock.line) == [4]
  })
}

test "a spreadsheet's export is read, with its own columns, line ends and zones" with scenarios {
  rows: List<Text> = [
    "\u{feff}Loss,magnitude, REGION ,Time",
    `1,4.9,"Bay, North",2026-03-01T13:00:00+13:00`,
    `2e1,6.3,"BAY, NORTH",2026-03-03T04:00:00-08:00`,
    ` 25.00 ,6.1,"bay, north",2026-03-04T13:30:00+05:30`,
  ]
  expected = """
    Terms: windows of 72 hours, deductible 10.00, ceiling 50.00

    Region: Bay, North
    Event    Opens                 Closes                Shocks   Loss  Recovered  Retained
    1        2026-03-03T12:00:00Z  2026-03-06T12:00:00Z       2  45.00      35.00     10.00
    Outside                                                   1   1.00       0.00      1.00
    Total                                                     3  46.00      35.00     11.00

    Left outside  Time                  Loss
    line 2        2026-03-01T00:00:00Z  1.00

    Total loss                                46.00
    Recovered                                 35.00
    Retained                                  11.00
    Recovered by starting at the first shock  26.00
    Gained by placing the windows              9.00

    """
  with_tool(() => {
    write_file("shocks.csv", rows.join("\r\n") + "\r\n")
    expect run_command("shocks.csv {small_layer}") == CommandResult { stdout: expected }
  })
}
