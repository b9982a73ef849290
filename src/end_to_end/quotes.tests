// Which quotes the tool refuses as stray, and which it reads as CSV does.
import server/scenarios { CommandResult, run_command }
import ../main { refusal, small_layer, with_tool }

const stray_quote =
  "a quote may be stray, as a cell runs over several lines and begins with a comma or a line break"

test "ditto marks are refused, and don't swallow a row" with scenarios {
  as_notes = """
    time,region,loss,note
    2026-03-01T00:00:00Z,A,60,surveyed
    2026-04-01T00:00:00Z,A,60,"
    2026-05-01T00:00:00Z,A,60,"

    """
  as_regions = """
    time,region,loss
    2026-03-01T00:00:00Z,A,60
    2026-04-01T00:00:00Z,",60
    2026-05-01T00:00:00Z,",60

    """
  with_tool(() => {
    expect run_command(small_layer, input: as_notes) == refusal(1, "line 3: {stray_quote}")
    expect run_command(small_layer, input: as_regions) == refusal(1, "line 3: {stray_quote}")
  })
}

test "other quoted cells are read, even over several lines" with scenarios {
  rows: List<Text> = [
    "time,region,loss,note",
    `2026-03-01T00:00:00Z,North Coast,60,", and so on"`,
    `2026-03-01T01:00:00Z,North-Coast,60,""""`,
    "2026-03-01T02:00:00Z, NORTH COAST\t,5,\"surveyed,\nand agreed\"",
  ]
  report = """
    Terms: windows of 72 hours, deductible 10.00, ceiling 50.00

    Region: North Coast
    Event    Opens                 Closes                Shocks   Loss  Recovered  Retained
    1        2026-03-01T00:00:00Z  2026-03-04T00:00:00Z       2  65.00      50.00     15.00
    Outside                                                   0   0.00       0.00      0.00
    Total                                                     2  65.00      50.00     15.00

    Region: North-Coast
    Event    Opens                 Closes                Shocks   Loss  Recovered  Retained
    1        2026-03-01T01:00:00Z  2026-03-04T01:00:00Z       1  60.00      50.00     10.00
    Outside                                                   0   0.00       0.00      0.00
    Total                                                     1  60.00      50.00     10.00

    Total loss                                125.00
    Recovered                                 100.00
    Retained                                   25.00
    Recovered by starting at the first shock  100.00
    Gained by placing the windows               0.00

    """
  with_tool(() => {
    expect run_command(small_layer, input: rows.join("\n") + "\n")
      == CommandResult { stdout: report }
  })
}

test "a ditto mark that's properly quoted is a name like any other" with scenarios {
  rows: List<Text> = [
    "time,region,loss",
    "2026-03-01T00:00:00Z,A,60.00",
    `2026-03-01T01:00:00Z,"""",60.00`,
  ]
  expected = """
    Terms: windows of 72 hours, deductible 10.00, ceiling 50.00

    Region: A
    Event    Opens                 Closes                Shocks   Loss  Recovered  Retained
    1        2026-03-01T00:00:00Z  2026-03-04T00:00:00Z       1  60.00      50.00     10.00
    Outside                                                   0   0.00       0.00      0.00
    Total                                                     1  60.00      50.00     10.00

    Region: "
    Event    Opens                 Closes                Shocks   Loss  Recovered  Retained
    1        2026-03-01T01:00:00Z  2026-03-04T01:00:00Z       1  60.00      50.00     10.00
    Outside                                                   0   0.00       0.00      0.00
    Total                                                     1  60.00      50.00     10.00

    Total loss                                120.00
    Recovered                                 100.00
    Retained                                   20.00
    Recovered by starting at the first shock  100.00
    Gained by placing the windows               0.00

    """
  with_tool(() => {
    expect run_command(small_layer, input: rows.join("\n") + "\n")
      == CommandResult { stdout: expected }
  })
}
