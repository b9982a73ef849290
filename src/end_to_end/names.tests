// Which names the tool takes for one region, which it refuses, and how it shows them.
import server/scenarios { CommandResult, run_command }
import ../main { layer, refusal, small_layer, with_tool }

const lookalike = "the region differs from an earlier one only in spacing or invisible characters"

// Runs the tool on two losses of 60, an hour apart, under these names.
fn run_on_names(first: Str, second: Str) -> CommandResult {
  rows = "2026-03-01T00:00:00Z,{first},60\n2026-03-01T01:00:00Z,{second},60\n"
  run_command(small_layer, input: "time,region,loss\n{rows}")
}

test "a missing or added space doesn't make a second region" with scenarios {
  with_tool(() => {
    expect run_on_names("North Coast", "NorthCoast") == refusal(1, "line 3: {lookalike}")
    expect run_on_names("Emilia-Romagna", "Emilia - Romagna") == refusal(1, "line 3: {lookalike}")
    expect run_on_names("West Port", "Westport") == refusal(1, "line 3: {lookalike}")
  })
}

test "a control character, or an invisible one before an accent, doesn't make a second region"
    with scenarios {
  with_tool(() => {
    expect run_on_names("North Coast", "North Coast\u{7f}") == refusal(1, "line 3: {lookalike}")
    expect run_on_names("Zu\u{308}rich", "Zu\u{34f}\u{308}rich")
      == refusal(1, "line 3: {lookalike}")
    expect run_on_names("Zu\u{308}rich", "Zu\u{200b}\u{308}rich")
      == refusal(1, "line 3: {lookalike}")
    expect run_on_names("A", "\u{1} \u{2800}") == refusal(1, "line 3: the region is blank")
  })
}

test "tabs around a name don't matter, but a form feed counts as invisible" with scenarios {
  input = """
    time,region,loss
    2026-03-01T00:00:00Z,Bay,60.00
    2026-03-01T01:00:00Z,\tBay\t,60.00
    2026-03-01T02:00:00Z,Bay\u{c},60.00
    """
  with_tool(() => {
    expect run_command(small_layer, input: input) == refusal(1, "line 4: {lookalike}")
  })
}

test "a Turkish capital with an accent is the same region" with scenarios {
  report = """
    Terms: windows of 72 hours, deductible 10.00, ceiling 50.00

    Region: Hani\u{302}
    Event    Opens                 Closes                Shocks    Loss  Recovered  Retained
    1        2026-03-01T00:00:00Z  2026-03-04T00:00:00Z       2  120.00      50.00     70.00
    Outside                                                   0    0.00       0.00      0.00
    Total                                                     2  120.00      50.00     70.00

    Total loss                                120.00
    Recovered                                  50.00
    Retained                                   70.00
    Recovered by starting at the first shock   50.00
    Gained by placing the windows               0.00

    """
  with_tool(() => {
    expect run_on_names("Hani\u{302}", "HANİ\u{302}") == CommandResult { stdout: report }
  })
}

test "a region's name can't control the terminal" with scenarios {
  input = "time,region,loss\n2020-01-01T00:00:00Z,\"A\u{1b}[2J\nB\",1\n"
  with_tool(() => {
    expect run_command(layer, input: input).stdout.contains("\nRegion: A\u{fffd}[2J\u{fffd}B\n")
  })
}
