// These tests run the real main on a simulated machine.
import server/scenarios { CommandResult, run_command, start_command, write_file }
import ./end_to_end/amounts { bad_loss, too_large }
import ./end_to_end/cases { Case }

const sequence: [u8] = embed "../examples/sequence.csv"
const sequence_report: [u8] = embed "../examples/sequence.txt"

pub const layer = "--hours 72 --deductible 10000000 --ceiling 50000000"
pub const small_layer = "--hours 72 --deductible 10.00 --ceiling 50.00"

fn text_of(bytes: [u8]) -> Str { bytes.utf8() else panic("the examples are text") }

// Runs the scene on a machine that has the tool, and the example's shocks in the file "in".
pub fn with_tool(scene: fn()) {
  scenarios.run(main, autostart: false, files: [("in", text_of(sequence))], scene)
}

pub fn refusal(exit_code: u8, message: Str) -> CommandResult {
  CommandResult { exit_code, stderr: "quakes: {message}\n" }
}

test "the example's report, from a file or from standard input" with scenarios {
  expected = CommandResult { stdout: text_of(sequence_report) }
  with_tool(() => {
    expect run_command("in {layer}") == expected
    expect run_command(layer, input: text_of(sequence)) == expected
    expect run_command("- {layer}", input: text_of(sequence)) == expected
  })
}

test "a region's name can't control the terminal" with scenarios {
  input = "time,region,loss\n2020-01-01T00:00:00Z,\"A\u{1b}[2J\nB\",1\n"
  with_tool(() => {
    expect run_command(layer, input: input).stdout.contains("\nRegion: A\u{fffd}[2J\u{fffd}B\n")
  })
}

test "a mistake in the input exits with 1, and prints no report" with scenarios {
  with_tool(() => {
    expect run_command(layer, input: "time,region,loss\n2020-01-01T00:00:00Z,,1\n")
      == refusal(1, "line 2: the region is blank")
    expect run_command(layer, input: "time,region,loss\na,b\n")
      == refusal(1, "a row has a different number of cells than the header, on line 2")

    write_file("binary", [u8(0xff)])
    expect run_command("binary {layer}") == refusal(1, "line 1: the text isn't UTF-8")
  })
}

// Runs the tool on two losses of 60, an hour apart, under these names.
fn run_on_names(first: Str, second: Str) -> CommandResult {
  rows = "2026-03-01T00:00:00Z,{first},60\n2026-03-01T01:00:00Z,{second},60\n"
  run_command(small_layer, input: "time,region,loss\n{rows}")
}

const lookalike =
  "line 3: the region differs from an earlier one only in spacing or invisible characters"

test "a missing or added space doesn't make a second region" with scenarios {
  with_tool(() => {
    expect run_on_names("North Coast", "NorthCoast") == refusal(1, lookalike)
    expect run_on_names("Emilia-Romagna", "Emilia - Romagna") == refusal(1, lookalike)
    expect run_on_names("West Port", "Westport") == refusal(1, lookalike)
  })
}

test "a control character, or an invisible one before an accent, doesn't make a second region"
    with scenarios {
  with_tool(() => {
    expect run_on_names("North Coast", "North Coast\u{7f}") == refusal(1, lookalike)
    expect run_on_names("Zu\u{308}rich", "Zu\u{34f}\u{308}rich") == refusal(1, lookalike)
    expect run_on_names("Zu\u{308}rich", "Zu\u{200b}\u{308}rich") == refusal(1, lookalike)
    expect run_on_names("A", "\u{1} \u{2800}") == refusal(1, "line 3: the region is blank")
  })
}

test "a Turkish capital with an accent is the same region" with scenarios {
  report = """
    Terms: windows of 72 hours, deductible 10.00, ceiling 50.00

    Region: Hani\u{302}
    Event    Opens                 Closes                Shocks    Loss  Recovered  Retained
    1        2026-03-01T00:00:00Z  2026-03-04T00:00:00Z       2  120.00      50.00     70.00
    Outside                                                   0    0.00       0.00      0.00
    Total                                                     2  120.00      50.00     70.00

    Total loss                                120.00
    Recovered                                  50.00
    Retained                                   70.00
    Recovered by starting at the first shock   50.00
    Gained by placing the windows               0.00

    """
  with_tool(() => {
    expect run_on_names("Hani\u{302}", "HANİ\u{302}") == CommandResult { stdout: report }
  })
}

const stray_quote =
  "a quote may be stray, as a cell runs over several lines and begins with a comma or a line break"

test "ditto marks are refused, and don't swallow a row" with scenarios {
  as_notes = """
    time,region,loss,note
    2026-03-01T00:00:00Z,A,60,surveyed
    2026-04-01T00:00:00Z,A,60,"
    2026-05-01T00:00:00Z,A,60,"

    """
  as_regions = """
    time,region,loss
    2026-03-01T00:00:00Z,A,60
    2026-04-01T00:00:00Z,",60
    2026-05-01T00:00:00Z,",60

    """
  with_tool(() => {
    expect run_command(small_layer, input: as_notes) == refusal(1, "line 3: {stray_quote}")
    expect run_command(small_layer, input: as_regions) == refusal(1, "line 3: {stray_quote}")
  })
}

test "other quoted cells are read, even over several lines" with scenarios {
  rows: List<Text> = [
    "time,region,loss,note",
    `2026-03-01T00:00:00Z,North Coast,60,", and so on"`,
    `2026-03-01T01:00:00Z,North-Coast,60,""""`,
    "2026-03-01T02:00:00Z, NORTH COAST\t,5,\"surveyed,\nand agreed\"",
  ]
  report = """
    Terms: windows of 72 hours, deductible 10.00, ceiling 50.00

    Region: North Coast
    Event    Opens                 Closes                Shocks   Loss  Recovered  Retained
    1        2026-03-01T00:00:00Z  2026-03-04T00:00:00Z       2  65.00      50.00     15.00
    Outside                                                   0   0.00       0.00      0.00
    Total                                                     2  65.00      50.00     15.00

    Region: North-Coast
    Event    Opens                 Closes                Shocks   Loss  Recovered  Retained
    1        2026-03-01T01:00:00Z  2026-03-04T01:00:00Z       1  60.00      50.00     10.00
    Outside                                                   0   0.00       0.00      0.00
    Total                                                     1  60.00      50.00     10.00

    Total loss                                125.00
    Recovered                                 100.00
    Retained                                   25.00
    Recovered by starting at the first shock  100.00
    Gained by placing the windows               0.00

    """
  with_tool(() => {
    expect run_command(small_layer, input: rows.join("\n") + "\n")
      == CommandResult { stdout: report }
  })
}

test "a row that isn't UTF-8 is refused with its line" with scenarios {
  rows = "time,region,loss\n2020-01-01T00:00:00Z,Maule,1\n2020-01-01T00:00:00Z,Biob"
  with_tool(() => {
    write_file("latin1", concat([rows, [u8(0xed)], "o,1\n"]))
    expect run_command("latin1 {layer}") == refusal(1, "line 3: the text isn't UTF-8")
  })
}

const bad_time =
  "the time has to exist, and have seconds and a zone, as in 2011-02-22T12:51:42+13:00"

test "a date that doesn't exist isn't blamed only on its seconds and zone" with scenarios {
  with_tool(() => {
    expect run_command(layer, input: "time,region,loss\n2021-02-29T00:00:00Z,A,1\n")
      == refusal(1, "line 2: {bad_time}")
  })
}

test "a time outside the years 0 to 9999 is told so" with scenarios {
  with_tool(() => {
    expect run_command(small_layer, input: "time,region,loss\n9999-12-31T23:00:00-13:00,A,60\n")
      == refusal(1, "line 2: the time is outside the years 0 to 9999 in UTC")
  })
}

test "a wrong option or a missing file exits with 2" with scenarios {
  with_tool(() => {
    expect run_command("x {layer}") == refusal(2, "\"x\": no such file or folder")
    expect run_command("in --hours 72 --deductible 1")
      == refusal(2, "--ceiling is needed (see --help)")
    expect run_command("in --hours 0 --deductible 1 --ceiling 1")
      == refusal(2, "--hours must be 1 to 87658200 (see --help)")
    expect run_command("in --hours 72 --deductible -1 --ceiling 1")
      == refusal(2, "--deductible: can't be negative (see --help)")
    expect run_command("in --hours 72 --deductible 1 --ceiling 0.001")
      == refusal(2, "--ceiling has to be a number with at most 2 decimal places (see --help)")
  })
}

test "a reader that goes away ends the tool with 141" with scenarios {
  with_tool(() => {
    process = start_command("in {layer}")
    process.close_output()
    expect process.wait_for_exit(1m) == 141
  })
}

// Returns a row with each kind of mistake, and what the user should be told if it's on this line.
fn bad_rows(line: Int) -> List<(List<u8>, Text)> {
  start = "2020-01-01T00:00:00Z"
  too_late = "a window that opened at this time would close after the year 9999"
  [
    (concat([[u8(0xff)], "{start},A,1"]), "line {line}: the text isn't UTF-8"),
    (concat(["{start},Ōtaki", [u8(0xed)], ",1"]), "line {line}: the text isn't UTF-8"),
    (concat(["{start},A,1", [u8(0xc5)]]), "line {line}: the text isn't UTF-8"),
    (concat(["2020-01-01T00:00:00,A,1"]), "line {line}: {bad_time}"),
    (concat(["2020-31-01T00:00:00Z,A,1"]), "line {line}: {bad_time}"),
    (concat(["2020-01-01T24:00:00Z,A,1"]), "line {line}: {bad_time}"),
    (concat(["9999-12-31T23:00:00Z,A,1"]), "line {line}: {too_late}"),
    (concat(["{start},,1"]), "line {line}: the region is blank"),
    (concat(["{start},A,-1"]), "line {line}: {bad_loss}"),
    (concat(["{start},A,0.001"]), "line {line}: {bad_loss}"),
    (concat(["{start},A,1e99"]), "line {line}: the loss is {too_large}"),
    (
      concat(["{start},A,1,000"]),
      "a row has a different number of cells than the header, on line {line}",
    ),
  ]
}

test "any bad row among good ones is refused, with its line and its mistake" (
  drawn: Case,
  position: Size,
  has_crlf: Bool,
) with scenarios {
  lines = drawn.lines()
  ending = if has_crlf { "\r\n" } else { "\n" }
  above = 1 + position % lines.size
  before = lines[..above].map(line => line + ending).join("")
  after = lines[above..].map(line => ending + line).join("")
  with_tool(() => {
    for (row, message) in bad_rows(above + 1) {
      write_file("damaged", concat([before, row, after]))
      expect run_command("damaged --hours 1 --deductible 0 --ceiling 1") == refusal(1, message)
    }
  })
}
