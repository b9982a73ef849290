// A mistake in a row refuses the whole input, with the row's line and the reason.
import server/scenarios { run_command, write_file }
import ../main { layer, refusal, small_layer, with_tool }
import ./amounts { bad_loss, too_large }
import ./cases { Case }

const bad_time =
  "the time has to exist, and have seconds and a zone, as in 2011-02-22T12:51:42+13:00"

const too_late = "a window that opened at this time would close after the year 9999"

test "a mistake in the input exits with 1, and prints no report" with scenarios {
  with_tool(() => {
    expect run_command(layer, input: "time,region,loss\n2020-01-01T00:00:00Z,,1\n")
      == refusal(1, "line 2: the region is blank")
    expect run_command(layer, input: "time,region,loss\na,b\n")
      == refusal(1, "a row has a different number of cells than the header, on line 2")

    write_file("binary", [u8(0xff)])
    expect run_command("binary {layer}") == refusal(1, "line 1: the text isn't UTF-8")
  })
}

test "a row that isn't UTF-8 is refused with its line" with scenarios {
  rows = "time,region,loss\n2020-01-01T00:00:00Z,Maule,1\n2020-01-01T00:00:00Z,Biob"
  with_tool(() => {
    write_file("latin1", concat([rows, [u8(0xed)], "o,1\n"]))
    expect run_command("latin1 {layer}") == refusal(1, "line 3: the text isn't UTF-8")
  })
}

test "a date that doesn't exist isn't blamed only on its seconds and zone" with scenarios {
  with_tool(() => {
    expect run_command(layer, input: "time,region,loss\n2021-02-29T00:00:00Z,A,1\n")
      == refusal(1, "line 2: {bad_time}")
  })
}

test "a time outside the years 0 to 9999 is told so" with scenarios {
  with_tool(() => {
    expect run_command(small_layer, input: "time,region,loss\n9999-12-31T23:00:00-13:00,A,60\n")
      == refusal(1, "line 2: the time is outside the years 0 to 9999 in UTC")
  })
}

test "a window has to be able to close by the year 9999, even for a row with no loss"
    with scenarios {
  input = """
    time,region,loss
    9999-12-28T23:59:59Z,A,60.00
    9999-12-29T00:00:00Z,A,0.00
    """
  with_tool(() => {
    expect run_command(small_layer, input: input) == refusal(1, "line 3: {too_late}")
  })
}

// Returns a row with each kind of mistake, and what the user should be told if it's on this line.
fn bad_rows(line: Int) -> List<(List<u8>, Text)> {
  start = "2020-01-01T00:00:00Z"
  [
    (concat([[u8(0xff)], "{start},A,1"]), "line {line}: the text isn't UTF-8"),
    (concat(["{start},Ōtaki", [u8(0xed)], ",1"]), "line {line}: the text isn't UTF-8"),
    (concat(["{start},A,1", [u8(0xc5)]]), "line {line}: the text isn't UTF-8"),
    (concat(["2020-01-01T00:00:00,A,1"]), "line {line}: {bad_time}"),
    (concat(["2020-31-01T00:00:00Z,A,1"]), "line {line}: {bad_time}"),
    (concat(["2020-01-01T24:00:00Z,A,1"]), "line {line}: {bad_time}"),
    (concat(["9999-12-31T23:00:00Z,A,1"]), "line {line}: {too_late}"),
    (concat(["{start},,1"]), "line {line}: the region is blank"),
    (concat(["{start},A,-1"]), "line {line}: {bad_loss}"),
    (concat(["{start},A,0.001"]), "line {line}: {bad_loss}"),
    (concat(["{start},A,1e99"]), "line {line}: the loss is {too_large}"),
    (
      concat(["{start},A,1,000"]),
      "a row has a different number of cells than the header, on line {line}",
    ),
  ]
}

test "any bad row among good ones is refused, with its line and its mistake" (
  drawn: Case,
  position: Size,
  has_crlf: Bool,
) with scenarios {
  lines = drawn.lines()
  ending = if has_crlf { "\r\n" } else { "\n" }
  above = 1 + position % lines.size
  before = lines[..above].map(line => line + ending).join("")
  after = lines[above..].map(line => ending + line).join("")
  with_tool(() => {
    for (row, message) in bad_rows(above + 1) {
      write_file("damaged", concat([before, row, after]))
      expect run_command("damaged --hours 1 --deductible 0 --ceiling 1") == refusal(1, message)
    }
  })
}
