// These tests run the real main on a simulated machine, for its inputs and its exit codes. Those in
// end_to_end/ run it in the same way, with the helpers here, and have a file for each subject.
import server/scenarios { CommandResult, run_command, start_command }

const sequence: [u8] = embed "../examples/sequence.csv"
const sequence_report: [u8] = embed "../examples/sequence.txt"

pub const layer = "--hours 72 --deductible 10000000 --ceiling 50000000"
pub const small_layer = "--hours 72 --deductible 10.00 --ceiling 50.00"

pub fn text_of(bytes: [u8]) -> Str { bytes.utf8() else panic("the examples are text") }

// Runs the scene on a machine that has the tool, and the example's shocks in the file "in".
pub fn with_tool(scene: fn()) {
  scenarios.run(main, autostart: false, files: [("in", text_of(sequence))], scene)
}

pub fn refusal(exit_code: u8, message: Str) -> CommandResult {
  CommandResult { exit_code, stderr: "quakes: {message}\n" }
}

test "the example's report, from a file or from standard input" with scenarios {
  expected = CommandResult { stdout: text_of(sequence_report) }
  with_tool(() => {
    expect run_command("in {layer}") == expected
    expect run_command(layer, input: text_of(sequence)) == expected
    expect run_command("- {layer}", input: text_of(sequence)) == expected
  })
}

test "an option that's given twice takes its last value" with scenarios {
  options = "- --hours 72 --hours 1 --deductible 10.00 --ceiling 50.00"
  expected = """
    Terms: windows of 1 hour, deductible 10.00, ceiling 50.00

    Total loss                                0.00
    Recovered                                 0.00
    Retained                                  0.00
    Recovered by starting at the first shock  0.00
    Gained by placing the windows             0.00

    """
  with_tool(() => {
    expect run_command(options, input: "time,region,loss\n") == CommandResult { stdout: expected }
  })
}

test "a wrong option or a missing file exits with 2" with scenarios {
  with_tool(() => {
    expect run_command("x {layer}") == refusal(2, "\"x\": no such file or folder")
    expect run_command("missing.csv {small_layer}")
      == refusal(2, "\"missing.csv\": no such file or folder")
    expect run_command("in --hours 72 --deductible 1")
      == refusal(2, "--ceiling is needed (see --help)")
    expect run_command("in --hours 0 --deductible 1 --ceiling 1")
      == refusal(2, "--hours must be 1 to 87658200 (see --help)")
    expect run_command("in --hours 72 --deductible -1 --ceiling 1")
      == refusal(2, "--deductible: can't be negative (see --help)")
    expect run_command("in --hours 72 --deductible 1 --ceiling 0.001")
      == refusal(2, "--ceiling has to be a number with at most 2 decimal places (see --help)")
  })
}

test "a reader that goes away ends the tool with 141" with scenarios {
  with_tool(() => {
    process = start_command("in {layer}")
    process.close_output()
    expect process.wait_for_exit(1m) == 141
  })
}
