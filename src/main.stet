// quakes [FILE] --hours N --deductible AMOUNT --ceiling AMOUNT [--allow-short] [--json]
//   [--reinstatements R [--premium AMOUNT]] [--share PERCENT] [--years N]
//
// Reads shocks from the named file, or from standard input, and reports the contract events that
// recover the most.
must only panic explicitly

import cli
import io
import system
import ./annual
import ./catalog
import ./contract { BasisPoints, Cents, Hours, Reinstatements, Terms, Year }
import ./json_report
import ./money
import ./simulation
import ./text_report

// An option that's a number, though perhaps not one that will do as an amount. cli has only one
// message for text that it can't read, so the other two reasons are given by Amount.
data Number { written: Text, reading: money.Reading }

Number is Shown {
  fn text(self) -> Text { @written }
}

Number is FromText {
  misfit = "has to be a number with at most 2 decimal places"

  fn read(text: Str) -> Number? {
    reading = money.read(text)
    if reading is :malformed { none } else { Number { written: text, reading } }
  }
}

// A condition's message has to be written out, so this one can't use `money.largest`.
type Amount = Number
  where it.reading is not :too_large, "too large, as the limit is 92,233,720,368,547,758.07",
    it.reading is not :negative, "can't be negative"

fn cents(amount: Amount) -> Cents {
  :cents(value) = amount.reading else panic("every other reading was refused")
  value
}

data Percent { basis_points: BasisPoints }

Percent is Shown {
  fn text(self) -> Text { money.format_percent(@basis_points) }
}

Percent is FromText {
  misfit = "has to be a number from 0.01 to 100, with at most 2 decimal places and no percent sign"

  fn read(text: Str) -> Percent? { Percent { basis_points: try money.read_percent(text) } }
}

// Groups shocks into the contract events that recover the most. FILE, or else standard input, is
// CSV with the columns time, region and loss.
data Options {
  file: cli.FileOrDash?,
  hours: Hours,  // the length of a window
  deductible: Amount,  // the part of each event's loss that isn't recovered
  ceiling: Amount,  // the most that one event recovers, after the deductible
  allow_short: Bool,  // let a window close early, so that another can open
  reinstatements: Reinstatements?,  // limit a year's recovery to R + 1 times the ceiling
  premium: Amount?,  // the price of reinstating one whole ceiling, which is 0 by default
  share: Percent?,  // how much of the layer is placed, from 0.01 to 100
  years: Year?,  // how many years were simulated, each named in the column year
  json: Bool,  // print JSON, which also lists each event's shocks
}
  where premium is none or reinstatements is not none, "--premium needs --reinstatements",
    (premium.map(cents) else 0) <= cents(ceiling), "--premium can't exceed the ceiling"

Options is cli.Cli {
  file as "FILE"
  deductible as "--deductible AMOUNT"
  ceiling as "--ceiling AMOUNT"
  reinstatements as "--reinstatements R"
  premium as "--premium AMOUNT"
  share as "--share PERCENT"
}

fn Options.terms(self) -> Terms {
  Terms {
    hours: @hours,
    deductible: cents(@deductible),
    ceiling: cents(@ceiling),
    allows_short: @allow_short,
    reinstatements: @reinstatements,
    premium: @premium.map(cents) else 0,
    share: @share?.basis_points,
  }
}

// The ways that a run can fail. Each one holds the message for the user.
type Failure = bad_input(Text) | read_failed(Text) | write_failed(Text)

fn read_input(file: cli.FileOrDash?) -> List<u8> {
  io.reader_or_stdin(file?.path()).read_all() catch e { fail Failure.read_failed("{e}") }
}

fn run(options: Options) {
  terms = options.terms()
  input = read_input(options.file)
  shocks = catalog.read(input, terms, options.years) catch e { fail Failure.bad_input("{e}") }
  report = if options.years is some(year_count) {
    simulated = simulation.settle(shocks, terms, year_count)
    if options.json {
      json_report.render_years(simulated, terms)
    } else {
      text_report.render_years(simulated, terms)
    }
  } else {
    account = annual.settle(shocks, terms)
    if options.json {
      json_report.render(account, terms)
    } else {
      text_report.render(account, terms)
    }
  }

  io.with_stdout(printer => printer(report)) catch e {
    fail Failure.write_failed("the output is incomplete: {e.text()}")
  }
}

// Prints the message on standard error, with any control characters escaped, and returns the code.
fn report_error(exit_code: u8, message: Str) -> u8 {
  io.report(exit_code, "quakes: {system.unquoted_line(message)}")
}

fn main() -> u8 {
  options = cli.read<Options>("quakes") catch e { return cli.report(e) }
  run(options) catch failure {
    return match failure {
      :bad_input(message) => report_error(1, message)
      :read_failed(message) => report_error(2, message)
      :write_failed(message) => report_error(3, message)
    }
  }

  0
}
