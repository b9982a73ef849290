// How an amount is read or refused, as an option or as a loss.
import big
import server/scenarios { run_command }
import ../main { refusal, small_layer, with_tool }
import ../samples { amount }
import ./read_back

pub const too_large = "too large, as the limit is 92,233,720,368,547,758.07"
pub const bad_loss = "the loss has to be 0 or more in whole cents, with no commas, as in 1250.50"

test "an option over the limit is called too large" with scenarios {
  with_tool(() => {
    expect run_command("--hours 72 --deductible 10 --ceiling 1e17", input: "time,region,loss\n")
      == refusal(2, "--ceiling: {too_large} (see --help)")
  })
}

test "a huge negative option is told that it can't be negative" with scenarios {
  with_tool(() => {
    expect run_command("--hours 72 --deductible 10 --ceiling -1e17", input: "time,region,loss\n")
      == refusal(2, "--ceiling: can't be negative (see --help)")
  })
}

test "a loss over the limit is called too large" with scenarios {
  input = "time,region,loss\n2026-03-01T00:00:00Z,A,92233720368547758.08\n"
  with_tool(() => {
    expect run_command("--hours 72 --deductible 10 --ceiling 50", input: input)
      == refusal(1, "line 2: the loss is {too_large}")
  })
}

// What's true of an amount, and so what the user should be told.
type Verdict = accepted(Int) | too_large | negative | malformed

// Gives the amount as the deductible, as the ceiling, as the premium and as a loss.
fn expect_verdict(text: Str, verdict: Verdict) {
  header = "time,region,loss\n"
  as_deductible = run_command("--json --hours 1 --ceiling 1 --deductible={text}", input: header)
  as_ceiling = run_command("--json --hours 1 --deductible 1 --ceiling={text}", input: header)
  most = "--ceiling {amount(Int.max_value())} --reinstatements 1"
  as_premium = run_command("--json --hours 1 --deductible 1 {most} --premium={text}", input: header)
  as_loss = run_command("--json {small_layer}", input: "{header}2020-01-01T00:00:00Z,A,\"{text}\"")
  (of_option, of_loss) = match verdict {
    :accepted(cents) => {
      expect read_back.from_json(as_deductible.stdout).1.deductible == cents
      expect read_back.from_json(as_ceiling.stdout).1.ceiling == cents
      expect read_back.from_json(as_premium.stdout).1.premium == cents
      expect read_back.from_json(as_loss.stdout).0.totals.amounts.loss == cents
      return
    }
    :too_large => (": {too_large}", "the loss is {too_large}")
    :negative => (": can't be negative", bad_loss)
    :malformed => (" has to be a number with at most 2 decimal places", bad_loss)
  }

  expect as_deductible == refusal(2, "--deductible{of_option} (see --help)")
  expect as_ceiling == refusal(2, "--ceiling{of_option} (see --help)")
  expect as_premium == refusal(2, "--premium{of_option} (see --help)")
  expect as_loss == refusal(1, "line 2: {of_loss}")
}

test "only a well-formed amount is called too large or negative, whatever its exponent"
    with scenarios {
  over = [
    "1e99", "1E+99", "1.e17", ".1e18", "1e9999", "1e99999999999999999999", "1e9223372036854775807",
  ]
  negative = ["-1e9999", "-1E+99", "-.001", "-1e99999999999999999999", "-1e-99999999999999999999"]
  malformed = [
    "-", "-.", "--1e99", "-+1e99", "-1e", "-1e99x", "-1,000", "-inf", "-0e9999",
    "1e99x", "1e99e1", "1e99.0", "1e+-99", "++1e99", "+-1e99", "1.0.0e99", "e99", ".e99", "inf",
    "100,000,000,000,000,000", "100000000000000000e", "100000000000000000.001",
    "0e99999999999999999999", "1e-99999999999999999999", "1e-9223372036854775808", "1e0001",
  ]
  with_tool(() => {
    for text in over { expect_verdict(text, :too_large) }
    for text in negative { expect_verdict(text, :negative) }
    for text in malformed { expect_verdict(text, :malformed) }
  })
}

// The rest is a model of how amounts are spelled, which shares no code with what reads them.
type Sign = unsigned | plus | minus
type Exponent = Int where -400 <= it <= 400
type Padding = Int where 0 <= it <= 25
type Power = Int where -3 <= it <= 22

data Spelling { sign: Sign, exponent: Exponent?, leading_zeros: Padding, trailing_zeros: Padding }

// Writes the amount that's `digits` times 10 to the `power` cents.
fn Spelling.write(self, digits: u64, power: Int) -> Text {
  places = 2 - power + (@exponent else 0)
  padded = "{digits}".pad_start(max(places, 0), '0') + "0".repeat(max(-places, 0))
  point = padded.size - max(places, 0)
  var text: Text = match @sign {
    :unsigned => ""
    :plus => "+"
    :minus => "-"
  }

  text.add("0".repeat(@leading_zeros) + padded[..point])
  fraction = padded[point..] + "0".repeat(@trailing_zeros)
  if not fraction.is_empty() { text.add(".{fraction}") }
  if @exponent is some(exponent) { text.add("e{exponent}") }
  text
}

// Judges the same amount by exact arithmetic, without reading any text.
fn verdict_on(sign: Sign, digits: u64, power: Int) -> Verdict {
  if sign == :minus and digits > 0 { return :negative }

  ten = big.Nat.from_u64(10)
  division = big.Nat.from_u64(digits).mul(ten.pow(max(power, 0))).div_rem(ten.pow(max(-power, 0)))
    else panic("no power of ten is 0")
  if not division.remainder.is_zero() { return :malformed }

  cents =
    big.Integer.from_sign_and_magnitude(false, division.quotient).to_int() else return :too_large
  :accepted(cents)
}

test "an amount is read or refused by its value, however it's written" (
  spelling: Spelling,
  drawn_digits: u64,
  drawn_power: Power,
) with scenarios {
  limit = u64(Int.max_value())
  amounts: List<(u64, Int)> = [
    (drawn_digits, drawn_power),
    (limit, 0),
    (limit + 1, 0),
    (limit + 1, -1),
    (0, 99),
    (1, 18),
    (1, 19),
    (1, 999),
  ]
  with_tool(() => {
    for (digits, power) in amounts {
      expect_verdict(spelling.write(digits, power), verdict_on(spelling.sign, digits, power))
    }
  })
}
