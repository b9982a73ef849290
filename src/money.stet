// Amounts as people write them. The rest of the program counts in whole cents.
import ./contract { Cents }

type Money = Decimal(2)

// Returns none for a negative amount, a fraction of a cent, or an amount that doesn't fit.
pub fn parse(text: Str) -> Cents? { Cents.of((try Money.read(text)).units) }

// A number's size in cents is these digits and then this many zeros, which is below 0 for a
// fraction of a cent.
data Magnitude { digits: Text, zeros: i128 }

// Reads a number above 0 that has no sign, at any size. `Money.read` gives none for one that
// doesn't fit, just as it does for text that's malformed.
fn read_magnitude(text: Str) -> Magnitude? {
  lowered = text.lower_ascii()
  (mantissa, after_e) = lowered.cut('e')
  (whole, fraction) = mantissa.cut('.')
  digits = "{whole}{fraction else ""}"
  significant = digits.trim_chars("0")
  if significant.is_empty() or not digits.bytes.all(byte => byte.is_digit()) { return none }

  power = after_e else "0"
  exponent = power.parse_int() catch e {
    if e is not :too_large { return none }

    // No text has enough digits to make up for either of these.
    if power.starts_with("-") { Int.min_value() } else { Int.max_value() }
  }

  zeros = i128(exponent) + Money.places + whole.size - digits.trim_end_chars("0").size
  Magnitude { digits: significant, zeros }
}

// Says whether the text is a number in whole cents, and more of them than fit.
pub fn is_too_large(text: Str) -> Bool {
  Magnitude { digits, zeros } = read_magnitude(text.trim_prefix("+")) else return false

  // No Int has 19 zeros.
  zeros >= 19 or (zeros >= 0 and (digits + "0".repeat(Int(zeros))).to_int() is none)
}

// Says whether the text is a number below 0, however large or small.
pub fn is_negative(text: Str) -> Bool {
  text.strip_prefix("-") is some(unsigned) and read_magnitude(unsigned) is not none
}

pub fn format(cents: Cents) -> Text { Money.units(cents).text().with_commas() }

expect parse("1250.5") == 125_050 and parse("2.5e6") == 250_000_000 and parse("0") == 0
expect parse(each("", "-0.01", "0.001", "1,000", "$5", "NaN", "92233720368547758.08")) is none
expect format(123_456_789) == "1,234,567.89" and format(5) == "0.05"
