// Amounts as people write them. The rest of the program counts in whole cents.
import ./contract { Cents }

pub type Money = Decimal(2)

// Returns none for a negative amount, a fraction of a cent, or an amount that doesn't fit.
pub fn parse(text: Str) -> Cents? { Cents.of((try Money.read(text)).units) }

// Says whether the text is a number in whole cents, and more of them than fit. `Money.read` gives
// none for that, just as it does for text that's malformed.
pub fn is_too_large(text: Str) -> Bool {
  lowered = text.trim_prefix("+").lower_ascii()
  (mantissa, after_e) = lowered.cut('e')
  (whole, fraction) = mantissa.cut('.')
  digits = "{whole}{fraction else ""}"
  significant = digits.trim_chars("0")
  if significant.is_empty() or not digits.bytes.all(byte => byte.is_digit()) { return false }

  power = after_e else "0"
  exponent = power.parse_int() catch e { return e is :too_large and not power.starts_with("-") }

  // In cents, the amount is the significant digits and then this many zeros. No Int has 19 zeros.
  zeros = i128(exponent) + Money.places + whole.size - digits.trim_end_chars("0").size
  zeros >= 19 or (zeros >= 0 and (significant + "0".repeat(Int(zeros))).to_int() is none)
}

pub fn format(cents: Cents) -> Text { Money.units(cents).text().with_commas() }

expect parse("1250.5") == 125_050 and parse("2.5e6") == 250_000_000 and parse("0") == 0
expect parse(each("", "-0.01", "0.001", "1,000", "$5", "NaN", "92233720368547758.08")) is none
expect format(123_456_789) == "1,234,567.89" and format(5) == "0.05"
