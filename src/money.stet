// Amounts and shares as people write them. The rest of the program counts in whole cents, and in
// basis points.
import ./contract { BasisPoints, Cents }

type Money = Decimal(2)

// The most that fits in Cents, as a message gives it.
pub const largest = format(Int.max_value())

// What a text comes to as an amount. It's `negative` at any size, even a fraction of a cent. Any
// other fraction of a cent is `malformed`, as is text that isn't a number.
pub type Reading = cents(Cents) | too_large | negative | malformed

pub fn read(text: Str) -> Reading {
  if Money.read(text) is some(money) and Cents.of(money.units) is some(cents) {
    return :cents(cents)
  }

  if is_negative(text) { :negative } else if is_too_large(text) { :too_large } else { :malformed }
}

// A number's size in cents is these digits and then this many zeros, which is below 0 for a
// fraction of a cent.
data Magnitude { digits: Text, zeros: i128 }

// Reads a number above 0 that has no sign, at any size. `Money.read` gives none for one that
// doesn't fit, just as it does for text that's malformed.
fn read_magnitude(text: Str) -> Magnitude? {
  lowered = text.lower_ascii()
  (mantissa, after_e) = lowered.cut('e')
  (whole, fraction) = mantissa.cut('.')
  digits = "{whole}{fraction else ""}"
  significant = digits.trim_chars("0")
  if significant.is_empty() or not digits.bytes.all(byte => byte.is_digit()) { return none }

  power = after_e else "0"
  exponent = power.parse_int() catch e {
    if e is not :too_large { return none }

    // No text has enough digits to make up for either of these.
    if power.starts_with("-") { Int.min_value() } else { Int.max_value() }
  }

  zeros = i128(exponent) + Money.places + whole.size - digits.trim_end_chars("0").size
  Magnitude { digits: significant, zeros }
}

// Says whether the text is a number in whole cents, and more of them than fit.
fn is_too_large(text: Str) -> Bool {
  Magnitude { digits, zeros } = read_magnitude(text.trim_prefix("+")) else return false

  // No Int has 19 zeros.
  zeros >= 19 or (zeros >= 0 and (digits + "0".repeat(Int(zeros))).to_int() is none)
}

// Says whether the text is a number below 0, however large or small.
fn is_negative(text: Str) -> Bool {
  text.strip_prefix("-") is some(unsigned) and read_magnitude(unsigned) is not none
}

pub fn format(cents: Cents) -> Text { Money.units(cents).text().with_commas() }

// A percent has as many basis points as the same amount has cents, so it's read and printed as one.
pub fn read_percent(text: Str) -> BasisPoints? {
  :cents(hundredths) = read(text) else return none
  BasisPoints.of(hundredths)
}

pub fn format_percent(share: BasisPoints) -> Text { format(share) }

expect ["1250.5", "2.5e6", "0"].map(read) == [:cents(125_050), :cents(250_000_000), :cents(0)]
expect read(each("", "0.001", "1,000", "$5", "NaN")) == :malformed
expect read("-0.01") == :negative and read("92233720368547758.08") == :too_large
expect format(123_456_789) == "1,234,567.89" and format(5) == "0.05"
