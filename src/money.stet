// Amounts as people write them. The rest of the program counts in whole cents.
import ./contract { Cents }

pub type Money = Decimal(2)

// Returns none for a negative amount, a fraction of a cent, or an amount that doesn't fit.
pub fn parse(text: Str) -> Cents? { Cents.of((try Money.read(text)).units) }

pub fn format(cents: Cents) -> Text { Money.units(cents).text().with_commas() }

expect parse("1250.5") == 125_050 and parse("2.5e6") == 250_000_000 and parse("0") == 0
expect parse(each("", "-0.01", "0.001", "1,000", "$5", "NaN", "92233720368547758.08")) is none
expect format(123_456_789) == "1,234,567.89" and format(5) == "0.05"
