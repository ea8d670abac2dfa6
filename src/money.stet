// Ten trillion. All of a file's gifts and refunds together have to be within it, which leaves room
// to add up thousands of totals in a vector with no test for overflow.
pub const max_cents = 1_000_000_000_000_000

// An amount of money in hundredths, which is negative if more was refunded than given.
pub type Cents = Int where -max_cents <= it <= max_cents

// Reads an amount such as 25, 25.5 or -25.50. Anything else could be misread: 1,000 and 1.000 each
// mean a thousand in some countries and one in others.
pub fn parse_cents(text: [u8]) -> Cents? {
  is_negative = text.starts_with("-")
  (whole, fraction) = text[Int(is_negative)..].cut('.')
  units = try whole.parse_digits(10)
  hundredths = match fraction {
    none => 0
    some(digits) if digits.size == 1 => 10 * try digits.parse_digits(10)
    some(digits) if digits.size == 2 => try digits.parse_digits(10)
    else => return none
  }

  if units > max_cents / 100 { return none }
  cents = units * 100 + hundredths
  Cents.of(if is_negative { -cents } else { cents })
}

test "amounts are read exactly" {
  expect parse_cents("25") == 2500 and parse_cents("25.5") == 2550 and parse_cents("0.29") == 29
  expect parse_cents("-0.05") == -5 and parse_cents("10000000000000.00") == max_cents
}

test "an amount that's unclear or too large is refused" {
  text = each("", "-", ".", "1.", ".5", "1,000", "1.000", "1e3", "$5", "--5", "1.-5", "1.2.", "1 0")
  expect parse_cents(text) is none
  expect parse_cents(each("10000000000000.01", "99999999999999999999")) is none
}

type Hundredths = Decimal(2)

test "every amount reads back" (cents: Cents) {
  expect parse_cents(Hundredths.units(cents).text()) == cents
}
