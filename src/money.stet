// Ten trillion. All of a file's gifts and refunds together have to be within it, which leaves room
// to add up thousands of totals in a vector with no test for overflow.
pub const max_cents = 1_000_000_000_000_000

// An amount of money in hundredths, which is negative if more was refunded than given.
pub type Cents = Int where -max_cents <= it <= max_cents

pub data TooMuchMoney {}

// Reads an amount such as 25, 25.5 or -25.50. Anything else could be misread: 1,000 and 1.000 each
// mean a thousand in some countries and one in others.
pub fn parse_cents(text: [u8]) -> Cents? {
  is_negative = text.starts_with("-")
  (whole, fraction) = text[Int(is_negative)..].cut('.')
  units = try whole.parse_digits(10)
  hundredths = match fraction {
    none => 0
    some(digits) if digits.size == 1 => 10 * try digits.parse_digits(10)
    some(digits) if digits.size == 2 => try digits.parse_digits(10)
    else => return none
  }

  if units > max_cents / 100 { return none }
  cents = units * 100 + hundredths
  Cents.of(if is_negative { -cents } else { cents })
}

type Hundredths = Decimal(2)

pub fn amount_text(cents: Int) -> Text { Hundredths.units(cents).text().with_commas() }

pub fn change_text(cents: Int) -> Text { "{plus_sign(cents)}{amount_text(cents)}" }

// Returns a change as a percentage of where it started, or none if that wasn't above zero.
pub fn percent_text(change: Int, earlier: Int) -> Text? {
  if earlier <= 0 { return none }
  tenths = change.abs().mul_div(1000, earlier, :half_up) else panic("max_cents leaves room for it")
  "{if change < 0 { "-" } else { plus_sign(change) }}{(tenths / 10).with_commas()}.{tenths % 10}%"
}

fn plus_sign(change: Int) -> Str {
  if change > 0 { "+" } else { "" }
}

test "amounts and percentages are printed with their signs" {
  expect amount_text(123_456_705) == "1,234,567.05" and amount_text(-5) == "-0.05"
  expect change_text(100) == "+1.00" and change_text(0) == "0.00" and change_text(-100) == "-1.00"
  expect percent_text(1, 16) == "+6.3%" and percent_text(-1, 16) == "-6.3%"
  expect percent_text(-1, 1_000_000) == "-0.0%" and percent_text(0, 5) == "0.0%"
  expect percent_text(max_cents - 1, 1) == "+99,999,999,999,999,900.0%"
  expect percent_text(5, 0) is none and percent_text(5, -5) is none
}

test "amounts are read exactly" {
  expect parse_cents("25") == 2500 and parse_cents("25.5") == 2550 and parse_cents("0.29") == 29
  expect parse_cents("-0.05") == -5 and parse_cents("10000000000000.00") == max_cents
}

test "an amount that's unclear or too large is refused" {
  text = each("", "-", ".", "1.", ".5", "1,000", "1.000", "1e3", "$5", "--5", "1.-5", "1.2.", "1 0")
  expect parse_cents(text) is none
  expect parse_cents(each("10000000000000.01", "99999999999999999999")) is none
}

test "every amount reads back" (cents: Cents) {
  expect parse_cents(Hundredths.units(cents).text()) == cents
}
