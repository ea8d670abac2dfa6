// Ten trillion. All of a file's gifts and refunds together have to be within it, which leaves room
// to add up thousands of totals in a vector with no test for overflow.
pub const max_cents = 1_000_000_000_000_000

// An amount of money in hundredths, which is negative if more was refunded than given.
pub type Cents = Int where -max_cents <= it <= max_cents

pub data TooMuchMoney {}

// What an amount means: perhaps a minus sign, some digits, and perhaps a point and one or two more.
pub spec fn written_cents(text: [u8]) -> Int? {
  opaque

  if text.get(0) == '-' { -(try unsigned_cents(text[1..])) } else { unsigned_cents(text) }
}

pub spec fn unsigned_cents(text: [u8]) -> Int? {
  opaque

  if text.get(text.size - 3) == '.' {
    100 * (try number(text[..text.size - 3])) + try number(text[text.size - 2..])
  } else if text.get(text.size - 2) == '.' {
    100 * (try number(text[..text.size - 2])) + 10 * try number(text[text.size - 1..])
  } else {
    100 * try number(text)
  }
}

pub spec fn number(digits: [u8]) -> Int? {
  if digits.size > 0 and every byte in digits { '0' <= byte <= '9' } {
    value_of_digits(digits, 10)
  } else {
    none
  }
}

// Exports differ on whether a refund has a minus sign, so its type decides if it has one.
pub spec fn signed_cents(cents: Int, kind: [u8]) -> Int? {
  if kind.size == 0 { return cents }
  if spells(kind, "refund") { return -cents.abs() }
  if (spells(kind, "gift") or spells(kind, "donation")) and cents >= 0 { cents } else { none }
}

// The case of A to Z is ignored.
pub spec fn spells(text: [u8], word: [u8]) -> Bool {
  text.size == word.size and every at, byte in text { byte.lower_ascii() == word[at].lower_ascii() }
}

// Reads an amount such as 25, 25.5 or -25.50. Anything else could be misread: 1,000 and 1.000 each
// mean a thousand in some countries and one in others.
pub fn parse_cents(text: [u8]) -> Cents? {
  claim if result is some(cents) { written_cents(text) == cents }
  claim if written_cents(text) is some(cents) and cents.abs() <= max_cents { result is not none }

  is_negative = text.starts_with("-")
  (whole, fraction) = text[Int(is_negative)..].cut('.')
  units = try whole.parse_digits(10)
  hundredths = match fraction {
    none => 0
    some(digits) if digits.size == 1 => 10 * try digits.parse_digits(10)
    some(digits) if digits.size == 2 => try digits.parse_digits(10)
    else => return none
  }

  if units > max_cents / 100 { return none }
  cents = units * 100 + hundredths
  Cents.of(if is_negative { -cents } else { cents })
}

type Hundredths = Decimal(2)

pub fn plain_amount_text(cents: Int) -> Text { Hundredths.units(cents).text() }

pub fn amount_text(cents: Int) -> Text { plain_amount_text(cents).with_commas() }

pub fn change_text(cents: Int) -> Text { "{plus_sign(cents)}{amount_text(cents)}" }

// Returns a change as a percentage of where it started, or none if that wasn't above zero.
pub fn percent_text(change: Int, earlier: Int) -> Text? {
  if earlier <= 0 { return none }
  tenths = change.abs().mul_div(1000, earlier, :half_up) else panic("max_cents leaves room for it")
  "{if change < 0 { "-" } else { plus_sign(change) }}{(tenths / 10).with_commas()}.{tenths % 10}%"
}

fn plus_sign(change: Int) -> Str {
  if change > 0 { "+" } else { "" }
}

test "amounts and percentages are printed with their signs" {
  expect amount_text(123_456_705) == "1,234,567.05" and amount_text(-5) == "-0.05"
  expect change_text(100) == "+1.00" and change_text(0) == "0.00" and change_text(-100) == "-1.00"
  expect percent_text(1, 16) == "+6.3%" and percent_text(-1, 16) == "-6.3%"
  expect percent_text(-1, 1_000_000) == "-0.0%" and percent_text(0, 5) == "0.0%"
  expect percent_text(max_cents - 1, 1) == "+99,999,999,999,999,900.0%"
  expect percent_text(5, 0) is none and percent_text(5, -5) is none
}

test "amounts are read exactly" {
  expect parse_cents("25") == 2500 and parse_cents("25.5") == 2550 and parse_cents("0.29") == 29
  expect parse_cents("-0.05") == -5 and parse_cents("10000000000000.00") == max_cents
}

test "an amount that's unclear or too large is refused" {
  text = each("", "-", ".", "1.", ".5", "1,000", "1.000", "1e3", "$5", "--5", "1.-5", "1.2.", "1 0")
  expect parse_cents(text) is none
  expect parse_cents(each("10000000000000.01", "99999999999999999999")) is none
}

test "every amount reads back" (cents: Cents) {
  expect parse_cents(Hundredths.units(cents).text()) == cents
}
