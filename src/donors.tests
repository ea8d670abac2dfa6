import time { Date }
import ./helpers { Gifts, compare_2025, whole_2025 }
import ./period { Comparison, date_of, day_of }

fn categories_in(export: Gifts, comparison: Comparison) -> List<Category> {
  export.books(comparison).ledgers.flat_map(ledger => tally(ledger).categories)
}

// Returns the category in 2025 of one donor with these gifts.
fn category_on(as_of: Str, gifts: [(Int, Int)]) -> Category {
  var export = Gifts()
  for (day, cents) in gifts { export.add(day, "ann", "", cents) }
  date = Date.parse(as_of) else panic("not a date")
  categories_in(export, compare_2025(date)).first() else :inactive
}

test "a December donor hasn't lapsed until the year is over" {
  gifts = [(2024_12_20, 5000)]
  expect category_on("2025-06-15", gifts) == :inactive
  expect category_on("2025-12-30", gifts) == :not_overdue
  expect category_on("2025-12-31", gifts) == :lapsed
}

test "a March donor has lapsed 30 days after the anniversary" {
  gifts = [(2024_03_10, 5000)]
  expect category_on("2025-04-08", gifts) == :not_overdue
  expect category_on("2025-04-09", gifts) == :lapsed
}

test "only a gift before the period makes a donor a returning one, whatever the order" {
  expect category_on("2025-06-15", [(2025_02_01, 100), (2021_05_05, 100)]) == :returning
  expect category_on("2025-06-15", [(2025_02_01, 100), (2024_12_31, 100)]) == :returning
  expect category_on("2025-06-15", [(2025_09_09, 100), (2025_01_01, 100)]) == :new
  expect category_on("2025-06-15", [(2021_05_05, 0), (2025_02_01, 100)]) == :new
}

test "a gift that's refunded in the same span counts for nothing" {
  expect category_on("2025-06-15", [(2025_02_01, 100), (2025_02_03, -100)]) == :inactive
  expect category_on("2025-06-15", [(2024_02_01, 100), (2024_02_03, -100)]) == :inactive
}

test "an overdue gift that was refunded doesn't make its donor lapse" {
  gifts = [(2024_05_10, 5000), (2024_05_20, -5000), (2024_06_10, 5000)]
  expect category_on(each("2025-06-15", "2025-06-19", "2025-07-09"), gifts) == :not_overdue
  expect category_on("2025-07-10", gifts) == :lapsed
}

test "only a refund within the earlier period counts as later" {
  refund = each(2024_06_30, 2024_07_01)
  var export = Gifts()
  export.add(2024_04_10, "ann", "", 5000)
  export.add(refund, "ann", "", -5000)
  quarter = period.Period.read("2025-Q2") else panic("a period")
  comparison = period.compare(quarter, date_of(2025_06_15), date_of(helpers.today), 30)
    else panic("it has begun")
  expect categories_in(export, comparison)
    == [if refund < 2024_07_01 { :refunded_later } else { :lapsed }]
}

type DayOfYear = Int where 0 <= it < 366

test "a donor who repeats each gift, at worst within the grace, never lapses in mid-year" (
  days: List<DayOfYear>,
  grace: period.Grace,
  lateness: u16,
) {
  new_year = Date { year: 2024, month: 1, day: 1 }
  var export = Gifts()
  for day in days {
    date = new_year.plus_days(day) else panic("a date")
    again = date.plus_months(12)?.plus_days(Int(lateness) % (grace + 1)) else panic("a date")
    export.add(day_of(date), "ann", "", 100)
    export.add(day_of(again), "ann", "", 100)
  }

  for as_of in Date { year: 2025, month: 1, day: 1 }.through(Date {
    year: 2025,
    month: 12,
    day: 30,
  }) {
    expect not categories_in(export, compare_2025(as_of, grace)).has(:lapsed)
  }
}

type DaysAgo = Int where 0 <= it <= 60

// The days count back from the end of the earlier span, and a refund is never before its gift.
data PastGift { made: DaysAgo, refunded: DaysAgo?, cents: u8 }

test "whoever has lapsed in mid-year has an overdue gift that wasn't given back" (
  gifts: List<PastGift>,
) {
  var rows = List<(Int, Int)>()
  for gift in gifts {
    rows.push((before_mid_june(gift.made), Int(gift.cents)))
    if gift.refunded is some(days) {
      rows.push((before_mid_june(min(days, gift.made)), -Int(gift.cents)))
    }
  }

  if category_on("2025-06-15", rows) == :lapsed {
    expect gifts.any(gift => gift.made >= 30 and gift.cents > 0 and gift.refunded is none)
  }
}

fn before_mid_june(days: DaysAgo) -> Int {
  day_of(Date { year: 2024, month: 6, day: 15 }.plus_days(-days) else panic("a date"))
}

// Few amounts, so that refunds often cancel gifts exactly.
type Amount = Int where -2 <= it <= 2
type MidYear = Int where 1 <= it <= 11

// `last_year` has a gift, a refund or nothing for each month.
test "whoever has lapsed in mid-year still has at its end, if they have no more rows" (
  last_year: [Amount; 12],
  this_year: Amount,
  month: MidYear,
) {
  var export = Gifts()
  for at, cents in last_year { export.add(2024_01_10 + 100 * at, "ann", "", cents) }
  export.add(2025_01_01, "ann", "", this_year)
  if categories_in(export, compare_2025(Date { year: 2025, month, day: 15 })).has(:lapsed) {
    expect categories_in(export, whole_2025()) == [:lapsed]
  }
}
