// Chooses the two stretches of time that a report compares.
import time { Date, YearMonth }

// A date as the number YYYYMMDD, which orders as dates do, and is `one_year` above the same date in
// the year before. As the end of a Span it may be a day that its month lacks, such as February 31.
pub type Day = Int where -(1 << 30) <= it <= 1 << 30

pub const one_year = 10_000

pub fn day_of(date: Date) -> Day { date.year * one_year + date.month * 100 + date.day }

// The date counts as it's written. A time may follow it, and is ignored along with its zone.
pub spec fn written_day(cell: [u8]) -> Day? {
  opaque

  if cell.size < 10 or (cell.size > 10 and cell[10] != 'T' and cell[10] != ' ') { return none }
  day_of(try time.parsed_date(cell[..10]))
}

// The claims that compare Days rest on this.
pub proof fn days_order_as_dates(a: Date, b: Date) {
  claim (day_of(a) <= day_of(b)) == (time.days_between(a, b) >= 0)
}

// Returns the date of a Day, or the last of its month if the month is too short to have it.
pub fn date_of(day: Day) -> Date {
  first = Date.of(day / one_year, day / 100 % 100, 1) else panic("a Day is made from a Date")
  first.with_day(day % 100)
}

// The last day of a month stands for the whole month, so that all of a short February is compared
// with all of a long one.
fn day_or_month_end(date: Date) -> Day {
  day_of(date) - date.day + if date == date.with_day(31) { 31 } else { date.day }
}

// Both ends are included.
pub data Span { first: Day, last: Day }

pub fn Span.has(self, day: Day) -> Bool { @first <= day <= @last }

pub Span is Shown {
  fn text(self) -> Text { "{date_of(@first)} to {date_of(@last)}" }
}

// From one to twelve whole months, so that it never overlaps the same months of the year before.
pub data Period { first: YearMonth, last: YearMonth }
  where first.year >= 1 and 0 <= month_number(last) - month_number(first) < 12

fn month_number(month: YearMonth) -> Int { month.year * 12 + month.month }

fn Period.of_months(first: YearMonth, last: YearMonth) -> Period? {
  if first.year < 1 or not 0 <= month_number(last) - month_number(first) < 12 { return none }
  Period { first, last }
}

pub fn Period.calendar_year(year: time.Year) -> Period? {
  Period.of_months(YearMonth { year, month: 1 }, YearMonth { year, month: 12 })
}

pub Period is Shown {
  fn text(self) -> Text { "{@first}..{@last}" }
}

pub Period is FromText {
  misfit = "must be like 2025, 2025-Q4, 2025-11 or 2025-04..2026-03 (12 months at most)"

  fn read(text: Str) -> Period? {
    (first, last) = months_named(text)
    Period.of_months(try YearMonth.parse(first), try YearMonth.parse(last))
  }
}

// Spells out the first and last month of a year, a quarter, a month or a range of months.
fn months_named(text: Str) -> (Text, Text) {
  if text.cut_text("..") is (first, some(last)) { return (first, last) }
  match text.cut('-') {
    (year, none) => ("{year}-01", "{year}-12")
    (year, some("Q1")) => ("{year}-01", "{year}-03")
    (year, some("Q2")) => ("{year}-04", "{year}-06")
    (year, some("Q3")) => ("{year}-07", "{year}-09")
    (year, some("Q4")) => ("{year}-10", "{year}-12")
    else => (text, text)
  }
}

// How many days late a yearly gift can be before its donor has lapsed.
pub type Grace = Int where 0 <= it <= 365

pub type Comparison {
  pub readonly as_of: Date,
  pub readonly today: Date,
  pub readonly last_whole_day: Date,
  pub readonly grace: Grace,
  pub readonly is_finished: Bool,
  pub readonly current: Span,         // The period, as far as it has got.
  pub readonly earlier: Span,         // The same dates a year before.
  pub readonly earlier_rest: Span,    // What that leaves out of the earlier period.
  pub readonly overdue_through: Day,  // A gift up to this day should have been repeated by now.
}
  // The two spans have the same dates, a year apart, and don't overlap.
  claim @earlier.first == @current.first - one_year and @earlier.last == @current.last - one_year
  claim @earlier.last < @current.first <= @current.last

  // The rest of the earlier period comes straight after its span, and before the current one.
  claim @earlier_rest.first == @earlier.last + 1
  claim @earlier.last <= @earlier_rest.last < @current.first

  // Today's rows may count, but the day isn't over.
  claim if @as_of == @today {
    @today.plus_days(-1) == @last_whole_day
  } else {
    @last_whole_day == @as_of
  }

  // No gift is overdue while there's still time to repeat it on its anniversary.
  claim every anniversary: Date {
    if day_of(anniversary) <= @overdue_through + one_year { day_of(anniversary) < day_of(@today) }
  }

  // Until the period is over, no gift is overdue before its anniversary. After that, all are.
  claim if @is_finished {
    @overdue_through == @earlier.last
  } else {
    @overdue_through + one_year <= day_of(@last_whole_day)
  }

  // The last anniversary that's overdue by then was just `grace` days ago.
  claim if not @is_finished {
    @last_whole_day.plus_days(-@grace) is some(anniversary)
      and @overdue_through + one_year == day_of(anniversary)
  }

// Compares a period, up to and including `as_of`, with the year before. Returns none if the period
// hasn't begun.
pub fn compare(period: Period, as_of: Date, today: Date, grace: Grace) -> Comparison? {
  require as_of <= today
  claim (result is none) == (day_of(as_of) < day_of(period.first.first_day()))
  claim if result is some(comparison) {
    comparison.as_of == as_of
      and comparison.today == today
      and comparison.grace == grace
      and comparison.is_finished
        == (day_of(comparison.last_whole_day) >= day_of(period.last.last_day()))
  }

  // The current span has just the period's dates that have come.
  claim if result is some(comparison) {
    every date: Date {
      comparison.current.has(day_of(date))
        == (month_number(period.first) <= date.year * 12 + date.month <= month_number(period.last)
          and day_of(date) <= day_of(as_of))
    }
  }

  first = day_of(period.first.first_day())
  if day_of(as_of) < first { return none }

  end = day_or_month_end(period.last.last_day())
  last = min(day_or_month_end(as_of), end)
  last_whole_day = if as_of == today { days_before(today, 1) } else { as_of }
  is_finished = day_or_month_end(last_whole_day) >= end
  grace_start = days_before(last_whole_day, grace)
  Comparison {
    as_of,
    today,
    last_whole_day,
    grace,
    is_finished,
    current: Span { first, last },
    earlier: Span { first: first - one_year, last: last - one_year },
    earlier_rest: Span { first: last - one_year + 1, last: end - one_year },
    overdue_through: (if is_finished { end } else { day_of(grace_start) }) - one_year,
  }
}

fn days_before(date: Date, days: Size) -> Date {
  date.plus_days(-days) else panic("a period starts after the year 0")
}
