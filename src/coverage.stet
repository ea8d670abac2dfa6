// Sums up all of an export's rows, including those that the comparison leaves out.
import ./calendar { Calendar }
import ./money { Cents, TooMuchMoney }
import ./period { Day }

// These are outside the range of real dates, so any date replaces them.
pub const before_all: Day = -1
pub const after_all: Day = 1 << 30

pub data Coverage {
  first: Day = after_all,
  last: Day = before_all,
  last_so_far: Day = before_all,  // The last date that isn't after today.
  last_before_today: Day = before_all,
  previous: Day = before_all,  // The latest date before that one.
  turnover: Cents = 0,  // Gifts plus refunds. No total of any of the rows can be further from 0.
  rows_after: Size = 0,  // How many rows come after the current span.
} where previous < last_before_today or previous == last_before_today == before_all

pub fn Coverage.of_row(day: Day, cents: Cents, calendar: Calendar, today: Day) -> Coverage {
  Coverage {
    first: day,
    last: day,
    last_so_far: if day <= today { day } else { before_all },
    last_before_today: if day < today { day } else { before_all },
    turnover: cents.abs(),
    rows_after: Int(day > calendar.current.last),
  }
}

pub fn Coverage.add(edit self, more: Coverage) {
  // The two latest dates are kept, whichever side they're from, and a date that both have is one.
  spec dates = [old @last_before_today, old @previous, more.last_before_today, more.previous]
  claim if succeeds {
    dates.has(@last_before_today)
      and dates.has(@previous)
      and every date in dates { date == @last_before_today or date <= @previous }
  }

  @turnover = Cents.of(@turnover + more.turnover) else fail TooMuchMoney {}
  @first = min(@first, more.first)
  @last = max(@last, more.last)
  @last_so_far = max(@last_so_far, more.last_so_far)
  latest = max(@last_before_today, more.last_before_today)
  (@last_before_today, @previous) =
    (latest, max(@last_other_than(latest), more.last_other_than(latest)))
  @rows_after += more.rows_after
}

// Returns the last date before today, leaving out this one.
fn Coverage.last_other_than(self, day: Day) -> Day {
  if @last_before_today == day { @previous } else { @last_before_today }
}

pub fn Coverage.is_empty(self) -> Bool { @last == before_all }

pub fn Coverage.last_day_before_today(self) -> Day? {
  if @last_before_today == before_all { none } else { @last_before_today }
}

test "refunds don't make room for more gifts" {
  row = Coverage.of_row(2025_01_01, -1, Calendar.empty(), 2027_03_01)
  var coverage = Coverage.of_row(2025_01_01, money.max_cents - 1, Calendar.empty(), 2027_03_01)
  coverage.add(row)
  expect coverage.add(row) fails TooMuchMoney {}
}
