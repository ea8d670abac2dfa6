// Says what a gift or refund counts toward. That's all that reading needs to know of a comparison.
import time { Date }
import ./period { Comparison, Day, Grace, Period, Span, compare, day_of, one_year }

pub type When =
  | before        // Before the current period, but not in the earlier one. It only shows a history.
  | overdue       // A gift in the earlier span that should have been repeated, or any refund there.
  | not_overdue   // Any other gift in the earlier span.
  | earlier_rest  // In the earlier period, but after its span. It's in neither total.
  | current

pub fn When.is_earlier(self) -> Bool { self is :overdue | :not_overdue }

pub data Calendar { earlier: Span, earlier_rest: Span, current: Span, overdue_through: Day }
  where earlier.last < current.first <= current.last + 1,
    earlier.last < earlier_rest.first and earlier_rest.last < current.first

pub fn Calendar.of(comparison: Comparison) -> Calendar {
  claim result.earlier == comparison.earlier and result.current == comparison.current
  claim result.earlier_rest == comparison.earlier_rest
  claim result.overdue_through == comparison.overdue_through

  // In an unfinished period, a gift is only overdue once its anniversary has come in that period.
  claim every day: Day {
    every cents: Int {
      if cents > 0 and result.when(day, cents) == :overdue and not comparison.is_finished {
        comparison.current.first <= day + one_year <= day_of(comparison.last_whole_day)
      }
    }
  }

  // It's then overdue just if the days of grace have passed too. Once the period is over, all are.
  claim every anniversary: Date {
    every cents: Int {
      if cents > 0 and comparison.current.has(day_of(anniversary)) {
        (result.when(day_of(anniversary) - one_year, cents) == :overdue)
          == (comparison.is_finished
            or time.days_between(anniversary, comparison.last_whole_day) >= comparison.grace)
      }
    }
  }

  Calendar {
    earlier: comparison.earlier,
    earlier_rest: comparison.earlier_rest,
    current: comparison.current,
    overdue_through: comparison.overdue_through,
  }
}

// A calendar in which no date counts, for when there's nothing to compare.
pub fn Calendar.empty() -> Calendar {
  no_days = Span { first: 0, last: -1 }
  Calendar { earlier: no_days, earlier_rest: no_days, current: no_days, overdue_through: -1 }
}

pub spec fn Calendar.is_in_spans(self, day: Int) -> Bool {
  @earlier.first <= day <= @earlier.last
    or @earlier_rest.first <= day <= @earlier_rest.last
    or @current.first <= day <= @current.last
}

// Says whether any of the three spans has any of these days.
pub fn Calendar.meets(self, days: Span) -> Bool {
  [@earlier, @earlier_rest, @current].any(
    span => span.first <= days.last and days.first <= span.last
  )
}

// Returns none for a day after the current span.
pub inline fn Calendar.when(self, day: Day, cents: Int) -> When? {
  claim (result == :current) == @current.has(day)
  claim (result is some(when) and when.is_earlier()) == @earlier.has(day)
  claim (result == :earlier_rest) == @earlier_rest.has(day)
  claim (result is some(when) and when != :current) == (day < @current.first)

  // The file doesn't say which gift a refund is for, so even a recent one may undo an overdue gift.
  claim (result == :overdue) == (@earlier.has(day) and (day <= @overdue_through or cents < 0))

  if day > @current.last and day >= @current.first { none } else { @when_so_far(day, cents) }
}

// The same for a day that isn't after the current span.
pub inline fn Calendar.when_so_far(self, day: Day, cents: Int) -> When {
  When.all[@when_number(i32(day), cents < 0)]
}

// The position of that in `When`, which vector code can work out for 16 days at once.
pub inline fn Calendar.when_number(self, day: i32, is_refund: Bool) -> u32 {
  is_earlier = (i32(@earlier.first) <= day) & (day <= i32(@earlier.last))
  is_rest = (i32(@earlier_rest.first) <= day) & (day <= i32(@earlier_rest.last))
  is_overdue = (day <= i32(@overdue_through)) | is_refund
  earlier = if is_overdue { number_of(:overdue) } else { number_of(:not_overdue) }
  if day >= i32(@current.first) {
    number_of(:current)
  } else if is_earlier {
    earlier
  } else if is_rest {
    number_of(:earlier_rest)
  } else {
    number_of(:before)
  }
}

inline fn number_of(when: When) -> u32 { u32(Int(when)) }

// The vector reader leaves out the days after the current span, and files the rest by their number.
pub proof fn Calendar.number_is_when(self, day: Day, cents: Int) {
  claim if day <= @current.last {
    @when(day, cents) == @when_so_far(day, cents)
      and Int(@when_so_far(day, cents)) == @when_number(i32(day), cents < 0)
  } else {
    @when(day, cents) is none
  }
}

// Once a period is over, the rows that are overdue are just those that an earlier report on it had
// in the earlier span or its rest. That report's current rows are still current.
pub proof fn all_falls_due(
  months: Period,
  as_of: Date,
  later: Date,
  today: Date,
  grace: Grace,
  day: Day,
  cents: Int,
) {
  require as_of <= today, later <= today
  claim if compare(months, as_of, today, grace) is some(so_far)
      and compare(months, later, today, grace) is some(whole)
      and whole.is_finished {
    now = Calendar.of(so_far).when(day, cents)
    then = Calendar.of(whole).when(day, cents)
    (then == :overdue) == (now is some(:overdue | :not_overdue | :earlier_rest))
      and then != :not_overdue
      and then != :earlier_rest
      and if now is not none { (then == :current) == (now == :current) }
  }
}
