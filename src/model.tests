// A slow and obvious version of the rules, written from README.md, and inputs to compare it on.
// It calls nothing of the program's.
import time { Date }

// Few donors, campaigns and amounts, so that they often meet.
pub table Who | id: Str {
  ann         | "ann"
  bo          | "bo"
  cy          | "cy"
  nobody      | ""
}

pub table Appeal | title: Str {
  food           | "Food"
  roof           | "Roof"
  general        | ""
}

pub table Sum | cents: Int {
  small       | 1
  usual       | 2500
  large       | 900_000
  refund      | -2500
}

type Year = Int where 2023 <= it <= 2025
type Month = Int where 1 <= it <= 12

table MonthDay | number: Int {
  first        | 1
  middle       | 15
  last         | 31
}

pub data When { year: Year, month: Month, day: MonthDay }

pub fn When.date(self) -> Date {
  Date { year: @year, month: @month, day: 1 }.with_day(@day.number)
}

pub data Row { who: Who, appeal: Appeal, sum: Sum, when: When }

// A report on the months from `first_month` to the end of 2025.
pub data Question { first_month: Month, month: Month, day: MonthDay, grace: u8 }

pub fn Question.as_of(self) -> Date {
  When { year: 2025, month: max(@month, @first_month), day: @day }.date()
}

fn Question.start(self) -> Date { Date { year: 2025, month: @first_month, day: 1 } }

fn Question.is_current(self, row: Row) -> Bool { @start() <= row.when.date() <= @as_of() }

fn Question.is_earlier(self, row: Row) -> Bool {
  @start() <= (row.when.date().plus_months(12) else panic("a date")) <= @as_of()
}

fn Question.is_overdue(self, row: Row) -> Bool {
  date = row.when.date()
  anniversary = Date.of(date.year + 1, date.month, date.day)
    else Date { year: 2025, month: 3, day: 1 }
  is_over = @as_of() == Date { year: 2025, month: 12, day: 31 }
  @is_earlier(row) and (is_over or time.days_between(anniversary, @as_of()) >= @grace)
}

pub fn Question.earlier(self, rows: [Row]) -> Int {
  rows.filter(row => @is_earlier(row)).sum(row => row.sum.cents)
}

pub fn Question.current(self, rows: [Row]) -> Int {
  rows.filter(row => @is_current(row)).sum(row => row.sum.cents)
}

// Returns each donor's rows.
pub fn by_donor(rows: [Row]) -> List<List<Row>> {
  var donors = rows.filter(row => row.who == :nobody).map(row => List.filled(1, row))
  for who, own in rows.group_by(row => row.who) {
    if who != :nobody { donors.push(own) }
  }

  donors
}

// Returns the name of the category of the donor who has these rows.
pub fn Question.category(self, own: [Row]) -> Str {
  then = @earlier(own)
  now = @current(own)
  if then == 0 and now == 0 { return "inactive" }
  if own[0].who == :nobody { return "anonymous" }
  match (then > 0, now > 0) {
    (true, true) if now == then => "unchanged"
    (true, true) => if now > then { "increased" } else { "reduced" }
    (false, true) => if own.any(row => row.when.date() < @start()) { "returning" } else { "new" }
    (true, false) => if @earlier(own.filter(row => @is_overdue(row))) > 0 {
      "lapsed"
    } else {
      "not_overdue"
    }
    (false, false) => "refunds_only"
  }
}
