const today = Date { year: 2027, month: 3, day: 1 }

fn date(text: Str) -> Date { Date.parse(text) else panic("not a date") }

fn compared(period: Str, as_of: Str, grace: Grace = 30) -> Comparison {
  months = Period.read(period) else panic("not a period")
  compare(months, date(as_of), today, grace) else panic("not begun")
}

fn spelled_out(text: Str) -> Text? { "{try Period.read(text)}" }

test "a period is a year, a quarter, a month or a range of months" {
  expect spelled_out("2025") == "2025-01..2025-12"
  expect spelled_out("2025-Q1") == "2025-01..2025-03"
  expect spelled_out("2025-Q2") == "2025-04..2025-06"
  expect spelled_out("2025-Q3") == "2025-07..2025-09"
  expect spelled_out("2025-Q4") == "2025-10..2025-12"
  expect spelled_out("2025-11") == "2025-11..2025-11"
  expect spelled_out("2025-04..2026-03") == "2025-04..2026-03"
}

test "a period can't run backward, overlap the year before or be misspelled" {
  text = each("2025-04..2025-03", "2025-04..2026-04", "0000", "", "25", "2025-Q5", "2025-01-01")
  expect Period.read(text) is none
}

test "a finished period is compared whole" {
  comparison = compared("2024-04..2025-03", each("2025-03-31", "2026-08-01"))
  expect "{comparison.current}" == "2024-04-01 to 2025-03-31"
  expect "{comparison.earlier}" == "2023-04-01 to 2024-03-31"
  expect comparison.is_finished and comparison.overdue_through >= 2024_03_31
}

test "an unfinished period is compared with the same part of the year before" {
  comparison = compared("2025", "2025-06-15")
  expect "{comparison.current}" == "2025-01-01 to 2025-06-15"
  expect "{comparison.earlier}" == "2024-01-01 to 2024-06-15"
  expect comparison.earlier_rest == Span { first: 2024_06_16, last: 2024_12_31 }
  expect not comparison.is_finished and comparison.overdue_through == 2024_05_16
}

test "a period that hasn't begun can't be compared" {
  expect compare(Period.read("2025") else panic("a period"), date("2024-12-31"), today, 30) is none
}

test "a leap day is counted with its February, but isn't overdue until March" {
  expect "{compared("2025-02", "2025-02-28").earlier}" == "2024-02-01 to 2024-02-29"
  expect "{compared("2024", "2024-02-29").earlier}" == "2023-01-01 to 2023-02-28"
  expect compared("2025", "2025-02-28", grace: 0).overdue_through == 2024_02_28
  expect compared("2025", "2025-03-01", grace: 0).overdue_through == 2024_03_01
}

test "a date is the same after it has been a Day" (original: Date) {
  expect date_of(day_of(original)) == original
}
