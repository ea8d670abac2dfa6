// Says what a comparison leaves out, and where the file may not go far enough.
import time { Date }
import ./analysis { Analysis }
import ./category { Category }
import ./coverage { Coverage, before_all }
import ./money { amount_text }
import ./period { Comparison, date_of }

// A last date that's more days than this after all the others may have been mistyped.
const max_gap_days = 30

pub fn list(analysis: Analysis) -> List<Text> {
  Analysis { books, bridge, .. } = analysis
  if books.coverage.is_empty() { return ["The file has no gifts or refunds."] }
  var notes = List<Text>()
  if bridge.subject is :campaign(_) {
    notes.push("A donor's step goes by all their giving, and the amounts by this campaign alone.")
  }

  notes.append(on_dates(analysis))
  if books.may_miss_types {
    notes.push("No column is called just 'type', so only negative amounts count as refunds.")
  }

  notes
}

fn on_dates(analysis: Analysis) -> List<Text> {
  Analysis { books, comparison, bridge, is_as_of_given } = analysis
  coverage = books.coverage
  var notes = List<Text>()
  if not comparison.is_finished {
    rest = amount_text(bridge.earlier_rest())
    notes.push(
      "Both years stop at the same date. The rest of the earlier period brought in {rest}."
    )
    if coverage.rows_after > 0 {
      rows = coverage.rows_after.with_noun("row", "rows")
      notes.push("This leaves out {rows} dated after {comparison.as_of}.")
    }
  }

  if bridge.steps[Int(Category.not_overdue)].donors > 0 {
    grace = comparison.grace.with_noun("day", "days")
    notes.push("Not overdue yet: last year's gift hasn't been repeated, but is under {grace} late.")
  }

  if bridge.steps[Int(Category.refunded_later)].donors > 0 {
    notes.push("Refunded later: last year's gift was paid back in the rest of the earlier period.")
  }

  begins = date_of(coverage.first)
  notes.push(
    if coverage.first > comparison.earlier.first {
      "The file begins on {begins}, after the earlier period does, so it may be missing gifts."
    } else {
      "New means no earlier gift in the file, which begins on {begins}."
    }
  )

  // A date after today is a mistake or a pledge, and says nothing of how far the file goes.
  if begins > comparison.today { return notes }
  ends = date_of(coverage.last_so_far)
  if ends < date_of(comparison.current.last) {
    notes.push("The file ends on {ends}. If it's missing later gifts, donors may only seem lapsed.")
  }

  if not is_as_of_given and gap_start(coverage, comparison) is some(start) {
    notes.push(
      "The file has nothing between {start} and {comparison.as_of}. "
        + "If the later date is a mistake, give --as-of."
    )
  }

  notes
}

// For an as-of date that the file chose, returns the date before it, if there's a gap between them
// and the current span reaches into that.
fn gap_start(coverage: Coverage, comparison: Comparison) -> Date? {
  if coverage.previous == before_all { return none }
  previous = date_of(coverage.previous)
  is_gap = time.days_between(previous, comparison.as_of) > max_gap_days
  if is_gap and previous < date_of(comparison.current.last) { previous } else { none }
}
