// Says what a comparison leaves out, and where the file may not go far enough.
import ./bridge { Bridge }
import ./category { Category }
import ./coverage { Coverage }
import ./money { amount_text }
import ./period { Comparison, date_of }

pub fn list(coverage: Coverage, comparison: Comparison, bridge: Bridge) -> List<Text> {
  if coverage.is_empty() { return ["The file has no gifts or refunds."] }
  var notes = List<Text>()
  if not comparison.is_finished {
    rest = amount_text(coverage.earlier_rest)
    notes.push(
      "Both years stop at the same date. The rest of the earlier period brought in {rest}."
    )
    if coverage.rows_after > 0 {
      rows = coverage.rows_after.with_noun("row", "rows")
      notes.push("This leaves out {rows} dated after {comparison.as_of}.")
    }
  }

  if bridge.steps[Int(Category.not_overdue)].donors > 0 {
    grace = comparison.grace.with_noun("day", "days")
    notes.push("Not overdue yet: last year's gift hasn't been repeated, but is under {grace} late.")
  }

  if bridge.steps[Int(Category.refunded_later)].donors > 0 {
    notes.push("Refunded later: last year's gift was paid back in the rest of the earlier period.")
  }

  begins = date_of(coverage.first)
  notes.push(
    if coverage.first > comparison.earlier.first {
      "The file begins on {begins}, after the earlier period does, so it may be missing gifts."
    } else {
      "New means no earlier gift in the file, which begins on {begins}."
    }
  )

  // A date after today is a mistake or a pledge, and says nothing of how far the file goes.
  if begins > comparison.today { return notes }
  ends = date_of(coverage.last_so_far)
  if ends < date_of(comparison.current.last) {
    notes.push("The file ends on {ends}. If it's missing later gifts, donors may only seem lapsed.")
  }

  notes
}
