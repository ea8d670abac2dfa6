// Adds up each donor's gifts and refunds in the two spans, and puts each donor in a category.
import ./category { Category, History, category_of }
import ./ledger { Entry, Ledger, income, income_from }
import ./money { Cents }
import ./period { Comparison }

// Columns for vector code, with an item for each of the ledger's donors.
pub data Donors { categories: List<Category>, earlier: List<Cents>, current: List<Cents> }
  where earlier.size == categories.size, current.size == categories.size

pub spec fn gave_before(entries: [Entry], donor: Int, day: Int) -> Bool {
  entries.any(entry => entry.donor == donor and entry.day < day)
}

pub spec fn history_of(ledger: Ledger, entries: [Entry], donor: Int, day: Int) -> History {
  if ledger.is_anonymous(donor) {
    :anonymous
  } else if gave_before(entries, donor, day) {
    :seen
  } else {
    :unseen
  }
}

pub fn tally(ledger: Ledger, comparison: Comparison) -> Donors {
  spec entries = ledger.entries
  spec then = comparison.earlier
  spec now = comparison.current
  claim result.categories.size == ledger.donor_count()
  claim result.earlier.sum() == income(entries, then)
  claim result.current.sum() == income(entries, now)
  claim every donor in 0..ledger.donor_count() {
    result.earlier[donor] == income_from(entries, donor, then.first, then.last)
      and result.current[donor] == income_from(entries, donor, now.first, now.last)
  }

  claim every donor in 0..ledger.donor_count() {
    result.categories[donor] == category_of(
      result.earlier[donor],
      result.current[donor],
      income_from(entries, donor, then.first, min(then.last, comparison.overdue_through)),
      history_of(ledger, entries, donor, now.first),
    )
  }

  claim every donor, category in result.categories {
    if category == :inactive { result.earlier[donor] == 0 and result.current[donor] == 0 }
  }

  // Whoever has lapsed made a gift in the earlier span that should have been repeated by now.
  claim every donor in 0..ledger.donor_count() {
    if result.categories[donor] == :lapsed {
      entries.any(
        gift => gift.donor == donor
          and gift.cents > 0
          and then.has(gift.day)
          and gift.day <= comparison.overdue_through
      )
    }
  }

  count = ledger.donor_count()
  var earlier = List.filled(count, Cents(0)), current = List.filled(count, Cents(0))
  var overdue = List.filled(count, Cents(0))
  var history = List.filled_by(count, donor => if ledger.is_anonymous(donor) {
    History.anonymous
  } else {
    History.unseen
  })

  for at, entry in ledger.entries {
    invariant earlier.sum() == income(entries[..at], then)
    invariant current.sum() == income(entries[..at], now)
    invariant every donor in 0..count {
      earlier[donor] == income_from(entries[..at], donor, then.first, then.last)
        and current[donor] == income_from(entries[..at], donor, now.first, now.last)
        and overdue[donor] == income_from(
          entries[..at],
          donor,
          then.first,
          min(then.last, comparison.overdue_through),
        )
        and history[donor] == history_of(ledger, entries[..at], donor, now.first)
    }

    if comparison.current.has(entry.day) { current[entry.donor] += entry.cents }
    if comparison.earlier.has(entry.day) {
      earlier[entry.donor] += entry.cents
      if entry.day <= comparison.overdue_through { overdue[entry.donor] += entry.cents }
    }

    if entry.day < comparison.current.first and history[entry.donor] == :unseen {
      history[entry.donor] = :seen
    }
  }

  Donors { categories: categorize(earlier, current, overdue, history), earlier, current }
}

simd fn categorize(
  earlier: [Cents],
  current: [Cents],
  overdue: [Cents],
  history: [History],
) -> List<Category> {
  require current.size == earlier.size, overdue.size == earlier.size, history.size == earlier.size

  var categories = List.filled(earlier.size, Category.inactive)
  for i in 0..earlier.size {
    categories[i] = category_of(earlier[i], current[i], overdue[i], history[i])
  }

  categories
}
