// Adds up each donor's gifts and refunds in the two spans, and puts each donor in a category.
import ./category { Category, History, category_in_campaign, category_of }
import ./ledger { Ledger, in_campaign, income, income_from }
import ./money { Cents }
import ./steps { plain_sum }

// Columns for vector code, with an item for each of the ledger's donors.
pub data Donors {
  categories: List<Category>,
  earlier: List<Cents>,
  current: List<Cents>,
  earlier_rest: Int = 0,  // What they all gave in the rest of the earlier period, less refunds.
} where earlier.size == categories.size, current.size == categories.size

// A category's step, worked out one donor at a time.
pub spec fn Donors.count_in(self, wanted: Category) -> Int {
  @categories.count(category => category == wanted)
}

pub spec fn Donors.earlier_in(self, wanted: Category) -> Int {
  plain_sum(@categories, @earlier, wanted, 0, @categories.size)
}

pub spec fn Donors.current_in(self, wanted: Category) -> Int {
  plain_sum(@categories, @current, wanted, 0, @categories.size)
}

pub fn tally(ledger: Ledger) -> Donors {
  spec entries = ledger.entries.items()
  require not ledger.is_open()
  claim result.categories.size == ledger.donor_count()
  claim result.earlier.sum() == income(entries, :earlier)
  claim result.current.sum() == income(entries, :current)
  claim result.earlier_rest == income(entries, :earlier_rest)
  claim every donor in 0..ledger.donor_count() {
    result.earlier[donor] == income_from(entries, donor, :earlier)
      and result.current[donor] == income_from(entries, donor, :current)
  }

  claim every donor in 0..ledger.donor_count() {
    result.categories[donor] == category_of(
      result.earlier[donor],
      result.current[donor],
      income_from(entries, donor, :overdue),
      income_from(entries, donor, :earlier_rest),
      ledger.history[donor],
    )
  }

  claim every donor, category in result.categories {
    if category == :inactive { result.earlier[donor] == 0 and result.current[donor] == 0 }
  }

  // A donor is returning, and not new, just if the ledger was given an earlier row with their name.
  claim every donor, category in result.categories {
    if category is :new | :returning {
      (category == :returning) == ledger.has_history(ledger.known[donor].name)
    }
  }

  // Whoever has lapsed made a gift in the earlier span that should have been repeated by now.
  claim every donor in 0..ledger.donor_count() {
    if result.categories[donor] == :lapsed {
      entries.any(gift => gift.donor == donor and gift.cents > 0 and gift.when == :overdue)
    }
  }

  count = ledger.donor_count()
  var earlier = List.filled(count, Cents(0)), current = List.filled(count, Cents(0))
  var overdue = List.filled(count, Cents(0)), earlier_rest = List.filled(count, Cents(0))
  for at in 0..ledger.entries.count() {
    invariant earlier.sum() == income(entries[..at], :earlier)
    invariant current.sum() == income(entries[..at], :current)
    invariant earlier_rest.sum() == income(entries[..at], :earlier_rest)
    invariant every donor in 0..count {
      earlier[donor] == income_from(entries[..at], donor, :earlier)
        and current[donor] == income_from(entries[..at], donor, :current)
        and overdue[donor] == income_from(entries[..at], donor, :overdue)
        and earlier_rest[donor] == income_from(entries[..at], donor, :earlier_rest)
    }

    entry = ledger.entries.at(at)
    if entry.when == :current { current[entry.donor] += entry.cents }
    if entry.when.is_earlier() { earlier[entry.donor] += entry.cents }
    if entry.when == :overdue { overdue[entry.donor] += entry.cents }
    if entry.when == :earlier_rest { earlier_rest[entry.donor] += entry.cents }
  }

  categories = categorize(earlier, current, overdue, earlier_rest, ledger.history)
  Donors { categories, earlier, current, earlier_rest: earlier_rest.sum() }
}

simd fn categorize(
  earlier: [Cents],
  current: [Cents],
  overdue: [Cents],
  earlier_rest: [Cents],
  history: [History],
) -> List<Category> {
  require current.size == earlier.size, overdue.size == earlier.size
  require earlier_rest.size == earlier.size, history.size == earlier.size

  var categories = List.filled(earlier.size, Category.inactive)
  for i in 0..earlier.size {
    categories[i] = category_of(earlier[i], current[i], overdue[i], earlier_rest[i], history[i])
  }

  categories
}

// Adds up just what was given to one campaign. `overall` has the categories from `tally`.
pub fn tally_campaign(ledger: Ledger, overall: [Category], campaign: Int) -> Donors {
  spec entries = ledger.entries.items()
  require not ledger.is_open(), overall.size == ledger.donor_count()
  claim result.earlier_rest == income(in_campaign(entries, campaign), :earlier_rest)
  claim result.categories.size == ledger.donor_count()
  claim every donor in 0..ledger.donor_count() {
    result.earlier[donor] == income_from(in_campaign(entries, campaign), donor, :earlier)
      and result.current[donor] == income_from(in_campaign(entries, campaign), donor, :current)
  }

  claim every donor, category in result.categories {
    category == category_in_campaign(overall[donor], result.earlier[donor], result.current[donor])
  }

  count = ledger.donor_count()
  var earlier = List.filled(count, Cents(0)), current = List.filled(count, Cents(0))
  var earlier_rest = 0
  for at in 0..ledger.entries.count() {
    invariant earlier_rest == income(in_campaign(entries[..at], campaign), :earlier_rest)
    invariant every donor in 0..count {
      earlier[donor] == income_from(in_campaign(entries[..at], campaign), donor, :earlier)
        and current[donor] == income_from(in_campaign(entries[..at], campaign), donor, :current)
    }

    entry = ledger.entries.at(at)
    if entry.campaign != campaign { continue }
    if entry.when == :current { current[entry.donor] += entry.cents }
    if entry.when.is_earlier() { earlier[entry.donor] += entry.cents }
    if entry.when == :earlier_rest { earlier_rest += entry.cents }
  }

  categories = List.filled_by(
    count,
    donor => category_in_campaign(overall[donor], earlier[donor], current[donor]),
  )
  Donors { categories, earlier, current, earlier_rest }
}
