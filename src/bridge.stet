// Explains the change between two totals as a step for each category of donor.
import ./campaigns { Shares, counted, shares_in }
import ./category { Category }
import ./donors { Donors, tally }
import ./ledger { Entry, Ledger, Side, income, income_from }
import ./money { Cents }
import ./steps { Step, Steps, plain_sum, sum_by_category }

pub data Bridge {
  donors: Donors,
  steps: Steps,
  earlier: Int,
  current: Int,
  earlier_by_campaign: List<Shares>,
  current_by_campaign: List<Shares>,
}

pub fn Bridge.change(self) -> Int { @current - @earlier }

pub fn build(ledger: Ledger) -> Bridge {
  // The totals are those of the ledger's entries, and the steps lead from one to the other.
  tested claim result.earlier == income(ledger.entries, :earlier)
  tested claim result.current == income(ledger.entries, :current)
  tested claim result.earlier + result.steps.sum(step => step.current - step.earlier)
    == result.current

  // Each donor is counted once, in the step of their own category.
  tested claim result.donors == tally(ledger)
  tested claim result.steps.sum(step => step.donors) == ledger.donor_count()
  tested claim result.steps
    == sum_by_category(result.donors.categories, result.donors.earlier, result.donors.current)

  // The campaigns add up to the whole, step by step.
  tested claim every category: Category {
    result.earlier_by_campaign.sum(shares => shares[Int(category)])
        == result.steps[Int(category)].earlier
      and result.current_by_campaign.sum(shares => shares[Int(category)])
        == result.steps[Int(category)].current
  }

  // The report leaves this step out.
  tested claim result.steps[Int(Category.inactive)].earlier == 0
  tested claim result.steps[Int(Category.inactive)].current == 0

  // Whoever has lapsed made a gift that's overdue. `Calendar.of` says when a gift can be.
  tested claim every donor, category in result.donors.categories {
    if category == :lapsed {
      ledger.entries.any(gift => gift.donor == donor and gift.cents > 0 and gift.when == :overdue)
    }
  }

  donors = tally(ledger)
  steps = sum_by_category(donors.categories, donors.earlier, donors.current)
  proof sum_of_nothing(donors.categories, donors.earlier, :inactive, donors.categories.size)
  proof sum_of_nothing(donors.categories, donors.current, :inactive, donors.categories.size)
  prove every category: Category {
    steps[Int(category)].earlier
      == ledger.entries.sum(entry => counted(entry, donors.categories, category, :earlier))
  } by {
    sum_by_donor(
      ledger.entries, :earlier, donors.categories, donors.earlier, category, donors.categories.size,
    )
  }

  prove every category: Category {
    steps[Int(category)].current
      == ledger.entries.sum(entry => counted(entry, donors.categories, category, :current))
  } by {
    sum_by_donor(
      ledger.entries, :current, donors.categories, donors.current, category, donors.categories.size,
    )
  }

  Bridge {
    donors,
    steps,
    earlier: steps.sum(step => step.earlier),
    current: steps.sum(step => step.current),
    earlier_by_campaign: shares_in(ledger, donors.categories, :earlier),
    current_by_campaign: shares_in(ledger, donors.categories, :current),
  }
}

proof fn sum_of_nothing(categories: [Category], cents: [Cents], wanted: Category, size: Int) {
  require 0 <= size <= categories.size, cents.size == categories.size
  require every i, category in categories {
    if category == wanted { cents[i] == 0 }
  }

  decreases size
  claim plain_sum(categories, cents, wanted, 0, size) == 0

  if size > 0 { sum_of_nothing(categories, cents, wanted, size - 1) }
}

// Adding up a category donor by donor gives the same as adding it up entry by entry.
proof fn sum_by_donor(
  entries: [Entry],
  side: Side,
  categories: [Category],
  cents: [Cents],
  wanted: Category,
  size: Int,
) {
  require 0 <= size <= categories.size, cents.size == categories.size
  require every donor, total in cents { total == income_from(entries, donor, side) }

  decreases size
  claim plain_sum(categories, cents, wanted, 0, size)
    == entries.sum(entry => if entry.donor < size {
      counted(entry, categories, wanted, side)
    } else {
      0
    })

  if size > 0 {
    sum_by_donor(entries, side, categories, cents, wanted, size - 1)
  }
}
