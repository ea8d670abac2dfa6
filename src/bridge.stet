// Explains the change between two totals as a step for each category of donor.
import ./category { Category }
import ./donors { Donors, tally }
import ./ledger { Ledger, income }
import ./money { Cents }
import ./period { Comparison, day_of, one_year }
import ./steps { Step, Steps, plain_sum, sum_by_category }

pub data Bridge { donors: Donors, steps: Steps, earlier: Int, current: Int }

pub fn Bridge.change(self) -> Int { @current - @earlier }

pub fn build(ledger: Ledger, comparison: Comparison) -> Bridge {
  // The totals are those of the ledger's entries, and the steps lead from one to the other.
  claim result.earlier == income(ledger.entries, comparison.earlier)
  claim result.current == income(ledger.entries, comparison.current)
  claim result.earlier + result.steps.sum(step => step.current - step.earlier) == result.current

  // Each donor is counted once, in the step of their own category.
  claim result.donors == tally(ledger, comparison)
  claim result.steps.sum(step => step.donors) == ledger.donors.size
  claim result.steps
    == sum_by_category(result.donors.categories, result.donors.earlier, result.donors.current)

  // The report leaves this step out.
  claim result.steps[Int(Category.inactive)].earlier == 0
  claim result.steps[Int(Category.inactive)].current == 0

  // In an unfinished period, whoever has lapsed has let the anniversary of a gift go by.
  claim every donor, category in result.donors.categories {
    if category == :lapsed and not comparison.is_finished {
      ledger.entries.any(gift => {
        gift.donor == donor
          and gift.cents > 0
          and comparison.current.first <= gift.day + one_year <= day_of(comparison.as_of)
      })
    }
  }

  donors = tally(ledger, comparison)
  steps = sum_by_category(donors.categories, donors.earlier, donors.current)
  proof sum_of_nothing(donors.categories, donors.earlier, :inactive, donors.categories.size)
  proof sum_of_nothing(donors.categories, donors.current, :inactive, donors.categories.size)
  Bridge {
    donors,
    steps,
    earlier: steps.sum(step => step.earlier),
    current: steps.sum(step => step.current),
  }
}

proof fn sum_of_nothing(categories: [Category], cents: [Cents], wanted: Category, size: Int) {
  require 0 <= size <= categories.size, cents.size == categories.size
  require every i, category in categories {
    if category == wanted { cents[i] == 0 }
  }

  decreases size
  claim plain_sum(categories, cents, wanted, 0, size) == 0

  if size > 0 { sum_of_nothing(categories, cents, wanted, size - 1) }
}
