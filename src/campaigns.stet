// Breaks the bridge's steps down by campaign. A donor has the same category in every campaign, so
// somebody who moves from one appeal to another is neither lapsed nor new.
import ./category { Category }
import ./ledger { Entry, Ledger, Side }
import ./steps { category_count }

// One campaign's gifts less refunds, for each category of donor.
pub type Shares = [Int; category_count]

// Returns the Shares of each of the ledger's campaigns in a span.
pub fn shares_in(ledger: Ledger, categories: [Category], side: Side) -> List<Shares> {
  tested claim result.size == ledger.campaign_count()
  tested claim every campaign, shares in result {
    every category: Category {
      shares[Int(category)] == ledger.entries.sum(entry => {
        if entry.campaign == campaign { counted(entry, categories, category, side) } else { 0 }
      })
    }
  }

  // The campaigns' shares of a step add up to that step.
  tested claim every category: Category {
    result.sum(shares => shares[Int(category)])
      == ledger.entries.sum(entry => counted(entry, categories, category, side))
  }

  var campaigns = List.filled(ledger.campaign_count(), [0; category_count])
  for entry in ledger.entries {
    if side.has(entry.when) {
      campaigns[entry.campaign][Int(categories[entry.donor])] += entry.cents
    }
  }

  campaigns
}

// What an entry adds to a category's total in a span.
pub spec fn counted(entry: Entry, categories: [Category], category: Category, side: Side) -> Int {
  if side.has(entry.when) and categories.get(entry.donor) == category { entry.cents } else { 0 }
}
